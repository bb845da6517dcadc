// The days of changes, and the order that they have to be entered in.
import tasks
import server/scenarios { anonymous }
import /src/main { with_server }
import ./helpers/clerks { add_clerk, new_clerk }
import ./helpers/examples { Change, new_block, renumbered_mayor }
import ./helpers/replies {
  days_in, days_of, look_back, name_days_of, outcome, part_of, search, standing_in, standing_on,
  streets_named, streets_of,
}
import ./helpers/saved_rows { saved_register }

with main

// ## A change's day

// A scene begins on 2027-03-01, at 10:00 in Madrid.
test "a change is dated today in Madrid, unless it adds what may be older than the register" {
  with_server(() => {
    ane = new_clerk()
    (upper, lower) = (ane.street("Goikoa", "Alta"), ane.street("Behekoa", "Baja"))
    first = ane.door(upper, "left", 100)
    _ = ane.rename(upper, "Luzea", "Larga")
    scenarios.move_clock(14h)
    (later, elsewhere) = (ane.door(upper, "left", 200), ane.door(lower, "left", 100))
    _ = ane.close(first)

    expect name_days_of(upper) == ["null", "2027-03-01"]
    expect days_of(first) == ["1 null..2027-03-01", "1 2027-03-01..2027-03-02"]
    expect days_of(later) == ["3 2027-03-02..null"] and days_of(elsewhere) == ["1 null..null"]
    expect not anonymous().get("/entrances/{later}").contains("until")

    apartment = ane.apartment(later, "1", "A")
    expect days_in(part_of(apartment, "entrance")) == "3 2027-03-02..null"
    expect days_in(part_of(search(ane.town, "Baja", 1), "entrance")) == "1 null..null"
  })
}

test "a change is entered under its own day, and its times still say when it was saved" {
  with_server(() => {
    doors = renumbered_mayor(new_clerk()).1
    expect doors.map(days_of) == [
      ["1 null..null"],
      ["3 null..1995-06-01", "5 1995-06-01..null"],
      ["5 null..1995-06-01", "7 1995-06-01..null"],
      ["1A 1988-04-10..1995-06-01", "3 1995-06-01..null"],
    ]

    list = anonymous().get("/entrances/{doors[3]}/addresses")
    expect list.is_time_near("items.0.since", 0s) and list.is_time_near("items.0.until", 0s)
  })
}

test "today is Madrid's, and a body that has only a day may be empty but not misspelled" {
  with_server(() => {
    ane = new_clerk()
    street = ane.street("Goikoa", "Alta")
    close = "/entrances/{ane.door(street, "left", 100)}/close"
    scenarios.move_clock(14h)
    expect outcome(ane.on("2027-03-02").renumber(street)) == "200"

    for path in [close, "/streets/{street}/end"] {
      expect ane.client.post(path, `{"efective":"2027-03-02"}`).status() == 400
      expect ane.client.post(path, each("", "\{}", `{"effective":null}`)).status() == 200
    }
  })
}

test "names and used plates go by the order of entry, whatever the days" {
  with_server(() => {
    ane = new_clerk()
    longer = "Travesía de la Plaza Mayor"
    plaza = ane.street("Plaza Mayor", "Plaza Mayor")
    passage = ane.on("1990-01-01").street(longer, longer)
    _ = ane.on("1950-01-01").rename(plaza, "Alta", "Alta")
    expect streets_named(ane.town, "Plaza Mayor") == [plaza]

    then = ane.on("1990-01-01")
    _ = then.close(then.door(passage, "left", 100))
    expect days_of(then.door(passage, "left", 100)) == ["3 1990-01-01..null"]
  })
}

// ## Keeping changes in sequence

test "nothing is slipped in before a later change to the same street or entrance" {
  with_server(() => {
    ane = new_clerk()
    (mayor, doors) = renumbered_mayor(ane)
    c = doors[2]
    expect outcome(ane.on("1995-05-31").close(c)) == "409 out_of_sequence"
    expect anonymous().get("/entrances/{c}").json_at("is_current") == "true"
    expect outcome(ane.on("2027-03-02").close(c)) == "400"
    expect days_in(ane.on("2001-02-03").close(c)) == "7 1995-06-01..2001-02-03"

    alta = ane.street("Goiko kalea", "Calle Alta")
    e = ane.on("1970-01-01").door(alta, "left", 1000)
    (early, parts) = (ane.on("2000-01-01"), [(alta, false), (mayor, false)])
    before = saved_register()
    expect outcome(early.relocate("reopen", c, alta, "left", 5000)) == "409 out_of_sequence"
    expect outcome(early.relocate("move", e, mayor, "left", 9000)) == "409 out_of_sequence"
    expect outcome(early.join(parts, "Luzea", "Larga")) == "409 out_of_sequence"
    expect saved_register() == before

    joined = ane.on("2001-02-03").join(parts, "Luzea", "Larga").int_at("id")
    expect name_days_of(joined) == ["2001-02-03"]
    expect days_of(e) == ["1 1970-01-01..2001-02-03", "1 2001-02-03..null"]
    expect days_of(ane.door(joined, "right", 0)) == ["2 2027-03-01..null"]
  })
}

test "each change is refused on a day that's bad, after today or before its street's last" {
  set_time_limit(120s)
  change = each(Change.all)
  with_server(() => {
    ane = new_clerk()
    block = new_block(ane)
    if change == :end { _ = ane.on("1900-01-01").close(block.door) }
    _ = ane.on("1995-06-01").renumber(block.street)

    before = saved_register()
    for day in ["2027-03-02", "1999-02-29", "0000-01-01", "1999-06", "1999-6-1", "19990601", ""] {
      expect outcome(block.try_change(ane.on(day), change)) == "400"
      expect outcome(ane.on(day).try_street("Berria", "Nueva")) == "400"
    }

    expect outcome(block.try_change(ane.on("1995-05-31"), change)) == "409 out_of_sequence"
    expect saved_register() == before
    expect block.try_change(ane.on("1995-06-01"), change).status() < 300
  })
}

test "each change counts for the streets that it touches, and for no other" {
  set_time_limit(120s)
  change = each(Change.all.filter(one => one != :end))
  with_server(() => {
    ane = new_clerk()
    block = new_block(ane)
    reply = block.try_change(ane.on("1995-06-01"), change)
    touched: List<Int> = match change {
      :move_in | :move_out => [block.street, block.other]
      :join => [reply.int_at("id")]
      :divide => [reply.int_at("first.id"), reply.int_at("second.id")]
      else => [block.street]
    }

    for street in streets_of(ane.town) {
      expect outcome(ane.on("1995-05-31").try_door(street, "right", 0))
        == if touched.has(street) { "409 out_of_sequence" } else { "201" }
    }
  })
}

test "a rename or a move that alters nothing has to be in sequence, and dates nothing" {
  with_server(() => {
    ane = new_clerk()
    street = ane.on("0001-01-01").street("Goikoa", "Alta")
    door = ane.on("1970-01-01").door(street, "left", 100)
    for (clerk, expected) in [(ane.on("1969-12-31"), "409 out_of_sequence"), (ane, "200")] {
      expect outcome(clerk.rename(street, "Goikoa", "Alta")) == expected
      expect outcome(clerk.relocate("move", door, street, "left", 100)) == expected
    }

    expect name_days_of(street) == ["0001-01-01"]
    expect days_in(ane.on("1970-01-01").close(door)) == "1 1970-01-01..1970-01-01"
  })
}

test "an end is refused for its day, its town, its sequence and its entrances, in that order" {
  with_server(() => {
    (ane, jon) = (new_clerk(), new_clerk("jon"))
    street = ane.street("Kale Nagusia", "Calle Mayor")
    _ = ane.on("1995-06-01").door(street, "left", 1000)
    for (clerk, id) in [(ane, street), (ane, 99), (jon, street)] {
      expect outcome(clerk.on("9999-01-01").end(id)) == "400"
    }

    expect outcome(jon.on("1990-01-01").end(street)) == "403 other_town"
    expect outcome(ane.on("1990-01-01").end(street)) == "409 out_of_sequence"
    expect outcome(ane.on("2000-01-01").end(street)) == "409 has_entrances"
  })
}

test "setting a street's length takes no day, and doesn't date the street" {
  with_server(() => {
    ane = new_clerk()
    (then, street) = (ane.on("1995-06-01"), ane.street("Kale Nagusia", "Calle Mayor"))
    _ = then.door(street, "left", 1000)
    (path, body) = ("/streets/{street}/length", `{"length_cm":20000}`)
    expect outcome(then.change("PUT", path, body)) == "400 unknown_name"
    expect outcome(ane.change("PUT", path, body)) == "200"
    expect days_of(then.door(street, "left", 15_000)) == ["3 1995-06-01..null"]
  })
}

test "of two clerks who date one street's changes at once, the earlier day is never saved last" {
  with_server(() => {
    ane = new_clerk()
    street = ane.street("Goikoa", "Alta")
    door = ane.door(street, "left", 100)
    clerks = [ane.on("1980-01-01"), add_clerk(ane.town, "jon").on("1990-01-01")]
    outcomes = simulate(only: [], () => tasks.map_index(2, i => {
      outcome(clerks[i].rename(street, "Kale {i}", "Calle {i}"))
    }))

    expect outcomes[1] == "200"
    expect outcomes[0] is "200" | "409 out_of_sequence"
    expect days_of(door)
      == if outcomes[0] == "200" {
        ["1 null..1980-01-01", "1 1980-01-01..1990-01-01", "1 1990-01-01..null"]
      } else {
        ["1 null..1990-01-01", "1 1990-01-01..null"]
      }
  })
}

// ## A street on a past day

test "a street's list of entrances can be as it stood at the end of a day" {
  with_server(() => {
    (street, doors) = renumbered_mayor(new_clerk())
    [a, b, c, d] = doors else panic("there are four")
    expect standing_on(street, "1980-01-01") == [(a, "1"), (b, "3"), (c, "5")]
    expect standing_on(street, "1995-05-31") == [(a, "1"), (d, "1A"), (b, "3"), (c, "5")]
    expect standing_on(street, "1995-06-01") == [(a, "1"), (d, "3"), (b, "5"), (c, "7")]

    list = "/streets/{street}/entrances"
    for on in ["1995", "1995-06", "1995-02-29", "0000-01-01", ""] {
      expect anonymous().get("{list}?on={on}").status() == 400
    }

    next = anonymous().get("{list}?on=1990-01-01&limit=2").text_at("next").percent_encode()
    expect standing_in(anonymous().get("{list}?on=1990-01-01&limit=2&after={next}"))
      == [(b, "3"), (c, "5")]
  })
}

test "a divided street's addresses last until the day of the division" {
  with_server(() => {
    ane = new_clerk()
    street = ane.street("Luzea kalea", "Calle Larga")
    doors = [1000, 6000, 8000].map(at => ane.door(street, "left", at))
    halves = ane.on("2005-03-01")
      .divide_into(street, 5000, ("Berria kalea", "Calle Nueva"), ("Luzea kalea", "Calle Larga"))

    expect look_back(ane.town, "Calle Larga", 1, "2004") == ("found", [doors[0]], [doors[1]])
    expect look_back(ane.town, "Calle Larga", 1, "2006") == ("found", [doors[1]], [doors[0]])
    expect standing_on(street, "2005-02-28") == [(doors[0], "1"), (doors[1], "3"), (doors[2], "5")]
    expect standing_on(street, "2005-03-01").is_empty()
    for half in [halves.int_at("first.id"), halves.int_at("second.id")] {
      expect outcome(ane.on("2005-02-28").try_door(half, "left", 0)) == "409 out_of_sequence"
    }
  })
}
