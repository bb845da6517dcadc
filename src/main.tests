// These tests run the real server beside an empty database, on a simulated network and clock.
import json
import sql
import tasks
import server/access_test { Customer }
import server/db
import server/request_search
import server/scenarios { Reply, anonymous }
import server/test_db
import ./model {
  Model, Opened, Phrase, Pick, Step, Style, Tag, Title, Turns, Wish, Word, day_text, new_length,
}
import ./scenes/helpers/clerks {
  TestClerk, add_clerk, label_json, named, new_clerk, office, side_name,
}
import ./scenes/helpers/examples {
  Change, expect_none_dated_past_reversal, new_block, renumbered_mayor, undated_mayor,
}
import ./scenes/helpers/replies {
  address_of, addresses_of, day_in, days_in, days_of, look_back, look_up, name_days_of, outcome,
  part_of, plate_in, plates_on, search, standing_in, standing_on, streets_named, streets_of,
}
import ./scenes/helpers/saved_rows {
  is_refused_by, rows_out_of_reach, saved_addresses, saved_register,
}

with main

// ## Searching

test "the server won't start if a saved name's core isn't the one that it would search by" {
  (eu, es) = each(("goikoakalea", "alta"), ("goikoa", "callealta"))
  with_server(() => {
    ane = new_clerk()
    door = ane.door(ane.street("Goikoa kalea", "Calle Alta"), "left", 100)
    scenarios.start([])
    expect look_up(ane.town, "Alta", 1) == ("found", [door])

    with db.Pool = db.new_pool(), db.Db = test_db.of_scene() {
      _ = db.execute("""
        insert into street_name (town_id, street_id, name_eu, name_es, core_eu, core_es, since)
        values (1, 1, 'Goikoa kalea', 'Calle Alta', {eu}, {es}, now())
        """)
    }

    scenarios.kill()
    since = scenarios.checkpoint()
    scenarios.start([])
    expect since.exit_codes() == [1] and since.was_logged("street_name 2 has cores from another")
  })
}

// ## Days

// A scene begins on 2027-03-01, at 10:00 in Madrid.
test "a change is dated today in Madrid, unless it adds what may be older than the register" {
  with_server(() => {
    ane = new_clerk()
    (upper, lower) = (ane.street("Goikoa", "Alta"), ane.street("Behekoa", "Baja"))
    first = ane.door(upper, "left", 100)
    _ = ane.rename(upper, "Luzea", "Larga")
    scenarios.move_clock(14h)
    (later, elsewhere) = (ane.door(upper, "left", 200), ane.door(lower, "left", 100))
    _ = ane.close(first)

    expect name_days_of(upper) == ["null", "2027-03-01"]
    expect days_of(first) == ["1 null..2027-03-01", "1 2027-03-01..2027-03-02"]
    expect days_of(later) == ["3 2027-03-02..null"] and days_of(elsewhere) == ["1 null..null"]
    expect not anonymous().get("/entrances/{later}").contains("until")

    apartment = ane.apartment(later, "1", "A")
    expect days_in(part_of(apartment, "entrance")) == "3 2027-03-02..null"
    expect days_in(part_of(search(ane.town, "Baja", 1), "entrance")) == "1 null..null"
  })
}

test "a change is entered under its own day, and its times still say when it was saved" {
  with_server(() => {
    doors = renumbered_mayor(new_clerk()).1
    expect doors.map(days_of) == [
      ["1 null..null"],
      ["3 null..1995-06-01", "5 1995-06-01..null"],
      ["5 null..1995-06-01", "7 1995-06-01..null"],
      ["1A 1988-04-10..1995-06-01", "3 1995-06-01..null"],
    ]

    list = anonymous().get("/entrances/{doors[3]}/addresses")
    expect list.is_time_near("items.0.since", 0s) and list.is_time_near("items.0.until", 0s)
  })
}

test "nothing is slipped in before a later change to the same street or entrance" {
  with_server(() => {
    ane = new_clerk()
    (mayor, doors) = renumbered_mayor(ane)
    c = doors[2]
    expect outcome(ane.on("1995-05-31").close(c)) == "409 out_of_sequence"
    expect anonymous().get("/entrances/{c}").json_at("is_current") == "true"
    expect outcome(ane.on("2027-03-02").close(c)) == "400"
    expect days_in(ane.on("2001-02-03").close(c)) == "7 1995-06-01..2001-02-03"

    alta = ane.street("Goiko kalea", "Calle Alta")
    e = ane.on("1970-01-01").door(alta, "left", 1000)
    (early, parts) = (ane.on("2000-01-01"), [(alta, false), (mayor, false)])
    before = saved_register()
    expect outcome(early.relocate("reopen", c, alta, "left", 5000)) == "409 out_of_sequence"
    expect outcome(early.relocate("move", e, mayor, "left", 9000)) == "409 out_of_sequence"
    expect outcome(early.join(parts, "Luzea", "Larga")) == "409 out_of_sequence"
    expect saved_register() == before

    joined = ane.on("2001-02-03").join(parts, "Luzea", "Larga").int_at("id")
    expect name_days_of(joined) == ["2001-02-03"]
    expect days_of(e) == ["1 1970-01-01..2001-02-03", "1 2001-02-03..null"]
    expect days_of(ane.door(joined, "right", 0)) == ["2 2027-03-01..null"]
  })
}

test "each change is refused on a day that's bad, after today or before its street's last" {
  set_time_limit(120s)
  change = each(Change.all)
  with_server(() => {
    ane = new_clerk()
    block = new_block(ane)
    if change == :end { _ = ane.on("1900-01-01").close(block.door) }
    _ = ane.on("1995-06-01").renumber(block.street)

    before = saved_register()
    for day in ["2027-03-02", "1999-02-29", "0000-01-01", "1999-06", "1999-6-1", "19990601", ""] {
      expect outcome(block.try_change(ane.on(day), change)) == "400"
      expect outcome(ane.on(day).try_street("Berria", "Nueva")) == "400"
    }

    expect outcome(block.try_change(ane.on("1995-05-31"), change)) == "409 out_of_sequence"
    expect saved_register() == before
    expect block.try_change(ane.on("1995-06-01"), change).status() < 300
  })
}

test "each change counts for the streets that it touches, and for no other" {
  set_time_limit(120s)
  change = each(Change.all.filter(one => one != :end))
  with_server(() => {
    ane = new_clerk()
    block = new_block(ane)
    reply = block.try_change(ane.on("1995-06-01"), change)
    touched: List<Int> = match change {
      :move_in | :move_out => [block.street, block.other]
      :join => [reply.int_at("id")]
      :divide => [reply.int_at("first.id"), reply.int_at("second.id")]
      else => [block.street]
    }

    for street in streets_of(ane.town) {
      expect outcome(ane.on("1995-05-31").try_door(street, "right", 0))
        == if touched.has(street) { "409 out_of_sequence" } else { "201" }
    }
  })
}

test "a rename or a move that alters nothing has to be in sequence, and dates nothing" {
  with_server(() => {
    ane = new_clerk()
    street = ane.on("0001-01-01").street("Goikoa", "Alta")
    door = ane.on("1970-01-01").door(street, "left", 100)
    for (clerk, expected) in [(ane.on("1969-12-31"), "409 out_of_sequence"), (ane, "200")] {
      expect outcome(clerk.rename(street, "Goikoa", "Alta")) == expected
      expect outcome(clerk.relocate("move", door, street, "left", 100)) == expected
    }

    expect name_days_of(street) == ["0001-01-01"]
    expect days_in(ane.on("1970-01-01").close(door)) == "1 1970-01-01..1970-01-01"
  })
}

test "today is Madrid's, and a body that has only a day may be empty but not misspelled" {
  with_server(() => {
    ane = new_clerk()
    street = ane.street("Goikoa", "Alta")
    close = "/entrances/{ane.door(street, "left", 100)}/close"
    scenarios.move_clock(14h)
    expect outcome(ane.on("2027-03-02").renumber(street)) == "200"

    for path in [close, "/streets/{street}/end"] {
      expect ane.client.post(path, `{"efective":"2027-03-02"}`).status() == 400
      expect ane.client.post(path, each("", "\{}", `{"effective":null}`)).status() == 200
    }
  })
}

test "of two clerks who date one street's changes at once, the earlier day is never saved last" {
  with_server(() => {
    ane = new_clerk()
    street = ane.street("Goikoa", "Alta")
    door = ane.door(street, "left", 100)
    clerks = [ane.on("1980-01-01"), add_clerk(ane.town, "jon").on("1990-01-01")]
    outcomes = simulate(only: [], () => tasks.map_index(2, i => {
      outcome(clerks[i].rename(street, "Kale {i}", "Calle {i}"))
    }))

    expect outcomes[1] == "200"
    expect outcomes[0] is "200" | "409 out_of_sequence"
    expect days_of(door)
      == if outcomes[0] == "200" {
        ["1 null..1980-01-01", "1 1980-01-01..1990-01-01", "1 1990-01-01..null"]
      } else {
        ["1 null..1990-01-01", "1 1990-01-01..null"]
      }
  })
}

test "a street's list of entrances can be as it stood at the end of a day" {
  with_server(() => {
    (street, doors) = renumbered_mayor(new_clerk())
    [a, b, c, d] = doors else panic("there are four")
    expect standing_on(street, "1980-01-01") == [(a, "1"), (b, "3"), (c, "5")]
    expect standing_on(street, "1995-05-31") == [(a, "1"), (d, "1A"), (b, "3"), (c, "5")]
    expect standing_on(street, "1995-06-01") == [(a, "1"), (d, "3"), (b, "5"), (c, "7")]

    list = "/streets/{street}/entrances"
    for on in ["1995", "1995-06", "1995-02-29", "0000-01-01", ""] {
      expect anonymous().get("{list}?on={on}").status() == 400
    }

    next = anonymous().get("{list}?on=1990-01-01&limit=2").text_at("next").percent_encode()
    expect standing_in(anonymous().get("{list}?on=1990-01-01&limit=2&after={next}"))
      == [(b, "3"), (c, "5")]
  })
}

test "a divided street's addresses last until the day of the division" {
  with_server(() => {
    ane = new_clerk()
    street = ane.street("Luzea kalea", "Calle Larga")
    doors = [1000, 6000, 8000].map(at => ane.door(street, "left", at))
    halves = ane.on("2005-03-01")
      .divide_into(street, 5000, ("Berria kalea", "Calle Nueva"), ("Luzea kalea", "Calle Larga"))

    expect look_back(ane.town, "Calle Larga", 1, "2004") == ("found", [doors[0]], [doors[1]])
    expect look_back(ane.town, "Calle Larga", 1, "2006") == ("found", [doors[1]], [doors[0]])
    expect standing_on(street, "2005-02-28") == [(doors[0], "1"), (doors[1], "3"), (doors[2], "5")]
    expect standing_on(street, "2005-03-01").is_empty()
    for half in [halves.int_at("first.id"), halves.int_at("second.id")] {
      expect outcome(ane.on("2005-02-28").try_door(half, "left", 0)) == "409 out_of_sequence"
    }
  })
}

test "names and used plates go by the order of entry, whatever the days" {
  with_server(() => {
    ane = new_clerk()
    longer = "Travesía de la Plaza Mayor"
    plaza = ane.street("Plaza Mayor", "Plaza Mayor")
    passage = ane.on("1990-01-01").street(longer, longer)
    _ = ane.on("1950-01-01").rename(plaza, "Alta", "Alta")
    expect streets_named(ane.town, "Plaza Mayor") == [plaza]

    then = ane.on("1990-01-01")
    _ = then.close(then.door(passage, "left", 100))
    expect days_of(then.door(passage, "left", 100)) == ["3 1990-01-01..null"]
  })
}

// ## Correcting a first day

test "searches and lists go by a corrected first day, which can be corrected again" {
  with_server(() => {
    ane = new_clerk()
    (street, a, b, c) = undated_mayor(ane)
    since = anonymous().get("/entrances/{b}").text_at("since")
    scenarios.move_clock(1h)

    reply = ane.correct(b, "2004-05-20")
    expect reply.status() == 200 and days_in(reply) == "3 2004-05-20..null"
    expect reply.text_at("since") == since and reply.body == anonymous().get("/entrances/{b}").body
    expect look_back(ane.town, "Calle Mayor", 3, "1990") == ("uncertain", [b], [])
    expect look_back(ane.town, "Calle Mayor", 3, "2004") == ("found", [b], [])
    expect look_up(ane.town, "Calle Mayor", 3) == ("found", [b])
    expect standing_on(street, "2004-05-19") == [(a, "1"), (c, "5")]
    expect standing_on(street, "2004-05-20") == [(a, "1"), (b, "3"), (c, "5")]

    expect days_in(ane.correct(b, "null")) == "3 null..null"
    expect look_back(ane.town, "Calle Mayor", 3, "1990") == ("found", [b], [])
  })
}

test "a doorway that's noticed late can be dated before its street's other changes" {
  with_server(() => {
    ane = new_clerk()
    (street, a, b, c) = undated_mayor(ane)
    _ = ane.on("2001-02-03").close(c)
    d = ane.door(street, "left", 2000)
    expect days_of(d) == ["1A 2027-03-01..null"]

    expect outcome(ane.correct(d, "1988-04-10")) == "200"
    expect look_back(ane.town, "Nagusia", 1, "1990", "A") == ("found", [d], [])
    expect standing_on(street, "1990-01-01") == [(a, "1"), (d, "1A"), (b, "3"), (c, "5")]
    for day in ["2010-01-01", "2027-02-28"] {
      expect outcome(ane.on(day).renumber(street)) == "409 out_of_sequence"
    }
  })
}

test "a correction alters only the first address, which can't begin after it ended" {
  with_server(() => {
    ane = new_clerk()
    [a, b, c, d] = renumbered_mayor(ane).1 else panic("there are four")
    (before, others) = (saved_register(), [a, b, c].map(days_of))
    expect outcome(ane.correct(d, "1995-06-02")) == "409 after_last_day"
    expect saved_register() == before
    expect days_in(ane.correct(d, "1995-06-01")) == "1A 1995-06-01..1995-06-01"

    reply = ane.correct(d, "1978-04-10")
    expect days_in(reply) == "1A 1978-04-10..1995-06-01"
    expect reply.json_at("is_current") == "false"
    expect days_of(d) == ["1A 1978-04-10..1995-06-01", "3 1995-06-01..null"]
    expect [a, b, c].map(days_of) == others
    expect look_back(ane.town, "Calle Mayor", 1, "1980", "A") == ("found", [d], [])
    expect plate_in(part_of(search(ane.town, "Calle Mayor", 1, "A", "1980"), "entrance")) == "3"
  })
}

test "a closed doorway on a street that has ended can be corrected, and stays closed" {
  with_server(() => {
    ane = new_clerk()
    street = ane.street("Goiko kalea", "Calle Alta")
    a = ane.door(street, "left", 1000)
    _ = ane.on("2001-02-03").close(a)
    expect outcome(ane.on("2002-01-01").end(street)) == "200"

    expect days_in(ane.correct(a, "1960-01-01")) == "1 1960-01-01..2001-02-03"
    expect anonymous().get("/entrances/{a}").json_at("is_current") == "false"
    expect standing_on(street, "1959-12-31").is_empty()
    expect standing_on(street, "1960-01-01") == [(a, "1")]
  })
}

test "a correction needs a day up to today in Madrid, and a clerk of the doorway's town" {
  with_server(() => {
    ane = new_clerk()
    a = ane.door(ane.street("Goiko kalea", "Calle Alta"), "left", 1000)
    for day in ["2027-03-02", "1995-02-29", "1995", "0000-01-01", ""] {
      expect outcome(ane.correct(a, day)) == "400"
    }

    for body in [`{}`, "", `{"first_day":1995}`, `{"first_day":null,"effective":"1995-06-01"}`] {
      expect ane.client.put("/entrances/{a}/first_day", body).status() == 400
    }

    expect ane.correct(99, "1995-06-01").status() == 404
    expect outcome(new_clerk("jon").correct(a, "1995-06-01")) == "403 other_town"
    expect TestClerk { ..ane, client: office() }.correct(a, "1995-06-01").status() == 403
    expect TestClerk { ..ane, client: anonymous() }.correct(a, "1995-06-01").status() == 401
    expect days_of(a) == ["1 null..null"]

    scenarios.move_clock(14h)
    expect days_in(ane.correct(a, "2027-03-02")) == "1 2027-03-02..null"
  })
}

test "no change ends an address before its corrected first day" {
  set_time_limit(120s)
  change = each<Change>(:rename, :renumber, :move_out, :close, :join, :divide)
  with_server(() => {
    ane = new_clerk()
    block = new_block(ane)
    _ = ane.door(block.street, "left", 0)  // so that a renumbering changes the other's plate

    for day in ["1960-01-01", "2024-05-20", "null", "2004-05-20"] {
      expect outcome(ane.correct(block.door, day)) == "200"
    }

    before = saved_register()
    expect outcome(block.try_change(ane.on("2004-05-19"), change)) == "409 out_of_sequence"
    expect saved_register() == before

    expect block.try_change(ane.on("2004-05-20"), change).status() < 300
    expect days_of(block.door)[0] == "1 2004-05-20..2004-05-20"
  })
}

test "a division's taken name is refused ahead of a corrected day" {
  with_server(() => {
    ane = new_clerk()
    (street, a, _, _) = undated_mayor(ane)
    _ = (ane.only_door("Plaza", "La Plaza"), ane.correct(a, "2004-05-20"))
    before = saved_register()
    for (second, expected) in [
      (("Plaza", "La Plaza"), "409 name_taken"),
      (("Beheko kalea", "Calle Baja"), "409 out_of_sequence"),
    ] {
      reply = ane.on("1990-01-01").divide_into(street, 4000, ("Goiko kalea", "Calle Alta"), second)
      expect outcome(reply) == expected
      expect saved_register() == before
    }
  })
}

test "a mistyped correction that's been put right doesn't shut its street's past" {
  (right_day, earliest) = each(("2004-05-20", "2010-01-01"), ("null", "2000-01-01"))
  with_server(() => {
    ane = new_clerk()
    (street, _, b, _) = undated_mayor(ane)
    for day in ["2024-05-20", right_day] { expect outcome(ane.correct(b, day)) == "200" }
    if right_day != "null" {
      expect ane.rename_on("2000-01-01", street) == "409 out_of_sequence"
    }

    expect ane.rename_on(earliest, street) == "200"
  })
}

test "a correction doesn't take back the day when its doorway was added" {
  with_server(() => {
    ane = new_clerk()
    street = ane.street("Goikoa", "Alta")
    d = ane.on("2015-03-01").door(street, "left", 1000)
    expect outcome(ane.correct(d, "1980-01-01")) == "200"
    expect ane.rename_on("2010-01-01", street) == "409 out_of_sequence"
  })
}

test "a correction doesn't date its street, whose other doorways' past can still be entered" {
  with_server(() => {
    ane = new_clerk()
    (street, a, b, c) = undated_mayor(ane)
    _ = ane.correct(b, "2004-05-20")
    expect days_of(ane.door(street, "right", 0)) == ["2 null..null"]

    d = ane.on("1988-04-10").door(street, "left", 4000)
    expect outcome(ane.on("1995-06-01").renumber(street)) == "200"
    expect outcome(ane.on("2001-02-03").close(a)) == "200"
    expect [b, c, d].map(days_of) == [
      ["3 2004-05-20..null"],
      ["5 null..1995-06-01", "7 1995-06-01..null"],
      ["3A 1988-04-10..1995-06-01", "5 1995-06-01..null"],
    ]
  })
}

test "of a correction and an earlier closing that are sent at once, the second is refused" {
  with_server(() => {
    ane = new_clerk()
    (jon, b) = (add_clerk(ane.town, "jon"), undated_mayor(ane).2)
    outcomes = simulate(only: [], () => tasks.map_index(2, i => {
      outcome(if i == 0 { ane.correct(b, "2004-05-20") } else { jon.on("2001-02-03").close(b) })
    }))

    expect (outcomes[0], outcomes[1], days_of(b).join(", ")) is (
      "200",
      "409 out_of_sequence",
      "3 2004-05-20..null",
    ) | ("409 after_last_day", "200", "3 null..2001-02-03")
  })
}

test "a doorway isn't dated back into the time when another had its plate" {
  with_server(() => {
    ane = new_clerk()
    (street, _, b, _) = undated_mayor(ane)
    _ = ane.on("2001-02-03").close(b)
    d = ane.door_numbered(street, 3500, 3)
    before = saved_register()
    for day in ["2001-02-02", "null"] { expect outcome(ane.correct(d, day)) == "409 number_taken" }
    expect saved_register() == before

    expect outcome(ane.correct(d, "2001-02-03")) == "200"
    expect look_back(ane.town, "Calle Mayor", 3, "2001-02-03") == ("ambiguous", [b, d], [])
    expect look_back(ane.town, "Calle Mayor", 3, "2001-02-04") == ("found", [d], [b])
    expect outcome(ane.correct(b, "1960-01-01")) == "200"
  })
}

test "a plate that two doorways have had for one day can pass between them in either order" {
  with_server(() => {
    ane = new_clerk()
    (then, street) = (ane.on("2001-02-03"), ane.street("Goikoa", "Alta"))
    first = then.door(street, "left", 100)
    _ = then.close(first)
    second = then.door_numbered(street, 100, 1)
    expect outcome(ane.correct(second, "1960-01-01")) == "409 number_taken"

    _ = then.close(second)
    expect days_in(ane.correct(second, "1960-01-01")) == "1 1960-01-01..2001-02-03"
    expect outcome(ane.correct(first, "1990-01-01")) == "409 number_taken"
  })
}

test "a doorway isn't dated back to when its number would have been out of order" {
  (distance_cm, number) = each((4000, 7), (6000, 3))
  with_server(() => {
    ane = new_clerk()
    street = ane.street("Goikoa", "Alta")
    old_door = ane.door_numbered(street, 5000, 5)
    _ = ane.on("2001-02-03").close(old_door)
    door = ane.door_numbered(street, distance_cm, number)
    for day in ["2001-02-02", "null"] {
      expect outcome(ane.correct(door, day)) == "409 out_of_order"
    }

    expect days_of(door) == ["{number} 2027-03-01..null"]
    expect outcome(ane.correct(door, "2001-02-03")) == "200"
  })
}

test "a level doorway, the other side and another street are no obstacle to a correction" {
  with_server(() => {
    ane = new_clerk()
    (street, other) = (ane.street("Goikoa", "Alta"), ane.street("Behekoa", "Baja"))
    _ = (ane.door_numbered(other, 0, 3), ane.door_numbered(other, 100, 9))
    _ = ane.on("2001-02-03").close(ane.door_numbered(street, 5000, 5))
    doors = [3, 7].map(number => ane.door_numbered(street, 5000, number))
    for door in doors + [ane.door(street, "right", 9000)] {
      expect outcome(ane.correct(door, "null")) == "200"
    }
  })
}

test "a doorway isn't dated before the name that it was entered under" {
  with_server(() => {
    ane = new_clerk()
    street = ane.street("Luzea kalea", "Calle Larga")
    _ = ane.on("1979-09-15").rename(street, "Berria kalea", "Calle Nueva")
    a = ane.door(street, "left", 1000)
    before = saved_register()
    for day in ["1979-09-14", "null"] { expect outcome(ane.correct(a, day)) == "409 before_name" }
    expect days_of(a) == ["1 2027-03-01..null"] and saved_register() == before
    expect days_in(ane.correct(a, "1979-09-15")) == "1 1979-09-15..null"

    // A half is a new street, even if it keeps the name.
    half = ane.divide(street, 5000, "Calle Nueva", "Otra").int_at("first.id")
    expect outcome(ane.correct(ane.door(half, "right", 0), "2027-02-28")) == "409 before_name"
    expect outcome(ane.correct(a, "1980-01-01")) == "200"
  })
}

test "a name that has come back counts from the time in which the doorway was entered" {
  // Another copy of the server may have a slower clock. That only matters within one day.
  (left_on, back_on, tick) =
    each(("1980-01-01", "1990-01-01", -1s), ("1990-01-01", "1990-01-01", 1s))
  with_server(() => {
    ane = new_clerk()
    street = ane.on("1950-01-01").street("Luzea", "Larga")
    early = ane.on(left_on).door(street, "left", 100)
    scenarios.move_clock(tick)
    _ = ane.on(left_on).rename(street, "Berria", "Nueva")
    _ = ane.on(back_on).rename(street, "Luzea", "Larga")
    scenarios.move_clock(tick)
    late = ane.on(back_on).door(street, "left", 200)
    _ = ane.on(if tick > 0s { back_on } else { "1990-01-02" }).close(late)

    for _ in 0..2 {
      expect outcome(ane.correct(early, "1949-12-31")) == "409 before_name"
      for day in ["1950-01-01", left_on] { expect outcome(ane.correct(early, day)) == "200" }
      expect outcome(ane.correct(late, "1989-12-31")) == "409 before_name"
      expect outcome(ane.correct(late, back_on)) == "200"
    }
  })
}

test "a doorway isn't dated back past a reversal of its street" {
  with_server(() => {
    ane = new_clerk()
    (street, a, b, c) = undated_mayor(ane)
    _ = ane.on("1995-06-01").renumber(street, reversed: true)
    (d, e) = (ane.door(street, "right", 8000), ane.door(street, "left", 500))
    expect [d, e].map(address_of) == ["Calle Mayor 4A", "Calle Mayor 7"]
    expect_none_dated_past_reversal(ane, street, [a, b, c, d, e])
  })
}

test "the reversal that counts is the last on its own street before the doorway was entered" {
  with_server(() => {
    ane = new_clerk()
    (street, other) = (ane.on("1950-01-01").street("Goikoa", "Alta"), ane.street("Behekoa", "Baja"))
    doors = ["1970-01-01", "1995-06-01"].map(day => {
      _ = ane.on(day).renumber(street, reversed: true)  // The first finds the street empty.
      ane.on("1995-06-01").door(street, "left", 1000)
    })

    _ = ane.on("1995-06-01").renumber(other)
    outsider = ane.door(other, "left", 1000)
    _ = ane.relocate("move", outsider, street, "left", 9000)
    _ = ane.relocate("move", doors[1], other, "right", 0)
    for (door, day, expected) in [
      (doors[0], "1949-12-31", "409 before_name"),
      (doors[0], "1969-12-31", "409 before_reversal"),
      (doors[0], "1970-01-01", "200"),
      (doors[1], "1960-01-01", "409 before_reversal"),
      (doors[1], "1995-05-31", "409 before_reversal"),
      (outsider, "null", "200"),
    ] {
      expect outcome(ane.correct(door, day)) == expected
    }
  })
}

// ## Against a plain model

fn wish_json(model: Model, wish: Wish) -> Text {
  at = model.road(wish.road).quarters(wish.quarters)
  spot = "\"side\":\"{side_name(wish.is_left)}\",\"distance_cm\":{at}"
  (number, letter) = wish.plate else return spot
  "{spot},\"number\":{number},\"suffix\":\"{Tag { number, letter }.suffix()}\""
}

fn destination_json(model: Model, wish: Wish) -> Text {
  "\{\"street_id\":{model.road(wish.road).id},{wish_json(model, wish)}}"
}

fn TestClerk.send(self, model: Model, step: Step) -> Reply {
  match step {
    :add(wish) => @change(
      "POST",
      "/streets/{model.road(wish.road).id}/entrances",
      "\{{wish_json(model, wish)}}",
    )
    :move(pick, wish) =>
      @change("POST", "/entrances/{model.door(pick).id}/move", destination_json(model, wish))
    :close(pick) => @close(model.door(pick).id)
    :reopen(pick, wish) => @change(
      "POST",
      "/entrances/{model.door_to_reopen(pick).id}/reopen",
      destination_json(model, wish),
    )
    :correct(pick, opened) => @correct(model.door(pick).id, day_text(opened.day))
    :build(title) => @try_street(title.eu(), title.es(), new_length)
    :rename(pick, title) => @rename(model.road(pick).id, title.eu(), title.es())
    :resize(pick, quarters) => {
      road = model.road(pick)
      @client.put("/streets/{road.id}/length", "\{\"length_cm\":{road.quarters(quarters + 2)}}")
    }
    :renumber(pick, reversed) => @renumber(model.road(pick).id, reversed)
    :join(pick, turns, title) => {
      parts = model.parts(pick, turns).map(((road, turn)) => (road.id, turn))
      @join(parts, title.eu(), title.es())
    }
    :divide(pick, quarters, first, second) => {
      road = model.road(pick)
      at_cm = road.quarters(quarters)
      @divide_into(road.id, at_cm, (first.eu(), first.es()), (second.eu(), second.es()))
    }
  }
}

// The ids that the server gave to whatever a step made.
fn ids_in(reply: Reply, step: Step) -> List<Int> {
  if reply.status() != 201 { return [-1, -2] }
  if step is :divide(_, _, _, _) { return [reply.int_at("first.id"), reply.int_at("second.id")] }
  [reply.int_at("id")]
}

// Takes the step in both the server and the model, and returns its outcome.
fn take_step(clerk: TestClerk, edit model: Model, step: Step, day: Int? = none) -> Text {
  reply = TestClerk { ..clerk, effective: day.map(day_text) }.send(model, step)
  expect outcome(reply) == model.take_step(step, ids_in(reply, step), day)
  outcome(reply)
}

fn take_steps(clerk: TestClerk, edit model: Model, steps: [Step]) {
  for step in steps { _ = take_step(clerk, edit model, step) }
}

fn modeled_addresses(models: [Model]) -> List<Text> {
  models.flat_map(model => copy model.history).sorted_by(entry => entry.door.id).map(entry => {
    (door, title) = (entry.door, entry.title)
    "{door.id}|{door.road}|{title.eu()}|{title.es()}|{side_name(door.is_left)}|{door.at}"
      + "|{door.tag.number}|{door.tag.suffix()}|{entry.is_current()}"
      + "|{day_text(entry.first_day)}|{day_text(entry.last_day)}"
  })
}

// A name as it was saved, with no kind, and as a square and its passage.
fn variants(own: Phrase) -> List<Phrase> {
  bare = Phrase { ..own, kind: none, inner: none }
  [own, bare, Phrase { ..bare, kind: :square }, Phrase { ..bare, kind: :passage, inner: :square }]
}

// Asks for each name and address that there has been, in both languages and with other kinds, and
// for some that are only like it.
fn expect_same_searches(town: Int, model: Model) {
  var questions = List<(Phrase, Tag)>()
  for entry in model.history {
    (phrases, tag) = (entry.title.phrases(), entry.door.tag)
    for asked in phrases.flat_map(variants) { questions.push_unique((asked, tag)) }
    questions.push_unique((phrases[0], Tag { ..tag, letter: 26 }))
    for (_, other) in model.names.filter(((road, _)) => road == entry.door.road) {
      questions.push_unique((other.phrases()[1], tag))
    }
  }

  for (asked, tag) in questions {
    expect look_up(town, asked.text(), tag.number, tag.suffix()) == model.search(asked, tag)
  }

  for asked in Set.of(model.names.flat_map(((_, title)) => title.phrases().flat_map(variants))) {
    expect streets_named(town, asked.text()) == model.roads_named(asked)
  }
}

fn title_of(eu_word: Word, es_word: Word, style: Style = :street) -> Title {
  Title { style, eu_word, es_word }
}

fn wish_for(road: Pick, is_left: Bool, quarters: Pick) -> Wish { Wish { road, is_left, quarters } }

const build_baja: Step = :build(title_of(:alta, :baja))
const add_baja_1: Step = :add(wish_for(0, true, 1))
const add_baja_3: Step = :add(wish_for(0, true, 4))
const add_baja_1a: Step = :add(wish_for(0, true, 2))

// Roads 0, 1 and 2 are Calle de la baja, Calle de la mayor and Plaza de la nueva.
const opening_roads: List<Step> = [
  build_baja,
  :build(title_of(:mayor, :mayor)),
  :build(title_of(:baja, :nueva, :square)),
]

const opening_doors: List<Step> = [
  add_baja_1,
  add_baja_3,
  :add(wish_for(1, true, 0)),
  :add(wish_for(1, false, 2)),
  add_baja_1a,
  :add(wish_for(2, true, 0)),
]

// A pick counts back from the newest doorway, so this has to follow opening_doors.
const close_baja_1a: Step = :close(1)

// Returns the steps' outcomes. A second town has the same names, and its clerk tries each step
// first.
fn compare_with_model(steps: [Step]) -> List<Text> {
  (ane, jon) = (new_clerk(), new_clerk("jon"))
  var model = Model {}, abroad = Model {}, outcomes = List<Text>()
  take_steps(jon, edit abroad, opening_roads + [add_baja_1])
  take_steps(ane, edit model, opening_roads + opening_doors + [close_baja_1a])

  before = rows_out_of_reach()
  for step in steps {
    intrusion = if step is :build(_) { none } else { outcome(jon.send(model, step)) }
    outcomes.push(take_step(ane, edit model, step))
    if intrusion is some(refusal) {
      expect refusal == if outcomes.last() == "400" { "400" } else { "403 other_town" }
    }

    expect saved_addresses() == modeled_addresses([model, abroad])
  }

  expect rows_out_of_reach() == before
  for road in model.roads {
    doors = model.doors_on(road.id).sorted_by(door => (door.at, door.tag.number, door.tag.letter))
    expect plates_on(road.id) == doors.map(door => "{door.tag.number}{door.tag.suffix()}").join(" ")
  }

  expect_same_searches(ane.town, model)
  expect_same_searches(jon.town, abroad)
  outcomes
}

type Steps = List<Step> where it.size <= 20

test "the server numbers and finds every doorway as a plain model does" (steps: Steps) {
  set_time_limit(120s)
  with_server(() => _ = compare_with_model(steps))
}

// Leaves two words, which are those of the opening's square.
fn alike(title: Title) -> Title {
  words: [Word; 2] = [:baja, :nueva]
  Title { ..title, eu_word: words[Int(title.eu_word) % 2], es_word: words[Int(title.es_word) % 2] }
}

fn with_alike_names(step: Step) -> Step {
  match step {
    :build(title) => :build(alike(title))
    :rename(road, title) => :rename(road, alike(title))
    :join(road, turns, title) => :join(road, turns, alike(title))
    :divide(road, quarters, first, second) => :divide(road, quarters, alike(first), alike(second))
    else => step
  }
}

test "the model agrees in a town whose names are all alike" (steps: Steps) {
  set_time_limit(120s)
  passage: List<Step> = [
    :build(title_of(:nueva, :nueva, :passage_of_square)),
    :add(wish_for(3, true, 1)),
    :add(wish_for(3, true, 3)),
  ]

  with_server(() => _ = compare_with_model(passage + steps.map(with_alike_names)))
}

// The days that a run passes through. Some share a month or a year, and the last is tomorrow.
const calendar: [Int] = [
  19700101, 19880410, 19950531, 19950601, 19950602, 19950630, 19951231, 19960101, 20270228,
  20270301, 20270302,
]

// A run mostly goes forward in time, or few of its steps would be accepted.
table Pace | shift: Int | is_dated: Bool {
  same_day | 0          | true
  next_day | 1          | true
  later    | 2          | true
  back     | -1         | true
  undated  | 0          | false
}

// Pairs of addresses that break rule 7 of NOTES.md, found without the model. A correction can put
// a doorway's first address before another doorway's that was entered earlier.
fn overlaps() -> List<List<Text?>> {
  test_db.rows("""
    select one.id, other.id from address one join address other on one.id < other.id
    where (one.entrance_id = other.entrance_id
        or (one.street_id, one.number, one.suffix) = (other.street_id, other.number, other.suffix))
      and (one.last_day <= other.first_day) is not true
      and (other.reason = 'added' and other.last_day <= one.first_day) is not true
    """)
}

// Pairs of addresses that break rule 6 in some day's list, found without the model.
fn descents() -> List<List<Text?>> {
  test_db.rows("""
    with held as (select *, daterange(first_day, last_day) as days from address)
    select near.id, far.id from held near join held far using (street_id, side)
    where near.days && far.days and near.distance_cm < far.distance_cm and near.number > far.number
    """)
}

// Asks for each address that there has been, and one like it, around its first and last days.
fn expect_same_dated_searches(town: Int, model: Model) {
  var questions = List<(Phrase, Tag, Text)>()
  for entry in model.history {
    (asked, tag) = (entry.title.phrases()[1], entry.door.tag)
    for day in calendar.filter(day => day == entry.first_day or day == entry.last_day) {
      for size in [4, 7, 10] { questions.push_unique((asked, tag, day_text(day)[..size])) }
    }

    for on in ["1969-12-31", "1995-06-01", "2030"] { questions.push_unique((asked, tag, on)) }
    questions.push_unique((asked, Tag { ..tag, letter: 26 }, "1995"))
  }

  for (asked, tag, on) in questions {
    expect look_back(town, asked.text(), tag.number, on, tag.suffix())
      == model.search_on(asked, tag, on)
  }
}

// Returns the steps' outcomes.
fn compare_days_with_model(steps: [(Step, Pace)]) -> List<Text> {
  ane = new_clerk()
  var model = Model {}, outcomes = List<Text>(), at = 0
  take_steps(ane, edit model, opening_roads + opening_doors)
  _ = take_step(ane, edit model, close_baja_1a, calendar[1])

  for (step, pace) in steps {
    at = (at + pace.shift).floor_mod(calendar.size)
    has_day = pace.is_dated and step is not :resize(_, _) | :correct(_, _)
    outcomes.push(take_step(ane, edit model, step, if has_day { calendar[at] } else { none }))
    expect saved_addresses() == modeled_addresses([model])
    expect overlaps().is_empty() and descents().is_empty()
    expect not model.has_doorway_across_the_road()
  }

  expect_same_dated_searches(ane.town, model)
  for road in Set.of(model.names.map(((road, _)) => road)) {
    for day in calendar {
      expect standing_on(road, day_text(day)) == model.standing_on(road, day)
        .map(door => (door.id, "{door.tag.number}{door.tag.suffix()}"))
    }
  }

  outcomes
}

type PacedSteps = List<(Step, Pace)> where it.size <= 20

test "the model agrees on each change's day, and on who had an address when" (steps: PacedSteps) {
  set_time_limit(120s)
  with_server(() => _ = compare_days_with_model(steps))
}

type Corrections = List<(Pick, Opened)> where it.size <= 12

// Few generated runs have a past that gets in a correction's way. This one has a reused plate, a
// street that's numbered from its other end, and a name that has come back.
fn tangled_past(corrections: [(Pick, Opened)]) -> List<(Step, Pace)> {
  past: List<(Step, Pace)> = [
    (:add(Wish { ..wish_for(0, true, 2), plate: (1, 1) }), :later),
    (:renumber(0, true), :next_day),
    (:add(wish_for(0, true, 0)), :next_day),
    (:rename(1, title_of(:vieja, :vieja)), :same_day),
    (:rename(2, title_of(:mayor, :mayor)), :same_day),
    (:add(wish_for(2, true, 3)), :same_day),
  ]

  past + corrections.map(((door, opened)) => (Step.correct(door, opened), Pace.same_day))
}

test "the model agrees on corrections to a tangled past" (corrections: Corrections, then: Step) {
  set_time_limit(120s)
  with_server(
    () => _ = compare_days_with_model(tangled_past(corrections) + [(then, Pace.next_day)])
  )
}

// A road is turned around, gets a doorway that's then corrected, and something else happens.
data Round { pace: Pace, wish: Wish, opened: Opened, then: Step }
type Rounds = List<Round> where it.size <= 4

test "the model agrees on a road that has one reversal after another" (rounds: Rounds) {
  set_time_limit(120s)
  var steps = List<(Step, Pace)>()
  for round in rounds {
    steps.push((:renumber(1, true), round.pace))
    for step in [Step.add(Wish { ..round.wish, road: 1 }), :correct(0, round.opened), round.then] {
      steps.push((step, :next_day))
    }
  }

  with_server(() => _ = compare_days_with_model(steps))
}

// Every answer comes from these rows, so none can depend on the mistakes.
test "once mistyped days are put right, nothing that's saved shows them" (mistakes: Corrections) {
  set_time_limit(120s)
  with_server(() => {
    ane = new_clerk()
    (street, doors) = renumbered_mayor(ane)
    all = doors + [ane.door(street, "right", 0)]
    before = saved_register()
    for (pick, opened) in mistakes {
      right_day = day_in(addresses_of(all[pick])[0], "first_day")
      _ = ane.correct(all[pick], day_text(opened.day))
      expect outcome(ane.correct(all[pick], right_day)) == "200"
      expect saved_register() == before
    }
  })
}

test "the model agrees on each way that a correction can end" {
  steps = tangled_past([
    (0, :tomorrow),
    (0, :in_1995),
    (2, :in_1996),
    (2, :in_1970),
    (1, :in_1988),
    (2, :in_1988),
    (0, :in_1996),
  ])

  // A doorway is added past where a closed one stood, with a lower number.
  then: List<(Step, Pace)> = [
    (:close(0), :next_day),
    (:add(Wish { ..wish_for(1, false, 1), plate: (8, 0) }), :same_day),
    (:close(0), :undated),
    (:add(wish_for(1, false, 2)), :undated),
    (:correct(0, :in_1996), :same_day),
  ]

  with_server(() => {
    expect compare_days_with_model(steps + then).last_items(12) == [
      "400",
      "409 before_name",
      "409 after_last_day",
      "409 number_taken",
      "409 before_reversal",
      "200",
      "200",
      "409 out_of_sequence",
      "201",
      "200",
      "201",
      "409 out_of_order",
    ]
  })
}

// A generated run may have few steps that are accepted.
fn every_kind_of_step() -> List<Step> {
  [
    :add(Wish { ..wish_for(0, true, 2), plate: (1, 1) }),
    :reopen(0, wish_for(0, true, 2)),
    :move(0, wish_for(0, true, 3)),
    :move(1, Wish { ..wish_for(1, false, 4), plate: (8, 0) }),
    :add(wish_for(1, false, 3)),
    :renumber(0, true),
    :join(0, Turns { first: true, second: false, more: [true] }, title_of(:baja, :vieja)),
    :resize(0, 4),
    :build(title_of(:larga, :alta)),
    :divide(0, 1, title_of(:mayor, :baja), title_of(:alta, :nueva, :square)),
    :rename(0, title_of(:vieja, :alta)),
    :close(3),
    :reopen(0, wish_for(2, true, 1)),
    :correct(2, :in_1970),
  ]
}

test "the model agrees on a run in which every kind of step is accepted" {
  with_server(() => {
    expect compare_with_model(every_kind_of_step())
      .all(status => status == "200" or status == "201")
  })
}

test "the model agrees on that run when two steps fall on each day" {
  steps = every_kind_of_step()
  paced = List.filled_by(
    steps.size,
    i => (steps[i], if i % 2 == 0 { Pace.next_day } else { Pace.same_day }),
  )
  with_server(() => {
    expect compare_days_with_model(paced).all(status => status == "200" or status == "201")
  })
}

// Road 0 is Calle de la baja, with 1, 1A and 3. The newest road is the last.
test "the model agrees on which plates are kept, whatever the new streets are called" {
  set_time_limit(120s)
  (same, other) = (title_of(:alta, :baja), title_of(:vieja, :vieja))
  title = each(
    same,
    title_of(:larga, :alta, :bare),
    title_of(:alta, :alta, :square),
    title_of(:larga, :larga),
  )
  (made, road): (Step, Pick) = each(
    (:divide(0, 3, title, other), 2),
    (:divide(0, 3, other, title), 3),
    (:join(0, Turns { first: true, second: false }, title), 1),
  )

  // It's the name that it was made with that counts.
  renamed: Step = :rename(road, each(same, title_of(:larga, :larga)))
  with_server(() => {
    added = [4, 0, 0].map(quarters => Step.add(wish_for(road, true, quarters)))
    outcomes = compare_with_model([made, added[0], added[1], renamed, added[2], added[0]])
    expect outcomes.all(status => status == "200" or status == "201")
  })
}

test "two clerks who change one street at once leave it as if they had taken turns" {
  set_time_limit(120s)

  // Neither step changes what the other one picks.
  (one, other): (Step, Step) = each(
    (:add(wish_for(0, true, 3)), :renumber(0, true)),
    (:add(wish_for(0, true, 4)), :reopen(0, wish_for(0, true, 4))),
    (:move(0, wish_for(0, true, 0)), :renumber(0, false)),
    (:move(0, wish_for(0, true, 3)), :rename(0, title_of(:vieja, :alta))),
  )

  with_server(() => {
    ane = new_clerk()
    clerks = [ane, add_clerk(ane.town, "jon")]
    var model = Model {}
    take_steps(ane, edit model, [build_baja, add_baja_1, add_baja_3, add_baja_1a, :close(2)])

    steps = [one, other]
    replies = simulate(only: [], () => tasks.map_index(2, i => clerks[i].send(model, steps[i])))
    expect replies.all(reply => reply.status() < 300)

    in_turn = [[0, 1], [1, 0]].map(order => {
      var after = copy model
      for i in order { _ = after.take_step(steps[i], ids_in(replies[i], steps[i])) }
      modeled_addresses([after])
    })

    expect in_turn.has(saved_addresses())
  })
}

test "once the office has ended a clerk's access, none of their changes under way is saved" {
  set_time_limit(120s)
  (method, ending) = each(("POST", "/token"), ("DELETE", ""))
  body_time = each(0s, 2s)
  steps: List<Step> = [
    :add(wish_for(0, true, 3)),
    :build(title_of(:larga, :vieja)),
    :rename(0, title_of(:nueva, :alta)),
    :renumber(0, true),
  ]

  with_server(() => {
    ane = new_clerk()
    var model = Model {}
    take_steps(ane, edit model, [build_baja, add_baja_1])

    sender = TestClerk { ..ane, client: ane.client.with_slow_body(body_time) }
    seen = simulate(only: [], () => tasks.map_index(steps.size + 1, i => {
      if i < steps.size {
        expect sender.send(model, steps[i]).status() is 200 | 201 | 401
        return []
      }

      _ = tasks.sleep(body_time / 4)
      expect office().call(method, "/clerks/{ane.id}{ending}", "").status() < 300
      saved_register()
    }))

    expect seen[steps.size] == saved_register()
  })
}

// ## Faults, and rules that cover every route

test "a retry doesn't add a second doorway, even if a reply is lost" {
  with_server(() => {
    ane = new_clerk()
    street = ane.street("Goikoa", "Alta")
    retrying = TestClerk { ..ane, client: ane.client.with_header("idempotency-key", "k") }
    _ = simulate(only: [:lost_reply], () => retrying.try_door(street, "left", 100))
    expect retrying.try_door(street, "left", 100).status() == 201
    expect plates_on(street) == "1"
  })
}

test "whatever fails, a join happens whole or not at all" {
  set_time_limit(5m)
  with_server(() => {
    ane = new_clerk()
    (upper, lower) = (ane.street("Goikoa", "Alta"), ane.street("Behekoa", "Baja"))
    doors = [ane.door(upper, "left", 100), ane.door(lower, "left", 100)]
    reply = simulate(() => ane.join([(upper, false), (lower, false)], "Luzea", "Larga"))

    street_count = streets_of(ane.town).size
    if reply.end is :status(201) { expect street_count == 1 }
    expect (street_count, address_of(doors[0]), address_of(doors[1])) is (1, "Larga 1", "Larga 3")
      | (2, "Alta 1", "Baja 1")
    expect look_up(ane.town, "Baja", 1) == ("found", [doors[1]])
  })
}

// What a route with a bug might send. Entrances 1 and 2 are numbers 1 and 3 of street 1, and
// entrance 3 is closed.
fn add_address(entrance: Int, side: Str, number: Int, distance_cm: Int = 900) {
  _ = db.execute("""
    insert into address (town_id, entrance_id, street_id, name_eu, name_es, side, distance_cm,
      number, suffix, reason, since)
    values (1, {entrance}, 1, 'Goikoa', 'Alta', {side}, {distance_cm}, {number}, '', 'moved', now())
    """)
}

test "the database refuses a shared plate or a rewritten history, whoever writes it" {
  with_server(() => {
    ane = new_clerk()
    street = ane.street("Goikoa", "Alta")
    doors = [100, 500, 900].map(at => ane.door(street, "left", at))
    _ = (ane.close(doors[2]), ane.door(street, "right", 0))

    with db.Pool = db.new_pool(), db.Db = test_db.of_scene() {
      expect is_refused_by("one_door_per_plate", () => add_address(3, "left", 3))
      expect is_refused_by("one_address_per_door", () => add_address(2, "left", 5))
      expect is_refused_by("odd_on_the_left", () => add_address(3, "right", 5))
      expect is_refused_by("address_is_kept", () => _ = db.execute("delete from address"))
      expect is_refused_by("address_only_ends_or_is_redated", () => {
        _ = db.execute("update address set number = 9 where entrance_id = 2")
      })

      expect is_refused_by("address_only_ends_or_is_redated", () => {
        _ = db.execute("update address set until = null, last_day = null where entrance_id = 3")
      })

      for last_day in [some("2027-02-28"), none] {
        expect is_refused_by("last_day_ends_it", () => {
          _ = db.execute("""
            update address set until = now(), last_day = {last_day}::text::date
            where entrance_id = 4
            """)
        })
      }

      expect is_refused_by("addresses_follow_their_street", () => {
        _ = db.execute("update street set ended_at = now()")
      })

      expect is_refused_by("street_name_is_", () => _ = db.execute("delete from street_name"))
      add_address(3, "left", 5)
    }
  })
}

// Address 1 has ended, 2 is the same doorway's next, and 3 is another doorway's first.
test "the database lets a first address have another first day, and nothing else with it" {
  with_server(() => {
    ane = new_clerk()
    street = ane.street("Goikoa", "Alta")
    _ = ane.door(street, "left", 100)
    _ = (ane.on("1995-06-01").rename(street, "Behekoa", "Baja"), ane.door(street, "left", 500))

    with db.Pool = db.new_pool(), db.Db = test_db.of_scene() {
      rewrites: List<sql.Statement> = [
        "update address set first_day = '1990-01-01' where id = 2",
        "update address set first_day = '1990-01-01', last_day = '1996-01-01' where id = 1",
        "update address set first_day = '1990-01-01', until = until + '1 day' where id = 1",
        "update address set first_day = '1990-01-01', since = since - '1 day'::interval where id = 1",
        "update address set first_day = '1990-01-01', number = 9 where id = 1",
        "update address set first_day = null, until = now(), last_day = '2027-03-01' where id = 3",
      ]

      for rewrite in rewrites {
        expect is_refused_by("address_only_ends_or_is_redated", () => _ = db.execute(rewrite))
      }

      expect is_refused_by("last_day_ends_it", () => {
        _ = db.execute("update address set first_day = '1995-06-02' where id = 1")
      })

      expect db.execute("update address set first_day = '1990-01-01' where id in (1, 3)") == 2
    }
  })
}

test "the database refuses numbers that go down along a side, whoever writes them" {
  with_server(() => {
    ane = new_clerk()
    street = ane.street("Goikoa", "Alta")
    doors = [100, 500, 900].map(at => ane.door(street, "left", at))
    _ = ane.close(doors[2])

    with db.Pool = db.new_pool(), db.Db = test_db.of_scene() {
      for at in [0, 100, 499] {
        expect is_refused_by("numbers_never_go_down", () => add_address(3, "left", 5, at))
      }

      // A level door, the other side and a past address are no obstacle.
      for (side, number, at) in [("left", 9, 500), ("right", 8, 0), ("right", 2, 700)] {
        add_address(3, side, number, at)
        _ = ane.close(doors[2])
      }

      _ = ane.close(doors[0])
      expect is_refused_by("numbers_never_go_down", () => add_address(3, "left", 1, 501))
    }
  })
}

// What an import of old records might send.
fn add_past_address(eu: Str, es: Str) {
  _ = db.execute("""
    insert into address (town_id, entrance_id, street_id, name_eu, name_es, side, distance_cm,
      number, suffix, reason, since, until, last_day)
    values (1, 1, 1, {eu}, {es}, 'left', 0, 7, '', 'added', now(), now(), '2027-03-01')
    """)
}

test "the database refuses a past address that no search would read" {
  with_server(() => {
    ane = new_clerk()
    street = ane.street("Goikoa", "Alta")
    door = ane.door(street, "left", 100)
    _ = (ane.rename(street, "Behekoa", "Baja"), ane.street("Luzea", "Larga"))

    with db.Pool = db.new_pool(), db.Db = test_db.of_scene() {
      for (eu, es) in [("Luzea", "Larga"), ("Goikoa", "Vieja"), ("Zaharra", "Alta")] {
        expect is_refused_by("address_name_is_listed", () => add_past_address(eu, es))
      }

      add_past_address("Goikoa", "Alta")
    }

    expect look_up(ane.town, "Alta", 7) == ("found", [door])
  })
}

// The town has two streets, each with a doorway. A join made the second.
fn clerk_of_small_town(name: Str) -> TestClerk {
  clerk = new_clerk(name)
  roads = List.filled_by(3, i => clerk.street("{name} {i} kalea", "Calle {name} {i}"))
  _ = (clerk.door(roads[0], "left", 100), clerk.door(roads[1], "right", 100))
  _ = clerk.join([(roads[1], false), (roads[2], false)], "{name} luzea", "{name} larga")
  clerk
}

fn set_up_town(name: Str) -> Customer { Customer { people: [clerk_of_small_town(name).client] } }

// Uses those of the office's routes that setting up a town doesn't.
fn send_office_changes(town: Int, name: Str) {
  _ = office().put("/towns/{town}", named("{name} herria", "Villa de {name}"))
  _ = office().delete("/clerks/{add_clerk(town, "{name} gone").id}")
}

// Sends each route a request that works, and leaves something for each to work on again.
fn set_up_busy_town(name: Str) -> Customer {
  clerk = new_clerk(name).on("2027-03-01")
  spare = add_clerk(clerk.town, "{name} spare")
  roads = List.filled_by(6, i => clerk.street("{name} {i} kalea", "Calle {name} {i}"))
  doors = [100, 500].map(at => clerk.door(roads[0], "left", at))
  for (side, number) in [("left", 3), ("right", 4)] {
    plate = json.object()
      .put("street_id", roads[0])
      .put("side", side)
      .put("distance_cm", 600)
      .put("number", number)
      .put("suffix", "A")
      .finish()

    _ = (clerk.change("POST", "/entrances/{doors[1]}/move", plate), clerk.close(doors[1]))
    _ = clerk.change("POST", "/entrances/{doors[1]}/reopen", plate)
  }

  _ = clerk.close(doors[1])
  given = `{"side":"right","distance_cm":50,"number":2,"suffix":"B"}`
  _ = clerk.close(clerk.client.post("/streets/{roads[0]}/entrances", given).int_at("id"))
  apartment = clerk.apartment(doors[0], "1", name).int_at("id")
  _ = clerk.client.put("/apartments/{apartment}", label_json("2", name))
  _ = clerk.client.put("/streets/{roads[0]}/length", `{"length_cm":20000}`)
  _ = clerk.renumber(roads[0])
  _ = clerk.correct(doors[0], "2027-03-01")
  _ = search(clerk.town, "{name} 0", 1)
  send_office_changes(clerk.town, name)
  _ = clerk.join([(roads[1], false), (roads[2], false)], "{name} luzea", "{name} larga")
  _ = clerk.divide(roads[3], 500, "{name} uno", "{name} dos")
  _ = clerk.end(roads[4])

  Customer {
    people: [clerk.client],
    staff: [office()],
    staff_only: ["/towns/:id/clerks", "/clerks/*", "POST /towns", "PUT /towns/:id"],
    refused: [
      (office(), "POST PUT DELETE /streets/*"),
      (office(), "POST PUT DELETE /entrances/*"),
      (office(), "POST PUT DELETE /apartments/*"),
    ],
    never_changes: [
      ([clerk.client], "select town::text from town"),
      ([clerk.client], "select clerk::text from clerk"),
      ([office()], "select street::text from street"),
      ([office()], "select address::text from address"),
      ([office()], "select apartment::text from apartment"),
    ],
    leavers: [(spare.client, office().new_request("DELETE", "/clerks/{spare.id}", ""))],
  }
}

// This finds each route by itself, including any that's added later.
test "no route lets a clerk change another town" {
  set_time_limit(5m)

  // Reads are public.
  access_test.run(with_server, set_up_busy_town, [:shared("GET /*")], read_rows: test_db.rows)
}

// No clerk may send these. They have a search of their own, since they can end a clerk's token.
const office_writes: [Str] = [
  "POST /towns",
  "PUT /towns/:id",
  "POST /towns/:id/clerks",
  "POST /clerks/:id/token",
  "DELETE /clerks/:id",
]

// Each seed takes most of a minute, and all 128 would take the gate nearly half an hour.
type FewSeeds = request_search.Seed where it < 12

test "no run of requests gets a 500 or breaks one of the database's rules" (seed: FewSeeds) {
  set_time_limit(5m)
  request_search.run(with_server, seed, set_up_town, except: office_writes, requests: 300)
}

fn set_up_office(name: Str) -> Customer {
  clerk = clerk_of_small_town(name)
  send_office_changes(clerk.town, name)
  Customer { people: [office(), clerk.client] }
}

type OfficeSeeds = request_search.Seed where it < 4

test "no run of the office's requests gets a 500 either" (seed: OfficeSeeds) {
  set_time_limit(5m)
  request_search.run(with_server, seed, set_up_office, requests: 300)
}
