// Correcting the day when a doorway opened.
import tasks
import server/scenarios { anonymous }
import /src/main { with_server }
import /src/model { Opened, Pick, day_text }
import ./helpers/clerks { TestClerk, add_clerk, new_clerk, office }
import ./helpers/examples {
  Change, expect_none_dated_past_reversal, new_block, renumbered_mayor, undated_mayor,
}
import ./helpers/replies {
  address_of, addresses_of, day_in, days_in, days_of, look_back, look_up, outcome, part_of,
  plate_in, search, standing_on,
}
import ./helpers/saved_rows { saved_register }

with main

// ## What a correction does

test "searches and lists go by a corrected first day, which can be corrected again" {
  with_server(() => {
    ane = new_clerk()
    (street, a, b, c) = undated_mayor(ane)
    since = anonymous().get("/entrances/{b}").text_at("since")
    scenarios.move_clock(1h)

    reply = ane.correct(b, "2004-05-20")
    expect reply.status() == 200 and days_in(reply) == "3 2004-05-20..null"
    expect reply.text_at("since") == since and reply.body == anonymous().get("/entrances/{b}").body
    expect look_back(ane.town, "Calle Mayor", 3, "1990") == ("uncertain", [b], [])
    expect look_back(ane.town, "Calle Mayor", 3, "2004") == ("found", [b], [])
    expect look_up(ane.town, "Calle Mayor", 3) == ("found", [b])
    expect standing_on(street, "2004-05-19") == [(a, "1"), (c, "5")]
    expect standing_on(street, "2004-05-20") == [(a, "1"), (b, "3"), (c, "5")]

    expect days_in(ane.correct(b, "null")) == "3 null..null"
    expect look_back(ane.town, "Calle Mayor", 3, "1990") == ("found", [b], [])
  })
}

test "a doorway that's noticed late can be dated before its street's other changes" {
  with_server(() => {
    ane = new_clerk()
    (street, a, b, c) = undated_mayor(ane)
    _ = ane.on("2001-02-03").close(c)
    d = ane.door(street, "left", 2000)
    expect days_of(d) == ["1A 2027-03-01..null"]

    expect outcome(ane.correct(d, "1988-04-10")) == "200"
    expect look_back(ane.town, "Nagusia", 1, "1990", "A") == ("found", [d], [])
    expect standing_on(street, "1990-01-01") == [(a, "1"), (d, "1A"), (b, "3"), (c, "5")]
    for day in ["2010-01-01", "2027-02-28"] {
      expect outcome(ane.on(day).renumber(street)) == "409 out_of_sequence"
    }
  })
}

test "a correction alters only the first address, which can't begin after it ended" {
  with_server(() => {
    ane = new_clerk()
    [a, b, c, d] = renumbered_mayor(ane).1 else panic("there are four")
    (before, others) = (saved_register(), [a, b, c].map(days_of))
    expect outcome(ane.correct(d, "1995-06-02")) == "409 after_last_day"
    expect saved_register() == before
    expect days_in(ane.correct(d, "1995-06-01")) == "1A 1995-06-01..1995-06-01"

    reply = ane.correct(d, "1978-04-10")
    expect days_in(reply) == "1A 1978-04-10..1995-06-01"
    expect reply.json_at("is_current") == "false"
    expect days_of(d) == ["1A 1978-04-10..1995-06-01", "3 1995-06-01..null"]
    expect [a, b, c].map(days_of) == others
    expect look_back(ane.town, "Calle Mayor", 1, "1980", "A") == ("found", [d], [])
    expect plate_in(part_of(search(ane.town, "Calle Mayor", 1, "A", "1980"), "entrance")) == "3"
  })
}

test "a closed doorway on a street that has ended can be corrected, and stays closed" {
  with_server(() => {
    ane = new_clerk()
    street = ane.street("Goiko kalea", "Calle Alta")
    a = ane.door(street, "left", 1000)
    _ = ane.on("2001-02-03").close(a)
    expect outcome(ane.on("2002-01-01").end(street)) == "200"

    expect days_in(ane.correct(a, "1960-01-01")) == "1 1960-01-01..2001-02-03"
    expect anonymous().get("/entrances/{a}").json_at("is_current") == "false"
    expect standing_on(street, "1959-12-31").is_empty()
    expect standing_on(street, "1960-01-01") == [(a, "1")]
  })
}

test "a correction needs a day up to today in Madrid, and a clerk of the doorway's town" {
  with_server(() => {
    ane = new_clerk()
    a = ane.door(ane.street("Goiko kalea", "Calle Alta"), "left", 1000)
    for day in ["2027-03-02", "1995-02-29", "1995", "0000-01-01", ""] {
      expect outcome(ane.correct(a, day)) == "400"
    }

    for body in [`{}`, "", `{"first_day":1995}`, `{"first_day":null,"effective":"1995-06-01"}`] {
      expect ane.client.put("/entrances/{a}/first_day", body).status() == 400
    }

    expect ane.correct(99, "1995-06-01").status() == 404
    expect outcome(new_clerk("jon").correct(a, "1995-06-01")) == "403 other_town"
    expect TestClerk { ..ane, client: office() }.correct(a, "1995-06-01").status() == 403
    expect TestClerk { ..ane, client: anonymous() }.correct(a, "1995-06-01").status() == 401
    expect days_of(a) == ["1 null..null"]

    scenarios.move_clock(14h)
    expect days_in(ane.correct(a, "2027-03-02")) == "1 2027-03-02..null"
  })
}

// ## Later changes to a corrected doorway

test "no change ends an address before its corrected first day" {
  set_time_limit(120s)
  change = each<Change>(:rename, :renumber, :move_out, :close, :join, :divide)
  with_server(() => {
    ane = new_clerk()
    block = new_block(ane)
    _ = ane.door(block.street, "left", 0)  // so that a renumbering changes the other's plate

    for day in ["1960-01-01", "2024-05-20", "null", "2004-05-20"] {
      expect outcome(ane.correct(block.door, day)) == "200"
    }

    before = saved_register()
    expect outcome(block.try_change(ane.on("2004-05-19"), change)) == "409 out_of_sequence"
    expect saved_register() == before

    expect block.try_change(ane.on("2004-05-20"), change).status() < 300
    expect days_of(block.door)[0] == "1 2004-05-20..2004-05-20"
  })
}

test "a division's taken name is refused ahead of a corrected day" {
  with_server(() => {
    ane = new_clerk()
    (street, a, _, _) = undated_mayor(ane)
    _ = (ane.only_door("Plaza", "La Plaza"), ane.correct(a, "2004-05-20"))
    before = saved_register()
    for (second, expected) in [
      (("Plaza", "La Plaza"), "409 name_taken"),
      (("Beheko kalea", "Calle Baja"), "409 out_of_sequence"),
    ] {
      reply = ane.on("1990-01-01").divide_into(street, 4000, ("Goiko kalea", "Calle Alta"), second)
      expect outcome(reply) == expected
      expect saved_register() == before
    }
  })
}

test "a mistyped correction that's been put right doesn't shut its street's past" {
  (right_day, earliest) = each(("2004-05-20", "2010-01-01"), ("null", "2000-01-01"))
  with_server(() => {
    ane = new_clerk()
    (street, _, b, _) = undated_mayor(ane)
    for day in ["2024-05-20", right_day] { expect outcome(ane.correct(b, day)) == "200" }
    if right_day != "null" {
      expect ane.rename_on("2000-01-01", street) == "409 out_of_sequence"
    }

    expect ane.rename_on(earliest, street) == "200"
  })
}

type Mistakes = List<(Pick, Opened)> where it.size <= 12

// Every answer comes from these rows, so none can depend on the mistakes.
test "once mistyped days are put right, nothing that's saved shows them" (mistakes: Mistakes) {
  set_time_limit(120s)
  with_server(() => {
    ane = new_clerk()
    (street, doors) = renumbered_mayor(ane)
    all = doors + [ane.door(street, "right", 0)]
    before = saved_register()
    for (pick, opened) in mistakes {
      right_day = day_in(addresses_of(all[pick])[0], "first_day")
      _ = ane.correct(all[pick], day_text(opened.day))
      expect outcome(ane.correct(all[pick], right_day)) == "200"
      expect saved_register() == before
    }
  })
}

test "a correction doesn't take back the day when its doorway was added" {
  with_server(() => {
    ane = new_clerk()
    street = ane.street("Goikoa", "Alta")
    d = ane.on("2015-03-01").door(street, "left", 1000)
    expect outcome(ane.correct(d, "1980-01-01")) == "200"
    expect ane.rename_on("2010-01-01", street) == "409 out_of_sequence"
  })
}

test "a correction doesn't date its street, whose other doorways' past can still be entered" {
  with_server(() => {
    ane = new_clerk()
    (street, a, b, c) = undated_mayor(ane)
    _ = ane.correct(b, "2004-05-20")
    expect days_of(ane.door(street, "right", 0)) == ["2 null..null"]

    d = ane.on("1988-04-10").door(street, "left", 4000)
    expect outcome(ane.on("1995-06-01").renumber(street)) == "200"
    expect outcome(ane.on("2001-02-03").close(a)) == "200"
    expect [b, c, d].map(days_of) == [
      ["3 2004-05-20..null"],
      ["5 null..1995-06-01", "7 1995-06-01..null"],
      ["3A 1988-04-10..1995-06-01", "5 1995-06-01..null"],
    ]
  })
}

test "of a correction and an earlier closing that are sent at once, the second is refused" {
  with_server(() => {
    ane = new_clerk()
    (jon, b) = (add_clerk(ane.town, "jon"), undated_mayor(ane).2)
    outcomes = simulate(only: [], () => tasks.map_index(2, i => {
      outcome(if i == 0 { ane.correct(b, "2004-05-20") } else { jon.on("2001-02-03").close(b) })
    }))

    expect (outcomes[0], outcomes[1], days_of(b).join(", ")) is (
      "200",
      "409 out_of_sequence",
      "3 2004-05-20..null",
    ) | ("409 after_last_day", "200", "3 null..2001-02-03")
  })
}

// ## Days that are too early

test "a doorway isn't dated back into the time when another had its plate" {
  with_server(() => {
    ane = new_clerk()
    (street, _, b, _) = undated_mayor(ane)
    _ = ane.on("2001-02-03").close(b)
    d = ane.door_numbered(street, 3500, 3)
    before = saved_register()
    for day in ["2001-02-02", "null"] { expect outcome(ane.correct(d, day)) == "409 number_taken" }
    expect saved_register() == before

    expect outcome(ane.correct(d, "2001-02-03")) == "200"
    expect look_back(ane.town, "Calle Mayor", 3, "2001-02-03") == ("ambiguous", [b, d], [])
    expect look_back(ane.town, "Calle Mayor", 3, "2001-02-04") == ("found", [d], [b])
    expect outcome(ane.correct(b, "1960-01-01")) == "200"
  })
}

test "a plate that two doorways have had for one day can pass between them in either order" {
  with_server(() => {
    ane = new_clerk()
    (then, street) = (ane.on("2001-02-03"), ane.street("Goikoa", "Alta"))
    first = then.door(street, "left", 100)
    _ = then.close(first)
    second = then.door_numbered(street, 100, 1)
    expect outcome(ane.correct(second, "1960-01-01")) == "409 number_taken"

    _ = then.close(second)
    expect days_in(ane.correct(second, "1960-01-01")) == "1 1960-01-01..2001-02-03"
    expect outcome(ane.correct(first, "1990-01-01")) == "409 number_taken"
  })
}

test "a doorway isn't dated back to when its number would have been out of order" {
  (distance_cm, number) = each((4000, 7), (6000, 3))
  with_server(() => {
    ane = new_clerk()
    street = ane.street("Goikoa", "Alta")
    old_door = ane.door_numbered(street, 5000, 5)
    _ = ane.on("2001-02-03").close(old_door)
    door = ane.door_numbered(street, distance_cm, number)
    for day in ["2001-02-02", "null"] {
      expect outcome(ane.correct(door, day)) == "409 out_of_order"
    }

    expect days_of(door) == ["{number} 2027-03-01..null"]
    expect outcome(ane.correct(door, "2001-02-03")) == "200"
  })
}

test "a level doorway, the other side and another street are no obstacle to a correction" {
  with_server(() => {
    ane = new_clerk()
    (street, other) = (ane.street("Goikoa", "Alta"), ane.street("Behekoa", "Baja"))
    _ = (ane.door_numbered(other, 0, 3), ane.door_numbered(other, 100, 9))
    _ = ane.on("2001-02-03").close(ane.door_numbered(street, 5000, 5))
    doors = [3, 7].map(number => ane.door_numbered(street, 5000, number))
    for door in doors + [ane.door(street, "right", 9000)] {
      expect outcome(ane.correct(door, "null")) == "200"
    }
  })
}

test "a doorway isn't dated before the name that it was entered under" {
  with_server(() => {
    ane = new_clerk()
    street = ane.street("Luzea kalea", "Calle Larga")
    _ = ane.on("1979-09-15").rename(street, "Berria kalea", "Calle Nueva")
    a = ane.door(street, "left", 1000)
    before = saved_register()
    for day in ["1979-09-14", "null"] { expect outcome(ane.correct(a, day)) == "409 before_name" }
    expect days_of(a) == ["1 2027-03-01..null"] and saved_register() == before
    expect days_in(ane.correct(a, "1979-09-15")) == "1 1979-09-15..null"

    // A half is a new street, even if it keeps the name.
    half = ane.divide(street, 5000, "Calle Nueva", "Otra").int_at("first.id")
    expect outcome(ane.correct(ane.door(half, "right", 0), "2027-02-28")) == "409 before_name"
    expect outcome(ane.correct(a, "1980-01-01")) == "200"
  })
}

test "a name that has come back counts from the time in which the doorway was entered" {
  // Another copy of the server may have a slower clock. That only matters within one day.
  (left_on, back_on, tick) =
    each(("1980-01-01", "1990-01-01", -1s), ("1990-01-01", "1990-01-01", 1s))
  with_server(() => {
    ane = new_clerk()
    street = ane.on("1950-01-01").street("Luzea", "Larga")
    early = ane.on(left_on).door(street, "left", 100)
    scenarios.move_clock(tick)
    _ = ane.on(left_on).rename(street, "Berria", "Nueva")
    _ = ane.on(back_on).rename(street, "Luzea", "Larga")
    scenarios.move_clock(tick)
    late = ane.on(back_on).door(street, "left", 200)
    _ = ane.on(if tick > 0s { back_on } else { "1990-01-02" }).close(late)

    for _ in 0..2 {
      expect outcome(ane.correct(early, "1949-12-31")) == "409 before_name"
      for day in ["1950-01-01", left_on] { expect outcome(ane.correct(early, day)) == "200" }
      expect outcome(ane.correct(late, "1989-12-31")) == "409 before_name"
      expect outcome(ane.correct(late, back_on)) == "200"
    }
  })
}

test "a doorway isn't dated back past a reversal of its street" {
  with_server(() => {
    ane = new_clerk()
    (street, a, b, c) = undated_mayor(ane)
    _ = ane.on("1995-06-01").renumber(street, reversed: true)
    (d, e) = (ane.door(street, "right", 8000), ane.door(street, "left", 500))
    expect [d, e].map(address_of) == ["Calle Mayor 4A", "Calle Mayor 7"]
    expect_none_dated_past_reversal(ane, street, [a, b, c, d, e])
  })
}

test "the reversal that counts is the last on its own street before the doorway was entered" {
  with_server(() => {
    ane = new_clerk()
    (street, other) = (ane.on("1950-01-01").street("Goikoa", "Alta"), ane.street("Behekoa", "Baja"))
    doors = ["1970-01-01", "1995-06-01"].map(day => {
      _ = ane.on(day).renumber(street, reversed: true)  // The first finds the street empty.
      ane.on("1995-06-01").door(street, "left", 1000)
    })

    _ = ane.on("1995-06-01").renumber(other)
    outsider = ane.door(other, "left", 1000)
    _ = ane.relocate("move", outsider, street, "left", 9000)
    _ = ane.relocate("move", doors[1], other, "right", 0)
    for (door, day, expected) in [
      (doors[0], "1949-12-31", "409 before_name"),
      (doors[0], "1969-12-31", "409 before_reversal"),
      (doors[0], "1970-01-01", "200"),
      (doors[1], "1960-01-01", "409 before_reversal"),
      (doors[1], "1995-05-31", "409 before_reversal"),
      (outsider, "null", "200"),
    ] {
      expect outcome(ane.correct(door, day)) == expected
    }
  })
}
