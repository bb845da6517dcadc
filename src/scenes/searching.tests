// What a search answers, with and without a period. names.tests has which names it matches.
import /src/main { with_server }
import ./helpers/clerks { add_town, new_clerk }
import ./helpers/examples { renumbered_mayor }
import ./helpers/replies {
  days_in, look_back, look_up, matched_in, name_days_of, part_of, search, verdict_in,
}

with main

// ## At any time

test "an old address in either language finds the present doorway" {
  with_server(() => {
    ane = new_clerk()
    street = ane.street("Geltokiko kalea", "Calle de la Estación")
    (door, infill) = (ane.door(street, "left", 100), ane.door(street, "left", 50))
    _ = ane.rename(street, "Askatasun kalea", "Calle Libertad")

    for name in ["Geltokiko kalea", "c/ estacion", "ASKATASUN", "Calle Libertad"] {
      expect look_up(ane.town, name, 1) == ("found", [door])
      expect look_up(ane.town, name, 1, "a") == ("found", [infill])
    }

    expect search(ane.town, "Estación", 1).text_at("entrance.street_name.eu") == "Askatasun kalea"
    expect look_up(ane.town, "Estación", 3) == ("not_found", [])
    expect look_up(add_town("Irun"), "Estación", 1) == ("not_found", [])
    expect search(99, "Estación", 1).status() == 404
    expect search(ane.town, "Estación", 0).status() == 400
    expect search(ane.town, "Estación", 1, "2").status() == 400
  })
}

test "a name that has passed to another street is ambiguous, though one doorway has it now" {
  with_server(() => {
    ane = new_clerk()
    (upper, lower) = (ane.street("Kale Nagusia", "Calle Mayor"), ane.street("Behekoa", "Baja"))
    (then, now) = (ane.door(upper, "left", 100), ane.door(lower, "left", 100))
    _ = (ane.rename(upper, "Goikoa", "Alta"), ane.rename(lower, "Kale Handia", "Calle Mayor"))

    expect look_up(ane.town, "Calle Mayor", 1) == ("ambiguous", [then, now])
    expect look_up(ane.town, "Kale Nagusia", 1) == ("found", [then])
    reply = search(ane.town, "Calle Mayor", 1)
    expect reply.text_at("candidates.0.entrance.street_name.es") == "Alta"
    expect reply.text_at("candidates.0.matched.0.street_name.es") == "Calle Mayor"
    expect reply.is_time_near("candidates.0.matched.0.until", 0s)
  })
}

test "an address that nobody has had gets candidates, and never an answer" {
  with_server(() => {
    ane = new_clerk()
    street = ane.street("Kale Nagusia", "Calle Mayor")
    first = ane.door(street, "left", 100)
    _ = ane.rename(street, "Goikoa", "Alta")
    (later, infill) = (ane.door(street, "left", 900), ane.door(street, "left", 500))

    expect look_up(ane.town, "Calle Mayor", 3) == ("uncertain", [later])
    expect look_up(ane.town, "Alta", 3, "B") == ("uncertain", [later])
    expect look_up(ane.town, "Alta", 1, "B") == ("ambiguous", [first, infill])
  })
}

// ## In a period

test "a search says which doorway had an address on a day, in a month or in a year" {
  with_server(() => {
    ane = new_clerk()
    [_, b, _, d] = renumbered_mayor(ane).1 else panic("there are four")
    for on in ["1900", "1995-05-31"] {
      expect look_back(ane.town, "Calle Mayor", 3, on) == ("found", [b], [d])
    }

    for on in ["1995-06-02", "1996", "9999"] {
      expect look_back(ane.town, "Calle Mayor", 3, on) == ("found", [d], [b])
    }

    for on in ["1995-06-01", "1995-06", "1995"] {
      expect look_back(ane.town, "Calle Mayor", 3, on) == ("ambiguous", [b, d], [])
    }

    expect look_up(ane.town, "Calle Mayor", 3) == ("ambiguous", [b, d])
    reply = search(ane.town, "Calle Mayor", 3, on: "1900")
    expect days_in(part_of(reply, "entrance")) == "5 1995-06-01..null"
    expect matched_in(reply, "at_other_times.0") == ["3 1995-06-01..null"]
  })
}

test "an address that nobody held then gets the candidates of a search with no date" {
  with_server(() => {
    ane = new_clerk()
    [a, _, c, d] = renumbered_mayor(ane).1 else panic("there are four")
    expect look_back(ane.town, "Nagusia", 1, "1990", "A") == ("found", [d], [])
    expect look_back(ane.town, "Nagusia", 1, "1987", "A") == ("uncertain", [d], [])
    expect look_back(ane.town, "Nagusia", 7, "1990") == ("uncertain", [c], [])
    expect look_back(ane.town, "Nagusia", 1, "1990", "B") == ("ambiguous", [a, d], [])
    expect look_back(ane.town, "Nagusia", 9, "1990") == ("not_found", [], [])
    for on in ["1995-13", "1995-02-29", "01/06/1995", ""] {
      expect search(ane.town, "Nagusia", 1, on: on).status() == 400
    }
  })
}

test "a candidate only shows the period's addresses, and one from other times shows them all" {
  with_server(() => {
    ane = new_clerk()
    (street, doors) = renumbered_mayor(ane)
    (b, d) = (doors[1], doors[3])
    _ = ane.on("2000-01-01").relocate("move", d, street, "left", 2100)

    reply = search(ane.town, "Calle Mayor", 3, on: "1995")
    expect verdict_in(reply) == ("ambiguous", [b, d])
    expect matched_in(reply, "candidates.1") == ["3 1995-06-01..2000-01-01"]
    expect days_in(part_of(reply, "candidates.1.entrance")) == "3 2000-01-01..null"
    expect matched_in(search(ane.town, "Calle Mayor", 3, on: "1990"), "at_other_times.0")
      == ["3 1995-06-01..2000-01-01", "3 2000-01-01..null"]

    expect look_back(ane.town, "Calle Mayor", 3, "2000") == ("found", [d], [b])
  })
}

test "a name that has passed to another street leads to the doorway of its time" {
  is_dated = each(true, false)
  with_server(() => {
    ane = new_clerk()
    street = ane.street("Luzea kalea", "Calle Larga")
    a = ane.door(street, "left", 1000)
    _ = ane.on("1979-09-15").rename(street, "Berria kalea", "Calle Nueva")
    expect name_days_of(street) == ["null", "1979-09-15"]

    later = if is_dated { ane.on("1990-01-01") } else { ane }
    b = later.door(later.street("Luzea kalea", "Calle Larga"), "left", 1000)
    if is_dated {
      expect look_back(ane.town, "Calle Larga", 1, "1975") == ("found", [a], [b])
      expect look_back(ane.town, "Calle Larga", 1, "1985") == ("ambiguous", [a, b], [])
      expect look_back(ane.town, "Calle Larga", 1, "1995") == ("found", [b], [a])
    } else {
      expect look_back(ane.town, "Calle Larga", 1, "1975") == ("ambiguous", [a, b], [])
    }
  })
}
