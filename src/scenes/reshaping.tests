// Renumbering, joining and dividing streets.
import tasks
import server/scenarios { anonymous }
import /src/main { with_server }
import ./helpers/clerks { TestClerk, add_clerk, new_clerk, office }
import ./helpers/replies { address_of, history_of, look_up, outcome, plates_on, streets_of }

with main

// ## Renumbering

test "a renumbering clears the suffixes, and a number that has moved is ambiguous" {
  with_server(() => {
    ane = new_clerk()
    street = ane.street("Goikoa", "Alta")
    (first, last) = (ane.door(street, "left", 100), ane.door(street, "left", 900))
    infill = ane.door(street, "left", 500)
    for _ in 0..2 { expect ane.renumber(street).status() == 200 }

    expect plates_on(street) == "1 3 5"
    expect history_of(first) == ["added: Alta 1"]
    expect history_of(last) == ["added: Alta 3", "renumbered: Alta 5"]
    expect look_up(ane.town, "Goikoa", 1) == ("found", [first])
    expect look_up(ane.town, "Goikoa", 1, "A") == ("found", [infill])
    expect look_up(ane.town, "Goikoa", 3) == ("ambiguous", [last, infill])

    // Infill doesn't make 1A ambiguous too.
    expect address_of(ane.door(street, "left", 300)) == "Alta 1B"
    expect outcome(new_clerk("jon").renumber(street)) == "403 other_town"
  })
}

test "numbering from the other end swaps the sides" {
  with_server(() => {
    ane = new_clerk()
    street = ane.street("Goikoa", "Alta", 1000)
    doors =
      [("left", 0), ("left", 900), ("right", 500)].map(((side, at)) => ane.door(street, side, at))
    _ = ane.renumber(street, reversed: true)
    expect doors.map(door => address_of(door)) == ["Alta 4", "Alta 2", "Alta 1"]
    expect anonymous().get("/entrances/{doors[0]}").int_at("distance_cm") == 1000
  })
}

test "an old name goes with the numbers of its own time" {
  with_server(() => {
    ane = new_clerk()
    street = ane.street("Goikoa", "Alta")
    (far, near) = (ane.door(street, "left", 900), ane.door(street, "left", 100))
    _ = (ane.rename(street, "Behekoa", "Baja"), ane.renumber(street))
    expect look_up(ane.town, "Alta", 1) == ("found", [far])
    expect look_up(ane.town, "Baja", 1) == ("ambiguous", [far, near])
  })
}

// ## Joining and dividing

test "joined streets are numbered as one, and their old addresses still lead to the doorways" {
  with_server(() => {
    ane = new_clerk()
    (upper, lower) = (ane.street("Goikoa", "Alta", 1000), ane.street("Behekoa", "Baja", 500))
    doors = [
      ane.door(upper, "left", 100),
      ane.door(upper, "left", 1000),
      ane.door(lower, "right", 100),
      ane.door(lower, "right", 500),
      ane.door(lower, "left", 200),
    ]

    reply = ane.join([(upper, false), (lower, true)], "Luzea", "Larga")
    expect reply.status() == 201 and reply.int_at("length_cm") == 1500
    expect doors.map(door => address_of(door))
      == ["Larga 1", "Larga 3", "Larga 7", "Larga 5", "Larga 2"]
    expect look_up(ane.town, "Baja", 2) == ("found", [doors[2]])
    expect look_up(ane.town, "Behekoa", 1) == ("found", [doors[4]])
    expect look_up(ane.town, "Alta", 1) == ("found", [doors[0]])

    expect anonymous().get("/streets/{lower}").int_at("successor_ids.0") == reply.int_at("id")
    expect streets_of(ane.town).size == 1
    expect outcome(ane.try_door(lower, "left", 5)) == "409 street_ended"
  })
}

test "a join that keeps a name makes its shifted numbers ambiguous" {
  with_server(() => {
    ane = new_clerk()
    (upper, lower) = (ane.street("Goikoa", "Alta"), ane.street("Behekoa", "Baja"))
    (high, low) = (ane.door(upper, "left", 100), ane.door(lower, "left", 100))
    _ = ane.join([(upper, false), (lower, false)], "Behekoa", "Baja")
    expect look_up(ane.town, "Baja", 1) == ("ambiguous", [high, low])
    expect look_up(ane.town, "Baja", 3) == ("found", [low])
  })
}

test "a divided street's halves each count from 1, and a doorway at the cut goes to the second" {
  with_server(() => {
    ane = new_clerk()
    street = ane.street("Luzea", "Larga", 1000)
    doors = [100, 400, 1000].map(at => ane.door(street, "left", at))
    reply = ane.divide(street, 400, "Larga", "Nueva")
    expect reply.int_at("first.length_cm") == 400 and reply.int_at("second.length_cm") == 600
    expect doors.map(door => address_of(door)) == ["Larga 1", "Nueva 1", "Nueva 3"]
    expect look_up(ane.town, "Larga", 1) == ("found", [doors[0]])
    expect look_up(ane.town, "Luzea", 5) == ("found", [doors[2]])
    expect anonymous().get("/streets/{street}").int_at("successor_ids.size") == 2
  })
}

test "a join or a division that's refused changes nothing" {
  with_server(() => {
    (ane, jon) = (new_clerk(), new_clerk("jon"))
    (upper, lower) = (ane.street("Goikoa", "Alta"), ane.street("Behekoa", "Baja"))
    (long, abroad) = (ane.street("Luzea", "Larga", 100_000_000), jon.street("Goikoa", "Alta"))
    door = ane.door(upper, "left", 100)

    expect outcome(ane.join([(upper, false)], "Berria", "Nueva")) == "400"
    expect outcome(ane.join([(upper, false), (upper, true)], "Berria", "Nueva")) == "400"
    expect outcome(ane.join([(upper, false), (abroad, false)], "Berria", "Nueva"))
      == "403 other_town"
    expect outcome(ane.join([(upper, false), (long, false)], "Berria", "Nueva")) == "409 too_long"
    expect outcome(ane.join([(upper, false), (lower, false)], "Luzea", "Nueva")) == "409 name_taken"
    expect outcome(ane.divide(upper, 10_000, "Uno", "Dos")) == "409 past_the_end"
    expect outcome(ane.divide(upper, 0, "Uno", "Dos")) == "400"
    expect outcome(ane.divide(upper, 500, "Uno", "Uno")) == "409 name_taken"
    expect outcome(jon.divide(upper, 500, "Uno", "Dos")) == "403 other_town"

    from_office = TestClerk { ..ane, client: office() }
    expect from_office.join([(upper, false), (lower, false)], "Berria", "Nueva").status() == 403
    expect from_office.divide(upper, 500, "Uno", "Dos").status() == 403

    expect history_of(door) == ["added: Alta 1"]
    expect streets_of(ane.town).size == 3
  })
}

test "an entrance that's added during a division is either carried over or refused" {
  with_server(() => {
    ane = new_clerk()
    (jon, street) = (add_clerk(ane.town, "jon"), ane.street("Luzea", "Larga", 1000))
    replies = simulate(only: [], () => tasks.map_index(2, i => {
      if i == 0 { jon.try_door(street, "left", 700) } else { ane.divide(street, 400, "Uno", "Dos") }
    }))

    expect plates_on(street) == ""
    expect (outcome(replies[0]), plates_on(replies[1].int_at("second.id"))) is ("201", "1")
      | ("409 street_ended", "")
  })
}
