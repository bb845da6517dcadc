// Adding, moving, closing and reopening an entrance.
import json
import random
import tasks
import server/scenarios { anonymous }
import /src/main { with_server }
import ./helpers/clerks { add_clerk, new_clerk }
import ./helpers/replies {
  address_of, history_of, look_up, outcome, plate_in, plates_on, search, standing_in,
}

with main

// ## Adding

test "a new entrance is numbered by its side and distance, and its neighbors stay as they are" {
  with_server(() => {
    ane = new_clerk()
    street = ane.street("Goikoa", "Alta")
    (first, last) = (ane.door(street, "left", 100), ane.door(street, "left", 10_000))
    _ = (
      ane.door(street, "right", 200),
      ane.door(street, "left", 500),
      ane.door(street, "left", 600),
    )
    expect plates_on(street) == "1 2 1A 1B 3"
    expect history_of(first) == ["added: Alta 1"] and history_of(last) == ["added: Alta 3"]

    expect outcome(ane.try_door(street, "left", 10_001)) == "409 past_the_end"
    expect ane.try_door(street, "left", -1).status() == 400
    expect outcome(new_clerk("jon").try_door(street, "left", 5)) == "403 other_town"
    expect anonymous().get("/entrances/99").status() == 404
  })
}

test "a clerk records the plate that a doorway already has" {
  with_server(() => {
    ane = new_clerk()
    street = ane.street("Goikoa", "Alta")
    for (plate, expected) in [
      (`"distance_cm":500,"number":7`, "201"),
      (`"distance_cm":600,"number":7,"suffix":"bis"`, "201"),
      (`"distance_cm":700,"number":7,"suffix":"BIS"`, "409 number_taken"),
      (`"distance_cm":700,"number":5`, "409 out_of_order"),
      (`"distance_cm":700,"number":8`, "400 wrong_side"),
      (`"distance_cm":700,"suffix":"A"`, "400"),
      (`"distance_cm":700,"number":9,"suffix":"1"`, "400"),
      (`"distance_cm":700`, "201"),
    ] {
      body = "\{\"side\":\"left\",{plate}}"
      expect outcome(ane.client.post("/streets/{street}/entrances", body)) == expected
    }

    expect plates_on(street) == "7 7BIS 9"
  })
}

test "a clerk gives a number up to 999,999, and the numbering goes on past that" {
  with_server(() => {
    ane = new_clerk()
    street = ane.street("Kale Nagusia", "Calle Mayor")
    too_high = `{"side":"left","distance_cm":1000,"number":1000001}`
    expect outcome(ane.change("POST", "/streets/{street}/entrances", too_high)) == "400"
    expect address_of(ane.door_numbered(street, 1000, 999_999)) == "Calle Mayor 999999"

    next = ane.door(street, "left", 2000)
    expect address_of(next) == "Calle Mayor 1000001"
    expect look_up(ane.town, "Mayor", 1_000_001) == ("found", [next])
  })
}

test "clerks who fill the same gap at once each get a letter of their own" {
  with_server(() => {
    ane = new_clerk()
    (clerks, street) = ([ane, add_clerk(ane.town, "jon")], ane.street("Goikoa", "Alta"))
    _ = (ane.door(street, "left", 100), ane.door(street, "left", 900))
    given = tasks.map_index(4, i => plate_in(clerks[i % 2].try_door(street, "left", 500)))
    expect given.sorted() == ["1A", "1B", "1C", "1D"]
  })
}

// ## Level doorways

test "a new doorway goes after a level one that a clerk gave a letter" {
  with_server(() => {
    ane = new_clerk()
    street = ane.street("Goikoa", "Alta")
    (a, b) = (ane.door_numbered(street, 3000, 5), ane.door_numbered(street, 2000, 3, "B"))
    c = ane.door(street, "left", 2000)
    expect address_of(c) == "Alta 3C"
    _ = ane.renumber(street)
    expect standing_in(anonymous().get("/streets/{street}/entrances"))
      == [(b, "1"), (c, "3"), (a, "5")]
  })
}

test "there's a letter after the last that a clerk can give" {
  with_server(() => {
    ane = new_clerk()
    street = ane.street("Goikoa", "Alta")
    _ = (ane.door_numbered(street, 3000, 5), ane.door_numbered(street, 2000, 3, "CRPXNLSKVLJFHG"))
    too_long = `{"side":"left","distance_cm":0,"number":1,"suffix":"CRPXNLSKVLJFHH"}`
    expect outcome(ane.change("POST", "/streets/{street}/entrances", too_long)) == "400"

    door = ane.door(street, "left", 2000)
    expect look_up(ane.town, "Alta", 3, "CRPXNLSKVLJFHH") == ("found", [door])
  })
}

// Reads a street's list with a limit of 1. `query` is empty, or as in "&on=1990-01-01".
fn one_by_one(street: Int, query: Str) -> List<(Int, Text)> {
  var doors = List<(Int, Text)>(), after = ""
  loop {
    page = anonymous().get("/streets/{street}/entrances?limit=1&after={after}{query}")
    doors.append(standing_in(page))
    after = (json.parse(page.body).at("next").opt_text() else return doors).percent_encode()
  }
}

test "level doorways are listed by number" {
  query = each("", "&on=1990-01-01")
  with_server(() => {
    ane = new_clerk()
    street = ane.street("Goikoa", "Alta")
    (d, e) = (ane.door_numbered(street, 2000, 3), ane.door_numbered(street, 2000, 1))
    expect standing_in(anonymous().get("/streets/{street}/entrances?{query}"))
      == [(e, "1"), (d, "3")]
    expect one_by_one(street, query) == [(e, "1"), (d, "3")]
  })
}

test "level doorways are listed in the order of their plates, however they came" (seed: u64) {
  set_time_limit(120s)
  plates =
    [1, 2, 9, 10].flat_map(number => ["", "A", "Z", "AA"].map(suffix => (number, copy suffix)))
  var entered = copy plates, rng = random.new(seed)
  rng.shuffle(edit entered)
  with_server(() => {
    ane = new_clerk()
    street = ane.street("Goikoa", "Alta")
    for (number, suffix) in entered { _ = ane.door_numbered(street, 2000, number, suffix) }
    for query in ["", "&on=1990-01-01"] {
      expect one_by_one(street, query).map(((_, plate)) => plate)
        == plates.map(((number, suffix)) => "{number}{suffix}")
    }
  })
}

// ## Moving, closing and reopening

test "a moved entrance keeps its plate while that fits, and its neighbors keep theirs" {
  with_server(() => {
    (ane, jon) = (new_clerk(), new_clerk("jon"))
    (upper, lower) = (ane.street("Goikoa", "Alta"), ane.street("Behekoa", "Baja"))
    doors = [100, 500, 900].map(at => ane.door(upper, "left", at))
    for _ in 0..2 { _ = ane.relocate("move", doors[1], upper, "left", 600) }
    _ = ane.relocate("move", doors[1], upper, "left", 950)
    _ = ane.relocate("move", doors[1], lower, "right", 0)

    expect plates_on(upper) == "1 5"
    expect history_of(doors[1])
      == ["added: Alta 3", "moved: Alta 3", "moved: Alta 7", "moved: Baja 2"]
    expect look_up(ane.town, "Alta", 3) == ("found", [doors[1]])

    given = "\{\"street_id\":{lower},\"side\":\"right\",\"distance_cm\":0,\"number\":40}"
    expect ane.client.post("/entrances/{doors[1]}/move", given).int_at("number") == 40

    abroad = jon.street("Goikoa", "Alta")
    expect outcome(ane.relocate("move", doors[0], abroad, "left", 0)) == "403 other_town"
    expect outcome(jon.relocate("move", doors[0], abroad, "left", 0)) == "403 other_town"
  })
}

test "a closed entrance is still found, and its plate waits for it" {
  with_server(() => {
    (ane, jon) = (new_clerk(), new_clerk("jon"))
    street = ane.street("Goikoa", "Alta")
    doors = [100, 500, 900].map(at => ane.door(street, "left", at))
    expect outcome(jon.close(doors[1])) == "403 other_town"
    expect ane.close(doors[1]).json_at("is_current") == "false"
    expect outcome(ane.close(doors[1])) == "409 entrance_closed"
    expect outcome(ane.relocate("move", doors[1], street, "left", 0)) == "409 entrance_closed"
    expect search(ane.town, "Alta", 3).json_at("entrance.is_current") == "false"

    _ = ane.door(street, "left", 400)
    expect plates_on(street) == "1 1A 5"
    expect outcome(jon.relocate("reopen", doors[1], street, "left", 500)) == "403 other_town"
    expect ane.relocate("reopen", doors[1], street, "left", 500).json_at("is_current") == "true"
    expect outcome(ane.relocate("reopen", doors[1], street, "left", 500)) == "409 entrance_open"
    expect plates_on(street) == "1 1A 3 5"
  })
}

test "a closed entrance's number is ambiguous once another has it" {
  with_server(() => {
    ane = new_clerk()
    street = ane.street("Goikoa", "Alta")
    (gone, standing) = (ane.door(street, "left", 100), ane.door(street, "left", 500))
    _ = (ane.close(gone), ane.renumber(street))
    expect look_up(ane.town, "Alta", 1) == ("ambiguous", [gone, standing])

    _ = ane.relocate("reopen", gone, street, "left", 100)
    expect plates_on(street) == "1A 1"
  })
}
