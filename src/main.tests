// Scenes with faults, and those that try every route. The others are in scenes/, by subject.
import json
import server/access_test { Customer }
import server/request_search
import server/test_db
import ./scenes/helpers/clerks { TestClerk, add_clerk, label_json, named, new_clerk, office }
import ./scenes/helpers/replies { address_of, look_up, plates_on, search, streets_of }

with main

// ## Faults

test "a retry doesn't add a second doorway, even if a reply is lost" {
  with_server(() => {
    ane = new_clerk()
    street = ane.street("Goikoa", "Alta")
    retrying = TestClerk { ..ane, client: ane.client.with_header("idempotency-key", "k") }
    _ = simulate(only: [:lost_reply], () => retrying.try_door(street, "left", 100))
    expect retrying.try_door(street, "left", 100).status() == 201
    expect plates_on(street) == "1"
  })
}

test "whatever fails, a join happens whole or not at all" {
  set_time_limit(5m)
  with_server(() => {
    ane = new_clerk()
    (upper, lower) = (ane.street("Goikoa", "Alta"), ane.street("Behekoa", "Baja"))
    doors = [ane.door(upper, "left", 100), ane.door(lower, "left", 100)]
    reply = simulate(() => ane.join([(upper, false), (lower, false)], "Luzea", "Larga"))

    street_count = streets_of(ane.town).size
    if reply.end is :status(201) { expect street_count == 1 }
    expect (street_count, address_of(doors[0]), address_of(doors[1])) is (1, "Larga 1", "Larga 3")
      | (2, "Alta 1", "Baja 1")
    expect look_up(ane.town, "Baja", 1) == ("found", [doors[1]])
  })
}

// ## Every route

// The town has two streets, each with a doorway. A join made the second.
fn clerk_of_small_town(name: Str) -> TestClerk {
  clerk = new_clerk(name)
  roads = List.filled_by(3, i => clerk.street("{name} {i} kalea", "Calle {name} {i}"))
  _ = (clerk.door(roads[0], "left", 100), clerk.door(roads[1], "right", 100))
  _ = clerk.join([(roads[1], false), (roads[2], false)], "{name} luzea", "{name} larga")
  clerk
}

fn set_up_town(name: Str) -> Customer { Customer { people: [clerk_of_small_town(name).client] } }

// Uses those of the office's routes that setting up a town doesn't.
fn send_office_changes(town: Int, name: Str) {
  _ = office().put("/towns/{town}", named("{name} herria", "Villa de {name}"))
  _ = office().delete("/clerks/{add_clerk(town, "{name} gone").id}")
}

// Sends each route a request that works, and leaves something for each to work on again.
fn set_up_busy_town(name: Str) -> Customer {
  clerk = new_clerk(name).on("2027-03-01")
  spare = add_clerk(clerk.town, "{name} spare")
  roads = List.filled_by(6, i => clerk.street("{name} {i} kalea", "Calle {name} {i}"))
  doors = [100, 500].map(at => clerk.door(roads[0], "left", at))
  for (side, number) in [("left", 3), ("right", 4)] {
    plate = json.object()
      .put("street_id", roads[0])
      .put("side", side)
      .put("distance_cm", 600)
      .put("number", number)
      .put("suffix", "A")
      .finish()

    _ = (clerk.change("POST", "/entrances/{doors[1]}/move", plate), clerk.close(doors[1]))
    _ = clerk.change("POST", "/entrances/{doors[1]}/reopen", plate)
  }

  _ = clerk.close(doors[1])
  given = `{"side":"right","distance_cm":50,"number":2,"suffix":"B"}`
  _ = clerk.close(clerk.client.post("/streets/{roads[0]}/entrances", given).int_at("id"))
  apartment = clerk.apartment(doors[0], "1", name).int_at("id")
  _ = clerk.client.put("/apartments/{apartment}", label_json("2", name))
  _ = clerk.client.put("/streets/{roads[0]}/length", `{"length_cm":20000}`)
  _ = clerk.renumber(roads[0])
  _ = clerk.correct(doors[0], "2027-03-01")
  _ = search(clerk.town, "{name} 0", 1)
  send_office_changes(clerk.town, name)
  _ = clerk.join([(roads[1], false), (roads[2], false)], "{name} luzea", "{name} larga")
  _ = clerk.divide(roads[3], 500, "{name} uno", "{name} dos")
  _ = clerk.end(roads[4])

  Customer {
    people: [clerk.client],
    staff: [office()],
    staff_only: ["/towns/:id/clerks", "/clerks/*", "POST /towns", "PUT /towns/:id"],
    refused: [
      (office(), "POST PUT DELETE /streets/*"),
      (office(), "POST PUT DELETE /entrances/*"),
      (office(), "POST PUT DELETE /apartments/*"),
    ],
    never_changes: [
      ([clerk.client], "select town::text from town"),
      ([clerk.client], "select clerk::text from clerk"),
      ([office()], "select street::text from street"),
      ([office()], "select address::text from address"),
      ([office()], "select apartment::text from apartment"),
    ],
    leavers: [(spare.client, office().new_request("DELETE", "/clerks/{spare.id}", ""))],
  }
}

// This finds each route by itself, including any that's added later.
test "no route lets a clerk change another town" {
  set_time_limit(5m)

  // Reads are public.
  access_test.run(with_server, set_up_busy_town, [:shared("GET /*")], read_rows: test_db.rows)
}

// No clerk may send these. They have a search of their own, since they can end a clerk's token.
const office_writes: [Str] = [
  "POST /towns",
  "PUT /towns/:id",
  "POST /towns/:id/clerks",
  "POST /clerks/:id/token",
  "DELETE /clerks/:id",
]

// Each seed takes most of a minute, and all 128 would take the gate nearly half an hour.
type FewSeeds = request_search.Seed where it < 12

test "no run of requests gets a 500 or breaks one of the database's rules" (seed: FewSeeds) {
  set_time_limit(5m)
  request_search.run(with_server, seed, set_up_town, except: office_writes, requests: 300)
}

fn set_up_office(name: Str) -> Customer {
  clerk = clerk_of_small_town(name)
  send_office_changes(clerk.town, name)
  Customer { people: [office(), clerk.client] }
}

type OfficeSeeds = request_search.Seed where it < 4

test "no run of the office's requests gets a 500 either" (seed: OfficeSeeds) {
  set_time_limit(5m)
  request_search.run(with_server, seed, set_up_office, requests: 300)
}
