// Which used plates a street keeps when a join or a division makes it with an old one's name.
import server/scenarios { anonymous }
import /src/main { with_server }
import ./helpers/clerks { TestClerk, new_clerk }
import ./helpers/replies { address_of, look_up }

with main

// Calle Larga has 1, 3 and 5, and its first half keeps the name. Returns the halves, and the doors.
fn TestClerk.divide_larga(self) -> (Int, Int, List<Int>) {
  street = @street("Luzea kalea", "Calle Larga")
  doors = [1000, 6000, 8000].map(at => @door(street, "left", at))
  halves =
    @divide_into(street, 5000, ("Luzea kalea", "Calle Larga"), ("Berria kalea", "Calle Nueva"))
  (halves.int_at("first.id"), halves.int_at("second.id"), doors)
}

test "a half that keeps a name skips its used plates, unless the clerk asks for one" {
  with_server(() => {
    ane = new_clerk()
    (larga, nueva, doors) = ane.divide_larga()
    expect address_of(ane.door(larga, "left", 3000)) == "Calle Larga 7"
    expect look_up(ane.town, "Calle Larga", 3) == ("found", [doors[1]])
    expect address_of(doors[1]) == "Calle Nueva 1"
    expect address_of(ane.door(nueva, "left", 4000)) == "Calle Nueva 5"

    given = `{"side":"left","distance_cm":2000,"number":3}`
    asked_for = ane.client.post("/streets/{larga}/entrances", given).int_at("id")
    expect address_of(asked_for) == "Calle Larga 3"
    expect look_up(ane.town, "Calle Larga", 3) == ("ambiguous", [doors[1], asked_for])
  })
}

test "a join that keeps a name skips the plates that an earlier division kept" {
  with_server(() => {
    ane = new_clerk()
    parts = [(ane.divide_larga().0, false), (ane.street("Motza", "Corta", 1000), false)]
    joined = ane.join(parts, "Zubi kalea", "C/ Larga").int_at("id")
    expect address_of(ane.door(joined, "left", 5500)) == "C/ Larga 7"
    expect address_of(ane.door(joined, "left", 3000)) == "C/ Larga 1A"
  })
}

test "a separate street with an old street's name keeps none of its plates" {
  with_server(() => {
    ane = new_clerk()
    street = ane.street("Luzea kalea", "Calle Larga")
    _ = (ane.door(street, "left", 100), ane.door(street, "left", 200))
    _ = ane.rename(street, "Berria kalea", "Calle Nueva")
    separate = ane.street("Luzea kalea", "Calle Larga")
    expect address_of(ane.door(separate, "left", 100)) == "Calle Larga 1"
  })
}

test "only an old street's last name passes its plates on" {
  with_server(() => {
    ane = new_clerk()
    street = ane.street("Luzea kalea", "Calle Larga")
    a = ane.door(street, "left", 1000)
    _ = ane.rename(street, "Berria kalea", "Calle Nueva")
    halves =
      ane.divide_into(street, 5000, ("Berria kalea", "Calle Nueva"), ("Luzea kalea", "Calle Larga"))
    b = ane.door(halves.int_at("second.id"), "left", 1000)
    expect address_of(b) == "Calle Larga 1"
    expect look_up(ane.town, "Calle Larga", 1) == ("ambiguous", [a, b])
  })
}

type Reshaping = keep_first | keep_second | join_before | join_after | renumber

// Returns the street that's then called Larga. Those that it leaves are named after `round`.
fn TestClerk.reshape(self, street: Int, how: Reshaping, round: Int) -> Int {
  other = "Otra {round}"
  middle = anonymous().get("/streets/{street}").int_at("length_cm") / 2
  match how {
    :keep_first => @divide(street, middle, "Larga", other).int_at("first.id")
    :keep_second => @divide(street, middle, other, "Larga").int_at("second.id")
    :join_before =>
      @join([(street, true), (@street(other, other), false)], "Larga", "Larga").int_at("id")
    :join_after =>
      @join([(@street(other, other), false), (street, false)], "Larga", "Larga").int_at("id")
    :renumber => @renumber(street).int_at("id")
  }
}

test "however a street is reshaped under its name, a newly numbered doorway gets a new address" {
  set_time_limit(120s)
  changes = [each(Reshaping.all), each(Reshaping.all)]
  with_server(() => {
    ane = new_clerk()
    var street = ane.street("Larga", "Larga")
    doors = [1000, 9000, 3000, 6000, 9500].map(at => ane.door(street, "left", at))
    _ = ane.close(doors[4])
    elsewhere = ane.door(ane.street("Goikoa", "Alta"), "left", 100)
    for round, how in changes { street = ane.reshape(street, how, round) }

    length_cm = anonymous().get("/streets/{street}").int_at("length_cm")
    replies = [
      ane.try_door(street, "left", length_cm),
      ane.try_door(street, "left", 0),
      ane.relocate("move", elsewhere, street, "left", length_cm),
      ane.relocate("reopen", doors[4], street, "left", length_cm / 2),
    ]

    for reply in replies {
      expect look_up(ane.town, "Larga", reply.int_at("number"), reply.text_at("suffix"))
        == ("found", [reply.int_at("id")])
    }
  })
}

test "halves that each keep a name in one language both skip its plates, and so does their join" {
  with_server(() => {
    ane = new_clerk()
    street = ane.street("Luzea", "Larga")
    for at in [1000, 6000] { _ = ane.door(street, "left", at) }
    reply = ane.divide(street, 5000, "Luzea", "Larga")
    halves = [reply.int_at("first.id"), reply.int_at("second.id")]
    expect halves.map(half => address_of(ane.door(half, "left", 4000))) == ["Luzea 5", "Larga 5"]

    _ = ane.close(ane.door(halves[0], "right", 0))
    whole = ane.join([(halves[0], false), (halves[1], false)], "Luzea", "Larga").int_at("id")
    expect address_of(ane.door(whole, "right", 0)) == "Larga 4"
  })
}
