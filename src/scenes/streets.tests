// Adding, renaming, shortening and ending a street.
import tasks
import server/scenarios { anonymous }
import /src/main { with_server }
import ./helpers/clerks { add_clerk, named, new_clerk, office }
import ./helpers/replies { address_of, history_of, look_up, outcome }
import ./helpers/saved_rows { rows_out_of_reach }

with main

test "a name has at most 200 characters" {
  with_server(() => {
    ane = new_clerk()
    _ = ane.street("Kale Nagusia", "Calle Mayor")
    expect outcome(ane.try_street("a".repeat(201), "Calle Larga")) == "400"
    expect outcome(ane.try_street("a".repeat(200), "Calle Larga")) == "201"
  })
}

test "a renamed street keeps its id, and is found by its old name" {
  with_server(() => {
    ane = new_clerk()
    street = ane.street("Kale Nagusia", "Calle Mayor")
    _ = ane.street("Plaza Nagusia", "Plaza Mayor")
    for _ in 0..2 {
      expect ane.rename(street, "Askatasun kalea", "Calle Libertad").int_at("id") == street
    }

    expect anonymous().get("/streets/{street}").text_at("name.es") == "Calle Libertad"
    history = anonymous().get("/streets/{street}/names")
    expect history.int_at("items.size") == 2 and history.text_at("items.0.name.es") == "Calle Mayor"

    list = "/towns/{ane.town}/streets"
    expect anonymous().get(list).int_at("items.size") == 2
    expect anonymous().get("{list}?name=mayor").int_at("items.size") == 2
    found = anonymous().get("{list}?name=kale+nagusia")
    expect found.int_at("items.size") == 1 and found.int_at("items.0.id") == street
  })
}

test "renaming a street gives its entrances new addresses, and keeps the old" {
  with_server(() => {
    ane = new_clerk()
    street = ane.street("Goikoa", "Alta")
    door = ane.door(street, "right", 100)
    _ = ane.rename(street, "Behekoa", "Baja")
    expect address_of(door) == "Baja 2"
    expect history_of(door) == ["added: Alta 2", "renamed: Baja 2"]
  })
}

test "only a clerk of its town renames a street" {
  with_server(() => {
    street = new_clerk().street("Kale Nagusia", "Calle Mayor")
    jon = new_clerk("jon")
    expect outcome(jon.rename(street, "Goikoa", "Alta")) == "403 other_town"
    expect jon.rename(99, "Goikoa", "Alta").status() == 404
    expect office().put("/streets/{street}/name", named("Goikoa", "Alta")).status() == 403
    expect anonymous().put("/streets/{street}/name", named("Goikoa", "Alta")).status() == 401
  })
}

test "a street can't be shortened or ended from under an entrance" {
  with_server(() => {
    ane = new_clerk()
    street = ane.street("Goikoa", "Alta", 1000)
    door = ane.door(street, "left", 500)
    (length, end) = ("/streets/{street}/length", "/streets/{street}/end")
    expect outcome(ane.client.put(length, `{"length_cm":499}`)) == "409 past_the_end"
    expect ane.client.put(length, `{"length_cm":500}`).int_at("length_cm") == 500
    expect outcome(ane.try_door(street, "left", 501)) == "409 past_the_end"
    expect outcome(ane.client.post(end, "")) == "409 has_entrances"

    jon = new_clerk("jon").client
    expect outcome(jon.put(length, `{"length_cm":600}`)) == "403 other_town"
    expect outcome(jon.post(end, "")) == "403 other_town"

    _ = ane.close(door)
    before = rows_out_of_reach()
    expect ane.client.post(end, "").is_time_near("ended_at", 0s)
    expect rows_out_of_reach() == before
    expect look_up(ane.town, "Alta", 1) == ("found", [door])
    expect outcome(ane.try_street("Goikoa", "Alta")) == "201"
  })
}

// ## One street to a name

test "two current streets of a town can't share a name" {
  with_server(() => {
    ane = new_clerk()
    (first, second) = (ane.street("Kale Nagusia", "Calle Mayor"), ane.street("Goikoa", "Alta"))
    expect outcome(ane.try_street("Handia", "C/ MAYOR")) == "409 name_taken"
    expect outcome(ane.rename(second, "Mayor kalea", "Alta")) == "409 name_taken"
    expect outcome(new_clerk("jon").try_street("Kale Nagusia", "Calle Mayor")) == "201"

    expect outcome(ane.rename(first, "Nagusia kalea", "Calle Real")) == "200"
    expect outcome(ane.rename(second, "Goikoa", "Calle Mayor")) == "200"
  })
}

test "a street can't be called Mayor beside a Calle Mayor" {
  with_server(() => {
    ane = new_clerk()
    _ = ane.street("Kale Nagusia", "Calle Mayor")
    expect outcome(ane.try_street("Handia", "Mayor")) == "409 name_taken"
    expect outcome(ane.try_street("Nagusia", "Grande")) == "409 name_taken"

    _ = ane.street("Goikoa", "Alta")
    expect outcome(ane.try_street("Goiko plaza", "Plaza Alta")) == "409 name_taken"
  })
}

test "of two clerks who add the same street at once, one is refused" {
  with_server(() => {
    ane = new_clerk()
    clerks = [ane, add_clerk(ane.town, "jon")]
    outcomes = tasks.map_index(2, i => outcome(clerks[i].try_street("Goikoa", "Alta")))
    expect outcomes.sorted() == ["201", "409 name_taken"]
  })
}
