// Towns, clerks and their tokens.
import tasks
import server/scenarios { anonymous }
import /src/main { with_server }
import ./helpers/clerks { TestClerk, add_clerk, add_town, name_json, named, new_clerk, office }

with main

test "the office adds a town, which needs a name in both languages" {
  with_server(() => {
    added = office().post("/towns", named("Donostia", "San Sebastián"))
    expect added.status() == 201 and added.text_at("name.es") == "San Sebastián"
    expect office().post("/towns", named("Donostia", " - ")).status() == 400
    expect office().post("/towns", `{"name":{"eu":"Donostia"}}`).status() == 400
    expect anonymous().post("/towns", named("Bilbo", "Bilbao")).status() == 401
  })
}

test "anyone lists the towns, and only the office changes them" {
  with_server(() => {
    town = add_town("Gasteis")
    ane = add_clerk(town, "ane").client
    expect ane.post("/towns", named("Bilbo", "Bilbao")).status() == 403
    expect ane.put("/towns/{town}", named("Gasteiz", "Vitoria")).status() == 403
    expect office().put("/towns/{town}", named("Gasteiz", "Vitoria")).status() == 200
    expect office().put("/towns/99", named("Gasteiz", "Vitoria")).status() == 404
    expect anonymous().get("/towns").json_at("items.0.name") == name_json("Gasteiz", "Vitoria")
  })
}

// A clerk who is signed in gets 403 from the office's routes, and one who isn't gets 401.
test "only the office appoints clerks, and a new token or a removal ends the last token" {
  with_server(() => {
    town = add_town("Eibar")
    (ane, jon) = (add_clerk(town, "ane"), add_clerk(town, "jon"))
    _ = add_clerk(add_town("Irun"), "miren")
    clerks = "/towns/{town}/clerks"
    expect office().get(clerks).int_at("items.size") == 2
    expect office().post("/towns/99/clerks", `{"name":"eneko"}`).status() == 404
    expect ane.client.get(clerks).status() == 403
    expect ane.client.post(clerks, `{"name":"eneko"}`).status() == 403
    expect ane.client.post("/clerks/{jon.id}/token", "").status() == 403
    expect ane.client.delete("/clerks/{jon.id}").status() == 403

    expect office().post("/clerks/{ane.id}/token", "").status() == 201
    expect office().delete("/clerks/{jon.id}").status() == 204
    expect ane.client.get(clerks).status() == 401 and jon.client.get(clerks).status() == 401
  })
}

test "a change that's still being sent when its token is replaced isn't saved" {
  with_server(() => {
    ane = new_clerk()
    street = ane.street("Goikoa", "Alta")
    thief = TestClerk { ..ane, client: ane.client.with_slow_body(2s) }
    statuses = tasks.map_index(2, i => {
      if i == 0 { return thief.rename(street, "Behekoa", "Baja").status() }
      _ = tasks.sleep(500ms)
      office().post("/clerks/{ane.id}/token", "").status()
    })

    expect statuses == [401, 201]
    expect anonymous().get("/streets/{street}").text_at("name.es") == "Alta"
  })
}
