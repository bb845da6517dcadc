// Towns, clerks and their tokens.
import tasks
import server/scenarios { anonymous }
import /src/main { with_server }
import /src/model { Model, Step }
import ./helpers/clerks { TestClerk, add_clerk, add_town, name_json, named, new_clerk, office }
import ./helpers/saved_rows { saved_register }
import ./helpers/steps { add_baja_1, build_baja, send_step, take_steps, title_of, wish_for }

with main

test "the office adds a town, which needs a name in both languages" {
  with_server(() => {
    added = office().post("/towns", named("Donostia", "San Sebastián"))
    expect added.status() == 201 and added.text_at("name.es") == "San Sebastián"
    expect office().post("/towns", named("Donostia", " - ")).status() == 400
    expect office().post("/towns", `{"name":{"eu":"Donostia"}}`).status() == 400
    expect anonymous().post("/towns", named("Bilbo", "Bilbao")).status() == 401
  })
}

test "anyone lists the towns, and only the office changes them" {
  with_server(() => {
    town = add_town("Gasteis")
    ane = add_clerk(town, "ane").client
    expect ane.post("/towns", named("Bilbo", "Bilbao")).status() == 403
    expect ane.put("/towns/{town}", named("Gasteiz", "Vitoria")).status() == 403
    expect office().put("/towns/{town}", named("Gasteiz", "Vitoria")).status() == 200
    expect office().put("/towns/99", named("Gasteiz", "Vitoria")).status() == 404
    expect anonymous().get("/towns").json_at("items.0.name") == name_json("Gasteiz", "Vitoria")
  })
}

// A clerk who is signed in gets 403 from the office's routes, and one who isn't gets 401.
test "only the office appoints clerks, and a new token or a removal ends the last token" {
  with_server(() => {
    town = add_town("Eibar")
    (ane, jon) = (add_clerk(town, "ane"), add_clerk(town, "jon"))
    _ = add_clerk(add_town("Irun"), "miren")
    clerks = "/towns/{town}/clerks"
    expect office().get(clerks).int_at("items.size") == 2
    expect office().post("/towns/99/clerks", `{"name":"eneko"}`).status() == 404
    expect ane.client.get(clerks).status() == 403
    expect ane.client.post(clerks, `{"name":"eneko"}`).status() == 403
    expect ane.client.post("/clerks/{jon.id}/token", "").status() == 403
    expect ane.client.delete("/clerks/{jon.id}").status() == 403

    expect office().post("/clerks/{ane.id}/token", "").status() == 201
    expect office().delete("/clerks/{jon.id}").status() == 204
    expect ane.client.get(clerks).status() == 401 and jon.client.get(clerks).status() == 401
  })
}

test "a change that's still being sent when its token is replaced isn't saved" {
  with_server(() => {
    ane = new_clerk()
    street = ane.street("Goikoa", "Alta")
    thief = TestClerk { ..ane, client: ane.client.with_slow_body(2s) }
    statuses = tasks.map_index(2, i => {
      if i == 0 { return thief.rename(street, "Behekoa", "Baja").status() }
      _ = tasks.sleep(500ms)
      office().post("/clerks/{ane.id}/token", "").status()
    })

    expect statuses == [401, 201]
    expect anonymous().get("/streets/{street}").text_at("name.es") == "Alta"
  })
}

test "once the office has ended a clerk's access, none of their changes under way is saved" {
  set_time_limit(120s)
  (method, ending) = each(("POST", "/token"), ("DELETE", ""))
  body_time = each(0s, 2s)
  steps: List<Step> = [
    :add(wish_for(0, true, 3)),
    :build(title_of(:larga, :vieja)),
    :rename(0, title_of(:nueva, :alta)),
    :renumber(0, true),
  ]

  with_server(() => {
    ane = new_clerk()
    var model = Model {}
    take_steps(ane, edit model, [build_baja, add_baja_1])

    sender = TestClerk { ..ane, client: ane.client.with_slow_body(body_time) }
    seen = simulate(only: [], () => tasks.map_index(steps.size + 1, i => {
      if i < steps.size {
        expect send_step(sender, model, steps[i]).status() is 200 | 201 | 401
        return []
      }

      _ = tasks.sleep(body_time / 4)
      expect office().call(method, "/clerks/{ane.id}{ending}", "").status() < 300
      saved_register()
    }))

    expect seen[steps.size] == saved_register()
  })
}
