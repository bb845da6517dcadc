// These tests run the real server beside an empty database, on a simulated network and clock.
import json
import keys { FakeKeys }
import tasks
import server/db { Schema }
import server/scenarios { Reply, TestClient, anonymous, as_user }
import server/test_db

with scenarios

const office_token: Str = "the office's token for tests"

// The test database accepts any client, so its password is empty.
with Keys, KeyChecks =
  FakeKeys.with_keys([("DATABASE_URL", "".bytes), ("ADMIN_TOKEN", office_token.bytes)])

fn with_server(scene: fn()) { test_db.run(main, database.Migrations.steps, scene) }

fn with_token(name: Str, token: Str) -> TestClient {
  as_user(name).with_header("authorization", "Bearer {token}")
}

fn office() -> TestClient { with_token("office", office_token) }

fn name_json(eu: Str, es: Str) -> Text { json.object().put("eu", eu).put("es", es).finish() }
fn named(eu: Str, es: Str) -> Text { "\{\"name\":{name_json(eu, es)}}" }

test "the office adds a town, which needs a name in both languages" {
  with_server(() => {
    added = office().post("/towns", named("Donostia", "San Sebastián"))
    expect added.status() == 201 and added.text_at("name.es") == "San Sebastián"
    expect office().post("/towns", named("Donostia", " - ")).status() == 400
    expect office().post("/towns", `{"name":{"eu":"Donostia"}}`).status() == 400
    expect anonymous().post("/towns", named("Bilbo", "Bilbao")).status() == 401
  })
}

fn add_town(name: Str) -> Int { office().post("/towns", named(name, name)).int_at("id") }

data TestClerk { id: Int, town: Int, client: TestClient }

fn add_clerk(town: Int, name: Str) -> TestClerk {
  id = office().post("/towns/{town}/clerks", json.object().put("name", name).finish()).int_at("id")
  token = office().post("/clerks/{id}/token", "").text_at("token")
  TestClerk { id, town, client: with_token(name, token) }
}

test "anyone lists the towns, and only the office changes them" {
  with_server(() => {
    town = add_town("Gasteis")
    ane = add_clerk(town, "ane").client
    expect ane.post("/towns", named("Bilbo", "Bilbao")).status() == 403
    expect ane.put("/towns/{town}", named("Gasteiz", "Vitoria")).status() == 403
    expect office().put("/towns/{town}", named("Gasteiz", "Vitoria")).status() == 200
    expect office().put("/towns/99", named("Gasteiz", "Vitoria")).status() == 404
    expect anonymous().get("/towns").json_at("items.0.name") == name_json("Gasteiz", "Vitoria")
  })
}

// A clerk who is signed in gets 403 from the office's routes, and one who isn't gets 401.
test "only the office appoints clerks, and a new token or a removal ends the last token" {
  with_server(() => {
    town = add_town("Eibar")
    (ane, jon) = (add_clerk(town, "ane"), add_clerk(town, "jon"))
    _ = add_clerk(add_town("Irun"), "miren")
    clerks = "/towns/{town}/clerks"
    expect office().get(clerks).int_at("items.size") == 2
    expect office().post("/towns/99/clerks", `{"name":"eneko"}`).status() == 404
    expect ane.client.get(clerks).status() == 403
    expect ane.client.post(clerks, `{"name":"eneko"}`).status() == 403
    expect ane.client.post("/clerks/{jon.id}/token", "").status() == 403
    expect ane.client.delete("/clerks/{jon.id}").status() == 403

    expect office().post("/clerks/{ane.id}/token", "").status() == 201
    expect office().delete("/clerks/{jon.id}").status() == 204
    expect ane.client.get(clerks).status() == 401 and jon.client.get(clerks).status() == 401
  })
}

// ## Streets

fn new_clerk(name: Str = "ane") -> TestClerk { add_clerk(add_town("Town of {name}"), name) }

// The status, and the error's code if there is one, as in "409 name_taken".
fn outcome(reply: Reply) -> Text {
  if not reply.body.contains(`"code":`) { return "{reply.status()}" }
  "{reply.status()} {reply.text_at("code")}"
}

fn TestClerk.try_street(self, eu: Str, es: Str, length_cm: Int = 10_000) -> Reply {
  @client.post("/streets", "\{\"name\":{name_json(eu, es)},\"length_cm\":{length_cm}}")
}

fn TestClerk.street(self, eu: Str, es: Str, length_cm: Int = 10_000) -> Int {
  @try_street(eu, es, length_cm).int_at("id")
}

fn TestClerk.rename(self, street: Int, eu: Str, es: Str) -> Reply {
  @client.put("/streets/{street}/name", named(eu, es))
}

test "a renamed street keeps its id, and is found by its old name" {
  with_server(() => {
    ane = new_clerk()
    street = ane.street("Kale Nagusia", "Calle Mayor")
    _ = ane.street("Plaza Nagusia", "Plaza Mayor")
    for _ in 0..2 {
      expect ane.rename(street, "Askatasun kalea", "Calle Libertad").int_at("id") == street
    }

    expect anonymous().get("/streets/{street}").text_at("name.es") == "Calle Libertad"
    history = anonymous().get("/streets/{street}/names")
    expect history.int_at("items.size") == 2 and history.text_at("items.0.name.es") == "Calle Mayor"

    list = "/towns/{ane.town}/streets"
    expect anonymous().get(list).int_at("items.size") == 2
    expect anonymous().get("{list}?name=mayor").int_at("items.size") == 2
    found = anonymous().get("{list}?name=kale+nagusia")
    expect found.int_at("items.size") == 1 and found.int_at("items.0.id") == street
  })
}

test "two current streets of a town can't share a name" {
  with_server(() => {
    ane = new_clerk()
    (first, second) = (ane.street("Kale Nagusia", "Calle Mayor"), ane.street("Goikoa", "Alta"))
    expect outcome(ane.try_street("Handia", "C/ MAYOR")) == "409 name_taken"
    expect outcome(ane.rename(second, "Mayor kalea", "Alta")) == "409 name_taken"
    expect outcome(new_clerk("jon").try_street("Kale Nagusia", "Calle Mayor")) == "201"

    expect outcome(ane.rename(first, "Nagusia kalea", "Calle Real")) == "200"
    expect outcome(ane.rename(second, "Goikoa", "Calle Mayor")) == "200"
  })
}

test "of two clerks who add the same street at once, one is refused" {
  with_server(() => {
    ane = new_clerk()
    clerks = [ane, add_clerk(ane.town, "jon")]
    outcomes = tasks.map_index(2, i => outcome(clerks[i].try_street("Goikoa", "Alta")))
    expect outcomes.sorted() == ["201", "409 name_taken"]
  })
}

test "only a clerk of its town renames a street" {
  with_server(() => {
    street = new_clerk().street("Kale Nagusia", "Calle Mayor")
    jon = new_clerk("jon")
    expect outcome(jon.rename(street, "Goikoa", "Alta")) == "403 other_town"
    expect jon.rename(99, "Goikoa", "Alta").status() == 404
    expect office().put("/streets/{street}/name", named("Goikoa", "Alta")).status() == 403
    expect anonymous().put("/streets/{street}/name", named("Goikoa", "Alta")).status() == 401
  })
}
