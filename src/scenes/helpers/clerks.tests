// The office and the clerks, and the changes that they send.
import json
import server/scenarios { Reply, TestClient, as_user }
import /src/main { office_token }
import ./replies { outcome }

// ## The office

fn with_token(name: Str, token: Str) -> TestClient {
  as_user(name).with_header("authorization", "Bearer {token}")
}

pub fn office() -> TestClient { with_token("office", office_token) }

pub fn name_json(eu: Str, es: Str) -> Text { json.object().put("eu", eu).put("es", es).finish() }
pub fn named(eu: Str, es: Str) -> Text { "\{\"name\":{name_json(eu, es)}}" }

pub fn add_town(name: Str) -> Int { office().post("/towns", named(name, name)).int_at("id") }

// ## A clerk

pub data TestClerk { id: Int, town: Int, client: TestClient, effective: Text? = none }

pub fn add_clerk(town: Int, name: Str) -> TestClerk {
  id = office().post("/towns/{town}/clerks", json.object().put("name", name).finish()).int_at("id")
  token = office().post("/clerks/{id}/token", "").text_at("token")
  TestClerk { id, town, client: with_token(name, token) }
}

pub fn new_clerk(name: Str = "ane") -> TestClerk { add_clerk(add_town("Town of {name}"), name) }

// The same clerk, entering changes under this day.
pub fn TestClerk.on(self, day: Str) -> TestClerk { TestClerk { ..self, effective: day } }

// Sends a change, whose body is a JSON object or empty.
pub fn TestClerk.change(self, method: Str, path: Str, body: Str = "") -> Reply {
  day = @effective else return @client.call(method, path, body)
  rest = if body.is_empty() { "}" } else { ",{body[1..]}" }
  @client.call(method, path, "\{\"effective\":{json.quote(day)}{rest}")
}

// ## Streets

pub fn TestClerk.try_street(self, eu: Str, es: Str, length_cm: Int = 10_000) -> Reply {
  @change("POST", "/streets", "\{\"name\":{name_json(eu, es)},\"length_cm\":{length_cm}}")
}

pub fn TestClerk.street(self, eu: Str, es: Str, length_cm: Int = 10_000) -> Int {
  @try_street(eu, es, length_cm).int_at("id")
}

pub fn TestClerk.rename(self, street: Int, eu: Str, es: Str) -> Reply {
  @change("PUT", "/streets/{street}/name", named(eu, es))
}

// Returns the outcome of renaming the street to Calle Nueva on this day.
pub fn TestClerk.rename_on(self, day: Str, street: Int) -> Text {
  outcome(@on(day).rename(street, "Berria kalea", "Calle Nueva"))
}

pub fn TestClerk.renumber(self, street: Int, reversed: Bool = false) -> Reply {
  @change("POST", "/streets/{street}/renumber", json.object().put("reversed", reversed).finish())
}

pub fn TestClerk.join(self, parts: [(Int, Bool)], eu: Str, es: Str) -> Reply {
  list =
    parts.map(((id, reversed)) => json.object().put("id", id).put("reversed", reversed).finish())
  @change("POST", "/streets/join", "\{\"name\":{name_json(eu, es)},\"streets\":[{list.join(",")}]}")
}

// Each half's name is in Basque and in Spanish.
pub fn TestClerk.divide_into(
  self,
  street: Int,
  at_cm: Int,
  first: (Str, Str),
  second: (Str, Str),
) -> Reply {
  halves = "\"first\":{name_json(first.0, first.1)},\"second\":{name_json(second.0, second.1)}"
  @change("POST", "/streets/{street}/divide", "\{\"at_cm\":{at_cm},{halves}}")
}

// Each half has the same name in both languages.
pub fn TestClerk.divide(self, street: Int, at_cm: Int, first: Str, second: Str) -> Reply {
  @divide_into(street, at_cm, (first, first), (second, second))
}

pub fn TestClerk.end(self, street: Int) -> Reply { @change("POST", "/streets/{street}/end") }

// ## Entrances and apartments

pub fn side_name(is_left: Bool) -> Str {
  if is_left { "left" } else { "right" }
}

pub fn TestClerk.try_door(self, street: Int, side: Str, distance_cm: Int) -> Reply {
  body = json.object().put("side", side).put("distance_cm", distance_cm).finish()
  @change("POST", "/streets/{street}/entrances", body)
}

pub fn TestClerk.door(self, street: Int, side: Str, distance_cm: Int) -> Int {
  @try_door(street, side, distance_cm).int_at("id")
}

pub fn TestClerk.door_numbered(
  self,
  street: Int,
  distance_cm: Int,
  number: Int,
  suffix: Str = "",
) -> Int {
  side = side_name(number % 2 == 1)
  body = json.object().put("side", side).put("distance_cm", distance_cm).put("number", number)
  @change("POST", "/streets/{street}/entrances", body.put("suffix", suffix).finish()).int_at("id")
}

// Adds a street, and returns its doorway, which is number 1.
pub fn TestClerk.only_door(self, eu: Str, es: Str) -> Int { @door(@street(eu, es), "left", 1000) }

// `action` is "move" or "reopen".
pub fn TestClerk.relocate(
  self,
  action: Str,
  door: Int,
  street: Int,
  side: Str,
  distance_cm: Int,
) -> Reply {
  body = json.object().put("street_id", street).put("side", side).put("distance_cm", distance_cm)
  @change("POST", "/entrances/{door}/{action}", body.finish())
}

pub fn TestClerk.close(self, door: Int) -> Reply { @change("POST", "/entrances/{door}/close") }

// `day` may be "null".
pub fn TestClerk.correct(self, door: Int, day: Str) -> Reply {
  value = if day == "null" { copy day } else { json.quote(day) }
  @client.put("/entrances/{door}/first_day", "\{\"first_day\":{value}}")
}

pub fn label_json(floor: Str, door: Str) -> Text {
  json.object().put("floor", floor).put("door", door).finish()
}

pub fn TestClerk.apartment(self, entrance: Int, floor: Str, door: Str) -> Reply {
  @client.post("/entrances/{entrance}/apartments", label_json(floor, door))
}
