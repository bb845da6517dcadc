// These tests run the real server beside an empty database, on a simulated network and clock.
import json
import keys { FakeKeys }
import server/db { Schema }
import server/scenarios { TestClient, anonymous, as_user }
import server/test_db

with scenarios

const office_token: Str = "the office's token for tests"

// The test database accepts any client, so its password is empty.
with Keys, KeyChecks =
  FakeKeys.with_keys([("DATABASE_URL", "".bytes), ("ADMIN_TOKEN", office_token.bytes)])

fn with_server(scene: fn()) { test_db.run(main, database.Migrations.steps, scene) }

fn with_token(name: Str, token: Str) -> TestClient {
  as_user(name).with_header("authorization", "Bearer {token}")
}

fn office() -> TestClient { with_token("office", office_token) }

fn name_json(eu: Str, es: Str) -> Text { json.object().put("eu", eu).put("es", es).finish() }
fn named(eu: Str, es: Str) -> Text { "\{\"name\":{name_json(eu, es)}}" }

test "the office adds a town, which needs a name in both languages" {
  with_server(() => {
    added = office().post("/towns", named("Donostia", "San Sebastián"))
    expect added.status() == 201 and added.text_at("name.es") == "San Sebastián"
    expect office().post("/towns", named("Donostia", " - ")).status() == 400
    expect office().post("/towns", `{"name":{"eu":"Donostia"}}`).status() == 400
    expect anonymous().post("/towns", named("Bilbo", "Bilbao")).status() == 401
  })
}
