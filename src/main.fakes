// A scene is a test that runs the real server beside a database of its own, on a simulated network
// and clock. A file of them begins `with main`, to get the providers below.
import keys { FakeKeys }
import sql
import server/db { Schema }
import server/scenarios
import server/test_db

with scenarios

pub const office_token: Str = "the office's token for tests"

// The test database accepts any client, so its password is empty.
with Keys, KeyChecks =
  FakeKeys.with_keys([("DATABASE_URL", "".bytes), ("ADMIN_TOKEN", office_token.bytes)])

// Starts the server on a database that has had these migrations, and then these statements.
pub fn with_server_on(migrations: [db.Step], saved: [Sql], scene: fn()) {
  test_db.run(main, migrations, inserts: saved, scene)
}

pub fn with_server(scene: fn()) { with_server_on(database.Migrations.steps, [], scene) }
