// Runs the real server for a test, beside an empty database and on a simulated network and clock.
// A file of such tests says `with main`. They're in scenes/.
import keys { FakeKeys }
import sql
import server/db { Schema }
import server/scenarios
import server/test_db

with scenarios

pub const admin_token: Str = "the admin's token for tests"

// The test database accepts any client, so its password is empty.
with Keys, KeyChecks =
  FakeKeys.with_keys([("DATABASE_URL", "".bytes), ("ADMIN_TOKEN", admin_token.bytes)])

pub fn with_server(scene: fn()) { test_db.run(main, database.Migrations.steps, scene) }

// The database starts with just the `older` migrations and these rows, and the server runs the
// rest.
pub fn with_upgraded_server(older: [db.Step], rows: Sql, scene: fn()) {
  test_db.run(main, older, inserts: [rows], scene)
}
