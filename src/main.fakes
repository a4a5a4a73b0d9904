// Runs the real server beside an empty database, on a simulated network and clock. A file of tests
// that says `with main` gets the fakes that this needs.
import keys { FakeKeys }
import sql
import server/db { Schema }
import server/scenarios
import server/test_db

with scenarios

pub const admin_token: Str = "the admin's token for tests"

// The test database accepts any client, so its password is empty.
with Keys, KeyChecks =
  FakeKeys.with_keys([("DATABASE_URL", "".bytes), ("ADMIN_TOKEN", admin_token.bytes)])

pub fn with_server(scene: fn()) { test_db.run(main, database.Migrations.steps, scene) }

// The server starts on a database that has had only its first migration steps, and has these rows.
pub fn with_older_database(steps: Size, inserts: [Sql], scene: fn()) {
  test_db.run(main, database.Migrations.steps[..steps], inserts: inserts, scene)
}
