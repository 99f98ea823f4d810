// Starts the real server beside an empty database, on a simulated network and clock. The tests that
// do so are in scenes/, by subject.
import keys { FakeKeys }
import sql
import server/db { Schema }
import server/scenarios
import server/test_db

with scenarios

pub const admin_token: Str = "the admin's token for tests"

// The test database accepts any client, so its password is empty.
with Keys, KeyChecks =
  FakeKeys.with_keys([("DATABASE_URL", "".bytes), ("ADMIN_TOKEN", admin_token.bytes)])

pub fn with_server(scene: fn()) { test_db.run(main, database.Migrations.steps, scene) }

// `inserts` run before the server starts.
pub fn with_server_on(inserts: [Sql], scene: fn()) {
  test_db.run(main, database.Migrations.steps, inserts: inserts, scene)
}

// Migrations are only added at the end, so an older build had the first so many.
pub table OldBuild   | migrations: Size {
  before_withdrawals | 20  // The next was approval_never_gains_a_day.
  before_shipments   | 34  // The next was create_shipment.
}

// Starts today's server on the rows that an older build left.
pub fn with_upgrade(from: OldBuild, rows: [Sql], scene: fn()) {
  test_db.run(main, database.Migrations.steps[..from.migrations], inserts: rows, scene)
}
