// Runs the real server beside an empty database, on a simulated network and clock. The clock starts
// on 2027-03-01, just after 09:00 UTC. A file whose tests do so says `with main`.
import keys { FakeKeys }
import sql
import server/db { Schema }
import server/scenarios
import server/test_db

with scenarios

pub const admin_token: Str = "the admin's token for tests"

// The test database accepts any client, so its password is empty.
with Keys, KeyChecks =
  FakeKeys.with_keys([("DATABASE_URL", "".bytes), ("ADMIN_TOKEN", admin_token.bytes)])

pub fn with_server(scene: fn()) { test_db.run(main, database.Migrations.steps, scene) }

// The database has had just these migrations, and then been given these rows.
pub fn with_upgraded_server(steps: [db.Step], rows: [Sql], scene: fn()) {
  test_db.run(main, steps, inserts: rows, scene)
}

// A request takes a moment, so a tie with the service's clock needs one that moves in steps.
type SteppedClock { step: Duration }

SteppedClock is Clock {
  forward monotonic, monotonic_micros

  fn now(self) -> Moment { Clock.now().round_down(@step) }
}

fn main_in_steps(step: Duration) -> u8 {
  with Clock = SteppedClock { step } { main() }
}

pub fn with_stepped_server(step: Duration, scene: fn()) {
  test_db.run(() => main_in_steps(step), database.Migrations.steps, scene)
}
