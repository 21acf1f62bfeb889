// Runs the real server for the tests in scenes/, beside a new database and on a simulated network
// and clock.
import sql
import server/db { Schema }
import server/test_db

pub fn with_server(scene: fn()) { with_rows([], scene) }

// The database starts with what these statements insert.
pub fn with_rows(inserts: [Sql], scene: fn()) {
  test_db.run(main, database.Migrations.steps, inserts: inserts, scene)
}

// The upgrades that stored rows have to survive, and how many migrations came before each.
pub table Upgrade         | steps_before: Size {
  weekday_checks          | 16  // It begins with "slot_has_weekday".
  pupils_absences         | 20  // It begins with "create_absence".
  locks_and_period_checks | 22  // It begins with "add_assessment_locked".
}

// The server starts on a database from before this upgrade, which holds what `stored` inserts.
pub fn with_upgrade(upgrade: Upgrade, stored: Sql, scene: fn()) {
  test_db.run(main, database.Migrations.steps[..upgrade.steps_before], inserts: [stored], scene)
}
