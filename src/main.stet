// A service that attributes pupils' progress in chess to the teachers who taught them. Any number
// of copies can share the database. NOTES.md lists the rules that must always hold.

import cores
import keys
import settings
import system
import server/config
import server/db { Db }
import server/http
import server/owned
import ./absences
import ./access { Role }
import ./accounts
import ./api
import ./assessments
import ./assignments
import ./classes
import ./closures
import ./conflicts
import ./covers
import ./database
import ./enrolments
import ./pupils
import ./report_routes
import ./schools
import ./scores
import ./timetable

// No list or report is read until an `api.Only` has checked the names in its query.
claim before owned.Wanted.page(_) inside http.run_route { api.check_query returned _ }
claim before report_routes.find_pair(_, _) inside http.run_route { api.check_query returned _ }

fn add_routes(edit router: http.Router<Text>) {
  accounts.add_routes(edit router)
  schools.add_routes(edit router)
  classes.add_routes(edit router)
  pupils.add_routes(edit router)
  enrolments.add_routes(edit router)
  absences.add_routes(edit router)
  timetable.add_routes(edit router)
  closures.add_routes(edit router)
  assignments.add_routes(edit router)
  covers.add_routes(edit router)
  assessments.add_routes(edit router)
  scores.add_routes(edit router)
  report_routes.add_routes(edit router)
  router.health("/healthz", () => true)
}

// HOSTS lists the names that the server answers to, and DATABASE_URL names the database.
fn main() {
  system.private_file_modes()  // so that this machine's other users can't read what it saves
  host = settings.host("HOST") else "127.0.0.1"
  port = settings.port("PORT") else 8080
  admin_token = Keys.get("ADMIN_TOKEN") else fail config.invalid("ADMIN_TOKEN", "it isn't set")
  if not keys.has_min_size(admin_token, 16) {
    fail config.invalid("ADMIN_TOKEN", "it's under 16 bytes, so it could be guessed")
  }

  http_config = http.Config { max_body: 65_536, staff_role: Int(Role.adviser) }

  // Check the settings first, since a migration can't be undone.
  http_config.validate(host)

  // Transactions behave as if they ran one at a time, across all copies of the server. So what a
  // handler has checked is still true when it commits.
  var opened = db.open_from_settings(db.all_serializable())
  opened.migrate<database.Migrations>()

  // Up to four cores serve requests. They share what's created above, and the database's
  // connections. Each has its own copy of anything that's created inside this call.
  cores.each(config.core_count(port), _ => {
    with Db = opened {
      http.serve(
        host,
        port,
        http_config,
        request => access.sign_in(request, admin_token),
        conflicts.error_response,
        add_routes,
      )
    }
  })
}
