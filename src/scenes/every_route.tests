// Searches that find each route by themselves, including any that's added later.
import server/access_test { Customer }
import server/request_search
import server/scenarios { TestClient }
import server/test_db
import ../clients {
  add, add_assessment, add_school, add_teacher, adviser, dated, redate, report, score,
}
import ../fixtures { with_assessments }
import ../main

with main

// The searches copy a request that has worked. Days that they make up seldom fit a record's weekday
// or the records around it, so this corrects one to the days that it already has.
fn show_a_correction(client: TestClient, path: Str, days: Str) {
  expect redate(client, path, days).status() == 204
}

// A school with one of every record, for the searches to start from.
fn set_up_school(name: Str) -> Customer {
  (school, teacher, substitute) = (add_school(name), add_teacher(name), add_teacher("{name} 2"))
  (class, pupil) = (school.add_class(name), school.add_pupil(name))
  days = dated("09-01", "12-31")

  absence = school.mark_absent(school.enrol(pupil, class, days).int_at("id"), "'period':2,{days}")
  show_a_correction(school.clerk, "/absences/{absence.int_at("id")}", days)
  slot = school.schedule(class, weekday: 1, days: days)
  show_a_correction(school.clerk, "/slots/{slot.int_at("id")}", days)
  _ = school.close("'class_id':{class},{days}", reason: name)
  _ = school.close(days, reason: name)
  assignment = school.assign(teacher, class, days).int_at("id")
  show_a_correction(school.clerk, "/assignments/{assignment}", days)
  cover = school.cover(assignment, substitute, "'period':1,{days}")
  show_a_correction(school.clerk, "/covers/{cover.int_at("id")}", days)
  expect score(teacher.client, 1, pupil, "2025-09-08", "40").status() == 204
  expect score(teacher.client, 2, pupil, "2025-11-17", "52").status() == 204
  for kind in ["teachers", "pupils", "untaught"] { _ = report(kind) }

  expect report("untaught", by: school.clerk).status() == 200

  // This leaves the tests a lesson to add cover for.
  _ = school.schedule(class, weekday: 1, period: 2, days: days)

  // The tests copy these, as they can't make up days that are free.
  spare = school.assign(substitute, class, dated("08-01", "08-02")).int_at("id")
  _ = school.clerk.delete("/assignments/{spare}")
  spare_listing = school.enrol(pupil, class, dated("08-01", "08-02")).int_at("id")
  _ = school.clerk.delete("/enrolments/{spare_listing}")
  spare_days = "'first_day':'{2030 + school.id}-05-01','last_day':'{2030 + school.id}-05-02'"
  show_a_correction(adviser(), "/assessments/{add_assessment(name, spare_days)}", spare_days)
  _ = add(adviser(), "/accounts", "'name':'{name}','role':'adviser'")

  clerk = school.clerk
  Customer {
    people: [clerk, teacher.client],
    staff: [adviser()],
    staff_only: [
      "/accounts/*",
      "/reports/teachers",
      "/reports/pupils",
      "POST /schools",
      "PUT /schools/:id",
      "POST /assessments",
      "PUT /assessments/:id/days",
      "DELETE /assessments/:id",
      "/assessments/:id/lock",
    ],
    refused: [
      (clerk, "/assessments/:id/scores/*"),
      (teacher.client, "/reports/*"),
      (teacher.client, "POST PUT DELETE /* except /assessments/:id/scores/*"),
    ],
    never_changes: [([clerk], "select * from score")],
  }
}

// This finds each route by itself, and fails if one school's people can see or change another's
// records. The exceptions are what README.md says is open to the whole district.
test "each route keeps schools apart" {
  set_time_limit(10m)
  access_test.run(
    with_assessments,
    set_up_school,
    [
      :shared("GET /schools"),
      :shared("GET /teachers"),
      :shared("GET /classes"),
      :shared("GET /slots"),
      :shared("GET /closures"),
      :shared("GET /assignments"),
      :shared("GET /covers"),
      :shared("GET /assessments"),
      :shared("GET /pupils"),
      :shared_input("GET /assessments/:id/scores", "id"),
      :shared_input("GET /reports/untaught", "from"),
      :shared_input("GET /reports/untaught", "to"),
      :shared_input("POST /enrolments", "pupil_id"),
      :shared_input("POST /assignments", "teacher_id"),
      :shared_input("POST /covers", "substitute_id"),
      :untested("POST /pupils"),  // A number can't be sent twice, so a scene tests this route.
    ],
    read_rows: test_db.rows,
  )
}

// Each seed sends thousands of requests, and all 128 would take most of an hour.
type FewSeeds = request_search.Seed where it < 4

test "no request makes the server fail" (seed: FewSeeds) {
  set_time_limit(10m)
  request_search.run(with_assessments, seed, set_up_school)
}
