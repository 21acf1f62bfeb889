// These tests run the real server beside an empty database, on a simulated network and clock.
import json
import sql
import server/db { Schema }
import server/scenarios { Reply, anonymous }
import server/test_db
import ./clients {
  Person, add_assessment, add_school, add_teacher, adviser, body, dated, delete_score, report,
  score,
}
import ./fixtures { Autumn, Room, add_room, set_up_autumn, with_assessments }
import ./replies { untaught_for }

with main

pub fn with_server(scene: fn()) { with_rows([], scene) }

// The database starts with what these statements insert.
pub fn with_rows(inserts: [Sql], scene: fn()) {
  test_db.run(main, database.Migrations.steps, inserts: inserts, scene)
}

// The upgrades that stored rows have to survive, and how many migrations came before each.
pub table Upgrade         | steps_before: Size {
  weekday_checks          | 16  // It begins with "slot_has_weekday".
  pupils_absences         | 20  // It begins with "create_absence".
  locks_and_period_checks | 22  // It begins with "add_assessment_locked".
}

// The server starts on a database from before this upgrade, which holds what `stored` inserts.
pub fn with_upgrade(upgrade: Upgrade, stored: Sql, scene: fn()) {
  test_db.run(main, database.Migrations.steps[..upgrade.steps_before], inserts: [stored], scene)
}

// ## A clerk's untaught report

data TwoSchools { anna: Person, gor: Person, goris: Room, sisian: Room }

// Each has a class of ten. Aram is the first pupil in Goris.
fn set_up_two_schools() -> TwoSchools {
  (Autumn { anna, room, .. }, gor) = (set_up_autumn(), add_teacher("Gor"))
  sisian = add_room(add_school("Sisian"), gor, dated("09-01"), size: 10, after: "60")
  TwoSchools { anna, gor, goris: room, sisian }
}

fn Room.untaught(self, query: Str = "") -> List<Text> { untaught_for(@school.clerk, query) }

fn stretch_line(reason: Str, days: Str, class: Int?, missed: Int, pupils: [Int]) -> Text {
  body(
    "{days},'class_id':{json.encode(class)},'reason':'{reason}','missed_lessons':{missed},"
      + "'pupil_ids':{json.encode(pupils.sorted())}"
  )
}

// A line that lists all of the class's first ten.
fn Room.line(self, reason: Str, first: Str, last: Str, missed: Int) -> Text {
  stretch_line(reason, dated(first, last), @class, missed, @pupils)
}

test "a clerk sees cover that has no substitute, until they fill one in" {
  with_server(() => {
    TwoSchools { gor, goris, sisian, .. } = set_up_two_schools()
    cover = goris.cover(none, dated("10-06", "10-13"))
    expect goris.untaught() == [goris.line("no_teacher", "10-06", "10-13", missed: 2)]
    expect sisian.untaught() == []

    expect goris.school.clerk.delete("/covers/{cover}").status() == 204
    _ = goris.cover(gor, dated("10-06", "10-13"))
    expect goris.untaught() == []
  })
}

test "each clerk gets their own school's stretches, and the adviser gets both" {
  with_server(() => {
    TwoSchools { goris, sisian, .. } = set_up_two_schools()
    _ = goris.cover(none, dated("10-06", "10-06"))
    _ = sisian.school.close(dated("10-20", "10-20"))

    no_teacher = goris.line("no_teacher", "10-06", "10-06", missed: 1)
    closed = sisian.line("closed", "10-20", "10-20", missed: 1)
    expect goris.untaught() == [no_teacher] and sisian.untaught() == [closed]
    expect untaught_for(adviser()) == [no_teacher, closed]
    expect goris.untaught("&reason=closed") == [] and sisian.untaught("&reason=closed") == [closed]
  })
}

test "a clerk sees their pupils' absent stretches only by asking for them" {
  with_server(() => {
    TwoSchools { goris, sisian, .. } = set_up_two_schools()
    _ = goris.mark_aram_absent(dated("10-06", "10-20"))

    expect goris.untaught() == []
    expect goris.untaught("&reason=absent")
      == [stretch_line("absent", dated("10-06", "10-20"), goris.class, 3, [goris.pupils[0]])]
    expect sisian.untaught("&reason=absent") == []
  })
}

test "a pupil who moves is listed by each school for what they missed there, and by neither between" {
  with_server(() => {
    TwoSchools { goris, sisian, .. } = set_up_two_schools()
    aram = goris.pupils[0]
    expect goris.school.redate("/enrolments/{goris.enrolments[0]}", dated("09-01", "10-10")) == 204
    expect sisian.school.enrol(aram, sisian.class, dated("10-15")).status() == 201
    _ = goris.school.close(dated("10-06", "10-06"))
    _ = sisian.school.close(dated("10-20", "10-20"))

    before = goris.line("closed", "10-06", "10-06", missed: 1)
    between = stretch_line("no_class", dated("10-11", "10-14"), none, 0, [aram])
    after = stretch_line("closed", dated("10-20", "10-20"), sisian.class, 1, sisian.pupils + [aram])
    expect goris.untaught() == [before] and sisian.untaught() == [after]
    expect untaught_for(adviser()) == [before, between, after]
    expect goris.untaught("&reason=no_class") == [] and sisian.untaught("&reason=no_class") == []
  })
}

test "a clerk sees a gap between two timetables" {
  with_server(() => {
    goris = set_up_two_schools().goris
    slot = goris.school.clerk.get("/slots?class_id={goris.class}").int_at("items.0.id")
    expect goris.school.redate("/slots/{slot}", dated("09-01", "10-07")) == 204
    expect goris.school.schedule(goris.class, 1, 2, dated("10-15")).status() == 201

    expect goris.untaught() == [goris.line("no_timetable", "10-08", "10-14", missed: 0)]
  })
}

test "a clerk gets only the untaught report, and is refused a bad one as the adviser is" {
  with_server(() => {
    TwoSchools { anna, goris, .. } = set_up_two_schools()
    clerk = goris.school.clerk
    expect report("untaught", by: anna.client).status() == 403
    for name in ["teachers", "pupils"] { expect report(name, by: clerk).status() == 403 }

    future = add_assessment("May", dated("05-17", "05-21", year: 2027))
    for (query, status) in [
      ("from=2&to=1", 400),
      ("from=1&to=2&reason=ill", 400),
      ("from=1", 400),
      ("from=1&to=99", 404),
      ("from=1&to={future}", 409),
    ] {
      path = "/reports/untaught?{query}"
      reply = clerk.get(path)
      expect reply.status() == status and reply.body == adviser().get(path).body
      expect anna.client.get(path).status() == 403
    }
  })
}

test "a clerk's stretches don't show who has a score, or on which day" {
  with_server(() => {
    goris = set_up_two_schools().goris
    aram = goris.pupils[0]
    _ = goris.cover(none, dated("09-01"))
    expect untaught_for(adviser()) == [goris.line("no_teacher", "09-08", "11-10", missed: 10)]

    // Each of these gives Aram a line of his own in the adviser's report.
    for_all = [goris.line("no_teacher", "09-15", "11-10", missed: 9)]
    expect goris.untaught() == for_all
    expect score(adviser(), 2, aram, "2025-11-18", "60").status() == 204
    expect untaught_for(adviser()).size == 2 and goris.untaught() == for_all
    for assessment in [1, 2] {
      expect delete_score(adviser(), assessment, aram).status() == 204
      expect untaught_for(adviser()).size == 2 and goris.untaught() == for_all
    }
  })
}

test "a stay in another school parts a clerk's stretch only if a lesson was due in it" {
  (last_there, back) = each(("10-09", "10-10"), ("10-13", "10-14"))
  with_server(() => {
    TwoSchools { goris, sisian, .. } = set_up_two_schools()
    aram = goris.pupils[0]
    expect goris.school.redate("/enrolments/{goris.enrolments[0]}", dated("09-01", "10-07")) == 204
    expect sisian.school.enrol(aram, sisian.class, dated("10-08", last_there)).status() == 201
    expect goris.school.enrol(aram, goris.class, dated(back)).status() == 201
    _ = goris.cover(none, dated("10-06", "10-20"))

    expect goris.untaught().size == if last_there == "10-09" { 1 } else { 3 }
    expect goris.untaught() == untaught_for(adviser()) and sisian.untaught() == []
  })
}

// ## Query parameters

fn expect_unknown(reply: Reply, name: Str) {
  expect reply.status() == 400
  expect reply.text_at("error") == "{name}: isn't a parameter of this route"
}

test "a misspelt filter is refused by name, and the right ones still work" {
  with_server(() => {
    room = set_up_autumn().room
    (clerk, aram) = (room.school.clerk, room.pupils[0])
    expect_unknown(report("untaught", "&reson=absent"), "reson")
    expect_unknown(report("teachers", "&school_id=1"), "school_id")
    expect_unknown(report("teachers", "&limit=5"), "limit")
    expect_unknown(clerk.get("/absences?enrolment_id=1"), "enrolment_id")
    expect_unknown(adviser().get("/reports/teachers?form=1&to=2"), "form")

    expect report("pupils", "&pupil_id={aram}&limit=5").status() == 200
    expect clerk.get("/absences?class_id={room.class}&pupil_id={aram}&on=2025-10-06&limit=5")
        .status()
      == 200
    expect report("teachers", "&school_id=1", by: clerk).status() == 403
    expect anonymous().get("/schools?name=Goris").status() == 401
    expect anonymous().get("/healthz?probe=1").status() == 200
  })
}

// Each list and report, with the parameters that README.md gives it.
const parameters_of: List<(Text, Text)> = [
  ("/schools?", "after limit"),
  ("/accounts?", "after limit"),
  ("/teachers?", "after limit"),
  ("/assessments?", "after limit"),
  ("/assessments/1/scores?", "after limit"),
  ("/classes?", "after limit school_id"),
  ("/pupils?", "after limit number"),
  ("/enrolments?", "after limit class_id pupil_id on"),
  ("/absences?", "after limit class_id pupil_id on"),
  ("/slots?", "after limit class_id"),
  ("/closures?", "after limit school_id"),
  ("/assignments?", "after limit class_id teacher_id"),
  ("/covers?", "after limit assignment_id substitute_id"),
  ("/reports/teachers?from=1&to=2&", ""),
  ("/reports/pupils?from=1&to=2&", "after limit pupil_id"),
  ("/reports/untaught?from=1&to=2&", "reason"),
]

test "each list and report takes just its own parameters, however another is written" {
  var names = Set<Text>.of(["id", "from", "to", "Limit", "limi", "limits", "դպրոց"])
  for (_, taken) in parameters_of {
    for name in taken.words() { names.add(name) }
  }

  with_assessments(() => {
    for (path, taken) in parameters_of {
      for name in names {
        if path.contains("{name}=") { continue }

        encoded = name.percent_encode()
        if taken.words().has(name) {
          value = if name == "limit" { "1" } else { "" }
          expect adviser().get("{path}{encoded}={value}").status() == 200
          continue
        }

        for query in ["{encoded}=1", "{encoded}=", encoded] {
          expect_unknown(adviser().get("{path}{query}"), name)
        }
      }
    }

    expect adviser().get("/assessments?%6Cimit=1&").int_at("items.size") == 1
  })
}
