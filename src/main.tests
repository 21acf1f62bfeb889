// These tests run the real server beside an empty database, on a simulated network and clock.
import json
import sql
import server/db { Schema }
import server/scenarios { Reply, anonymous }
import server/test_db
import ./clients {
  Person, School, add_assessment, add_school, add_teacher, adviser, body, dated, delete_score,
  report, score,
}
import ./fixtures { Autumn, Room, add_assessments, add_room, set_up_autumn, with_assessments }
import ./replies { line_of, reported, rows_at, too_small, untaught_for }

with main

pub fn with_server(scene: fn()) { with_rows([], scene) }

// The database starts with what these statements insert.
pub fn with_rows(inserts: [Sql], scene: fn()) {
  test_db.run(main, database.Migrations.steps, inserts: inserts, scene)
}

// The upgrades that stored rows have to survive, and how many migrations came before each.
pub table Upgrade         | steps_before: Size {
  weekday_checks          | 16  // It begins with "slot_has_weekday".
  pupils_absences         | 20  // It begins with "create_absence".
  locks_and_period_checks | 22  // It begins with "add_assessment_locked".
}

// The server starts on a database from before this upgrade, which holds what `stored` inserts.
pub fn with_upgrade(upgrade: Upgrade, stored: Sql, scene: fn()) {
  test_db.run(main, database.Migrations.steps[..upgrade.steps_before], inserts: [stored], scene)
}

// ## Reports

data Term { school: School, anna: Person, sona: Person, cover_id: Int, pupils: List<Int> }

// Anna's class has chess on Mondays. Of the ten lessons between its scores, the school is closed
// for five, Sona takes one, and nobody takes one. Ten pupils go from 40 to 52, an eleventh joins
// late and does the same, and a twelfth misses a test.
fn set_up_term() -> Term {
  add_assessments()
  (school, anna, sona) = (add_school("Goris"), add_teacher("Anna"), add_teacher("Sona"))
  class = school.add_class()
  _ = school.schedule(class, weekday: 1)
  _ = school.close(dated("09-22", "10-20"))
  assignment = school.assign(anna, class).int_at("id")
  cover_id = school.cover(assignment, sona, dated("09-15", "09-15")).int_at("id")
  _ = school.cover(assignment, none, dated("11-03", "11-07"))

  pupils = List.filled_by(12, n => school.add_pupil("P{n}"))
  for n, id in pupils {
    _ = school.enrol(id, class, dated(if n == 10 { "10-27" } else { "09-01" }))
    expect score(adviser(), 1, id, "2025-09-08", "40").status() == 204
    if n != 11 {
      expect score(anna.client, 2, id, "2025-11-17", "52").status() == 204
    }
  }

  Term { school, anna, sona, cover_id, pupils }
}

test "the adviser sees each teacher's result, and corrections show at once" {
  with_server(() => {
    term = set_up_term()
    reply = report("teachers")
    expect (reply.int_at("measured_pupils"), reply.int_at("unmeasured_pupils")) == (11, 1)
    expect reply.json_at("teachers.0") == body(
      "'name':'Anna','teacher_id':{term.anna.id},'status':'reported','measured_pupils':11,"
        + "'counted_pupils':11,'unmeasured_pupils':1,'lessons':32.00,'absent_lessons':0.00,'result':"
        + body("'weighted_change':12.00,'credited':102.00")
    )
    expect reply.json_at("teachers.1.result") == body("'weighted_change':12.00,'credited':30.00")

    _ = delete_score(adviser(), 1, term.pupils[0])
    expect report("teachers").text_at("teachers.1.status") == "too_small"
    expect report("teachers").json_at("teachers.1.result") == "null"

    _ = term.school.clerk.delete("/covers/{term.cover_id}")
    expect report("teachers").int_at("teachers.size") == 1
    for client in [term.anna.client, term.school.clerk] {
      expect report("teachers", by: client).status() == 403
    }
  })
}

test "a report needs two assessments in order, which have both begun" {
  with_assessments(() => {
    future = add_assessment("C", "'first_day':'2027-05-17','last_day':'2027-05-21'")
    for (from, to, status) in [
      (1, 2, 200),
      (2, 1, 400),
      (1, 1, 400),
      (1, 99, 404),
      (1, future, 409),
    ] {
      expect adviser().get("/reports/teachers?from={from}&to={to}").status() == status
    }
  })
}

test "a pupil who was listed on only the first or the last day is reported as unmeasured" {
  with_assessments(() => {
    school = add_school("Goris")
    class = school.add_class()
    for day in ["09-07", "09-08", "11-21", "11-22"] {
      expect school.enrol(school.add_pupil(day), class, dated(day, day)).status() == 201
    }

    reply = report("pupils")
    expect reply.int_at("items.size") == 2
    for i, name in ["09-08", "11-21"] {
      expect reply.text_at("items.{i}.name") == name
      expect reply.text_at("items.{i}.status") == "unmeasured"
    }
  })
}

test "the adviser sees each pupil's shares, and who is unmeasured" {
  with_server(() => {
    term = set_up_term()
    first = report("pupils", "&limit=10")
    expect first.text_at("items.0.change") == "12.00" and first.int_at("items.0.shares.size") == 2
    expect first.json_at("items.0.shares.0")
      == body("'teacher_id':{term.anna.id},'lessons':3.00,'points':9.00")
    expect first.json_at("items.0.shares.1")
      == body("'teacher_id':{term.sona.id},'lessons':1.00,'points':3.00")

    rest = report("pupils", "&after={first.text_at("next")}")
    expect rest.text_at("items.0.name") == "P10"
      and rest.text_at("items.0.shares.0.points") == "12.00"
    expect rest.text_at("items.1.status") == "unmeasured" and rest.json_at("items.1.shares") == "[]"
    expect rest.json_at("items.1.change") == "null"
    expect report("pupils", "&pupil_id={term.pupils[3]}").int_at("items.size") == 1
  })
}

test "the adviser sees the untaught stretches, and the pupils in each" {
  with_server(() => {
    term = set_up_term()
    reply = report("untaught")
    expect reply.int_at("stretches.size") == 3
    expect reply.json_at("stretches.0") == body(
      "{dated("09-08", "10-26")},'class_id':null,'reason':'no_class','missed_lessons':0,'pupil_ids':[{term.pupils[10]}]"
    )
    expect (reply.text_at("stretches.1.reason"), reply.int_at("stretches.1.pupil_ids.size"))
      == ("closed", 11)

    absences = report("untaught", "&reason=no_teacher")
    expect absences.int_at("stretches.size") == 1
      and absences.int_at("stretches.0.pupil_ids.size") == 12
    expect absences.text_at("stretches.0.first_day") == "2025-11-03"
  })
}

// Closures are the only records that can pile up on one day, since constraints limit the others.
test "a school with thousands of classes and closures doesn't stop the district's reports" {
  set_time_limit(2m)
  school: Sql = """
    insert into school (name) values ('Goris');
    insert into account (name, role) values ('Anna', 'teacher');
    insert into class (school_id, name) select 1, n from generate_series(1, 2000) n;
    insert into pupil (number, name) select n, 'P' from generate_series(1, 2000) n;
    insert into enrolment (class_id, pupil_id, first_day) select id, id, '2025-09-01' from pupil;
    insert into slot (class_id, weekday, period, first_day) select id, 1, 1, '2025-09-01' from class;
    insert into assignment (class_id, teacher_id, first_day) select id, 2, '2025-09-01' from class
    """
  the_same: Sql = """
    insert into closure (school_id, reason, first_day, last_day)
    select 1, 'Snow', '2025-09-22', '2025-09-22' from generate_series(1, 2000)
    """
  overlapping: Sql = """
    insert into closure (school_id, reason, first_day, last_day)
    select 1, 'Snow', date '2025-09-28' - n, '2025-09-28' from generate_series(1, 2000) n
    """
  endless: Sql = """
    insert into closure (school_id, reason, first_day)
    select 1, 'Snow', date '2025-09-28' - n from generate_series(1, 2000) n
    """
  one_each: Sql = """
    insert into closure (school_id, class_id, reason, first_day)
    select 1, id, 'Snow', '2025-09-23' from class
    """

  // There are nine Mondays from 15 September to 10 November.
  (pile, missed) = [(the_same, 1), (overlapping, 2), (endless, 9), (one_each, 7)][each(0..4)]
  with_rows([school, pile], () => {
    add_assessments()
    for kind in ["teachers", "pupils"] { expect report(kind).status() == 200 }

    reply = report("untaught")
    expect reply.int_at("stretches.size") == 2000
    expect reply.int_at("stretches.1999.missed_lessons") == missed
  })
}

// ## Absent teachers and their substitutes

test "one lesson in ten gives a substitute a share of each pupil, but no result" {
  with_server(() => {
    Autumn { anna, sona, room } = set_up_autumn()
    _ = room.cover(sona, dated("10-06", "10-06"))
    expect line_of(sona) == too_small(measured: 10, counted: 0, lessons: "10.00")
    expect line_of(anna) == reported(10, 10, "90.00", change: "30.00", credited: "270.00")

    reply = report("pupils")
    for at in 0..10 {
      expect [0, 1].map(n => reply.text_at("items.{at}.shares.{n}.points")) == ["27.00", "3.00"]
    }
  })
}

test "exactly a fifth of a pupil's lessons counts, and two in eleven don't" {
  with_server(() => {
    Autumn { sona, room, .. } = set_up_autumn()
    _ = room.cover(sona, dated("10-06", "10-13"))
    expect line_of(sona) == reported(10, 10, "20.00", change: "30.00", credited: "60.00")

    extra = room.school.schedule(room.class, weekday: 2, days: dated("10-21", "10-21"))
    expect extra.status() == 201
    expect line_of(sona) == too_small(measured: 10, counted: 0, lessons: "20.00")
  })
}

test "a result that's given includes the pupils who don't count" {
  with_server(() => {
    (Autumn { sona, room, .. }, gor) = (set_up_autumn(), add_teacher("Gor"))
    _ = room.cover(sona, dated("10-06", "10-13"))
    his = add_room(room.school, gor, dated("09-01"), size: 1, after: "39")
    _ = his.cover(sona, dated("10-20", "10-20"))

    expect line_of(sona) == reported(11, 10, "21.00", change: "29.00", credited: "60.90")
    expect line_of(gor) == too_small(measured: 1, counted: 1, lessons: "9.00")
  })
}

test "a lesson taught with a colleague is half a lesson toward the fifth" {
  with_server(() => {
    Autumn { sona, room, .. } = set_up_autumn()
    expect room.school.assign(add_teacher("Gor"), room.class, dated("09-01")).status() == 201
    id = room.cover(sona, dated("10-06", "10-20"))
    expect line_of(sona) == too_small(measured: 10, counted: 0, lessons: "15.00")

    _ = room.school.redate("/covers/{id}", dated("10-06", "10-27"))
    expect line_of(sona) == reported(10, 10, "20.00", change: "30.00", credited: "60.00")
  })
}

test "lessons that had no teacher count against a substitute's fifth" {
  with_server(() => {
    Autumn { sona, room, .. } = set_up_autumn()
    (away, hers) =
      (room.cover(none, dated("09-08", "11-03")), room.cover(sona, dated("11-10", "11-10")))
    expect line_of(sona) == too_small(measured: 10, counted: 0, lessons: "10.00")
    for at in 0..10 {
      expect rows_at(report("pupils"), "items.{at}.shares", ["teacher_id", "points"])
        == ["{sona.id} 30.00"]
    }

    expect room.school.redate("/covers/{away}", dated("09-08", "10-27")) == 204
    expect room.school.redate("/covers/{hers}", dated("11-03", "11-10")) == 204
    expect line_of(sona) == reported(10, 10, "20.00", change: "30.00", credited: "300.00")
  })
}

test "closed lessons don't count against the fifth, even if they had no teacher" {
  with_server(() => {
    Autumn { sona, room, .. } = set_up_autumn()
    _ = room.cover(none, dated("09-08", "11-03"))
    _ = room.cover(sona, dated("11-10", "11-10"))
    id = room.school.close(dated("09-08", "10-06"))
    expect line_of(sona) == reported(10, 10, "10.00", change: "30.00", credited: "300.00")

    expect room.school.redate("/closures/{id}", dated("09-08", "09-29")) == 204
    expect line_of(sona) == too_small(measured: 10, counted: 0, lessons: "10.00")
  })
}

// ## Pupils' absences

test "a pupil who stopped coming weighs by the lessons that they had, and counts if it's a fifth" {
  with_server(() => {
    Autumn { anna, room, .. } = set_up_autumn()
    expect score(adviser(), 2, room.pupils[0], "2025-11-17", "30").status() == 204
    id = room.mark_aram_absent(dated("09-22"))
    expect line_of(anna)
      == reported(10, 10, "92.00", change: "29.35", credited: "270.00", absent: "8.00")

    expect room.school.redate("/absences/{id}", dated("09-15")) == 204
    expect line_of(anna) == too_small(measured: 10, counted: 9, lessons: "91.00", absent: "9.00")
  })
}

// ## A clerk's untaught report

data TwoSchools { anna: Person, gor: Person, goris: Room, sisian: Room }

// Each has a class of ten. Aram is the first pupil in Goris.
fn set_up_two_schools() -> TwoSchools {
  (Autumn { anna, room, .. }, gor) = (set_up_autumn(), add_teacher("Gor"))
  sisian = add_room(add_school("Sisian"), gor, dated("09-01"), size: 10, after: "60")
  TwoSchools { anna, gor, goris: room, sisian }
}

fn Room.untaught(self, query: Str = "") -> List<Text> { untaught_for(@school.clerk, query) }

fn stretch_line(reason: Str, days: Str, class: Int?, missed: Int, pupils: [Int]) -> Text {
  body(
    "{days},'class_id':{json.encode(class)},'reason':'{reason}','missed_lessons':{missed},"
      + "'pupil_ids':{json.encode(pupils.sorted())}"
  )
}

// A line that lists all of the class's first ten.
fn Room.line(self, reason: Str, first: Str, last: Str, missed: Int) -> Text {
  stretch_line(reason, dated(first, last), @class, missed, @pupils)
}

test "a clerk sees cover that has no substitute, until they fill one in" {
  with_server(() => {
    TwoSchools { gor, goris, sisian, .. } = set_up_two_schools()
    cover = goris.cover(none, dated("10-06", "10-13"))
    expect goris.untaught() == [goris.line("no_teacher", "10-06", "10-13", missed: 2)]
    expect sisian.untaught() == []

    expect goris.school.clerk.delete("/covers/{cover}").status() == 204
    _ = goris.cover(gor, dated("10-06", "10-13"))
    expect goris.untaught() == []
  })
}

test "each clerk gets their own school's stretches, and the adviser gets both" {
  with_server(() => {
    TwoSchools { goris, sisian, .. } = set_up_two_schools()
    _ = goris.cover(none, dated("10-06", "10-06"))
    _ = sisian.school.close(dated("10-20", "10-20"))

    no_teacher = goris.line("no_teacher", "10-06", "10-06", missed: 1)
    closed = sisian.line("closed", "10-20", "10-20", missed: 1)
    expect goris.untaught() == [no_teacher] and sisian.untaught() == [closed]
    expect untaught_for(adviser()) == [no_teacher, closed]
    expect goris.untaught("&reason=closed") == [] and sisian.untaught("&reason=closed") == [closed]
  })
}

test "a clerk sees their pupils' absent stretches only by asking for them" {
  with_server(() => {
    TwoSchools { goris, sisian, .. } = set_up_two_schools()
    _ = goris.mark_aram_absent(dated("10-06", "10-20"))

    expect goris.untaught() == []
    expect goris.untaught("&reason=absent")
      == [stretch_line("absent", dated("10-06", "10-20"), goris.class, 3, [goris.pupils[0]])]
    expect sisian.untaught("&reason=absent") == []
  })
}

test "a pupil who moves is listed by each school for what they missed there, and by neither between" {
  with_server(() => {
    TwoSchools { goris, sisian, .. } = set_up_two_schools()
    aram = goris.pupils[0]
    expect goris.school.redate("/enrolments/{goris.enrolments[0]}", dated("09-01", "10-10")) == 204
    expect sisian.school.enrol(aram, sisian.class, dated("10-15")).status() == 201
    _ = goris.school.close(dated("10-06", "10-06"))
    _ = sisian.school.close(dated("10-20", "10-20"))

    before = goris.line("closed", "10-06", "10-06", missed: 1)
    between = stretch_line("no_class", dated("10-11", "10-14"), none, 0, [aram])
    after = stretch_line("closed", dated("10-20", "10-20"), sisian.class, 1, sisian.pupils + [aram])
    expect goris.untaught() == [before] and sisian.untaught() == [after]
    expect untaught_for(adviser()) == [before, between, after]
    expect goris.untaught("&reason=no_class") == [] and sisian.untaught("&reason=no_class") == []
  })
}

test "a clerk sees a gap between two timetables" {
  with_server(() => {
    goris = set_up_two_schools().goris
    slot = goris.school.clerk.get("/slots?class_id={goris.class}").int_at("items.0.id")
    expect goris.school.redate("/slots/{slot}", dated("09-01", "10-07")) == 204
    expect goris.school.schedule(goris.class, 1, 2, dated("10-15")).status() == 201

    expect goris.untaught() == [goris.line("no_timetable", "10-08", "10-14", missed: 0)]
  })
}

test "a clerk gets only the untaught report, and is refused a bad one as the adviser is" {
  with_server(() => {
    TwoSchools { anna, goris, .. } = set_up_two_schools()
    clerk = goris.school.clerk
    expect report("untaught", by: anna.client).status() == 403
    for name in ["teachers", "pupils"] { expect report(name, by: clerk).status() == 403 }

    future = add_assessment("May", dated("05-17", "05-21", year: 2027))
    for (query, status) in [
      ("from=2&to=1", 400),
      ("from=1&to=2&reason=ill", 400),
      ("from=1", 400),
      ("from=1&to=99", 404),
      ("from=1&to={future}", 409),
    ] {
      path = "/reports/untaught?{query}"
      reply = clerk.get(path)
      expect reply.status() == status and reply.body == adviser().get(path).body
      expect anna.client.get(path).status() == 403
    }
  })
}

test "a clerk's stretches don't show who has a score, or on which day" {
  with_server(() => {
    goris = set_up_two_schools().goris
    aram = goris.pupils[0]
    _ = goris.cover(none, dated("09-01"))
    expect untaught_for(adviser()) == [goris.line("no_teacher", "09-08", "11-10", missed: 10)]

    // Each of these gives Aram a line of his own in the adviser's report.
    for_all = [goris.line("no_teacher", "09-15", "11-10", missed: 9)]
    expect goris.untaught() == for_all
    expect score(adviser(), 2, aram, "2025-11-18", "60").status() == 204
    expect untaught_for(adviser()).size == 2 and goris.untaught() == for_all
    for assessment in [1, 2] {
      expect delete_score(adviser(), assessment, aram).status() == 204
      expect untaught_for(adviser()).size == 2 and goris.untaught() == for_all
    }
  })
}

test "a stay in another school parts a clerk's stretch only if a lesson was due in it" {
  (last_there, back) = each(("10-09", "10-10"), ("10-13", "10-14"))
  with_server(() => {
    TwoSchools { goris, sisian, .. } = set_up_two_schools()
    aram = goris.pupils[0]
    expect goris.school.redate("/enrolments/{goris.enrolments[0]}", dated("09-01", "10-07")) == 204
    expect sisian.school.enrol(aram, sisian.class, dated("10-08", last_there)).status() == 201
    expect goris.school.enrol(aram, goris.class, dated(back)).status() == 201
    _ = goris.cover(none, dated("10-06", "10-20"))

    expect goris.untaught().size == if last_there == "10-09" { 1 } else { 3 }
    expect goris.untaught() == untaught_for(adviser()) and sisian.untaught() == []
  })
}

// ## Query parameters

fn expect_unknown(reply: Reply, name: Str) {
  expect reply.status() == 400
  expect reply.text_at("error") == "{name}: isn't a parameter of this route"
}

test "a misspelt filter is refused by name, and the right ones still work" {
  with_server(() => {
    room = set_up_autumn().room
    (clerk, aram) = (room.school.clerk, room.pupils[0])
    expect_unknown(report("untaught", "&reson=absent"), "reson")
    expect_unknown(report("teachers", "&school_id=1"), "school_id")
    expect_unknown(report("teachers", "&limit=5"), "limit")
    expect_unknown(clerk.get("/absences?enrolment_id=1"), "enrolment_id")
    expect_unknown(adviser().get("/reports/teachers?form=1&to=2"), "form")

    expect report("pupils", "&pupil_id={aram}&limit=5").status() == 200
    expect clerk.get("/absences?class_id={room.class}&pupil_id={aram}&on=2025-10-06&limit=5")
        .status()
      == 200
    expect report("teachers", "&school_id=1", by: clerk).status() == 403
    expect anonymous().get("/schools?name=Goris").status() == 401
    expect anonymous().get("/healthz?probe=1").status() == 200
  })
}

// Each list and report, with the parameters that README.md gives it.
const parameters_of: List<(Text, Text)> = [
  ("/schools?", "after limit"),
  ("/accounts?", "after limit"),
  ("/teachers?", "after limit"),
  ("/assessments?", "after limit"),
  ("/assessments/1/scores?", "after limit"),
  ("/classes?", "after limit school_id"),
  ("/pupils?", "after limit number"),
  ("/enrolments?", "after limit class_id pupil_id on"),
  ("/absences?", "after limit class_id pupil_id on"),
  ("/slots?", "after limit class_id"),
  ("/closures?", "after limit school_id"),
  ("/assignments?", "after limit class_id teacher_id"),
  ("/covers?", "after limit assignment_id substitute_id"),
  ("/reports/teachers?from=1&to=2&", ""),
  ("/reports/pupils?from=1&to=2&", "after limit pupil_id"),
  ("/reports/untaught?from=1&to=2&", "reason"),
]

test "each list and report takes just its own parameters, however another is written" {
  var names = Set<Text>.of(["id", "from", "to", "Limit", "limi", "limits", "դպրոց"])
  for (_, taken) in parameters_of {
    for name in taken.words() { names.add(name) }
  }

  with_assessments(() => {
    for (path, taken) in parameters_of {
      for name in names {
        if path.contains("{name}=") { continue }

        encoded = name.percent_encode()
        if taken.words().has(name) {
          value = if name == "limit" { "1" } else { "" }
          expect adviser().get("{path}{encoded}={value}").status() == 200
          continue
        }

        for query in ["{encoded}=1", "{encoded}=", encoded] {
          expect_unknown(adviser().get("{path}{query}"), name)
        }
      }
    }

    expect adviser().get("/assessments?%6Cimit=1&").int_at("items.size") == 1
  })
}
