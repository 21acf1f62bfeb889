// The adviser's three reports.
import sql
import ../clients {
  Person, School, add_assessment, add_school, add_teacher, adviser, body, dated, delete_score,
  report, score,
}
import ../fixtures { Autumn, add_assessments, set_up_autumn, with_assessments }
import ../main { with_rows, with_server }
import ../replies { arams_shares, line_of, reported }

with main

data Term { school: School, anna: Person, sona: Person, cover_id: Int, pupils: List<Int> }

// Anna's class has chess on Mondays. Of the ten lessons between its scores, the school is closed
// for five, Sona takes one, and nobody takes one. Ten pupils go from 40 to 52, an eleventh joins
// late and does the same, and a twelfth misses a test.
fn set_up_term() -> Term {
  add_assessments()
  (school, anna, sona) = (add_school("Goris"), add_teacher("Anna"), add_teacher("Sona"))
  class = school.add_class()
  _ = school.schedule(class, weekday: 1)
  _ = school.close(dated("09-22", "10-20"))
  assignment = school.assign(anna, class).int_at("id")
  cover_id = school.cover(assignment, sona, dated("09-15", "09-15")).int_at("id")
  _ = school.cover(assignment, none, dated("11-03", "11-07"))

  pupils = List.filled_by(12, n => school.add_pupil("P{n}"))
  for n, id in pupils {
    _ = school.enrol(id, class, dated(if n == 10 { "10-27" } else { "09-01" }))
    expect score(adviser(), 1, id, "2025-09-08", "40").status() == 204
    if n != 11 {
      expect score(anna.client, 2, id, "2025-11-17", "52").status() == 204
    }
  }

  Term { school, anna, sona, cover_id, pupils }
}

test "the adviser sees each teacher's result, and corrections show at once" {
  with_server(() => {
    term = set_up_term()
    reply = report("teachers")
    expect (reply.int_at("measured_pupils"), reply.int_at("unmeasured_pupils")) == (11, 1)
    expect reply.json_at("teachers.0") == body(
      "'name':'Anna','teacher_id':{term.anna.id},'status':'reported','measured_pupils':11,"
        + "'counted_pupils':11,'unmeasured_pupils':1,'lessons':32.00,'absent_lessons':0.00,'result':"
        + body("'weighted_change':12.00,'credited':102.00")
    )
    expect reply.json_at("teachers.1.result") == body("'weighted_change':12.00,'credited':30.00")

    _ = delete_score(adviser(), 1, term.pupils[0])
    expect report("teachers").text_at("teachers.1.status") == "too_small"
    expect report("teachers").json_at("teachers.1.result") == "null"

    _ = term.school.clerk.delete("/covers/{term.cover_id}")
    expect report("teachers").int_at("teachers.size") == 1
    for client in [term.anna.client, term.school.clerk] {
      expect report("teachers", by: client).status() == 403
    }
  })
}

test "the adviser sees each pupil's shares, and who is unmeasured" {
  with_server(() => {
    term = set_up_term()
    first = report("pupils", "&limit=10")
    expect first.text_at("items.0.change") == "12.00" and first.int_at("items.0.shares.size") == 2
    expect first.json_at("items.0.shares.0")
      == body("'teacher_id':{term.anna.id},'lessons':3.00,'points':9.00")
    expect first.json_at("items.0.shares.1")
      == body("'teacher_id':{term.sona.id},'lessons':1.00,'points':3.00")

    rest = report("pupils", "&after={first.text_at("next")}")
    expect rest.text_at("items.0.name") == "P10"
      and rest.text_at("items.0.shares.0.points") == "12.00"
    expect rest.text_at("items.1.status") == "unmeasured" and rest.json_at("items.1.shares") == "[]"
    expect rest.json_at("items.1.change") == "null"
    expect report("pupils", "&pupil_id={term.pupils[3]}").int_at("items.size") == 1
  })
}

test "a hundredth that's left over goes to the share that lost most in rounding, in a loss too" {
  (points, annas, sonas) = each(("60.01", "9.00", "21.01"), ("29.99", "0.00", "-0.01"))
  with_server(() => {
    Autumn { anna, sona, room } = set_up_autumn()
    _ = room.cover(sona, dated("09-29"))
    expect score(adviser(), 2, room.pupils[0], "2025-11-17", points).status() == 204
    expect arams_shares() == ["{anna.id} 3.00 {annas}", "{sona.id} 7.00 {sonas}"]
  })
}

test "a weighted change goes to the even hundredth in a tie" {
  (points, change, credited) = each(("60.05", "30.00", "300.05"), ("60.15", "30.02", "300.15"))
  with_server(() => {
    Autumn { anna, room, .. } = set_up_autumn()
    expect score(adviser(), 2, room.pupils[0], "2025-11-17", points).status() == 204
    expect line_of(anna) == reported(10, 10, "100.00", change: change, credited: credited)
  })
}

test "the adviser sees the untaught stretches, and the pupils in each" {
  with_server(() => {
    term = set_up_term()
    reply = report("untaught")
    expect reply.int_at("stretches.size") == 3
    expect reply.json_at("stretches.0") == body(
      "{dated("09-08", "10-26")},'class_id':null,'reason':'no_class','missed_lessons':0,'pupil_ids':[{term.pupils[10]}]"
    )
    expect (reply.text_at("stretches.1.reason"), reply.int_at("stretches.1.pupil_ids.size"))
      == ("closed", 11)

    no_teacher = report("untaught", "&reason=no_teacher")
    expect no_teacher.int_at("stretches.size") == 1
      and no_teacher.int_at("stretches.0.pupil_ids.size") == 12
    expect no_teacher.text_at("stretches.0.first_day") == "2025-11-03"
  })
}

test "a report needs two assessments in order, which have both begun" {
  with_assessments(() => {
    future = add_assessment("C", "'first_day':'2027-05-17','last_day':'2027-05-21'")
    for (from, to, status) in [
      (1, 2, 200),
      (2, 1, 400),
      (1, 1, 400),
      (1, 99, 404),
      (1, future, 409),
    ] {
      expect adviser().get("/reports/teachers?from={from}&to={to}").status() == status
    }
  })
}

test "a pupil who was listed on only the first or the last day is reported as unmeasured" {
  with_assessments(() => {
    school = add_school("Goris")
    class = school.add_class()
    for day in ["09-07", "09-08", "11-21", "11-22"] {
      expect school.enrol(school.add_pupil(day), class, dated(day, day)).status() == 201
    }

    reply = report("pupils")
    expect reply.int_at("items.size") == 2
    for i, name in ["09-08", "11-21"] {
      expect reply.text_at("items.{i}.name") == name
      expect reply.text_at("items.{i}.status") == "unmeasured"
    }
  })
}

// Closures are the only records that can pile up on one day, since constraints limit the others.
test "a school with thousands of classes and closures doesn't stop the district's reports" {
  set_time_limit(2m)
  school: Sql = """
    insert into school (name) values ('Goris');
    insert into account (name, role) values ('Anna', 'teacher');
    insert into class (school_id, name) select 1, n from generate_series(1, 2000) n;
    insert into pupil (number, name) select n, 'P' from generate_series(1, 2000) n;
    insert into enrolment (class_id, pupil_id, first_day) select id, id, '2025-09-01' from pupil;
    insert into slot (class_id, weekday, period, first_day) select id, 1, 1, '2025-09-01' from class;
    insert into assignment (class_id, teacher_id, first_day) select id, 2, '2025-09-01' from class
    """
  the_same: Sql = """
    insert into closure (school_id, reason, first_day, last_day)
    select 1, 'Snow', '2025-09-22', '2025-09-22' from generate_series(1, 2000)
    """
  overlapping: Sql = """
    insert into closure (school_id, reason, first_day, last_day)
    select 1, 'Snow', date '2025-09-28' - n, '2025-09-28' from generate_series(1, 2000) n
    """
  endless: Sql = """
    insert into closure (school_id, reason, first_day)
    select 1, 'Snow', date '2025-09-28' - n from generate_series(1, 2000) n
    """
  one_each: Sql = """
    insert into closure (school_id, class_id, reason, first_day)
    select 1, id, 'Snow', '2025-09-23' from class
    """

  // There are nine Mondays from 15 September to 10 November.
  (pile, missed) = [(the_same, 1), (overlapping, 2), (endless, 9), (one_each, 7)][each(0..4)]
  with_rows([school, pile], () => {
    add_assessments()
    for kind in ["teachers", "pupils"] { expect report(kind).status() == 200 }

    reply = report("untaught")
    expect reply.int_at("stretches.size") == 2000
    expect reply.int_at("stretches.1999.missed_lessons") == missed
  })
}
