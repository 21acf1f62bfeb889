// Which cover is taken. timetables.tests has the rule for an assignment's weekday.
import sql
import ../clients { School, add_school, add_teacher, adviser, dated }
import ../fixtures { Autumn, set_up_autumn }
import ../main { with_server, with_upgrade }
import ../random_district
import ../replies { ids_listed, line_of, reported }

with main

test "cover stays within its assignment, and a lesson has one substitute" {
  with_server(() => {
    (school, anna, sona) = (add_school("Goris"), add_teacher("Anna"), add_teacher("Sona"))
    class = school.add_class()
    assignment = school.assign(anna, class, "'period':1,{dated("09-01", "12-31")}").int_at("id")
    week = dated("10-06", "10-10")

    expect school.cover(assignment, anna, week).status() == 400
    expect school.cover(assignment, sona, "'period':2,{week}").status() == 400
    expect school.cover(assignment, sona, dated("10-06")).status() == 409
    expect add_school("Sisian").cover(assignment, sona, week).status() == 404

    id = school.cover(assignment, sona, week).int_at("id")
    expect school.cover(assignment, none, dated("10-10", "10-13")).text_at("code")
      == "already_covered"
    expect sona.client.get("/covers?substitute_id={sona.id}").int_at("items.0.id") == id

    expect school.redate("/assignments/{assignment}", dated("09-01", "10-09")) == 409
    expect school.clerk.delete("/assignments/{assignment}").text_at("code")
      == "assignment_has_cover"
    expect school.clerk.delete("/covers/{id}").status() == 204
    expect school.clerk.delete("/assignments/{assignment}").status() == 204
  })
}

// ## Cover for one period

fn in_period(period: Int, first: Str, last: Str) -> Text {
  "'period':{period},{dated(first, last)}"
}

test "cover for a period in which the class has no lesson is refused" {
  with_server(() => {
    Autumn { sona, room, .. } = set_up_autumn()
    for terms in [in_period(3, "10-06", "10-27"), in_period(2, "10-07", "10-10")] {
      refusal = room.school.cover(room.assignment, sona, terms)
      expect refusal.status() == 409
      expect refusal.text_at("error")
        == "the class has no lesson in that period on any of those days, or none on the assignment's weekday"
    }

    expect adviser().get("/covers").json_at("items") == "[]"

    id = room.cover(sona, in_period(2, "10-06", "10-27"))
    earned = reported(10, 10, "40.00", change: "30.00", credited: "120.00")
    expect line_of(sona) == earned
    expect room.school.redate("/covers/{id}", dated("10-07", "10-10")) == 409
    expect line_of(sona) == earned
    expect room.school.cover(room.assignment, sona, dated("11-18", "11-19")).status() == 201
  })
}

test "cover needs a lesson on its assignment's weekday, even a closed one, and outlasts its slot" {
  with_server(() => {
    (Autumn { sona, room, .. }, gor) = (set_up_autumn(), add_teacher("Gor"))
    school = room.school
    thursdays =
      school.schedule(room.class, weekday: 4, period: 3, days: dated("09-01")).int_at("id")
    mondays = school.assign(gor, room.class, "'weekday':1,{dated("09-01")}").int_at("id")
    _ = school.close(dated("10-06", "10-12"))

    week = in_period(3, "10-06", "10-12")
    expect school.cover(mondays, sona, week).status() == 409
    id = room.cover(sona, week)
    expect school.clerk.delete("/slots/{thursdays}").status() == 204
    expect ids_listed(adviser(), "/covers") == [id]
  })
}

test "cover that has lost its lesson can be moved to days that have one, but not sent again" {
  with_server(() => {
    Autumn { sona, room, .. } = set_up_autumn()
    cover = "/covers/{room.cover(sona, in_period(2, "10-06", "10-27"))}"
    expect room.school.redate("/slots/1", dated("09-01", "09-30")) == 204

    expect room.school.redate(cover, dated("10-06", "10-27")) == 409
    expect room.school.redate(cover, dated("09-22", "09-29")) == 204
    expect line_of(sona) == reported(10, 10, "20.00", change: "30.00", credited: "150.00")
  })
}

test "cover for one period is taken exactly when a random timetable has a lesson for it" {
  seed = each(0..12)
  with_server(() => random_district.check_cover_for_periods(seed))
}

test "cover that has no lesson and another fault is refused for that other fault" {
  with_server(() => {
    Autumn { anna, sona, room } = set_up_autumn("'weekday':1,{dated("09-01", "12-31")}")
    (school, id, no_lesson) = (room.school, room.assignment, in_period(3, "10-06", "10-27"))
    expect school.cover(id, anna, no_lesson).status() == 400
    expect add_school("Sisian").cover(id, sona, no_lesson).status() == 404
    expect school.cover(id, sona, in_period(3, "10-07", "10-10")).text_at("error")
      == "none of those days is on the assignment's weekday"
    expect school.cover(id, sona, in_period(3, "08-25", "09-01")).text_at("error")
      == "cover has to be within the days of its assignment"

    _ = room.cover(none, dated("10-06", "10-06"))
    expect school.cover(id, sona, no_lesson).text_at("code") == "already_covered"
  })
}

test "stored cover that has no lesson doesn't stop an upgrade, and is checked once it's corrected" {
  stored: Sql = """
    insert into school (name) values ('Goris');
    insert into class (school_id, name) values (1, '2A');
    insert into account (name, role) values ('Anna', 'teacher');
    insert into assignment (class_id, teacher_id, first_day) values (1, 2, '2025-09-01');
    insert into cover (assignment_id, period, first_day) values (1, 3, '2025-10-06')
    """
  with_upgrade(:locks_and_period_checks, stored, () => {
    school = School { id: 1, clerk: clients.add_clerk("Karine", 1) }
    expect school.redate("/assignments/1", dated("09-02")) == 204
    expect school.redate("/covers/1", dated("10-13")) == 409
    expect school.clerk.delete("/covers/1").status() == 204
  })
}
