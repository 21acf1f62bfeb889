// Slots, closures and assignments, and the rule that a record for one weekday has a day on it.
import sql
import tasks
import ../clients { add, add_school, add_teacher, adviser, dated, redate, send }
import ../main { with_server, with_upgrade }
import ../shares

with main

test "a class has one lesson in a period, and its timetable can change" {
  with_server(() => {
    school = add_school("Goris")
    class = school.add_class()
    id = school.schedule(class, weekday: 1).int_at("id")
    expect school.schedule(class, weekday: 1, days: dated("12-01")).text_at("code")
      == "period_taken"
    expect school.schedule(class, weekday: 1, period: 2).status() == 201
    expect school.schedule(class, weekday: 8).status() == 400

    expect school.redate("/slots/{id}", dated("09-01", "11-30")) == 204
    expect school.schedule(class, weekday: 1, days: dated("12-01")).status() == 201
    expect school.clerk.delete("/slots/{id}").status() == 204
    expect adviser().get("/slots?class_id={class}").int_at("items.size") == 2
  })
}

test "a clerk closes their own school, or one of its classes" {
  with_server(() => {
    (goris, sisian) = (add_school("Goris"), add_school("Sisian"))
    trip = "'class_id':{goris.add_class()},{dated("10-05", "10-05")}"
    expect send(sisian.clerk, "/closures", "'reason':'A trip',{trip}").status() == 404
    id = goris.close(trip)
    _ = goris.close(dated("12-20"))

    expect adviser().get("/closures?school_id={goris.id}").int_at("items.size") == 2
    expect adviser().get("/closures?school_id={sisian.id}").int_at("items.size") == 0
    expect sisian.clerk.delete("/closures/{id}").status() == 404
    expect goris.clerk.delete("/closures/{id}").status() == 204
  })
}

test "a retry doesn't add a record twice, even if a reply is lost" {
  with_server(() => {
    clerk = add_school("Goris").clerk.with_header("idempotency-key", "k")
    snow = "'reason':'Snow',{dated("12-21", "12-25")}"
    _ = simulate(only: [:lost_reply], () => send(clerk, "/closures", snow))
    expect send(clerk, "/closures", snow).status() == 201
    expect adviser().get("/closures").int_at("items.size") == 1
  })
}

test "teachers can share a class, but nobody is assigned to a lesson twice" {
  with_server(() => {
    (school, anna, babken) = (add_school("Goris"), add_teacher("Anna"), add_teacher("Babken"))
    class = school.add_class()
    for weekday in [1, 4] {
      expect school.assign(anna, class, "'weekday':{weekday},{dated("09-01")}").status() == 201
    }

    expect school.assign(anna, class).text_at("code") == "teacher_already_assigned"
    expect school.assign(babken, class).status() == 201
    expect anna.client.get("/assignments?teacher_id={anna.id}").int_at("items.size") == 2

    not_a_teacher = "'class_id':{class},'teacher_id':1,{dated("09-01")}"
    expect send(school.clerk, "/assignments", not_a_teacher).status() == 404
  })
}

test "a class can't have more teachers at once than a lesson can be divided among" {
  with_server(() => {
    school = add_school("Goris")
    class = school.add_class()
    for n in 1..shares.max_teachers {
      expect school.assign(add_teacher("T{n}"), class).status() == 201
    }

    // Two requests compete for the last place.
    rivals = [add_teacher("Anna"), add_teacher("Babken")]
    statuses = tasks.map_index(2, i => school.assign(rivals[i], class, dated("10-01")).status())
    expect statuses.sorted() == [201, 409]

    id = school.assign(add_teacher("Sona"), class, dated("09-01", "09-30")).int_at("id")
    expect school.redate("/assignments/{id}", dated("09-01", "10-01")) == 409
  })
}

// ## Records for one weekday

test "cover for a Thursday is refused on the teacher's assignment for Mondays" {
  with_server(() => {
    (school, anna, sona) = (add_school("Goris"), add_teacher("Anna"), add_teacher("Sona"))
    class = school.add_class()
    mondays = school.assign(anna, class, "'weekday':1,{dated("09-01")}").int_at("id")
    thursdays = school.assign(anna, class, "'weekday':4,{dated("09-01")}").int_at("id")

    expect school.cover(mondays, sona, dated("09-11", "09-11")).status() == 409
    expect school.cover(thursdays, sona, dated("09-11", "09-11")).status() == 201
  })
}

// Each span of up to a week is sent as a new record's days, and as a correction of another's.
test "a record for one weekday is taken exactly when its days include that weekday" {
  path = each("/slots", "/assignments", "/covers")
  weekday = each(1, 4, 7)
  with_server(() => {
    (school, anna) = (add_school("Goris"), add_teacher("Anna"))
    (clerk, class) = (school.clerk, school.add_class())
    slot = "'class_id':{class},'weekday':{weekday},'period':1"
    assignment = "{slot},'teacher_id':{anna.id}"
    terms = match path {
      "/slots" => slot
      "/assignments" => assignment
      else => "'assignment_id':{add(clerk, "/assignments", "{assignment},{dated("09-01")}")}"
    }

    // The 15th is a Monday.
    for first in 15..=21 {
      for last in first..first + 7 {
        days = dated("09-{first}", "09-{last}")
        has_weekday = first <= 14 + weekday <= last or first <= 21 + weekday <= last

        added = send(clerk, path, "{terms},{days}")
        expect added.status() == if has_weekday { 201 } else { 409 }
        if has_weekday { _ = clerk.delete("{path}/{added.int_at("id")}") }

        id = add(clerk, path, "{terms},{dated("09-{first}")}")
        corrected = redate(clerk, "{path}/{id}", days)
        expect corrected.status() == if has_weekday { 204 } else { 409 }
        _ = clerk.delete("{path}/{id}")
      }
    }
  })
}

test "stored records that lack their weekday don't stop an upgrade, and can be corrected" {
  // The 11th is a Thursday, and these are all for Mondays.
  stored: Sql = """
    insert into school (name) values ('Goris');
    insert into class (school_id, name) values (1, '2A');
    insert into account (name, role) values ('Anna', 'teacher');
    insert into slot (class_id, weekday, period, first_day, last_day)
      values (1, 1, 1, '2025-09-11', '2025-09-11');
    insert into assignment (class_id, teacher_id, weekday, first_day, last_day)
      values (1, 2, 1, '2025-09-11', '2025-09-11');
    insert into cover (assignment_id, first_day, last_day) values (1, '2025-09-11', '2025-09-11')
    """
  with_upgrade(:weekday_checks, stored, () => {
    clerk = clients.add_clerk("Karine", 1)
    expect redate(clerk, "/slots/1", dated("09-11", "09-14")).text_at("code") == "days_lack_weekday"
    for path in ["/slots", "/assignments", "/covers"] {
      expect redate(clerk, "{path}/1", dated("09-11", "09-15")).status() == 204
    }
  })
}
