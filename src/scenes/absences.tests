// Recording and listing pupils' absences. absent_pupils.tests has what they do to the reports.
import sql
import tasks
import ../clients { School, add, add_school, add_teacher, adviser, body, dated, redate, send }
import ../fixtures { Autumn, add_room, set_up_autumn }
import ../main { with_server, with_upgrade }
import ../replies { ids_listed }

with main

// ## Recording

test "an absence stays within its enrolment, whichever of them changes" {
  with_server(() => {
    room = set_up_autumn().room
    (school, enrolment) = (room.school, room.enrolments[0])
    absence = "/absences/{room.mark_aram_absent(dated("10-06", "10-20"))}"
    listing = "/enrolments/{enrolment}"

    expect school.redate(listing, dated("09-01", "10-13")) == 409
    expect school.redate(listing, dated("10-07")) == 409
    refusal = school.clerk.delete(listing)
    expect (refusal.status(), refusal.text_at("code")) == (409, "enrolment_has_absences")

    expect school.redate(absence, dated("10-06", "10-13")) == 204
    expect school.redate(listing, dated("09-01", "10-13")) == 204
    for days in [dated("10-14", "10-14"), dated("08-31", "09-01"), dated("10-14")] {
      expect school.mark_absent(enrolment, days).status() == 409
      expect school.redate(absence, days) == 409
    }

    expect school.redate(absence, dated("10-06")) == 409
    expect school.redate(absence, dated("09-01", "10-13")) == 204
    expect school.clerk.delete(absence).status() == 204
    expect school.clerk.delete(listing).status() == 204
  })
}

test "two absences share a day only if they name different periods" {
  (first, second) = (each("null", "2"), each("null", "2", "3"))
  with_server(() => {
    room = set_up_autumn().room
    (school, enrolment) = (room.school, room.enrolments[0])
    _ = room.mark_aram_absent("'period':{first},{dated("10-06", "10-13")}")
    terms = "'period':{second},{dated("10-13", "10-20")}"
    may_share = first == "2" and second == "3"

    added = school.mark_absent(enrolment, terms)
    if may_share {
      expect school.clerk.delete("/absences/{added.int_at("id")}").status() == 204
    } else {
      expect (added.status(), added.text_at("code")) == (409, "already_absent")
    }

    later = room.mark_aram_absent("'period':{second},{dated("10-14")}")
    expect school.redate("/absences/{later}", dated("10-13")) == if may_share { 204 } else { 409 }
    expect school.mark_absent(room.enrolments[1], terms).status() == 201
  })
}

test "an absence with impossible days, period or enrolment is refused" {
  with_server(() => {
    room = set_up_autumn().room
    day = dated("10-06", "10-06")
    for terms in [dated("10-07", "10-06"), "'period':0,{day}", "'period':13,{day}", "'period':2"] {
      expect room.school.mark_absent(room.enrolments[0], terms).status() == 400
    }

    expect room.school.mark_absent(99, day).status() == 404
    expect room.school.redate("/absences/99", day) == 404
  })
}

test "only the school's clerk writes an absence" {
  with_server(() => {
    Autumn { anna, room, .. } = set_up_autumn()
    path = "/absences/{room.mark_aram_absent(dated("10-06", "10-06"))}"
    for (client, status) in [
      (add_school("Sisian").clerk, 404),
      (anna.client, 403),
      (adviser(), 403),
    ] {
      // A clash with the first absence would give it away.
      for days in [dated("10-06"), dated("10-20")] {
        expect send(client, "/absences", "'enrolment_id':{room.enrolments[0]},{days}").status()
          == status
      }

      expect redate(client, path, dated("10-20")).status() == status
      expect client.delete(path).status() == status
    }
  })
}

test "an absence can't slip in while its enrolment is ended or deleted, or beside its twin" {
  rival = each("end", "delete", "twin")
  with_server(() => {
    school = add_school("Goris")
    enrolment = school.enrol(school.add_pupil("Aram"), school.add_class()).int_at("id")
    statuses = simulate(only: [], () => tasks.map_index(2, i => {
      if i == 0 or rival == "twin" {
        return school.mark_absent(enrolment, dated("10-06")).status()
      }

      if rival == "end" {
        return school.redate("/enrolments/{enrolment}", dated("09-01", "09-30"))
      }

      school.clerk.delete("/enrolments/{enrolment}").status()
    }))

    expect statuses == [201, 409]
      or statuses == match rival {
        "end" => [409, 204]
        "delete" => [404, 204]
        else => [409, 201]
      }
  })
}

test "a retry of an absence gets its id, and no clash with itself" {
  with_server(() => {
    school = add_school("Goris")
    enrolment = school.enrol(school.add_pupil("Aram"), school.add_class()).int_at("id")
    clerk = school.clerk.with_header("idempotency-key", "k")
    absence = "'enrolment_id':{enrolment},{dated("10-06")}"
    _ = simulate(only: [:lost_reply], () => send(clerk, "/absences", absence))
    expect school.clerk.delete("/absences/{add(clerk, "/absences", absence)}").status() == 204
    expect school.clerk.delete("/enrolments/{enrolment}").status() == 204
  })
}

test "an enrolment that was stored before absences can have one" {
  stored: Sql = """
    insert into school (name) values ('Goris');
    insert into class (school_id, name) values (1, '2A');
    insert into pupil (number, name) values ('1', 'Aram');
    insert into enrolment (class_id, pupil_id, first_day) values (1, 1, '2025-09-01')
    """
  with_upgrade(:pupils_absences, stored, () => {
    school = School { id: 1, clerk: clients.add_clerk("Karine", 1) }
    expect school.mark_absent(1, dated("10-06")).status() == 201
    expect school.redate("/enrolments/1", dated("09-01", "09-30")) == 409
  })
}

// ## Listing

test "a teacher lists the absences that include a day when they had the class" {
  with_server(() => {
    (Autumn { anna, sona, room }, gor) = (set_up_autumn(), add_teacher("Gor"))
    _ = room.cover(sona, dated("10-06", "10-06"))
    expect room.school.assign(gor, room.school.add_class(), dated("09-01")).status() == 201
    first = room.mark_aram_absent(dated("10-06", "10-06"))
    second = room.mark_aram_absent(dated("10-20", "10-20"))

    for client in [adviser(), room.school.clerk, anna.client] {
      expect ids_listed(client, "/absences") == [first, second]
    }

    expect ids_listed(sona.client, "/absences") == [first]
    for client in [gor.client, add_school("Sisian").clerk] {
      expect ids_listed(client, "/absences") == []
    }

    for (days, is_seen) in [
      (dated("10-01", "10-05"), false),
      (dated("10-01", "10-06"), true),
      (dated("10-06", "10-19"), true),
      (dated("10-07", "10-19"), false),
    ] {
      expect room.school.redate("/absences/{first}", days) == 204
      expect ids_listed(sona.client, "/absences").has(first) == is_seen
    }
  })
}

test "absences are listed in pages, by class, pupil and day" {
  with_server(() => {
    room = set_up_autumn().room
    other = add_room(room.school, add_teacher("Gor"), dated("09-01"), size: 1, after: "60")
    arams = room.mark_aram_absent(dated("10-06"))
    nares = room.school.mark_absent(room.enrolments[1], "'period':2,{dated("10-01", "10-06")}")
      .int_at("id")
    elsewhere = other.mark_aram_absent(dated("10-07", "10-07"))

    first = adviser().get("/absences?limit=2")
    expect first.json_at("items.0") == body(
      "'id':{arams},'enrolment_id':{room.enrolments[0]},'class_id':{room.class},"
        + "'pupil_id':{room.pupils[0]},'period':null,{dated("10-06")},'last_day':null"
    )
    expect (first.int_at("items.1.period"), first.text_at("items.1.last_day")) == (2, "2025-10-06")

    expect ids_listed(adviser(), "/absences?after={first.text_at("next")}") == [elsewhere]
    expect ids_listed(adviser(), "/absences?class_id={room.class}") == [arams, nares]
    expect ids_listed(adviser(), "/absences?pupil_id={room.pupils[1]}") == [nares]
    expect ids_listed(adviser(), "/absences?on=2025-10-06") == [arams, nares]
    expect ids_listed(adviser(), "/absences?on=2025-10-07&class_id={room.class}") == [arams]
  })
}
