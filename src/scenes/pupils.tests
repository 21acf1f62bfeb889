// The district's register and the class lists, and who may correct or see a pupil.
import tasks
import server/scenarios { anonymous }
import ../clients { add_school, add_teacher, adviser, body, dated, send }
import ../main { with_server }

with main

// ## Registering and enrolling

test "only a clerk registers a pupil" {
  with_server(() => {
    aram = "'number':'7','name':'Aram'"
    for client in [adviser(), add_teacher("Anna").client] {
      expect send(client, "/pupils", aram).status() == 403
    }

    expect send(anonymous(), "/pupils", aram).status() == 401
    expect send(add_school("Goris").clerk, "/pupils", aram).status() == 201
  })
}

test "a pupil transfers once their old class list has ended" {
  with_server(() => {
    (goris, sisian) = (add_school("Goris"), add_school("Sisian"))
    (old_class, new_class, aram) = (goris.add_class(), sisian.add_class(), goris.add_pupil("Aram"))
    id = goris.enrol(aram, old_class).int_at("id")

    expect send(sisian.clerk, "/pupils", "'number':'ARAM','name':'A'").text_at("code")
      == "pupil_number_taken"
    expect sisian.clerk.get("/pupils?number=ARAM").int_at("items.0.id") == aram
    expect sisian.enrol(aram, new_class, dated("10-01")).text_at("code") == "pupil_already_enrolled"

    expect goris.redate("/enrolments/{id}", dated("09-01", "09-30")) == 204
    expect sisian.enrol(aram, new_class, dated("09-30")).status() == 409
    expect sisian.enrol(aram, new_class, dated("10-01")).status() == 201
    expect goris.redate("/enrolments/{id}", dated("09-01")) == 409

    expect adviser().get("/enrolments?pupil_id={aram}").int_at("items.size") == 2
    expect adviser().get("/enrolments?on=2025-09-30").json_at("items")
      == "["
        + body("'id':{id},'class_id':{old_class},'pupil_id':{aram},{dated("09-01", "09-30")}")
        + "]"
  })
}

test "when two schools enrol a pupil at once, only one gets them" {
  with_server(() => {
    both = [add_school("Goris"), add_school("Sisian")]
    (class_ids, aram) = (both.map(school => school.add_class()), both[0].add_pupil("Aram"))
    statuses = tasks.map_index(2, i => both[i].enrol(aram, class_ids[i]).status())
    expect statuses.sorted() == [201, 409]
  })
}

test "days that are backwards, impossible or far off are refused" {
  with_server(() => {
    school = add_school("Goris")
    (class, aram) = (school.add_class(), school.add_pupil("Aram"))
    for days in [dated("09-02", "09-01"), dated("02-30"), "'first_day':'0026-09-01'"] {
      expect school.enrol(aram, class, days).status() == 400
    }

    expect school.enrol(aram + 1, class).status() == 404
    expect school.enrol(aram, class, dated("09-01", "09-01")).status() == 201
  })
}

// ## Correcting a pupil's entry

test "a clerk corrects the name of their own pupil, and not another school's" {
  with_server(() => {
    (goris, sisian) = (add_school("Goris"), add_school("Sisian"))
    (aram, fixed) = (goris.add_pupil("Aran"), body("'number':'7','name':'Արամ'"))
    _ = goris.enrol(aram, goris.add_class())
    expect sisian.clerk.put("/pupils/{aram}", fixed).status() == 404
    expect goris.clerk.put("/pupils/{aram}", fixed).status() == 204
    expect adviser().get("/pupils").text_at("items.0.name") == "Արամ"
  })
}

test "listing another school's pupil on a day long ago doesn't let a clerk rename them" {
  with_server(() => {
    (goris, sisian) = (add_school("Goris"), add_school("Sisian"))
    aram = goris.add_pupil("Aram")
    expect goris.enrol(aram, goris.add_class()).status() == 201
    expect sisian.enrol(aram, sisian.add_class(), dated("01-01", "01-01")).status() == 201

    expect sisian.clerk.put("/pupils/{aram}", body("'number':'9','name':'X'")).status() == 404
    expect goris.clerk.get("/pupils?number=ARAM").text_at("items.0.name") == "Aram"
  })
}

// This tries every way to put a pupil on either school's list, or on neither, on each of four days.
// Today is 2027-03-01.
test "whatever the lists say of other days, a pupil's entry is their school's alone" {
  with_server(() => {
    both = [add_school("Goris"), add_school("Sisian")]
    class_ids = both.map(school => school.add_class())
    (days, today, neither) = (["2000-01-01", "2027-02-28", "2027-03-01", "2027-03-02"], 2, 2)
    for way in 0..81 {
      pupil = both[0].add_pupil("P{way}")
      listed_by = List.filled_by(days.size, at => way / 3.pow(at) % 3)
      for at, i in listed_by {
        if i == neither { continue }
        one_day = "'first_day':'{days[at]}','last_day':'{days[at]}'"
        expect both[i].enrol(pupil, class_ids[i], one_day).status() == 201
      }

      for i, school in both {
        may_correct = if listed_by[today] == neither {
          listed_by.has(i) or listed_by.all(who => who == neither)
        } else {
          listed_by[today] == i
        }

        reply = school.clerk.put("/pupils/{pupil}", body("'number':'{way}-{i}','name':'X'"))
        expect reply.status() == if may_correct { 204 } else { 404 }
      }
    }
  })
}

// ## The pupils whom a teacher sees

test "a teacher sees only the pupils who were in a class while they had it" {
  with_server(() => {
    (school, anna, sona) = (add_school("Goris"), add_teacher("Anna"), add_teacher("Sona"))
    class = school.add_class()
    _ = school.enrol(school.add_pupil("Aram"), class)
    _ = school.enrol(school.add_pupil("Nare"), class, dated("11-01"))
    assignment = school.assign(anna, class).int_at("id")
    expect sona.client.get("/pupils").int_at("items.size") == 0

    _ = school.cover(assignment, sona, dated("10-06", "10-10"))
    for path in ["/pupils", "/enrolments"] {
      expect anna.client.get(path).int_at("items.size") == 2
      expect sona.client.get(path).int_at("items.size") == 1
    }
  })
}

test "one day together shows a teacher a pupil, and the day before or after doesn't" {
  with_server(() => {
    (school, anna) = (add_school("Goris"), add_teacher("Anna"))
    (hers, other) = (school.add_class("2A"), school.add_class("2B"))
    _ = school.assign(anna, hers, dated("10-06", "10-10"))
    for n, (class, days, seen) in [
      (hers, dated("09-01", "10-05"), 0),
      (hers, dated("09-01", "10-06"), 1),
      (hers, dated("10-10"), 1),
      (hers, dated("10-11"), 0),
      (other, dated("09-01"), 0),
    ] {
      pupil = school.add_pupil("P{n}")
      expect school.enrol(pupil, class, days).status() == 201
      expect anna.client.get("/pupils?number=P{n}").int_at("items.size") == seen
      expect anna.client.get("/enrolments?pupil_id={pupil}").int_at("items.size") == seen
    }
  })
}
