// A clerk's untaught report, which has their own school's stretches.
import json
import ../clients {
  Person, add_assessment, add_school, add_teacher, adviser, body, dated, delete_score, report,
  score,
}
import ../fixtures { Autumn, Room, add_room, set_up_autumn }
import ../main { with_server }
import ../replies { untaught_for }

with main

data TwoSchools { anna: Person, gor: Person, goris: Room, sisian: Room }

// Each has a class of ten. Aram is the first pupil in Goris.
fn set_up_two_schools() -> TwoSchools {
  (Autumn { anna, room, .. }, gor) = (set_up_autumn(), add_teacher("Gor"))
  sisian = add_room(add_school("Sisian"), gor, dated("09-01"), size: 10, after: "60")
  TwoSchools { anna, gor, goris: room, sisian }
}

fn Room.untaught(self, query: Str = "") -> List<Text> { untaught_for(@school.clerk, query) }

fn stretch_line(reason: Str, days: Str, class: Int?, missed: Int, pupils: [Int]) -> Text {
  body(
    "{days},'class_id':{json.encode(class)},'reason':'{reason}','missed_lessons':{missed},"
      + "'pupil_ids':{json.encode(pupils.sorted())}"
  )
}

// A line that lists all of the class's first ten.
fn Room.line(self, reason: Str, first: Str, last: Str, missed: Int) -> Text {
  stretch_line(reason, dated(first, last), @class, missed, @pupils)
}

test "a clerk sees cover that has no substitute, until they fill one in" {
  with_server(() => {
    TwoSchools { gor, goris, sisian, .. } = set_up_two_schools()
    cover = goris.cover(none, dated("10-06", "10-13"))
    expect goris.untaught() == [goris.line("no_teacher", "10-06", "10-13", missed: 2)]
    expect sisian.untaught() == []

    expect goris.school.clerk.delete("/covers/{cover}").status() == 204
    _ = goris.cover(gor, dated("10-06", "10-13"))
    expect goris.untaught() == []
  })
}

test "each clerk gets their own school's stretches, and the adviser gets both" {
  with_server(() => {
    TwoSchools { goris, sisian, .. } = set_up_two_schools()
    _ = goris.cover(none, dated("10-06", "10-06"))
    _ = sisian.school.close(dated("10-20", "10-20"))

    no_teacher = goris.line("no_teacher", "10-06", "10-06", missed: 1)
    closed = sisian.line("closed", "10-20", "10-20", missed: 1)
    expect goris.untaught() == [no_teacher] and sisian.untaught() == [closed]
    expect untaught_for(adviser()) == [no_teacher, closed]
    expect goris.untaught("&reason=closed") == [] and sisian.untaught("&reason=closed") == [closed]
  })
}

test "a clerk sees their pupils' absent stretches only by asking for them" {
  with_server(() => {
    TwoSchools { goris, sisian, .. } = set_up_two_schools()
    _ = goris.mark_aram_absent(dated("10-06", "10-20"))

    expect goris.untaught() == []
    expect goris.untaught("&reason=absent")
      == [stretch_line("absent", dated("10-06", "10-20"), goris.class, 3, [goris.pupils[0]])]
    expect sisian.untaught("&reason=absent") == []
  })
}

test "a pupil who moves is listed by each school for what they missed there, and by neither between" {
  with_server(() => {
    TwoSchools { goris, sisian, .. } = set_up_two_schools()
    aram = goris.pupils[0]
    expect goris.school.redate("/enrolments/{goris.enrolments[0]}", dated("09-01", "10-10")) == 204
    expect sisian.school.enrol(aram, sisian.class, dated("10-15")).status() == 201
    _ = goris.school.close(dated("10-06", "10-06"))
    _ = sisian.school.close(dated("10-20", "10-20"))

    before = goris.line("closed", "10-06", "10-06", missed: 1)
    between = stretch_line("no_class", dated("10-11", "10-14"), none, 0, [aram])
    after = stretch_line("closed", dated("10-20", "10-20"), sisian.class, 1, sisian.pupils + [aram])
    expect goris.untaught() == [before] and sisian.untaught() == [after]
    expect untaught_for(adviser()) == [before, between, after]
    expect goris.untaught("&reason=no_class") == [] and sisian.untaught("&reason=no_class") == []
  })
}

test "a clerk sees a gap between two timetables" {
  with_server(() => {
    goris = set_up_two_schools().goris
    slot = goris.school.clerk.get("/slots?class_id={goris.class}").int_at("items.0.id")
    expect goris.school.redate("/slots/{slot}", dated("09-01", "10-07")) == 204
    expect goris.school.schedule(goris.class, 1, 2, dated("10-15")).status() == 201

    expect goris.untaught() == [goris.line("no_timetable", "10-08", "10-14", missed: 0)]
  })
}

test "a clerk gets only the untaught report, and is refused a bad one as the adviser is" {
  with_server(() => {
    TwoSchools { anna, goris, .. } = set_up_two_schools()
    clerk = goris.school.clerk
    expect report("untaught", by: anna.client).status() == 403
    for name in ["teachers", "pupils"] { expect report(name, by: clerk).status() == 403 }

    future = add_assessment("May", dated("05-17", "05-21", year: 2027))
    for (query, status) in [
      ("from=2&to=1", 400),
      ("from=1&to=2&reason=ill", 400),
      ("from=1", 400),
      ("from=1&to=99", 404),
      ("from=1&to={future}", 409),
    ] {
      path = "/reports/untaught?{query}"
      reply = clerk.get(path)
      expect reply.status() == status and reply.body == adviser().get(path).body
      expect anna.client.get(path).status() == 403
    }
  })
}

test "a clerk's stretches don't show who has a score, or on which day" {
  with_server(() => {
    goris = set_up_two_schools().goris
    aram = goris.pupils[0]
    _ = goris.cover(none, dated("09-01"))
    expect untaught_for(adviser()) == [goris.line("no_teacher", "09-08", "11-10", missed: 10)]

    // Each of these gives Aram a line of his own in the adviser's report.
    for_all = [goris.line("no_teacher", "09-15", "11-10", missed: 9)]
    expect goris.untaught() == for_all
    expect score(adviser(), 2, aram, "2025-11-18", "60").status() == 204
    expect untaught_for(adviser()).size == 2 and goris.untaught() == for_all
    for assessment in [1, 2] {
      expect delete_score(adviser(), assessment, aram).status() == 204
      expect untaught_for(adviser()).size == 2 and goris.untaught() == for_all
    }
  })
}

test "a stay in another school parts a clerk's stretch only if a lesson was due in it" {
  (last_there, back) = each(("10-09", "10-10"), ("10-13", "10-14"))
  with_server(() => {
    TwoSchools { goris, sisian, .. } = set_up_two_schools()
    aram = goris.pupils[0]
    expect goris.school.redate("/enrolments/{goris.enrolments[0]}", dated("09-01", "10-07")) == 204
    expect sisian.school.enrol(aram, sisian.class, dated("10-08", last_there)).status() == 201
    expect goris.school.enrol(aram, goris.class, dated(back)).status() == 201
    _ = goris.cover(none, dated("10-06", "10-20"))

    expect goris.untaught().size == if last_there == "10-09" { 1 } else { 3 }
    expect goris.untaught() == untaught_for(adviser()) and sisian.untaught() == []
  })
}
