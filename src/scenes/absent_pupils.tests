// What an absence does to the reports. fifth.tests has whether an absent pupil counts.
import ../clients { add_teacher, dated, report, score }
import ../fixtures { Autumn, add_room, set_up_autumn }
import ../main { with_server }
import ../replies { arams_shares, arams_stretches, line_of, reported, rows_at, too_small }

with main

test "a substitute gets no credit for a pupil who was ill throughout her cover" {
  with_server(() => {
    Autumn { anna, sona, room } = set_up_autumn()
    _ = room.cover(sona, dated("10-06", "10-20"))
    id = room.mark_aram_absent(dated("10-04", "10-21"))

    expect arams_shares() == ["{anna.id} 7.00 30.00"]
    expect arams_stretches() == ["absent 2025-10-06 2025-10-20 3"]
    expect line_of(sona) == too_small(measured: 9, counted: 9, lessons: "27.00", absent: "3.00")
    expect line_of(anna) == reported(10, 10, "70.00", change: "30.00", credited: "219.00")
    expect report("untaught").json_at("stretches") == "[]"
    expect rows_at(report("untaught", "&reason=absent"), "stretches", ["reason", "pupil_ids"])
      == ["absent [{room.pupils[0]}]"]

    expect room.school.clerk.delete("/absences/{id}").status() == 204
    expect line_of(sona) == reported(10, 10, "30.00", change: "30.00", credited: "90.00")
  })
}

test "a pupil who never came is no teacher's, and a teacher of only such pupils still has a line" {
  with_server(() => {
    Autumn { anna, room, .. } = set_up_autumn()
    _ = room.mark_aram_absent(dated("09-01"))
    expect report("pupils").text_at("items.0.status") == "measured"
    expect arams_shares() == ["null 0.00 30.00"]
    expect line_of(anna) == too_small(measured: 9, counted: 9, lessons: "90.00", absent: "10.00")

    for id in room.enrolments[1..] {
      expect room.school.mark_absent(id, dated("09-01")).status() == 201
    }

    expect line_of(anna) == too_small(measured: 0, counted: 0, lessons: "0.00", absent: "100.00")
  })
}

test "a closure and a missing teacher keep their reasons within an absence" {
  with_server(() => {
    Autumn { anna, room, .. } = set_up_autumn()
    _ = room.mark_aram_absent(dated("10-06", "10-27"))
    _ = room.school.close("'class_id':{room.class},{dated("10-13", "10-13")}")
    _ = room.cover(none, dated("10-20", "10-20"))

    expect arams_stretches() == [
      "absent 2025-10-06 2025-10-06 1",
      "closed 2025-10-13 2025-10-13 1",
      "no_teacher 2025-10-20 2025-10-20 1",
      "absent 2025-10-27 2025-10-27 1",
    ]
    expect rows_at(report("untaught"), "stretches", ["reason", "pupil_ids.size"])
      == ["closed 10", "no_teacher 10"]
    expect line_of(anna)
      == reported(10, 10, "78.00", change: "30.00", credited: "300.00", absent: "2.00")
  })
}

test "an absence from one period leaves the pupil the day's other lesson" {
  with_server(() => {
    (Autumn { anna, room, .. }, gor) = (set_up_autumn(), add_teacher("Gor"))
    (school, day) = (room.school, dated("10-06", "10-06"))
    expect school.schedule(room.class, weekday: 1, period: 3, days: day).status() == 201
    expect school.assign(gor, room.class, "'period':3,{dated("09-01")}").status() == 201
    _ = room.mark_aram_absent("'period':3,{day}")

    expect arams_shares() == ["{anna.id} 10.00 30.00"]
    expect line_of(gor) == too_small(measured: 9, counted: 0, lessons: "4.50", absent: "0.50")
    expect line_of(anna)
      == reported(10, 10, "104.50", change: "30.00", credited: "287.76", absent: "0.50")
    expect school.mark_absent(room.enrolments[0], day).status() == 409
    expect school.mark_absent(room.enrolments[0], "'period':2,{day}").status() == 201
  })
}

test "an absence ends with its enrolment, and doesn't follow the pupil to another class" {
  with_server(() => {
    (Autumn { anna, room, .. }, gor) = (set_up_autumn(), add_teacher("Gor"))
    _ = room.mark_aram_absent(dated("10-06", "10-13"))
    expect room.school.redate("/enrolments/{room.enrolments[0]}", dated("09-01", "10-13")) == 204
    his = add_room(room.school, gor, dated("09-01"), size: 0, after: "60")
    expect room.school.enrol(room.pupils[0], his.class, dated("10-14")).status() == 201

    expect arams_shares() == ["{anna.id} 4.00 15.00", "{gor.id} 4.00 15.00"]
  })
}

test "an absence from no lesson between the scores changes no report, and no right to a score" {
  with_server(() => {
    Autumn { anna, room, .. } = set_up_autumn()
    asked = [("teachers", ""), ("pupils", ""), ("untaught", ""), ("untaught", "&reason=absent")]
    before = asked.map(((name, query)) => report(name, query).body)
    _ = room.mark_aram_absent(dated("10-07", "10-10"))
    _ = room.mark_aram_absent(dated("11-17", "11-17"))

    expect asked.map(((name, query)) => report(name, query).body) == before
    expect score(anna.client, 2, room.pupils[0], "2025-11-17", "61").status() == 204
  })
}
