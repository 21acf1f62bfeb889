// A teacher has a result when 10 pupils each had a fifth of their open lessons with them.
import ../clients { add_teacher, adviser, dated, report, score }
import ../fixtures { Autumn, add_room, set_up_autumn }
import ../main { with_server }
import ../replies { line_of, reported, rows_at, too_small }

with main

test "one lesson in ten gives a substitute a share of each pupil, but no result" {
  with_server(() => {
    Autumn { anna, sona, room } = set_up_autumn()
    _ = room.cover(sona, dated("10-06", "10-06"))
    expect line_of(sona) == too_small(measured: 10, counted: 0, lessons: "10.00")
    expect line_of(anna) == reported(10, 10, "90.00", change: "30.00", credited: "270.00")

    reply = report("pupils")
    for at in 0..10 {
      expect [0, 1].map(n => reply.text_at("items.{at}.shares.{n}.points")) == ["27.00", "3.00"]
    }
  })
}

test "exactly a fifth of a pupil's lessons counts, and two in eleven don't" {
  with_server(() => {
    Autumn { sona, room, .. } = set_up_autumn()
    _ = room.cover(sona, dated("10-06", "10-13"))
    expect line_of(sona) == reported(10, 10, "20.00", change: "30.00", credited: "60.00")

    extra = room.school.schedule(room.class, weekday: 2, days: dated("10-21", "10-21"))
    expect extra.status() == 201
    expect line_of(sona) == too_small(measured: 10, counted: 0, lessons: "20.00")
  })
}

test "a result that's given includes the pupils who don't count" {
  with_server(() => {
    (Autumn { sona, room, .. }, gor) = (set_up_autumn(), add_teacher("Gor"))
    _ = room.cover(sona, dated("10-06", "10-13"))
    his = add_room(room.school, gor, dated("09-01"), size: 1, after: "39")
    _ = his.cover(sona, dated("10-20", "10-20"))

    expect line_of(sona) == reported(11, 10, "21.00", change: "29.00", credited: "60.90")
    expect line_of(gor) == too_small(measured: 1, counted: 1, lessons: "9.00")
  })
}

test "a lesson taught with a colleague is half a lesson toward the fifth" {
  with_server(() => {
    Autumn { sona, room, .. } = set_up_autumn()
    expect room.school.assign(add_teacher("Gor"), room.class, dated("09-01")).status() == 201
    id = room.cover(sona, dated("10-06", "10-20"))
    expect line_of(sona) == too_small(measured: 10, counted: 0, lessons: "15.00")

    _ = room.school.redate("/covers/{id}", dated("10-06", "10-27"))
    expect line_of(sona) == reported(10, 10, "20.00", change: "30.00", credited: "60.00")
  })
}

test "lessons that had no teacher count against a substitute's fifth" {
  with_server(() => {
    Autumn { sona, room, .. } = set_up_autumn()
    (away, hers) =
      (room.cover(none, dated("09-08", "11-03")), room.cover(sona, dated("11-10", "11-10")))
    expect line_of(sona) == too_small(measured: 10, counted: 0, lessons: "10.00")
    for at in 0..10 {
      expect rows_at(report("pupils"), "items.{at}.shares", ["teacher_id", "points"])
        == ["{sona.id} 30.00"]
    }

    expect room.school.redate("/covers/{away}", dated("09-08", "10-27")) == 204
    expect room.school.redate("/covers/{hers}", dated("11-03", "11-10")) == 204
    expect line_of(sona) == reported(10, 10, "20.00", change: "30.00", credited: "300.00")
  })
}

test "closed lessons don't count against the fifth, even if they had no teacher" {
  with_server(() => {
    Autumn { sona, room, .. } = set_up_autumn()
    _ = room.cover(none, dated("09-08", "11-03"))
    _ = room.cover(sona, dated("11-10", "11-10"))
    id = room.school.close(dated("09-08", "10-06"))
    expect line_of(sona) == reported(10, 10, "10.00", change: "30.00", credited: "300.00")

    expect room.school.redate("/closures/{id}", dated("09-08", "09-29")) == 204
    expect line_of(sona) == too_small(measured: 10, counted: 0, lessons: "10.00")
  })
}

test "a pupil who stopped coming weighs by the lessons that they had, and counts if it's a fifth" {
  with_server(() => {
    Autumn { anna, room, .. } = set_up_autumn()
    expect score(adviser(), 2, room.pupils[0], "2025-11-17", "30").status() == 204
    id = room.mark_aram_absent(dated("09-22"))
    expect line_of(anna)
      == reported(10, 10, "92.00", change: "29.35", credited: "270.00", absent: "8.00")

    expect room.school.redate("/absences/{id}", dated("09-15")) == 204
    expect line_of(anna) == too_small(measured: 10, counted: 9, lessons: "91.00", absent: "9.00")
  })
}
