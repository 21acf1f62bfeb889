// Who may see, enter, change and delete a score. Locks and privacy have files of their own.
import tasks
import ../clients {
  add_school, add_teacher, adviser, body, dated, delete_score, list_scores, score,
}
import ../fixtures { Autumn, set_up_autumn, with_assessments }
import ../main { with_server }
import ../replies { arams_shares, arams_stretches }

with main

// ## Whoever had the class

test "a score belongs to whoever had the pupil's class on its day" {
  with_assessments(() => {
    (school, anna, babken) = (add_school("Goris"), add_teacher("Anna"), add_teacher("Babken"))
    (class, aram) = (school.add_class(), school.add_pupil("Aram"))
    _ = school.enrol(aram, class, dated("09-09"))
    _ = school.schedule(class, weekday: 4)
    one_lesson = "'period':1,{dated("09-11", "09-11")}"
    _ = school.cover(school.assign(anna, class).int_at("id"), babken, one_lesson)

    expect score(school.clerk, 1, aram, "2025-09-10", "1").status() == 403
    expect score(anna.client, 1, aram, "2025-09-08", "1").status() == 403
    expect score(babken.client, 1, aram, "2025-09-10", "1").status() == 403
    expect score(anna.client, 1, aram, "2025-09-10", "40").status() == 204

    // Babken had the class on the 11th, but that doesn't give him the score from the 10th.
    refusal = score(babken.client, 1, aram, "2025-09-11", "1")
    expect refusal.status() == 403
    expect refusal.body
      == `{"error":"only the adviser or that day's teacher can change this score"}`
    expect delete_score(babken.client, 1, aram).status() == 404
    expect list_scores(babken.client, 1).int_at("items.size") == 0
    expect list_scores(school.clerk, 1).status() == 403

    expect score(anna.client, 1, aram, "2025-09-11", "41").status() == 204
    expect score(babken.client, 1, aram, "2025-09-10", "1").status() == 403
    expect score(babken.client, 1, aram, "2025-09-11", "42").status() == 204
    expect list_scores(adviser(), 1).json_at("items.0")
      == body("'pupil_id':{aram},'taken_on':'2025-09-11','points':42.00,'entered_by':{babken.id}")
  })
}

test "a teacher can't see or change the scores of another class" {
  with_assessments(() => {
    (school, anna, babken) = (add_school("Goris"), add_teacher("Anna"), add_teacher("Babken"))
    (hers, his, aram) = (school.add_class("2A"), school.add_class("2B"), school.add_pupil("Aram"))
    _ = school.assign(anna, hers)
    _ = school.assign(babken, his)
    _ = school.enrol(aram, hers)
    expect score(anna.client, 1, aram, "2025-09-10", "40").status() == 204

    expect score(babken.client, 1, aram, "2025-09-10", "1").status() == 403
    expect list_scores(babken.client, 1).int_at("items.size") == 0
    expect list_scores(anna.client, 1).text_at("items.0.points") == "40.00"
  })
}

test "when two teachers score a pupil at once, on days of their own, neither overwrites the other" {
  with_assessments(() => {
    (school, both) = (add_school("Goris"), [add_teacher("Anna"), add_teacher("Babken")])
    (class, aram, days) = (school.add_class(), school.add_pupil("Aram"), ["09-08", "09-09"])
    _ = school.enrol(aram, class)
    for i, teacher in both { _ = school.assign(teacher, class, dated(days[i], days[i])) }

    statuses = simulate(only: [], () => {
      tasks.map_index(2, i => score(both[i].client, 1, aram, "2025-{days[i]}", "40").status())
    })

    expect statuses.sorted() == [204, 403]
    winner = both[if statuses[0] == 204 { 0 } else { 1 }]
    expect list_scores(adviser(), 1).int_at("items.0.entered_by") == winner.id
  })
}

// ## Absent teachers and their substitutes

test "a teacher on leave sees the substitute's scores, but can't change or delete them" {
  with_server(() => {
    Autumn { anna, sona, room } = set_up_autumn()
    _ = room.cover(sona, dated("10-01"))
    aram = room.pupils[0]

    refusal = score(anna.client, 2, aram, "2025-11-17", "10")
    expect refusal.status() == 403
    expect refusal.body == score(add_teacher("Stranger").client, 2, aram, "2025-11-17", "10").body
    expect delete_score(anna.client, 2, aram).status() == 404
    expect list_scores(anna.client, 2).text_at("items.0.points") == "60.00"

    expect score(anna.client, 1, aram, "2025-09-08", "31").status() == 204
    expect score(sona.client, 2, aram, "2025-11-17", "61").status() == 204
    expect score(adviser(), 2, aram, "2025-11-17", "62").status() == 204
  })
}

test "a score can't be moved to or from a day when its teacher was away, with nobody standing in" {
  with_server(() => {
    Autumn { anna, room, .. } = set_up_autumn()
    _ = room.cover(none, dated("11-17", "11-17"))
    aram = room.pupils[0]
    for day in ["2025-11-17", "2025-11-18"] {
      expect score(anna.client, 2, aram, day, "10").status() == 403
    }

    expect delete_score(adviser(), 2, aram).status() == 204
    expect score(anna.client, 2, aram, "2025-11-17", "10").status() == 403
    expect score(anna.client, 2, aram, "2025-11-18", "10").status() == 204
    expect score(anna.client, 2, aram, "2025-11-17", "10").status() == 403
    expect list_scores(adviser(), 2).text_at("items.0.taken_on") == "2025-11-18"
  })
}

test "cover for one period takes the scores only from an assignment for that period" {
  (period, status) = each(("null", 204), ("2", 403))
  with_server(() => {
    Autumn { anna, sona, room } = set_up_autumn("'period':{period},{dated("09-01")}")
    _ = room.cover(sona, "'period':2,{dated("10-01")}")
    expect score(anna.client, 2, room.pupils[0], "2025-11-17", "10").status() == status
  })
}

// What else Anna does while her assignment for period 2 is wholly covered.
table Besides     | is_here: Bool | gives_scores: Bool {
  assigned        | true          | true
  assigned_away   | true          | false
  standing_in     | true          | true
  stood_in_before | true          | false
  other_class     | false         | false
  other_cover     | false         | false
}

// A random district seldom gives one teacher two ways into a class.
test "an absent teacher keeps a class's scores only by other work in it on that day" {
  besides = each(Besides.all)
  period = each("null", "2")
  with_server(() => {
    Autumn { anna, sona, room } = set_up_autumn("'period':2,{dated("09-01")}")
    _ = room.cover(sona, "'period':{period},{dated("10-01")}")

    (school, aram) = (room.school, room.pupils[0])
    class = if besides.is_here { room.class } else { school.add_class() }
    teacher = match besides {
      :assigned | :assigned_away | :other_class => anna
      :standing_in | :stood_in_before | :other_cover => add_teacher("Gor")
    }

    second = school.assign(teacher, class, "'period':3,{dated("09-01")}").int_at("id")
    if teacher.id != anna.id {
      days = if besides is :stood_in_before { dated("10-01", "11-16") } else { dated("11-17") }
      expect school.cover(second, anna, days).status() == 201
    } else if besides is :assigned_away {
      expect school.cover(second, none, dated("11-17", "11-17")).status() == 201
    }

    statuses = [
      score(anna.client, 2, aram, "2025-11-17", "10").status(),
      delete_score(anna.client, 2, aram).status(),
      score(anna.client, 2, aram, "2025-11-17", "10").status(),
    ]
    expect statuses == if besides.gives_scores { [204, 204, 204] } else { [403, 404, 403] }
  })
}

test "a substitute who is recorded as away too gets no credit, but keeps the right to the scores" {
  with_server(() => {
    (Autumn { anna, room, .. }, gor) = (set_up_autumn(), add_teacher("Gor"))
    his = room.school.assign(gor, room.class).int_at("id")
    _ = room.cover(gor, dated("11-10", "11-17"))
    expect room.school.cover(his, none, dated("11-10", "11-17")).status() == 201

    expect arams_stretches() == ["no_teacher 2025-11-10 2025-11-10 1"]
    expect arams_shares() == ["{anna.id} 4.50 15.00", "{gor.id} 4.50 15.00"]
    expect score(gor.client, 2, room.pupils[0], "2025-11-17", "60").status() == 204
    expect score(anna.client, 2, room.pupils[0], "2025-11-17", "60").status() == 403
  })
}
