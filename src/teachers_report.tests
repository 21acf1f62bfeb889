import ./lessons { Slot }
import ./samples {
  absence, anna, babken, class_with, cover, days, duty, enrolment, pupil, since, sona,
}

test "a pupil weighs in a teacher's result by the lessons that they had together" {
  class = class_with([duty(anna)])
  latecomer = pupil([enrolment(class, since(17))], before: 40, after: 90)
  [line] = by_teacher(pupils_in(class, 9, 50) + [latecomer], span()) else panic("one teacher")

  // (36 lessons at +10, and 1 at +50) / 37
  expect line.lessons == 37 and line.result == Result { weighted_change: 11.08, credited: 140 }
}

test "a substitute is credited for their part, and the teacher for the rest" {
  class = class_with([duty(anna, [cover(sona, days(10, 10))])])
  expect by_teacher(pupils_in(class, 10, 52), span()).map(line => (line.teacher_id, line.result))
    == [
      (anna, Result { weighted_change: 12, credited: 90 }),
      (sona, Result { weighted_change: 12, credited: 30 }),
    ]
}

test "unmeasured pupils are counted apart, and don't make a group large enough" {
  class = class_with([duty(anna)])
  expect by_teacher(pupils_in(class, 9, 50) + pupils_in(class, 5, none), span()) == [
    TeacherLine {
      teacher_id: anna,
      status: :too_small,
      measured_pupils: 9,
      counted_pupils: 9,
      unmeasured_pupils: 5,
      lessons: 36,
      absent_lessons: 0,
      result: none,
    },
  ]
}

test "a pupil doesn't count for a teacher whose lessons only round to a fifth" {
  var duties: List<Duty> = [duty(anna)]
  for (day, team_size) in [(7, 2), (10, 8), (14, 11), (17, 12)] {
    for n in 1..team_size { duties.push(duty(100 * day + n, during: days(day, day))) }
  }

  // Of four lessons, Anna gave 1/2 + 1/8 + 1/11 + 1/12, which is 0.7992.
  line = by_teacher(pupils_in(class_with(duties), 1, 50), span())[0]
  expect (line.teacher_id, line.lessons, line.counted_pupils) == (anna, 0.80, 0)
}

test "a lesson that had no teacher counts against the fifth, and a closed one doesn't" {
  var class = class_with([duty(anna, [cover(sona, days(7, 7), 1), cover(none, days(14, 14))])])
  class.slots.push(Slot { days: since(1), weekday: 4, period: 2 })

  // Sona gave one of the five lessons that were taught, and a sixth was missed.
  expect by_teacher(pupils_in(class, 10, 50), span()).map(line => line.counted_pupils) == [10, 0]

  class.closures.push(days(14, 14))
  expect by_teacher(pupils_in(class, 10, 50), span()).map(line => line.counted_pupils) == [10, 10]
}

test "a teacher whose pupils are all unmeasured is still listed" {
  [line] =
    by_teacher(pupils_in(class_with([duty(babken)]), 12, none), span()) else panic("one teacher")
  expect (line.status, line.measured_pupils, line.unmeasured_pupils) == (:too_small, 0, 12)
}

test "a change that nobody taught is in no teacher's result" {
  expect by_teacher(pupils_in(class_with([]), 12, 50), span()) == []
}

test "an unmeasured pupil who was always away leaves their teacher a line, but is in none of its numbers" {
  away = pupil([enrolment(class_with([duty(anna)]), absences: [absence(since(1))])], after: none)
  [line] = by_teacher([away], span()) else panic("one teacher")
  expect (line.measured_pupils, line.unmeasured_pupils, line.lessons, line.absent_lessons)
    == (0, 0, 0, 0)
}

test "missing a colleague's lessons doesn't make a pupil count for a substitute" {
  var class = class_with([duty(anna, [cover(sona, days(7, 7), 1)])])
  class.slots.push(Slot { days: since(1), weekday: 4, period: 2 })

  // Sona gave one of six lessons, and the pupils came to no other.
  pupils =
    List.filled_by(10, id => pupil([enrolment(class, absences: [absence(since(8))])], id: id))
  expect by_teacher(pupils, span())
      .map(line => (line.counted_pupils, line.lessons, line.absent_lessons))
    == [(0, 0, 50), (0, 10, 0)]
}
