import ./samples { absence, anna, babken, class_with, cover, days, duty, sept, since, sona }

fn taught_by(ids: [Int], attendance: Attendance = :present) -> Outcome {
  :taught(Teachers.of(Set.of(ids)) else panic("1 to 16"), attendance)
}

test "a lesson is due only on its weekday, while its timetable is in force" {
  var class = class_with([duty(anna)])
  class.slots[0].days = days(14, 21)
  for day in [14, 21] { expect class.outcomes_on(sept(day)) == [taught_by([anna])] }
  for day in [7, 15, 28] { expect class.outcomes_on(sept(day)) == [] }

  _ = class.slots.pop()
  expect class.outcomes_on(sept(22)) == [:untaught(:no_timetable)]
}

test "nobody teaches while the class is closed" {
  class = class_with([duty(anna)], closures: [days(7, 10)])
  expect class.outcomes_on(sept(each(7, 10))) == [:untaught(:closed)]
  expect class.outcomes_on(sept(14)) == [taught_by([anna])]
}

test "a substitute takes the place of one teacher, and not of their colleague" {
  class = class_with([duty(anna, [cover(sona, days(7, 7))]), duty(babken)])
  expect class.outcomes_on(sept(7)) == [taught_by([sona, babken])]
  expect class.outcomes_on(sept(10)) == [taught_by([anna, babken])]
}

test "a substitute takes only the lessons that the absent teacher had" {
  class = class_with([duty(anna, [cover(sona, since(1))], weekday: 1), duty(babken, weekday: 4)])
  expect class.outcomes_on(sept(7)) == [taught_by([sona])]
  expect class.outcomes_on(sept(10)) == [taught_by([babken])]
}

test "one of a day's two lessons can be covered" {
  var class = class_with([duty(anna, [cover(sona, days(7, 7), period: 2)])])
  class.slots.push(Slot { days: since(1), weekday: 1, period: 2 })
  expect class.outcomes_on(sept(7)) == [taught_by([anna]), taught_by([sona])]
}

test "a lesson is untaught if nobody is assigned, or nobody stands in" {
  class = class_with([duty(anna, [cover(none, days(14, 14))], during: since(10))])
  expect class.outcomes_on(sept(each(7, 14))) == [:untaught(:no_teacher)]
}

test "a teacher who covers for a colleague in the same room counts once, unless they're away too" {
  absent = duty(anna, [cover(babken, since(1))])
  class = class_with([absent, duty(babken, [cover(none, days(10, 10))])])
  expect class.outcomes_on(sept(7)) == [taught_by([babken])]
  expect class.outcomes_on(sept(10)) == [:untaught(:no_teacher)]
}

test "a pupil is absent from all of a day's lessons, or from one period's" {
  var class = class_with([duty(anna)])
  class.slots.push(Slot { days: since(1), weekday: 1, period: 2 })
  (had, absent) = (taught_by([anna]), taught_by([anna], :absent))
  expect class.outcomes_on(sept(7), [absence(days(7, 7))]) == [absent, absent]
  expect class.outcomes_on(sept(7), [absence(since(1), period: 2)]) == [had, absent]
  expect class.outcomes_on(sept(7), [absence(days(1, 6)), absence(since(8))]) == [had, had]
}

test "a lesson that was closed or had no teacher keeps that reason, whoever was absent" {
  class = class_with([], closures: [days(7, 7)])
  expect class.outcomes_on(sept(7), [absence(since(1))]) == [:untaught(:closed)]
  expect class.outcomes_on(sept(10), [absence(since(1))]) == [:untaught(:no_teacher)]
}
