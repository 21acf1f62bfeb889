import ./progress { Enrolment }
import ./samples { absence, anna, class_with, cover, days, duty, enrolment, pupil, sept, since }

// From the 7th to the 27th.
fn stretches_of(enrolments: [Enrolment]) -> List<Stretch> {
  stretches(pupil(enrolments).history(sept(7), sept(28)))
}

fn stretch(first: Int, last: Int, class_id: Int?, reason: Reason, missed_lessons: Size) -> Stretch {
  Stretch { first_day: sept(first), last_day: sept(last), class_id, reason, missed_lessons }
}

test "a pupil who had every lesson has no stretches" {
  expect stretches_of([enrolment(class_with([duty(anna)]))]) == []
}

test "a stretch runs over the days between missed lessons, and ends at one that was taught" {
  class = class_with([duty(anna, [cover(none, days(8, 15)), cover(none, days(21, 21))])])
  expect stretches_of([enrolment(class)])
    == [stretch(10, 14, 1, :no_teacher, 2), stretch(21, 21, 1, :no_teacher, 1)]
}

test "a closure is told apart from a missing teacher" {
  class = class_with([], closures: [days(14, 18)])
  expect stretches_of([enrolment(class)]) == [
    stretch(7, 10, 1, :no_teacher, 2),
    stretch(14, 17, 1, :closed, 2),
    stretch(21, 24, 1, :no_teacher, 2),
  ]
}

test "a transfer shows the days on no list, and the wait for a timetable" {
  var new_class = class_with([duty(anna)], id: 2)
  for edit slot in new_class.slots { slot.days = since(21) }
  expect stretches_of([
    enrolment(class_with([duty(anna)]), days(1, 10)),
    enrolment(new_class, since(16)),
  ]) == [stretch(11, 15, none, :no_class, 0), stretch(16, 20, 2, :no_timetable, 0)]
}

test "a stretch doesn't run from one class into another" {
  enrolments = [enrolment(class_with([]), days(1, 13)), enrolment(class_with([], id: 2), since(14))]
  expect stretches_of(enrolments)
    == [stretch(7, 10, 1, :no_teacher, 2), stretch(14, 24, 2, :no_teacher, 4)]
}

test "days on a class list aren't reported as days on none, even if they had no lesson" {
  expect stretches_of([enrolment(class_with([duty(anna)]), days(18, 20))])
    == [stretch(7, 17, none, :no_class, 0), stretch(21, 27, none, :no_class, 0)]
}

test "an absent stretch runs over two absences, and ends at a lesson that the pupil had" {
  absences = [absence(days(5, 7)), absence(days(10, 12)), absence(since(15))]
  expect stretches_of([enrolment(class_with([duty(anna)]), absences: absences)])
    == [stretch(7, 10, 1, :absent, 2), stretch(17, 24, 1, :absent, 3)]
}

test "a lesson that was taught without the pupil still parts two that had no teacher" {
  class = class_with([duty(anna, during: days(10, 10))])
  expect stretches_of([enrolment(class, absences: [absence(since(1))])]) == [
    stretch(7, 7, 1, :no_teacher, 1),
    stretch(10, 10, 1, :absent, 1),
    stretch(14, 24, 1, :no_teacher, 4),
  ]
}
