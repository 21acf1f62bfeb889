import ./lessons { Slot }
import ./samples { anna, class_with, cover, days, duty, enrolment, pupil, since }

test "a class with no teacher is shown as untaught, though nobody assessed it" {
  unassessed = pupil([enrolment(class_with([]))], before: none, after: none, id: 7)
  [line] = by_stretch([unassessed], span()) else panic("one stretch")
  expect line.pupil_ids == [7] and line.stretch.value.missed_lessons == 4
}

test "two missed lessons with a taught one between them are two lines, even on one day" {
  var class = class_with([duty(anna, [cover(none, days(7, 7), 1), cover(none, days(7, 7), 3)])])
  for period in 2..=3 {
    class.slots.push(Slot { days: since(1), weekday: 1, period })
  }

  lines = by_stretch(pupils_in(class, 2, 50), span())
  expect lines.map(line => line.pupil_ids) == [[0, 1], [0, 1]]
  expect lines.all(line => line.stretch.value.missed_lessons == 1)
}
