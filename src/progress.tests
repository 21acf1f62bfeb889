import ./samples {
  absence, anna, babken, class_with, cover, days, duty, enrolment, pupil, since, sona,
}

fn points_of(child: Pupil) -> List<(Int?, Points)> {
  progress = child.progress() else panic("the pupil has both scores")
  progress.shares.map(share => (share.teacher_id, share.points))
}

test "a teacher gets no credit for lessons before the pupil joined" {
  class = class_with([duty(anna, during: days(1, 10)), duty(babken, during: since(11))])
  expect points_of(pupil([enrolment(class)])) == [(anna, 6), (babken, 6)]
  expect points_of(pupil([enrolment(class, since(10))])) == [(anna, 4), (babken, 8)]
  expect points_of(pupil([enrolment(class, since(11))])) == [(babken, 12)]
}

test "a teacher gets no credit for lessons that a substitute took" {
  class = class_with([duty(anna, [cover(sona, days(10, 13))])])
  expect points_of(pupil([enrolment(class)])) == [(anna, 9), (sona, 3)]
}

test "a pupil who transfers brings their lessons from both classes" {
  left = enrolment(class_with([duty(anna)]), days(1, 7))
  joined = enrolment(class_with([duty(babken)], id: 2), since(14))
  expect points_of(pupil([joined, left])) == [(anna, 4), (babken, 8)]
}

test "a lesson on the day of the first assessment counts, and one on the day of the second doesn't" {
  class = class_with([duty(anna, during: days(1, 7)), duty(babken, during: since(21))])
  expect points_of(pupil([enrolment(class)])) == [(anna, 12)]
}

test "a pupil who was on no class list has one share, which is no teacher's" {
  expect points_of(pupil([], before: 52, after: 40)) == [(none, -12)]
}

test "a pupil who lacks either score is unmeasured, but zero is a score" {
  enrolments = [enrolment(class_with([duty(anna)]))]
  expect pupil(enrolments, before: none).progress() is none
  expect pupil(enrolments, after: none).progress() is none
  expect points_of(pupil(enrolments, before: 0, after: 0)) == [(anna, 0)]
}

test "the whole change is divided over the lessons that the pupil wasn't absent from" {
  class = class_with([duty(anna, [cover(sona, days(10, 13))])])
  expect points_of(pupil([enrolment(class, absences: [absence(days(9, 11))])])) == [(anna, 12)]
  expect points_of(pupil([enrolment(class, absences: [absence(since(14))])]))
    == [(anna, 6), (sona, 6)]
  expect points_of(pupil([enrolment(class, absences: [absence(since(1))])])) == [(none, 12)]
}
