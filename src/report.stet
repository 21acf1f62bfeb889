// The three reports, worked out from pupils' records. Each has a part of its own, and this file has
// what two of them share.
part pupils_report, teachers_report, untaught_report, fairness

import format { Flat }
import json { Json }
import time { Date }
import ./calendar { Day, is_during }
import ./lessons { Attendance, Duty, Reason }
import ./progress {
  Enrolment, Progress, Pupil, PupilLessons, Score, lessons_on, lessons_with, no_teacher_on,
  parts_on, untaught_on,
}
import ./results { Contribution, Result }
import ./shares { Points, Share, Teachers, parts_per_lesson, parts_taught }
import ./untaught { Stretch }

// The last day of the first assessment and the first day of the second. These stand in for a
// pupil's own days, where they have no score.
pub data Span { start: Day, end: Day }

fn Span.start_for(self, pupil: Pupil) -> Day {
  claim result == if pupil.before is some(score) { score.taken_on } else { @start }

  pupil.before?.taken_on else @start
}

fn Span.end_for(self, pupil: Pupil) -> Day {
  claim result == if pupil.after is some(score) { score.taken_on } else { @end }

  pupil.after?.taken_on else @end
}

fn stretches_of(pupil: Pupil, span: Span) -> List<Stretch> {
  untaught.stretches(pupil.history(span.start_for(pupil), span.end_for(pupil)))
}

// A shared lesson counts as a fraction, which is only rounded to be shown.
type Lessons = Decimal(2)

// `lessons` is this many parts, to the nearest hundredth of a lesson, and in a tie to the even one.
spec fn shows(lessons: Lessons, parts: Int) -> Bool {
  miss = 2 * (lessons.units * parts_per_lesson - 100 * parts)
  -parts_per_lesson <= miss <= parts_per_lesson
    and (-parts_per_lesson < miss < parts_per_lesson or lessons.units % 2 == 0)
}

fn as_lessons(parts: Int) -> Lessons {
  claim shows(result, parts)

  Lessons.from_ratio(parts, parts_per_lesson, :half_even) else panic("that's fewer than the parts")
}

// How many hundredths of the pupil's change go to this teacher. The pupils' and the teachers'
// reports both agree with it.
spec fn credit(pupil: Pupil, teacher_id: Int) -> Int {
  opaque
  found = pupil.progress() else return 0
  found.shares.sum(share => if share.teacher_id == teacher_id { share.points.units } else { 0 })
}
