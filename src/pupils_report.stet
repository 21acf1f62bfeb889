// The pupils' report: each one's change, how it's divided, and their stretches.
part of report

pub type PupilStatus = measured | unmeasured

pub data ShareLine { teacher_id: Int?, lessons: Lessons, points: Points }
pub ShareLine is Json { writes_null = true }

pub data PupilLine {
  status: PupilStatus,
  before: Score?,
  after: Score?,
  change: Points?,
  shares: List<ShareLine>,
  untaught: List<Stretch>,
}

pub PupilLine is Json { writes_null = true }

spec fn PupilLine.credit_to(self, teacher_id: Int) -> Int {
  @shares.sum(share => if share.teacher_id == teacher_id { share.points.units } else { 0 })
}

pub fn of_pupil(pupil: Pupil, span: Span) -> PupilLine {
  claim if pupil.before is some(before) and pupil.after is some(after) {
    result.status == :measured
      and result.change is some(change)
      and change.units == after.points.units - before.points.units
      and result.shares.sum(share => share.points.units) == change.units
  } else {
    result.status == :unmeasured and result.change is none and result.shares.is_empty()
  }

  // Each teacher who gave the pupil a lesson between their scores has one share, and no other has.
  claim result.shares.all_distinct(share => share.teacher_id)
  claim if pupil.before is some(before) and pupil.after is some(after) {
    every id: Int {
      result.shares.any(share => share.teacher_id == id)
        == pupil.was_taught_by(id, before.taken_on, after.taken_on, :present)
    }
  }

  // It follows their part of those lessons. A share is nobody's only if there were no lessons.
  claim if pupil.before is some(before)
      and pupil.after is some(after)
      and result.change is some(change) {
    had = pupil.lessons_given(before.taken_on, after.taken_on, :present)
    every share in result.shares {
      if share.teacher_id is some(id) {
        parts = pupil.parts_with(id, before.taken_on, after.taken_on, :present)
        shows(share.lessons, parts) and shares.is_in_proportion(share.points, change, parts, had)
      } else {
        had == 0 and share.lessons == 0
      }
    }
  }

  // The `absent` stretches count each lesson that was taught without the pupil, and the others each
  // one that was on their timetable and that nobody taught.
  spec start = span.start_for(pupil)
  spec end = span.end_for(pupil)
  claim untaught.absent_lessons(result.untaught) == pupil.lessons_given(start, end, :absent)
  claim untaught.untaught_lessons(result.untaught) == pupil.untaught_lessons(start, end)

  // A pupil is never shown without a class or a timetable on a day when they had one.
  claim every stretch in result.untaught {
    every day: Date {
      if stretch.reason != :absent and stretch.first_day <= day <= stretch.last_day {
        progress.is_borne_out(pupil.enrolments, day, stretch.class_id, :untaught(stretch.reason))
      }
    }
  }

  claim result.before == pupil.before and result.after == pupil.after

  // The other two reports are claimed in these same terms.
  claim result.untaught == stretches_of(pupil, span)
  claim every id: Int { result.credit_to(id) == credit(pupil, id) }

  var line = PupilLine {
    status: :unmeasured,
    before: pupil.before,
    after: pupil.after,
    change: none,
    shares: [],
    untaught: stretches_of(pupil, span),
  }

  if pupil.progress() is some(found) {
    line.status = :measured
    line.change = found.change
    line.shares = found.shares.map(share => {
      ShareLine {
        teacher_id: share.teacher_id,
        lessons: as_lessons(share.parts),
        points: share.points,
      }
    })
  }

  line
}
