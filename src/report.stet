// The adviser's reports, worked out from pupils' records.
import format { Flat }
import json { Json }
import ./calendar { Day }
import ./lessons { Reason }
import ./progress { Event, Pupil, Score }
import ./results { Contribution, Result }
import ./shares { Points, parts_per_lesson }
import ./untaught { Stretch }

// The last day of the first assessment and the first day of the second. These stand in for a
// pupil's own days, where they have no score.
pub data Span { start: Day, end: Day }

fn Span.start_for(self, pupil: Pupil) -> Day {
  claim result == if pupil.before is some(score) { score.taken_on } else { @start }

  pupil.before?.taken_on else @start
}

fn Span.end_for(self, pupil: Pupil) -> Day {
  claim result == if pupil.after is some(score) { score.taken_on } else { @end }

  pupil.after?.taken_on else @end
}

fn history_of(pupil: Pupil, span: Span) -> List<Event> {
  pupil.history(span.start_for(pupil), span.end_for(pupil))
}

// A shared lesson counts as a fraction, which is only rounded to be shown.
type Lessons = Decimal(2)

// `lessons` is this many parts, to the nearest hundredth of a lesson.
spec fn shows(lessons: Lessons, parts: Int) -> Bool {
  -parts_per_lesson <= 2 * (lessons.units * parts_per_lesson - 100 * parts) <= parts_per_lesson
}

fn as_lessons(parts: Int) -> Lessons {
  claim shows(result, parts)

  Lessons.from_ratio(parts, parts_per_lesson, :half_even) else panic("that's fewer than the parts")
}

// ## Pupils

pub type PupilStatus = measured | unmeasured

pub data ShareLine { teacher_id: Int?, lessons: Lessons, points: Points }
pub ShareLine is Json { writes_null = true }

pub data PupilLine {
  status: PupilStatus,
  before: Score?,
  after: Score?,
  change: Points?,
  shares: List<ShareLine>,
  untaught: List<Stretch>,
}

pub PupilLine is Json { writes_null = true }

pub fn of_pupil(pupil: Pupil, span: Span) -> PupilLine {
  claim if pupil.before is some(before) and pupil.after is some(after) {
    result.status == :measured
      and result.change is some(change)
      and change.units == after.points.units - before.points.units
      and result.shares.sum(share => share.points.units) == change.units
  } else {
    result.status == :unmeasured and result.change is none and result.shares.is_empty()
  }

  // Each teacher who gave the pupil a lesson between their scores has one share, and no other has.
  claim result.shares.all_distinct(share => share.teacher_id)
  claim if pupil.before is some(before) and pupil.after is some(after) {
    every id: Int {
      result.shares.any(share => share.teacher_id == id)
        == pupil.was_taught_by(id, before.taken_on, after.taken_on)
    }
  }

  // It follows their part of those lessons. A share is nobody's only if there were no lessons.
  claim if pupil.before is some(before)
      and pupil.after is some(after)
      and result.change is some(change) {
    had = pupil.lessons_had(before.taken_on, after.taken_on)
    every share in result.shares {
      if share.teacher_id is some(id) {
        parts = pupil.parts_with(id, before.taken_on, after.taken_on)
        shows(share.lessons, parts) and shares.is_in_proportion(share.points, change, parts, had)
      } else {
        had == 0 and share.lessons == 0
      }
    }
  }

  var line = PupilLine {
    status: :unmeasured,
    before: pupil.before,
    after: pupil.after,
    change: none,
    shares: [],
    untaught: untaught.stretches(history_of(pupil, span)),
  }

  if pupil.progress() is some(found) {
    line.status = :measured
    line.change = found.change
    line.shares = found.shares.map(share => {
      ShareLine {
        teacher_id: share.teacher_id,
        lessons: as_lessons(share.parts),
        points: share.points,
      }
    })
  }

  line
}

// ## Untaught stretches

pub data StretchLine is Json { stretch: Flat<Stretch>, pupil_ids: List<Int> }

// Pupils who had the very same stretch share a line. The earliest comes first.
pub fn by_stretch(pupils: [Pupil], span: Span) -> List<StretchLine> {
  var affected = Map<Stretch, List<Int>>()
  for pupil in pupils {
    for stretch in untaught.stretches(history_of(pupil, span)) {
      affected.get_or_insert(stretch, []).push(pupil.id)
    }
  }

  lines = affected.map((stretch, pupil_ids) => StretchLine { stretch: Flat(stretch), pupil_ids })
  lines.sorted_by(line => line.stretch.value.first_day)
}

// ## Teachers

pub type GroupStatus = reported | too_small

// `lessons` adds up the lessons that each measured pupil had with this teacher.
pub data TeacherLine {
  teacher_id: Int,
  status: GroupStatus,
  measured_pupils: Int,
  unmeasured_pupils: Int,
  lessons: Lessons,
  result: Result?,
}

pub TeacherLine is Json { writes_null = true }

type Group { measured: List<Contribution> = [], unmeasured: Int = 0 }

// Has a line for each teacher who gave any of these pupils a lesson, in order of id.
pub fn by_teacher(pupils: [Pupil], span: Span) -> List<TeacherLine> {
  claim every line in result { (line.result is none) == (line.measured_pupils < 10) }

  var groups = Map<Int, Group>()
  for pupil in pupils {
    if pupil.progress() is some(found) {
      for share in found.shares {
        id = share.teacher_id else continue
        contribution = Contribution {
          change: found.change,
          parts: share.parts,
          points: share.points,
        }

        groups.get_or_insert(id, Group {}).measured.push(contribution)
      }
    } else {
      for id in teachers_of(pupil, span) { groups.get_or_insert(id, Group {}).unmeasured += 1 }
    }
  }

  groups.keys().sorted().map(id => teacher_line(id, groups[id]))
}

fn teachers_of(pupil: Pupil, span: Span) -> Set<Int> {
  var ids = Set<Int>()
  for teachers in pupil.lessons_between(span.start_for(pupil), span.end_for(pupil)) {
    ids.add_all(teachers)
  }

  ids
}

fn teacher_line(teacher_id: Int, group: Group) -> TeacherLine {
  outcome = results.of_group(group.measured)
  TeacherLine {
    teacher_id,
    status: if outcome is none { :too_small } else { :reported },
    measured_pupils: group.measured.size,
    unmeasured_pupils: group.unmeasured,
    lessons: as_lessons(group.measured.sum(pupil => pupil.parts)),
    result: outcome,
  }
}
