// The reports, worked out from pupils' records.
part fairness

import format { Flat }
import json { Json }
import time { Date }
import ./calendar { Day, is_during }
import ./lessons { Attendance, Duty, Reason }
import ./progress {
  Enrolment, Pupil, Score, lessons_on, lessons_with, untaught_on, parts_on, no_teacher_on,
}
import ./results { Contribution, Result }
import ./shares { Points, Teachers, parts_per_lesson, parts_taught }
import ./untaught { Stretch }

// The last day of the first assessment and the first day of the second. These stand in for a
// pupil's own days, where they have no score.
pub data Span { start: Day, end: Day }

fn Span.start_for(self, pupil: Pupil) -> Day {
  claim result == if pupil.before is some(score) { score.taken_on } else { @start }

  pupil.before?.taken_on else @start
}

fn Span.end_for(self, pupil: Pupil) -> Day {
  claim result == if pupil.after is some(score) { score.taken_on } else { @end }

  pupil.after?.taken_on else @end
}

fn stretches_of(pupil: Pupil, span: Span) -> List<Stretch> {
  untaught.stretches(pupil.history(span.start_for(pupil), span.end_for(pupil)))
}

// A shared lesson counts as a fraction, which is only rounded to be shown.
type Lessons = Decimal(2)

// `lessons` is this many parts, to the nearest hundredth of a lesson, and in a tie to the even one.
spec fn shows(lessons: Lessons, parts: Int) -> Bool {
  miss = 2 * (lessons.units * parts_per_lesson - 100 * parts)
  -parts_per_lesson <= miss <= parts_per_lesson
    and (-parts_per_lesson < miss < parts_per_lesson or lessons.units % 2 == 0)
}

fn as_lessons(parts: Int) -> Lessons {
  claim shows(result, parts)

  Lessons.from_ratio(parts, parts_per_lesson, :half_even) else panic("that's fewer than the parts")
}

// ## Pupils

pub type PupilStatus = measured | unmeasured

pub data ShareLine { teacher_id: Int?, lessons: Lessons, points: Points }
pub ShareLine is Json { writes_null = true }

pub data PupilLine {
  status: PupilStatus,
  before: Score?,
  after: Score?,
  change: Points?,
  shares: List<ShareLine>,
  untaught: List<Stretch>,
}

pub PupilLine is Json { writes_null = true }

// How many hundredths of the pupil's change go to this teacher. Both reports agree with it.
spec fn credit(pupil: Pupil, teacher_id: Int) -> Int {
  opaque
  found = pupil.progress() else return 0
  found.shares.sum(share => if share.teacher_id == teacher_id { share.points.units } else { 0 })
}

spec fn PupilLine.credit_to(self, teacher_id: Int) -> Int {
  @shares.sum(share => if share.teacher_id == teacher_id { share.points.units } else { 0 })
}

pub fn of_pupil(pupil: Pupil, span: Span) -> PupilLine {
  claim if pupil.before is some(before) and pupil.after is some(after) {
    result.status == :measured
      and result.change is some(change)
      and change.units == after.points.units - before.points.units
      and result.shares.sum(share => share.points.units) == change.units
  } else {
    result.status == :unmeasured and result.change is none and result.shares.is_empty()
  }

  // Each teacher who gave the pupil a lesson between their scores has one share, and no other has.
  claim result.shares.all_distinct(share => share.teacher_id)
  claim if pupil.before is some(before) and pupil.after is some(after) {
    every id: Int {
      result.shares.any(share => share.teacher_id == id)
        == pupil.was_taught_by(id, before.taken_on, after.taken_on, :present)
    }
  }

  // It follows their part of those lessons. A share is nobody's only if there were no lessons.
  claim if pupil.before is some(before)
      and pupil.after is some(after)
      and result.change is some(change) {
    had = pupil.lessons_given(before.taken_on, after.taken_on, :present)
    every share in result.shares {
      if share.teacher_id is some(id) {
        parts = pupil.parts_with(id, before.taken_on, after.taken_on, :present)
        shows(share.lessons, parts) and shares.is_in_proportion(share.points, change, parts, had)
      } else {
        had == 0 and share.lessons == 0
      }
    }
  }

  // The `absent` stretches count each lesson that was taught without the pupil, and the others each
  // one that was on their timetable and that nobody taught.
  spec start = span.start_for(pupil)
  spec end = span.end_for(pupil)
  claim untaught.absent_lessons(result.untaught) == pupil.lessons_given(start, end, :absent)
  claim untaught.untaught_lessons(result.untaught) == pupil.untaught_lessons(start, end)

  // A pupil is never shown without a class or a timetable on a day when they had one.
  claim every stretch in result.untaught {
    every day: Date {
      if stretch.reason != :absent and stretch.first_day <= day <= stretch.last_day {
        progress.is_borne_out(pupil.enrolments, day, stretch.class_id, :untaught(stretch.reason))
      }
    }
  }

  claim result.before == pupil.before and result.after == pupil.after

  // The other two reports are claimed in these same terms.
  claim result.untaught == stretches_of(pupil, span)
  claim every id: Int { result.credit_to(id) == credit(pupil, id) }

  var line = PupilLine {
    status: :unmeasured,
    before: pupil.before,
    after: pupil.after,
    change: none,
    shares: [],
    untaught: stretches_of(pupil, span),
  }

  if pupil.progress() is some(found) {
    line.status = :measured
    line.change = found.change
    line.shares = found.shares.map(share => {
      ShareLine {
        teacher_id: share.teacher_id,
        lessons: as_lessons(share.parts),
        points: share.points,
      }
    })
  }

  line
}

// ## Untaught stretches

// A pupil can have the very same stretch twice, by missing a day's first and third lessons.
// `repeat` tells those apart, and is 0 for the first.
pub data StretchLine { stretch: Flat<Stretch>, repeat: Int = 0, pupil_ids: List<Int> }
pub StretchLine is Json { skip repeat }

spec fn had_stretch(pupil: Pupil, span: Span, stretch: Stretch, repeat: Int) -> Bool {
  opaque
  0 <= repeat < stretches_of(pupil, span).count_of(stretch)
}

spec fn ids_with(pupils: [Pupil], span: Span, stretch: Stretch, repeat: Int) -> [Int] {
  pupils.filter(pupil => had_stretch(pupil, span, stretch, repeat)).map(pupil => pupil.id)
}

// Everyday colds would bury the staffing gaps, so `absent` stretches have to be asked for.
fn is_shown(stretch: Stretch, asked: Reason?) -> Bool {
  claim result == (stretch.reason == asked or (asked is none and stretch.reason != :absent))

  if asked is some(reason) { stretch.reason == reason } else { stretch.reason != :absent }
}

// Pupils who had the very same stretch share a line. The earliest comes first.
pub fn by_stretch(pupils: [Pupil], span: Span, asked: Reason? = none) -> List<StretchLine> {
  // There's one line for each stretch that's shown and that any pupil had, and no other.
  claim result.all_distinct(line => (line.stretch.value, line.repeat))
  claim every stretch: Stretch {
    every repeat: Int {
      result.any(line => line.stretch.value == stretch and line.repeat == repeat)
        == (is_shown(stretch, asked) and ids_with(pupils, span, stretch, repeat).size > 0)
    }
  }

  // It lists just the pupils who had it.
  claim every line in result {
    line.pupil_ids == ids_with(pupils, span, line.stretch.value, line.repeat)
  }

  lines = group_by_stretch(pupils, span, asked).map(((stretch, repeat), pupil_ids) => StretchLine {
    stretch: Flat(stretch),
    repeat,
    pupil_ids,
  })

  lines.sorted_by(line => line.stretch.value.first_day)
}

// The lines of `by_stretch` that are in one of these classes, in the same order.
pub fn by_stretch_in(
  class_ids: Set<Int>,
  pupils: [Pupil],
  span: Span,
  asked: Reason?,
) -> List<StretchLine> {
  claim result == by_stretch(pupils, span, asked).filter(line => {
    any id in class_ids { line.stretch.value.class_id == id }
  })

  // No line is of another class, or of none.
  claim every line in result {
    line.stretch.value.class_id is some(id) and class_ids.has(id)
  }

  var lines = by_stretch(pupils, span, asked)
  lines.retain(line => line.stretch.value.class_id is some(id) and class_ids.has(id))
  lines
}

// The pupils' ids for each stretch and repeat.
type Affected = Map<(Stretch, Int), List<Int>>

spec fn ids_in(affected: Affected, key: (Stretch, Int)) -> [Int] {
  if affected.get(key) is some(ids) { ids } else { [] }
}

fn group_by_stretch(pupils: [Pupil], span: Span, asked: Reason?) -> Affected {
  claim every key: (Stretch, Int) {
    ids_in(result, key)
      == if is_shown(key.0, asked) { ids_with(pupils, span, key.0, key.1) } else { [] }
  }

  claim every _, ids in result { ids.size > 0 }

  var affected = Affected()
  for at, pupil in pupils {
    invariant every key: (Stretch, Int) {
      ids_in(affected, key)
        == if is_shown(key.0, asked) { ids_with(pupils[..at], span, key.0, key.1) } else { [] }
    }

    invariant every _, ids in affected { ids.size > 0 }

    shown = stretches_of(pupil, span).filter(stretch => is_shown(stretch, asked))
    add_to_each(edit affected, number_repeats(shown), pupil.id)
  }

  affected
}

fn add_to_each(edit affected: Affected, keys: Set<(Stretch, Int)>, id: Int) {
  proved require every _, ids in affected { ids.size > 0 }
  claim every _, ids in affected { ids.size > 0 }
  claim every key: (Stretch, Int) {
    ids_in(affected, key)
      == if keys.has(key) { ids_in(old affected, key) + [id] } else { ids_in(old affected, key) }
  }

  for key in keys {
    invariant every other: (Stretch, Int) {
      ids_in(affected, other)
        == if keys.has(other) and not _rest.has(other) {
          ids_in(old affected, other) + [id]
        } else {
          ids_in(old affected, other)
        }
    }

    affected.get_or_insert(key, []).push(id)
  }
}

// Pairs each stretch with how often it has come before.
fn number_repeats(stretches: [Stretch]) -> Set<(Stretch, Int)> {
  claim every key: (Stretch, Int) { result.has(key) == (0 <= key.1 < stretches.count_of(key.0)) }

  var keys = Set<(Stretch, Int)>()
  for at, stretch in stretches {
    invariant every key: (Stretch, Int) {
      keys.has(key) == (0 <= key.1 < stretches[..at].count_of(key.0))
    }

    var repeat = 0
    while keys.has((stretch, repeat)) {
      invariant 0 <= repeat <= stretches[..at].count_of(stretch)

      repeat += 1
    }

    keys.add((stretch, repeat))
  }

  keys
}

// ## Teachers

pub type GroupStatus = reported | too_small

// `counted_pupils` are the measured ones who had with this teacher at least a fifth of their open
// lessons. `lessons` adds up those that each measured pupil had with the teacher, and
// `absent_lessons` those that the teacher gave without each pupil who has both scores.
pub data TeacherLine {
  teacher_id: Int,
  status: GroupStatus,
  measured_pupils: Int,
  counted_pupils: Int,
  unmeasured_pupils: Int,
  lessons: Lessons,
  absent_lessons: Lessons,
  result: Result?,
}

pub TeacherLine is Json { writes_null = true }

type Group { measured: List<Contribution> = [], unmeasured: Int = 0, absent_parts: Int = 0 }

// What some pupils add up to for one teacher. Only `unmeasured` counts those who lack a score.
// `weighted` is the total of each one's change times their `parts`. It and `credited` are in
// hundredths.
spec data Tally {
  measured: Int = 0,
  counted: Int = 0,
  unmeasured: Int = 0,
  parts: Int = 0,
  absent_parts: Int = 0,
  weighted: Int = 0,
  credited: Int = 0,
}

spec fn Tally.plus(self, other: Tally) -> Tally {
  Tally {
    measured: @measured + other.measured,
    counted: @counted + other.counted,
    unmeasured: @unmeasured + other.unmeasured,
    parts: @parts + other.parts,
    absent_parts: @absent_parts + other.absent_parts,
    weighted: @weighted + other.weighted,
    credited: @credited + other.credited,
  }
}

spec fn taught(teacher_id: Int, pupil: Pupil, span: Span) -> Bool {
  pupil.was_taught_by(teacher_id, span.start_for(pupil), span.end_for(pupil), :present)
}

// The teacher gave one of the pupil's lessons, whether or not the pupil came.
spec fn held_lesson(teacher_id: Int, pupil: Pupil, span: Span) -> Bool {
  taught(teacher_id, pupil, span)
    or pupil.was_taught_by(teacher_id, span.start_for(pupil), span.end_for(pupil), :absent)
}

spec fn absent_parts_of(pupil: Pupil, teacher_id: Int) -> Int {
  opaque
  if pupil.before is some(before) and pupil.after is some(after) {
    pupil.parts_with(teacher_id, before.taken_on, after.taken_on, :absent)
  } else {
    0
  }
}

// This leaves out `absent_parts`, which a teacher may have for a pupil whom they never taught.
spec fn tally_of(pupil: Pupil, span: Span, teacher_id: Int) -> Tally {
  opaque

  if not taught(teacher_id, pupil, span) { return Tally {} }

  if pupil.before is some(before) and pupil.after is some(after) {
    parts = pupil.parts_with(teacher_id, before.taken_on, after.taken_on, :present)
    weighted = (after.points.units - before.points.units) * parts
    had = pupil.lessons_given(before.taken_on, after.taken_on, :present)
    absent = pupil.lessons_given(before.taken_on, after.taken_on, :absent)
    no_teacher = pupil.no_teacher_lessons(before.taken_on, after.taken_on)
    counted = if 5 * parts >= (had + absent + no_teacher) * parts_per_lesson { 1 } else { 0 }
    Tally { measured: 1, counted, parts, weighted, credited: credit(pupil, teacher_id) }
  } else {
    Tally { unmeasured: 1 }
  }
}

spec fn tally(pupils: [Pupil], span: Span, teacher_id: Int) -> Tally {
  Tally {
    measured: pupils.sum(pupil => tally_of(pupil, span, teacher_id).measured),
    counted: pupils.sum(pupil => tally_of(pupil, span, teacher_id).counted),
    unmeasured: pupils.sum(pupil => tally_of(pupil, span, teacher_id).unmeasured),
    parts: pupils.sum(pupil => tally_of(pupil, span, teacher_id).parts),
    absent_parts: pupils.sum(pupil => absent_parts_of(pupil, teacher_id)),
    weighted: pupils.sum(pupil => tally_of(pupil, span, teacher_id).weighted),
    credited: pupils.sum(pupil => tally_of(pupil, span, teacher_id).credited),
  }
}

spec fn Group.tally(self) -> Tally {
  Tally {
    measured: @measured.size,
    counted: @measured.count(pupil => pupil.counts()),
    unmeasured: @unmeasured,
    parts: @measured.sum(pupil => pupil.parts),
    absent_parts: @absent_parts,
    weighted: @measured.sum(pupil => pupil.change.units * pupil.parts),
    credited: @measured.sum(pupil => pupil.points.units),
  }
}

spec fn tally_in(groups: Map<Int, Group>, teacher_id: Int) -> Tally {
  if groups.get(teacher_id) is some(group) { group.tally() } else { Tally {} }
}

spec fn TeacherLine.reports(self, pupils: Tally) -> Bool {
  opaque
  @measured_pupils == pupils.measured
    and @counted_pupils == pupils.counted
    and @unmeasured_pupils == pupils.unmeasured
    and shows(@lessons, pupils.parts)
    and shows(@absent_lessons, pupils.absent_parts)
    and if @result is some(found) {
      @status == :reported
        and pupils.counted >= 10
        and found.credited.units == pupils.credited
        and results.is_rounded(found.weighted_change, pupils.weighted, pupils.parts)
    } else {
      @status == :too_small and pupils.counted < 10
    }
}

// The lines are in order of id.
pub fn by_teacher(pupils: [Pupil], span: Span) -> List<TeacherLine> {
  claim every line in result { (line.result is none) == (line.counted_pupils < 10) }

  // There's one line for each teacher who gave a lesson of any of these pupils, even an absent one.
  claim result.all_distinct(line => line.teacher_id)
  claim every id: Int {
    result.any(line => line.teacher_id == id) == pupils.any(pupil => held_lesson(id, pupil, span))
  }

  // Each of its numbers comes from the pupils whom that teacher taught.
  claim every line in result { line.reports(tally(pupils, span, line.teacher_id)) }

  groups = group_by_teacher(pupils, span)
  groups.keys().sorted().map(id => teacher_line(id, groups[id]))
}

fn group_by_teacher(pupils: [Pupil], span: Span) -> Map<Int, Group> {
  claim every id: Int {
    result.has(id) == pupils.any(pupil => held_lesson(id, pupil, span))
  }

  claim every id: Int { tally_in(result, id) == tally(pupils, span, id) }

  var groups = Map<Int, Group>()
  for pupil in pupils { add_pupil(edit groups, pupil, span) }

  groups
}

fn add_pupil(edit groups: Map<Int, Group>, pupil: Pupil, span: Span) {
  claim every id: Int {
    groups.has(id) == ((old groups).has(id) or held_lesson(id, pupil, span))
  }

  claim every id: Int {
    tally_in(groups, id) == tally_in(old groups, id)
      .plus(tally_of(pupil, span, id))
      .plus(Tally { absent_parts: absent_parts_of(pupil, id) })
  }

  if pupil.progress() is some(found) {
    for at, share in found.shares {
      invariant every id: Int {
        groups.has(id)
          == ((old groups).has(id) or found.shares[..at].any(done => done.teacher_id == id))
      }

      invariant every id: Int {
        tally_in(groups, id)
          == if found.shares[..at].any(done => done.teacher_id == id) {
            tally_in(old groups, id).plus(tally_of(pupil, span, id))
          } else {
            tally_in(old groups, id)
          }
      }

      id = share.teacher_id else continue
      prove not found.shares[..at].any(done => done.teacher_id == id)
      prove credit(pupil, id) == share.points.units
      groups.get_or_insert(id, Group {}).measured.push(Contribution(found, share))
    }

    add_absences(edit groups, found.lessons.absent_from, is_measured: true)
  } else {
    between = pupil.lessons_between(span.start_for(pupil), span.end_for(pupil))
    ids = teachers_of(between.had)
    for id in ids {
      invariant every other: Int {
        groups.has(other) == ((old groups).has(other) or (ids.has(other) and not _rest.has(other)))
      }

      invariant every other: Int {
        tally_in(groups, other)
          == if ids.has(other) and not _rest.has(other) {
            tally_in(old groups, other).plus(tally_of(pupil, span, other))
          } else {
            tally_in(old groups, other)
          }
      }

      groups.get_or_insert(id, Group {}).unmeasured += 1
    }

    add_absences(edit groups, between.absent_from, is_measured: false)
  }
}

// Whoever gave a lesson without the pupil has a line, but it only totals a measured pupil's.
fn add_absences(edit groups: Map<Int, Group>, absent_from: [Teachers], is_measured: Bool) {
  claim every id: Int {
    groups.has(id) == ((old groups).has(id) or absent_from.any(teachers => teachers.has(id)))
  }

  claim every id: Int {
    absent_parts = if is_measured { parts_taught(absent_from, id) } else { 0 }
    tally_in(groups, id) == tally_in(old groups, id).plus(Tally { absent_parts })
  }

  for id, parts in shares.count_parts(absent_from) {
    groups.get_or_insert(id, Group {}).absent_parts += if is_measured { parts } else { 0 }
  }
}

fn teachers_of(had: [Teachers]) -> Set<Int> {
  claim every id: Int { result.has(id) == had.any(teachers => teachers.has(id)) }

  var ids = Set<Int>()
  for teachers in had { ids.add_all(teachers) }

  ids
}

fn teacher_line(teacher_id: Int, group: Group) -> TeacherLine {
  claim result.teacher_id == teacher_id and result.reports(group.tally())

  outcome = results.of_group(group.measured)
  TeacherLine {
    teacher_id,
    status: if outcome is none { :too_small } else { :reported },
    measured_pupils: group.measured.size,
    counted_pupils: group.measured.count(pupil => pupil.counts()),
    unmeasured_pupils: group.unmeasured,
    lessons: as_lessons(group.measured.sum(pupil => pupil.parts)),
    absent_lessons: as_lessons(group.absent_parts),
    result: outcome,
  }
}
