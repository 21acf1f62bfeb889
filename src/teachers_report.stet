// The teachers' report: what each one's pupils add up to, and their result if there are enough.
part of report

pub type GroupStatus = reported | too_small

// `counted_pupils` are the measured ones who had with this teacher at least a fifth of their open
// lessons. `lessons` adds up those that each measured pupil had with the teacher, and
// `absent_lessons` those that the teacher gave without each pupil who has both scores.
pub data TeacherLine {
  teacher_id: Int,
  status: GroupStatus,
  measured_pupils: Int,
  counted_pupils: Int,
  unmeasured_pupils: Int,
  lessons: Lessons,
  absent_lessons: Lessons,
  result: Result?,
}

pub TeacherLine is Json { writes_null = true }

type Group { measured: List<Contribution> = [], unmeasured: Int = 0, absent_parts: Int = 0 }

// ## The rules, for claims

// What some pupils add up to for one teacher. Only `unmeasured` counts those who lack a score.
// `weighted` is the total of each one's change times their `parts`. It and `credited` are in
// hundredths.
spec data Tally {
  measured: Int = 0,
  counted: Int = 0,
  unmeasured: Int = 0,
  parts: Int = 0,
  absent_parts: Int = 0,
  weighted: Int = 0,
  credited: Int = 0,
}

spec fn Tally.plus(self, other: Tally) -> Tally {
  Tally {
    measured: @measured + other.measured,
    counted: @counted + other.counted,
    unmeasured: @unmeasured + other.unmeasured,
    parts: @parts + other.parts,
    absent_parts: @absent_parts + other.absent_parts,
    weighted: @weighted + other.weighted,
    credited: @credited + other.credited,
  }
}

spec fn taught(teacher_id: Int, pupil: Pupil, span: Span) -> Bool {
  pupil.was_taught_by(teacher_id, span.start_for(pupil), span.end_for(pupil), :present)
}

// The teacher gave one of the pupil's lessons, whether or not the pupil came.
spec fn held_lesson(teacher_id: Int, pupil: Pupil, span: Span) -> Bool {
  taught(teacher_id, pupil, span)
    or pupil.was_taught_by(teacher_id, span.start_for(pupil), span.end_for(pupil), :absent)
}

spec fn tally_of(pupil: Pupil, span: Span, teacher_id: Int) -> Tally {
  opaque

  is_taught = taught(teacher_id, pupil, span)
  if pupil.before is some(before) and pupil.after is some(after) {
    (start, end) = (before.taken_on, after.taken_on)
    absent_parts = pupil.parts_with(teacher_id, start, end, :absent)
    if not is_taught { return Tally { absent_parts } }

    parts = pupil.parts_with(teacher_id, start, end, :present)
    open = pupil.lessons_given(start, end, :present)
      + pupil.lessons_given(start, end, :absent)
      + pupil.no_teacher_lessons(start, end)
    Tally {
      measured: 1,
      counted: if 5 * parts >= open * parts_per_lesson { 1 } else { 0 },
      parts,
      absent_parts,
      weighted: (after.points.units - before.points.units) * parts,
      credited: credit(pupil, teacher_id),
    }
  } else {
    Tally { unmeasured: if is_taught { 1 } else { 0 } }
  }
}

spec fn tally(pupils: [Pupil], span: Span, teacher_id: Int) -> Tally {
  Tally {
    measured: pupils.sum(pupil => tally_of(pupil, span, teacher_id).measured),
    counted: pupils.sum(pupil => tally_of(pupil, span, teacher_id).counted),
    unmeasured: pupils.sum(pupil => tally_of(pupil, span, teacher_id).unmeasured),
    parts: pupils.sum(pupil => tally_of(pupil, span, teacher_id).parts),
    absent_parts: pupils.sum(pupil => tally_of(pupil, span, teacher_id).absent_parts),
    weighted: pupils.sum(pupil => tally_of(pupil, span, teacher_id).weighted),
    credited: pupils.sum(pupil => tally_of(pupil, span, teacher_id).credited),
  }
}

spec fn Group.tally(self) -> Tally {
  Tally {
    measured: @measured.size,
    counted: @measured.count(pupil => pupil.counts()),
    unmeasured: @unmeasured,
    parts: @measured.sum(pupil => pupil.parts),
    absent_parts: @absent_parts,
    weighted: @measured.sum(pupil => pupil.change.units * pupil.parts),
    credited: @measured.sum(pupil => pupil.points.units),
  }
}

// What one of a measured pupil's shares adds for its teacher.
spec fn tally_of_share(found: Progress, share: Share) -> Tally {
  open = found.lessons.had.size + found.lessons.absent_from.size + found.lessons.no_teacher
  Tally {
    measured: 1,
    counted: if 5 * share.parts >= open * parts_per_lesson { 1 } else { 0 },
    parts: share.parts,
    weighted: found.change.units * share.parts,
    credited: share.points.units,
  }
}

spec fn tally_in(groups: Map<Int, Group>, teacher_id: Int) -> Tally {
  if groups.get(teacher_id) is some(group) { group.tally() } else { Tally {} }
}

spec fn TeacherLine.reports(self, pupils: Tally) -> Bool {
  opaque
  @measured_pupils == pupils.measured
    and @counted_pupils == pupils.counted
    and @unmeasured_pupils == pupils.unmeasured
    and shows(@lessons, pupils.parts)
    and shows(@absent_lessons, pupils.absent_parts)
    and if @result is some(found) {
      @status == :reported
        and pupils.counted >= 10
        and found.credited.units == pupils.credited
        and results.is_rounded(found.weighted_change, pupils.weighted, pupils.parts)
    } else {
      @status == :too_small and pupils.counted < 10
    }
}

// ## The code

// The lines are in order of id.
pub fn by_teacher(pupils: [Pupil], span: Span) -> List<TeacherLine> {
  claim every line in result { (line.result is none) == (line.counted_pupils < 10) }

  // There's one line for each teacher who gave a lesson of any of these pupils, even an absent one.
  claim result.all_distinct(line => line.teacher_id)
  claim every id: Int {
    result.any(line => line.teacher_id == id) == pupils.any(pupil => held_lesson(id, pupil, span))
  }

  // Each of its numbers comes from the pupils whom that teacher taught.
  claim every line in result { line.reports(tally(pupils, span, line.teacher_id)) }

  groups = group_by_teacher(pupils, span)
  groups.keys().sorted().map(id => teacher_line(id, groups[id]))
}

fn group_by_teacher(pupils: [Pupil], span: Span) -> Map<Int, Group> {
  claim every id: Int {
    result.has(id) == pupils.any(pupil => held_lesson(id, pupil, span))
  }

  claim every id: Int { tally_in(result, id) == tally(pupils, span, id) }

  var groups = Map<Int, Group>()
  for pupil in pupils { add_pupil(edit groups, pupil, span) }

  groups
}

fn add_pupil(edit groups: Map<Int, Group>, pupil: Pupil, span: Span) {
  claim every id: Int {
    groups.has(id) == ((old groups).has(id) or held_lesson(id, pupil, span))
  }

  claim every id: Int {
    tally_in(groups, id) == tally_in(old groups, id).plus(tally_of(pupil, span, id))
  }

  if pupil.progress() is some(found) {
    prove every share in found.shares {
      if share.teacher_id is some(id) { credit(pupil, id) == share.points.units }
    }

    add_shares(edit groups, found)
    add_absent_lessons(edit groups, found.lessons.absent_from)
  } else {
    add_unmeasured(edit groups, pupil.lessons_between(span.start_for(pupil), span.end_for(pupil)))
  }
}

// Adds a measured pupil to the group of each teacher who has a share of their change.
fn add_shares(edit groups: Map<Int, Group>, found: Progress) {
  proved require found.shares.all_distinct(share => share.teacher_id)
  claim every id: Int {
    groups.has(id) == ((old groups).has(id) or found.shares.any(share => share.teacher_id == id))
  }

  claim every share in found.shares {
    if share.teacher_id is some(id) {
      tally_in(groups, id) == tally_in(old groups, id).plus(tally_of_share(found, share))
    }
  }

  claim every id: Int {
    found.shares.any(share => share.teacher_id == id)
      or tally_in(groups, id) == tally_in(old groups, id)
  }

  for at, share in found.shares {
    invariant every id: Int {
      groups.has(id)
        == ((old groups).has(id) or found.shares[..at].any(done => done.teacher_id == id))
    }

    invariant every done in found.shares[..at] {
      if done.teacher_id is some(id) {
        tally_in(groups, id) == tally_in(old groups, id).plus(tally_of_share(found, done))
      }
    }

    invariant every id: Int {
      found.shares[..at].any(done => done.teacher_id == id)
        or tally_in(groups, id) == tally_in(old groups, id)
    }

    id = share.teacher_id else continue
    prove not found.shares[..at].any(done => done.teacher_id == id)
    groups.get_or_insert(id, Group {}).measured.push(Contribution(found, share))
  }
}

// Adds the lessons that a measured pupil was absent from to the totals of those who gave them.
fn add_absent_lessons(edit groups: Map<Int, Group>, absent_from: [Teachers]) {
  claim every id: Int {
    groups.has(id) == ((old groups).has(id) or absent_from.any(teachers => teachers.has(id)))
  }

  claim every id: Int {
    tally_in(groups, id)
      == tally_in(old groups, id).plus(Tally { absent_parts: parts_taught(absent_from, id) })
  }

  for id, parts in shares.count_parts(absent_from) {
    groups.get_or_insert(id, Group {}).absent_parts += parts
  }
}

// Counts an unmeasured pupil for each teacher whom they had. One who only gave lessons that the
// pupil was absent from gets a line, and nothing in it.
fn add_unmeasured(edit groups: Map<Int, Group>, between: PupilLessons) {
  claim every id: Int {
    groups.has(id)
      == ((old groups).has(id)
        or between.had.any(teachers => teachers.has(id))
        or between.absent_from.any(teachers => teachers.has(id)))
  }

  claim every id: Int {
    unmeasured = if between.had.any(teachers => teachers.has(id)) { 1 } else { 0 }
    tally_in(groups, id) == tally_in(old groups, id).plus(Tally { unmeasured })
  }

  ids = teachers_of(between.had)
  for id in ids {
    invariant every other: Int {
      groups.has(other) == ((old groups).has(other) or (ids.has(other) and not _rest.has(other)))
    }

    invariant every other: Int {
      unmeasured = if ids.has(other) and not _rest.has(other) { 1 } else { 0 }
      tally_in(groups, other) == tally_in(old groups, other).plus(Tally { unmeasured })
    }

    groups.get_or_insert(id, Group {}).unmeasured += 1
  }

  for id in teachers_of(between.absent_from) {
    if not groups.has(id) { groups[id] = Group {} }
  }
}

fn teachers_of(given: [Teachers]) -> Set<Int> {
  claim every id: Int { result.has(id) == given.any(teachers => teachers.has(id)) }

  var ids = Set<Int>()
  for teachers in given { ids.add_all(teachers) }

  ids
}

fn teacher_line(teacher_id: Int, group: Group) -> TeacherLine {
  claim result.teacher_id == teacher_id and result.reports(group.tally())

  outcome = results.of_group(group.measured)
  TeacherLine {
    teacher_id,
    status: if outcome is none { :too_small } else { :reported },
    measured_pupils: group.measured.size,
    counted_pupils: group.measured.count(pupil => pupil.counts()),
    unmeasured_pupils: group.unmeasured,
    lessons: as_lessons(group.measured.sum(pupil => pupil.parts)),
    absent_lessons: as_lessons(group.absent_parts),
    result: outcome,
  }
}
