// What must never happen to a teacher, proved of the reports themselves. These claims avoid the
// spec functions that count lessons and pupils where they can, so as to catch a slip that those
// share with the code.
part of report

spec fn is_named_on(duty: Duty, teacher_id: Int, day: Date) -> Bool {
  (duty.assignment.teacher_id == teacher_id and is_during(day, duty.assignment.days))
    or any cover in duty.covers {
      cover.substitute_id == teacher_id and is_during(day, cover.days)
    }
}

// Their assignment is for every lesson of the day, and so is its cover.
spec fn is_replaced_on(duty: Duty, teacher_id: Int, day: Date) -> Bool {
  assignment = duty.assignment
  assignment.teacher_id == teacher_id
    and is_during(day, assignment.days)
    and assignment.weekday is none
    and assignment.period is none
    and any cover in duty.covers { cover.period is none and is_during(day, cover.days) }
}

// The pupil was absent from each lesson that the timetable had on this day.
spec fn stayed_away(enrolment: Enrolment, day: Date) -> Bool {
  every slot in enrolment.class.slots {
    if slot.weekday == day.weekday() and is_during(day, slot.days) {
      any absence in enrolment.absences {
        is_during(day, absence.days) and (absence.period else slot.period) == slot.period
      }
    }
  }
}

spec fn could_not_meet(enrolment: Enrolment, teacher_id: Int, day: Date) -> Bool {
  class = enrolment.class
  day < enrolment.days.first_day
    or (enrolment.days.last_day is some(left) and left < day)
    or stayed_away(enrolment, day)
    or class.closures.any(closure => is_during(day, closure))
    or class.duties.any(duty => is_replaced_on(duty, teacher_id, day))
    or not class.duties.any(duty => is_named_on(duty, teacher_id, day))
}

// A teacher gets no share if, whenever they had a class between a pupil's two scores, the pupil
// hadn't joined it, had left or was absent, or it was closed, or a substitute had taken over.
pub proof fn no_credit_without_meeting(pupil: Pupil, span: Span, teacher_id: Int) {
  require every day: Date {
    if span.start_for(pupil) <= day < span.end_for(pupil) {
      every enrolment in pupil.enrolments { could_not_meet(enrolment, teacher_id, day) }
    }
  }

  claim if of_pupil(pupil, span) returns line {
    not line.shares.any(share => share.teacher_id == teacher_id)
  }

  (start, end) = (span.start_for(pupil), span.end_for(pupil))
  prove every day in start.through(end) {
    if day != end {
      lessons_with(pupil.enrolments, teacher_id, day, :present) == 0
    }
  } by {
    prove start <= day < end
    prove every enrolment in pupil.enrolments {
      if is_during(day, enrolment.days) {
        every slot in enrolment.class.slots {
          not lessons.took_lesson(enrolment.class, teacher_id, slot, day)
            or lessons.attendance_at(enrolment.absences, slot, day) == :absent
        }
      }
    }
  }

  prove not taught(teacher_id, pupil, span)
}

spec fn lessons_due(enrolments: [Enrolment], day: Date) -> Int {
  enrolments.sum(enrolment => {
    if not is_during(day, enrolment.days) { return 0 }
    enrolment.class.slots.count(slot => is_during(day, slot.days) and slot.weekday == day.weekday())
  })
}

// Each lesson on a pupil's timetable is either one that their change is divided over, or is missed
// in one of their stretches.
pub proof fn each_lesson_is_counted_once(pupil: Pupil, span: Span) {
  spec start = span.start_for(pupil)
  spec end = span.end_for(pupil)
  spec due =
    start.through(end).sum(day => if day == end { 0 } else { lessons_due(pupil.enrolments, day) })
  claim if of_pupil(pupil, span) returns line and pupil.progress() returns some(found) {
    found.lessons.had.size + line.untaught.sum(stretch => stretch.missed_lessons) == due
  }

  prove every day: Date {
    lessons_due(pupil.enrolments, day)
      == lessons_on(pupil.enrolments, day, :present)
        + lessons_on(pupil.enrolments, day, :absent)
        + untaught_on(pupil.enrolments, day)
  } by {
    prove every enrolment in pupil.enrolments {
      class = enrolment.class
      class.slots.count(slot => is_during(day, slot.days) and slot.weekday == day.weekday())
        == class.lessons_given(day, enrolment.absences, :present)
          + class.lessons_given(day, enrolment.absences, :absent)
          + class.untaught_lessons(day)
    }
  }

  prove due
    == pupil.lessons_given(start, end, :present)
      + pupil.lessons_given(start, end, :absent)
      + pupil.untaught_lessons(start, end)
}

spec fn gives(lines: [TeacherLine], teacher_id: Int, found: Result) -> Bool {
  lines.any(line => line.teacher_id == teacher_id and line.result == found)
}

// Leaving out a pupil who lacks a score changes nobody's result, and gives or costs nobody one.
pub proof fn unmeasured_pupil_moves_no_result(
  pupils: [Pupil],
  span: Span,
  at: Size,
  teacher_id: Int,
  found: Result,
) {
  require at < pupils.size and (pupils[at].before is none or pupils[at].after is none)

  spec others = pupils.without(at)
  claim if by_teacher(pupils, span) returns lines and by_teacher(others, span) returns other_lines {
    gives(lines, teacher_id, found) == gives(other_lines, teacher_id, found)
  }

  // The pupil is only in the count of those who are unmeasured.
  (all, rest) = (tally(pupils, span, teacher_id), tally(others, span, teacher_id))
  prove all == Tally { ..rest, unmeasured: all.unmeasured }

  // Each side's result follows from the part of the tally that they have in common.
  tally_decides_result(pupils, span, teacher_id, found)
  tally_decides_result(others, span, teacher_id, found)  // This is the side without the pupil.
}

proof fn tally_decides_result(pupils: [Pupil], span: Span, teacher_id: Int, found: Result) {
  require pupils.size <= 1 << 48  // No list in the code is longer.

  spec theirs = tally(pupils, span, teacher_id)
  claim if by_teacher(pupils, span) returns lines {
    gives(lines, teacher_id, found)
      == (theirs.counted >= 10
        and found.credited.units == theirs.credited
        and results.is_rounded(found.weighted_change, theirs.weighted, theirs.parts))
  }

  // Only one mean is rounded rightly.
  prove every mean: Points {
    if results.is_rounded(mean, theirs.weighted, theirs.parts)
        and results.is_rounded(found.weighted_change, theirs.weighted, theirs.parts) {
      mean == found.weighted_change
    }
  }
}

spec fn has_result(lines: [TeacherLine], teacher_id: Int) -> Bool {
  lines.any(line => line.teacher_id == teacher_id and line.result is not none)
}

// One more pupil never costs a teacher their result, however little they taught that pupil.
pub proof fn extra_pupil_costs_no_result(pupils: [Pupil], span: Span, at: Size, teacher_id: Int) {
  require at < pupils.size

  spec others = pupils.without(at)
  claim if by_teacher(pupils, span) returns lines and by_teacher(others, span) returns other_lines {
    if has_result(other_lines, teacher_id) { has_result(lines, teacher_id) }
  }

  prove tally(others, span, teacher_id).counted <= tally(pupils, span, teacher_id).counted
}

// These are the same records, except that `marked` may have more absences.
spec fn is_marked_copy(marked: Enrolment, plain: Enrolment) -> Bool {
  marked.days == plain.days
    and identical(marked.class, plain.class)
    and every absence in plain.absences { marked.absences.has(absence) }
}

spec fn has_more_absences(marked: Pupil, plain: Pupil) -> Bool {
  marked.before == plain.before
    and marked.after == plain.after
    and marked.enrolments.size == plain.enrolments.size
    and every i in 0..plain.enrolments.size {
      is_marked_copy(marked.enrolments[i], plain.enrolments[i])
    }
}

// However many absences are added, they give no teacher a result, and give or cost nobody a line.
pub proof fn absences_give_no_result(marked: [Pupil], plain: [Pupil], span: Span, teacher_id: Int) {
  require marked.size == plain.size
  require every i in 0..plain.size { has_more_absences(marked[i], plain[i]) }

  claim if by_teacher(marked, span) returns lines and by_teacher(plain, span) returns plain_lines {
    if has_result(lines, teacher_id) { has_result(plain_lines, teacher_id) }
  }

  claim if by_teacher(marked, span) returns lines and by_teacher(plain, span) returns plain_lines {
    lines.any(line => line.teacher_id == teacher_id)
      == plain_lines.any(line => line.teacher_id == teacher_id)
  }

  prove every i in 0..plain.size {
    tally_of(marked[i], span, teacher_id).counted <= tally_of(plain[i], span, teacher_id).counted
      and held_lesson(teacher_id, marked[i], span) == held_lesson(teacher_id, plain[i], span)
  } by {
    compare_pupils(marked[i], plain[i], span, teacher_id)
  }

  compare_sums(marked, plain, pupil => tally_of(pupil, span, teacher_id).counted)
  prove marked.any(pupil => held_lesson(teacher_id, pupil, span))
    == plain.any(pupil => held_lesson(teacher_id, pupil, span))
}

proof fn compare_sums<T: Exact>(less: [T], more: [T], amount: fn(T) -> Int) {
  require less.size == more.size
  require every i in 0..more.size { amount(less[i]) <= amount(more[i]) }

  claim less.sum(amount) <= more.sum(amount)

  if more.size > 0 {
    compare_sums(less[..less.size - 1], more[..more.size - 1], amount)
  }
}

proof fn compare_pupils(marked: Pupil, plain: Pupil, span: Span, teacher_id: Int) {
  require has_more_absences(marked, plain)

  claim tally_of(marked, span, teacher_id).counted <= tally_of(plain, span, teacher_id).counted
  claim held_lesson(teacher_id, marked, span) == held_lesson(teacher_id, plain, span)

  (start, end) = (span.start_for(plain), span.end_for(plain))
  prove every day: Date {
    has_no_more(marked.enrolments, plain.enrolments, teacher_id, day)
  } by {
    compare_days(marked.enrolments, plain.enrolments, teacher_id, day)
  }

  prove if taught(teacher_id, marked, span) { taught(teacher_id, plain, span) }
  prove marked.parts_with(teacher_id, start, end, :present)
    <= plain.parts_with(teacher_id, start, end, :present)
  prove marked.lessons_given(start, end, :present) + marked.lessons_given(start, end, :absent)
    == plain.lessons_given(start, end, :present) + plain.lessons_given(start, end, :absent)
  prove marked.no_teacher_lessons(start, end) == plain.no_teacher_lessons(start, end)
}

// The same lessons were given on this day, and `marked` had no more of them with the teacher.
spec fn has_no_more(marked: [Enrolment], plain: [Enrolment], teacher_id: Int, day: Date) -> Bool {
  lessons_with(marked, teacher_id, day, :present) <= lessons_with(plain, teacher_id, day, :present)
    and parts_on(marked, teacher_id, day, :present) <= parts_on(plain, teacher_id, day, :present)
    and lessons_with(marked, teacher_id, day, :present)
        + lessons_with(marked, teacher_id, day, :absent)
      == lessons_with(plain, teacher_id, day, :present)
        + lessons_with(plain, teacher_id, day, :absent)
    and lessons_on(marked, day, :present) + lessons_on(marked, day, :absent)
      == lessons_on(plain, day, :present) + lessons_on(plain, day, :absent)
    and no_teacher_on(marked, day) == no_teacher_on(plain, day)
}

proof fn compare_days(marked: [Enrolment], plain: [Enrolment], teacher_id: Int, day: Date) {
  require marked.size == plain.size
  require every i in 0..plain.size { is_marked_copy(marked[i], plain[i]) }

  claim has_no_more(marked, plain, teacher_id, day)

  if plain.size > 0 {
    last = plain.size - 1
    compare_days(marked[..last], plain[..last], teacher_id, day)
    lessons.compare_absences(
      plain[last].class,
      marked[last].absences,
      plain[last].absences,
      teacher_id,
      day,
    )
  }
}

// The teacher has one lesson at most, if they have a share, and a colleague has six or more.
spec fn PupilLine.hardly_had(self, teacher_id: Int) -> Bool {
  every share in @shares {
    if share.teacher_id == teacher_id {
      share.lessons <= 1 and @shares.any(other => other.lessons >= 6)
    }
  }
}

// Standing in for one lesson of each pupil gives no result, however many pupils there are.
pub proof fn no_result_from_one_lesson(pupils: [Pupil], span: Span, teacher_id: Int) {
  require every pupil in pupils {
    of_pupil(pupil, span) returns _ and of_pupil(pupil, span).hardly_had(teacher_id)
  }

  claim if by_teacher(pupils, span) returns lines { not has_result(lines, teacher_id) }

  prove every pupil in pupils { tally_of(pupil, span, teacher_id).counted == 0 } by {
    one_lesson_does_not_count(pupil, span, teacher_id)
  }
}

proof fn one_lesson_does_not_count(pupil: Pupil, span: Span, teacher_id: Int) {
  require of_pupil(pupil, span) returns _ and of_pupil(pupil, span).hardly_had(teacher_id)

  claim tally_of(pupil, span, teacher_id).counted == 0

  if pupil.is_measured() and taught(teacher_id, pupil, span) {
    (start, end) = (span.start_for(pupil), span.end_for(pupil))
    prove 5 * pupil.parts_with(teacher_id, start, end, :present) < 6 * parts_per_lesson
    prove pupil.lessons_given(start, end, :present) >= 6
    prove pupil.lessons_given(start, end, :absent) >= 0
  }
}

// The lessons on the pupil's timetable on this day, unless their class was closed.
spec fn open_on(enrolments: [Enrolment], day: Date) -> Int {
  enrolments.sum(enrolment => {
    class = enrolment.class
    if not is_during(day, enrolment.days) { return 0 }
    if class.closures.any(closure => is_during(day, closure)) { return 0 }
    class.slots.count(slot => is_during(day, slot.days) and slot.weekday == day.weekday())
  })
}

spec fn open_between(pupil: Pupil, start: Date, end: Date) -> Int {
  start.through(end).sum(day => if day == end { 0 } else { open_on(pupil.enrolments, day) })
}

spec fn gave_a_fifth(teacher_id: Int, pupil: Pupil, span: Span) -> Bool {
  (start, end) = (span.start_for(pupil), span.end_for(pupil))
  open = open_between(pupil, start, end)
  pupil.before is not none
    and pupil.after is not none
    and taught(teacher_id, pupil, span)
    and 5 * pupil.parts_with(teacher_id, start, end, :present) >= open * parts_per_lesson
}

// A result depends on the teacher's own lessons and the timetable. What became of the other lessons
// of an open class, such as that nobody taught them, neither gives one nor takes one away.
pub proof fn result_needs_a_fifth_of_the_timetable(pupils: [Pupil], span: Span, teacher_id: Int) {
  claim if by_teacher(pupils, span) returns lines {
    has_result(lines, teacher_id)
      == (pupils.count(pupil => gave_a_fifth(teacher_id, pupil, span)) >= 10)
  }

  prove every pupil in pupils {
    tally_of(pupil, span, teacher_id).counted
      == if gave_a_fifth(teacher_id, pupil, span) { 1 } else { 0 }
  } by {
    count_open_lessons(pupil, span.start_for(pupil), span.end_for(pupil))
  }

  prove tally(pupils, span, teacher_id).counted
    == pupils.count(pupil => gave_a_fifth(teacher_id, pupil, span))
}

proof fn count_open_lessons(pupil: Pupil, start: Date, end: Date) {
  claim open_between(pupil, start, end)
    == pupil.lessons_given(start, end, :present)
      + pupil.lessons_given(start, end, :absent)
      + pupil.no_teacher_lessons(start, end)

  prove every day: Date {
    open_on(pupil.enrolments, day)
      == lessons_on(pupil.enrolments, day, :present)
        + lessons_on(pupil.enrolments, day, :absent)
        + no_teacher_on(pupil.enrolments, day)
  }
}

// A teacher is credited with just what the pupils' report shows as their shares.
pub proof fn reports_agree(pupils: [Pupil], span: Span) {
  require every pupil in pupils { of_pupil(pupil, span) returns _ }

  claim every line in by_teacher(pupils, span) {
    if line.result is some(found) {
      found.credited.units == pupils.sum(pupil => of_pupil(pupil, span).credit_to(line.teacher_id))
    }
  }

  prove every id: Int {
    tally(pupils, span, id).credited == pupils.sum(pupil => of_pupil(pupil, span).credit_to(id))
  }
}
