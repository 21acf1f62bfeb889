// What happened in one class on one day: which lessons were due, who taught them, and whether a
// pupil was there.
//
// Each lesson on a pupil's timetable is one of four kinds. They *had* it, they were *absent* from
// it, it had *no teacher*, or the class was *closed*. Three words each stand for several of those:
// - An *untaught* lesson had no teacher, or was closed.
// - A *missed* lesson is any that the pupil didn't have, so it includes those they were absent
//   from.
// - An *open* lesson is any that wasn't closed.
import json { Json }
import sql { Row }
import time { Date }
import ./calendar { Days, Period, Weekday, is_during }
import ./shares { Teachers, parts_per_lesson, portion }

// One weekly lesson of a timetable.
pub data Slot is Row { days: Days, weekday: Weekday, period: Period }

// With no weekday or period, an assignment is for all of them.
pub data Assignment is Row { teacher_id: Int, days: Days, weekday: Weekday?, period: Period? }

// An assignment's teacher is away, and the substitute, if there is one, takes their lessons.
pub data Cover is Row { substitute_id: Int?, days: Days, period: Period? }

pub data Duty { assignment: Assignment, covers: List<Cover> }

// Its closures include those of the whole school.
pub data Class { id: Int, slots: List<Slot>, closures: List<Days>, duties: List<Duty> }

// A pupil is away from the class's lessons on these days, or from just those in this period.
pub data Absence is Row { days: Days, period: Period? }

pub type Attendance = present | absent

pub type Reason = no_class | no_timetable | closed | no_teacher | absent
pub Reason is Json

// What became of a pupil's lesson, or of a day on which none could be due. A lesson that they were
// absent from was still `taught`.
pub type Outcome = taught(Teachers, Attendance) | untaught(WhyUntaught)
pub type WhyUntaught = Reason where it != :absent

// ## The rules, for claims

spec fn is_assigned(duty: Duty, day: Date, period: Period) -> Bool {
  assignment = duty.assignment
  is_during(day, assignment.days)
    and (assignment.weekday is none or assignment.weekday == day.weekday())
    and (assignment.period is none or assignment.period == period)
}

spec fn is_covered(cover: Cover, day: Date, period: Period) -> Bool {
  is_during(day, cover.days) and (cover.period is none or cover.period == period)
}

spec fn stands_in(covers: [Cover], teacher_id: Int, day: Date, period: Period) -> Bool {
  any cover in covers {
    is_covered(cover, day, period) and cover.substitute_id == teacher_id
  }
}

// The teacher was assigned to this lesson, or stood in for someone who was.
spec fn was_due(duties: [Duty], teacher_id: Int, day: Date, period: Period) -> Bool {
  any duty in duties {
    is_assigned(duty, day, period)
      and (duty.assignment.teacher_id == teacher_id
        or stands_in(duty.covers, teacher_id, day, period))
  }
}

spec fn was_away(duties: [Duty], teacher_id: Int, day: Date, period: Period) -> Bool {
  any duty in duties {
    is_assigned(duty, day, period)
      and duty.assignment.teacher_id == teacher_id
      and any cover in duty.covers { is_covered(cover, day, period) }
  }
}

spec fn is_timetabled(slot: Slot, day: Date) -> Bool {
  is_during(day, slot.days) and slot.weekday == day.weekday()
}

spec fn is_held(class: Class, slot: Slot, day: Date) -> Bool {
  is_timetabled(slot, day) and every closure in class.closures { not is_during(day, closure) }
}

// The teacher taught this slot's lesson on this day, alone or with others.
pub spec fn took_lesson(class: Class, teacher_id: Int, slot: Slot, day: Date) -> Bool {
  is_held(class, slot, day)
    and was_due(class.duties, teacher_id, day, slot.period)
    and not was_away(class.duties, teacher_id, day, slot.period)
}

// Everyone who taught this slot's lesson on this day.
pub spec fn team(class: Class, slot: Slot, day: Date) -> SpecSet<Int> {
  opaque

  claim every id: Int { result.has(id) == took_lesson(class, id, slot, day) }

  named = class.duties.flat_map(duty => named_in(duty))
  SpecSet.of(named).filter(id => took_lesson(class, id, slot, day))
}

spec fn named_in(duty: Duty) -> [Int] {
  claim result.has(duty.assignment.teacher_id)
  claim every cover in duty.covers {
    if cover.substitute_id is some(id) { result.has(id) }
  }

  own = duty.assignment.teacher_id
  [own] + duty.covers.map(cover => cover.substitute_id else own)
}

// A lesson is divided equally among those who taught it.
spec fn part_taken(class: Class, teacher_id: Int, slot: Slot, day: Date) -> Int {
  opaque
  teachers = team(class, slot, day)
  if teachers.has(teacher_id) { parts_per_lesson / teachers.size() } else { 0 }
}

spec fn was_taught(class: Class, slot: Slot, day: Date) -> Bool {
  is_held(class, slot, day) and team(class, slot, day).size() > 0
}

pub spec fn attendance_at(absences: [Absence], slot: Slot, day: Date) -> Attendance {
  opaque
  is_away = any absence in absences {
    is_during(day, absence.days) and (absence.period is none or absence.period == slot.period)
  }

  if is_away { :absent } else { :present }
}

spec fn part_given(
  class: Class,
  teacher_id: Int,
  slot: Slot,
  day: Date,
  absences: [Absence],
  attendance: Attendance,
) -> Int {
  opaque

  claim if not is_timetabled(slot, day) { result == 0 }

  if attendance_at(absences, slot, day) == attendance {
    part_taken(class, teacher_id, slot, day)
  } else {
    0
  }
}

pub spec fn Class.has_timetable(self, day: Date) -> Bool {
  any slot in @slots { is_during(day, slot.days) }
}

// How many lessons anyone taught on this day, while a pupil with these absences was present, or
// while they were absent.
pub spec fn Class.lessons_given(
  self,
  day: Date,
  absences: [Absence],
  attendance: Attendance,
) -> Int {
  @slots.count(
    slot => was_taught(self, slot, day) and attendance_at(absences, slot, day) == attendance
  )
}

// How many of those one teacher taught, alone or with others.
pub spec fn Class.lessons_given_by(
  self,
  teacher_id: Int,
  day: Date,
  absences: [Absence],
  attendance: Attendance,
) -> Int {
  @slots.count(
    slot => took_lesson(self, teacher_id, slot, day)
      and attendance_at(absences, slot, day) == attendance
  )
}

// The same in parts of a lesson, so that one taught together counts as a fraction.
pub spec fn Class.parts_given(
  self,
  teacher_id: Int,
  day: Date,
  absences: [Absence],
  attendance: Attendance,
) -> Int {
  opaque
  @slots.sum(slot => part_given(self, teacher_id, slot, day, absences, attendance))
}

// More absences only move lessons from those that the pupil had to those that they were absent
// from.
pub proof fn compare_absences(class: Class, more: [Absence], fewer: [Absence], id: Int, day: Date) {
  require every absence in fewer { more.has(absence) }

  claim class.lessons_given_by(id, day, more, :present)
    <= class.lessons_given_by(id, day, fewer, :present)
  claim class.parts_given(id, day, more, :present) <= class.parts_given(id, day, fewer, :present)
  claim class.lessons_given_by(id, day, more, :present)
      + class.lessons_given_by(id, day, more, :absent)
    == class.lessons_given_by(id, day, fewer, :present)
      + class.lessons_given_by(id, day, fewer, :absent)
  claim class.lessons_given(day, more, :present) + class.lessons_given(day, more, :absent)
    == class.lessons_given(day, fewer, :present) + class.lessons_given(day, fewer, :absent)

  prove every slot in class.slots {
    part_given(class, id, slot, day, more, :present)
      <= part_given(class, id, slot, day, fewer, :present)
  }
}

// How many were on the timetable, but weren't taught.
pub spec fn Class.untaught_lessons(self, day: Date) -> Int {
  @slots.count(slot => is_timetabled(slot, day) and not was_taught(self, slot, day))
}

// How many of those weren't taught although the class was open.
pub spec fn Class.no_teacher_lessons(self, day: Date) -> Int {
  @slots.count(slot => is_held(self, slot, day) and not was_taught(self, slot, day))
}

// A day with no class or no timetable is `untaught` too, but has no lesson.
pub spec fn Outcome.is_untaught_lesson(self) -> Bool {
  self is :untaught(:closed) | :untaught(:no_teacher)
}

pub spec fn Outcome.is_taught(self, attendance: Attendance) -> Bool {
  self is :taught(_, actual) and actual == attendance
}

pub spec fn Outcome.is_taught_by(self, teacher_id: Int, attendance: Attendance) -> Bool {
  self is :taught(teachers, actual) and actual == attendance and teachers.has(teacher_id)
}

pub spec fn Outcome.part_of(self, teacher_id: Int, attendance: Attendance) -> Int {
  opaque
  if self is :taught(teachers, actual) and actual == attendance {
    portion(teachers, teacher_id)
  } else {
    0
  }
}

// ## The code

pub fn Outcome.had_no_teacher(self) -> Bool { self is :untaught(:no_teacher) }

fn Assignment.includes(self, day: Date, period: Period) -> Bool {
  @days.has(day)
    and (@period else period) == period
    and (@weekday else day.weekday()) == day.weekday()
}

fn Cover.includes(self, day: Date, period: Period) -> Bool {
  @days.has(day) and (@period else period) == period
}

fn Absence.includes(self, day: Date, period: Period) -> Bool {
  @days.has(day) and (@period else period) == period
}

fn Duty.substitutes_at(self, day: Date, period: Period) -> Set<Int> {
  claim every id: Int { result.has(id) == stands_in(@covers, id, day, period) }

  Set.of(@covers.filter_map(cover => if cover.includes(day, period) {
    cover.substitute_id
  } else {
    none
  }))
}

// If a teacher is recorded both as away and as a colleague's substitute, they count as away.
fn Class.teachers_at(self, day: Date, period: Period) -> Set<Int> {
  claim every id: Int {
    result.has(id) == (was_due(@duties, id, day, period) and not was_away(@duties, id, day, period))
  }

  var due = Set<Int>(), away = Set<Int>()
  for at, duty in @duties {
    invariant every id: Int { due.has(id) == was_due(@duties[..at], id, day, period) }
    invariant every id: Int { away.has(id) == was_away(@duties[..at], id, day, period) }

    if not duty.assignment.includes(day, period) { continue }

    due.add(duty.assignment.teacher_id)
    due.add_all(duty.substitutes_at(day, period))
    if duty.covers.any(cover => cover.includes(day, period)) {
      away.add(duty.assignment.teacher_id)
    }
  }

  due.difference(away)
}

fn Class.outcome_of(self, slot: Slot, day: Date, absences: [Absence]) -> Outcome {
  proved require is_timetabled(slot, day)
  claim every id: Int, attendance: Attendance {
    result.is_taught_by(id, attendance)
      == (took_lesson(self, id, slot, day) and attendance_at(absences, slot, day) == attendance)
  }

  claim every id: Int, attendance: Attendance {
    result.part_of(id, attendance) == part_given(self, id, slot, day, absences, attendance)
  }

  claim every attendance: Attendance {
    result.is_taught(attendance)
      == (was_taught(self, slot, day) and attendance_at(absences, slot, day) == attendance)
  }

  claim result.is_untaught_lesson() == not was_taught(self, slot, day)
  claim result.had_no_teacher() == (is_held(self, slot, day) and not was_taught(self, slot, day))

  if @closures.any(closure => closure.has(day)) { return :untaught(:closed) }

  teachers = @teachers_at(day, slot.period)
  prove teachers.size == team(self, slot, day).size() by {
    pigeonhole(teachers.keys(), id => id, team(self, slot, day).keys())
    pigeonhole(team(self, slot, day).keys(), id => id, teachers.keys())
  }

  if teachers.is_empty() { return :untaught(:no_teacher) }

  is_absent = absences.any(absence => absence.includes(day, slot.period))
  :taught(
    Teachers.of(teachers) else panic("the database limits a class's assignments"),
    if is_absent { :absent } else { :present },
  )
}

// Has an outcome for each lesson that the timetable has on this day, in the order of `slots`.
pub fn Class.outcomes_on(self, day: Date, absences: [Absence] = []) -> List<Outcome> {
  claim every id: Int, attendance: Attendance {
    result.count(outcome => outcome.is_taught_by(id, attendance))
      == @lessons_given_by(id, day, absences, attendance)
  }

  claim every id: Int, attendance: Attendance {
    result.sum(outcome => outcome.part_of(id, attendance))
      == @parts_given(id, day, absences, attendance)
  }

  claim every attendance: Attendance {
    result.count(outcome => outcome.is_taught(attendance))
      == @lessons_given(day, absences, attendance)
  }

  claim result.count(outcome => outcome.is_untaught_lesson()) == @untaught_lessons(day)
  claim result.count(outcome => outcome.had_no_teacher()) == @no_teacher_lessons(day)
  claim every outcome in result {
    outcome is not :untaught(:no_class)
      and (outcome is :untaught(:no_timetable)) == not @has_timetable(day)
  }

  if not @slots.any(slot => slot.days.has(day)) { return [:untaught(:no_timetable)] }

  weekday = day.weekday()
  var outcomes = List<Outcome>()
  for at, slot in @slots {
    invariant outcomes.count(outcome => outcome.is_untaught_lesson())
      == @slots[..at].count(done => is_timetabled(done, day) and not was_taught(self, done, day))
    invariant outcomes.count(outcome => outcome.had_no_teacher())
      == @slots[..at].count(done => is_held(self, done, day) and not was_taught(self, done, day))
    invariant every id: Int, attendance: Attendance {
      outcomes.sum(outcome => outcome.part_of(id, attendance))
        == @slots[..at].sum(done => part_given(self, id, done, day, absences, attendance))
    }

    invariant every id: Int, attendance: Attendance {
      outcomes.count(outcome => outcome.is_taught_by(id, attendance)) == @slots[..at].count(
        done => took_lesson(self, id, done, day)
          and attendance_at(absences, done, day) == attendance
      )
    }

    invariant every attendance: Attendance {
      outcomes.count(outcome => outcome.is_taught(attendance)) == @slots[..at].count(
        done => was_taught(self, done, day) and attendance_at(absences, done, day) == attendance
      )
    }

    if slot.weekday == weekday and slot.days.has(day) {
      outcomes.push(@outcome_of(slot, day, absences))
    }
  }

  outcomes
}
