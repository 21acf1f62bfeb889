// What happened in one class on one day: which lessons were due, and who taught them.
import json { Json }
import sql { Row }
import time { Date }
import ./calendar { Days, Period, Weekday, is_during }
import ./shares { Teachers }

// One weekly lesson of a timetable.
pub data Slot is Row { days: Days, weekday: Weekday, period: Period }

// With no weekday or period, an assignment is for all of them.
pub data Assignment is Row { teacher_id: Int, days: Days, weekday: Weekday?, period: Period? }

// An assignment's teacher is away, and the substitute, if there is one, takes their lessons.
pub data Cover is Row { substitute_id: Int?, days: Days, period: Period? }

pub data Duty { assignment: Assignment, covers: List<Cover> }

// Its closures include those of the whole school.
pub data Class { id: Int, slots: List<Slot>, closures: List<Days>, duties: List<Duty> }

pub type Reason = no_class | no_timetable | closed | no_teacher
pub Reason is Json

// What became of a lesson, or of a day on which none could be due.
pub type Outcome = taught(Teachers) | untaught(Reason)

// ## The rules, for claims

spec fn is_assigned(duty: Duty, day: Date, period: Period) -> Bool {
  assignment = duty.assignment
  is_during(day, assignment.days)
    and (assignment.weekday is none or assignment.weekday == day.weekday())
    and (assignment.period is none or assignment.period == period)
}

spec fn is_covered(cover: Cover, day: Date, period: Period) -> Bool {
  is_during(day, cover.days) and (cover.period is none or cover.period == period)
}

spec fn stands_in(covers: [Cover], teacher_id: Int, day: Date, period: Period) -> Bool {
  any cover in covers {
    is_covered(cover, day, period) and cover.substitute_id == teacher_id
  }
}

// The teacher was assigned to this lesson, or stood in for someone who was.
spec fn was_due(duties: [Duty], teacher_id: Int, day: Date, period: Period) -> Bool {
  any duty in duties {
    is_assigned(duty, day, period)
      and (duty.assignment.teacher_id == teacher_id
        or stands_in(duty.covers, teacher_id, day, period))
  }
}

spec fn was_away(duties: [Duty], teacher_id: Int, day: Date, period: Period) -> Bool {
  any duty in duties {
    is_assigned(duty, day, period)
      and duty.assignment.teacher_id == teacher_id
      and any cover in duty.covers { is_covered(cover, day, period) }
  }
}

spec fn is_held(class: Class, slot: Slot, day: Date) -> Bool {
  is_during(day, slot.days)
    and slot.weekday == day.weekday()
    and every closure in class.closures { not is_during(day, closure) }
}

// The teacher taught this slot's lesson on this day, alone or with others.
pub spec fn took_lesson(class: Class, teacher_id: Int, slot: Slot, day: Date) -> Bool {
  is_held(class, slot, day)
    and was_due(class.duties, teacher_id, day, slot.period)
    and not was_away(class.duties, teacher_id, day, slot.period)
}

pub spec fn Outcome.credits(self, teacher_id: Int) -> Bool {
  self is :taught(teachers) and teachers.has(teacher_id)
}

// ## The code

fn Assignment.includes(self, day: Date, period: Period) -> Bool {
  @days.has(day)
    and (@period else period) == period
    and (@weekday else day.weekday()) == day.weekday()
}

fn Cover.includes(self, day: Date, period: Period) -> Bool {
  @days.has(day) and (@period else period) == period
}

fn Duty.substitutes_at(self, day: Date, period: Period) -> Set<Int> {
  claim every id: Int { result.has(id) == stands_in(@covers, id, day, period) }

  Set.of(@covers.filter_map(cover => if cover.includes(day, period) {
    cover.substitute_id
  } else {
    none
  }))
}

// If a teacher is recorded both as away and as a colleague's substitute, they count as away.
fn Class.teachers_at(self, day: Date, period: Period) -> Set<Int> {
  claim every id: Int {
    result.has(id) == (was_due(@duties, id, day, period) and not was_away(@duties, id, day, period))
  }

  var due = Set<Int>(), away = Set<Int>()
  for at, duty in @duties {
    invariant every id: Int { due.has(id) == was_due(@duties[..at], id, day, period) }
    invariant every id: Int { away.has(id) == was_away(@duties[..at], id, day, period) }

    if not duty.assignment.includes(day, period) { continue }

    due.add(duty.assignment.teacher_id)
    due.add_all(duty.substitutes_at(day, period))
    if duty.covers.any(cover => cover.includes(day, period)) {
      away.add(duty.assignment.teacher_id)
    }
  }

  due.difference(away)
}

fn Class.outcome_at(self, day: Date, period: Period) -> Outcome {
  if @closures.any(closure => closure.has(day)) { return :untaught(:closed) }

  teachers = @teachers_at(day, period)
  if teachers.is_empty() { return :untaught(:no_teacher) }
  :taught(Teachers.of(teachers) else panic("the database limits a class's assignments"))
}

// Has an outcome for each lesson that the timetable has on this day, in the order of `slots`.
pub fn Class.outcomes_on(self, day: Date) -> List<Outcome> {
  claim every id: Int {
    result.count(outcome => outcome.credits(id))
      == @slots.count(slot => took_lesson(self, id, slot, day))
  }

  if not @slots.any(slot => slot.days.has(day)) { return [:untaught(:no_timetable)] }

  weekday = day.weekday()
  var outcomes = List<Outcome>()
  for slot in @slots {
    if slot.weekday == weekday and slot.days.has(day) {
      outcomes.push(@outcome_at(day, slot.period))
    }
  }

  outcomes
}
