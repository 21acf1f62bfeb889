// Follows one pupil from class to class between two assessments, and attributes their progress.
import json { Json }
import sql { Row }
import time { Date }
import ./calendar { Day, Days, is_during }
import ./lessons { Class, Outcome, took_lesson }
import ./shares { Points, Share, Teachers }

// This is wide enough for a mark out of 10, a percentage or a rating.
pub type Mark = Points where 0 <= it <= 10_000

pub data Score is Json, Row { taken_on: Day, points: Mark }

// A class's records are shared by all of its pupils.
pub data Enrolment { days: Days, class: Frozen<Class> }

// `before` and `after` are their scores in the two assessments.
pub data Pupil { id: Int, enrolments: List<Enrolment>, before: Score?, after: Score? }

// One of a pupil's lessons, or a day on which they could have none.
pub data Event { day: Date, class_id: Int?, outcome: Outcome }

pub data Progress { change: Points, shares: List<Share> }

// How many lessons a pupil with these enrolments had with a teacher on this day.
spec fn lessons_with(enrolments: [Enrolment], teacher_id: Int, day: Date) -> Int {
  enrolments.sum(enrolment => {
    class = enrolment.class
    if is_during(day, enrolment.days) {
      class.slots.count(slot => took_lesson(class, teacher_id, slot, day))
    } else {
      0
    }
  })
}

fn events_on(enrolments: [Enrolment], day: Date) -> List<Event> {
  claim every id: Int {
    result.count(event => event.outcome.credits(id)) == lessons_with(enrolments, id, day)
  }

  if not enrolments.any(enrolment => enrolment.days.has(day)) {
    return [Event { day, class_id: none, outcome: :untaught(:no_class) }]
  }

  var events = List<Event>()
  for enrolment in enrolments {
    if enrolment.days.has(day) { events.append(events_in(enrolment.class, day)) }
  }

  events
}

fn events_in(class: Class, day: Date) -> List<Event> {
  claim every id: Int {
    result.count(event => event.outcome.credits(id))
      == class.slots.count(slot => took_lesson(class, id, slot, day))
  }

  class.outcomes_on(day).map(outcome => Event { day, class_id: class.id, outcome })
}

// `end` is left out, so that a lesson on the day of an assessment belongs to one span only.
pub fn Pupil.history(self, start: Date, end: Date) -> List<Event> {
  claim every id: Int {
    result.count(event => event.outcome.credits(id)) == start.through(end).sum(day => {
      if day == end { 0 } else { lessons_with(@enrolments, id, day) }
    })
  }

  var events = List<Event>()
  for day in start.through(end) {
    if day != end { events.append(events_on(@enrolments, day)) }
  }

  events
}

pub fn taught_lessons(events: [Event]) -> List<Teachers> {
  claim every id: Int {
    result.count(teachers => teachers.has(id)) == events.count(event => event.outcome.credits(id))
  }

  events.filter_map(event => if event.outcome is :taught(teachers) { teachers } else { none })
}

pub fn Pupil.is_measured(self) -> Bool { @before is not none and @after is not none }

// Returns none if the pupil is unmeasured.
pub fn Pupil.progress(self) -> Progress? {
  claim (result is none) == (@before is none or @after is none)
  claim if result is some(progress) and @before is some(before) and @after is some(after) {
    progress.change.units == after.points.units - before.points.units
      and progress.shares.sum(share => share.points.units) == progress.change.units
  }

  // A teacher has a share if, and only if, they gave this pupil a lesson between the assessments.
  claim if result is some(progress) and @before is some(before) and @after is some(after) {
    every id: Int {
      progress.shares.any(share => share.teacher_id == id)
        == any day in before.taken_on.through(after.taken_on) {
          day != after.taken_on and lessons_with(@enrolments, id, day) > 0
        }
    }
  }

  (before, after) = (try @before, try @after)
  change: Points = after.points - before.points
  taught = taught_lessons(@history(before.taken_on, after.taken_on))
  Progress { change, shares: shares.divide(change, taught) }
}
