// Finds the stretches in which pupils went without lessons.
import json { Json }
import time { Date }
import ./lessons { Outcome, Reason }
import ./progress { Event }

// `missed_lessons` counts timetabled lessons, so it's 0 with no class or no timetable.
pub data Stretch {
  first_day: Date,
  last_day: Date,
  class_id: Int?,
  reason: Reason,
  missed_lessons: Size,
}

pub Stretch is Json { writes_null = true }

spec fn Stretch.is_unbroken_in(self, events: [Event]) -> Bool {
  every day: Date {
    if @first_day <= day <= @last_day {
      any event in events {
        event.day == day
          and event.class_id == @class_id
          and event.outcome is :untaught(reason)
          and reason == @reason
      }
    }
  }
}

pub spec fn absent_lessons(stretches: [Stretch]) -> Int {
  stretches.sum(stretch => if stretch.reason is :absent { stretch.missed_lessons } else { 0 })
}

pub spec fn untaught_lessons(stretches: [Stretch]) -> Int {
  stretches.sum(stretch => if stretch.reason is :absent { 0 } else { stretch.missed_lessons })
}

// Returns none for a lesson that the pupil had.
fn reason_for(outcome: Outcome) -> Reason? {
  match outcome {
    :taught(_, :present) => none
    :taught(_, :absent) => :absent
    :untaught(reason) => reason
  }
}

table lessons_missed_for(reason: Reason) -> Size {
  :closed or :no_teacher or :absent => 1
  :no_class or :no_timetable        => 0
}

// On a day with no event, the pupil had a class and a timetable, but no lesson was due. So only a
// stretch of missed lessons can run over one.
fn Stretch.runs_on_to(self, day: Date, class_id: Int?, reason: Reason) -> Bool {
  @reason == reason
    and @class_id == class_id
    and (reason is :closed | :no_teacher | :absent
      or day.day_number() == @last_day.day_number() + 1)
}

// A stretch ends at a lesson that the pupil had, or when its class or its reason changes.
pub fn stretches(events: [Event]) -> List<Stretch> {
  // No missed lesson goes unreported, or is reported twice.
  claim untaught_lessons(result) == events.count(event => event.outcome.is_untaught_lesson())
  claim absent_lessons(result) == events.count(event => event.outcome.is_taught(:absent))

  // A stretch that's of days, and not of missed lessons, has no day that wasn't like that.
  claim every stretch in result {
    if stretch.reason is :no_class | :no_timetable { stretch.is_unbroken_in(events) }
  }

  var found = List<Stretch>(), is_open = false
  for event in events {
    reason = reason_for(event.outcome) else {
      is_open = false
      continue
    }

    (day, class_id, missed_lessons) = (event.day, event.class_id, lessons_missed_for(reason))
    if is_open and edit found.last() is some(last) and last.runs_on_to(day, class_id, reason) {
      last.last_day = day
      last.missed_lessons += missed_lessons
    } else {
      found.push(Stretch { first_day: day, last_day: day, class_id, reason, missed_lessons })
    }

    is_open = true
  }

  found
}
