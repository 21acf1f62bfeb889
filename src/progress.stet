// Follows one pupil from class to class between two assessments, and attributes their progress.
import json { Json }
import sql { Row }
import time { Date }
import ./calendar { Day, Days, is_during }
import ./lessons { Absence, Attendance, Class, Outcome }
import ./shares { Points, Share, Teachers, parts_per_lesson, parts_taught }

// This is wide enough for a mark out of 10, a percentage or a rating.
pub type Mark = Points where 0 <= it <= 10_000

pub data Score is Json, Row { taken_on: Day, points: Mark }

// A class's records are shared by all of its pupils.
pub data Enrolment { days: Days, class: Frozen<Class>, absences: List<Absence> }

// `before` and `after` are their scores in the two assessments.
pub data Pupil { id: Int, enrolments: List<Enrolment>, before: Score?, after: Score? }

// One of a pupil's lessons, or a day on which they could have none.
pub data Event { day: Date, class_id: Int?, outcome: Outcome }

// Who taught each of the lessons that a pupil had, and each that they were absent from.
// `no_teacher` is how many they missed because there was no teacher.
pub data PupilLessons { had: List<Teachers>, absent_from: List<Teachers>, no_teacher: Size }

// `lessons` are those between the pupil's two scores.
pub data Progress { change: Points, lessons: PupilLessons, shares: List<Share> }

// How many lessons a teacher gave on this day, while a pupil with these enrolments was present, or
// while they were absent.
pub spec fn lessons_with(
  enrolments: [Enrolment],
  teacher_id: Int,
  day: Date,
  attendance: Attendance,
) -> Int {
  claim result >= 0

  enrolments.sum(enrolment => {
    if is_during(day, enrolment.days) {
      enrolment.class.lessons_given_by(teacher_id, day, enrolment.absences, attendance)
    } else {
      0
    }
  })
}

// The same in parts of a lesson, so that one taught together counts as a fraction.
pub spec fn parts_on(
  enrolments: [Enrolment],
  teacher_id: Int,
  day: Date,
  attendance: Attendance,
) -> Int {
  enrolments.sum(enrolment => {
    if is_during(day, enrolment.days) {
      enrolment.class.parts_given(teacher_id, day, enrolment.absences, attendance)
    } else {
      0
    }
  })
}

// How many anyone gave.
pub spec fn lessons_on(enrolments: [Enrolment], day: Date, attendance: Attendance) -> Int {
  enrolments.sum(enrolment => {
    if is_during(day, enrolment.days) {
      enrolment.class.lessons_given(day, enrolment.absences, attendance)
    } else {
      0
    }
  })
}

pub spec fn untaught_on(enrolments: [Enrolment], day: Date) -> Int {
  enrolments.sum(enrolment => {
    if is_during(day, enrolment.days) { enrolment.class.untaught_lessons(day) } else { 0 }
  })
}

pub spec fn no_teacher_on(enrolments: [Enrolment], day: Date) -> Int {
  claim result >= 0

  enrolments.sum(enrolment => {
    if is_during(day, enrolment.days) { enrolment.class.no_teacher_lessons(day) } else { 0 }
  })
}

// If `outcome` says that the pupil had no class or no timetable on this day, their records agree.
pub spec fn is_borne_out(
  enrolments: [Enrolment],
  day: Date,
  class_id: Int?,
  outcome: Outcome,
) -> Bool {
  match outcome {
    :untaught(:no_class) => every enrolment in enrolments { not is_during(day, enrolment.days) }
    :untaught(:no_timetable) => any enrolment in enrolments {
      is_during(day, enrolment.days)
        and class_id == enrolment.class.id
        and not enrolment.class.has_timetable(day)
    }
    else => true
  }
}

// These five are about the days from `start` to the one before `end`. The lessons that a pupil had
// are those that were given while they were `:present`.
pub spec fn Pupil.was_taught_by(
  self,
  teacher_id: Int,
  start: Date,
  end: Date,
  attendance: Attendance,
) -> Bool {
  any day in start.through(end) {
    day != end and lessons_with(@enrolments, teacher_id, day, attendance) > 0
  }
}

pub spec fn Pupil.parts_with(
  self,
  teacher_id: Int,
  start: Date,
  end: Date,
  attendance: Attendance,
) -> Int {
  start.through(end)
    .sum(day => if day == end { 0 } else { parts_on(@enrolments, teacher_id, day, attendance) })
}

pub spec fn Pupil.lessons_given(self, start: Date, end: Date, attendance: Attendance) -> Int {
  start.through(end)
    .sum(day => if day == end { 0 } else { lessons_on(@enrolments, day, attendance) })
}

pub spec fn Pupil.untaught_lessons(self, start: Date, end: Date) -> Int {
  start.through(end).sum(day => if day == end { 0 } else { untaught_on(@enrolments, day) })
}

pub spec fn Pupil.no_teacher_lessons(self, start: Date, end: Date) -> Int {
  claim result >= 0

  start.through(end).sum(day => if day == end { 0 } else { no_teacher_on(@enrolments, day) })
}

fn events_on(enrolments: [Enrolment], day: Date) -> List<Event> {
  claim every event in result {
    is_borne_out(enrolments, event.day, event.class_id, event.outcome)
  }

  claim result.count(event => event.outcome.is_untaught_lesson()) == untaught_on(enrolments, day)
  claim result.count(event => event.outcome.had_no_teacher()) == no_teacher_on(enrolments, day)
  claim every attendance: Attendance {
    result.count(event => event.outcome.is_taught(attendance))
      == lessons_on(enrolments, day, attendance)
  }

  claim every id: Int, attendance: Attendance {
    result.sum(event => event.outcome.part_of(id, attendance))
      == parts_on(enrolments, id, day, attendance)
  }

  claim every id: Int, attendance: Attendance {
    result.count(event => event.outcome.is_taught_by(id, attendance))
      == lessons_with(enrolments, id, day, attendance)
  }

  if not enrolments.any(enrolment => enrolment.days.has(day)) {
    return [Event { day, class_id: none, outcome: :untaught(:no_class) }]
  }

  var events = List<Event>()
  for at, enrolment in enrolments {
    invariant events.count(event => event.outcome.is_untaught_lesson())
      == untaught_on(enrolments[..at], day)
    invariant events.count(event => event.outcome.had_no_teacher())
      == no_teacher_on(enrolments[..at], day)
    invariant every attendance: Attendance {
      events.count(event => event.outcome.is_taught(attendance))
        == lessons_on(enrolments[..at], day, attendance)
    }

    if enrolment.days.has(day) {
      events.append(events_in(enrolment.class, day, enrolment.absences))
    }
  }

  events
}

fn events_in(class: Class, day: Date, absences: [Absence]) -> List<Event> {
  claim result.count(event => event.outcome.is_untaught_lesson()) == class.untaught_lessons(day)
  claim result.count(event => event.outcome.had_no_teacher()) == class.no_teacher_lessons(day)
  claim every attendance: Attendance {
    result.count(event => event.outcome.is_taught(attendance))
      == class.lessons_given(day, absences, attendance)
  }

  claim every id: Int, attendance: Attendance {
    result.sum(event => event.outcome.part_of(id, attendance))
      == class.parts_given(id, day, absences, attendance)
  }

  claim every id: Int, attendance: Attendance {
    result.count(event => event.outcome.is_taught_by(id, attendance))
      == class.lessons_given_by(id, day, absences, attendance)
  }

  class.outcomes_on(day, absences).map(outcome => Event { day, class_id: class.id, outcome })
}

// `end` is left out, so that a lesson on the day of an assessment belongs to one span only.
pub fn Pupil.history(self, start: Date, end: Date) -> List<Event> {
  claim every event in result {
    is_borne_out(@enrolments, event.day, event.class_id, event.outcome)
  }

  claim result.count(event => event.outcome.is_untaught_lesson()) == @untaught_lessons(start, end)
  claim result.count(event => event.outcome.had_no_teacher()) == @no_teacher_lessons(start, end)
  claim every attendance: Attendance {
    result.count(event => event.outcome.is_taught(attendance))
      == @lessons_given(start, end, attendance)
  }

  claim every id: Int, attendance: Attendance {
    result.sum(event => event.outcome.part_of(id, attendance))
      == @parts_with(id, start, end, attendance)
  }

  claim every id: Int, attendance: Attendance {
    result.count(event => event.outcome.is_taught_by(id, attendance))
      == start.through(end).sum(day => {
        if day == end { 0 } else { lessons_with(@enrolments, id, day, attendance) }
      })
  }

  days = start.through(end)
  var events = List<Event>()
  for at, day in days {
    invariant every id: Int, attendance: Attendance {
      events.sum(event => event.outcome.part_of(id, attendance)) == days[..at].sum(done => {
        if done == end { 0 } else { parts_on(@enrolments, id, done, attendance) }
      })
    }

    invariant every id: Int, attendance: Attendance {
      events.count(event => event.outcome.is_taught_by(id, attendance)) == days[..at].sum(done => {
        if done == end { 0 } else { lessons_with(@enrolments, id, done, attendance) }
      })
    }

    if day != end { events.append(events_on(@enrolments, day)) }
  }

  events
}

fn taught_lessons(events: [Event], attendance: Attendance) -> List<Teachers> {
  claim result.size == events.count(event => event.outcome.is_taught(attendance))
  claim every id: Int {
    parts_taught(result, id) == events.sum(event => event.outcome.part_of(id, attendance))
  }

  claim every id: Int {
    result.count(teachers => teachers.has(id))
      == events.count(event => event.outcome.is_taught_by(id, attendance))
  }

  events.filter_map(event => {
    if event.outcome is :taught(teachers, actual) and actual == attendance {
      teachers
    } else {
      none
    }
  })
}

// These are just the lessons that were given in those days while the pupil was present, or absent.
spec fn Pupil.are_lessons(
  self,
  lessons: [Teachers],
  start: Date,
  end: Date,
  attendance: Attendance,
) -> Bool {
  lessons.size == @lessons_given(start, end, attendance)
    and every id: Int {
      parts_taught(lessons, id) == @parts_with(id, start, end, attendance)
    }
    and every id: Int {
      lessons.any(teachers => teachers.has(id)) == @was_taught_by(id, start, end, attendance)
    }
}

pub fn Pupil.lessons_between(self, start: Date, end: Date) -> PupilLessons {
  claim @are_lessons(result.had, start, end, :present)
  claim @are_lessons(result.absent_from, start, end, :absent)
  claim result.no_teacher == @no_teacher_lessons(start, end)

  events = @history(start, end)
  (had, absent_from) = (taught_lessons(events, :present), taught_lessons(events, :absent))
  prove every id: Int {
    (had.count(teachers => teachers.has(id)) > 0) == @was_taught_by(id, start, end, :present)
  }

  prove every id: Int {
    (absent_from.count(teachers => teachers.has(id)) > 0) == @was_taught_by(id, start, end, :absent)
  }

  PupilLessons {
    had,
    absent_from,
    no_teacher: events.count(event => event.outcome.had_no_teacher()),
  }
}

pub fn Pupil.is_measured(self) -> Bool { @before is not none and @after is not none }

// Returns none if the pupil is unmeasured.
pub fn Pupil.progress(self) -> Progress? {
  claim (result is none) == (@before is none or @after is none)
  claim if result is some(progress) and @before is some(before) and @after is some(after) {
    progress.change.units == after.points.units - before.points.units
      and progress.shares.sum(share => share.points.units) == progress.change.units
  }

  // A teacher has a share if, and only if, they gave this pupil a lesson between the assessments.
  claim if result is some(progress) and @before is some(before) and @after is some(after) {
    every id: Int {
      progress.shares.any(share => share.teacher_id == id)
        == @was_taught_by(id, before.taken_on, after.taken_on, :present)
    }
  }

  // They have only one, and it follows their part of the pupil's lessons.
  claim if result is some(progress) { progress.shares.all_distinct(share => share.teacher_id) }
  claim if result is some(progress) {
    every share in progress.shares { share.parts <= progress.lessons.had.size * parts_per_lesson }
  }

  claim if result is some(progress) and @before is some(before) and @after is some(after) {
    had = @lessons_given(before.taken_on, after.taken_on, :present)
    progress.lessons.had.size == had and every share in progress.shares {
      if share.teacher_id is some(id) {
        share.parts == @parts_with(id, before.taken_on, after.taken_on, :present)
          and shares.is_in_proportion(share.points, progress.change, share.parts, had)
      } else {
        had == 0 and share.parts == 0
      }
    }
  }

  claim if result is some(progress) and @before is some(before) and @after is some(after) {
    @are_lessons(progress.lessons.absent_from, before.taken_on, after.taken_on, :absent)
      and progress.lessons.no_teacher == @no_teacher_lessons(before.taken_on, after.taken_on)
  }

  (before, after) = (try @before, try @after)
  change: Points = after.points - before.points
  between = @lessons_between(before.taken_on, after.taken_on)
  divided = shares.divide(change, between.had)
  Progress { change, lessons: between, shares: divided }
}
