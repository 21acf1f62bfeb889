// Short ways to write records in tests. A day is a number in September 2026, whose Mondays are the
// 7th, 14th, 21st and 28th.
import time { Date }
import ./calendar { Day, Days, Period, Weekday }
import ./lessons { Absence, Assignment, Class, Cover, Duty, Slot }
import ./progress { Enrolment, Mark, Pupil, Score }

pub const anna = 1
pub const babken = 2
pub const sona = 3

pub fn sept(day: Int) -> Day { Date.of(2026, 9, day) else panic("September has 30 days") }

pub fn days(first: Int, last: Int) -> Days { Days { first_day: sept(first), last_day: sept(last) } }

pub fn since(first: Int) -> Days { Days { first_day: sept(first) } }

pub fn duty(
  teacher_id: Int,
  covers: [Cover] = [],
  weekday: Weekday? = none,
  period: Period? = none,
  during: Days = since(1),
) -> Duty {
  Duty { assignment: Assignment { teacher_id, days: during, weekday, period }, covers }
}

pub fn cover(substitute_id: Int?, during: Days, period: Period? = none) -> Cover {
  Cover { substitute_id, days: during, period }
}

// It has chess in the first period on Mondays and Thursdays.
pub fn class_with(duties: [Duty], closures: [Days] = [], id: Int = 1) -> Class {
  slots: List<Slot> = [
    Slot { days: since(1), weekday: 1, period: 1 },
    Slot { days: since(1), weekday: 4, period: 1 },
  ]
  Class { id, slots, closures, duties }
}

pub fn absence(during: Days, period: Period? = none) -> Absence { Absence { days: during, period } }

pub fn enrolment(class: Class, during: Days = since(1), absences: [Absence] = []) -> Enrolment {
  Enrolment { days: during, class: Frozen.of(class), absences }
}

// They're assessed on the 7th and the 21st, so `class_with` has lessons on the 7th, 10th, 14th and
// 17th in between.
pub fn pupil(enrolments: [Enrolment], before: Mark? = 40, after: Mark? = 52, id: Int = 1) -> Pupil {
  Pupil {
    id,
    enrolments,
    before: before.map(points => Score { taken_on: sept(7), points }),
    after: after.map(points => Score { taken_on: sept(21), points }),
  }
}
