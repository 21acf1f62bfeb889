// The days and periods by which records are dated.
import json { Json }
import sql { Row }
import time { Date }

// A year outside this range is a slip of the keyboard.
pub type Day = Date where 2000 <= it.year <= 2099, "must be in the years 2000 to 2099"

// Monday is 1.
pub type Weekday = Int where 1 <= it <= 7

// A lesson's place in the school day.
pub type Period = Int where 1 <= it <= 12

// Both ends are included. With no last day, it lasts until further notice.
pub data Days { first_day: Day, last_day: Day? = none }
  where first_day <= (last_day else first_day), "can't end before it begins"

pub Days is Json { writes_null = true }
pub Days is Row

// Armenia is four hours ahead of UTC all year.
pub fn today() -> Date { time.date(Clock.now() + 4h) }

pub spec fn is_during(day: Date, days: Days) -> Bool {
  not day < days.first_day and not (days.last_day is some(last) and last < day)
}

pub fn Days.has(self, day: Date) -> Bool {
  claim result == is_during(day, self)

  @first_day <= day and day <= (@last_day else day)
}
