// A plain model of a district, written from SPEC.md, README.md and NOTES.md. It shares no code with
// the server. A day is a number, and day 1 is Tuesday, 2026-09-01. A score is in hundredths.

pub data Range { first: Int, last: Int? }

pub data Listing { id: Int, pupil: Int, class: Int, range: Range }
pub data Weekly { class: Int, weekday: Int, period: Int, range: Range }
pub data Shut { school: Int, class: Int?, range: Range }
pub data Post { id: Int, class: Int, teacher: Int, weekday: Int?, period: Int?, range: Range }
pub data Leave { post: Int, substitute: Int?, period: Int?, range: Range }
pub data Absence { id: Int, listing: Listing, period: Int?, range: Range }
pub data Sitting { day: Int, hundredths: Int }

pub data District {
  school_of: Map<Int, Int> = Map(),
  pupils: List<Int> = [],
  listings: List<Listing> = [],
  timetable: List<Weekly> = [],
  closures: List<Shut> = [],
  posts: List<Post> = [],
  leaves: List<Leave> = [],
  absences: List<Absence> = [],
  first_sittings: Map<Int, Sitting> = Map(),
  second_sittings: Map<Int, Sitting> = Map(),
  is_first_locked: Bool = false,
}

// This is 31 October. A record that ends does so by then, and every record has begun.
pub const final_day = 61

// The two assessments' days.
pub const first_opens = 8
pub const first_closes = 12
pub const second_opens = 43
pub const second_closes = 47

pub fn date(day: Int) -> Text {
  if day <= 30 { "2026-09-{day.zero_pad(2)}" } else { "2026-10-{(day - 30).zero_pad(2)}" }
}

fn Range.has(self, day: Int) -> Bool { @first <= day and not (@last is some(last) and day > last) }

pub fn District.is_reported(self, pupil: Int) -> Bool {
  for day in first_opens..=second_closes {
    if @class_on(pupil, day) is not none { return true }
  }

  @first_sittings.has(pupil) or @second_sittings.has(pupil)
}

pub fn District.change(self, pupil: Int) -> Int? {
  (try @second_sittings.get(pupil)).hundredths - (try @first_sittings.get(pupil)).hundredths
}

fn District.class_on(self, pupil: Int, day: Int) -> Int? {
  @listings.first_where(listing => listing.pupil == pupil and listing.range.has(day))?.class
}

// The teacher had the pupil's class on this day, whether or not it had a lesson.
pub fn District.has_pupil(self, teacher: Int, pupil: Int, day: Int) -> Bool {
  class = @class_on(pupil, day) else return false
  @posts.filter(post => post.class == class).any(post => {
    (post.teacher == teacher and post.range.has(day))
      or @leaves.any(
        away => away.post == post.id and away.substitute == teacher and away.range.has(day)
      )
  })
}

// The absence includes a day when the teacher was assigned to its class, or stood in there.
pub fn District.may_see(self, teacher: Int, absence: Absence) -> Bool {
  for day in absence.range.first..=(absence.range.last else final_day) {
    if @has_pupil(teacher, absence.listing.pupil, day) { return true }
  }

  false
}

// The teacher stood in for someone in the pupil's class on this day, or had an assignment there
// that wasn't wholly covered.
pub fn District.may_score(self, teacher: Int, pupil: Int, day: Int) -> Bool {
  class = @class_on(pupil, day) else return false
  for post in @posts {
    if post.class != class or not post.range.has(day) { continue }

    leaves = @leaves.filter(away => away.post == post.id and away.range.has(day))
    if leaves.any(away => away.substitute == teacher) { return true }

    is_wholly_covered = leaves.any(away => away.period is none or away.period == post.period)
    if post.teacher == teacher and not is_wholly_covered { return true }
  }

  false
}

// The class has a lesson in this period on one of these days, and on the post's weekday if it has
// one.
pub fn District.has_lesson(self, post: Post, period: Int, range: Range) -> Bool {
  // Every week after the final day is like the first.
  for day in range.first..=(range.last else final_day + 7) {
    weekday = day % 7 + 1
    if (post.weekday else weekday) != weekday { continue }

    for weekly in @timetable {
      if (weekly.class, weekly.weekday, weekly.period) == (post.class, weekday, period)
          and weekly.range.has(day) {
        return true
      }
    }
  }

  false
}

fn District.in_the_room(self, class: Int, day: Int, period: Int) -> List<Int> {
  var present = List<Int>(), absent = List<Int>()
  for post in @posts {
    if post.class != class or not post.range.has(day) { continue }
    if post.weekday is some(weekday) and weekday != day % 7 + 1 { continue }
    if post.period is some(only) and only != period { continue }

    leave = @leaves.first_where(away => {
      away.post == post.id
        and away.range.has(day)
        and (away.period is none or away.period == period)
    })

    if leave is some(away) {
      absent.push(post.teacher)
      if away.substitute is some(substitute) { present.push_unique(substitute) }
    } else {
      present.push_unique(post.teacher)
    }
  }

  present.filter(teacher => not absent.has(teacher))
}

fn District.is_absent(self, pupil: Int, day: Int, period: Int) -> Bool {
  @absences.any(absence => {
    absence.listing.pupil == pupil
      and absence.range.has(day)
      and (absence.period is none or absence.period == period)
  })
}

// `why_not` is empty for a lesson that the pupil had. On a day with no class or no timetable,
// `since` is the last day on which the pupil had both.
pub data Entry {
  day: Int,
  class: Int?,
  teachers: List<Int> = [],
  why_not: Text = "",
  since: Int = 0,
}

pub fn District.diary(self, pupil: Int) -> List<Entry> {
  start = @first_sittings.get(pupil)?.day else first_closes
  end = @second_sittings.get(pupil)?.day else second_opens

  var diary = List<Entry>(), since = 0
  for day in start..end {
    class = @class_on(pupil, day) else {
      diary.push(Entry { day, class: none, why_not: "no_class", since })
      continue
    }

    timetable = @timetable.filter(weekly => weekly.class == class and weekly.range.has(day))
    if timetable.is_empty() {
      diary.push(Entry { day, class, why_not: "no_timetable", since })
    } else {
      since = day
    }

    is_closed = @closures.any(shut => {
      shut.school == @school_of[class] and (shut.class else class) == class and shut.range.has(day)
    })

    for period in 1..=12 {
      if not timetable.any(weekly => weekly.weekday == day % 7 + 1 and weekly.period == period) {
        continue
      }

      teachers = if is_closed { List<Int>() } else { @in_the_room(class, day, period) }
      why_not = if is_closed {
        "closed"
      } else if teachers.is_empty() {
        "no_teacher"
      } else if @is_absent(pupil, day, period) {
        "absent"
      } else {
        ""
      }

      diary.push(Entry { day, class, teachers, why_not })
    }
  }

  diary
}

// Each teacher's lessons with the pupil, in twelfths, which is exact for up to four teachers.
// With "absent", it's those that they gave while the pupil was away.
pub fn District.twelfths(self, pupil: Int, why_not: Str = "") -> Map<Int, Int> {
  var counts = Map<Int, Int>()
  for entry in @diary(pupil) {
    if entry.why_not != why_not { continue }
    for teacher in entry.teachers { counts.get_or_insert(teacher, 0) += 12 / entry.teachers.size }
  }

  counts
}

// The pupil is measured, and their lessons with the teacher are at least a fifth of those that they
// had, were absent from, or missed for want of a teacher.
pub fn District.counts_for(self, teacher: Int, pupil: Int) -> Bool {
  twelfths = @twelfths(pupil)
  theirs = twelfths.get(teacher) else return false
  absent = @twelfths(pupil, "absent").values().sum()
  no_teacher = 12 * @diary(pupil).count(entry => entry.why_not == "no_teacher")
  @change(pupil) is not none and 5 * theirs >= twelfths.values().sum() + absent + no_teacher
}

pub data Gap { first_day: Text, last_day: Text, class_id: Int?, reason: Text, missed_lessons: Int }

pub fn District.gaps(self, pupil: Int) -> List<Gap> {
  diary = @diary(pupil)
  var gaps = List<Gap>()
  for run in diary.chunks_by(entry => (entry.class, copy entry.why_not, entry.since)) {
    if run[0].why_not == "" { continue }
    gaps.push(Gap {
      first_day: date(run[0].day),
      last_day: date(run[run.size - 1].day),
      class_id: run[0].class,
      reason: run[0].why_not,
      missed_lessons: run.count(entry => entry.why_not is "closed" | "no_teacher" | "absent"),
    })
  }

  gaps
}

// A clerk can't tell who has a score, so they get the pupil's gaps as if there were none.
pub fn District.gaps_in_school(self, pupil: Int, school: Int) -> List<Gap> {
  unscored = District { ..self, first_sittings: Map(), second_sittings: Map() }
  unscored.gaps(pupil).filter(gap => gap.class_id is some(class) and @school_of[class] == school)
}
