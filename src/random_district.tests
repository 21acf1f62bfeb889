// Sends the server a random district's records, and checks its replies against model.tests.
import format
import json { Json }
import random { Rng }
import server/scenarios { Reply, TestClient }
import ./clients { Person, School, add_assessment, adviser, delete_score, list_scores, report }
import ./model {
  Absence, Leave, District, Gap, Listing, Post, Range, Shut, Sitting, Weekly, date, final_day,
}
import ./replies { ids_listed }

type Amount = Decimal(2)

// ## Making a district

fn random_range(edit rng: Rng, longest: Int) -> Range {
  first = 1 + rng.below(45)
  Range { first, last: min(first + rng.below(longest), final_day) }
}

fn maybe(edit rng: Rng, value: Int) -> Int? {
  if rng.below(3) == 0 { value } else { none }
}

fn field(name: Str, value: Int?) -> Text { "'{name}':{json.encode(value)}" }

fn fields(range: Range) -> Text {
  "'first_day':'{date(range.first)}'"
    + if range.last is some(day) { ",'last_day':'{date(day)}'" } else { "" }
}

// Random records often clash, and the model keeps only those that the server took.
fn is_taken(reply: Reply) -> Bool {
  expect reply.status() is 201 | 409
  reply.status() == 201
}

fn add_class(edit district: District, edit rng: Rng, school: School, teachers: [Person]) {
  class = school.add_class("{district.school_of.size}")
  district.school_of[class] = school.id

  // Few weekdays and periods are used, so that records meet.
  for n in 0..4 {
    range = if n == 0 {
      Range { first: 1 + rng.below(15), last: none }
    } else {
      random_range(edit rng, 40)
    }

    (weekday, period) = (1 + rng.below(3), 1 + rng.below(2))
    if is_taken(school.schedule(class, weekday, period, fields(range))) {
      district.timetable.push(Weekly { class, weekday, period, range })
    }
  }

  shut = Shut { school: school.id, class: maybe(edit rng, class), range: random_range(edit rng, 5) }
  _ = school.close("{field("class_id", shut.class)},{fields(shut.range)}")
  district.closures.push(shut)

  for n in 0..3 {
    range = if n == 0 { Range { first: 1, last: none } } else { random_range(edit rng, 40) }
    (some_weekday, some_period) = (1 + rng.below(3), 1 + rng.below(2))
    (weekday, period) = (maybe(edit rng, some_weekday), maybe(edit rng, some_period))
    teacher = teachers[rng.below(teachers.size)]
    reply = school.assign(
      teacher,
      class,
      "{field("weekday", weekday)},{field("period", period)},{fields(range)}",
    )
    if not is_taken(reply) { continue }

    post = Post { id: reply.int_at("id"), class, teacher: teacher.id, weekday, period, range }
    for _ in 0..3 { add_leave(edit district, edit rng, school, post, teachers) }
    district.posts.push(post)
  }
}

fn add_leave(
  edit district: District,
  edit rng: Rng,
  school: School,
  post: Post,
  teachers: [Person],
) {
  drawn = teachers[rng.below(teachers.size)]
  substitute: Person? = if drawn.id == post.teacher { none } else { drawn }
  (period, range) = (maybe(edit rng, post.period else 1), random_range(edit rng, 10))
  if is_taken(school.cover(post.id, substitute, "{field("period", period)},{fields(range)}")) {
    district.leaves.push(Leave { post: post.id, substitute: substitute?.id, period, range })
  }
}

fn sit(edit rng: Rng, assessment: Int, pupil: Int, opens: Int) -> Sitting? {
  if rng.below(8) == 0 { return none }

  sitting = Sitting { day: opens + rng.below(5), hundredths: rng.below(10_001) }
  points = Amount.units(sitting.hundredths).text()
  expect clients.score(adviser(), assessment, pupil, date(sitting.day), points).status() == 204
  sitting
}

fn add_pupil(edit district: District, edit rng: Rng, schools: [School]) {
  pupil = schools[0].add_pupil("P{district.pupils.size}")
  district.pupils.push(pupil)

  var first = 1 + rng.below(12)
  while first <= 55 and rng.below(8) > 0 {
    class = district.school_of.keys()[rng.below(district.school_of.size)]
    school = schools.first_where(each_school => each_school.id == district.school_of[class])
      else panic("its school")
    range = Range { first, last: min(first + rng.below(50), final_day) }
    id = school.enrol(pupil, class, fields(range)).int_at("id")
    district.listings.push(Listing { id, pupil, class, range })
    first = (range.last else final_day) + 1 + rng.below(3)
  }

  if sit(edit rng, 1, pupil, model.first_opens) is some(sitting) {
    district.first_sittings[pupil] = sitting
  }

  if sit(edit rng, 2, pupil, model.second_opens) is some(sitting) {
    district.second_sittings[pupil] = sitting
  }
}

// Returns the district, which has no absences yet, with its teachers and schools. Its assessments
// have the ids 1 and 2.
pub fn set_up(seed: Int) -> (District, List<Person>, List<School>) {
  for (opens, closes) in [
    (model.first_opens, model.first_closes),
    (model.second_opens, model.second_closes),
  ] {
    _ = add_assessment("From {opens}", fields(Range { first: opens, last: closes }))
  }

  teachers = List.filled_by(4, n => clients.add_teacher("T{n}"))
  schools = List.filled_by(2, n => clients.add_school("S{n}"))
  var rng = random.new(u64(seed)), district = District {}
  for n in 0..3 { add_class(edit district, edit rng, schools[n % 2], teachers) }
  for _ in 0..20 { add_pupil(edit district, edit rng, schools) }
  (district, teachers, schools)
}

// Tries up to three absences on each of the class lists' entries, and now and then a long one.
fn add_absences(edit district: District, schools: [School], seed: Int) {
  var rng = random.new(u64(1000 + seed))
  for listing in copy district.listings {
    school = schools.first_where(each_school => each_school.id == district.school_of[listing.class])
      else panic("its school")
    (joined, left) = (listing.range.first, listing.range.last else final_day)
    for _ in 0..rng.below(4) {
      first = joined + rng.below(left - joined + 1)
      range = Range {
        first,
        last: min(first + rng.below(if rng.below(4) == 0 { 50 } else { 8 }), left),
      }

      some_period = 1 + rng.below(2)
      period = maybe(edit rng, some_period)
      reply = school.mark_absent(listing.id, "{field("period", period)},{fields(range)}")
      if is_taken(reply) {
        district.absences.push(Absence { id: reply.int_at("id"), listing, period, range })
      }
    }
  }
}

// ## Checking the reports

data SentShare { teacher_id: Int?, lessons: Amount, points: Amount }

data SentPupil {
  pupil_id: Int,
  status: Text,
  change: Amount?,
  shares: List<SentShare>,
  untaught: List<Gap>,
}

data SentPupils is Json { items: List<SentPupil> }

data SentResult { weighted_change: Amount, credited: Amount }

data SentTeacher {
  teacher_id: Int,
  measured_pupils: Int,
  counted_pupils: Int,
  unmeasured_pupils: Int,
  lessons: Amount,
  absent_lessons: Amount,
  result: SentResult?,
}

data SentTeachers is Json {
  measured_pupils: Int,
  unmeasured_pupils: Int,
  teachers: List<SentTeacher>,
}

data SentStretch { gap: format.Flat<Gap>, pupil_ids: List<Int> }
data SentStretches is Json { stretches: List<SentStretch> }

fn fetch<T: Json + Owned>(name: Str) -> T { json.decode<T>(report(name).body) }

fn fetch_stretches(client: TestClient, reason: Str) -> List<SentStretch> {
  query = if reason.is_empty() { "" } else { "&reason={reason}" }
  json.decode<SentStretches>(report("untaught", query, by: client).body).stretches
}

// Whether `sent` is `hundredths / divisor`, to the nearest hundredth.
fn is_nearest(sent: Amount, hundredths: Int, divisor: Int) -> Bool {
  2 * (sent.units * divisor - hundredths).abs() <= divisor
}

fn check_pupil(district: District, sent: SentPupil) {
  expect sent.untaught == district.gaps(sent.pupil_id)
  change = district.change(sent.pupil_id) else {
    expect sent.status == "unmeasured" and sent.change is none and sent.shares.is_empty()
    return
  }

  expect sent.status == "measured" and sent.change == Amount.units(change)
  expect sent.shares.sum(share => share.points.units) == change

  twelfths = district.twelfths(sent.pupil_id)
  expect sent.shares.size == max(twelfths.size, 1)
  expect sent.shares.filter_map(share => share.teacher_id).sorted() == twelfths.keys().sorted()
  whole = twelfths.values().sum()
  for share in sent.shares {
    theirs = twelfths[share.teacher_id else continue]
    expect is_nearest(share.lessons, 100 * theirs, 12)
    expect (share.points.units * whole - change * theirs).abs() < whole
  }
}

fn check_teacher(district: District, sent: SentTeacher, sent_pupils: [SentPupil]) {
  var measured = 0, unmeasured = 0, weight = 0, weighted = 0
  for pupil in district.pupils {
    twelfths = district.twelfths(pupil).get(sent.teacher_id) else continue
    change = district.change(pupil) else {
      unmeasured += 1
      continue
    }

    measured += 1
    weight += twelfths
    weighted += twelfths * change
  }

  expect (sent.measured_pupils, sent.unmeasured_pupils) == (measured, unmeasured)
  expect is_nearest(sent.lessons, 100 * weight, 12)

  with_both_scores = district.pupils.filter(pupil => district.change(pupil) is not none)
  absent =
    with_both_scores.sum(pupil => district.twelfths(pupil, "absent").get(sent.teacher_id) else 0)
  expect is_nearest(sent.absent_lessons, 100 * absent, 12)

  counted = district.pupils.count(pupil => district.counts_for(sent.teacher_id, pupil))
  expect sent.counted_pupils == counted
  expect (sent.result is none) == (counted < 10)
  if sent.result is some(found) {
    expect is_nearest(found.weighted_change, weighted, weight)
    theirs = sent_pupils.flat_map(
      pupil => pupil.shares.filter(share => share.teacher_id == sent.teacher_id)
    )
    expect found.credited == theirs.sum(share => share.points)
  }
}

pub fn check_reports(district: District, schools: [School]) {
  reported = district.pupils.filter(pupil => district.is_reported(pupil))
  pupils = fetch<SentPupils>("pupils").items
  expect pupils.map(pupil => pupil.pupil_id) == reported
  for pupil in pupils { check_pupil(district, pupil) }

  SentTeachers { measured_pupils, unmeasured_pupils, teachers } = fetch<SentTeachers>("teachers")
  expect measured_pupils == reported.count(pupil => district.change(pupil) is not none)
  expect unmeasured_pupils == reported.count(pupil => district.change(pupil) is none)
  taught = Set.of(
    reported.flat_map(
      pupil => district.twelfths(pupil).keys() + district.twelfths(pupil, "absent").keys()
    )
  )
  expect teachers.map(teacher => teacher.teacher_id) == taught.keys().sorted()
  for teacher in teachers { check_teacher(district, teacher, pupils) }

  for is_absent in [false, true] {
    check_stretches(adviser(), reported, is_absent, pupil => district.gaps(pupil))
    for school in schools {
      check_stretches(
        school.clerk,
        reported,
        is_absent,
        pupil => district.gaps_in_school(pupil, school.id),
      )
    }
  }
}

fn check_stretches(
  client: TestClient,
  reported: [Int],
  is_absent: Bool,
  gaps_of: fn(Int) -> List<Gap>,
) {
  stretches = fetch_stretches(client, if is_absent { "absent" } else { "" })
  for pupil in reported {
    theirs = stretches.filter(line => line.pupil_ids.has(pupil)).map(line => line.gap.value)
    gaps = gaps_of(pupil).filter(gap => (gap.reason == "absent") == is_absent)
    for gap in theirs + gaps {
      expect theirs.count(other => other == gap) == gaps.count(other => other == gap)
    }
  }

  // A line lists at least one pupil, and none twice or from outside the report.
  for line in stretches {
    expect not line.pupil_ids.is_empty()
    expect line.pupil_ids == reported.filter(pupil => line.pupil_ids.has(pupil))
  }

  expect stretches.map(line => line.gap.value.first_day).is_sorted()
}

// Adds absences, and checks what they mustn't change against the earlier replies, with no model.
pub fn check_adding_absences(edit district: District, schools: [School], seed: Int) {
  before = fetch<SentPupils>("pupils").items
  untaught = report("untaught").body
  add_absences(edit district, schools, seed)

  expect report("untaught").body == untaught
  after = fetch<SentPupils>("pupils").items
  expect after.size == before.size
  for at, pupil in after {
    expect pupil.untaught.filter(gap => gap.reason != "absent") == before[at].untaught
    if not district.absences.any(absence => absence.listing.pupil == pupil.pupil_id) {
      expect pupil == before[at]
    }
  }
}

// Deletes every score, and checks with no model that each clerk already had just the lines that the
// adviser then gets for their school, in the same order.
pub fn check_deleting_scores(district: District, schools: [School]) {
  reasons = ["", "no_class", "no_timetable", "closed", "no_teacher", "absent"]
  before = schools.map(school => reasons.map(reason => fetch_stretches(school.clerk, reason)))
  for (assessment, sittings) in [(1, district.first_sittings), (2, district.second_sittings)] {
    for pupil, _ in sittings {
      expect delete_score(adviser(), assessment, pupil).status() == 204
    }
  }

  for r, reason in reasons {
    all = fetch_stretches(adviser(), reason)
    for s, school in schools {
      theirs = all.filter(
        line => line.gap.value.class_id is some(class) and district.school_of[class] == school.id
      )
      expect before[s][r] == theirs and fetch_stretches(school.clerk, reason) == theirs
    }
  }
}

// ## Checking the pupils and absences that teachers see

fn check_list_of_pupils(district: District, teacher: Person) {
  days = List.filled_by(final_day, n => n + 1)
  theirs =
    district.pupils.filter(pupil => days.any(day => district.has_pupil(teacher.id, pupil, day)))
  expect ids_listed(teacher.client, "/pupils") == theirs
}

fn check_list_of_absences(district: District, teacher: Person) {
  theirs = district.absences.filter(absence => district.may_see(teacher.id, absence))
  expect ids_listed(teacher.client, "/absences") == theirs.map(absence => absence.id)
}

pub fn check_lists(district: District, teachers: [Person]) {
  for teacher in teachers {
    check_list_of_pupils(district, teacher)
    check_list_of_absences(district, teacher)
  }
}

// ## Checking who has each score

fn may_see(district: District, teacher: Person, pupil: Int) -> Bool {
  district.first_sittings.get(pupil) is some(sitting)
    and district.has_pupil(teacher.id, pupil, sitting.day)
}

fn may_change(district: District, teacher: Person, pupil: Int) -> Bool {
  district.first_sittings.get(pupil) is some(sitting)
    and district.may_score(teacher.id, pupil, sitting.day)
}

fn try_to_score(edit district: District, teacher: Person, pupil: Int, sitting: Sitting) {
  status = if district.is_first_locked {
    409
  } else if not district.may_score(teacher.id, pupil, sitting.day) {
    403
  } else if sitting.day < model.first_opens or sitting.day > model.first_closes {
    409
  } else if district.first_sittings.has(pupil) and not may_change(district, teacher, pupil) {
    403
  } else {
    204
  }

  points = Amount.units(sitting.hundredths).text()
  expect clients.score(teacher.client, 1, pupil, date(sitting.day), points).status() == status
  if status == 204 { district.first_sittings[pupil] = sitting }
}

fn try_to_delete(edit district: District, teacher: Person, pupil: Int) {
  status = if district.is_first_locked {
    409
  } else if may_change(district, teacher, pupil) {
    204
  } else {
    404
  }

  expect delete_score(teacher.client, 1, pupil).status() == status
  if status == 204 { _ = district.first_sittings.swap_remove(pupil) }
}

data SentScore { pupil_id: Int, taken_on: Text, points: Amount }
data SentScores is Json { items: List<SentScore> }

fn check_list_of_scores(district: District, teacher: Person) {
  theirs = district.pupils.filter(pupil => may_see(district, teacher, pupil)).map(pupil_id => {
    sitting = district.first_sittings[pupil_id]
    SentScore { pupil_id, taken_on: date(sitting.day), points: Amount.units(sitting.hundredths) }
  })

  expect json.decode<SentScores>(list_scores(teacher.client, 1).body).items == theirs
}

// Each teacher lists their first scores, and tries to enter or delete every pupil's.
pub fn check_scores(edit district: District, teachers: [Person], seed: Int) {
  var rng = random.new(u64(seed))
  for teacher in teachers {
    check_list_of_scores(district, teacher)
    for pupil in copy district.pupils {
      if rng.below(4) == 0 {
        try_to_delete(edit district, teacher, pupil)
      } else {
        // This runs from the day before the assessment to the day after it.
        day = model.first_opens - 1 + rng.below(7)
        try_to_score(edit district, teacher, pupil, Sitting { day, hundredths: rng.below(10_001) })
      }
    }
  }
}

// ## Checking cover for one period

fn maybe_endless(edit rng: Rng, longest: Int) -> Range {
  range = random_range(edit rng, longest)
  Range { ..range, last: if rng.below(5) == 0 { none } else { range.last } }
}

// Two classes get random timetables. Each cover is sent as a new record and as a correction, with
// nothing else in its way, so it has to be taken exactly when it has a lesson.
pub fn check_cover_for_periods(seed: Int) {
  (school, teacher) = (clients.add_school("Goris"), clients.add_teacher("Anna"))
  var rng = random.new(u64(seed)), district = District {}
  always = Range { first: 1, last: none }
  for name in ["2A", "2B"] {
    class = school.add_class(name)
    for _ in 0..8 {
      (weekday, period, range) = (1 + rng.below(7), 1 + rng.below(2), maybe_endless(edit rng, 25))
      if is_taken(school.schedule(class, weekday, period, fields(range))) {
        district.timetable.push(Weekly { class, weekday, period, range })
      }
    }

    weekday = if name == "2A" { none } else { district.timetable.last()?.weekday }
    id = school.assign(teacher, class, "{field("weekday", weekday)},{fields(always)}").int_at("id")
    district.posts.push(Post {
      id,
      class,
      teacher: teacher.id,
      weekday,
      period: none,
      range: always,
    })
  }

  for _ in 0..40 {
    (post, period, range) =
      (district.posts[rng.below(2)], 1 + rng.below(2), maybe_endless(edit rng, 9))
    has_lesson = district.has_lesson(post, period, range)
    added = school.cover(post.id, none, "'period':{period},{fields(range)}")
    expect added.status() == if has_lesson { 201 } else { 409 }
    if has_lesson { _ = school.clerk.delete("/covers/{added.int_at("id")}") }

    if not district.has_lesson(post, period, always) { continue }
    id = school.cover(post.id, none, "'period':{period},{fields(always)}").int_at("id")
    expect school.redate("/covers/{id}", fields(range)) == if has_lesson { 204 } else { 409 }
    _ = school.clerk.delete("/covers/{id}")
  }
}
