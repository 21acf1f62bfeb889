// Who is calling, and which rows they may reach. A statement can only take a table from one of
// these functions, so a handler can't forget the rule.

import error
import format { Flat }
import json { Json }
import keys
import sql { Row, Rows }
import server/auth
import server/db { Tx }
import server/http { SignedIn, Staff }
import server/row
import server/tables
import server/verbs
import ./calendar { Day, Days, Period }

// ## Callers

// In order of rank, since the library knows a role by its number.
pub type Role = teacher | clerk | adviser
pub Role is Json
pub Role is Row

pub type Adviser = Staff<Text>

// A migration adds this account, which is an adviser's.
const admin_id: Str = "1"

data TokenOwner is Row { id: Int, role: Role }

// The admin's token is a setting. Every other is stored, as its hash.
pub fn sign_in(request: http.SignInRequest, admin_token: keys.Key) -> auth.SignIn<Text> {
  proof = auth.verify_key("ADMIN_TOKEN", request.bearer(), admin_token) catch e {
    return auth.key_unavailable(e)
  }

  if proof is not none {
    return auth.by_proof_lookup(proof, _ => :found(copy admin_id, Int(Role.adviser)))
  }

  auth.by_hash(request.bearer(), hash => {
    owner = Accounts.whole().find_by_token<TokenOwner>("token_hash", hash) else return :unknown
    :found("{owner.id}", Int(owner.role))
  })
}

data Profile is Row { id: Int, role: Role, school_id: Int? }

fn profile_of(edit tx: Tx, caller: SignedIn<Text>) -> Profile {
  id = caller.id.to_int() else panic("sign_in gave this id")
  row.required(tx.find<Profile>(Accounts.rows(), id))
}

pub check Clerk { pub readonly school_id: Int }

// Only a clerk's account has a school.
fn as_clerk(edit tx: Tx, caller: SignedIn<Text>) -> Clerk {
  Clerk { school_id: profile_of(edit tx, caller).school_id else fail error.forbidden() }
}

pub Clerk is verbs.Caller<Text> {
  checks = ["clerk"]
  fn admit(take by: SignedIn<Text>, _given: (), edit tx: Tx) -> Clerk { as_clerk(edit tx, by) }
}

// Anyone who is signed in, for a route whose rows depend on their role.
pub check User { profile: Profile }

pub User is verbs.Caller<Text> {
  checks = []
  fn admit(take by: SignedIn<Text>, _given: (), edit tx: Tx) -> User {
    User { profile: profile_of(edit tx, by) }
  }
}

// Whoever may use the routes for scores. Clerks have no business with those.
pub check AdviserOrTeacher { profile: Profile }

pub AdviserOrTeacher is verbs.Caller<Text> {
  checks = ["teacher or adviser"]
  fn admit(take by: SignedIn<Text>, _given: (), edit tx: Tx) -> AdviserOrTeacher {
    profile = profile_of(edit tx, by)
    if profile.role is :clerk { fail error.forbidden() }
    AdviserOrTeacher { profile }
  }
}

pub fn AdviserOrTeacher.id(self) -> Int { @profile.id }

// Whoever may read the untaught report.
pub type Reader = adviser(Adviser) | clerk(Clerk)

pub check AdviserOrClerk { pub readonly reader: Reader }

pub AdviserOrClerk is verbs.Caller<Text> {
  checks = ["adviser or clerk"]
  fn admit(take by: http.MaybeStaff<Text>, _given: (), edit tx: Tx) -> AdviserOrClerk {
    if by.staff is some(adviser) { return AdviserOrClerk { reader: :adviser(adviser) } }
    AdviserOrClerk { reader: :clerk(as_clerk(edit tx, by.caller)) }
  }
}

// ## Schools and accounts

pub type Editable<T> = sql.Writable<T, sql.Everyone>

data Found is Row { id: Int }

pub type Schools {}
Schools is tables.Shared { name = "school" }

pub fn editable_schools(_: Adviser) -> Editable<Schools> { Schools.rows() }

pub fn schools(_: SignedIn<Text>) -> Rows<Schools> { Schools.rows().read_only() }

pub fn check_school(edit tx: Tx, id: Int) { _ = error.found(tx.find<Found>(Schools.rows(), id)) }

pub type Accounts {}

Accounts is tables.Shared {
  name = "account"
  fixed = ["role", "school_id"]
}

pub fn editable_accounts(_: Adviser) -> Editable<Accounts> { Accounts.rows() }

pub data Teacher is Json, Row { id: Int, name: Text }

// Teachers travel, so every school needs their names.
pub fn teachers() -> Rows<Teacher> {
  "select id, name from {Accounts.rows()} where role = 'teacher'"
}

pub fn check_teacher(edit tx: Tx, id: Int) {
  _ = tx.find<Teacher>(teachers(), id) else fail error.not_found("there's no such teacher")
}

// ## Classes

pub type Classes {}

Classes is tables.Shared {
  name = "class"
  fixed = ["school_id"]
}

pub fn classes() -> Rows<Classes> { Classes.rows().read_only() }

pub fn own_classes(clerk: Clerk) -> Editable<Classes> {
  Classes.rows().restrict_to("school_id = {clerk.school_id}")
}

// Another school's class gets 404, before a constraint can give away anything about its records.
pub fn check_own_class(edit tx: Tx, clerk: Clerk, class_id: Int) {
  _ = tx.find<Found>(own_classes(clerk), class_id)
    else fail error.not_found("your school has no such class")
}

// ## Pupils and class lists

pub type Enrolments {}

Enrolments is tables.Shared {
  name = "enrolment"
  fixed = ["class_id", "pupil_id"]
}

pub fn own_enrolments(clerk: Clerk) -> Editable<Enrolments> {
  Enrolments.rows().restrict_to("class_id in (select id from {own_classes(clerk)})")
}

pub fn check_own_enrolment(edit tx: Tx, clerk: Clerk, id: Int) {
  _ = tx.find<Found>(own_enrolments(clerk), id)
    else fail error.not_found("your school has no such enrolment")
}

pub data ListedEnrolment is Json, Row { id: Int, class_id: Int, pupil_id: Int, days: Flat<Days> }

// A teacher sees those who were in a class while they had it.
pub fn visible_enrolments(user: User) -> Rows<ListedEnrolment> {
  all: Rows<ListedEnrolment> =
    "select id, class_id, pupil_id, first_day, last_day from {Enrolments.rows()}"
  match user.profile.role {
    :adviser => all
    :clerk => all.where(
      "class_id in (select id from {classes()} where school_id = {user.profile.school_id})"
    )
    :teacher => during_postings(all, user.profile.id)
  }
}

pub type Pupils {}
Pupils is tables.Shared { name = "pupil" }

pub fn check_pupil(edit tx: Tx, id: Int) {
  _ = tx.find<Found>(Pupils.rows(), id) else fail error.not_found("there's no such pupil")
}

// Those whom the clerk's school has listed, and those who have yet to be on any list. Any clerk can
// list a pupil on a free day, so that gives no right to one who is in another school today.
pub fn own_pupils(clerk: Clerk) -> Editable<Pupils> {
  not_elsewhere = Pupils.rows().where("""
    not exists (
      select 1 from {Enrolments.rows()} e join {classes()} k on k.id = e.class_id
      where e.pupil_id = pupil.id and k.school_id <> {clerk.school_id}
        and daterange(e.first_day, e.last_day, '[]') @> {calendar.today()}::date)
    """)
  not_elsewhere.where("""
    exists (select 1 from {own_enrolments(clerk)} own where own.pupil_id = pupil.id)
    or not exists (select 1 from {Enrolments.rows()} other where other.pupil_id = pupil.id)
    """)
}

// Every clerk can read the district's register, so as to enrol a pupil who transfers.
pub fn visible_pupils(user: User) -> Rows<Pupils> {
  all = Pupils.rows().read_only()
  match user.profile.role {
    :adviser | :clerk => all
    :teacher => all.where("id in (select pupil_id from {visible_enrolments(user)})")
  }
}

// ## Pupils' absences

pub type Absences {}

Absences is tables.Shared {
  name = "absence"
  fixed = ["enrolment_id"]
}

// Only a clerk writes these, so that teachers can't choose which pupils weigh on their results.
pub fn own_absences(clerk: Clerk) -> Editable<Absences> {
  Absences.rows().restrict_to("enrolment_id in (select id from {own_enrolments(clerk)})")
}

pub data ListedAbsence is Row {
  id: Int,
  enrolment_id: Int,
  class_id: Int,
  pupil_id: Int,
  period: Period?,
  days: Flat<Days>,
}

pub ListedAbsence is Json { writes_null = true }

// A teacher sees those that include a day when they had the class, even if they were away.
pub fn visible_absences(user: User) -> Rows<ListedAbsence> {
  listed: Rows<ListedAbsence> = """
    select a.id, a.enrolment_id, e.class_id, e.pupil_id, a.period, a.first_day, a.last_day
    from {Absences.rows()} a join {visible_enrolments(user)} e on e.id = a.enrolment_id
    """
  if user.profile.role is :teacher { during_postings(listed, user.profile.id) } else { listed }
}

// ## Timetables, closures and who teaches
// Anyone who is signed in may read these, since teachers travel among the schools.

pub type Slots {}

Slots is tables.Shared {
  name = "slot"
  fixed = ["class_id"]
}

pub fn slots() -> Rows<Slots> { Slots.rows().read_only() }

pub fn own_slots(clerk: Clerk) -> Editable<Slots> {
  Slots.rows().restrict_to("class_id in (select id from {own_classes(clerk)})")
}

pub type Closures {}

Closures is tables.Shared {
  name = "closure"
  fixed = ["school_id", "class_id"]
}

pub fn closures() -> Rows<Closures> { Closures.rows().read_only() }

pub fn own_closures(clerk: Clerk) -> Editable<Closures> {
  Closures.rows().restrict_to("school_id = {clerk.school_id}")
}

pub type Assignments {}

Assignments is tables.Shared {
  name = "assignment"
  fixed = ["class_id", "teacher_id", "weekday"]
}

pub fn assignments() -> Rows<Assignments> { Assignments.rows().read_only() }

pub fn own_assignments(clerk: Clerk) -> Editable<Assignments> {
  Assignments.rows().restrict_to("class_id in (select id from {own_classes(clerk)})")
}

pub type Covers {}

Covers is tables.Shared {
  name = "cover"
  fixed = ["assignment_id", "substitute_id"]
}

pub fn covers() -> Rows<Covers> { Covers.rows().read_only() }

pub fn own_covers(clerk: Clerk) -> Editable<Covers> {
  Covers.rows().restrict_to("assignment_id in (select id from {own_assignments(clerk)})")
}

// Postgres's daterange and datemultirange. Stet has no type for them, but any column may be
// declared as Text. Only SQL looks at these, so they're never read as text.
type DateRange = Text
type DateRanges = Text

// `away` is the days on which the whole of an assignment was covered.
data Posting is Row { class_id: Int, days: Days, away: DateRanges }

// When a teacher has had each class, by an assignment or as a substitute.
fn postings(teacher_id: Int) -> Rows<Posting> {
  """
    select a.class_id, a.first_day, a.last_day, (
      select coalesce(range_agg(daterange(c.first_day, c.last_day, '[]')), datemultirange())
      from {covers()} c
      where c.assignment_id = a.id and (c.period is null or c.period = a.period)) as away
    from {assignments()} a where a.teacher_id = {teacher_id}
    union all
    select a.class_id, c.first_day, c.last_day, datemultirange()
    from {covers()} c join {assignments()} a on a.id = c.assignment_id
    where c.substitute_id = {teacher_id}
    """
}

// Keeps the records that include a day when the teacher had their class. T needs a `class_id` and
// days.
fn during_postings<T: sql.Named + Row + record of Row>(
  records: Rows<T>,
  teacher_id: Int,
) -> Rows<T> {
  """
    select * from {records} dated
    where exists (
      select 1 from {postings(teacher_id)} posting
      where posting.class_id = dated.class_id
        and daterange(posting.first_day, posting.last_day, '[]')
          && daterange(dated.first_day, dated.last_day, '[]'))
    """
}

// ## Assessments and scores

pub type Assessments {}
Assessments is tables.Shared { name = "assessment" }

pub fn assessments() -> Rows<Assessments> { Assessments.rows().read_only() }

pub fn editable_assessments(_: Adviser) -> Editable<Assessments> { Assessments.rows() }

pub type Scores {}

Scores is tables.Shared {
  name = "score"
  fixed = ["assessment_id", "pupil_id"]
}

data Contact is Row { pupil_id: Int, days: DateRange, away: DateRanges }

// The days on which a teacher has had each pupil's class.
fn contacts(teacher_id: Int) -> Rows<Contact> {
  """
    select e.pupil_id, p.away,
      daterange(e.first_day, e.last_day, '[]') * daterange(p.first_day, p.last_day, '[]') as days
    from {Enrolments.rows()} e join {postings(teacher_id)} p on p.class_id = e.class_id
    """
}

// A teacher sees a score if they had the pupil's class on the day that it was taken, even if they
// were away.
pub fn visible_scores(caller: AdviserOrTeacher) -> Rows<Scores> {
  all = Scores.rows().read_only()
  if caller.profile.role is :adviser { return all }

  all.where("""
    exists (
      select 1 from {contacts(caller.id())} contact
      where contact.pupil_id = score.pupil_id and contact.days @> score.taken_on)
    """)
}

// Lets the caller past one assessment's lock. An adviser always gets one, and a teacher while the
// assessment isn't locked.
pub check ScorePermit { pub readonly caller: AdviserOrTeacher, assessment_id: Int }

// It looks at no pupil and no score, so its refusal is the same for all of them.
pub fn score_permit(edit tx: Tx, caller: AdviserOrTeacher, assessment_id: Int) -> ScorePermit {
  if caller.profile.role is not :adviser {
    // A lock waits for `for share`, so this write can't be saved after one has been answered.
    locked =
      tx.one<Bool>("select locked from {Assessments.rows()} where id = {assessment_id} for share")
    if locked == true {
      fail error.conflict("the assessment is locked, so only an adviser can change its scores")
    }
  }

  ScorePermit { caller, assessment_id }
}

data ScoringDays is Row { pupil_id: Int, days: DateRanges }

// A teacher may change a pupil's score of a day when they had the class, and weren't away.
fn scoring_days(teacher_id: Int) -> Rows<ScoringDays> {
  "select pupil_id, datemultirange(days) - away as days from {contacts(teacher_id)} contact"
}

// To move a score to another day, a teacher needs the right on both days.
pub fn own_scores(permit: ScorePermit) -> Editable<Scores> {
  caller = permit.caller
  all = Scores.rows().restrict_to("assessment_id = {permit.assessment_id}")
  if caller.profile.role is :adviser { return all }

  all.restrict_to("""
    exists (
      select 1 from {scoring_days(caller.id())} scoring
      where scoring.pupil_id = score.pupil_id and scoring.days @> score.taken_on)
    """)
}

// Fails unless a score on this day would be one of `own_scores`. It reads no score, so its refusal
// can't tell whether there is one.
pub fn check_may_assess(edit tx: Tx, caller: AdviserOrTeacher, pupil_id: Int, day: Day) {
  if caller.profile.role is :adviser { return }

  _ = tx.one<Int>("""
    select pupil_id from {scoring_days(caller.id())} scoring
    where pupil_id = {pupil_id} and days @> {day}::date limit 1
    """)
    else fail error.forbidden("you didn't have this pupil's class on that day")
}

// ## For reports

pub fn all_pupils(_: Adviser) -> Rows<Pupils> { Pupils.rows().read_only() }

// A clerk's report follows their pupils through other schools too, since a stretch runs over a stay
// elsewhere unless a lesson was due in it.
pub fn reported_enrolments(reader: Reader) -> Rows<Enrolments> {
  all = Enrolments.rows().read_only()
  match reader {
    :adviser(_) => all
    :clerk(clerk) => all.where("pupil_id in (select own.pupil_id from {own_enrolments(clerk)} own)")
  }
}

pub fn reported_absences(reader: Reader) -> Rows<Absences> {
  match reader {
    :adviser(_) => Absences.rows().read_only()
    :clerk(clerk) => own_absences(clerk).read_only()
  }
}

pub fn all_scores(_: Adviser) -> Rows<Scores> { Scores.rows().read_only() }
