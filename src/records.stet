// Loads what a report needs from the database, as the plain values that progress.stet works on.
import sql { Row, Rows }
import server/db { Tx }
import ./access { Adviser, Clerk, Reader }
import ./assessments { Assessment }
import ./calendar { Days }
import ./lessons { Absence, Assignment, Class, Cover, Duty, Slot }
import ./progress { Enrolment, Pupil, Score }
import ./report { Span }

// The two assessments that a report compares, of which `from` is the earlier.
pub data Pair { from: Assessment, to: Assessment }

pub fn Pair.span(self) -> Span { Span { start: @from.last_day, end: @to.first_day } }

type Dated {}

// Picks the dated records that were in force at some time during or between the assessments.
fn Pair.in_force(self) -> sql.Fragment<Dated> {
  "first_day <= {@to.last_day} and (last_day is null or last_day >= {@from.first_day})"
}

pub data RegisterEntry is Row { id: Int, number: Text, name: Text }

// A report is about every pupil who has either score, or who was on a class list at the time.
pub fn roll(adviser: Adviser, pair: Pair) -> Rows<RegisterEntry> {
  """
    select id, number, name from {access.all_pupils(adviser)}
    where id in (
      select pupil_id from {access.reported_enrolments(:adviser(adviser))} where {pair.in_force()}
      union
      select pupil_id from {access.all_scores(adviser)}
      where assessment_id in ({pair.from.id}, {pair.to.id}))
    """
}

// Returns the pupils in the order of `ids`.
pub fn load_pupils(edit tx: Tx, adviser: Adviser, pair: Pair, ids: [Int]) -> List<Pupil> {
  var pupils = load_without_scores(edit tx, :adviser(adviser), pair, ids)
  before = load_scores(edit tx, adviser, pair.from, ids)
  after = load_scores(edit tx, adviser, pair.to, ids)
  for edit pupil in pupils {
    pupil.before = before.get(pupil.id)
    pupil.after = after.get(pupil.id)
  }

  pupils
}

// Returns every pupil of the roll.
pub fn load_district(edit tx: Tx, adviser: Adviser, pair: Pair) -> List<Pupil> {
  ids = tx.all<Int>("select id from {roll(adviser, pair)} roll order by id")
  load_pupils(edit tx, adviser, pair, ids)
}

// Returns the pupils who were on the school's lists at the time. They have no scores, or the days
// on which their stretches begin and end would tell the clerk who has one.
pub fn load_school(edit tx: Tx, clerk: Clerk, pair: Pair) -> List<Pupil> {
  ids = tx.all<Int>("""
    select distinct pupil_id from {access.own_enrolments(clerk)}
    where {pair.in_force()} order by pupil_id
    """)
  load_without_scores(edit tx, :clerk(clerk), pair, ids)
}

pub fn load_class_ids(edit tx: Tx, clerk: Clerk) -> Set<Int> {
  Set.of(tx.all<Int>("select id from {access.own_classes(clerk)}"))
}

data EnrolmentRow is Row { id: Int, pupil_id: Int, class_id: Int, days: Days }

fn load_without_scores(edit tx: Tx, reader: Reader, pair: Pair, ids: [Int]) -> List<Pupil> {
  rows = tx.all<EnrolmentRow>("""
    select id, pupil_id, class_id, first_day, last_day from {access.reported_enrolments(reader)}
    where pupil_id = any({ids}) and {pair.in_force()} order by first_day
    """)
  classes = load_classes(edit tx, pair, Set.of(rows.map(row => row.class_id)).keys())
  absences = load_absences(edit tx, reader, pair, rows.map(row => row.id))

  var pupils = Map.of(ids, id => (id, Pupil { id, enrolments: [], before: none, after: none }))
  for row in rows {
    pupils[row.pupil_id].enrolments.push(Enrolment {
      days: row.days,
      class: classes[row.class_id],
      absences: absences[row.id],
    })
  }

  pupils.values()
}

data AbsenceRow is Row { enrolment_id: Int, absence: Absence }

fn load_absences(
  edit tx: Tx,
  reader: Reader,
  pair: Pair,
  enrolment_ids: [Int],
) -> Map<Int, List<Absence>> {
  rows = tx.all<AbsenceRow>("""
    select enrolment_id, period, first_day, last_day from {access.reported_absences(reader)}
    where enrolment_id = any({enrolment_ids}) and {pair.in_force()}
    """)

  var absences = Map.of(enrolment_ids, id => (id, List<Absence>()))
  for row in rows { absences[row.enrolment_id].push(row.absence) }
  absences
}

data ScoreRow is Row { pupil_id: Int, score: Score }

fn load_scores(
  edit tx: Tx,
  adviser: Adviser,
  assessment: Assessment,
  pupil_ids: [Int],
) -> Map<Int, Score> {
  rows = tx.all<ScoreRow>("""
    select pupil_id, taken_on, points from {access.all_scores(adviser)}
    where assessment_id = {assessment.id} and pupil_id = any({pupil_ids})
    """)
  Map.of(rows, row => (row.pupil_id, row.score))
}

data Closed is Row { school_id: Int, class_id: Int?, days: Days }

// Any number of closures may overlap, and each class gets a copy of its school's. Merging them
// leaves it no more of those than the report has days.
fn closed_days(pair: Pair) -> Rows<Closed> {
  """
    select school_id, class_id, lower(days) as first_day, upper(days) - 1 as last_day
    from (
      select school_id, class_id, unnest(range_agg(daterange(first_day, last_day, '[]'))) as days
      from {access.closures()} where {pair.in_force()} group by school_id, class_id) merged
    """
}

data SlotRow is Row { class_id: Int, slot: Slot }
data ClosureRow is Row { class_id: Int, days: Days }
data AssignmentRow is Row { id: Int, class_id: Int, assignment: Assignment }
data CoverRow is Row { assignment_id: Int, cover: Cover }

fn load_classes(edit tx: Tx, pair: Pair, ids: [Int]) -> Map<Int, Frozen<Class>> {
  slots = tx.all<SlotRow>("""
    select class_id, weekday, period, first_day, last_day from {access.slots()}
    where class_id = any({ids}) and {pair.in_force()} order by period
    """)
  closures = tx.all<ClosureRow>("""
    select k.id as class_id, first_day, last_day
    from {access.classes()} k join {closed_days(pair)} c
      on c.school_id = k.school_id and (c.class_id is null or c.class_id = k.id)
    where k.id = any({ids})
    """)
  assignments = tx.all<AssignmentRow>("""
    select id, class_id, teacher_id, weekday, period, first_day, last_day from {access.assignments()}
    where class_id = any({ids}) and {pair.in_force()} order by id
    """)
  covers = tx.all<CoverRow>("""
    select assignment_id, substitute_id, period, first_day, last_day from {access.covers()}
    where assignment_id = any({assignments.map(row => row.id)}) and {pair.in_force()}
    """)

  var covers_of = Map.of(assignments, row => (row.id, List<Cover>()))
  for row in covers { covers_of[row.assignment_id].push(row.cover) }

  var classes = Map.of(ids, id => (id, Class { id, slots: [], closures: [], duties: [] }))
  for row in slots { classes[row.class_id].slots.push(row.slot) }
  for row in closures { classes[row.class_id].closures.push(row.days) }
  for row in assignments {
    classes[row.class_id].duties.push(Duty {
      assignment: row.assignment,
      covers: covers_of[row.id],
    })
  }

  Map.of(ids, id => (id, Frozen.of(classes[id])))
}
