// The tables, and the constraints that keep contradictory records out of them.
import server/db
import server/db_rules
import server/idempotency_sql

pub type Migrations {}

const cover_has_weekday: Literal = """
  not exists (
    select 1 from assignment a
    where a.id = new.assignment_id
      and (a.weekday - extract(isodow from new.first_day)::int + 7) % 7 > new.last_day - new.first_day)
  """

const cover_lacks_weekday: Literal = "none of those days is on the assignment's weekday"

// `first` and `last` bound the days that the cover shares with a slot, and the wait for the slot's
// weekday has to fit in those.
const cover_has_lesson: Literal = """
  new.period is null or exists (
    select 1 from assignment a
      join slot s on s.class_id = a.class_id
      cross join lateral (
        select greatest(s.first_day, new.first_day) as first, least(s.last_day, new.last_day) as last) shared
    where a.id = new.assignment_id and s.period = new.period
      and (a.weekday is null or a.weekday = s.weekday)
      and (shared.last is null
        or (s.weekday - extract(isodow from shared.first)::int + 7) % 7 <= shared.last - shared.first))
  """

const cover_lacks_lesson: Literal =
  "the class has no lesson in that period on any of those days, or none on the assignment's weekday"

// At startup the server runs any of these that it hasn't run before. To change a table, add a step
// at the end, and never edit one that has run.
//
// A dated record has a first_day and a last_day, which is null until it ends. An exclusion
// constraint compares a number as a range of one, since `=` there would need an extension.
pub Migrations is db.Schema {
  steps = [
    db.app_id("60a5aa0c58331a44"),
    idempotency_sql.create_table,
    db.step(
      "create_school",
      """
        create table school (
          id bigserial primary key,
          name text not null constraint school_name_taken unique)
        """,
    ),
    db.step(
      "create_account",
      """
        create table account (
          id bigserial primary key,
          name text not null,
          role text not null check (role in ('teacher', 'clerk', 'adviser')),
          school_id bigint references school,
          token_hash bytea unique,
          check ((role = 'clerk') = (school_id is not null)));
        insert into account (name, role) values ('admin', 'adviser')
        """,
    ),
    db.step(
      "create_class",
      """
        create table class (
          id bigserial primary key,
          school_id bigint not null references school,
          name text not null,
          constraint class_name_taken unique (school_id, name),
          unique (school_id, id))
        """,
    ),
    db.step(
      "create_pupil",
      """
        create table pupil (
          id bigserial primary key,
          number text not null constraint pupil_number_taken unique,
          name text not null)
        """,
    ),
    db.step(
      "create_enrolment",
      """
        create table enrolment (
          id bigserial primary key,
          class_id bigint not null references class,
          pupil_id bigint not null references pupil,
          first_day date not null,
          last_day date check (last_day >= first_day),
          constraint pupil_already_enrolled exclude using gist (
            int8range(pupil_id, pupil_id, '[]') with &&,
            daterange(first_day, last_day, '[]') with &&));
        create index on enrolment (class_id, id);
        create index on enrolment (pupil_id)
        """,
    ),
    db.step(
      "create_slot",
      """
        create table slot (
          id bigserial primary key,
          class_id bigint not null references class,
          weekday integer not null check (weekday between 1 and 7),
          period integer not null check (period between 1 and 12),
          first_day date not null,
          last_day date check (last_day >= first_day),
          constraint period_taken exclude using gist (
            int8range(class_id, class_id, '[]') with &&,
            int4range(weekday, weekday, '[]') with &&,
            int4range(period, period, '[]') with &&,
            daterange(first_day, last_day, '[]') with &&));
        create index on slot (class_id, id)
        """,
    ),
    db.step(
      "create_closure",
      """
        create table closure (
          id bigserial primary key,
          school_id bigint not null references school,
          class_id bigint,
          reason text not null,
          first_day date not null,
          last_day date check (last_day >= first_day),
          foreign key (school_id, class_id) references class (school_id, id));
        create index on closure (school_id, id)
        """,
    ),
    db.step(
      "create_assignment",
      """
        create table assignment (
          id bigserial primary key,
          class_id bigint not null references class,
          teacher_id bigint not null references account,
          weekday integer check (weekday between 1 and 7),
          period integer check (period between 1 and 12),
          first_day date not null,
          last_day date check (last_day >= first_day),
          constraint teacher_already_assigned exclude using gist (
            int8range(class_id, class_id, '[]') with &&,
            int8range(teacher_id, teacher_id, '[]') with &&,
            int4range(weekday, weekday, '[]') with &&,
            int4range(period, period, '[]') with &&,
            daterange(first_day, last_day, '[]') with &&));
        create index on assignment (class_id, id);
        create index on assignment (teacher_id)
        """,
    ),
    // This keeps a lesson within `shares.max_teachers`. The busiest day is always some assignment's
    // first, so only those are counted.
    db_rules.always(
      "few_assignments_at_once",
      "class",
      """
        not exists (
          select 1 from assignment a
          where a.class_id = class.id and 16 < (
            select count(*) from assignment b
            where b.class_id = class.id and daterange(b.first_day, b.last_day, '[]') @> a.first_day))
        """,
      message: "a class can have at most 16 assignments on one day",
    ),
    db.step(
      "create_cover",
      """
        create table cover (
          id bigserial primary key,
          assignment_id bigint not null constraint assignment_has_cover references assignment,
          substitute_id bigint references account,
          period integer check (period between 1 and 12),
          first_day date not null,
          last_day date check (last_day >= first_day),
          constraint already_covered exclude using gist (
            int8range(assignment_id, assignment_id, '[]') with &&,
            int4range(period, period, '[]') with &&,
            daterange(first_day, last_day, '[]') with &&));
        create index on cover (assignment_id, id);
        create index on cover (substitute_id)
        """,
    ),
    // Cover outside its assignment would count for nothing, and the substitute would never know.
    db_rules.always(
      "cover_is_within_assignment",
      "assignment",
      """
        not exists (
          select 1 from cover c
          where c.assignment_id = assignment.id and not (
            daterange(c.first_day, c.last_day, '[]')
              <@ daterange(assignment.first_day, assignment.last_day, '[]')))
        """,
      message: "cover has to be within the days of its assignment",
    ),
    db.step(
      "create_assessment",
      """
        create table assessment (
          id bigserial primary key,
          name text not null constraint assessment_name_taken unique,
          first_day date not null,
          last_day date not null check (last_day >= first_day),
          constraint assessments_overlap exclude using gist (
            daterange(first_day, last_day, '[]') with &&))
        """,
    ),
    db.step(
      "create_score",
      """
        create table score (
          assessment_id bigint not null constraint assessment_has_scores references assessment,
          pupil_id bigint not null references pupil,
          taken_on date not null,
          points numeric(7, 2) not null check (points between 0 and 10000),
          entered_by bigint not null references account,
          primary key (assessment_id, pupil_id))
        """,
    ),
    // As assessments don't overlap, this also puts each pupil's scores in their assessments' order.
    db_rules.always(
      "score_is_within_assessment",
      "score",
      """
        exists (
          select 1 from assessment a
          where a.id = score.assessment_id and score.taken_on between a.first_day and a.last_day)
        """,
      message: "a score has to be taken within the days of its assessment",
    ),
    // A record with no day on its weekday would count for nothing. These compare the wait for that
    // weekday with the record's length. They only check writes, so that a row which was stored
    // before them can't stop the server from starting.
    db.step(
      "slot_has_weekday",
      """
        alter table slot add constraint days_lack_weekday check (
          (weekday - extract(isodow from first_day)::int + 7) % 7 <= last_day - first_day) not valid
        """,
    ),
    db.step(
      "assignment_has_weekday",
      """
        alter table assignment add constraint days_lack_weekday check (
          (weekday - extract(isodow from first_day)::int + 7) % 7 <= last_day - first_day) not valid
        """,
    ),
    db_rules.on_insert("new_cover_has_weekday", "cover", cover_has_weekday, cover_lacks_weekday),
    db_rules.on_update("cover_keeps_weekday", "cover", cover_has_weekday, cover_lacks_weekday),
    db.step(
      "create_absence",
      """
        create table absence (
          id bigserial primary key,
          enrolment_id bigint not null constraint enrolment_has_absences references enrolment,
          period integer check (period between 1 and 12),
          first_day date not null,
          last_day date check (last_day >= first_day),
          constraint already_absent exclude using gist (
            int8range(enrolment_id, enrolment_id, '[]') with &&,
            int4range(period, period, '[]') with &&,
            daterange(first_day, last_day, '[]') with &&));
        create index on absence (enrolment_id, id)
        """,
    ),
    db_rules.always(
      "absence_is_within_enrolment",
      "enrolment",
      """
        not exists (
          select 1 from absence a
          where a.enrolment_id = enrolment.id and not (
            daterange(a.first_day, a.last_day, '[]')
              <@ daterange(enrolment.first_day, enrolment.last_day, '[]')))
        """,
      message: "an absence has to be within the days of its enrolment",
    ),
    // An older build would let teachers change a locked assessment's scores, so it mustn't start.
    db.step(
      "add_assessment_locked",
      "alter table assessment add column locked boolean not null default false",
    ).block_rollback(),
    // These only check a cover as it's written, so a timetable can still be changed under it.
    db_rules.on_insert(
      "period_of_new_cover_has_lesson",
      "cover",
      cover_has_lesson,
      cover_lacks_lesson,
    ),
    db_rules.on_update(
      "period_of_cover_keeps_lesson",
      "cover",
      cover_has_lesson,
      cover_lacks_lesson,
    ),
  ]
}
