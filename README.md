# Whose Chess Pupils Improved

Chess teachers in a school district travel among schools and often cover for one another, so it's hard to say whose pupils improved. This HTTP service works that out. School clerks record class lists, timetables, closures, absences and who teaches, and teachers enter scores. The service then divides each pupil's change in score between two assessments among the teachers who really taught them. The district's adviser sees each teacher's result, and the stretches in which pupils went without lessons.

## An example

You need Stet and Postgres 14 or later. This starts the service on a development database, where ADMIN_TOKEN signs in the first adviser:

```sh
ADMIN_TOKEN=only-for-this-example stet run
```

Once it's listening, run the following in another terminal, with curl and jq. It needs an empty database, so to run it again, stop the service and remove the database's folder, which it names as it starts.

```sh
call() { curl -sS "127.0.0.1:8080$3" -X "$2" -H "Authorization: Bearer $1" "${@:4}"; }
send() { call "$1" "$2" "$3" --json "$4" --fail --output /dev/null; }
ADVISER=only-for-this-example

# The adviser adds a school, its clerk, two teachers and two assessments.
send $ADVISER POST /schools '{"name":"Goris 1"}'
send $ADVISER POST /accounts '{"name":"Karine","role":"clerk","school_id":1}'
send $ADVISER POST /accounts '{"name":"Anna","role":"teacher"}'
send $ADVISER POST /accounts '{"name":"Sona","role":"teacher"}'
send $ADVISER POST /assessments '{"name":"September","first_day":"2025-09-08","last_day":"2025-09-12"}'
send $ADVISER POST /assessments '{"name":"October","first_day":"2025-10-06","last_day":"2025-10-10"}'
CLERK=$(call $ADVISER POST /accounts/2/token | jq -r .token)
ANNA=$(call $ADVISER POST /accounts/3/token | jq -r .token)

# The clerk records that Anna teaches Aram's class on Mondays, and that Sona covered one week.
send $CLERK POST /classes '{"name":"2A"}'
send $CLERK POST /pupils '{"number":"1001","name":"Aram"}'
send $CLERK POST /enrolments '{"class_id":1,"pupil_id":1,"first_day":"2025-09-01"}'
send $CLERK POST /slots '{"class_id":1,"weekday":1,"period":2,"first_day":"2025-09-01"}'
send $CLERK POST /assignments '{"class_id":1,"teacher_id":3,"first_day":"2025-09-01"}'
send $CLERK POST /covers '{"assignment_id":1,"substitute_id":4,"first_day":"2025-09-15","last_day":"2025-09-19"}'

# Anna enters his scores, and the adviser reads the reports.
send $ANNA PUT /assessments/1/scores/1 '{"taken_on":"2025-09-08","points":40}'
send $ANNA PUT /assessments/2/scores/1 '{"taken_on":"2025-10-06","points":52}'
call $ADVISER GET '/reports/pupils?from=1&to=2' |
  jq -r '.items[] | "\(.name) gained \(.change + 0)", (.shares[] | "  teacher \(.teacher_id): lessons \(.lessons + 0), points \(.points + 0)")'
call $ADVISER GET '/reports/teachers?from=1&to=2' | jq -r '.teachers[] | "\(.name): \(.status)"'
```

It prints:

```text
Aram gained 12
  teacher 3: lessons 3, points 9
  teacher 4: lessons 1, points 3
Anna: too_small
Sona: too_small
```

Anna gave three of Aram's four lessons, so she gets 9 of his 12 points, and Sona gets 3. One pupil is too few to give either of them a result.

## How a change is divided

A pupil who has a score in both assessments is *measured*. Their change is the second score less the first, so both assessments have to use one scale. A pupil who lacks either score is *unmeasured*, and has no change to divide.

The change is divided in proportion to the lessons that the pupil had with each teacher, from the day of their first score to the day before their second. A pupil had a lesson if they were on the class list and not absent, it was on the timetable, the class wasn't closed, and someone taught it. A substitute is credited in place of the teacher who was away, and a lesson that's taught together is divided equally.

Lessons that the pupil missed take no part of the change, and are reported as *stretches*. If the pupil had no lessons at all, the whole change is one share that belongs to no teacher.

## Who gets a result

A teacher gets a result when at least 10 measured pupils *count* for them. A pupil counts if the teacher gave them at least a fifth of their *open* lessons. Those are the lessons that the pupil had, was absent from or had no teacher for, so only closed ones are left out. Any other teacher is shown as `too_small`. That's for fairness and not for secrecy, and the adviser still sees each pupil's shares.

A result has two figures, and both use all of the teacher's measured pupils, whether they count or not. `weighted_change` is their mean change, with each pupil weighted by the lessons that they had with that teacher. `credited` is the total of the teacher's shares.

## Running it for a district

`stet build` writes the program to tmp/main. Give it a Postgres database in DATABASE_URL, and a secret of at least 16 bytes in ADMIN_TOKEN. It creates its own tables, and listens on 127.0.0.1:8080 unless HOST and PORT say otherwise.

When you upgrade from a build that had no locks, stop its copies, since they'd ignore a lock. They won't start again on the upgraded database.

## Routes

Every route but `GET /healthz` needs a bearer token. An adviser issues or replaces one by `POST /accounts/:id/token`, and revokes it by `DELETE`. Bodies are JSON, and below, `?` marks a field that may be left out. *Days* are `first_day` and `last_day?`, both included, and a record with no last day lasts until further notice.

| `POST` to | With | By | `GET` lists them for | Filtered by |
|-|-|-|-|-|
| /schools | `name` | An adviser | Everyone | |
| /accounts | `name`, `role` (`adviser`, `clerk` or `teacher`), and a clerk's `school_id` | An adviser | Advisers. /teachers is for everyone | |
| /assessments | `name`, days, which have to end and can't overlap another's | An adviser | Everyone | |
| /classes | `name` | A clerk | Everyone | `school_id` |
| /pupils | `number` (the district's own), `name` | A clerk | Advisers, clerks and their teachers | `number` |
| /enrolments | `class_id`, `pupil_id`, days | The school's clerk | Advisers, the school's clerks and their teachers | `class_id`, `pupil_id`, `on` (a day) |
| /absences | `enrolment_id`, `period?` (else all of the day's lessons), days | The school's clerk | Advisers, the school's clerks, and teachers who had the class on one of its days | `class_id`, `pupil_id`, `on` |
| /slots | `class_id`, `weekday` (Monday is 1), `period` (1 to 12), days | The school's clerk | Everyone | `class_id` |
| /closures | `class_id?` (else the whole school), `reason`, days | The school's clerk | Everyone | `school_id` |
| /assignments | `class_id`, `teacher_id`, `weekday?`, `period?`, days | The school's clerk | Everyone | `class_id`, `teacher_id` |
| /covers | `assignment_id`, `substitute_id?` (else nobody stood in), `period?`, days | The school's clerk | Everyone | `assignment_id`, `substitute_id` |

A `POST` returns the new `id`, and is safe to retry with an `idempotency-key` header. A record that contradicts another gets 409, with an `error` that says why. A list has up to 200 `items`, or fewer if you pass `limit`. If it has a `next`, pass that as `after`. A query parameter that a list or report doesn't take gets 400.

To correct a record that has days, `PUT /…/:id/days` replaces them both, and `DELETE /…/:id` removes it. `PUT /classes/:id` and `PUT /pupils/:id` take the fields of their `POST`, and an adviser's `PUT /accounts/:id` and `PUT /schools/:id` take `name` alone.

To transfer a pupil, give the old enrolment a last day, and then add the new one. A shared class has an assignment for each teacher, and an extra lesson is a slot that lasts one day.

### Scores

`PUT /assessments/:id/scores/:pupil_id` takes `taken_on` and `points`, which go from 0 to 10,000 with two decimals. `DELETE` removes a score, and `GET /assessments/:id/scores` lists them. A score is open to advisers, and to teachers who had the pupil's class on its day. A teacher who was away on that day still sees it, but can't change it, with the exceptions under Limits.

An adviser locks an assessment by `PUT /assessments/:id/lock`, and unlocks it by `DELETE`. `GET /assessments` shows which are `locked`. A teacher's `PUT` or `DELETE` of a score in one of those gets 409, but advisers can still correct its scores.

### Reports

Each report takes the ids of two assessments as `from` and `to`. Advisers get all three.

- `GET /reports/teachers` shows each teacher's `status` and `result`, and how many measured, counted and unmeasured pupils had a lesson with them. It also has the `lessons` that the measured ones had with them, and the `absent_lessons` that they gave while a measured pupil was away.
- `GET /reports/pupils` lists each pupil's scores, `change`, `shares` and `untaught` stretches, and `pupil_id` picks one. It's the only report that's paged.
- `GET /reports/untaught` shows each stretch, with its days, class, missed lessons and pupils. You can filter by `reason`, which is `no_teacher`, `closed`, `no_timetable`, `no_class` or `absent`. The `absent` ones are shown only if you ask for them.

A clerk gets the untaught report too, with just the stretches in their own school's classes, even those of pupils who have since left. A `no_class` stretch is no school's. The days of a pupil's scores would tell a clerk who has one, so a clerk's stretches all run from the first assessment's last day to the day before the second begins. One that reaches into an assessment's own days may therefore be shorter for the clerk, or missing.

## Limits

- Cover for one period of an assignment that names no period leaves the teacher's right to the scores, whatever the timetable is, and so even if that was the day's only lesson. To take the right away, record cover with no period.
- An assignment for one weekday gives the right to the scores on all of its days. So a teacher who has one for Mondays and one for Thursdays loses a day's scores only if both are covered on it, and keeps them when away for a Monday alone.
- A substitute who is also recorded as away keeps the right to the scores, though they get no credit for that lesson.
- A slot that's ended by mistake shows no stretch while the class has another, since the class still has a timetable.
- A pupil who is registered twice can't be merged. Numbers are compared as text, so `3-0` and `03-0` are both taken. The enrolment and score can be entered again by hand, but the spare entry stays.
- An assessment's name can't be corrected, and one that has scores can't be deleted and added again. No report shows the name.
- Clerks are trusted. Any clerk can gain the right to correct the name and number of a pupil who is on no list today, as in the summer, by enrolling them on a free day. Nothing limits what a school records, so one that made up 12,000 pupils who each miss every other lesson would make the adviser's untaught report fail with 507.
- A teacher who is recorded in two schools at once is credited in both, since schools may number their periods differently. A clerk has to record that they were away.
- How long a reply takes may, over many tries, give away whether a pupil has a score.
- A lock waits for teachers' writes that are under way. With 1,300 of those a second it took over a second, and meanwhile some got 503, as Postgres ran out of room for predicate locks. Those can be sent again.
- `/healthz` doesn't check the database. It answers 200 while that is down.

## What's proved

These hold for any records that a report is given, whenever it gives an answer. The proofs start from the loaded records and stop at the report's lines. They don't rule out a panic, which would fail that request.

- **Shares.** A pupil is unmeasured exactly when they lack a score. Otherwise their shares add up to exactly their change. Each teacher who gave them a lesson has one share, which is less than 0.01 from the exact proportion, and no other teacher has any.
- **Lessons.** The lessons that a measured pupil had, and those in their stretches, add up to all that were on their timetable. Their `absent` stretches count just the lessons that were taught without them, and their other stretches just those that nobody taught. No pupil is shown without a class or a timetable on a day when they had one.
- **Results.** Each teacher who gave a lesson has one line, even if their pupils were all absent. Its counts of pupils and lessons, whether it has a result, and that result's figures are as described above. `credited` is exactly the total of their shares in the pupils' report.
- **Fairness.** Leaving out an unmeasured pupil changes nobody's result. One more pupil never leaves a teacher without a result, and more absences never give one to a teacher who had none. Whether a teacher has one doesn't depend on who gave their pupils' other lessons, or on whether anyone did. Standing in for one lesson of each pupil, beside a colleague's six or more, gives none.
- **The untaught report.** It has a line for each of the pupils' stretches that was asked for, and no other. Each line lists just the pupils who had it. A clerk's lines are made in the same way, and only those in the classes that were loaded for their school are kept.

Three things are proved of the routes. A score is entered only after the caller has passed the check for that pupil and day. A clerk's report never uses the adviser's way of reading scores. No paged list or report is read until the names in its query have been checked.

## What the database checks

The database refuses a write that would break one of these rules, and tests try to break each. It's the first, and no proof, that keeps a lesson from being counted twice.

- A pupil is on one class list at a time, and a class has one lesson in a period.
- A class has at most 16 assignments on a day.
- Cover lies within its assignment, and each lesson of an assignment has at most one cover.
- Cover that names a period has a lesson in that period on one of its days.
- A slot, an assignment or cover that's for one weekday has a day on it.
- An absence lies within its enrolment, and shares a day with another only for different periods.
- Assessments don't overlap, and a score lies within its assessment.

## What's only tested

- **The rest of the reports.** That's choosing their pupils and a clerk's classes, loading the records, a stretch's days and reason beyond what's said above, the district's totals, the order of lines and the JSON. Every report is compared with a separate model on random districts. Examples test who gets a hundredth that's left over.
- **Who may see and change what.** A teacher's pupils, absences and scores are compared with that model, and a search tries one school's requests on another's records. Scenes try each list's query parameters.
- **That scores stay private.** The replies to a clerk, and to a teacher who didn't have the pupil, are compared with and without a score.
- **That a lock stops teachers,** even when a write is already under way.
- **Races, retries, restarts and size.** The scripts in test/ run a school year through the built program. A report on a year took about a second, both for 30,000 pupils and for 15,000 with ten absences each. One on 27 years took 12 seconds.

`stet prove` checks the proofs, and `stet test --scripts` runs the tests. NOTES.md has the rules that must always hold, and the finer ones that this page leaves out.
