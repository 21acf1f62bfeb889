# Whose Chess Pupils Improved

An HTTP service on Postgres for a school district. Clerks record class lists, pupils' absences, timetables, closures and who teaches, and teachers enter scores. The service counts the lessons that each pupil had with each teacher between two assessments, and divides the change in score accordingly. The adviser sees each teacher's weighted result, the untaught stretches, and the groups that are too small to report. A clerk sees their own school's untaught stretches. NOTES.md has the rules, and what was decided where the brief was silent.

## Running it

Build it with `stet build`, and give it a database on Postgres 14 or later. It creates its own tables, and listens on 127.0.0.1:8080 unless HOST and PORT say otherwise. ADMIN_TOKEN signs in the first adviser. When you upgrade from a build that had no locks, stop its copies, since they'd ignore a lock. They won't start again on the upgraded database.

    export ADMIN_TOKEN=$(openssl rand -hex 16)
    DATABASE_URL=postgres://localhost/chess tmp/main

To try it on a development database, run `kit/bin/with-database tmp/main` in place of the second line. Then, with the same ADMIN_TOKEN and an empty database:

```sh
call() { curl -s "127.0.0.1:8080$3" -X "$2" -H "Authorization: Bearer $1" ${4:+--json "$4"}; echo; }
token() { call $ADMIN_TOKEN POST /accounts/$1/token | cut -d '"' -f 4; }

call $ADMIN_TOKEN POST /schools '{"name":"Goris 1"}'
call $ADMIN_TOKEN POST /accounts '{"name":"Karine","role":"clerk","school_id":1}'
call $ADMIN_TOKEN POST /accounts '{"name":"Anna","role":"teacher"}'
call $ADMIN_TOKEN POST /accounts '{"name":"Sona","role":"teacher"}'
call $ADMIN_TOKEN POST /assessments '{"name":"September","first_day":"2026-09-07","last_day":"2026-09-11"}'
call $ADMIN_TOKEN POST /assessments '{"name":"October","first_day":"2026-10-05","last_day":"2026-10-09"}'
CLERK=$(token 2) ANNA=$(token 3)

call $CLERK POST /classes '{"name":"2A"}'
call $CLERK POST /pupils '{"number":"1001","name":"Aram"}'
call $CLERK POST /enrolments '{"class_id":1,"pupil_id":1,"first_day":"2026-09-01"}'
call $CLERK POST /slots '{"class_id":1,"weekday":1,"period":2,"first_day":"2026-09-01"}'
call $CLERK POST /assignments '{"class_id":1,"teacher_id":3,"first_day":"2026-09-01"}'
call $CLERK POST /covers '{"assignment_id":1,"substitute_id":4,"first_day":"2026-09-14","last_day":"2026-09-18"}'

call $ANNA PUT /assessments/1/scores/1 '{"taken_on":"2026-09-07","points":40}'
call $ANNA PUT /assessments/2/scores/1 '{"taken_on":"2026-10-05","points":52}'
call $ADMIN_TOKEN GET '/reports/pupils?from=1&to=2'
```

Aram gained 12 points over four Mondays, so the report gives 9 to Anna and 3 to Sona.

## Routes

Bodies are JSON, and `?` marks a field that may be left out. *Days* are `first_day` and `last_day?`, both included, and with no last day a record lasts until further notice.

| `POST` to | With | By | `GET` lists them for | Filtered by |
|-|-|-|-|-|
| /schools | `name` | An adviser | Everyone | |
| /accounts | `name`, `role` (`adviser`, `clerk` or `teacher`), and a clerk's `school_id` | An adviser | Advisers. /teachers is for everyone | |
| /assessments | `name`, days, which have to end and can't overlap another's | An adviser | Everyone | |
| /classes | `name` | A clerk | Everyone | `school_id` |
| /pupils | `number` (the district's own), `name` | A clerk | Advisers, clerks and their teachers | `number` |
| /enrolments | `class_id`, `pupil_id`, days | The school's clerk | Advisers, the school's clerks and their teachers | `class_id`, `pupil_id`, `on` (a day) |
| /absences | `enrolment_id`, `period?` (else all of the day's lessons), days | The school's clerk | Advisers, the school's clerks, and teachers who had the class on one of its days | `class_id`, `pupil_id`, `on` |
| /slots | `class_id`, `weekday` (Monday is 1), `period` (1 to 12), days | The school's clerk | Everyone | `class_id` |
| /closures | `class_id?` (else the whole school), `reason`, days | The school's clerk | Everyone | `school_id` |
| /assignments | `class_id`, `teacher_id`, `weekday?`, `period?`, days | The school's clerk | Everyone | `class_id`, `teacher_id` |
| /covers | `assignment_id`, `substitute_id?` (else nobody stood in), `period?`, days | The school's clerk | Everyone | `assignment_id`, `substitute_id` |

- **Signing in.** Every route but `GET /healthz` needs a bearer token. An adviser issues or replaces one by `POST /accounts/:id/token`, and revokes it by `DELETE`.
- **Corrections.** For a record that has days, `PUT /…/:id/days` replaces them both, and `DELETE /…/:id` removes it. `PUT /classes/:id` and `PUT /pupils/:id` take the fields of their `POST`. An adviser's `PUT /accounts/:id` and `PUT /schools/:id` take `name` alone, and leave tokens, roles and records as they are.
- **A transfer** is two steps: the old enrolment is given a last day, and then the new one is added.
- **An absent pupil** didn't have the lessons that were taught without them, so their whole change is divided over the rest. An enrolment can't be shortened past one of its absences, or deleted while it has any, so correct those first.
- **Cover that names a period** gets 409 unless the class has a lesson timetabled in that period on one of its days, and on the assignment's weekday if it has one. Closures don't matter. That's checked when the cover is added or its days are corrected, and not when the timetable changes later.
- **A shared class** has an assignment for each teacher. **An extra lesson** is a slot that lasts one day.
- **Scores.** `PUT /assessments/:id/scores/:pupil_id` takes `taken_on` and `points` (0 to 10,000, with two decimals). `DELETE` removes one, and `GET /assessments/:id/scores` lists them. A score is open to advisers, and to teachers who had the pupil's class on its day. Moving it to another day needs the right on both days.
- **Locking.** An adviser locks an assessment by `PUT /assessments/:id/lock`, with no body, and unlocks it by `DELETE`. `GET /assessments` shows which are `locked`. While one is, a teacher's `PUT` or `DELETE` of a score in it gets 409, whoever the pupil is and whether or not there's a score. Advisers still correct its scores, and locking changes no report and nobody's right to see them.
- **An absent teacher** still sees their pupils and scores. But an assignment gives no right to enter, change or delete the scores of a day when it's *wholly covered*: by cover with no period or with the assignment's own, with or without a substitute. The teacher is refused as a stranger is, with 403 for `PUT` and 404 for `DELETE`, unless on that day they're standing in for someone in that class, or have another assignment in it that isn't wholly covered.
- **Lists** have up to 200 `items`. If there's a `next`, pass it as `after`. `limit` asks for fewer.
- **A query parameter** that a list or report doesn't take gets 400, with an `error` that names it. That includes `after` and `limit` on the teachers' and untaught reports, which aren't paged.
- **Replies.** A `POST` returns the new `id`, and is safe to retry with an `idempotency-key` header. A record that contradicts another gets 409, with an `error` that says why.

The reports take the ids of two assessments as `from` and `to`. Advisers get all three, and clerks their school's part of the untaught one.

| `GET` | Shows |
|-|-|
| /reports/teachers | Each teacher's measured and unmeasured pupils, the `lessons` that the measured ones had with them, the `absent_lessons` that they gave while a pupil with both scores was away, and a `result`. That has `weighted_change`, all the measured pupils' mean change weighted by those lessons, and `credited`, the total of the teacher's shares. `counted_pupils` are the measured ones whose lessons with that teacher are at least a fifth of those that they had, were absent from, or missed as `no_teacher`. `closed` ones are left out. With fewer than 10 of those, the `status` is `too_small` and the result is null |
| /reports/pupils | A list of pupils, each `measured` or `unmeasured`, with their scores, `change`, `shares` and `untaught` stretches. `pupil_id` picks one |
| /reports/untaught | Each stretch, with its days, class, missed lessons and pupils. Its `reason` is `no_teacher`, `closed`, `no_timetable`, `no_class` or `absent`, and you can filter by that. `absent` ones, of lessons that were taught while the pupil was away, are shown only with `reason=absent` |

**A clerk's untaught report** takes the same `from`, `to` and `reason`, and has the same form and order.
- It has just the stretches in their own school's classes, or an empty list. A pupil who has since moved away is still listed for what they missed there.
- It never has a `no_class` stretch, since those belong to no school.
- It runs from the first assessment's last day to the day before the second begins, for every pupil. The adviser's runs between the days of each pupil's scores, which would tell a clerk who has one. So a stretch that reaches into an assessment's own days may be shorter for the clerk, or missing, and pupils who have separate lines for the adviser may share one.

## Limits

- Cover for one period of an assignment that names no period leaves the teacher's right to the scores, whatever the timetable is, and so even if that was the day's only lesson. To take the right away, record cover with no period.
- An assignment for one weekday gives the right to the scores on all of its days. So a teacher who has one for Mondays and one for Thursdays loses a day's scores only if both are covered on it, and keeps them when away for a Monday alone.
- A substitute who is also recorded as away keeps the right to the scores, though they get no credit for that lesson.
- A slot that's ended by mistake shows no stretch while the class has another, since the class still has a timetable.
- A pupil who is registered twice can't be merged. Their enrolment and score can be entered again by hand, but the spare entry stays.
- An assessment's name can't be corrected, and one that has scores can't be deleted and added again. No report shows the name.
- Clerks are trusted. Any clerk can gain the right to correct the name and number of a pupil who is on no list today, as in the summer, by enrolling them on a free day.
- A teacher who is recorded in two schools at once is credited in both, so a clerk has to record that they were away.
- A lock waits for teachers' writes that are under way. With 1,300 of those a second it took over a second, and meanwhile some got 503, as Postgres ran out of room for predicate locks. Those can be sent again.
- `/healthz` doesn't check the database. It answers 200 while that is down.

## What's proved, and what isn't

**Proved,** for any records that the calculation is given, whenever it gives an answer. Here a teacher *gave a pupil a lesson* if the pupil was on the class list and not absent, the lesson was timetabled, the class was open, and the teacher was assigned or standing in, and not away. If all of that holds except that the pupil was absent, it's an *absent lesson*. Only lessons from the day of the pupil's first score to the day before their second are counted. Where a score is missing, the first assessment's last day or the second's first day stands in for it.

In the pupils' report:
- A pupil is unmeasured, with no change and no shares, exactly when they lack a score. Otherwise their shares add up to exactly their change in score.
- Each teacher who gave a measured pupil a lesson between the two scores has one share, and no other teacher has any. A share is nobody's only if there were no lessons.
- Each share is less than 0.01 from that teacher's exact proportion of the lessons that the pupil had, with a lesson taught together divided equally. The lessons beside it are right to the nearest hundredth.
- The missed lessons in a pupil's `absent` stretches add up to their absent lessons. Those in their other stretches add up to their timetabled lessons that nobody taught.
- The lessons that a measured pupil had and those that they missed add up to all that were on their timetable.
- On every day of a `no_class` stretch the pupil was on no list, and on every day of a `no_timetable` one they were in that class and it had no timetable. That every such day is reported is only tested.

In the teachers' report:
- There's one line for each teacher who gave any pupil a lesson, or an absent lesson.
- Its measured and unmeasured pupils are just those to whom the teacher gave a lesson. Its `lessons` and `absent_lessons` are the teacher's totals over the pupils who have both scores.
- Its `counted_pupils` are just the measured ones to whom the teacher gave at least a fifth of the lessons that they had, were absent from, or had no teacher for, before any rounding. It has a result exactly when there are 10 or more.
- So whether a teacher has a result depends only on their own lessons with each measured pupil, and on how many that pupil's timetable had while the class was open. It doesn't matter who gave the others, or whether anyone did.
- `weighted_change` is the weighted mean of all its measured pupils to the nearest hundredth, and `credited` is exactly the total of the teacher's shares in the pupils' report.
- Leaving out an unmeasured pupil changes nobody's result.
- One more pupil may change a teacher's result, but never leaves them without one.
- Adding absences may change a teacher's result or take it away, but never gives one to a teacher who had none. The same teachers have lines.
- A teacher has no result if each of their measured pupils had at most one lesson with them, and six or more with one colleague.

In the untaught report:
- The adviser gets a line for each stretch in the pupils' report that has the `reason` asked for, or with no `reason`, for each that isn't `absent`. It lists just the pupils who had that stretch, and there are no other lines.
- A clerk's lines are made in the same way, and then just those in their classes are kept, in the same order. Finding their school's classes and pupils, and sending them no other lines, are only tested.

Of scores:
- A clerk's untaught report never uses the adviser's way of reading scores. That it gives no score away by any other means is only tested.
- A score is entered or replaced only after the caller has passed the check for that pupil and day. Who passes that check, who may delete a score, and that a lock stops teachers, are only tested.

Of queries:
- No paged list or report is read until the names in its query have been checked. Which names each route takes, and that it refuses the others, are only tested.

The proofs about reports start from the loaded records, and stop at the reports' lines. They don't rule out a panic, which would fail that request.

**Checked by the database** at each write: a pupil is on one class list at a time, a class has one lesson in a period, a lesson of an assignment has one cover, cover lies within its assignment, an absence lies within its enrolment and shares a day with another only for different periods, a slot, an assignment or cover that's for one weekday has a day on it, cover that's written for one period has a lesson in it, a class has at most 16 assignments on a day, assessments don't overlap, and a score lies within its assessment. Tests try to break each of these. It's the first two, and no proof, that keep a lesson from being counted twice.

**Only tested:**
- Choosing a report's pupils, loading their records, the order of lines, the district's counts of pupils, the JSON that's sent, and a stretch's days, class and reason beyond what's said above. All three reports are compared with a separate model on random districts, without absences and then with. Those runs also check that absences change no other pupil's line, and no stretch of another reason. Each clerk's report is compared with the model too, and with the adviser's once every score has been deleted. Examples test who gets a hundredth that's left over.
- Who may see and change what. A teacher's pupils, the absences and scores that they see and the scores that they may change, with or without cover, are compared with that model, and a search tries one school's requests on another's records. Correcting a pupil is tried with two schools' past, present and future lists.
- Locks. In the random districts, every teacher tries to enter or delete every pupil's score while its assessment is locked. A simulation races a teacher's write with the lock, and test/reports_and_lock.py locks 15,000 scores while 30 teachers are writing.
- Which cover for one period is taken, which is compared with the model on random timetables.
- That a clerk, or a teacher who didn't have a pupil during an assessment, can't tell whether the pupil has a score in it. Their replies from each route are compared with and without the score. How long a reply takes isn't compared, and over many tries that may give it away.
- Races, retries, restarts and size. test/district.py runs a school year through the built program. With 30,000 pupils, a report on a year took about a second, and one on 27 years took 12. test/reports_and_lock.py has 15,000 pupils with ten absences each, and each report took about a second. A clerk's took under a tenth of that for a school of 150, and about as long as the adviser's for a school that had them all. A scene tries one school with 2,000 classes and as many closures.
