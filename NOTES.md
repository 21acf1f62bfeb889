# Notes

## Rules that must always hold
1. A pupil's shares add up to exactly the change in their score, and follow the lessons that they had with each teacher.
2. A teacher gets no credit for a lesson held before the pupil joined the class or after they left, on a day when it was closed, or outside the two assessments.
3. A teacher gets no credit for a lesson that a substitute took over. The substitute gets it.
4. A pupil who lacks either score is reported as unmeasured, and moves nobody's result.
5. No result is given for a teacher whose group is too small. A teacher has one exactly when 10 or more measured pupils each had with them at least a fifth of the lessons that they had, were absent from, or missed as `no_teacher`.
6. No lesson is counted twice. A pupil is in one class at a time, and a class has one lesson in a period. Each timetabled lesson between a pupil's scores is counted once: as had, or as missed for one reason.
7. Only a school's own clerks change its records, or the name or number of a pupil who is on its lists today. Only a pupil's own teachers and the adviser see or change their scores. Someone who didn't have the pupil during an assessment can't tell whether there's a score in it.
8. A teacher whose every assignment in a class was wholly covered on a day, and who wasn't standing in there, can't enter, change or delete its scores of that day.
9. No teacher gets credit for a lesson that the pupil was absent from.
10. An absence changes no other pupil's shares or stretches, and never gives a result to a teacher who had none.
11. Only the school's clerk writes an absence. It lies within its enrolment's days, and shares a day with another of that enrolment only if they name different periods.
12. A clerk sees no stretch of another school's class.
13. No teacher enters, changes or deletes a score of a locked assessment.

## Other rules
The owner has decided these:
- A shared class has teachers who take different lessons of it, or who take the same lesson together. A lesson taught together is divided equally.
- An untaught stretch takes no part of the change, which is divided over the lessons that the pupil did have. If there were none, all of it is one share that belongs to no teacher.
- A measured pupil *counts* for a teacher if their lessons together are at least a fifth of those that the pupil had, was absent from, or missed as `no_teacher` between their two scores. `closed` lessons stay out of that total. The exact amounts are compared, and not the rounded ones that are shown.
- A teacher's result is the mean change of all their measured pupils, whether they count or not, each weighted by the lessons that they had with that teacher.
- A lesson on the day of a pupil's first score is between their scores, and one on the day of the second isn't.
- A pupil on the class list had each lesson that was taught, unless an absence includes it. A teacher's measured and unmeasured pupils are those who had at least one lesson with them, but a teacher whose pupils were all away still has a line.
- Lessons that were taught while a pupil was absent form `absent` stretches, which the untaught report shows only when it's asked for that reason. A lesson that was closed or had no teacher keeps that reason, whoever was absent.
- A clerk's untaught report has the stretches in their own school's classes, with the pupils who had them, even those who have since left. A `no_class` stretch is no school's.
- A clerk's stretches run from the first assessment's last day up to the second's first, for every pupil, since the days of a pupil's scores would tell the clerk who has one.
- The untaught report isn't paged.
- A teacher's `absent_lessons` are those that they gave while a measured pupil was absent, between that pupil's scores, once for each such pupil. They're divided and rounded as `lessons` is, and shown for small groups too.
- Advisers see every absence, and a clerk their school's. A teacher sees those that include a day when they were assigned to that class or stood in there.
- For seeing absences, an assignment or cover counts on all of its days, whatever its weekday or period, and even while its teacher is away. One such day shows the teacher the whole absence.
- Absences don't affect scores, or who may see or change them.
- A pupil has one score in an assessment. So a teacher whose score is refused may learn that a colleague has scored a pupil whom they both had during it, but not the points or the day.
- A pupil who is on no list today may be corrected by any school that lists them on some other day, and by every school if none does.
- Clerks are trusted, and there's no limit on what a school may record. One who made up 12,000 pupils, each missing every other lesson of a full timetable, would make the untaught report fail with 507 until they were taken off the lists.
- A teacher may be recorded in two schools in the same period, since schools may number their periods differently.
- Rule 7 doesn't cover how long a reply takes.

These were settled here:
- A hundredth that's left over goes to the share that lost most in rounding, and in a tie to whoever taught the pupil first. A count of lessons is only rounded to be shown. It and a weighted mean go to the even hundredth in a tie.
- Scores are compared as they are, so both assessments have to use one scale.
- A report is about every pupil who has either score, or was on a class list at some time from the first assessment's first day to the second's last. It's refused until the second has begun.
- Where a pupil has no score, their lessons and stretches run from the first assessment's last day, or up to the second's first day. In a clerk's report every pupil's do, so its lines are those that the adviser would get for that school if nobody had a score.
- A stretch ends at a lesson that the pupil had, or when its class or reason changes. One of missed lessons runs over days when the pupil had none due, whatever list they were on. Holidays are `closed` stretches, and a weekend between two class lists is a `no_class` one.
- Pupils who had the very same stretch share a line, which lists each of them once. If they had it twice, by missing two lessons of one day with another between, there are two such lines.
- A small group's result is held back for fairness and not for secrecy. The adviser still sees each pupil's shares.
- A substitute takes only the lessons of the assignment that they cover. If the substitute is away in turn, the clerk shortens their cover and adds another.
- A slot, an assignment or its cover is refused if it's for one weekday and none of its days is on that. So one that ends before that weekday first comes has to be deleted.
- Cover for one period is checked against the timetable whenever its days are sent, even the same ones. So cover that has lost its lesson can be moved to days that have one, or deleted, but not otherwise corrected.
- A teacher who is recorded as away from a lesson gets nothing for it, even if they're also named as a colleague's substitute in it.
- A teacher may be recorded in two classes in the same period, as when classes are merged, and is credited in both.
- A score can't be dated after today in Armenia.
- A lock's 409 comes before any refusal for the pupil or the day, even an unknown pupil or a day in the future. Only a body that can't be read gets its 400 first.
- A lock waits for teachers' writes that are under way, so none is saved after its 204. It doesn't keep the adviser from correcting the assessment's days, or a clerk from correcting their records.
- A class may have at most 16 assignments in force on one day. Days are in the years 2000 to 2099, and names have up to 200 characters.
- Accounts, schools, classes and pupils are never deleted, and an account's role and school never change. Revoking account 1's token doesn't affect ADMIN_TOKEN.
- An unknown query parameter is refused even if it has no value, and after the caller's role is checked. If there are several, the first is named. Routes that write ignore their query.
- Corrections replace what was there, so an old report changes when its records do.
