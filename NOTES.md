# Notes

## Rules that must always hold
README.md says what a measured pupil and an open lesson are.

1. A pupil's shares add up to exactly the change in their score, and follow the lessons that they had with each teacher.
2. A teacher gets no credit for a lesson held outside the two assessments, before the pupil joined the class or after they left, while it was closed or while the pupil was absent. Nor do they for one that a substitute took over, which is the substitute's.
3. A pupil who lacks either score is reported as unmeasured, and moves nobody's result.
4. A teacher has a result exactly when 10 or more measured pupils each had at least a fifth of their open lessons with them. The exact amounts are compared, and not the rounded ones that are shown.
5. Each timetabled lesson between a pupil's scores is counted once: as had, or as missed for one reason. A pupil is in one class at a time, and a class has one lesson in a period.
6. An absence lies within its enrolment, and shares a day with another of that enrolment only if they name different periods. It changes no other pupil's shares or stretches, and never gives a result to a teacher who had none.
7. Only a school's own clerks change its records, including its absences, or the name or number of a pupil who is on its lists today. A clerk sees no stretch of another school's class.
8. Only a pupil's own teachers and the adviser see or change their scores. No reply tells someone who didn't have the pupil during an assessment whether there's a score in it.
9. A teacher can't enter, change or delete a class's scores of a day when they weren't standing in there, and each of their assignments in it was *wholly covered*. That's by cover with no period or with the assignment's own, with or without a substitute.
10. No teacher enters, changes or deletes a score of a locked assessment, even by a write that was under way when the lock got its 204.

## Other rules

### Reports
- A report is about every pupil who has either score, or was on a class list at some time from the first assessment's first day to the second's last. It's refused until the second has begun.
- A report uses the records as they now are, so an old one changes when they're corrected.
- Where a pupil has no score, their lessons and stretches run from the first assessment's last day, or up to the second's first day.
- A hundredth that's left over goes to the share that lost most in rounding, and in a tie to whoever taught the pupil first. A weighted mean, and a count of lessons as it's shown, go to the even hundredth in a tie.
- `absent_lessons` counts a lesson once for each measured pupil who was away from it. It's divided and rounded as `lessons` is, and shown for small groups too.
- A stretch ends at a lesson that the pupil had, or when its class or reason changes. One of missed lessons runs over days when the pupil had none due, whatever list they were on. Holidays are `closed` stretches, and a weekend between two class lists is a `no_class` one.
- A lesson that was closed or had no teacher has that reason, whoever was absent.
- Pupils who had the very same stretch share a line, which lists each of them once. If they had it twice, by missing two lessons of one day with another between, there are two such lines.

### Who taught
- A substitute takes only the lessons of the assignment that they cover. If the substitute is away in turn, the clerk shortens their cover and adds another.
- A teacher who is recorded as away from a lesson gets nothing for it, even if they're also named as a colleague's substitute in it.
- A teacher may be recorded in two classes in the same period, as when classes are merged, and is credited in both.

### Records
- Days are in the years 2000 to 2099, and names have up to 200 characters.
- Accounts, schools, classes and pupils are never deleted, and an account's role and school never change.
- A pupil who is on no list today may be corrected by any school that lists them on some other day, and by every school if none does.
- An enrolment can't be deleted while it has absences.
- A record for one weekday that ends before that weekday first comes has to be deleted, since it can't be given those days.
- The lesson that cover for one period needs has to be on the assignment's weekday, if it has one, and may be a closed one. That's checked whenever the cover's days are sent, even the same ones, and not when the timetable changes. So cover that has lost its lesson can only be moved to days that have one, or deleted.
- A teacher sees the whole of an absence if one of its days is within their assignment or their cover in that class, whatever its weekday or period, and even while they're away.

### Scores
- A score can't be dated after today in Armenia. Moving it to another day needs the right on both days.
- A teacher whom rule 9 stops is refused as a stranger is, with 403 for `PUT` and 404 for `DELETE`.
- A pupil has one score in an assessment. So a teacher whose score is refused may learn that a colleague has scored a pupil whom they both had during it, but not the points or the day.
- A lock stops only teachers' writes to its scores. Its 409 is the same with or without a score, and comes before any refusal for the pupil or the day, even an unknown pupil or a day in the future. Only a body that can't be read gets its 400 first.

### Requests
- ADMIN_TOKEN signs in account 1, whatever becomes of that account's own token.
- Only lists and reports check their query, after the caller's role. The `error` names the first unknown parameter, even if it has no value.
