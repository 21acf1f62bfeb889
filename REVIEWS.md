# Reviews

## 2027-01-08, of 5f711a9
**No bug found.**

### What was tried
All of it went over HTTP, to the built program on Postgres.
- **Answers.** 60 random districts with transfers, shared classes, cover, closures, absences and corrections were compared with a model written for this review. All three reports, each clerk's report, and who may see or enter each score agreed.
- **Input.** Odd names, numbers, days and cursors, misspelt fields, and a body cut short. None got a 500.
- **Callers.** No token, a wrong one, each role on the reports, and one school's clerk on another's records.
- **Repeats and races.** One idempotency key from two clerks, twelve times at once, and after a restart. Twenty assignments at once for a class's 16 places. Twenty teachers, and then twenty clerks, writing at once. A kill during writes lost none of the 1,792 that had been answered.
- **Size.** 15,000 pupils over three years, with up to 1.35 million absences. The slowest report took 5.4 s, and a clerk's was typically no slower than the adviser's, even with every pupil in one school.

### For the owner to decide
Each of these was seen, and follows the rules as they're written. Those that could hurt most come first. The examples use one class of ten, Anna's Monday lesson in period 2, and assessments on 2025-09-08 to 09-12 and 11-17 to 11-21.

1. **A teacher who was away can overwrite the substitute's score.** Sona covers period 2 on 11-17, the day's only lesson, and enters 50. Anna replaces it with 99, and gets 204. Anna can also do so when her Monday assignment is wholly covered, if she has another for Thursdays. README.md gives both as limits. Should the right follow the day's timetable?
2. **A teacher can change or withdraw their own result at any time.** More than a year later, Anna deleted three of her pupils' scores, and her result became `too_small`. Nothing in the reports shows that there had been scores. Should the adviser be able to close an assessment?
3. **A clerk can't see a slip in an assessment's own days.** The pupils score on 09-08, and Anna is away that day with no substitute. The adviser gets a `no_teacher` line, and the clerk, who alone can mend it, gets an empty list. This is the open question in NOTES.md.
4. **Two other slips show in nobody's untaught report.** If a class also has a Thursday slot that's ended by mistake on 10-02, there's no stretch, since the Monday one is still a timetable. And cover from 10-06 to 10-27 that names period 3, when the class has no lesson, gets 201 and leaves Anna all the credit. Should either be pointed out?
5. **Any clerk can rename a pupil who is on no list today,** as every pupil may be in the summer. Another school's clerk got 404, enrolled the pupil for one day of 2001, changed their name and number, and deleted that enrolment. README.md gives this as a limit.
6. **A teacher who is recorded in two schools in the same period is credited in both,** with no warning. NOTES.md has this as decided.
7. **A reply's time shows who has a score.** A teacher's `DELETE` of a stranger's score always got 404, but took about 2 ms longer if there was one (the median of 200, on one machine). NOTES.md leaves this out of rule 7.
8. **One school can stop the adviser's untaught report.** With 12,000 made-up pupils who miss every other lesson, it got 507 after 8 s. Another school's clerk still got theirs. NOTES.md has this as decided.
9. **`/healthz` answers 200 while the database is down,** when other routes answer 503. README.md gives this as a limit.

## 2027-01-08, a second review, of bf878f6
**No bug found.** This one looked where the first didn't, and didn't repeat its comparison with a model.

### What was tried
All of it went over HTTP, to the built program on Postgres. The large district was stored by SQL.
- **Lists and writes at size.** Five years of 100 schools, with 15,000 pupils a year, 30,000 covers and 750,000 absences. No role's list of pupils, enrolments, absences or scores took over 0.6 s. With 50 callers at once, 6,000 scores and 4,000 absences got no 500 or 503, and just the scores of covered days were refused. One class took 720 one-day assignments, each in under 0.2 s.
- **Reports under load.** 100 clerks' reports at once all answered. So did eight five-year reports at once while scores were entered, in 23 s, with about 1 GB in each of two copies. Twenty abandoned reports didn't hold up the next, and one was finished after SIGTERM.
- **Paging.** Every list, read one item at a time by each role, matched the whole list. The shares on all pages of 15,000 pupils added up to each teacher's `credited`.
- **Several copies.** Three started at once on an empty database. In 450 races between two, of cover or an absence against the shortening of its record, or of twin slots, exactly one side won each. A token revoked at one was refused at another. 300 reports taken while cover was being changed each showed one of its two states.
- **Faults and retries.** Database connections were cut 188 times during 3,000 writes that were retried with their keys, and each was stored once. A late retry didn't undo the adviser's correction of a score.
- **An upgrade** from aaf64b1, before absences, with the old build still serving. Reports, tokens and keys carried over, and the old build couldn't shorten or delete an enrolment from under an absence.
- **Edges.** Days in 2000 and 2099, assessments on adjoining days, a transfer during an assessment, and points such as `1e2`, `-0` and `0.005`.

### For the owner to decide
These are new. Each was seen, and follows the rules as they're written. The examples use the class above, whose pupils all gain 30 points, and the numbers go on from the first review's.

10. **One lesson can earn a result, and all of the credit.** Sona covers 11-10 alone, and is `too_small`. Then Anna is recorded as away from 09-08 to 11-03 with no substitute. Sona, with the same one lesson, is now `reported` and credited all 300 points, and her line doesn't show the nine untaught lessons. NOTES.md has this as decided, but cover with no substitute filled in is a common slip. Should `no_teacher` lessons count against the fifth, as absent ones do?
11. **A substitute who gave no lesson that day can overwrite scores.** Gor is named in cover for period 5 on 11-17, when the class has no lesson. He replaces one score and deletes another, and gets 204 for each. He can also replace one when he's named as Anna's substitute but is recorded as away from that same lesson, for which he gets no credit. Should standing in give the right only if he took a lesson?
12. **A substitute who is recorded as away in one school is still credited in another.** Sona is to cover Anna from 10-06 to 10-27. Sona's own school records her as away on those days, from her class in the same period. She still gets 12 of each of Anna's pupils' 30 points, and no report shows a stretch in that class. NOTES.md has Anna's clerk shorten the cover, but nothing tells them to. Should it be pointed out?
13. **A pupil who is registered twice can't be joined up.** On a transfer, the new school registers `3-0` again as `03-0`, and gets 201. Each entry has one score, so the child is two unmeasured pupils, each with a `no_class` stretch. The enrolment and score can be entered again by hand, but the spare entry stays. Should entries be merged, or removed?
14. **A misspelt name of a teacher or a school is there for good.** No route corrects either, and the teacher's is shown in their report. A second account would split their result.
15. **A misspelt or unknown filter is ignored.** `/reports/untaught?…&reson=absent` gets 200 with the `no_teacher` lines, and `/absences?enrolment_id=5` lists another enrolment's. A misspelt field in a body gets 400.
