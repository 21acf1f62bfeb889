# Reviews

## 2027-01-08, of 5f711a9
**No bug found.**

### What was tried
All of it went over HTTP, to the built program on Postgres.
- **Answers.** 60 random districts with transfers, shared classes, cover, closures, absences and corrections were compared with a model written for this review. All three reports, each clerk's report, and who may see or enter each score agreed.
- **Input.** Odd names, numbers, days and cursors, misspelt fields, and a body cut short. None got a 500.
- **Callers.** No token, a wrong one, each role on the reports, and one school's clerk on another's records.
- **Repeats and races.** One idempotency key from two clerks, twelve times at once, and after a restart. Twenty assignments at once for a class's 16 places. Twenty teachers, and then twenty clerks, writing at once. A kill during writes lost none of the 1,792 that had been answered.
- **Size.** 15,000 pupils over three years, with up to 1.35 million absences. The slowest report took 5.4 s, and a clerk's was typically no slower than the adviser's, even with every pupil in one school.

### For the owner to decide
Each of these was seen, and follows the rules as they're written. Those that could hurt most come first. The examples use one class of ten, Anna's Monday lesson in period 2, and assessments on 2025-09-08 to 09-12 and 11-17 to 11-21.

1. **A teacher who was away can overwrite the substitute's score.** Sona covers period 2 on 11-17, the day's only lesson, and enters 50. Anna replaces it with 99, and gets 204. Anna can also do so when her Monday assignment is wholly covered, if she has another for Thursdays. README.md gives both as limits. Should the right follow the day's timetable?
2. **A teacher can change or withdraw their own result at any time.** More than a year later, Anna deleted three of her pupils' scores, and her result became `too_small`. Nothing in the reports shows that there had been scores. Should the adviser be able to close an assessment?
3. **A clerk can't see a slip in an assessment's own days.** The pupils score on 09-08, and Anna is away that day with no substitute. The adviser gets a `no_teacher` line, and the clerk, who alone can mend it, gets an empty list. This is the open question in NOTES.md.
4. **Two other slips show in nobody's untaught report.** If a class also has a Thursday slot that's ended by mistake on 10-02, there's no stretch, since the Monday one is still a timetable. And cover from 10-06 to 10-27 that names period 3, when the class has no lesson, gets 201 and leaves Anna all the credit. Should either be pointed out?
5. **Any clerk can rename a pupil who is on no list today,** as every pupil may be in the summer. Another school's clerk got 404, enrolled the pupil for one day of 2001, changed their name and number, and deleted that enrolment. README.md gives this as a limit.
6. **A teacher who is recorded in two schools in the same period is credited in both,** with no warning. NOTES.md has this as decided.
7. **A reply's time shows who has a score.** A teacher's `DELETE` of a stranger's score always got 404, but took about 2 ms longer if there was one (the median of 200, on one machine). NOTES.md leaves this out of rule 7.
8. **One school can stop the adviser's untaught report.** With 12,000 made-up pupils who miss every other lesson, it got 507 after 8 s. Another school's clerk still got theirs. NOTES.md has this as decided.
9. **`/healthz` answers 200 while the database is down,** when other routes answer 503. README.md gives this as a limit.
