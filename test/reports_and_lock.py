#!/usr/bin/env python3
"""Runs the adviser's reports and a clerk's through the built program, on a year of 15,000 pupils
with ten absences each. Then it locks their assessment while teachers are writing to it.

The records are stored by psql, since sending them would take minutes.
"""
import os
import subprocess
import time
from concurrent.futures import ThreadPoolExecutor

from program import ADVISER, Refused, call, issue_token, report, running, timed_report

PUPILS, TEACHERS = 15_000, 100

# Each school has a teacher, and 6 classes of 25 with lessons on Mondays and Thursdays. There are 72
# between the scores. Each absence lasts a week, and so is from two of them. They're three weeks
# apart, and begin on different days for classmates.
RECORDS = f"""
insert into school (name) select n from generate_series(1, {TEACHERS}) n;
insert into account (name, role) select id, 'teacher' from school order by id;
insert into account (name, role, school_id) values ('Clerk', 'clerk', 1);
insert into class (school_id, name) select n / 6 + 1, n from generate_series(0, {PUPILS} / 25 - 1) n;
insert into slot (class_id, weekday, period, first_day)
  select id, weekday, 1, '2024-09-02' from class, unnest(array[1, 4]) weekday;
insert into assignment (class_id, teacher_id, first_day)
  select id, school_id + 1, '2024-09-02' from class;
insert into pupil (number, name) select n, 'Արամ Սարգսյան' from generate_series(1, {PUPILS}) n;
insert into enrolment (class_id, pupil_id, first_day)
  select (id - 1) / 25 + 1, id, '2024-09-02' from pupil order by id;
insert into assessment (name, first_day, last_day)
  values ('Autumn', '2024-09-09', '2024-09-13'), ('Spring', '2025-05-19', '2025-05-23');
insert into score (assessment_id, pupil_id, taken_on, points, entered_by)
  select a.id, p.id, a.first_day, 30 * a.id, 1 from assessment a, pupil p;
insert into absence (enrolment_id, first_day, last_day)
  select id, day, day + 6
  from generate_series(0, 9) n, enrolment, lateral (
    select date '2024-09-09' + 21 * n + (id % 25 * 7 / 4)::int as day) week;
"""


def store(statements):
    subprocess.run(
        ["psql", "--quiet", "--set=ON_ERROR_STOP=1", os.environ["DATABASE_URL"]],
        input=statements.encode(), check=True)


def check_reports():
    teachers = report("teachers")["teachers"]
    assert len(teachers) == TEACHERS
    for line in teachers:
        assert (line["counted_pupils"], line["lessons"], line["absent_lessons"]) == (150, 150 * 52, 150 * 20)
        assert line["result"] == {"weighted_change": 30, "credited": 150 * 30}

    assert report("untaught")["stretches"] == []
    stretches = report("untaught", "&reason=absent")["stretches"]
    assert all(line["missed_lessons"] == 2 for line in stretches)
    assert sum(len(line["pupil_ids"]) for line in stretches) == 10 * PUPILS

    pupils = report("pupils")["items"]
    assert len(pupils) == 200
    for pupil in pupils:
        assert [(share["lessons"], share["points"]) for share in pupil["shares"]] == [(52, 30)]
        assert [stretch["reason"] for stretch in pupil["untaught"]] == 10 * ["absent"]

    assert len(call(ADVISER, "GET", f"/absences?pupil_id={PUPILS}")["items"]) == 10


def check_clerks_report():
    # One pupil's first absence is from just the lessons of the first assessment's week, and a clerk's
    # report begins after those.
    per_class = 10 * 25 - 1
    clerk = issue_token(TEACHERS + 2)
    _, advisers_seconds = timed_report("untaught", "&reason=absent", ADVISER)
    reply, seconds = timed_report("untaught", "&reason=absent", clerk)
    assert seconds < advisers_seconds
    assert {line["class_id"] for line in reply["stretches"]} == set(range(1, 7))
    assert sum(len(line["pupil_ids"]) for line in reply["stretches"]) == 6 * per_class

    # The largest school that there could be is the whole district.
    store("update class set school_id = 1")
    assert report("untaught", token=clerk)["stretches"] == []
    stretches = report("untaught", "&reason=absent", clerk)["stretches"]
    assert sum(len(line["pupil_ids"]) for line in stretches) == PUPILS // 25 * per_class


def raise_score_until_refused(school):
    """Has the school's teacher add to one pupil's score. Returns the last that was taken."""
    token = issue_token(school + 1)
    for points in range(61, 10_001):
        try:
            call(token, "PUT", f"/assessments/2/scores/{150 * school}",
                 {"taken_on": "2025-05-19", "points": points})
        except Refused as refusal:
            assert refusal.status == 409, refusal
            return points - 1


def check_lock():
    schools = range(1, 31)
    with ThreadPoolExecutor(len(schools)) as pool:
        last_taken = pool.map(raise_score_until_refused, schools)
        time.sleep(2)
        began = time.monotonic()
        call(ADVISER, "PUT", "/assessments/2/lock")
        seconds = time.monotonic() - began
        print(f"the lock took {seconds:.2f} s")
        assert seconds < 10
        when_locked = [
            report("pupils", f"&pupil_id={150 * school}")["items"][0]["after"]["points"]
            for school in schools]
        assert list(last_taken) == when_locked


with running():
    store(RECORDS)
    check_reports()
    check_clerks_report()
    check_lock()
