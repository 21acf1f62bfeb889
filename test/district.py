#!/usr/bin/env python3
"""Runs a district's school year through the built program, restarts it, and checks the reports.

SCHOOLS sets the size. Each school has 6 classes of 25 pupils.
"""
import os
from concurrent.futures import ThreadPoolExecutor
from decimal import Decimal

from program import ADVISER, call, issue_token, report, running

SCHOOLS = int(os.environ.get("SCHOOLS", "10"))
CLASSES, PUPILS = 6, 25
YEAR = {"first_day": "2024-09-02", "last_day": "2025-05-30"}


def add(token, path, **fields):
    return call(token, "POST", path, fields)["id"]


def add_account(**fields):
    account = add(ADVISER, "/accounts", **fields)
    return account, issue_token(account)


def add_school(number, autumn, spring, substitute):
    """Returns each pupil's change in score, which is None for one who misses the spring."""
    school = add(ADVISER, "/schools", name=f"Դպրոց {number}")
    _, clerk = add_account(name="Clerk", role="clerk", school_id=school)
    teacher, teacher_token = add_account(name=f"Teacher {number}", role="teacher")
    add(clerk, "/closures", reason="Winter", first_day="2024-12-28", last_day="2025-01-08")

    changes = {}
    for room in range(CLASSES):
        class_id = add(clerk, "/classes", name=f"Class {room}")
        for weekday in (1, 4):
            add(clerk, "/slots", class_id=class_id, weekday=weekday, period=room + 1, **YEAR)
        assignment = add(clerk, "/assignments", class_id=class_id, teacher_id=teacher, **YEAR)
        add(clerk, "/covers", assignment_id=assignment, substitute_id=substitute,
            first_day="2025-02-03", last_day="2025-02-14")

        for seat in range(PUPILS):
            pupil = add(clerk, "/pupils", number=f"{number}-{room}-{seat}", name="Արամ Սարգսյան")
            add(clerk, "/enrolments", class_id=class_id, pupil_id=pupil, **YEAR)
            changes[pupil] = seat - 5 if seat else None
            call(teacher_token, "PUT", f"/assessments/{autumn}/scores/{pupil}",
                 {"taken_on": "2024-09-09", "points": 40})
            if seat:
                call(teacher_token, "PUT", f"/assessments/{spring}/scores/{pupil}",
                     {"taken_on": "2025-05-19", "points": 40 + changes[pupil]})
    return changes


def check_reports(changes):
    summary = report("teachers")
    assert summary["unmeasured_pupils"] == SCHOOLS * CLASSES
    assert len(summary["teachers"]) == SCHOOLS + 1

    # The substitute gave each pupil 4 lessons of 69, which is less than a fifth.
    stand_in, *regulars = summary["teachers"]
    assert stand_in["measured_pupils"] == SCHOOLS * CLASSES * (PUPILS - 1)
    assert (stand_in["counted_pupils"], stand_in["status"], stand_in["result"]) == (0, "too_small", None)
    assert all(teacher["counted_pupils"] == CLASSES * (PUPILS - 1) for teacher in regulars)
    results = [teacher["result"] for teacher in regulars]
    assert all(result["weighted_change"] == Decimal("7.5") for result in results)

    untaught = report("untaught")
    assert len(untaught["stretches"]) == SCHOOLS * CLASSES
    assert all((s["reason"], s["missed_lessons"]) == ("closed", 3) for s in untaught["stretches"])

    seen, after, stand_in_share = {}, "", 0
    while after is not None:
        page = report("pupils", f"&after={after}")
        after = page.get("next")
        for pupil in page["items"]:
            seen[pupil["pupil_id"]] = pupil["change"]
            if pupil["status"] == "measured":
                assert [share["lessons"] for share in pupil["shares"]] == [65, 4]
                assert sum(share["points"] for share in pupil["shares"]) == pupil["change"]
                stand_in_share += pupil["shares"][1]["points"]
    assert seen == changes
    credited = sum(result["credited"] for result in results)
    assert credited + stand_in_share == sum(c or 0 for c in changes.values())


with running():
    autumn = add(ADVISER, "/assessments", name="Autumn", first_day="2024-09-09", last_day="2024-09-13")
    spring = add(ADVISER, "/assessments", name="Spring", first_day="2025-05-19", last_day="2025-05-23")
    substitute, _ = add_account(name="Substitute", role="teacher")

    changes = {}
    with ThreadPoolExecutor(4) as pool:
        for school in pool.map(lambda n: add_school(n, autumn, spring, substitute), range(SCHOOLS)):
            changes.update(school)

with running():
    check_reports(changes)
