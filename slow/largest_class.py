#!/usr/bin/env python3
"""Times the largest assignment that the limits allow, with the texts that are hardest to scan.

Run it in an empty folder, with the built server in $PROGRAM and a free port in $PORT.
"""
import os
import sys

sys.path.insert(0, os.path.join(os.path.dirname(os.path.abspath(__file__)), "..", "test"))
from helpers import Course, call, distinct_words, essay, start, timed

STUDENTS = 2_000


def shared_in_pairs(student):
    return distinct_words(student // 2)


def look_alikes_in_pairs(student):
    """Every word has a Cyrillic letter, so none is read by the quick way for ASCII."""
    return " ".join(f"{student // 2:03x}\u0441{at:04}" for at in range(10_000))


def try_assignment(course, panelist, students, write, expected):
    print(write.__name__)
    assignment = course.set_assignment(shortest_match=50)
    for n in range(198):
        material = {"title": "Reading", "text": distinct_words(STUDENTS + n)}
        call(course.instructor, "POST", f"{assignment}/materials", material)
    halves = [[f"student{n}" for n in range(first, STUDENTS, 80)] for first in range(80)]
    timed("teams", course.instructor, "PUT", f"{assignment}/teams", {"teams": halves})
    course.collect(assignment, students, map(write, range(len(students))))
    assert timed("scan", course.instructor, "POST", f"{assignment}/scan") == expected

    groups = timed("groups", course.screener, "GET", f"{assignment}/groups")["groups"]
    timed("list", course.screener, "GET", f"{course.path}/cases?stage=final")
    if groups:
        case = f"{course.path}/cases/{groups[0]['cases'][-1]['id']}"
        ids = [passage["id"] for passage in call(course.screener, "GET", case)["passages"]]
        statement = "student " * 500  # It nearly matches each name that's searched for.
        notice = {"passages": ids, "message": statement}
        timed("notice", course.screener, "POST", f"{case}/notice", notice)
        student = students[int(groups[0]["cases"][-1]["student"].removeprefix("student"))]
        call(student, "POST", f"{case}/open")
        answers = [{"passage": id, "stance": "deny"} for id in ids]
        call(student, "POST", f"{case}/reply", {"answers": answers})
        votes = [{"passage": id, "verdict": "copied", "reason": statement} for id in ids]
        timed("ballot", panelist, "POST", f"{case}/ballots", {"votes": votes})

    # These are the largest teams, and each joins two of the earlier ones.
    teams = [halves[first] + halves[first + 1] for first in range(2, 78, 2)]
    teams += [halves[0] + halves[78], halves[1] + halves[79]]
    timed("late teams", course.instructor, "PUT", f"{assignment}/teams", {"teams": teams})
    timed("the same teams", course.instructor, "PUT", f"{assignment}/teams", {"teams": teams})
    groups = timed("groups", course.screener, "GET", f"{assignment}/groups")["groups"]
    void = [case for group in groups for case in group["cases"] if case["stage"] == "void"]
    assert len(void) == (1_900 if expected["groups"] > 1 else 0)

    # The first takes a word from each of a case's passages, and the second nearly all that's left.
    for text, share in [("\n".join(write(0).split()[::100]), "a little"), (write(0), "the rest")]:
        late = {"title": "Late", "text": text}
        timed(f"late material, {share}", course.instructor, "POST", f"{assignment}/materials", late)
        after = timed("groups", course.screener, "GET", f"{assignment}/groups")["groups"]
        if groups and share == "a little":
            assert len(after) == len(groups)
            assert after[0]["cases"][0]["shared_words"] == groups[0]["cases"][0]["shared_words"] - 100
    if groups:
        assert [(case["stage"], case["shared_words"]) for case in after[0]["cases"]] == [("void", 0)]


def main():
    server = start()
    try:
        course = Course()
        students = course.enroll_students(STUDENTS)
        panelist = course.enroll("pat", "panelist")
        try_assignment(course, panelist, students, essay, {"cases": STUDENTS, "groups": 1})
        try_assignment(course, panelist, students, distinct_words, {"cases": 0, "groups": 0})
        pairs = {"cases": STUDENTS, "groups": STUDENTS // 2}
        try_assignment(course, panelist, students, shared_in_pairs, pairs)
        try_assignment(course, panelist, students, look_alikes_in_pairs, pairs)
    finally:
        server.kill()


main()
