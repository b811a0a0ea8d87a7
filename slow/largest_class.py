#!/usr/bin/env python3
"""Times the largest assignment that the limits allow, with the texts that are hardest to scan.

Run it in an empty folder, with the built server in $PROGRAM and a free port in $PORT.
"""
import os
import sys
import time
from concurrent.futures import ThreadPoolExecutor

sys.path.insert(0, os.path.join(os.path.dirname(os.path.abspath(__file__)), "..", "test"))
from run import Course, call, essay, start

STUDENTS = 2_000


def nothing_shared(student):
    return " ".join(f"{student:04}w{at:04}" for at in range(10_000))


def shared_in_pairs(student):
    return nothing_shared(student // 2)


def look_alikes_in_pairs(student):
    """Every word has a Cyrillic letter, so none is read by the quick way for ASCII."""
    return " ".join(f"{student // 2:03x}\u0441{at:04}" for at in range(10_000))


def timed(label, *request):
    began = time.monotonic()
    reply = call(*request)
    print(f"  {label}: {time.monotonic() - began:.2f} s", flush=True)
    return reply


def try_assignment(course, panelist, students, write, expected):
    print(write.__name__)
    assignment = course.set_assignment(shortest_match=50)
    for n in range(198):
        material = {"title": "Reading", "text": nothing_shared(STUDENTS + n)}
        call(course.instructor, "POST", f"{assignment}/materials", material)
    halves = [[f"student{n}" for n in range(first, STUDENTS, 80)] for first in range(80)]
    timed("teams", course.instructor, "PUT", f"{assignment}/teams", {"teams": halves})
    for n, student in enumerate(students):
        call(student, "POST", f"{assignment}/submissions", {"text": write(n)})
    call(course.instructor, "POST", f"{assignment}/close")
    assert timed("scan", course.instructor, "POST", f"{assignment}/scan") == expected

    groups = timed("groups", course.screener, "GET", f"{assignment}/groups")["groups"]
    timed("list", course.screener, "GET", f"{course.path}/cases?stage=final")
    if groups:
        case = f"{course.path}/cases/{groups[0]['cases'][-1]['id']}"
        ids = [passage["id"] for passage in call(course.screener, "GET", case)["passages"]]
        statement = "student " * 500  # It nearly matches each name that's searched for.
        notice = {"passages": ids, "message": statement}
        timed("notice", course.screener, "POST", f"{case}/notice", notice)
        student = students[int(groups[0]["cases"][-1]["student"].removeprefix("student"))]
        call(student, "POST", f"{case}/open")
        answers = [{"passage": id, "stance": "deny"} for id in ids]
        call(student, "POST", f"{case}/reply", {"answers": answers})
        votes = [{"passage": id, "verdict": "copied", "reason": statement} for id in ids]
        timed("ballot", panelist, "POST", f"{case}/ballots", {"votes": votes})

    # These are the largest teams, and each joins two of the earlier ones.
    teams = [halves[first] + halves[first + 1] for first in range(2, 78, 2)]
    teams += [halves[0] + halves[78], halves[1] + halves[79]]
    timed("late teams", course.instructor, "PUT", f"{assignment}/teams", {"teams": teams})
    timed("the same teams", course.instructor, "PUT", f"{assignment}/teams", {"teams": teams})
    groups = timed("groups", course.screener, "GET", f"{assignment}/groups")["groups"]
    void = [case for group in groups for case in group["cases"] if case["stage"] == "void"]
    assert len(void) == (1_900 if expected["groups"] > 1 else 0)

    # The first takes a word from each of a case's passages, and the second nearly all that's left.
    for text, share in [("\n".join(write(0).split()[::100]), "a little"), (write(0), "the rest")]:
        late = {"title": "Late", "text": text}
        timed(f"late material, {share}", course.instructor, "POST", f"{assignment}/materials", late)
        after = timed("groups", course.screener, "GET", f"{assignment}/groups")["groups"]
        if groups and share == "a little":
            assert len(after) == len(groups)
            assert after[0]["cases"][0]["shared_words"] == groups[0]["cases"][0]["shared_words"] - 100
    if groups:
        assert [(case["stage"], case["shared_words"]) for case in after[0]["cases"]] == [("void", 0)]


def main():
    server = start()
    try:
        course = Course()

        # One address can only sign up 600 people an hour.
        def enroll(n):
            return course.enroll(f"student{n}", "student", f"127.0.0.{2 + n // 200}")

        with ThreadPoolExecutor(4) as pool:
            students = list(pool.map(enroll, range(STUDENTS)))
        panelist = course.enroll("pat", "panelist")
        try_assignment(course, panelist, students, essay, {"cases": STUDENTS, "groups": 1})
        try_assignment(course, panelist, students, nothing_shared, {"cases": 0, "groups": 0})
        pairs = {"cases": STUDENTS, "groups": STUDENTS // 2}
        try_assignment(course, panelist, students, shared_in_pairs, pairs)
        try_assignment(course, panelist, students, look_alikes_in_pairs, pairs)
    finally:
        server.kill()


main()
