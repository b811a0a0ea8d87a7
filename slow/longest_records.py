#!/usr/bin/env python3
"""Adds a late team, and materials up to the 400th, to an assignment with the longest records.

Every case has the longest reply and ballots. Each is about 6 MB, so together they're more than one
change may save.

Run it in an empty folder, with the built server in $PROGRAM and a free port in $PORT.
"""
import os
import sys
from concurrent.futures import ThreadPoolExecutor

sys.path.insert(0, os.path.join(os.path.dirname(os.path.abspath(__file__)), "..", "test"))
from helpers import Course, call, essay, restart, start, timed

STUDENTS = 120
STATEMENT = "x" * 4_000


def main():
    server = start()
    try:
        course = Course()
        assignment = course.set_assignment(panel_size=7)
        panelists = [course.enroll(f"panelist{n}", "panelist") for n in range(14)]
        students = course.enroll_students(STUDENTS)

        def add_slides(numbers):
            for n in numbers:
                call(course.instructor, "POST", f"{assignment}/materials", {"title": "Slide", "text": f"Slide {n}"})

        add_slides(range(200))
        course.collect(assignment, students, map(essay, range(STUDENTS)))
        call(course.instructor, "POST", f"{assignment}/scan")
        cases = course.cases(assignment)
        with ThreadPoolExecutor(2) as pool:
            list(pool.map(lambda party: course.hear(*party, panelists, STATEMENT), zip(students, cases)))

        def expect_copied_words(count):
            groups = timed("groups", course.screener, "GET", f"{assignment}/groups")["groups"]
            listed = [case["shared_words"] for group in groups for case in group["cases"]]
            assert listed == [count] * STUDENTS
            timed("list", course.screener, "GET", f"{course.path}/cases?stage=screening")
            for student, case in zip(students, cases):
                assert call(student, "GET", case)["ruling"]["copied_words"] == count

        expect_copied_words(9_900)

        # Each passage's sources change, but someone outside the team still has all of it.
        teams = [[f"student{n}" for n in range(first, min(first + 50, STUDENTS))] for first in (0, 50, 100)]
        timed("late teams", course.instructor, "PUT", f"{assignment}/teams", {"teams": teams})
        expect_copied_words(9_900)
        sources = call(course.screener, "GET", cases[0])["passages"][0]["sources"]
        assert [source["student"] for source in sources] == [f"student{n}" for n in range(50, 60)]

        add_slides(range(200, 398))
        for text, left in [("word00000", 9_899), (essay(0), 0)]:
            late = {"title": "Late", "text": text}
            timed("late material", course.instructor, "POST", f"{assignment}/materials", late)
            expect_copied_words(left)

        server = restart(server)
        expect_copied_words(0)
    finally:
        server.kill()


main()
