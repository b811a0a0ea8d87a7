#!/usr/bin/env python3
"""Takes late changes through 10,000 final cases, which each have hundreds of aliases.

That's the most cases that one change can reach: an assignment's, and those of four that list it.

Run it in an empty folder, with the built server in $PROGRAM and a free port in $PORT.
"""
import os
import random
import sys
from concurrent.futures import ThreadPoolExecutor

sys.path.insert(0, os.path.join(os.path.dirname(os.path.abspath(__file__)), "..", "test"))
from helpers import LONG_WAIT, Course, call, restart, start, timed

STUDENTS = 2_000
PASSAGES = list(range(100))

# For each passage, the students fall into other circles of 12, who have the same words.
CIRCLES = [[place // 12 for place in random.Random(id).sample(range(STUDENTS), STUDENTS)] for id in PASSAGES]


def essay(run, student):
    """10,000 words, with the same first word in each passage."""
    def passage(id):
        return "start " + f"{run}p{id}c{CIRCLES[id][student]} " * 98 + f"own{student}"

    return " ".join(map(passage, PASSAGES))


def main():
    server = start()
    try:
        course = Course()
        panelists = [course.enroll(name, "panelist") for name in ("pat", "pia")]
        students = course.enroll_students(STUDENTS)

        def heard(run, listed):
            assignment = course.set_assignment(shortest_match=50, panel_size=1)
            course.set_list(assignment, listed)
            course.collect(assignment, students, (essay(run, n) for n in range(STUDENTS)))
            timed("scan", course.instructor, "POST", f"{assignment}/scan", timeout=LONG_WAIT)
            cases = course.cases(assignment)
            with ThreadPoolExecutor(4) as pool:
                list(pool.map(lambda party: course.hear(*party, panelists, "Same."), zip(students, cases)))
            return assignment, cases[0]

        first, case = heard(0, [])
        cases = [case] + [heard(run, [first])[1] for run in range(1, 5)]

        def views():
            return [call(course.instructor, "GET", case) for case in cases]

        def late(label, method, path, body):
            before = views()
            timed(label, course.instructor, method, f"{first}/{path}", body, timeout=LONG_WAIT)
            after = views()
            for was, now in zip(before, after):
                assert len(was["aliases"]) > 500 and now["aliases"][: len(was["aliases"])] == was["aliases"]
            return after

        teams = [[f"student{n}" for n in range(at, at + 50)] for at in range(0, STUDENTS, 50)]
        late("late teams", "PUT", "teams", {"teams": teams})
        after = late("late material, a little", "POST", "materials", {"title": "Late", "text": "start"})
        assert [view["ruling"]["copied_words"] for view in after] == [9_800] * 5

        blanks = "___".join(f"{run}p{id}c{CIRCLES[id][0]}" for run in range(5) for id in PASSAGES)
        after = late("late material, the rest", "POST", "materials", {"title": "Late", "text": blanks})
        void = timed("list", course.instructor, "GET", f"{course.path}/cases?stage=void")["items"]
        assert [case["student"] for case in void] == ["student0"] * 5

        server = restart(server)
        assert views() == after
    finally:
        server.kill()


main()
