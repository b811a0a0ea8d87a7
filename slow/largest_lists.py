#!/usr/bin/env python3
"""Times the largest lists that the limits allow, and late changes that give five of them a fair scan.

Run it in an empty folder, with the built server in $PROGRAM and a free port in $PORT. To try only
some kinds of text, name them as arguments.
"""
import os
import shutil
import sys

sys.path.insert(0, os.path.join(os.path.dirname(os.path.abspath(__file__)), "..", "test"))
from helpers import LONG_WAIT, Course, call, distinct_words, essay, start, timed

STUDENTS = 2_000


def all_alike(run, student):
    """Every case has the most passages and sources, so a late change has the most to save."""
    return essay(run * STUDENTS + student)


def one_copier(run, student):
    """A scan has the most different words. In each run, another student has the one shared text."""
    return distinct_words(0 if student == run else run * STUDENTS + student)


def passed_down(run, student):
    """Each is one earlier student's work, in words that aren't read by the quick way for ASCII."""
    return " ".join(f"{(student - run) % STUDENTS:03x}\u0441{at:04}" for at in range(10_000))


class School(Course):
    def __init__(self):
        super().__init__()
        self.readings = 6 * STUDENTS
        self.students = self.enroll_students(STUDENTS)

    def add_readings(self, assignment, count):
        for _ in range(count):
            self.readings += 1
            material = {"title": "Reading", "text": distinct_words(self.readings)}
            call(self.instructor, "POST", f"{assignment}/materials", material)

    def scanned(self, texts=(), listed=(), cases=0):
        """One with no cases gets all 400 materials. Any other would need a fair scan for each."""
        assignment = self.set_assignment(shortest_match=50)
        self.add_readings(assignment, 200)
        self.set_list(assignment, listed)
        self.collect(assignment, self.students, texts)
        found = timed("scan", self.instructor, "POST", f"{assignment}/scan", timeout=LONG_WAIT)
        assert found["cases"] == cases
        if not cases:
            self.add_readings(assignment, 200)
        return assignment

    def case_of(self, assignment, student):
        groups = call(self.screener, "GET", f"{assignment}/groups")["groups"]
        ids = {case["student"]: case["id"] for group in groups for case in group["cases"]}
        return f"{self.path}/cases/{ids[f'student{student}']}"


def try_lists(write):
    """Four assignments list `middle`, which lists another. Each list is filled up with empty ones."""
    school = School()

    def scanned_run(run, listed, cases):
        return school.scanned((write(run, n) for n in range(STUDENTS)), listed, cases)

    cases = 1 if write is one_copier else STUDENTS
    first = scanned_run(0, [], STUDENTS if write is all_alike else 0)
    middle = scanned_run(1, [first] + [school.scanned() for _ in range(3)], cases)
    listed = [middle] + [school.scanned() for _ in range(3)]
    later = {run: school.case_of(scanned_run(run, listed, cases), run) for run in range(2, 6)}

    def first_passages():
        return [call(school.screener, "GET", case)["passages"][0] for case in later.values()]

    def cites_student1(passage):
        return any(source["student"] == "student1" for source in passage["sources"])

    notice = {"passages": [0], "message": "student " * 500}
    timed("notice", school.screener, "POST", f"{later[2]}/notice", notice)
    before = first_passages()
    late = {"title": "Late", "text": write(1, 1).split()[0]}
    timed("late material", school.instructor, "POST", f"{middle}/materials", late, timeout=LONG_WAIT)
    assert [passage["words"] + 1 for passage in first_passages()] == [passage["words"] for passage in before]

    assert all(map(cites_student1, before))
    teams = [[f"student{n}" for n in range(at, at + 50)] for at in range(0, STUDENTS, 50)]
    timed("late teams", school.instructor, "PUT", f"{middle}/teams", {"teams": teams}, timeout=LONG_WAIT)
    assert not any(map(cites_student1, first_passages()))


def main():
    for write in (all_alike, one_copier, passed_down):
        if sys.argv[1:] and write.__name__ not in sys.argv:
            continue
        print(write.__name__)
        os.environ["DATA"] = write.__name__
        server = start()
        try:
            try_lists(write)
            with open(f"/proc/{server.pid}/status") as status:
                print(" ", *next(line for line in status if line.startswith("VmHWM")).split())
        finally:
            server.kill()
            server.wait()
        shutil.rmtree(write.__name__)


main()
