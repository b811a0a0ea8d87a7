#!/usr/bin/env python3
"""Times the largest lists that the limits allow, and late changes that give five of them a fair scan.

Run it in an empty folder, with the built server in $PROGRAM and a free port in $PORT. To try only
some kinds of text, name them as arguments.
"""
import os
import shutil
import sys
import time
from concurrent.futures import ThreadPoolExecutor

sys.path.insert(0, os.path.join(os.path.dirname(os.path.abspath(__file__)), "..", "test"))
from run import Course, call, essay, start

STUDENTS = 2_000


def new_words(number):
    return " ".join(f"{number:04x}w{at:04}" for at in range(10_000))


def all_alike(run, student):
    """Every case has the most passages and sources, so a late change has the most to save."""
    return essay(run * STUDENTS + student)


def one_copier(run, student):
    """A scan has the most different words. In each run, another student has the one shared text."""
    return new_words(0 if student == run else run * STUDENTS + student)


def passed_down(run, student):
    """Each is one earlier student's work, in words that aren't read by the quick way for ASCII."""
    return " ".join(f"{(student - run) % STUDENTS:03x}\u0441{at:04}" for at in range(10_000))


def timed(label, *request):
    began = time.monotonic()
    reply = call(*request, timeout=3_600)
    print(f"  {label}: {time.monotonic() - began:.2f} s", flush=True)
    return reply


def list_of(assignments):
    parts = [path.split("/") for path in assignments]
    return {"assignments": [{"course": each[2], "assignment": each[4]} for each in parts]}


class School(Course):
    def __init__(self):
        super().__init__()
        self.readings = 6 * STUDENTS

        # One address can only sign up 600 people an hour.
        def enroll(n):
            return self.enroll(f"student{n}", "student", f"127.0.0.{2 + n // 200}")

        with ThreadPoolExecutor(4) as pool:
            self.students = list(pool.map(enroll, range(STUDENTS)))

    def add_readings(self, assignment, count):
        for _ in range(count):
            self.readings += 1
            material = {"title": "Reading", "text": new_words(self.readings)}
            call(self.instructor, "POST", f"{assignment}/materials", material)

    def scanned(self, texts=(), listed=(), cases=0):
        """One with no cases gets all 400 materials. Any other would need a fair scan for each."""
        assignment = self.set_assignment(shortest_match=50)
        self.add_readings(assignment, 200)
        for student, text in zip(self.students, texts):
            call(student, "POST", f"{assignment}/submissions", {"text": text})
        call(self.instructor, "PUT", f"{assignment}/earlier", list_of(listed))
        call(self.instructor, "POST", f"{assignment}/close")
        assert timed("scan", self.instructor, "POST", f"{assignment}/scan")["cases"] == cases
        if not cases:
            self.add_readings(assignment, 200)
        return assignment

    def case_of(self, assignment, student):
        groups = call(self.screener, "GET", f"{assignment}/groups")["groups"]
        ids = {case["student"]: case["id"] for group in groups for case in group["cases"]}
        return f"{self.path}/cases/{ids[f'student{student}']}"


def try_lists(write):
    """Four assignments list `middle`, which lists another. Each list is filled up with empty ones."""
    school = School()

    def scanned_run(run, listed, cases):
        return school.scanned((write(run, n) for n in range(STUDENTS)), listed, cases)

    cases = 1 if write is one_copier else STUDENTS
    first = scanned_run(0, [], STUDENTS if write is all_alike else 0)
    middle = scanned_run(1, [first] + [school.scanned() for _ in range(3)], cases)
    listed = [middle] + [school.scanned() for _ in range(3)]
    later = {run: school.case_of(scanned_run(run, listed, cases), run) for run in range(2, 6)}

    def first_passages():
        return [call(school.screener, "GET", case)["passages"][0] for case in later.values()]

    def cites_student1(passage):
        return any(source["student"] == "student1" for source in passage["sources"])

    notice = {"passages": [0], "message": "student " * 500}
    timed("notice", school.screener, "POST", f"{later[2]}/notice", notice)
    before = first_passages()
    late = {"title": "Late", "text": write(1, 1).split()[0]}
    timed("late material", school.instructor, "POST", f"{middle}/materials", late)
    assert [passage["words"] + 1 for passage in first_passages()] == [passage["words"] for passage in before]

    assert all(map(cites_student1, before))
    teams = [[f"student{n}" for n in range(at, at + 50)] for at in range(0, STUDENTS, 50)]
    timed("late teams", school.instructor, "PUT", f"{middle}/teams", {"teams": teams})
    assert not any(map(cites_student1, first_passages()))


def main():
    for write in (all_alike, one_copier, passed_down):
        if sys.argv[1:] and write.__name__ not in sys.argv:
            continue
        print(write.__name__)
        os.environ["DATA"] = write.__name__
        server = start()
        try:
            try_lists(write)
            with open(f"/proc/{server.pid}/status") as status:
                print(" ", *next(line for line in status if line.startswith("VmHWM")).split())
        finally:
            server.kill()
            server.wait()
        shutil.rmtree(write.__name__)


main()
