#!/usr/bin/env python3
"""Takes the largest case through the built server, which is in $PROGRAM, and kills it on the way."""
import json
import re

from helpers import Course, call, essay, restart, start


def longest_json(value):
    """Escapes every character of every string, so that each byte of ASCII takes six."""
    def escape(string):
        return '"' + "".join(f"\\u{ord(c):04x}" for c in string[1]) + '"'

    return re.sub('"([^"]*)"', escape, json.dumps(value, indent=4))


def send_longest_bodies(course, students, panelist):
    """Each route that takes text has to accept the most that README.md allows, however it's encoded."""
    def post(token, path, body=None):
        return call(token, "POST", path, body, encode=longest_json)

    assignment, ids, statement = course.set_assignment(panel_size=1), list(range(100)), "x" * 4_000
    post(course.instructor, f"{assignment}/materials", {"title": "x" * 200, "text": "x" * 100_000})
    course.collect(assignment, students, map(essay, range(len(students))))
    post(course.instructor, f"{assignment}/scan")
    heard, dismissed = course.cases(assignment)

    post(course.screener, f"{dismissed}/dismissal", {"reason": statement})
    post(course.screener, f"{heard}/notice", {"passages": ids, "message": statement})
    post(students[0], f"{heard}/open")
    answers = [{"passage": id, "stance": "no_comment", "explanation": statement} for id in ids]
    post(students[0], f"{heard}/reply", {"answers": answers})
    votes = [{"passage": id, "verdict": "copied", "reason": statement} for id in ids]
    post(panelist, f"{heard}/ballots", {"votes": votes})
    assert post(students[0], f"{heard}/appeal", {"passages": ids, "grounds": statement})["stage"] == "appeal"


def add_one_at_a_time(course, students, panelist):
    """The most rounds that a case can have: each passage is added, opened and answered by itself."""
    assignment, statement = course.set_assignment(panel_size=1), "x" * 4_000
    course.collect(assignment, students, map(essay, range(len(students))))
    call(course.instructor, "POST", f"{assignment}/scan")
    case = course.cases(assignment)[0]

    call(course.screener, "POST", f"{case}/notice", {"passages": [99], "message": statement})
    for id in reversed(range(100)):
        if id < 99:
            call(course.screener, "POST", f"{case}/notice/passages", {"passages": [id]})
        assert call(students[0], "POST", f"{case}/open")["notice"]["passages"] == list(range(id, 100))
        answers = [{"passage": id, "stance": "deny", "explanation": statement}]
        call(students[0], "POST", f"{case}/reply", {"answers": answers})

    votes = [{"passage": id, "verdict": "copied", "reason": statement} for id in range(100)]
    ruled = call(panelist, "POST", f"{case}/ballots", {"votes": votes})
    assert (len(ruled["reply"]["answers"]), ruled["ruling"]["copied_words"]) == (100, 9_900)


def main():
    server = start()
    try:
        course = Course()
        assignment = course.set_assignment(panel_size=7)
        students = course.enroll_students(12)
        panelists = [course.enroll(f"panelist{n}", "panelist") for n in range(14)]
        course.collect(assignment, students, map(essay, range(len(students))))
        assert call(course.instructor, "POST", f"{assignment}/scan") == {"cases": 12, "groups": 1}

        student, ids, statement = students[-1], list(range(100)), "\u00e9 " * 1_333 + "x"
        case = course.cases(assignment)[-1]

        def vote(panel, verdict):
            votes = [{"passage": id, "verdict": verdict(id), "reason": statement} for id in ids]
            for panelist in panel:
                call(panelist, "POST", f"{case}/ballots", {"votes": votes})

        call(course.screener, "POST", f"{case}/notice", {"passages": ids, "message": statement})
        sources = call(student, "POST", f"{case}/open")["passages"][99]["sources"]
        assert [source["student"] for source in sources] == [f"Student {n}" for n in range(1, 11)]
        russian = "самостоятельно " * 137
        answers = [{"passage": id, "stance": "deny", "explanation": russian} for id in ids]
        call(student, "POST", f"{case}/reply", {"answers": answers})
        vote(panelists[:7], lambda _: "copied")

        server = restart(server)
        assert call(student, "GET", case)["ruling"]["copied_words"] == 9_900

        call(student, "POST", f"{case}/appeal", {"passages": ids, "grounds": statement})
        vote(panelists[7:], lambda id: "copied" if id < 10 else "not_copied")
        call(course.instructor, "POST", f"{assignment}/materials", {"title": "Late", "text": "word00000"})
        ended = call(course.instructor, "GET", case)
        assert (ended["stage"], ended["ruling"]["copied_words"]) == ("final", 989)

        call(course.instructor, "PUT", f"{assignment}/teams", {"teams": [[f"student{n}" for n in range(12)]]})
        ended = call(student, "GET", case)
        assert (ended["stage"], ended["ruling"]["copied_words"]) == ("void", 0)

        send_longest_bodies(course, students[:2], panelists[0])
        add_one_at_a_time(course, students, panelists[0])

        server.terminate()
        assert server.wait(10) == 0, "the server didn't stop cleanly"
    finally:
        server.kill()


main()
