#!/usr/bin/env python3
"""Takes the largest case through the built server, which is in $PROGRAM, and kills it on the way.

The other scripts use these helpers too.
"""
import http.client
import json
import os
import re
import subprocess

PASSWORD = "a long secret for tests"
PORT = int(os.environ["PORT"])


def start():
    settings = dict(os.environ, ADMIN_NAME="admin", ADMIN_PASSWORD=PASSWORD)
    server = subprocess.Popen([os.environ["PROGRAM"]], env=settings, stdout=subprocess.PIPE)
    assert server.stdout.readline(), "the server didn't start"
    return server


def call(token, method, path, body=None, address="127.0.0.1", encode=json.dumps, timeout=300):
    connection = http.client.HTTPConnection("127.0.0.1", PORT, timeout, (address, 0))
    headers = {"Content-Type": "application/json"}
    if token:
        headers["Authorization"] = f"Bearer {token}"
    connection.request(method, path, None if body is None else encode(body), headers)
    response = connection.getresponse()
    text = response.read()
    connection.close()
    assert response.status < 300, (method, path, response.status, text)
    return json.loads(text) if text else None


class Course:
    def __init__(self):
        self.admin = call(None, "POST", "/login", {"name": "admin", "password": PASSWORD})["token"]
        self.path = "/courses/" + call(self.admin, "POST", "/courses", {"title": "Botany"})["id"]
        self.instructor = self.enroll("ivy", "instructor")
        self.screener = self.enroll("sam", "screener")

    def enroll(self, name, role, address="127.0.0.1"):
        token = call(None, "POST", "/join", {"name": name, "password": PASSWORD}, address)["token"]
        call(self.admin, "PUT", f"{self.path}/people/{name}", {"role": role})
        return token

    def set_assignment(self, **policy):
        body = {"title": "Essay", "policy": policy}
        created = call(self.instructor, "POST", f"{self.path}/assignments", body)
        return f"{self.path}/assignments/{created['id']}"


def essay(student):
    """10,000 words in nearly 100,000 bytes, of which every hundredth is the student's own."""
    return " ".join(f"own{student:06}" if at % 100 == 99 else f"word{at:05}" for at in range(10_000))


def longest_json(value):
    """Escapes every character of every string, so that each byte of ASCII takes six."""
    def escape(string):
        return '"' + "".join(f"\\u{ord(c):04x}" for c in string[1]) + '"'

    return re.sub('"([^"]*)"', escape, json.dumps(value, indent=4))


def send_longest_bodies(course, students, panelist):
    """Each route that takes text has to accept the most that README.md allows, however it's encoded."""
    def post(token, path, body=None):
        return call(token, "POST", path, body, encode=longest_json)

    assignment, ids, statement = course.set_assignment(panel_size=1), list(range(100)), "x" * 4_000
    post(course.instructor, f"{assignment}/materials", {"title": "x" * 200, "text": "x" * 100_000})
    for n, student in enumerate(students):
        post(student, f"{assignment}/submissions", {"text": essay(n)})
    post(course.instructor, f"{assignment}/close")
    post(course.instructor, f"{assignment}/scan")
    (group,) = call(course.screener, "GET", f"{assignment}/groups")["groups"]
    heard, dismissed = (f"{course.path}/cases/{case['id']}" for case in group["cases"])

    post(course.screener, f"{dismissed}/dismissal", {"reason": statement})
    post(course.screener, f"{heard}/notice", {"passages": ids, "message": statement})
    post(students[0], f"{heard}/open")
    answers = [{"passage": id, "stance": "no_comment", "explanation": statement} for id in ids]
    post(students[0], f"{heard}/reply", {"answers": answers})
    votes = [{"passage": id, "verdict": "copied", "reason": statement} for id in ids]
    post(panelist, f"{heard}/ballots", {"votes": votes})
    assert post(students[0], f"{heard}/appeal", {"passages": ids, "grounds": statement})["stage"] == "appeal"


def add_one_at_a_time(course, students, panelist):
    """The most rounds that a case can have: each passage is added, opened and answered by itself."""
    assignment, statement = course.set_assignment(panel_size=1), "x" * 4_000
    for n, student in enumerate(students):
        call(student, "POST", f"{assignment}/submissions", {"text": essay(n)})
    call(course.instructor, "POST", f"{assignment}/close")
    call(course.instructor, "POST", f"{assignment}/scan")
    first = call(course.screener, "GET", f"{assignment}/groups")["groups"][0]["cases"][0]
    case = f"{course.path}/cases/{first['id']}"

    call(course.screener, "POST", f"{case}/notice", {"passages": [99], "message": statement})
    for id in reversed(range(100)):
        if id < 99:
            call(course.screener, "POST", f"{case}/notice/passages", {"passages": [id]})
        assert call(students[0], "POST", f"{case}/open")["notice"]["passages"] == list(range(id, 100))
        answers = [{"passage": id, "stance": "deny", "explanation": statement}]
        call(students[0], "POST", f"{case}/reply", {"answers": answers})

    votes = [{"passage": id, "verdict": "copied", "reason": statement} for id in range(100)]
    ruled = call(panelist, "POST", f"{case}/ballots", {"votes": votes})
    assert (len(ruled["reply"]["answers"]), ruled["ruling"]["copied_words"]) == (100, 9_900)


def main():
    server = start()
    try:
        course = Course()
        assignment = course.set_assignment(panel_size=7)
        students = [course.enroll(f"student{n}", "student") for n in range(12)]
        panelists = [course.enroll(f"panelist{n}", "panelist") for n in range(14)]
        for n, student in enumerate(students):
            call(student, "POST", f"{assignment}/submissions", {"text": essay(n)})
        call(course.instructor, "POST", f"{assignment}/close")
        assert call(course.instructor, "POST", f"{assignment}/scan") == {"cases": 12, "groups": 1}

        student, ids, statement = students[-1], list(range(100)), "\u00e9 " * 1_333 + "x"
        last = call(course.screener, "GET", f"{assignment}/groups")["groups"][0]["cases"][-1]
        case = f"{course.path}/cases/{last['id']}"

        def vote(panel, verdict):
            votes = [{"passage": id, "verdict": verdict(id), "reason": statement} for id in ids]
            for panelist in panel:
                call(panelist, "POST", f"{case}/ballots", {"votes": votes})

        call(course.screener, "POST", f"{case}/notice", {"passages": ids, "message": statement})
        sources = call(student, "POST", f"{case}/open")["passages"][99]["sources"]
        assert [source["student"] for source in sources] == [f"Student {n}" for n in range(1, 11)]
        russian = "самостоятельно " * 137
        answers = [{"passage": id, "stance": "deny", "explanation": russian} for id in ids]
        call(student, "POST", f"{case}/reply", {"answers": answers})
        vote(panelists[:7], lambda _: "copied")

        server.kill()
        server.wait()
        server = start()
        assert call(student, "GET", case)["ruling"]["copied_words"] == 9_900

        call(student, "POST", f"{case}/appeal", {"passages": ids, "grounds": statement})
        vote(panelists[7:], lambda id: "copied" if id < 10 else "not_copied")
        call(course.instructor, "POST", f"{assignment}/materials", {"title": "Late", "text": "word00000"})
        ended = call(course.instructor, "GET", case)
        assert (ended["stage"], ended["ruling"]["copied_words"]) == ("final", 989)

        call(course.instructor, "PUT", f"{assignment}/teams", {"teams": [[f"student{n}" for n in range(12)]]})
        ended = call(student, "GET", case)
        assert (ended["stage"], ended["ruling"]["copied_words"]) == ("void", 0)

        send_longest_bodies(course, students[:2], panelists[0])
        add_one_at_a_time(course, students, panelists[0])

        server.terminate()
        assert server.wait(10) == 0, "the server didn't stop cleanly"
    finally:
        server.kill()


if __name__ == "__main__":
    main()
