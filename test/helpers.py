"""What the scripts in test/ and slow/ share. They run the built server, which is in $PROGRAM.

This file has no #! line, so `stet test --scripts` doesn't run it.
"""
import http.client
import json
import os
import subprocess
import time
from concurrent.futures import ThreadPoolExecutor

PASSWORD = "a long secret for tests"
PORT = int(os.environ["PORT"])

# The `timeout` for a request that may scan several of the largest assignments, in seconds.
LONG_WAIT = 3_600


def start(admin_password=PASSWORD):
    settings = dict(os.environ, ADMIN_NAME="admin", ADMIN_PASSWORD=admin_password)
    server = subprocess.Popen([os.environ["PROGRAM"]], env=settings, stdout=subprocess.PIPE)
    assert server.stdout.readline(), "the server didn't start"
    return server


def restart(server):
    server.kill()
    server.wait()
    return start()


def call(token, method, path, body=None, address="127.0.0.1", encode=json.dumps, timeout=300):
    connection = http.client.HTTPConnection("127.0.0.1", PORT, timeout, (address, 0))
    headers = {"Content-Type": "application/json"}
    if token:
        headers["Authorization"] = f"Bearer {token}"
    connection.request(method, path, None if body is None else encode(body), headers)
    response = connection.getresponse()
    text = response.read()
    connection.close()
    assert response.status < 300, (method, path, response.status, text)
    return json.loads(text) if text else None


def timed(label, *request, **options):
    """Makes a call, and prints how long it took."""
    began = time.monotonic()
    reply = call(*request, **options)
    print(f"  {label}: {time.monotonic() - began:.2f} s", flush=True)
    return reply


class Course:
    """People are their tokens here, and assignments and cases are their paths."""

    def __init__(self):
        self.admin = call(None, "POST", "/login", {"name": "admin", "password": PASSWORD})["token"]
        self.path = "/courses/" + call(self.admin, "POST", "/courses", {"title": "Botany"})["id"]
        self.instructor = self.enroll("ivy", "instructor")
        self.screener = self.enroll("sam", "screener")

    def enroll(self, name, role, address="127.0.0.1"):
        token = call(None, "POST", "/join", {"name": name, "password": PASSWORD}, address)["token"]
        call(self.admin, "PUT", f"{self.path}/people/{name}", {"role": role})
        return token

    def enroll_students(self, count):
        """They're called student0 and so on."""
        # One address can only sign up 600 people an hour.
        def enroll(n):
            return self.enroll(f"student{n}", "student", f"127.0.0.{1 + n // 200}")

        with ThreadPoolExecutor(4) as pool:
            return list(pool.map(enroll, range(count)))

    def set_assignment(self, **policy):
        body = {"title": "Essay", "policy": policy}
        created = call(self.instructor, "POST", f"{self.path}/assignments", body)
        return f"{self.path}/assignments/{created['id']}"

    def set_list(self, assignment, listed):
        parts = [path.split("/") for path in listed]
        entries = [{"course": each[2], "assignment": each[4]} for each in parts]
        call(self.instructor, "PUT", f"{assignment}/earlier", {"assignments": entries})

    def collect(self, assignment, students, texts):
        """Each student hands in their text, in this order, and the assignment closes."""
        for student, text in zip(students, texts):
            call(student, "POST", f"{assignment}/submissions", {"text": text})
        call(self.instructor, "POST", f"{assignment}/close")

    def cases(self, assignment):
        """The assignment's cases, as handed in. They have to be in one group."""
        (group,) = call(self.screener, "GET", f"{assignment}/groups")["groups"]
        return [f"{self.path}/cases/{case['id']}" for case in group["cases"]]

    def hear(self, student, case, panelists, statement):
        """Takes a case of 100 passages to the end of an appeal, with every finding upheld.

        Half of the panelists rule, and the rest hear the appeal. Each text is `statement`.
        """
        ids, half = list(range(100)), len(panelists) // 2
        answers = [{"passage": id, "stance": "deny", "explanation": statement} for id in ids]
        votes = [{"passage": id, "verdict": "copied", "reason": statement} for id in ids]
        call(self.screener, "POST", f"{case}/notice", {"passages": ids, "message": statement})
        call(student, "POST", f"{case}/open")
        call(student, "POST", f"{case}/reply", {"answers": answers})
        for panelist in panelists[:half]:
            call(panelist, "POST", f"{case}/ballots", {"votes": votes})
        call(student, "POST", f"{case}/appeal", {"passages": ids, "grounds": statement})
        for panelist in panelists[half:]:
            call(panelist, "POST", f"{case}/ballots", {"votes": votes})


def essay(student):
    """10,000 words in nearly 100,000 bytes, of which every hundredth is the student's own."""
    return " ".join(f"own{student:06}" if at % 100 == 99 else f"word{at:05}" for at in range(10_000))


def distinct_words(number):
    """10,000 different words, of which no other number's text has any."""
    return " ".join(f"{number:04x}w{at:04}" for at in range(10_000))
