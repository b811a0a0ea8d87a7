#!/usr/bin/env python3
"""Checks that asking for one scan many times at once costs the built server about one scan."""
import http.client
from concurrent.futures import ThreadPoolExecutor

from helpers import PORT, Course, distinct_words, start


def cpu_ticks(server):
    with open(f"/proc/{server.pid}/stat") as stat:
        user, system = stat.read().rpartition(")")[2].split()[11:13]
    return int(user) + int(system)


def scan_status(course, assignment):
    connection = http.client.HTTPConnection("127.0.0.1", PORT, 300)
    connection.request("POST", f"{assignment}/scan", None, {"Authorization": f"Bearer {course.instructor}"})
    return connection.getresponse().status


def cost_of_scans(server, course, students, count):
    assignment = course.set_assignment()
    course.collect(assignment, students, map(distinct_words, range(len(students))))

    began = cpu_ticks(server)
    with ThreadPoolExecutor(count) as pool:
        statuses = sorted(pool.map(lambda _: scan_status(course, assignment), range(count)))
    assert statuses == [200] + [409] * (count - 1), statuses
    return cpu_ticks(server) - began


def main():
    server = start()
    try:
        course = Course()
        students = course.enroll_students(80)
        one, many = (cost_of_scans(server, course, students, count) for count in (1, 16))
        assert many < 4 * one, f"16 requests took {many} ticks of CPU, and one took {one}"
    finally:
        server.kill()


main()
