#!/usr/bin/env python3
"""Starts the built server on data that was saved before joining could be closed.

The build of commit 911aa13 saved the fixture. In it, the instructor has posted a problem, and two
students have each entered 2.45 and replied.
"""
import zipfile
from pathlib import Path

from large_class import PASSWORD, Person, is_serving, join, start_server, wait_for

FIXTURE = Path(__file__).resolve().parent / "fixtures" / "before_joining_could_close.zip"


def main():
    Path("data").mkdir(mode=0o700)
    zipfile.ZipFile(FIXTURE).extractall("data")
    server, instructor, student = start_server(), Person(), Person()
    try:
        wait_for("the server", is_serving)
        instructor.call("account/sign_in", email="ida@example.com", password=PASSWORD)
        assert [(it["name"], it["role"]) for it in instructor.call("people/list")] == [
            ("Instructor", "instructor"),
            ("Student 1", "student"),
            ("Student 2", "student"),
        ]

        [crowd] = instructor.call("crowds/worklist")["wrong_answers"]
        thread = dict(problem_id=crowd["problem_id"], number="2.45")
        student.call("account/sign_in", email="student1@example.com", password=PASSWORD)
        classmates = student.call("threads/show", **thread)["classmates"]
        workings = [(it["name"], it["working"]["text"]) for it in classmates]
        assert workings == [("Student 1", "Working 1"), ("Student 2", "Working 2")]
        replies = [(it["author"], it["words"]["text"]) for it in student.call("replies/list", **thread)]
        assert replies == [("Student 1", "Reply 1"), ("Student 2", "Reply 2")]

        assert Person().call("account/is_joining_open") is True
        assert join(3).call("account/my_name") == "Student 3"
    finally:
        server.kill()


main()
