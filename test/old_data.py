#!/usr/bin/env python3
"""Starts the built server on data that earlier builds saved."""
import shutil
import zipfile
from contextlib import contextmanager
from pathlib import Path

from forum import Person, is_full, is_serving, join, margin_change, signed_in, start_server, wait_for

FIXTURES = Path(__file__).resolve().parent / "fixtures"


@contextmanager
def serving(fixture):
    Path("data").mkdir(mode=0o700)
    zipfile.ZipFile(FIXTURES / fixture).extractall("data")
    server = start_server()
    try:
        wait_for("the server", is_serving)
        yield
    finally:
        server.kill()
        server.wait()
        shutil.rmtree("data")
        Path("server.log").unlink()  # or `join` would find this server's codes there


def check_before_joining_could_close():
    """The build of commit 911aa13 saved this.

    The instructor has posted a problem, and two students have each entered 2.45 and replied.
    """
    instructor, student = signed_in("ida"), signed_in("student1")
    assert [(it["name"], it["role"]) for it in instructor.call("people/list")] == [
        ("Instructor", "instructor"),
        ("Student 1", "student"),
        ("Student 2", "student"),
    ]

    [crowd] = instructor.call("crowds/worklist")["wrong_answers"]
    thread = dict(problem_id=crowd["problem_id"], number="2.45")
    classmates = student.call("threads/show", **thread)["classmates"]
    workings = [(it["name"], it["working"]["text"]) for it in classmates]
    assert workings == [("Student 1", "Working 1"), ("Student 2", "Working 2")]
    replies = [(it["author"], it["words"]["text"]) for it in student.call("replies/list", **thread)]
    assert replies == [("Student 1", "Reply 1"), ("Student 2", "Reply 2")]

    assert Person().call("account/is_joining_open") is True
    assert join(3).call("account/my_name") == "Student 3"


def own_threads(student, problem):
    """Gives each of the student's threads, from the lowest number up."""
    own = student.call("problems/show", id=problem)["own_threads"]
    own.sort(key=lambda it: (it["number"]["exponent"], it["number"]["significand"]))
    return [(it["is_correct"], it.get("slip"), it["has_unread_pin"]) for it in own]


def ranges(instructor, problem):
    listed = instructor.call("pins/list", problem_id=problem)
    explanations = [it["editable"]["explanation"] for it in listed]
    return [(it["from"], it["to"], it["slip"]) for it in explanations]


def check_before_margins_and_ranges():
    """The build of commit e96bf89 saved this.

    The answer is 24.466. One student has entered 2.45, and the other 2.45, 24.4 and 24.5. Both
    wrong answers are explained, and only the first student has read theirs.
    """
    instructor, reader, other = map(signed_in, ["ida", "student1", "student2"])
    [listed] = instructor.call("problems/list")["assignments"][0]["problems"]
    problem = listed["id"]
    assert float(listed["problem"]["margin"]) == 0
    assert ranges(instructor, problem) == [("2.45", "2.45", "Tenths"), ("24.4", "24.4", "Rounded early")]
    assert own_threads(reader, problem) == [(False, "Tenths", False)]
    rest = [(False, "Rounded early", True), (True, None, False)]
    assert own_threads(other, problem) == [(False, "Tenths", True)] + rest

    thread = dict(problem_id=problem, number="2.45")
    revision = other.call("threads/show", **thread)["pin"]["revision"]
    other.call("news/mark_read", position=0, revision=revision, **thread)
    assert own_threads(other, problem) == [(False, "Tenths", False)] + rest

    # It keeps its id as its range moves, and is new again, even for whoever read it long ago.
    saved = instructor.call("threads/show", **thread)["pin"]["editable"]
    wider = saved["explanation"] | {"from": "2.40"}
    change = dict(was=saved["explanation"], now=wider)
    instructor.call("pins/save", problem_id=problem, id=saved["id"], change=change)
    assert ranges(instructor, problem) == [("2.40", "2.45", "Tenths"), ("24.4", "24.4", "Rounded early")]
    assert own_threads(reader, problem) == [(False, "Tenths", True)]
    instructor.call("pins/remove", problem_id=problem, seen=saved | dict(explanation=wider))
    assert ranges(instructor, problem) == [("24.4", "24.4", "Rounded early")]


def check_before_changed_verdicts():
    """The build of commit cba7242 saved this.

    The answer is 24.466, and two students have entered 24.4.
    """
    instructor, first, second = map(signed_in, ["ida", "student1", "student2"])
    problem = instructor.call("problems/list")["assignments"][0]["problems"][0]["id"]

    def mark(student):
        [own] = student.call("problems/show", id=problem)["own_threads"]
        return ("Now right" if own["is_correct"] else "Now wrong") if own["has_new_verdict"] else None

    assert (mark(first), mark(second)) == (None, None)
    saved = instructor.call("manage/editing", id=problem)["saved"]["details"]
    instructor.call("manage/update", id=problem, change=dict(was=saved, now=saved | dict(answer="24.47")))
    assert (mark(first), mark(second)) == (None, None)
    instructor.call("manage/update", **margin_change(instructor, problem, 1))
    assert (mark(first), mark(second)) == ("Now right", "Now right")

    first.call("news/mark_verdict_seen", problem_id=problem, number="24.4", is_correct=True)
    third = join(3)
    third.call("results/enter", problem_id=problem, result="24.4")
    assert (mark(first), mark(second), mark(third)) == (None, "Now right", None)


def check_before_threads_could_fill():
    """The build of commit cba7242 saved this.

    Three students have each put 99 replies of 3,999 letters in the thread for 2.05.
    """
    instructor, student = signed_in("ida"), signed_in("student1")
    [crowd] = instructor.call("crowds/worklist")["wrong_answers"]
    thread, old = dict(problem_id=crowd["problem_id"], number="2.05"), "x" * 3999
    assert is_full(student.send("replies/add", text="Why?", **thread))
    assert is_full(student.send("replies/update", position=1, change=dict(was=old, now=old + "x"), **thread))
    student.call("replies/update", position=1, change=dict(was=old, now="Sorry"), **thread)
    instructor.call("replies/add", text="Enough", **thread)
    texts = [it["words"]["text"] for it in student.call("replies/list", **thread)]
    assert texts == ["Sorry"] + [old] * 296 + ["Enough"]


with serving("before_joining_could_close.zip"):
    check_before_joining_could_close()
with serving("before_margins_and_ranges.zip"):
    check_before_margins_and_ranges()
with serving("before_changed_verdicts.zip"):
    check_before_changed_verdicts()
with serving("before_threads_could_fill.zip"):
    check_before_threads_could_fill()
