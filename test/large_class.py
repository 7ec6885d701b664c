#!/usr/bin/env python3
"""Starts the built server, and has a lecture hall of students enter results at the same time.

It checks each headcount against Python's own decimal rounding, before and after a restart, and
prints how long the busiest screens take. Then the instructor sets margins and explains ranges, which
are checked against Python too, as are who has got it right and the notes. Last, one student
floods a thread, then many do, and the instructor closes joining and renames the whole class.
"""
import collections
import random
import time
from concurrent.futures import ThreadPoolExecutor
from decimal import ROUND_HALF_UP, Context, Decimal

from forum import PASSWORD, Person, is_full, is_serving, join, margin_change, signed_in, start_server, wait_for

STUDENTS, PROBLEMS, RESULTS_EACH = 200, 20, 3
ANSWER = "24.466"
round_to_three = Context(prec=3, rounding=ROUND_HALF_UP).create_decimal


def post_problem(instructor, number):
    wording = dict(assignment=f"Week {number // 5}", title=f"Problem {number}", statement="How much?")
    marking = dict(answer=ANSWER, unit="L", digits=3, tries=RESULTS_EACH)
    return instructor.call("manage/add", details=wording | marking)


def draw_result(dice):
    """Gives a likely result, with enough noise that it falls on either side of a rounding."""
    centre = Decimal(dice.choice([ANSWER, "2.05", "16.3", "-24.5", "9.995"]))
    noisy = centre + Decimal(dice.randint(-9, 9)).scaleb(centre.adjusted() - 3)
    return dice.choice(["{:f}", "{:e}"]).format(noisy.scaleb(dice.choice([0, 0, 0, 0, 3, -3])))


def timed(person, export, **arguments):
    began = time.monotonic()
    reply = person.call(export, **arguments)
    print(f"{export}: {1000 * (time.monotonic() - began):.0f} ms")
    return reply


def thread_of(crowd):
    number = crowd["summary"]["number"]
    return crowd["problem_id"], Decimal(number["significand"]).scaleb(number["exponent"] - 11)


def check_worklist(instructor, seats):
    expected = collections.Counter(seat[1:] for seat in seats if seat[2] != round_to_three(ANSWER))
    crowds = timed(instructor, "crowds/worklist")["wrong_answers"]
    listed = [(thread_of(crowd), crowd["summary"]["headcount"]) for crowd in crowds]
    assert sorted(listed) == sorted(expected.items()), "the headcounts are wrong"
    assert listed == sorted(listed, key=lambda row: -row[1]), "the most crowded aren't first"


def hold_class(instructor, pool):
    """Returns the student, the problem and the rounded number of each result."""
    problems = [post_problem(instructor, number) for number in range(PROBLEMS)]
    students = [join(number) for number in range(STUDENTS)]
    dice = random.Random(1)
    entries = [
        (student, problem, draw_result(dice))
        for problem in problems
        for _ in range(RESULTS_EACH)
        for student in students
    ]
    enter = lambda it: it[0].call("results/enter", problem_id=it[1], result=it[2], working="PV = nRT")
    list(pool.map(enter, entries))

    student, problem, result = entries[0]
    timed(student, "problems/list")
    timed(student, "threads/show", problem_id=problem, number=result)
    timed(instructor, "problems/list")
    return {(student, problem, round_to_three(result)) for student, problem, result in entries}


class Marked:
    """One problem's results, each a student and a number, as Python marks them by its margin."""

    def __init__(self, problem, margin, results):
        self.problem, self.margin, self.results = problem, margin, results
        self.solvers = {student for student, number in results if self.is_right(number)}
        self.wrong = [(student, number) for student, number in results if not self.is_right(number)]

    def is_right(self, number):
        correct = round_to_three(ANSWER)
        return 100 * abs(number - correct) <= self.margin * correct


def set_margins(instructor, seats, dice):
    """Gives each problem a margin, and returns how Python marks its results."""
    marked = []
    for problem in sorted({seat[1] for seat in seats}):
        margin = dice.choice(["0", "0.4", "0.41", "10"])
        instructor.call("manage/update", **margin_change(instructor, problem, float(margin)))
        results = [(student, number) for student, where, number in seats if where == problem]
        marked.append(Marked(problem, Decimal(margin), results))
    return marked


def wrong_answers(instructor):
    return {thread_of(crowd): crowd for crowd in timed(instructor, "crowds/worklist")["wrong_answers"]}


def check_margins(instructor, marked):
    """The staff's list follows each margin, and one that's out of range is refused."""
    assert set(wrong_answers(instructor)) == {(it.problem, number) for it in marked for _, number in it.wrong}
    for margin in [-1, 10.01, 0.125]:
        change = margin_change(instructor, marked[-1].problem, margin)
        assert instructor.send("manage/update", **change)[0] == 400


def try_random_ranges(instructor, pool, problem, numbers, dice):
    """Sends many ranges at once, most of which overlap. Returns those that were saved, in order."""
    def save(ends):
        typed = {"from": str(ends[0]), "to": str(ends[1]), "slip": str(ends), "text": "x" * 4000}
        change = dict(was=None, now=typed)
        return instructor.send("pins/save", problem_id=problem, id=None, change=change)[0]

    starts = [dice.randrange(len(numbers) - 4) for _ in range(30)]
    tried = [(numbers[at], numbers[at + dice.randrange(5)]) for at in starts]
    statuses = list(pool.map(save, tried))
    assert set(statuses) == {200, 400}, statuses
    saved = sorted(ends for ends, status in zip(tried, statuses) if status == 200)
    assert all(low[1] < high[0] for low, high in zip(saved, saved[1:])), "two ranges overlap"
    return saved


def check_ranges(instructor, pool, marked, dice):
    slips = {}
    for it in marked:
        numbers = sorted({number for _, number in it.results})
        ranges = try_random_ranges(instructor, pool, it.problem, numbers, dice)
        listed = instructor.call("pins/list", problem_id=it.problem)
        assert [(pin["editable"]["explanation"]["slip"], pin["reach"]) for pin in listed] == [
            (str(ends), len({student for student, number in it.wrong if ends[0] <= number <= ends[1]}))
            for ends in ranges
        ]
        for _, number in it.wrong:
            covering = (str(ends) for ends in ranges if ends[0] <= number <= ends[1])
            slips[it.problem, number] = next(covering, None)

    crowds = wrong_answers(instructor)
    assert {thread: crowd["summary"].get("slip") for thread, crowd in crowds.items()} == slips
    timed(instructor, "pins/list", problem_id=marked[-1].problem)


def check_solvers(instructor, marked):
    stuck = collections.Counter()
    for it in marked:
        for student, number in it.wrong:
            stuck[it.problem, number] += student not in it.solvers
    assert {thread: crowd["stuck"] for thread, crowd in wrong_answers(instructor).items()} == dict(stuck)

    assignments = timed(instructor, "problems/list")["assignments"]
    solved = {it["id"]: it["progress"]["solved"] for a in assignments for it in a["problems"]}
    assert solved == {it.problem: len(it.solvers) for it in marked}


def find_note(number, is_right):
    """Tries both signs, with the point in each place. Returns the note and its right number."""
    for sign in [1, -1]:
        for places in range(-9, 10):
            if is_right(undone := (sign * number).scaleb(-places)):
                return dict(is_wrong_sign=sign < 0, places=places), undone
    return None, None


def check_notes(instructor, marked):
    notes = {
        (it.problem, number): find_note(number, it.is_right)[0]
        for it in marked
        for number in {number for _, number in it.wrong}
    }
    crowds = wrong_answers(instructor)
    assert {thread: crowd["summary"].get("note") for thread, crowd in crowds.items()} == notes
    assert sum(check_own_notes(it) for it in marked) > 0


def check_own_notes(marked):
    """A student is sent a note only if they've entered its right number. Returns how many were."""
    entered, sent = set(marked.results), 0
    for student in {student for student, _ in marked.results}:
        for summary in student.call("problems/show", id=marked.problem)["own_threads"]:
            _, number = thread_of(dict(problem_id=marked.problem, summary=summary))
            note, undone = find_note(number, marked.is_right)
            may_know = not marked.is_right(number) and (student, undone) in entered
            assert summary.get("note") == (note if may_know else None), summary
            sent += may_know
    return sent


def check_flood(instructor, pool):
    """One student sends more of the longest replies than a single response could hold."""
    problem, student = post_problem(instructor, PROBLEMS), join(STUDENTS)
    student.call("results/enter", problem_id=problem, result="2.05", working="")
    thread = dict(problem_id=problem, number="2.05")
    flood = lambda _: student.send("replies/add", text="\N{TEST TUBE}" * 4000, **thread)[0]
    statuses = collections.Counter(pool.map(flood, range(9000)))
    listed = timed(instructor, "replies/list", **thread)
    assert len(listed) == 100 and statuses == {200: 100, 400: 8900}, statuses


def flood_together(instructor, pool, students, text):
    """Has each student send 100 replies to a new thread. Returns it, and how many were saved."""
    thread = dict(problem_id=post_problem(instructor, PROBLEMS), number="2.05")
    for student in students:
        student.call("results/enter", problem_id=thread["problem_id"], result="2.05")
    responses = list(pool.map(lambda it: it.send("replies/add", text=text, **thread), students * 100))
    assert all(it[0] == 200 or is_full(it) for it in responses)
    saved = sum(status == 200 for status, _ in responses)
    for reader in [students[0], instructor]:
        assert len(timed(reader, "replies/list", **thread)) == saved
    return thread, saved


def check_full_threads(instructor, pool, students):
    thread, saved = flood_together(instructor, pool, students[:90], "\N{TEST TUBE}" * 4000)
    assert saved == 250
    latecomer = students[90]
    latecomer.call("results/enter", problem_id=thread["problem_id"], result="2.05")
    assert is_full(latecomer.send("replies/add", text="Why?", **thread))
    instructor.call("replies/delete", seen=instructor.call("replies/list", **thread)[0]["words"], **thread)
    latecomer.call("replies/add", text="Why?", **thread)
    instructor.call("replies/add", text="Use kelvin.", **thread)

    _, saved = flood_together(instructor, pool, students[:20], "\N{GREEK SMALL LETTER MU}" * 500)
    assert saved == 2000


def check_closing_and_renaming(instructor, pool):
    longest = "\N{TEST TUBE}" * 100
    timed(instructor, "people/set_joining", is_open=False)
    details = dict(name=longest, password=PASSWORD, code=None)
    knock = lambda n: Person().send("account/join", email=f"student{n}@example.com", **details)[0]
    assert set(pool.map(knock, range(2 * STUDENTS))) == {403}

    students = [dict(id=it["id"], name=it["name"]) for it in instructor.call("people/list")[1:]]
    list(pool.map(lambda seen: instructor.call("people/rename", seen=seen, name=longest), students))
    names = [person["name"] for person in timed(instructor, "people/list")]
    assert names == ["Instructor"] + [longest] * (STUDENTS + 1)


def main():
    server = start_server()
    try:
        wait_for("the server", is_serving)
        instructor = signed_in("ida")
        with ThreadPoolExecutor(16) as pool:
            seats = hold_class(instructor, pool)
        check_worklist(instructor, seats)

        server.kill()
        server.wait()
        server = start_server()
        wait_for("the restart", is_serving)
        check_worklist(instructor, seats)
        with ThreadPoolExecutor(16) as pool:
            dice = random.Random(2)
            marked = set_margins(instructor, seats, dice)
            check_margins(instructor, marked)
            check_ranges(instructor, pool, marked, dice)
            check_solvers(instructor, marked)
            check_notes(instructor, marked)
            check_flood(instructor, pool)
            check_full_threads(instructor, pool, list({seat[0] for seat in seats}))
            check_closing_and_renaming(instructor, pool)
    finally:
        server.kill()


if __name__ == "__main__":
    main()
