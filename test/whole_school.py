#!/usr/bin/env python3
"""Runs the built server with 2,000 students, through five scenarios. Each begins with the loans
that the one before it left.
"""
import time
from concurrent.futures import ThreadPoolExecutor
from contextlib import contextmanager

from built_server import HEAD, call, server

STUDENTS, CLASS_SIZE = 2000, 200


def add_classes():
    for first in range(1, STUDENTS + 1, CLASS_SIZE):
        class_id = call("classes/add", details={"name": f"From {first}", "teacher": "Ms. Rivera", "room": ""})
        lines = [f"Student {chr(97 + n // 26 % 26)}{chr(97 + n % 26)}, s{n}@example.com, {n}"
                 for n in range(first, first + CLASS_SIZE)]
        call("students/add", class_id=class_id, list="\n".join(lines))


def next_number(student):
    return student["issued"] % STUDENTS + 1


def partners_number(student):
    number = student["issued"]
    return number + 1 if number % 2 else number - 1


def record(students, number_in_bag):
    def record_one(student):
        call("reports/record", check_id=1, student_id=student["id"], found=number_in_bag(student))

    with ThreadPoolExecutor(8) as pool:
        list(pool.map(record_one, students))


def loans_by_student():
    return {student["id"]: student["issued"] for student in call("loans/list")}


def as_shown(students):
    return [{"student_id": student["id"], "number": student["issued"]} for student in students]


@contextmanager
def timed(what):
    began = time.monotonic()
    yield
    print(f"{what} took {time.monotonic() - began:.2f} s.")


def accept_one_circle():
    """Returns the loans that this should leave, to be checked after a restart."""
    students = call("loans/list")
    record(students, next_number)
    with timed("Showing the circle and accepting it"):
        [circle] = call("board/show")["mixups"]["circles"]
        call("settling/accept", seen=circle["links"])
    return {student["id"]: next_number(student) for student in students}


def accept_all_swaps():
    record(call("loans/list"), partners_number)
    with timed("Showing the swaps and accepting them all"):
        swaps = [circle["links"] for circle in call("board/show")["mixups"]["circles"]]
        tally = call("settling/accept_all", seen=swaps)
    assert tally == {"circles": STUDENTS // 2, "calculators": STUDENTS}
    assert loans_by_student() == {link["student_id"]: link["found"] for links in swaps for link in links}


def return_all_in_doubt():
    """Each student reports the next one's, so every calculator is in doubt by two reports."""
    students = call("loans/list")
    record(students, next_number)
    with timed("Asking about every calculator and returning them"):
        shown = [asked["loan"] for asked in call("loans/ticked", ticks=as_shown(students))]
        call("loans/end", seen=shown, ending="returned")
    assert [len(loan["doubts"]) for loan in shown] == [2] * STUDENTS
    assert [student["status"] for student in call("loans/list")] == ["no_loan"] * STUDENTS


def accept_one_chain():
    """Each student is lent one again and reports the next one's, but the last has none."""
    for number, student in enumerate(call("loans/list"), 1):
        call("loans/lend", student_id=student["id"], number=number)
    *others, last = call("loans/list")
    record(others, next_number)
    record([last], lambda _: None)
    with timed("Showing the chain and accepting it"):
        [chain] = call("board/show")["mixups"]["chains"]
        call("settling/accept_chain", seen=chain["acceptance"])
    assert [student.get("issued") for student in call("loans/list")] == [*range(2, STUDENTS + 1), None]
    assert [entry["number"] for entry in call("missing/list")] == [1]


def lose_all_and_delete_classes():
    borrowers = call("loans/list")[:-1]
    with timed("Losing them all and deleting the classes"):
        call("loans/end", seen=as_shown(borrowers), ending="lost")
        entries = call("missing/list")
        call("missing/mark_found", seen=entries[0])
        for listed in call("classes/list"):
            call("classes/delete", seen=call("classes/one", id=listed["id"]))
    assert [entry["number"] for entry in entries] == [*range(1, STUDENTS + 1)]
    assert [entry.get("last_borrower") for entry in call("missing/list")] == [None] * (STUDENTS - 1)


with server():  # It has to start with no settings and no data.
    pass

with server(ADMIN_EMAIL=HEAD["email"], ADMIN_PASSWORD=HEAD["password"]):
    call("account/sign_in", **HEAD)
    add_classes()
    call("check_days/start", after_id=None, title="Check")
    reassigned = accept_one_circle()

with server():
    assert len(reassigned) == STUDENTS and loans_by_student() == reassigned
    accept_all_swaps()
    return_all_in_doubt()
    accept_one_chain()
    lose_all_and_delete_classes()
