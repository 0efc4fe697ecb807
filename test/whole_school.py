#!/usr/bin/env python3
"""Runs the built server with 2,000 students, who are all in one circle, then in 1,000 swaps, then
all in doubt, then all in one chain, and who then lose every calculator.
"""
import time
from concurrent.futures import ThreadPoolExecutor

from built_server import HEAD, call, server

STUDENTS, CLASS_SIZE = 2000, 200


def add_classes():
    for first in range(1, STUDENTS + 1, CLASS_SIZE):
        class_id = call("classes/add", details={"name": f"From {first}", "teacher": "Ms. Rivera", "room": ""})
        lines = [f"Student {chr(97 + n // 26 % 26)}{chr(97 + n % 26)}, s{n}@example.com, {n}"
                 for n in range(first, first + CLASS_SIZE)]
        call("students/add", class_id=class_id, list="\n".join(lines))


def next_number(student):
    return student["issued"] % STUDENTS + 1


def report_next_number(student):
    call("reports/record", check_id=1, student_id=student["id"], found=next_number(student))


def report_partners_number(student):
    number = student["issued"]
    call("reports/record", check_id=1, student_id=student["id"], found=number + 1 if number % 2 else number - 1)


with server():  # It has to start with no settings and no data.
    pass

with server(ADMIN_EMAIL=HEAD["email"], ADMIN_PASSWORD=HEAD["password"]):
    call("account/sign_in", **HEAD)
    add_classes()
    call("check_days/start", after_id=None, title="Check")
    students = call("loans/list")
    with ThreadPoolExecutor(8) as pool:
        list(pool.map(report_next_number, students))

    began = time.monotonic()
    [circle] = call("board/show")["mixups"]["circles"]
    call("settling/accept", seen=circle["links"])
    print(f"Showing the circle and accepting it took {time.monotonic() - began:.2f} s.")

with server():
    loans = {student["id"]: student["issued"] for student in call("loans/list")}
    assert len(loans) == STUDENTS
    assert loans == {student["id"]: next_number(student) for student in students}

    with ThreadPoolExecutor(8) as pool:
        list(pool.map(report_partners_number, call("loans/list")))

    began = time.monotonic()
    swaps = [circle["links"] for circle in call("board/show")["mixups"]["circles"]]
    tally = call("settling/accept_all", seen=swaps)
    print(f"Showing the swaps and accepting them all took {time.monotonic() - began:.2f} s.")
    assert tally == {"circles": STUDENTS // 2, "calculators": STUDENTS}
    loans = {student["id"]: student["issued"] for student in call("loans/list")}
    assert loans == {link["student_id"]: link["found"] for links in swaps for link in links}

    # Each reports the next one's again, so every calculator is in doubt by two reports.
    students = call("loans/list")
    with ThreadPoolExecutor(8) as pool:
        list(pool.map(report_next_number, students))

    began = time.monotonic()
    ticked = [{"student_id": student["id"], "number": student["issued"]} for student in students]
    shown = [asked["loan"] for asked in call("loans/ticked", ticks=ticked)]
    call("loans/end", seen=shown, ending="returned")
    print(f"Asking about every calculator and returning them took {time.monotonic() - began:.2f} s.")
    assert [len(loan["doubts"]) for loan in shown] == [2] * STUDENTS
    assert [student["status"] for student in call("loans/list")] == ["no_loan"] * STUDENTS

    # Each reports the next one's once more, but the last has none.
    for number, student in enumerate(students, 1):
        call("loans/lend", student_id=student["id"], number=number)
    with ThreadPoolExecutor(8) as pool:
        list(pool.map(report_next_number, call("loans/list")[:-1]))
    call("reports/record", check_id=1, student_id=students[-1]["id"], found=None)

    began = time.monotonic()
    [chain] = call("board/show")["mixups"]["chains"]
    call("settling/accept_chain", seen=chain["acceptance"])
    print(f"Showing the chain and accepting it took {time.monotonic() - began:.2f} s.")
    students = call("loans/list")
    assert [student.get("issued") for student in students] == [*range(2, STUDENTS + 1), None]
    assert [entry["number"] for entry in call("missing/list")] == [1]

    began = time.monotonic()
    lost = [{"student_id": student["id"], "number": student["issued"]} for student in students[:-1]]
    call("loans/end", seen=lost, ending="lost")
    entries = call("missing/list")
    call("missing/mark_found", seen=entries[0])
    for listed in call("classes/list"):
        call("classes/delete", seen=call("classes/one", id=listed["id"]))
    print(f"Losing them all and deleting the classes took {time.monotonic() - began:.2f} s.")
    assert [entry["number"] for entry in entries] == [*range(1, STUDENTS + 1)]
    assert [entry.get("last_borrower") for entry in call("missing/list")] == [None] * (STUDENTS - 1)
