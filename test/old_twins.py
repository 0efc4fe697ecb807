#!/usr/bin/env python3
"""Starts the built server on data whose names differ only in their spacing.

The program at commit 5474d9e saved old_twins.zip. In it, Period 1 has two Ann Lees, with #41 and
#42 on loan, there are two classes called Period 2, and a check is open.
"""
from built_server import HEAD, call, server, unpack_data


def edit(export, id, details, **changes):
    call(export, id=id, change={"was": details, "now": {**details, **changes}})


def edit_student(id, **changes):
    edit("students/update", id, call("students/one", id=id)["snapshot"]["details"], **changes)


def loan_list():
    return {student["name"]: (student.get("issued"), student.get("found")) for student in call("loans/list")}


unpack_data("old_twins.zip")

with server():
    call("account/sign_in", **HEAD)
    assert loan_list() == {"Ann Lee": (41, None), "Ann  Lee": (42, None)}

    twins = {student["name"]: student for student in call("loans/list")}
    for ann in twins.values():
        call("reports/record", check_id=1, student_id=ann["id"], found=ann["issued"])
        edit_student(ann["id"], email=f"ann{ann['issued']}@example.com")

    call("students/add", class_id=twins["Ann Lee"]["class_id"], list="Zoe")
    edit_student(twins["Ann  Lee"]["id"], name="Ann B. Lee")
    assert loan_list() == {"Ann Lee": (41, 41), "Ann B. Lee": (42, 42), "Zoe": (None, None)}

    for listed in call("classes/list"):
        edit("classes/update", listed["id"], listed["details"], room="114")

    [twin] = [listed for listed in call("classes/list") if listed["details"]["name"] == "Period  2"]
    edit("classes/update", twin["id"], twin["details"], name="Period 3")
    classes = [(listed["details"]["name"], listed["details"]["room"]) for listed in call("classes/list")]
    assert classes == [("Period 1", "114"), ("Period 2", "114"), ("Period 3", "114")]
