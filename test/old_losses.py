#!/usr/bin/env python3
"""Starts the built server on data that was saved before there was a missing list.

The program at commit 5cba979 saved old_losses.zip. In it, Cy's #13 was ended as lost. Bo's #12 was
ended as lost, and later lent to Gus. Di's #14 was returned.
"""
from built_server import HEAD, call, server, unpack_data

unpack_data("old_losses.zip")

with server():
    call("account/sign_in", **HEAD)
    loans = {student["name"]: student.get("issued") for student in call("loans/list")}
    assert loans == {"Ann": 11, "Bo": None, "Cy": None, "Di": None, "Gus": 12}

    [entry] = call("missing/list")
    assert (entry["number"], entry["since"]) == (13, "2027-01-08T13:37:44.224Z")
    assert (entry["last_borrower"]["name"], entry["last_borrower"]["class"]) == ("Cy", "Period 1")

with server():
    assert call("missing/list") == [entry]
    call("missing/mark_found", seen=entry)

# Its latest line of history still says that it was lost.
with server():
    assert call("missing/list") == []
