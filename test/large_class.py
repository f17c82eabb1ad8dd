#!/usr/bin/env python3
"""Reads the register of a class that's more than a page, in which each project's row is large."""
import time
from concurrent.futures import ThreadPoolExecutor

from service import call, listing, post_listing, running_server, sign_in

NAMES = [f"student{n:03}" for n in range(201)]
STARTER = {f"src/{n}.js": b"" for n in range(10_000)}
LONGEST = [f"{n:04}{'x' * 1_020}" for n in range(1_000)]


def set_assignment(starter, required):
    body = {"title": "Quiz", "starter": listing(starter), "required": required, "due": "2020-01-01T00:00:00Z"}
    return f"/assignments/{post_listing(teacher, '/assignments', body)['id']}"


def hand_in(student, assignment):
    """The project has one file, and records all that it lacks."""
    body = {"files": listing({"mine.js": b""}), "root": ""}
    return post_listing(student, f"{assignment}/submissions", body)["id"]


def register(assignment):
    rows, cursor = [], ""
    while cursor is not None:
        began = time.monotonic()
        page = call(teacher, "GET", f"{assignment}/register?limit=200&from={cursor}")
        print(f"{time.monotonic() - began:6.2f} s  a page of {len(page['students'])}", flush=True)
        rows, cursor = rows + page["students"], page.get("next")
    assert [row["student"] for row in rows] == NAMES
    return rows


with running_server():
    teacher = sign_in("/login", "rania")
    with ThreadPoolExecutor(2) as pool:
        students = list(pool.map(lambda name: sign_in("/join", name), NAMES))

    wide = set_assignment(STARTER, [])
    ids = [hand_in(student, wide) for student in students]
    assert [(row["submission"], row["project"]["removed"]) for row in register(wide)] == [(id, 10_000) for id in ids]

    # Each of these summaries takes 1 MB.
    strict = set_assignment({}, LONGEST)
    for student in students:
        hand_in(student, strict)
    assert all(row["project"]["missing_required"] == LONGEST for row in register(strict))

    # That brings one student to their quota of 500.
    small = set_assignment({}, [])
    ids = [hand_in(students[0], small) for _ in range(498)]
    row = register(small)[0]
    assert (row["attempts"], row["submission"], row["state"]) == (498, ids[-1], "late")
    call(students[0], "DELETE", f"/submissions/{ids[-1]}", status=409)
    call(students[0], "DELETE", f"/submissions/{ids[0]}", status=204)
