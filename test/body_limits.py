#!/usr/bin/env python3
"""Checks that each route takes a listing or a file of 32 MiB and no more, however it's encoded."""
import random

from service import Body, json_body, listing, post_listing, running_server, send, sign_in

LIMIT = 32 << 20
film = random.Random(1).randbytes(LIMIT)
[listed] = listing({"film.mp4": film})
as_file = Body(film, "application/json")  # A file is taken as it is, whatever type it claims.

with running_server():
    teacher, omar = sign_in("/login", "rania"), sign_in("/join", "omar")
    empty_kit, work = {"title": "Film", "starter": []}, {"files": [listed], "root": ""}
    with_film = post_listing(teacher, "/assignments", {**empty_kit, "starter": [listed]})["id"]
    without = post_listing(teacher, "/assignments", empty_kit)["id"]
    submission = post_listing(omar, f"/assignments/{without}/submissions", work)["id"]

    wrong = []
    for token, method, path, body, accepted in [
        (teacher, "POST", "/assignments", json_body(empty_kit), 201),
        (teacher, "PUT", f"/assignments/{with_film}/files/{listed['sha256']}", as_file, 200),
        (omar, "POST", f"/assignments/{without}/submissions", json_body(work), 201),
        (omar, "PUT", f"/submissions/{submission}/files/{listed['sha256']}", as_file, 200),
    ]:
        for size, expected in [(LIMIT, accepted), (LIMIT + 1, 413)]:
            padded = Body(body.data.ljust(size), body.content_type)
            for level in [None, 0, 1]:  # Level 0 makes any body longer.
                status, _ = send(token, method, path, padded if level is None else padded.gzipped(level))
                if status != expected:
                    wrong.append(f"{method} {path}: {size} bytes at level {level} got {status}")

    assert not wrong, "\n".join(wrong)
