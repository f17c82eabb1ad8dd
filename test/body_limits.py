#!/usr/bin/env python3
"""Checks that each route takes a listing or a file of 32 MiB and no more, however it's encoded."""
import gzip
import json
import random

from service import call, listing, send, sign_in, start_server

LIMIT = 32 << 20
film = random.Random(1).randbytes(LIMIT)
[listed] = listing({"film.mp4": film})

server = start_server()
try:
    teacher, omar = sign_in("/login", "rania"), sign_in("/join", "omar")
    empty_kit, work = {"title": "Film", "starter": []}, {"files": [listed], "root": ""}
    with_film = call(teacher, "POST", "/assignments", {**empty_kit, "starter": [listed]}, 201)["id"]
    without = call(teacher, "POST", "/assignments", empty_kit, 201)["id"]
    submission = call(omar, "POST", f"/assignments/{without}/submissions", work, 201)["id"]

    wrong = []
    for token, method, path, body, accepted in [
        (teacher, "POST", "/assignments", json.dumps(empty_kit).encode(), 201),
        (teacher, "PUT", f"/assignments/{with_film}/files/{listed['sha256']}", film, 200),
        (omar, "POST", f"/assignments/{without}/submissions", json.dumps(work).encode(), 201),
        (omar, "PUT", f"/submissions/{submission}/files/{listed['sha256']}", film, 200),
    ]:
        for size, expected in [(LIMIT, accepted), (LIMIT + 1, 413)]:
            for level in [None, 0, 1]:  # Level 0 makes any body longer.
                sent, headers = body.ljust(size), {"content-type": "application/json"}
                if level is not None:
                    sent, headers["content-encoding"] = gzip.compress(sent, level), "gzip"
                status, _ = send(token, method, path, sent, headers)
                if status != expected:
                    wrong.append(f"{method} {path}: {size} bytes at level {level} got {status}")

    assert not wrong, "\n".join(wrong)
finally:
    server.kill()
