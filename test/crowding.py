#!/usr/bin/env python3
"""Checks that a classmate doesn't wait behind all the large listings that one student sends at once.
It counts the listings that go ahead of theirs, so the machine's speed doesn't matter."""
import time
from concurrent.futures import ThreadPoolExecutor

from service import call, json_body, listing, post_listing, running_server, send, sign_in


def packed(paths):
    return json_body({"files": listing(dict.fromkeys(paths, b""))}).gzipped(9)


# The first is some 300 KB to send, and nearly 32 MiB to read. The second is an ordinary project.
heavy = packed(f"{n}/{'a/' * 60}{'b' * 90}/app.js" for n in range(100_000))
ordinary = packed(["app.js", *(f"node_modules/{n // 30}/{n}.js" for n in range(30_000))])

with running_server():
    teacher, omar = sign_in("/login", "rania"), sign_in("/join", "omar")
    classmates = [sign_in("/join", f"classmate{n}") for n in range(8)]
    body = {"title": "Quiz", "starter": [], "required": ["app.js"], "ignore": ["node_modules/"]}
    route = f"/assignments/{post_listing(teacher, '/assignments', body)['id']}/submissions"

    with ThreadPoolExecutor(14 + len(classmates)) as pool:
        omars = [pool.submit(lambda: send(omar, "POST", route, heavy)[0]) for _ in range(14)]

        def accepted():
            return sum(each.done() and each.result() == 201 for each in omars)

        def count_ahead_of(classmate):
            before = accepted()
            call(classmate, "POST", route, ordinary, 201)
            return accepted() - before

        # They come at different times, so that some come while his are being saved.
        counts = []
        for classmate in classmates:
            time.sleep(0.75)
            counts.append(pool.submit(count_ahead_of, classmate))

    went_ahead = [count.result() for count in counts]
    print(f"Of Omar's {accepted()} listings, this many went ahead of each classmate's: {went_ahead}")
    assert max(went_ahead) <= 3

    # On a slow machine his last ones are told to try again, which src/turns.tests checks exactly.
    assert accepted() > 0 and all(each.result() in (201, 429) for each in omars)
