#!/usr/bin/env python3
"""Makes room where one listing has the most to save and withdraw. It takes a few minutes."""
import pathlib
import sys
import time

sys.path.append(str(pathlib.Path(__file__).parent.parent / "test"))
from service import call, listing, post_listing, running_server, sign_in, upload

PACKAGES = listing({f"node_modules/{n // 10}/{'folder/' * 30}{n}.js": b"x" for n in range(90_000)})


def project(version):
    return {f"src/{n}.js": b"%d of %d" % (n, version) for n in range(10_000)}


def set_assignment(keep):
    body = {"title": "Quiz", "starter": [], "ignore": ["node_modules/"], "keep_attempts": keep}
    return f"/assignments/{post_listing(teacher, '/assignments', body)['id']}/submissions"


def send_listing(route, files):
    return post_listing(omar, route, {"files": files, "root": ""})["id"]


def send_largest(route, folder):
    began = time.monotonic()
    id = send_listing(route, listing(folder) + PACKAGES)
    print(f"{time.monotonic() - began:6.2f} s  a listing of 100,000 files, which leaves {len(kept(route))}", flush=True)
    return id


def finish(id, folder):
    upload(omar, f"/submissions/{id}", listing(folder), folder)


def kept(route):
    return [each["id"] for each in call(omar, "GET", f"{route}?limit=200")["submissions"]][::-1]


with running_server():
    teacher, omar = sign_in("/login", "rania"), sign_in("/join", "omar")

    # A grace lets four of the largest attempts stay where two are kept.
    pair = set_assignment(2)
    deadline = pair.replace("/submissions", "/deadline")
    first, second = send_largest(pair, project(1)), send_largest(pair, project(2))
    started = call(omar, "GET", pair)["submissions"][0]["started_at"]
    call(teacher, "PUT", deadline, {"due": started}, 204)
    third = send_largest(pair, project(3))
    finish(third, project(3))
    fourth = send_largest(pair, project(4))
    assert kept(pair) == [first, second, third, fourth]

    # Then three go at once, with 30,000 files that nothing else has.
    finish(first, project(1))
    finish(second, project(2))
    fifth = send_largest(pair, project(5))
    assert kept(pair) == [second, fifth]

    # The most attempts that can be kept all share their files.
    most = set_assignment(100)
    ids = [send_listing(most, listing(project(6))) for _ in range(100)]
    for version in [6, 7]:
        ids.append(send_largest(most, project(version)))
        assert kept(most) == ids[-100:]
