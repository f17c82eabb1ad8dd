#!/usr/bin/env python3
"""Hands in the largest project that the limits allow to the built server, kills the server, and
reads the project back with a zip reader that isn't ours."""
import contextlib
import io
import random
import time
import zipfile

from service import Body, call, listing, post_listing, running_server, sign_in, upload

MIB = 1 << 20


def unzip(data):
    archive = zipfile.ZipFile(io.BytesIO(data))
    return {path: archive.read(path) for path in archive.namelist()}


@contextlib.contextmanager
def timed(step):
    began = time.monotonic()
    yield
    print(f"{time.monotonic() - began:6.2f} s  {step}", flush=True)


# The starter has 10,000 files, with 100 contents between them.
starter = {f"src/{n // 100}/{n}.js": b"// %d" % (n % 100) for n in range(10_000)}
patterns = [f"**/cache{n}/*.tmp" for n in range(499)] + ["node_modules/"]

# The project has 10,000 files and exactly 256 MiB, of which one file has 32 MiB.
noise = random.Random(1)
project = dict(list(starter.items())[208:])
project.update({f"حل/{n}.js": noise.randbytes(1000) for n in range(200)})
project.update({f"films/{n}.mp4": noise.randbytes(32 * MIB) for n in range(7)})
project["films/last.mp4"] = noise.randbytes(256 * MIB - sum(map(len, project.values())))

# The listing has 100,000 files in nearly 32 MiB: the project twice, and its packages.
files = [{**file, "path": f"{root}/{file['path']}"} for file in listing(project) for root in "ab"]
files += listing({f"b/node_modules/{n // 10}/{'folder/' * 35}{n}.js": b"x" for n in range(80_000)})

with running_server():
    teacher, omar = sign_in("/login", "rania"), sign_in("/join", "omar")
    with timed("set the assignment"):
        body = {"title": "Largest", "starter": listing(starter), "ignore": patterns}
        made = post_listing(teacher, "/assignments", body)
        assignment = f"/assignments/{made['id']}"
        upload(teacher, assignment, made["needed"], starter)
    with timed("download the starter"):
        assert unzip(call(omar, "GET", f"{assignment}/starter.zip")) == starter

    with timed("send the listing"):
        asked = post_listing(omar, f"{assignment}/submissions", {"files": files})
        submission = f"/submissions/{asked['id']}"
        assert [choice["root"] for choice in asked["choices"]] == ["a/", "b/"]
    with timed("choose the root"):
        needed = call(omar, "PUT", f"{submission}/root", {"root": "b"})["needed"]
        assert len(needed) == 208
    with timed("upload a file of 32 MiB that gzip makes longer"):
        film = next(file for file in needed if file["size"] == 32 * MIB)
        call(omar, "PUT", f"{submission}/files/{film['sha256']}", Body(project[film["path"]]).gzipped())
    with timed("upload the files"):
        upload(omar, submission, needed, project)

# That server has been killed, and this one starts on its data.
with running_server() as server:
    with timed("read the report"):
        report = call(teacher, "GET", f"{submission}/report")
        sizes = [len(report[group]) for group in ["added", "changed", "removed", "left_out"]]
        assert sizes == [208, 0, 208, 90_000], sizes
    with timed("download the project"):
        assert unzip(call(teacher, "GET", f"{submission}/project.zip")) == project

    with timed("send the listing again, with its root"):
        again = post_listing(omar, f"{assignment}/submissions", {"files": files, "root": "b"})
        assert again["status"] == "handed_in"
    with timed("ask for 10,000 new files"):
        body = {"files": listing({path: path.encode() for path in starter})}
        fresh = post_listing(omar, f"{assignment}/submissions", body, key="k")
        assert len(fresh["needed"]) == 10_000
    with timed("list 100,000 possible roots, at the greatest depth"):
        body = {"files": listing({f"{n}/{'a/' * 60}src/0/0.js": b"x" for n in range(100_000)})}
        deep = post_listing(omar, f"{assignment}/submissions", body)
        assert len(deep["choices"]) == 100_000
    with timed("list 99,998 roots that have half of the best fit"):
        halves = {f"{n}/{'a/' * 60}src/0/0.js": b"x" for n in range(99_998)}
        body = {"files": listing({**halves, "best/src/0/0.js": b"x", "best/src/0/1.js": b"x"})}
        close = post_listing(omar, f"{assignment}/submissions", body)
        assert len(close["choices"]) == 99_999
    with timed("list the untouched starter, and 90,000 files outside it"):
        untouched = {f"kit/{path}": data for path, data in starter.items()}
        outside = {f"mine/{'folder/' * 33}{n}.js": b"x" for n in range(90_000)}
        body = {"files": listing({**untouched, **outside})}
        lone = post_listing(omar, f"{assignment}/submissions", body)
        assert lone["choices"] == [{"root": "kit/", "matching_files": 10_000, "has_work": False}]
    with timed("list a package of 10,000 of the longest paths, two of which clash, beside .git"):
        longest = [f"{n:04}/{'Folder-of-a-pkg/' * 60}{'x' * 44}" for n in range(9_998)]
        package = {f"node_modules/p/{path}": b"x" for path in ["src/0/0.js", *longest, longest[-1].upper()[:-45]]}
        history = {f".git/{'o' * 130}/{n}": b"x" for n in range(90_000)}
        ignored = post_listing(omar, f"{assignment}/submissions", {"files": listing({**package, **history})})
        assert ignored["why"] == "ignored_folder"
    with timed("choose that package"):
        refusal = call(omar, "PUT", f"/submissions/{ignored['id']}/root", {"root": "node_modules/p"}, 400)
        assert refusal["field"] == longest[-1] and refusal["message"].endswith(longest[-1].upper()[:-45])
    with timed("set an assignment with the longest paths"):
        body = {"title": "Longest", "starter": listing(dict.fromkeys(longest, b"")), "required": longest[:1_000]}
        post_listing(teacher, "/assignments", body)
    with timed("withdraw them all"):
        for each in [asked, again, fresh, deep, close, lone, ignored]:
            call(omar, "DELETE", f"/submissions/{each['id']}", status=204)

    server.terminate()
    assert server.wait(30) == 0
