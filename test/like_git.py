#!/usr/bin/env python3
"""Checks that the built server leaves out the files that git would, and blames the same pattern."""
import itertools
import os
import random
import shutil
import subprocess
import sys
from pathlib import Path

from service import call, listing, post_listing, running_server, sign_in

FOLDERS = ["src", "build", "Build", "node_modules", "my notes", "حل"]
NAMES = [
    "a.log", "keep.log", "A.LOG", "app.js", "1.js", ".env", "dist", "#a", "!a", "a ", "a", "[a]", "*",
    "Icon\r", "two\nlines", "ب.py", "\t",
]
PATTERNS = [
    "*.log", "!keep.log", "!*.js", "*", "!*/", "*/", ".*", "/.env", "dist", "dist/", "build/", "/build",
    "!build/", "build/*", "!build/src", "build/**", "**/src", "**/src/*.js", "src/**/a", "/*/a.log",
    "node_modules", "[Bb]uild/", "[0-9].js", "[!a]*.log", "[^a].js", "[[:upper:]]*", "?.js", "??.py",
    "#a", "\\#a", "\\!a", "!!a", "!#a", "a ", "a\\ ", "build/ ", " a", "\\[a]", "\\*", "Icon?", "two*",
    "my notes/", "حل/", "!ب.py", "", "  ", "\t",
]
PATHS = [
    "/".join([*folders, name])
    for depth in range(3)
    for folders in itertools.product(FOLDERS, repeat=depth)
    for name in NAMES
]

# A project that includes one of these is refused, which is how we see that it wasn't ignored.
UNSAFE = {path for path in PATHS if path.split("/")[-1] in ["a ", "Icon\r", "two\nlines", "\t"]}


def git(*arguments, given=b""):
    # With no HOME, the user's own list of ignored files isn't read.
    settings = {"PATH": os.environ["PATH"], "GIT_CONFIG_NOSYSTEM": "1"}
    command = ["git", "-c", "core.ignoreCase=false", *arguments]
    done = subprocess.run(command, input=given, env=settings, capture_output=True)
    assert done.returncode in (0, 1), done.stderr  # 1 means that nothing is ignored.
    return done.stdout.decode()


def left_out_by_git(teachers_patterns):
    patterns = [".git", "Icon[[:cntrl:]]", *teachers_patterns]
    Path(".gitignore").write_bytes("\n".join([*patterns, ""]).encode())
    fields = git("check-ignore", "-vz", "--stdin", given="\0".join(PATHS).encode()).split("\0")
    return {
        path: pattern
        for line, path in zip(fields[1::4], fields[3::4])
        if not (pattern := patterns[int(line) - 1]).startswith("!")
    }


def submit(teacher, assignment, paths, status):
    body = {"files": listing({f"build/{path}": b"" for path in paths}), "root": "build"}
    return post_listing(teacher, f"/assignments/{assignment['id']}/submissions", body, status)


def without_clashes(paths):
    """Shares the paths among a few projects, so that none has two that differ only in case."""
    spellings = {}
    for path in paths:
        spellings.setdefault(path.lower(), []).append(path)
    return [[path for path in project if path] for project in itertools.zip_longest(*spellings.values())]


def left_out_by_server(teacher, assignment, paths):
    address = f"/submissions/{submit(teacher, assignment, paths, 201)['id']}"
    report = call(teacher, "GET", f"{address}/report")
    call(teacher, "DELETE", address, status=204)  # to stay within the quota
    return {
        line["path"].removeprefix("build/"): line["why"].removeprefix("ignored by the pattern ")
        for line in report["left_out"]
    }


if not shutil.which("git"):
    Path(os.environ["SKIP_FILE"]).write_text("git isn't installed")
    sys.exit()

git("init", "--template=")
with running_server():
    teacher = sign_in("/login", "rania")

    # Each pattern is tried alone, then where it has files to take back, and then among others.
    draw = random.Random(1)
    lists = [[*before, pattern] for before in [[], ["*", "!*/"]] for pattern in PATTERNS]
    lists += [draw.sample(PATTERNS, draw.randint(2, 10)) for _ in range(150)]
    for patterns in lists:
        print(patterns)
        made = post_listing(teacher, "/assignments", {"title": "Quiz", "starter": [], "ignore": patterns})
        theirs = left_out_by_git(patterns)
        to_refuse = UNSAFE - theirs.keys()
        for path in sorted(to_refuse):
            assert submit(teacher, made, [path], 400)["field"] == path

        ours = {}
        for project in without_clashes(path for path in PATHS if path not in to_refuse):
            ours.update(left_out_by_server(teacher, made, project))
        for path in PATHS:
            assert ours.get(path) == theirs.get(path), (path, ours.get(path), theirs.get(path))
