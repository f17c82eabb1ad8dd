#!/usr/bin/env python3
"""Checks that the built server leaves out the files that git would, and blames the same pattern."""
import hashlib
import itertools
import json
import os
import random
import shutil
import subprocess
import sys
import urllib.request
from pathlib import Path

FOLDERS = ["src", "build", "Build", "node_modules", "my notes", "حل"]
NAMES = [
    "a.log", "keep.log", "A.LOG", "app.js", "1.js", ".env", "dist", "#a", "!a", "a ", "a", "[a]", "*",
    "Icon\r", "two\nlines", "ب.py", "\t",
]
PATTERNS = [
    "*.log", "!keep.log", "!*.js", "*", "!*/", "*/", ".*", "/.env", "dist", "dist/", "build/", "/build",
    "!build/", "build/*", "!build/src", "build/**", "**/src", "**/src/*.js", "src/**/a", "/*/a.log",
    "node_modules", "[Bb]uild/", "[0-9].js", "[!a]*.log", "[^a].js", "[[:upper:]]*", "?.js", "??.py",
    "#a", "\\#a", "\\!a", "!!a", "!#a", "a ", "a\\ ", "build/ ", " a", "\\[a]", "\\*", "Icon?", "two*",
    "my notes/", "حل/", "!ب.py", "", "  ", "\t",
]
PATHS = [
    "/".join([*folders, name])
    for depth in range(3)
    for folders in itertools.product(FOLDERS, repeat=depth)
    for name in NAMES
]


def call(path, headers, body=None):
    request = urllib.request.Request(os.environ["URL"] + path, body and body.encode(), headers)
    with urllib.request.build_opener(urllib.request.ProxyHandler({})).open(request, timeout=120) as reply:
        return json.load(reply)


def git(*arguments, given=b""):
    # With no HOME, the user's own list of ignored files isn't read.
    settings = {"PATH": os.environ["PATH"], "GIT_CONFIG_NOSYSTEM": "1"}
    command = ["git", "-c", "core.ignoreCase=false", *arguments]
    done = subprocess.run(command, input=given, env=settings, capture_output=True)
    assert done.returncode in (0, 1), done.stderr  # 1 means that nothing is ignored.
    return done.stdout.decode()


def left_out_by_git(patterns):
    Path(".gitignore").write_bytes("\n".join([*patterns, ""]).encode())
    fields = git("check-ignore", "-vz", "--stdin", given="\0".join(PATHS).encode()).split("\0")
    return {
        path: pattern
        for line, path in zip(fields[1::4], fields[3::4])
        if not (pattern := patterns[int(line) - 1]).startswith("!")
    }


def left_out_by_server(patterns, teacher):
    made = call("/assignments", teacher, json.dumps({"title": "Quiz", "starter": [], "ignore": patterns}))
    empty = hashlib.sha256().hexdigest()
    files = [{"path": f"build/{path}", "size": 0, "sha256": empty} for path in PATHS]
    sent = call(f"/assignments/{made['id']}/submissions", teacher, json.dumps({"files": files, "root": "build"}))
    return {
        line["path"].removeprefix("build/"): line["why"].removeprefix("ignored by the pattern ")
        for line in call(f"/submissions/{sent['id']}/report", teacher)["left_out"]
    }


if not shutil.which("git"):
    Path(os.environ["SKIP_FILE"]).write_text("git isn't installed")
    sys.exit()

git("init", "--template=")
settings = {**os.environ, "TEACHER_NAME": "rania", "TEACHER_PASSWORD": "rania password"}
with open("server.log", "w") as log:
    server = subprocess.Popen([os.environ["PROGRAM"]], env=settings, stdout=subprocess.PIPE, stderr=log)
try:
    assert server.stdout.readline().startswith(b"ready"), open("server.log").read()
    token = call("/login", {}, "name=rania&password=rania+password")["token"]
    teacher = {"authorization": f"Bearer {token}", "content-type": "application/json"}

    # Each pattern is tried alone, then where it has files to take back, and then among others.
    draw = random.Random(1)
    lists = [[*before, pattern] for before in [[], ["*", "!*/"]] for pattern in PATTERNS]
    lists += [draw.sample(PATTERNS, draw.randint(2, 10)) for _ in range(150)]
    for patterns in lists:
        print(patterns)
        ours, theirs = left_out_by_server(patterns, teacher), left_out_by_git(patterns)
        for path in PATHS:
            assert ours.get(path) == theirs.get(path), (path, ours.get(path), theirs.get(path))
finally:
    server.kill()
