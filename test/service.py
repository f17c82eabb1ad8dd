"""What the scripts need to start the built server and call it."""
import contextlib
import gzip
import hashlib
import http.client
import json
import os
import subprocess


def start_server():
    settings = {**os.environ, "TEACHER_NAME": "rania", "TEACHER_PASSWORD": "rania password"}
    with open("server.log", "a") as log:
        server = subprocess.Popen([os.environ["PROGRAM"]], env=settings, stdout=subprocess.PIPE, stderr=log)
    assert server.stdout.readline().startswith(b"ready"), open("server.log").read()
    return server


def send(token, method, path, body=None, headers=None):
    """Returns the reply's status and body."""
    headers = {**(headers or {}), **({"authorization": f"Bearer {token}"} if token else {})}
    if isinstance(body, dict):
        body = gzip.compress(json.dumps(body).encode(), 1)
        headers.update({"content-type": "application/json", "content-encoding": "gzip"})
    with contextlib.closing(http.client.HTTPConnection("127.0.0.1", os.environ["PORT"], timeout=120)) as link:
        link.request(method, path, body, headers)
        reply = link.getresponse()
        data = reply.read()
    return reply.status, json.loads(data) if "json" in reply.getheader("content-type", "") else data


def call(token, method, path, body=None, status=200, headers=None):
    given, reply = send(token, method, path, body, headers)
    assert given == status, (method, path, given, str(reply)[:300])
    return reply


def sign_in(route, name):
    form = {"content-type": "application/x-www-form-urlencoded"}
    return call(None, "POST", route, f"name={name}&password={name}+password", 200, form)["token"]


def listing(folder):
    return [
        {"path": path, "size": len(data), "sha256": hashlib.sha256(data).hexdigest()}
        for path, data in folder.items()
    ]
