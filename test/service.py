"""What the scripts need to run the built server and call it."""
import contextlib
import gzip
import hashlib
import http.client
import json
import os
import subprocess
from concurrent.futures import ThreadPoolExecutor
from typing import NamedTuple


@contextlib.contextmanager
def running_server():
    """Starts the server on this folder's data, and kills it at the end if it's still running."""
    settings = {**os.environ, "TEACHER_NAME": "rania", "TEACHER_PASSWORD": "rania password"}
    with open("server.log", "a") as log:
        server = subprocess.Popen([os.environ["PROGRAM"]], env=settings, stdout=subprocess.PIPE, stderr=log)
    try:
        assert server.stdout.readline().startswith(b"ready"), open("server.log").read()
        yield server
    finally:
        server.kill()
        server.wait()


class Body(NamedTuple):
    data: bytes
    content_type: str | None = None
    encoding: str | None = None

    def gzipped(self, level=1):
        return self._replace(data=gzip.compress(self.data, level), encoding="gzip")


def json_body(value):
    return Body(json.dumps(value).encode(), "application/json")


def send(token, method, path, body=Body(b""), key=None):
    """Sends a Body, or a dict as JSON, with any idempotency key. Returns the reply's status and body."""
    if isinstance(body, dict):
        body = json_body(body)
    headers = {
        "authorization": token and f"Bearer {token}",
        "content-type": body.content_type,
        "content-encoding": body.encoding,
        "idempotency-key": key,
    }
    with contextlib.closing(http.client.HTTPConnection("127.0.0.1", os.environ["PORT"], timeout=120)) as link:
        link.request(method, path, body.data or None, {name: value for name, value in headers.items() if value})
        reply = link.getresponse()
        data = reply.read()
    return reply.status, json.loads(data) if "json" in reply.getheader("content-type", "") else data


def call(token, method, path, body=Body(b""), status=200, key=None):
    given, reply = send(token, method, path, body, key)
    assert given == status, (method, path, given, str(reply)[:300])
    return reply


def sign_in(route, name):
    form = Body(f"name={name}&password={name}+password".encode(), "application/x-www-form-urlencoded")
    return call(None, "POST", route, form)["token"]


def listing(folder):
    return [
        {"path": path, "size": len(data), "sha256": hashlib.sha256(data).hexdigest()}
        for path, data in folder.items()
    ]


def post_listing(token, path, fields, status=201, key=None):
    """Posts an assignment or a submission. Theirs is the only JSON that may be gzipped."""
    return call(token, "POST", path, json_body(fields).gzipped(), status, key)


def upload(token, address, files, folder):
    """Sends these listed files from the folder to an assignment or a submission, four at a time."""
    def send_file(file):
        call(token, "PUT", f"{address}/files/{file['sha256']}", Body(folder[file["path"]]))

    with ThreadPoolExecutor(4) as pool:
        list(pool.map(send_file, files))
