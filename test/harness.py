"""What the scripts in test/ and slow/ share: running the built server, and calling it.

A script starts in an empty folder, with the server's path in PROGRAM and a free port in PORT.
"""
import http.client
import json
import os
import subprocess
import time
import urllib.parse
from concurrent.futures import ThreadPoolExecutor
from contextlib import contextmanager
from pathlib import Path

from agent import listing

STAFF, SUPPORT = "token-of-rita-0123456789", "token-of-sam-0123456789"

LONGEST_PRODUCT = f"/products/{'p' * 100}"
LONGEST_RELEASE = f"{LONGEST_PRODUCT}/releases/{'v' * 100}"


def longest_paths(prefix=""):
    """Returns as many paths as a release can have, each of the greatest length, in byte order."""
    return [f"{prefix}{n:05}/".ljust(1024, "x") for n in range(50_000)]


@contextmanager
def running_server():
    """Ends with a kill, so the next server has only what was really on the disk."""
    tokens = {"RELEASE_TOKENS": f"rita:{STAFF}", "SUPPORT_TOKENS": f"sam:{SUPPORT}"}
    with open("server.log", "a") as log:
        server = subprocess.Popen(
            [os.environ["PROGRAM"]], env=os.environ | tokens, stdout=subprocess.PIPE, stderr=log
        )
    try:
        assert server.stdout.readline(), Path("server.log").read_text()
        yield
    finally:
        server.kill()
        server.wait()


def connect():
    return http.client.HTTPConnection("127.0.0.1", int(os.environ["PORT"]), timeout=120)


def call(token, method, path, body=None, status=200, connection=None, key=None):
    headers = {"authorization": f"Bearer {token}"} | ({"idempotency-key": key} if key else {})
    if isinstance(body, dict):
        body, headers["content-type"] = json.dumps(body), "application/json"
    connection = connection or connect()
    connection.request(method, path, body, headers)
    reply = connection.getresponse()
    content = reply.read()
    assert reply.status == status, (method, path, reply.status, content[:300])
    is_json = reply.getheader("content-type", "").startswith("application/json")
    return json.loads(content) if is_json else content


def list_release(release, files, settings=()):
    call(STAFF, "PUT", release, {"files": listing(files), "settings": settings}, 201)


def upload(release, files, uploaders=32):
    def upload_share(first):
        connection = connect()
        for path in list(files)[first::uploaders]:
            url = f"{release}/files/{urllib.parse.quote(path, safe='')}"
            call(STAFF, "PUT", url, files[path], 204, connection)

    with ThreadPoolExecutor(uploaders) as pool:
        list(pool.map(upload_share, range(uploaders)))


def publish(release, files, settings):
    list_release(release, files, settings)
    upload(release, files)


def add_marks(release, marks, status=204):
    start = time.monotonic()
    reply = call(STAFF, "POST", f"{release}/settings", {"settings": marks}, status)
    print(f"{status} for {len(marks)} marks: {time.monotonic() - start:.1f} s")
    return reply


def listed_files(release):
    files, cursor = [], ""
    while cursor is not None:
        page = call(SUPPORT, "GET", f"{release}/files?limit=1000&from={cursor}")
        files, cursor = files + page["files"], page.get("next")
    return files


def stored_copies():
    return set(Path("data/blobs").glob("[0-9a-f]*"))


def wait_for_copies(count):
    deadline = time.monotonic() + 60
    while len(stored_copies()) != count:
        assert time.monotonic() < deadline, (len(stored_copies()), count)
        time.sleep(0.1)
