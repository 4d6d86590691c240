#!/usr/bin/env python3
"""Mends stored files and repairs a real folder through the built server, and then tries the largest
requests.

The agent here follows README.md's description of a sketch, and shares no code with the server.
It starts in an empty folder, with the server's path in PROGRAM and a free port in PORT.
"""
import base64
import hashlib
import http.client
import json
import os
import random
import shutil
import struct
import subprocess
import time
import urllib.parse
import zlib
from concurrent.futures import ThreadPoolExecutor
from contextlib import contextmanager
from pathlib import Path

STAFF, SUPPORT = "token-of-rita-0123456789", "token-of-sam-0123456789"


@contextmanager
def running_server():
    """Ends with a kill, so the next server has only what was really on the disk."""
    tokens = {"RELEASE_TOKENS": f"rita:{STAFF}", "SUPPORT_TOKENS": f"sam:{SUPPORT}"}
    with open("server.log", "a") as log:
        server = subprocess.Popen(
            [os.environ["PROGRAM"]], env=os.environ | tokens, stdout=subprocess.PIPE, stderr=log
        )
    try:
        assert server.stdout.readline(), Path("server.log").read_text()
        yield
    finally:
        server.kill()
        server.wait()


def connect():
    return http.client.HTTPConnection("127.0.0.1", int(os.environ["PORT"]), timeout=120)


def call(token, method, path, body=None, status=200, connection=None, key=None):
    headers = {"authorization": f"Bearer {token}"} | ({"idempotency-key": key} if key else {})
    if isinstance(body, dict):
        body, headers["content-type"] = json.dumps(body), "application/json"
    connection = connection or connect()
    connection.request(method, path, body, headers)
    reply = connection.getresponse()
    content = reply.read()
    assert reply.status == status, (method, path, reply.status, content[:300])
    is_json = reply.getheader("content-type", "").startswith("application/json")
    return json.loads(content) if is_json else content


def sha256(data):
    return hashlib.sha256(data).digest()


def listing(files):
    return [{"path": path, "sha256": sha256(content).hex()} for path, content in files.items()]


def sketch(files, size):
    cells = [[0, 0, 0, 0] for _ in range(size)]
    for path, content in files.items():
        ids = sha256(path.encode())[:8] + sha256(content)[:8]
        checksum, *draws = struct.unpack(">5I", sha256(ids)[:20])
        for group, draw in enumerate(draws):
            cell = cells[draw % (size // 4) * 4 + group]
            for field, amount in enumerate((1, *struct.unpack(">QQ", ids), checksum)):
                cell[field] += amount
    data = b"".join(
        struct.pack(">HQQI", count % 2**16, paths % 2**64, contents % 2**64, checksums % 2**32)
        for count, paths, contents, checksums in cells
    )
    sealed = data + struct.pack(">I", zlib.crc32(data))
    return "rk1." + base64.urlsafe_b64encode(sealed).decode().rstrip("=")


def read_folder(folder):
    files = (file for file in folder.rglob("*") if file.is_file())
    return {file.relative_to(folder).as_posix(): file.read_bytes() for file in files}


def write_file(file, content):
    file.parent.mkdir(parents=True, exist_ok=True)
    file.write_bytes(content)


def upload(release, files, uploaders=32):
    def upload_share(first):
        connection = connect()
        for path in list(files)[first::uploaders]:
            url = f"{release}/files/{urllib.parse.quote(path, safe='')}"
            call(STAFF, "PUT", url, files[path], 204, connection)

    with ThreadPoolExecutor(uploaders) as pool:
        list(pool.map(upload_share, range(uploaders)))


def publish(release, files, settings):
    call(STAFF, "PUT", release, {"files": listing(files), "settings": settings}, 201)
    upload(release, files)


def stored_copies():
    return set(Path("data/blobs").glob("[0-9a-f]*"))


def wait_for_copies(count):
    deadline = time.monotonic() + 60
    while len(stored_copies()) != count:
        assert time.monotonic() < deadline, (len(stored_copies()), count)
        time.sleep(0.1)


def upload_again_and_again():
    """Mends two files on a real disk, while a large download is under way and across a restart."""
    release, rng = "/products/mended/releases/1", random.Random(2)
    shipped = {"large": rng.randbytes(50 << 20), "small": rng.randbytes(1 << 20)}
    with running_server():
        publish(release, shipped, [])
        kit = call(SUPPORT, "POST", f"{release}/kits", {"sketch": sketch({}, 32)}, 201)
        large_url, small_url = (file["url"] for file in kit["files"])
        small_copy, large_copy = sorted(stored_copies(), key=lambda copy: copy.stat().st_size)
        small_copy.write_bytes(bytes([shipped["small"][0] ^ 1]) + small_copy.read_bytes()[1:])
        large_copy.unlink()
        for url in large_url, small_url:
            call(SUPPORT, "GET", url, status=503)
        upload(release, shipped)

        reader = connect()
        reader.request("GET", large_url, headers={"authorization": f"Bearer {SUPPORT}"})
        under_way = reader.getresponse()
        beginning = under_way.read(1000)
        upload(release, shipped)
        for _ in range(200):
            call(STAFF, "PUT", f"{release}/files/small", shipped["small"], 204)
        wait_for_copies(2)
        try:
            assert beginning + under_way.read() == shipped["large"]
        except http.client.IncompleteRead as cut:
            assert shipped["large"].startswith(beginning + cut.partial)

    with running_server():
        assert call(SUPPORT, "GET", f"/kits/{kit['id']}") == kit
        assert [call(SUPPORT, "GET", url) for url in (large_url, small_url)] == [*shipped.values()]


def repair_a_folder():
    release, folder, rng = "/products/editor/releases/1.0", Path("installed"), random.Random(1)
    shipped = {f"lib/{n % 30}/módulo {n}.so": rng.randbytes(n % 500) for n in range(3000)}
    shipped |= {"bin/editor": rng.randbytes(50 << 20), "config/user.ini": b"defaults"}
    with running_server():
        publish(release, shipped, ["config/"])

    own = {"config/user.ini": b"dark mode", "notes.txt": b"the customer's own"}
    altered = ["bin/editor"] + [f"lib/3/módulo {n}.so" for n in range(3, 600, 30)]
    missing = [path for path in shipped if path.startswith("lib/7/")]
    for path, content in (shipped | own | dict.fromkeys(altered, b"junk")).items():
        write_file(folder / path, content)
    shutil.rmtree(folder / "lib/7")
    installed = read_folder(folder)

    with running_server():
        small = sketch(installed, 32)
        assert call(SUPPORT, "POST", "/sketches", {"files": listing(installed)})["sketch"] == small
        cells = call(SUPPORT, "POST", f"{release}/kits", {"sketch": small}, 422)["cells"]
        kit = call(SUPPORT, "POST", f"{release}/kits", {"sketch": sketch(installed, cells)}, 201)
        for file in kit["files"]:
            write_file(folder / file["path"], call(SUPPORT, "GET", file["url"]))

    faults = {file["path"]: file["fault"] for file in kit["files"]}
    assert faults == dict.fromkeys(altered, "altered") | dict.fromkeys(missing, "missing")
    assert kit["extra_path_ids"] == [sha256(b"notes.txt")[:8].hex()]
    assert read_folder(folder) == shipped | own


def try_the_largest():
    """The most files, each with the longest path, in a release with the longest names."""
    product = f"/products/{'p' * 100}"
    release = f"{product}/releases/{'v' * 100}"
    paths = [f"{n:05}/".ljust(1024, "x") for n in range(50_000)]
    shipped = dict.fromkeys(paths, b"new")
    with running_server():
        example = call(SUPPORT, "POST", "/sketches", {"files": listing(shipped), "cells": 200_000})
        assert example["sketch"] == sketch(shipped, 200_000)
        call(SUPPORT, "POST", "/sketches", {"files": listing(shipped | {"one more": b""})}, 400)

        one_alike = listing(dict.fromkeys([*paths[:-1], paths[0].upper()], b""))
        body = {"files": one_alike, "settings": [paths[0]]}
        assert "files[49999]" in call(STAFF, "PUT", release, body, 400)["message"]

        publish(release, shipped, [])
        all_altered = {"sketch": sketch(dict.fromkeys(paths, b"old"), 200_000)}
        for key, url in ("release", f"{release}/kits"), ("product", f"{product}/kits"):
            kit = call(SUPPORT, "POST", url, all_altered, 201, key=key)
            assert [file["path"] for file in kit["files"]] == paths
            assert call(SUPPORT, "POST", url, all_altered, 201, key=key) == kit
            assert call(SUPPORT, "GET", f"/kits/{kit['id']}") == kit
            assert call(SUPPORT, "GET", kit["files"][-1]["url"]) == b"new"
        call(SUPPORT, "DELETE", f"/kits/{kit['id']}", status=204)
        call(STAFF, "DELETE", release, status=204)


def list_release(release, files):
    call(STAFF, "PUT", release, {"files": listing(files), "settings": []}, 201)


def find_among_many(path_bytes=0):
    """200 releases of 5,000 files, which are too far apart for the usual sketch."""
    product, paths = "/products/many", [f"f{n}".ljust(path_bytes, "x") for n in range(5000)]

    def files_of(version):
        return dict.fromkeys(paths, b"0") | dict.fromkeys(paths[:100], b"%d" % version)

    def submit(files, cells, status, **others):
        body, start = {"sketch": sketch(files, cells), **others}, time.monotonic()
        reply = call(SUPPORT, "POST", f"{product}/kits", body, status)
        print(f"{status} for {len(files)} files in {cells} cells: {time.monotonic() - start:.1f} s")
        return reply

    with running_server():
        for version in range(1, 201):
            list_release(f"{product}/releases/{version}", files_of(version))
        upload(f"{product}/releases/137", files_of(137))

        kit = submit(files_of(137) | {paths[4000]: b"junk"}, 32, 201)
        assert (kit["version"], [file["path"] for file in kit["files"]]) == ("137", [paths[4000]])
        assert kit["likely"] == [{"version": "137", "wrong": 1, "extra": 0}]

        # 99 is the last release to be tried.
        kit = submit(files_of(99) | {"notes": b""}, 32, 201, to="137")
        assert [file["path"] for file in kit["files"]] == sorted(paths[:100])
        assert kit["likely"] == [{"version": "99", "wrong": 0, "extra": 1}]

        own = {f"own/{n}": b"" for n in range(170_000)}
        assert submit(own, 200_000, 422)["error"] == "too_many_differences"
        doubt = submit(dict(list(own.items())[:140_000]), 200_000, 409)
        assert [score["version"] for score in doubt["likely"]] == sorted(map(str, range(1, 201)))


def add_marks(release, marks, status=204):
    start = time.monotonic()
    reply = call(STAFF, "POST", f"{release}/settings", {"settings": marks}, status)
    print(f"{status} for {len(marks)} marks: {time.monotonic() - start:.1f} s")
    return reply


def listed_files(release):
    files, cursor = [], ""
    while cursor is not None:
        page = call(SUPPORT, "GET", f"{release}/files?limit=1000&from={cursor}")
        files, cursor = files + page["files"], page.get("next")
    return files


def mark_the_most_files():
    release, data = "/products/marked/releases/1", [f"data/{n}" for n in range(49_999)]
    with running_server():
        list_release(release, dict.fromkeys(["app", *data], b"x"))
        start = time.monotonic()
        add_marks(release, ["data/"])
        assert time.monotonic() - start < 5
        assert call(SUPPORT, "GET", release)["awaited_count"] == 50_000

        upload(release, {"data/0": b"x"})
        files = listed_files(release)
        assert [file["path"] for file in files if file["is_settings"]] == sorted(data)
        assert [file["path"] for file in files if file["is_uploaded"]] == ["data/0"]


if __name__ == "__main__":
    upload_again_and_again()
    repair_a_folder()
    mark_the_most_files()
    try_the_largest()
    find_among_many()
