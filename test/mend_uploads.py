#!/usr/bin/env python3
"""Damages the built server's stored copies, and mends them by uploading the files again."""
import http.client
import random
import sys

sys.dont_write_bytecode = True
from agent import sketch
from harness import (
    STAFF, SUPPORT, call, connect, publish, running_server, stored_copies, upload, wait_for_copies
)


def upload_again_and_again():
    """Mends two files on a real disk, while a large download is under way and across a restart."""
    release, rng = "/products/mended/releases/1", random.Random(2)
    shipped = {"large": rng.randbytes(50 << 20), "small": rng.randbytes(1 << 20)}
    with running_server():
        publish(release, shipped, [])
        kit = call(SUPPORT, "POST", f"{release}/kits", {"sketch": sketch({}, 32)}, 201)
        large_url, small_url = (file["url"] for file in kit["files"])
        small_copy, large_copy = sorted(stored_copies(), key=lambda copy: copy.stat().st_size)
        small_copy.write_bytes(bytes([shipped["small"][0] ^ 1]) + small_copy.read_bytes()[1:])
        large_copy.unlink()
        for url in large_url, small_url:
            call(SUPPORT, "GET", url, status=503)
        upload(release, shipped)

        reader = connect()
        reader.request("GET", large_url, headers={"authorization": f"Bearer {SUPPORT}"})
        under_way = reader.getresponse()
        beginning = under_way.read(1000)
        upload(release, shipped)
        for _ in range(200):
            call(STAFF, "PUT", f"{release}/files/small", shipped["small"], 204)
        wait_for_copies(2)
        try:
            assert beginning + under_way.read() == shipped["large"]
        except http.client.IncompleteRead as cut:
            assert shipped["large"].startswith(beginning + cut.partial)

    with running_server():
        assert call(SUPPORT, "GET", f"/kits/{kit['id']}") == kit
        assert [call(SUPPORT, "GET", url) for url in (large_url, small_url)] == [*shipped.values()]


upload_again_and_again()
