#!/usr/bin/env python3
"""Sends sketches to the largest product that's compared, and makes the largest upgrade.

This takes too long for the gate. Run it from an empty folder, with the built server's path in
PROGRAM and a free port in PORT.
"""
import sys
from pathlib import Path

sys.dont_write_bytecode = True
sys.path.insert(0, str(Path(__file__).resolve().parents[1] / "test"))
from agent import sketch
from harness import SUPPORT, call, list_release, longest_paths, publish, running_server
from many_releases import find_among_many


def submit(product, files, cells, status, key=None, **others):
    body = {"sketch": sketch(files, cells), **others}
    return call(SUPPORT, "POST", f"/products/{product}/kits", body, status, key=key)


def upgrade_every_file():
    """The two releases have the most files, with the longest paths, and share none of them."""
    old, new = (dict.fromkeys(longest_paths(f"{age}/"), b"") for age in "ab")
    with running_server():
        list_release("/products/moved/releases/1", old)
        publish("/products/moved/releases/2", new, [])
        kit = submit("moved", old, 32, 201, key="up", to="2")
        assert [file["path"] for file in kit["files"]] == [*new] and kit["extra_paths"] == [*old]

    with running_server():
        assert call(SUPPORT, "GET", f"/kits/{kit['id']}") == kit
        assert submit("moved", old, 32, 201, key="up", to="2") == kit
        call(SUPPORT, "DELETE", f"/kits/{kit['id']}", status=204)


def compare_the_most_files():
    files = {f"f{n}": b"" for n in range(50_000)}
    with running_server():
        for version in range(200):
            list_release(f"/products/large/releases/{version}", files)
        assert len(submit("large", files, 200_000, 409)["likely"]) == 200

        list_release("/products/large/releases/more", {"a": b""})
        assert submit("large", files, 32, 409)["error"] == "product_too_large"


upgrade_every_file()
find_among_many(path_bytes=1024)
compare_the_most_files()
