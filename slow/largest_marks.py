#!/usr/bin/env python3
"""Adds marks to releases with the most files and the longest paths, and prints how long that takes.

This takes too long for the gate. Run it from an empty folder, with the built server's path in
PROGRAM and a free port in PORT.
"""
import sys
from pathlib import Path

sys.dont_write_bytecode = True
sys.path.insert(0, str(Path(__file__).resolve().parents[1] / "test"))
from agent import sketch
from harness import (
    LONGEST_RELEASE, SUPPORT, add_marks, call, list_release, listed_files, longest_paths, publish,
    running_server
)


def mark_under_the_most_kits():
    """The kits fill a caller's quota. They outlast the first mark, and not the rest."""
    release, paths = LONGEST_RELEASE, longest_paths()
    with running_server():
        publish(release, dict.fromkeys(paths, b""), [])
        body = {"sketch": sketch({paths[0]: b""}, 200_000)}
        kits = (call(SUPPORT, "POST", f"{release}/kits", body, 201) for _ in range(19))
        urls = [kit["files"][0]["url"] for kit in kits]
        for marks, status in (paths[:1], 200), (paths, 404):
            add_marks(release, marks)
            for url in urls:
                call(SUPPORT, "GET", url, status=status)

    with running_server():
        files = listed_files(release)
        assert [file["path"] for file in files] == paths
        assert all(file["is_settings"] and file["is_uploaded"] for file in files)


def mark_odd_paths(version, ending):
    release = f"/products/odd/releases/{version}"
    paths = [f"top/{n:05}/{ending}" for n in range(50_000)]
    with running_server():
        list_release(release, dict.fromkeys(paths, b""))
        for marks in paths[:1], ["top/"], paths:
            add_marks(release, marks)


mark_under_the_most_kits()
mark_odd_paths("accented", "É" * 40 + "X" * 934)
mark_odd_paths("deep", "a/" * 506 + "aa")
