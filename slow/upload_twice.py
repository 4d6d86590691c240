#!/usr/bin/env python3
"""Damages every stored file of a release of the largest count, and sends them all a second time.

This takes too long for the gate. Run it from an empty folder, with the built server's path in
PROGRAM and a free port in PORT.
"""
import sys
from pathlib import Path

sys.dont_write_bytecode = True
sys.path.insert(0, str(Path(__file__).resolve().parents[1] / "test"))
from agent import sketch
from harness import (
    SUPPORT, call, connect, longest_paths, publish, running_server, stored_copies, upload,
    wait_for_copies
)

release = "/products/editor/releases/1.0"
shipped = {path: b"file %d" % n for n, path in enumerate(longest_paths())}
with running_server():
    publish(release, shipped, [])
    kit = call(SUPPORT, "POST", f"{release}/kits", {"sketch": sketch({}, 200_000)}, 201)
    for copy in stored_copies():
        copy.write_bytes(b"junk")
    upload(release, shipped)
    wait_for_copies(len(shipped))

with running_server():
    assert call(SUPPORT, "GET", f"/kits/{kit['id']}") == kit
    connection = connect()
    downloads = [call(SUPPORT, "GET", file["url"], connection=connection) for file in kit["files"]]
    assert downloads == list(shipped.values())
