#!/usr/bin/env python3
"""Repairs a real folder through the built server, with the example agent in agent.py."""
import random
import shutil
import sys
from pathlib import Path

sys.dont_write_bytecode = True
from agent import listing, read_folder, sha256, sketch, write_file
from harness import SUPPORT, call, publish, running_server


def repair_a_folder():
    release, folder, rng = "/products/editor/releases/1.0", Path("installed"), random.Random(1)
    shipped = {f"lib/{n % 30}/módulo {n}.so": rng.randbytes(n % 500) for n in range(3000)}
    shipped |= {"bin/editor": rng.randbytes(50 << 20), "config/user.ini": b"defaults"}
    with running_server():
        publish(release, shipped, ["config/"])

    own = {"config/user.ini": b"dark mode", "notes.txt": b"the customer's own"}
    altered = ["bin/editor"] + [f"lib/3/módulo {n}.so" for n in range(3, 600, 30)]
    missing = [path for path in shipped if path.startswith("lib/7/")]
    for path, content in (shipped | own | dict.fromkeys(altered, b"junk")).items():
        write_file(folder / path, content)
    shutil.rmtree(folder / "lib/7")
    installed = read_folder(folder)

    with running_server():
        small = sketch(installed, 32)
        assert call(SUPPORT, "POST", "/sketches", {"files": listing(installed)})["sketch"] == small
        cells = call(SUPPORT, "POST", f"{release}/kits", {"sketch": small}, 422)["cells"]
        kit = call(SUPPORT, "POST", f"{release}/kits", {"sketch": sketch(installed, cells)}, 201)
        for file in kit["files"]:
            write_file(folder / file["path"], call(SUPPORT, "GET", file["url"]))

    faults = {file["path"]: file["fault"] for file in kit["files"]}
    assert faults == dict.fromkeys(altered, "altered") | dict.fromkeys(missing, "missing")
    assert kit["extra_path_ids"] == [sha256(b"notes.txt")[:8].hex()]
    assert read_folder(folder) == shipped | own


repair_a_folder()
