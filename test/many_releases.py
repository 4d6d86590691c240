#!/usr/bin/env python3
"""Has the built server find a machine's version among many large releases.

slow/largest_product.py does the same with the longest paths.
"""
import sys
import time

sys.dont_write_bytecode = True
from agent import sketch
from harness import SUPPORT, call, list_release, running_server, upload


def find_among_many(path_bytes=0):
    """200 releases of 5,000 files, which are too far apart for the usual sketch."""
    product, paths = "/products/many", [f"f{n}".ljust(path_bytes, "x") for n in range(5000)]

    def files_of(version):
        return dict.fromkeys(paths, b"0") | dict.fromkeys(paths[:100], b"%d" % version)

    def submit(files, cells, status, **others):
        body, start = {"sketch": sketch(files, cells), **others}, time.monotonic()
        reply = call(SUPPORT, "POST", f"{product}/kits", body, status)
        print(f"{status} for {len(files)} files in {cells} cells: {time.monotonic() - start:.1f} s")
        return reply

    with running_server():
        for version in range(1, 201):
            list_release(f"{product}/releases/{version}", files_of(version))
        upload(f"{product}/releases/137", files_of(137))

        kit = submit(files_of(137) | {paths[4000]: b"junk"}, 32, 201)
        assert (kit["version"], [file["path"] for file in kit["files"]]) == ("137", [paths[4000]])
        assert kit["likely"] == [{"version": "137", "wrong": 1, "extra": 0}]

        # 99 is the last release to be tried.
        kit = submit(files_of(99) | {"notes": b""}, 32, 201, to="137")
        assert [file["path"] for file in kit["files"]] == sorted(paths[:100])
        assert kit["likely"] == [{"version": "99", "wrong": 0, "extra": 1}]

        own = {f"own/{n}": b"" for n in range(170_000)}
        assert submit(own, 200_000, 422)["error"] == "too_many_differences"
        doubt = submit(dict(list(own.items())[:140_000]), 200_000, 409)
        assert [score["version"] for score in doubt["likely"]] == sorted(map(str, range(1, 201)))


if __name__ == "__main__":
    find_among_many()
