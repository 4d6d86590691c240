#!/usr/bin/env python3
"""Sends the built server the largest requests about one release."""
import sys
import time

sys.dont_write_bytecode = True
from agent import listing, sketch
from harness import (
    LONGEST_PRODUCT, LONGEST_RELEASE, STAFF, SUPPORT, add_marks, call, list_release, listed_files,
    longest_paths, publish, running_server, upload
)


def mark_the_most_files():
    release, data = "/products/marked/releases/1", [f"data/{n}" for n in range(49_999)]
    with running_server():
        list_release(release, dict.fromkeys(["app", *data], b"x"))
        start = time.monotonic()
        add_marks(release, ["data/"])
        assert time.monotonic() - start < 5
        assert call(SUPPORT, "GET", release)["awaited_count"] == 50_000

        upload(release, {"data/0": b"x"})
        files = listed_files(release)
        assert [file["path"] for file in files if file["is_settings"]] == sorted(data)
        assert [file["path"] for file in files if file["is_uploaded"]] == ["data/0"]


def try_the_largest():
    """The most files, each with the longest path, in a release with the longest names."""
    product, release, paths = LONGEST_PRODUCT, LONGEST_RELEASE, longest_paths()
    shipped = dict.fromkeys(paths, b"new")
    with running_server():
        example = call(SUPPORT, "POST", "/sketches", {"files": listing(shipped), "cells": 200_000})
        assert example["sketch"] == sketch(shipped, 200_000)
        call(SUPPORT, "POST", "/sketches", {"files": listing(shipped | {"one more": b""})}, 400)

        one_alike = listing(dict.fromkeys([*paths[:-1], paths[0].upper()], b""))
        body = {"files": one_alike, "settings": [paths[0]]}
        assert "files[49999]" in call(STAFF, "PUT", release, body, 400)["message"]

        publish(release, shipped, [])
        all_altered = {"sketch": sketch(dict.fromkeys(paths, b"old"), 200_000)}
        for key, url in ("release", f"{release}/kits"), ("product", f"{product}/kits"):
            kit = call(SUPPORT, "POST", url, all_altered, 201, key=key)
            assert [file["path"] for file in kit["files"]] == paths
            assert call(SUPPORT, "POST", url, all_altered, 201, key=key) == kit
            assert call(SUPPORT, "GET", f"/kits/{kit['id']}") == kit
            assert call(SUPPORT, "GET", kit["files"][-1]["url"]) == b"new"
        call(SUPPORT, "DELETE", f"/kits/{kit['id']}", status=204)
        call(STAFF, "DELETE", release, status=204)

    with running_server():
        call(SUPPORT, "GET", release, status=404)


mark_the_most_files()
try_the_largest()
