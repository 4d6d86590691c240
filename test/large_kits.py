#!/usr/bin/env python3
"""Asks the built server for kits of thousands of files, again and again."""
import shutil
import sys

sys.dont_write_bytecode = True
from agent import sketch
from harness import STAFF, SUPPORT, call, publish, running_server

PACKAGES = [f"resources/app/node_modules/package{n}/lib/index.js" for n in range(5000)]


def publish_two_releases(product):
    """Returns the request that upgrades the first to the second."""
    for version in "12":
        publish(f"{product}/releases/{version}", dict.fromkeys(PACKAGES, version.encode()), [])
    return {"sketch": sketch(dict.fromkeys(PACKAGES, b"1"), 32), "to": "2"}


def repeat_an_upgrade():
    product = "/products/big"
    with running_server():
        upgrade = publish_two_releases(product)
        first = call(SUPPORT, "POST", f"{product}/kits", upgrade, 201, key="up")
        assert len(first["files"]) == 5000
        assert call(SUPPORT, "POST", f"{product}/kits", upgrade, 201, key="up") == first

    with running_server():
        assert call(SUPPORT, "POST", f"{product}/kits", upgrade, 201, key="up") == first
        other = upgrade | {"sketch": sketch(dict.fromkeys(PACKAGES, b"1"), 36)}
        refusal = call(SUPPORT, "POST", f"{product}/kits", other, 409, key="up")
        assert refusal["error"] == "key_reused"

        call(STAFF, "POST", f"{product}/releases/2/settings", {"settings": PACKAGES[:1]}, 204)
        kit = call(SUPPORT, "POST", f"{product}/kits", upgrade, 201, key="up")
        assert kit["id"] != first["id"] and len(kit["files"]) == 4999
        assert kit["settings_left_out"] == [{"path": PACKAGES[0], "fault": "altered"}]


def repeat_an_installation():
    release, empty = "/products/data/releases/1", {"sketch": sketch({}, 40_000)}
    with running_server():
        publish(release, {f"data/file{n}": b"x" for n in range(10_000)}, [])
        first = call(SUPPORT, "POST", f"{release}/kits", empty, 201, key="new")
        assert [file["fault"] for file in first["files"]] == ["missing"] * 10_000
        assert call(SUPPORT, "POST", f"{release}/kits", empty, 201, key="new") == first


def fill_the_quota():
    product = "/products/big"
    with running_server():
        upgrade = publish_two_releases(product)
        first = call(SUPPORT, "POST", f"{product}/kits", upgrade, 201, key="up")
        others = [call(SUPPORT, "POST", f"{product}/kits", upgrade, 201)["id"] for _ in range(195)]
        refusal = call(SUPPORT, "POST", f"{product}/kits", upgrade, 409)
        assert "DELETE /kits/:id" in refusal["message"]
        assert call(SUPPORT, "POST", f"{product}/kits", upgrade, 201, key="up") == first

        call(SUPPORT, "DELETE", f"/kits/{others[0]}", status=204)
        call(SUPPORT, "POST", f"{product}/kits", upgrade, 201)
        call(SUPPORT, "POST", f"{product}/kits", upgrade, 409)


for case in repeat_an_upgrade, repeat_an_installation, fill_the_quota:
    case()
    shutil.rmtree("data")
