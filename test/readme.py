#!/usr/bin/env python3
"""Runs README.md's example as it's printed, against the built server."""
import json
import os
import shutil
import subprocess
import sys
from pathlib import Path

sys.dont_write_bytecode = True
from agent import listing, read_folder, write_file
from harness import STAFF, SUPPORT, running_server

README = (Path(__file__).resolve().parents[1] / "README.md").read_text()
EXAMPLE = README.split("```bash\n")[1].split("```")[0]


def bash(script, folder="."):
    command = ["bash", "-e", "-o", "pipefail", "-c", script]
    return subprocess.run(command, cwd=folder, stdout=subprocess.PIPE, check=True).stdout


def write_folder(folder, paths):
    files = {path: path.encode() for path in paths}
    for path, content in files.items():
        write_file(folder / path, content)
    return files


def check_listing(folder, files):
    (definition,) = (line for line in EXAMPLE.splitlines() if line.startswith("listing()"))
    listed = json.loads(bash(f"{definition}; listing {folder}"))
    assert sorted(listed, key=str) == sorted(listing(files), key=str), (listed, [*files])


def list_hidden_and_odd_files():
    folder = Path("odd")
    check_listing(folder, write_folder(folder, [".launcher", "-n", "a b", "bin/.x"]))


def list_every_character():
    """Each ASCII character that a name can have begins and ends one, on top and further down."""
    folder, marks = Path("all"), [chr(code) for code in range(1, 128) if chr(code) != "/"] + ["é"]
    names = [f"{mark}{ord(mark)}é{mark}" for mark in marks]
    files = write_folder(folder, ["-", *names, *(f"{name}.d/{name}" for name in names)])
    (folder / "link").symlink_to("-")
    check_listing(folder, files)


def repair_with_other_files():
    """Staff copy the example for folders of their own."""
    folder = Path("copied")
    write_folder(folder / "shipped", [".launcher", "-n", "a b", "bin/.x", " [1]{a,b}*#é "])
    run_example(folder)


def run_example(folder):
    folder.mkdir(exist_ok=True)
    script = EXAMPLE.replace("8080", os.environ["PORT"])
    script = script.replace("change-me-release-token", STAFF)
    with running_server():
        bash(script.replace("change-me-support-token", SUPPORT), folder)
    shutil.rmtree("data")
    repaired = read_folder(folder / "shipped") | {"config/theme": b"dark\n"}
    assert read_folder(folder / "installed") == repaired


if missing := [tool for tool in ("curl", "jq", "sha256sum") if not shutil.which(tool)]:
    Path(os.environ["SKIP_FILE"]).write_text(f"the example needs {missing}")
    sys.exit()

run_example(Path("as_shown"))
list_hidden_and_odd_files()
list_every_character()
repair_with_other_files()
