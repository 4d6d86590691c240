"""An example agent: the part that runs on a customer's machine.

It reads the product's folder, makes its sketch, and writes a kit's files back:

    text = sketch(read_folder(folder), 32)          # Send this, and get a kit.
    write_file(folder / file["path"], downloaded)   # Do this for each of the kit's files.

Here `files` is always a dict from a relative path to the file's bytes. This follows README.md's
description of a sketch, and shares no code with the server. repair.py runs it from end to end.
"""
import base64
import hashlib
import struct
import zlib


def read_folder(folder):
    files = (file for file in folder.rglob("*") if file.is_file())
    return {file.relative_to(folder).as_posix(): file.read_bytes() for file in files}


def sketch(files, size):
    """Returns the text of a sketch with `size` cells."""
    cells = [[0, 0, 0, 0] for _ in range(size)]
    for path, content in files.items():
        ids = sha256(path.encode())[:8] + sha256(content)[:8]
        checksum, *draws = struct.unpack(">5I", sha256(ids)[:20])
        for group, draw in enumerate(draws):
            cell = cells[draw % (size // 4) * 4 + group]
            for field, amount in enumerate((1, *struct.unpack(">QQ", ids), checksum)):
                cell[field] += amount
    data = b"".join(
        struct.pack(">HQQI", count % 2**16, paths % 2**64, contents % 2**64, checksums % 2**32)
        for count, paths, contents, checksums in cells
    )
    sealed = data + struct.pack(">I", zlib.crc32(data))
    return "rk1." + base64.urlsafe_b64encode(sealed).decode().rstrip("=")


def write_file(file, content):
    file.parent.mkdir(parents=True, exist_ok=True)
    file.write_bytes(content)


def listing(files):
    """Returns the files as a release or `POST /sketches` lists them."""
    return [{"path": path, "sha256": sha256(content).hex()} for path, content in files.items()]


def sha256(data):
    return hashlib.sha256(data).digest()
