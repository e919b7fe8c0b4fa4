#!/usr/bin/env python3
"""Runs the built program on a large batch, when the system lets it have only a few files open."""
import os
import resource
import shutil
import struct
import subprocess
import zlib
from pathlib import Path

EXAMPLE = Path(__file__).resolve().parent.parent / "example"


def batch(cores, limit=None, inherited=(), photo=EXAMPLE / "jar.png"):
    """Returns the exit code, the report and every file that's left in OUT, and then standard error."""
    shutil.rmtree("out", ignore_errors=True)
    ran = subprocess.run(
        [os.environ["PROGRAM"], photo, EXAMPLE / "jar.txt", "labels", "out"],
        env={**os.environ, "STET_CORES": str(cores)},
        preexec_fn=limit and (lambda: resource.setrlimit(resource.RLIMIT_NOFILE, (limit, limit))),
        pass_fds=inherited,
        capture_output=True,
        text=True,
    )
    return (ran.returncode, ran.stdout, {path.name: path.read_bytes() for path in Path("out").iterdir()}), ran.stderr


Path("labels").mkdir()
for number in range(100):
    shutil.copy(EXAMPLE / "labels/en.png", f"labels/{number}.png")

expected, _ = batch(4)
assert expected[0] == 0 and len(expected[2]) == 100

found, errors = batch(4, limit=64)
assert found == expected and not errors, f"{len(found[2])} pictures were made: {errors[-100:]}"

# Whatever starts the program may have used up most of its limit. Eight spare files are enough for one label.
held = [os.open(os.devnull, os.O_RDONLY) for _ in range(150)]
for cores in 1, 4, 11, 64:
    for limit, spare in (11, 8), (24, 21), (64, 61), (64, 8), (128, 125), (150, 30):
        found, errors = batch(cores, limit, inherited=held[: limit - 3 - spare])
        assert found == expected, f"{len(found[2])} pictures on {cores} cores with {spare} of {limit} files to spare"
        assert "labelwrap" not in errors

# A large photo is read on many cores, which need files too. This one is padded with a comment.
small, comment = (EXAMPLE / "jar.png").read_bytes(), b"tEXtComment\0" + b" " * (40 << 20)
padding = struct.pack(">I", len(comment) - 4) + comment + struct.pack(">I", zlib.crc32(comment))
Path("large.png").write_bytes(small[:33] + padding + small[33:])
for cores, limit in (4, 11), (4, 32), (4, 64), (64, 24):
    assert batch(cores, limit, photo="large.png") == (expected, ""), f"on {cores} cores with {limit} files"
