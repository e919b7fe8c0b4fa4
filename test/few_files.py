#!/usr/bin/env python3
"""Runs the built program on a large batch, when the system lets it have only a few files open."""
import os
import resource
import shutil
import subprocess
from pathlib import Path

EXAMPLE = Path(__file__).resolve().parent.parent / "example"


def batch(cores, limit=None):
    """Returns the exit code, the report and every file that's left in OUT, and then standard error."""
    shutil.rmtree("out", ignore_errors=True)
    ran = subprocess.run(
        [os.environ["PROGRAM"], EXAMPLE / "jar.png", EXAMPLE / "jar.txt", "labels", "out"],
        env={**os.environ, "STET_CORES": str(cores)},
        preexec_fn=limit and (lambda: resource.setrlimit(resource.RLIMIT_NOFILE, (limit, limit))),
        capture_output=True,
        text=True,
    )
    return (ran.returncode, ran.stdout, {path.name: path.read_bytes() for path in Path("out").iterdir()}), ran.stderr


Path("labels").mkdir()
for number in range(100):
    shutil.copy(EXAMPLE / "labels/en.png", f"labels/{number}.png")

expected, _ = batch(4)
assert expected[0] == 0 and len(expected[2]) == 100

found, errors = batch(4, limit=64)
assert found == expected and not errors, f"{len(found[2])} pictures were made: {errors[-100:]}"
