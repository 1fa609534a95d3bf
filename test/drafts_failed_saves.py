#!/usr/bin/env python3
"""Whichever steps of a save fail, the old draft is gone, or the error says that it's still there."""
import contextlib
import errno
import itertools
import os
from pathlib import Path
from unittest import mock

from lab import expect_equal, import_benchcert, make_export, run

benchcert = import_benchcert()

STEPS = ["builtins.open", "os.fsync", "os.replace", "os.open", "os.remove"]


def save_with_failing(steps, folder):
    """Returns the error's message, or None if the draft was saved."""
    with contextlib.ExitStack() as faults:
        for step in steps:
            faults.enter_context(mock.patch(step, side_effect=OSError(errno.EIO, "Input/output error")))
        try:
            benchcert.write_draft(folder, "a", "new")
        except benchcert.BenchError as error:
            return str(error)


for number, fails in enumerate(itertools.product([False, True], repeat=len(STEPS))):
    steps, folder = list(itertools.compress(STEPS, fails)), str(number)
    os.mkdir(folder)
    for name in ["a.txt", "other.txt"]:
        Path(folder, name).write_text("old")

    message = save_with_failing(steps, folder)
    files = {path.name: path.read_text() for path in Path(folder).iterdir()}
    expect_equal(files.pop("other.txt"), "old")
    if set(steps) <= {"os.open", "os.remove"}:
        # At worst the folder couldn't be synced, which is no reason to lose the new draft.
        expected = ("Input/output error" if "os.open" in steps else None, {"a.txt": "new"})
        expect_equal((steps, message, files), (steps, *expected))
    elif "os.remove" in steps:
        expect_equal((steps, message), (steps, "Input/output error, and the old one is still there"))
        expect_equal(files["a.txt"], "old")
    else:
        expect_equal((steps, message, files), (steps, "Input/output error", {}))

for name in ["a", "b"]:
    make_export(f"exports/{name}")

# A draft that can't be saved is reported, with no verdict and no temporary file.
os.makedirs("blocked/a.txt")
expect_equal(
    run("exports", "blocked"),
    (2, "b: pass\n", "guardband: a: its draft couldn't be saved: Is a directory\n"),
)
expect_equal(sorted(os.listdir("blocked")), ["a.txt", "b.txt"])

# So is each one if there's no folder to lock, and none can be made.
Path("file").touch()
errors = "".join(f"guardband: {name}: its draft couldn't be saved: Not a directory\n" for name in ["a", "b"])
expect_equal(run("exports", "file"), (2, "", errors))
