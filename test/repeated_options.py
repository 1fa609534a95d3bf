#!/usr/bin/env python3
"""An option that's given twice refuses the run, and no draft is written or changed."""
import os
import subprocess
from pathlib import Path

from lab import command_for, expect_equal, make_meter, run

for number, hundredths in enumerate([48, 52, 55, 58, 62, 65, 68, 72, 75, 78, 82, 85, 88, 92, 95, 98, 102, 105, 108, 112]):
    make_meter(f"past/p{number:02}", [f"{hundredths}e-2"])
make_meter("exports/a", ["0.99"])
os.mkdir("empty")
expect_equal(run("exports", "drafts", history="past"), (1, "a: indeterminate\n", ""))


def drafts():
    return {path: (path.read_bytes(), path.stat().st_mtime_ns) for path in Path().rglob("*.txt")}


before = drafts()
command = command_for("exports", "drafts", history="past")
for option, arguments in [
    ("--history", [*command, "--history", "empty"]),
    ("--history", [*command, "--history=past"]),
    ("--target", [*command, "--target=0.5"]),
    ("--target", [*command, "--target", "0.02"]),
    ("--drafts", [*command, "--drafts", "other"]),
    ("--drafts", [command[0], "--drafts", "drafts", *command[1:]]),
]:
    done = subprocess.run(arguments, capture_output=True, encoding="utf-8", timeout=300)
    expect_equal((done.returncode, done.stdout), (2, ""))
    assert f"{option} was given twice" in done.stderr, done.stderr
    expect_equal(drafts(), before)
