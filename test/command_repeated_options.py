#!/usr/bin/env python3
"""An option that's given twice refuses the run, and no draft is written or changed."""
import os

from lab import command_for, expect_equal, make_meter, run, run_command, snapshot

for number, hundredths in enumerate([48, 52, 55, 58, 62, 65, 68, 72, 75, 78, 82, 85, 88, 92, 95, 98, 102, 105, 108, 112]):
    make_meter(f"past/p{number:02}", [f"{hundredths}e-2"])
make_meter("exports/a", ["0.99"])
os.mkdir("empty")
expect_equal(run("exports", "drafts", history="past"), (1, "a: indeterminate\n", ""))

before = snapshot(".", "*.txt")
command = command_for("exports", "drafts", history="past")
for option, arguments in [
    ("--history", [*command, "--history", "empty"]),
    ("--history", [*command, "--history=past"]),
    ("--target", [*command, "--target=0.5"]),
    ("--target", [*command, "--target", "0.02"]),
    ("--drafts", [*command, "--drafts", "other"]),
    ("--drafts", [command[0], "--drafts", "drafts", *command[1:]]),
]:
    code, output, errors = run_command(arguments)
    expect_equal((code, output), (2, ""))
    assert f"{option} was given twice" in errors, errors
    expect_equal(snapshot(".", "*.txt"), before)
