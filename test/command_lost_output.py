#!/usr/bin/env python3
"""Output that can't be written is reported, and doesn't keep any draft from being replaced."""
import os

from lab import READING_HEADER, expect_equal, fields_of, make_export, run

NAMES = ["a", "b", "c"]


def closed_pipe():
    """Returns what `| head` leaves once it has read enough."""
    reading_end, writing_end = os.pipe()
    os.close(reading_end)
    return open(writing_end, "w")


for open_output in [closed_pipe, lambda: open("/dev/full", "w")]:
    for name in NAMES:
        make_export(f"exports/{name}")
    expect_equal(run("exports", "drafts")[0], 0)

    for name in NAMES:
        make_export(f"exports/{name}", readings=READING_HEADER + "R,1600\n")
    with open_output() as output:
        code, _, errors = run("exports", "drafts", stdout=output)

    verdicts = [fields_of(f"drafts/{name}.txt")["Instrument verdict"] for name in NAMES]
    expect_equal(verdicts, ["fail"] * len(NAMES))
    expect_equal((code, errors), (2, "guardband: some verdicts couldn't be printed\n"))
