#!/usr/bin/env python3
"""Runs the largest draft that the cap allows, one that's just over it, one with no room, and many quantities."""
import os
import resource

from lab import READING_HEADER, expect_equal, fields_of, make_export, make_multimeter, run

CAP = 16 << 20

# Two small drafts show how much each reading adds.
make_export("exports/a")
make_export("exports/b", readings=READING_HEADER + "R,1500.031\n" * 2)
expect_equal(run("exports", "drafts")[0], 0)
line_size = os.path.getsize("drafts/b.txt") - os.path.getsize("drafts/a.txt")
most_readings = 1 + (CAP - os.path.getsize("drafts/a.txt")) // line_size

make_export("exports/a", readings=READING_HEADER + "R,1500.031\n" * most_readings)
make_export("exports/b", readings=READING_HEADER + "R,1500.031\n" * (most_readings + 1))
expect_equal(run("exports", "drafts"), (2, "a: pass\n", "guardband: b: the draft would be over 16 MiB\n"))
assert CAP - line_size < os.path.getsize("drafts/a.txt") <= CAP
assert "Not assessed" in fields_of("drafts/b.txt")

# An instrument that passed now fails, and there's no room for the draft that says so.
make_export("no-room/a", readings=READING_HEADER + "R,1600\n" * (most_readings * 5 // 8))
expect_equal(
    run("no-room", "drafts", preexec_fn=lambda: resource.setrlimit(resource.RLIMIT_FSIZE, (CAP // 2, CAP // 2))),
    (2, "", "guardband: a: its draft couldn't be saved: File too large\n"),
)
expect_equal(os.listdir("drafts"), ["b.txt"])

make_multimeter("many/a", {f"Q{number},V,-1,1,1e-6,0.25,0.7": ["0.1"] for number in range(2000)})
expect_equal(run("many", "drafts"), (0, "a: pass\n", ""))
