#!/usr/bin/env python3
"""Each folder among the exports is one export, unless it's hidden, and only its three files are read."""
from pathlib import Path

from lab import READING_HEADER, expect_equal, make_meter, run

ROW = "V,mV,-1,1,0.01,0.125,0.5"

for name in ["a", "B", "9", "10"]:
    make_meter(f"exports/{name}", ["0"], row=ROW)

# None of these counts, though the first three have a reading that would fail.
make_meter("exports/.partial", ["5"], serial="P", row=ROW)
make_meter("exports/a/retest", ["5"], serial="a", row=ROW)
Path("exports/B/readings-2.csv").write_text(READING_HEADER + "V,5\n")
Path("exports/notes.txt").write_text("not an export\n")

# Names go by character code.
expect_equal(run("exports", "drafts"), (0, "10: pass\n9: pass\nB: pass\na: pass\n", ""))
