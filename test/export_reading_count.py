#!/usr/bin/env python3
"""An export that states a reading_count gets a verdict only if it has exactly that many readings."""
from pathlib import Path

from lab import INSTRUMENT, QUANTITIES, READING_HEADER, counted, expect_equal, expect_refusals, make_export, run

TWO_READINGS = READING_HEADER + "R,1500.01\nR,1500.02\n"

# The station also took a reading of 1600, which never reached the disk.
make_export("cut/a", instrument=counted(3), readings=TWO_READINGS)
make_export("cut/uncounted", readings=TWO_READINGS)
expect_refusals("cut", {"a": "instrument.csv: reading_count is 3, but readings.csv has 2"}, "uncounted: pass\n")

# The last two would be 2 if they wrapped around. The last is as long as a cell can be.
WRONG = ["0", "1", "003", "20", str(2**64 + 2), "1" + "0" * 131070 + "2"]
NOT_DIGITS = ["", " ", "2.0", "+2", "-2", "2e0", "0x2", "0_2", "0 2", "two", "\u0662", "\uff12", "\u00b2"]
REFUSED = [
    *[(counted(count), f"reading_count is {count}, but readings.csv has 2") for count in WRONG],
    *[(counted(count), "reading_count has to be written in the digits 0 to 9") for count in NOT_DIGITS],
    (
        "model,serial,date,reading_count,reading_count\nSR-1500,88,2027-01-06,2,2\n",
        "expected exactly one column named reading_count",
    ),
]

reasons = {}
for number, (instrument, reason) in enumerate(REFUSED):
    make_export(f"refused/{number:02}", instrument=instrument, readings=TWO_READINGS)
    reasons[f"{number:02}"] = f"instrument.csv: {reason}"
for name, count in [("plain", "2"), ("zeros", "0" * 131071 + "2")]:
    make_export(f"refused/{name}", instrument=counted(count), readings=TWO_READINGS)
expect_refusals("refused", reasons, "plain: pass\nzeros: pass\n")

# A correct count changes nothing. It's over all quantities, and leaves out blank rows.
CORRECT = {
    "a": (counted(3), {"readings": TWO_READINGS + "R,1600\n"}),
    "b": (
        "reading_count,model,serial,date\n 003 ,SR-1500,88,2027-01-06\n",
        {
            "quantities": QUANTITIES + "P,kPa,99.50,100.50,0.01,0.06,0.25\n",
            "readings": READING_HEADER + "R,1500.01\n\nP,100.00\n , \nR,1500.01\n",
        },
    ),
    "c": (counted(0), {"readings": READING_HEADER}),
}

for name, (instrument, files) in CORRECT.items():
    make_export(f"counted/{name}", instrument=instrument, **files)
    make_export(f"uncounted/{name}", instrument=INSTRUMENT, **files)
for exports in ["counted", "uncounted"]:
    expect_equal(run(exports, f"{exports}-drafts"), (1, "a: fail\nb: pass\nc: indeterminate\n", ""))
for name in CORRECT:
    expect_equal(Path(f"counted-drafts/{name}.txt").read_text(), Path(f"uncounted-drafts/{name}.txt").read_text())
