#!/usr/bin/env python3
"""No draft has a verdict without a model, a serial and a date."""
import itertools
from pathlib import Path

from lab import expect_equal, expect_refusals, make_export

HEADER = "model,serial,date\n"

make_export("no-serial/a", instrument=HEADER + "SR-1500,,2027-01-06\n")
expect_refusals("no-serial", {"a": "instrument.csv: serial is blank"})

COLUMNS = ["model", "serial", "date"]
BLANKS = ["", "  ", '" "', "\t\u00a0\u3000"]

reasons = {}
for cells in itertools.product(["A1", *BLANKS], repeat=len(COLUMNS)):
    name, blank = f"{len(reasons):03}", [column for column, cell in zip(COLUMNS, cells) if cell in BLANKS]
    if blank:
        make_export(f"blank/{name}", instrument=HEADER + ",".join(cells) + "\n")
        no_row = "expected exactly one instrument, with a model, a serial and a date"
        reasons[name] = "instrument.csv: " + (no_row if blank == COLUMNS else f"{blank[0]} is blank")

# Any other text is copied as written, whatever its form.
make_export("blank/sound", instrument=HEADER + "-,0,6 Jan 27\n")
expect_refusals("blank", reasons, "sound: pass\n")
lines = Path("drafts/sound.txt").read_text().splitlines()
expect_equal(lines[3:6], [f"{'Model':28}-", f"{'Serial':28}0", f"{'Date':28}6 Jan 27"])
