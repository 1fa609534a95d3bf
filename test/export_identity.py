#!/usr/bin/env python3
"""No draft has a verdict without a model, a serial and a date."""
import itertools

from lab import expect_equal, expect_refusals, fields_of, make_export, run

HEADER = "model,serial,date\n"


def identity_in(draft):
    return [fields_of(draft)[label] for label in ["Model", "Serial", "Date"]]


make_export("no-serial/a", instrument=HEADER + "SR-1500,,2027-01-06\n")
expect_refusals("no-serial", {"a": "instrument.csv: serial is blank"})

COLUMNS = ["model", "serial", "date"]
BLANKS = ["", "  ", '" "', "\t\u00a0\u3000"]

reasons = {}
for cells in itertools.product(["A1", *BLANKS], repeat=len(COLUMNS)):
    name, blank = f"{len(reasons):03}", [column for column, cell in zip(COLUMNS, cells) if cell in BLANKS]
    if blank:
        make_export(f"blank/{name}", instrument=HEADER + ",".join(cells) + "\n")
        no_row = "expected exactly one instrument, with a model, a serial and a date"
        reasons[name] = "instrument.csv: " + (no_row if blank == COLUMNS else f"{blank[0]} is blank")

# Any other text is copied, whatever its form.
make_export("blank/sound", instrument=HEADER + "-,0,6 Jan 27\n")
expect_refusals("blank", reasons, "sound: pass\n")
expect_equal(identity_in("drafts/sound.txt"), ["-", "0", "6 Jan 27"])

# Control characters and direction marks are shown as U+FFFD, but a zero-width space is neither.
make_export("marked/a", instrument=HEADER + "M\t1\u200b,\x1dS\x1d1,\u200e2027-\u200e01-\u200f06\n")
expect_equal(run("marked", "drafts"), (0, "a: pass\n", ""))
expect_equal(identity_in("drafts/a.txt"), ["M\ufffd1\u200b", "S\ufffd1", "\ufffd2027-\ufffd01-\ufffd06"])
