#!/usr/bin/env python3
"""No draft has a verdict without a model, a serial and a date."""
from lab import expect_refusals, make_export

HEADER = "model,serial,date\n"

make_export("no-serial/a", instrument=HEADER + "SR-1500,,2027-01-06\n")
expect_refusals("no-serial", {"a": "instrument.csv: serial is blank"})
