#!/usr/bin/env python3
"""A history of 5,000 exports of 40 quantities each is read in seconds, and every one of them counts."""
import resource
from pathlib import Path

from lab import QUANTITY_HEADER, READING_HEADER, expect_equal, make_export, run

QUANTITIES = QUANTITY_HEADER + "".join(f"Q{number},V,9.995,10.005,0.0001,0.0012,\n" for number in range(40))


def make_unit(folder, serial):
    readings = READING_HEADER + "".join(f"Q{number},10.00{serial % 20:02}\n" for number in range(40))
    make_export(folder, f"model,serial,date\nM1,{serial},2027-01-06\n", QUANTITIES, readings)


for serial in range(5000):
    make_unit(f"past/{serial}", serial)
for serial in range(100, 300):
    make_unit(f"new/{serial}", serial)

# A limit on processor time, unlike one on the clock, holds on a busy machine too.
done = run("new", "drafts", history="past", preexec_fn=lambda: resource.setrlimit(resource.RLIMIT_CPU, (60, 60)))
expect_equal(done, (0, "".join(f"{serial}: pass\n" for serial in range(100, 300)), ""))
expect_equal(Path("drafts/100.txt").read_text().count(f"{'  Past calibrations':28}4999\n"), 40)
