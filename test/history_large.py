#!/usr/bin/env python3
"""A history of 5,000 exports of 40 quantities each is read in seconds, and every one of them counts."""
import resource

from lab import expect_equal, lines_of, make_multimeter, run

ROWS = [f"Q{number},V,9.995,10.005,0.0001,0.0012," for number in range(40)]

for folder, serials in {"past": range(5000), "new": range(100, 300)}.items():
    for serial in serials:
        make_multimeter(f"{folder}/{serial}", dict.fromkeys(ROWS, [f"10.00{serial % 20:02}"]))

# A limit on processor time, unlike one on the clock, holds on a busy machine too.
done = run("new", "drafts", history="past", preexec_fn=lambda: resource.setrlimit(resource.RLIMIT_CPU, (60, 60)))
expect_equal(done, (0, "".join(f"{serial}: pass\n" for serial in range(100, 300)), ""))
expect_equal(lines_of("drafts/100.txt").count(("Past calibrations", "4999")), 40)
