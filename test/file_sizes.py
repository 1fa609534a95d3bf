#!/usr/bin/env python3
"""A file of over 16 MiB refuses its export before it can use up the time or the memory of the run."""
from lab import READING_HEADER, expect_refusals, make_export

TOO_LARGE = "it's over 16 MiB"

make_export("runaway/a", readings=READING_HEADER + "R,1\n" * 8_000_000)
make_export("runaway/b")
expect_refusals("runaway", {"a": f"readings.csv: {TOO_LARGE}"}, "b: pass\n")
