#!/usr/bin/env python3
"""An export that states a reading_count gets a verdict only if it has exactly that many readings."""
from lab import READING_HEADER, counted, expect_refusals, make_export

TWO_READINGS = READING_HEADER + "R,1500.01\nR,1500.02\n"

# The station also took a reading of 1600, which never reached the disk.
make_export("cut/a", instrument=counted(3), readings=TWO_READINGS)
make_export("cut/uncounted", readings=TWO_READINGS)
expect_refusals("cut", {"a": "instrument.csv: reading_count is 3, but readings.csv has 2"}, "uncounted: pass\n")
