#!/usr/bin/env python3
"""A calibration's own readings never change its own limits, even if it's corrected during the run."""
from lab import expect_equal, fields_of, make_meter
from stepping import Run, enter_new_lab

ROW = "V,mV,-1,1,0.001,0.25,0.6"
CHANGED = "it changed during the run, so its own readings may be in the history"
PASSES = "".join(f"{number}: pass\n" for number in range(10, 29))

# As the twentieth value, its own reading would remove its guard band.
enter_new_lab()
for number in range(10, 29):
    make_meter(f"exports/{number}", ["0"], row=ROW)
make_meter("exports/z", ["0.99"], serial="TYPO", row=ROW)
held = Run("exports", "drafts", history="exports").go_to("drafts/10.txt")
make_meter("exports/z", ["0.99"], serial="S99", row=ROW)
expect_equal(held.finish(), (2, PASSES, f"guardband: z: {CHANGED}\n"))
expect_equal(fields_of("drafts/z.txt")["Not assessed"], CHANGED)

expect_equal(Run("exports", "drafts", history="exports").finish(), (1, PASSES + "z: indeterminate\n", ""))
expect_equal(fields_of("drafts/z.txt")["Past calibrations"], "19, too few")
