#!/usr/bin/env python3
"""An export that's replaced while it's being read isn't judged on a mix of the two."""
import os

from lab import expect_equal, fields_of, make_meter
from stepping import Run, enter_new_lab, start_stepping

CHANGED = "it changed while it was being read"


def replace_halfway(run, folder):
    """Moves GOOD in once the run has read BAD's serial, and before it has read BAD's reading."""
    run.go_to(f"{folder}/readings.csv")
    os.rename(folder, "done")
    os.rename("next", folder)
    return run.finish()


start_stepping()

enter_new_lab()
make_meter("exports/bench1", ["5"], serial="BAD")
make_meter("next", ["0"], serial="GOOD")
expect_equal(replace_halfway(Run("exports", "drafts"), "exports/bench1"), (2, "", f"guardband: bench1: {CHANGED}\n"))
expect_equal(fields_of("drafts/bench1.txt")["Not assessed"], CHANGED)

# A past export is left out.
enter_new_lab()
make_meter("exports/a", ["0"])
make_meter("past/bench1", ["5"], serial="BAD")
make_meter("next", ["0"], serial="GOOD")
expect_equal(
    replace_halfway(Run("exports", "drafts", history="past"), "past/bench1"),
    (2, "a: pass\n", f"guardband: history: bench1: {CHANGED}\n"),
)
expect_equal(fields_of("drafts/a.txt")["Past calibrations"], "0, too few")
