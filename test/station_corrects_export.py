#!/usr/bin/env python3
"""A calibration's own readings never change its own limits, even if it's corrected during the run."""
import os
import shutil
from pathlib import Path

from lab import expect_equal, fields_of, make_meter
from stepping import Run, at_each_step, enter_new_lab, start_stepping

ROW = "V,mV,-1,1,0.001,0.25,0.6"
CHANGED = "it changed during the run, so its own readings may be in the history"
PASSES = "".join(f"{number}: pass\n" for number in range(10, 29))

start_stepping()

# As the twentieth value, its own reading would remove its guard band.
enter_new_lab()
for number in range(10, 29):
    make_meter(f"exports/{number}", ["0"], row=ROW)
make_meter("exports/z", ["0.99"], serial="TYPO", row=ROW)
held = Run("exports", "drafts", history="exports").go_to("drafts/10.txt")
make_meter("exports/z", ["0.99"], serial="S99", row=ROW)
expect_equal(held.finish(), (2, PASSES, f"guardband: z: {CHANGED}\n"))
expect_equal(fields_of("drafts/z.txt")["Not assessed"], CHANGED)

expect_equal(Run("exports", "drafts", history="exports").finish(), (1, PASSES + "z: indeterminate\n", ""))
expect_equal(fields_of("drafts/z.txt")["Past calibrations"], "19, too few")


def make_own(folder, serial="TYPO", date="2027-01-06"):
    make_meter(folder, ["0.99"], row=ROW, serial=serial, date=date)


def start_with(history):
    """No other calibration is of m's model, so any past value that it gets is its own."""
    for folder in ["exports", history]:
        for name in ["a", "z"]:
            make_meter(f"{folder}/{name}", ["0"], model="M2")
        make_own(f"{folder}/m")
    return Run("exports", "drafts", history=history)


def correct_serial(_):
    make_own("exports/m", serial="S99")


def correct_date(_):
    make_own("exports/m", date="2027-01-07")


def rename(_):
    os.rename("exports/m", "exports/new")
    make_own("exports/new", serial="S99")


def rename_over_another(_):
    shutil.rmtree("exports/z")
    os.rename("exports/m", "exports/z")
    make_own("exports/z", serial="S99")


def correct_and_undo(run):
    os.rename("exports/m", "kept")
    make_own("exports/m", serial="S99")
    while run.next and "drafts/" not in run.next:
        run.step()
    shutil.rmtree("exports/m")
    os.rename("kept", "exports/m")


def correct_both_copies(_):
    for folder in ["exports", "past"]:
        make_own(f"{folder}/m", serial="S99")


CORRECTIONS = [correct_serial, correct_date, rename, rename_over_another, correct_and_undo]
for history, correct in [*(("exports", each) for each in CORRECTIONS), ("past", correct_both_copies)]:
    for run in at_each_step(lambda: start_with(history), skipping=("quantities.csv", "readings.csv")):
        case = correct.__name__, run.next
        correct(run)
        code, output, errors = run.finish()
        drafts = [fields_of(path) for path in Path("drafts").iterdir()]
        counts = [draft["Past calibrations"] for draft in drafts if draft.get("Model") == "M1"]
        assert set(counts) <= {"0, too few"}, (case, counts)
        assert counts or (code == 2 and errors), (case, "it's neither assessed nor reported")
        assert output.startswith("a: pass\n"), (case, "an export that didn't change is refused", errors)
