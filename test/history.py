#!/usr/bin/env python3
"""Limits follow the population that --history shows."""
import os

from lab import expect_equal, fields_of, make_meter, run

# These average about 0.5, with a spread of about 0.25.
DRIFTED = "0.02 0.15 0.22 0.27 0.31 0.35 0.39 0.42 0.46 0.48 0.52 0.54 0.58 0.61 0.65 0.69 0.73 0.78 0.85 1.02".split()
BLANK = "V,mV,-1,1,0.01,0.125,"


def expect_verdicts(case, target, verdicts):
    """Runs the exports in CASE/new, with those in CASE/past as their history."""
    output = "".join(f"{name}: {verdict}\n" for name, verdict in verdicts.items())
    expect_equal(run(f"{case}/new", f"{case}/drafts", target, f"{case}/past"), (1, output, ""))
    expect_equal(sorted(os.listdir(f"{case}/drafts")), sorted(f"{name}.txt" for name in verdicts))


def population_in(draft):
    return [fields_of(draft)[label] for label in ["Past calibrations", "Past mean", "Past spread"]]


# A population that has drifted gets a guard band, on both sides, that its stated spread wouldn't.
for number, value in enumerate(DRIFTED):
    make_meter(f"drifted/past/p{number:02}", [value])
for name, reading in {"high": "0.84", "higher": "0.85", "low": "-0.84", "lower": "-0.85", "out": "1.01"}.items():
    make_meter(f"drifted/new/{name}", [reading])
make_meter("drifted/new/other-model", ["1.00"], model="M2")
EDGES = {"high": "pass", "higher": "indeterminate", "low": "pass", "lower": "indeterminate"}
expect_verdicts("drifted", "0.001", {**EDGES, "other-model": "pass", "out": "fail"})
expect_equal(population_in("drifted/drafts/high.txt"), ["20", "0.5020", "0.2478"])
expect_equal(population_in("drifted/drafts/other-model.txt"), ["0, too few", "taken as centered", "0.25"])
expect_equal(
    run("drifted/new", "drifted/drafts", "0.001"),
    (1, "high: pass\nhigher: pass\nlow: pass\nlower: pass\nother-model: pass\nout: fail\n", ""),
)

# With the twentieth export left out, there are too few values, and a blank spread leaves no limits.
for number, value in enumerate(DRIFTED[:19]):
    make_meter(f"few/past/p{number:02}", [value])
make_meter("few/past/p19", ["0.98", "0.9x"])
make_meter("few/new/blank", ["0.00"], row=BLANK)
make_meter("few/new/blank-out", ["1.01"], row=BLANK)
make_meter("few/new/stated", ["1.00"])
code, output, errors = run("few/new", "few/drafts", "0.001", "few/past")
expect_equal((code, output), (2, "blank: indeterminate\nblank-out: fail\nstated: pass\n"))
assert errors.startswith("guardband: history: p19: readings.csv, line 3: ") and errors.count("\n") == 1, errors
expect_equal(population_in("few/drafts/blank.txt"), ["19, too few", "unknown", "unknown"])

# The history may be the exports themselves. The last unit's own 0.99 would have narrowed its limits.
for number, value in enumerate([*(f"{hundredths}e-2" for hundredths in range(-20, 20, 2)), "0.99"]):
    make_meter(f"own/u{number:02}", [value], row=BLANK)
expect_equal(run("own", "own-drafts", "0.00001", "own"), (0, "".join(f"u{number:02}: pass\n" for number in range(21)), ""))
expect_equal(population_in("own-drafts/u20.txt"), ["20", "-0.0100", "0.1183"])
