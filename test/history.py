#!/usr/bin/env python3
"""Limits follow the population that --history shows."""
import os

from lab import expect_equal, fields_of, make_meter, run

# These average about 0.5, with a spread of about 0.25.
DRIFTED = "0.02 0.15 0.22 0.27 0.31 0.35 0.39 0.42 0.46 0.48 0.52 0.54 0.58 0.61 0.65 0.69 0.73 0.78 0.85 1.02".split()


def expect_verdicts(case, target, verdicts):
    """Runs the exports in CASE/new, with those in CASE/past as their history."""
    output = "".join(f"{name}: {verdict}\n" for name, verdict in verdicts.items())
    expect_equal(run(f"{case}/new", f"{case}/drafts", target, f"{case}/past"), (1, output, ""))
    expect_equal(sorted(os.listdir(f"{case}/drafts")), sorted(f"{name}.txt" for name in verdicts))


def population_in(draft):
    return [fields_of(draft)[label] for label in ["Past calibrations", "Past mean", "Past spread"]]


# A population that has drifted gets a guard band, on both sides, that its stated spread wouldn't.
for number, value in enumerate(DRIFTED):
    make_meter(f"drifted/past/p{number:02}", [value])
for name, reading in {"high": "0.84", "higher": "0.85", "low": "-0.84", "lower": "-0.85", "out": "1.01"}.items():
    make_meter(f"drifted/new/{name}", [reading])
make_meter("drifted/new/other-model", ["1.00"], model="M2")
EDGES = {"high": "pass", "higher": "indeterminate", "low": "pass", "lower": "indeterminate"}
expect_verdicts("drifted", "0.001", {**EDGES, "other-model": "pass", "out": "fail"})
expect_equal(population_in("drifted/drafts/high.txt"), ["20", "0.5020", "0.2478"])
expect_equal(population_in("drifted/drafts/other-model.txt"), ["0, too few", "taken as centered", "0.25"])
expect_equal(
    run("drifted/new", "drifted/drafts", "0.001"),
    (1, "high: pass\nhigher: pass\nlow: pass\nlower: pass\nother-model: pass\nout: fail\n", ""),
)
