#!/usr/bin/env python3
"""Limits follow the population that --history shows."""
from decimal import Decimal

from lab import expect_equal, expect_verdicts, fields_of, make_meter, make_multimeter, run

# These average about 0.5, with a spread of about 0.25.
DRIFTED = "0.02 0.15 0.22 0.27 0.31 0.35 0.39 0.42 0.46 0.48 0.52 0.54 0.58 0.61 0.65 0.69 0.73 0.78 0.85 1.02".split()
BLANK = "V,mV,-1,1,0.01,0.125,"
LAST_YEAR = "2026-01-06"


def population_in(draft):
    return [fields_of(draft)[label] for label in ["Past calibrations", "Past mean", "Past spread"]]


# A population that has drifted gets a guard band, on both sides, that its stated spread wouldn't.
for number, value in enumerate(DRIFTED):
    make_meter(f"drifted/past/p{number:02}", [value])
for name, reading in {"high": "0.84", "higher": "0.85", "low": "-0.84", "lower": "-0.85", "out": "1.01"}.items():
    make_meter(f"drifted/new/{name}", [reading])
make_meter("drifted/new/other-model", ["1.00"], model="M2")
EDGES = {"high": "pass", "higher": "indeterminate", "low": "pass", "lower": "indeterminate"}
expect_verdicts("drifted", "0.001", {**EDGES, "other-model": "pass", "out": "fail"}, "drifted/past")
expect_equal(population_in("drifted/drafts/high.txt"), ["20", "0.5020", "0.2478"])
expect_equal(population_in("drifted/drafts/other-model.txt"), ["0, too few", "taken as centered", "0.25"])
expect_equal(
    run("drifted/new", "drifted/drafts", "0.001"),
    (1, "high: pass\nhigher: pass\nlow: pass\nlower: pass\nother-model: pass\nout: fail\n", ""),
)

# With the twentieth export left out, there are too few values, and a blank spread leaves no limits.
for number, value in enumerate(DRIFTED[:19]):
    make_meter(f"few/past/p{number:02}", [value])
make_meter("few/past/p19", ["0.98", "0.9x"])
make_meter("few/new/blank", ["0.00"], row=BLANK)
make_meter("few/new/blank-out", ["1.01"], row=BLANK)
make_meter("few/new/stated", ["1.00"])
code, output, errors = run("few/new", "few/drafts", "0.001", "few/past")
expect_equal((code, output), (2, "blank: indeterminate\nblank-out: fail\nstated: pass\n"))
assert errors.startswith("guardband: history: p19: readings.csv, line 3: ") and errors.count("\n") == 1, errors
expect_equal(population_in("few/drafts/blank.txt"), ["19, too few", "unknown", "unknown"])

# The history may be the exports themselves. The last unit's own 0.99 would have narrowed its limits.
for number, value in enumerate([*(f"{hundredths}e-2" for hundredths in range(-20, 20, 2)), "0.99"]):
    make_meter(f"own/u{number:02}", [value], row=BLANK)
expect_equal(run("own", "own-drafts", "0.00001", "own"), (0, "".join(f"u{number:02}: pass\n" for number in range(21)), ""))
expect_equal(population_in("own-drafts/u20.txt"), ["20", "-0.0100", "0.1183"])

# Each quantity has 19 values, and one more export that may or may not count.
TWENTIETH = {
    "broken": ("indeterminate", {"readings": ["-3.01"]}),
    "by-value": ("pass", {"row": "by-value,mV,-1.00,+10e-1,0.1,0.2,"}),
    "copy": ("indeterminate", {"serial": "1"}),
    "far-edge": ("pass", {"readings": ["-3.00"]}),
    "other-limits": ("indeterminate", {"row": "other-limits,mV,-1,1.5,0.01,0.125,"}),
    "other-model": ("indeterminate", {"model": "m1"}),
    "other-unit": ("indeterminate", {"row": "other-unit,V,-1,1,0.01,0.125,"}),
    "own": ("indeterminate", {"serial": "own", "date": "2027-01-06"}),
    "own-earlier": ("pass", {"serial": "own-earlier"}),
    "padded": ("pass", {"model": " M1 ", "row": "padded , mV, -1,1 ,0.01,0.125, "}),
    "unread": ("indeterminate", {"readings": []}),
}
rows = {name: BLANK.replace("V", name, 1) for name in TWENTIETH}
for serial, hundredths in enumerate(range(-18, 20, 2), 1):
    readings = dict.fromkeys(rows.values(), [f"{hundredths}e-2"])
    make_multimeter(f"which/past/p{serial:02}", readings, serial, date=LAST_YEAR)
for name, (_, changes) in TWENTIETH.items():
    make_meter(f"which/past/q-{name}", **{"readings": ["0.1"], "date": LAST_YEAR, "row": rows[name], **changes})
    make_meter(f"which/new/{name}", ["0.00"], row=rows[name])
expect_verdicts("which", "0.02", {name: verdict for name, (verdict, _) in TWENTIETH.items()}, "which/past")

# Only first readings count, and only from the first folder of a serial and a date.
for number, value in enumerate(DRIFTED):
    make_meter(f"first/past/p{number:02}", [f"-{value}", "0.00", "0.01"], row=BLANK)
make_meter("first/past/p00-again", ["2.50"], serial="p00", row=BLANK)
for name, reading in zip(EDGES, ["0.75", "0.76", "-0.75", "-0.76"]):
    make_meter(f"first/new/{name}", [reading], row=BLANK)
expect_verdicts("first", "0.0002", EDGES, "first/past")
expect_equal(population_in("first/drafts/high.txt"), ["20", "-0.5020", "0.2478"])

# The frequencies differ only in their last of 20 digits, and the currents don't differ at all.
FREQUENCY, CURRENT = "f,Hz,9999999.9999999999,10000000.0000000001,1e-12,1.25e-11,", "I,A,0.997,1.003,0.001,0.0005,"
for serial, value in enumerate(DRIFTED):
    readings = {FREQUENCY: [10**7 + Decimal(f"{value}e-10")], CURRENT: ["1.003"]}
    make_multimeter(f"fine/past/p{serial:02}", readings, serial, date=LAST_YEAR)
for name, offset in zip(EDGES, ["0.84", "0.85", "-0.84", "-0.85"]):
    make_meter(f"fine/new/f-{name}", [10**7 + Decimal(f"{offset}e-10")], row=FREQUENCY)
make_meter("fine/new/i-high", ["1.001"], row=CURRENT)
make_meter("fine/new/i-higher", ["1.002"], row=CURRENT)
frequencies = {f"f-{name}": verdict for name, verdict in EDGES.items()}
expect_verdicts("fine", "0.001", {**frequencies, "i-high": "pass", "i-higher": "indeterminate"}, "fine/past")
expect_equal(population_in("fine/drafts/f-high.txt"), ["20", "10000000.00000000005020", "0.00000000002478"])
expect_equal(population_in("fine/drafts/i-high.txt"), ["20", "1.00300", "0.00050"])
