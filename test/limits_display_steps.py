#!/usr/bin/env python3
"""Acceptance limits are readings that the display can show, though the tolerance limits aren't."""
from lab import expect_equal, expect_verdicts, fields_of, make_meter, make_multimeter

METER = "DC 10 V,V,9.9986,10.0014,0.001,0.0001,0.0007"
UNABLE = "none: unable to meet the target"


def check_limits(case, row, target, limits, exports, history=None):
    """Makes and runs exports that should get these limits. `exports` maps each name to its readings and verdict."""
    for name, (readings, _) in exports.items():
        make_meter(f"{case}/new/{name}", readings.split(), row=row)
    expect_verdicts(case, target, {name: verdict for name, (_, verdict) in exports.items()}, history)
    for name in exports:
        expect_equal(fields_of(f"{case}/drafts/{name}.txt")["Acceptance limits"], limits)


check_limits("rounded", METER, "0.02", "9.999 to 10.001", {
    "high": ("10.001", "pass"),
    "low": ("9.999", "pass"),
    "middle": ("10.000", "pass"),
})
check_limits("narrowed", METER, "0.01", "10.000 to 10.000", {
    "high": ("10.001", "indeterminate"),
    "low": ("9.999", "indeterminate"),
    "middle": ("10.000", "pass"),
    "over": ("10.002", "fail"),
})

# However loose the target is, the limits aren't rounded outward, and nor is a reading inward.
check_limits("loose", METER, "0.3", "9.999 to 10.001", {
    "between": ("10.0004 9.9993", "pass"),
    "beyond": ("10.0012", "indeterminate"),
    "edge": ("9.9986", "indeterminate"),
    "under": ("9.9985", "fail"),
})

# A reading is compared exactly, however it's spelled.
check_limits("exact", "V,mV,-1,1,0.01,0.125,0.5", "0.002", "-0.87 to 0.87", {
    "accepted": ("+8.7E-01 -.870", "pass"),
    "hair-in": ("0.87000000000000000000001", "indeterminate"),
    "hair-out": ("-1.00000000000000000000001", "fail"),
    "on-tolerance": ("100e-2", "indeterminate"),
})

# A step needn't be a power of ten.
check_limits("quarters", "Cold,degC,-20.1,-17.95,0.25,0.1,0.6", "0.02", "-20.00 to -18.00", {
    "cold": ("-20.00", "pass"),
    "colder": ("-20.05", "indeterminate"),
    "warm": ("-18.00", "pass"),
    "warmer": ("-17.75", "fail"),
})
check_limits("fives", "Load,kg,978,1022,5,2,12", "0.005", "985 to 1015", {
    "heavier": ("1016", "indeterminate"),
    "heavy": ("1015", "pass"),
    "light": ("985", "pass"),
    "lighter": ("984", "indeterminate"),
})

# The one step that's within this tolerance meets the target only for the narrower population.
FINE = "DC 10 V,V,9.9996,10.0004,0.001,0.00005,"
check_limits("steady", FINE + "0.0002", "0.04", "10.000 to 10.000", {"steady": ("10.000", "pass")})
check_limits("wide", FINE + "0.0003", "0.04", UNABLE, {"wide": ("10.000", "indeterminate")})

# With no step within tolerance, or none that meets the target, nothing passes, but a reading can fail.
check_limits("no-step", "V,mV,0.3,0.7,1,0.001,0.001", "0.02", UNABLE, {"in": ("0.5", "indeterminate"), "out": ("1", "fail")})
check_limits("one-step", "V,mV,0.1,1.2,1,0.001,0.001", "0.02", "1 to 1", {"in": ("1", "pass")})
check_limits("too-risky", "V,mV,-1,1,1,1,1", "0.02", UNABLE, {"in": ("0", "indeterminate"), "out": ("2", "fail")})

OFFSET = "Offset,V,-1.04,1.04,0.1,0.05,"
for number, value in enumerate(["0.3", "0.4", "0.6", "0.8", "0.9"] * 4):
    make_meter(f"past/p{number:02}", [value], date="2026-01-01", row=OFFSET)
check_limits("learned", OFFSET, "0.01", "-1.0 to 1.0", history="past", exports={
    "high": ("1.0", "pass"),
    "higher": ("1.02", "indeterminate"),
    "low": ("-1.0", "pass"),
})

# A quantity whose tolerance is on its steps keeps its limits beside one whose tolerance isn't.
for name, reading in {"inside": "0.87", "outside": "0.88"}.items():
    make_multimeter(f"mixed/new/{name}", {"V,V,-1,1,0.01,0.125,0.5": [reading], METER: ["10.000"]})
expect_verdicts("mixed", "0.002", {"inside": "pass", "outside": "indeterminate"})
