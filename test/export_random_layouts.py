#!/usr/bin/env python3
"""Every row of an export reaches its draft, however the files are arranged.

The proofs start from what Python returns, so this is what would catch it losing or misplacing one.
"""
import csv
import io
import random
from decimal import Decimal

from lab import expect_equal, lines_of, make_export, run

rng = random.Random(17025)
BEST_FIRST = ["pass", "indeterminate", "fail"]

# Each quantity is JCGM 106's resistor, moved and scaled. These are distances from its center.
TARGET = "0.0099"
TOLERANCE, ACCEPTANCE = Decimal("0.200"), Decimal("0.179")
DISTANCES = {"0": "pass", "0.031": "pass", "0.179": "pass", "0.18": "indeterminate", "0.201": "fail"}

# At a scale of 3, the center may be past a multiple of the resolution, by one of these. Each has how
# far that moves the lower and the upper acceptance limit, and the probability, which is mpmath's.
OFF_STEP = {
    0: (0, 0, "0.009699"),
    Decimal("0.001"): (Decimal("-0.001"), Decimal("0.002"), "0.009879"),
    Decimal("0.002"): (Decimal("-0.002"), Decimal("0.001"), "0.009879"),
}

# Some differ only in ways that a careless reader might ignore.
NAMES = ["R", "r", "R 1", "R1", "1", "1.0", "R, cold", 'R "4-wire"', "# R", "quantity", "\u03a9"]


def csv_text(columns, rows):
    """Writes the columns in any order, with one that isn't used and some blank rows."""
    text = io.StringIO()
    writer = csv.DictWriter(
        text,
        rng.sample([*columns, "note"], len(columns) + 1),
        lineterminator=rng.choice(["\n", "\r\n", "\r"]),
        quoting=rng.choice([csv.QUOTE_MINIMAL, csv.QUOTE_ALL]),
    )
    writer.writeheader()
    for row in rows:
        writer.writerows([{}] * rng.choice([0, 0, 0, 1, 2]))
        writer.writerow({**dict(zip(columns, row, strict=True)), "note": rng.choice(["", "1500", "void"])})
    return text.getvalue()


def worst(verdicts):
    return max(verdicts, key=BEST_FIRST.index, default="indeterminate")


def make_instrument(name):
    """Makes an export, and returns its verdict and the labels and values that its draft should have."""
    sizes = {quantity: (rng.randint(-2000, 2000), rng.choice([1, 2, 3])) for quantity in rng.sample(NAMES, rng.randint(1, 4))}
    readings = []
    for _ in range(rng.randint(0, 12)):
        quantity = rng.choice(list(sizes))
        center, scale = sizes[quantity]
        [distance] = rng.choices(list(DISTANCES), weights=[6, 6, 6, 1, 1])
        readings.append((quantity, str(center + rng.choice([-1, 1]) * scale * Decimal(distance)), DISTANCES[distance]))

    rows, sections, verdicts = [], [], []
    for quantity, (center, scale) in sizes.items():
        unit = f"unit of {quantity}"
        lower, upper = center - scale * TOLERANCE, center + scale * TOLERANCE
        resolution, uncertainty, spread = [str(scale * Decimal(each)) for each in ["0.001", "0.04", "0.12"]]
        rows.append([quantity, unit, lower, upper, resolution, uncertainty, spread])
        lower_shift, upper_shift, risk = OFF_STEP[Decimal(center * 1000 % scale) / 1000]
        own = [(f"Reading {text}", verdict) for owner, text, verdict in readings if owner == quantity]
        verdicts.append(worst(verdict for _, verdict in own))
        sections += [
            ("Quantity", quantity),
            ("Unit", unit),
            ("Standard uncertainty", uncertainty),
            ("Past spread", spread),
            ("Resolution", resolution),
            ("Tolerance limits", f"{lower} to {upper}"),
            ("Acceptance limits", f"{center - scale * ACCEPTANCE + lower_shift} to {center + scale * ACCEPTANCE + upper_shift}"),
            ("False-accept target", TARGET),
            ("False-accept probability", f"at most {risk}"),
            ("Quantity verdict", verdicts[-1]),
            *(own or [("Readings", "none")]),
        ]

    identity = [f"model {name}", f"serial {name}", f"date {name}"]
    make_export(
        f"exports/{name}",
        instrument=csv_text(["model", "serial", "date"], [identity]),
        quantities=csv_text(["quantity", "unit", "lower", "upper", "resolution", "standard_uncertainty", "spread"], rows),
        readings=csv_text(["quantity", "reading"], [reading[:2] for reading in readings]),
    )
    heading = zip(["Export", "Model", "Serial", "Date", "Instrument verdict"], [name, *identity, worst(verdicts)])
    return worst(verdicts), [*heading, *sections]


instruments = {name: make_instrument(name) for name in [f"{number:03}" for number in range(300)]}
expect_equal({verdict for verdict, _ in instruments.values()}, set(BEST_FIRST))
output = "".join(f"{name}: {verdict}\n" for name, (verdict, _) in instruments.items())
expect_equal(run("exports", "drafts", TARGET), (1, output, ""))
for name, (_, fields) in instruments.items():
    expect_equal(lines_of(f"drafts/{name}.txt"), fields)
