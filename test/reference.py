#!/usr/bin/env python3
"""Checks the finished drafts against the spec's rules, by exact fractions and another integral."""
import math
import random
from decimal import Decimal, getcontext
from fractions import Fraction
from pathlib import Path

from lab import QUANTITY_HEADER, READING_HEADER, expect_equal, make_export, run

getcontext().prec = 100
HAIR = Decimal("1e-40")
rng = random.Random(106)


def false_accept(half_tolerance, half_window, spread, uncertainty):
    """Integrates the chance that a unit is bad, given its measured value, by Simpson's rule."""
    measured_spread = math.hypot(spread, uncertainty)
    shrink, doubt = (spread / measured_spread) ** 2, spread * uncertainty / measured_spread

    def height(measured):
        density = math.exp(-((measured / measured_spread) ** 2) / 2) / measured_spread / math.sqrt(math.tau)
        distances = [half_tolerance - shrink * measured, half_tolerance + shrink * measured]
        return density * sum(math.erfc(distance / doubt / math.sqrt(2)) / 2 for distance in distances)

    step = half_window / 4000
    weights = [1, *[4, 2] * 1999, 4, 1]
    return 2 * step / 3 * sum(weight * height(at * step) for at, weight in enumerate(weights))


def check_draft(path, target, lower, upper, resolution, uncertainty, spread, readings):
    """Returns the verdicts that the draft gave, and whether it had acceptance limits."""
    lines = Path(path).read_text().splitlines()
    fields = {line[:28].strip(): line[28:] for line in lines}
    lower, upper, resolution = Fraction(lower), Fraction(upper), Fraction(resolution)

    def risk(guard_band):
        half_tolerance = (upper - lower) / 2
        half_window = half_tolerance - guard_band + resolution / 2
        return false_accept(*map(float, [half_tolerance, half_window, spread, uncertainty]))

    # The program rounds a risk up to four digits, so it may reject one that's 0.1% under the target.
    is_unable = fields["Acceptance limits"] == "none: unable to meet the target"
    if is_unable:
        assert risk((upper - lower) / 2 // resolution * resolution) * 1.0011 > target, path
    else:
        low, high = map(Fraction, fields["Acceptance limits"].split(" to "))
        stated = Fraction(fields["False-accept probability"].removeprefix("at most "))
        assert lower <= low <= high <= upper and low - lower == upper - high, path
        assert risk(low - lower) <= stated <= target, path
        assert low == lower or risk(low - lower - resolution) * 1.0011 > target, path

    def verdict(reading):
        if not is_unable and low <= reading <= high:
            return "pass"
        return "indeterminate" if lower <= reading <= upper else "fail"

    expected = [["Reading", text, verdict(Fraction(text))] for text in readings]
    expect_equal([line.split() for line in lines if line.startswith("  Reading ")], expected)
    return {verdict for _, _, verdict in expected} | {"unable" if is_unable else "able"}


def make_case(folder):
    """Makes a quantity of any size, with a reading on each step and a hair to each side of it."""
    resolution = Decimal(rng.choice([1, 2, 5])).scaleb(rng.randint(-15, 6))
    steps = rng.randint(1, 60)
    lower = resolution * rng.choice([-steps // 2, rng.randint(-(10**20), 10**20)])
    upper = lower + steps * resolution
    uncertainty, spread = [(upper - lower) * rng.randint(2, 100) / 100 for _ in range(2)]
    values = [lower + step * resolution + hair for step in range(steps + 1) for hair in (-HAIR, 0, HAIR)]
    readings = [format(value, rng.choice(["f", "+E"])) for value in values]
    make_export(
        folder,
        quantities=f"{QUANTITY_HEADER}Q,V,{lower},{upper},{resolution},{uncertainty},{spread}\n",
        readings=READING_HEADER + "".join(f"Q,{text}\n" for text in readings),
    )
    return lower, upper, resolution, uncertainty, spread, readings


seen = set()
for target in ["0.1", "0.02", "0.001", "1e-8"]:
    cases = [make_case(f"exports/{number}") for number in range(50)]
    code, _, errors = run("exports", "drafts", target)
    expect_equal((code, errors), (1, ""))
    for number, case in enumerate(cases):
        seen |= check_draft(f"drafts/{number}.txt", Fraction(target), *case)

expect_equal(seen, {"pass", "indeterminate", "fail", "able", "unable"})
