#!/usr/bin/env python3
"""Checks the finished drafts against the spec's rules, by exact fractions and another integral."""
import math
import random
import shutil
import statistics
from decimal import ROUND_HALF_UP, Decimal, getcontext
from fractions import Fraction
from pathlib import Path

from lab import QUANTITY_HEADER, READING_HEADER, expect_equal, fields_of, make_export, make_meter, run

getcontext().prec = 100
HAIR = Decimal("1e-40")
rng = random.Random(106)


def false_accept(half_tolerance, half_window, spread, uncertainty, off_center):
    """Integrates the chance that a unit is bad, given its measured value, by Simpson's rule."""
    measured_spread = math.hypot(spread, uncertainty)
    shrink, doubt = (spread / measured_spread) ** 2, spread * uncertainty / measured_spread

    def height(measured):
        density = math.exp(-(((measured - off_center) / measured_spread) ** 2) / 2) / measured_spread / math.sqrt(math.tau)
        likeliest = off_center + shrink * (measured - off_center)
        distances = [half_tolerance - likeliest, half_tolerance + likeliest]
        return density * sum(math.erfc(distance / doubt / math.sqrt(2)) / 2 for distance in distances)

    step = half_window / 4000
    weights = [1, *[4, 2] * 3999, 4, 1]
    return step / 3 * sum(weight * height(at * step - half_window) for at, weight in enumerate(weights))


def check_draft(path, target, lower, upper, resolution, uncertainty, spread, readings, off_center=0):
    """Returns the verdicts that the draft gave, and whether it had acceptance limits."""
    lines = Path(path).read_text().splitlines()
    fields = fields_of(path)
    lower, upper, resolution = Fraction(lower), Fraction(upper), Fraction(resolution)

    def risk(guard_band):
        half_tolerance = (upper - lower) / 2
        half_window = half_tolerance - guard_band + resolution / 2
        return false_accept(*map(float, [half_tolerance, half_window, spread, uncertainty, off_center]))

    # The program rounds a risk up to four digits, so it may reject one that's 0.1% under the target.
    is_unable = fields["Acceptance limits"] == "none: unable to meet the target"
    if is_unable:
        assert risk((upper - lower) / 2 // resolution * resolution) * 1.0011 > target, path
    else:
        low, high = map(Fraction, fields["Acceptance limits"].split(" to "))
        stated = Fraction(fields["False-accept probability"].removeprefix("at most "))
        assert lower <= low <= high <= upper and low - lower == upper - high, path
        assert risk(low - lower) <= stated <= target, path
        assert low == lower or risk(low - lower - resolution) * 1.0011 > target, path

    def verdict(reading):
        if not is_unable and low <= reading <= high:
            return "pass"
        return "indeterminate" if lower <= reading <= upper else "fail"

    expected = [["Reading", text, verdict(Fraction(text))] for text in readings]
    expect_equal([line.split() for line in lines if line.startswith("  Reading ")], expected)
    return {verdict for _, _, verdict in expected} | {"unable" if is_unable else "able"}


def make_case(folder):
    """Makes a quantity of any size, with a reading on each step and a hair to each side of it."""
    resolution = Decimal(rng.choice([1, 2, 5])).scaleb(rng.randint(-15, 6))
    steps = rng.randint(1, 60)
    lower = resolution * rng.choice([-steps // 2, rng.randint(-(10**20), 10**20)])
    upper = lower + steps * resolution
    uncertainty, spread = [(upper - lower) * rng.randint(2, 100) / 100 for _ in range(2)]
    values = [lower + step * resolution + hair for step in range(steps + 1) for hair in (-HAIR, 0, HAIR)]
    readings = [format(value, rng.choice(["f", "+E"])) for value in values]
    make_export(
        folder,
        instrument=f"model,serial,date\n{folder},own,2027-01-06\n",
        quantities=f"{QUANTITY_HEADER}Q,V,{lower},{upper},{resolution},{uncertainty},{spread}\n",
        readings=READING_HEADER + "".join(f"Q,{text}\n" for text in readings),
    )
    return lower, upper, resolution, uncertainty, spread, readings


def make_history(model, lower, upper, resolution):
    """Makes past exports that average anywhere that counts, and returns their values."""
    width = upper - lower
    center = lower + width * rng.choice([rng.randint(0, 100), rng.randint(-100, 200)]) / 100
    scatter = width * rng.choice([0, 1, 10, 30]) / 100
    values = [center + scatter * Decimal(f"{rng.gauss():.3f}") for _ in range(rng.randint(19, 30))]
    for serial, value in enumerate(values):
        make_meter(f"past/{Path(model).name}-{serial}", [value], model=model, row=f"Q,V,{lower},{upper},{resolution},1,")
    return [value for value in values if lower - width <= value <= upper + width]


def check_learned(path, target, values, lower, upper, resolution, uncertainty, spread, readings):
    """Checks a draft against the population that these past values give."""
    fields = fields_of(path)
    if len(values) < 20:
        expect_equal((fields["Past calibrations"], fields["Past mean"]), (f"{len(values)}, too few", "taken as centered"))
        return check_draft(path, target, lower, upper, resolution, uncertainty, spread, readings) | {"too few"}

    mean, spread = statistics.mean(values), max(statistics.stdev(values), resolution / 2)
    places = len(fields["Tolerance limits"].split(" to ")[0].partition(".")[2]) + 2
    shown = [f"{number.quantize(Decimal(1).scaleb(-places), ROUND_HALF_UP):zf}" for number in (mean, spread)]
    expect_equal([fields[label] for label in ["Past calibrations", "Past mean", "Past spread"]], [str(len(values)), *shown])
    return check_draft(path, target, lower, upper, resolution, uncertainty, spread, readings, mean - (lower + upper) / 2)


seen, seen_with_history = set(), set()
for target in ["0.1", "0.02", "0.001", "1e-8"]:
    cases = [make_case(f"exports/{number}") for number in range(50)]
    code, _, errors = run("exports", "drafts", target)
    expect_equal((code, errors), (1, ""))
    for number, case in enumerate(cases):
        seen |= check_draft(f"drafts/{number}.txt", Fraction(target), *case)

    shutil.rmtree("past", ignore_errors=True)
    histories = [make_history(f"exports/{number}", *case[:3]) for number, case in enumerate(cases)]
    code, _, errors = run("exports", "drafts", target, "past")
    expect_equal((code, errors), (1, ""))
    for number, (values, case) in enumerate(zip(histories, cases)):
        seen_with_history |= check_learned(f"drafts/{number}.txt", Fraction(target), values, *case)

expect_equal(seen, {"pass", "indeterminate", "fail", "able", "unable"})
expect_equal(seen_with_history, {*seen, "too few"})
