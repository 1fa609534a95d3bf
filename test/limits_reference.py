#!/usr/bin/env python3
"""Checks the finished drafts against the spec's rules, by exact fractions and another integral."""
import math
import random
import shutil
import statistics
from decimal import ROUND_HALF_UP, Decimal, getcontext
from fractions import Fraction
from pathlib import Path

from lab import expect_equal, fields_of, make_meter, readings_of, run

getcontext().prec = 100
HAIR = Decimal("1e-40")
rng = random.Random(106)


def false_accept(half_tolerance, window_start, window, spread, uncertainty, off_center):
    """Integrates the chance that a unit is bad, given its measured value, by Simpson's rule."""
    measured_spread = math.hypot(spread, uncertainty)
    shrink, doubt = (spread / measured_spread) ** 2, spread * uncertainty / measured_spread

    def height(measured):
        density = math.exp(-(((measured - off_center) / measured_spread) ** 2) / 2) / measured_spread / math.sqrt(math.tau)
        likeliest = off_center + shrink * (measured - off_center)
        distances = [half_tolerance - likeliest, half_tolerance + likeliest]
        return density * sum(math.erfc(distance / doubt / math.sqrt(2)) / 2 for distance in distances)

    step = window / 8000
    weights = [1, *[4, 2] * 3999, 4, 1]
    return step / 3 * sum(weight * height(window_start + at * step) for at, weight in enumerate(weights))


def check_draft(path, target, lower, upper, resolution, uncertainty, spread, readings, off_center=0):
    """Returns the verdicts that the draft gave, and whether it had acceptance limits."""
    fields = fields_of(path)
    lower, upper, resolution = Fraction(lower), Fraction(upper), Fraction(resolution)

    def risk(low, high):
        window_start, window = low - resolution / 2 - (lower + upper) / 2, high - low + resolution
        return false_accept(*map(float, [(upper - lower) / 2, window_start, window, spread, uncertainty, off_center]))

    # These are all the limits that may be chosen, from the widest to the narrowest.
    shown = [step * resolution for step in range(math.ceil(lower / resolution), math.floor(upper / resolution) + 1)]
    choices = [(low, high) for low, high in zip(shown, reversed(shown)) if low <= high]

    # The program rounds a risk up to four digits, so it may reject one that's 0.1% under the target.
    is_unable = fields["Acceptance limits"] == "none: unable to meet the target"
    if not choices:
        assert is_unable and "no multiple of the resolution" in fields["False-accept probability"], path
    elif is_unable:
        assert risk(*choices[-1]) * 1.0011 > target, path
    else:
        low, high = map(Fraction, fields["Acceptance limits"].split(" to "))
        stated = Fraction(fields["False-accept probability"].removeprefix("at most "))
        assert lower <= low <= high <= upper and (low, high) in choices, path
        assert risk(low, high) <= stated <= target, path
        assert (low, high) == choices[0] or risk(low - resolution, high + resolution) * 1.0011 > target, path
        places = next(places for places in range(100) if (resolution * 10**places).denominator == 1)
        expect_equal([len(text.partition(".")[2]) for text in fields["Acceptance limits"].split(" to ")], [places] * 2)

    def verdict(reading):
        if not is_unable and low <= reading <= high:
            return "pass"
        return "indeterminate" if lower <= reading <= upper else "fail"

    expected = [(text, verdict(Fraction(text))) for text in readings]
    expect_equal(readings_of(path), expected)
    return {verdict for _, verdict in expected} | {"no steps" if not choices else "unable" if is_unable else "able"}


def make_case(folder, is_on_steps):
    """Makes a quantity of any size, with a reading on each step and limit, and a hair to each side of it."""
    resolution = Decimal(rng.choice([1, 2, 3, 5, 25])).scaleb(rng.randint(-15, 6))
    steps = rng.randint(1, 60 if is_on_steps else rng.choice([2, 60]))
    lower = resolution * rng.choice([-steps // 2, rng.randint(-(10**20), 10**20)])
    marks = [lower + step * resolution for step in range(steps + 1)]
    upper = marks[-1]
    if not is_on_steps:
        first, last = sorted(rng.sample(range(101), 2))
        lower, upper = lower + resolution * first / 100, marks[-2] + resolution * last / 100
        marks += [lower, upper]
    uncertainty, spread = [(upper - lower) * rng.randint(2, 100) / 100 for _ in range(2)]
    values = [mark + hair for mark in marks for hair in (-HAIR, 0, HAIR)]
    readings = [format(value, rng.choice(["f", "+E"])) for value in values]
    make_meter(folder, readings, f"Q,V,{lower},{upper},{resolution},{uncertainty},{spread}", model=folder, serial="own")
    return lower, upper, resolution, uncertainty, spread, readings


def make_history(model, lower, upper, resolution):
    """Makes past exports that average anywhere that counts, and returns their values."""
    width = upper - lower
    center = lower + width * rng.choice([rng.randint(0, 100), rng.randint(-100, 200)]) / 100
    scatter = width * rng.choice([0, 1, 10, 30]) / 100
    values = [center + scatter * Decimal(f"{rng.gauss():.3f}") for _ in range(rng.randint(19, 30))]
    for serial, value in enumerate(values):
        make_meter(f"past/{Path(model).name}-{serial}", [value], model=model, row=f"Q,V,{lower},{upper},{resolution},1,")
    return [value for value in values if lower - width <= value <= upper + width]


def check_learned(path, target, values, lower, upper, resolution, uncertainty, spread, readings):
    """Checks a draft against the population that these past values give."""
    fields = fields_of(path)
    if len(values) < 20:
        expect_equal((fields["Past calibrations"], fields["Past mean"]), (f"{len(values)}, too few", "taken as centered"))
        return check_draft(path, target, lower, upper, resolution, uncertainty, spread, readings) | {"too few"}

    mean, spread = statistics.mean(values), max(statistics.stdev(values), resolution / 2)
    places = len(fields["Tolerance limits"].split(" to ")[0].partition(".")[2]) + 2
    shown = [f"{number.quantize(Decimal(1).scaleb(-places), ROUND_HALF_UP):zf}" for number in (mean, spread)]
    expect_equal([fields[label] for label in ["Past calibrations", "Past mean", "Past spread"]], [str(len(values)), *shown])
    return check_draft(path, target, lower, upper, resolution, uncertainty, spread, readings, mean - (lower + upper) / 2)


seen, seen_with_history = set(), set()
for target in ["0.1", "0.02", "0.001", "1e-8"]:
    cases = [make_case(f"exports/{number}", is_on_steps=number < 50) for number in range(100)]
    code, _, errors = run("exports", "drafts", target)
    expect_equal((code, errors), (1, ""))
    for number, case in enumerate(cases):
        seen |= check_draft(f"drafts/{number}.txt", Fraction(target), *case)

    shutil.rmtree("past", ignore_errors=True)
    histories = [make_history(f"exports/{number}", *case[:3]) for number, case in enumerate(cases)]
    code, _, errors = run("exports", "drafts", target, "past")
    expect_equal((code, errors), (1, ""))
    for number, (values, case) in enumerate(zip(histories, cases)):
        seen_with_history |= check_learned(f"drafts/{number}.txt", Fraction(target), values, *case)

expect_equal(seen, {"pass", "indeterminate", "fail", "able", "unable", "no steps"})
expect_equal(seen_with_history, {*seen, "too few"})
