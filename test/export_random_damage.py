#!/usr/bin/env python3
"""If stray quotes, zero bytes or lost lines spoil an export, it's refused or its draft has every reading."""
import random

from lab import INSTRUMENT, counted, expect_equal, make_export, readings_of, run

rng = random.Random(14253)


def draw_table(notes):
    """Returns a table's text and its readings. Its unused columns are filled from `notes`."""
    columns = ["quantity", "reading", *["note"] * rng.randint(1, 4)]
    rng.shuffle(columns)
    readings = [f"1500.0{number}" for number in range(rng.randint(2, 4))]
    rows = [
        [{"quantity": "R", "reading": reading, "note": rng.choice(notes)}[column] for column in columns]
        for reading in readings
    ]
    line_break = rng.choice(["\n", "\r\n", "\r"])
    return "".join(",".join(row) + line_break for row in [columns, *rows]), readings


def with_stray_quotes():
    return draw_table(["", "warm", '"', '"', '3/4"', '"warm'])


def with_stray_quotes_in_uneven_rows():
    """Any row, even the header, has any number of notes on either side of its two real cells."""
    def row(cells):
        before, after = [rng.choices(["", "warm", '"', '3/4"', '"warm'], k=rng.randint(0, most)) for most in [1, 2]]
        return ",".join([*before, *cells, *after]) + rng.choice(["\n", "\r\n", "\r"])

    readings = [f"1500.0{number}" for number in range(rng.randint(1, 3))]
    return row(["quantity", "reading"]) + "".join(row(["R", reading]) for reading in readings), readings


def with_zeroed_stretch():
    text, readings = draw_table(["9:00", "warm"])
    start, end = sorted(rng.choices(range(len(text) + 1), k=2))
    return text[:start] + "\0" * (end - start) + text[end:], readings


def with_lost_or_repeated_lines():
    text, readings = draw_table(["9:00", "warm"])
    lines = text.splitlines(keepends=True)
    end, start = rng.choices(range(len(lines) + 1), k=2)
    return "".join(lines[:end] + lines[start:]), readings


def check(spoiled, count, is_counted=False):
    exports = {f"{number:04}": spoiled() for number in range(count)}
    for name, (text, readings) in exports.items():
        instrument = counted(len(readings)) if is_counted else INSTRUMENT
        make_export(f"{spoiled.__name__}/{name}", instrument=instrument, readings=text)

    code, output, errors = run(spoiled.__name__, "drafts")
    assessed = [line.split(":")[0] for line in output.splitlines()]
    refused = [line.split(": ")[1] for line in errors.splitlines()]
    expect_equal((code, sorted(assessed + refused)), (2, list(exports)))
    assert assessed, "some are spoiled harmlessly, or not at all"
    for name in assessed:
        text, readings = exports[name]
        expect_equal((text, [reading for reading, _ in readings_of(f"drafts/{name}.txt")]), (text, readings))


check(with_stray_quotes, 2000)
check(with_zeroed_stretch, 1000)
check(with_stray_quotes_in_uneven_rows, 2000)
check(with_lost_or_repeated_lines, 300, is_counted=True)
