#!/usr/bin/env python3
"""A line break in any cell of any file refuses the export, and quoted cells on one line are read."""
import itertools

from lab import INSTRUMENT, QUANTITIES, READINGS, expect_refusals, make_export

LINE_BREAKS = ["\n", "\r", "\r\n"]


def untidy_rows(text):
    """Returns a file's cells, with an unused column, and blank rows around the header."""
    header, row = [[*line.split(","), 'warm, damp, 3/4" lead'] for line in text.splitlines()]
    return [[""], header, ["", " "], row]


def quoted(rows, ending):
    return "".join(",".join('"' + cell.replace('"', '""') + '"' for cell in row) + ending for row in rows)


FILES = {"instrument": INSTRUMENT, "quantities": QUANTITIES, "readings": READINGS}
make_export("exports/sound", **{file: quoted(untidy_rows(text), "\r\n") for file, text in FILES.items()})

reasons = {}
for (file, text), line_break, ending in itertools.product(FILES.items(), LINE_BREAKS, LINE_BREAKS):
    for row, cells in enumerate(untidy_rows(text)):
        for column in range(len(cells)):
            # At a cell's end, trimming would hide it.
            rows, name = untidy_rows(text), f"{len(reasons):03}"
            rows[row][column] += line_break
            make_export(f"exports/{name}", **{file: quoted(rows, ending)})
            reasons[name] = f"{file}.csv, line {row + 1}: a quoted cell runs over a line break, and may hide a row"

expect_refusals("exports", reasons, "sound: pass\n")
