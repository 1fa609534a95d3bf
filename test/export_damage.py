#!/usr/bin/env python3
"""Untidy exports are read, and damaged ones are reported without spoiling the rest."""
import os
from pathlib import Path

from lab import INSTRUMENT, QUANTITIES, QUANTITY_HEADER, READING_HEADER, expect_equal, expect_refusals, make_export, run

# A byte-order mark, CR LF, spaces, quotes, blank rows and extra columns in another order are fine.
make_export("untidy/a", readings='\ufefftime, reading ,quantity\r\n\r\n9:00, 1500.031 ,"R"\r\n,,\r\n')
make_export("untidy/b", readings="\n , \n" + READING_HEADER + "R,1500\n")
make_export("untidy/c", readings='quantity,reading,note\nR,1500,"warm, then cold"\nR,1500,"a, b, c"\n')
make_export(os.fsdecode(b"untidy/caf\xe9"))
make_export("untidy/.hidden", readings="")
Path("untidy/notes.txt").write_text("not an export")
expect_equal(run("untidy", "untidy-drafts"), (0, "a: pass\nb: pass\nc: pass\ncaf\ufffd: pass\n", ""))
expect_equal(sorted(os.listdir(b"untidy-drafts")), [b"a.txt", b"b.txt", b"c.txt", b"caf\xe9.txt"])

CUT_SHORT = "it doesn't end with a line break, so it may have been cut short"
HIDDEN_ROW = "a quoted cell runs over a line break, and may hide a row"
ZERO_BYTES = "it has zero bytes in it, so part of it may have been lost"
NOT_A_NUMBER = "has to be a decimal number, with at most 100 digits on each side of the point"

DAMAGE = [
    ("instrument", INSTRUMENT + "B,2,today\n", ": expected exactly one instrument"),
    ("instrument", b"model,serial,date\n\xb5,1,today\n", ": it isn't UTF-8"),
    ("quantities", QUANTITY_HEADER, ": there are no quantities"),
    ("quantities", QUANTITIES + "R,ohm,0,9999,1,1,1\n", ", line 3: that quantity is already on line 2"),
    ("quantities", QUANTITIES + ",ohm,0,9999,1,1,1\n", ", line 3: the quantity has no name"),
    ("quantities", QUANTITIES.replace("1499.8", "1600"), ", line 2: lower has to be below upper"),
    ("quantities", QUANTITIES.replace("standard_", ""), ": expected exactly one column named standard_uncertainty"),
    ("quantities", QUANTITIES.replace("0.12", "0"), ", line 2: spread has to be a positive, finite number"),
    ("quantities", QUANTITIES.replace("0.12", " "), ", line 2: spread has to be a positive, finite number"),
    *[
        ("quantities", QUANTITIES.replace("0.04", bad), ", line 2: standard_uncertainty has to be a positive, finite number")
        for bad in ["", "0", "-0.04", "nan", "inf", "1e999", "1e-999", "0_04"]
    ],
    ("readings", "", f": {CUT_SHORT}"),
    ("readings", "\n", ": expected exactly one column named quantity"),
    ("readings", READING_HEADER + "R,1500.", f": {CUT_SHORT}"),
    ("readings", READING_HEADER + "R,1500,9\n", ", line 2: expected 2 cells, not 3"),
    ("readings", READING_HEADER + 'R,"1500\n', ", line 2: unexpected end of data"),
    ("readings", READING_HEADER + "R,1500\nr,1600\n", ", line 3: that quantity isn't in quantities.csv"),
    ("readings", READING_HEADER + "R,1500\nR,OVLD\n", f", line 3: reading {NOT_A_NUMBER}"),
    ("readings", READING_HEADER + "R,\n", f", line 2: reading {NOT_A_NUMBER}"),
    ("readings", "quantity,reading,reading\nR,1500,1600\n", ": expected exactly one column named reading"),
    # Two ditto marks, or other stray quotes, make one cell of all that's between them.
    ("readings", 'quantity,reading,note\nR,1500,"\nR,1600,"\n', f", line 2: {HIDDEN_ROW}"),
    ("readings", 'note,quantity,reading\r",R,1600\r",R,1500\r', f", line 2: {HIDDEN_ROW}"),
    ("readings", 'quantity,reading,"note\nR,1600,3/4"\nR,1500,\n', f", line 1: {HIDDEN_ROW}"),
    ("readings", 'quantity,reading,operator,fixture,note\nR,1500,jo,",warm\nR,1600,",","\n', f", line 2: {HIDDEN_ROW}"),
    ("readings", 'quantity,reading,operator,note\nR,1500.01,jo,"warm\nR,1600,"\n', f", line 2: {HIDDEN_ROW}"),
    ("readings", 'quantity,reading,note\nR,1500,"warm,\nthen cold"\nR,1500,"a, b, c"\n', f", line 2: {HIDDEN_ROW}"),
    # The reason is the same if the quote is never closed, is closed badly, or makes too long a cell.
    *[
        ("readings", 'quantity,reading,note\n\nR,1500,"warm\n' + rest, f", line 3: {HIDDEN_ROW}")
        for rest in ["R,1600,\n", 'R,1600,"cold"\n', "R,1600,\n" * 20000 + '"\n']
    ],
    # The station lost power before its 9:01 reading was on the disk, and then carried on.
    ("readings", "time,quantity,reading\n9:00,R,1500\n" + "\0" * 12 + "9:02,R,1500\n", f": {ZERO_BYTES}"),
]

# Each export passes first, to show that its old draft doesn't outlive the damage.
names = [f"{number:02}" for number in range(len(DAMAGE))]
for name in [*names, "sound"]:
    make_export(f"damaged/{name}")
expect_equal(run("damaged", "drafts")[0], 0)

for name, (file, contents, _) in zip(names, DAMAGE):
    make_export(f"damaged/{name}", **{file: contents})
reasons = {name: f"{file}.csv{message}" for name, (file, _, message) in zip(names, DAMAGE)}
expect_refusals("damaged", reasons, "sound: pass\n")

make_export("pipe/a")
os.remove("pipe/a/readings.csv")
os.mkfifo("pipe/a/readings.csv")
expect_equal(run("pipe", "drafts"), (2, "", "guardband: a: readings.csv: it isn't a plain file\n"))

# A link that can't be followed spoils only its own export.
make_export("links/sound")
os.symlink("gone", "links/broken")
os.symlink("loop", "links/loop")
os.symlink(".0", "links/long-chain")
for number in range(1500):
    os.symlink(f".{number + 1}", f"links/.{number}")
os.symlink("sound/readings.csv/a", "links/through-file")
expect_equal(
    run("links", "drafts"),
    (
        2,
        "sound: pass\n",
        "guardband: broken: instrument.csv: No such file or directory\n"
        "guardband: long-chain: instrument.csv: Too many levels of symbolic links\n"
        "guardband: loop: instrument.csv: Too many levels of symbolic links\n"
        "guardband: through-file: instrument.csv: Not a directory\n",
    ),
)
