#!/usr/bin/env python3
"""A bad past export is left out, a bad history stops the run, and neither is changed."""
import os
from pathlib import Path

from lab import INSTRUMENT, QUANTITIES, READING_HEADER, counted, expect_equal, fields_of, make_export, make_meter, run, snapshot

make_export("new/a")
make_export("new/b")
PASSES = "a: pass\nb: pass\n"

# A history may hold no exports.
make_export("none/.hidden")
Path("none/notes.txt").write_text("not an export")
expect_equal(run("new", "drafts", history="none"), (0, PASSES, ""))
expect_equal(fields_of("drafts/a.txt")["Past calibrations"], "0, too few")

# Even so, it lets a spread be blank.
make_meter("spreads/blank", ["0"], row="V,mV,-1,1,0.01,0.125,")
make_meter("spreads/stated", ["0"], row="V,mV,-1,1,0.01,0.125,0.5")
no_spread = "guardband: blank: quantities.csv, line 2: spread has to be a positive, finite number\n"
expect_equal(run("spreads", "spreads-drafts"), (2, "stated: pass\n", no_spread))
expect_equal(run("spreads", "spreads-drafts", history="none"), (1, "blank: indeterminate\nstated: pass\n", ""))

# The history's problems are reported first, then an overlap, and only then a lack of exports.
make_export("torn/cut", readings=READING_HEADER + "R,1500.1")
cut = "guardband: history: cut: readings.csv: it doesn't end with a line break, so it may have been cut short\n"
expect_equal(run("none", "drafts", history="torn"), (2, "", cut + "guardband: none: it has no export folders in it\n"))
expect_equal(
    run("none", "none/.hidden", history="torn"),
    (2, "", cut + "guardband: EXPORTS and --drafts can't be inside each other\n"),
)

# Each of these has a sound first reading, and the serial and date of the sound export that follows.
DAMAGE = {
    "bad-count": {"instrument": counted(2)},
    "bad-limit": {"quantities": QUANTITIES + "S,ohm,2,1,0.1,1,1\n"},
    "bad-reading": {"readings": READING_HEADER + "R,1500\nR,15x\n"},
    "bad-spread": {"quantities": QUANTITIES.replace("0.12", "1e200")},
    "cut-short": {"readings": READING_HEADER + "R,1500\nR,15"},
    "no-model": {"instrument": INSTRUMENT.replace("SR-1500", "")},
    "too-large": {"readings": READING_HEADER + "R,1500\n" + "\n" * (16 << 20)},
}
EARLIER = INSTRUMENT.replace("2027", "2026")
for name, files in DAMAGE.items():
    make_export(f"past/{name}", **{"instrument": EARLIER, **files})
os.symlink("../new/a", "past/link")

# The reasons are those that they'd get as exports, and each is given once.
_, _, refusals = run("past", "past-drafts")
expect_equal(len(refusals.splitlines()), len(DAMAGE) + 1)
reports = refusals.replace("guardband: ", "guardband: history: ")
expect_equal(run("new", "drafts", history="past"), (2, PASSES, reports))
expect_equal(fields_of("drafts/a.txt")["Past calibrations"], "0, too few")

make_export("past/sound", instrument=EARLIER)
before = snapshot("past")
expect_equal(run("new", "drafts", history="past"), (2, PASSES, reports))
expect_equal(fields_of("drafts/a.txt")["Past calibrations"], "1, too few")
expect_equal(sorted(os.listdir("drafts")), ["a.txt", "b.txt"])
expect_equal(run("past", "past-drafts", history="past"), (2, "sound: pass\n", reports + refusals))

# No draft is written if the history can't be listed, or overlaps the drafts however that's spelled.
os.symlink("past", "alias")
os.symlink("loop", "loop")
make_export("outer/past/a")
old_drafts = snapshot("drafts"), snapshot("outer")
for exports, drafts, history in [
    ("new", "drafts", "missing"),
    ("new", "drafts", "none/notes.txt"),
    ("new", "drafts", "loop"),
    ("missing", "drafts", "missing"),
    ("new", "past", "past"),
    ("new", "past/sound", "past"),
    ("past", "past/sound", "past"),
    ("new", "alias/sound", "past"),
    ("new", "past/sound", "alias/"),
    ("new", "outer", "outer/past"),
]:
    code, output, errors = run(exports, drafts, history=history)
    expect_equal((code, output), (2, ""))
    # Stet's runtime adds this line, though only in the build that it makes for tests.
    errors = errors.replace(f"src/bench: it can't use {history}, which didn't exist when the program started\n", "")
    assert errors.startswith(f"guardband: history: {history}: ") and errors.count("\n") == 1, errors
expect_equal((snapshot("drafts"), snapshot("outer")), old_drafts)
expect_equal(snapshot("past"), before)

# A missing drafts folder is created before it can be refused (NOTES.md), but nothing is put in it.
overlap = "guardband: history: past: --history and --drafts can't be inside each other\n"
expect_equal(run("new", "past/drafts", history="past"), (2, "", overlap))
expect_equal(snapshot("past"), {**before, "drafts": None})
