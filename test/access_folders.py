#!/usr/bin/env python3
"""Python reads only the exports and writes only in the drafts folder, whatever their links and names."""
import os
from pathlib import Path

from lab import expect_equal, make_export, run, snapshot

# Links that were planted under the drafts' names are replaced, and not written through.
make_export("lab/exports/hard")
make_export("lab/exports/soft")
Path("lab/signed.txt").write_text("a signed certificate")
os.mkdir("drafts")
os.link("lab/signed.txt", "drafts/hard.txt")
os.symlink("../lab/signed.txt", "drafts/soft.txt")
before = snapshot("lab")
expect_equal(run("lab/exports", "drafts"), (0, "hard: pass\nsoft: pass\n", ""))
expect_equal(snapshot("lab"), before)
expect_equal(sorted(os.listdir(".")), ["drafts", "lab"])

# The two folders can't overlap, however they're spelled.
os.symlink("lab", "alias")
for drafts in ["lab", "alias", "lab/exports", "alias/exports/soft"]:
    expect_equal(run("lab/exports", drafts), (2, "", "guardband: EXPORTS and --drafts can't be inside each other\n"))
expect_equal(snapshot("lab"), before)

# A link is followed only within the exports, though the sandbox lets Python read the drafts too.
make_export("drafts/kept")
make_export("linked-elsewhere")
make_export("linked/c")
make_export("linked/.hidden")
os.symlink("../lab/exports/soft", "linked/a")
os.symlink("../drafts/kept", "linked/b")
os.remove("linked/c/readings.csv")
os.symlink("../../drafts/kept/readings.csv", "linked/c/readings.csv")
os.symlink("../linked-elsewhere", "linked/d")
os.symlink(".hidden", "linked/e")
os.symlink("linked", "linked-alias")
refused = [("a", "instrument"), ("b", "instrument"), ("c", "readings"), ("d", "instrument")]
errors = "".join(f"guardband: {name}: {file}.csv: a link leads out of the exports\n" for name, file in refused)
for exports in ["linked", "linked/", "linked-alias"]:
    expect_equal(run(exports, "drafts"), (2, "e: pass\n", errors))

# The folders' own names can be any bytes. The last is a character that Stet uses as an escape.
for name in [b"caf\xe9", "caf\u00e9".encode(), bytes(range(0x80, 0x100)), "\U0010fee9".encode()]:
    folder = f"named/{os.fsdecode(name)}"
    make_export(f"{folder}/exports/a")
    expect_equal(run(f"{folder}/exports", f"{folder}/drafts"), (0, "a: pass\n", ""))
    expect_equal(os.listdir(f"{folder}/drafts"), ["a.txt"])
