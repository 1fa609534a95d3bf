#!/usr/bin/env python3
"""An export that's moved away during a run is reported, and its draft is left as it was."""
import os
import shutil
from pathlib import Path

from lab import expect_equal, fields_of, make_meter
from stepping import Run, at_each_step, enter_new_lab, start_stepping

GONE = "it's gone from its folder, which changed during the run"

start_stepping()

enter_new_lab()
for name in ["198", "199", "200"]:
    make_meter(f"exports/{name}", ["0"])
Run("exports", "drafts").finish()
finished = Path("drafts/199.txt").read_text()
run = Run("exports", "drafts").go_to("drafts/198.txt")
os.rename("exports/199", "archived")
ending = run.finish()
expect_equal(Path("drafts/199.txt").read_text(), finished)
expect_equal(ending, (2, "198: pass\n200: pass\n", f"guardband: 199: {GONE}\n"))


def start(history=None):
    """Only a has a draft already."""
    for folder in ["exports/a", "exports/b", "past/p"]:
        make_meter(folder, ["0"])
    os.mkdir("drafts")
    Path("drafts/a.txt").write_text("finished")
    return Run("exports", "drafts", history=history).go_to("instrument.csv")


def pack(folder):
    shutil.rmtree(folder)
    Path(folder).write_text("a plain file isn't an export")


# However and whenever an export goes, it has been read whole by then, or else its draft isn't touched.
for history, leaving, take_away in [
    (None, "a", lambda: os.rename("exports/a", "archived")),
    (None, "b", lambda: shutil.rmtree("exports/b")),
    (None, "a", lambda: pack("exports/a")),
    (None, "ab", lambda: os.rename("exports", "archived")),
    (None, "ab", lambda: pack("exports")),
    ("past", "a", lambda: os.rename("exports/a", "archived")),
]:
    for run in at_each_step(lambda: start(history), skipping="quantities.csv"):
        step = run.next
        read = [name for name in "ab" if step.endswith(f"drafts/{name}.txt")]
        read += [path.stem for path in Path("drafts").glob("*.txt") if path.read_text() != "finished"]
        gone = [name for name in leaving if name not in read]
        take_away()
        output = "".join(f"{name}: pass\n" for name in "ab" if name not in gone)
        errors = "".join(f"guardband: {name}: {GONE}\n" for name in gone)
        expect_equal((step, run.finish()), (step, (2 if gone else 0, output, errors)))
        expect_equal(Path("drafts/a.txt").read_text() == "finished", "a" in gone)
        expect_equal(os.path.exists("drafts/b.txt"), "b" not in gone)

# A past export that's gone is left out.
enter_new_lab()
run = start("past").go_to("past/p/instrument.csv")
os.rename("past/p", "archived")
expect_equal(run.finish(), (2, "a: pass\nb: pass\n", f"guardband: history: p: {GONE}\n"))

# A folder that's still there but has lost a file isn't gone, and nor is a link that's now broken.
enter_new_lab()
make_meter("exports/.target", ["0"])
os.symlink(".target", "exports/c")
run = start().go_to("drafts/a.txt")
os.remove("exports/b/instrument.csv")
os.rename("exports/.target", "archived")
MISSING = "instrument.csv: No such file or directory"
expect_equal(run.finish(), (2, "a: pass\n", f"guardband: b: {MISSING}\nguardband: c: {MISSING}\n"))
expect_equal([fields_of(f"drafts/{name}.txt")["Not assessed"] for name in "bc"], [MISSING, MISSING])
