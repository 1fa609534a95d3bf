#!/usr/bin/env python3
"""An export that's moved away during a run is reported, and its draft is left as it was."""
import os
from pathlib import Path

from lab import expect_equal, make_meter
from stepping import Run, enter_new_lab

GONE = "it's gone from its folder, which changed during the run"

enter_new_lab()
for name in ["198", "199", "200"]:
    make_meter(f"exports/{name}", ["0"])
Run("exports", "drafts").finish()
finished = Path("drafts/199.txt").read_text()
run = Run("exports", "drafts").go_to("drafts/198.txt")
os.rename("exports/199", "archived")
ending = run.finish()
expect_equal(Path("drafts/199.txt").read_text(), finished)
expect_equal(ending, (2, "198: pass\n200: pass\n", f"guardband: 199: {GONE}\n"))
