#!/usr/bin/env python3
"""Runs that share a drafts folder take turns, so an earlier one never replaces a later one's draft."""
import os
import signal
import time
from concurrent.futures import ThreadPoolExecutor
from pathlib import Path

import lab
from lab import READING_HEADER, WAITING, expect_equal, fields_of, make_export, make_meter, snapshot
from stepping import Run, at_each_step, enter_new_lab, start_stepping


def start_second(*arguments, **options):
    """Lets a run go as far as it will, without the help of any other."""
    run = Run(*arguments, **options)
    while run.next:
        run.step()
    return run


# When runs start together and go at their own pace, each draft is wholly one run's.
for number in range(10):
    make_export(f"busy/{number}", readings=READING_HEADER + "R,1500.19\n" * 1000)
targets = ["0.02", "0.01", "0.001", "1e-30"]
alone = [lab.run("busy", f"alone-{target}", target) for target in targets]
with ThreadPoolExecutor(len(targets)) as pool:
    together = list(pool.map(lambda target: lab.run("busy", "shared", target), targets))
expect_equal([(code, output, errors.removeprefix(WAITING)) for code, output, errors in together], alone)
expect_equal(len(snapshot("shared")), 10)
for name, draft in snapshot("shared").items():
    assert any(draft.contents == Path(f"alone-{target}", name).read_bytes() for target in targets), name

start_stepping()

# A retest fails, just as the first run is about to save its pass.
enter_new_lab()
make_meter("exports/a", ["0"])
first = Run("exports", "drafts").go_to("drafts/a.txt")
make_meter("exports/a", ["5"])
second = start_second("exports", "drafts")
endings = first.finish(), second.finish()
expect_equal(fields_of("drafts/a.txt")["Instrument verdict"], "fail")
expect_equal(endings, ((0, "a: pass\n", ""), (1, "a: fail\n", WAITING)))


def start_first():
    make_meter("exports/a", ["0"])
    make_meter("past/p", ["0"])
    os.symlink(".", "here")
    os.symlink("drafts", "alias")
    return Run("exports", "drafts", history="past")


# Wherever the first run has got to, and however the folder is spelled, the second reads nothing yet.
for number, first in enumerate(at_each_step(start_first)):
    spellings = ["drafts", "alias", "here/drafts/", "past/../drafts", os.path.abspath("drafts")]
    second = Run("exports", spellings[number % len(spellings)], history="past")
    expect_equal((first.next, second.next, second.errors), (first.next, None, WAITING))
    expect_equal(first.finish(), (0, "a: pass\n", ""))
    make_meter("exports/a", ["5"])
    expect_equal(second.finish(), (1, "a: fail\n", WAITING))
    expect_equal(fields_of("drafts/a.txt")["Instrument verdict"], "fail")
    expect_equal(os.listdir("drafts"), ["a.txt"])

# Those that wait go in the order that they came, and each says so once, however long it takes.
enter_new_lab()
first, waiting = start_first(), {}
for target in ["0.5", "0.4", "0.3", "0.2"]:
    waiting[target] = Run("exports", "drafts", target)
    time.sleep(3)
first.finish()
for target, run in waiting.items():
    expect_equal(run.finish(), (0, "a: pass\n", WAITING))
    expect_equal(fields_of("drafts/a.txt")["False-accept target"], target)

# A run that's killed holds nobody up and saves nothing more, whether it was working or waiting.
signal.signal(signal.SIGINT, signal.default_int_handler)  # If it's ignored here, the runs would ignore it too.
for how in [signal.SIGKILL, signal.SIGTERM, signal.SIGINT]:
    enter_new_lab()
    first = start_first().go_to("drafts/a.txt")
    second, third = Run("exports", "drafts"), Run("exports", "drafts")
    make_meter("exports/a", ["5"])
    for run in [second, first]:
        run.process.send_signal(how)
        run.process.wait(60)
    expect_equal(third.finish(), (1, "a: fail\n", WAITING))
    expect_equal([run.finish()[1] for run in [first, second]], ["", ""])
    expect_equal(fields_of("drafts/a.txt")["Instrument verdict"], "fail")

# Nor does one with another drafts folder, even if that's inside its own.
enter_new_lab()
first = start_first().go_to("drafts/a.txt")
for drafts in ["other", "drafts/inner"]:
    expect_equal(Run("exports", drafts, history="past").finish(), (0, "a: pass\n", ""))

# If its folder is moved away, it can't save in the one that a later run makes.
os.rename("drafts", "old-drafts")
make_meter("exports/a", ["5"])
expect_equal(Run("exports", "drafts").finish(), (1, "a: fail\n", ""))
expect_equal(first.finish()[:2], (2, ""))
expect_equal(fields_of("drafts/a.txt")["Instrument verdict"], "fail")
