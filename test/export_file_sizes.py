#!/usr/bin/env python3
"""A file of over 16 MiB refuses its export before it can use up the time or the memory of the run."""
import os
import tracemalloc
from unittest import mock

from lab import INSTRUMENT, QUANTITIES, READING_HEADER, READINGS, expect_equal, expect_refusals, import_benchcert, make_export
from stepping import Run, start_stepping

benchcert = import_benchcert()

CAP, HUGE = 16_777_216, 8 << 30
FILES = {"instrument": INSTRUMENT, "quantities": QUANTITIES, "readings": READINGS}
TOO_LARGE = "it's over 16 MiB"


def padded(text, size):
    """Puts a byte-order mark and blank rows before the text. There are far fewer characters than bytes."""
    mark, blank_row = "\ufeff".encode(), ("\u3000" * 1000 + "\n").encode()
    rows, spaces = divmod(size - len(mark) - len(text) - 1, len(blank_row))
    return mark + blank_row * rows + b" " * spaces + b"\n" + text.encode()


def refusal_and_peak_memory(folder):
    tracemalloc.start()
    try:
        benchcert.read_export(folder)
    except benchcert.BenchError as error:
        return str(error), tracemalloc.get_traced_memory()[1]
    finally:
        tracemalloc.stop()
    return None, None


def open_and_grow(path, *arguments, real_open=open, **options):
    file = real_open(path, *arguments, **options)
    if path.endswith("readings.csv"):
        os.truncate(path, HUGE)
    return file


FULL = {file: padded(text, CAP) for file, text in FILES.items()}
make_export("edge/full", **FULL)
for file, text in FILES.items():
    make_export(f"edge/{file}", **{file: padded(text, CAP + 1)})
expect_refusals("edge", {file: f"{file}.csv: {TOO_LARGE}" for file in FILES}, "full: pass\n")

# Nothing is read of a huge file, or of the other two. It's sparse, so it takes no room on the disk.
for file in FILES:
    make_export(f"huge/{file}", **FULL)
    os.truncate(f"huge/{file}/{file}.csv", HUGE)
    reason, peak = refusal_and_peak_memory(f"huge/{file}")
    expect_equal(reason, f"{file}.csv: {TOO_LARGE}")
    assert peak < 1 << 20, peak
expect_refusals("huge", {file: f"{file}.csv: {TOO_LARGE}" for file in FILES})

# A station may still be writing, so a file that was small can be huge by the time that it's read.
make_export("growing/a")
with mock.patch("builtins.open", open_and_grow):
    reason, peak = refusal_and_peak_memory("growing/a")
expect_equal(reason, f"readings.csv: {TOO_LARGE}")
assert peak < CAP + (1 << 20), peak

make_export("runaway/a", readings=READING_HEADER + "R,1\n" * 8_000_000)
make_export("runaway/b")
expect_refusals("runaway", {"a": f"readings.csv: {TOO_LARGE}"}, "b: pass\n")

# With a history, the exports are stamped first. That doesn't open a large one's files either.
start_stepping()
os.mkdir("past")
run = Run("huge", "drafts", history="past")
while not run.has_ended:
    assert not (run.next or "").startswith("open"), run.next
    run.step()
expect_equal(run.finish(), (2, "", "".join(f"guardband: {file}: {file}.csv: {TOO_LARGE}\n" for file in FILES)))
