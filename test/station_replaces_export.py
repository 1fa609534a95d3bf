#!/usr/bin/env python3
"""Whatever a station does meanwhile, what's read is the export as it stood at one moment, or is refused.

First the module is tried alone, with a station that takes its steps between the module's calls to
the file system, at moments that are drawn. Then the whole command is, with one replacement.
"""
import builtins
import contextlib
import itertools
import os
import random
import shutil
from pathlib import Path
from types import SimpleNamespace
from unittest import mock

from lab import expect_equal, fields_of, import_benchcert, make_meter
from stepping import Run, enter_new_lab, start_stepping

benchcert = import_benchcert()

rng = random.Random(26)
FOLDER, FILES = "exports/a", ["instrument.csv", "quantities.csv", "readings.csv"]
CHANGED = "it changed while it was being read"

# Each file tells which version it's of, and is the same size in both.
for version in [0, 1]:
    make_meter(f"versions/{version}", [version], serial=f"S{version}", row=f"V,U{version},-1,1,0.01,0.125,0.25")
CONTENTS = [{file: Path(f"versions/{version}", file).read_bytes() for file in FILES} for version in [0, 1]]


# Each kind of station goes back and forth between the versions, and yields after each step.
def moves_folders():
    for version in itertools.cycle([1, 0]):
        yield os.rename(FOLDER, f"exports/.{1 - version}")
        yield os.rename(f"exports/.{version}", FOLDER)


def switches_a_link():
    os.rename(FOLDER, "exports/.0")
    for version in itertools.cycle([0, 1]):
        os.symlink(f".{version}", "exports/.link")
        yield os.replace("exports/.link", FOLDER)


def makes_new_folders():
    for version in itertools.cycle([1, 0]):
        yield shutil.rmtree(FOLDER)
        yield os.mkdir(FOLDER)
        for file in FILES:
            yield Path(FOLDER, file).write_bytes(CONTENTS[version][file])


def each_file():
    for version in itertools.cycle([1, 0]):
        for file in rng.sample(FILES, len(FILES)):
            yield Path(FOLDER, file), CONTENTS[version][file]


def replaces_files():
    for path, contents in each_file():
        Path("new").write_bytes(contents)
        yield os.replace("new", path)


def empties_and_rewrites_files():
    for path, contents in each_file():
        yield os.truncate(path, 0)
        yield path.write_bytes(contents)


def overwrites_files_and_keeps_their_times():
    for path, contents in each_file():
        before = path.stat()
        with path.open("r+b") as file:
            file.write(contents)
        yield os.utime(path, ns=(before.st_atime_ns, before.st_mtime_ns))


def read_now(folder=FOLDER):
    """Returns the versions of the export's three files, or the reason for refusing it."""
    try:
        export, _ = benchcert.read_export(folder)
    except benchcert.BenchError as error:
        return str(error)
    [quantity] = export.quantities
    return export.serial, quantity.unit, quantity.readings[0].text


def without_times(details):
    fields = {name: getattr(details, name) for name in dir(details) if name.startswith("st_")}
    return SimpleNamespace(**{name: 0 if "time" in name else value for name, value in fields.items()})


def read_during(station, moments, has_clock=True):
    """Returns what was read, each way that the export stood meanwhile, and how many calls were made."""
    shutil.rmtree("exports", ignore_errors=True)
    shutil.copytree("versions/0", FOLDER)
    shutil.copytree("versions/1", "exports/.1")
    steps, states, calls, is_paused = station(), [read_now()], 0, False

    def interrupted(real):
        def call(*arguments, **options):
            nonlocal calls, is_paused
            if is_paused:
                return real(*arguments, **options)

            is_paused = True
            for _ in range(moments.count(calls)):
                next(steps)
                states.append(read_now())
            calls, is_paused = calls + 1, False
            answer = real(*arguments, **options)
            return without_times(answer) if isinstance(answer, os.stat_result) and not has_clock else answer

        return call

    with contextlib.ExitStack() as patches:
        for module, name in [(builtins, "open"), (os, "stat"), (os, "lstat")]:
            patches.enter_context(mock.patch.object(module, name, interrupted(getattr(module, name))))
        return read_now(), states, calls


def check(station, moments, **options):
    read, states, _ = read_during(station, moments, **options)
    assert read in states or "changed" in read, f"a station that {station.__name__} at {moments}: {read}, of {states}"


def has_fine_clock():
    """Without one, a change that's undone within a tick leaves no trace (README.md)."""
    times = set()
    for _ in range(20):
        os.utime("versions")
        times.add(os.stat("versions").st_ctime_ns)
    return len(times) == 20


# The numbers of steps that take each station from the first version to the second.
STEPS = {
    moves_folders: 2,
    switches_a_link: 2,
    makes_new_folders: 5,
    replaces_files: 3,
    empties_and_rewrites_files: 6,
    overwrites_files_and_keeps_their_times: 3,
}

for station, steps in STEPS.items():
    read, _, calls = read_during(station, [])
    expect_equal(read, ("S0", "U0", "0"))

    # One whole change is noticed at any moment, even on a disk whose clock is too coarse to show it.
    for moment, has_clock in itertools.product(range(calls), [True, False]):
        check(station, [moment] * steps, has_clock=has_clock)

    # So is one that's gradual, or that's undone again.
    for _ in range(300):
        moments = rng.choices(range(calls), k=rng.randint(1, 3 * steps if has_fine_clock() else steps))
        check(station, rng.choice([moments, moments[:1] * steps + moments[steps:]]))


def replace_halfway(run, folder):
    """Moves GOOD in once the run has read BAD's serial, and before it has read BAD's reading."""
    run.go_to(f"{folder}/readings.csv")
    os.rename(folder, "done")
    os.rename("next", folder)
    return run.finish()


start_stepping()

# The command refuses the export, and doesn't judge it on a mix of the two.
enter_new_lab()
make_meter("exports/bench1", ["5"], serial="BAD")
make_meter("next", ["0"], serial="GOOD")
expect_equal(replace_halfway(Run("exports", "drafts"), "exports/bench1"), (2, "", f"guardband: bench1: {CHANGED}\n"))
expect_equal(fields_of("drafts/bench1.txt")["Not assessed"], CHANGED)

# A past export is left out.
enter_new_lab()
make_meter("exports/a", ["0"])
make_meter("past/bench1", ["5"], serial="BAD")
make_meter("next", ["0"], serial="GOOD")
expect_equal(
    replace_halfway(Run("exports", "drafts", history="past"), "past/bench1"),
    (2, "a: pass\n", f"guardband: history: bench1: {CHANGED}\n"),
)
expect_equal(fields_of("drafts/a.txt")["Past calibrations"], "0, too few")
