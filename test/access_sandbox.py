#!/usr/bin/env python3
"""Python that tries to change files outside the drafts folder can't, and its answers are checked.

The real module never tries, so this runs a copy of the built program with hostile.py added to it.
"""
import json
import os
from pathlib import Path

import hostile
from altered import switch_to_copy
from lab import expect_equal, make_export, run


def make_victim(folder):
    os.makedirs(f"{folder}/empty")
    Path(folder, "signed.txt").write_text("a signed certificate")


def state(folder):
    """Returns the names in a folder, and all that an attempt could change of its signed.txt."""
    signed = Path(folder, "signed.txt")
    details = signed.exists() and (signed.read_text(), signed.stat().st_mode, signed.stat().st_mtime_ns)
    return sorted(os.listdir(folder)), details


program = switch_to_copy()

# Without the sandbox each attempt works, so a refusal below is the sandbox's doing.
for name, attempt in hostile.ATTEMPTS.items():
    make_victim(f"control/{name}")
    os.mkdir(f"control/{name} drafts")
    before = state(f"control/{name}")
    attempt(f"control/{name}", f"control/{name} drafts")
    assert state(f"control/{name}") != before, name

# The victims are an export, a past one, the folder above the drafts, one whose name starts like
# theirs, one that a link among the drafts leads to, and the module's own.
make_export("exports/a")
make_export("past/a")
os.makedirs("lab/drafts")
os.mkdir("elsewhere")
os.symlink("../../elsewhere", "lab/drafts/link")
victims = ["exports/a", "past/a", "lab/drafts/..", "lab/drafts-signed", "lab/drafts/link", program.module.parent]
victims = [os.path.join(os.getcwd(), folder) for folder in victims]
for folder in victims:
    make_victim(folder)

program.alter_module(f"""
{Path(hostile.__file__).read_text()}
import json
real_write_draft = write_draft

def write_draft(folder, name, text):
    real_write_draft(folder, name, json.dumps([try_each(victim, folder) for victim in {victims!r}]))
""")
before = [state(folder) for folder in victims]
expect_equal(run("exports", "lab/drafts", history="past"), (0, "a: pass\n", ""))
for victim, endings in zip(victims, json.loads(Path("lab/drafts/a.txt").read_text()), strict=True):
    expect_equal((victim, endings), (victim, dict.fromkeys(hostile.ATTEMPTS, "refused")))
expect_equal([state(folder) for folder in victims], before)

# It can't read what a link among the exports leads to, either.
make_export("private")
os.symlink("../../private/readings.csv", "exports/a/link.csv")
program.alter_module("""
def read_export(folder, **options):
    try:
        open(os.path.join(folder, "link.csv")).close()
    except OSError as error:
        raise BenchError(error.strerror)
""")
expect_equal(run("exports", "drafts"), (2, "", "guardband: a: Permission denied\n"))

# A name that leads out of the folders doesn't get past the port.
program.alter_module("def list_exports(folder): return ['a/../../private']")
expect_equal(run("exports", "drafts"), (2, "", "guardband: exports: the Python module gave no valid answer\n"))

# Nor does an uncertainty that isn't positive and finite. The port's guard stops the program.
for bad in ["0.0", "-0.04", "math.inf", "math.nan"]:
    program.alter_module(f"def _deviation(place, row, column): return {bad}")
    code, output, errors = run("exports", "drafts")
    expect_equal((code, output), (101, ""))
    assert "src/bench.stet" in errors.splitlines()[0], errors

# The real module refuses a draft's name that has a folder in it, before the sandbox has to.
program.alter_module("""
real_write_draft = write_draft

def write_draft(folder, name, text):
    real_write_draft(folder, "../" + name, text)
""")
refusal = "its draft couldn't be saved: a draft's name can't have a folder in it"
expect_equal(run("exports", "drafts"), (2, "", f"guardband: a: {refusal}\n"))

# An exception that the module doesn't expect spoils only its own export, which loses its old pass.
make_export("exports/b")
for exception in ["MemoryError()", "RecursionError('too deep')", "KeyError('a')", "ValueError('\\udce9')"]:
    program.alter_module("")
    expect_equal(run("exports", "drafts"), (0, "a: pass\nb: pass\n", ""))
    for function in ["write_draft", "read_export"]:
        program.alter_module(f"""
real = {function}

def {function}(*arguments, **options):
    if "a" in [os.path.basename(argument) for argument in arguments[:2]]:
        raise {exception}
    return real(*arguments, **options)
""")
        code, output, errors = run("exports", "drafts")
        expect_equal((code, output), (2, "b: pass\n"))
        assert errors.startswith("guardband: a: ") and "the Python module failed" in errors, errors
    assert "Not assessed" in Path("drafts/a.txt").read_text()

    program.alter_module(f"def list_exports(folder): raise {exception}")
    code, output, errors = run("exports", "drafts")
    expect_equal((code, output), (2, ""))
    assert errors.startswith("guardband: exports: the Python module failed"), errors
