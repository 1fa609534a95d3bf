"""Helpers for the scripts that make export folders and run the built program on them."""
import importlib
import os
import re
import subprocess
import sys
from collections import namedtuple
from pathlib import Path

INSTRUMENT = "model,serial,date\nSR-1500,88,2027-01-06\n"
QUANTITY_HEADER = "quantity,unit,lower,upper,resolution,standard_uncertainty,spread\n"
QUANTITIES = QUANTITY_HEADER + "R,ohm,1499.8,1500.2,0.001,0.04,0.12\n"
READING_HEADER = "quantity,reading\n"
READINGS = READING_HEADER + "R,1500.031\n"
METER = "V,mV,-1,1,0.01,0.125,0.25"
WAITING = "guardband: waiting for another run that's using the drafts folder\n"

# A draft has these at its ends, and between them each line has a label, padded, and then a value.
TITLE = "CALIBRATION CERTIFICATE (DRAFT)\n"
LEGEND = """
pass: inside the acceptance limits.  fail: outside the tolerance limits.
indeterminate: within tolerance but not accepted, or not read at all.
"""
LABELED_LINE = re.compile(r"(.{26,}?)  (.*)")

FileState = namedtuple("FileState", "contents modified")


def counted(count):
    """Returns an instrument.csv that states a count of readings."""
    return f"model,serial,date,reading_count\nSR-1500,88,2027-01-06,{count}\n"


def make_export(folder, instrument=INSTRUMENT, quantities=QUANTITIES, readings=READINGS):
    """Makes an export that passes, unless it's given other contents for a file."""
    Path(folder).mkdir(parents=True, exist_ok=True)
    for name, contents in [("instrument", instrument), ("quantities", quantities), ("readings", readings)]:
        Path(folder, f"{name}.csv").write_bytes(contents if isinstance(contents, bytes) else contents.encode())


def make_multimeter(folder, readings, serial=None, model="M1", date="2027-01-06"):
    """Makes an export. `readings` maps each row of quantities.csv to that quantity's readings.

    Its serial is its folder's name, unless one is given.
    """
    make_export(
        folder,
        instrument=f"model,serial,date\n{model},{Path(folder).name if serial is None else serial},{date}\n",
        quantities=QUANTITY_HEADER + "".join(f"{row}\n" for row in readings),
        readings=READING_HEADER + "".join(f"{row.split(',')[0]},{text}\n" for row in readings for text in readings[row]),
    )


def make_meter(folder, readings, row=METER, **identity):
    """Makes an export with one quantity."""
    make_multimeter(folder, {row: readings}, **identity)


def snapshot(folder, pattern="*"):
    """Maps each path below the folder to its FileState, or to None if it isn't a file."""
    return {
        str(path.relative_to(folder)): FileState(path.read_bytes(), path.stat().st_mtime_ns) if path.is_file() else None
        for path in Path(folder).rglob(pattern)
    }


def lines_of(draft):
    """Returns the label and the value of each line in a draft, in order."""
    body = Path(draft).read_text("utf-8").removeprefix(TITLE).removesuffix(LEGEND)
    matches = [LABELED_LINE.fullmatch(line) for line in body.splitlines() if line]
    assert all(matches), f"{draft} has a line with no label"
    return [(match[1].strip(), match[2]) for match in matches]


def fields_of(draft):
    """Maps each label in a draft of one quantity to its value."""
    return dict(lines_of(draft))


def readings_of(draft):
    """Returns the text and the verdict of each reading in a draft."""
    return [(label.removeprefix("Reading "), value) for label, value in lines_of(draft) if label.startswith("Reading ")]


def command_for(exports, drafts, target="0.02", history=None):
    command = [os.environ["PROGRAM"], exports, "--drafts", drafts, "--target", target]
    return command if history is None else [*command, "--history", history]


def run(exports, drafts, target="0.02", history=None, **options):
    return run_command(command_for(exports, drafts, target, history), **options)


def run_command(command, stdout=subprocess.PIPE, **options):
    """Returns the exit code, the output and the errors. `options` are for subprocess.run."""
    done = subprocess.run(command, stdout=stdout, stderr=subprocess.PIPE, encoding="utf-8", timeout=300, **options)
    return done.returncode, done.stdout, done.stderr


def import_benchcert():
    """Returns the Python module, for a script that calls it without the program."""
    sys.path.append(str(Path(__file__).resolve().parents[1] / "legacy"))
    return importlib.import_module("benchcert")


def expect_verdicts(case, target, verdicts, history=None):
    """Runs CASE/new into CASE/drafts. `verdicts` maps each export's name to its verdict, in order."""
    code = 0 if all(verdict == "pass" for verdict in verdicts.values()) else 1
    output = "".join(f"{name}: {verdict}\n" for name, verdict in verdicts.items())
    expect_equal(run(f"{case}/new", f"{case}/drafts", target, history), (code, output, ""))
    expect_equal(sorted(os.listdir(f"{case}/drafts")), sorted(f"{name}.txt" for name in verdicts))


def expect_refusals(exports, reasons, output=""):
    """Runs a folder of exports. `reasons` maps the name of each that has to be refused to its reason."""
    code, printed, errors = run(exports, "drafts")
    expect_equal((code, printed), (2, output))
    for (name, reason), error in zip(sorted(reasons.items()), errors.splitlines(), strict=True):
        expect_equal(error, f"guardband: {name}: {reason}")
        expect_equal(lines_of(f"drafts/{name}.txt"), [("Export", name), ("Not assessed", reason)])


def expect_equal(actual, expected):
    assert actual == expected, f"expected {expected!r}, but got {actual!r}"
