"""Helpers for the scripts that make export folders and run the built program on them."""
import os
import subprocess
from pathlib import Path

INSTRUMENT = "model,serial,date\nSR-1500,88,2027-01-06\n"
QUANTITY_HEADER = "quantity,unit,lower,upper,resolution,standard_uncertainty,spread\n"
QUANTITIES = QUANTITY_HEADER + "R,ohm,1499.8,1500.2,0.001,0.04,0.12\n"
READING_HEADER = "quantity,reading\n"
READINGS = READING_HEADER + "R,1500.031\n"
WAITING = "guardband: waiting for another run that's using the drafts folder\n"


def counted(count):
    """Returns an instrument.csv that states a count of readings."""
    return f"model,serial,date,reading_count\nSR-1500,88,2027-01-06,{count}\n"


def make_export(folder, instrument=INSTRUMENT, quantities=QUANTITIES, readings=READINGS):
    """Makes an export that passes, unless it's given other contents for a file."""
    Path(folder).mkdir(parents=True, exist_ok=True)
    for name, contents in [("instrument", instrument), ("quantities", quantities), ("readings", readings)]:
        Path(folder, f"{name}.csv").write_bytes(contents if isinstance(contents, bytes) else contents.encode())


def make_meter(folder, readings, serial=None, model="M1", date="2027-01-06", row="V,mV,-1,1,0.01,0.125,0.25"):
    """Makes an export with one quantity. Its serial is its folder's name, unless one is given."""
    make_export(
        folder,
        instrument=f"model,serial,date\n{model},{serial or Path(folder).name},{date}\n",
        quantities=f"{QUANTITY_HEADER}{row}\n",
        readings=READING_HEADER + "".join(f"{row.split(',')[0]},{reading}\n" for reading in readings),
    )


def fields_of(draft):
    """Maps each label in a draft of one quantity to its value."""
    return {line[:28].strip(): line[28:] for line in Path(draft).read_text("utf-8").splitlines()}


def command_for(exports, drafts, target="0.02", history=None):
    command = [os.environ["PROGRAM"], exports, "--drafts", drafts, "--target", target]
    return command if history is None else [*command, "--history", history]


def run(exports, drafts, target="0.02", history=None, **options):
    """Returns the exit code, the output and the errors. `options` are for subprocess.run."""
    command = command_for(exports, drafts, target, history)
    done = subprocess.run(command, capture_output=True, encoding="utf-8", timeout=300, **options)
    return done.returncode, done.stdout, done.stderr


def expect_refusals(exports, reasons, output=""):
    """Runs a folder of exports. `reasons` maps the name of each that has to be refused to its reason."""
    code, printed, errors = run(exports, "drafts")
    expect_equal((code, printed), (2, output))
    for (name, reason), error in zip(sorted(reasons.items()), errors.splitlines(), strict=True):
        expect_equal(error, f"guardband: {name}: {reason}")
        expect_equal(Path(f"drafts/{name}.txt").read_text("utf-8").splitlines()[3:], [f"{'Not assessed':28}{reason}"])


def expect_equal(actual, expected):
    assert actual == expected, f"expected {expected!r}, but got {actual!r}"
