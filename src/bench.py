"""The Python side of bench.stet, which adapts legacy/benchcert.py to the port's types."""
import os
from contextlib import contextmanager

import benchcert
from stet import Export, ExportedQuantity, ExportedReading, Lookup, Problem

Drafts = benchcert.LockedFolder | benchcert.MissingFolder


@contextmanager
def errors_as_problems():
    try:
        yield
    except benchcert.BenchError as error:
        raise Problem(str(error)) from error
    except Exception as error:
        # Left alone, it would be a panic, and the exports that remain would keep their old drafts.
        raise Problem(f"the Python module failed: {error!r}") from error


def lock_drafts(folder, wait):
    with errors_as_problems():
        try:
            return benchcert.take_turn(convert_path(folder), wait)
        except benchcert.FolderBusy:
            return None


def list_exports(exports):
    with errors_as_problems():
        return [os.fsencode(name) for name in benchcert.list_exports(convert_path(exports))]


def stamp_export(exports, name):
    with errors_as_problems():
        folder = export_path(exports, name)
        benchcert.check_sizes(folder)  # A stamp reads the files, and a large one has to be refused promptly.
        return benchcert.stamp_export(folder)


def read_export(exports, name, allow_blank_spread):
    with errors_as_problems():
        try:
            export, stamp = benchcert.read_export(export_path(exports, name), allow_blank_spread=allow_blank_spread)
        except benchcert.ExportGone:
            return Lookup.gone

    quantities = [convert_quantity(each) for each in export.quantities]
    return Lookup.found(Export(export.model, export.serial, export.date, export.reading_count, quantities, stamp))


def write_draft(drafts, name, text):
    with errors_as_problems():
        drafts.save(os.fsdecode(name), text)


def export_path(exports, name):
    return os.path.join(convert_path(exports), os.fsdecode(name))


def convert_path(granted):
    """Stet escapes a byte that isn't UTF-8 as U+10FE00 plus the byte, and Python has its own way."""
    escapes = {0x10FE00 + byte: 0xDC00 + byte for byte in range(0x80, 0x100)}
    return os.fsdecode(granted.translate(escapes).encode("utf-8", "surrogateescape"))


def convert_quantity(quantity):
    readings = [ExportedReading(reading.line, reading.text) for reading in quantity.readings]
    return ExportedQuantity(**quantity._replace(readings=readings)._asdict())
