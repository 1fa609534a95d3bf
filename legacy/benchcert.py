"""Reads the export folders that test stations leave behind, and writes certificate drafts.

It has four parts, in this order:
- Reading exports: lists a folder's exports, and reads each as it stood at one moment.
- Noticing changes: gives an export a stamp, which is different once the export has changed.
- Parsing: turns an export's three CSV files into an Export, or says what's wrong with them.
- Saving drafts: has runs take turns at a drafts folder, and saves each draft whole.

It needs only Python's own library. README.md describes the files. Limits and readings are kept as
the text that the station wrote, since a float would round them.
"""
import contextlib
import csv
import errno
import fcntl
import hashlib
import io
import math
import os
import re
import stat
from collections import namedtuple

Export = namedtuple("Export", "model serial date reading_count quantities")
Quantity = namedtuple("Quantity", "line name unit lower upper resolution uncertainty spread readings")
Reading = namedtuple("Reading", "line text")

# How an export stood. Each look at a path is a pair: what it found, and the error's number or 0.
# `entry` is the look at the export's own name in the folder above, which doesn't follow a link.
Snapshot = namedtuple("Snapshot", "contents files folder entry")

FILES = ["instrument.csv", "quantities.csv", "readings.csv"]
INSTRUMENT_COLUMNS = ["model", "serial", "date"]
QUANTITY_COLUMNS = ["quantity", "unit", "lower", "upper", "resolution", "standard_uncertainty", "spread"]
READING_COLUMNS = ["quantity", "reading"]

MAX_FILE_MIB = 16
MAX_FILE_BYTES = MAX_FILE_MIB << 20

# float() also takes underscores, "nan" and other scripts' digits.
DECIMAL = re.compile(r"[+-]?([0-9]+(\.[0-9]*)?|\.[0-9]+)([eE][+-]?[0-9]+)?")


class BenchError(Exception):
    """Something is wrong with a file or a folder. The message is for the lab's staff."""


class ExportGone(BenchError):
    """The export isn't in its folder any more, as when it's been archived."""


class FolderBusy(BenchError):
    """Another run has the drafts folder."""


# Reading exports


def list_exports(folder):
    """Returns the names of the exports in a folder, in order, leaving out hidden ones.

    Whatever isn't a plain file is listed, so that a broken link is reported and not overlooked.
    """
    try:
        names = sorted(os.listdir(folder))
    except OSError as error:
        raise BenchError(error.strerror) from error

    return [name for name in names if not name.startswith(".") and not os.path.isfile(os.path.join(folder, name))]


def read_export(folder, allow_blank_spread=False):
    """Returns one instrument's Export and its stamp, as it stood at one moment, or else refuses it.

    Links may lead anywhere in the folder above it. A blank spread, if it's allowed, is returned as None.
    """
    before = _check_and_snapshot(folder)
    try:
        return _parse_export(folder, allow_blank_spread), _stamp_of(before)
    finally:
        # This outranks any fault that was found, which may only be the change's doing.
        if _check_and_snapshot(folder) != before:
            raise BenchError("it changed while it was being read")


def _check_and_snapshot(folder):
    """Refuses an export that's too large or is gone, and otherwise returns how it stands."""
    check_sizes(folder)
    snapshot = _take_snapshot(folder)
    _, entry_error = snapshot.entry
    if entry_error in [errno.ENOENT, errno.ENOTDIR] or os.path.isfile(folder):
        raise ExportGone("it's gone")
    return snapshot


def check_sizes(folder):
    """Refuses an export that has a file that's too large, without reading any of it."""
    for name in FILES:
        try:
            _check_size(name, os.stat(os.path.join(folder, name)).st_size)
        except OSError:
            pass  # That's reported when the file is parsed.


def _check_size(name, size):
    if size > MAX_FILE_BYTES:
        raise BenchError(f"{name}: it's over {MAX_FILE_MIB} MiB")


# Noticing changes


def stamp_export(folder):
    """Returns a text that's different once the export has changed."""
    return _stamp_of(_take_snapshot(folder))


def _stamp_of(snapshot):
    return hashlib.sha256(repr(snapshot).encode()).hexdigest()


def _take_snapshot(folder):
    """The times show a change that's been undone, and the contents show one that the times miss."""
    paths = [os.path.join(folder, name) for name in FILES]
    contents = [_look_inside(path) for path in paths]
    files = [(_look_at(path, os.stat), _look_at(path, os.lstat)) for path in paths]
    followed = _look_at(folder, os.stat)
    # This comes last, so that an export which leaves partway through is gone, and not just changed.
    entry = _look_at(folder, os.lstat)
    return Snapshot(contents, files, followed, entry)


def _look_at(path, get_details):
    """Finds which file this is, and when it last changed."""
    try:
        details = get_details(path)
    except OSError as error:
        return None, error.errno
    return (details.st_dev, details.st_ino, details.st_size, details.st_mtime_ns, details.st_ctime_ns), 0


def _look_inside(path):
    """Finds a digest of a file's contents. It's empty for what isn't a plain file, which isn't opened."""
    try:
        details = os.stat(path)
        if not stat.S_ISREG(details.st_mode):
            return b"", 0
        with open(path, "rb") as file:
            return hashlib.sha256(file.read(min(details.st_size, MAX_FILE_BYTES))).digest(), 0
    except OSError as error:
        return None, error.errno


# Parsing


def _parse_export(folder, allow_blank_spread):
    instruments = [row for _, row in _read_rows(folder, "instrument.csv", INSTRUMENT_COLUMNS, ["reading_count"])]
    # A row with all of its cells blank has been skipped, like any other blank row.
    if not instruments:
        raise BenchError("instrument.csv: expected exactly one instrument, with a model, a serial and a date")
    if len(instruments) > 1:
        raise BenchError("instrument.csv: expected exactly one instrument")

    quantities = _read_quantities(folder, allow_blank_spread)
    for line, row in _read_rows(folder, "readings.csv", READING_COLUMNS):
        if row["quantity"] not in quantities:
            raise BenchError(f"readings.csv, line {line}: that quantity isn't in quantities.csv")
        quantities[row["quantity"]].readings.append(Reading(line, row["reading"]))

    [row] = instruments
    return Export(row["model"], row["serial"], row["date"], row.get("reading_count"), list(quantities.values()))


def _read_quantities(folder, allow_blank_spread):
    quantities = {}
    for line, row in _read_rows(folder, "quantities.csv", QUANTITY_COLUMNS):
        place, name = f"quantities.csv, line {line}", row["quantity"]
        if not name:
            raise BenchError(f"{place}: the quantity has no name")
        if name in quantities:
            raise BenchError(f"{place}: that quantity is already on line {quantities[name].line}")

        uncertainty = _deviation(place, row, "standard_uncertainty")
        spread = None if allow_blank_spread and not row["spread"] else _deviation(place, row, "spread")
        quantities[name] = Quantity(
            line, name, row["unit"], row["lower"], row["upper"], row["resolution"], uncertainty, spread, []
        )

    if not quantities:
        raise BenchError("quantities.csv: there are no quantities")
    return quantities


def _deviation(place, row, column):
    text = row[column]
    if not DECIMAL.fullmatch(text) or not 0 < float(text) < math.inf:
        raise BenchError(f"{place}: {column} has to be a positive, finite number")
    return float(text)


def _read_rows(folder, name, required, optional=()):
    """Yields each row's line number, and a dict of its trimmed cells in those of the columns that it has."""
    rows = _filled_rows(name, _read_text(folder, name))
    _, header = next(rows, (0, []))
    header = [cell.strip() for cell in header]
    columns = [*required, *(column for column in optional if column in header)]
    for column in columns:
        if header.count(column) != 1:
            raise BenchError(f"{name}: expected exactly one column named {column}")
    positions = {column: header.index(column) for column in columns}

    for line, cells in rows:
        # An extra cell may be the rest of a number that was written with a decimal comma.
        if len(cells) != len(header):
            raise BenchError(f"{name}, line {line}: expected {len(header)} cells, not {len(cells)}")
        yield line, {column: cells[at].strip() for column, at in positions.items()}


def _filled_rows(name, text):
    """Yields the line number and the cells of each row that isn't blank. A row is always one line."""
    reader = csv.reader(io.StringIO(text, newline=""), strict=True)
    line = 1
    try:
        for cells in reader:
            _check_one_line(name, line, reader.line_num)
            if any(map(str.strip, cells)):
                yield line, cells
            line += 1
    except csv.Error as error:
        _check_one_line(name, line, reader.line_num)
        raise BenchError(f"{name}, line {line}: {error}") from error


def _check_one_line(name, first_line, last_line):
    # Stray quotes on two lines, such as ditto marks, are valid CSV for one cell. That joins the
    # rows into one, and the reading that's lost could be the one that fails.
    if last_line > first_line:
        raise BenchError(f"{name}, line {first_line}: a quoted cell runs over a line break, and may hide a row")


def _read_text(folder, name):
    path = os.path.join(folder, name)
    try:
        # This comes first, since realpath would follow a long chain of links until its stack ran out.
        mode = os.stat(path).st_mode
        if not _is_within(path, os.path.dirname(folder)):
            raise BenchError(f"{name}: a link leads out of the exports")
        # Opening a named pipe would wait forever.
        if not stat.S_ISREG(mode):
            raise BenchError(f"{name}: it isn't a plain file")
        # A station that's still writing may have added any amount since the size was checked.
        with open(path, "rb") as file:
            contents = file.read(MAX_FILE_BYTES + 1)
        _check_size(name, len(contents))
        text = contents.decode("utf-8-sig")
    except OSError as error:
        raise BenchError(f"{name}: {error.strerror}") from error
    except UnicodeDecodeError as error:
        raise BenchError(f"{name}: it isn't UTF-8") from error

    # A crash can leave zeros in place of rows, and they might all fall in a cell that's ignored.
    if "\0" in text:
        raise BenchError(f"{name}: it has zero bytes in it, so part of it may have been lost")
    # A station that stops partway through 10.009 leaves 10.00, which could pass.
    if not text.endswith(("\n", "\r")):
        raise BenchError(f"{name}: it doesn't end with a line break, so it may have been cut short")
    return text


def _is_within(path, folder):
    folder = os.path.realpath(folder)
    return os.path.commonpath([os.path.realpath(path), folder]) == folder


# Saving drafts


def take_turn(path, wait):
    """Returns a LockedFolder to save drafts in, or a MissingFolder if there's no folder to lock.

    If another run has the folder, it waits for that to end, or raises FolderBusy if `wait` is false.
    """
    try:
        return LockedFolder(path, wait)
    except BlockingIOError as error:
        raise FolderBusy("another run has it") from error
    except OSError as error:
        if os.path.isdir(path):
            raise BenchError(error.strerror) from error
        return MissingFolder(error.strerror)


class LockedFolder:
    """A drafts folder that this run has to itself, until `close` or the end of the process.

    The lock is on the folder itself, so every path leads to the same one, and it leaves no file.
    """

    def __init__(self, path, wait):
        self.path, self.descriptor = path, os.open(path, os.O_RDONLY | os.O_DIRECTORY)
        try:
            fcntl.flock(self.descriptor, fcntl.LOCK_EX if wait else fcntl.LOCK_EX | fcntl.LOCK_NB)
        except OSError:
            self.close()
            raise

    def save(self, name, text):
        write_draft(self.path, name, text)

    def close(self):
        if self.descriptor is not None:
            os.close(self.descriptor)
            self.descriptor = None


class MissingFolder:
    """Stands in for a drafts folder that isn't there. There's nobody to wait for, and each save fails."""

    def __init__(self, reason):
        self.reason = reason

    def save(self, name, text):
        raise BenchError(self.reason)


def write_draft(folder, name, text):
    """Saves text as NAME.txt in the folder. A reader sees the old draft or the new one, never a part.

    The rename replaces a link of that name, where opening it would write to wherever it leads.
    If the save fails, the old draft is removed, since it may show a pass that no longer holds.
    """
    if os.path.basename(name) != name:
        raise BenchError("a draft's name can't have a folder in it")

    draft = os.path.join(folder, name + ".txt")
    temporary = os.path.join(folder, f".{os.urandom(8).hex()}.tmp")
    try:
        with open(temporary, "x", encoding="utf-8", newline="") as file:
            file.write(text)
            file.flush()
            os.fsync(file.fileno())
        os.replace(temporary, draft)
    except OSError as error:
        for path in (temporary, draft):
            with contextlib.suppress(OSError):
                os.remove(path)
        warning = ", and the old one is still there" if os.path.isfile(draft) else ""
        raise BenchError(error.strerror + warning) from error

    _sync_folder(folder)


def _sync_folder(folder):
    try:
        descriptor = os.open(folder, os.O_RDONLY)
        try:
            os.fsync(descriptor)
        finally:
            os.close(descriptor)
    except OSError as error:
        raise BenchError(error.strerror) from error
