// Reads the folder that --history names.
import grants
import ./bench { Bench, Name, Stamp }
import ./folders { check_apart }
import ./history { History }
import ./messages { report, shown }
import ./record { Record }

// The history, with how each of the run's exports stood before it was read. The history knows a
// calibration only by its serial and date, so one that has changed since could be in there under
// its old ones.
pub data Past {
  history: History,
  is_whole: Bool,  // false if a past export was left out
  stamps: Map<Name, Stamp>,
}

// Reads the history in `folder`, for a run that's about to assess these exports.
pub fn Past.read(folder: Path, drafts: Path, exports: grants.Readable, names: [Name]) -> Past {
  stamps = stamp_each(exports, names)
  (history, is_whole) = read_history(folder, drafts)
  Past { history, is_whole, stamps }
}

pub fn Past.is_unchanged(self, name: Name, stamp: Stamp) -> Bool {
  @stamps.get(name) == some(stamp)
}

// One that can't be stamped is left out. Its turn will find the same fault, or else it has changed.
fn stamp_each(exports: grants.Readable, names: [Name]) -> Map<Name, Stamp> {
  claim every name, stamp in result { Bench.stamp_export(name: name) returned :ok(stamp) }

  var stamps = Map<Name, Stamp>()
  for name in names {
    if Bench.stamp_export(exports, name) is :ok(stamp) { stamps[name] = stamp }
  }

  stamps
}

// Fails if the folder overlaps the drafts or can't be listed. Otherwise it's as `gather` says.
pub fn read_history(folder: Path, drafts: Path) -> (History, Bool) {
  check_apart("--history", folder, drafts)
  granted = grants.readable(folder)
  gather(granted, bench.list_exports(granted))
}

// Reports each past export that has to be left out. The Bool is true if there were none.
fn gather(folder: grants.Readable, names: [Name]) -> (History, Bool) {
  // **Whole or left out.** Each is tried, and is added exactly if it passes an export's checks.
  claim every name in names { Bench.read_export(name: name) called }
  claim before History.add(_, past) { last Record.of returned record and identical(past, record) }
  claim after Record.of returned record {
    any History.add(_, past) returned _ { identical(past, record) }
  }

  claim result.1
    == not (bench.read_export failed _ or bench.read_export returned :gone or Record.of failed _)

  var history = History.new(), is_whole = true
  for name in names {
    record = read_record(folder, name) catch problem {
      report("history: {shown(name)}: {problem.message}")
      is_whole = false
      continue
    }

    history.add(record)
  }

  (history, is_whole)
}

fn read_record(folder: grants.Readable, name: Name) -> Record {
  match bench.read_export(folder, name, allow_blank_spread: true) {
    :found(found) => Record.of(found)
    :gone => fail bench.gone()
  }
}
