// The port to the lab's Python module, legacy/benchcert.py. bench.py answers it, in a sandbox that
// holds only the folders that it's granted.
import grants

// One name in a folder. It's bytes, since a station may not write its names in UTF-8.
pub type Name = List<u8> where not it.is_empty() and it[0] != '.' and not it.has('/')

// An export's stamp is different once it has changed in any way.
pub type Stamp = Text

pub data Export {
  model: Text,
  serial: Text,
  date: Text,
  reading_count: Text?,  // as the station wrote it, or none if there's no such column
  quantities: List<ExportedQuantity>,
  stamp: Stamp,
}

// The exact numbers cross as the text that the station wrote. `line` is for messages.
pub data ExportedQuantity {
  line: Int,
  name: Text,
  unit: Text,
  lower: Text,
  upper: Text,
  resolution: Text,
  uncertainty: F64,
  spread: F64?,  // none if it's blank
  readings: List<ExportedReading>,
}

pub data ExportedReading { line: Int, text: Text }

// An export is gone if it has left its folder since it was listed. One that has only lost a file,
// or is a broken link, is a Problem.
pub type Lookup = found(Export) | gone

// A grant that's passed to Python can't have `with_max_file_size`, so the cap is on the text.
pub const max_draft_mib = 16
pub type DraftText = Text where it.size <= max_draft_mib << 20

pub data Problem { message: Text }

// The drafts folder, which no other run can use until this is dropped. It's Python that holds the
// lock, since it does the saving, and can wait in the kernel's queue. `io.lock` keeps no order.
pub foreign type Drafts

pub port Bench {
  // It's none if another run has the folder, and `wait` is false.
  lock_drafts(folder: grants.Writable, wait: Bool) writes folder within forever
    -> ok(Drafts?) | failed(Problem)

  list_exports(exports: grants.Readable) reads exports within forever
    -> ok(List<Name>) | failed(Problem)

  stamp_export(exports: grants.Readable, name: Name) reads exports within forever
    -> ok(Stamp) | failed(Problem)

  read_export(
    exports: grants.Readable,
    name: Name,
    allow_blank_spread: Bool,
  ) reads exports within forever -> ok(Lookup) | failed(Problem)
    guarded claim if result is :ok(:found(found)) {
      every quantity in found.quantities {
        is_positive_and_finite(quantity.uncertainty) and match quantity.spread {
          some(spread) => is_positive_and_finite(spread)
          none => allow_blank_spread
        }
      }
    }

  write_draft(drafts: Drafts, name: Name, text: DraftText) writes drafts, keeps within forever
    -> ok | failed(Problem)
}

fn is_positive_and_finite(deviation: F64) -> Bool { deviation > 0.0 and deviation.is_finite() }

// Each of these calls the operation of the same name, and fails with a Problem if it has no result.
// Stet gives each operation's answer a type of its own, so one function can't unwrap them all.

pub fn lock_drafts(folder: grants.Writable, wait: Bool) -> Drafts? {
  match Bench.lock_drafts(folder, wait) {
    :ok(drafts) => drafts
    :failed(problem) => fail problem
    else => fail no_answer()
  }
}

pub fn list_exports(folder: grants.Readable) -> List<Name> {
  match Bench.list_exports(folder) {
    :ok(names) => names
    :failed(problem) => fail problem
    else => fail no_answer()
  }
}

pub fn read_export(folder: grants.Readable, name: Name, allow_blank_spread: Bool) -> Lookup {
  match Bench.read_export(folder, name, allow_blank_spread) {
    :ok(lookup) => lookup
    :failed(problem) => fail problem
    else => fail no_answer()
  }
}

pub fn write_draft(drafts: Drafts, name: Name, text: DraftText) {
  match Bench.write_draft(drafts, name, text) {
    :ok => {}
    :failed(problem) => fail problem
    else => fail no_answer()
  }
}

// For a call that timed out, was canceled or gave an answer that doesn't fit its type.
pub fn no_answer() -> Problem {
  Problem { message: "the Python module gave no valid answer" }
}

// For an export that turns out to be gone.
pub fn gone() -> Problem {
  Problem { message: "it's gone from its folder, which changed during the run" }
}
