// Takes each export through its turn: reads it, assesses it, saves its draft and prints its
// verdict.
import grants
import io
import ./assessment { Verdict }
import ./bench { Bench, DraftText, Drafts, Name, Problem }
import ./calibration { Calibration }
import ./draft
import ./messages { report, shown }
import ./number { Number }
import ./past { Past }

// The exit codes, other than 0.
const not_all_passed: u8 = 1
pub const trouble: u8 = 2

// Prints each export's verdict, or else reports its problem, and returns the exit code.
pub fn certify_each(
  exports: grants.Readable,
  drafts: Drafts,
  names: [Name],
  past: Past?,
  target: Number,
) -> u8 {
  // **Every export.** None is skipped, whatever became of the others.
  claim every name in names { certify(name: name) called }
  claim certify.calls.size == names.size
  claim before certify(_, _, name, used_past, used_target) {
    names.has(name) and identical(used_past, past) and used_target == target
  }

  // Other ways to print would end the run at a closed pipe, and leave old drafts in place.
  claim never uses Stdout except [io.write_stdout]

  // **Printed verdicts.** Each verdict is printed under its export's name, and nothing else is.
  claim before io.write_stdout(line) {
    last certify(_, _, name, _, _) returned verdict and line == verdict_line(name, verdict).bytes
  }

  claim after certify(_, _, name, _, _) returned verdict {
    io.write_stdout(verdict_line(name, verdict).bytes) called
  }

  // **Exit code.** Trouble outranks an instrument that didn't pass.
  claim result
    == if certify failed _ or io.write_stdout failed _ {
      2
    } else if every certify returned verdict { verdict == :passed } {
      0
    } else {
      1
    }

  var exit_code: u8 = 0, lost_output = false
  for name in names {
    verdict = certify(exports, drafts, name, past, target) catch problem {
      report("{shown(name)}: {problem.message}")
      exit_code = trouble
      continue
    }

    io.write_stdout(verdict_line(name, verdict)) catch _ { lost_output = true }
    if verdict != :passed { exit_code = max(exit_code, not_all_passed) }
  }

  if lost_output {
    report("some verdicts couldn't be printed")
    return trouble
  }

  exit_code
}

fn verdict_line(name: Name, verdict: Verdict) -> Text { "{shown(name)}: {verdict.word}\n" }

// Writes one export's draft, and returns the instrument's verdict.
fn certify(
  exports: grants.Readable,
  drafts: Drafts,
  name: Name,
  past: Past?,
  target: Number,
) -> Verdict {
  // **Verdict and draft.** The verdict is the instrument's, for what Python read from this export.
  // It's returned only if the draft that goes with it has been saved under the export's name.
  claim if succeeds {
    any Bench.read_export(_, read_name, allow_blank_spread) returned :ok(:found(found)) {
      read_name == name
        and allow_blank_spread == (past is not none)
        and Calibration.of(found, past?.history, target) returns calibration
        and result == assessment.instrument_verdict(calibration.assessments)
        and any Bench.write_draft(_, saved_name, text) returned :ok {
          saved_name == name and text == draft.of(name.utf8_lossy(), calibration)
        }
    }
  }

  // **Not in its own history.** With a history, the export is as it was before that was read.
  claim if succeeds and past is some(earlier) {
    every Bench.read_export returned answer {
      answer is :ok(:found(found)) and earlier.stamps.get(name) == some(found.stamp)
    }
  }

  // **No stale pass.** Even if the export is refused, it tries once to replace its draft, with one
  // that gives the reason. It touches no other draft, and none at all if the export is gone.
  claim Bench.write_draft called or Bench.read_export returned :ok(:gone)
  claim before Bench.write_draft(_, _, _) { not Bench.read_export returned :ok(:gone) }
  claim Bench.write_draft.calls.size <= 1
  claim before Bench.write_draft(_, saved_name, text) {
    saved_name == name
      and (assess returned _ or any assess failed problem {
        text == draft.not_assessed(name.utf8_lossy(), problem.message)
      })
  }

  outcome = assess(exports, name, past, target) catch problem {
    save(drafts, name, draft.not_assessed(name.utf8_lossy(), problem.message)) catch second {
      fail Problem { message: "{problem.message}, and {second.message}" }
    }

    fail problem
  }

  match outcome {
    :gone => fail bench.gone()
    :assessed(verdict, text) => {
      save(drafts, name, text)
      verdict
    }
  }
}

type Outcome = assessed(Verdict, DraftText) | gone

fn assess(exports: grants.Readable, name: Name, past: Past?, target: Number) -> Outcome {
  lookup = bench.read_export(exports, name, allow_blank_spread: past is not none)
  :found(found) = lookup else return :gone
  if past is some(earlier) and not earlier.is_unchanged(name, found.stamp) {
    fail Problem { message: "it changed during the run, so its own readings may be in the history" }
  }

  calibration = Calibration.of(found, past?.history, target)
  text = DraftText.of(draft.of(name.utf8_lossy(), calibration))
    else fail Problem { message: "the draft would be over {bench.max_draft_mib} MiB" }

  :assessed(calibration.verdict(), text)
}

fn save(drafts: Drafts, name: Name, text: DraftText) {
  bench.write_draft(drafts, name, text) catch e {
    fail Problem { message: "its draft couldn't be saved: {e.message}" }
  }
}
