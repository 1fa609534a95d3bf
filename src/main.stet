// guardband EXPORTS --drafts DIR --target P [--history DIR]
import cli
import grants
import ./bench { Bench, Drafts, Name, Problem }
import ./certificates { certify_each, trouble }
import ./folders { check_apart }
import ./messages { report }
import ./number { Number }
import ./past { Past, read_history }

// Writes a certificate draft for each export folder in EXPORTS. It exits with 0 if every instrument
// passes, with 1 if any fails or is indeterminate, and with 2 if anything went wrong.
data Options {
  exports: cli.File,
  drafts: cli.File,    // the folder to write the drafts in
  target: Text,        // the highest false-accept probability to allow, such as 0.02
  history: cli.File?,  // a folder of past exports, to learn each population from
}

Options is cli.Cli {
  exports as "EXPORTS", drafts as "--drafts DIR", target as "--target P", history as "--history DIR"
}

// Verdicts and drafts have no other way out than the functions whose claims describe them.
claim never uses Stdout except [certify_each, cli.read, cli.report]
claim never uses certificates.certify except [certify_each]
claim never uses Bench.write_draft except [certificates.certify]

fn main() -> u8 {
  // **Taking turns.** Nothing is listed or read until the run has the drafts folder to itself.
  claim before Bench.list_exports(_) { Bench.lock_drafts returned :ok(some(_)) }
  claim before Bench.stamp_export(_, _) { Bench.lock_drafts returned :ok(some(_)) }
  claim before Bench.read_export(_, _, _) { Bench.lock_drafts returned :ok(some(_)) }

  // The exports are all those that Python listed, and the target is the command line's.
  claim before certify_each(_, _, names, _, target) {
    last find_exports returned listed
      and names == listed
      and any cli.read<Options> returned options { Number.read(options.target) == some(target) }
      and check_apart(label: "EXPORTS") returned _
  }

  // **The history.** With --history, no draft is written until it's been read, and is known to be
  // apart from the drafts. Without that option there's none.
  claim before certify_each(_, _, _, given, _) {
    any cli.read<Options> returned options {
      if options.history is none {
        given is none
      } else {
        check_apart(label: "--history") returned _
          and given is some(used)
          and any past.gather returned (history, _) { identical(used.history, history) }
      }
    }
  }

  claim before past.gather(_, names) {
    last Bench.list_exports returned :ok(listed) and names == listed
  }

  // **Stamped first.** The stamps that the exports are held to are from before any was read.
  claim before Bench.stamp_export(_, _) { Bench.read_export never called }
  claim before certify_each(_, _, _, given, _) {
    if given is some(used) {
      any past.stamp_each returned taken { identical(used.stamps, taken) }
    }
  }

  claim certify_each.calls.size <= 1
  claim every certify_each returned exit_code {
    result == if any past.gather returned (_, is_whole) { not is_whole } { 2 } else { exit_code }
  }

  claim certify_each called or result == 2

  // **No false all-clear.** It exits with 0 only if there are exports, and each of them passed.
  claim if result == 0 {
    last find_exports returned names
      and names.size > 0
      and every name in names { certificates.certify(name: name) returned :passed }
  }

  options = cli.read<Options>("guardband", reject_repeats: true) catch e { return cli.report(e) }
  run(options) catch problem {
    report(problem.message)
    trouble
  }
}

fn run(options: Options) -> u8 {
  target = read_target(options.target) else fail Problem {
    message: "--target has to be a probability above 0 and below 1, such as 0.02",
  }

  drafts = take_turn(grants.writable(options.drafts.path())) catch e {
    fail Problem { message: "{options.drafts.text()}: it can't be locked: {e.message}" }
  }

  exports = grants.readable(options.exports.path())
  names = find_exports(exports) catch e {
    check_other_folders(options)
    fail Problem { message: "{options.exports.text()}: {e.message}" }
  }

  past = read_past(options, exports, names)
  check_apart("EXPORTS", options.exports.path(), options.drafts.path())
  exit_code = certify_each(exports, drafts, names, past, target)
  if past is some(Past { is_whole: false, .. }) { trouble } else { exit_code }
}

fn read_target(text: Str) -> Number? {
  // The target is the number that was typed, and is above 0 and below 1.
  claim result
    == if Number.read(text) is some(typed) and 0 < typed.value() < Number.one().value() {
      some(typed)
    } else {
      none
    }

  target = try Number.read(text)
  if target.is_positive() and not Number.one().is_at_most(target) { target } else { none }
}

// Returns once no other run is using the drafts folder.
fn take_turn(folder: grants.Writable) -> Drafts {
  if bench.lock_drafts(folder, wait: false) is some(drafts) { return drafts }
  report("waiting for another run that's using the drafts folder")
  bench.lock_drafts(folder, wait: true) else fail bench.no_answer()
}

// A history may hold no exports, but a run needs some.
fn find_exports(exports: grants.Readable) -> List<Name> {
  claim if succeeds {
    last Bench.list_exports returned :ok(listed) and result == listed
  }

  names = bench.list_exports(exports)
  if names.is_empty() { fail Problem { message: "it has no export folders in it" } }
  names
}

// Returns none without --history.
fn read_past(options: Options, exports: grants.Readable, names: [Name]) -> Past? {
  folder = try options.history
  Past.read(folder.path(), options.drafts.path(), exports, names) catch e {
    fail in_history(folder, e)
  }
}

// A run that finds no exports still reports its history's problems first, and then any overlap.
fn check_other_folders(options: Options) {
  if options.history is some(folder) {
    _ = read_history(folder.path(), options.drafts.path()) catch e { fail in_history(folder, e) }
  }

  check_apart("EXPORTS", options.exports.path(), options.drafts.path())
}

fn in_history(folder: cli.File, problem: Problem) -> Problem {
  Problem { message: "history: {folder.text()}: {problem.message}" }
}
