// These tests call the real Python, in its sandbox.
import grants
import sim
import tasks
import ./helpers { resistor_export }

test "the export folders are listed in order" {
  :ok(names) = Bench.list_exports(grants.readable("testdata/exports")) else panic("it's readable")
  expect names.map(name => name.utf8_lossy()) == ["dmm-1042", "gauge-7", "resistor-88"]
}

fn read_named(name: Str) -> Bench.read_export {
  Bench.read_export(grants.readable("testdata/exports"), copy name.bytes, allow_blank_spread: false)
}

test "an export's numbers arrive as the station wrote them" {
  :ok(:found(found)) = read_named("resistor-88") else panic("it's readable")
  expect found == Export { ..resistor_export(), stamp: found.stamp }
}

test "a missing export is gone" { expect read_named("none") == :ok(:gone) }

test "a missing file is a problem that names it" {
  expect Bench.read_export(grants.readable("testdata"), copy "exports".bytes, false)
    == :failed(Problem { message: "instrument.csv: No such file or directory" })
}

// Stands in for a Python module that has lost its own check.
type CarelessBench { answer: Export }

CarelessBench is Bench {
  fn lock_drafts(self, _folder: grants.Writable, _wait: Bool) -> Bench.lock_drafts { :ok(none) }

  fn list_exports(self, _exports: grants.Readable) -> Bench.list_exports { :ok([]) }

  fn stamp_export(self, _exports: grants.Readable, _name: Name) -> Bench.stamp_export { :ok("") }

  fn read_export(
    self,
    _exports: grants.Readable,
    _name: Name,
    _allow_blank_spread: Bool,
  ) -> Bench.read_export {
    :ok(:found(@answer))
  }

  fn write_draft(self, _drafts: Drafts, _name: Name, _text: DraftText) -> Bench.write_draft { :ok }
}

fn gets_past(answer: Export) -> Bool {
  tasks.isolated(() => {
    with Bench = CarelessBench { answer } { read_named("resistor-88") is :ok(_) }
  }) catch tasks.StopReport(_) {
    false
  }
}

// The guard panics, since the module is meant to have refused such an export itself.
test "an uncertainty or a spread that isn't positive and finite doesn't get past the port" {
  bad = each(0.0, -0.04, F64.infinity(), F64.nan())
  expect gets_past(resistor_export())
  sim.allow_panics(1)
  expect not gets_past(each(resistor_export(bad), resistor_export(spread: bad)))
}

test "nor does a blank spread, where it isn't allowed" {
  sim.allow_panics(1)
  expect not gets_past(resistor_export(spread: none))
}

expect Name.of(copy "dmm 1.a".bytes) is not none

test "a name can't lead out of its folder" {
  expect Name.of(copy each("", ".", "..", "../a", "a/b", "/a").bytes) is none
}
