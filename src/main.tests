// The scripts in test/ run the whole command. These cover what real files can't easily bring about.
import ./bench
import ./helpers { exact, resistor_export }

fn certify_resistor() -> Verdict {
  (exports, drafts) = (grants.readable("testdata/exports"), take_turn(grants.writable("drafts")))
  certify(exports, drafts, copy "resistor-88".bytes, none, exact("0.02"))
}

test "a verdict is returned once its draft is saved" {
  expect certify_resistor() == :passed
  expect Bench.write_draft.calls[0].args.text.contains("Instrument verdict          pass\n")
}

test "no verdict is returned if the draft may not have been saved" {
  full = Problem { message: "No space left on device" }
  Bench.write_draft.answer_next(each(:failed(full), :timed_out, :canceled, :malformed))
  expect certify_resistor() fails Problem { .. }
}

test "an answer that the port rejects leaves a draft with no verdict" {
  Bench.read_export.answer_next(:malformed)
  expect certify_resistor() fails Problem { message: "the Python module gave no valid answer" }
  expect Bench.write_draft.calls[0].args.text == """
    CALIBRATION CERTIFICATE (DRAFT)

    Export                      resistor-88
    Not assessed                the Python module gave no valid answer

    """
}

test "a draft over the cap never reaches Python" {
  huge = bench.Export { ..resistor_export(), model: "x".repeat(16 << 20) }
  Bench.read_export.answer_next(:ok(some(huge)))
  expect certify_resistor() fails Problem { message: "the draft would be over 16 MiB" }
  expect Bench.write_draft.calls.all(call => call.args.text.size < 200)
}

test "a run that can't lock the drafts folder doesn't get a turn" {
  no_locks = Problem { message: "No locks available" }
  Bench.lock_drafts.answer_next(each(:failed(no_locks), :timed_out, :canceled, :malformed))
  expect take_turn(grants.writable("drafts")) fails Problem { .. }
}

test "a target is above 0 and below 1" {
  expect read_target(each("0.02", "1e-100", "0.999")) is not none
  expect read_target(each("0", "1", "2", "-0.02", "2%", "")) is none
}
