// The scripts in test/ run the whole command. These cover what real files can't easily bring about.
import ./helpers { exact, resistor_export }

fn certify_resistor() -> Verdict {
  drafts = bench.lock_drafts(grants.writable("drafts"), wait: false) else panic("nobody has it")
  certify(
    grants.readable("testdata/exports"),
    drafts,
    copy "resistor-88".bytes,
    none,
    exact("0.02"),
  )
}

test "a verdict is returned once its draft is saved" {
  expect certify_resistor() == :passed
  expect Bench.write_draft.calls[0].args.text.contains("Instrument verdict          pass\n")
}

test "no verdict is returned if the draft may not have been saved" {
  full = Problem { message: "No space left on device" }
  Bench.write_draft.answer_next(each(:failed(full), :timed_out, :canceled, :malformed))
  expect certify_resistor() fails Problem { .. }
}

test "an answer that the port rejects leaves a draft with no verdict" {
  Bench.read_export.answer_next(:malformed)
  expect certify_resistor() fails Problem { message: "the Python module gave no valid answer" }
  expect Bench.write_draft.calls[0].args.text == """
    CALIBRATION CERTIFICATE (DRAFT)

    Export                      resistor-88
    Not assessed                the Python module gave no valid answer

    """
}

test "a draft over the cap never reaches Python" {
  huge = bench.Export { ..resistor_export(), model: "x".repeat(16 << 20) }
  Bench.read_export.answer_next(:ok(:found(huge)))
  expect certify_resistor() fails Problem { message: "the draft would be over 16 MiB" }
  expect Bench.write_draft.calls.all(call => call.args.text.size < 200)
}
