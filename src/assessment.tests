import ./helpers { assessed, coarse_meter }

// With this target, the acceptance limits are 1499.821 and 1500.179.
const target = "0.0099"

test "each side of each limit has its verdict, however close the reading is" {
  (reading, expected) = each(
    ("1499.79999999999999999999999", Verdict.failed),
    ("1499.8", Verdict.indeterminate),
    ("1499.82099999999999999999999", Verdict.indeterminate),
    ("1499.821", Verdict.passed),
    ("1.5E+03", Verdict.passed),
    ("1500.179", Verdict.passed),
    ("1500.17900000000000000000001", Verdict.indeterminate),
    ("1500.2", Verdict.indeterminate),
    ("1500.20000000000000000000001", Verdict.failed),
    ("-1500", Verdict.failed),
    ("9.9E37", Verdict.failed),
  )

  expect assessed([reading], target).verdict() == expected
}

test "a reading between two steps is judged as written" {
  (reading, expected) = each(
    ("9.9985", Verdict.failed),
    ("9.9986", Verdict.indeterminate),
    ("9.9989", Verdict.indeterminate),
    ("9.999", Verdict.passed),
    ("10.0004", Verdict.passed),
    ("10.001", Verdict.passed),
    ("10.0012", Verdict.indeterminate),
    ("10.00141", Verdict.failed),
  )

  expect assessed([reading], "0.02", quantity: coarse_meter()).verdict() == expected
}

test "a quantity that's unable to meet its target never passes, but can fail" {
  expect assessed(["1500"], "1e-30").verdict() == :indeterminate
  expect assessed(["1501"], "1e-30").verdict() == :failed
}

test "a quantity has the worst verdict of its readings" {
  expect assessed(["1500", "1500.1"], target).verdict() == :passed
  expect assessed(["1500", "1500.19", "1500"], target).verdict() == :indeterminate
  expect assessed(["1500.19", "1501", "1500"], target).verdict() == :failed
}

test "an instrument doesn't pass with a quantity that wasn't read" {
  (good, unread) = (assessed(["1500"], target), assessed([], target))
  expect instrument_verdict([good, good]) == :passed
  expect instrument_verdict([good, unread]) == :indeterminate
  expect instrument_verdict([unread, assessed(["0"], target)]) == :failed
  expect instrument_verdict([]) == :indeterminate
}
