// The scripts in test/ run the whole command.

test "a run that can't lock the drafts folder doesn't get a turn" {
  no_locks = Problem { message: "No locks available" }
  Bench.lock_drafts.answer_next(each(:failed(no_locks), :timed_out, :canceled, :malformed))
  expect take_turn(grants.writable("drafts")) fails Problem { .. }
}

test "a target is above 0 and below 1" {
  expect read_target(each("0.02", "1e-100", "0.999")) is not none
  expect read_target(each("0", "1", "2", "-0.02", "2%", "")) is none
}
