import ./helpers { assessed, exact, resistor_export, voltmeter }

test "each column of an export ends up in its place" {
  calibration = Calibration.of(resistor_export(), none, exact("0.005"))
  expect calibration.assessments[0].acceptance == assessed([], "0.005").acceptance
  expect calibration.assessments[0].measurement.readings.map(reading => reading.number)
    == [exact("1500.031")]
  expect calibration.verdict() == :passed
}

fn problem_after(damage: fn(edit ExportedQuantity)) -> Text {
  var found = resistor_export()
  damage(edit found.quantities[0])
  _ = Calibration.of(found, none, exact("0.02")) catch e { return e.message }
  "no problem"
}

test "a reading that isn't a number fails the export" {
  text = each("", "OVLD", "1500,1", "1500 ohm", "1e-101")
  expect problem_after((edit quantity) => quantity.readings.push(bench.ExportedReading {
    line: 7,
    text,
  })).starts_with("readings.csv, line 7: reading has to be a decimal number")
}

test "a bad quantity is reported with its line and column" {
  expect problem_after((edit quantity) => { quantity.upper = "" })
    .starts_with("quantities.csv, line 2: upper has to be a decimal number")
  expect problem_after((edit quantity) => { quantity.lower = "1501" })
    == "quantities.csv, line 2: lower has to be below upper"
  expect problem_after((edit quantity) => { quantity.resolution = "0" })
    == "quantities.csv, line 2: resolution has to be above 0"
  expect problem_after((edit quantity) => { quantity.uncertainty = 1e-200 })
    == "quantities.csv, line 2: standard_uncertainty has to be from 1e-100 to 1e100"
  expect problem_after((edit quantity) => { quantity.spread = 1e200 })
    == "quantities.csv, line 2: spread has to be from 1e-100 to 1e100"
}

// Returns the acceptance limits of a unit that's in its own history, with this many others at 0.9.
fn limits_among(others: Int, reading: Str) -> Text {
  own = voltmeter("own", [reading])
  var past = History.new()
  past.add(Record.of(own))
  for serial in 0..others { past.add(Record.of(voltmeter("{serial}", ["0.9"]))) }
  calibration = Calibration.of(own, past, exact("0.001"))
  :met(choice) = calibration.assessments[0].acceptance else panic("it can be met")
  "{choice.limits.lower.text()} to {choice.limits.upper.text()}, {choice.risk.text()}"
}

test "a calibration's own reading neither makes up the 20 values nor moves its limits" {
  (others, reading) = (each(19, 20), each("0.9", "-3", "1.01", "99"))
  expect limits_among(others, reading) == limits_among(others, "0")
  expect (limits_among(others, reading) == limits_among(0, "0")) == (others == 19)
}
