// Gives a verdict to each reading, each quantity and the instrument.
import ./acceptance { Acceptance, Basis, Quantity }
import ./number { Number }
import ./sample { Sample }

pub table Verdict | word: Str {
  passed          | "pass"
  indeterminate   | "indeterminate"
  failed          | "fail"
}

pub type Reading { pub readonly text: Text, pub readonly number: Number }
  // The text that a draft shows is the number that was judged.
  claim Number.read(@text) == some(@number)

pub fn Reading.read(text: Str) -> Reading? {
  claim (result is none) == (Number.read(text) is none)
  claim if result is some(reading) { reading.text == text }

  Reading { text, number: try Number.read(text) }
}

// One quantity of an instrument, with the readings that the station took.
pub data Measurement { name: Text, unit: Text, quantity: Quantity, readings: List<Reading> }

pub type Assessment {
  pub readonly measurement: Measurement,
  pub readonly sample: Sample?,  // none if the run has no history
  pub readonly basis: Basis,
  pub readonly target: Number,
  pub readonly acceptance: Acceptance,
}
  claim @basis == @measurement.quantity.basis(@sample)
  claim @acceptance == acceptance_for(@measurement.quantity, @basis, @target)
  // **No guessing.** It gives up exactly when there are too few values, and no stated spread.
  claim (@acceptance is :too_little_history)
    == (@measurement.quantity.spread is none and (@sample?.count else 0) < 20)
  claim if @acceptance is :met(choice) {
    @measurement.quantity.tolerance.lower.value() <= choice.limits.lower.value()
      and choice.limits.upper.value() <= @measurement.quantity.tolerance.upper.value()
      and choice.risk.value() <= @target.value()
  }

pub fn Assessment.new(
  take measurement: Measurement,
  take sample: Sample?,
  target: Number,
) -> Assessment {
  claim identical(result.measurement, measurement)
    and result.sample == sample
    and result.target == target

  basis = measurement.quantity.basis(sample)
  acceptance = acceptance_for(measurement.quantity, basis, target)
  Assessment { measurement, sample, basis, target, acceptance }
}

pub fn acceptance_for(quantity: Quantity, basis: Basis, target: Number) -> Acceptance {
  claim (result is :too_little_history) == (basis is :unknown)

  population = quantity.population(basis) else return :too_little_history
  quantity.acceptance(population, target)
}

pub fn Assessment.verdict_of(self, reading: Reading) -> Verdict {
  spec value = reading.number.value()
  spec tolerance = @measurement.quantity.tolerance

  // **Pass.** A reading passes exactly when there are acceptance limits, and it's inside them.
  claim (result == :passed)
    == (@acceptance is :met(choice)
      and choice.limits.lower.value() <= value <= choice.limits.upper.value())

  // **Fail.** A reading fails exactly when it's out of tolerance, so no such reading passes.
  claim (result == :failed) == (value < tolerance.lower.value() or value > tolerance.upper.value())

  // **No risky pass.** Nothing passes under limits that miss the target.
  claim if result == :passed {
    @acceptance is :met(choice) and choice.risk.value() <= @target.value()
  }

  if @acceptance is :met(choice) and choice.limits.has(reading.number) { return :passed }
  if @measurement.quantity.tolerance.has(reading.number) { :indeterminate } else { :failed }
}

pub fn Assessment.verdict(self) -> Verdict {
  spec readings = @measurement.readings
  claim (result == :passed)
    == (readings.size > 0 and every reading in readings { @verdict_of(reading) == :passed })
  claim (result == :failed) == any reading in readings { @verdict_of(reading) == :failed }

  worst(@measurement.readings.map(reading => @verdict_of(reading)))
}

pub fn instrument_verdict(assessments: [Assessment]) -> Verdict {
  // **Whole instrument.** It passes only if each quantity does, and fails if any does.
  claim (result == :passed)
    == (assessments.size > 0
      and every assessment in assessments { assessment.verdict() == :passed })
  claim (result == :failed) == any assessment in assessments { assessment.verdict() == :failed }

  worst(assessments.map(assessment => assessment.verdict()))
}

// What was never measured can't pass.
fn worst(verdicts: [Verdict]) -> Verdict {
  if verdicts.has(:failed) { return :failed }
  if verdicts.is_empty() or verdicts.has(:indeterminate) { :indeterminate } else { :passed }
}
