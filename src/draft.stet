// The text of a certificate draft.
import printf
import ./acceptance { Acceptance, Limits, Quantity }
import ./assessment { Assessment }
import ./calibration { Calibration }
import ./number { Number }

const title = "CALIBRATION CERTIFICATE (DRAFT)"

const legend = """
  pass: inside the acceptance limits.  fail: outside the tolerance limits.
  indeterminate: within tolerance but not accepted, or not read at all.
  """

pub fn of(export_name: Str, calibration: Calibration) -> Text {
  // **Whole draft.** It has the instrument's verdict, and a section for each quantity.
  claim result.contains(field("Instrument verdict", calibration.verdict().word))
  claim result.contains(sections(calibration.assessments))

  // **Named instrument.** It has the model, the serial and the date, which can't be blank.
  claim result.contains(field("Model", calibration.identity.model.value))
  claim result.contains(field("Serial", calibration.identity.serial.value))
  claim result.contains(field("Date", calibration.identity.date.value))

  var text = "{title}\n\n"
  text.add(field("Export", export_name))
  text.add(field("Model", calibration.identity.model.value))
  text.add(field("Serial", calibration.identity.serial.value))
  text.add(field("Date", calibration.identity.date.value))
  text.add(field("Instrument verdict", calibration.verdict().word))
  text.add(sections(calibration.assessments))
  text.add("\n{legend}\n")
  text
}

// Takes the place of a draft when an export can't be assessed, so that an old pass doesn't linger.
pub fn not_assessed(export_name: Str, reason: Str) -> Text {
  "{title}\n\n" + field("Export", export_name) + field("Not assessed", reason)
}

fn sections(assessments: [Assessment]) -> Text {
  claim result.bytes == assessments.flat_map(assessment => "\n{section(assessment)}".bytes)

  var text = ""
  for assessment in assessments { text.add("\n{section(assessment)}") }
  text
}

fn section(assessment: Assessment) -> Text {
  // It shows the limits that the readings were judged by, or says that there are none.
  claim result.contains(field("  Acceptance limits", match assessment.acceptance {
    :met(choice) =>
      limits_text(choice.limits, assessment.measurement.quantity.resolution.places_needed())
    :too_risky(_) | :no_step_in_tolerance => "none: unable to meet the target"
    :too_little_history => "none: too little history"
  }))

  claim result.contains(field("  Quantity verdict", assessment.verdict().word))
  claim result.ends_with(reading_lines(assessment))

  measurement = assessment.measurement
  quantity = measurement.quantity
  var text = field("Quantity", measurement.name)
  text.add(field("  Unit", measurement.unit))
  text.add(field("  Standard uncertainty", "{quantity.uncertainty}"))
  text.add(population_lines(assessment))
  text.add(field("  Resolution", quantity.resolution.text()))
  text.add(field("  Tolerance limits", limits_text(quantity.tolerance, tolerance_places(quantity))))
  text.add(
    field("  Acceptance limits", acceptance_text(assessment.acceptance, quantity.resolution))
  )
  text.add(field("  False-accept target", probability_text(assessment.target)))
  text.add(field("  False-accept probability", risk_text(assessment.acceptance)))
  text.add(field("  Quantity verdict", assessment.verdict().word))
  if measurement.readings.is_empty() { text.add(field("  Readings", "none")) }
  text.add(reading_lines(assessment))
  text
}

fn population_lines(assessment: Assessment) -> Text {
  (mean, spread) = match assessment.basis {
    :learned(estimate) => {
      places = tolerance_places(assessment.measurement.quantity) + 2
      (estimate.mean_text(places), estimate.spread_text(places))
    }
    :stated(stated) => ("taken as centered", "{stated}")
    :unknown => ("unknown", "unknown")
  }

  sample = assessment.sample else return field("  Past spread", spread)
  count = if assessment.basis is :learned(_) { "{sample.count}" } else { "{sample.count}, too few" }
  field("  Past calibrations", count) + field("  Past mean", mean) + field("  Past spread", spread)
}

fn reading_lines(assessment: Assessment) -> Text {
  // **Every reading.** Each has one line, in order, with its own verdict.
  claim result.bytes == assessment.measurement.readings.flat_map(
    reading => field("  Reading {reading.text}", assessment.verdict_of(reading).word).bytes
  )

  var text = ""
  for reading in assessment.measurement.readings {
    text.add(field("  Reading {reading.text}", assessment.verdict_of(reading).word))
  }

  text
}

// A value may come from a station's file, and a line break in it could forge a verdict's line.
fn field(label: Str, value: Str) -> Text {
  "{label.pad_end(26)}  {printf.replace_control_chars(value)}\n"
}

fn limits_text(limits: Limits, places: Size) -> Text {
  "{limits.lower.text(places)} to {limits.upper.text(places)}"
}

// Both tolerance limits keep all their digits, and have at least as many as the display.
fn tolerance_places(quantity: Quantity) -> Size {
  tolerance = quantity.tolerance
  max(
    quantity.resolution.places_needed(),
    max(tolerance.lower.places_needed(), tolerance.upper.places_needed()),
  )
}

fn acceptance_text(acceptance: Acceptance, resolution: Number) -> Text {
  match acceptance {
    :met(choice) => limits_text(choice.limits, resolution.places_needed())
    :too_risky(_) | :no_step_in_tolerance => "none: unable to meet the target"
    :too_little_history => "none: too little history"
  }
}

fn risk_text(acceptance: Acceptance) -> Text {
  match acceptance {
    :met(choice) => "at most {probability_text(choice.risk)}"
    :too_risky(least_risk) => "{probability_text(least_risk)} at the narrowest limits"
    :no_step_in_tolerance => "none: no multiple of the resolution is within tolerance"
    :too_little_history => "unknown"
  }
}

// This is exact too, but has an exponent in place of a long run of zeros.
fn probability_text(probability: Number) -> Text {
  plain = probability.text()
  if not plain.starts_with("0.000000") { return plain }
  fraction = plain.trim_prefix("0.")
  digits = fraction.trim_start_chars("0")
  mantissa = "{digits.first_bytes(1)}.{digits.last_bytes(digits.size - 1)}"
  "{mantissa.trim_suffix(".")}e-{fraction.size - digits.size + 1}"
}
