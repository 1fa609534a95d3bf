// Turns what Python read from an export into exact numbers, and assesses each quantity.
import unicode
import ./acceptance { Quantity }
import ./assessment { Assessment, Measurement, Reading, Verdict }
import ./bench { Export, ExportedQuantity, ExportedReading, Problem }
import ./number { Number }
import ./risk { Deviation }

// Text that isn't blank once trimmed.
pub type Filled = Text where not unicode.trim(it).is_empty()

pub data Calibration { model: Filled, serial: Filled, date: Filled, assessments: List<Assessment> }

// Says that this is the export's instrument, with each of its quantities held to the target.
pub spec fn Calibration.is_of(self, found: Export, target: Number) -> Bool {
  @model == found.model
    and @serial == found.serial
    and @date == found.date
    and @assessments.size == found.quantities.size
    and every at in 0..@assessments.size {
      @assessments[at].target == target
        and matches(@assessments[at].measurement, found.quantities[at])
    }
}

// Says that each column is in its place, and each reading is there as the station wrote it.
pub spec fn matches(measurement: Measurement, exported: ExportedQuantity) -> Bool {
  quantity = measurement.quantity
  measurement.name == exported.name
    and measurement.unit == exported.unit
    and Number.read(exported.lower) == some(quantity.tolerance.lower)
    and Number.read(exported.upper) == some(quantity.tolerance.upper)
    and Number.read(exported.resolution) == some(quantity.resolution)
    and quantity.spread == exported.spread
    and quantity.uncertainty == exported.uncertainty
    and measurement.readings.size == exported.readings.size
    and every at in 0..exported.readings.size {
      measurement.readings[at].text == exported.readings[at].text
    }
}

pub spec fn is_valid(exported: ExportedQuantity) -> Bool {
  Number.read(exported.lower) is some(lower)
    and Number.read(exported.upper) is some(upper)
    and lower.value() < upper.value()
    and Number.read(exported.resolution) is some(resolution)
    and resolution.value() > 0
    and 1e-100 <= exported.spread <= 1e100
    and 1e-100 <= exported.uncertainty <= 1e100
    and every reading in exported.readings { Number.read(reading.text) is not none }
}

// Says that each reading is within tolerance, going only by the text that the station wrote.
pub spec fn is_in_tolerance(exported: ExportedQuantity) -> Bool {
  every reading in exported.readings {
    Number.read(exported.lower) is some(lower)
      and Number.read(exported.upper) is some(upper)
      and Number.read(reading.text) is some(number)
      and lower.value() <= number.value() <= upper.value()
  }
}

pub spec fn is_identified(found: Export) -> Bool {
  unicode.trim(found.model).size > 0
    and unicode.trim(found.serial).size > 0
    and unicode.trim(found.date).size > 0
}

// Says that the text is this count, in the digits 0 to 9 alone.
pub spec fn spells(text: Str, count: Int) -> Bool {
  text.size > 0
    and every byte in text.bytes { '0' <= byte <= '9' }
    and value_of_digits(text.bytes, 10) == count
}

pub spec fn is_count_right(found: Export) -> Bool {
  if found.reading_count is some(stated) {
    spells(stated, found.quantities.sum(exported => exported.readings.size))
  } else {
    true
  }
}

// One bad number fails the whole export, since a verdict without it could be a wrong pass.
pub fn Calibration.of(found: Export, target: Number) -> Calibration {
  // **Nothing lost.** It has the export's quantities and readings, in order, and no others.
  claim if succeeds { result.is_of(found, target) }

  // **No bad pass.** An instrument passes only if each quantity was read, and the station wrote no
  // reading that's out of tolerance. It fails exactly when the station did write one.
  claim if succeeds and result.verdict() == :passed {
    found.quantities.size > 0 and every exported in found.quantities {
      exported.readings.size > 0 and is_in_tolerance(exported)
    }
  }

  claim if succeeds {
    (result.verdict() == :failed)
      == any exported in found.quantities { not is_in_tolerance(exported) }
  }

  // **No lost reading.** If the station states a count, exactly that many readings are assessed.
  claim if succeeds and found.reading_count is some(stated) {
    spells(stated, result.assessments.sum(assessment => assessment.measurement.readings.size))
  }

  // **No needless refusal.** It fails only for a blank identity, a wrong count or a bad number.
  claim succeeds
    == (is_identified(found)
      and is_count_right(found)
      and every exported in found.quantities { is_valid(exported) })

  model = Filled.of(found.model) else fail blank("model")
  serial = Filled.of(found.serial) else fail blank("serial")
  date = Filled.of(found.date) else fail blank("date")
  check_count(found)

  assessments = found.quantities.map(quantity => Assessment.new(measurement_of(quantity), target))
  prove every at in 0..assessments.size {
    (assessments[at].verdict() != :failed) == is_in_tolerance(found.quantities[at])
  } by {
    fails_out_of_tolerance(assessments[at], found.quantities[at])
  }

  Calibration { model, serial, date, assessments }
}

proof fn fails_out_of_tolerance(assessment: Assessment, exported: ExportedQuantity) {
  require matches(assessment.measurement, exported)
  claim (assessment.verdict() != :failed) == is_in_tolerance(exported)

  readings = assessment.measurement.readings
  prove every at in 0..readings.size {
    Number.read(exported.readings[at].text) == some(readings[at].number)
  }
}

pub fn Calibration.verdict(self) -> Verdict { assessment.instrument_verdict(@assessments) }

// A file that's cut short at the end of a line looks whole, so only the station's count can tell.
fn check_count(found: Export) {
  claim succeeds == is_count_right(found)

  stated = found.reading_count else return
  if stated.is_empty() or not stated.bytes.all(byte => byte.is_digit()) {
    fail Problem { message: "instrument.csv: reading_count has to be written in the digits 0 to 9" }
  }

  count = found.quantities.sum(exported => exported.readings.size)
  if stated.parse_digits(10) != some(count) {
    fail Problem {
      message: "instrument.csv: reading_count is {stated}, but readings.csv has {count}",
    }
  }
}

fn measurement_of(exported: ExportedQuantity) -> Measurement {
  claim succeeds == is_valid(exported)
  claim if succeeds { matches(result, exported) }

  place = "quantities.csv, line {exported.line}"
  quantity = Quantity.new(
    lower: Number.read(exported.lower) else fail not_a_number(place, "lower"),
    upper: Number.read(exported.upper) else fail not_a_number(place, "upper"),
    resolution: Number.read(exported.resolution) else fail not_a_number(place, "resolution"),
    spread: Deviation.of(exported.spread) else fail out_of_range(place, "spread"),
    uncertainty: Deviation.of(exported.uncertainty)
      else fail out_of_range(place, "standard_uncertainty"),
  ) catch acceptance.QuantityError(e) {
    fail Problem { message: "{place}: {e.message}" }
  }

  readings = exported.readings.map(reading => reading_of(reading))
  Measurement { name: exported.name, unit: exported.unit, quantity, readings }
}

fn reading_of(exported: ExportedReading) -> Reading {
  claim succeeds == (Number.read(exported.text) is not none)
  claim if succeeds { result.text == exported.text }

  Reading.read(exported.text)
    else fail not_a_number("readings.csv, line {exported.line}", "reading")
}

fn blank(column: Str) -> Problem { Problem { message: "instrument.csv: {column} is blank" } }

fn not_a_number(place: Str, column: Str) -> Problem {
  rule = "a decimal number, with at most {number.places} digits on each side of the point"
  Problem { message: "{place}: {column} has to be {rule}" }
}

fn out_of_range(place: Str, column: Str) -> Problem {
  Problem { message: "{place}: {column} has to be from 1e-100 to 1e100" }
}
