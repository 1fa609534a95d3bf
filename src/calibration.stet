// Turns what Python read from an export into exact numbers, and assesses each quantity.
import ./acceptance { Quantity }
import ./assessment { Assessment, Measurement, Reading, Verdict }
import ./bench { Export, ExportedQuantity, ExportedReading, Problem }
import ./number { Number }
import ./risk { Deviation }

pub data Calibration { model: Text, serial: Text, date: Text, assessments: List<Assessment> }

// One bad number fails the whole export, since a verdict without it could be a wrong pass.
pub fn Calibration.of(found: Export, target: Number) -> Calibration {
  assessments = found.quantities.map(quantity => Assessment.new(measurement_of(quantity), target))
  Calibration { model: found.model, serial: found.serial, date: found.date, assessments }
}

pub fn Calibration.verdict(self) -> Verdict { assessment.instrument_verdict(@assessments) }

fn measurement_of(exported: ExportedQuantity) -> Measurement {
  place = "quantities.csv, line {exported.line}"
  quantity = Quantity.new(
    lower: Number.read(exported.lower) else fail not_a_number(place, "lower"),
    upper: Number.read(exported.upper) else fail not_a_number(place, "upper"),
    resolution: Number.read(exported.resolution) else fail not_a_number(place, "resolution"),
    spread: Deviation.of(exported.spread) else fail out_of_range(place, "spread"),
    uncertainty: Deviation.of(exported.uncertainty)
      else fail out_of_range(place, "standard_uncertainty"),
  ) catch acceptance.QuantityError(e) {
    fail Problem { message: "{place}: {e.message}" }
  }

  readings = exported.readings.map(reading => reading_of(reading))
  Measurement { name: exported.name, unit: exported.unit, quantity, readings }
}

fn reading_of(exported: ExportedReading) -> Reading {
  Reading.read(exported.text)
    else fail not_a_number("readings.csv, line {exported.line}", "reading")
}

fn not_a_number(place: Str, column: Str) -> Problem {
  rule = "a decimal number, with at most {number.places} digits on each side of the point"
  Problem { message: "{place}: {column} has to be {rule}" }
}

fn out_of_range(place: Str, column: Str) -> Problem {
  Problem { message: "{place}: {column} has to be from 1e-100 to 1e100" }
}
