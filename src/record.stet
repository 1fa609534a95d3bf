// Turns what Python read from an export into exact numbers, or else refuses the export.
import unicode
import ./acceptance { Quantity }
import ./assessment { Measurement, Reading }
import ./bench { Export, ExportedQuantity, ExportedReading, Problem }
import ./number { Number }
import ./risk { Deviation }

// Text that isn't blank once trimmed.
pub type Filled = Text where not unicode.trim(it).is_empty()

// Tells one calibration from another. The texts are shared, since a history refers to them for each
// quantity.
pub data Identity { model: Frozen<Filled>, serial: Frozen<Filled>, date: Frozen<Filled> }

pub spec fn Identity.is_of(self, found: Export) -> Bool {
  @model.value == found.model and @serial.value == found.serial and @date.value == found.date
}

pub data Record { identity: Identity, measurements: List<Measurement> }

// Says that each column is in its place, and each reading is there as the station wrote it.
pub spec fn matches(measurement: Measurement, exported: ExportedQuantity) -> Bool {
  quantity = measurement.quantity
  measurement.name == exported.name
    and measurement.unit == exported.unit
    and Number.read(exported.lower) == some(quantity.tolerance.lower)
    and Number.read(exported.upper) == some(quantity.tolerance.upper)
    and Number.read(exported.resolution) == some(quantity.resolution)
    and (quantity.spread is none) == (exported.spread is none)
    and (if quantity.spread is some(spread) { exported.spread == some(spread) } else { true })
    and quantity.uncertainty == exported.uncertainty
    and measurement.readings.size == exported.readings.size
    and every at in 0..exported.readings.size {
      measurement.readings[at].text == exported.readings[at].text
    }
}

pub spec fn is_valid(exported: ExportedQuantity) -> Bool {
  Number.read(exported.lower) is some(lower)
    and Number.read(exported.upper) is some(upper)
    and lower.value() < upper.value()
    and Number.read(exported.resolution) is some(resolution)
    and resolution.value() > 0
    and (if exported.spread is some(spread) { 1e-100 <= spread <= 1e100 } else { true })
    and 1e-100 <= exported.uncertainty <= 1e100
    and every reading in exported.readings { Number.read(reading.text) is not none }
}

pub spec fn is_identified(found: Export) -> Bool {
  unicode.trim(found.model).size > 0
    and unicode.trim(found.serial).size > 0
    and unicode.trim(found.date).size > 0
}

// Says that the text is this count, in the digits 0 to 9 alone.
pub spec fn spells(text: Str, count: Int) -> Bool {
  text.size > 0
    and every byte in text.bytes { '0' <= byte <= '9' }
    and value_of_digits(text.bytes, 10) == count
}

pub spec fn is_count_right(found: Export) -> Bool {
  if found.reading_count is some(stated) {
    spells(stated, found.quantities.sum(exported => exported.readings.size))
  } else {
    true
  }
}

pub spec fn is_sound(found: Export) -> Bool {
  is_identified(found)
    and is_count_right(found)
    and every exported in found.quantities { is_valid(exported) }
}

// One bad number fails the whole export, since a verdict without it could be a wrong pass.
pub fn Record.of(found: Export) -> Record {
  claim succeeds == is_sound(found)
  claim if succeeds {
    result.identity.is_of(found)
      and result.measurements.size == found.quantities.size
      and every at in 0..found.quantities.size {
        matches(result.measurements[at], found.quantities[at])
      }
  }

  identity = identity_of(found)
  check_count(found)

  measurements = found.quantities.map(exported => measurement_of(exported))
  Record { identity, measurements }
}

fn identity_of(found: Export) -> Identity {
  claim succeeds == is_identified(found)
  claim if succeeds { result.is_of(found) }

  Identity {
    model: Frozen.of(Filled.of(found.model) else fail blank("model")),
    serial: Frozen.of(Filled.of(found.serial) else fail blank("serial")),
    date: Frozen.of(Filled.of(found.date) else fail blank("date")),
  }
}

// A file that's cut short at the end of a line looks whole, so only the station's count can tell.
fn check_count(found: Export) {
  claim succeeds == is_count_right(found)

  stated = found.reading_count else return
  if stated.is_empty() or not stated.bytes.all(byte => byte.is_digit()) {
    fail Problem { message: "instrument.csv: reading_count has to be written in the digits 0 to 9" }
  }

  count = found.quantities.sum(exported => exported.readings.size)
  if stated.parse_digits(10) != some(count) {
    fail Problem {
      message: "instrument.csv: reading_count is {stated}, but readings.csv has {count}",
    }
  }
}

fn measurement_of(exported: ExportedQuantity) -> Measurement {
  claim succeeds == is_valid(exported)
  claim if succeeds { matches(result, exported) }

  place = "quantities.csv, line {exported.line}"
  quantity = Quantity.new(
    lower: Number.read(exported.lower) else fail not_a_number(place, "lower"),
    upper: Number.read(exported.upper) else fail not_a_number(place, "upper"),
    resolution: Number.read(exported.resolution) else fail not_a_number(place, "resolution"),
    spread: exported.spread.map(
      spread => Deviation.of(spread) else fail out_of_range(place, "spread")
    ),
    uncertainty: Deviation.of(exported.uncertainty)
      else fail out_of_range(place, "standard_uncertainty"),
  ) catch acceptance.QuantityError(e) {
    fail Problem { message: "{place}: {e.message}" }
  }

  readings = exported.readings.map(reading => reading_of(reading))
  Measurement { name: exported.name, unit: exported.unit, quantity, readings }
}

fn reading_of(exported: ExportedReading) -> Reading {
  claim succeeds == (Number.read(exported.text) is not none)
  claim if succeeds { result.text == exported.text }

  Reading.read(exported.text)
    else fail not_a_number("readings.csv, line {exported.line}", "reading")
}

fn blank(column: Str) -> Problem { Problem { message: "instrument.csv: {column} is blank" } }

fn not_a_number(place: Str, column: Str) -> Problem {
  rule = "a decimal number, with at most {number.places} digits on each side of the point"
  Problem { message: "{place}: {column} has to be {rule}" }
}

fn out_of_range(place: Str, column: Str) -> Problem {
  Problem { message: "{place}: {column} has to be from 1e-100 to 1e100" }
}
