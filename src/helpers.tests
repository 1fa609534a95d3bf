import ./acceptance { Quantity }
import ./assessment { Assessment, Measurement, Reading }
import ./bench { Export, ExportedQuantity, ExportedReading }
import ./number { Number }
import ./risk
import ./sample { Sample }

pub fn exact(text: Str) -> Number { Number.read(text) else panic("a test's number is valid") }

// Takes each value, with how many times it occurs.
pub fn sample_of(values: [(Str, Int)]) -> Sample {
  var sample = Sample.empty()
  for (text, times) in values {
    for _ in 0..times { sample = sample.plus(exact(text)) }
  }

  sample
}

// The resistor example of JCGM 106.
pub fn resistor(resolution: Str = "0.001", spread: risk.Deviation? = 0.12) -> Quantity {
  Quantity.new(exact("1499.8"), exact("1500.2"), exact(resolution), spread, 0.04)
}

// Its tolerance has a digit more than its display.
pub fn coarse_meter() -> Quantity {
  Quantity.new(exact("9.9986"), exact("10.0014"), exact("0.001"), 0.0007, 0.0001)
}

pub fn assessed(
  texts: [Str],
  target: Str,
  sample: Sample? = none,
  quantity: Quantity = resistor(),
) -> Assessment {
  readings = texts.map(text => Reading.read(text) else panic("a test's reading is valid"))
  measurement = Measurement { name: "R1", unit: "ohm", quantity, readings }
  Assessment.new(measurement, sample, exact(target))
}

// What testdata/exports/resistor-88 holds.
pub fn resistor_export(uncertainty: F64 = 0.04, spread: F64? = 0.12) -> Export {
  resistance = ExportedQuantity {
    line: 2,
    name: "Resistance",
    unit: "ohm",
    lower: "1499.8",
    upper: "1500.2",
    resolution: "0.001",
    uncertainty,
    spread,
    readings: [ExportedReading { line: 2, text: "+1.500031E+03" }],
  }

  Export {
    model: "SR-1500 resistor",
    serial: "88",
    date: "2027-01-06",
    reading_count: none,
    quantities: [resistance],
    stamp: "",
  }
}

// An export with a tolerance of -1 to 1.
pub fn voltmeter(serial: Str, readings: [Str]) -> Export {
  voltage = ExportedQuantity {
    line: 2,
    name: "V",
    unit: "mV",
    lower: "-1",
    upper: "1",
    resolution: "0.01",
    uncertainty: 0.125,
    spread: 0.25,
    readings: readings.map(text => ExportedReading { line: 2, text }),
  }

  Export {
    model: "M1",
    serial,
    date: "2027-01-06",
    reading_count: none,
    quantities: [voltage],
    stamp: "",
  }
}
