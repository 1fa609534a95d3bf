import ./acceptance { Quantity }
import ./assessment { Assessment, Measurement, Reading }
import ./number { Number }

pub fn exact(text: Str) -> Number { Number.read(text) else panic("a test's number is valid") }

// The resistor example of JCGM 106.
pub fn resistor(resolution: Str = "0.001") -> Quantity {
  Quantity.new(exact("1499.8"), exact("1500.2"), exact(resolution), 0.12, 0.04)
}

pub fn assessed(texts: [Str], target: Str) -> Assessment {
  readings = texts.map(text => Reading.read(text) else panic("a test's reading is valid"))
  measurement = Measurement { name: "R1", unit: "ohm", quantity: resistor(), readings }
  Assessment.new(measurement, exact(target))
}
