import ./acceptance { Quantity }
import ./number { Number }

pub fn exact(text: Str) -> Number { Number.read(text) else panic("a test's number is valid") }

// The resistor example of JCGM 106.
pub fn resistor(resolution: Str = "0.001") -> Quantity {
  Quantity.new(exact("1499.8"), exact("1500.2"), exact(resolution), 0.12, 0.04)
}
