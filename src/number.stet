// Exact decimal numbers. Whatever is compared with a limit is one of these, and never a float.
import big { Integer, Nat }
import decimal { Written }

// How many digits a number may have on each side of its point. Some limit is needed, since a text
// as short as 1e999999999 could otherwise fill the memory.
pub const places = 100

// The number is `units` times 10^-places. All have the same scale, so they compare as integers.
pub type Number { pub readonly units: Integer }

// The number as a count of units, for claims.
pub spec fn Number.value(self) -> Int { @units.value() }

pub spec fn Number.is_multiple_of(self, step: Number) -> Bool {
  step.value() > 0 and @value() % step.value() == 0
}

pub proof fn Number.equals_by_value(self, other: Number) {
  claim (self == other) == (@value() == other.value())

  @units.equals_by_value(other.units)
}

// The count of units that a number's sign, digits and exponent stand for.
pub spec fn written_value(written: Written) -> Int {
  digits = value_of_digits(written.whole.bytes + written.fraction.bytes, 10)
  size = digits * big.power(10, places + written.exponent - written.fraction.size)
  if written.is_negative { -size } else { size }
}

// Reads text such as "-12.50" or "+1.2E-07". A number with too many digits is refused, not rounded.
pub fn Number.read(text: Str) -> Number? {
  // **Exact readings.** Every digit counts, and none lies beyond the last place.
  claim if result is some(number) {
    decimal.split(text) is some(written)
      and written.fraction.size - written.exponent <= places
      and number.value() == written_value(written)
  }

  // **No needless refusal.** Any number that fits is read.
  claim if decimal.split(text) is some(written) {
    (result is not none)
      == (written.whole.size + written.exponent <= 100
        and written.fraction.size - written.exponent <= 100)
  }

  written = try decimal.split(text)
  if written.scale() < -places or written.whole.size + written.exponent > places { return none }
  digits = try Nat.parse_decimal(written.whole + written.fraction)
  Number.scaled(Integer.from_sign_and_magnitude(written.is_negative, digits), written.scale())
}

// Returns `digits` times 10^`exponent`.
pub fn Number.scaled(digits: Integer, exponent: Int) -> Number {
  require -places <= exponent <= places
  claim result.value() == digits.value() * big.power(10, places + exponent)

  Number { units: digits.mul(Integer.from_int(10).pow(places + exponent)) }
}

pub fn Number.zero() -> Number {
  claim result.value() == 0

  Number { units: Integer.from_int(0) }
}

pub fn Number.one() -> Number {
  claim result.value() == big.power(10, places)

  Number.scaled(Integer.from_int(1), 0)
}

pub fn Number.is_positive(self) -> Bool {
  claim result == (@value() > 0)

  @units.compare(Integer.from_int(0)) > 0
}

pub fn Number.is_at_most(self, other: Number) -> Bool {
  claim result == (@value() <= other.value())

  @units.compare(other.units) <= 0
}

pub fn Number.plus(self, other: Number) -> Number {
  claim result.value() == @value() + other.value()

  Number { units: @units.add(other.units) }
}

pub fn Number.minus(self, other: Number) -> Number {
  claim result.value() == @value() - other.value()

  Number { units: @units.sub(other.units) }
}

// Returns the highest multiple of `step` that's at most the number.
pub fn Number.round_down(self, step: Number) -> Number {
  require step.is_positive()
  claim result.is_multiple_of(step) and result.value() <= @value() < result.value() + step.value()

  division = @units.div_rem_floor(step.units) else panic("the step isn't zero")
  Number { units: step.units.mul(division.quotient) }
}

// Returns the lowest multiple of `step` that's at least the number.
pub fn Number.round_up(self, step: Number) -> Number {
  require step.is_positive()
  claim result.is_multiple_of(step) and result.value() - step.value() < @value() <= result.value()

  below = @round_down(step)
  if @is_at_most(below) { below } else { below.plus(step) }
}

// Halves the number, and rounds that down to a multiple of `step`.
pub fn Number.half_in_steps(self, step: Number) -> Number {
  require step.is_positive()
  claim 2 * result.value() <= @value() < 2 * (result.value() + step.value())
  claim if @value() >= 0 { result.value() >= 0 and result.is_multiple_of(step) }

  division = @units.div_rem_floor(step.units.add(step.units)) else panic("the step isn't zero")
  Number { units: step.units.mul(division.quotient) }
}

// Returns the nearest float.
pub fn Number.float(self) -> F64 {
  @units.divide_to_float(Number.one().units) else panic("a number is far below 1e308")
}

// How many digits it takes after the point to write the number exactly.
pub fn Number.places_needed(self) -> Size { @all_digits().1.trim_end_chars("0").size }

// Writes the number exactly, with zeros added to make at least `min_places` digits after the point.
pub fn Number.text(self, min_places: Size = 0) -> Text {
  require min_places <= places

  sign = if @units.negative { "-" } else { "" }
  (whole, fraction) = @all_digits()
  shown = fraction.first_bytes(max(min_places, @places_needed()))
  if shown.is_empty() { "{sign}{whole}" } else { "{sign}{whole}.{shown}" }
}

// Returns the digits before the point, and all `places` of those after it.
fn Number.all_digits(self) -> (Text, Text) {
  digits = @units.magnitude.decimal().pad_start(places + 1, '0')
  (digits.first_bytes(digits.size - places), digits.last_bytes(places))
}
