// The population's false-accept probability: the chance that a unit is out of tolerance, and yet
// is measured inside the acceptance window. True values are normal, and a measurement adds a normal
// error.
import big { Integer }
import math { tau }
import ./number { Number }

// A standard deviation. Its range is that of a Number, which keeps every ratio below finite.
pub type Deviation = F64 where 1e-100 <= it <= 1e100

// A spread that's worked out from Numbers can be a little beyond their range, at either end.
pub type Spread = F64 where 1e-101 <= it <= 1e101

// The mean is given by how far it's inside each tolerance limit, or outside if negative. As a float
// of its own, it could lose the digits that tell it from the limits.
pub data Population { above_lower: F64, below_upper: F64, spread: Spread }

// `window` follows from the fields before it. It's given anyway, since subtracting them as
// floats could lose a narrow window altogether.
pub data Setup {
  population: Population,
  // how far each end of the window is inside the tolerance, or outside if negative
  lower_band: F64,
  upper_band: F64,
  window: F64,  // the width of the window
  uncertainty: Deviation,
}

// A normal tail beyond this many deviations is under 1e-116, and so far below any target.
const reach = 23.0

// A unit that's this many uncertainties inside the window is accepted, to a float's precision.
const certain = 9.0

// The integral's relative error is under 1e-8 in the tests, so adding this gives an upper bound.
const margin = 1e-6

const significant_digits = 4

// Returns the probability rounded up, so that the figure on a draft is the one that met the target.
pub fn upper_bound(setup: Setup) -> Number {
  // Neither the margin nor the rounding takes it above 1.
  claim result.value() <= Number.one().value()

  padded = max(probability(setup) * (1.0 + margin), F64.from_decimal(1, -number.places))
  magnitude = padded.log10().floor().to_int() else panic("a probability is finite")
  exponent = max(magnitude - (significant_digits - 1), -number.places)
  digits =
    (padded / F64.from_decimal(1, exponent)).ceil().to_int() else panic("a probability is finite")

  rounded = Number.scaled(Integer.from_int(digits), exponent)
  if rounded.is_at_most(Number.one()) { rounded } else { Number.one() }
}

fn probability(setup: Setup) -> F64 {
  population = setup.population
  too_high = one_side(setup, population.below_upper, setup.upper_band)
  is_symmetric =
    population.above_lower == population.below_upper and setup.lower_band == setup.upper_band
  too_low = if is_symmetric {
    too_high
  } else {
    one_side(setup, population.above_lower, setup.lower_band)
  }

  total = too_high + too_low
  if not (0.0 <= total <= 1.0 + margin) { panic("a probability is from 0 to 1") }
  total
}

// Adds up the accepted units above a tolerance limit that's `distance` above the mean, and
// `guard_band` above the window. Those below the lower limit are its mirror image.
fn one_side(setup: Setup, distance: F64, guard_band: F64) -> F64 {
  (spread, uncertainty) = (setup.population.spread, setup.uncertainty)
  limit = distance / spread

  // If the window reaches well beyond the tolerance, the nearest bad units are all accepted.
  // They're counted first, so that the integral covers only the part where acceptance falls off.
  overhang = max(-guard_band - certain * uncertainty, 0.0)
  always_accepted = normal_mass(limit, overhang / spread)

  // The integral starts this many spreads above the center, and uncertainties above the window.
  var above_center = limit + overhang / spread
  var above_window = max(guard_band / uncertainty, -certain)

  // A narrow population that's far out of tolerance would fall between the integral's points, so
  // the empty stretch before it is skipped.
  if above_center < -reach {
    above_window += (-reach - above_center) * spread / uncertainty
    above_center = -reach
  }

  length = min((reach - above_center) * spread, (reach - above_window) * uncertainty)
  sometimes_accepted = integral(max(length, 0.0), further => {
    density = normal_density(above_center + further / spread) / spread
    density * normal_mass(above_window + further / uncertainty, setup.window / uncertainty)
  })

  always_accepted + sometimes_accepted
}

fn normal_density(z: F64) -> F64 { (-z * z / 2.0).exp() / tau.sqrt() }

fn normal_tail(z: F64) -> F64 { (z / F64(2).sqrt()).erfc() / 2.0 }

// The chance that a standard normal value lies between `start` and `start + width`.
fn normal_mass(start: F64, width: F64) -> F64 {
  // The two tails of a thin slice would cancel each other out.
  if width * (1.0 + start.abs()) < 1e-4 { return normal_density(start + width / 2.0) * width }

  // So would two tails that are both close to 1.
  if start + width / 2.0 < 0.0 { return normal_tail(-start - width) - normal_tail(-start) }
  normal_tail(start) - normal_tail(start + width)
}

// The five-point Gauss-Legendre rule for -1 to 1, as positions and weights.
const gauss_points = [
  (-0.906179845938664, 0.23692688505618908),
  (-0.5384693101056831, 0.47862867049936647),
  (0.0, 0.5688888888888889),
  (0.5384693101056831, 0.47862867049936647),
  (0.906179845938664, 0.23692688505618908),
]

// With this many, a panel spans under two fifths of the smaller deviation.
const panels = 128

// Integrates `height` from 0 to `length`.
fn integral(length: F64, height: fn(F64) -> F64) -> F64 {
  half_panel = length / F64(panels) / 2.0
  var total = 0.0
  for panel in 0..panels {
    middle = F64(2 * panel + 1) * half_panel
    for (position, weight) in gauss_points {
      total += weight * half_panel * height(middle + position * half_panel)
    }
  }

  total
}
