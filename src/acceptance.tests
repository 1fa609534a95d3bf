import random
import ./helpers { exact, resistor }

fn Quantity.stated(self) -> Population { @population(none) else panic("it has a spread") }

fn Quantity.as_stated(self, target: Number) -> Acceptance { @acceptance(@stated(), target) }

fn summary(acceptance: Acceptance) -> Text {
  match acceptance {
    :met(choice) => "{choice.limits.lower.text()} to {choice.limits.upper.text()}"
    :unable(_) => "unable"
  }
}

// JCGM 106 finds a risk of about 1% for limits of 1499.82 and 1500.18.
expect summary(resistor("0.0001").as_stated(exact("0.0099"))) == "1499.82 to 1500.18"

test "limits that already meet the target aren't narrowed" {
  expect summary(resistor().as_stated(exact("0.02"))) == "1499.8 to 1500.2"
}

test "a risk that equals the target meets it" {
  :met(choice) = resistor().as_stated(exact("0.005")) else panic("it can be met")
  expect resistor().as_stated(choice.risk) == :met(choice)
  expect resistor().as_stated(choice.risk.minus(exact("1e-100"))) != :met(choice)
}

test "the limits may close to one value before the quantity is unable" {
  expect summary(resistor("0.1").as_stated(exact("1e-5"))) == "1500 to 1500"
  expect summary(resistor("0.1").as_stated(exact("1e-7"))) == "unable"
}

test "a resolution that's coarser than the tolerance leaves no room for a guard band" {
  expect summary(resistor("1").as_stated(exact("0.02"))) == "unable"
}

test "a tolerance of 200 digits is searched to its last step" {
  quantity = Quantity.new(exact("-9e99"), exact("9e99"), exact("1e-100"), 1e100, 1e99)
  expect quantity.as_stated(exact("0.001")) is :met(_)
}

test "a tolerance that's empty or reversed is refused, and so is a resolution of 0" {
  (one, two) = (exact("1"), exact("2"))
  expect Quantity.new(one, one, one, 1.0, 1.0) fails :empty_tolerance
  expect Quantity.new(two, one, one, 1.0, 1.0) fails :empty_tolerance
  expect Quantity.new(one, two, exact(each("0", "-1")), 1.0, 1.0) fails :no_resolution
}

type Small = Int where 1 <= it <= 40

test "bisection finds what trying each step in turn does" (
  width: Small,
  step: Small,
  spread: Small,
  uncertainty: Small,
  target_exponent: Small,
) {
  (upper, resolution) = (exact("{width}"), exact("{step}e-1"))
  quantity = Quantity.new(exact("-1"), upper, resolution, F64(spread), F64(uncertainty) / 10.0)
  target = exact("1e-{target_exponent}")
  var expected = "unable", limits = (exact("-1"), upper), guard_band = exact("0")
  while limits.0.is_at_most(limits.1) {
    if quantity.risk_with(quantity.stated(), guard_band).is_at_most(target) {
      expected = "{limits.0.text()} to {limits.1.text()}"
      break
    }

    limits = (limits.0.plus(resolution), limits.1.minus(resolution))
    guard_band = guard_band.plus(resolution)
  }

  expect summary(quantity.as_stated(target)) == expected
}

// This uses none of the program's formulas. It makes units, measures them, rounds each reading as a
// station would, and counts the bad ones that get through. Values are in steps of the resolution.
test "in a simulated lab, bad units pass as often as the draft says" {
  (tolerance, mean, spread, uncertainty) = each(
    (200, 0.0, 120.0, 40.0),
    (4, 0.0, 4.0, 1.0),
    (3, 0.0, 3.0, 0.1),
    (100, 70.0, 25.0, 12.5),
    (10, -14.0, 3.0, 4.0),
  )

  quantity =
    Quantity.new(exact("-{tolerance}"), exact("{tolerance}"), exact("1"), spread, uncertainty)
  population = Population {
    above_lower: F64(tolerance) + mean,
    below_upper: F64(tolerance) - mean,
    spread,
  }

  :met(choice) = quantity.acceptance(population, exact("0.01")) else panic("it can be met")
  (lower, upper) = (choice.limits.lower.float(), choice.limits.upper.float())

  var rng = random.new(106), false_accepts = 0.0
  for _ in 0..400_000 {
    value = mean + rng.normal() * spread
    reading = (value + rng.normal() * uncertainty).round()
    if value.abs() > F64(tolerance) and lower <= reading <= upper { false_accepts += 1.0 }
  }

  expected = choice.risk.float() * 400_000.0
  expect (false_accepts - expected).abs() <= 4.0 * expected.sqrt()
}

type Exponent = Int where -100 <= it <= 97
type Scientific = (Small, Exponent)
type Quarters = Int where -6 <= it <= 6  // of the tolerance's width, from its center

fn exact_of(number: Scientific) -> Number { exact("{number.0}e{number.1}") }

// The search relies on this to find the widest limits, and the proofs don't cover it. Nor do they
// rule out a panic in working out a probability.
test "at any scale, narrowing the limits never raises the probability" (
  width: Scientific,
  resolution: Scientific,
  spread: Scientific,
  uncertainty: Scientific,
  mean: Quarters,
) {
  quantity = Quantity.new(
    exact("0"),
    exact_of(width),
    exact_of(resolution),
    exact_of(spread).float(),
    exact_of(uncertainty).float(),
  )

  quarter = exact_of(width).float() / 4.0
  population = each(quantity.stated(), Population {
    above_lower: F64(2 + mean) * quarter,
    below_upper: F64(2 - mean) * quarter,
    spread: exact_of(spread).float(),
  })

  var guard_band = quantity.largest_guard_band(), risk = quantity.risk_with(population, guard_band)
  while guard_band.is_positive() {
    guard_band = guard_band.half_in_steps(quantity.resolution)
    wider_risk = quantity.risk_with(population, guard_band)
    expect risk.is_at_most(wider_risk)
    risk = wider_risk
  }

  expect risk.is_at_most(exact("1"))
}
