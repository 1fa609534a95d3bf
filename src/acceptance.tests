import random
import ./helpers { coarse_meter, exact, resistor }

fn Quantity.stated(self) -> Population { @population(@basis(none)) else panic("it has a spread") }

fn Quantity.as_stated(self, target: Number) -> Acceptance { @acceptance(@stated(), target) }

fn summary(acceptance: Acceptance) -> Text {
  match acceptance {
    :met(choice) => "{choice.limits.lower.text()} to {choice.limits.upper.text()}"
    :too_risky(_) | :no_step_in_tolerance => "unable"
    :too_little_history => "unknown"
  }
}

// JCGM 106 finds a risk of about 1% for limits of 1499.82 and 1500.18.
expect summary(resistor("0.0001").as_stated(exact("0.0099"))) == "1499.82 to 1500.18"

test "limits that already meet the target aren't narrowed" {
  expect summary(resistor().as_stated(exact("0.02"))) == "1499.8 to 1500.2"
}

test "a risk that equals the target meets it" {
  :met(choice) = resistor().as_stated(exact("0.005")) else panic("it can be met")
  expect resistor().as_stated(choice.risk) == :met(choice)
  expect resistor().as_stated(choice.risk.minus(exact("1e-100"))) != :met(choice)
}

test "the limits may close to one value before the quantity is unable" {
  expect summary(resistor("0.1").as_stated(exact("1e-5"))) == "1500 to 1500"
  expect summary(resistor("0.1").as_stated(exact("1e-7"))) == "unable"
}

test "a resolution that's coarser than the tolerance leaves no room for a guard band" {
  expect summary(resistor("1").as_stated(exact("0.02"))) == "unable"
}

test "the limits start from the tolerance rounded inward, and narrow by whole steps" {
  expect summary(coarse_meter().as_stated(exact("0.02"))) == "9.999 to 10.001"
  expect summary(coarse_meter().as_stated(exact("0.01"))) == "10 to 10"
}

test "a tolerance may hold several multiples of the resolution, or one, or none" {
  (lower, upper, resolution, expected) = each(
    ("-20.1", "-17.95", "0.25", "-20 to -18"),
    ("-1", "1", "0.3", "-0.9 to 0.9"),
    ("1", "2.9", "1", "1 to 2"),
    ("-0.4", "0.9", "1", "0 to 0"),
    ("0.1", "1", "1", "1 to 1"),
    ("0.5", "1.5", "1", "1 to 1"),
    ("0.1", "0.9", "1", "unable"),
    ("-0.9", "-1e-100", "1", "unable"),
  )

  quantity = Quantity.new(exact(lower), exact(upper), exact(resolution), 0.01, 0.01)
  expect summary(quantity.as_stated(exact("0.5"))) == expected
}

test "a tolerance of 200 digits is searched to its last step" {
  quantity = Quantity.new(exact("-9e99"), exact("9e99"), exact("1e-100"), 1e100, 1e99)
  expect quantity.as_stated(exact("0.001")) is :met(_)
}

test "a tolerance that's empty or reversed is refused, and so is a resolution of 0" {
  (one, two) = (exact("1"), exact("2"))
  expect Quantity.new(one, one, one, 1.0, 1.0) fails :empty_tolerance
  expect Quantity.new(two, one, one, 1.0, 1.0) fails :empty_tolerance
  expect Quantity.new(one, two, exact(each("0", "-1")), 1.0, 1.0) fails :no_resolution
}

type Small = Int where 1 <= it <= 40
type Tenths = Int where -500 <= it <= 500

fn tenths(count: Int) -> Number { exact("{count}e-1") }

test "bisection finds what trying each step in turn does" (
  start: Tenths,
  width: Small,
  step: Small,
  spread: Small,
  uncertainty: Small,
  target_exponent: Small,
) {
  var (lower, upper) = each((-10, 10 * width), (start, start + width))
  quantity =
    Quantity.new(tenths(lower), tenths(upper), tenths(step), F64(spread), F64(uncertainty) / 10.0)
  target = exact("1e-{target_exponent}")
  while lower % step != 0 { lower += 1 }
  while upper % step != 0 { upper -= 1 }

  var expected = "unable"
  while lower <= upper {
    limits = Limits { lower: tenths(lower), upper: tenths(upper) }
    if quantity.risk_with(quantity.stated(), limits).is_at_most(target) {
      expected = "{limits.lower.text()} to {limits.upper.text()}"
      break
    }

    lower += step
    upper -= step
  }

  expect summary(quantity.as_stated(target)) == expected
}

// This uses none of the program's formulas. It makes units, measures them, rounds each reading as a
// station would, and counts the bad ones that get through. Values are in steps of the resolution.
test "in a simulated lab, bad units pass as often as the draft says" {
  (low, high, mean, spread, uncertainty) = each(
    (-200.0, 200.0, 0.0, 120.0, 40.0),
    (-4.0, 4.0, 0.0, 4.0, 1.0),
    (-3.0, 3.0, 0.0, 3.0, 0.1),
    (-100.0, 100.0, 70.0, 25.0, 12.5),
    (-10.0, 10.0, -14.0, 3.0, 4.0),
    (-3.125, 3.875, 0.375, 3.0, 0.5),
    (-3.125, 3.875, 3.0, 2.0, 0.5),
    (-3.125, 3.875, -3.0, 2.0, 0.5),
  )

  quantity = Quantity.new(exact("{low}"), exact("{high}"), exact("1"), spread, uncertainty)
  population = Population { above_lower: mean - low, below_upper: high - mean, spread }
  :met(choice) = quantity.acceptance(population, exact("0.01")) else panic("it can be met")
  (lower, upper) = (choice.limits.lower.float(), choice.limits.upper.float())

  var rng = random.new(106), false_accepts = 0.0
  for _ in 0..400_000 {
    value = mean + rng.normal() * spread
    reading = (value + rng.normal() * uncertainty).round()
    if not (low <= value <= high) and lower <= reading <= upper { false_accepts += 1.0 }
  }

  expected = choice.risk.float() * 400_000.0
  expect (false_accepts - expected).abs() <= 4.0 * expected.sqrt()
}

type Exponent = Int where -100 <= it <= 97
type Scientific = (Small, Exponent)
type Quarters = Int where -6 <= it <= 6  // of the tolerance's width, from its center

fn exact_of(number: Scientific) -> Number { exact("{number.0}e{number.1}") }

// The search relies on this to find the widest limits, and the proofs don't cover it. Nor do they
// rule out a panic in working out a probability.
test "at any scale, narrowing the limits never raises the probability" (
  width: Scientific,
  resolution: Scientific,
  spread: Scientific,
  uncertainty: Scientific,
  mean: Quarters,
  below_zero: Scientific,
) {
  quantity = Quantity.new(
    each(exact("0"), exact("0").minus(exact_of(below_zero))),
    exact_of(width),
    exact_of(resolution),
    exact_of(spread).float(),
    exact_of(uncertainty).float(),
  )

  quarter = quantity.tolerance.width().float() / 4.0
  population = each(quantity.stated(), Population {
    above_lower: F64(2 + mean) * quarter,
    below_upper: F64(2 - mean) * quarter,
    spread: exact_of(spread).float(),
  })

  widest = quantity.widest_limits() else panic("0 is within tolerance")
  var narrowing = widest.most_narrowing(quantity.resolution)
  var risk = quantity.risk_with(population, widest.narrowed(narrowing))
  while narrowing.is_positive() {
    narrowing = narrowing.half_in_steps(quantity.resolution)
    wider_risk = quantity.risk_with(population, widest.narrowed(narrowing))
    expect risk.is_at_most(wider_risk)
    risk = wider_risk
  }

  expect risk.is_at_most(exact("1"))
}
