import ./helpers { exact }

fn setup_of(
  half_tolerance: F64,
  guard_band: F64,
  spread: F64,
  uncertainty: F64,
  mean: F64 = 0.0,
) -> Setup {
  population = Population {
    above_lower: half_tolerance + mean,
    below_upper: half_tolerance - mean,
    spread,
  }

  window = 2.0 * (half_tolerance - guard_band)
  Setup { population, lower_band: guard_band, upper_band: guard_band, window, uncertainty }
}

// The expected values come from mpmath, at 150 digits, by an integral over the measured value
// instead of the true one. The first is the resistor example of JCGM 106.
test "it matches values that were worked out another way" {
  (setup, expected) = each(
    (setup_of(0.2, 0.02, 0.12, 0.04), 0.00987829152),
    (setup_of(1.0, 0.0, 0.5102, 0.125), 0.00858190598),
    (setup_of(1.0, 0.3, 1.0, 0.5), 0.0310530736),
    (setup_of(1.0, 0.9, 1.0, 0.05), 1.29791449e-75),
    (setup_of(1.0, 0.0, 0.08, 0.02), 2.86500944e-36),
    (setup_of(1.0, -0.25, 2.0, 1e-9), 0.0851040194),
    (setup_of(1.0, 0.5, 1.0, 1e12), 1.26588578e-13),
    (setup_of(1.0, 0.0, 1e12, 0.1), 3.18309886e-14),
    (setup_of(1.0, 0.999999, 3.0, 2.0), 1.21244375e-7),
    (setup_of(1.0, 2e-15, 0.5, 1e-15), 1.83368496e-18),
    (setup_of(1.0, 0.0, 0.25, 0.125, mean: 0.5), 0.006194375032),
    (setup_of(1.0, 0.155, 0.25, 0.125, mean: -0.5), 0.000951303482),
    (setup_of(1.0, 0.2, 0.3, 0.1, mean: 1.0), 0.001116047566),
    (setup_of(1.0, 0.0, 0.25, 0.125, mean: 1.5), 0.02026337777),
    (setup_of(1.0, 0.5, 0.005, 1.0, mean: 3.0), 0.005977545835),
    (setup_of(1.0, 0.0, 1e-9, 0.125, mean: -3.0), 6.388754401e-58),
    (setup_of(1.0, -0.05, 0.1, 1e-9, mean: 2.0), 1.041831655e-21),
  )

  expect (probability(setup) / expected - 1.0).abs() < 1e-8
}

// These come from mpmath in the same way, at 60 digits.
test "each side has its own guard band, whether the population is centered or not" {
  (lower_band, upper_band, spread, uncertainty, mean, expected) = each(
    (0.05, 0.2, 0.5, 0.125, 0.0, 0.002659418209),
    (-0.3, 0.4, 0.5, 0.125, 0.0, 0.01696697652),
    (-0.25, 0.1, 2.0, 1e-9, 0.0, 0.04255200968),
    (0.05, 0.2, 0.25, 0.125, 0.5, 0.0004434583133),
    (0.2, 0.05, 0.25, 0.125, 0.5, 0.003816890425),
    (-0.1, 0.3, 0.25, 0.125, -1.5, 0.0555568352),
  )

  population = Population { above_lower: 1.0 + mean, below_upper: 1.0 - mean, spread }
  window = 2.0 - lower_band - upper_band
  setup = Setup { population, lower_band, upper_band, window, uncertainty }
  expect (probability(setup) / expected - 1.0).abs() < 1e-8
}

test "the bound is rounded up, and is never zero" {
  expect upper_bound(setup_of(0.2, 0.02, 0.12, 0.04)) == exact("0.009879")
  expect upper_bound(setup_of(1.0, 0.9, 1.0, 0.05)) == exact("1.298e-75")
  expect upper_bound(setup_of(1.0, 0.5, 1e-6, 1e-6)) == exact("1e-100")
}

// With a tolerance this small, the probability is just the chance of a reading inside the window.
test "a probability that's within the integral's error of a round figure goes up to the next" {
  upper_quartile = 0.6744897501960817 * F64(2).sqrt()
  setup = setup_of(1e-30, -upper_quartile * (1.0 - 1e-8), 1.0, 1.0)
  expect 0.5 - 1e-8 < probability(setup) < 0.5
  expect upper_bound(setup) == exact("0.5001")
}

test "the bound is 1 when nearly every unit is bad, and is accepted" {
  expect upper_bound(setup_of(1e-9, -50.0, 1.0, 1.0)) == exact("1")
}

fn plain_tail(z: F64) -> F64 { (z / 1.4142135623730951).erfc() / 2.0 }

// Cuts the bad units into thin slices. The further out a unit is, the less often it's accepted, so
// the two ends of each slice give a sum that's too low and one that's too high.
fn plain_bracket(half_tolerance: F64, half_window: F64, spread: F64, error: F64) -> (F64, F64) {
  step = min(spread, error) / 200.0
  var low = 0.0, high = 0.0, share_beyond = plain_tail(half_tolerance / spread)
  var accepted = plain_acceptance(half_tolerance, half_window, error)
  for slice in 1..=3000 {
    edge = half_tolerance + F64(slice) * step
    share = share_beyond - plain_tail(edge / spread)
    share_beyond = plain_tail(edge / spread)
    high += share * accepted
    accepted = plain_acceptance(edge, half_window, error)
    low += share * accepted
  }

  (2.0 * low, 2.0 * (high + share_beyond * accepted))
}

fn plain_acceptance(value: F64, half_window: F64, error: F64) -> F64 {
  plain_tail((value - half_window) / error) - plain_tail((value + half_window) / error)
}

type Percent = Int where 1 <= it <= 400
type GuardPercent = Int where -5 <= it <= 99

test "the bound lies between a slow lower sum and a slow upper one" (
  guard_percent: GuardPercent,
  spread_percent: Percent,
  error_percent: Percent,
) {
  (guard_band, spread, error) = (F64(guard_percent), F64(spread_percent), F64(error_percent))
  (low, high) = plain_bracket(100.0, 100.0 - guard_band, spread, error)
  bound = upper_bound(setup_of(100.0, guard_band, spread, error)).float()
  expect low <= bound <= high * 1.002 + 2e-100
}

test "at the ends of every range, it's no more than the share of bad units" {
  half_tolerance = each(1e-100, 1.0, 1e100)
  guard_band = each(-1e100, -1.0, -1e-100, 0.0, half_tolerance / 2.0)
  spread = each(1e-100, 1.0, 1e100)
  bound = upper_bound(setup_of(half_tolerance, guard_band, spread, each(1e-100, 1.0, 1e100)))
  expect bound.is_positive()
  expect bound.float() <= 2.0 * plain_tail(half_tolerance / spread) * 1.002 + 2e-100
}

// A size from 1e-5 to 1e5, which is as likely to be small as large.
type Decibels = Int where -50 <= it <= 50
fn size_of(decibels: Decibels) -> F64 { F64(10).pow(F64(decibels) / 10.0) }

type Tenths = Int where -150 <= it <= 220

test "it does so too when the deviations differ widely from the tolerance and each other" (
  guard_tenths: Tenths,
  spread_size: Decibels,
  error_size: Decibels,
) {
  (spread, error) = (size_of(spread_size), size_of(error_size))
  guard_band = min(F64(guard_tenths) / 10.0 * error, 0.99)
  (low, high) = plain_bracket(1.0, 1.0 - guard_band, spread, error)
  bound = upper_bound(setup_of(1.0, guard_band, spread, error)).float()
  expect low <= bound <= high * 1.002 + 2e-100
}

type Hundredths = Int where -300 <= it <= 300

// A measured value is normal too, so the chance that any unit passes needs no integral. The bad
// ones that pass are what's left after the good ones, which plain slices add up.
test "off center, the bad units that pass and the good ones add up to all that pass" (
  mean_percent: Hundredths,
  guard_percent: GuardPercent,
  spread_percent: Percent,
  error_percent: Percent,
) {
  (mean, spread, error) = (F64(mean_percent), F64(spread_percent), F64(error_percent))
  half_window = 100.0 - F64(guard_percent)
  var good = 0.0
  for slice in 0..10_000 {
    edge = F64(slice) / 50.0 - 100.0
    share = plain_tail((edge - mean) / spread) - plain_tail((edge + 0.02 - mean) / spread)
    good += share * plain_acceptance(edge + 0.01, half_window, error)
  }

  passing = plain_acceptance(mean, half_window, spread.hypot(error))
  bad = probability(setup_of(100.0, F64(guard_percent), spread, error, mean))
  expect (good + bad - passing).abs() < 1e-5
}

test "when every unit is out of tolerance, it's the chance of passing, however alike they are" {
  (mean, spread) = (each(-3.0, 1.5, 3.0), each(1e-101, 1e-20, 1e-4, 0.02))
  error = each(0.125, 1.0, 1e3)
  passing = plain_acceptance(mean.abs(), 0.75, spread.hypot(error))
  expect (probability(setup_of(1.0, 0.25, spread, error, mean)) / passing - 1.0).abs() < 1e-8
}
