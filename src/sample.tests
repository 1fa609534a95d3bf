import ./helpers { exact, sample_of }

fn estimate_of(sample: Sample, resolution: Str) -> Estimate {
  sample.estimate(exact(resolution)) else panic("there are enough values")
}

fn shown(sample: Sample, resolution: Str, places: Size) -> (Text, Text) {
  estimate = estimate_of(sample, resolution)
  (estimate.mean_text(places), estimate.spread_text(places))
}

test "it takes 20 values" {
  expect sample_of([("1", each(0, 1, 19))]).estimate(exact("1")) is none
  expect sample_of([("1", 20)]).estimate(exact("1")) is not none
}

test "the spread divides by one less than the count" {
  expect shown(sample_of([("1", 10), ("3", 10)]), "0.01", 6) == ("2.000000", "1.025978")
}

test "a spread is raised only if it's under half the resolution" {
  expect shown(sample_of([("7", 20)]), "0.01", 4) == ("7.0000", "0.0050")
  spread_of_one = sample_of([("-1", 10), ("0", 1), ("1", 10)])
  expect shown(spread_of_one, "1.9998", 4).1 == "1.0000"
  expect shown(spread_of_one, "2.0002", 4).1 == "1.0001"
}

test "halves round away from zero, and a hair less doesn't" {
  (half, less) = ("0.125", "0.12499999999999999999999999999")
  expect shown(sample_of([(half, 20)]), "1", 2).0 == "0.13"
  expect shown(sample_of([("-{half}", 20)]), "1", 2).0 == "-0.13"
  expect shown(sample_of([("-{less}", 20)]), "1", 2).0 == "-0.12"
  expect shown(sample_of([("-{half}", 10), ("0", 1), (half, 10)]), "0.01", 2).1 == "0.13"
  expect shown(sample_of([("-{less}", 10), ("0", 1), (less, 10)]), "0.01", 2).1 == "0.12"
}

test "a mean that rounds to zero has no sign" {
  expect shown(sample_of([("-0.004", 20)]), "1", 2).0 == "0.00"
}

test "values that differ only in their fortieth digit keep their mean and spread" {
  start = "1." + "0".repeat(38)
  sample = sample_of([("{start}2", 10), ("{start}3", 1), ("{start}4", 10)])
  expect shown(sample, "1e-39", 41) == ("{start}300", "0.{"0".repeat(38)}100")

  population = estimate_of(sample, "1e-39").population(exact("1"), exact("{start}9"))
  expect (population.above_lower, population.below_upper) == (3e-39, 6e-39)
  expect (population.spread / 1e-39 - 1.0).abs() < 1e-15
}

test "the smallest and the largest spreads can be shown and used" {
  smallest = estimate_of(sample_of([("0", 20)]), "1e-100")
  expect smallest.spread_text(102) == "0.{"0".repeat(100)}50"
  expect smallest.population(exact("0"), exact("1e-100")).spread < 1e-100

  most = "9".repeat(100)
  largest = estimate_of(sample_of([("-{most}", 10), (most, 10)]), "1")
  expect largest.population(exact("-{most}"), exact(most)).spread > 1e100
}

test "a value that's taken out leaves no trace" (digits: Int) {
  (sample, value) = (sample_of([("1e-90", 3)]), exact("{digits}e60"))
  expect sample.plus(value).minus(value) == sample
}
