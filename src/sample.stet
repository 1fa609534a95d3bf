// The mean and spread of past values. They're exact until they're shown or used in a probability,
// since values may differ only in digits that a float would lose.
import big { Integer }
import ./number { Number }
import ./risk { Population, Spread }

// With fewer values than this, nothing is learned.
const enough_values = 20

// The sums are in a Number's units.
pub data Sample { count: Int, sum: Integer, sum_of_squares: Integer }

pub fn Sample.empty() -> Sample {
  Sample { count: 0, sum: Integer.from_int(0), sum_of_squares: Integer.from_int(0) }
}

pub fn Sample.plus(self, value: Number) -> Sample {
  Sample {
    count: @count + 1,
    sum: @sum.add(value.units),
    sum_of_squares: @sum_of_squares.add(value.units.mul(value.units)),
  }
}

// Takes out a value that was added, and leaves no trace of it.
pub fn Sample.minus(self, value: Number) -> Sample {
  Sample {
    count: @count - 1,
    sum: @sum.sub(value.units),
    sum_of_squares: @sum_of_squares.sub(value.units.mul(value.units)),
  }
}

pub data Fraction { top: Integer, bottom: Integer }

pub spec fn Fraction.is_written(self, top: Int, bottom: Int) -> Bool {
  @top.value() == top and @bottom.value() == bottom
}

// The mean is in a Number's units, and the variance in their square.
pub data Estimate { mean: Fraction, variance: Fraction }

pub fn Sample.estimate(self, resolution: Number) -> Estimate? {
  spec n = @count
  spec scatter = n * @sum_of_squares.value() - @sum.value() * @sum.value()
  spec step_squared = resolution.value() * resolution.value()

  // **Enough history.** A population is learned from 20 values or more, and never from fewer.
  claim (result is not none) == (n >= 20)

  // **Exact estimate.** The variance divides by n - 1, and is at least that of half a step.
  claim if result is some(estimate) {
    estimate.mean.is_written(@sum.value(), n)
      and if 4 * scatter < step_squared * (n * (n - 1)) {
        estimate.variance.is_written(step_squared, 4)
      } else {
        estimate.variance.is_written(scatter, n * (n - 1))
      }
  }

  if @count < enough_values { return none }
  count = Integer.from_int(@count)
  found = Fraction {
    top: @sum_of_squares.mul(count).sub(@sum.mul(@sum)),
    bottom: count.mul_int(@count - 1),
  }

  // Readings that are all the same show only that the spread is too small for the station to see.
  least = Fraction { top: resolution.units.mul(resolution.units), bottom: Integer.from_int(4) }
  is_too_small = found.top.mul(least.bottom).compare(least.top.mul(found.bottom)) < 0
  Estimate {
    mean: Fraction { top: @sum, bottom: count },
    variance: if is_too_small { least } else { found },
  }
}

// Returns the population, as it lies between these tolerance limits.
pub fn Estimate.population(self, lower: Number, upper: Number) -> Population {
  one = Number.one().units
  (sum, count) = (@mean.top, @mean.bottom)
  variance = quotient(@variance.top, @variance.bottom.mul(one).mul(one))
  Population {
    above_lower: quotient(sum.sub(lower.units.mul(count)), count.mul(one)),
    below_upper: quotient(upper.units.mul(count).sub(sum), count.mul(one)),
    spread: Spread.of(variance.sqrt()) else panic("the values and the resolution are Numbers"),
  }
}

fn quotient(top: Integer, bottom: Integer) -> F64 {
  top.divide_to_float(bottom) else panic("even a Number's square is far below 1e308")
}

// Writes the mean, rounded to nearest with halves away from zero.
pub fn Estimate.mean_text(self, places: Size) -> Text {
  top = @mean.top.mul(Integer.from_int(10).pow(places))
  digits = top.div_rounded(@mean.bottom.mul(Number.one().units), :half_up)
    else panic("the count isn't zero")

  with_point(digits, places)
}

// Writes the spread, rounded in the same way.
pub fn Estimate.spread_text(self, places: Size) -> Text {
  one = Number.one().units
  top = @variance.top.mul(Integer.from_int(100).pow(places)).mul_int(4)
  square =
    top.div_rounded(@variance.bottom.mul(one).mul(one), :floor) else panic("the count is above one")

  // This counts the whole halves of the last place, and an odd one rounds up.
  halves = square.magnitude.sqrt().to_integer()
  with_point(halves.add_int(1).shr(1), places)
}

// This can't go through a Number, since it may have more places than one holds.
fn with_point(digits: Integer, places: Size) -> Text {
  sign = if digits.negative { "-" } else { "" }
  padded = digits.magnitude.decimal().pad_start(places + 1, '0')
  "{sign}{padded.first_bytes(padded.size - places)}.{padded.last_bytes(places)}"
}
