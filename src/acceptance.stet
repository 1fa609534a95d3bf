// Chooses a quantity's acceptance limits, by moving both tolerance limits inward by a guard band.
import ./number { Number }
import ./risk { Deviation, Population }
import ./sample { Sample }

// Both ends are included.
pub type Limits { pub readonly lower: Number, pub readonly upper: Number }
  // **Ordered limits.** The lower limit never exceeds the upper.
  claim @lower.value() <= @upper.value()

pub fn Limits.has(self, reading: Number) -> Bool {
  claim result == (@lower.value() <= reading.value() <= @upper.value())

  @lower.is_at_most(reading) and reading.is_at_most(@upper)
}

pub fn Limits.width(self) -> Number { @upper.minus(@lower) }

// What's known of a quantity before any reading is taken.
pub type Quantity {
  pub readonly tolerance: Limits,
  pub readonly resolution: Number,  // the smallest step between two readings
  pub readonly spread: Deviation?,  // as stated, or none if it was left blank
  pub readonly uncertainty: Deviation,
}
  claim @resolution.value() > 0

pub table QuantityError | message: Str {
  empty_tolerance       | "lower has to be below upper"
  no_resolution         | "resolution has to be above 0"
}

pub fn Quantity.new(
  lower: Number,
  upper: Number,
  resolution: Number,
  spread: Deviation?,
  uncertainty: Deviation,
) -> Quantity {
  claim succeeds == (lower.value() < upper.value() and resolution.value() > 0)
  claim if succeeds {
    result.tolerance.lower == lower
      and result.tolerance.upper == upper
      and result.resolution == resolution
      and result.spread == spread
      and result.uncertainty == uncertainty
  }

  if upper.is_at_most(lower) { fail QuantityError.empty_tolerance }
  if not resolution.is_positive() { fail QuantityError.no_resolution }
  Quantity { tolerance: Limits { lower, upper }, resolution, spread, uncertainty }
}

// `sample` has the past values that count, or is none if the run has no history. Returns none if
// there are too few of them, and no stated spread either.
pub fn Quantity.population(self, sample: Sample?) -> Population? {
  // With enough values, the stated spread isn't used. With fewer, it's used as it is, centered.
  claim if sample is some(past) and past.count >= 20 {
    past.estimate(@resolution) is some(estimate)
      and identical(result, some(estimate.population(@tolerance.lower, @tolerance.upper)))
  } else if @spread is some(stated) {
    result is some(population)
      and population.spread == stated
      and identical(population.above_lower, @tolerance.width().float() / 2.0)
      and identical(population.below_upper, population.above_lower)
  } else {
    result is none
  }

  if sample?.estimate(@resolution) is some(estimate) {
    return estimate.population(@tolerance.lower, @tolerance.upper)
  }

  half_width = @tolerance.width().float() / 2.0
  Population { above_lower: half_width, below_upper: half_width, spread: try @spread }
}

pub data Choice { guard_band: Number, limits: Limits, risk: Number }

// `unable` holds the false-accept probability at the narrowest limits.
pub type Acceptance = met(Choice) | unable(Number)

// Finds the smallest guard band, in steps of the resolution, that meets the target.
pub fn Quantity.acceptance(self, population: Population, target: Number) -> Acceptance {
  // **Within tolerance.** Acceptance limits never reach beyond the tolerance limits.
  claim if result is :met(choice) {
    @tolerance.lower.value() <= choice.limits.lower.value()
      and choice.limits.upper.value() <= @tolerance.upper.value()
  }

  // **Target met.** The risk is that of the chosen limits, and is at most the target.
  claim if result is :met(choice) {
    choice.limits.lower.value() == @tolerance.lower.value() + choice.guard_band.value()
      and choice.limits.upper.value() == @tolerance.upper.value() - choice.guard_band.value()
      and choice.risk == @risk_with(population, choice.guard_band)
      and choice.risk.value() <= target.value()
  }

  // **Whole steps.** The guard band is a whole number of steps of the resolution.
  claim if result is :met(choice) { choice.guard_band.is_multiple_of(@resolution) }

  // **No needless narrowing.** One step less would miss the target.
  claim if result is :met(choice) and choice.guard_band.value() > 0 {
    @risk_with(population, choice.guard_band.minus(@resolution)).value() > target.value()
  }

  // **No giving up early.** It's unable only if the narrowest limits miss the target.
  claim if result is :unable(least_risk) {
    least_risk == @risk_with(population, @largest_guard_band())
      and least_risk.value() > target.value()
  }

  // The search always ends.
  claim terminates

  var too_little = Number.zero(), enough = @largest_guard_band()
  if @risk_with(population, too_little).is_at_most(target) {
    return :met(@choice_with(population, too_little))
  }

  least_risk = @risk_with(population, enough)
  if not least_risk.is_at_most(target) { return :unable(least_risk) }

  // The risk falls as the guard band grows, so bisect until the two ends are one step apart.
  while enough.minus(@resolution) != too_little {
    invariant 0 <= too_little.value() <= enough.value()
    invariant too_little.is_multiple_of(@resolution) and enough.is_multiple_of(@resolution)
    invariant @risk_with(population, too_little).value() > target.value()
    invariant @risk_with(population, enough).value() <= target.value()
    decreases enough.value() - too_little.value()

    // The ends differ by more than one step, so there's a whole step between them.
    prove enough.value() - too_little.value() >= 2 * @resolution.value() by {
      enough.equals_by_value(too_little)
      enough.minus(@resolution).equals_by_value(too_little)
      multiples_differ_by_steps(too_little.value(), enough.value(), @resolution.value())
    }

    middle = too_little.plus(enough.minus(too_little).half_in_steps(@resolution))
    if @risk_with(population, middle).is_at_most(target) {
      enough = middle
    } else {
      too_little = middle
    }
  }

  :met(@choice_with(population, enough))
}

proof fn multiples_differ_by_steps(low: Int, high: Int, step: Int) {
  require step > 0, 0 <= low <= high, low % step == 0, high % step == 0
  claim high == low or high == low + step or high >= low + 2 * step
}

fn Quantity.largest_guard_band(self) -> Number {
  // The limits don't cross, and with one more step they would.
  spec width = @tolerance.upper.value() - @tolerance.lower.value()
  claim 0 <= 2 * result.value() <= width < 2 * (result.value() + @resolution.value())
  claim result.is_multiple_of(@resolution)

  @tolerance.width().half_in_steps(@resolution)
}

fn Quantity.choice_with(self, population: Population, guard_band: Number) -> Choice {
  proved require 2 * guard_band.value() <= @tolerance.upper.value() - @tolerance.lower.value()

  (lower, upper) = (@tolerance.lower.plus(guard_band), @tolerance.upper.minus(guard_band))
  Choice { guard_band, limits: Limits { lower, upper }, risk: @risk_with(population, guard_band) }
}

// A station rounds to its resolution, so a reading that's on a limit may have been measured half a
// step beyond it. The window is therefore a step wider than the limits.
fn Quantity.risk_with(self, population: Population, guard_band: Number) -> Number {
  spec lower_limit = @tolerance.lower.value() + guard_band.value()
  spec upper_limit = @tolerance.upper.value() - guard_band.value()

  // **Half a step.** The probability is for a window that reaches half a step beyond each limit,
  // and for this population and the quantity's own tolerance and uncertainty.
  claim any tolerance: Number, window: Number, both_bands: Number {
    tolerance.value() == @tolerance.upper.value() - @tolerance.lower.value()
      and window.value() == upper_limit - lower_limit + @resolution.value()
      and both_bands.value() == tolerance.value() - window.value()
      and result == risk.upper_bound(risk.Setup {
        population,
        lower_band: both_bands.float() / 2.0,
        upper_band: both_bands.float() / 2.0,
        window: window.float(),
        uncertainty: @uncertainty,
      })
  }

  tolerance = @tolerance.width()
  narrowing = guard_band.plus(guard_band).minus(@resolution)
  risk.upper_bound(risk.Setup {
    population,
    lower_band: narrowing.float() / 2.0,
    upper_band: narrowing.float() / 2.0,
    window: tolerance.minus(narrowing).float(),
    uncertainty: @uncertainty,
  })
}
