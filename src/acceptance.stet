// Chooses a quantity's acceptance limits, by rounding its tolerance limits inward to multiples of
// the resolution, and then narrowing them by whole steps.
import ./number { Number }
import ./risk { Deviation, Population }
import ./sample { Estimate, Sample }

// Both ends are included.
pub type Limits { pub readonly lower: Number, pub readonly upper: Number }
  // **Ordered limits.** The lower limit never exceeds the upper.
  claim @lower.value() <= @upper.value()

pub fn Limits.has(self, reading: Number) -> Bool {
  claim result == (@lower.value() <= reading.value() <= @upper.value())

  @lower.is_at_most(reading) and reading.is_at_most(@upper)
}

pub fn Limits.width(self) -> Number { @upper.minus(@lower) }

// What's known of a quantity before any reading is taken.
pub type Quantity {
  pub readonly tolerance: Limits,
  pub readonly resolution: Number,  // the smallest step between two readings
  pub readonly spread: Deviation?,  // as stated, or none if it was left blank
  pub readonly uncertainty: Deviation,
}
  claim @resolution.value() > 0

pub table QuantityError | message: Str {
  empty_tolerance       | "lower has to be below upper"
  no_resolution         | "resolution has to be above 0"
}

pub fn Quantity.new(
  lower: Number,
  upper: Number,
  resolution: Number,
  spread: Deviation?,
  uncertainty: Deviation,
) -> Quantity {
  claim succeeds == (lower.value() < upper.value() and resolution.value() > 0)
  claim if succeeds {
    result.tolerance.lower == lower
      and result.tolerance.upper == upper
      and result.resolution == resolution
      and result.spread == spread
      and result.uncertainty == uncertainty
  }

  if upper.is_at_most(lower) { fail QuantityError.empty_tolerance }
  if not resolution.is_positive() { fail QuantityError.no_resolution }
  Quantity { tolerance: Limits { lower, upper }, resolution, spread, uncertainty }
}

// What's known of a quantity's population. Both its limits and its draft go by this.
pub type Basis = learned(Estimate) | stated(spread: Deviation) | unknown

// `sample` has the past values that count, or is none if the run has no history.
pub fn Quantity.basis(self, sample: Sample?) -> Basis {
  // With enough values, the stated spread isn't used. With fewer, it's used as it is.
  claim if sample is some(past) and past.count >= 20 {
    past.estimate(@resolution) is some(estimate) and result == :learned(estimate)
  } else if @spread is some(stated) {
    result == :stated(stated)
  } else {
    result is :unknown
  }

  if sample?.estimate(@resolution) is some(estimate) { return :learned(estimate) }
  if @spread is some(spread) { :stated(spread) } else { :unknown }
}

// Returns the population as it lies in the tolerance, or none if it's unknown.
pub fn Quantity.population(self, basis: Basis) -> Population? {
  // A stated spread is centered.
  claim match basis {
    :learned(estimate) =>
      identical(result, some(estimate.population(@tolerance.lower, @tolerance.upper)))
    :stated(stated) => result is some(population)
      and population.spread == stated
      and identical(population.above_lower, @tolerance.width().float() / 2.0)
      and identical(population.below_upper, population.above_lower)
    :unknown => result is none
  }

  match basis {
    :learned(estimate) => estimate.population(@tolerance.lower, @tolerance.upper)
    :stated(spread) => {
      half_width = @tolerance.width().float() / 2.0
      Population { above_lower: half_width, below_upper: half_width, spread }
    }
    :unknown => none
  }
}

// Rounds the tolerance limits inward, to readings that the display can show. Returns none if it can
// show none that's within tolerance.
fn Quantity.widest_limits(self) -> Limits? {
  spec step = @resolution.value()

  // **Rounded inward.** Each is the nearest multiple of the resolution that's within tolerance.
  claim if result is some(widest) {
    widest.lower.is_multiple_of(@resolution)
      and widest.upper.is_multiple_of(@resolution)
      and 0 <= widest.lower.value() - @tolerance.lower.value() < step
      and 0 <= @tolerance.upper.value() - widest.upper.value() < step
  }

  // **Nothing left out.** They hold every reading within tolerance that the display can show.
  claim every shown: Number {
    if shown.is_multiple_of(@resolution) and @tolerance.has(shown) {
      result is some(widest) and widest.has(shown)
    }
  }

  // **No needless rounding.** Tolerance limits that are both multiples are left as they are.
  claim if @tolerance.lower.is_multiple_of(@resolution)
      and @tolerance.upper.is_multiple_of(@resolution) {
    result == some(@tolerance)
  }

  lower = @tolerance.lower.round_up(@resolution)
  upper = @tolerance.upper.round_down(@resolution)
  proof lower.equals_by_value(@tolerance.lower)
  proof upper.equals_by_value(@tolerance.upper)
  if lower.is_at_most(upper) { Limits { lower, upper } } else { none }
}

// `narrowing` is how far each limit was moved in from the widest ones.
pub data Choice { narrowing: Number, limits: Limits, risk: Number }

// Only the first case has acceptance limits.
pub type Acceptance =
  | met(Choice)
  | too_risky(least_risk: Number)  // even the narrowest limits miss the target
  | no_step_in_tolerance           // no multiple of the resolution is within tolerance
  | too_little_history             // nothing is known of the population

// Finds the least narrowing, in steps of the resolution, that meets the target.
pub fn Quantity.acceptance(self, population: Population, target: Number) -> Acceptance {
  // **Within tolerance.** Acceptance limits never reach beyond the tolerance limits.
  claim if result is :met(choice) {
    @tolerance.lower.value() <= choice.limits.lower.value()
      and choice.limits.upper.value() <= @tolerance.upper.value()
  }

  // **On the display.** Each acceptance limit is a whole multiple of the resolution.
  claim if result is :met(choice) {
    choice.limits.lower.is_multiple_of(@resolution)
      and choice.limits.upper.is_multiple_of(@resolution)
  }

  // **Target met.** The risk is that of the chosen limits, and is at most the target.
  claim if result is :met(choice) {
    choice.risk == @risk_with(population, choice.limits) and choice.risk.value() <= target.value()
  }

  // **Whole steps.** Both of the widest limits move in by the same whole number of steps.
  claim if result is :met(choice) {
    @widest_limits() is some(widest)
      and choice.narrowing.is_multiple_of(@resolution)
      and choice.limits.lower.value() == widest.lower.value() + choice.narrowing.value()
      and choice.limits.upper.value() == widest.upper.value() - choice.narrowing.value()
  }

  // **No needless narrowing.** One step less would miss the target.
  claim if result is :met(choice) and choice.narrowing.value() > 0 {
    @widest_limits() is some(widest)
      and @risk_with(population, widest.narrowed(choice.narrowing.minus(@resolution))).value()
        > target.value()
  }

  // **No giving up early.** It's unable only if there are no limits to try, or the narrowest miss
  // the target.
  claim match result {
    :met(_) => true
    :too_risky(least_risk) => @widest_limits() is some(widest)
      and least_risk == @risk_with(population, widest.narrowed(widest.most_narrowing(@resolution)))
      and least_risk.value() > target.value()
    :no_step_in_tolerance => @widest_limits() is none
    :too_little_history => false
  }

  // The search always ends.
  claim terminates

  widest = @widest_limits() else return :no_step_in_tolerance
  var too_little = Number.zero(), enough = widest.most_narrowing(@resolution)
  if @risk_with(population, widest.narrowed(too_little)).is_at_most(target) {
    return :met(@choice_with(population, widest, too_little))
  }

  least_risk = @risk_with(population, widest.narrowed(enough))
  if not least_risk.is_at_most(target) { return :too_risky(least_risk) }

  // The risk falls as the limits narrow, so bisect until the two ends are one step apart.
  while enough.minus(@resolution) != too_little {
    invariant 0 <= too_little.value() <= enough.value()
    invariant 2 * enough.value() <= widest.upper.value() - widest.lower.value()
    invariant too_little.is_multiple_of(@resolution) and enough.is_multiple_of(@resolution)
    invariant @risk_with(population, widest.narrowed(too_little)).value() > target.value()
    invariant @risk_with(population, widest.narrowed(enough)).value() <= target.value()
    decreases enough.value() - too_little.value()

    // The ends differ by more than one step, so there's a whole step between them.
    prove enough.value() - too_little.value() >= 2 * @resolution.value() by {
      enough.equals_by_value(too_little)
      enough.minus(@resolution).equals_by_value(too_little)
      multiples_differ_by_steps(too_little.value(), enough.value(), @resolution.value())
    }

    middle = too_little.plus(enough.minus(too_little).half_in_steps(@resolution))
    if @risk_with(population, widest.narrowed(middle)).is_at_most(target) {
      enough = middle
    } else {
      too_little = middle
    }
  }

  :met(@choice_with(population, widest, enough))
}

proof fn multiples_differ_by_steps(low: Int, high: Int, step: Int) {
  require step > 0, 0 <= low <= high, low % step == 0, high % step == 0
  claim high == low or high == low + step or high >= low + 2 * step
}

fn Limits.most_narrowing(self, step: Number) -> Number {
  proved require step.value() > 0

  // The limits don't cross, and with one more step they would.
  spec width = @upper.value() - @lower.value()
  claim 0 <= 2 * result.value() <= width < 2 * (result.value() + step.value())
  claim result.is_multiple_of(step)

  @width().half_in_steps(step)
}

fn Limits.narrowed(self, narrowing: Number) -> Limits {
  proved require 2 * narrowing.value() <= @upper.value() - @lower.value()
  claim result.lower.value() == @lower.value() + narrowing.value()
    and result.upper.value() == @upper.value() - narrowing.value()

  Limits { lower: @lower.plus(narrowing), upper: @upper.minus(narrowing) }
}

fn Quantity.choice_with(self, population: Population, widest: Limits, narrowing: Number) -> Choice {
  proved require 2 * narrowing.value() <= widest.upper.value() - widest.lower.value()

  limits = widest.narrowed(narrowing)
  Choice { narrowing, limits, risk: @risk_with(population, limits) }
}

// A station rounds to its resolution, so a reading that's on a limit may have been measured half a
// step beyond it. The window is therefore a step wider than the limits.
fn Quantity.risk_with(self, population: Population, limits: Limits) -> Number {
  spec step = @resolution.value()

  // **Half a step.** The probability is for a window that reaches half a step beyond each limit,
  // and for this population and the quantity's own tolerance and uncertainty.
  claim any twice_lower: Number, twice_upper: Number, window: Number {
    twice_lower.value() == 2 * (limits.lower.value() - @tolerance.lower.value()) - step
      and twice_upper.value() == 2 * (@tolerance.upper.value() - limits.upper.value()) - step
      and window.value() == limits.upper.value() - limits.lower.value() + step
      and result == risk.upper_bound(risk.Setup {
        population,
        lower_band: twice_lower.float() / 2.0,
        upper_band: twice_upper.float() / 2.0,
        window: window.float(),
        uncertainty: @uncertainty,
      })
  }

  risk.upper_bound(risk.Setup {
    population,
    lower_band: @less_half_a_step(limits.lower.minus(@tolerance.lower)),
    upper_band: @less_half_a_step(@tolerance.upper.minus(limits.upper)),
    window: limits.width().plus(@resolution).float(),
    uncertainty: @uncertainty,
  })
}

// This subtracts before it rounds to a float, and half a step may not fit in a Number.
fn Quantity.less_half_a_step(self, guard_band: Number) -> F64 {
  guard_band.plus(guard_band).minus(@resolution).float() / 2.0
}
