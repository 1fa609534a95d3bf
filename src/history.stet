// Chooses the past values that count for a quantity. Each is added up once, as it's read, so that
// assessing a folder against itself doesn't go through all of it again for each export.
import ./acceptance { Limits }
import ./assessment { Measurement }
import ./number { Number }
import ./record { Record }
import ./sample { Sample }

// Tells one calibration from another. The texts are shared, since each quantity refers to them.
pub data Identity { model: Frozen<Text>, serial: Frozen<Text>, date: Frozen<Text> }

pub fn Identity.new(model: Str, serial: Str, date: Str) -> Identity {
  claim result.model.value == model and result.serial.value == serial and result.date.value == date

  Identity {
    model: Frozen.of(Text(model)),
    serial: Frozen.of(Text(serial)),
    date: Frozen.of(Text(date)),
  }
}

// What has to be the same for two readings to be of one population.
pub data Kind { model: Frozen<Text>, name: Text, unit: Text, tolerance: Limits }

pub fn Kind.of(identity: Identity, measurement: Measurement) -> Kind {
  claim result.model == identity.model
    and result.name == measurement.name
    and result.unit == measurement.unit
    and result.tolerance == measurement.quantity.tolerance

  Kind {
    model: identity.model,
    name: measurement.name,
    unit: measurement.unit,
    tolerance: measurement.quantity.tolerance,
  }
}

// A broken unit's value is none. It keeps its place, so that a later export can't stand in for it.
type Pool { values: Map<Identity, Number?>, sample: Sample }
  claim @sample.count == @values.entry_list().sum(entry => count_of(entry.value))
  claim @sample.sum.value() == @values.entry_list().sum(entry => units_of(entry.value))
  claim @sample.sum_of_squares.value() == @values.entry_list().sum(entry => square_of(entry.value))

spec fn count_of(value: Number?) -> Int {
  if value is none { 0 } else { 1 }
}

spec fn units_of(value: Number?) -> Int {
  if value is some(number) { number.value() } else { 0 }
}

spec fn square_of(value: Number?) -> Int { units_of(value) * units_of(value) }

// Says that the sample has the value of each calibration but this one, and nothing else.
spec fn is_of_others(sample: Sample, values: Map<Identity, Number?>, own: Identity) -> Bool {
  entries = values.entry_list()
  sample.count == entries.sum(entry => if entry.key == own { 0 } else { count_of(entry.value) })
    and sample.sum.value()
      == entries.sum(entry => if entry.key == own { 0 } else { units_of(entry.value) })
    and sample.sum_of_squares.value()
      == entries.sum(entry => if entry.key == own { 0 } else { square_of(entry.value) })
}

fn Pool.new() -> Pool { Pool { values: Map(), sample: Sample.empty() } }

fn Pool.add(edit self, identity: Identity, value: Number?) {
  if @values.has(identity) { return }
  @values[identity] = value
  if value is some(number) { @sample = @sample.plus(number) }
}

fn Pool.without(self, identity: Identity) -> Sample {
  claim is_of_others(result, @values, identity)

  if @values.get(identity) is some(some(own)) { @sample.minus(own) } else { @sample }
}

pub type History { pools: Map<Kind, Pool> }

pub fn History.new() -> History { History { pools: Map() } }

// What a calibration gave. It's none if it gave nothing, and some(none) for a broken unit.
pub spec fn History.entry(self, kind: Kind, identity: Identity) -> Number?? {
  if @pools.get(kind) is some(pool) { pool.values.get(identity) } else { none }
}

// Says that the sample has what each calibration but this one gave, and nothing else.
pub spec fn History.has_others_in(self, sample: Sample, kind: Kind, own: Identity) -> Bool {
  if @pools.get(kind) is some(pool) {
    is_of_others(sample, pool.values, own)
  } else {
    sample.count == 0 and sample.sum.value() == 0 and sample.sum_of_squares.value() == 0
  }
}

// Says that this is the first reading, unless that's further out than the tolerance is wide.
pub spec fn is_value_of(value: Number?, measurement: Measurement) -> Bool {
  lower = measurement.quantity.tolerance.lower.value()
  upper = measurement.quantity.tolerance.upper.value()
  measurement.readings.first() is some(first)
    and if max(lower - first.number.value(), first.number.value() - upper) > upper - lower {
      value is none
    } else {
      value == some(first.number)
    }
}

// Past exports have to be added in the order of their folders' names, since the first is kept.
pub fn History.add(edit self, past: Record) {
  spec own = Identity.new(past.model, past.serial, past.date)

  // **First is kept.** An export changes no entry that's already there, and none but its own.
  claim every kind: Kind, other: Identity {
    if other != own or (old self).entry(kind, other) is not none {
      @entry(kind, other) == (old self).entry(kind, other)
    }
  }

  // **First readings.** Each quantity that it read has an entry, and a new entry is one's value.
  claim every measurement in past.measurements {
    measurement.readings.is_empty() or @entry(Kind.of(own, measurement), own) is not none
  }

  claim every kind: Kind {
    if (old self).entry(kind, own) is none and @entry(kind, own) is some(value) {
      any measurement in past.measurements {
        Kind.of(own, measurement) == kind and is_value_of(value, measurement)
      }
    }
  }

  identity = Identity.new(past.model, past.serial, past.date)
  for measurement in past.measurements {
    first = measurement.readings.first() else continue
    is_left_out = is_broken(first.number, measurement.quantity.tolerance)
    edit pool = @pools.get_or_insert_by(Kind.of(identity, measurement), () => Pool.new())
    pool.add(identity, if is_left_out { none } else { first.number })
  }
}

// Returns the values that count for the calibration that's being assessed.
pub fn History.sample_for(self, assessed: Identity, kind: Kind) -> Sample {
  // **Not its own judge.** Whatever the calibration itself gave, the sample is that of the others.
  claim @has_others_in(result, kind, assessed)

  pool = @pools.get(kind) else return Sample.empty()
  pool.without(assessed)
}

// One such unit would stretch the spread until the guard band vanished.
fn is_broken(value: Number, tolerance: Limits) -> Bool {
  width = tolerance.width()
  not (tolerance.lower.minus(width).is_at_most(value)
    and value.is_at_most(tolerance.upper.plus(width)))
}
