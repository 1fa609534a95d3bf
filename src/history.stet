// Chooses the past values that count for a quantity. Each is added up once, as it's read, so that
// assessing a folder against itself doesn't go through all of it again for each export.
import ./acceptance { Limits }
import ./assessment { Measurement }
import ./number { Number }
import ./record { Filled, Identity, Record }
import ./sample { Sample }

// What has to be the same for two readings to be of one population.
pub data Kind { model: Frozen<Filled>, name: Text, unit: Text, tolerance: Limits }

pub fn Kind.of(identity: Identity, measurement: Measurement) -> Kind {
  claim result.model == identity.model
    and result.name == measurement.name
    and result.unit == measurement.unit
    and result.tolerance == measurement.quantity.tolerance

  Kind {
    model: identity.model,
    name: measurement.name,
    unit: measurement.unit,
    tolerance: measurement.quantity.tolerance,
  }
}

// What a past calibration gave. A broken unit has no value that counts, but it keeps its place, so
// that a later export can't stand in for it.
pub type Entry = counted(Number) | broken

type Pool { entries: Map<Identity, Entry>, sample: Sample }
  claim @sample.count == @entries.entry_list().sum(pair => count_of(pair.value))
  claim @sample.sum.value() == @entries.entry_list().sum(pair => units_of(pair.value))
  claim @sample.sum_of_squares.value() == @entries.entry_list().sum(pair => square_of(pair.value))

spec fn count_of(entry: Entry) -> Int {
  if entry is :broken { 0 } else { 1 }
}

spec fn units_of(entry: Entry) -> Int {
  if entry is :counted(number) { number.value() } else { 0 }
}

spec fn square_of(entry: Entry) -> Int { units_of(entry) * units_of(entry) }

// Says that the sample has the value of each calibration but this one, and nothing else.
spec fn is_of_others(sample: Sample, entries: Map<Identity, Entry>, own: Identity) -> Bool {
  pairs = entries.entry_list()
  sample.count == pairs.sum(pair => if pair.key == own { 0 } else { count_of(pair.value) })
    and sample.sum.value()
      == pairs.sum(pair => if pair.key == own { 0 } else { units_of(pair.value) })
    and sample.sum_of_squares.value()
      == pairs.sum(pair => if pair.key == own { 0 } else { square_of(pair.value) })
}

fn Pool.new() -> Pool { Pool { entries: Map(), sample: Sample.empty() } }

fn Pool.add(edit self, identity: Identity, entry: Entry) {
  if @entries.has(identity) { return }
  @entries[identity] = entry
  if entry is :counted(number) { @sample = @sample.plus(number) }
}

fn Pool.without(self, identity: Identity) -> Sample {
  claim is_of_others(result, @entries, identity)

  if @entries.get(identity) is some(:counted(own)) { @sample.minus(own) } else { @sample }
}

pub type History { pools: Map<Kind, Pool> }

pub fn History.new() -> History { History { pools: Map() } }

// It's none if the calibration has no reading of this kind.
pub spec fn History.entry(self, kind: Kind, identity: Identity) -> Entry? {
  if @pools.get(kind) is some(pool) { pool.entries.get(identity) } else { none }
}

// Says that the sample has what each calibration but this one gave, and nothing else.
pub spec fn History.has_others_in(self, sample: Sample, kind: Kind, own: Identity) -> Bool {
  if @pools.get(kind) is some(pool) {
    is_of_others(sample, pool.entries, own)
  } else {
    sample.count == 0 and sample.sum.value() == 0 and sample.sum_of_squares.value() == 0
  }
}

// Says that this is the first reading, unless that's further out than the tolerance is wide.
pub spec fn is_entry_for(entry: Entry, measurement: Measurement) -> Bool {
  lower = measurement.quantity.tolerance.lower.value()
  upper = measurement.quantity.tolerance.upper.value()
  measurement.readings.first() is some(first)
    and if max(lower - first.number.value(), first.number.value() - upper) > upper - lower {
      entry is :broken
    } else {
      entry == :counted(first.number)
    }
}

// Past exports have to be added in the order of their folders' names, since the first is kept.
pub fn History.add(edit self, past: Record) {
  spec own = past.identity

  // **First is kept.** An export changes no entry that's already there, and none but its own.
  claim every kind: Kind, other: Identity {
    if other != own or (old self).entry(kind, other) is not none {
      @entry(kind, other) == (old self).entry(kind, other)
    }
  }

  // **First readings.** Each quantity that it read has an entry, and a new entry is one's value.
  claim every measurement in past.measurements {
    measurement.readings.is_empty() or @entry(Kind.of(own, measurement), own) is not none
  }

  claim every kind: Kind {
    if (old self).entry(kind, own) is none and @entry(kind, own) is some(added) {
      any measurement in past.measurements {
        Kind.of(own, measurement) == kind and is_entry_for(added, measurement)
      }
    }
  }

  for measurement in past.measurements {
    first = measurement.readings.first() else continue
    edit pool = @pools.get_or_insert_by(Kind.of(past.identity, measurement), () => Pool.new())
    pool.add(past.identity, entry_for(first.number, measurement.quantity.tolerance))
  }
}

// Returns the values that count for the calibration that's being assessed.
pub fn History.sample_for(self, assessed: Identity, kind: Kind) -> Sample {
  // **Not its own judge.** Whatever the calibration itself gave, the sample is that of the others.
  claim @has_others_in(result, kind, assessed)

  pool = @pools.get(kind) else return Sample.empty()
  pool.without(assessed)
}

// One value that's far out of tolerance would stretch the spread until the guard band vanished.
fn entry_for(value: Number, tolerance: Limits) -> Entry {
  width = tolerance.width()
  is_near =
    tolerance.lower.minus(width).is_at_most(value) and value.is_at_most(tolerance.upper.plus(width))
  if is_near { :counted(value) } else { :broken }
}
