// Chooses the past values that count for a quantity. Each is added up once, as it's read, so that
// assessing a folder against itself doesn't go through all of it again for each export.
import ./acceptance { Limits }
import ./assessment { Measurement }
import ./number { Number }
import ./record { Record }
import ./sample { Sample }

// Tells one calibration from another. The texts are shared, since each quantity refers to them.
pub data Identity { model: Frozen<Text>, serial: Frozen<Text>, date: Frozen<Text> }

pub fn Identity.new(model: Str, serial: Str, date: Str) -> Identity {
  Identity {
    model: Frozen.of(Text(model)),
    serial: Frozen.of(Text(serial)),
    date: Frozen.of(Text(date)),
  }
}

// What has to be the same for two readings to be of one population.
pub data Kind { model: Frozen<Text>, name: Text, unit: Text, tolerance: Limits }

pub fn Kind.of(identity: Identity, measurement: Measurement) -> Kind {
  Kind {
    model: identity.model,
    name: measurement.name,
    unit: measurement.unit,
    tolerance: measurement.quantity.tolerance,
  }
}

// A broken unit's value is none. It keeps its place, so that a later export can't stand in for it.
type Pool { values: Map<Identity, Number?>, sample: Sample }

fn Pool.new() -> Pool { Pool { values: Map(), sample: Sample.empty() } }

fn Pool.add(edit self, identity: Identity, value: Number?) {
  if @values.has(identity) { return }
  @values[identity] = value
  if value is some(number) { @sample = @sample.plus(number) }
}

fn Pool.without(self, identity: Identity) -> Sample {
  if @values.get(identity) is some(some(own)) { @sample.minus(own) } else { @sample }
}

pub type History { pools: Map<Kind, Pool> }

pub fn History.new() -> History { History { pools: Map() } }

// Past exports have to be added in the order of their folders' names, since the first is kept.
pub fn History.add(edit self, past: Record) {
  identity = Identity.new(past.model, past.serial, past.date)
  for measurement in past.measurements {
    first = measurement.readings.first() else continue
    is_left_out = is_broken(first.number, measurement.quantity.tolerance)
    edit pool = @pools.get_or_insert_by(Kind.of(identity, measurement), () => Pool.new())
    pool.add(identity, if is_left_out { none } else { first.number })
  }
}

// Returns the values that count for the calibration that's being assessed.
pub fn History.sample_for(self, assessed: Identity, kind: Kind) -> Sample {
  pool = @pools.get(kind) else return Sample.empty()
  pool.without(assessed)
}

// One such unit would stretch the spread until the guard band vanished.
fn is_broken(value: Number, tolerance: Limits) -> Bool {
  width = tolerance.width()
  not (tolerance.lower.minus(width).is_at_most(value)
    and value.is_at_most(tolerance.upper.plus(width)))
}
