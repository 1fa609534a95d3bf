import ./helpers { exact, voltmeter }
import ./bench { Export }

// Returns the sample that this history gives for the voltmeter with the serial "own".
fn sample_from(exports: [Export]) -> Sample {
  var history = History.new()
  for found in exports { history.add(Record.of(found)) }
  own = Record.of(voltmeter("own", []))
  history.sample_for(own.identity, Kind.of(own.identity, own.measurements[0]))
}

fn sample_with(values: [Str]) -> Sample { helpers.sample_of(values.map(value => (value, 1))) }

fn count_after(change: fn(edit Export)) -> Int {
  var past = voltmeter("1", ["0.5"])
  change(edit past)
  sample_from([past]).count
}

test "the model, quantity, unit and limits have to be the same" {
  expect count_after((edit past) => { past.model = "m1" }) == 0
  expect count_after((edit past) => { past.quantities[0].name = "v" }) == 0
  expect count_after((edit past) => { past.quantities[0].unit = "MV" }) == 0
  expect count_after((edit past) => { past.quantities[0].lower = "-1.00000000000000000001" }) == 0
  expect count_after((edit past) => { past.quantities[0].upper = "1.5" }) == 0
}

test "limits are compared by value, and the other columns aren't compared" {
  expect count_after((edit past) => { past.quantities[0].upper = "+10.0e-1" }) == 1
  expect count_after((edit past) => { past.quantities[0].resolution = "0.1" }) == 1
  expect count_after((edit past) => { past.quantities[0].uncertainty = 9.0 }) == 1
}

test "an export is left out only if it has both the serial and the date" {
  earlier = Export { ..voltmeter("own", ["0.1"]), date: "2026-01-06" }
  expect sample_from([voltmeter("own", ["0.9"]), earlier, voltmeter("1", ["0.2"])])
    == sample_with(["0.1", "0.2"])
}

test "a serial and a date give one value, from the first export that read the quantity" {
  exports = [voltmeter("1", []), voltmeter("1", ["0.1", "0.2"]), voltmeter("1", ["0.3"])]
  expect sample_from(exports) == sample_with(["0.1"])
}

test "a value counts up to a tolerance's width outside it" {
  sign = each("", "-")
  expect sample_from([voltmeter("1", ["{sign}3"])]).count == 1
  expect sample_from([voltmeter("1", ["{sign}3.000000000000000000001"])]).count == 0
}

test "no later reading or export stands in for a broken unit's value" {
  expect sample_from([voltmeter("1", ["9", "0"]), voltmeter("1", ["0"])]) == Sample.empty()
}

type Serial = Int where 0 <= it <= 4
type Value = Int where -5 <= it <= 5
data Past { is_same_model: Bool, serial: Serial, is_same_date: Bool, readings: List<Value> }

fn export_of(past: Past) -> Export {
  texts = past.readings.map(value => "{value}")
  serial = if past.serial == 0 { "own" } else { "{past.serial}" }
  var found = voltmeter(serial, texts.map(text => text[..]))
  if not past.is_same_model { found.model = "M2" }
  if not past.is_same_date { found.date = "2026-01-06" }
  found
}

test "it gives what the five steps do, taken one at a time" (pasts: List<Past>) {
  matching = pasts.filter(past => past.is_same_model and not past.readings.is_empty())
  others = matching.filter(past => not (past.serial == 0 and past.is_same_date))
  var seen = Set<(Int, Bool)>(), expected = Sample.empty()
  for past in others {
    if seen.has((past.serial, past.is_same_date)) { continue }
    seen.add((past.serial, past.is_same_date))
    if past.readings[0].abs() <= 3 { expected = expected.plus(exact("{past.readings[0]}")) }
  }

  expect sample_from(pasts.map(past => export_of(past))) == expected
}
