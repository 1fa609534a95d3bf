import ./helpers { exact }

test "each spelling of a number has the same value" {
  spelling = each("12.5", "+12.50", "012.5", "1.25e1", "+1.25000000E+01", "125E-001", ".125e2")
  expect exact(spelling).text() == "12.5"
}

test "what isn't a decimal number is refused" {
  text = each("", ".", "-", "e5", "1e", "1,5", "1.2.3", " 1", "1_000", "0x10", "nan", "inf", "٣")
  expect Number.read(text) is none
}

test "a digit that a float would lose still counts" {
  expect not exact("0.1000000000000000000000000000001").is_at_most(exact("0.1"))
  expect not exact("-0.1").is_at_most(exact("-0.1000000000000000000000000000001"))
  expect exact("0.1").plus(exact("0.2")) == exact("0.3")
}

test "a hundred digits fit on each side of the point, and more are refused" {
  longest = "-" + "9".repeat(100) + "." + "9".repeat(100)
  expect exact(longest).text() == longest
  expect Number.read(longest + "9") is none
  expect Number.read(each("1e100", "1e-101", "1e999999999999999999999", "1e-99999999999")) is none
}

expect exact("-0.0").text() == "0"
expect exact("-0.05").text(min_places: 4) == "-0.0500"
expect exact("1.2345").text(min_places: 2) == "1.2345"
expect exact("1.5e3").text() == "1500"
expect exact("0.7").half_in_steps(exact("0.1")) == exact("0.3")
expect exact("1").half_in_steps(exact("0.25")) == exact("0.5")

test "a number is rounded to multiples of a step, counted from zero" {
  (number, step, below, above) = each(
    ("9.9986", "0.001", "9.998", "9.999"),
    ("-20.1", "0.25", "-20.25", "-20"),
    ("-0.4", "1", "-1", "0"),
    ("1022", "5", "1020", "1025"),
    ("-0.9", "0.3", "-0.9", "-0.9"),
    ("1e-100", "3e99", "0", "3e99"),
  )

  expect exact(number).round_down(exact(step)).text() == exact(below).text()
  expect exact(number).round_up(exact(step)).text() == exact(above).text()
}

type Exponent = Int where -100 <= it <= 80

test "what's written reads back, and converts to the nearest float" (
  digits: Int,
  exponent: Exponent,
) {
  number = exact("{digits}e{exponent}")
  expect exact(number.text()) == number
  expect number.float() == F64.from_decimal(digits, exponent)
}

test "numbers compare as std's unbounded decimals do" (a: (i16, Exponent), b: (i16, Exponent)) {
  (first, second) = ("{a.0}e{a.1}", "{b.0}e{b.1}")
  left = decimal.Unbounded.read(first) else panic("it's a number")
  right = decimal.Unbounded.read(second) else panic("it's a number")
  expect exact(first).is_at_most(exact(second)) == (left.compare(right) <= 0)
}

type Digit = Int where 0 <= it <= 9
type Digits = List<Digit> where it.size <= 100
type Places = Int where 0 <= it <= 100

// A draft's limits are written by `text`, and no proof covers it.
test "a number of any length is written exactly, however many places are asked for" (
  is_negative: Bool,
  whole: Digits,
  fraction: Digits,
  min_places: Places,
) {
  sign = if is_negative { "-" } else { "" }
  (before, after) =
    (whole.map(digit => "{digit}").join(""), fraction.map(digit => "{digit}").join(""))
  number = exact("{sign}{before.pad_start(1, '0')}.{after.pad_start(each(0, 100), '0')}")
  text = number.text(min_places)
  expect exact(text) == number
  expect (text.cut('.').1 else "").size >= min_places
}
