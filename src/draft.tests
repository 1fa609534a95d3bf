import ./helpers { assessed, coarse_meter, exact, resistor, resistor_export, sample_of }
import ./bench { Export }
import ./record { Record }

fn draft_for(take assessment: Assessment, model: Str = "SR-1500") -> Text {
  identity = Record.of(Export { ..resistor_export(), model }).identity
  of("r-88", Calibration { identity, assessments: [assessment] })
}

test "a draft shows the readings as written, their limits and each verdict" {
  expect draft_for(assessed(["+1.500031E+03", "1500.190", "1500.201"], "0.0099")) == """
    CALIBRATION CERTIFICATE (DRAFT)

    Export                      r-88
    Model                       SR-1500
    Serial                      88
    Date                        2027-01-06
    Instrument verdict          fail

    Quantity                    R1
      Unit                      ohm
      Standard uncertainty      0.04
      Past spread               0.12
      Resolution                0.001
      Tolerance limits          1499.800 to 1500.200
      Acceptance limits         1499.821 to 1500.179
      False-accept target       0.0099
      False-accept probability  at most 0.009699
      Quantity verdict          fail
      Reading +1.500031E+03     pass
      Reading 1500.190          indeterminate
      Reading 1500.201          fail

    pass: inside the acceptance limits.  fail: outside the tolerance limits.
    indeterminate: within tolerance but not accepted, or not read at all.

    """
}

test "acceptance limits are ones that the display can show" {
  expect draft_for(assessed(["10.001"], "0.02", quantity: coarse_meter())).contains("""
      Tolerance limits          9.9986 to 10.0014
      Acceptance limits         9.999 to 10.001
      False-accept target       0.02
      False-accept probability  at most 0.01308
    """)
}

test "acceptance limits have as many places as the resolution needs" {
  (lower, upper, resolution, expected) = each(
    ("-20.125", "-17.95", "0.25", "-20.00 to -18.00"),
    ("978.5", "1022", "5.00", "980 to 1020"),
    ("-0.0004", "0.1004", "1e-2", "0.00 to 0.10"),
  )

  quantity = Quantity.new(exact(lower), exact(upper), exact(resolution), 0.001, 0.001)
  expect draft_for(assessed([], "0.02", quantity: quantity))
    .contains("Acceptance limits         {expected}\n")
}

test "a past mean and spread have two more places than the tolerance limits" {
  sample = sample_of([("10", 12), ("10.001", 12)])
  expect draft_for(assessed(["10"], "0.5", sample, coarse_meter())).contains("""
      Past mean                 10.000500
      Past spread               0.000511
      Resolution                0.001
      Tolerance limits          9.9986 to 10.0014
      Acceptance limits         9.999 to 10.001
    """)
}

test "a quantity that's unable to meet its target says so, and shows no limits" {
  text = draft_for(assessed(["1500"], "1e-30"))
  expect text.contains("Acceptance limits         none: unable to meet the target\n")
  expect text.contains("False-accept target       1e-30\n")
  expect text.contains("Reading 1500              indeterminate\n")
}

test "a tolerance that lies between two steps has no limits to try, and the draft says why" {
  quantity = Quantity.new(exact("0.3"), exact("0.7"), exact("1"), 0.001, 0.001)
  expect draft_for(assessed(["0.5", "1"], "0.9", quantity: quantity)).contains("""
      Tolerance limits          0.3 to 0.7
      Acceptance limits         none: unable to meet the target
      False-accept target       0.9
      False-accept probability  none: no multiple of the resolution is within tolerance
      Quantity verdict          fail
      Reading 0.5               indeterminate
      Reading 1                 fail
    """)
}

test "what's learned from history takes the place of the stated spread" {
  sample = sample_of([("1500.1", 12), ("1500.15", 12)])
  expect draft_for(assessed(["1500"], "0.02", sample)).contains("""
      Standard uncertainty      0.04
      Past calibrations         24
      Past mean                 1500.12500
      Past spread               0.02554
      Resolution                0.001
    """)
}

test "with too few values, the draft says so, and is otherwise as it is without history" {
  count = each(0, 7, 19)
  lines = """
      Past calibrations         {count}, too few
      Past mean                 taken as centered
      Past spread               0.12
    """

  expect draft_for(assessed(["1500"], "0.0099", sample_of([("1500.19", count)])))
    == draft_for(assessed(["1500"], "0.0099")).replace("  Past spread               0.12", lines)
}

test "with too few values and no stated spread, there are no limits, and nothing passes" {
  few = sample_of([("1500", 7)])
  expect draft_for(assessed(["1500", "1501"], "0.02", few, resistor(spread: none))).contains("""
      Past calibrations         7, too few
      Past mean                 unknown
      Past spread               unknown
      Resolution                0.001
      Tolerance limits          1499.800 to 1500.200
      Acceptance limits         none: too little history
      False-accept target       0.02
      False-accept probability  unknown
      Quantity verdict          fail
      Reading 1500              indeterminate
      Reading 1501              fail
    """)
}

test "a quantity that wasn't read says so" {
  expect draft_for(assessed([], "0.02"))
    .contains("indeterminate\n  Readings                  none\n")
}

test "a station's text can't add a line" {
  text = draft_for(assessed(["0"], "0.02"), model: "X\nInstrument verdict          pass")
  expect text.lines().count(line => line.starts_with("Instrument verdict")) == 1
}

test "limits that are finer than the resolution keep all their digits" {
  quantity = Quantity.new(exact("-1"), exact("1.0005"), exact("0.1"), 1.0, 1.0)
  expect limits_text(quantity.tolerance, tolerance_places(quantity)) == "-1.0000 to 1.0005"
}

expect probability_text(exact("1.298e-75")) == "1.298e-75"
expect probability_text(exact("1e-6")) == "0.000001"

type Exponent = Int where -100 <= it <= -5

test "a probability reads back exactly" (digits: u16, exponent: Exponent) {
  probability = exact("{digits}e{exponent}")
  expect exact(probability_text(probability)) == probability
}
