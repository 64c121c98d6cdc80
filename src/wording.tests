test "an equation has the offset's sign, and five figures of a small scale" {
  expect equation(Curve { ln_scale: F64(12.5).ln(), offset: 0.2, exponent: 1.75 })
    == "Q = 12.5000 × (h - 0.200)^1.7500"
  expect equation(Curve { ln_scale: F64(0.00123456).ln(), offset: -3.5, exponent: 6.0 })
    == "Q = 1.2346e-3 × (h + 3.500)^6.0000"
  expect scale(-1000.0) == "5.0760e-435"
}

type Log10Thousandths = Int where -9000 <= it <= 9000

test "a scale of any size is right to five figures" (thousandths: Log10Thousandths) {
  value = F64(10).pow(F64(thousandths) / 1000.0)
  expect scale(value.ln()).to_float() is some(shown) and (shown / value - 1.0).abs() <= 0.000_05
}

test "a deviation is written out up to 9999%" {
  expect [9999.0, 9999.1].map(deviation).join(" ") == "+9999.0% >+9999%"
}

test "a deviation has a sign unless it rounds to zero" {
  expect [12.34, -100.0, -0.04, 0.04, F64.infinity()].map(deviation).join(" ")
    == "+12.3% -100.0% 0.0% 0.0% >+9999%"
}

test "a trickle isn't shown as no flow" {
  expect [1234.5, 0.001, 0.000412, 0.0].map(discharge).join(" ")
    == "1234.500 0.00100 0.000412 0.000"
}

test "a small flow keeps three figures, even if it rounds up to the next power of ten" {
  expect [0.0, 0.09996, 0.000412, 12.3456].map(discharge).join(" ") == "0.000 0.100 0.000412 12.346"
  expect [0.0996, 0.009996, 0.00996, 0.0009996, 0.0001].map(discharge).join(" ")
    == "0.0996 0.0100 0.00996 0.00100 0.000100"
}

type FlowDigits = Int where 10_000 <= it <= 99_999

test "a flow is shown to the litre or to three figures, whichever shows more" (digits: FlowDigits) {
  for power in -4..6 {
    flow = F64.from_decimal(digits, power - 4)
    shown = discharge(flow)
    (_, some(decimals)) = shown.cut('.') else panic("{shown} has no point")
    figures = shown.replace(".", "").trim_start_chars("0").size
    expect min(decimals.size, figures) == 3

    // It's out by no more than half of its third figure, or of a litre.
    allowed = F64.from_decimal(500_001, min(power - 2, -3) - 6)
    expect shown.to_float() is some(number) and (number - flow).abs() <= allowed
  }
}

test "a flow that would take many digits gets an exponent" {
  expect [0.0000412, 1e-300, 5e-324, 999_999.5, 1e6, 9.999e20].map(discharge).join(" ")
    == "4.12e-5 1.00e-300 4.94e-324 999999.500 1.00e6 1.00e21"
}

test "a segment's line has its number, range, count and equation" {
  own = Segment {
    selected_count: 7,
    fit: :fitted(Curve { ln_scale: 0.0, offset: -2, exponent: 1.5 }),
    rms: 1.26,
  }

  rest = "7 selected, Q = 1.0000 × (h + 2.000)^1.5000, rms 1.3%"
  expect segment(own, 0, [-0.5, 0]) == "1: up to -0.500 m, {rest}"
  expect segment(own, 1, [-0.5, 0]) == "2: -0.500 to 0.000 m, {rest}"
  expect segment(own, 2, [-0.5, 0]) == "3: above 0.000 m, {rest}"
  expect segment(own, 0, []) == "Q = 1.0000 × (h + 2.000)^1.5000"
}

test "an rms is written out up to 9999%" {
  expect [0.0, 9999.0, 9999.1, F64.infinity()].map(rms).join(" ") == "0.0% 9999.0% >9999% >9999%"
}
