import ./helpers { exact }

// Both numbers are divided by `divisor`, so that they can have more places than a Number does.
fn estimate(value: Str, uncertainty: Str, divisor: Int = 1) -> Estimate {
  denominator = Integer.from_int(divisor)
  error = Ratio { numerator: exact(uncertainty).units, denominator }
  Estimate {
    value: Ratio { numerator: exact(value).units, denominator },
    variance: error.times(error),
  }
}

fn quoted(value: Str, uncertainty: Str) -> Text {
  given = estimate(value, uncertainty)
  "{given.rounded_value()?.text() else "none"} +/- {given.rounded_uncertainty()?.text() else "none"}"
}

test "an uncertainty keeps three digits, and its value as many places" {
  expect quoted("2.50002899549", "0.00000044722") == "2.500028995 +/- 0.000000447"
  expect quoted("-7.126", "1.996") == "-7.13 +/- 2"
  expect quoted("2450123.4", "12345") == "2450100 +/- 12300"
}

test "a tie goes to the even digit, and the least bit more doesn't" {
  expect quoted("1.0125", "0.1125") == "1.012 +/- 0.112"
  expect quoted("-1.0135", "0.1135") == "-1.014 +/- 0.114"
  hair = "{"0".repeat(25)}1"
  expect quoted("1.0125{hair}", "0.1125{hair}") == "1.013 +/- 0.113"
}

test "an uncertainty that rounds up to a power of ten takes a place from its value" {
  expect quoted("1.1234567", "0.00099949") == "1.123457 +/- 0.000999"
  expect quoted("1.1234567", each("0.0009995", "0.001")) == "1.12346 +/- 0.001"
}

test "nothing may round to more than 30 digits before the point" {
  expect quoted("9.994e29", "9.994e29") == "999{"0".repeat(27)} +/- 999{"0".repeat(27)}"
  expect quoted(each("9.995e29", "-9.995e29"), "9.994e29").starts_with("none +/- 999")
  expect quoted("0", "9.995e29") == "0 +/- none"
}

test "a rounded estimate may have only zeros after the 30th place" {
  expect estimate("0", "1234e-30", 10).rounded_uncertainty() == exact("123e-30")
  expect estimate("0", "9995e-30", 10_000).rounded_uncertainty() == exact("1e-30")
  expect estimate("0", each("9994e-30", "12e-30", "1e-30", "0"), 10_000).rounded_uncertainty()
    is none
  expect estimate("5004e-30", "1000e-30", 1000).rounded_value() == exact("5e-30")
  expect estimate("5006e-30", "1000e-30", 1000).rounded_value() is none
}

test "a square root is rounded to the nearest" (numerator: u32, denominator: u8) {
  divisor = Int(denominator) + 1
  root = Ratio {
    numerator: Integer.from_int(numerator),
    denominator: Integer.from_int(divisor),
  }.nearest_root().to_int() else panic("it's small")

  expect max(2 * root - 1, 0).pow(2) * divisor
    <= 4 * Int(numerator)
    <= (2 * root + 1).pow(2) * divisor
}
