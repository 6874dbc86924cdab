import ./helpers { exact }

test "reads the usual ways to write a number" {
  expect exact("1").units == scale()
  expect exact(each("12.5", "+12.50", "0012.5", "1.25e1", "125E-1", ".125e+2")).text() == "12.5"
  expect exact(each("100", "100.", "1e2")).text() == "100"
  expect exact("-.5").text() == "-0.5"
  expect exact("2450000.123456789012345").text() == "2450000.123456789012345"
}

test "zero has no sign" {
  expect exact(each("0", "-0", "0.000", "-0e99")).text() == "0"
}

test "refuses what isn't a number" {
  expect Number.read(each("", ".", "-", "e5", "1e", "1e1.5", "1e2e3", "1.2.3", "1,5")) is none
}

test "a number with stray signs, spaces or words is refused" {
  expect Number.read(each("--1", "-+1", "+-1", "1.-5", " 1", "1 ", "nan", "inf", "１")) is none
}

test "a number keeps 30 digits on each side of the point" {
  nines = "9".repeat(30)
  expect exact("-{nines}.{nines}").text() == "-{nines}.{nines}"
  expect exact("1e-30").units == Integer.from_int(1)
  expect exact("{"0".repeat(9000)}1.{"0".repeat(9000)}") == Number.of(1)
}

test "a number with over 30 digits on a side of the point is refused, and not rounded" {
  expect Number.read(each("1e30", "1e-31", "1.5e-30", "1e999999999", "1e-9223372036854775808"))
    is none
}

test "only a whole number is an integer" {
  expect exact(each("-1000", "-1e3", "-1000.0")).to_integer() == Integer.from_int(-1000)
  expect exact(each("0.5", "-0.5", "1e-30")).to_integer() is none
}

test "to_fixed rounds to the nearest, and a tie to even" {
  expect exact("0.126").to_fixed(2) == "0.13"
  expect exact("0.125").to_fixed(2) == "0.12"
  expect exact("-0.135").to_fixed(2) == "-0.14"
  expect exact("9.9996").to_fixed(3) == "10.000"
  expect exact("-0.0004").to_fixed(3) == "0.000"
  expect exact("-7.6").to_fixed(0) == "-8"
}

test "a number that's printed reads back the same" (units: i128) {
  original = Number { units: Integer.from_i128(units) }
  expect Number.read(original.text()) == original
}

test "an exponent moves the point" (digits: i32, places: Places) {
  expect exact("{digits}e-{places}").units.mul(power_of_ten(places)) == scale().mul_int(digits)
}

test "any text is read or refused, without a panic" (text: Text) { _ = Number.read(text) }
