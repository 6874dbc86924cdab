// Exact decimal numbers. A float can't hold a Julian date such as 2450000.1, so with floats,
// whether an eclipse just fits would depend on rounding.
import big { Integer, Nat, power }
import ./numeral { Numeral, are_digits, is_shifted, numeral_of, plain_numeral_of }

// How many digits `read` accepts on each side of the point. That's enough for all 17 digits of a
// float as small as 1e-13, and it keeps a number such as 1e999999999 from filling the memory.
pub const max_digits = 30

pub type Places = Int where 0 <= it <= max_digits

// The number `units / scale()`.
pub data Number { units: Integer }

// How many units make 1.
pub fn scale() -> Integer {
  claim result.value() == 1_000_000_000_000_000_000_000_000_000_000

  Integer.from_i128(1_000_000_000_000_000_000_000_000_000_000)
}

pub fn Number.of(whole: Int) -> Number {
  claim result.units.value() == whole * scale().value()

  Number { units: scale().mul_int(whole) }
}

pub fn Number.is_negative(self) -> Bool {
  claim result == (@units.value() < 0)

  @units.compare(Integer.from_int(0)) < 0
}

pub fn Number.is_positive(self) -> Bool {
  claim result == (@units.value() > 0)

  @units.compare(Integer.from_int(0)) > 0
}

pub fn Number.is_below(self, other: Number) -> Bool {
  claim result == (@units.value() < other.units.value())

  @units.compare(other.units) < 0
}

// Returns none if the number isn't whole.
pub fn Number.to_integer(self) -> Integer? {
  claim (result is not none) == (@units.value() % scale().value() == 0)
  claim if result is some(whole) { whole.value() * scale().value() == @units.value() }

  division = @units.div_rem_floor(scale()) else panic("the scale isn't zero")
  if division.remainder.is_zero() { division.quotient } else { none }
}

fn power_of_ten(exponent: Size) -> Integer {
  claim result.value() == power(10, exponent)

  Integer.from_int(10).pow(exponent)
}

// ## Reading

// Whether a count of units leaves at most 30 digits before the point.
pub spec fn is_within_limit(units: Int) -> Bool { units.abs() < power(10, 60) }

// Whether `read` would accept the number, once it's printed.
pub fn Number.is_readable(self) -> Bool {
  claim result == is_within_limit(@units.value())

  @units.abs().compare(power_of_ten(2 * max_digits)) < 0
}

// The digits of a number such as -1.25, without its point.
data Mantissa { is_negative: Bool, digits: Text, places: Size }

spec fn Mantissa.coefficient(self) -> Int {
  if @is_negative { -value_of_digits(@digits, 10) } else { value_of_digits(@digits, 10) }
}

spec fn Mantissa.numeral(self) -> Numeral {
  Numeral { coefficient: @coefficient(), exponent: 0, places: @places }
}

// Splits an optional + or - from the start of `text`, and says whether it was a minus.
fn split_sign(text: Str) -> (Bool, Str) {
  claim result.0 == (text.size > 0 and text[0] == '-')
  claim result.1.bytes
    == if text.size > 0 and text[0] is '-' | '+' { text.bytes[1..] } else { text.bytes }

  if text.strip_prefix("-") is some(rest) { (true, rest) } else { (false, text.trim_prefix("+")) }
}

fn read_mantissa(text: Str) -> Mantissa? {
  claim (result is none) == (plain_numeral_of(text) is none)
  claim if result is some(found) {
    are_digits(found.digits) and plain_numeral_of(text) == found.numeral()
  }

  (is_negative, unsigned) = split_sign(text)
  (whole, after_point) = unsigned.cut('.')
  fraction = after_point else ""
  digits = "{whole}{fraction}"
  if digits.is_empty() or not digits.bytes.all(byte => byte.is_digit()) { return none }
  Mantissa { is_negative, digits, places: fraction.size }
}

// Returns `digits` × 10^`shift`, or none if that isn't whole or is over the limit.
fn shift_digits(digits: Str, shift: Int) -> Integer? {
  proved require are_digits(digits), shift.abs() <= 1 << 60
  spec value = value_of_digits(digits, 10)
  claim if result is some(units) {
    is_shifted(value, shift, units.value()) and is_within_limit(units.value())
  }

  claim every units: Nat {
    if is_shifted(value, shift, units.value()) and is_within_limit(units.value()) {
      result is not none
    }
  }

  first = digits.bytes.find_where(byte => byte != '0') else {
    proof numeral.zeros_are_zero(digits)
    return Integer.from_int(0)
  }

  last = digits.bytes.find_last_where(byte => byte != '0') else panic("a digit isn't zero")
  significant = digits[first..last + 1]
  zeros = shift + (digits.size - last - 1)
  spec core = value_of_digits(significant, 10)
  proof numeral.outer_zeros(digits, first, last + 1)
  proof numeral.size_of_digits(significant)
  prove every units: Nat {
    if is_shifted(value, shift, units.value()) {
      zeros >= 0 and units.value() == core * power(10, zeros)
    }
  } by {
    numeral.zeros_join_the_shift(core, digits.size - last - 1, shift, units.value())

    // The last significant digit isn't 0, so the result is whole only if `zeros` isn't negative.
    numeral.last_digit_stays(core, zeros, units.value())
  }

  if zeros < 0 { return none }
  proof numeral.shifted_size(core, significant.size, zeros, 60)
  if significant.size + zeros > 2 * max_digits { return none }

  proof numeral.zeros_join_the_shift(core, digits.size - last - 1, shift, core * power(10, zeros))
  parsed = Nat.parse_decimal(significant) else panic("these are a few digits")
  parsed.to_integer().mul(power_of_ten(zeros))
}

// Splits an optional exponent, such as E-7, from the end of `text`.
fn split_exponent(text: Str) -> (Str, Int)? {
  marker = text.bytes.find_where(byte => byte == 'e' or byte == 'E') else return (text, 0)
  (text[..marker], try text[marker + 1..].to_int())
}

// Reads a number such as 2450000.25, -.5 or 3E-7. It never rounds, and returns none instead.
fn parse(text: Str) -> Number? {
  claim terminates
  claim never panics except ["deep recursion"]
  claim if result is some(number) {
    numeral_of(text) is some(written)
      and written.is_worth(number.units.value())
      and is_within_limit(number.units.value())
  }

  // Any number within the limit is accepted however it's written, if the exponent fits in an i32.
  claim if numeral_of(text) is some(written) and -(1 << 31) <= written.exponent < 1 << 31 {
    every units: Integer {
      if written.is_worth(units.value()) and is_within_limit(units.value()) { result is not none }
    }
  }

  (plain, exponent) = try split_exponent(text)
  mantissa = try read_mantissa(plain)
  shift = Int(try i32.of(exponent)) - mantissa.places + max_digits
  units = try shift_digits(mantissa.digits, shift)
  Number { units: if mantissa.is_negative { units.neg() } else { units } }
}

// ## Printing

// Whether `count` × `step` is the multiple of `step` that's nearest to `exact`, and even in a tie.
pub spec fn is_nearest_even(count: Int, step: Int, exact: Int) -> Bool {
  twice_error = 2 * (count * step - exact).abs()
  twice_error < step or (twice_error == step and count % 2 == 0)
}

// Rounds to the nearest number with this many places, and to the even one in a tie.
pub fn Number.to_fixed(self, places: Places) -> Text {
  claim terminates
  claim never panics except ["deep recursion"]
  claim plain_numeral_of(result) is some(printed)
    and printed.places == places
    and is_nearest_even(printed.coefficient, power(10, 30 - places), @units.value())

  rounded = @units.div_rounded(power_of_ten(max_digits - places), :half_even)
    else panic("a power of ten isn't zero")
  Mantissa.of(rounded, places).text()
}

// Returns `coefficient` × 10^-`places`, with at least one digit before the point.
fn Mantissa.of(coefficient: Integer, places: Places) -> Mantissa {
  claim result.coefficient() == coefficient.value() and result.places == places
  claim are_digits(result.digits) and places < result.digits.size

  unpadded = coefficient.magnitude.decimal()
  digits = unpadded.pad_start(places + 1, '0')
  proof numeral.outer_zeros(digits, digits.size - unpadded.size, digits.size)
  Mantissa { is_negative: coefficient.negative, digits, places }
}

fn Mantissa.without_trailing_zeros(self) -> Mantissa {
  proved require are_digits(@digits), @places < @digits.size
  claim are_digits(result.digits) and result.places < result.digits.size
  claim result.places <= @places
    and @coefficient() == result.coefficient() * power(10, @places - result.places)

  point = @digits.size - @places
  end = max(point, @digits.trim_end_chars("0").size)
  proof numeral.outer_zeros(@digits, 0, end)
  Mantissa { is_negative: @is_negative, digits: @digits[..end], places: end - point }
}

fn Mantissa.text(self) -> Text {
  proved require are_digits(@digits), @places < @digits.size
  claim plain_numeral_of(result) == @numeral()

  point = @digits.size - @places
  unsigned: Text = if @places == 0 { @digits } else { "{@digits[..point]}.{@digits[point..]}" }
  if @is_negative { "-{unsigned}" } else { unsigned }
}

pub Number is Shown {
  fn text(self) -> Text {
    claim terminates
    claim never panics except ["deep recursion"]
    claim plain_numeral_of(result) is some(printed) and printed.is_worth(@units.value())

    Mantissa.of(@units, max_digits).without_trailing_zeros().text()
  }
}

pub Number is FromText {
  misfit = "must be a number, with at most 30 digits on each side of the point"

  fn read(text: Str) -> Number? {
    claim result == parse(text)

    parse(text)
  }
}

// A time that's copied from the output is read as the same time.
pub proof fn printed_number_reads_back(number: Number) {
  require is_within_limit(number.units.value())
  claim Number.read(number.text()) == number

  numeral.plain_has_no_exponent(number.text())
  if Number.read(number.text()) is some(again) { again.units.equals_by_value(number.units) }
}
