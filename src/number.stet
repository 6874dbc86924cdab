// Exact decimal numbers. A float can't hold a Julian date such as 2450000.1, so with floats,
// whether an eclipse just fits would depend on rounding.
import big { Integer }

// How many digits `read` accepts on each side of the point. That's enough for all 17 digits of a
// float as small as 1e-13, and it keeps a number such as 1e999999999 from filling the memory.
pub const max_digits = 30

pub type Places = Int where 0 <= it <= max_digits

// The number `units / scale()`.
pub data Number { units: Integer }

// How many units make 1.
pub fn scale() -> Integer {
  claim result.value() == 1_000_000_000_000_000_000_000_000_000_000

  Integer.from_i128(1_000_000_000_000_000_000_000_000_000_000)
}

pub fn Number.of(whole: Int) -> Number {
  claim result.units.value() == whole * scale().value()

  Number { units: scale().mul_int(whole) }
}

pub fn Number.is_negative(self) -> Bool {
  claim result == (@units.value() < 0)

  @units.compare(Integer.from_int(0)) < 0
}

pub fn Number.is_positive(self) -> Bool {
  claim result == (@units.value() > 0)

  @units.compare(Integer.from_int(0)) > 0
}

pub fn Number.is_below(self, other: Number) -> Bool {
  claim result == (@units.value() < other.units.value())

  @units.compare(other.units) < 0
}

fn power_of_ten(exponent: Size) -> Integer { Integer.from_int(10).pow(exponent) }

// Splits an optional + or - from the start of `text`, and says whether it was a minus.
fn split_sign(text: Str) -> (Bool, Str) {
  if text.strip_prefix("-") is some(rest) { (true, rest) } else { (false, text.trim_prefix("+")) }
}

// Reads a number such as 2450000.25, -.5 or 3E-7. It never rounds, and returns none instead.
fn parse(text: Str) -> Number? {
  lower = text.lower_ascii()
  (signed, exponent_text) = lower.cut('e')
  exponent = if exponent_text is some(written) { try i32.of(try written.to_int()) } else { 0 }
  (is_negative, unsigned) = split_sign(signed)
  (whole, after_point) = unsigned.cut('.')
  fraction = after_point else ""
  digits = "{whole}{fraction}"
  if digits.is_empty() or not digits.bytes.all(byte => byte.is_digit()) { return none }

  first = digits.bytes.find_where(byte => byte != '0') else return Number.of(0)
  last = digits.bytes.find_last_where(byte => byte != '0') else panic("a digit isn't zero")
  point = whole.size + Int(exponent)
  places = last + 1 - point
  if point - first > max_digits or places > max_digits { return none }

  significant = Integer.parse_decimal(digits[first..last + 1]) else panic("these are a few digits")
  units = significant.mul(power_of_ten(max_digits - places))
  Number { units: if is_negative { units.neg() } else { units } }
}

// Rounds to the nearest number with this many places, and to the even one in a tie.
pub fn Number.to_fixed(self, places: Places) -> Text {
  rounded = @units.div_rounded(power_of_ten(max_digits - places), :half_even)
    else panic("a power of ten isn't zero")
  sign = if rounded.negative { "-" } else { "" }
  digits = rounded.magnitude.decimal().pad_start(places + 1, '0')
  point = digits.size - places
  if places == 0 { "{sign}{digits}" } else { "{sign}{digits[..point]}.{digits[point..]}" }
}

pub Number is Shown {
  fn text(self) -> Text { @to_fixed(max_digits).without_trailing_zeros() }
}

pub Number is FromText {
  misfit = "must be a number, with at most 30 digits on each side of the point"

  fn read(text: Str) -> Number? { parse(text) }
}
