// What a written number means, for the claims on reading and printing. None of this is built.
import big { power }

// The number `coefficient` × 10^(`exponent` - `places`). For -1.25e3, those are -125, 3 and 2.
pub spec data Numeral { coefficient: Int, exponent: Int, places: Int }

// Whether its value is exactly `units` × 10^-30.
pub spec fn Numeral.is_worth(self, units: Int) -> Bool {
  is_shifted(@coefficient, @exponent - @places + 30, units)
}

// Whether `n` × 10^`shift` is exactly `shifted`.
pub spec fn is_shifted(n: Int, shift: Int, shifted: Int) -> Bool {
  if shift >= 0 { shifted == n * power(10, shift) } else { n == shifted * power(10, -shift) }
}

// A plain numeral, which may be followed by e or E and a whole number.
pub spec fn numeral_of(text: [u8]) -> Numeral? {
  marker = text.find_where(byte => byte == 'e' or byte == 'E') else return plain_numeral_of(text)
  Numeral { ..try plain_numeral_of(text[..marker]), exponent: try parsed_int(text[marker + 1..]) }
}

// An optional sign, and then at least one digit, with at most one point among them.
pub spec fn plain_numeral_of(text: [u8]) -> Numeral? {
  if text.size == 0 { return none }
  if text[0] == '+' { return unsigned_numeral_of(text[1..]) }
  if text[0] != '-' { return unsigned_numeral_of(text) }
  unsigned = try unsigned_numeral_of(text[1..])
  Numeral { ..unsigned, coefficient: -unsigned.coefficient }
}

pub spec fn unsigned_numeral_of(text: [u8]) -> Numeral? {
  point = text.find('.') else text.size
  fraction = text[min(point + 1, text.size)..]
  digits = text[..point] + fraction
  if digits.size == 0 or not are_digits(digits) { return none }
  Numeral { coefficient: value_of_digits(digits, 10), exponent: 0, places: fraction.size }
}

pub spec fn are_digits(text: [u8]) -> Bool {
  every byte in text { '0' <= byte <= '9' }
}

// ## Lemmas

internal proof fn joined_digits(high: [u8], low: [u8]) {
  claim value_of_digits(high + low, 10)
    == value_of_digits(high, 10) * power(10, low.size) + value_of_digits(low, 10)

  if low.size > 0 { joined_digits(high, low[..low.size - 1]) }
}

internal proof fn zeros_are_zero(digits: [u8]) {
  require every digit in digits { digit == '0' }
  claim value_of_digits(digits, 10) == 0
}

// Zeros before `first` add nothing, and each from `end` on multiplies by ten.
internal proof fn outer_zeros(digits: [u8], first: Int, end: Int) {
  require 0 <= first <= end <= digits.size
  require every at in 0..first { digits[at] == '0' }
  require every at in end..digits.size { digits[at] == '0' }
  claim value_of_digits(digits, 10)
    == value_of_digits(digits[first..end], 10) * power(10, digits.size - end)

  zeros_are_zero(digits[end..])
  joined_digits(digits[..first], digits[first..end])
  joined_digits(digits[..end], digits[end..])
}

internal proof fn size_of_digits(digits: [u8]) {
  require are_digits(digits), digits.size > 0, digits[0] != '0'
  claim power(10, digits.size - 1) <= value_of_digits(digits, 10) < power(10, digits.size)

  if digits.size > 1 { size_of_digits(digits[..digits.size - 1]) }
}

internal proof fn zeros_join_the_shift(n: Int, zeros: Int, shift: Int, shifted: Int) {
  require zeros >= 0
  claim is_shifted(n * power(10, zeros), shift, shifted) == is_shifted(n, shift + zeros, shifted)
}

// A shift to the right would lose a last digit that isn't zero.
internal proof fn last_digit_stays(n: Int, shift: Int, shifted: Int) {
  require n > 0, n % 10 != 0
  claim if is_shifted(n, shift, shifted) { shift >= 0 }
}

// A number of `size` digits has `size + shift` of them after a shift to the left.
internal proof fn shifted_size(n: Int, size: Int, shift: Int, limit: Int) {
  require size > 0, shift >= 0, limit >= 0, power(10, size - 1) <= n < power(10, size)
  claim (n * power(10, shift) < power(10, limit)) == (size + shift <= limit)
}

internal proof fn plain_has_no_exponent(text: [u8]) {
  require plain_numeral_of(text) is not none
  claim numeral_of(text) == plain_numeral_of(text)
}
