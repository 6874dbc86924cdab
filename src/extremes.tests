// Generates inputs at the limit of 30 digits on each side of the point, large and small.
import big { Integer }
import ./ephemeris { Ephemeris, Minimum }
import ./helpers { exact }
import ./number { Number }

type Digit = Int where 1 <= it <= 9
type Position = Int where -30 <= it <= 29
type Fifteen = Int where 100_000_000_000_000 <= it <= 999_999_999_999_999

// A number above 0 and below 1.
pub type Fraction = least | half | almost_one | thirty_digits(Fifteen, Fifteen)

// A number above 0.
pub type Extreme =
  | below_one(Fraction)
  | above_one(Fraction)
  | one_digit(Digit, Position)
  | sixty_digits(Fifteen, Fifteen, Fraction)
  | greatest

// A field that's none stands for 0.
pub data ExtremeCase {
  reference: Extreme?,
  time: Extreme?,
  are_negative: (Bool, Bool),  // the reference and the time
  period: Extreme,
  phase: Fraction,
  observed_error: Extreme?,
  reference_error: Extreme?,
  period_error: Extreme?,
  multiple: Extreme,
  reference_cycle: i128,
}

fn Fraction.digits(self) -> Text {
  match self {
    :least => "{"0".repeat(29)}1"
    :half => "5"
    :almost_one => "9".repeat(30)
    :thirty_digits(high, low) => "{high}{low}"
  }
}

pub fn Extreme.number(self) -> Number {
  exact(match self {
    :below_one(fraction) => "0.{fraction.digits()}"
    :above_one(fraction) => "1.{fraction.digits()}"
    :one_digit(digit, position) => "{digit}e{position}"
    :sixty_digits(high, low, fraction) => "{high}{low}.{fraction.digits()}"
    :greatest => "{"9".repeat(60)}e-30"
  })
}

fn or_zero(extreme: Extreme?, is_negative: Bool = false) -> Number {
  size = extreme?.number() else Number.of(0)
  if is_negative { Number { units: size.units.neg() } } else { size }
}

pub fn ExtremeCase.ephemeris(self) -> Ephemeris {
  Ephemeris {
    reference: or_zero(@reference, @are_negative.0),
    reference_uncertainty: or_zero(@reference_error),
    period: @period.number(),
    period_uncertainty: or_zero(@period_error),
    secondary_phase: Extreme.below_one(@phase).number(),
    reference_cycle: Integer.from_i128(@reference_cycle),
  }
}

pub fn ExtremeCase.minimum(self) -> Minimum {
  Minimum { time: or_zero(@time, @are_negative.1), uncertainty: or_zero(@observed_error) }
}

// Each of nine bits puts one input at the bottom or the top of its range.
pub const corner_count = 512

pub fn corner(bits: Int) -> ExtremeCase {
  ExtremeCase {
    reference: end_of_range(bits, 0),
    time: end_of_range(bits, 1),
    are_negative: (is_set(bits, 2), not is_set(bits, 2)),
    period: end_of_range(bits, 3),
    phase: if is_set(bits, 4) { :almost_one } else { :least },
    observed_error: end_of_range(bits, 5),
    reference_error: end_of_range(bits, 6),
    period_error: end_of_range(bits, 7),
    multiple: end_of_range(bits, 8),
    reference_cycle: 0,
  }
}

fn is_set(bits: Int, position: Int) -> Bool { ((bits >> position) & 1) == 1 }

fn end_of_range(bits: Int, position: Int) -> Extreme {
  if is_set(bits, position) { :greatest } else { :below_one(:least) }
}
