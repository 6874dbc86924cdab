// Rounds the exact results of a fit as an astronomer would quote them.
import big { Integer }
import ./ephemeris { Positive }
import ./number { Number }
import ./quadratic { floor_div, floor_sqrt }

pub data Ratio { numerator: Integer, denominator: Integer } where denominator.sign() > 0

pub fn Ratio.whole(n: Integer) -> Ratio { Ratio { numerator: n, denominator: Integer.from_int(1) } }

pub fn Ratio.one_over(n: Integer) -> Ratio {
  Ratio { numerator: Integer.from_int(1), denominator: n }
}

pub fn Ratio.times(self, other: Ratio) -> Ratio {
  Ratio {
    numerator: @numerator.mul(other.numerator),
    denominator: @denominator.mul(other.denominator),
  }
}

// Returns the whole number that's nearest to the square root, and the even one in a tie.
pub fn Ratio.nearest_root(self) -> Integer {
  proved require @numerator.value() >= 0

  below = floor_sqrt(floor_div(@numerator, @denominator))
  midpoint = below.mul_int(2).add_int(1)  // in halves
  versus_midpoint = @numerator.mul_int(4).compare(midpoint.mul(midpoint).mul(@denominator))
  if versus_midpoint > 0 or (versus_midpoint == 0 and below.magnitude.is_odd()) {
    below.add_int(1)
  } else {
    below
  }
}

// A value in a Number's units, and the square of its uncertainty.
pub data Estimate { value: Ratio, variance: Ratio } where not variance.numerator.negative

// Rounding is done in ticks, which are three places finer than a Number's units. That's enough to
// tell an uncertainty that rounds to 1.00 units from one of 0.999, which no Number holds.
const ticks_per_unit = 1000

// Rounds the uncertainty to three significant digits. Returns none if that needs more than 30
// digits on either side of the point.
pub fn Estimate.rounded_uncertainty(self) -> Positive? {
  step = @step()
  per_unit = steps_per_unit(step)
  count = @variance.times(per_unit).times(per_unit).nearest_root()
  Positive.of(try from_ticks(count.mul(step)))
}

// Rounds the value at the rounded uncertainty's third digit. Returns none as that does.
pub fn Estimate.rounded_value(self) -> Number? {
  step = @step()
  steps = @value.times(steps_per_unit(step))
  count = steps.numerator.div_rounded(steps.denominator, :half_even) else panic("it isn't zero")
  from_ticks(count.mul(step))
}

// Returns the least power of ten, in ticks, of which the uncertainty is fewer than 999.5. From
// there on it would round to four digits.
fn Estimate.step(self) -> Integer {
  in_half_ticks = @variance.numerator.mul_int(4 * ticks_per_unit * ticks_per_unit)
  limit = @variance.denominator.mul_int(1999 * 1999)
  var step = Integer.from_int(1)
  while in_half_ticks.compare(limit.mul(step).mul(step)) >= 0 { step = step.mul_int(10) }
  step
}

fn steps_per_unit(step: Integer) -> Ratio {
  Ratio { numerator: Integer.from_int(ticks_per_unit), denominator: step }
}

fn from_ticks(ticks: Integer) -> Number? {
  units = ticks.div_rem_floor(Integer.from_int(ticks_per_unit)) else panic("it isn't zero")
  rounded = Number { units: units.quotient }
  if units.remainder.is_zero() and rounded.is_readable() { rounded } else { none }
}
