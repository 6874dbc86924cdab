// Rounds the exact results of a fit as an astronomer would quote them.
import big { Integer }
import ./ephemeris { Positive, squared }
import ./floors { floor_div, floor_sqrt }
import ./number { Number, is_nearest_even, is_within_limit }

pub data Ratio { numerator: Integer, denominator: Integer }
  where denominator.compare(Integer.from_int(0)) > 0

pub fn Ratio.whole(n: Integer) -> Ratio { Ratio { numerator: n, denominator: Integer.from_int(1) } }

pub fn Ratio.one_over(n: Integer) -> Ratio {
  Ratio { numerator: Integer.from_int(1), denominator: n }
}

pub fn Ratio.times(self, other: Ratio) -> Ratio {
  Ratio {
    numerator: @numerator.mul(other.numerator),
    denominator: @denominator.mul(other.denominator),
  }
}

// Whether `root` is the whole number that's nearest to the square root of `numerator` /
// `denominator`, and the even one in a tie.
pub spec fn is_nearest_root(root: Int, numerator: Int, denominator: Int) -> Bool {
  low = squared(2 * root - 1) * denominator
  high = squared(2 * root + 1) * denominator
  root >= 0
    and (root == 0 or low <= 4 * numerator)
    and 4 * numerator <= high
    and (root % 2 == 0 or low < 4 * numerator < high)
}

pub fn Ratio.nearest_root(self) -> Integer {
  proved require @numerator.value() >= 0
  claim is_nearest_root(result.value(), @numerator.value(), @denominator.value())

  below = floor_sqrt(floor_div(@numerator, @denominator))
  midpoint = below.mul_int(2).add_int(1)  // in halves
  versus_midpoint = @numerator.mul_int(4).compare(midpoint.mul(midpoint).mul(@denominator))
  if versus_midpoint > 0 or (versus_midpoint == 0 and below.magnitude.is_odd()) {
    below.add_int(1)
  } else {
    below
  }
}

// A value in a Number's units, and the square of its uncertainty.
pub data Estimate { value: Ratio, variance: Ratio }
  where variance.numerator.compare(Integer.from_int(0)) >= 0

// Rounding is done in ticks, which are three places finer than a Number's units. That's enough to
// tell an uncertainty that rounds to 1.00 units from one of 0.999, which no Number holds.
const ticks_per_unit = 1000

// Rounds the uncertainty to three significant digits. Returns none if that needs more than 30
// digits on either side of the point.
pub fn Estimate.rounded_uncertainty(self) -> Positive? {
  claim if result is some(rounded) {
    ticks = rounded.units.value() * ticks_per_unit
    size = @step().value()
    is_within_limit(rounded.units.value())
      and ticks % size == 0
      and 100 <= ticks / size <= 999
      and is_nearest_root(
        ticks / size,
        @variance.numerator.value() * squared(ticks_per_unit),
        @variance.denominator.value() * squared(size),
      )
  }

  step = @step()
  per_unit = steps_per_unit(step)
  count = @variance.times(per_unit).times(per_unit).nearest_root()
  prove is_nearest_root(
    count.value(),
    @variance.numerator.value() * squared(ticks_per_unit),
    @variance.denominator.value() * squared(step.value()),
  )
  proof count_has_three_digits(self, step.value(), count.value())
  prove count.value() * step.value() / step.value() == count.value()
  Positive.of(try from_ticks(count.mul(step)))
}

// Rounds the value at the rounded uncertainty's third digit. Returns none as that does.
pub fn Estimate.rounded_value(self) -> Number? {
  claim if result is some(rounded) {
    ticks = rounded.units.value() * ticks_per_unit
    size = @step().value()
    is_within_limit(rounded.units.value())
      and ticks % size == 0
      and is_nearest_even(
        ticks / size,
        size * @value.denominator.value(),
        @value.numerator.value() * ticks_per_unit,
      )
  }

  step = @step()
  steps = @value.times(steps_per_unit(step))
  count = steps.numerator.div_rounded(steps.denominator, :half_even) else panic("it isn't zero")
  from_ticks(count.mul(step))
}

// Returns the least power of ten, in ticks, of which the uncertainty is fewer than 999.5. From
// there on it would round to four digits.
fn Estimate.step(self) -> Integer {
  claim is_power_of_ten(result.value()) and result.value() > 0
  claim @has_three_digits_at(result.value())
  claim result.value() == 1 or not @has_three_digits_at(result.value() / 10)

  in_half_ticks = @variance.numerator.mul_int(4 * ticks_per_unit * ticks_per_unit)
  limit = @variance.denominator.mul_int(1999 * 1999)
  var step = Integer.from_int(1)
  while in_half_ticks.compare(limit.mul(step).mul(step)) >= 0 {
    decreases in_half_ticks.value() - step.value()
    invariant is_power_of_ten(step.value()), step.value() > 0
    invariant step.value() == 1 or not @has_three_digits_at(step.value() / 10)

    step = step.mul_int(10)
  }

  step
}

spec fn is_power_of_ten(n: Int) -> Bool {
  if n >= 10 { n % 10 == 0 and is_power_of_ten(n / 10) } else { n == 1 }
}

// Whether the uncertainty is below 999.5 × `step` ticks.
spec fn Estimate.has_three_digits_at(self, step: Int) -> Bool {
  @variance.numerator.value() * squared(2 * ticks_per_unit)
    < @variance.denominator.value() * squared(1999 * step)
}

fn steps_per_unit(step: Integer) -> Ratio {
  Ratio { numerator: Integer.from_int(ticks_per_unit), denominator: step }
}

fn from_ticks(ticks: Integer) -> Number? {
  claim (result is not none)
    == (ticks.value() % ticks_per_unit == 0 and is_within_limit(ticks.value() / ticks_per_unit))
  claim if result is some(exact) { exact.units.value() * ticks_per_unit == ticks.value() }

  units = ticks.div_rem_floor(Integer.from_int(ticks_per_unit)) else panic("it isn't zero")
  rounded = Number { units: units.quotient }
  if units.remainder.is_zero() and rounded.is_readable() { rounded } else { none }
}

proof fn count_has_three_digits(estimate: Estimate, step: Int, count: Int) {
  spec numerator = estimate.variance.numerator.value() * squared(ticks_per_unit)
  spec denominator = estimate.variance.denominator.value() * squared(step)

  require is_power_of_ten(step), step > 0, estimate.has_three_digits_at(step)
  require step == 1 or not estimate.has_three_digits_at(step / 10)
  require is_nearest_root(count, numerator, denominator)

  claim count <= 999 and (step == 1 or count >= 100)

  prove 4 * numerator < squared(1999) * denominator
  prove if count < 100 { squared(2 * count + 1) <= squared(199) }
}
