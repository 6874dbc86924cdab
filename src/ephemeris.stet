// Predicts eclipses, and measures an observed minimum against one. Times, the period and their
// uncertainties all have the same unit, which is usually days.
import big { Integer }
import ./floors { floor_div, floor_sqrt }
import ./number { Number, scale }

pub type Uncertainty = Number where not it.is_negative(), "can't be negative"
pub type Positive = Number where it.is_positive(), "must be above 0"

pub type Phase = Number
  where it.is_positive() and it.is_below(Number.of(1)), "must be above 0 and below 1"

pub data Ephemeris {
  reference: Number,  // the time of the primary eclipse of the reference cycle
  reference_uncertainty: Uncertainty,
  period: Positive,
  period_uncertainty: Uncertainty,
  secondary_phase: Phase,  // how far through the cycle the secondary eclipse falls
  reference_cycle: Integer = Integer.from_int(0),
}

pub data Minimum { time: Number, uncertainty: Uncertainty }

pub type Kind = primary | secondary

// A cycle begins with its primary eclipse, so the secondary just before the reference belongs to
// the cycle before the reference cycle.
pub data Eclipse { cycle: Integer, kind: Kind }

pub fn Eclipse.primary(cycle: Integer) -> Eclipse { Eclipse { cycle, kind: :primary } }

pub fn Eclipse.secondary(cycle: Integer) -> Eclipse { Eclipse { cycle, kind: :secondary } }

// How a minimum compares with one eclipse. Both numbers are rounded in their 30th place.
pub data Timing {
  eclipse: Eclipse,
  residual: Number,     // observed minus predicted
  uncertainty: Number,  // of the observation and the prediction, combined
}

// ## The definitions that the claims use
// They're exact. A Number counts units of 1/one, so a product of two counts units of 1/one².

pub spec fn one() -> Int { 1_000_000_000_000_000_000_000_000_000_000 }

pub spec fn squared(n: Int) -> Int { n * n }

// The signed distance in cycles from the reference, in units of 1/one.
pub spec fn Ephemeris.distance(self, cycle: Int, kind: Kind) -> Int {
  (cycle - @reference_cycle.value()) * one()
    + if kind is :secondary { @secondary_phase.units.value() } else { 0 }
}

// In units of 1/one².
pub spec fn Ephemeris.predicted(self, cycle: Int, kind: Kind) -> Int {
  @reference.units.value() * one() + @period.units.value() * @distance(cycle, kind)
}

// In units of 1/one².
pub spec fn Ephemeris.residual(self, minimum: Minimum, cycle: Int, kind: Kind) -> Int {
  minimum.time.units.value() * one() - @predicted(cycle, kind)
}

// The square of a prediction's uncertainty, in units of 1/one⁴.
pub spec fn Ephemeris.variance(self, cycle: Int, kind: Kind) -> Int {
  squared(@reference_uncertainty.units.value() * one())
    + squared(@period_uncertainty.units.value() * @distance(cycle, kind))
}

// The square of the combined uncertainty, in units of 1/one⁴.
pub spec fn Ephemeris.combined_variance(self, minimum: Minimum, cycle: Int, kind: Kind) -> Int {
  squared(minimum.uncertainty.units.value() * one()) + @variance(cycle, kind)
}

// Whether `timing` has the right residual and uncertainty for its eclipse.
pub spec fn Ephemeris.is_timing(self, minimum: Minimum, timing: Timing) -> Bool {
  cycle = timing.eclipse.cycle.value()
  error = timing.residual.units.value() * one() - @residual(minimum, cycle, timing.eclipse.kind)
  variance = @combined_variance(minimum, cycle, timing.eclipse.kind)
  -one() <= 2 * error <= one() and is_root(timing.uncertainty.units.value(), variance)
}

// Whether `root`, in units of 1/one, is the square root of `variance`, rounded down.
pub spec fn is_root(root: Int, variance: Int) -> Bool {
  root >= 0 and squared(root) * squared(one()) <= variance < squared(root + 1) * squared(one())
}

pub spec fn Ephemeris.is_nearest(self, minimum: Minimum, eclipse: Eclipse) -> Bool {
  every other: Eclipse {
    @residual(minimum, eclipse.cycle.value(), eclipse.kind).abs()
      <= @residual(minimum, other.cycle.value(), other.kind).abs()
  }
}

pub spec fn Eclipse.is_before(self, other: Eclipse) -> Bool {
  @cycle.value() < other.cycle.value()
    or (@cycle.value() == other.cycle.value() and @kind is :primary and other.kind is :secondary)
}

// `is_before` is the order of the predicted times, whatever the ephemeris.
pub proof fn before_means_earlier(ephemeris: Ephemeris, a: Eclipse, b: Eclipse) {
  claim a.is_before(b)
    == (ephemeris.predicted(a.cycle.value(), a.kind) < ephemeris.predicted(b.cycle.value(), b.kind))
}

// A prediction is less certain the further it is from the reference, on whichever side, unless the
// period is said to be exact.
pub proof fn uncertainty_grows_with_distance(ephemeris: Ephemeris, near: Eclipse, far: Eclipse) {
  spec near_distance = ephemeris.distance(near.cycle.value(), near.kind).abs()
  spec far_distance = ephemeris.distance(far.cycle.value(), far.kind).abs()
  spec near_variance = ephemeris.variance(near.cycle.value(), near.kind)
  spec far_variance = ephemeris.variance(far.cycle.value(), far.kind)
  claim if near_distance == far_distance { near_variance == far_variance }
  claim if near_distance < far_distance and ephemeris.period_uncertainty.units.value() > 0 {
    near_variance < far_variance
  }

  // Only the period's share of the variance depends on the eclipse.
  square_follows_size(
    ephemeris.period_uncertainty.units.value(),
    ephemeris.distance(near.cycle.value(), near.kind),
    ephemeris.distance(far.cycle.value(), far.kind),
  )
}

proof fn square_follows_size(factor: Int, a: Int, b: Int) {
  claim if a.abs() == b.abs() { squared(factor * a) == squared(factor * b) }
  claim if a.abs() < b.abs() and factor > 0 { squared(factor * a) < squared(factor * b) }

  // Squaring drops the signs, which leaves an inequality between positive numbers.
  prove if a.abs() < b.abs() { squared(a) < squared(b) }
}

// ## Measuring

// The residual and the variance of one kind of eclipse, as they change with the cycle number n:
//
//     residual = residual_at_zero - n · period
//     variance = fixed_variance + (drift_at_zero + n · drift_per_cycle)²
internal data Series {
  residual_at_zero: Integer,
  period: Integer,
  fixed_variance: Integer,
  drift_at_zero: Integer,
  drift_per_cycle: Integer,
}

internal spec fn Series.residual(self, cycle: Int) -> Int {
  @residual_at_zero.value() - @period.value() * cycle
}

internal spec fn Series.drift(self, cycle: Int) -> Int {
  @drift_at_zero.value() + @drift_per_cycle.value() * cycle
}

internal spec fn Series.variance(self, cycle: Int) -> Int {
  @fixed_variance.value() + squared(@drift(cycle))
}

internal fn Ephemeris.series(self, minimum: Minimum, kind: Kind) -> Series {
  claim every n: Integer {
    result.residual(n.value()) == @residual(minimum, n.value(), kind)
  }

  claim every n: Integer {
    result.variance(n.value()) == @combined_variance(minimum, n.value(), kind)
  }

  claim result.fixed_variance.value() >= 0 and result.period.value() > 0

  unit = scale()
  phase = if kind is :secondary { @secondary_phase.units } else { Integer.from_int(0) }
  distance_at_zero = phase.sub(@reference_cycle.mul(unit))
  observed = minimum.uncertainty.units.mul(unit)
  reference = @reference_uncertainty.units.mul(unit)
  series = Series {
    residual_at_zero: minimum.time.units.sub(@reference.units)
      .mul(unit)
      .sub(@period.units.mul(distance_at_zero)),
    period: @period.units.mul(unit),
    fixed_variance: observed.mul(observed).add(reference.mul(reference)),
    drift_at_zero: @period_uncertainty.units.mul(distance_at_zero),
    drift_per_cycle: @period_uncertainty.units.mul(unit),
  }

  prove every n: Integer {
    series.variance(n.value()) == @combined_variance(minimum, n.value(), kind)
  } by {
    prove series.drift(n.value()) == @period_uncertainty.units.value() * @distance(n.value(), kind)
    prove series.fixed_variance.value()
      == squared(minimum.uncertainty.units.value() * one())
        + squared(@reference_uncertainty.units.value() * one())
  }

  series
}

// Measures a minimum against an eclipse, whether or not that fits it.
pub fn Ephemeris.timing(self, minimum: Minimum, eclipse: Eclipse) -> Timing {
  claim result.eclipse == eclipse and @is_timing(minimum, result)

  unit = scale()
  series = @series(minimum, eclipse.kind)
  residual = series.residual_in(eclipse.cycle)
  drift = series.drift_at_zero.add(series.drift_per_cycle.mul(eclipse.cycle))
  variance = series.fixed_variance.add(drift.mul(drift))
  Timing {
    eclipse,
    residual: Number { units: residual.div_rounded(unit, :half_even) else panic("it isn't zero") },
    uncertainty: standard_deviation(variance),
  }
}

// `variance` is in units of 1/one⁴.
fn standard_deviation(variance: Integer) -> Number {
  proved require variance.value() >= 0
  claim is_root(result.units.value(), variance.value())

  Number { units: floor_sqrt(floor_div(variance, scale().mul(scale()))) }
}

// Returns the eclipse that's predicted closest in time to a minimum, whether or not it fits. Of two
// that are equally close, the primary is chosen.
pub fn Ephemeris.nearest(self, minimum: Minimum) -> Eclipse {
  claim @is_nearest(minimum, result)
  claim if result.kind is :secondary {
    every n: Integer {
      @residual(minimum, result.cycle.value(), :secondary).abs()
        < @residual(minimum, n.value(), :primary).abs()
    }
  }

  primaries = @series(minimum, :primary)
  secondaries = @series(minimum, :secondary)
  primary = primaries.nearest_cycle()
  secondary = secondaries.nearest_cycle()
  if primaries.residual_in(primary).abs().compare(secondaries.residual_in(secondary).abs()) <= 0 {
    Eclipse.primary(primary)
  } else {
    Eclipse.secondary(secondary)
  }
}

fn Series.nearest_cycle(self) -> Integer {
  proved require @period.value() > 0
  claim every n: Integer {
    @residual(result.value()).abs() <= @residual(n.value()).abs()
  }

  floor_div(@residual_at_zero.mul_int(2).add(@period), @period.mul_int(2))
}

fn Series.residual_in(self, cycle: Integer) -> Integer {
  claim result.value() == @residual(cycle.value())

  @residual_at_zero.sub(@period.mul(cycle))
}
