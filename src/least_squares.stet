// Fits a line of time against position by weighted least squares. Only the weights are rounded,
// each by itself, so the sums are exact and the order of the measurements can't matter.
import big { Integer }
import ./ephemeris { Positive, one, squared }
import ./fit_theory { Totals, Trial, predicted, steers, term_of, totals_of, weight_of }
import ./floors { floor_div }
import ./number { Number, scale }
import ./rounding { Estimate, Ratio }

// Something that a line predicts. A position is in cycles.
pub type Quantity = time_at(position: Number) | period

pub data Measurement { quantity: Quantity, value: Number, uncertainty: Positive }

// A line predicts intercept × level + slope × run for a quantity. So the period is the time that
// passes in a run of one cycle, with no intercept.
fn Quantity.level(self) -> Integer {
  Integer.from_int(if self is :period { 0 } else { 1 })
}

fn Quantity.run(self) -> Integer {
  if self is :time_at(position) { position.units } else { scale() }
}

fn Measurement.weight(self, weight_scale: Integer) -> Integer {
  proved require weight_scale.value() > 0
  claim result.value() == weight_of(self, weight_scale.value())

  floor_div(weight_scale, @uncertainty.units.mul(@uncertainty.units))
}

// Each is the weighted sum of the product that it names.
data Sums {
  level_level: Integer = Integer.from_int(0),
  level_run: Integer = Integer.from_int(0),
  run_run: Integer = Integer.from_int(0),
  level_value: Integer = Integer.from_int(0),
  run_value: Integer = Integer.from_int(0),
  value_value: Integer = Integer.from_int(0),
}

spec fn Sums.totals(self) -> Totals {
  Totals {
    level_level: @level_level.value(),
    level_run: @level_run.value(),
    run_run: @run_run.value(),
    level_value: @level_value.value(),
    run_value: @run_value.value(),
    value_value: @value_value.value(),
  }
}

fn Sums.of(measurements: [Measurement], weight_scale: Integer) -> Sums {
  proved require weight_scale.value() > 0
  claim result.totals() == totals_of(measurements, weight_scale.value())

  var sums = Sums {}
  for at, measurement in measurements {
    // The sums are those of the measurements so far.
    invariant sums.totals() == totals_of(measurements[..at], weight_scale.value())

    weight = measurement.weight(weight_scale)
    proof fit_theory.one_more(measurements, weight_scale.value(), at)
    sums = sums.plus(measurement, weight)
  }

  sums
}

fn Sums.plus(self, measurement: Measurement, weight: Integer) -> Sums {
  claim result.totals() == @totals().plus(
    weight.value(),
    term_of(measurement, :level),
    term_of(measurement, :run),
    term_of(measurement, :value),
  )

  level = measurement.quantity.level()
  run = measurement.quantity.run()
  value = measurement.value.units
  Sums {
    level_level: @level_level.add(weight.mul(level).mul(level)),
    level_run: @level_run.add(weight.mul(level).mul(run)),
    run_run: @run_run.add(weight.mul(run).mul(run)),
    level_value: @level_value.add(weight.mul(level).mul(value)),
    run_value: @run_value.add(weight.mul(run).mul(value)),
    value_value: @value_value.add(weight.mul(value).mul(value)),
  }
}

fn Sums.determinant(self) -> Integer { @level_level.mul(@run_run).sub(@level_run.mul(@level_run)) }

// These two solve the normal equations, once they're divided by the determinant.
fn Sums.intercept(self) -> Integer { @run_run.mul(@level_value).sub(@level_run.mul(@run_value)) }

fn Sums.slope(self) -> Integer {
  @level_level.mul(@run_value).sub(@level_run.mul(@level_value))
}

// This is the variance of a prediction, once it's multiplied by `weight_scale` / determinant.
fn Sums.spread(self, quantity: Quantity) -> Integer {
  claim result.value() == @totals().form(-quantity.run().value(), quantity.level().value())

  (level, run) = (quantity.level(), quantity.run())
  @run_run
    .mul(level)
    .mul(level)
    .sub(@level_run.mul(level).mul(run).mul_int(2))
    .add(@level_level.mul(run).mul(run))
}

// Each weight is `weight_scale` / uncertainty², rounded down.
pub type Line { sums: Sums, pub readonly weight_scale: Integer }
  claim @weight_scale.value() > 0 and @sums.totals().level_level > 0
  claim @sums.totals().determinant() > 0 and @sums.totals().leftover() >= 0

// Returns none unless the measurements fix a line, as a time and a period do, or two positions.
pub fn Line.fit(measurements: [Measurement]) -> Line? {
  claim if result is some(line) {
    line.sums.totals() == totals_of(measurements, line.weight_scale.value())
      and every measured in measurements {
        weight_of(measured, line.weight_scale.value()) >= squared(one())
      }
  }

  claim if measurements.any(measured => measured.quantity is :period)
      and measurements.any(measured => measured.quantity is :time_at(_)) {
    result is not none
  }

  weight_scale = weight_scale_for(measurements)
  sums = Sums.of(measurements, weight_scale)
  proof fit_theory.solution_is_sound(measurements, weight_scale.value(), sums.totals())
  proof fit_theory.time_and_period_fix_a_line(measurements, weight_scale.value(), sums.totals())
  if sums.determinant().sign() > 0 { Line { sums, weight_scale } } else { none }
}

// Makes the least weight 10^60, so that every weight has over 60 significant digits.
fn weight_scale_for(measurements: [Measurement]) -> Integer {
  claim result.value() > 0
  claim every measured in measurements { weight_of(measured, result.value()) >= squared(one()) }

  root = greatest_uncertainty(measurements).mul(scale())
  weight_scale = root.mul(root)
  prove every measured in measurements {
    weight_of(measured, weight_scale.value()) >= squared(one())
  } by {
    fit_theory.weight_is_large(measured, root.value())
  }

  weight_scale
}

fn greatest_uncertainty(measurements: [Measurement]) -> Integer {
  claim result.value() > 0
  claim every measured in measurements { measured.uncertainty.units.value() <= result.value() }
  claim result.value() == 1 or any measured in measurements { measured.uncertainty.units == result }

  var greatest = Integer.from_int(1)
  for measurement in measurements {
    uncertainty = measurement.uncertainty.units
    if uncertainty.compare(greatest) > 0 { greatest = uncertainty }
  }

  greatest
}

// Returns the whole number that's nearest to the weighted mean position of the times, and the later
// one in a tie.
pub fn Line.middle_cycle(self) -> Integer {
  claim (2 * result.value() - 1) * one() * @sums.totals().level_level
    <= 2 * @sums.totals().level_run
    < (2 * result.value() + 1) * one() * @sums.totals().level_level

  cycle = @sums.level_level.mul(scale())
  floor_div(@sums.level_run.mul_int(2).add(cycle), cycle.mul_int(2))
}

// Returns the line's value for a quantity, and the square of its standard error.
pub fn Line.estimate(self, quantity: Quantity) -> Estimate {
  spec best = @sums.totals().solution()
  claim result.value.numerator.value() == predicted(quantity, best.intercept, best.slope)
    and result.value.denominator.value() == best.divisor

  (level, run) = (quantity.level(), quantity.run())
  value = @sums.intercept().mul(level).add(@sums.slope().mul(run))
  spread = @sums.spread(quantity)
  denominator = @sums.determinant()
  proof fit_theory.form_is_never_negative(@sums.totals(), -run.value(), level.value())
  Estimate {
    value: Ratio { numerator: value, denominator },
    variance: Ratio { numerator: spread.mul(@weight_scale), denominator },
  }
}

// Whether the line's other measurements would predict this one with a standard error that's larger
// than its own uncertainty. That's so just when its leverage is over a half, so nothing is
// refitted. Its weight is rounded as it was in the fit, so that two equal measurements still tie.
pub fn Line.is_steered_by(self, measurement: Measurement) -> Bool {
  leverage = measurement.weight(@weight_scale).mul(@sums.spread(measurement.quantity))
  leverage.mul_int(2).compare(@sums.determinant()) > 0
}

// The sum of (residual / uncertainty)² over all of the measurements.
pub fn Line.chi_squared(self) -> Ratio {
  claim result.numerator.value() == @sums.totals().leftover() and result.numerator.value() >= 0
  claim result.denominator.value() == @sums.totals().determinant() * @weight_scale.value()

  determinant = @sums.determinant()
  explained = @sums.intercept().mul(@sums.level_value).add(@sums.slope().mul(@sums.run_value))
  Ratio {
    numerator: @sums.value_value.mul(determinant).sub(explained),
    denominator: determinant.mul(@weight_scale),
  }
}

// No line has a smaller weighted sum of squared residuals than the one that's fitted.
pub proof fn no_line_fits_better(measurements: [Measurement], other: Trial) {
  claim if Line.fit(measurements) is some(line) {
    best = line.sums.totals().solution()
    best.misfit(measurements, line.weight_scale.value()) * squared(other.divisor)
      <= other.misfit(measurements, line.weight_scale.value()) * squared(best.divisor)
  }

  if Line.fit(measurements) is some(line) {
    fit_theory.solution_is_least(measurements, line.weight_scale.value(), line.sums.totals(), other)
  }
}

// `is_steered_by` gives the same answer as leaving the measurement out and fitting again.
pub proof fn steering_needs_no_refit(measurements: [Measurement], line: Line, at: Int) {
  require 0 <= at < measurements.size, Line.fit(measurements) == line
  claim line.is_steered_by(measurements[at]) == steers(measurements, line.weight_scale.value(), at)

  fit_theory.steers_by_leverage(measurements, line.weight_scale.value(), at)
}

pub proof fn order_is_ignored(a: [Measurement], b: [Measurement]) {
  require is_permutation(a, b)
  claim Line.fit(a) == Line.fit(b)

  greatest_uncertainty(a).equals_by_value(greatest_uncertainty(b))
  spec weight_scale = weight_scale_for(a)
  prove weight_scale_for(b) == weight_scale
  fit_theory.totals_ignore_order(a, b, weight_scale.value())
  spec first = Sums.of(a, weight_scale)
  spec second = Sums.of(b, weight_scale)
  first.level_level.equals_by_value(second.level_level)
  first.level_run.equals_by_value(second.level_run)
  first.run_run.equals_by_value(second.run_run)
  first.level_value.equals_by_value(second.level_value)
  first.run_value.equals_by_value(second.run_value)
  first.value_value.equals_by_value(second.value_value)
}
