// Fits a line of time against position by weighted least squares. Only the weights are rounded,
// each by itself, so the sums are exact and the order of the measurements can't matter.
import big { Integer }
import ./ephemeris { Positive }
import ./number { Number, scale }
import ./quadratic { floor_div }
import ./rounding { Estimate, Ratio }

// Something that a line predicts. A position is in cycles.
pub type Quantity = time_at(position: Number) | period

pub data Measurement { quantity: Quantity, value: Number, uncertainty: Positive }

// A line predicts intercept × level + slope × run for a quantity. So the period is the time that
// passes in a run of one cycle, with no intercept.
fn Quantity.level(self) -> Integer {
  Integer.from_int(if self is :period { 0 } else { 1 })
}

fn Quantity.run(self) -> Integer {
  if self is :time_at(position) { position.units } else { scale() }
}

// Each is the weighted sum of the product that it names.
data Sums {
  level_level: Integer = Integer.from_int(0),
  level_run: Integer = Integer.from_int(0),
  run_run: Integer = Integer.from_int(0),
  level_value: Integer = Integer.from_int(0),
  run_value: Integer = Integer.from_int(0),
  value_value: Integer = Integer.from_int(0),
}

fn Sums.plus(self, measurement: Measurement, weight: Integer) -> Sums {
  level = measurement.quantity.level()
  run = measurement.quantity.run()
  value = measurement.value.units
  Sums {
    level_level: @level_level.add(weight.mul(level).mul(level)),
    level_run: @level_run.add(weight.mul(level).mul(run)),
    run_run: @run_run.add(weight.mul(run).mul(run)),
    level_value: @level_value.add(weight.mul(level).mul(value)),
    run_value: @run_value.add(weight.mul(run).mul(value)),
    value_value: @value_value.add(weight.mul(value).mul(value)),
  }
}

fn Sums.determinant(self) -> Integer { @level_level.mul(@run_run).sub(@level_run.mul(@level_run)) }

// These two solve the normal equations, once they're divided by the determinant.
fn Sums.intercept(self) -> Integer { @run_run.mul(@level_value).sub(@level_run.mul(@run_value)) }

fn Sums.slope(self) -> Integer {
  @level_level.mul(@run_value).sub(@level_run.mul(@level_value))
}

// Each weight is `weight_scale` / uncertainty², rounded down.
pub type Line { sums: Sums, weight_scale: Integer }

// Returns none unless the measurements fix a line, as a time and a period do, or two positions.
pub fn Line.fit(measurements: [Measurement]) -> Line? {
  weight_scale = weight_scale_for(measurements)
  var sums = Sums {}
  for measurement in measurements {
    uncertainty = measurement.uncertainty.units
    sums = sums.plus(measurement, floor_div(weight_scale, uncertainty.mul(uncertainty)))
  }

  if sums.determinant().sign() > 0 { Line { sums, weight_scale } } else { none }
}

// Makes the least weight 10^60, so that every weight has over 60 significant digits.
fn weight_scale_for(measurements: [Measurement]) -> Integer {
  var greatest = Integer.from_int(1)
  for measurement in measurements {
    uncertainty = measurement.uncertainty.units
    if uncertainty.compare(greatest) > 0 { greatest = uncertainty }
  }

  greatest.mul(scale()).mul(greatest.mul(scale()))
}

// Returns the whole number that's nearest to the weighted mean position of the times, and the later
// one in a tie.
pub fn Line.middle_cycle(self) -> Integer {
  cycle = @sums.level_level.mul(scale())
  floor_div(@sums.level_run.mul_int(2).add(cycle), cycle.mul_int(2))
}

// Returns the line's value for a quantity, and the square of its standard error.
pub fn Line.estimate(self, quantity: Quantity) -> Estimate {
  (level, run) = (quantity.level(), quantity.run())
  value = @sums.intercept().mul(level).add(@sums.slope().mul(run))
  spread = @sums.run_run
    .mul(level)
    .mul(level)
    .sub(@sums.level_run.mul(level).mul(run).mul_int(2))
    .add(@sums.level_level.mul(run).mul(run))
  denominator = @sums.determinant()
  Estimate {
    value: Ratio { numerator: value, denominator },
    variance: Ratio { numerator: spread.mul(@weight_scale), denominator },
  }
}

// The sum of (residual / uncertainty)² over all of the measurements.
pub fn Line.chi_squared(self) -> Ratio {
  determinant = @sums.determinant()
  explained = @sums.intercept().mul(@sums.level_value).add(@sums.slope().mul(@sums.run_value))
  Ratio {
    numerator: @sums.value_value.mul(determinant).sub(explained),
    denominator: determinant.mul(@weight_scale),
  }
}
