// Makes a new ephemeris from the given one and the minima that are numbered.
import big { Integer }
import ./ephemeris { Eclipse, Ephemeris, Minimum, Positive, one }
import ./fit_theory { steers }
import ./least_squares { Line, Measurement }
import ./number { Number, is_within_limit, scale }
import ./rounding { Estimate, Ratio }

// How many fits may be made before refining gives up.
pub const max_fits = 100

// What `refine` tells its caller about the last fit, once the numbering has settled.
pub data Refinement {
  ephemeris: Ephemeris,
  numbered_count: Size,  // how many minima it was fitted to
  scatter: Number,       // sqrt(chi-squared / numbered_count), rounded in its 30th place
  // The indices of the minima that steer the fit, in order. All its other measurements together
  // would predict such a minimum with a standard error that's larger than its own uncertainty.
  steering: List<Size>,
}

// The values of an ephemeris that a fit gives.
pub table Parameter     | title: Str {
  reference_cycle       | "reference cycle"
  reference             | "reference time"
  reference_uncertainty | "reference time's uncertainty"
  period                | "period"
  period_uncertainty    | "period's uncertainty"
}

pub type RefineError =
  | zero_uncertainty(Parameter)   // One of the given ephemeris's can't be weighed.
  | exact_minimum(index: Size)    // Nor can this minimum's, which is the first that's 0.
  | nothing_numbered(fits: Size)  // by the ephemeris after this many fits
  | unsettled                     // after `max_fits`
  | too_many_digits(Parameter)    // A fit gave one that `Number.read` would refuse.
  | period_not_positive           // A fit gave one that's 0 or less, once it's rounded.

pub RefineError is Shown {
  fn text(self) -> Text {
    "can't refine: " + match self {
      :zero_uncertainty(parameter) => "the {parameter.title} is 0"
      :exact_minimum(index) => "the minimum at index {index} has an uncertainty of 0"
      :nothing_numbered(0) => "the given ephemeris numbers no minimum"
      :nothing_numbered(fits) => "fit {fits} numbers no minimum"
      :unsettled => "the numbering doesn't settle in {max_fits} fits"
      :too_many_digits(parameter) =>
        "the fitted {parameter.title} has more than 30 digits on one side of the point"
      :period_not_positive => "the fitted period isn't above 0"
    }
  }
}

// The index is the minimum's place among all that were given.
pub data Numbered { index: Size, minimum: Minimum, eclipse: Eclipse }

// One round of refining, which may not be the last. Unlike a `Refinement`, it stays inside the
// library, and has the unrounded line, which `steering` needs.
pub data Fit { line: Line, ephemeris: Ephemeris, scatter: Number }

pub spec fn has_rising_indices(rows: [Numbered]) -> Bool {
  every later in 0..rows.size {
    every at in 0..later { rows[at].index < rows[later].index }
  }
}

pub spec fn is_weighable(ephemeris: Ephemeris) -> Bool {
  ephemeris.reference_uncertainty.units.value() > 0
    and ephemeris.period_uncertainty.units.value() > 0
}

// Whether each value that a fit gives has at most 30 digits before the point.
pub spec fn is_quotable(ephemeris: Ephemeris) -> Bool {
  is_within_limit(ephemeris.reference_cycle.value() * one())
    and is_within_limit(ephemeris.reference.units.value())
    and is_within_limit(ephemeris.reference_uncertainty.units.value())
    and is_within_limit(ephemeris.period.units.value())
    and is_within_limit(ephemeris.period_uncertainty.units.value())
}

// Fails unless every uncertainty is above 0, whether or not its minimum would be numbered.
pub fn check_weighable(given: Ephemeris, minima: [Minimum]) {
  claim succeeds
    == (is_weighable(given) and every minimum in minima { minimum.uncertainty.units.value() > 0 })

  if not given.reference_uncertainty.is_positive() {
    fail RefineError.zero_uncertainty(:reference_uncertainty)
  }

  if not given.period_uncertainty.is_positive() {
    fail RefineError.zero_uncertainty(:period_uncertainty)
  }

  if minima.find_where(minimum => not minimum.uncertainty.is_positive()) is some(index) {
    fail RefineError.exact_minimum(index)
  }
}

// Fits a line to the rows and the given ephemeris, and rounds it to a new ephemeris.
pub fn fit(given: Ephemeris, rows: [Numbered]) -> Fit {
  proved require rows.size > 0, is_weighable(given)
  proved require every row in rows { row.minimum.uncertainty.units.value() > 0 }
  claim succeeds or fails :too_many_digits(_) or fails :period_not_positive
  claim if succeeds {
    is_quotable(result.ephemeris)
      and is_weighable(result.ephemeris)
      and result.ephemeris.secondary_phase == given.secondary_phase
      and Line.fit(measurements(given, rows)) == result.line
  }

  line = Line.fit(measurements(given, rows)) else panic("a time and a period fix a line")
  reference_cycle = line.middle_cycle()
  position = Number { units: reference_cycle.mul(scale()) }
  if not position.is_readable() { fail RefineError.too_many_digits(:reference_cycle) }

  scatter_squared = line.chi_squared().times(Ratio.one_over(Integer.from_int(rows.size)))
  (reference, reference_uncertainty) = quote(
    widened(line.estimate(:time_at(position)), scatter_squared),
    :reference,
    :reference_uncertainty,
  )
  (period, period_uncertainty) =
    quote(widened(line.estimate(:period), scatter_squared), :period, :period_uncertainty)
  Fit {
    line,
    ephemeris: Ephemeris {
      reference,
      reference_uncertainty,
      period: Positive.of(period) else fail RefineError.period_not_positive,
      period_uncertainty,
      secondary_phase: given.secondary_phase,
      reference_cycle,
    },
    scatter: Number {
      units: scatter_squared.times(Ratio.whole(scale().mul(scale()))).nearest_root(),
    },
  }
}

// Returns the indices of the rows that steer the line that was fitted to them.
pub fn steering(given: Ephemeris, rows: [Numbered], line: Line) -> List<Size> {
  proved require is_weighable(given)
  proved require every row in rows { row.minimum.uncertainty.units.value() > 0 }
  proved require Line.fit(measurements(given, rows)) == line
  claim every index: Size {
    result.has(index) == any at, row in rows {
      row.index == index and steers(measurements(given, rows), line.weight_scale.value(), at)
    }
  }

  claim if has_rising_indices(rows) {
    every at in 1..result.size { result[at - 1] < result[at] }
  }

  // The rows come first among these, so `measured[at]` is the measurement of `rows[at]`.
  measured = measurements(given, rows)
  var indices = List<Size>()
  for at, row in rows {
    proof least_squares.steering_needs_no_refit(measured, line, at)
    if line.is_steered_by(measured[at]) { indices.push(row.index) }
  }

  indices
}

// Returns one for each row, in the rows' order, and then the given reference time and period.
// `steering` relies on that order.
pub fn measurements(given: Ephemeris, rows: [Numbered]) -> List<Measurement> {
  proved require is_weighable(given)
  proved require every row in rows { row.minimum.uncertainty.units.value() > 0 }
  claim result.size == rows.size + 2
  claim every at, row in rows {
    result[at].quantity is :time_at(position)
      and position.units.value()
        == given.reference_cycle.value() * one()
          + given.distance(row.eclipse.cycle.value(), row.eclipse.kind)
      and result[at].value == row.minimum.time
      and result[at].uncertainty == row.minimum.uncertainty
  }

  claim result[rows.size].quantity is :time_at(position)
    and position.units.value() == given.reference_cycle.value() * one()
    and result[rows.size].value == given.reference
    and result[rows.size].uncertainty == given.reference_uncertainty
  claim result[rows.size + 1].quantity is :period
    and result[rows.size + 1].value == given.period
    and result[rows.size + 1].uncertainty == given.period_uncertainty

  reference = Minimum { time: given.reference, uncertainty: given.reference_uncertainty }
  var all = rows.map(row => measurement(given, row.minimum, row.eclipse))
  all.push(measurement(given, reference, Eclipse.primary(given.reference_cycle)))
  all.push(Measurement {
    quantity: :period,
    value: given.period,
    uncertainty: given.period_uncertainty,
  })

  all
}

fn measurement(given: Ephemeris, minimum: Minimum, eclipse: Eclipse) -> Measurement {
  start = eclipse.cycle.mul(scale())
  units = if eclipse.kind is :secondary { start.add(given.secondary_phase.units) } else { start }

  Measurement {
    quantity: :time_at(Number { units }),
    value: minimum.time,
    uncertainty: minimum.uncertainty,
  }
}

// Multiplies the uncertainty by the scatter, if that's above 1.
fn widened(estimate: Estimate, scatter_squared: Ratio) -> Estimate {
  if scatter_squared.numerator.compare(scatter_squared.denominator) <= 0 { return estimate }
  Estimate { ..estimate, variance: estimate.variance.times(scatter_squared) }
}

fn quote(estimate: Estimate, name: Parameter, uncertainty_name: Parameter) -> (Number, Positive) {
  uncertainty =
    estimate.rounded_uncertainty() else fail RefineError.too_many_digits(uncertainty_name)
  (estimate.rounded_value() else fail RefineError.too_many_digits(name), uncertainty)
}
