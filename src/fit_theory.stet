// The mathematics behind the claims on least squares. It defines weights, residuals, totals and
// steering, and proves lemmas about them. None of this is built, and it's kept apart from the code
// that it checks, even where they look alike.
import ./ephemeris { one, squared }
import ./least_squares { Measurement, Quantity }

// What a line predicts, in a Number's units.
pub spec fn predicted(quantity: Quantity, intercept: Int, slope: Int) -> Int {
  match quantity {
    :time_at(position) => intercept + slope * position.units.value()
    :period => slope * one()
  }
}

// `weight_scale` / uncertainty², rounded down.
pub spec fn weight_of(measured: Measurement, weight_scale: Int) -> Int {
  claim result >= 0

  max(weight_scale, 0) / squared(measured.uncertainty.units.value())
}

// The line whose intercept and slope are these, divided by `divisor`.
pub spec data Trial { intercept: Int, slope: Int, divisor: Int }

// Measured minus predicted, times the divisor.
pub spec fn Trial.residual(self, measured: Measurement) -> Int {
  measured.value.units.value() * @divisor - predicted(measured.quantity, @intercept, @slope)
}

// The weighted sum of the squared residuals. It's chi-squared × `weight_scale` × divisor².
pub spec fn Trial.misfit(self, measurements: [Measurement], weight_scale: Int) -> Int {
  measurements.sum(measured => weight_of(measured, weight_scale) * squared(@residual(measured)))
}

// ## The normal equations

pub type Term = level | run | value

pub spec fn term_of(measured: Measurement, term: Term) -> Int {
  match term {
    :level => predicted(measured.quantity, 1, 0)
    :run => predicted(measured.quantity, 0, 1)
    :value => measured.value.units.value()
  }
}

spec fn total(measurements: [Measurement], weight_scale: Int, a: Term, b: Term) -> Int {
  measurements.sum(
    measured => weight_of(measured, weight_scale) * term_of(measured, a) * term_of(measured, b)
  )
}

pub spec data Totals {
  level_level: Int,
  level_run: Int,
  run_run: Int,
  level_value: Int,
  run_value: Int,
  value_value: Int,
}

pub spec fn totals_of(measurements: [Measurement], weight_scale: Int) -> Totals {
  opaque
  Totals {
    level_level: total(measurements, weight_scale, :level, :level),
    level_run: total(measurements, weight_scale, :level, :run),
    run_run: total(measurements, weight_scale, :run, :run),
    level_value: total(measurements, weight_scale, :level, :value),
    run_value: total(measurements, weight_scale, :run, :value),
    value_value: total(measurements, weight_scale, :value, :value),
  }
}

pub spec fn Totals.plus(self, weight: Int, level: Int, run: Int, value: Int) -> Totals {
  Totals {
    level_level: @level_level + weight * level * level,
    level_run: @level_run + weight * level * run,
    run_run: @run_run + weight * run * run,
    level_value: @level_value + weight * level * value,
    run_value: @run_value + weight * run * value,
    value_value: @value_value + weight * value * value,
  }
}

pub spec fn Totals.determinant(self) -> Int { @level_level * @run_run - squared(@level_run) }

pub spec fn Totals.solution(self) -> Trial {
  Trial {
    intercept: @run_run * @level_value - @level_run * @run_value,
    slope: @level_level * @run_value - @level_run * @level_value,
    divisor: @determinant(),
  }
}

// The solution's misfit, divided by the determinant.
pub spec fn Totals.leftover(self) -> Int {
  @value_value * @determinant()
    - @solution().intercept * @level_value
    - @solution().slope * @run_value
}

// The weighted sum of the squares of what a line predicts.
pub spec fn Totals.form(self, intercept: Int, slope: Int) -> Int {
  @level_level * squared(intercept) + 2 * @level_run * intercept * slope + @run_run * squared(slope)
}

spec fn Totals.misfit(self, trial: Trial) -> Int {
  @form(trial.intercept, trial.slope)
    - 2 * trial.divisor * (trial.intercept * @level_value + trial.slope * @run_value)
    + @value_value * squared(trial.divisor)
}

// Whether a fit of all the other measurements would predict the one at `at` with a larger variance
// than its own. Theirs is `weight_scale` × spread / determinant, and its is `weight_scale` /
// weight.
pub spec fn steers(measurements: [Measurement], weight_scale: Int, at: Int) -> Bool {
  require 0 <= at < measurements.size

  measured = measurements[at]
  others = totals_of(measurements.without(at), weight_scale)
  spread = others.form(-term_of(measured, :run), term_of(measured, :level))
  spread * weight_of(measured, weight_scale) > others.determinant()
}

// ## Lemmas

internal proof fn weight_is_large(measured: Measurement, root: Int) {
  spec uncertainty = measured.uncertainty.units.value()

  require uncertainty * one() <= root

  claim weight_of(measured, root * root) >= squared(one())

  prove squared(uncertainty * one()) <= root * root
}

internal proof fn one_more(measurements: [Measurement], weight_scale: Int, at: Int) {
  require 0 <= at < measurements.size

  spec next = measurements[at]
  claim totals_of(measurements[..at + 1], weight_scale)
    == totals_of(measurements[..at], weight_scale).plus(
      weight_of(next, weight_scale),
      term_of(next, :level),
      term_of(next, :run),
      term_of(next, :value),
    )
}

proof fn total_without(measurements: [Measurement], weight_scale: Int, at: Int, a: Term, b: Term) {
  require 0 <= at < measurements.size

  spec left_out = measurements[at]
  claim total(measurements, weight_scale, a, b)
    == total(measurements.without(at), weight_scale, a, b)
      + weight_of(left_out, weight_scale) * term_of(left_out, a) * term_of(left_out, b)
}

proof fn one_fewer(measurements: [Measurement], weight_scale: Int, at: Int) {
  require 0 <= at < measurements.size

  spec left_out = measurements[at]
  claim totals_of(measurements, weight_scale)
    == totals_of(measurements.without(at), weight_scale).plus(
      weight_of(left_out, weight_scale),
      term_of(left_out, :level),
      term_of(left_out, :run),
      term_of(left_out, :value),
    )

  // Each of the six totals loses its own term.
  total_without(measurements, weight_scale, at, :level, :level)
  total_without(measurements, weight_scale, at, :level, :run)
  total_without(measurements, weight_scale, at, :run, :run)
  total_without(measurements, weight_scale, at, :level, :value)
  total_without(measurements, weight_scale, at, :run, :value)
  total_without(measurements, weight_scale, at, :value, :value)
}

// A measurement leaves its own spread as it was, and adds that to the determinant, by its weight.
proof fn own_spread(others: Totals, weight: Int, level: Int, run: Int, value: Int) {
  spec all = others.plus(weight, level, run, value)
  claim all.form(-run, level) == others.form(-run, level)
  claim all.determinant() == others.determinant() + weight * others.form(-run, level)
}

internal proof fn steers_by_leverage(measurements: [Measurement], weight_scale: Int, at: Int) {
  require 0 <= at < measurements.size

  spec all = totals_of(measurements, weight_scale)
  spec weight = weight_of(measurements[at], weight_scale)
  spec level = term_of(measurements[at], :level)
  spec run = term_of(measurements[at], :run)
  claim steers(measurements, weight_scale, at)
    == (2 * weight * all.form(-run, level) > all.determinant())

  one_fewer(measurements, weight_scale, at)
  own_spread(
    totals_of(measurements.without(at), weight_scale),
    weight,
    level,
    run,
    term_of(measurements[at], :value),
  )
}

internal proof fn totals_ignore_order(
  first: [Measurement],
  second: [Measurement],
  weight_scale: Int,
) {
  require is_permutation(first, second)
  claim totals_of(first, weight_scale) == totals_of(second, weight_scale)
}

proof fn one_more_square(
  totals: Totals,
  trial: Trial,
  weight: Int,
  level: Int,
  run: Int,
  value: Int,
) {
  claim totals.plus(weight, level, run, value).misfit(trial)
    == totals.misfit(trial)
      + weight * squared(value * trial.divisor - trial.intercept * level - trial.slope * run)
}

// The totals are enough to work out any line's misfit.
proof fn expand(measurements: [Measurement], weight_scale: Int, trial: Trial) {
  claim trial.misfit(measurements, weight_scale)
    == totals_of(measurements, weight_scale).misfit(trial)

  if measurements.size > 0 {
    spec at = measurements.size - 1
    spec last = measurements[at]
    expand(measurements[..at], weight_scale, trial)
    one_more(measurements, weight_scale, at)
    one_more_square(
      totals_of(measurements[..at], weight_scale),
      trial,
      weight_of(last, weight_scale),
      term_of(last, :level),
      term_of(last, :run),
      term_of(last, :value),
    )
    prove trial.residual(last)
      == term_of(last, :value) * trial.divisor
        - trial.intercept * term_of(last, :level)
        - trial.slope * term_of(last, :run)
  }
}

proof fn never_negative(measurements: [Measurement], weight_scale: Int, trial: Trial) {
  claim trial.misfit(measurements, weight_scale) >= 0
}

proof fn one_residual_counts(
  measurements: [Measurement],
  weight_scale: Int,
  trial: Trial,
  at: Int,
) {
  require 0 <= at < measurements.size
  require weight_of(measurements[at], weight_scale) > 0, trial.residual(measurements[at]) != 0
  claim totals_of(measurements, weight_scale).misfit(trial) > 0

  sum_without(
    measurements,
    at,
    measured => weight_of(measured, weight_scale) * squared(trial.residual(measured)),
  )
  never_negative(measurements.without(at), weight_scale, trial)
  expand(measurements, weight_scale, trial)
}

internal proof fn form_is_never_negative(totals: Totals, intercept: Int, slope: Int) {
  require totals.level_level > 0, totals.determinant() > 0
  claim totals.form(intercept, slope) >= 0

  prove totals.level_level * totals.form(intercept, slope)
    == squared(totals.level_level * intercept + totals.level_run * slope)
      + totals.determinant() * squared(slope)
}

proof fn identities(totals: Totals) {
  claim totals.misfit(totals.solution()) == totals.leftover() * totals.determinant()
  claim totals.misfit(Trial { intercept: 1, slope: 0, divisor: 0 }) == totals.level_level
  claim totals.misfit(Trial { intercept: -totals.level_run, slope: totals.level_level, divisor: 0 })
    == totals.level_level * totals.determinant()
}

internal proof fn solution_is_sound(
  measurements: [Measurement],
  weight_scale: Int,
  totals: Totals,
) {
  require totals == totals_of(measurements, weight_scale)
  claim totals.solution().misfit(measurements, weight_scale)
    == totals.leftover() * totals.determinant()
  claim if totals.determinant() > 0 { totals.level_level > 0 and totals.leftover() >= 0 }

  identities(totals)

  // `level_level` is one line's misfit, and the leftover is a share of another's.
  spec flat = Trial { intercept: 1, slope: 0, divisor: 0 }
  expand(measurements, weight_scale, flat)
  never_negative(measurements, weight_scale, flat)
  expand(measurements, weight_scale, totals.solution())
  never_negative(measurements, weight_scale, totals.solution())
}

internal proof fn time_and_period_fix_a_line(
  measurements: [Measurement],
  weight_scale: Int,
  totals: Totals,
) {
  require totals == totals_of(measurements, weight_scale)
  require every measured in measurements { weight_of(measured, weight_scale) > 0 }
  claim if measurements.any(measured => measured.quantity is :period)
      and measurements.any(measured => measured.quantity is :time_at(_)) {
    totals.determinant() > 0
  }

  // A time makes `level_level` positive, and then a period does the same for its product with the
  // determinant.
  identities(totals)
  if measurements.find_where(measured => measured.quantity is :time_at(_)) is some(time) {
    one_residual_counts(
      measurements,
      weight_scale,
      Trial { intercept: 1, slope: 0, divisor: 0 },
      time,
    )
    if measurements.find_where(measured => measured.quantity is :period) is some(period) {
      one_residual_counts(
        measurements,
        weight_scale,
        Trial { intercept: -totals.level_run, slope: totals.level_level, divisor: 0 },
        period,
      )
    }
  }
}

// Any line's misfit is the solution's, plus a square in how far it is from the solution.
proof fn complete_the_square(totals: Totals, other: Trial) {
  require totals.level_level > 0, totals.determinant() > 0

  spec best = totals.solution()
  claim totals.misfit(best) * squared(other.divisor) <= totals.misfit(other) * squared(best.divisor)

  spec intercept_gap = other.intercept * best.divisor - best.intercept * other.divisor
  spec slope_gap = other.slope * best.divisor - best.slope * other.divisor
  prove totals.misfit(other) * squared(best.divisor)
    == totals.misfit(best) * squared(other.divisor) + totals.form(intercept_gap, slope_gap)
  form_is_never_negative(totals, intercept_gap, slope_gap)
}

internal proof fn solution_is_least(
  measurements: [Measurement],
  weight_scale: Int,
  totals: Totals,
  other: Trial,
) {
  require totals == totals_of(measurements, weight_scale)
  require totals.level_level > 0, totals.determinant() > 0

  spec best = totals.solution()
  claim best.misfit(measurements, weight_scale) * squared(other.divisor)
    <= other.misfit(measurements, weight_scale) * squared(best.divisor)

  // Both misfits are written in terms of the totals, which leaves only algebra.
  expand(measurements, weight_scale, best)
  expand(measurements, weight_scale, other)
  complete_the_square(totals, other)
}
