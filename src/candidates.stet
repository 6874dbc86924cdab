// Finds every eclipse that fits a minimum. It isn't enough to try the nearest ones, since the
// uncertainty is different for each eclipse, and a distant one may fit where a nearer one doesn't.
import big { Integer }
import ./cycles { Cycles, Sample }
import ./ephemeris { Eclipse, Ephemeris, Kind, Minimum, Positive, one, squared }
import ./number { Number, scale }
import ./quadratic { Quadratic, difference_of_squares, endless_difference_of_squares }

// The cycles whose primary eclipse fits, and those whose secondary does.
pub data Candidates { primary: Cycles, secondary: Cycles }

pub spec fn Candidates.has(self, eclipse: Eclipse) -> Bool {
  match eclipse.kind {
    :primary => @primary.has(eclipse.cycle.value())
    :secondary => @secondary.has(eclipse.cycle.value())
  }
}

// How many candidates there are, or none if there's no end to them.
pub spec fn Candidates.count(self) -> Int? { (try @primary.count()) + (try @secondary.count()) }

// |residual| <= multiple × combined uncertainty, with both sides squared.
pub spec fn fits(
  ephemeris: Ephemeris,
  minimum: Minimum,
  multiple: Positive,
  eclipse: Eclipse,
) -> Bool {
  squared(ephemeris.residual(minimum, eclipse.cycle.value(), eclipse.kind)) * squared(one())
    <= ephemeris.combined_variance(minimum, eclipse.cycle.value(), eclipse.kind)
      * squared(multiple.units.value())
}

// multiple × the period's uncertainty >= the period, so that with each cycle the allowance grows at
// least as much as the residual does.
pub spec fn loses_count(ephemeris: Ephemeris, multiple: Positive) -> Bool {
  multiple.units.value() * ephemeris.period_uncertainty.units.value()
    >= ephemeris.period.units.value() * one()
}

pub fn Candidates.find(ephemeris: Ephemeris, minimum: Minimum, multiple: Positive) -> Candidates {
  claim (result.primary.count() is none) == loses_count(ephemeris, multiple)
  claim (result.secondary.count() is none) == loses_count(ephemeris, multiple)
  claim every eclipse: Eclipse {
    result.has(eclipse) == fits(ephemeris, minimum, multiple, eclipse)
  }

  Candidates {
    primary: fitting_cycles(ephemeris, minimum, multiple, :primary),
    secondary: fitting_cycles(ephemeris, minimum, multiple, :secondary),
  }
}

fn fitting_cycles(
  ephemeris: Ephemeris,
  minimum: Minimum,
  multiple: Positive,
  kind: Kind,
) -> Cycles {
  claim (result.count() is none) == loses_count(ephemeris, multiple)
  claim every cycle: Integer {
    result.has(cycle.value()) == fits(ephemeris, minimum, multiple, Eclipse { cycle, kind })
  }

  excess = excess_by_cycle(ephemeris, minimum, multiple, kind)
  proof endless_if_count_is_lost(ephemeris, minimum, multiple, kind, excess)
  excess.solve()
}

// The left side of `fits`, less the right.
spec fn excess_in(
  ephemeris: Ephemeris,
  minimum: Minimum,
  multiple: Positive,
  kind: Kind,
  cycle: Int,
) -> Int {
  squared(ephemeris.residual(minimum, cycle, kind)) * squared(one())
    - ephemeris.combined_variance(minimum, cycle, kind) * squared(multiple.units.value())
}

fn excess_by_cycle(
  ephemeris: Ephemeris,
  minimum: Minimum,
  multiple: Positive,
  kind: Kind,
) -> Quadratic {
  claim every n: Integer {
    result.at(n.value()) == excess_in(ephemeris, minimum, multiple, kind, n.value())
  }

  series = ephemeris.series(minimum, kind)
  residual_squared = Quadratic.square_of(series.period.neg(), series.residual_at_zero)
  variance =
    Quadratic.square_of(series.drift_per_cycle, series.drift_at_zero).plus(series.fixed_variance)
  allowed = variance.times(multiple.units.mul(multiple.units))
  excess = residual_squared.times(scale().mul(scale())).minus(allowed)
  prove every cycle: Integer {
    excess.at(cycle.value()) == excess_in(ephemeris, minimum, multiple, kind, cycle.value())
  } by {
    spec n = cycle.value()
    prove residual_squared.at(n) == squared(series.residual(n))
    prove variance.at(n) == series.variance(n)

    // Each quadratic equals its term in `fits`.
    prove residual_squared.at(n) == squared(ephemeris.residual(minimum, n, kind))
      and variance.at(n) == ephemeris.combined_variance(minimum, n, kind)
    prove allowed.at(n)
      == ephemeris.combined_variance(minimum, n, kind) * squared(multiple.units.value())
    prove excess.at(n) == residual_squared.at(n) * squared(one()) - allowed.at(n)
  }

  excess
}

pub fn Candidates.sample(self) -> Sample<Eclipse> {
  claim if @count() is none { result is :several(_, _) }
  claim match result {
    :nothing => every eclipse: Eclipse { not @has(eclipse) }
    :only(member) => @has(member) and every eclipse: Eclipse {
      if @has(eclipse) { eclipse == member }
    }
    :several(a, b) => a != b and @has(a) and @has(b)
  }

  match (@primary.sample(), @secondary.sample()) {
    (:nothing, :nothing) => :nothing
    (:only(a), :nothing) => :only(Eclipse.primary(a))
    (:nothing, :only(a)) => :only(Eclipse.secondary(a))
    (:only(a), :only(b)) => :several(Eclipse.primary(a), Eclipse.secondary(b))
    (:several(a, b), _) => :several(Eclipse.primary(a), Eclipse.primary(b))
    (_, :several(a, b)) => :several(Eclipse.secondary(a), Eclipse.secondary(b))
  }
}

// Each eclipse is strictly later than those before it, so none is repeated.
pub spec fn is_in_time_order(eclipses: [Eclipse]) -> Bool {
  every j in 0..eclipses.size {
    every i in 0..j { eclipses[i].is_before(eclipses[j]) }
  }
}

// Returns the candidates in order of time, or none if there are more than `limit`.
pub fn Candidates.list(self, limit: Size) -> List<Eclipse>? {
  claim terminates
  claim never panics
  claim (result is not none) == (@count() is some(count) and count <= limit)
  claim if result is some(eclipses) { @count() == eclipses.size and is_in_time_order(eclipses) }
  claim if result is some(eclipses) {
    every eclipse: Eclipse { eclipses.has(eclipse) == @has(eclipse) }
  }

  // They're counted first, so that a high limit costs nothing when it's exceeded.
  size = (try @primary.size()).add(try @secondary.size())
  if size.compare(Integer.from_int(limit)) > 0 { return none }
  primaries = @primary.list(limit) else panic("both kinds together are within the limit")
  secondaries = @secondary.list(limit) else panic("both kinds together are within the limit")
  var eclipses = primaries.map(cycle => Eclipse.primary(cycle))
    + secondaries.map(cycle => Eclipse.secondary(cycle))

  // The sort is stable, so each primary stays ahead of its secondary.
  eclipses.sort_with((a, b) => a.cycle.compare(b.cycle) < 0)
  eclipses
}

pub Candidates is Shown {
  fn text(self) -> Text { "primary in {@primary}; secondary in {@secondary}" }
}

// A minimum at just the time predicted for an eclipse always fits it, even with no uncertainty.
pub proof fn exact_hit_fits(
  ephemeris: Ephemeris,
  minimum: Minimum,
  multiple: Positive,
  eclipse: Eclipse,
) {
  require ephemeris.residual(minimum, eclipse.cycle.value(), eclipse.kind) == 0
  claim fits(ephemeris, minimum, multiple, eclipse)

  // The allowance is made of squares, so it's never below zero.
  prove ephemeris.combined_variance(minimum, eclipse.cycle.value(), eclipse.kind) >= 0
}

// Raising any of the three uncertainties, or the multiple, never rules an eclipse out.
pub proof fn more_doubt_keeps_every_candidate(
  ephemeris: Ephemeris,
  minimum: Minimum,
  multiple: Positive,
  wider_ephemeris: Ephemeris,
  wider_minimum: Minimum,
  wider_multiple: Positive,
  eclipse: Eclipse,
) {
  require wider_ephemeris.reference == ephemeris.reference,
    wider_ephemeris.reference_cycle == ephemeris.reference_cycle,
    wider_ephemeris.period == ephemeris.period
  require wider_ephemeris.secondary_phase == ephemeris.secondary_phase,
    wider_minimum.time == minimum.time
  require not wider_ephemeris.reference_uncertainty.is_below(ephemeris.reference_uncertainty)
  require not wider_ephemeris.period_uncertainty.is_below(ephemeris.period_uncertainty)
  require not wider_minimum.uncertainty.is_below(minimum.uncertainty)
  require not wider_multiple.is_below(multiple)

  claim if fits(ephemeris, minimum, multiple, eclipse) {
    fits(wider_ephemeris, wider_minimum, wider_multiple, eclipse)
  }

  spec cycle = eclipse.cycle.value()
  spec variance = ephemeris.combined_variance(minimum, cycle, eclipse.kind)
  spec wider_variance = wider_ephemeris.combined_variance(wider_minimum, cycle, eclipse.kind)
  square_grows(minimum.uncertainty, wider_minimum.uncertainty, one())
  square_grows(ephemeris.reference_uncertainty, wider_ephemeris.reference_uncertainty, one())
  square_grows(
    ephemeris.period_uncertainty,
    wider_ephemeris.period_uncertainty,
    ephemeris.distance(cycle, eclipse.kind),
  )
  square_grows(multiple, wider_multiple, 1)
  product_grows(
    variance,
    squared(multiple.units.value()),
    wider_variance,
    squared(wider_multiple.units.value()),
  )
}

proof fn endless_if_count_is_lost(
  ephemeris: Ephemeris,
  minimum: Minimum,
  multiple: Positive,
  kind: Kind,
  excess: Quadratic,
) {
  require every n: Integer {
    excess.at(n.value()) == excess_in(ephemeris, minimum, multiple, kind, n.value())
  }

  claim excess.has_endless_solutions() == loses_count(ephemeris, multiple)

  spec k = multiple.units.value()
  spec offset = ephemeris.residual(minimum, 0, kind) * one()
  spec step = ephemeris.period.units.value() * squared(one())
  spec drift = k * ephemeris.period_uncertainty.units.value() * ephemeris.distance(0, kind)
  spec growth = k * ephemeris.period_uncertainty.units.value() * one()
  spec slack = squared(k * minimum.uncertainty.units.value() * one())
    + squared(k * ephemeris.reference_uncertainty.units.value() * one())
  prove every n: Integer {
    excess.at(n.value()) == difference_of_squares(offset, step, drift, growth, n.value()) - slack
  } by {
    prove ephemeris.residual(minimum, n.value(), kind) * one() == offset - step * n.value()
    prove k * ephemeris.period_uncertainty.units.value() * ephemeris.distance(n.value(), kind)
      == drift + growth * n.value()
    prove ephemeris.combined_variance(minimum, n.value(), kind) * squared(k)
      == squared(drift + growth * n.value()) + slack
    prove squared(ephemeris.residual(minimum, n.value(), kind)) * squared(one())
      == squared(offset - step * n.value())
  }

  endless_difference_of_squares(excess, offset, step, drift, growth, slack)
}

proof fn square_grows(low: Number, high: Number, factor: Int) {
  require 0 <= low.units.value() <= high.units.value()
  claim 0 <= squared(low.units.value() * factor) <= squared(high.units.value() * factor)
}
