import big { Integer }
import ./src/cycles { Cycles }
import ./src/ephemeris { Kind }
import ./src/extremes { ExtremeCase }
import ./src/helpers { contains, contains_big, exact, has_open_end, primary, secondary, seen, star }

fn numbered_as(verdict: Verdict) -> Eclipse? {
  if verdict is :numbered(timing) { timing.eclipse } else { none }
}

test "a minimum gets its cycle, its kind and its residual" {
  expect classify(star(), seen("2450021.002", "0.001"), exact("3")) == :numbered(Timing {
    eclipse: secondary(10),
    residual: exact("0.002"),
    uncertainty: exact("0.001"),
  })
}

test "cycles before the reference are negative" {
  expect numbered_as(classify(star(), seen("2449998"), exact("3"))) == primary(-1)
  expect numbered_as(classify(star(), seen("2449999"), exact("3"))) == secondary(-1)
}

test "a residual of exactly the allowance fits, and the least bit more doesn't" {
  ephemeris = star(reference_uncertainty: "0.003")
  hair = "{"0".repeat(26)}1"
  expect classify(ephemeris, seen(each("2450000.015", "2449999.985"), "0.004"), exact("3"))
    is :numbered(_)
  expect classify(ephemeris, seen("2450000.015{hair}", "0.004"), exact("3")) is :no_fit(_)
}

test "a minimum halfway between two eclipses fits both or neither" {
  expect classify(star(), seen("2450000.5", "0.25"), exact("2")) is :ambiguous(_)
  expect classify(star(), seen("2450000.5", "0.249"), exact("2")) is :no_fit(_)
}

test "if nothing fits, the nearest eclipse is given" {
  expect classify(star(), seen("2449998.9", "0.01"), exact("3")) == :no_fit(Timing {
    eclipse: secondary(-1),
    residual: exact("-0.1"),
    uncertainty: exact("0.01"),
  })
}

test "an exact hit is still ambiguous far from the reference, on either side" {
  drifting = star(period_uncertainty: "0.0001")
  expect classify(drifting, seen(each("2452000", "2448000")), exact("3")) is :numbered(_)
  expect classify(drifting, seen(each("2460000", "2440000")), exact("3")) is :ambiguous(_)
}

test "the only eclipse that fits needn't be the nearest" {
  drifting = star(period_uncertainty: "0.5")
  expect numbered_as(classify(drifting, seen("2450000.3"), exact("2.8"))) == secondary(0)
}

test "every minimum is ambiguous once the allowance grows by a period in each cycle" (time: Int) {
  verdict = classify(star(period_uncertainty: "0.5"), seen("{time}e-3"), exact(each("4", "4.1")))
  expect verdict is :ambiguous(found)
    and has_open_end(found.primary)
    and has_open_end(found.secondary)
}

test "the candidates end if the allowance grows the least bit more slowly than the period" {
  drifting = star(period_uncertainty: "0.5")
  multiple = exact("3.{"9".repeat(30)}")
  expect classify(drifting, seen("2450200"), multiple) is :ambiguous(found)
    and not has_open_end(found.primary)
    and not has_open_end(found.secondary)
  expect numbered_as(classify(drifting, seen("2450000"), multiple)) == primary(0)
  expect classify(drifting, seen("2450000"), exact("4"))
    == :ambiguous(Candidates { primary: :all, secondary: :all })
}

test "a cycle number may be larger than an Int" {
  eclipse = numbered_as(classify(star(), seen("2e29"), exact("3"))) else panic("it's an exact hit")
  expect eclipse.cycle.decimal() == "99999999999999999999998775000"
}

// A small world in which ties are common, and an allowance may grow faster than the period.
type Small = Int where 0 <= it <= 12
type Tenths = Int where 1 <= it <= 9

data World {
  offset: i8,      // of the minimum from the reference, in tenths
  period: Tenths,  // in whole days
  phase: Tenths,
  observed_error: Small,   // in tenths
  reference_error: Small,  // in tenths
  period_error: Small,     // in tenths
  multiple: Tenths,        // in halves
  reference_cycle: i8,
}

// This model tries one eclipse, in plain Ints. It returns the residual in tenths if the eclipse
// fits.
fn World.try_eclipse(self, cycle: Int, is_secondary: Bool) -> Int? {
  distance = 10 * (cycle - @reference_cycle) + if is_secondary { @phase } else { 0 }
  residual = Int(@offset) - @period * distance
  variance = (10 * @observed_error).pow(2)
    + (10 * @reference_error).pow(2)
    + (distance * @period_error).pow(2)
  if (20 * residual).pow(2) <= @multiple.pow(2) * variance { residual } else { none }
}

fn World.check(self) {
  ephemeris = Ephemeris {
    reference: exact("2450000"),
    reference_uncertainty: exact("{@reference_error}e-1"),
    period: exact("{@period}"),
    period_uncertainty: exact("{@period_error}e-1"),
    secondary_phase: exact("{@phase}e-1"),
    reference_cycle: Integer.from_int(@reference_cycle),
  }

  minimum = seen("{24_500_000 + Int(@offset)}e-1", "{@observed_error}e-1")
  verdict = classify(ephemeris, minimum, exact("{@multiple * 5}e-1"))

  var fitting = List<(Eclipse, Int)>()
  for cycle in Int(@reference_cycle) - 40..=Int(@reference_cycle) + 40 {
    as_primary = @try_eclipse(cycle, false)
    as_secondary = @try_eclipse(cycle, true)
    if as_primary is some(residual) { fitting.push((primary(cycle), residual)) }
    if as_secondary is some(residual) { fitting.push((secondary(cycle), residual)) }
    if verdict is :ambiguous(found) {
      expect contains(found.primary, cycle) == (as_primary is not none)
      expect contains(found.secondary, cycle) == (as_secondary is not none)
    }
  }

  match verdict {
    :numbered(timing) => {
      expect fitting.size == 1
      expect timing.eclipse == fitting[0].0 and timing.residual == exact("{fitting[0].1}e-1")
    }
    :ambiguous(_) => { expect fitting.size > 1 }
    :no_fit(_) => { expect fitting.is_empty() }
  }
}

test "a verdict agrees with trying each eclipse in turn" (world: World) { world.check() }

test "verdicts agree with trying each eclipse, at every time in a range" {
  for offset in -120..=120 {
    World {
      offset: i8(offset),
      period: 2,
      phase: 3,
      observed_error: 1,
      reference_error: 0,
      period_error: 1,
      multiple: 3,
      reference_cycle: 0,
    }.check()
  }
}

// This model tries one eclipse by README.md's formula, in numbers of any size.
fn is_fit(drawn: ExtremeCase, cycle: Integer, kind: Kind) -> Bool {
  (ephemeris, minimum) = (drawn.ephemeris(), drawn.minimum())
  unit = Integer.from_int(10).pow(30)
  var distance = cycle.sub(ephemeris.reference_cycle).mul(unit)
  if kind is :secondary { distance = distance.add(ephemeris.secondary_phase.units) }
  predicted = ephemeris.reference.units.mul(unit).add(distance.mul(ephemeris.period.units))
  residual = minimum.time.units.mul(unit).sub(predicted)
  variance = minimum.uncertainty.units.mul(unit)
    .pow(2)
    .add(ephemeris.reference_uncertainty.units.mul(unit).pow(2))
    .add(ephemeris.period_uncertainty.units.mul(distance).pow(2))
  residual.mul(unit).pow(2).compare(drawn.multiple.number().units.pow(2).mul(variance)) <= 0
}

// There are too many cycles to try them all, so this tries those around `nearest` and the set's
// ends.
fn check_edges(drawn: ExtremeCase, set: Cycles, kind: Kind, nearest: Integer) {
  edges: List<Integer> = match set {
    :empty | :all => [nearest]
    :up_to(end) | :onward(end) => [nearest, end]
    :between(low, high) | :outside(low, high) => [nearest, low, high]
  }

  for edge in edges {
    for step in -1..=1 {
      cycle = edge.add_int(step)
      expect contains_big(set, cycle) == is_fit(drawn, cycle, kind)
    }
  }
}

fn check_extreme(drawn: ExtremeCase) -> Verdict {
  verdict = classify(drawn.ephemeris(), drawn.minimum(), drawn.multiple.number())
  nearest = drawn.ephemeris().nearest(drawn.minimum()).cycle
  for kind in Kind.all {
    fitting: Cycles = match verdict {
      :numbered(timing) if timing.eclipse.kind == kind =>
        :between(timing.eclipse.cycle, timing.eclipse.cycle)
      :numbered(_) | :no_fit(_) => :empty
      :ambiguous(found) => if kind is :primary { found.primary } else { found.secondary }
    }

    check_edges(drawn, fitting, kind, nearest)
  }

  verdict
}

test "inputs near the limit of 30 digits get the right verdict" (drawn: ExtremeCase) {
  _ = check_extreme(drawn)
}

test "each mix of the least and the greatest inputs gets the right verdict" {
  var verdicts = List<Verdict>()
  for bits in 0..extremes.corner_count {
    corner = extremes.corner(bits)
    verdicts.push(check_extreme(corner))
    verdicts.push(check_extreme(ExtremeCase { ..corner, period_error: none }))
  }

  expect verdicts.any(verdict => verdict is :numbered(_))
  expect verdicts.any(verdict => verdict is :ambiguous(_))
  expect verdicts.any(verdict => verdict is :no_fit(_))
}
