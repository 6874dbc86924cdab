import ./helpers { exact, primary, secondary, seen, star }

test "a late eclipse has a positive residual, and an early one a negative one" {
  expect star().timing(seen("2450020.01"), primary(10)).residual == exact("0.01")
  expect star().timing(seen("2449979.99"), primary(-10)).residual == exact("-0.01")
}

test "a secondary eclipse follows the primary of its cycle, before the reference too" {
  eccentric = star(phase: "0.3")
  expect eccentric.timing(seen("2450000.6"), secondary(0)).residual == exact("0")
  expect eccentric.timing(seen("2449998.6"), secondary(-1)).residual == exact("0")
}

test "the three uncertainties add in quadrature" {
  timing = star("0.003", "0.00012").timing(seen("2450000", "0.004"), primary(each(100, -100)))
  expect timing.uncertainty == exact("0.013")
}

test "a secondary's distance from the reference includes its phase" {
  drifting = star(period_uncertainty: "0.01", phase: "0.3")
  expect drifting.timing(seen("2450000"), secondary(2)).uncertainty == exact("0.023")
  expect drifting.timing(seen("2450000"), secondary(-2)).uncertainty == exact("0.017")
}

test "uncertainty grows backward as it does forward" (distance: u32) {
  drifting = star("0.001", "1e-7")
  minimum = seen("2450000", "0.002")
  forward = drifting.timing(minimum, primary(distance)).uncertainty
  expect drifting.timing(minimum, primary(-Int(distance))).uncertainty == forward
  expect forward.is_below(drifting.timing(minimum, primary(-Int(distance) - 1)).uncertainty)
}

test "uncertainty grows from the reference time, whatever its cycle" (first: i32, distance: i32) {
  drifting = star("0.001", "1e-7", "0.3")
  renumbered = Ephemeris { ..drifting, reference_cycle: Integer.from_int(first) }
  minimum = seen("2450000", "0.002")
  for kind in Kind.all {
    eclipse = Eclipse { cycle: Integer.from_int(distance), kind }
    same = Eclipse { cycle: eclipse.cycle.add_int(first), kind }
    expect renumbered.timing(minimum, same)
      == Timing { ..drifting.timing(minimum, eclipse), eclipse: same }
  }
}

test "values that make no sense can't go in an ephemeris" {
  expect Uncertainty.of(exact("-1e-30")) is none
  expect Positive.of(exact(each("0", "-1"))) is none
  expect Phase.of(exact(each("0", "1", "-0.5", "1.5"))) is none
  expect Phase.of(exact(each("1e-30", "0.999999"))) is not none
}

test "the nearest eclipse may be in the next cycle, and a tie goes to the primary" {
  eccentric = star(phase: "0.3")
  expect eccentric.nearest(seen("2450000.3")) == primary(0)
  expect eccentric.nearest(seen(each("2450000.31", "2450001.29"))) == secondary(0)
  expect eccentric.nearest(seen("2450001.3")) == primary(1)
  expect eccentric.nearest(seen("2449999.2")) == secondary(-1)
}
