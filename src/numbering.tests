import ./helpers { exact, primary, secondary, seen, star }

fn numbered_as(verdict: Verdict) -> Eclipse? {
  if verdict is :numbered(timing) { timing.eclipse } else { none }
}

test "a minimum gets its cycle, its kind and its residual" {
  expect classify(star(), seen("2450021.002", "0.001"), exact("3")) == :numbered(Timing {
    eclipse: secondary(10),
    residual: exact("0.002"),
    uncertainty: exact("0.001"),
  })
}

test "cycles before the reference are negative" {
  expect numbered_as(classify(star(), seen("2449998"), exact("3"))) == primary(-1)
  expect numbered_as(classify(star(), seen("2449999"), exact("3"))) == secondary(-1)
}

test "a residual of exactly the allowance fits, and the least bit more doesn't" {
  ephemeris = star(reference_uncertainty: "0.003")
  hair = "{"0".repeat(26)}1"
  expect classify(ephemeris, seen(each("2450000.015", "2449999.985"), "0.004"), exact("3"))
    is :numbered(_)
  expect classify(ephemeris, seen("2450000.015{hair}", "0.004"), exact("3")) is :no_fit
}

test "a minimum halfway between two eclipses fits both or neither" {
  expect classify(star(), seen("2450000.5", "0.25"), exact("2")) is :ambiguous(_)
  expect classify(star(), seen("2450000.5", "0.249"), exact("2")) is :no_fit
}

test "an exact hit is still ambiguous far from the reference, on either side" {
  drifting = star(period_uncertainty: "0.0001")
  expect classify(drifting, seen(each("2452000", "2448000")), exact("3")) is :numbered(_)
  expect classify(drifting, seen(each("2460000", "2440000")), exact("3")) is :ambiguous(_)
}

test "the only eclipse that fits needn't be the nearest" {
  drifting = star(period_uncertainty: "0.5")
  expect numbered_as(classify(drifting, seen("2450000.3"), exact("2.8"))) == secondary(0)
}

test "a cycle number may be larger than an Int" {
  eclipse = numbered_as(classify(star(), seen("2e29"), exact("3"))) else panic("it's an exact hit")
  expect eclipse.cycle.decimal() == "99999999999999999999998775000"
}
