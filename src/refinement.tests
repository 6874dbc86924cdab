import random
import ../eclipses { classify, refine }
import ./extremes { ExtremeCase }
import ./helpers { exact, primary, secondary, seen, star }

fn ephemeris_of(reference: (Str, Str), period: (Str, Str), phase: Str = "0.5") -> Ephemeris {
  Ephemeris {
    reference: exact(reference.0),
    reference_uncertainty: exact(reference.1),
    period: exact(period.0),
    period_uncertainty: exact(period.1),
    secondary_phase: exact(phase),
  }
}

fn one_season() -> Ephemeris {
  ephemeris_of(("2450000.5", "0.0004"), ("2.5", "0.00004"), "0.4")
}

test "a minimum that was ambiguous is numbered by the refined ephemeris" {
  distant = seen("2350000.34", "0.02")
  minima = [
    seen("2450250.503", "0.001"),
    seen("2449751.498", "0.002"),
    seen("2450026.1", "0.001"),
    seen("2425000.21", "0.01"),
    distant,
  ]
  refined = refine(one_season(), minima, exact("3"))
  expect refined.ephemeris == Ephemeris {
    ..ephemeris_of(("2449957.99955", "0.000365"), ("2.500028995", "0.000000447"), "0.4"),
    reference_cycle: Integer.from_int(-17),
  }

  expect refined.numbered_count == 4 and refined.scatter.to_fixed(2) == "0.42"
  expect classify(one_season(), distant, exact("3")) is :ambiguous(_)
  expect classify(refined.ephemeris, distant, exact("3")) is :numbered(timing)
    and timing.eclipse == secondary(-40000)
}

test "a row that's repeated counts each time" {
  refined = refine(star("0.002", "0.01"), List.filled(3, seen("2450000.004", "0.002")), exact("3"))
  expect refined == Refinement {
    ephemeris: ephemeris_of(("2450000.003", "0.001"), ("2", "0.01")),
    numbered_count: 3,
    scatter: exact("1"),
    steering: [],
  }
}

test "a minimum that steers is given by its index among all the minima" {
  given = Ephemeris { ..one_season(), period_uncertainty: exact("2e-7") }
  minima = ["2450250.5", "2437500.5", "2425000.5", "50500.0"].map(time => seen(time, "0.001"))
  expect refine(given, minima, exact("3")).steering == [3]
}

test "a tie doesn't steer, and the least bit less uncertainty does" {
  // With the reference, the others predict the reference time to 0.0003.
  (given, others) = each(
    (star("0.0003", "0.001"), List<Minimum>()),
    (star("0.0006", "0.0001"), List.filled(3, seen("2450000", "0.0006"))),
  )
  (tie, sharper) = (seen("2450000", "0.0003"), seen("2450000", "0.0002{"9".repeat(26)}"))
  expect refine(given, others + [tie], exact("3")).steering.is_empty()
  expect refine(given, others + [sharper], exact("3")).steering == [others.size]
}

test "an uncertainty of 0 is refused, even in a minimum that fits nothing" {
  minima = [seen("2450002", "0.001"), seen("2450002.5", "0"), seen("2450004", "0")]
  expect refine(star("0", "1e-5"), minima, exact("3")) fails :zero_uncertainty(
    :reference_uncertainty
  )
  expect refine(star("1e-5", "0"), minima, exact("3")) fails :zero_uncertainty(:period_uncertainty)
  expect refine(star("1e-5", "1e-5"), minima, exact("3")) fails :exact_minimum(1)
}

test "the given ephemeris or a fitted one may number nothing" {
  loose = ephemeris_of(("0", "0.01"), ("1", "0.3"))
  expect refine(loose, [], exact("3")) fails :nothing_numbered(0)
  expect refine(loose, [seen("9", "0.001")], exact("3")) fails :nothing_numbered(0)
  expect refine(loose, [seen("-0.05", "0.001")], exact("3")) fails :nothing_numbered(1)
}

test "the 100th fit may settle, but there's no 101st" {
  // Each minimum is half as far again as the last, so each fit numbers just one more.
  var minima = List<Minimum>(), cycle: i128 = 32
  for _ in 0..100 {
    minima.push(seen("{cycle}", "0.1"))
    cycle += cycle / 2
  }

  given = ephemeris_of(("0", "1e-6"), ("1", "0.003"))
  expect refine(given, minima, exact("3")).numbered_count == 100
  expect refine(given, minima + [seen("{cycle}", "0.1")], exact("3")) fails :unsettled
}

test "a period that's fitted below 0, or rounds to 0, is refused" {
  backward = Numbered { index: 0, minimum: seen("2449999", "0.001"), eclipse: primary(1) }
  expect fit(star("0.001", "1"), [backward]) fails :period_not_positive
  expect refine(star("1", "1000"), [seen("2450000", "1")], exact("1e-4")) fails :period_not_positive
}

test "a fitted value with more than 30 digits on a side of the point is refused" {
  nines = "9".repeat(30)
  last = Ephemeris {
    ..star("1", "0.001"),
    reference_cycle: Integer.from_int(10).pow(30).sub_int(1),
  }

  (given, minimum, parameter) = each(
    (last, seen("2450002", "0.001"), Parameter.reference_cycle),
    (ephemeris_of((nines, "2000"), ("1e9", "1")), seen(nines, "2000"), Parameter.reference),
    (star("1e-30", "0.001"), seen("2450000", "1e-30"), Parameter.reference_uncertainty),
    (ephemeris_of(("0", "1"), (nines, "1000")), seen("0", "1"), Parameter.period),
    (star("0.001", "1e-28"), seen("2e26", "0.002"), Parameter.period_uncertainty),
  )
  expect refine(given, [minimum], exact("0.1")) fails :too_many_digits(found) and found == parameter
}

test "a third digit that's past the 30th place is accepted if it's 0" {
  refined = refine(star("0.001", "1e-28"), [seen("2e26", "0.001")], exact("0.1"))
  expect refined.ephemeris.period_uncertainty == exact("1.40e-29")
}

// A minimum near an eclipse of a star whose period is a little longer than `one_season` says.
data Drawn { cycle: i8, is_far: Bool, is_secondary: Bool, lateness: i8, error: u8 }

type Archive = List<Drawn> where it.size <= 8

fn Drawn.minimum(self) -> Minimum {
  cycle = Int(@cycle) * if @is_far { 300 } else { 1 }
  tenths = 10 * cycle + if @is_secondary { 4 } else { 0 }
  time = 24_500_005_000_000 + tenths * 2_500_029 + Int(@lateness) * 1000
  seen("{time}e-7", "{Int(@error) + 30}e-5")
}

fn outcome(given: Ephemeris, minima: [Minimum], multiple: Positive) -> (Refinement?, RefineError?) {
  (refine(given, minima, multiple) catch e { return (none, e) }, none)
}

test "the order of the minima changes only their indices" (archive: Archive, seed: u64) {
  minima = archive.map(drawn => drawn.minimum())
  var order = List.filled_by(minima.size, index => Size(index)), rng = random.new(seed)
  rng.shuffle(edit order)
  var shuffled = outcome(one_season(), order.map(index => minima[index]), exact("3"))
  if edit shuffled.0 is some(refined) {
    refined.steering = refined.steering.map(index => order[index]).sorted()
  }

  expect shuffled == outcome(one_season(), minima, exact("3"))
}

test "a refined ephemeris is the fit of just the minima that it numbers" (archive: Archive) {
  minima = archive.map(drawn => drawn.minimum())
  refined = outcome(one_season(), minima, exact("3")).0 else return
  var rows = List<Numbered>()
  for index, minimum in minima {
    if classify(refined.ephemeris, minimum, exact("3")) is :numbered(timing) {
      rows.push(Numbered { index, minimum, eclipse: timing.eclipse })
    }
  }

  fitted = fit(one_season(), rows)
  expect (refined.ephemeris, refined.scatter) == (fitted.ephemeris, fitted.scatter)
  expect refined.numbered_count == rows.size
}

test "shifting the given reference cycle only shifts the refined one" (
  archive: Archive,
  first: i128,
) {
  minima = archive.map(drawn => drawn.minimum())
  shift = Integer.from_i128(first % 100_000_000_000_000_000_000_000_000_000)
  var expected = outcome(one_season(), minima, exact("3"))
  if edit expected.0 is some(refined) {
    refined.ephemeris.reference_cycle = refined.ephemeris.reference_cycle.add(shift)
  }

  expect outcome(Ephemeris { ..one_season(), reference_cycle: shift }, minima, exact("3"))
    == expected
}

// Returns whether it succeeded. The minimum at the reference time is there to be numbered.
fn check_extreme(drawn: ExtremeCase) -> Bool {
  given = drawn.ephemeris()
  minima = [drawn.minimum(), Minimum { ..drawn.minimum(), time: given.reference }]
  refined = outcome(given, minima, drawn.multiple.number()).0 else return false
  star = refined.ephemeris
  for value in [star.reference, star.reference_uncertainty, star.period, star.period_uncertainty] {
    expect Number.read(value.text()) == value
  }

  expect Number.read("{star.reference_cycle}") is not none
  true
}

test "inputs near the limit of 30 digits give a failure or values that read back" (
  drawn: ExtremeCase,
) {
  _ = check_extreme(drawn)
}

test "each mix of the least and the greatest inputs gives a failure or values that read back" {
  var successes = 0
  for bits in 0..extremes.corner_count {
    if check_extreme(extremes.corner(bits)) { successes += 1 }
  }

  expect successes > 0
}
