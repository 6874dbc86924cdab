import tasks
import ./helpers { exact, primary, secondary, seen, star }

fn between(first: Int, last: Int) -> Cycles {
  :between(Integer.from_int(first), Integer.from_int(last))
}

test "a wide observation fits eclipses of both kinds" {
  expect Candidates.find(star(), seen("2450020", "1"), exact("3"))
    == Candidates { primary: between(9, 11), secondary: between(8, 11) }
}

test "each candidate is judged by its own uncertainty, so more fit on the far side" {
  drifting = star(period_uncertainty: "0.2")
  expect Candidates.find(drifting, seen("2450200"), exact("1")).primary == between(91, 111)
  expect Candidates.find(drifting, seen("2449800"), exact("1")).primary == between(-111, -91)
}

test "if the allowance grows as fast as the period, the candidates have no end" {
  drifting = star(period_uncertainty: "1")
  expect Candidates.find(drifting, seen("2450200"), exact("2")).primary
    == :onward(Integer.from_int(50))
  expect Candidates.find(drifting, seen("2449800"), exact("2")).primary
    == :up_to(Integer.from_int(-50))
  expect Candidates.find(drifting, seen("2450000"), exact("2")).primary == :all
}

test "if the allowance grows faster than the period, distant eclipses fit on both sides" {
  expect Candidates.find(star(period_uncertainty: "1"), seen("2450200"), exact("3")).primary
    == :outside(Integer.from_int(-200), Integer.from_int(40))
}

test "candidates are listed in order of time, if they're within the limit" {
  found = Candidates { primary: between(-1, 0), secondary: between(-2, 0) }
  expect found.list(5) == [secondary(-2), primary(-1), secondary(-1), primary(0), secondary(0)]
  expect found.list(each(0..5)) is none
}

test "a long list keeps each primary ahead of its secondary" {
  found = Candidates { primary: between(-50, 49), secondary: between(-50, 49) }
  var expected = List<Eclipse>()
  for cycle in -50..50 { expected.extend([primary(cycle), secondary(cycle)]) }
  expect found.list(200) == expected
  expect found.list(199) is none
}

test "candidates of one kind are listed" {
  expect Candidates { primary: :empty, secondary: between(7, 8) }.list(2)
    == [secondary(7), secondary(8)]
}

test "a huge or endless set of candidates isn't listed" {
  cycles = each(between(0, Int.max_value()), Cycles.all, Cycles.onward(Integer.from_int(0)))
  expect Candidates { primary: cycles, secondary: :empty }.list(20) is none
}

fn list_in_a_megabyte(found: Candidates, limit: Size) -> List<Eclipse>? {
  tasks.isolated(limits: tasks.Limits { memory: 1 << 20 }, () => found.list(limit))
}

test "a high limit doesn't fill the memory with candidates that won't be listed" {
  found = Candidates.find(star(), seen("2450000", "1e20"), exact("3"))
  expect list_in_a_megabyte(found, 1_000_000) is none
}

test "candidates that are over the limit by any amount cost no memory" (
  primaries: u32,
  secondaries: u32,
  excess: u32,
) {
  found = Candidates { primary: between(0, primaries), secondary: between(0, secondaries) }
  count = Int(primaries) + Int(secondaries) + 2
  expect list_in_a_megabyte(found, max(count - 1 - excess, 0)) is none
  expect list_in_a_megabyte(Candidates { ..found, secondary: :all }, count) is none
}

test "any number of candidates can be described as ranges" {
  (low, high) = (Integer.from_int(-3), Integer.from_int(4))
  expect Candidates { primary: between(5, 5), secondary: between(-3, 4) }.text()
    == "primary in cycle 5; secondary in cycles -3 to 4"
  expect Candidates { primary: :up_to(low), secondary: :onward(high) }.text()
    == "primary in cycles up to -3; secondary in cycles from 4 on"
  expect Candidates { primary: :outside(low, high), secondary: :all }.text()
    == "primary in cycles up to -3 and from 4 on; secondary in all cycles"
  expect Cycles.empty.text() == "no cycles"
}
