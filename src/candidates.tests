import ./helpers { exact, seen, star }

fn between(first: Int, last: Int) -> Cycles {
  :between(Integer.from_int(first), Integer.from_int(last))
}

test "a wide observation fits eclipses of both kinds" {
  expect Candidates.find(star(), seen("2450020", "1"), exact("3"))
    == Candidates { primary: between(9, 11), secondary: between(8, 11) }
}

test "each candidate is judged by its own uncertainty, so more fit on the far side" {
  drifting = star(period_uncertainty: "0.2")
  expect Candidates.find(drifting, seen("2450200"), exact("1")).primary == between(91, 111)
  expect Candidates.find(drifting, seen("2449800"), exact("1")).primary == between(-111, -91)
}

test "if the allowance grows as fast as the period, the candidates have no end" {
  drifting = star(period_uncertainty: "1")
  expect Candidates.find(drifting, seen("2450200"), exact("2")).primary
    == :onward(Integer.from_int(50))
  expect Candidates.find(drifting, seen("2449800"), exact("2")).primary
    == :up_to(Integer.from_int(-50))
  expect Candidates.find(drifting, seen("2450000"), exact("2")).primary == :all
}

test "if it grows faster, distant eclipses fit on both sides" {
  expect Candidates.find(star(period_uncertainty: "1"), seen("2450200"), exact("3")).primary
    == :outside(Integer.from_int(-200), Integer.from_int(40))
}
