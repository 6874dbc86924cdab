import ../helpers { seen }

// The first minimum is on line 2, below a header.
fn marked(minima: [Minimum]) -> List<Observation> {
  var observed = List<Observation>()
  for index, minimum in minima { observed.push(Observation { line: index + 2, minimum }) }
  mark(edit observed)
  observed
}

fn marks(minima: [Minimum]) -> List<Int?> { marked(minima).map(row => row.repeat_of) }

test "every repeat names the first row, however far above it is" {
  expect marks([seen("5"), seen("7"), seen("5"), seen("5"), seen("7")]) == [none, none, 2, 2, 3]
  expect marks([]).is_empty()
}

test "a repeat is found by value, however its numbers are spelled" {
  (first, second) = each(("2.5", "+02.50"), ("2500", "2.5e3"), ("0", "-0.0"), ("0", "0e99"))
  expect marks([seen(first, first), seen(second, second)]) == [none, 2]
}

test "the least difference makes another timing" {
  other = each("-5", "5.{"0".repeat(29)}1", "1{"0".repeat(28)}5")
  expect marks([seen("5"), seen(other)]) == [none, none]
}

test "a time with another uncertainty isn't a repeat, but may have repeats of its own" {
  (sharp, rough) = (seen("5", "0.1"), seen("5", "0.2"))
  expect marks([sharp, rough, rough, sharp]) == [none, none, 3, 2]
}

// There are few values, so that rows often share one.
type Few = Int where 0 <= it <= 2

test "each minimum counts once, in either order" (drawn: List<(Few, Few)>) {
  minima = drawn.map(((time, uncertainty)) => seen("{time}", "{uncertainty}"))
  kept = counted(marked(each(minima, minima.reversed()))).minima
  expect kept.size == Set.of(drawn).size
  expect minima.all(minimum => kept.has(minimum))
}
