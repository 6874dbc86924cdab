import ./helpers { contains }

fn solved(a: Int, b: Int, c: Int) -> Cycles {
  Quadratic { a: Integer.from_int(a), b: Integer.from_int(b), c: Integer.from_int(c) }.solve()
}

test "every small quadratic agrees with trying each number" {
  for a in -4..=4 {
    for b in -9..=9 {
      for c in -9..=9 {
        solutions = solved(a, b, c)
        for n in -12..=12 {
          expect contains(solutions, n) == (a * n * n + b * n + c <= 0)
        }
      }
    }
  }
}

test "a quadratic's root is among its solutions" {
  expect solved(1, -1, -6) == :between(Integer.from_int(-2), Integer.from_int(3))
  expect solved(-1, 1, 6) == :outside(Integer.from_int(-2), Integer.from_int(3))
}

test "roots with no whole number between them leave no ends in the answer" {
  expect solved(9, -9, 2) == :empty
  expect solved(-9, 9, -1) == :all
}
