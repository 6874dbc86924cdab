// Solves a quadratic inequality in whole numbers, exactly and without a search.
import big { Integer }
import ./cycles { Cycles }
import ./floors { floor_div, floor_sqrt }

// a·n² + b·n + c
pub data Quadratic { a: Integer, b: Integer, c: Integer }

pub spec fn Quadratic.at(self, n: Int) -> Int { @a.value() * n * n + @b.value() * n + @c.value() }

// Returns (slope·n + constant)².
pub fn Quadratic.square_of(slope: Integer, constant: Integer) -> Quadratic {
  claim every n: Integer {
    result.at(n.value())
      == (slope.value() * n.value() + constant.value())
        * (slope.value() * n.value() + constant.value())
  }

  Quadratic { a: slope.mul(slope), b: slope.mul(constant).mul_int(2), c: constant.mul(constant) }
}

pub fn Quadratic.plus(self, constant: Integer) -> Quadratic {
  claim every n: Integer { result.at(n.value()) == @at(n.value()) + constant.value() }

  Quadratic { ..self, c: @c.add(constant) }
}

pub fn Quadratic.minus(self, other: Quadratic) -> Quadratic {
  claim every n: Integer { result.at(n.value()) == @at(n.value()) - other.at(n.value()) }

  Quadratic { a: @a.sub(other.a), b: @b.sub(other.b), c: @c.sub(other.c) }
}

pub fn Quadratic.times(self, factor: Integer) -> Quadratic {
  claim every n: Integer { result.at(n.value()) == @at(n.value()) * factor.value() }

  Quadratic { a: @a.mul(factor), b: @b.mul(factor), c: @c.mul(factor) }
}

// Whether it opens downward, is a sloping line, or is a constant that's zero or less.
pub spec fn Quadratic.has_endless_solutions(self) -> Bool {
  @a.value() < 0 or (@a.value() == 0 and (@b.value() != 0 or @c.value() <= 0))
}

// Returns every n at which the quadratic is zero or less.
pub fn Quadratic.solve(self) -> Cycles {
  claim (result.count() is none) == @has_endless_solutions()
  claim every n: Integer { result.has(n.value()) == (@at(n.value()) <= 0) }

  if @a.is_zero() { return solve_linear(@b, @c) }
  if not @a.negative { return @solve_upward() }

  // In whole numbers, q <= 0 just where 1 - q <= 0 doesn't hold, and 1 - q opens upward.
  Quadratic { a: @a.neg(), b: @b.neg(), c: @c.neg().add_int(1) }.solve_upward().complement()
}

fn solve_linear(slope: Integer, constant: Integer) -> Cycles {
  claim every n: Integer {
    result.has(n.value()) == (slope.value() * n.value() + constant.value() <= 0)
  }

  if slope.is_zero() {
    return if constant.sign() <= 0 { :all } else { :empty }
  }

  if slope.negative { return :onward(floor_div(constant.neg(), slope.neg()).neg()) }
  :up_to(floor_div(constant.neg(), slope))
}

// Completing the square turns the inequality into (2a·n + b)² <= b² - 4ac.
fn Quadratic.solve_upward(self) -> Cycles {
  proved require @a.value() > 0
  claim every n: Integer { result.has(n.value()) == (@at(n.value()) <= 0) }

  discriminant = @b.mul(@b).sub(@a.mul(@c).mul_int(4))
  if discriminant.negative {
    prove every n: Integer { @at(n.value()) > 0 } by { complete_the_square(self, n.value()) }
    return :empty
  }

  root = floor_sqrt(discriminant)
  twice_a = @a.mul_int(2)
  first = floor_div(root.add(@b), twice_a).neg()
  last = floor_div(root.sub(@b), twice_a)
  prove every n: Integer {
    (first.value() <= n.value() <= last.value()) == (@at(n.value()) <= 0)
  } by {
    complete_the_square(self, n.value())
    within_root(twice_a.value() * n.value() + @b.value(), root.value(), discriminant.value())
    at_most_floor(n.value(), last.value(), root.value() - @b.value(), twice_a.value())
    at_most_floor(-n.value(), -first.value(), root.value() + @b.value(), twice_a.value())
  }

  if first.compare(last) <= 0 { :between(first, last) } else { :empty }
}

internal spec fn difference_of_squares(
  offset: Int,
  step: Int,
  drift: Int,
  growth: Int,
  n: Int,
) -> Int {
  (offset - step * n) * (offset - step * n) - (drift + growth * n) * (drift + growth * n)
}

// The second square covers the first for endlessly many n just if it grows at least as fast.
internal proof fn endless_difference_of_squares(
  q: Quadratic,
  offset: Int,
  step: Int,
  drift: Int,
  growth: Int,
  slack: Int,
) {
  require step > 0, growth >= 0, slack >= 0
  require every n: Integer {
    q.at(n.value()) == difference_of_squares(offset, step, drift, growth, n.value()) - slack
  }

  claim q.has_endless_solutions() == (growth >= step)

  // Three values fix the coefficients.
  prove q.at(Integer.from_int(-1).value())
    == difference_of_squares(offset, step, drift, growth, -1) - slack
  prove q.at(Integer.from_int(0).value())
    == difference_of_squares(offset, step, drift, growth, 0) - slack
  prove q.at(Integer.from_int(1).value())
    == difference_of_squares(offset, step, drift, growth, 1) - slack
  prove q.a.value() == step * step - growth * growth
  prove q.b.value() == -2 * (step * offset + growth * drift)

  // If both the n² and the n terms cancel, so do the two squares, and every n is a solution.
  prove if growth == step and q.b.value() == 0 { offset == -drift }
}

proof fn complete_the_square(q: Quadratic, n: Int) {
  require q.a.value() > 0

  spec a = q.a.value()
  spec b = q.b.value()
  claim (q.at(n) <= 0) == ((2 * a * n + b) * (2 * a * n + b) <= b * b - 4 * a * q.c.value())

  // The two sides differ by 4a times the quadratic, and 4a is positive.
  prove 4 * a * q.at(n) == (2 * a * n + b) * (2 * a * n + b) - (b * b - 4 * a * q.c.value())
}

proof fn within_root(x: Int, root: Int, square: Int) {
  require root >= 0, root * root <= square < (root + 1) * (root + 1)
  claim (x * x <= square) == (-root <= x <= root)
}

proof fn at_most_floor(n: Int, floor: Int, dividend: Int, divisor: Int) {
  require divisor > 0, floor * divisor <= dividend < (floor + 1) * divisor
  claim (n <= floor) == (n * divisor <= dividend)
}
