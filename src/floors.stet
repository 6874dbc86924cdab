// Quotients and square roots of big integers, rounded down.
import big { Integer }

pub fn floor_div(dividend: Integer, divisor: Integer) -> Integer {
  proved require divisor.value() > 0
  claim result.value() * divisor.value()
    <= dividend.value()
    < (result.value() + 1) * divisor.value()

  (dividend.div_rem_floor(divisor) else panic("the divisor is positive")).quotient
}

pub fn floor_sqrt(square: Integer) -> Integer {
  proved require square.value() >= 0
  claim result.value() >= 0
  claim result.value() * result.value() <= square.value()
  claim square.value() < (result.value() + 1) * (result.value() + 1)

  // The library's square root isn't proved, so the claims rest on this check of its answer.
  root = square.magnitude.sqrt().to_integer()
  excess = square.sub(root.mul(root))
  if excess.negative or excess.compare(root.mul_int(2)) > 0 { panic("the square root is wrong") }
  root
}
