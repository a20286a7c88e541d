// Ratios and standard deviations that are exact however large their terms are. Each is rounded
// once, to a whole number, with halves going up.
import big { Integer }
import ./money { Total }

pub fn nearest(dividend: Integer, divisor: Integer) -> Total {
  require not dividend.negative, divisor.sign() > 0
  claim is_nearest(result, dividend.value(), divisor.value())

  quotient = dividend.div_rounded(divisor, :half_up) else panic("the divisor isn't 0")
  quotient.to_i128() else panic("a ratio is no more than a sum of losses")
}

pub spec fn is_nearest(rounded: Int, dividend: Int, divisor: Int) -> Bool {
  opaque
  (2 * rounded - 1) * divisor <= 2 * dividend < (2 * rounded + 1) * divisor
}

// The standard deviation of `count` losses. Those that aren't in `losses` are 0.
pub fn deviation(losses: [Total], count: Int) -> Total {
  require count >= 1, losses.size <= count
  claim is_deviation(result, losses, count)

  var squares = Integer.from_int(0)
  for i, loss in losses {
    invariant squares.value() == losses[..i].sum(earlier => earlier * earlier)

    if loss > 0 { squares = squares.add(square(Integer.from_i128(loss))) }
  }

  // The deviation is the root of this over `count`. Rounding twice that root down can't take it
  // past a half, since twice the root is a whole number at each of those.
  spread = squares.mul_int(count).sub(square(Integer.from_i128(losses.sum())))
  root = square_root(spread.mul_int(4))
  rounded = nearest(root, Integer.from_int(count).mul_int(2))
  prove spread.value() == count * losses.sum(loss => loss * loss) - losses.sum() * losses.sum()
  proof root_rounds_once(rounded, root.value(), 4 * spread.value(), count)
  rounded
}

// The variance is the mean of the squares less the square of the mean. It's compared with the
// squares of `rounded` ± 1/2, and all three are multiplied by (2 * count)^2.
pub spec fn is_deviation(rounded: Int, losses: [Int], count: Int) -> Bool {
  opaque
  variance = 4 * (count * losses.sum(loss => loss * loss) - losses.sum() * losses.sum())
  (low, high) = (max(2 * rounded - 1, 0) * count, (2 * rounded + 1) * count)
  low * low <= variance < high * high
}

fn square(number: Integer) -> Integer { number.mul(number) }

// Rounded down. The library's root isn't proved, so it's checked.
fn square_root(number: Integer) -> Integer {
  claim result.value() >= 0
  claim result.value() * result.value()
    <= number.value()
    < (result.value() + 1) * (result.value() + 1)

  root = number.magnitude.sqrt().to_integer()
  if square(root).compare(number) > 0 or square(root.add_int(1)).compare(number) <= 0 {
    panic("a square root is wrong")
  }

  root
}

proof fn root_rounds_once(rounded: Int, root: Int, number: Int, count: Int) {
  require rounded >= 0, root >= 0, count >= 1, root * root <= number < (root + 1) * (root + 1)
  require is_nearest(rounded, root, count * 2)

  spec low = max(2 * rounded - 1, 0) * count
  spec high = (2 * rounded + 1) * count
  claim low * low <= number < high * high
}
