import ./money { max_amount }

fn ratio(dividend: Int, divisor: Int) -> Total {
  nearest(Integer.from_int(dividend), Integer.from_int(divisor))
}

test "a ratio's half goes up" {
  expect [0, 4, 5, 14, 15, 25].map(dividend => ratio(dividend, 10)) == [0, 0, 1, 1, 2, 3]
}

test "a deviation divides by all the years, and those that aren't listed lose nothing" {
  expect deviation([2, 4, 4, 4, 5, 5, 7, 9], 8) == 2
  expect deviation([500, 250, 50], 8) == 171
  expect deviation([], 5) == 0 and deviation([7, 7, 7], 3) == 0
}

test "a deviation's half goes up, and a hair less goes down" {
  expect deviation([1], 2) == 1 and deviation([101], 2) == 51
  expect deviation([1], 3) == 0

  // This is the root of 1/4 less 1/4,008,004.
  expect deviation(List.filled(500, Total(1)), 1001) == 0
}

test "a deviation's squares may be beyond an i128, and its years as many as an Int allows" {
  vast = Total(i128(max_amount) * 1000)
  expect deviation([vast + 1], 2) == vast / 2 + 1
  expect deviation([vast, vast + 6], 2) == 3
  expect deviation([max_amount], Int.max_value()) == 329_272_254
}
