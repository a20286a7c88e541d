test "the owner keeps what isn't insured, and the insurer what isn't recovered" {
  expect Loss.divide(100, 70, 25) == Loss { damage: 100, owner: 30, insurer: 45, reinsurer: 25 }
}

test "losses add up beyond the largest amount" {
  var total = Loss.zero()
  for _ in 0..100 { total.add(Loss.divide(max_amount, max_amount, 1)) }
  expect total.damage == i128(max_amount) * 100 and total.reinsurer == 100
}

test "shares that don't come out even still add up" {
  expect share_out(100, [100, 100, 100]) == [33, 33, 34]
  expect share_out(1, [0, 1, 1, 0]) == [0, 0, 1, 0]
  expect share_out(0, [0, 0]) == [0, 0]
  expect share_out(0, []).is_empty()
  expect share_out(max_amount - 1, [max_amount - 1, 1]) == [max_amount - 2, 1]
}

test "one share can be found without the others" (amount: Amount, drawn: List<Amount>) {
  weights = drawn.map(weight => Amount(weight / drawn.size))
  whole = weights.sum()
  for i, share in share_out(amount % (whole + 1), weights) {
    expect share_of(amount % (whole + 1), weights[..i].sum(), weights[i], whole) == share
  }
}

test "a percent of an amount is rounded down, however large the amount is" {
  expect percent_of(301, 50) == 150 and percent_of(7, 12.5) == 0 and percent_of(8, 12.5) == 1
  expect percent_of(max_amount, 100) == max_amount and percent_of(max_amount, 0) == 0
  expect percent_of(max_amount - 1, 99.9999) == 999_998_999_999_999_999
}
