import ./money { max_amount }

const low = Layer { name: "low", attachment: 100, event_limit: 50, yearly_cap: 80 }
const high = Layer { name: "high", attachment: 150, event_limit: 200, yearly_cap: 200 }

test "a policy pays what's over the deductible, up to the limit" {
  policy = Policy { deductible: 10, limit: 50 }
  expect [0, 10, 11, 60, 61].map(damage => policy.payment(damage)) == [0, 0, 1, 50, 50]
}

test "a layer pays up to its event limit, until its cap runs out" {
  var cover = Cover.new(Tower.new([high, low]))
  expect cover.pay(100) == [0, 0]
  expect cover.pay(160) == [50, 10]
  expect cover.pay(160) == [30, 10]  // The high layer doesn't drop down to fill the gap.
  expect cover.pay(max_amount) == [0, 180]
  expect cover.pay(max_amount) == [0, 0]
}

test "the reinsurer pays its share of the year's full loss so far, which is what uses up the cap" {
  var cover = Cover.new(Tower.new([Layer { ..low, share: 50 }, Layer { ..high, share: 0 }]))
  expect cover.pay(101) == [0, 0]
  expect cover.pay(101) == [1, 0]  // Two halves make a unit.
  expect cover.pay(160) == [25, 0]
  expect cover.pay(160) == [14, 0]
  expect cover.pay(160) == [0, 0]
  expect cover.full_losses == [80, 30] and cover.paid == [40, 0]
}

test "layers may touch, but not overlap" {
  expect Tower.new([high, low]).layers == [low, high]
  expect Tower.new([Layer { ..high, attachment: 149 }, low]) fails Overlap {
    lower: "low",
    upper: "high",
  }
}

test "with no layers, nothing is recovered" {
  var cover = Cover.new(Tower.new([]))
  expect cover.pay(500).is_empty()
}
