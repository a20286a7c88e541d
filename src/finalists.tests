import random

test "the leaders are finalists, however loose the ceilings and the estimates are" (seed: u32) {
  var rng = random.new(seed)
  (top_count, slack, most) = (1 + rng.below(5), rng.below(4), 1 + rng.below(60))
  losses = List<Total>.filled_by(rng.below(150), _ => rng.below(most))
  ceilings = losses.map(loss => Total(loss + rng.below([1, most][rng.below(2)])))
  estimates = losses.map(loss => Total(max(loss + slack * (rng.below(3) - 1), 0)))
  chosen =
    choose(ceilings, top_count, slack, accounts => accounts.map(account => estimates[account]))
  for account, loss in losses {
    if loss > 0 and losses.count(other => other > loss) < top_count { expect chosen.has(account) }
  }
}

test "accounts that can't be among the leaders aren't finalists" {
  losses = List<Total>.filled_by(100, account => 10 * account)
  ceilings = losses.map(loss => Total(loss + 25))
  expect choose(ceilings, 2, 1, accounts => accounts.map(account => losses[account])) == [98, 99]
}
