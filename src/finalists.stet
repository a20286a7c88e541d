// Chooses the accounts that could be among the leaders. A ceiling on each account's loss gives the
// candidates, and a close estimate of theirs gives the finalists.
import ./money { Total }

// Returns accounts in rising order. `estimate` is given some accounts in rising order, and returns
// their losses, each to within `slack`.
pub fn choose(
  ceilings: [Total],
  top_count: Size,
  slack: Size,
  estimate: fn([Size]) -> List<Total>,
) -> List<Size> {
  claim are_rising(result)

  // An account is left out only if it lost nothing, or `top_count` others lost more.
  claim every losses: List<Total> {
    if are_under(losses, ceilings) and every accounts: List<Size> {
      if are_rising(accounts)
          and accounts.all(account => account < ceilings.size)
          and estimate(accounts) returns estimates {
        are_close(estimates, accounts, losses, slack)
      }
    } {
      every account, loss in losses {
        result.has(account) or loss == 0 or is_outdone(loss, losses, top_count)
      }
    }
  }

  if top_count == 0 { return [] }

  // Few accounts are worth ruling out when most are to be listed.
  if 2 * top_count >= ceilings.size { return accounts_where(ceilings, ceiling => ceiling > 0) }

  // The highest ceilings' accounts set a bar, and then any others that could reach it are tried.
  first_bar = nth_highest(ceilings, 2 * top_count + 32)
  first = accounts_where(ceilings, ceiling => ceiling > 0 and ceiling >= first_bar)
  first_estimates = estimate(first)
  sure_loss = loss_reached(first_estimates, top_count) - slack
  more = accounts_where(ceilings, ceiling => ceiling > 0 and sure_loss <= ceiling < first_bar)
  accounts = first[..] + more
  more_estimates = estimate(more)
  estimates = first_estimates[..] + more_estimates[..]

  last_bar = loss_reached(estimates, top_count) - 2 * slack
  var is_chosen = List.filled(ceilings.size, false)
  for i, account in accounts {
    invariant every h in 0..i { is_chosen[accounts[h]] or estimates[h] < last_bar }

    if estimates[i] - slack > ceilings[account] { panic("an account lost more than its ceiling") }
    is_chosen[account] |= estimates[i] >= last_bar
  }

  chosen = accounts_where(is_chosen, is_in => is_in)
  prove every losses: List<Total> {
    every account, loss in losses {
      if are_under(losses, ceilings)
          and are_close(first_estimates, first, losses, slack)
          and are_close(more_estimates, more, losses, slack) {
        chosen.has(account) or loss == 0 or is_outdone(loss, losses, top_count)
      }
    }
  } by {
    estimates_outdo(loss, sure_loss + slack, first_estimates, first, losses, slack, top_count)
    estimates_outdo(loss, last_bar + 2 * slack, estimates, accounts, losses, slack, top_count)
  }

  chosen
}

spec fn are_under(losses: [Total], ceilings: [Total]) -> Bool {
  losses.size == ceilings.size and every account, loss in losses { loss <= ceilings[account] }
}

spec fn are_close(estimates: [Total], accounts: [Size], losses: [Total], slack: Size) -> Bool {
  estimates.size == accounts.size and every i, account in accounts {
    account < losses.size and losses[account] - slack <= estimates[i] <= losses[account] + slack
  }
}

spec fn is_outdone(loss: Total, losses: [Total], count: Size) -> Bool {
  losses.count(other => other > loss) >= count
}

pub spec fn are_rising(accounts: [Size]) -> Bool {
  every j in 0..accounts.size {
    every i in 0..j { accounts[i] < accounts[j] }
  }
}

pub fn accounts_where<T: Plain>(items: [T], test: fn(T) -> Bool) -> List<Size> {
  claim are_rising(result)
  claim every account in result { account < items.size and test(items[account]) }
  claim every account, item in items {
    if test(item) { result.has(account) }
  }

  var accounts = List<Size>()
  for account, item in items {
    if test(item) { accounts.push(account) }
  }

  accounts
}

// The highest loss that `count` of the estimates reach, or 0 if there aren't that many.
fn loss_reached(estimates: [Total], count: Size) -> Total {
  require count >= 1
  claim result == 0 or estimates.count(one => one >= result) >= count

  if estimates.size < count { return 0 }
  sorted = estimates.sorted()
  sorted[sorted.size - count]
}

// Returns 0 if there are fewer than `n`. Only speed depends on it.
fn nth_highest(items: [Total], n: Size) -> Total {
  if items.size < n { return 0 }
  var highest = Heap.of(copy items[..n], (a, b) => a < b)
  for item in items[n..] {
    if highest.peek() is some(lowest) and lowest < item {
      highest.replace_first(item, (a, b) => a < b)
    }
  }

  highest.pop((a, b) => a < b) else 0
}

proof fn estimates_outdo(
  loss: Total,
  reached: Int,
  estimates: [Total],
  accounts: [Size],
  losses: [Total],
  slack: Size,
  count: Size,
) {
  require are_close(estimates, accounts, losses, slack), accounts.all_distinct(account => account)
  require reached == 0 or estimates.count(one => one >= reached) >= count
  claim if loss < reached - slack { is_outdone(loss, losses, count) }

  if loss < reached - slack {
    count_is_in_losses(loss, reached, estimates, accounts, losses)
  }
}

proof fn count_is_in_losses(
  loss: Total,
  reached: Int,
  estimates: [Total],
  accounts: [Size],
  losses: [Total],
) {
  require estimates.size == accounts.size, accounts.all_distinct(account => account)
  require every i, account in accounts {
    account < losses.size and (estimates[i] < reached or losses[account] > loss)
  }

  claim estimates.count(one => one >= reached) <= losses.count(other => other > loss)
  decreases accounts.size

  if accounts.last() is some(account) {
    last = accounts.size - 1
    count_is_in_losses(
      loss,
      reached,
      estimates[..last],
      accounts[..last],
      losses.with_item_at(account, 0),
    )
  }
}
