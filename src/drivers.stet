// Finds the accounts that contribute most to the worst years.
//
// Keeping every account's loss from every storm would take too much memory, so the worst years are
// run again, for just the accounts that could be among the leaders. A ceiling on each account's
// loss gives the candidates, a close estimate gives the finalists, and those are worked out
// exactly.
import parallel
import ./catalog { Catalog }
import ./ledger { Run }
import ./money { Amount, Loss, Total, share_of }
import ./portfolio { Portfolio }
import ./ranking { Measure, Ranking }
import ./wind { TrackPoint }

pub data Driver { account: Text, loss: Loss }

// The accounts' losses over a rarity's worst years. `others` covers all that aren't in `top`.
pub data Drivers { top: List<Driver>, others: Loss }

// Longer spans take less memory, but more time for each finalist.
pub const usual_span_size = 512

// A storm that did damage. `paid_before` is as in `Run`.
data Event { track: [TrackPoint], loss: Loss, paid_before: [Amount] }

// The storms of a rarity's worst years, by whether the layers paid anything for them.
pub type Tail { measure: Measure, span_size: Size, recovered: List<Event>, retained: List<Event> }

pub fn Tail.new(
  catalog: Catalog,
  runs: [Run],
  span_size: Size,
  ranking: Ranking,
  rank: Int,
) -> Tail {
  var tail = Tail { measure: ranking.measure, span_size, recovered: [], retained: [] }
  for ranked in ranking.worst(rank) {
    run = runs[ranked.index]
    for s, storm in catalog.season_of(ranked.number).storms {
      loss = run.year.entries[s].loss
      event = Event { track: catalog.track(storm), loss, paid_before: run.paid_before[s] }
      if loss.reinsurer > 0 {
        tail.recovered.push(event)
      } else if loss.damage > 0 {
        tail.retained.push(event)
      }
    }
  }

  tail
}

// Accounts that tie are listed by name, and one that adds nothing to the measure isn't listed.
pub fn Tail.drivers(self, portfolio: Portfolio, top_count: Size) -> Drivers {
  accounts = @finalists(portfolio, top_count)
  var losses = @losses(@recovered, portfolio, accounts, is_exact: true)
  for i, loss in @losses(@retained, portfolio, accounts, is_exact: false) { losses[i].add(loss) }

  var order = List.filled_by(accounts.size, i => i)
  order.sort_by(i => -@measure.of(losses[i]))
  var top = List<Driver>(), others = Loss.zero()
  for event in @recovered + @retained { others.add(event.loss) }
  for i in order.first_items(top_count) {
    if @measure.of(losses[i]) == 0 { break }
    top.push(Driver { account: portfolio.account_names.text(accounts[i]), loss: losses[i] })
    others = others.without(losses[i])
  }

  Drivers { top, others }
}

// Accounts that include all the leaders, in rising order.
fn Tail.finalists(self, portfolio: Portfolio, top_count: Size) -> List<Size> {
  if top_count == 0 { return [] }
  events = (@recovered + @retained).filter(event => @measure.of(event.loss) > 0)
  ceilings = portfolio.book.ceilings(
    events.map(event => event.track),
    events.map(event => event.weight(@measure)),
    portfolio.curves,
  )

  // Few accounts are worth ruling out when most are to be listed.
  if 2 * top_count >= ceilings.size { return accounts_where(ceilings, ceiling => ceiling > 0.0) }

  // The highest ceilings' accounts set a bar, and then any others that could reach it are tried.
  first_bar = nth_highest(ceilings, 2 * top_count + 32, 0.0)
  var accounts = accounts_where(ceilings, ceiling => ceiling > 0.0 and ceiling >= first_bar)
  var estimates = @estimates(events, portfolio, accounts)
  slack = @recovered.size
  bar = F64(nth_highest(estimates, top_count, 0) - slack) * 0.999_999
  more = accounts_where(ceilings, ceiling => ceiling > 0.0 and bar <= ceiling < first_bar)
  accounts.extend(more)
  estimates.append(@estimates(events, portfolio, more))

  last_bar = nth_highest(estimates, top_count, 0) - 2 * slack
  var chosen = List<Size>()
  for i, account in accounts {
    if estimates[i] >= last_bar { chosen.push(account) }
  }

  chosen.sorted()
}

// No account's loss by `measure` is more than its damage times this, rounded up.
fn Event.weight(self, measure: Measure) -> F64 {
  match measure {
    :damage | :owner => 1.0
    :insurer | :reinsurer => F64(measure.of(@loss)) / F64(@loss.insurer + @loss.reinsurer)
  }
}

fn accounts_where(ceilings: [F64], test: fn(F64) -> Bool) -> List<Size> {
  var accounts = List<Size>()
  for account, ceiling in ceilings {
    if test(ceiling) { accounts.push(account) }
  }

  accounts
}

// Returns `least` if there are fewer than `n`.
fn nth_highest<T: Ordered + Plain>(items: [T], n: Size, least: T) -> T {
  if items.size < n { return least }
  var highest = Heap.of(copy items[..n], (a, b) => a < b)
  for item in items[n..] {
    if highest.peek() is some(lowest) and lowest < item {
      highest.replace_first(item, (a, b) => a < b)
    }
  }

  highest.pop((a, b) => a < b) else least
}

// Each is off by no more than a unit for each storm that the layers paid for.
fn Tail.estimates(self, events: [Event], portfolio: Portfolio, accounts: [Size]) -> List<Total> {
  @losses(events, portfolio, accounts, is_exact: false).map(loss => @measure.of(loss))
}

// A run of accounts in one span. It's either the one that's `wanted` at that position, or some that
// only count toward the running total.
data Group { span: Size, wanted: Size? }

// The losses of `accounts`, which are in rising order. The layers' payments for a storm are put
// down to its accounts by a running total of what their policies paid. Unless `is_exact`, that
// total leaves out the other accounts, so a share may round the other way.
fn Tail.losses(
  self,
  events: [Event],
  portfolio: Portfolio,
  accounts: [Size],
  is_exact: Bool,
) -> List<Loss> {
  nothing = List.filled(accounts.size, Loss.zero())
  if accounts.is_empty() or events.is_empty() { return nothing }

  var members = List<Size>(), groups = List<Group>(), ends = List<Size>()
  for i, account in accounts {
    span = account / @span_size
    start = max(span * @span_size, if i == 0 { 0 } else { accounts[i - 1] + 1 })
    if is_exact and start < account {
      for earlier in start..account { members.push(earlier) }
      groups.push(Group { span, wanted: none })
      ends.push(members.size)
    }

    members.push(account)
    groups.push(Group { span, wanted: i })
    ends.push(members.size)
  }

  book = portfolio.book.select(members, portfolio.curves)
  tracks = events.map(event => event.track)
  jobs = portfolio.plan(tracks)

  // Each part has totals of its own, so there are fewer for many accounts.
  parallel.fold(
    jobs.size,
    (200_000 / accounts.size).clamp(4, 32),
    nothing,
    (edit losses, j) => {
      var spans = List.filled(jobs[j].size, -1), paid = List<Amount>.filled(jobs[j].size, 0)
      book.run(tracks, jobs[j], ends, portfolio.curves, (s, g, gross) => {
        (event, group) = (events[jobs[j][s]], groups[g])
        var recovered: Amount = 0
        if event.loss.reinsurer > 0 {
          if spans[s] != group.span {
            (spans[s], paid[s]) = (group.span, event.paid_before[group.span])
          }

          whole = Amount(event.loss.insurer + event.loss.reinsurer)
          recovered = share_of(Amount(event.loss.reinsurer), paid[s], gross.insured, whole)
          paid[s] += gross.insured
        }

        if group.wanted is some(i) {
          losses[i].add(Loss.divide(gross.damage, gross.insured, recovered))
        }
      })
    },
    (edit losses, take more) => {
      for i, loss in more { losses[i].add(loss) }
    },
  )
}
