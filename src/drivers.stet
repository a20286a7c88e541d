// Finds the accounts that contribute most to the worst years.
//
// Keeping every account's loss from every storm would take too much memory, so the worst years are
// run again, for just the accounts that could be among the leaders.
//
// The other accounts in their spans are run with them, to check that all the losses add up to the
// portfolio's (rule 6 in NOTES.md). There are two checks, and either stops the run:
// 1. For each storm, a `Division` compares each span that's run again with the first run.
// 2. `Tail.reconcile` compares the accounts' losses over the whole tail with the tail's own.
import parallel
import ./book { Book }
import ./catalog { Catalog }
import ./contracts { Gross }
import ./curves { Curve }
import ./division { Bill, Division }
import ./finalists
import ./ledger { Run }
import ./money { Amount, Loss, Total }
import ./portfolio { Portfolio }
import ./ranking { Measure, Ranking }
import ./spans
import ./wind { TrackPoint }

pub data Driver { account: Text, loss: Loss }

// The accounts' losses over a rarity's worst years. `others` covers all that aren't in `top`.
pub data Drivers { top: List<Driver>, others: Loss }

pub spec fn Drivers.total(self, part: Measure) -> Int {
  @top.sum(driver => part.of(driver.loss)) + part.of(@others)
}

// A storm that did damage, with its totals by span (spans.stet).
data Event { track: [TrackPoint], loss: Loss, before_spans: [Gross] }

fn Event.bill(self) -> Bill {
  whole = Gross { damage: Amount(@loss.damage), insured: Amount(@loss.insured()) }
  Bill { whole, recovered: Amount(@loss.reinsurer), before_spans: @before_spans }
}

// The storms of a rarity's worst years. The layers paid something for each of `recovered`, whose
// spans have `span_size` accounts. They paid nothing for `retained`, for which the whole portfolio
// is one span.
pub type Tail { measure: Measure, span_size: Size, recovered: List<Event>, retained: List<Event> }

pub fn Tail.new(
  catalog: Catalog,
  runs: [Run],
  span_size: Size,
  ranking: Ranking,
  rank: Int,
) -> Tail {
  require rank >= 0
  proved require are_ranked(runs, ranking)
  claim every part: Measure {
    result.total(part) == ranking.worst(rank).sum(year => part.of(year.loss))
  }

  var tail = Tail { measure: ranking.measure, span_size, recovered: [], retained: [] }
  worst = ranking.worst(rank)
  for y, ranked in worst {
    (run, season) = (runs[ranked.index], catalog.season_of(ranked.number))
    for s, entry in run.year.entries {
      invariant every part: Measure {
        tail.total(part)
          == worst[..y].sum(year => part.of(year.loss))
            + run.year.entries[..s].sum(earlier => part.of(earlier.loss))
      }

      tail.add(Event {
        track: catalog.track(season.storms[s]),
        loss: entry.loss,
        before_spans: run.before_spans[s],
      })
    }
  }

  tail
}

// Only a storm that a layer paid for is sure to have kept its totals by span.
fn Tail.add(edit self, event: Event) {
  from event

  if event.loss.reinsurer > 0 {
    @recovered.push(event)
  } else if event.loss.damage > 0 {
    @retained.push(Event { ..event, before_spans: spans.before_only_span })
  }
}

// Each year in `ranking` has the loss of its run's storms.
pub spec fn are_ranked(runs: [Run], ranking: Ranking) -> Bool {
  every ranked in ranking.worst_first {
    ranked.index < runs.size and every part: Measure {
      part.of(ranked.loss) == runs[ranked.index].year.entries.sum(entry => part.of(entry.loss))
    }
  }
}

pub spec fn Tail.total(self, part: Measure) -> Int {
  @recovered.sum(event => part.of(event.loss)) + @retained.sum(event => part.of(event.loss))
}

pub fn Tail.drivers(self, portfolio: Portfolio, top_count: Size) -> Drivers {
  claim every part: Measure { result.total(part) == @total(part) }

  // All of the tail's storms are run for the exact losses, however many there are.
  claim split_of(events: @recovered) returned _ and split_of(events: @retained) returned _

  // The rows are the `top_count` finalists that lead by the tail's measure, under their own names
  // and with the figures that were reconciled.
  claim last Tail.finalists(top_count: top_count) returned chosen
    and last leaders(measured, top_count) returned order
    and last Tail.reconcile(split: checked) returned _
    and measured.size == chosen.size
    and result.top.size == order.size
    and every k, driver in result.top {
      @measure.of(driver.loss) == measured[order[k]]
        and checked.losses.get(order[k]) == driver.loss
        and driver.account == portfolio.account_names.text(chosen[order[k]])
    }

  accounts = @finalists(portfolio, top_count)
  split = @split(portfolio, accounts)
  @reconcile(split)

  losses = split.losses
  var top = List<Driver>(), others = @whole()
  for i in leaders(losses.map(loss => @measure.of(loss)), top_count) {
    top.push(Driver { account: portfolio.account_names.text(accounts[i]), loss: losses[i] })
    others = others.without(losses[i])
  }

  Drivers { top, others }
}

// Some accounts' losses, and that of all the `rest` together.
data Split { losses: List<Loss>, rest: Loss }

fn Split.add(edit self, more: Split) {
  claim @losses.size == (old @losses).size

  for i, loss in more.losses { @losses[i].add(loss) }
  @rest.add(more.rest)
}

// The exact losses of `accounts`, which are in rising order, from all of the tail's storms.
fn Tail.split(self, portfolio: Portfolio, accounts: [Size]) -> Split {
  claim result.losses.size == accounts.size

  var split = split_of(@recovered, @span_size, portfolio, accounts)
  split.add(split_of(@retained, spans.whole_portfolio_size, portfolio, accounts))
  split
}

// Runs the whole spans of `accounts` again. The other spans keep their figures from the first run.
fn split_of(events: [Event], span_size: Size, portfolio: Portfolio, accounts: [Size]) -> Split {
  claim result.losses.size == accounts.size

  if accounts.is_empty() { return Split { losses: [], rest: total_of(events) } }
  nothing = Split { losses: List.filled(accounts.size, Loss.zero()), rest: Loss.zero() }
  if events.is_empty() { return nothing }

  roster = Roster.of_spans(accounts, span_size, portfolio.account_names.size())
  selected = smaller_book(portfolio, roster.members)
  book = selected else portfolio.book
  tracks = events.map(event => event.track)
  jobs = portfolio.plan(tracks)
  parallel.fold(
    jobs.size,
    part_count(accounts.size),
    nothing,
    (edit split, j) => split.add_job(events, tracks, jobs[j], roster, book, portfolio.curves),
    (edit split, take more) => split.add(more),
  )
}

// Adds the losses from the storms of `job`, which are positions in `events` and `tracks`. `book`
// has just the roster's accounts. This stops the run if a span differs from the first time.
fn Split.add_job(
  edit self,
  events: [Event],
  tracks: [[TrackPoint]],
  job: [Size],
  roster: Roster,
  book: Book,
  all_curves: [Curve],
) {
  proved require book.is_for(all_curves)
  claim @losses.size == (old @losses).size

  bills = job.map(e => events[e].bill())
  var divisions = bills.map(bill => Division.new(bill, roster.spans))
  book.run(tracks, job, roster.ends, all_curves, (s, g, gross) => {
    group = roster.groups[g]
    loss = divisions[s].next(group.position, gross)
    if group.wanted is some(i) { @losses[i].add(loss) } else { @rest.add(loss) }
  })

  for s, edit division in divisions {
    division.finish()
    @rest.add(bills[s].loss_outside(roster.spans))
  }
}

// The rest's loss is added up from the storms that were run, and isn't a remainder. So this stops
// the run if a storm was left out or counted twice.
fn Tail.reconcile(self, split: Split) {
  claim every part: Measure {
    split.losses.sum(loss => part.of(loss)) + part.of(split.rest) == @total(part)
  }

  var found = split.rest
  for i, loss in split.losses {
    invariant every part: Measure {
      part.of(found) == split.losses[..i].sum(earlier => part.of(earlier)) + part.of(split.rest)
    }

    found.add(loss)
  }

  if found != @whole() { panic("the accounts' losses don't add up to the tail's") }
}

fn Tail.whole(self) -> Loss {
  claim every part: Measure { part.of(result) == @total(part) }

  var whole = total_of(@recovered)
  whole.add(total_of(@retained))
  whole
}

fn total_of(events: [Event]) -> Loss {
  claim every part: Measure { part.of(result) == events.sum(event => part.of(event.loss)) }

  var total = Loss.zero()
  for event in events { total.add(event.loss) }
  total
}

// The positions of the `count` highest losses, from the highest down. Those that tie stay in the
// order of their accounts' names, and a loss of nothing isn't listed.
fn leaders(losses: [Total], count: Size) -> List<Size> {
  claim result.size <= count and every i in result { i < losses.size and losses[i] > 0 }
  claim every j in 0..result.size {
    every i in 0..j { leads(result[i], result[j], losses) }
  }

  claim every i, loss in losses {
    result.has(i)
      or loss == 0
      or (result.size == count and every leader in result { leads(leader, i, losses) })
  }

  var order = finalists.accounts_where(losses, loss => loss > 0)
  order.sort_by(i => -losses[i])
  prove every j in 0..order.size {
    every i in 0..j { leads(order[i], order[j], losses) }
  }

  order.truncate(count)
  order
}

spec fn leads(i: Int, j: Int, losses: [Total]) -> Bool {
  0 <= i < losses.size
    and 0 <= j < losses.size
    and (losses[i] > losses[j] or (losses[i] == losses[j] and i < j))
}

// Accounts that include all the leaders, in rising order.
fn Tail.finalists(self, portfolio: Portfolio, top_count: Size) -> List<Size> {
  claim top_count == 0 or last finalists.choose(top_count: top_count) returned result

  if top_count == 0 { return [] }
  events = @events_that_count()

  // An estimate is off by no more than a unit for each storm that the layers paid for.
  finalists.choose(@ceilings(events, portfolio), top_count, @recovered.size, accounts => {
    @estimates(events, portfolio, accounts)
  })
}

fn Tail.events_that_count(self) -> List<Event> {
  (@recovered + @retained).filter(event => @measure.of(event.loss) > 0)
}

// For each account, a ceiling on its loss from `events`. One that's too high for an Int rules
// nothing out.
fn Tail.ceilings(self, events: [Event], portfolio: Portfolio) -> List<Total> {
  (tracks, weights) =
    (events.map(event => event.track), events.map(event => event.weight(@measure)))
  portfolio.book.ceilings(tracks, weights, portfolio.curves).map(ceiling => {
    if ceiling.ceil().to_int() is some(whole) { Total(whole) } else { Total(i128.max_value()) }
  })
}

// No account's loss by `measure` is more than its damage times this, rounded up.
fn Event.weight(self, measure: Measure) -> F64 {
  match measure {
    :damage | :owner => 1.0
    :insurer | :reinsurer => F64(measure.of(@loss)) / F64(@loss.insured())
  }
}

// The losses of `accounts`, which are in rising order, by the tail's measure. Only they are run, so
// a share of the layers' payments may be a unit off, and nothing is checked against the portfolio.
fn Tail.estimates(self, events: [Event], portfolio: Portfolio, accounts: [Size]) -> List<Total> {
  claim result.size == accounts.size

  nothing = List<Total>.filled(accounts.size, 0)
  if accounts.is_empty() or events.is_empty() { return nothing }

  selected = smaller_book(portfolio, accounts)
  book = selected else portfolio.book
  ends = ends_of_singles(accounts.size)
  tracks = events.map(event => event.track)
  jobs = portfolio.plan(tracks)
  parallel.fold(
    jobs.size,
    part_count(accounts.size),
    nothing,
    (edit totals, j) => {
      bills = jobs[j].map(e => events[e].bill())
      book.run(tracks, jobs[j], ends, portfolio.curves, (s, i, gross) => {
        totals[i] += @measure.of(bills[s].rough_loss(gross))
      })
    },
    (edit totals, take more) => {
      for i, total in more { totals[i] += total }
    },
  )
}

// Where the groups of `Book.run` end, if each of `count` accounts is alone in its own.
fn ends_of_singles(count: Size) -> List<Size> {
  claim result.size == count and every i, end in result { end == i + 1 }

  List.filled_by(count, i => i + 1)
}

// A book of just `accounts`, or none if they're the whole portfolio, whose own book will do.
fn smaller_book(portfolio: Portfolio, accounts: [Size]) -> Book? {
  claim if result is some(book) { book.is_for(portfolio.curves) }

  if accounts.size >= portfolio.account_names.size() { return none }
  portfolio.book.select(accounts, portfolio.curves)
}

// How many parts the jobs are shared out in. More keep the cores evenly busy, but each part has a
// total of its own for every account, so there are fewer for many accounts.
fn part_count(account_count: Size) -> Size {
  require account_count >= 1

  (200_000 / account_count).clamp(4, 32)
}

// A run of accounts in the span at `position` in its roster's. It's either the one that's `wanted`
// at that position, or some that only count toward the running total.
data Group { position: Size, wanted: Size? }

// The accounts to run, in groups. Group g ends at `ends[g]` in `members`. All the accounts of
// `spans` are members.
data Roster {
  members: List<Size> = [],
  groups: List<Group> = [],
  ends: List<Size> = [],
  spans: List<Size> = [],
}

// Each of the first `count` accounts is wanted once, and is alone in its group.
spec fn Roster.singles_out(self, accounts: [Size], count: Int) -> Bool {
  @ends.size == @groups.size
    and (@ends.last() else 0) == @members.size
    and @groups.filter_map(group => group.wanted) == range_list(0, count)
    and every g, group in @groups {
      if group.wanted is some(i) {
        start = @ends.get(g - 1) else 0
        @ends[g] == start + 1 and start < @members.size and accounts.get(i) == @members[start]
      }
    }
}

// `accounts`, which are in rising order, and all the others in their spans.
fn Roster.of_spans(accounts: [Size], span_size: Size, account_count: Size) -> Roster {
  claim result.singles_out(accounts, accounts.size)

  var roster = Roster {}, next = 0
  for i, account in accounts {
    span = account / span_size
    if roster.spans.last() != span {
      roster.spans.push(span)
      next = span * span_size
    }

    span_end = min((span + 1) * span_size, account_count)
    roster.add(next, account, none)
    roster.add(account, account + 1, i)
    next = min(accounts.get(i + 1) else span_end, span_end)
    roster.add(account + 1, next, none)
  }

  roster
}

// Adds the accounts from `start` up to `end` as a group, if there are any.
fn Roster.add(edit self, start: Size, end: Size, wanted: Size?) {
  if start == end { return }
  for account in start..end { @members.push(account) }
  @groups.push(Group { position: max(@spans.size - 1, 0), wanted })
  @ends.push(@members.size)
}
