import random { Rng }
import sim
import tasks
import ./contracts { Policy, Tower }
import ./curves { Point }
import ./helpers/catalogs { draw_catalog }
import ./helpers/portfolios { claims_of, draw_portfolio, draw_tower, portfolio_with }
import ./money { share_out }
import ./portfolio { Account }
import ./tiles { Site }
import ./wind { Position }
import ./worst

// Every account's loss from every storm of the tail, with nothing ruled out.
fn plain_drivers(tail: Tail, portfolio: Portfolio, top_count: Size) -> Drivers {
  events = tail.recovered + tail.retained
  var all = List.filled_by(portfolio.account_names.size(), a => {
    Driver { account: portfolio.account_names.text(a), loss: Loss.zero() }
  })

  for e, claims in claims_of(portfolio, events.map(event => copy event.track)) {
    shares = share_out(Amount(events[e].loss.reinsurer), claims.map(one => one.insured))
    for i, one in claims {
      all[one.account].loss.add(Loss.divide(one.damage, one.insured, shares[i]))
    }
  }

  var top = List<Driver>(), others = Loss.zero()
  for driver in all.sorted_by(driver => -tail.measure.of(driver.loss)) {
    if top.size < top_count and tail.measure.of(driver.loss) > 0 {
      top.push(driver)
    } else {
      others.add(driver.loss)
    }
  }

  Drivers { top, others }
}

// Takes the report's steps to a tail: it runs the `years_run` worst years, ranks them, and gives
// `use` the worst `rank` of them.
fn with_tail(
  catalog: Catalog,
  portfolio: Portfolio,
  tower: Tower,
  measure: Measure,
  span_size: Size,
  years_run: Int,
  rank: Int,
  use: fn(Tail),
) {
  runs = worst.run_worst(catalog, portfolio, tower, measure, years_run, span_size)
  ranking = Ranking.new(runs.map(run => run.year), catalog.year_count, measure)
  use(Tail.new(catalog, runs, span_size, ranking, rank))
}

// A tail that has all of a catalog's years.
fn draw_tail(portfolio: Portfolio, catalog: Catalog, edit rng: Rng, use: fn(Tail)) {
  (tower, span_size) = (draw_tower(portfolio, edit rng), 1 + rng.below(20))
  (measure, years) = (Measure.all[rng.below(4)], catalog.year_count)
  with_tail(catalog, portfolio, tower, measure, span_size, years, years, use)
}

const here = Position.at(2.0, 4.0)

// Accounts a, b and so on each have one site `here`, which any wind of 100 km/h destroys.
fn portfolio_worth(values: [Amount]) -> Portfolio {
  portfolio_with(
    List.filled_by(values.size, a => Account {
      name: "abcd"[a..a + 1],
      policy: Policy { deductible: 0, limit: 99 },
    }),
    [Curve.new([Point { wind: 100, damage: 100 }])],
    List.filled_by(values.size, a => Site {
      position: here,
      value: values[a],
      account: u32(a),
      curve: 0,
    }),
  )
}

fn expect_plain_drivers(portfolio: Portfolio, edit rng: Rng, storm_limit: Size = 40) {
  (tower, catalog) = (draw_tower(portfolio, edit rng), draw_catalog(edit rng, storm_limit))
  (span_size, rank) = (1 + rng.below(20), 1 + rng.below(catalog.year_count))
  top_count = [0, 1, 2, 5, 100][rng.below(5)]
  for measure in Measure.all {
    with_tail(catalog, portfolio, tower, measure, span_size, rank, rank, tail => {
      expect tail.drivers(portfolio, top_count) == plain_drivers(tail, portfolio, top_count)
    })
  }
}

test "the drivers are those that working out every account finds" (seed: u32) {
  var rng = random.new(seed)
  expect_plain_drivers(draw_portfolio(edit rng), edit rng)
}

test "the right drivers are found in a tail of thousands of storms" {
  set_time_limit(120s)
  var rng = random.new(each(0..6))
  expect_plain_drivers(draw_portfolio(edit rng), edit rng, storm_limit: 8000)
}

test "the right drivers are found when accounts are so alike that rounding decides their order" {
  var rng = random.new(each(0..12))
  sites = List.filled_by(60, i => {
    Site { position: here, value: 40 + rng.below(3), account: u32(i), curve: 0 }
  })

  accounts = List.filled_by(60, i => {
    Account { name: "A{i.zero_pad(2)}", policy: Policy { deductible: 0, limit: 99 } }
  })

  curve = Curve.new([Point { wind: 0, damage: 0 }, Point { wind: 200, damage: 100 }])
  expect_plain_drivers(portfolio_with(accounts, [curve], sites), edit rng)
}

test "no table is made from accounts that don't add up to the portfolio's loss" {
  sim.allow_panics(1)
  portfolio = portfolio_worth([30, 10])

  // The storm does 40 of damage, and only the first account is listed.
  track = [TrackPoint(here, 200.0, 30.0)]
  before_spans = [Gross.zero()]
  two_spans = [Gross.zero(), Gross { damage: 40, insured: 40 }]
  insured = each(40, 41)
  is_recovered = each(true, false)
  measure: Measure = if is_recovered { :reinsurer } else { :insurer }
  var tail = Tail { measure, span_size: 2, recovered: [], retained: [] }
  if is_recovered {
    tail.add(Event { track, loss: Loss.divide(41, insured, 20), before_spans })
  } else {
    // One that came after the caps ran out has totals by span. The unit over is in the second.
    own = if each(true, false) { two_spans[..] } else { [] }
    tail.add(Event { track, loss: Loss.divide(41, insured, 0), before_spans: own })
  }

  expect tasks.isolated(() => tail.drivers(portfolio, 1)) fails tasks.StopReport { .. }
}

fn expect_stop(tail: Tail, portfolio: Portfolio, top_count: Size) {
  // A table that lists nobody has only the portfolio's own figures.
  if tail.finalists(portfolio, top_count).is_empty() { return }
  expect tasks.isolated(() => tail.drivers(portfolio, top_count)) fails tasks.StopReport { .. }
}

test "any storm that's missed or comes out differently the second time stops the run" (seed: u32) {
  sim.allow_panics(3)
  var rng = random.new(seed)
  (portfolio, catalog) = (draw_portfolio(edit rng), draw_catalog(edit rng))
  (top_count, pick) = ([1, 2, 100][rng.below(3)], rng.below(1000))
  draw_tail(portfolio, catalog, edit rng, tail => {
    // A storm with no track is never run.
    if tail.recovered.size > 0 {
      var missed = copy tail
      missed.recovered[pick % tail.recovered.size].track = []
      expect_stop(missed, portfolio, top_count)
    }

    if tail.retained.size > 0 {
      var missed = copy tail, different = copy tail
      missed.retained[pick % tail.retained.size].track = []
      expect_stop(missed, portfolio, top_count)
      different.retained[pick % tail.retained.size].loss.add(Loss.divide(1, pick / 500, 0))
      expect_stop(different, portfolio, top_count)
    }
  })
}

test "a storm that's left out of the accounts' losses, or counted twice, stops the run" (
  seed: u32,
) {
  sim.allow_panics(2)
  var rng = random.new(seed)
  (portfolio, catalog) = (draw_portfolio(edit rng), draw_catalog(edit rng))
  (accounts, pick) = ([Size(rng.below(portfolio.account_names.size()))], rng.below(1000))
  draw_tail(portfolio, catalog, edit rng, tail => {
    events = tail.recovered + tail.retained
    if events.is_empty() { return }
    tail.reconcile(tail.split(portfolio, accounts))

    e = pick % events.size
    for wrong in [events[..e] + events[e + 1..], events + [events[e]]] {
      var other = Tail { ..tail, recovered: [], retained: [] }
      for event in wrong { other.add(event) }
      split = other.split(portfolio, accounts)
      expect tasks.isolated(() => tail.reconcile(split)) fails tasks.StopReport { .. }
    }
  })
}

// These are the two things that the claim on `finalists.choose` takes on trust.
test "no account loses more than its ceiling, and its estimate is close" (seed: u32) {
  var rng = random.new(seed)
  portfolio = draw_portfolio(edit rng)
  (tower, catalog) = (draw_tower(portfolio, edit rng), draw_catalog(edit rng))
  measure = Measure.all[rng.below(4)]
  rank = 1 + rng.below(catalog.year_count)
  with_tail(catalog, portfolio, tower, measure, 8, catalog.year_count, rank, tail => {
    ceilings = tail.ceilings(tail.events_that_count(), portfolio)
    var losses = List<Total>.filled(ceilings.size, 0)
    for driver in plain_drivers(tail, portfolio, ceilings.size).top {
      account = driver.account[1..].to_int() else panic("an account is named by its number")
      expect measure.of(driver.loss) <= ceilings[account]
      losses[account] = measure.of(driver.loss)
    }

    accounts = List<Size>.filled_by(losses.size, account => account).filter(_ => rng.below(2) == 0)
    estimates = tail.estimates(tail.events_that_count(), portfolio, accounts)
    for i, account in accounts {
      expect (estimates[i] - losses[account]).abs() <= tail.recovered.size
    }
  })
}

test "an account leads by a unit of rounding that its estimate leaves out" {
  portfolio = portfolio_worth([5, 9, 10, 6])

  // The layers pay a tenth. Only c's share is a whole unit, but b's running total passes one first.
  track = [TrackPoint(here, 200.0, 30.0)]
  before_spans = [Gross.zero()]
  event = Event { track, loss: Loss.divide(30, 30, 3), before_spans }
  tail = Tail { measure: :reinsurer, span_size: 4, recovered: [event], retained: [] }
  expect tail.drivers(portfolio, 1).top == [Driver { account: "b", loss: Loss.divide(9, 9, 1) }]
}
