import random
import ./money { share_out }
import ./portfolio { claims_of }
import ./worst { draw_catalog, draw_portfolio, draw_tower }

// Every account's loss from every storm of the tail, with nothing ruled out.
fn plain_drivers(tail: Tail, portfolio: Portfolio, top_count: Size) -> Drivers {
  events = tail.recovered + tail.retained
  var all = List.filled_by(portfolio.account_names.size(), a => {
    Driver { account: portfolio.account_names.text(a), loss: Loss.zero() }
  })

  for e, claims in claims_of(portfolio, events.map(event => copy event.track)) {
    shares = share_out(Amount(events[e].loss.reinsurer), claims.map(one => one.insured))
    for i, one in claims {
      all[one.account].loss.add(Loss.divide(one.damage, one.insured, shares[i]))
    }
  }

  var top = List<Driver>(), others = Loss.zero()
  for driver in all.sorted_by(driver => -tail.measure.of(driver.loss)) {
    if top.size < top_count and tail.measure.of(driver.loss) > 0 {
      top.push(driver)
    } else {
      others.add(driver.loss)
    }
  }

  Drivers { top, others }
}

test "the drivers are those that working out every account finds" (seed: u32) {
  var rng = random.new(seed)
  portfolio = draw_portfolio(edit rng)
  (tower, catalog) = (draw_tower(portfolio, edit rng), draw_catalog(edit rng))
  (span_size, rank) = (1 + rng.below(20), 1 + rng.below(catalog.year_count))
  top_count = [0, 1, 2, 5, 100][rng.below(5)]
  measure = Measure.all[rng.below(4)]
  runs = worst.run_worst(catalog, portfolio, tower, measure, rank, span_size)
  ranking = Ranking.new(runs.map(run => run.year), catalog.year_count, measure)
  tail = Tail.new(catalog, runs, span_size, ranking, rank)
  expect tail.drivers(portfolio, top_count) == plain_drivers(tail, portfolio, top_count)
}
