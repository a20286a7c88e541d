import random
import sim
import tasks
import ./contracts { Layer, Policy }
import ./curves { Curve, Point }
import ./helpers/catalogs { Whole, catalog_of, draw_catalog }
import ./helpers/portfolios { draw_portfolio, draw_tower, portfolio_with }
import ./portfolio { Account }
import ./ranking { Ranking }
import ./tiles { Site }
import ./wind { Position, TrackPoint }

test "the worst years are those that running every year finds" (seed: u32) {
  var rng = random.new(seed)
  portfolio = draw_portfolio(edit rng)
  (tower, catalog) = (draw_tower(portfolio, edit rng), draw_catalog(edit rng))
  every_year = ledger.run_catalog(catalog, portfolio, tower)
  period = 1 + rng.below(catalog.year_count)
  for measure in Measure.all {
    expected = Ranking.new(every_year, catalog.year_count, measure).at(period)
    worst = run_worst(catalog, portfolio, tower, measure, expected.rank, 8).map(run => run.year)
    expect Ranking.new(worst, catalog.year_count, measure).at(period) == expected
  }
}

test "no storm does more damage than its ceiling" (seed: u32) {
  var rng = random.new(seed)
  (portfolio, catalog) = (draw_portfolio(edit rng), draw_catalog(edit rng))
  for y, year in ledger.run_catalog(catalog, portfolio, Tower.new([])) {
    for s, entry in year.entries {
      expect entry.loss.damage
        <= portfolio.survey.ceiling(catalog.track(catalog.seasons[y].storms[s]))
    }
  }
}

test "a site worth 1 that a storm destroys is a loss of 1" {
  here = Position.at(2.0, 4.0)
  portfolio = portfolio_with(
    [Account { name: "a", policy: Policy { deductible: 0, limit: 1 } }],
    [Curve.new([Point { wind: 100, damage: 100 }])],
    [Site { position: here, value: 1, account: 0, curve: 0 }],
  )

  catalog = catalog_of(3, [
    Whole { name: "weak", year: 1, day: 1, track: [TrackPoint(here, 99.0, 30.0)] },
    Whole { name: "strong", year: 2, day: 1, track: [TrackPoint(here, 100.0, 30.0)] },
  ])

  tower = Tower.new([Layer { name: "only", attachment: each(0, 1), event_limit: 1, yearly_cap: 1 }])
  runs = run_worst(catalog, portfolio, tower, each(Measure.all), 1, 8)
  expect runs.map(run => (run.year.number, run.year.loss.damage)) == [(2, 1)]
}

test "a storm's loss is the same whichever others it's run with" (seed: u32) {
  var rng = random.new(seed)
  (portfolio, catalog) = (draw_portfolio(edit rng), draw_catalog(edit rng))
  tower = draw_tower(portfolio, edit rng)
  var storms = catalog.seasons.flat_map(season => season.storms).repeat(2)
  rng.shuffle(edit storms)
  for i, strike in ledger.strike_storms(catalog, storms, portfolio, tower, 1 + rng.below(20)) {
    expect strike.gross
      == ledger.strike_storms(catalog, [storms[i]], portfolio, Tower.new([]), 1)[0].gross
  }
}

test "a storm that does more damage than its ceiling stops the run" {
  sim.allow_panics(1)
  expect tasks.isolated(() => {
    var contender = Contender { year: 1, ceilings: [5] }
    contender.record(0, Strike { gross: Gross { damage: 6, insured: 0 } })
  }) fails tasks.StopReport { .. }
}
