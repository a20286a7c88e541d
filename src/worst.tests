import random { Rng }
import sim
import tasks
import ./catalog { Whole, catalog_of }
import ./contracts { Layer, Policy }
import ./curves { Curve, Point }
import ./money { FourPlaces, Percent }
import ./portfolio { Account, portfolio_with }
import ./ranking { Ranking }
import ./tiles { Site }
import ./wind { Position, TrackPoint }

fn somewhere(edit rng: Rng) -> Position { Position.at(4.0 * rng.float(), 9.0 * rng.float()) }

// Values run from those where rounding matters most to the greatest.
pub fn draw_portfolio(edit rng: Rng) -> Portfolio {
  scale = [3, 1000, 1000, 4_000_000_000, 1_000_000_000_000_000][rng.below(5)]
  accounts = List.filled_by(1 + rng.below([4, 120][rng.below(2)]), a => {
    Account {
      name: "A{a.zero_pad(3)}",
      policy: Policy { deductible: rng.below(scale), limit: rng.below(5 * scale) },
    }
  })

  all_curves = List.filled_by(5, _ => {
    Curve.new([Point { wind: 60 + rng.below(60), damage: 1 }, Point { wind: 300, damage: 100 }])
  })

  sites = List.filled_by(rng.below(500), _ => {
    Site {
      position: somewhere(edit rng),
      value: rng.below(scale),
      account: u32(rng.below(accounts.size)),
      curve: u32(rng.below(if rng.below(20) == 0 { 5 } else { 2 })),  // Three are rare.
    }
  })

  portfolio_with(accounts, all_curves, sites, block_size: 1 + rng.below(50))
}

pub fn draw_share(edit rng: Rng) -> Percent {
  shares: List<Percent> = [100, 100, 50, 0.0001, 0, Percent(FourPlaces.units(rng.below(1_000_000)))]
  shares[rng.below(shares.size)]
}

// The caps are low enough that years often tie.
pub fn draw_tower(portfolio: Portfolio, edit rng: Rng) -> Tower {
  unit = portfolio.value / 50 + 1
  Tower.new(List.filled_by(rng.below(3), i => {
    Layer {
      name: "L{i}",
      attachment: i * unit,
      event_limit: unit,
      yearly_cap: rng.below(3 * unit),
      share: draw_share(edit rng),
    }
  }))
}

pub fn draw_catalog(edit rng: Rng, storm_limit: Size = 40) -> Catalog {
  years = 1 + rng.below(20)
  catalog_of(years, List.filled_by(rng.below(storm_limit), n => {
    track = List.filled_by(rng.below(4), _ => {
      TrackPoint(somewhere(edit rng), 250.0 * rng.float(), 20.0 + 40.0 * rng.float())
    })

    Whole { name: "T{n}", year: 1 + rng.below(years), day: 1 + rng.below(3), track }
  }))
}

test "the worst years are those that running every year finds" (seed: u32) {
  var rng = random.new(seed)
  portfolio = draw_portfolio(edit rng)
  (tower, catalog) = (draw_tower(portfolio, edit rng), draw_catalog(edit rng))
  every_year = ledger.run_catalog(catalog, portfolio, tower)
  period = 1 + rng.below(catalog.year_count)
  for measure in Measure.all {
    expected = Ranking.new(every_year, catalog.year_count, measure).at(period)
    worst = run_worst(catalog, portfolio, tower, measure, expected.rank, 8).map(run => run.year)
    expect Ranking.new(worst, catalog.year_count, measure).at(period) == expected
  }
}

test "no storm does more damage than its ceiling" (seed: u32) {
  var rng = random.new(seed)
  (portfolio, catalog) = (draw_portfolio(edit rng), draw_catalog(edit rng))
  for y, year in ledger.run_catalog(catalog, portfolio, Tower.new([])) {
    for s, entry in year.entries {
      expect entry.loss.damage
        <= portfolio.survey.ceiling(catalog.track(catalog.seasons[y].storms[s]))
    }
  }
}

test "a site worth 1 that a storm destroys is a loss of 1" {
  here = Position.at(2.0, 4.0)
  portfolio = portfolio_with(
    [Account { name: "a", policy: Policy { deductible: 0, limit: 1 } }],
    [Curve.new([Point { wind: 100, damage: 100 }])],
    [Site { position: here, value: 1, account: 0, curve: 0 }],
  )

  catalog = catalog_of(3, [
    Whole { name: "weak", year: 1, day: 1, track: [TrackPoint(here, 99.0, 30.0)] },
    Whole { name: "strong", year: 2, day: 1, track: [TrackPoint(here, 100.0, 30.0)] },
  ])

  tower = Tower.new([Layer { name: "only", attachment: each(0, 1), event_limit: 1, yearly_cap: 1 }])
  runs = run_worst(catalog, portfolio, tower, each(Measure.all), 1, 8)
  expect runs.map(run => (run.year.number, run.year.loss.damage)) == [(2, 1)]
}

test "a storm's loss is the same whichever others it's run with" (seed: u32) {
  var rng = random.new(seed)
  (portfolio, catalog) = (draw_portfolio(edit rng), draw_catalog(edit rng))
  tower = draw_tower(portfolio, edit rng)
  var storms = catalog.seasons.flat_map(season => season.storms).repeat(2)
  rng.shuffle(edit storms)
  for i, strike in ledger.strike_storms(catalog, storms, portfolio, tower, 1 + rng.below(20)) {
    expect strike.gross
      == ledger.strike_storms(catalog, [storms[i]], portfolio, Tower.new([]), 1)[0].gross
  }
}

test "a storm that does more damage than its ceiling stops the run" {
  sim.allow_panics(1)
  expect tasks.isolated(() => {
    var contender = Contender { year: 1, ceilings: [5] }
    contender.record(0, Strike { gross: Gross { damage: 6, insured: 0 } })
  }) fails tasks.StopReport { .. }
}
