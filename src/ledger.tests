import ./catalog { Day }
import ./contracts { Layer, Policy }
import ./curves { Curve, Point }
import ./helpers/catalogs { Whole, catalog_of }
import ./helpers/portfolios { portfolio_with }
import ./portfolio { Account }
import ./tiles { Site }
import ./wind { Position, TrackPoint }

// Runs storms over one site, to which each km/h does 1 unit of damage.
fn run_storms(storms: [(YearNumber, Day, F64)]) -> List<Year> {
  position = Position.at(25.0, -80.0)
  portfolio = portfolio_with(
    [Account { name: "a", policy: Policy { deductible: 10, limit: 500 } }],
    [Curve.new([Point { wind: 0, damage: 0 }, Point { wind: 1000, damage: 100 }])],
    [Site { position, value: 1000, account: 0, curve: 0 }],
  )

  catalog = catalog_of(9, storms.map(((year, day, speed)) => {
    Whole { name: "{year}-{day}", year, day, track: [TrackPoint(position, speed, 30.0)] }
  }))

  tower = Tower.new([Layer { name: "only", attachment: 100, event_limit: 60, yearly_cap: 100 }])
  run_catalog(catalog, portfolio, tower)
}

test "storms draw on the cap in date order, and the next year has a full one" {
  years = run_storms([(1, 300, 310.0), (4, 1, 310.0), (1, 100, 170.0), (1, 20, 140.0)])
  expect years.map(year => year.number) == [1, 4]
  expect years[0].entries.map(entry => entry.payments[0]) == [30, 60, 10]
  expect years[0].loss == Loss.divide(620, 590, 100)
  expect years[1].loss == Loss.divide(310, 300, 60)
}

test "a catalog may have no storms" { expect run_storms([]).is_empty() }
