import random
import ./contracts { Policy }
import ./curves { Point }
import ./helpers/places { Region }
import ./helpers/portfolios { plain_damage, portfolio_with }
import ./portfolio { Account }
import ./tiles { Site }

// The other tests' portfolios fit in one district, both of the survey and of a block's tiles.
test "ceilings hold, and only harmless points are dropped, in every district" {
  var rng = random.new(1)
  region = Region { south: 0.0, west: 0.0, height: 36.0, width: 36.0 }
  all_curves = [Curve.new([Point { wind: 100, damage: 1 }, Point { wind: 300, damage: 100 }])]
  sites = List.filled_by(20_000, i => {
    Site {
      position: region.draw_position(edit rng),
      value: 1_000_000,
      account: u32(i % 1000),
      curve: 0,
    }
  })

  accounts = List.filled(1000, Account { name: "a", policy: Policy { deductible: 0, limit: 0 } })
  portfolio = portfolio_with(accounts, all_curves, sites)
  expect portfolio.survey.districts.size > 1

  // Each storm has a point near one corner, and another that's far from every site.
  for (latitude, longitude) in [(1.0, 1.0), (1.0, 35.0), (35.0, 1.0), (35.0, 35.0)] {
    corner = TrackPoint(Position.at(latitude, longitude), 250.0, 30.0)
    track: List<TrackPoint> = [TrackPoint(Position.at(-40.0, 99.0), 250.0, 30.0), corner]
    damage = plain_damage(sites, all_curves, track)
    expect 0 < damage.sum() <= portfolio.survey.ceiling(track)

    var room = portfolio.book.ceilings([track], [1.0], all_curves)
    for i, site in sites { room[site.account] -= F64(damage[i]) }
    expect room.all(left => left >= 0.0)

    var kept = copy track, labels: List<u32> = [0, 1]
    portfolio.survey.keep_harmful(edit kept, edit labels)
    expect kept == [corner] and labels == [1]
  }
}
