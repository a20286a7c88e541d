// Helpers for the tests that need a catalog.
import random { Rng }
import ../catalog { Catalog, Day, Draft, YearNumber }
import ../wind { TrackPoint }
import ./portfolios { insured_region }

// A storm with everything that's known about it.
pub data Whole { name: Text, year: YearNumber, day: Day, track: List<TrackPoint> }

pub fn catalog_of(year_count: YearNumber, storms: [Whole]) -> Catalog {
  var draft = Draft.new()
  for storm in storms { draft.add(storm.name, storm.year, storm.day, storm.track) }
  draft.finish(year_count)
}

pub fn storms_in(catalog: Catalog) -> List<Whole> {
  catalog.seasons.flat_map(season => season.storms.map(storm => {
    Whole {
      name: catalog.name(storm),
      year: season.year,
      day: storm.day,
      track: copy catalog.track(storm),
    }
  }))
}

// Its storms pass over the sites of `draw_portfolio`.
pub fn draw_catalog(edit rng: Rng, storm_limit: Size = 40) -> Catalog {
  years = 1 + rng.below(20)
  catalog_of(years, List.filled_by(rng.below(storm_limit), n => {
    track = List.filled_by(rng.below(4), _ => {
      center = insured_region.draw_position(edit rng)
      TrackPoint(center, 250.0 * rng.float(), 20.0 + 40.0 * rng.float())
    })

    Whole { name: "T{n}", year: 1 + rng.below(years), day: 1 + rng.below(3), track }
  }))
}
