// A storm with everything that's known about it.
pub data Whole { name: Text, year: YearNumber, day: Day, track: List<TrackPoint> }

pub fn catalog_of(year_count: YearNumber, storms: [Whole]) -> Catalog {
  var draft = Draft.new()
  for storm in storms { draft.add(storm.name, storm.year, storm.day, storm.track) }
  draft.finish(year_count)
}

pub fn storms_in(catalog: Catalog) -> List<Whole> {
  catalog.seasons.flat_map(season => season.storms.map(storm => {
    Whole {
      name: catalog.name(storm),
      year: season.year,
      day: storm.day,
      track: copy catalog.track(storm),
    }
  }))
}

test "storms are grouped by year, and ordered by day and then by name" {
  dates: List<(Str, YearNumber, Day)> = [("c", 7, 20), ("a", 7, 100), ("d", 2, 300), ("b", 7, 20)]
  catalog = catalog_of(10, dates.map(((name, year, day)) => Whole { name, year, day, track: [] }))
  expect catalog.seasons.map(season => season.year) == [2, 7]
  expect catalog.seasons[1].storms.map(storm => catalog.name(storm)) == ["b", "c", "a"]
  expect catalog.storm_count() == 4 and catalog.year_count == 10
}

test "a storm's points are gathered from wherever they came" {
  points = List.filled_by(4, i => TrackPoint(wind.Position.at(0.0, F64(i)), 99.0, 30.0))
  catalog = catalog_of(1, List.filled_by(4, i => {
    Whole { name: ["b", "a", "b", "c"][i], year: 1, day: 1, track: [points[i]] }
  }))

  expect storms_in(catalog).map(storm => storm.track)
    == [[points[1]], [points[0], points[2]], [points[3]]]
}
