import ./helpers/catalogs { Whole, catalog_of, storms_in }

test "storms are grouped by year, and ordered by day and then by name" {
  dates: List<(Str, YearNumber, Day)> = [("c", 7, 20), ("a", 7, 100), ("d", 2, 300), ("b", 7, 20)]
  catalog = catalog_of(10, dates.map(((name, year, day)) => Whole { name, year, day, track: [] }))
  expect catalog.seasons.map(season => season.year) == [2, 7]
  expect catalog.seasons[1].storms.map(storm => catalog.name(storm)) == ["b", "c", "a"]
  expect catalog.storm_count() == 4 and catalog.year_count == 10
}

test "a storm's points are gathered from wherever they came" {
  points = List.filled_by(4, i => TrackPoint(wind.Position.at(0.0, F64(i)), 99.0, 30.0))
  catalog = catalog_of(1, List.filled_by(4, i => {
    Whole { name: ["b", "a", "b", "c"][i], year: 1, day: 1, track: [points[i]] }
  }))

  expect storms_in(catalog).map(storm => storm.track)
    == [[points[1]], [points[0], points[2]], [points[3]]]
}
