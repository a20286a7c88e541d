test "storms are grouped by year, and ordered by day and then by name" {
  dates: List<(Str, YearNumber, Day)> = [("c", 7, 20), ("a", 7, 100), ("d", 2, 300), ("b", 7, 20)]
  catalog = Catalog.new(10, dates.map(((name, year, day)) => Storm { name, year, day, track: [] }))
  expect catalog.seasons.map(season => season.year) == [2, 7]
  expect catalog.seasons[1].storms.map(storm => storm.name) == ["b", "c", "a"]
  expect catalog.storm_count() == 4 and catalog.year_count == 10
}
