// The made-up storms, grouped into years and put in date order.
import ./wind { TrackPoint }

pub type YearNumber = Int where it >= 1, "must be at least 1"
pub type Day = Int where 1 <= it <= 366, "must be from 1 to 366"

pub data Storm { name: Text, year: YearNumber, day: Day, track: List<TrackPoint> }

// The storms of one year.
pub type Season { pub readonly year: YearNumber, pub readonly storms: List<Storm> }
  claim every i in 1..@storms.size { @storms[i - 1].day <= @storms[i].day }

// Storms on the same day go in the order of their names.
fn Season.new(year: YearNumber, take storms: List<Storm>) -> Season {
  claim is_permutation(result.storms, old storms)

  storms.sort_by(storm => storm.name[..])
  storms.sort_by_int(storm => storm.day)
  Season { year, storms }
}

// A year without storms has no season, but is part of `year_count`.
pub type Catalog { pub readonly year_count: YearNumber, pub readonly seasons: List<Season> }

pub fn Catalog.new(year_count: YearNumber, take storms: List<Storm>) -> Catalog {
  require every storm in storms { storm.year <= year_count }

  var by_year = Map<YearNumber, List<Storm>>()
  for storm in take storms { by_year.get_or_insert(storm.year, []).push(storm) }

  var seasons = List<Season>()
  for year, group in take by_year { seasons.push(Season.new(year, group)) }
  seasons.sort_by_int(season => season.year)
  Catalog { year_count, seasons }
}

pub fn Catalog.storm_count(self) -> Int { @seasons.sum(season => season.storms.size) }

pub fn Catalog.season_of(self, year: YearNumber) -> read Season {
  @seasons[@seasons.partition_point(season => season.year < year)]
}
