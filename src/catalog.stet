// The made-up storms, grouped into years and put in date order.
import parallel
import ./names { Index, Names }
import ./wind { TrackPoint }

pub type YearNumber = Int where it >= 1, "must be at least 1"
pub type Day = Int where 1 <= it <= 366, "must be from 1 to 366"

// Its catalog has its name and its track, by its `number`.
pub data Storm { number: u32, day: u16 }

// The storms of one year.
pub type Season { pub readonly year: YearNumber, pub readonly storms: List<Storm> }
  claim every i in 1..@storms.size { @storms[i - 1].day <= @storms[i].day }

// Storms on the same day go in the order of their names.
fn Season.new(year: YearNumber, take storms: List<Storm>, names: Names) -> Season {
  claim is_permutation(result.storms, old storms)

  storms.sort_by(storm => names.at(storm.number))
  storms.sort_by_int(storm => storm.day)
  Season { year, storms }
}

// A year without storms has no season, but is part of `year_count`. Storm n's track is the points
// from `track_starts[n]` up to the next one's.
pub type Catalog {
  pub readonly year_count: YearNumber,
  pub readonly seasons: List<Season>,
  names: Names,
  points: List<TrackPoint>,
  track_starts: List<Size>,
}

pub fn Catalog.name(self, storm: Storm) -> Text { @names.text(storm.number) }

pub fn Catalog.track(self, storm: Storm) -> [TrackPoint] {
  @points[@track_starts[storm.number]..@track_starts[storm.number + 1]]
}

pub fn Catalog.storm_count(self) -> Int { @names.size() }

pub fn Catalog.season_of(self, year: YearNumber) -> read Season {
  @seasons[@seasons.partition_point(season => season.year < year)]
}

// A catalog as it's being read. There's a year and a day for each name, and an owner for each
// point.
pub type Draft {
  index: Index = Index.new(0),
  years: List<YearNumber> = [],
  days: List<u16> = [],
  points: List<TrackPoint> = [],
  owners: List<u32> = [],
}

pub fn Draft.new() -> Draft { Draft {} }

// The date that a storm already has.
pub data OtherDate { year: YearNumber, day: Int }

// Points with the same name are one storm whenever they come, so that it can't strike twice.
pub fn Draft.add(edit self, name: [u8], year: YearNumber, day: Day, points: [TrackPoint]) {
  number = @index.add(name)
  if number == @years.size {
    @years.push(year)
    @days.push(u16(day))
  } else if @years[number] != year or @days[number] != day {
    fail OtherDate { year: @years[number], day: @days[number] }
  }

  @points.extend(points)
  @owners.grow_by(points.size, u32(number))
}

// No storm may be after `year_count`.
pub fn Draft.finish(take self, year_count: YearNumber) -> Catalog {
  Draft { index, years, days, points, owners } = take self
  names = index.into_names()

  var track_starts = List<Size>.filled(years.size + 1, 0)
  for owner in owners { track_starts[owner + 1] += 1 }
  for number in 0..years.size { track_starts[number + 1] += track_starts[number] }

  var storms = List.filled_by(years.size, n => Storm { number: u32(n), day: days[n] })
  storms.sort_by_int(storm => years[storm.number])
  seasons = parallel.map(storms.chunks_by(storm => years[storm.number]), own => {
    Season.new(years[own[0].number], copy own, names)
  })

  Catalog {
    year_count,
    seasons,
    names,
    points: by_owner(points, owners, track_starts),
    track_starts,
  }
}

fn by_owner(take points: List<TrackPoint>, owners: [u32], starts: [Size]) -> List<TrackPoint> {
  if owners.is_sorted() { return points }
  var sorted = copy points, next = copy starts
  for i, owner in owners {
    sorted[next[owner]] = points[i]
    next[owner] += 1
  }

  sorted
}
