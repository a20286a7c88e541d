// The made-up storms, grouped into years and put in date order.
part proofs/catalog

import parallel
import ./names { Index, Names }
import ./proofs/counting_sort { place_of, start_of }
import ./wind { TrackPoint }

pub type YearNumber = Int where it >= 1, "must be at least 1"
pub type Day = Int where 1 <= it <= 366, "must be from 1 to 366"

// Its catalog has its name and its track, by its `number`.
pub data Storm { number: u32, day: u16, year: YearNumber }

// The storms of one year, by day and then by name.
pub type Season { pub readonly year: YearNumber, pub readonly storms: List<Storm> }
  claim every storm in @storms { storm.year == @year }
  claim every i in 1..@storms.size { @storms[i - 1].day <= @storms[i].day }

fn Season.new(year: YearNumber, take storms: List<Storm>, names: Names) -> Season {
  proved require every storm in storms { storm.year == year }
  claim result.year == year and is_permutation(result.storms, old storms)
  claim result.has_ties_in_order(names)

  storms.sort_by(storm => names.at(storm.number))
  storms.sort_by_int(storm => storm.day)
  Season { year, storms }
}

// Storms on the same day go in the byte order of their names.
spec fn Season.has_ties_in_order(self, names: Names) -> Bool {
  every i in 1..@storms.size {
    @storms[i - 1].day < @storms[i].day
      or names.at(@storms[i - 1].number) <= names.at(@storms[i].number)
  }
}

// A year without storms has no season, but is part of `year_count`. Storm n's track is the points
// from `track_starts[n]` up to the next one's.
pub type Catalog {
  pub readonly year_count: YearNumber,
  pub readonly seasons: List<Season>,
  names: Names,
  points: List<TrackPoint>,
  track_starts: List<Size>,
}
  // No year has two seasons, which would give it two sets of caps.
  claim are_in_order(@seasons)

spec fn are_in_order(seasons: [Season]) -> Bool {
  every j in 0..seasons.size {
    every i in 0..j { seasons[i].year < seasons[j].year }
  }
}

pub fn Catalog.name(self, storm: Storm) -> Text { @names.text(storm.number) }

pub fn Catalog.track(self, storm: Storm) -> [TrackPoint] {
  @points[@track_starts[storm.number]..@track_starts[storm.number + 1]]
}

pub fn Catalog.storm_count(self) -> Int { @names.size() }

pub fn Catalog.season_of(self, year: YearNumber) -> read Season {
  claim every season in @seasons {
    if season.year == year { result == season }
  }

  @seasons[@seasons.partition_point(season => season.year < year)]
}

// A catalog as it's being read. There's a year and a day for each name, and an owner for each
// point.
pub type Draft {
  index: Index = Index.new(0),
  years: List<YearNumber> = [],
  days: List<u16> = [],
  points: List<TrackPoint> = [],
  owners: List<u32> = [],
}

pub fn Draft.new() -> Draft { Draft {} }

// The date that a storm already has.
pub data OtherDate { year: YearNumber, day: Int }

// Points with the same name are one storm whenever they come, so that it can't strike twice.
pub fn Draft.add(edit self, name: [u8], year: YearNumber, day: Day, points: [TrackPoint]) {
  number = @index.add(name)
  if number == @years.size {
    @years.push(year)
    @days.push(u16(day))
  } else if @years[number] != year or @days[number] != day {
    fail OtherDate { year: @years[number], day: @days[number] }
  }

  @points.extend(points)
  @owners.grow_by(points.size, u32(number))
}

// No storm may be after `year_count`.
pub fn Draft.finish(take self, year_count: YearNumber) -> Catalog {
  claim result.year_count == year_count and result.names == old @index.names
  claim are_tracks_of(result.points, result.track_starts, old @points, old @owners)
  claim are_seasons_of(result.seasons, old @years, old @days, result.names)

  Draft { index, years, days, points, owners } = take self
  names = index.into_names()
  (points_by_storm, track_starts) = by_owner(points, owners, years.size)
  Catalog {
    year_count,
    seasons: group_by_year(years, days, names),
    names,
    points: points_by_storm,
    track_starts,
  }
}

// Each storm is there once, in its own year's season and on its own day.
spec fn are_seasons_of(seasons: [Season], years: [YearNumber], days: [u16], names: Names) -> Bool {
  (every n in 0..years.size { seasons.sum(season => times_in(season.storms, n)) == 1 })
    and every season in seasons {
      season.storms.size > 0 and season.has_ties_in_order(names) and every storm in season.storms {
        years.get(storm.number) == season.year and days.get(storm.number) == storm.day
      }
    }
}

spec fn times_in(storms: [Storm], number: Int) -> Int {
  storms.count(storm => storm.number == number)
}

fn group_by_year(years: [YearNumber], days: [u16], names: Names) -> List<Season> {
  claim are_in_order(result)
  claim are_seasons_of(result, years, days, names)

  var storms =
    List.filled_by(years.size, n => Storm { number: u32(n), day: days[n], year: years[n] })
  prove every n in 0..years.size { times_in(storms, n) == 1 }
  storms.sort_by_int(storm => storm.year)
  prove every n in 0..years.size { times_in(storms, n) == 1 }
  prove every storm in storms {
    years.get(storm.number) == storm.year and days.get(storm.number) == storm.day
  }

  groups = storms.chunks_by(storm => storm.year)
  prove every n in 0..years.size { groups.sum(own => times_in(own, n)) == 1 } by {
    runs_keep_counts(storms, n)
  }

  prove every own in groups {
    every storm in own {
      days.get(storm.number) == storm.day and years.get(storm.number) == own[0].year
    }
  }

  prove every own in groups {
    every storm in own { storm.year == own[0].year }
  }

  proof runs_rise(storms)
  seasons = parallel.filled_by(groups.size, g => {
    own = groups[g]
    prove groups.has(own)
    Season.new(own[0].year, copy own, names)
  })

  prove every i, season in seasons {
    season.year == groups[i][0].year
      and is_permutation(season.storms, groups[i])
      and season.has_ties_in_order(names)
  }

  prove every n in 0..years.size { seasons.sum(season => times_in(season.storms, n)) == 1 } by {
    seasons_keep_counts(seasons, groups, n)
  }

  seasons
}

// Each storm's track has a place of its own for each of its points, and no other places.
spec fn are_tracks_of(
  tracks: [TrackPoint],
  starts: [Size],
  points: [TrackPoint],
  owners: [u32],
) -> Bool {
  keys = owners.map(owner => Int(owner))
  (every number, start in starts { start == start_of(number, keys) }) and every i, owner in owners {
    place = place_of(i, keys)
    owner + 1 < starts.size
      and starts[owner] <= place < starts[owner + 1]
      and identical(tracks.get(place), points.get(i))
  }
}

// Returns the points in the order of their owners, and where each owner's start.
fn by_owner(
  take points: List<TrackPoint>,
  owners: [u32],
  owner_count: Size,
) -> (List<TrackPoint>, List<Size>) {
  claim are_tracks_of(result.0, result.1, old points, owners)

  spec keys = owners.map(owner => Int(owner))
  proof counting_sort.places_are_apart(keys)

  var starts = List<Size>.filled(owner_count + 1, 0)
  for i, owner in owners {
    invariant starts.size == owner_count + 1 and every h in 0..i { owners[h] < owner_count }

    // Each owner's points are counted in the item after its own.
    invariant every n, count in starts { count == counting_sort.times_in(keys[..i], n - 1) }

    starts[owner + 1] += 1
  }

  for number in 0..owner_count {
    invariant every n, start in starts {
      start == if n <= number { start_of(n, keys) } else { counting_sort.times_in(keys, n - 1) }
    }

    starts[number + 1] += starts[number]
  }

  if owners.is_sorted() {
    prove every i in 0..keys.size { place_of(i, keys) == i } by {
      counting_sort.sorted_items_stay(keys, i)
    }

    return (points, starts)
  }

  var sorted = copy points, next = copy starts
  for i, owner in owners {
    invariant every n, place in next {
      place == start_of(n, keys) + counting_sort.times_in(keys[..i], n)
    }

    prove next[owner] == place_of(i, keys)
    sorted[next[owner]] = points[i]
    next[owner] += 1
  }

  (sorted, starts)
}
