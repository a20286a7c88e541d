// Rules out the track points that can't matter to a group of sites, so that most pairs of a point
// and a site are settled a whole group at a time.
//
// No answer changes. The bounds here come from the very function that gives a site its calm, and
// each of that function's steps keeps the order of its inputs, even after rounding.
part of wind

import masks

pub const area_count = 16

pub type LaneWind = u32 where it <= max_wind

// A box around some sites. No wind up to `harmless_wind` damages any of them.
pub data Area { low: Position, high: Position, harmless_wind: Wind }

pub fn Area.around(areas: [Area]) -> Area {
  require areas.size > 0
  claim if areas.all(area => area.low.is_on_earth() and area.high.is_on_earth()) {
    result.low.is_on_earth() and result.high.is_on_earth() and every area in areas {
      every target: Target {
        if area.covers(target) { result.covers(target) }
      }
    }
  }

  Area {
    low: corners(areas, area => area.low).0,
    high: corners(areas, area => area.high).1,
    harmless_wind: areas.map(area => area.harmless_wind).min() else panic("there's an area"),
  }
}

// The lowest and the highest corner of the smallest box that holds `items`.
pub inline fn corners<T>(items: [T], position_of: fn(T) -> Position) -> (Position, Position) {
  require items.size > 0
  claim if every item in items { position_of(item).is_on_earth() } {
    result.0.is_on_earth()
      and result.1.is_on_earth()
      and every item in items { is_between(result.0, position_of(item), result.1) }
  }

  var low = position_of(items[0]), high = low
  for item in items {
    at = position_of(item)
    (low, high) = (low.lower_corner(at), high.upper_corner(at))
  }

  (low, high)
}

pub spec fn is_between(low: Position, place: Position, high: Position) -> Bool {
  low.x <= place.x <= high.x and low.y <= place.y <= high.y and low.z <= place.z <= high.z
}

pub inline fn Position.lower_corner(self, other: Position) -> Position {
  Position { x: lesser(@x, other.x), y: lesser(@y, other.y), z: lesser(@z, other.z) }
}

pub inline fn Position.upper_corner(self, other: Position) -> Position {
  Position { x: greater(@x, other.x), y: greater(@y, other.y), z: greater(@z, other.z) }
}

type Row = [F32; area_count]

// Areas side by side, one in each lane. Nothing in one is damaged at a calm above `harmless_calm`.
pub type Areas {
  low_x: Row,
  low_y: Row,
  low_z: Row,
  high_x: Row,
  high_y: Row,
  high_z: Row,
  harmless_calm: Row,
}

// Nothing reaches a spare lane, since no calm is negative.
pub fn Areas.new(areas: [Area]) -> Areas {
  require areas.size <= area_count
  claim every k, area in areas {
    every target: Target {
      if area.covers(target) { result.covers(k, target) }
    }
  }

  zeros = [F32(0); area_count]
  var lanes = Areas {
    low_x: zeros,
    low_y: zeros,
    low_z: zeros,
    high_x: zeros,
    high_y: zeros,
    high_z: zeros,
    harmless_calm: [-1.0; area_count],
  }

  for k, area in areas {
    (lanes.low_x[k], lanes.low_y[k], lanes.low_z[k]) = (area.low.x, area.low.y, area.low.z)
    (lanes.high_x[k], lanes.high_y[k], lanes.high_z[k]) = (area.high.x, area.high.y, area.high.z)
    lanes.harmless_calm[k] = harmless_calm(area.harmless_wind)
  }

  lanes
}

// A speed up to this one is sure to round to a harmless wind. A wind rounds up from half a km/h
// over, so a quarter leaves a margin for the error of single precision.
pub inline fn harmless_speed(harmless_wind: Wind) -> F64 { F64(harmless_wind) + 0.25 }

fn harmless_calm(harmless_wind: Wind) -> F32 {
  claim result > 0.0 and wind_of(result) <= harmless_wind

  F32(1.0 / harmless_speed(harmless_wind).powi(4))
}

// A site, as the proofs about winds see it.
pub data Target { place: Position, harmless_wind: Wind }

pub spec fn Area.covers(self, target: Target) -> Bool {
  @low.is_on_earth()
    and @high.is_on_earth()
    and is_between(@low, target.place, @high)
    and @harmless_wind <= target.harmless_wind
}

pub spec fn Areas.covers(self, k: Int, target: Target) -> Bool {
  @holds(k, target.place)
    and @harmless_calm[k] > 0.0
    and wind_of(@harmless_calm[k]) <= target.harmless_wind
}

spec fn Areas.holds(self, k: Int, place: Position) -> Bool {
  0 <= k < area_count
    and -farthest_km <= @low_x[k] <= place.x <= @high_x[k] <= farthest_km
    and -farthest_km <= @low_y[k] <= place.y <= @high_y[k] <= farthest_km
    and -farthest_km <= @low_z[k] <= place.z <= @high_z[k] <= farthest_km
}

// No site in area `k` gets a lower calm from `point`.
inline fn Areas.least_calm(self, k: masks.Lane16, point: TrackPoint) -> F32 {
  point.calm(
    lesser(greater(point.center.x, @low_x[k]), @high_x[k]) - point.center.x,
    lesser(greater(point.center.y, @low_y[k]), @high_y[k]) - point.center.y,
    lesser(greater(point.center.z, @low_z[k]), @high_z[k]) - point.center.z,
  )
}

// No site in area `k` gets a higher calm from `point`.
inline fn Areas.most_calm(self, k: masks.Lane16, point: TrackPoint) -> F32 {
  point.calm(
    greater(-(@low_x[k] - point.center.x), @high_x[k] - point.center.x),
    greater(-(@low_y[k] - point.center.y), @high_y[k] - point.center.y),
    greater(-(@low_z[k] - point.center.z), @high_z[k] - point.center.z),
  )
}

// Has a bit for each area that `point` may damage.
pub inline fn Areas.hit_by(self, point: TrackPoint) -> u16 {
  claim every k in 0..area_count {
    every target: Target {
      if @covers(k, target) and wind_of(point.calm_at(target.place)) > target.harmless_wind {
        has_bit(result, k)
      }
    }
  } by {
    harm_is_within_reach(self, k, point, target)
  }

  masks.bitmask_x16(k => @least_calm(k, point) <= @harmless_calm[k])
}

// A choice among a track's points. Each bit stands for one, or in a track of more than 32, for a
// stretch of several.
pub type PointSet = u32

pub inline fn all_points(track: [TrackPoint]) -> PointSet {
  claim every bit in 0..32 { has_bit(result, bit) or stretch(track, bit).is_empty() }

  if track.size >= 32 { 0xffff_ffff } else { (u32(1) << track.size) - 1 }
}

// The points that the lowest bit of `points` stands for.
pub inline fn first_stretch(track: [TrackPoint], points: PointSet) -> [TrackPoint] {
  claim identical(result, stretch(track, points.trailing_zeros()))

  size = (track.size + 31) / 32
  start = min(points.trailing_zeros() * size, track.size)
  track[start..min(start + size, track.size)]
}

pub spec fn stretch(track: [TrackPoint], bit: Int) -> [TrackPoint] {
  opaque

  claim every point in result {
    any other in track { identical(other, point) }
  }

  size = (track.size + 31) / 32
  start = min(max(bit, 0) * size, track.size)
  track[start..min(start + size, track.size)]
}

// No point gives the target a stronger wind than this one, which may damage it.
spec fn is_peak(point: TrackPoint, track: [TrackPoint], target: Target) -> Bool {
  wind_of(point.calm_at(target.place)) > target.harmless_wind
    and every other in track { point.calm_at(target.place) <= other.calm_at(target.place) }
}

// No point that's been left out of `points` gives the target a damaging peak.
pub spec fn keeps_peak(points: PointSet, track: [TrackPoint], target: Target) -> Bool {
  every bit in 0..32 {
    has_bit(points, bit) or every point in stretch(track, bit) { not is_peak(point, track, target) }
  }
}

// This calm is harmless, or else the track gives the target one that's as low.
pub spec fn is_reached(calm: F32, track: [TrackPoint], target: Target) -> Bool {
  calm > 0.0
    and (wind_of(calm) <= target.harmless_wind
      or any point in track { point.calm_at(target.place) <= calm })
}

// It's no higher than `most` or than any that `points` give `place`, and isn't made up.
pub spec fn is_lowest_calm(
  calm: F32,
  most: F32,
  points: PointSet,
  track: [TrackPoint],
  place: Position,
) -> Bool {
  not (most < calm)
    and (identical(calm, most)
      or any point in track { identical(point.calm_at(place), calm) and calm < most })
    and every bit in 0..32 {
      if has_bit(points, bit) {
        every point in stretch(track, bit) { not (point.calm_at(place) < calm) }
      }
    }
}

// `speed` is the strongest wind that any point of the track gives the target, or else they're all
// harmless and so is it.
pub spec fn is_peak_wind(speed: Int, track: [TrackPoint], target: Target) -> Bool {
  (every point in track {
    wind_of(point.calm_at(target.place)) <= max(speed, target.harmless_wind)
  })
    and (speed <= target.harmless_wind
      or any point in track { wind_of(point.calm_at(target.place)) == speed })
}

// What a track does to each of 16 areas. Only `points` can give a site there a damaging peak. The
// calm of that peak is at least `least` and at most `most`, and no higher calm need be told apart.
pub data Reach { points: [PointSet; area_count], least: Row, most: Row }

pub fn Reach.nothing() -> Reach {
  Reach { points: [0; area_count], least: [0.0; area_count], most: [0.0; area_count] }
}

// Has a bit for each area that may be damaged.
pub inline fn Reach.hit(self) -> u16 {
  claim every k in 0..area_count { has_bit(result, k) == (@points[k] != 0) }

  masks.bitmask_x16(k => @points[k] != 0)
}

// The points outside `among` must be known not to matter.
pub inline fn Areas.reach(self, track: [TrackPoint], among: PointSet) -> Reach {
  claim every k in 0..area_count {
    every target: Target {
      if @covers(k, target) and keeps_peak(among, track, target) {
        keeps_peak(result.points[k], track, target) and is_reached(result.most[k], track, target)
      }
    }
  }

  // Every site gets at least this much wind, so a point that gives them all less is no peak.
  var most = @harmless_calm, rest = among
  while rest != 0 {
    invariant every k in 0..area_count { @gets_at_least(k, most[k], track) }

    for point in first_stretch(track, rest) {
      invariant every k in 0..area_count { @gets_at_least(k, most[k], track) }

      for k in 0..area_count { most[k] = lesser(@most_calm(k, point), most[k]) }
    }

    rest &= rest - 1
  }

  var points = [u32(0); area_count], least = most
  rest = among
  while rest != 0 {
    invariant every k in 0..area_count { @has_chosen(k, points[k] | rest, among, track, most[k]) }

    bit = rest & (0 -% rest)
    spec (lowest, earlier) = (rest.trailing_zeros(), points)
    prove every b in 0..32 { has_bit(bit, b) == (b == lowest) }
    own = first_stretch(track, rest)
    for at, point in own {
      invariant every k in 0..area_count {
        points[k] == earlier[k] | bit
          or (points[k] == earlier[k]
            and every passed in own[..at] { not (@least_calm(k, passed) <= most[k]) })
      }

      for k in 0..area_count {
        calm = @least_calm(k, point)
        points[k] |= if calm <= most[k] { bit } else { 0 }
        least[k] = lesser(calm, least[k])
      }
    }

    rest ^= bit
  }

  prove every k in 0..area_count {
    every target: Target {
      if @covers(k, target) and keeps_peak(among, track, target) {
        keeps_peak(points[k], track, target) and is_reached(most[k], track, target)
      }
    }
  } by {
    choice_keeps_peak(self, k, points[k], among, track, most[k], target)
  }

  Reach { points, least, most }
}

// `calm_limits[1]` is the calm of half a km/h, so this is that of about 0.35, which even
// `wind_at_most` makes 0. Stopping here keeps to the calms that test/every_calm.stet tries.
const windless_calm = calm_limits[1] * 4.0

// No site in an area gets a stronger wind from the points in `among`.
pub inline fn Areas.most_winds(
  self,
  track: [TrackPoint],
  among: PointSet,
) -> [LaneWind; area_count] {
  var least = [windless_calm; area_count], rest = among
  while rest != 0 {
    for point in first_stretch(track, rest) {
      for k in 0..area_count { least[k] = lesser(@least_calm(k, point), least[k]) }
    }

    rest &= rest - 1
  }

  var winds: [LaneWind; area_count] = [0; area_count]
  for k in 0..area_count { winds[k] = LaneWind(wind_at_most(least[k])) }
  winds
}

// Each lane is a box with nothing in it.
pub inline fn Areas.empty() -> Areas {
  (far, near) = ([F32.infinity(); area_count], [-F32.infinity(); area_count])
  Areas {
    low_x: far,
    low_y: far,
    low_z: far,
    high_x: near,
    high_y: near,
    high_z: near,
    harmless_calm: near,
  }
}

// Grows each lane's box to hold that of `other`, if `reach` says that it may be damaged.
pub inline fn Areas.extend(edit self, other: Areas, reach: Reach) {
  for k in 0..area_count {
    gap = if reach.points[k] == 0 { F32.infinity() } else { 0.0 }
    @low_x[k] = lesser(@low_x[k], other.low_x[k] + gap)
    @low_y[k] = lesser(@low_y[k], other.low_y[k] + gap)
    @low_z[k] = lesser(@low_z[k], other.low_z[k] + gap)
    @high_x[k] = greater(@high_x[k], other.high_x[k] - gap)
    @high_y[k] = greater(@high_y[k], other.high_y[k] - gap)
    @high_z[k] = greater(@high_z[k], other.high_z[k] - gap)
  }
}

// The corners of the box around all the lanes, unless they're empty.
pub fn Areas.corners(self) -> (Position, Position)? {
  var low = Position { x: @low_x[0], y: @low_y[0], z: @low_z[0] }
  var high = Position { x: @high_x[0], y: @high_y[0], z: @high_z[0] }
  for k in 1..area_count {
    low = low.lower_corner(Position { x: @low_x[k], y: @low_y[k], z: @low_z[k] })
    high = high.upper_corner(Position { x: @high_x[k], y: @high_y[k], z: @high_z[k] })
  }

  if low.x <= high.x { (low, high) } else { none }
}

pub inline fn each_bit(mask: u16, visit: fn(masks.Lane16)) {
  var rest = u64(mask)
  while rest != 0 {
    visit(masks.first_set_bit(rest))
    rest = masks.clear_first_set_bit(rest)
  }
}
