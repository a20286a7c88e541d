// Rules out the track points that can't matter to a tile, so that most pairs of a point and a site
// are settled a whole tile at a time.
//
// No answer changes. The bounds here come from the very function that gives a site its calm, and
// each of that function's steps keeps the order of its inputs, even after rounding.
part of wind

import masks

const block_size = 16

// A box around a tile's sites. Nothing there is damaged at a calm above `harmless_calm`.
pub type Bounds { low: Position, high: Position, harmless_calm: F32 }

// No wind up to `harmless_wind` damages a site at any of `positions`.
pub fn Bounds.new(positions: [Position], harmless_wind: Wind) -> Bounds {
  (low, high) = corners(positions, at => at)

  // A wind rounds up from half a km/h over, so a quarter leaves a margin.
  Bounds { low, high, harmless_calm: F32(1.0 / (F64(harmless_wind) + 0.25).powi(4)) }
}

// The lowest and the highest corner of the smallest box that holds `items`.
pub inline fn corners<T>(items: [T], position_of: fn(T) -> Position) -> (Position, Position) {
  require items.size > 0

  var low = position_of(items[0]), high = low
  for item in items {
    at = position_of(item)
    low = Position { x: lesser(low.x, at.x), y: lesser(low.y, at.y), z: lesser(low.z, at.z) }
    high = Position { x: greater(high.x, at.x), y: greater(high.y, at.y), z: greater(high.z, at.z) }
  }

  (low, high)
}

// No site in the box gets a lower calm from `point`.
inline fn Bounds.least_calm(self, point: TrackPoint) -> F32 {
  point.calm(
    greater(greater(@low.x - point.center.x, point.center.x - @high.x), 0.0),
    greater(greater(@low.y - point.center.y, point.center.y - @high.y), 0.0),
    greater(greater(@low.z - point.center.z, point.center.z - @high.z), 0.0),
  )
}

// No site in the box gets a higher calm from `point`.
inline fn Bounds.most_calm(self, point: TrackPoint) -> F32 {
  point.calm(
    greater(point.center.x - @low.x, @high.x - point.center.x),
    greater(point.center.y - @low.y, @high.y - point.center.y),
    greater(point.center.z - @low.z, @high.z - point.center.z),
  )
}

// Track points side by side, one in each lane.
type Block {
  x: [F32; block_size],
  y: [F32; block_size],
  z: [F32; block_size],
  radius_squared: [F32; block_size],
  calm_per_km2: [F32; block_size],
}

// Spare lanes have no wind.
fn Block.new(points: [TrackPoint]) -> Block {
  require points.size <= block_size

  zeros = [F32(0); block_size]
  var block = Block {
    x: zeros,
    y: zeros,
    z: zeros,
    radius_squared: [1.0; block_size],
    calm_per_km2: [F32.infinity(); block_size],
  }

  for k, point in points {
    (block.x[k], block.y[k], block.z[k]) = (point.center.x, point.center.y, point.center.z)
    (block.radius_squared[k], block.calm_per_km2[k]) = (point.radius_squared, point.calm_per_km2)
  }

  block
}

inline fn Block.point(self, k: masks.Lane16) -> TrackPoint {
  TrackPoint {
    center: Position { x: @x[k], y: @y[k], z: @z[k] },
    radius_squared: @radius_squared[k],
    calm_per_km2: @calm_per_km2[k],
  }
}

// A track, laid out for choosing its points.
pub type Sieve { blocks: List<Block> }

pub fn Sieve.new(track: [TrackPoint]) -> Sieve {
  Sieve { blocks: track.chunks(block_size).map(points => Block.new(points)) }
}

// Sets `kept` to the points that could give a site in `bounds` a damaging peak.
pub simd fn Sieve.select(self, bounds: Bounds, edit kept: List<TrackPoint>) {
  kept.clear()
  var cutoff = bounds.harmless_calm
  for block in @blocks {
    var near = u64(masks.bitmask_x16(k => bounds.least_calm(block.point(k)) <= cutoff))
    while near != 0 {
      point = block.point(masks.first_set_bit(near))
      near = masks.clear_first_set_bit(near)
      kept.push(point)

      // Every site gets at least this much wind, so a point that gives them all less is no peak.
      cutoff = lesser(bounds.most_calm(point), cutoff)
    }
  }

  if kept.size > 1 { kept.retain(point => bounds.least_calm(point) <= cutoff) }
}
