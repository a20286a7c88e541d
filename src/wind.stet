// Finds a storm's peak wind at many sites at once.
//
// A track point with wind v and radius R gives v within R of its center, and v * sqrt(R / d) at a
// greater distance d. The loops work with a wind's "calm", which is 1 / wind^4. That equals
// max(d^2, R^2) / (R^2 * v^4), so comparing two winds takes no division and no root.
part reach

import ./curves { Wind, max_wind }

const earth_radius_km = 6371.0

pub const tile_size = 256

// The sites that stay in vector registers while a track goes past.
const row_size = 32

pub type Latitude = F64 where -90.0 <= it <= 90.0, "must be from -90 to 90"
pub type Longitude = F64 where -180.0 <= it <= 360.0, "must be from -180 to 360"
pub type Speed = F64 where 0.0 <= it <= F64(max_wind), "must be from 0 to 1000"
pub type Radius = F64 where 0.1 <= it <= 10_000.0, "must be from 0.1 to 10000"

// In km from the Earth's center, so that the poles and the date line need no special cases.
pub data Position { x: F32, y: F32, z: F32 }

pub fn Position.at(latitude: Latitude, longitude: Longitude) -> Position {
  north = latitude.to_radians()
  east = longitude.to_radians()
  from_axis = earth_radius_km * north.cos()
  Position {
    x: F32(from_axis * east.cos()),
    y: F32(from_axis * east.sin()),
    z: F32(earth_radius_km * north.sin()),
  }
}

pub type TrackPoint { center: Position, radius_squared: F32, calm_per_km2: F32 }

pub fn TrackPoint.new(center: Position, speed: Speed, radius: Radius) -> TrackPoint {
  // With no wind, every calm is infinite. None is NaN, since the radius is never 0.
  calm_per_km2 = F32(1.0 / (radius * radius * speed.powi(4)))
  TrackPoint { center, radius_squared: F32(radius * radius), calm_per_km2 }
}

// The calm at this offset from the center.
inline fn TrackPoint.calm(self, dx: F32, dy: F32, dz: F32) -> F32 {
  distance_squared = dx.mul_add(dx, dy.mul_add(dy, dz * dz))
  greater(distance_squared, @radius_squared) * @calm_per_km2
}

// Each is one vector instruction, which `min` and `max` aren't, since those look for NaN.
inline fn lesser(a: F32, b: F32) -> F32 {
  if a < b { a } else { b }
}

inline fn greater(a: F32, b: F32) -> F32 {
  if a > b { a } else { b }
}

inline fn wind_of(calm: F32) -> Wind {
  (1.0 / calm.sqrt().sqrt() + 0.5).to_int_clamped(0, max_wind)
}

// The positions of up to `tile_size` sites. Spare lanes repeat the last one.
pub type Tile { x: [F32; tile_size], y: [F32; tile_size], z: [F32; tile_size] }

type LaneWind = u32 where it <= max_wind
pub type TileWinds = [LaneWind; tile_size]

pub fn Tile.new(positions: [Position]) -> Tile {
  require 1 <= positions.size <= tile_size

  var tile = Tile { x: [0.0; tile_size], y: [0.0; tile_size], z: [0.0; tile_size] }
  for lane in 0..tile_size {
    position = positions[min(lane, positions.size - 1)]
    (tile.x[lane], tile.y[lane], tile.z[lane]) = (position.x, position.y, position.z)
  }

  tile
}

// Sets each lane of `winds` to the strongest wind that any point of `track` gives its site.
pub simd fn Tile.find_peaks(self, track: [TrackPoint], edit winds: TileWinds) {
  for row in 0..tile_size / row_size {
    first = row * row_size
    var least = [F32.infinity(); row_size]
    for point in track {
      for k in 0..row_size {
        calm = point.calm(
          @x[first + k] - point.center.x,
          @y[first + k] - point.center.y,
          @z[first + k] - point.center.z,
        )

        least[k] = lesser(calm, least[k])
      }
    }

    for k in 0..row_size { winds[first + k] = LaneWind(wind_of(least[k])) }
  }
}
