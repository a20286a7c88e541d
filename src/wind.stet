// The wind that a storm's track gives a place.
//
// A track point with wind v and radius R gives v within R of its center, and v * sqrt(R / d) at a
// greater distance d. The loops work with a wind's "calm", which is 1 / wind^4. That equals
// max(d^2, R^2) / (R^2 * v^4), so comparing two winds takes no division and no root.
part globe, reach, proofs/reach, proofs/wind

const earth_radius_km = 6371.0

pub const max_wind = 1000

// In whole km/h.
pub type Wind = Int where 0 <= it <= max_wind

pub data Bounds { low: F64, high: F64 }

inline fn Bounds.has(self, number: F64) -> Bool { @low <= number <= @high }

// The types check one number, for the plain readers. The quick ones check a whole column against
// the same bounds.
pub const latitude_bounds = Bounds { low: -90.0, high: 90.0 }
pub const longitude_bounds = Bounds { low: -180.0, high: 360.0 }
pub const speed_bounds = Bounds { low: 0.0, high: F64(max_wind) }
pub const radius_bounds = Bounds { low: 0.1, high: 10_000.0 }

pub type Latitude = F64 where latitude_bounds.has(it), "must be from -90 to 90"
pub type Longitude = F64 where longitude_bounds.has(it), "must be from -180 to 360"
pub type Speed = F64 where speed_bounds.has(it), "must be from 0 to 1000"
pub type Radius = F64 where radius_bounds.has(it), "must be from 0.1 to 10000"

// In km from the Earth's center, so that the poles and the date line need no special cases.
pub data Position { x: F32, y: F32, z: F32 }

const farthest_km: F32 = 6400.0

// This rules out NaN, which the proofs about calms need.
pub inline fn Position.is_on_earth(self) -> Bool {
  (@x.abs() <= farthest_km) & (@y.abs() <= farthest_km) & (@z.abs() <= farthest_km)
}

pub fn Position.at(latitude: Latitude, longitude: Longitude) -> Position {
  north = latitude.to_radians()
  east = longitude.to_radians()
  from_axis = earth_radius_km * north.cos()
  Position {
    x: F32(from_axis * east.cos()),
    y: F32(from_axis * east.sin()),
    z: F32(earth_radius_km * north.sin()),
  }
}

pub type TrackPoint { center: Position, radius_squared: F32, calm_per_km2: F32 }
  claim @center.is_on_earth() and 0.001 <= @radius_squared <= 1e9 and @calm_per_km2 >= 1e-21

pub fn TrackPoint.new(center: Position, speed: Speed, radius: Radius) -> TrackPoint {
  require center.is_on_earth()

  // At any radius, it gives its center its own wind, to the nearest km/h with halves going up.
  claim if speed >= 0.25 { F64(wind_of(result.calm_at(center))) == speed.round() }

  // With no wind, every calm is infinite. None is NaN, since the radius is never 0.
  calm_per_km2 = F32(1.0 / (radius * radius * fourth_power(speed)))

  // Single precision could tip a wind such as 185.5 either way. This moves the wind within the
  // radius toward its nearest whole number, by a millionth of itself, and leaves the rest alone.
  margin = if speed < speed.round() { 1.0 - 4e-6 } else { 1.0 + 4e-6 }
  point = TrackPoint { center, radius_squared: F32(radius * radius * margin), calm_per_km2 }
  spec calm = point.radius_squared * calm_per_km2
  prove point.calm_at(center) == calm
  proof if speed >= 0.25 { margin_settles_wind(calm, speed) }
  point
}

// The prover can't follow `powi`.
inline fn fourth_power(x: F64) -> F64 { (x * x) * (x * x) }

// The calm at this offset from the center.
inline fn TrackPoint.calm(self, dx: F32, dy: F32, dz: F32) -> F32 {
  distance_squared = dx.mul_add(dx, dy.mul_add(dy, dz * dz))
  greater(distance_squared, @radius_squared) * @calm_per_km2
}

pub inline fn TrackPoint.calm_at(self, place: Position) -> F32 {
  @calm(place.x - @center.x, place.y - @center.y, place.z - @center.z)
}

// Each is one vector instruction, which `min` and `max` aren't, since those look for NaN.
pub inline fn lesser(a: F32, b: F32) -> F32 {
  if a < b { a } else { b }
}

inline fn greater(a: F32, b: F32) -> F32 {
  if a > b { a } else { b }
}

pub inline fn wind_of(calm: F32) -> Wind {
  (1.0 / calm.sqrt().sqrt() + 0.5).to_int_clamped(0, max_wind)
}

// The roots and the division in `wind_of` take longer than all the rest of a site's work. So the
// busiest loop estimates the wind, and settles the last km/h by comparing with one of these. Item w
// is the highest calm whose wind is at least w.
pub const calm_limits: [F32; max_wind + 1] = find_calm_limits()

fn find_calm_limits() -> [F32; max_wind + 1] {
  var limits = [F32.infinity(); max_wind + 1]
  for speed in 1..=max_wind {
    var calm = F32(1.0 / (F64(speed) - 0.5).powi(4))
    while wind_of(calm) >= speed { calm = calm.nextafter(F32.infinity()) }
    while wind_of(calm) < speed { calm = calm.nextafter(0.0) }
    limits[speed] = calm
  }

  limits
}

// Up to this wind, `estimate` is less than half a km/h off.
pub const max_estimated_wind = 340

// A calm's wind less `base`, to within 0.142% of the wind. The bits of a float are roughly its
// logarithm, which gives a first guess, and one step of Newton's method follows.
pub inline fn estimate(calm: F32, base: F32) -> F32 {
  guess = F32.from_bits(0x4f24_ec00 -% (calm.bits() >> 2))
  square = guess * guess
  guess.mul_add((-calm).mul_add(square * square, 1.6510427), -base)
}

// This is never below `wind_of(calm)`, and seldom above it.
pub inline fn wind_at_most(calm: F32) -> Wind {
  estimate(calm, 0.0).mul_add(1.0015, 0.5).to_int_clamped(0, max_wind)
}

// This is never above `wind_of(calm)`, and seldom below it.
pub inline fn wind_at_least(calm: F32) -> Wind {
  estimate(calm, 0.0).mul_add(0.9985, 0.5).to_int_clamped(0, max_wind)
}
