import random

// One site's peak, with the same single-precision steps as a lane takes.
pub fn plain_peak(site: Position, track: [TrackPoint]) -> Wind {
  var peak: Wind = 0
  for point in track {
    center = point.center
    peak = max(peak, wind_of(point.calm(site.x - center.x, site.y - center.y, site.z - center.z)))
  }

  peak
}

test "each of calm_limits is the last calm with its wind" {
  for speed in 1..=max_wind {
    expect wind_of(calm_limits[speed]) == speed
    expect wind_of(calm_limits[speed].nextafter(F32.infinity())) == speed - 1
    expect speed <= wind_at_most(calm_limits[speed]) <= speed + 3
    expect speed - 4 <= wind_at_least(calm_limits[speed].nextafter(F32.infinity())) <= speed - 1
  }
}

// The error repeats each time that the calm grows 16 times, so these calms stand for all.
test "an estimate is within 0.142% of the wind" {
  for bits in F32(1e-9).bits()..F32(16e-9).bits() by 251 {
    calm = F32.from_bits(bits)
    expect (F64(estimate(calm, 0.0)) * F64(calm).sqrt().sqrt() - 1.0).abs() < 0.00142
  }

  expect 0.00142 * F64(max_estimated_wind + 1) < 0.49
}

test "a vector's sine and cosine are close to the library's" {
  for tenths in -1800..=3600 {
    angle = (F64(tenths) / 10.0).to_radians()
    (sine, cosine) = sine_and_cosine(angle)
    expect (sine - angle.sin()).abs() < 1e-14 and (cosine - angle.cos()).abs() < 1e-14
  }
}

test "positions found together are those found one at a time" (seed: u32, count: u8) {
  var rng = random.new(seed)
  step = [0.000_001, 0.01, 15.0][rng.below(3)]
  latitudes = List.filled_by(count, _ => (rng.float() * 180.0 / step).floor() * step - 90.0)
  longitudes = List.filled_by(count, _ => (rng.float() * 540.0 / step).floor() * step - 180.0)
  expect positions(latitudes, longitudes)
    == List.filled_by(count, i => Position.at(latitudes[i], longitudes[i]))
}
