// Why the margin in `TrackPoint.new` is enough to outweigh the rounding in `wind_of`.
part of wind

proof fn margin_settles_wind(calm: F32, speed: F64) {
  require 0.25 <= speed <= 1000.0, 1e-13 <= calm <= 1000.0

  spec excess = F64(calm) * fourth_power(speed) - 1.0

  require if speed < speed.round() { -5e-6 <= excess <= -3e-6 } else { 3e-6 <= excess <= 5e-6 }

  claim F64(wind_of(calm)) == speed.round()

  spec unrounded = 1.0 / calm.sqrt().sqrt()
  if speed < speed.round() {
    prove speed * 1.000_000_4 <= F64(unrounded) <= speed + 0.01
  } else {
    prove speed - 0.01 <= F64(unrounded) <= speed * 0.999_999_6
  }

  prove speed.round() <= F64(unrounded + 0.5) < speed.round() + 1.0
  spec whole = speed.round().to_int_clamped(0, max_wind)
  prove F64(whole) == speed.round()
  prove F64(whole) <= F64(unrounded + 0.5) < F64(whole + 1)
  prove wind_of(calm) == whole
}
