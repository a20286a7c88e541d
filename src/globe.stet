// Turns many latitudes and longitudes into positions at once.
part of wind

import math { pi }

// This is far more than the error of `sine_and_cosine` or the library's, times the Earth's radius.
const doubt_km = 1e-9

// Each is exactly what `Position.at` gives. A coordinate is worked out here with vectors, and again
// by `Position.at` if it's so close to halfway between two floats that they might disagree.
pub simd fn positions(latitudes: [F64], longitudes: [F64]) -> List<Position> {
  require longitudes.size == latitudes.size

  var found = List.filled(latitudes.size, Position { x: 0.0, y: 0.0, z: 0.0 })
  whole_rows = latitudes.size.round_down(8)
  for first in 0..whole_rows by 8 {
    var x = [0.0; 8], y = [0.0; 8], z = [0.0; 8]
    (own_latitudes, own_longitudes) = (latitudes[first..first + 8], longitudes[first..first + 8])
    for k in 0..8 {
      (north_sine, north_cosine) = sine_and_cosine(own_latitudes[k].to_radians())
      (east_sine, east_cosine) = sine_and_cosine(own_longitudes[k].to_radians())
      from_axis = earth_radius_km * north_cosine
      (x[k], y[k]) = (from_axis * east_cosine, from_axis * east_sine)
      z[k] = earth_radius_km * north_sine
    }

    var narrow = [[F32(0); 8]; 3], doubts: u32 = 0
    for k in 0..8 {
      (narrow[0][k], narrow[1][k], narrow[2][k]) = (F32(x[k]), F32(y[k]), F32(z[k]))
      doubts |= if is_in_doubt(x[k]) | is_in_doubt(y[k]) | is_in_doubt(z[k]) { 1 } else { 0 }
    }

    edit own = found[first..first + 8]
    for k in 0..8 {
      own[k] = Position { x: narrow[0][k], y: narrow[1][k], z: narrow[2][k] }
    }

    if doubts != 0 { plain_positions(own_latitudes, own_longitudes, edit own) }
  }

  plain_positions(latitudes[whole_rows..], longitudes[whole_rows..], edit found[whole_rows..])
  found
}

fn plain_positions(latitudes: [F64], longitudes: [F64], edit found: [Position]) {
  for i, edit position in found { position = Position.at(latitudes[i], longitudes[i]) }
}

inline fn is_in_doubt(km: F64) -> Bool { F32(km - doubt_km) != F32(km + doubt_km) }

// 1 / n!, with the sign that it has in the series for the sine or the cosine.
const series: [F64; 16] = taylor_series()

fn taylor_series() -> [F64; 16] {
  var terms = [1.0; 16]
  for n in 2..16 { terms[n] = -terms[n - 2] / F64(n * (n - 1)) }
  terms
}

// Within 1e-14, for an angle of up to a whole turn.
inline fn sine_and_cosine(angle: F64) -> (F64, F64) {
  quarters = (angle * (2.0 / pi)).round_half_even()
  rest = quarters.mul_add(-pi / 2.0, angle)
  square = rest * rest
  sine = rest * every_other_term(1, square)
  cosine = every_other_term(0, square)

  // The sine and the cosine of the whole quarter turns, from -2 to 2 of them.
  turned = if quarters > 2.0 { quarters - 4.0 } else { quarters }
  (turn_sine, turn_cosine) = (turned * (2.0 - turned.abs()), 1.0 - turned.abs())
  (turn_sine.mul_add(cosine, turn_cosine * sine), turn_cosine.mul_add(cosine, -turn_sine * sine))
}

inline fn every_other_term(first: Int, square: F64) -> F64 {
  require 0 <= first <= 1

  series[first + 14]
    .mul_add(square, series[first + 12])
    .mul_add(square, series[first + 10])
    .mul_add(square, series[first + 8])
    .mul_add(square, series[first + 6])
    .mul_add(square, series[first + 4])
    .mul_add(square, series[first + 2])
    .mul_add(square, series[first])
}
