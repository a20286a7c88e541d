// Compares winds with the exact formula, which the model works out in double precision.
import random { Rng }
import ./helpers/places { Region, position_of }
import ./model { Place, Point, peak_wind }
import ./wind { TrackPoint, wind_of }

// What README.md allows, in km/h, besides the half that rounding takes.
//
// Single precision moves a coordinate by up to 2^-12 km, or half of that if it's under 4,096 km, as
// at least one of the three is. So a position moves by up to 1.5 * 2^-12 km, and a distance changes
// by up to 0.000733 km. A wind goes by the square root of the distance, so it changes by half as
// much in proportion, which even at 0.1 km is under 0.00037 km over the distance. The roundings
// from there to `wind_of` come to under 6 * 2^-24 of the wind.
fn limit(site: Place, point: Point) -> F64 {
  distance = max(site.distance_to(point.place), point.radius)
  peak_wind(site, [point]) * (0.00037 / distance + 0.000_000_4)
}

// A site's peak is within the largest of its points' limits.
pub fn expect_within_limit(found: Int, site: Place, track: [Point]) {
  var largest = 0.0
  for point in track { largest = max(largest, limit(site, point)) }
  expect (F64(found) - peak_wind(site, track)).abs() <= 0.5 + largest
}

// How much too far apart the program's positions are, in km.
fn distance_error(site: Place, center: Place) -> F64 {
  (a, b) = (position_of(site), position_of(center))
  (dx, dy, dz) = (F64(a.x) - F64(b.x), F64(a.y) - F64(b.y), F64(a.z) - F64(b.z))
  (dx * dx + dy * dy + dz * dz).sqrt() - site.distance_to(center)
}

// The one with the highest `score`, of many places within about a meter of `start`.
fn nudged(start: Place, edit rng: Rng, score: fn(Place) -> F64) -> Place {
  places = List.filled_by(3000, _ => Region.around(start, 1e-5).draw_place(edit rng))
  places.max_by(place => score(place)) else panic("there are places")
}

// A site, and points at about one distance from it that are as hard as they can be on the limit.
pub fn draw_hard_case(point_count: Size, edit rng: Rng) -> (Place, List<Point>) {
  // Rounding is coarsest around the first of these. The others are at the ends of the ranges.
  starts = [(18.86, 47.15), (90.0, 0.0), (-90.0, 360.0), (0.0, -180.0), (0.0, 0.0)]
  (latitude, longitude) = starts[rng.below(2) * rng.below(starts.size)]
  spread = [0.001, 90.0, 360.0][rng.below(3)]
  var site = Region.around(Place { latitude, longitude }, spread).draw_place(edit rng)
  degrees_apart = [0.001, 10.0.pow(6.5 * rng.float() - 4.0)][rng.below(2)]
  var center = Region.around(site, degrees_apart).draw_place(edit rng)

  // Each end moves by up to a meter, to where its rounding does most to stretch or shrink the gap.
  sign = [1.0, -1.0][rng.below(2)]
  site = nudged(site, edit rng, place => sign * distance_error(place, center))
  center = nudged(center, edit rng, place => sign * distance_error(site, place))

  distance = site.distance_to(center)
  points = List.filled_by(point_count, _ => {
    radii = [0.1, distance + 0.002 * (rng.float() - 0.5), 10.0.pow(5.0 * rng.float() - 1.0)]
    strongest = Point {
      place: center,
      wind: 1000.0,
      radius: radii[rng.below(3)].clamp(0.1, 10_000.0),
    }

    most = peak_wind(site, [strongest])

    // The exact wind is just beyond the limit from a half, so any more error rounds it wrongly.
    fraction = [0.99, rng.float(), rng.float().powi(8)][rng.below(3)]
    half = (most * fraction).floor() + 0.5
    gap = 1.01 * limit(site, Point { ..strongest, wind: 1000.0 * half / most })
    exact = [half + sign * gap, half - sign * gap, most, 1e-12][rng.below(4)]
    Point { ..strongest, wind: (1000.0 * exact / most).clamp(0.0, 1000.0) }
  })

  (site, points)
}

fn found_wind(site: Place, point: Point) -> Int {
  wind_of(TrackPoint(position_of(point.place), point.wind, point.radius).calm_at(position_of(site)))
}

test "every wind's error is within the limit, at any strength, radius and place" (seed: u32) {
  var rng = random.new(seed)
  (site, points) = draw_hard_case(2000, edit rng)
  for point in points { expect_within_limit(found_wind(site, point), site, [point]) }
}

test "the limit on a wind's error is close, since some winds take 90% of it" {
  site = Place { latitude: 18.86421571, longitude: 47.15093965 }
  point = each(
    Point {
      place: Place { latitude: 18.86451646, longitude: 47.15003416 },
      wind: 999.0256,
      radius: 0.1,
    },
    Point {
      place: Place { latitude: 18.8788963, longitude: 47.10603436 },
      wind: 249.9678,
      radius: 4.9,
    },
  )

  found = found_wind(site, point)
  expect_within_limit(found, site, [point])
  expect (F64(found) - peak_wind(site, [point])).abs() > 0.5 + 0.9 * limit(site, point)
}
