import random
import ./curves { Millionths, Point }
import ./helpers/places { Region, position_of }
import ./model
import ./precision
import ./wind { Radius }

const km_per_degree = 111.195

// Each km/h destroys a thousandth of a site, and each site is its own account.
fn peaks(places: [Position], track: [TrackPoint]) -> List<Int> {
  curve = Curve.new([Point { wind: 0, damage: 0 }, Point { wind: 1000, damage: 100 }])
  sites = List.filled_by(places.size, i => {
    Stake { position: places[i], worth: 1000, account: u32(i), curve: 0 }
  })

  var slots = List.filled(places.size, [empty_slot; batch_size])
  var touched = List.filled(places.size, u8(0))
  Layout.new(sites, [curve]).strike([track], [curve], edit slots, edit touched)
  slots.map(slot => (slot[0] - empty_slot).to_int() else panic("damage is finite"))
}

fn km_east(km: F64) -> Position { Position.at(0.0, km / km_per_degree) }

test "the wind is full within the radius, and halves at four times that" {
  sites = [0.0, 15.0, 30.0, 120.0, 480.0].map(km => km_east(km))
  expect peaks(sites, [TrackPoint(km_east(0.0), 200.0, 30.0)]) == [200, 200, 200, 100, 50]
}

test "the peak comes from the strongest wind, which needn't be the nearest point's" {
  track = [TrackPoint(km_east(0.0), 90.0, 30.0), TrackPoint(km_east(120.0), 240.0, 30.0)]
  expect peaks([km_east(0.0)], track) == [120]
}

test "distances cross the date line and the poles" {
  track = [TrackPoint(Position.at(0.0, 179.9), 200.0, 30.0)]
  expect peaks([Position.at(0.0, -179.9), Position.at(0.0, 180.1)], track) == [200, 200]
  expect peaks([Position.at(89.9, 0.0)], [TrackPoint(Position.at(89.9, 180.0), 99.0, 30.0)]) == [99]
}

test "a site at a point's center gets its wind, at the least and greatest wind and radius" {
  here = km_east(0.0)
  radius: Radius = each(0.1, 10_000.0)
  expect peaks([here], [TrackPoint(here, 1000.0, radius)]) == [1000]
  expect peaks([here], [TrackPoint(here, each(0.0, 1e-300, 0.4), radius)]) == [0]
  expect peaks([here], []) == [0]
}

test "every lane has the plain formula's peak, to the nearest km/h" (seed: u32, points: u8) {
  var rng = random.new(seed)
  middle = Region { south: -85.0, west: -170.0, height: 170.0, width: 500.0 }.draw_place(edit rng)
  region = Region.around(middle, 4.0)
  sites = List.filled_by(4 * tile_size, _ => region.draw_place(edit rng))
  track = List.filled_by(points % 12, _ => model.Point {
    place: region.draw_place(edit rng),
    wind: rng.float() * 350.0,
    radius: 5.0 + rng.float() * 100.0,
  })

  found = peaks(
    sites.map(site => position_of(site)),
    track.map(point => TrackPoint(position_of(point.place), point.wind, point.radius)),
  )

  for i, site in sites { precision.expect_within_limit(found[i], site, track) }
}

test "a value in millions gives the nearest unit of damage, even within a millionth of a half" (
  drawn: u32,
  share: Millionths,
) {
  // The last six digits of the product decide the rounding, and a share of 999,999 can give any.
  top = max_inexact_value - million
  for (value, millionths) in [
    (drawn % max_inexact_value, Int(share)),
    (top + 499_999, 999_999),
    (top + 500_000, 999_999),
    (top + 500_001, 999_999),
    (drawn % max_inexact_value, 500_000),
  ] {
    stake = Stake { position: km_east(0.0), worth: u32(value), account: 0, curve: 0 }
    damage = stake.millions().mul_add(F64(millionths), 2.0.powi(52)) - 2.0.powi(52)
    expect damage == F64((value * millionths + million / 2) / million)
  }
}
