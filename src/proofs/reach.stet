// Why the bounds on an area's calm hold for every place in it, after rounding.
part of wind

proof fn calm_rises(point: TrackPoint, near: Position, far: Position) {
  require near.x.abs() <= far.x.abs() <= 2e4,
    near.y.abs() <= far.y.abs() <= 2e4,
    near.z.abs() <= far.z.abs() <= 2e4
  claim 0.0 < point.calm(near.x, near.y, near.z) <= point.calm(far.x, far.y, far.z)

  prove 0.0 <= near.z * near.z <= far.z * far.z <= 5e8
  prove 0.0 <= near.y.mul_add(near.y, near.z * near.z) <= far.y.mul_add(far.y, far.z * far.z) <= 1e9
  prove near.x.mul_add(near.x, near.y.mul_add(near.y, near.z * near.z))
    <= far.x.mul_add(far.x, far.y.mul_add(far.y, far.z * far.z))
    <= 2e9
}

proof fn offset_is_between(center: F32, low: F32, at: F32, high: F32) {
  require center.abs() <= farthest_km, -farthest_km <= low <= at <= high <= farthest_km
  claim (lesser(greater(center, low), high) - center).abs() <= (at - center).abs()
  claim (at - center).abs() <= greater(-(low - center), high - center).abs() <= 2e4

  prove -2e4 <= low - center <= at - center <= high - center <= 2e4
}

proof fn calm_is_between(areas: Areas, k: Int, point: TrackPoint, place: Position) {
  require 0 <= k < area_count, areas.holds(k, place)
  claim 0.0 < areas.least_calm(k, point) <= point.calm_at(place) <= areas.most_calm(k, point)

  (x, y, z) = (point.center.x, point.center.y, point.center.z)
  offset_is_between(x, areas.low_x[k], place.x, areas.high_x[k])
  offset_is_between(y, areas.low_y[k], place.y, areas.high_y[k])
  offset_is_between(z, areas.low_z[k], place.z, areas.high_z[k])
  offset = Position { x: place.x - x, y: place.y - y, z: place.z - z }
  calm_rises(
    point,
    Position {
      x: lesser(greater(x, areas.low_x[k]), areas.high_x[k]) - x,
      y: lesser(greater(y, areas.low_y[k]), areas.high_y[k]) - y,
      z: lesser(greater(z, areas.low_z[k]), areas.high_z[k]) - z,
    },
    offset,
  )
  calm_rises(point, offset, Position {
    x: greater(-(areas.low_x[k] - x), areas.high_x[k] - x),
    y: greater(-(areas.low_y[k] - y), areas.high_y[k] - y),
    z: greater(-(areas.low_z[k] - z), areas.high_z[k] - z),
  })
}

proof fn wind_falls(calm: F32, higher: F32) {
  require 0.0 < calm <= higher
  claim wind_of(calm) >= wind_of(higher)

  prove 1.0 / calm.sqrt().sqrt() + 0.5 >= 1.0 / higher.sqrt().sqrt() + 0.5

  rounding_keeps_order(1.0 / higher.sqrt().sqrt() + 0.5, 1.0 / calm.sqrt().sqrt() + 0.5)
}

proof fn rounding_keeps_order(low: F32, high: F32) {
  require low <= high
  claim low.to_int_clamped(0, max_wind) <= high.to_int_clamped(0, max_wind)
}

proof fn calm_is_positive(point: TrackPoint, place: Position) {
  require place.is_on_earth()
  claim point.calm_at(place) > 0.0

  offset = Position {
    x: place.x - point.center.x,
    y: place.y - point.center.y,
    z: place.z - point.center.z,
  }

  calm_rises(point, offset, offset)
}

// Each of `points` that could give area `k` a calm of `most` or less is one of `chosen`.
spec fn Areas.has_chosen(
  self,
  k: Int,
  chosen: PointSet,
  points: PointSet,
  track: [TrackPoint],
  most: F32,
) -> Bool {
  0 <= k < area_count and every bit in 0..32 {
    if has_bit(points, bit) and not has_bit(chosen, bit) {
      every point in stretch(track, bit) { not (@least_calm(k, point) <= most) }
    }
  }
}

// `most` is harmless, or some point gives all of area `k` a calm that low.
spec fn Areas.gets_at_least(self, k: Int, most: F32, track: [TrackPoint]) -> Bool {
  0 <= k < area_count
    and (identical(most, @harmless_calm[k]) or any point in track { @most_calm(k, point) <= most })
}

proof fn choice_keeps_peak(
  areas: Areas,
  k: Int,
  chosen: PointSet,
  among: PointSet,
  track: [TrackPoint],
  most: F32,
  target: Target,
) {
  require areas.covers(k, target), keeps_peak(among, track, target)
  require areas.gets_at_least(k, most, track), areas.has_chosen(k, chosen, among, track, most)
  claim keeps_peak(chosen, track, target) and is_reached(most, track, target)

  place = target.place
  prove every point in track {
    0.0 < areas.least_calm(k, point) <= point.calm_at(place) <= areas.most_calm(k, point)
  } by {
    calm_is_between(areas, k, point, place)
  }

  prove every point in track {
    if is_peak(point, track, target) { point.calm_at(place) <= most }
  } by {
    if areas.harmless_calm[k] <= point.calm_at(place) {
      wind_falls(areas.harmless_calm[k], point.calm_at(place))
    }
  }
}

proof fn stretch_of(track: [TrackPoint], i: Int) {
  require 0 <= i < track.size

  spec size = (track.size + 31) / 32
  claim 0 <= i / size < 32 and i % size < stretch(track, i / size).size
  claim identical(stretch(track, i / size)[i % size], track[i])
}

// The position of a point that gives `place` the lowest calm.
spec fn strongest(track: [TrackPoint], place: Position) -> Int {
  require track.size > 0, place.is_on_earth()
  claim 0 <= result < track.size
  claim every point in track { track[result].calm_at(place) <= point.calm_at(place) }
  decreases track.size

  last = track.size - 1
  proof calm_is_positive(track[last], place)
  if last == 0 { return 0 }
  earlier = strongest(track[..last], place)
  if track[last].calm_at(place) < track[earlier].calm_at(place) { last } else { earlier }
}

// The lowest calm from the points that are kept gives the wind that all the points would.
pub proof fn kept_points_give_peak(
  calm: F32,
  most: F32,
  points: PointSet,
  track: [TrackPoint],
  target: Target,
) {
  require target.place.is_on_earth(),
    keeps_peak(points, track, target),
    is_reached(most, track, target)
  require is_lowest_calm(calm, most, points, track, target.place)
  claim is_peak_wind(wind_of(calm), track, target)

  place = target.place
  prove every point in track { point.calm_at(place) > 0.0 } by { calm_is_positive(point, place) }
  if track.size > 0 {
    peak = track[strongest(track, place)]
    stretch_of(track, strongest(track, place))
    prove every point in track {
      wind_of(point.calm_at(place)) <= wind_of(peak.calm_at(place))
    } by {
      wind_falls(peak.calm_at(place), point.calm_at(place))
    }

    if is_peak(peak, track, target) { wind_falls(calm, peak.calm_at(place)) }
    if peak.calm_at(place) <= calm { wind_falls(peak.calm_at(place), calm) }
  }
}

pub proof fn no_points_do_no_harm(track: [TrackPoint], target: Target) {
  require target.place.is_on_earth(), keeps_peak(0, track, target)
  claim is_peak_wind(0, track, target)

  if track.size > 0 {
    place = target.place
    peak = track[strongest(track, place)]
    stretch_of(track, strongest(track, place))
    calm_is_positive(peak, place)
    prove every point in track {
      wind_of(point.calm_at(place)) <= wind_of(peak.calm_at(place))
    } by {
      wind_falls(peak.calm_at(place), point.calm_at(place))
    }
  }
}

proof fn harm_is_within_reach(areas: Areas, k: Int, point: TrackPoint, target: Target) {
  require areas.covers(k, target), wind_of(point.calm_at(target.place)) > target.harmless_wind
  claim areas.least_calm(k, point) <= areas.harmless_calm[k]

  calm_is_between(areas, k, point, target.place)
  calm = point.calm_at(target.place)
  if areas.harmless_calm[k] <= calm { wind_falls(areas.harmless_calm[k], calm) }
}
