import random
import ./money { FourPlaces, max_amount }

fn curve_of(points: [(Wind, Percent)]) -> Curve {
  Curve.new(points.map(((wind, damage)) => Point { wind, damage }))
}

test "damage follows straight lines between the points, and is level beyond them" {
  curve = curve_of([(200, 50), (100, 10), (203, 51)])
  expect [0, 99, 100, 150, 200].map(wind => curve.damage(1000, Wind(wind))) == [0, 0, 100, 300, 500]
  expect curve.damage(million, 201) == 503_333 and curve.damage(million, 202) == 506_667
  expect curve.damage(1000, 203) == 510 and curve.damage(1000, max_wind) == 510
}

test "damage is rounded to the nearest unit, at any value" {
  curve = curve_of([(100, 50), (200, 100)])
  expect curve.damage(1, 100) == 1 and curve.damage(0, 200) == 0
  expect curve.damage(max_amount, 200) == max_amount
  expect curve.damage(max_amount - 1, 150) == 749_999_999_999_999_999
}

test "a curve has to rise from no damage in a calm" {
  expect curve_of([(0, 0.0001)]) fails :damage_in_calm
  expect curve_of([(100, 5), (100, 5)]) fails :repeated(100)
  expect curve_of([(100, 5), (120, 4.9999)]) fails :falls(120)
}

test "a stronger wind never does less damage" (points: List<Point>, value: Amount) {
  curve = Curve.new(points) catch _ { return }
  for wind in 0..max_wind {
    expect curve.damage(value, wind) <= curve.damage(value, wind + 1)
  }
}

test "a vector lookup agrees with the plain one on both sides of every km/h" {
  curve = curve_of([(0, 0), (1000, 100)])
  spread = each(0, 1, 30, 31, 32, 62, 200)
  for speed in 1..=max_wind - spread {
    (low, high) = (calm_limits[speed], calm_limits[speed + spread])
    calms = [low.nextafter(F32.infinity()), low, high.nextafter(F32.infinity()), high]
    var found = [i32(0); 4]
    curve.find_shares(calms, speed - 1, speed + spread, edit found)
    for k, calm in calms { expect found[k] == curve.share(wind_of(calm)) }
  }
}

test "a roof is never below its curve" (seed: u32) {
  var rng = random.new(seed), points = List<(Wind, Percent)>(), speed = rng.below(900), percent = 0
  while speed < max_wind and percent <= 90 {
    speed = min(speed + 1 + rng.below([3, 200][rng.below(2)]), max_wind)
    percent += rng.below(10)
    points.push((speed, Percent(FourPlaces(percent))))
  }

  curve = curve_of(points)
  roof = curve.roof()
  for wind in 0..=max_wind {
    expect roof.shares([LaneWind(wind)])[0] >= F32(curve.share(wind))
  }
}
