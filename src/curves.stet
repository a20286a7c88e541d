// Damage curves, which say how much of a site's value a wind destroys.
import ./money { Amount, Percent }
import ./wind { LaneWind, Wind, calm_limits, estimate, max_estimated_wind, max_wind, wind_of }

const million = 1_000_000

pub type Millionths = i32 where 0 <= it <= million

pub data Point { wind: Wind, damage: Percent }

// The share that's destroyed at every wind, so that a site needs only one lookup.
// No wind up to `harmless_wind` destroys any.
pub type Curve { shares: [Millionths; max_wind + 1], pub readonly harmless_wind: Wind }
  claim every speed in 0..=@harmless_wind { @shares[speed] == 0 }

pub type Flaw = repeated(Wind) | falls(Wind) | damage_in_calm

// Joins the points with straight lines. There's no damage below the first, and the last one's
// damage holds for every wind above it.
pub fn Curve.new(take points: List<Point>) -> Curve {
  points.sort_by(point => point.wind)
  var shares: [Millionths; max_wind + 1] = [0; max_wind + 1]
  for i, point in points {
    if point.wind == 0 and point.damage > 0 { fail Flaw.damage_in_calm }
    next = points.get(i + 1) else {
      shares[point.wind..].fill(Millionths(point.damage.units))
      break
    }

    if next.wind == point.wind { fail Flaw.repeated(next.wind) }
    if next.damage < point.damage { fail Flaw.falls(next.wind) }
    for wind in point.wind..next.wind { shares[wind] = share_between(point, next, wind) }
  }

  first_harmful = shares.find_where(share => share > 0) else (max_wind + 1)
  Curve { shares, harmless_wind: first_harmful - 1 }
}

fn share_between(low: Point, high: Point, wind: Int) -> Millionths {
  require low.wind <= wind < high.wind, low.damage <= high.damage

  span = high.wind - low.wind
  rise = (high.damage.units - low.damage.units) * (wind - low.wind)
  Millionths(low.damage.units + (2 * rise + span) / (2 * span))
}

// The damage to a site worth `value`, to the nearest unit. This is the plain rule, which tests hold
// the vector code in tiles.stet to.
pub fn Curve.damage(self, value: Amount, wind: Wind) -> Amount {
  claim result <= value
  claim result == damage_of(value, @shares[wind])

  // The value is taken in two parts, so that neither product needs more than 64 bits.
  share = Int(@shares[wind])
  value / million * share + (value % million * share + million / 2) / million
}

pub spec fn damage_of(value: Int, share: Millionths) -> Int {
  claim if value >= 0 { 0 <= result <= value }

  (value * share + million / 2) / million
}

// A curve that's nowhere below any of `all`.
pub fn Curve.above(all: [Curve]) -> Curve {
  var top = Curve { shares: [0; max_wind + 1], harmless_wind: max_wind }
  for curve in all {
    for speed, share in curve.shares { top.shares[speed] = max(top.shares[speed], share) }
    top.harmless_wind = min(top.harmless_wind, curve.harmless_wind)
  }

  top
}

pub inline fn Curve.share(self, speed: Wind) -> Millionths { @shares[speed] }

// Straight lines that are nowhere below a curve, few enough that a vector instruction can choose
// among them. Line n covers the 8 winds from `base + 8 * n`, and the last one all the rest.
pub type Roof { base: Wind, starts: [F32; window_size], slopes: [F32; window_size] }

pub fn Curve.roof(self) -> Roof {
  var roof = Roof { base: @harmless_wind, starts: [0.0; window_size], slopes: [0.0; window_size] }
  for n in 0..window_size {
    first = min(roof.base + 8 * n, max_wind)
    shares = if n == window_size - 1 { @shares[first..] } else { @shares[first..].first_items(8) }
    slope = if shares.size == 8 and n < window_size - 1 {
      max(shares[7] - shares[0], 0) / 7
    } else {
      0
    }

    var start = 0
    for step, share in shares { start = max(start, share - slope * step) }
    (roof.starts[n], roof.slopes[n]) = (F32(start), F32(slope))
  }

  roof
}

// At least the curve's share at each of `winds`, in millionths.
pub inline fn Roof.shares<n>(self, winds: [LaneWind; n]) -> [F32; n] {
  var shares = [F32(0); n]
  for k in 0..n {
    above = max(i32(winds[k]) - i32(@base), 0)
    line = u32(min(above >> 3, window_size - 1))
    shares[k] = @slopes[line].mul_add(F32(above & 7), @starts[line])
  }

  shares
}

// How many winds' shares a vector instruction can choose among.
const window_size = 32

// Sets each of `found` to the share that's destroyed at that one of `calms`, whose winds are all
// from `lowest` to `highest`.
pub inline fn Curve.find_shares<n>(
  self,
  calms: [F32; n],
  lowest: Wind,
  highest: Wind,
  edit found: [i32; n],
) {
  if highest > max_estimated_wind {
    var winds = [u32(0); n]
    for k in 0..n { winds[k] = u32(wind_of(calms[k])) }
    for k in 0..n { found[k] = @shares[winds[k]] }
    return
  }

  var base = min(lowest, highest)
  var shares = @window_shares(calms, base)
  while base + window_size <= highest {
    base += window_size - 1
    higher = @window_shares(calms, base)
    limit = calm_limits[base]
    for k in 0..n {
      shares[k] = if calms[k] <= limit { higher[k] } else { shares[k] }
    }
  }

  found = shares
}

// The shares at the calms whose winds are in the window that starts at `base`.
inline fn Curve.window_shares<n>(self, calms: [F32; n], base: Int) -> [i32; n] {
  require 0 <= base <= max_estimated_wind

  var window = [i32(0); window_size], next_limits = [F32(0); window_size]
  for w in 0..window_size {
    (window[w], next_limits[w]) = (@shares[base + w], calm_limits[base + w + 1])
  }

  var shares = [i32(0); n]
  for k in 0..n {
    below = u32(estimate(calms[k], F32(base)).to_int_clamped(0, window_size - 2))
    shares[k] = window[if calms[k] <= next_limits[below] { below + 1 } else { below }]
  }

  shares
}
