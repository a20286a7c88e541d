// Damage curves, which say how much of a site's value a wind destroys.
import ./money { Amount }

pub const max_wind = 1000
const million = 1_000_000

// In whole km/h.
pub type Wind = Int where 0 <= it <= max_wind

pub type FourPlaces = Decimal(4)
pub type Percent = FourPlaces where 0 <= it <= 100, "must be from 0 to 100"
type Millionths = u32 where it <= million

pub data Point { wind: Wind, damage: Percent }

// The share that's destroyed at every wind, so that a site needs only one lookup.
// No wind up to `harmless_wind` destroys any.
pub type Curve { shares: [Millionths; max_wind + 1], pub readonly harmless_wind: Wind }

pub type Flaw = repeated(Wind) | falls(Wind) | damage_in_calm

// Joins the points with straight lines. There's no damage below the first, and the last one's
// damage holds for every wind above it.
pub fn Curve.new(take points: List<Point>) -> Curve {
  points.sort_by(point => point.wind)
  var shares: [Millionths; max_wind + 1] = [0; max_wind + 1]
  for i, point in points {
    if point.wind == 0 and point.damage > 0 { fail Flaw.damage_in_calm }
    next = points.get(i + 1) else {
      shares[point.wind..].fill(Millionths(point.damage.units))
      break
    }

    if next.wind == point.wind { fail Flaw.repeated(next.wind) }
    if next.damage < point.damage { fail Flaw.falls(next.wind) }
    for wind in point.wind..next.wind { shares[wind] = share_between(point, next, wind) }
  }

  first_harmful = shares.find_where(share => share > 0) else (max_wind + 1)
  Curve { shares, harmless_wind: first_harmful - 1 }
}

fn share_between(low: Point, high: Point, wind: Int) -> Millionths {
  require low.wind <= wind < high.wind, low.damage <= high.damage

  span = high.wind - low.wind
  rise = (high.damage.units - low.damage.units) * (wind - low.wind)
  Millionths(low.damage.units + (2 * rise + span) / (2 * span))
}

// The damage to a site worth `value`, to the nearest unit.
pub fn Curve.damage(self, value: Amount, wind: Wind) -> Amount {
  claim result <= value
  claim result == (value * @shares[wind] + million / 2) / million

  // The value is taken in two parts, so that neither product needs more than 64 bits.
  share = Int(@shares[wind])
  value / million * share + (value % million * share + million / 2) / million
}
