// The ceilings and the lookup of shares estimate a wind from its calm's bits, which the prover
// can't follow. This tries every calm, from below a 1000 km/h wind's to above a harmless one's.
import io
import parallel
import ../src/curves { Curve, Point }
import ../src/wind { wind_at_least, wind_at_most, wind_of }

const lanes = 64
const part_size = 1 << 20

// Tries the calms whose bits start at `first`. The lookup gets a range of winds that's too wide by
// `slack` at each end, so that a wind falls anywhere in its window.
simd fn are_right(first: Int, slack: Int, curve: Curve) -> Bool {
  var calms = [F32(0); lanes], shares = [i32(0); lanes], wrong = 0
  for k in 0..lanes { calms[k] = F32.from_bits(u32(first + k)) }
  lowest = max(wind_at_least(calms[lanes - 1]) - slack, 0)
  highest = min(wind_at_most(calms[0]) + slack, wind.max_wind)
  curve.find_shares(calms, lowest, highest, edit shares)
  for k, calm in calms {
    speed = wind_of(calm)
    wrong += Int(not (wind_at_least(calm) <= speed <= wind_at_most(calm)))
    wrong += Int(shares[k] != curve.share(speed))
  }

  wrong == 0
}

fn main() -> u8 {
  curve = Curve.new([Point { wind: 0, damage: 0 }, Point { wind: 1000, damage: 100 }])
  (low, high) = (Int(F32(1e-13).bits()), Int(F32(1000.0).bits()))
  passed = parallel.filled_by((high - low).ceil_div(part_size), part => {
    for run in 0..part_size / lanes {
      first = low + part * part_size + run * lanes
      if not (are_right(first, 0, curve) and are_right(first, run % 71, curve)) { return false }
    }

    true
  })

  if passed.find(false) is some(part) {
    return io.report(1, "a wind is wrong soon after the calm with bits {low + part * part_size}")
  }

  0
}
