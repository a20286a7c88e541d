// A site's damage is rounded by one multiply-add, which the prover can't follow exactly. It gives
// the plain rule's unit if the site's value in millions is too high, but by less than a millionth
// of a unit. This tries every value that isn't kept as whole millions.
import io
import parallel
import ../src/tiles { Site }
import ../src/wind { Position }

const million = 1_000_000

fn is_just_too_high(value: Int) -> Bool {
  site = Site { position: Position { x: 0.0, y: 0.0, z: 0.0 }, value, account: 0, curve: 0 }
  stake = site.whole() else return false
  excess = stake.millions().mul_add(1e6, -F64(value))
  0.0 < excess < 0.999e-6
}

fn main() -> u8 {
  wrong = parallel.filled_by(2000, m => {
    var count = 0
    for value in m * million + 1..=(m + 1) * million { count += Int(not is_just_too_high(value)) }
    count
  })

  if wrong.sum() > 0 {
    return io.report(1, "{wrong.sum()} values may round the wrong way")
  }

  0
}
