// Amounts in whole currency units, and how a loss divides among those who bear it.

pub const max_amount = 1_000_000_000_000_000_000

// A term of a contract, or anything up to the whole portfolio's value, such as one storm's damage.
pub type Amount = Int where 0 <= it <= max_amount

// A sum over any number of storms.
pub type Total = i128 where it >= 0

// To the nearest whole number, with halves going up.
pub fn rounded_ratio(dividend: Total, divisor: Total) -> Total {
  require divisor > 0
  claim (2 * result - 1) * divisor <= 2 * dividend < (2 * result + 1) * divisor

  (2 * dividend + divisor) / (2 * divisor)
}

pub type FourPlaces = Decimal(4)
pub type Percent = FourPlaces where 0 <= it <= 100, "must be from 0 to 100"

// A percent's units are millionths, so this many of them are 100%.
pub const hundred_percent = 1_000_000

// `percent` of `amount`, rounded down.
pub fn percent_of(amount: Amount, percent: Percent) -> Amount {
  claim result == percent_rounded_down(amount, percent)

  if percent == 100 { return amount }

  // The amount is taken in two parts, so that neither product needs more than 64 bits.
  amount / hundred_percent * percent.units
    + amount % hundred_percent * percent.units / hundred_percent
}

pub spec fn percent_rounded_down(amount: Int, percent: Percent) -> Int {
  claim if amount >= 0 { 0 <= result <= amount }

  amount * percent.units / 1_000_000
}

// Even with the rounding, neither a percent of an amount nor the rest of it falls as it rises.
pub proof fn percent_rises_slowly(less: Int, more: Int, percent: Percent) {
  require 0 <= less <= more
  claim 0
    <= percent_rounded_down(more, percent) - percent_rounded_down(less, percent)
    <= more - less
}

// The loss from one storm or many, and who bears it.
pub type Loss {
  pub readonly damage: Total,
  pub readonly owner: Total,
  pub readonly insurer: Total,
  pub readonly reinsurer: Total,
}
  claim @owner + @insurer + @reinsurer == @damage

pub fn Loss.zero() -> Loss { Loss { damage: 0, owner: 0, insurer: 0, reinsurer: 0 } }

pub fn Loss.of_parts(owner: Total, insurer: Total, reinsurer: Total) -> Loss {
  Loss { damage: owner + insurer + reinsurer, owner, insurer, reinsurer }
}

// Divides `damage`, of which the insurer pays `insured` and gets `recovered` back.
pub fn Loss.divide(damage: Amount, insured: Amount, recovered: Amount) -> Loss {
  require recovered <= insured <= damage
  claim result.damage == damage and result.reinsurer == recovered
  claim result.insurer + result.reinsurer == insured

  Loss { damage, owner: damage - insured, insurer: insured - recovered, reinsurer: recovered }
}

// What the policies paid, before the insurer got any of it back.
pub fn Loss.insured(self) -> Total { @insurer + @reinsurer }

pub fn Loss.add(edit self, other: Loss) {
  claim @owner == old @owner + other.owner
  claim @insurer == old @insurer + other.insurer
  claim @reinsurer == old @reinsurer + other.reinsurer

  @damage += other.damage
  @owner += other.owner
  @insurer += other.insurer
  @reinsurer += other.reinsurer
}

// What's left of this loss without `part` of it.
pub fn Loss.without(self, part: Loss) -> Loss {
  require part.owner <= @owner, part.insurer <= @insurer, part.reinsurer <= @reinsurer
  claim result.owner + part.owner == @owner and result.insurer + part.insurer == @insurer
  claim result.reinsurer + part.reinsurer == @reinsurer

  Loss {
    damage: @damage - part.damage,
    owner: @owner - part.owner,
    insurer: @insurer - part.insurer,
    reinsurer: @reinsurer - part.reinsurer,
  }
}

// Shares `amount` out in proportion to `weights`. It rounds the running total and not each share,
// so that no unit is lost or made up. The program only needs a few shares, and gets those from
// `share_of`. This is the plain version, which shows that they're part of an exact whole.
pub fn share_out(amount: Amount, weights: [Amount]) -> List<Amount> {
  require amount <= weights.sum() <= max_amount
  claim result.size == weights.size and result.sum() == amount
  claim every i in 0..weights.size { result[i] <= weights[i] }

  claim every i in 0..weights.size {
    result[i]
      == running_share(amount, weights[..i].sum() + weights[i], weights.sum())
        - running_share(amount, weights[..i].sum(), weights.sum())
  }

  // Each share is less than a unit from the exact proportion.
  claim if amount > 0 {
    every i in 0..weights.size {
      (result[i] - 1) * weights.sum() < amount * weights[i] < (result[i] + 1) * weights.sum()
    }
  }

  if amount == 0 { return List.filled(weights.size, 0) }
  whole = weights.sum()
  var shares = List<Amount>(), carry: i128 = 0
  for at, weight in weights {
    invariant 0 <= carry < whole and shares.sum() * whole + carry == amount * weights[..at].sum()
    invariant shares.sum() == running_share(amount, weights[..at].sum(), whole)
    invariant shares.size == at
    invariant every i in 0..at {
      shares[i]
        == running_share(amount, weights[..i].sum() + weights[i], whole)
          - running_share(amount, weights[..i].sum(), whole)
    }

    due = i128(amount) * weight + carry
    share = due / whole
    prove shares.sum() + share == running_share(amount, weights[..at].sum() + weight, whole) by {
      quotient(
        amount * (weights[..at].sum() + weight),
        whole,
        shares.sum() + share,
        due - share * whole,
      )
    }

    shares.push(Amount(share))
    carry = due - share * whole
  }

  shares
}

// What `share_out` gives to one of its weights, from just the sum of those `before` it.
pub fn share_of(amount: Amount, before: Amount, weight: Amount, whole: Amount) -> Amount {
  require amount <= whole, before + weight <= whole
  claim result <= weight
  claim result
    == running_share(amount, before + weight, whole) - running_share(amount, before, whole)
  claim if amount > 0 {
    (result - 1) * whole < amount * weight < (result + 1) * whole
  }

  if amount == 0 { return 0 }
  Amount(i128(amount) * (before + weight) / whole - i128(amount) * before / whole)
}

pub spec fn running_share(amount: Int, weight_so_far: Int, whole: Int) -> Int {
  if amount <= 0 or whole <= 0 { 0 } else { amount * weight_so_far / whole }
}

proof fn quotient(dividend: Int, divisor: Int, times: Int, rest: Int) {
  require 0 <= rest < divisor, times >= 0, dividend == times * divisor + rest
  claim dividend / divisor == times
}
