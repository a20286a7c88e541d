// The insured sites, and what a storm does to each account that owns them.
import masks
import ./contracts { Policy }
import ./curves { Curve, Millionths, part_of }
import ./money { Amount, max_amount }
import ./survey { Survey }
import ./tiles { Layout, Site, Tile, TileShares }
import ./wind { TrackPoint }

pub data Account { name: Text, policy: Policy }

pub type Portfolio {
  pub readonly account_names: List<Text>,
  pub readonly site_count: Size,
  pub readonly value: Amount,
  policies: List<Policy>,
  curves: List<Curve>,
  layout: Layout,
  survey: Survey,
}

// What one storm does to one account, and how much of that its policy pays.
pub data Claim { account: Size, damage: Amount, insured: Amount } where insured <= damage

pub fn Portfolio.new(
  take accounts: List<Account>,
  take curves: List<Curve>,
  sites: [Site],
) -> Portfolio {
  require sites.sum(site => site.value) <= max_amount
  require every site in sites { site.account < accounts.size and site.curve < curves.size }

  Portfolio {
    account_names: accounts.map(account => account.name),
    site_count: sites.size,
    value: sites.sum(site => site.value),
    policies: accounts.map(account => account.policy),
    layout: Layout.new(sites, curves),
    survey: Survey.new(sites.chunks(1 << 16).list(), curves),
    curves,
  }
}

// The storm does no more damage than this.
pub fn Portfolio.ceiling(self, track: [TrackPoint]) -> Amount { @survey.ceiling(track, @curves) }

// Room to add up a storm's damage by account. It's empty between storms, so that a storm takes time
// only for the accounts that it hits. `hit` has a bit for each account.
pub type Tally { damage: List<Amount>, hit: List<u64> }

pub fn Portfolio.new_tally(self) -> Tally {
  Tally {
    damage: List.filled(@policies.size, 0),
    hit: List.filled(@policies.size.ceil_div(64), u64(0)),
  }
}

// Returns a claim for each account that the storm damages, in the order of `account_names`.
pub fn Portfolio.claims(self, track: [TrackPoint], edit tally: Tally) -> List<Claim> {
  @layout.strike(track, @curves, (tile, shares) => tally.add(tile, shares))

  var claims = List<Claim>()
  for word in 0..tally.hit.size {
    var bits = replace(edit tally.hit[word], 0)
    while bits != 0 {
      account = 64 * word + masks.first_set_bit(bits)
      bits = masks.clear_first_set_bit(bits)
      damage = replace(edit tally.damage[account], 0)
      claims.push(Claim { account, damage, insured: @policies[account].payment(damage) })
    }
  }

  claims
}

fn Tally.add(edit self, tile: Tile, shares: TileShares) {
  // There's no branch, since it's hard to predict which sites near a storm's edge are damaged.
  for k, account in tile.accounts {
    damage = part_of(tile.values[k], Millionths(shares[k]))
    @damage[account] += damage
    @hit[account / 64] |= u64(damage > 0) << Int(account % 64)
  }
}
