// The insured sites, and what a storm does to each account that owns them.
import masks
import ./contracts { Policy }
import ./curves { Curve, Wind }
import ./money { Amount, max_amount }
import ./neighbors { Spot }
import ./wind { Bounds, Position, Sieve, Tile, TileWinds, TrackPoint, tile_size }

pub data Account { name: Text, policy: Policy }

// `account` and `curve` are positions in the portfolio's lists.
pub data Site { position: Position, value: Amount, account: u32, curve: u32 }

// A site without its position, so that the busiest loop reads half as much.
data Stake { value: Amount, account: u32, curve: u32 }

// A region is this many tiles in a row, which a distant storm can pass over all at once.
const region_size = 16

// Tile t holds the positions of the sites from t * tile_size on, and bounds t is the box around
// them.
pub type Portfolio {
  pub readonly account_names: List<Text>,
  policies: List<Policy>,
  curves: List<Curve>,
  stakes: List<Stake>,
  tiles: List<Tile>,
  bounds: List<Bounds>,
  regions: List<Bounds>,
}

// What one storm does to one account, and how much of that its policy pays.
pub data Claim { account: Size, damage: Amount, insured: Amount } where insured <= damage

pub fn Portfolio.new(
  take accounts: List<Account>,
  take curves: List<Curve>,
  take sites: List<Site>,
) -> Portfolio {
  require sites.sum(site => site.value) <= max_amount
  require every site in sites { site.account < accounts.size and site.curve < curves.size }

  var spots = List.filled_by(sites.size, i => Spot { position: sites[i].position, item: u32(i) })
  neighbors.group(edit spots, tile_size)
  sites = spots.map(spot => sites[spot.item])
  Portfolio {
    account_names: accounts.map(account => account.name),
    policies: accounts.map(account => account.policy),
    stakes: sites.map(site => Stake {
      value: site.value,
      account: site.account,
      curve: site.curve,
    }),
    tiles: sites.chunks(tile_size).map(group => Tile.new(group.map(site => site.position))),
    bounds: sites.chunks(tile_size).map(group => bounds_of(group, curves)),
    regions: sites.chunks(region_size * tile_size).map(group => bounds_of(group, curves)),
    curves,
  }
}

fn bounds_of(sites: [Site], curves: [Curve]) -> Bounds {
  harmless_wind =
    sites.map(site => curves[site.curve].harmless_wind).min() else panic("a group has a site")
  Bounds.new(sites.map(site => site.position), harmless_wind)
}

pub fn Portfolio.site_count(self) -> Size { @stakes.size }

pub fn Portfolio.value(self) -> Amount { @stakes.sum(stake => stake.value) }

// Room to add up a storm's damage by account. It's empty between storms, so that a storm takes time
// only for the accounts that it hits. `hit` has a bit for each account.
pub type Tally { damage: List<Amount>, hit: List<u64> }

pub fn Portfolio.new_tally(self) -> Tally {
  Tally {
    damage: List.filled(@policies.size, 0),
    hit: List.filled(@policies.size.ceil_div(64), u64(0)),
  }
}

// Returns a claim for each account that the storm damages, in the order of `account_names`.
pub fn Portfolio.claims(self, track: [TrackPoint], edit tally: Tally) -> List<Claim> {
  sieve = Sieve.new(track)
  var winds: TileWinds = [0; tile_size], near = List<TrackPoint>()
  for r, region in @regions {
    sieve.select(region, edit near)
    if near.is_empty() { continue }
    for t in r * region_size..min((r + 1) * region_size, @tiles.size) {
      sieve.select(@bounds[t], edit near)
      if near.is_empty() { continue }
      @tiles[t].find_peaks(near, edit winds)
      tally.add(@stakes[t * tile_size..].first_items(tile_size), @curves, winds)
    }
  }

  var claims = List<Claim>()
  for word in 0..tally.hit.size {
    var bits = replace(edit tally.hit[word], 0)
    while bits != 0 {
      account = 64 * word + masks.first_set_bit(bits)
      bits = masks.clear_first_set_bit(bits)
      damage = replace(edit tally.damage[account], 0)
      claims.push(Claim { account, damage, insured: @policies[account].payment(damage) })
    }
  }

  claims
}

fn Tally.add(edit self, stakes: [Stake], curves: [Curve], winds: TileWinds) {
  require stakes.size <= tile_size

  // There's no branch, since it's hard to predict which sites near a storm's edge are damaged.
  for lane, stake in stakes {
    damage = curves[stake.curve].damage(stake.value, winds[lane])
    @damage[stake.account] += damage
    @hit[stake.account / 64] |= u64(damage > 0) << Int(stake.account % 64)
  }
}
