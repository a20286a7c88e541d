// The insured sites, and what a storm does to each account that owns them.
import bitset { BitSet }
import ./contracts { Policy }
import ./curves { Curve, Wind }
import ./money { Amount, max_amount }
import ./wind { Bounds, Position, Sieve, Tile, TileWinds, TrackPoint, corners, tile_size }

pub data Account { name: Text, policy: Policy }

// `account` and `curve` are positions in the portfolio's lists.
pub data Site { position: Position, value: Amount, account: u32, curve: u32 }

// Tile t holds the positions of the sites from t * tile_size on, and bounds t is the box around
// them.
pub type Portfolio {
  pub readonly accounts: List<Account>,
  curves: List<Curve>,
  sites: List<Site>,
  tiles: List<Tile>,
  bounds: List<Bounds>,
}

// What one storm does to one account, and how much of that its policy pays.
pub data Claim { account: Size, damage: Amount, insured: Amount } where insured <= damage

pub fn Portfolio.new(
  take accounts: List<Account>,
  take curves: List<Curve>,
  take sites: List<Site>,
) -> Portfolio {
  require sites.sum(site => site.value) <= max_amount
  require every site in sites { site.account < accounts.size and site.curve < curves.size }

  group_neighbors(edit sites)
  var tiles = List<Tile>(), bounds = List<Bounds>()
  for group in sites.chunks(tile_size) {
    positions = group.map(site => site.position)
    harmless_wind =
      group.map(site => curves[site.curve].harmless_wind).min() else panic("a tile has a site")
    tiles.push(Tile.new(positions))
    bounds.push(Bounds.new(positions, harmless_wind))
  }

  Portfolio { accounts, curves, sites, tiles, bounds }
}

// Orders the sites so that each tile's are close together, by halving them across their longest
// side.
fn group_neighbors(edit sites: [Site]) {
  if sites.size <= tile_size { return }
  (low, high) = corners(sites.map(site => site.position))
  (x, y, z) = (high.x - low.x, high.y - low.y, high.z - low.z)
  sites.sort_by_int(site => {
    along = if x >= y and x >= z {
      site.position.x
    } else if y >= z {
      site.position.y
    } else {
      site.position.z
    }

    Int(along.ordered_bits())
  })

  middle = sites.size.ceil_div(2 * tile_size) * tile_size
  group_neighbors(edit sites[..middle])
  group_neighbors(edit sites[middle..])
}

pub fn Portfolio.site_count(self) -> Size { @sites.size }

pub fn Portfolio.value(self) -> Amount { @sites.sum(site => site.value) }

// Room to add up a storm's damage by account. It's empty between storms, so that a storm takes time
// only for the accounts that it hits.
pub type Tally { damage: List<Amount>, hit: BitSet }

pub fn Portfolio.new_tally(self) -> Tally {
  Tally { damage: List.filled(@accounts.size, 0), hit: BitSet.new() }
}

// Returns a claim for each account that the storm damages, in the order of `accounts`.
pub fn Portfolio.claims(self, track: [TrackPoint], edit tally: Tally) -> List<Claim> {
  sieve = Sieve.new(track)
  var winds: TileWinds = [0; tile_size], near = List<TrackPoint>()
  for t, bounds in @bounds {
    sieve.select(bounds, edit near)
    if near.is_empty() { continue }
    @tiles[t].find_peaks(near, edit winds)
    @add_damage(@sites[t * tile_size..].first_items(tile_size), winds, edit tally)
  }

  var claims = List<Claim>()
  for account in tally.hit.iter() {
    damage = replace(edit tally.damage[account], 0)
    claims.push(Claim { account, damage, insured: @accounts[account].policy.payment(damage) })
  }

  tally.hit.clear()
  claims
}

fn Portfolio.add_damage(self, sites: [Site], winds: TileWinds, edit tally: Tally) {
  require sites.size <= tile_size

  for lane, site in sites {
    damage = @curves[site.curve].damage(site.value, Wind(winds[lane]))
    if damage > 0 {
      tally.damage[site.account] += damage
      tally.hit.add(site.account)
    }
  }
}
