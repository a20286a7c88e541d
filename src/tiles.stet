// Lays sites out in tiles of neighbors, and adds up the damage that storms do to them.
part strike, proofs/tiles

import masks
import parallel
import ./curves { Curve, Millionths, Roof, damage_of }
import ./money { Amount }
import ./neighbors { Spot }
import ./wind {
  Area, Areas, LaneWind, PointSet, Position, Reach, TrackPoint, area_count, corners, each_bit,
  is_lowest_calm, is_peak_wind, is_reached, keeps_peak, Target,
}

pub const tile_size = 64

// How many storms are run side by side.
pub const batch_size = 8

// `account` and `curve` are positions in the portfolio's lists.
pub data Site { position: Position, value: Amount, account: u32, curve: u32 }

// Spare lanes are worth nothing, and stand where the last site does. A site's `millions` times a
// share in millionths, to the nearest unit, is exactly its damage.
type Tile {
  x: [F32; tile_size],
  y: [F32; tile_size],
  z: [F32; tile_size],
  millions: [F64; tile_size],
  accounts: [u16; tile_size],
}

type Lane = Int where 0 <= it < tile_size
type TileShares = [i32; tile_size]

// Item 8 * k + s is the share of site k that storm s destroys, in millionths.
type BatchShares = [i32; tile_size * batch_size]

const million = 1_000_000
const max_inexact_value = 2_000_000_000
const max_whole_millions = 1_000_000_000

// All or part of a site, in less room. `worth` is its value, or with the top bit set, how many
// whole millions that is.
pub type Stake {
  pub readonly position: Position,
  worth: u32,
  pub account: u32,
  pub readonly curve: u32,
}
  claim @position.is_on_earth()
  claim @worth <= max_inexact_value or in_millions <= @worth <= in_millions + max_whole_millions

pub spec fn Stake.in_account(self, account: u32) -> Stake { Stake { ..self, account } }

const in_millions: u32 = 1 << 31

// The site as one stake, unless it's too valuable for that.
pub inline fn Site.whole(self) -> Stake? {
  require @position.is_on_earth()
  claim if result is some(stake) { stake.is_part_of(self) and stake.value() == @value }

  if @value > max_inexact_value { return none }
  Stake { position: @position, worth: u32(@value), account: @account, curve: @curve }
}

// All of the parts but one are whole millions, whose damage needs no rounding.
pub fn Site.parts(self) -> List<Stake> {
  require @position.is_on_earth()
  claim every stake in result { stake.is_part_of(self) }
  claim result.sum(stake => stake.value()) == @value
  claim every share: Millionths {
    result.sum(stake => damage_of(stake.value(), share)) == damage_of(@value, share)
  }

  var stakes = List<Stake>(), rest = @value
  while rest > max_inexact_value {
    invariant stakes.sum(stake => stake.value()) + rest == @value
    invariant every share: Millionths {
      stakes.sum(stake => damage_of(stake.value(), share)) + damage_of(rest, share)
        == damage_of(@value, share)
    }

    millions = min(rest / million, max_whole_millions)
    stakes.push(Stake {
      position: @position,
      worth: in_millions + u32(millions),
      account: @account,
      curve: @curve,
    })

    rest -= millions * million
  }

  stakes.push(Stake { position: @position, worth: u32(rest), account: @account, curve: @curve })
  stakes
}

pub spec fn Stake.is_part_of(self, site: Site) -> Bool {
  identical(@position, site.position) and @account == site.account and @curve == site.curve
}

pub inline fn Stake.value(self) -> Amount {
  if @worth >= in_millions { Int(@worth - in_millions) * million } else { @worth }
}

// A whole number of millions is exact. Any other value is raised by up to 2^-51 of itself, which
// makes a damage that ends in a half round up. That adds under a millionth of a unit, so it changes
// no other rounding.
pub inline fn Stake.millions(self) -> F64 {
  // Times any share, it's within rounding of the plain rule's damage, and doesn't round to more
  // than the stake is worth.
  claim every share: Millionths {
    result.mul_add(F64(share), -F64(damage_of(@value(), share))).abs() <= 0.50001
  }

  claim every share: Millionths { result.mul_add(F64(share), -F64(@value())) < 0.5 }
  claim result >= 0.0 and (result > 0.0) == (@value() > 0)

  if @worth >= in_millions { return F64(@worth - in_millions) }
  F64(@worth) / 1e6 * (1.0 + F64.epsilon())
}

// Either all of a region's sites have one curve, or there's a list of them for each tile.
type RegionCurves = shared_curve(u32) | mixed(List<[u32; tile_size]>)

// Up to 16 neighboring tiles.
type Region { tile_areas: Areas, first_tile: Size, end_tile: Size, curves: RegionCurves }

inline fn Region.tile_count(self) -> Int { @end_tile - @first_tile }

// District d has the areas of the regions from 16 * d on.
pub type Layout {
  tiles: List<Tile>,
  regions: List<Region>,
  districts: List<Areas>,
  sites_by_tile: ProofOnly<List<List<Stake>>> = proof_only([]),
}
  claim @tiles.size == @sites_by_tile.size
    and every t, tile in @tiles { tile.has(@sites_by_tile[t]) }

  // Each tile is in one region, which has its sites' curves.
  claim @tiles.size == tiles_before(@regions.size, @regions)
  claim every r, region in @regions {
    region.first_tile == tiles_before(r, @regions) and region.has_curves_of(@sites_by_tile)
  }

pub spec fn Layout.stakes(self) -> [Stake] { @sites_by_tile.flat_map(sites => sites) }

// Lane k has site k, and the spare lanes are the last site with no value.
spec fn Tile.has(self, sites: [Stake]) -> Bool {
  1 <= sites.size <= tile_size and every k in 0..tile_size {
    site = sites[min(k, sites.size - 1)]
    identical(@x[k], site.position.x)
      and identical(@y[k], site.position.y)
      and identical(@z[k], site.position.z)
      and @accounts[k] == site.account
      and identical(@millions[k], if k < sites.size { site.millions() } else { 0.0 })
  }
}

spec fn tiles_before(r: Int, regions: [Region]) -> Int { regions.get(r - 1)?.end_tile else 0 }

spec fn Region.has_curves_of(self, sites_by_tile: [List<Stake>]) -> Bool {
  @first_tile <= @end_tile <= sites_by_tile.size and every t in 0..@tile_count() {
    sites = sites_by_tile[@first_tile + t]
    every k in 0..min(sites.size, tile_size) { curve_at(@curves, t, k) == sites[k].curve }
  }
}

// A curve gets tiles of its own if it has at least one in this many sites. Those are much quicker,
// but a rare curve's would be spread too widely.
const rarest_own_curve = 32

pub fn Layout.new(sites: [Stake], all_curves: [Curve]) -> Layout {
  claim result.is_for(all_curves)
  claim is_permutation(result.stakes(), sites)

  var counts = List.filled(all_curves.size, 0)
  for site in sites { counts[site.curve] += 1 }

  // There's a group for each curve, and a last one for the sites of rare curves.
  is_common = counts.map(count => count > 0 and count * rarest_own_curve >= sites.size)
  var layout = Layout { tiles: [], regions: [], districts: [] }, areas = List<Area>()
  layout.tiles.reserve_exact(sites.size / tile_size + rarest_own_curve + 1)
  var spots = List<Spot>(), own = List<Stake>()
  for curve in 0..all_curves.size + 1 {
    invariant layout.has_areas(areas, all_curves)
    invariant every stake: Stake {
      layout.stakes().count_of(stake)
        == if group_of(stake, is_common) < curve { sites.count_of(stake) } else { 0 }
    }

    if curve < all_curves.size and not is_common[curve] { continue }
    is_member = List.filled_by(counts.size, c => if curve < counts.size {
      c == curve
    } else {
      not is_common[c]
    })

    find_spots(sites, is_member, counts, edit spots)
    neighbors.group(edit spots, tile_size)
    spec earlier = layout.stakes()
    var start = 0
    while start < spots.size {
      invariant every stake: Stake {
        layout.stakes().count_of(stake)
          == earlier.count_of(stake) + times_at(spots[..start], stake, sites)
      }

      end = min(start + area_count * tile_size, spots.size)
      gather(sites, spots[start..end], edit own)
      areas.push(layout.add_region(own, all_curves))
      start = end
    }
  }

  layout.districts = List.filled_by(
    areas.size.ceil_div(area_count),
    d => Areas.new(areas.chunk_up_to(d, area_count)),
  )
  prove every r, area in areas {
    every target: Target {
      if area.covers(target) {
        layout.districts[r / area_count].covers(r % area_count, target)
      }
    }
  }

  layout
}

// Sets `spots` to the sites whose curves are chosen. `counts` says how many each curve has.
fn find_spots(sites: [Stake], is_chosen: [Bool], counts: [Int], edit spots: List<Spot>) {
  proved require every count in counts { count >= 0 }
  proved require every site in sites { (counts.get(site.curve) else 0) > 0 }
  claim every stake: Stake {
    times_at(spots, stake, sites)
      == if is_chosen.get(stake.curve) == true { sites.count_of(stake) } else { 0 }
  }

  var total = 0, found = 0
  for curve, count in counts {
    invariant total >= 0
      and (total > 0 or every c in 0..curve { counts[c] == 0 or is_chosen.get(c) == false })

    total += if is_chosen[curve] { count } else { 0 }
  }

  spots.clear()
  if total == 0 { return }

  // There's no branch, since the curves come in no order.
  spots.reserve_exact(total + total / 8 + 1)
  spots.grow_to(total + 1, Spot { position: sites[0].position, item: 0 })
  for i, site in sites {
    invariant 0 <= found <= spots.size
    invariant every stake: Stake {
      times_at(spots[..found], stake, sites)
        == if is_chosen.get(stake.curve) == true { sites[..i].count_of(stake) } else { 0 }
    }

    spots[found] = Spot { position: site.position, item: u32(i) }
    found += Int(is_chosen[site.curve])
  }

  spots.truncate(found)
}

// Sets `found` to the sites of `spots`.
fn gather(sites: [Stake], spots: [Spot], edit found: List<Stake>) {
  claim found.size == spots.size
    and every stake: Stake { found.count_of(stake) == times_at(spots, stake, sites) }

  found.clear()
  for spot in spots { found.push(sites[spot.item]) }
}

fn Layout.add_region(edit self, sites: [Stake], all_curves: [Curve]) -> Area {
  require 1 <= sites.size <= area_count * tile_size
  claim @regions.size == (old @regions).size + 1
    and identical(@regions[..@regions.size - 1], old @regions)
  claim @tiles.size >= (old @tiles).size and identical(@tiles[..(old @tiles).size], old @tiles)
  claim @regions[@regions.size - 1].is_inside(result, @tiles, all_curves)
  claim identical(@stakes(), (old self).stakes() + sites)

  groups = List.filled_by(sites.size.ceil_div(tile_size), t => sites.chunk_up_to(t, tile_size))
  region_curves: RegionCurves = if sites.all(site => site.curve == sites[0].curve) {
    :shared_curve(sites[0].curve)
  } else {
    :mixed(groups.map(group => curves_by_lane(group)))
  }

  areas = groups.map(group => area_of(group, all_curves))
  first_tile = @tiles.size
  for group in groups { @tiles.push(Tile.new(group)) }

  proof groups_join_up(groups, sites, groups.size)
  @sites_by_tile = proof_only(@sites_by_tile + groups.map(group => copy group))
  @regions.push(Region {
    tile_areas: Areas.new(areas),
    first_tile,
    end_tile: @tiles.size,
    curves: region_curves,
  })

  Area.around(areas)
}

fn curves_by_lane(sites: [Stake]) -> [u32; tile_size] {
  claim every k in 0..tile_size {
    result[k] == sites[if k < sites.size { k } else { 0 }].curve
  }

  var lanes = [sites[0].curve; tile_size]
  for k, site in sites { lanes[k] = site.curve }
  lanes
}

fn area_of(sites: [Stake], all_curves: [Curve]) -> Area {
  claim is_around(result, sites, all_curves)

  (low, high) = corners(sites, site => site.position)
  var harmless_wind = all_curves[sites[0].curve].harmless_wind
  for site in sites {
    harmless_wind = min(harmless_wind, all_curves[site.curve].harmless_wind)
  }

  Area { low, high, harmless_wind }
}

inline fn Tile.place(self, k: Lane) -> Position { Position { x: @x[k], y: @y[k], z: @z[k] } }

inline fn Tile.prefetch(self) {
  for line in 0..4 {
    @x.prefetch(16 * line)
    @y.prefetch(16 * line)
    @z.prefetch(16 * line)
  }

  for line in 0..8 { @millions.prefetch(8 * line) }
  for line in 0..2 { @accounts.prefetch(32 * line) }
}

fn Tile.new(sites: [Stake]) -> Tile {
  require 1 <= sites.size <= tile_size
  claim result.has(sites)

  last = sites[sites.size - 1]
  var tile = Tile {
    x: [last.position.x; tile_size],
    y: [last.position.y; tile_size],
    z: [last.position.z; tile_size],
    millions: [0.0; tile_size],
    accounts: [u16(last.account); tile_size],
  }

  for k, site in sites {
    (tile.x[k], tile.y[k], tile.z[k]) = (site.position.x, site.position.y, site.position.z)
    (tile.millions[k], tile.accounts[k]) = (site.millions(), u16(site.account))
  }

  tile
}

// In place of an account's number.
pub const unwanted: u32 = 0xffff_ffff

// The sites that are worth something, with each account replaced by its item in `numbers`.
pub fn Layout.sites(self, numbers: [u32]) -> List<Site> {
  var found = List<Site>()
  for region in @regions {
    for t, tile in @tiles[region.first_tile..region.end_tile] {
      var wanted: u64 = 0
      for account in reverse tile.accounts {
        wanted = (wanted <<% 1) | u64(numbers[account] != unwanted)
      }

      while wanted != 0 {
        k = wanted.trailing_zeros()
        wanted &= wanted - 1
        if tile.millions[k] > 0.0 {
          found.push(tile.site(k, numbers[tile.accounts[k]], region.curve_of(t, k)))
        }
      }
    }
  }

  found
}

fn Region.curve_of(self, tile: Size, lane: Size) -> u32 {
  match @curves {
    :shared_curve(curve) => curve
    :mixed(lanes) => lanes[tile][lane]
  }
}

fn Tile.site(self, k: Size, account: u32, curve: u32) -> Site {
  value = (@millions[k] * 1e6).round().to_int() else panic("a value is finite")
  Site { position: @place(k), value, account, curve }
}

// What some storms can do to each tile of a region at most: the sum of the shares that they destroy
// times their weights, and how many of them may damage it.
data RegionCeilings { shares: [F64; area_count], storm_counts: [F64; area_count] }

// Adds to `by_account` what `Book.ceilings` returns.
pub fn Layout.add_ceilings(
  self,
  tracks: [[TrackPoint]],
  weights: [F64],
  all_curves: [Curve],
  edit by_account: [F64],
) {
  highest_roof = Curve.above(all_curves).roof()
  by_district = parallel.filled_by(@districts.size, d => {
    roofs = @regions.chunk_up_to(d, area_count).map(region => {
      if region.curves is :shared_curve(c) { all_curves[c].roof() } else { highest_roof }
    })

    @district_ceilings(d, tracks, weights, roofs)
  })

  for r, region in @regions {
    for t, tile in @tiles[region.first_tile..region.end_tile] {
      ceilings = by_district[r / area_count][r % area_count]
      if ceilings.storm_counts[t] == 0.0 { continue }

      // The floats may have rounded down. In each storm, a site's damage may round up by half a
      // unit, and the product with the weight by a whole one.
      (share, rounding) = (ceilings.shares[t] * 1.000_001, ceilings.storm_counts[t] * 1.5)
      for k in 0..tile_size {
        by_account[tile.accounts[k]] += tile.millions[k].mul_add(share, rounding)
      }
    }
  }
}

// There's a roof for each region of district `d`.
simd fn Layout.district_ceilings(
  self,
  d: Size,
  tracks: [[TrackPoint]],
  weights: [F64],
  roofs: [Roof],
) -> List<RegionCeilings> {
  var all =
    roofs.map(_ => RegionCeilings { shares: [0.0; area_count], storm_counts: [0.0; area_count] })
  for s, track in tracks {
    near = @districts[d].reach(track, wind.all_points(track))
    each_bit(near.hit(), r => {
      winds = @regions[area_count * d + r].tile_areas.most_winds(track, near.points[r])
      (shares, weight) = (roofs[r].shares(winds), weights[s])
      edit ceilings = all[r]
      for t in 0..area_count { ceilings.shares[t] += weight * F64(shares[t]) }
      for t in 0..area_count {
        ceilings.storm_counts[t] += if shares[t] > 0.0 { 1.0 } else { 0.0 }
      }
    })
  }

  all
}
