// Lays sites out in tiles of neighbors, and adds up the damage that storms do to them.
part proofs/tiles

import masks
import parallel
import ./curves { Curve, Millionths, Roof, damage_of }
import ./money { Amount }
import ./neighbors { Spot }
import ./wind {
  Area, Areas, LaneWind, PointSet, Position, Reach, TrackPoint, area_count, corners, each_bit,
  is_lowest_calm, is_peak_wind, is_reached, keeps_peak, Target,
}

pub const tile_size = 64

// How many storms are run side by side.
pub const batch_size = 8

// `account` and `curve` are positions in the portfolio's lists.
pub data Site { position: Position, value: Amount, account: u32, curve: u32 }

// Spare lanes are worth nothing, and stand where the last site does. A site's `millions` times a
// share in millionths, to the nearest unit, is exactly its damage.
type Tile {
  x: [F32; tile_size],
  y: [F32; tile_size],
  z: [F32; tile_size],
  millions: [F64; tile_size],
  accounts: [u16; tile_size],
}

type Lane = Int where 0 <= it < tile_size
type TileShares = [i32; tile_size]

// Item 8 * k + s is the share of site k that storm s destroys, in millionths.
type BatchShares = [i32; tile_size * batch_size]

const million = 1_000_000
const max_inexact_value = 2_000_000_000
const max_whole_millions = 1_000_000_000

// All or part of a site, in less room. `worth` is its value, or with the top bit set, how many
// whole millions that is.
pub type Stake {
  pub readonly position: Position,
  worth: u32,
  pub account: u32,
  pub readonly curve: u32,
}
  claim @position.is_on_earth()
  claim @worth <= max_inexact_value or in_millions <= @worth <= in_millions + max_whole_millions

pub spec fn Stake.in_account(self, account: u32) -> Stake { Stake { ..self, account } }

const in_millions: u32 = 1 << 31

// The site as one stake, unless it's too valuable for that.
pub inline fn Site.whole(self) -> Stake? {
  require @position.is_on_earth()
  claim if result is some(stake) { stake.is_part_of(self) and stake.value() == @value }

  if @value > max_inexact_value { return none }
  Stake { position: @position, worth: u32(@value), account: @account, curve: @curve }
}

// All of the parts but one are whole millions, whose damage needs no rounding.
pub fn Site.parts(self) -> List<Stake> {
  require @position.is_on_earth()
  claim every stake in result { stake.is_part_of(self) }
  claim result.sum(stake => stake.value()) == @value
  claim every share: Millionths {
    result.sum(stake => damage_of(stake.value(), share)) == damage_of(@value, share)
  }

  var stakes = List<Stake>(), rest = @value
  while rest > max_inexact_value {
    invariant stakes.sum(stake => stake.value()) + rest == @value
    invariant every share: Millionths {
      stakes.sum(stake => damage_of(stake.value(), share)) + damage_of(rest, share)
        == damage_of(@value, share)
    }

    millions = min(rest / million, max_whole_millions)
    stakes.push(Stake {
      position: @position,
      worth: in_millions + u32(millions),
      account: @account,
      curve: @curve,
    })

    rest -= millions * million
  }

  stakes.push(Stake { position: @position, worth: u32(rest), account: @account, curve: @curve })
  stakes
}

pub spec fn Stake.is_part_of(self, site: Site) -> Bool {
  identical(@position, site.position) and @account == site.account and @curve == site.curve
}

pub inline fn Stake.value(self) -> Amount {
  if @worth >= in_millions { Int(@worth - in_millions) * million } else { @worth }
}

// A whole number of millions is exact. Any other value is raised by up to 2^-51 of itself, which
// makes a damage that ends in a half round up. That adds under a millionth of a unit, so it changes
// no other rounding.
pub inline fn Stake.millions(self) -> F64 {
  // Times any share, it's within rounding of the plain rule's damage, and doesn't round to more
  // than the stake is worth.
  claim every share: Millionths {
    result.mul_add(F64(share), -F64(damage_of(@value(), share))).abs() <= 0.50001
  }

  claim every share: Millionths { result.mul_add(F64(share), -F64(@value())) < 0.5 }
  claim result >= 0.0 and (result > 0.0) == (@value() > 0)

  if @worth >= in_millions { return F64(@worth - in_millions) }
  F64(@worth) / 1e6 * (1.0 + F64.epsilon())
}

// Either all of a region's sites have one curve, or there's a list of them for each tile.
type RegionCurves = shared_curve(u32) | mixed(List<[u32; tile_size]>)

// Up to 16 neighboring tiles.
type Region { tile_areas: Areas, first_tile: Size, end_tile: Size, curves: RegionCurves }

inline fn Region.tile_count(self) -> Int { @end_tile - @first_tile }

// District d has the areas of the regions from 16 * d on.
pub type Layout {
  tiles: List<Tile>,
  regions: List<Region>,
  districts: List<Areas>,
  sites_by_tile: ProofOnly<List<List<Stake>>> = proof_only([]),
}
  claim @tiles.size == @sites_by_tile.size
    and every t, tile in @tiles { tile.has(@sites_by_tile[t]) }

  // Each tile is in one region, which has its sites' curves.
  claim @tiles.size == tiles_before(@regions.size, @regions)
  claim every r, region in @regions {
    region.first_tile == tiles_before(r, @regions) and region.has_curves_of(@sites_by_tile)
  }

pub spec fn Layout.stakes(self) -> [Stake] { @sites_by_tile.flat_map(sites => sites) }

// A curve gets tiles of its own if it has at least one in this many sites. Those are much quicker,
// but a rare curve's would be spread too widely.
const rarest_own_curve = 32

pub fn Layout.new(sites: [Stake], all_curves: [Curve]) -> Layout {
  claim result.is_for(all_curves)
  claim is_permutation(result.stakes(), sites)

  var counts = List.filled(all_curves.size, 0)
  for site in sites { counts[site.curve] += 1 }

  // There's a group for each curve, and a last one for the sites of rare curves.
  is_common = counts.map(count => count > 0 and count * rarest_own_curve >= sites.size)
  var layout = Layout { tiles: [], regions: [], districts: [] }, areas = List<Area>()
  layout.tiles.reserve_exact(sites.size / tile_size + rarest_own_curve + 1)
  var spots = List<Spot>(), own = List<Stake>()
  for curve in 0..all_curves.size + 1 {
    invariant layout.has_areas(areas, all_curves)
    invariant every stake: Stake {
      layout.stakes().count_of(stake)
        == if group_of(stake, is_common) < curve { sites.count_of(stake) } else { 0 }
    }

    if curve < all_curves.size and not is_common[curve] { continue }
    is_member = List.filled_by(counts.size, c => if curve < counts.size {
      c == curve
    } else {
      not is_common[c]
    })

    find_spots(sites, is_member, counts, edit spots)
    neighbors.group(edit spots, tile_size)
    spec earlier = layout.stakes()
    var start = 0
    while start < spots.size {
      invariant every stake: Stake {
        layout.stakes().count_of(stake)
          == earlier.count_of(stake) + times_at(spots[..start], stake, sites)
      }

      end = min(start + area_count * tile_size, spots.size)
      gather(sites, spots[start..end], edit own)
      areas.push(layout.add_region(own, all_curves))
      start = end
    }
  }

  layout.districts = List.filled_by(
    areas.size.ceil_div(area_count),
    d => Areas.new(areas.chunk_up_to(d, area_count)),
  )
  prove every r, area in areas {
    every target: Target {
      if area.covers(target) {
        layout.districts[r / area_count].covers(r % area_count, target)
      }
    }
  }

  layout
}

// Sets `spots` to the sites whose curves are chosen. `counts` says how many each curve has.
fn find_spots(sites: [Stake], is_chosen: [Bool], counts: [Int], edit spots: List<Spot>) {
  proved require every count in counts { count >= 0 }
  proved require every site in sites { (counts.get(site.curve) else 0) > 0 }
  claim every stake: Stake {
    times_at(spots, stake, sites)
      == if is_chosen.get(stake.curve) == true { sites.count_of(stake) } else { 0 }
  }

  var total = 0, found = 0
  for curve, count in counts {
    invariant total >= 0
      and (total > 0 or every c in 0..curve { counts[c] == 0 or is_chosen.get(c) == false })

    total += if is_chosen[curve] { count } else { 0 }
  }

  spots.clear()
  if total == 0 { return }

  // There's no branch, since the curves come in no order.
  spots.reserve_exact(total + total / 8 + 1)
  spots.grow_to(total + 1, Spot { position: sites[0].position, item: 0 })
  for i, site in sites {
    invariant 0 <= found <= spots.size
    invariant every stake: Stake {
      times_at(spots[..found], stake, sites)
        == if is_chosen.get(stake.curve) == true { sites[..i].count_of(stake) } else { 0 }
    }

    spots[found] = Spot { position: site.position, item: u32(i) }
    found += Int(is_chosen[site.curve])
  }

  spots.truncate(found)
}

// Sets `found` to the sites of `spots`.
fn gather(sites: [Stake], spots: [Spot], edit found: List<Stake>) {
  claim found.size == spots.size
    and every stake: Stake { found.count_of(stake) == times_at(spots, stake, sites) }

  found.clear()
  for spot in spots { found.push(sites[spot.item]) }
}

fn Layout.add_region(edit self, sites: [Stake], all_curves: [Curve]) -> Area {
  require 1 <= sites.size <= area_count * tile_size
  claim @regions.size == (old @regions).size + 1
    and identical(@regions[..@regions.size - 1], old @regions)
  claim @tiles.size >= (old @tiles).size and identical(@tiles[..(old @tiles).size], old @tiles)
  claim @regions[@regions.size - 1].is_inside(result, @tiles, all_curves)
  claim identical(@stakes(), (old self).stakes() + sites)

  groups = List.filled_by(sites.size.ceil_div(tile_size), t => sites.chunk_up_to(t, tile_size))
  region_curves: RegionCurves = if sites.all(site => site.curve == sites[0].curve) {
    :shared_curve(sites[0].curve)
  } else {
    :mixed(groups.map(group => curves_by_lane(group)))
  }

  areas = groups.map(group => area_of(group, all_curves))
  first_tile = @tiles.size
  for group in groups { @tiles.push(Tile.new(group)) }

  proof groups_join_up(groups, sites, groups.size)
  @sites_by_tile = proof_only(@sites_by_tile + groups.map(group => copy group))
  @regions.push(Region {
    tile_areas: Areas.new(areas),
    first_tile,
    end_tile: @tiles.size,
    curves: region_curves,
  })

  Area.around(areas)
}

fn curves_by_lane(sites: [Stake]) -> [u32; tile_size] {
  claim every k in 0..tile_size {
    result[k] == sites[if k < sites.size { k } else { 0 }].curve
  }

  var lanes = [sites[0].curve; tile_size]
  for k, site in sites { lanes[k] = site.curve }
  lanes
}

fn area_of(sites: [Stake], all_curves: [Curve]) -> Area {
  claim is_around(result, sites, all_curves)

  (low, high) = corners(sites, site => site.position)
  var harmless_wind = all_curves[sites[0].curve].harmless_wind
  for site in sites {
    harmless_wind = min(harmless_wind, all_curves[site.curve].harmless_wind)
  }

  Area { low, high, harmless_wind }
}

inline fn Tile.place(self, k: Lane) -> Position { Position { x: @x[k], y: @y[k], z: @z[k] } }

inline fn Tile.prefetch(self) {
  for line in 0..4 {
    @x.prefetch(16 * line)
    @y.prefetch(16 * line)
    @z.prefetch(16 * line)
  }

  for line in 0..8 { @millions.prefetch(8 * line) }
  for line in 0..2 { @accounts.prefetch(32 * line) }
}

fn Tile.new(sites: [Stake]) -> Tile {
  require 1 <= sites.size <= tile_size
  claim result.has(sites)

  last = sites[sites.size - 1]
  var tile = Tile {
    x: [last.position.x; tile_size],
    y: [last.position.y; tile_size],
    z: [last.position.z; tile_size],
    millions: [0.0; tile_size],
    accounts: [u16(last.account); tile_size],
  }

  for k, site in sites {
    (tile.x[k], tile.y[k], tile.z[k]) = (site.position.x, site.position.y, site.position.z)
    (tile.millions[k], tile.accounts[k]) = (site.millions(), u16(site.account))
  }

  tile
}

// Floats from here to twice this are the whole numbers, so one multiply-add works out a site's
// damage, rounds it to the nearest unit and adds it to a total that started here.
pub const empty_slot = 4_503_599_627_370_496.0

// Adds each site's damage from each of a batch of storms to its account's slot, and marks the slot
// as `touched`.
pub simd fn Layout.strike(
  self,
  tracks: [[TrackPoint]],
  all_curves: [Curve],
  edit slots: [[F64; batch_size]],
  edit touched: [u8],
) {
  require tracks.size <= batch_size, touched.size == slots.size
  proved require @is_for(all_curves)
  claim marks_changes(slots, touched, old slots, old touched)
  claim never uses Tile.add_damage except [Layout.strike_tile]
  claim never uses Layout.strike_tile except [Layout.strike_region]

  // A region is struck once, or else no storm can damage any of its sites.
  claim before Layout.strike_region(r: r) {
    every Layout.strike_region(r: earlier) returned _ { earlier < r }
  }

  claim every r in 0..@regions.size {
    (any Layout.strike_region(r: struck) returned _ { struck == r })
      or @is_region_spared(r, tracks, all_curves)
  }

  var near = [Reach.nothing(); batch_size], scratch = Scratch {}
  for d, district in @districts {
    invariant every Layout.strike_region(r: earlier) returned _ { earlier < area_count * d }
    invariant every r in 0..min(area_count * d, @regions.size) {
      (any Layout.strike_region(r: struck) returned _ { struck == r })
        or @is_region_spared(r, tracks, all_curves)
    }

    var regions_hit: u16 = 0
    for s, track in tracks {
      invariant every h in 0..s {
        @is_near(near[h], d, tracks[h], all_curves) and is_within(near[h], regions_hit)
      }

      near[s] = district.reach(track, wind.all_points(track))
      prove @is_near(near[s], d, track, all_curves)
      regions_hit |= near[s].hit()
    }

    prove every lane in 0..area_count {
      if area_count * d + lane < @regions.size and not has_bit(regions_hit, lane) {
        @is_region_spared(area_count * d + lane, tracks, all_curves)
      }
    } by {
      unreached_region_is_spared(self, d, lane, near, tracks, all_curves)
    }

    var rest = u64(regions_hit)
    while rest != 0 {
      invariant rest <= 0xffff
      invariant every Layout.strike_region(r: earlier) returned _ {
        earlier < area_count * d + min(rest.trailing_zeros(), area_count)
      }

      invariant every r in 0..min(area_count * (d + 1), @regions.size) {
        (r >= area_count * d and has_bit(rest, r - area_count * d))
          or (any Layout.strike_region(r: struck) returned _ { struck == r })
          or @is_region_spared(r, tracks, all_curves)
      }

      lane = masks.first_set_bit(rest)
      rest = masks.clear_first_set_bit(rest)
      @strike_region(
        area_count * d + lane,
        tracks,
        near,
        all_curves,
        edit scratch,
        edit slots,
        edit touched,
      )
    }
  }
}

// What each storm of a batch does to the tiles of one region, and then to the sites of one tile.
type Scratch {
  reach: [Reach; batch_size] = [Reach.nothing(); batch_size],
  lowest: [[LaneWind; area_count]; batch_size] = [[0; area_count]; batch_size],
  highest: [[LaneWind; area_count]; batch_size] = [[0; area_count]; batch_size],
  by_storm: [TileShares; batch_size] = [[0; tile_size]; batch_size],
  by_site: BatchShares = [0; tile_size * batch_size],
}

// `near` is each storm's reach in the region's district.
inline fn Layout.strike_region(
  self,
  r: Size,
  tracks: [[TrackPoint]],
  near: [Reach; batch_size],
  all_curves: [Curve],
  edit scratch: Scratch,
  edit slots: [[F64; batch_size]],
  edit touched: [u8],
) {
  require tracks.size <= batch_size, touched.size == slots.size, r < @regions.size
  proved require @is_for(all_curves)
  proved require every s, track in tracks { @is_near(near[s], r / area_count, track, all_curves) }
  claim marks_changes(slots, touched, old slots, old touched)

  // A tile is struck once, or else no storm can damage any of its sites.
  claim before Layout.strike_tile(r: own, t: t) {
    own == r and every Layout.strike_tile(t: earlier) returned _ { earlier < t }
  }

  claim every t in 0..@regions[r].tile_count() {
    (any Layout.strike_tile(t: struck) returned _ { struck == t })
      or @is_spared(r, t, tracks, all_curves)
  }

  region = @regions[r]
  var tiles_hit: u16 = 0
  for s, track in tracks {
    invariant every h in 0..s {
      @is_reach(scratch.reach[h], r, tracks[h], all_curves)
        and is_within(scratch.reach[h], tiles_hit)
    }

    found = region.tile_areas.reach(track, near[s].points[r % area_count])
    prove @is_reach(found, r, track, all_curves)
    for t in 0..area_count {
      scratch.lowest[s][t] = LaneWind(wind.wind_at_least(found.most[t]))
      scratch.highest[s][t] = LaneWind(wind.wind_at_most(found.least[t]))
    }

    scratch.reach[s] = found
    tiles_hit |= found.hit()
  }

  prove every t in 0..region.tile_count() {
    if not has_bit(tiles_hit, t) { @is_spared(r, t, tracks, all_curves) }
  } by {
    unreached_tile_is_spared(self, r, t, scratch.reach, tracks, all_curves)
  }

  var rest = u64(tiles_hit)
  while rest != 0 {
    invariant every t in 0..region.tile_count() {
      has_bit(rest, t)
        or (any Layout.strike_tile(t: struck) returned _ { struck == t })
        or @is_spared(r, t, tracks, all_curves)
    }

    t = masks.first_set_bit(rest)
    rest = masks.clear_first_set_bit(rest)
    @strike_tile(r, t, tracks, all_curves, edit scratch, edit slots, edit touched)
  }
}

inline fn Layout.strike_tile(
  self,
  r: Size,
  t: masks.Lane16,
  tracks: [[TrackPoint]],
  all_curves: [Curve],
  edit scratch: Scratch,
  edit slots: [[F64; batch_size]],
  edit touched: [u8],
) {
  require tracks.size <= batch_size, touched.size == slots.size
  require r < @regions.size, t < @regions[r].tile_count()
  proved require @is_for(all_curves)
  proved require every s, track in tracks { @is_reach(scratch.reach[s], r, track, all_curves) }
  claim marks_changes(slots, touched, old slots, old touched)
  claim identical(scratch.reach, old scratch.reach)
  claim Tile.add_damage.calls.size == 1

  region = @regions[r]
  tile = @tiles[region.first_tile + t]
  if @tiles.get(region.first_tile + t + 1) is some(next) { next.prefetch() }
  for s, track in tracks {
    for k in 0..8 { slots.prefetch(tile.accounts[8 * s + k]) }
    (points, most) = (scratch.reach[s].points[t], scratch.reach[s].most[t])
    if points == 0 {
      prove every k in 0..tile_size { is_peak_wind(0, track, @target(r, t, k, all_curves)) } by {
        wind.no_points_do_no_harm(track, @target(r, t, k, all_curves))
      }

      holds(
        proof_only(every k in 0..tile_size { is_peak_wind(0, track, @target(r, t, k, all_curves)) })
      )
      scratch.by_storm[s] = [0; tile_size]
      continue
    }

    // Each site's share is looked up by its peak wind from the whole track.
    calms = tile.peak_calms(track, points, most)
    prove every k in 0..tile_size {
      is_peak_wind(wind.wind_of(calms[k]), track, @target(r, t, k, all_curves))
    } by {
      wind.kept_points_give_peak(calms[k], most, points, track, @target(r, t, k, all_curves))
    }

    holds(
      proof_only(
        every k in 0..tile_size {
          is_peak_wind(wind.wind_of(calms[k]), track, @target(r, t, k, all_curves))
        }
      )
    )
    match region.curves {
      :shared_curve(c) => all_curves[c].find_shares(
        calms,
        scratch.lowest[s][t],
        scratch.highest[s][t],
        edit scratch.by_storm[s],
      )
      :mixed(lanes) => find_mixed_shares(calms, lanes[t], all_curves, edit scratch.by_storm[s])
    }
  }

  transpose(scratch.by_storm, edit scratch.by_site)
  tile.add_damage(scratch.by_site, edit slots, edit touched)
}

// Claims `fact` at the place where it's called.
inline fn holds(fact: ProofOnly<Bool>) {
  proved require fact
}

// Each slot is either marked, or as it was.
spec fn marks_changes(
  slots: [[F64; batch_size]],
  touched: [u8],
  slots_before: [[F64; batch_size]],
  touched_before: [u8],
) -> Bool {
  touched.size == slots.size
    and slots_before.size == slots.size
    and touched_before.size == slots.size
    and every i, slot in slots {
      touched[i] == 0xff or (touched[i] == touched_before[i] and identical(slot, slots_before[i]))
    }
}

inline fn Tile.add_damage(
  self,
  shares: BatchShares,
  edit slots: [[F64; batch_size]],
  edit touched: [u8],
) {
  require touched.size == slots.size
  claim marks_changes(slots, touched, old slots, old touched)

  for k in 0..tile_size {
    (slot, millions) = (@accounts[k], @millions[k])
    edit sums = slots[slot]
    for s in 0..batch_size {
      sums[s] = millions.mul_add(F64(shares[batch_size * k + s]), sums[s])
    }

    touched[slot] = 0xff
  }
}

type Rows = [[i32; 16]; batch_size]

inline fn transpose(by_storm: [TileShares; batch_size], edit by_site: BatchShares) {
  claim every k in 0..tile_size {
    every s in 0..batch_size { by_site[batch_size * k + s] == by_storm[s][k] }
  }

  for part in 0..tile_size / 16 {
    var rows: Rows = [[0; 16]; batch_size]
    for s in 0..batch_size {
      for k in 0..16 { rows[s][k] = by_storm[s][16 * part + k] }
    }

    turned = riffle(riffle(riffle(rows)))
    for s in 0..batch_size {
      for k in 0..16 { by_site[16 * (batch_size * part + s) + k] = turned[s][k] }
    }
  }
}

// Interleaves the first four rows with the last four, as in shuffling cards.
inline fn riffle(rows: Rows) -> Rows {
  var out: Rows = [[0; 16]; batch_size]
  for i in 0..4 {
    for k in 0..8 {
      (out[2 * i][2 * k], out[2 * i][2 * k + 1]) = (rows[i][k], rows[i + 4][k])
      (out[2 * i + 1][2 * k], out[2 * i + 1][2 * k + 1]) = (rows[i][8 + k], rows[i + 4][8 + k])
    }
  }

  out
}

// The least calm that any of `points` gives each site, up to `most`.
inline fn Tile.peak_calms(
  self,
  track: [TrackPoint],
  points: PointSet,
  most: F32,
) -> [F32; tile_size] {
  claim every k in 0..tile_size { is_lowest_calm(result[k], most, points, track, @place(k)) }

  var calms = [most; tile_size], rest = points
  while rest != 0 {
    invariant every k in 0..tile_size {
      is_lowest_calm(calms[k], most, points & ~rest, track, @place(k))
    }

    own = wind.first_stretch(track, rest)
    for at, point in own {
      invariant every k in 0..tile_size {
        is_lowest_calm(calms[k], most, points & ~rest, track, @place(k))
          and every passed in own[..at] { not (passed.calm_at(@place(k)) < calms[k]) }
      }

      for k in 0..tile_size { calms[k] = wind.lesser(point.calm_at(@place(k)), calms[k]) }
    }

    rest &= rest - 1
  }

  calms
}

inline fn find_mixed_shares(
  calms: [F32; tile_size],
  lanes: [u32; tile_size],
  all_curves: [Curve],
  edit shares: TileShares,
) {
  var winds = [u32(0); tile_size]
  for k in 0..tile_size { winds[k] = u32(wind.wind_of(calms[k])) }
  for k in 0..tile_size { shares[k] = all_curves[lanes[k]].share(winds[k]) }
}

// In place of an account's number.
pub const unwanted: u32 = 0xffff_ffff

// The sites that are worth something, with each account replaced by its item in `numbers`.
pub fn Layout.sites(self, numbers: [u32]) -> List<Site> {
  var found = List<Site>()
  for region in @regions {
    for t, tile in @tiles[region.first_tile..region.end_tile] {
      var wanted: u64 = 0
      for account in reverse tile.accounts {
        wanted = (wanted <<% 1) | u64(numbers[account] != unwanted)
      }

      while wanted != 0 {
        k = wanted.trailing_zeros()
        wanted &= wanted - 1
        if tile.millions[k] > 0.0 {
          found.push(tile.site(k, numbers[tile.accounts[k]], region.curve_of(t, k)))
        }
      }
    }
  }

  found
}

fn Region.curve_of(self, tile: Size, lane: Size) -> u32 {
  match @curves {
    :shared_curve(curve) => curve
    :mixed(lanes) => lanes[tile][lane]
  }
}

fn Tile.site(self, k: Size, account: u32, curve: u32) -> Site {
  value = (@millions[k] * 1e6).round().to_int() else panic("a value is finite")
  Site { position: @place(k), value, account, curve }
}

// What some storms can do to each tile of a region at most: the sum of the shares that they destroy
// times their weights, and how many of them may damage it.
data RegionCeilings { shares: [F64; area_count], storm_counts: [F64; area_count] }

// Adds to `by_account` what `Book.ceilings` returns.
pub fn Layout.add_ceilings(
  self,
  tracks: [[TrackPoint]],
  weights: [F64],
  all_curves: [Curve],
  edit by_account: [F64],
) {
  highest_roof = Curve.above(all_curves).roof()
  by_district = parallel.filled_by(@districts.size, d => {
    roofs = @regions.chunk_up_to(d, area_count).map(region => {
      if region.curves is :shared_curve(c) { all_curves[c].roof() } else { highest_roof }
    })

    @district_ceilings(d, tracks, weights, roofs)
  })

  for r, region in @regions {
    for t, tile in @tiles[region.first_tile..region.end_tile] {
      ceilings = by_district[r / area_count][r % area_count]
      if ceilings.storm_counts[t] == 0.0 { continue }

      // The floats may have rounded down. In each storm, a site's damage may round up by half a
      // unit, and the product with the weight by a whole one.
      (share, rounding) = (ceilings.shares[t] * 1.000_001, ceilings.storm_counts[t] * 1.5)
      for k in 0..tile_size {
        by_account[tile.accounts[k]] += tile.millions[k].mul_add(share, rounding)
      }
    }
  }
}

// There's a roof for each region of district `d`.
simd fn Layout.district_ceilings(
  self,
  d: Size,
  tracks: [[TrackPoint]],
  weights: [F64],
  roofs: [Roof],
) -> List<RegionCeilings> {
  var all =
    roofs.map(_ => RegionCeilings { shares: [0.0; area_count], storm_counts: [0.0; area_count] })
  for s, track in tracks {
    near = @districts[d].reach(track, wind.all_points(track))
    each_bit(near.hit(), r => {
      winds = @regions[area_count * d + r].tile_areas.most_winds(track, near.points[r])
      (shares, weight) = (roofs[r].shares(winds), weights[s])
      edit ceilings = all[r]
      for t in 0..area_count { ceilings.shares[t] += weight * F64(shares[t]) }
      for t in 0..area_count {
        ceilings.storm_counts[t] += if shares[t] > 0.0 { 1.0 } else { 0.0 }
      }
    })
  }

  all
}
