// Runs a batch of storms past a layout's regions, their tiles and their sites.
part of tiles

// Floats from here to twice this are the whole numbers, so one multiply-add works out a site's
// damage, rounds it to the nearest unit and adds it to a total that started here.
pub const empty_slot = 4_503_599_627_370_496.0

// Adds each site's damage from each of a batch of storms to its account's slot, and marks the slot
// as `touched`.
pub simd fn Layout.strike(
  self,
  tracks: [[TrackPoint]],
  all_curves: [Curve],
  edit slots: [[F64; batch_size]],
  edit touched: [u8],
) {
  require tracks.size <= batch_size, touched.size == slots.size
  proved require @is_for(all_curves)
  claim marks_changes(slots, touched, old slots, old touched)
  claim never uses Tile.add_damage except [Layout.strike_tile]
  claim never uses Layout.strike_tile except [Layout.strike_region]

  // A region is struck once by the whole batch, or else no storm can damage any of its sites.
  claim before Layout.strike_region(r: r, tracks: batch) {
    identical(batch, tracks) and every Layout.strike_region(r: earlier) returned _ { earlier < r }
  }

  claim every r in 0..@regions.size {
    (any Layout.strike_region(r: struck) returned _ { struck == r })
      or @is_region_spared(r, tracks, all_curves)
  }

  var near = [Reach.nothing(); batch_size], scratch = Scratch {}
  for d, district in @districts {
    invariant every Layout.strike_region(r: earlier) returned _ { earlier < area_count * d }
    invariant every r in 0..min(area_count * d, @regions.size) {
      (any Layout.strike_region(r: struck) returned _ { struck == r })
        or @is_region_spared(r, tracks, all_curves)
    }

    var regions_hit: u16 = 0
    for s, track in tracks {
      invariant every h in 0..s {
        @is_near(near[h], d, tracks[h], all_curves) and is_within(near[h], regions_hit)
      }

      near[s] = district.reach(track, wind.all_points(track))
      prove @is_near(near[s], d, track, all_curves)
      regions_hit |= near[s].hit()
    }

    prove every lane in 0..area_count {
      if area_count * d + lane < @regions.size and not has_bit(regions_hit, lane) {
        @is_region_spared(area_count * d + lane, tracks, all_curves)
      }
    } by {
      unreached_region_is_spared(self, d, lane, near, tracks, all_curves)
    }

    var rest = u64(regions_hit)
    while rest != 0 {
      invariant rest <= 0xffff
      invariant every Layout.strike_region(r: earlier) returned _ {
        earlier < area_count * d + min(rest.trailing_zeros(), area_count)
      }

      invariant every r in 0..min(area_count * (d + 1), @regions.size) {
        (r >= area_count * d and has_bit(rest, r - area_count * d))
          or (any Layout.strike_region(r: struck) returned _ { struck == r })
          or @is_region_spared(r, tracks, all_curves)
      }

      lane = masks.first_set_bit(rest)
      rest = masks.clear_first_set_bit(rest)
      @strike_region(
        area_count * d + lane,
        tracks,
        near,
        all_curves,
        edit scratch,
        edit slots,
        edit touched,
      )
    }
  }
}

// What each storm of a batch does to the tiles of one region, and then to the sites of one tile.
type Scratch {
  reach: [Reach; batch_size] = [Reach.nothing(); batch_size],
  lowest: [[LaneWind; area_count]; batch_size] = [[0; area_count]; batch_size],
  highest: [[LaneWind; area_count]; batch_size] = [[0; area_count]; batch_size],
  by_storm: [TileShares; batch_size] = [[0; tile_size]; batch_size],
  by_site: BatchShares = [0; tile_size * batch_size],
}

// `near` is each storm's reach in the region's district.
inline fn Layout.strike_region(
  self,
  r: Size,
  tracks: [[TrackPoint]],
  near: [Reach; batch_size],
  all_curves: [Curve],
  edit scratch: Scratch,
  edit slots: [[F64; batch_size]],
  edit touched: [u8],
) {
  require tracks.size <= batch_size, touched.size == slots.size, r < @regions.size
  proved require @is_for(all_curves)
  proved require every s, track in tracks { @is_near(near[s], r / area_count, track, all_curves) }
  claim marks_changes(slots, touched, old slots, old touched)

  // A tile is struck once by the whole batch, or else no storm can damage any of its sites.
  claim before Layout.strike_tile(r: own, t: t, tracks: batch) {
    own == r
      and identical(batch, tracks)
      and every Layout.strike_tile(t: earlier) returned _ { earlier < t }
  }

  claim every t in 0..@regions[r].tile_count() {
    (any Layout.strike_tile(t: struck) returned _ { struck == t })
      or @is_spared(r, t, tracks, all_curves)
  }

  region = @regions[r]
  var tiles_hit: u16 = 0
  for s, track in tracks {
    invariant every h in 0..s {
      @is_reach(scratch.reach[h], r, tracks[h], all_curves)
        and is_within(scratch.reach[h], tiles_hit)
    }

    found = region.tile_areas.reach(track, near[s].points[r % area_count])
    prove @is_reach(found, r, track, all_curves)
    for t in 0..area_count {
      scratch.lowest[s][t] = LaneWind(wind.wind_at_least(found.most[t]))
      scratch.highest[s][t] = LaneWind(wind.wind_at_most(found.least[t]))
    }

    scratch.reach[s] = found
    tiles_hit |= found.hit()
  }

  prove every t in 0..region.tile_count() {
    if not has_bit(tiles_hit, t) { @is_spared(r, t, tracks, all_curves) }
  } by {
    unreached_tile_is_spared(self, r, t, scratch.reach, tracks, all_curves)
  }

  var rest = u64(tiles_hit)
  while rest != 0 {
    invariant every t in 0..region.tile_count() {
      has_bit(rest, t)
        or (any Layout.strike_tile(t: struck) returned _ { struck == t })
        or @is_spared(r, t, tracks, all_curves)
    }

    t = masks.first_set_bit(rest)
    rest = masks.clear_first_set_bit(rest)
    @strike_tile(r, t, tracks, all_curves, edit scratch, edit slots, edit touched)
  }
}

inline fn Layout.strike_tile(
  self,
  r: Size,
  t: masks.Lane16,
  tracks: [[TrackPoint]],
  all_curves: [Curve],
  edit scratch: Scratch,
  edit slots: [[F64; batch_size]],
  edit touched: [u8],
) {
  require tracks.size <= batch_size, touched.size == slots.size
  require r < @regions.size, t < @regions[r].tile_count()
  proved require @is_for(all_curves)
  proved require every s, track in tracks { @is_reach(scratch.reach[s], r, track, all_curves) }
  claim marks_changes(slots, touched, old slots, old touched)
  claim identical(scratch.reach, old scratch.reach)

  // Each storm's peak winds are found, and then this tile's sites are added once.
  claim holds.calls.size == tracks.size and Tile.add_damage.calls.size == 1
  claim before Tile.add_damage(added) { identical(added, @tiles[@regions[r].first_tile + t]) }

  region = @regions[r]
  tile = @tiles[region.first_tile + t]
  if @tiles.get(region.first_tile + t + 1) is some(next) { next.prefetch() }
  for s, track in tracks {
    for k in 0..8 { slots.prefetch(tile.accounts[8 * s + k]) }
    (points, most) = (scratch.reach[s].points[t], scratch.reach[s].most[t])
    if points == 0 {
      prove every k in 0..tile_size { is_peak_wind(0, track, @target(r, t, k, all_curves)) } by {
        wind.no_points_do_no_harm(track, @target(r, t, k, all_curves))
      }

      holds(
        proof_only(every k in 0..tile_size { is_peak_wind(0, track, @target(r, t, k, all_curves)) })
      )
      scratch.by_storm[s] = [0; tile_size]
      continue
    }

    // Each site's share is looked up by its peak wind from the whole track.
    calms = tile.peak_calms(track, points, most)
    prove every k in 0..tile_size {
      is_peak_wind(wind.wind_of(calms[k]), track, @target(r, t, k, all_curves))
    } by {
      wind.kept_points_give_peak(calms[k], most, points, track, @target(r, t, k, all_curves))
    }

    holds(
      proof_only(
        every k in 0..tile_size {
          is_peak_wind(wind.wind_of(calms[k]), track, @target(r, t, k, all_curves))
        }
      )
    )
    match region.curves {
      :shared_curve(c) => all_curves[c].find_shares(
        calms,
        scratch.lowest[s][t],
        scratch.highest[s][t],
        edit scratch.by_storm[s],
      )
      :mixed(lanes) => find_mixed_shares(calms, lanes[t], all_curves, edit scratch.by_storm[s])
    }
  }

  transpose(scratch.by_storm, edit scratch.by_site)
  tile.add_damage(scratch.by_site, edit slots, edit touched)
}

// Claims `fact` at the place where it's called.
inline fn holds(fact: ProofOnly<Bool>) {
  proved require fact
}

// Each slot is either marked, or as it was.
spec fn marks_changes(
  slots: [[F64; batch_size]],
  touched: [u8],
  slots_before: [[F64; batch_size]],
  touched_before: [u8],
) -> Bool {
  touched.size == slots.size
    and slots_before.size == slots.size
    and touched_before.size == slots.size
    and every i, slot in slots {
      touched[i] == 0xff or (touched[i] == touched_before[i] and identical(slot, slots_before[i]))
    }
}

inline fn Tile.add_damage(
  self,
  shares: BatchShares,
  edit slots: [[F64; batch_size]],
  edit touched: [u8],
) {
  require touched.size == slots.size
  claim marks_changes(slots, touched, old slots, old touched)
  claim @has_added(tile_size, shares, slots, old slots)

  for k in 0..tile_size {
    invariant @has_added(k, shares, slots, old slots)

    (slot, millions) = (@accounts[k], @millions[k])
    edit sums = slots[slot]
    for s in 0..batch_size {
      sums[s] = millions.mul_add(F64(shares[batch_size * k + s]), sums[s])
    }

    touched[slot] = 0xff
  }
}

// Each of the first `count` sites has been added once, to its own slot and with its own shares.
spec fn Tile.has_added(
  self,
  count: Int,
  shares: BatchShares,
  slots: [[F64; batch_size]],
  before: [[F64; batch_size]],
) -> Bool {
  slots.size == before.size and every slot, sums in slots {
    every s in 0..batch_size {
      identical(sums[s], @added_to(before[slot][s], count, slot, s, shares))
    }
  }
}

spec fn Tile.added_to(self, start: F64, count: Int, slot: Int, s: Int, shares: BatchShares) -> F64 {
  decreases count

  if not (1 <= count <= tile_size and 0 <= s < batch_size) { return start }
  (k, sum) = (count - 1, @added_to(start, count - 1, slot, s, shares))
  if @accounts[k] == slot {
    @millions[k].mul_add(F64(shares[batch_size * k + s]), sum)
  } else {
    sum
  }
}

type Rows = [[i32; 16]; batch_size]

inline fn transpose(by_storm: [TileShares; batch_size], edit by_site: BatchShares) {
  claim every k in 0..tile_size {
    every s in 0..batch_size { by_site[batch_size * k + s] == by_storm[s][k] }
  }

  for part in 0..tile_size / 16 {
    var rows: Rows = [[0; 16]; batch_size]
    for s in 0..batch_size {
      for k in 0..16 { rows[s][k] = by_storm[s][16 * part + k] }
    }

    turned = riffle(riffle(riffle(rows)))
    for s in 0..batch_size {
      for k in 0..16 { by_site[16 * (batch_size * part + s) + k] = turned[s][k] }
    }
  }
}

// Interleaves the first four rows with the last four, as in shuffling cards.
inline fn riffle(rows: Rows) -> Rows {
  var out: Rows = [[0; 16]; batch_size]
  for i in 0..4 {
    for k in 0..8 {
      (out[2 * i][2 * k], out[2 * i][2 * k + 1]) = (rows[i][k], rows[i + 4][k])
      (out[2 * i + 1][2 * k], out[2 * i + 1][2 * k + 1]) = (rows[i][8 + k], rows[i + 4][8 + k])
    }
  }

  out
}

// The least calm that any of `points` gives each site, up to `most`.
inline fn Tile.peak_calms(
  self,
  track: [TrackPoint],
  points: PointSet,
  most: F32,
) -> [F32; tile_size] {
  claim every k in 0..tile_size { is_lowest_calm(result[k], most, points, track, @place(k)) }

  var calms = [most; tile_size], rest = points
  while rest != 0 {
    invariant every k in 0..tile_size {
      is_lowest_calm(calms[k], most, points & ~rest, track, @place(k))
    }

    own = wind.first_stretch(track, rest)
    for at, point in own {
      invariant every k in 0..tile_size {
        is_lowest_calm(calms[k], most, points & ~rest, track, @place(k))
          and every passed in own[..at] { not (passed.calm_at(@place(k)) < calms[k]) }
      }

      for k in 0..tile_size { calms[k] = wind.lesser(point.calm_at(@place(k)), calms[k]) }
    }

    rest &= rest - 1
  }

  calms
}

inline fn find_mixed_shares(
  calms: [F32; tile_size],
  lanes: [u32; tile_size],
  all_curves: [Curve],
  edit shares: TileShares,
) {
  var winds = [u32(0); tile_size]
  for k in 0..tile_size { winds[k] = u32(wind.wind_of(calms[k])) }
  for k in 0..tile_size { shares[k] = all_curves[lanes[k]].share(winds[k]) }
}

// Site `k` of tile `t` in region `r`.
spec fn Layout.target(self, r: Int, t: Int, k: Lane, all_curves: [Curve]) -> Target {
  opaque
  nowhere = Target { place: Position { x: 0.0, y: 0.0, z: 0.0 }, harmless_wind: 0 }
  region = @regions.get(r) else return nowhere
  tile = @tiles.get(region.first_tile + t) else return nowhere
  target_of(tile, k, region.curves, t, all_curves)
}

spec fn target_of(
  tile: Tile,
  k: Lane,
  curves: RegionCurves,
  t: Int,
  all_curves: [Curve],
) -> Target {
  Target {
    place: Position { x: tile.x[k], y: tile.y[k], z: tile.z[k] },
    harmless_wind: all_curves.get(curve_at(curves, t, k))?.harmless_wind else 0,
  }
}

spec fn curve_at(curves: RegionCurves, t: Int, k: Lane) -> u32 {
  match curves {
    :shared_curve(curve) => curve
    :mixed(lanes) => if lanes.get(t) is some(own) { own[k] } else { 0 }
  }
}

// Each site is inside the areas of its tile and its region, and their harmless winds are harmless
// to it.
pub spec fn Layout.is_for(self, all_curves: [Curve]) -> Bool {
  @regions.size <= area_count * @districts.size and every r, region in @regions {
    region.tile_count() <= area_count and every t in 0..region.tile_count() {
      every k in 0..tile_size {
        region.tile_areas.covers(t, @target(r, t, k, all_curves))
          and @districts[r / area_count].covers(r % area_count, @target(r, t, k, all_curves))
      }
    }
  }
}

// No storm gives any site of tile `t` in region `r` more than a harmless wind.
spec fn Layout.is_spared(
  self,
  r: Int,
  t: Int,
  tracks: [[TrackPoint]],
  all_curves: [Curve],
) -> Bool {
  every track in tracks {
    every k in 0..tile_size { is_peak_wind(0, track, @target(r, t, k, all_curves)) }
  }
}

spec fn Layout.is_region_spared(self, r: Int, tracks: [[TrackPoint]], all_curves: [Curve]) -> Bool {
  0 <= r < @regions.size
    and every t in 0..@regions[r].tile_count() { @is_spared(r, t, tracks, all_curves) }
}
