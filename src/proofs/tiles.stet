// Why no site's peak is lost in ruling out regions, tiles and track points.
part of tiles

// Site `k` of tile `t` in region `r`.
spec fn Layout.target(self, r: Int, t: Int, k: Lane, all_curves: [Curve]) -> Target {
  opaque
  nowhere = Target { place: Position { x: 0.0, y: 0.0, z: 0.0 }, harmless_wind: 0 }
  region = @regions.get(r) else return nowhere
  tile = @tiles.get(region.first_tile + t) else return nowhere
  target_of(tile, k, region.curves, t, all_curves)
}

spec fn target_of(
  tile: Tile,
  k: Lane,
  curves: RegionCurves,
  t: Int,
  all_curves: [Curve],
) -> Target {
  Target {
    place: Position { x: tile.x[k], y: tile.y[k], z: tile.z[k] },
    harmless_wind: all_curves.get(curve_at(curves, t, k))?.harmless_wind else 0,
  }
}

spec fn curve_at(curves: RegionCurves, t: Int, k: Lane) -> u32 {
  match curves {
    :shared_curve(curve) => curve
    :mixed(lanes) => if lanes.get(t) is some(own) { own[k] } else { 0 }
  }
}

// Each site is inside the areas of its tile and its region, and their harmless winds are harmless
// to it.
pub spec fn Layout.is_for(self, all_curves: [Curve]) -> Bool {
  @regions.size <= area_count * @districts.size and every r, region in @regions {
    region.tile_count() <= area_count and every t in 0..region.tile_count() {
      every k in 0..tile_size {
        region.tile_areas.covers(t, @target(r, t, k, all_curves))
          and @districts[r / area_count].covers(r % area_count, @target(r, t, k, all_curves))
      }
    }
  }
}

// No storm gives any site of tile `t` in region `r` more than a harmless wind.
spec fn Layout.is_spared(
  self,
  r: Int,
  t: Int,
  tracks: [[TrackPoint]],
  all_curves: [Curve],
) -> Bool {
  every track in tracks {
    every k in 0..tile_size { is_peak_wind(0, track, @target(r, t, k, all_curves)) }
  }
}

spec fn Layout.is_region_spared(self, r: Int, tracks: [[TrackPoint]], all_curves: [Curve]) -> Bool {
  0 <= r < @regions.size
    and every t in 0..@regions[r].tile_count() { @is_spared(r, t, tracks, all_curves) }
}

// `near` keeps the peak of each site in district `d`.
spec fn Layout.is_near(
  self,
  near: Reach,
  d: Int,
  track: [TrackPoint],
  all_curves: [Curve],
) -> Bool {
  every r, region in @regions {
    if r / area_count == d {
      every t in 0..region.tile_count() {
        every k in 0..tile_size {
          keeps_peak(near.points[r % area_count], track, @target(r, t, k, all_curves))
        }
      }
    }
  }
}

// `reach` keeps the peak of each site in region `r`.
spec fn Layout.is_reach(
  self,
  reach: Reach,
  r: Int,
  track: [TrackPoint],
  all_curves: [Curve],
) -> Bool {
  0 <= r < @regions.size and every t in 0..min(@regions[r].tile_count(), area_count) {
    every k in 0..tile_size {
      keeps_peak(reach.points[t], track, @target(r, t, k, all_curves))
        and is_reached(reach.most[t], track, @target(r, t, k, all_curves))
    }
  }
}

spec fn is_within(reach: Reach, hit: u16) -> Bool {
  every lane in 0..area_count { reach.points[lane] == 0 or has_bit(hit, lane) }
}

proof fn unreached_region_is_spared(
  layout: Layout,
  d: Int,
  lane: Int,
  near: [Reach; batch_size],
  tracks: [[TrackPoint]],
  all_curves: [Curve],
) {
  require layout.is_for(all_curves),
    tracks.size <= batch_size,
    0 <= lane < area_count,
    0 <= area_count * d + lane < layout.regions.size
  require every s, track in tracks {
    layout.is_near(near[s], d, track, all_curves) and near[s].points[lane] == 0
  }

  claim layout.is_region_spared(area_count * d + lane, tracks, all_curves)

  r = area_count * d + lane
  prove every t in 0..layout.regions[r].tile_count() {
    every track in tracks {
      every k in 0..tile_size { is_peak_wind(0, track, layout.target(r, t, k, all_curves)) }
    }
  } by {
    wind.no_points_do_no_harm(track, layout.target(r, t, k, all_curves))
  }
}

proof fn unreached_tile_is_spared(
  layout: Layout,
  r: Int,
  t: Int,
  reach: [Reach; batch_size],
  tracks: [[TrackPoint]],
  all_curves: [Curve],
) {
  require layout.is_for(all_curves),
    tracks.size <= batch_size,
    0 <= r < layout.regions.size,
    0 <= t < layout.regions[r].tile_count()
  require every s, track in tracks {
    layout.is_reach(reach[s], r, track, all_curves) and reach[s].points[t] == 0
  }

  claim layout.is_spared(r, t, tracks, all_curves)

  prove every track in tracks {
    every k in 0..tile_size { is_peak_wind(0, track, layout.target(r, t, k, all_curves)) }
  } by {
    wind.no_points_do_no_harm(track, layout.target(r, t, k, all_curves))
  }
}

// Lane k has site k, and the spare lanes are the last site with no value.
spec fn Tile.has(self, sites: [Stake]) -> Bool {
  1 <= sites.size <= tile_size and every k in 0..tile_size {
    site = sites[min(k, sites.size - 1)]
    identical(@x[k], site.position.x)
      and identical(@y[k], site.position.y)
      and identical(@z[k], site.position.z)
      and @accounts[k] == site.account
      and identical(@millions[k], if k < sites.size { site.millions() } else { 0.0 })
  }
}

spec fn is_around(area: Area, sites: [Stake], all_curves: [Curve]) -> Bool {
  area.low.is_on_earth() and area.high.is_on_earth() and every site in sites {
    wind.is_between(area.low, site.position, area.high)
      and all_curves.get(site.curve) is some(curve)
      and area.harmless_wind <= curve.harmless_wind
  }
}

spec fn Region.is_inside(self, area: Area, tiles: [Tile], all_curves: [Curve]) -> Bool {
  @end_tile <= tiles.size and @tile_count() <= area_count and every t in 0..@tile_count() {
    every k in 0..tile_size {
      target = target_of(tiles[@first_tile + t], k, @curves, t, all_curves)
      @tile_areas.covers(t, target) and area.covers(target)
    }
  }
}

spec fn Layout.has_areas(self, areas: [Area], all_curves: [Curve]) -> Bool {
  areas.size == @regions.size
    and every r, region in @regions { region.is_inside(areas[r], @tiles, all_curves) }
}

spec fn tiles_before(r: Int, regions: [Region]) -> Int { regions.get(r - 1)?.end_tile else 0 }

spec fn Region.has_curves_of(self, sites_by_tile: [List<Stake>]) -> Bool {
  @first_tile <= @end_tile <= sites_by_tile.size and every t in 0..@tile_count() {
    sites = sites_by_tile[@first_tile + t]
    every k in 0..min(sites.size, tile_size) { curve_at(@curves, t, k) == sites[k].curve }
  }
}

// The pass of `Layout.new` that lays `stake` out.
spec fn group_of(stake: Stake, is_common: [Bool]) -> Int {
  if is_common.get(stake.curve) == true { stake.curve } else { is_common.size }
}

// How many of `spots` stand for `stake`.
spec fn times_at(spots: [Spot], stake: Stake, sites: [Stake]) -> Int {
  spots.count(spot => spot.item < sites.size and identical(sites[spot.item], stake))
}

proof fn groups_join_up(groups: [[Stake]], sites: [Stake], count: Int) {
  require 0 <= count <= groups.size, tile_size * (groups.size - 1) < sites.size
  require every t, group in groups {
    identical(group, sites[tile_size * t..min(tile_size * (t + 1), sites.size)])
  }

  claim identical(
    groups[..count].flat_map(group => group),
    sites[..min(tile_size * count, sites.size)],
  )
  decreases count

  if count > 0 { groups_join_up(groups, sites, count - 1) }
}
