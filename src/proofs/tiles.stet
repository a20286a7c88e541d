// Why a layout has each site once, and why no site's peak is lost in ruling out regions, tiles and
// track points.
part of tiles

// `near` keeps the peak of each site in district `d`.
spec fn Layout.is_near(
  self,
  near: Reach,
  d: Int,
  track: [TrackPoint],
  all_curves: [Curve],
) -> Bool {
  every r, region in @regions {
    if r / area_count == d {
      every t in 0..region.tile_count() {
        every k in 0..tile_size {
          keeps_peak(near.points[r % area_count], track, @target(r, t, k, all_curves))
        }
      }
    }
  }
}

// `reach` keeps the peak of each site in region `r`.
spec fn Layout.is_reach(
  self,
  reach: Reach,
  r: Int,
  track: [TrackPoint],
  all_curves: [Curve],
) -> Bool {
  0 <= r < @regions.size and every t in 0..min(@regions[r].tile_count(), area_count) {
    every k in 0..tile_size {
      keeps_peak(reach.points[t], track, @target(r, t, k, all_curves))
        and is_reached(reach.most[t], track, @target(r, t, k, all_curves))
    }
  }
}

spec fn is_within(reach: Reach, hit: u16) -> Bool {
  every lane in 0..area_count { reach.points[lane] == 0 or has_bit(hit, lane) }
}

proof fn unreached_region_is_spared(
  layout: Layout,
  d: Int,
  lane: Int,
  near: [Reach; batch_size],
  tracks: [[TrackPoint]],
  all_curves: [Curve],
) {
  require layout.is_for(all_curves),
    tracks.size <= batch_size,
    0 <= lane < area_count,
    0 <= area_count * d + lane < layout.regions.size
  require every s, track in tracks {
    layout.is_near(near[s], d, track, all_curves) and near[s].points[lane] == 0
  }

  claim layout.is_region_spared(area_count * d + lane, tracks, all_curves)

  r = area_count * d + lane
  prove every t in 0..layout.regions[r].tile_count() {
    every track in tracks {
      every k in 0..tile_size { is_peak_wind(0, track, layout.target(r, t, k, all_curves)) }
    }
  } by {
    wind.no_points_do_no_harm(track, layout.target(r, t, k, all_curves))
  }
}

proof fn unreached_tile_is_spared(
  layout: Layout,
  r: Int,
  t: Int,
  reach: [Reach; batch_size],
  tracks: [[TrackPoint]],
  all_curves: [Curve],
) {
  require layout.is_for(all_curves),
    tracks.size <= batch_size,
    0 <= r < layout.regions.size,
    0 <= t < layout.regions[r].tile_count()
  require every s, track in tracks {
    layout.is_reach(reach[s], r, track, all_curves) and reach[s].points[t] == 0
  }

  claim layout.is_spared(r, t, tracks, all_curves)

  prove every track in tracks {
    every k in 0..tile_size { is_peak_wind(0, track, layout.target(r, t, k, all_curves)) }
  } by {
    wind.no_points_do_no_harm(track, layout.target(r, t, k, all_curves))
  }
}

spec fn is_around(area: Area, sites: [Stake], all_curves: [Curve]) -> Bool {
  area.low.is_on_earth() and area.high.is_on_earth() and every site in sites {
    wind.is_between(area.low, site.position, area.high)
      and all_curves.get(site.curve) is some(curve)
      and area.harmless_wind <= curve.harmless_wind
  }
}

spec fn Region.is_inside(self, area: Area, tiles: [Tile], all_curves: [Curve]) -> Bool {
  @end_tile <= tiles.size and @tile_count() <= area_count and every t in 0..@tile_count() {
    every k in 0..tile_size {
      target = target_of(tiles[@first_tile + t], k, @curves, t, all_curves)
      @tile_areas.covers(t, target) and area.covers(target)
    }
  }
}

spec fn Layout.has_areas(self, areas: [Area], all_curves: [Curve]) -> Bool {
  areas.size == @regions.size
    and every r, region in @regions { region.is_inside(areas[r], @tiles, all_curves) }
}

// The pass of `Layout.new` that lays `stake` out.
spec fn group_of(stake: Stake, is_common: [Bool]) -> Int {
  if is_common.get(stake.curve) == true { stake.curve } else { is_common.size }
}

// How many of `spots` stand for `stake`.
spec fn times_at(spots: [Spot], stake: Stake, sites: [Stake]) -> Int {
  spots.count(spot => spot.item < sites.size and identical(sites[spot.item], stake))
}

proof fn groups_join_up(groups: [[Stake]], sites: [Stake], count: Int) {
  require 0 <= count <= groups.size, tile_size * (groups.size - 1) < sites.size
  require every t, group in groups {
    identical(group, sites[tile_size * t..min(tile_size * (t + 1), sites.size)])
  }

  claim identical(
    groups[..count].flat_map(group => group),
    sites[..min(tile_size * count, sites.size)],
  )
  decreases count

  if count > 0 { groups_join_up(groups, sites, count - 1) }
}
