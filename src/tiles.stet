// Lays sites out in tiles of neighbors, and finds the share of each that a storm destroys.
import ./curves { Curve, Millionths }
import ./money { Amount }
import ./neighbors { Spot }
import ./wind { Area, Areas, PointSet, Position, TrackPoint, area_count, corners, each_bit }

pub const tile_size = 64

// `account` and `curve` are positions in the portfolio's lists.
pub data Site { position: Position, value: Amount, account: u32, curve: u32 }

// Spare lanes are worth nothing, and stand where the last site does.
pub type Tile {
  x: [F32; tile_size],
  y: [F32; tile_size],
  z: [F32; tile_size],
  pub readonly values: [Amount; tile_size],
  pub readonly accounts: [u32; tile_size],
}

pub type TileShares = [i32; tile_size]

// Either all of a region's sites have one curve, or there's a list of them for each tile.
type RegionCurves = shared_curve(u32) | mixed(List<[u32; tile_size]>)

// Up to 16 neighboring tiles.
type Region { tile_areas: Areas, first_tile: Size, curves: RegionCurves }

// District d has the areas of the regions from 16 * d on.
pub type Layout { tiles: List<Tile>, regions: List<Region>, districts: List<Areas> }

// A curve gets tiles of its own if it has at least one in this many sites. Those are much quicker,
// but a rare curve's would be spread too widely.
const rarest_own_curve = 32

pub fn Layout.new(sites: [Site], all_curves: [Curve]) -> Layout {
  var counts = List.filled(all_curves.size, 0)
  for site in sites { counts[site.curve] += 1 }

  // There's a group for each curve, and a last one for the sites of rare curves.
  var groups = List.filled(all_curves.size + 1, List<Spot>())
  for i, site in sites {
    is_rare = counts[site.curve] * rarest_own_curve < sites.size
    groups[if is_rare { all_curves.size } else { site.curve }].push(Spot {
      position: site.position,
      item: u32(i),
    })
  }

  var layout = Layout { tiles: [], regions: [], districts: [] }, areas = List<Area>()
  for edit spots in groups {
    neighbors.group(edit spots, tile_size)
    for region in spots.chunks(area_count * tile_size) {
      areas.push(layout.add_region(region.map(spot => sites[spot.item]), all_curves))
    }
  }

  layout.districts = areas.chunks(area_count).map(district => Areas.new(district))
  layout
}

fn Layout.add_region(edit self, sites: [Site], all_curves: [Curve]) -> Area {
  require 1 <= sites.size <= area_count * tile_size

  region_curves: RegionCurves = if sites.all(site => site.curve == sites[0].curve) {
    :shared_curve(sites[0].curve)
  } else {
    :mixed(sites.chunks(tile_size).map(group => curves_by_lane(group)))
  }

  areas = sites.chunks(tile_size).map(group => area_of(group, all_curves))
  @regions.push(Region {
    tile_areas: Areas.new(areas),
    first_tile: @tiles.size,
    curves: region_curves,
  })

  for group in sites.chunks(tile_size) { @tiles.push(Tile.new(group)) }
  Area.around(areas)
}

fn curves_by_lane(sites: [Site]) -> [u32; tile_size] {
  var lanes = [sites[0].curve; tile_size]
  for k, site in sites { lanes[k] = site.curve }
  lanes
}

fn area_of(sites: [Site], all_curves: [Curve]) -> Area {
  (low, high) = corners(sites, site => site.position)
  var harmless_wind = all_curves[sites[0].curve].harmless_wind
  for site in sites {
    harmless_wind = min(harmless_wind, all_curves[site.curve].harmless_wind)
  }

  Area { low, high, harmless_wind }
}

fn Tile.new(sites: [Site]) -> Tile {
  require 1 <= sites.size <= tile_size

  last = sites[sites.size - 1]
  var tile = Tile {
    x: [last.position.x; tile_size],
    y: [last.position.y; tile_size],
    z: [last.position.z; tile_size],
    values: [0; tile_size],
    accounts: [last.account; tile_size],
  }

  for k, site in sites {
    (tile.x[k], tile.y[k], tile.z[k]) = (site.position.x, site.position.y, site.position.z)
    (tile.values[k], tile.accounts[k]) = (site.value, site.account)
  }

  tile
}

// Calls `damage` once for each tile that the storm may damage, with the millionths of each site
// that it destroys.
pub simd fn Layout.strike(
  self,
  track: [TrackPoint],
  all_curves: [Curve],
  damage: fn(Tile, TileShares),
) {
  var shares: TileShares = [0; tile_size]
  for d, district in @districts {
    near = district.reach(track, wind.all_points(track))
    each_bit(near.hit(), r => {
      region = @regions[area_count * d + r]
      reach = region.tile_areas.reach(track, near.points[r])
      each_bit(reach.hit(), t => {
        tile = @tiles[region.first_tile + t]
        calms = tile.peak_calms(track, reach.points[t], reach.most[t])
        match region.curves {
          :shared_curve(c) => {
            all_curves[c].find_shares(calms, reach.least[t], reach.most[t], edit shares)
          }
          :mixed(lanes) => find_mixed_shares(calms, lanes[t], all_curves, edit shares)
        }

        damage(tile, shares)
      })
    })
  }
}

// The least calm that any of `points` gives each site, up to `most`.
inline fn Tile.peak_calms(
  self,
  track: [TrackPoint],
  points: PointSet,
  most: F32,
) -> [F32; tile_size] {
  var calms = [most; tile_size], rest = points
  while rest != 0 {
    for point in wind.first_stretch(track, rest) {
      for k in 0..tile_size {
        calms[k] = wind.lesser(point.calm_at(Position { x: @x[k], y: @y[k], z: @z[k] }), calms[k])
      }
    }

    rest &= rest - 1
  }

  calms
}

inline fn find_mixed_shares(
  calms: [F32; tile_size],
  lanes: [u32; tile_size],
  all_curves: [Curve],
  edit shares: TileShares,
) {
  var winds = [u32(0); tile_size]
  for k in 0..tile_size { winds[k] = u32(wind.wind_of(calms[k])) }
  for k in 0..tile_size { shares[k] = all_curves[lanes[k]].share(winds[k]) }
}
