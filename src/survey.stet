// Puts a ceiling on a storm's damage, in a small part of the time that the exact damage takes.
//
// The sites are added up in the cells of a grid, and each cell gets the strongest wind that any
// place in it could.
import ./curves { Curve, Roof }
import ./grid { Cell, Grid }
import ./money { Amount }
import ./neighbors { Spot }
import ./wind { Area, Areas, Position, Reach, TrackPoint, Wind, area_count, each_bit, max_wind }

// What the sites with one curve are worth in each cube of a patch, in millions.
data Holding { curve: u32, millions: [F32; area_count] }

// Up to 16 neighboring cubes.
type Patch { areas: Areas, holdings: List<Holding>, site_count: Int }

// Region r has the areas of the patches from 16 * r on, and district d those of the regions from
// 16 * d on. There's a roof for each curve.
pub type Survey {
  patches: List<Patch>,
  regions: List<Areas>,
  districts: List<Areas>,
  roofs: List<Roof>,
  pub readonly value: Amount,
  pub readonly harmless_wind: Wind,
}

pub fn Survey.new(grid: Grid, all_curves: [Curve]) -> Survey {
  var cells = copy grid.cells
  cells.sort_by_int(cell => Int(grid.cube_of(cell)))
  cubes = cells.chunks_by(cell => grid.cube_of(cell))
  var spots = List.filled_by(cubes.size, i => Spot { position: cubes[i][0].low, item: u32(i) })
  neighbors.group(edit spots, area_count)

  var patches = List<Patch>(), patch_areas = List<Area>()
  for group in spots.chunks(area_count) {
    own_cubes = group.map(spot => cubes[spot.item])
    areas = own_cubes.map(cube => area_of(cube, all_curves))
    patches.push(Patch.new(own_cubes, areas))
    patch_areas.push(Area.around(areas))
  }

  region_areas = patch_areas.chunks(area_count).map(group => Area.around(group))
  Survey {
    patches,
    regions: patch_areas.chunks(area_count).map(group => Areas.new(group)),
    districts: region_areas.chunks(area_count).map(group => Areas.new(group)),
    roofs: all_curves.map(curve => curve.roof()),
    value: cells.sum(cell => cell.value),
    harmless_wind: region_areas.map(area => area.harmless_wind).min() else max_wind,
  }
}

fn area_of(cells: [Cell], all_curves: [Curve]) -> Area {
  Area.around(cells.map(cell => {
    Area { low: cell.low, high: cell.high, harmless_wind: all_curves[cell.curve].harmless_wind }
  }))
}

fn Patch.new(cubes: [[Cell]], areas: [Area]) -> Patch {
  require cubes.size <= area_count, areas.size == cubes.size

  var by_curve = Map<u32, [F32; area_count]>(), site_count = 0
  for k, cells in cubes {
    for cell in cells {
      by_curve.get_or_insert(cell.curve, [0.0; area_count])[k] = F32(F64(cell.value) / 1e6)
      site_count += cell.site_count
    }
  }

  holdings = by_curve.map((curve, millions) => Holding { curve, millions })
  Patch { areas: Areas.new(areas), holdings, site_count }
}

// Drops the points that can't damage any site, along with their labels.
pub simd fn Survey.keep_harmful(self, edit points: List<TrackPoint>, edit labels: List<u32>) {
  require labels.size == points.size

  var count = 0
  for i in 0..points.size {
    point = points[i]
    var hit: u16 = 0
    for district in @districts { hit |= district.hit_by(point) }
    (points[count], labels[count]) = (point, labels[i])
    count += Int(hit != 0)
  }

  points.truncate(count)
  labels.truncate(count)
}

// Calls `visit` with the number of each region that the storm may damage, and its reach there.
inline fn Survey.each_region(self, track: [TrackPoint], visit: fn(Size, Reach)) {
  for d, district in @districts {
    near = district.reach(track, wind.all_points(track))
    each_bit(near.hit(), r => {
      region = area_count * d + r
      visit(region, @regions[region].reach(track, near.points[r]))
    })
  }
}

// A place that's close to another storm's if the two strike much the same sites. It's above the
// middle of those, and higher the more widely they spread. It's none if the storm does no damage.
pub simd fn Survey.footprint(self, track: [TrackPoint]) -> Position? {
  var cover = Areas.empty()
  @each_region(track, (r, reach) => cover.extend(@regions[r], reach))
  (low, high) = try cover.corners()
  (x, y, z) = (high.x - low.x, high.y - low.y, high.z - low.z)
  scale = 0.5 + (x * x + y * y + z * z).sqrt() / 25_000.0
  Position { x: (low.x + high.x) * scale, y: (low.y + high.y) * scale, z: (low.z + high.z) * scale }
}

// The storm does no more damage than this.
pub simd fn Survey.ceiling(self, track: [TrackPoint]) -> Amount {
  var damage = [0.0; area_count], site_count = 0
  @each_region(track, (r, reach) => {
    each_bit(reach.hit(), p => {
      patch = @patches[area_count * r + p]
      winds = patch.areas.most_winds(track, reach.points[p])
      for holding in patch.holdings {
        shares = @roofs[holding.curve].shares(winds)
        for k in 0..area_count { damage[k] += F64(holding.millions[k] * shares[k]) }
      }

      site_count += patch.site_count
    })
  })

  // Each site's damage may round up by half a unit, and the floats here may have rounded down.
  total = damage.sum() * 1.000_001 + F64(site_count) / 2.0
  total.ceil().to_int_clamped(0, @value)
}
