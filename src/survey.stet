// Puts a ceiling on a storm's damage, in a small part of the time that the exact damage takes.
//
// The sites are added up in the cells of a grid, and each cell gets the strongest wind that any
// place in it could.
import parallel
import ./curves { Curve }
import ./money { Amount }
import ./neighbors { Spot }
import ./tiles { Site }
import ./wind { Area, Areas, PointSet, Position, TrackPoint, Wind, area_count, each_bit, max_wind }

// The sites that have one curve in one cube of the grid.
data Cell { low: Position, high: Position, curve: u32, site_count: u32, value: Amount }

// The cubes have sides of `finest_side_km` times 2 to the power of `level`. That's the lowest level
// at which there are no more than `most_cells`.
type Grid { most_cells: Size, level: Int = 0, cells: Map<(u64, u32), Cell> = Map() }

const finest_side_km: F32 = 0.1953125
const coarsest_level = 16

fn Grid.add(edit self, cell: Cell) {
  @merge(cell)
  while @cells.size > @most_cells and @level < coarsest_level { @coarsen(@level + 1) }
}

fn Grid.coarsen(edit self, level: Int) {
  @level = level
  for _, cell in replace(edit @cells, Map()) { @merge(cell) }
}

inline fn Grid.merge(edit self, cell: Cell) {
  cube = @step(cell.low.x) << 32 | @step(cell.low.y) << 16 | @step(cell.low.z)
  edit sum = @cells.get_or_insert((cube, cell.curve), Cell { ..cell, site_count: 0, value: 0 })
  sum.low = sum.low.lower_corner(cell.low)
  sum.high = sum.high.upper_corner(cell.high)
  sum.site_count += cell.site_count
  sum.value += cell.value
}

// The grid's 65,536 finest steps span the Earth.
inline fn Grid.step(self, km: F32) -> u64 {
  u64(km.mul_add(1.0 / finest_side_km, 32768.0).to_int_clamped(0, 65535)) >> @level
}

// Up to 16 neighboring cells.
type Patch { areas: Areas, curves: [u32; area_count], values: [F64; area_count], site_count: Int }

// Region r has the areas of the patches from 16 * r on, and district d those of the regions from
// 16 * d on.
pub type Survey {
  patches: List<Patch>,
  regions: List<Areas>,
  districts: List<Areas>,
  pub readonly value: Amount,
  pub readonly harmless_wind: Wind,
}

// `parts` are the portfolio's sites, divided in any way.
pub fn Survey.new(parts: [[Site]], all_curves: [Curve]) -> Survey {
  // More cells would give lower ceilings, but take longer over every storm.
  most_cells = 16 * parts.sum(part => part.size).isqrt()
  grid = parallel.fold(
    parts.size,
    4,
    Grid { most_cells },
    (edit grid, p) => {
      for site in parts[p] {
        at = site.position
        grid.add(Cell { low: at, high: at, curve: site.curve, site_count: 1, value: site.value })
      }
    },
    (edit grid, take other) => {
      if other.level > grid.level { grid.coarsen(other.level) }
      for _, cell in other.cells { grid.add(cell) }
    },
  )

  cells = grid.cells.values()
  var spots = List.filled_by(cells.size, i => Spot { position: cells[i].low, item: u32(i) })
  neighbors.group(edit spots, area_count)
  ordered = spots.map(spot => cells[spot.item])
  patch_areas = ordered.chunks(area_count).map(group => Area.around(areas_of(group, all_curves)))
  region_areas = patch_areas.chunks(area_count).map(group => Area.around(group))
  Survey {
    patches: ordered.chunks(area_count).map(group => Patch.new(group, all_curves)),
    regions: patch_areas.chunks(area_count).map(group => Areas.new(group)),
    districts: region_areas.chunks(area_count).map(group => Areas.new(group)),
    value: cells.sum(cell => cell.value),
    harmless_wind: region_areas.map(area => area.harmless_wind).min() else max_wind,
  }
}

fn areas_of(cells: [Cell], all_curves: [Curve]) -> List<Area> {
  cells.map(cell => {
    Area { low: cell.low, high: cell.high, harmless_wind: all_curves[cell.curve].harmless_wind }
  })
}

fn Patch.new(cells: [Cell], all_curves: [Curve]) -> Patch {
  require 1 <= cells.size <= area_count

  var patch = Patch {
    areas: Areas.new(areas_of(cells, all_curves)),
    curves: [cells[0].curve; area_count],
    values: [0.0; area_count],
    site_count: cells.sum(cell => Int(cell.site_count)),
  }

  for k, cell in cells {
    (patch.curves[k], patch.values[k]) = (cell.curve, F64(cell.value))
  }

  patch
}

// Drops the points that can't damage any site, along with their labels.
pub simd fn Survey.keep_harmful(self, edit points: List<TrackPoint>, edit labels: List<u32>) {
  require labels.size == points.size

  var count = 0
  for i in 0..points.size {
    point = points[i]
    var hit: u16 = 0
    for district in @districts { hit |= district.hit_by(point) }
    (points[count], labels[count]) = (point, labels[i])
    count += Int(hit != 0)
  }

  points.truncate(count)
  labels.truncate(count)
}

// Calls `visit` with the number of each patch that the storm may damage, and the points that may.
inline fn Survey.each_patch(self, track: [TrackPoint], visit: fn(Size, PointSet)) {
  for d, district in @districts {
    near = district.reach(track, wind.all_points(track))
    each_bit(near.hit(), r => {
      region = area_count * d + r
      reach = @regions[region].reach(track, near.points[r])
      each_bit(reach.hit(), p => visit(area_count * region + p, reach.points[p]))
    })
  }
}

// A place that's close to another storm's if the two strike much the same sites. It's above the
// middle of those, and higher the more widely they spread. It's none if the storm does no damage.
pub simd fn Survey.footprint(self, track: [TrackPoint]) -> Position? {
  far = F32.infinity()
  var low = Position { x: far, y: far, z: far }, high = Position { x: -far, y: -far, z: -far }
  @each_patch(track, (p, _) => @regions[p / area_count].extend(p % area_count, edit low, edit high))
  if low.x == far { return none }

  (x, y, z) = (high.x - low.x, high.y - low.y, high.z - low.z)
  scale = 0.5 + (x * x + y * y + z * z).sqrt() / 25_000.0
  Position { x: (low.x + high.x) * scale, y: (low.y + high.y) * scale, z: (low.z + high.z) * scale }
}

// The storm does no more damage than this.
pub simd fn Survey.ceiling(self, track: [TrackPoint], all_curves: [Curve]) -> Amount {
  var millionths = [0.0; area_count], site_count = 0
  @each_patch(track, (p, points) => {
    patch = @patches[p]
    winds = patch.areas.most_winds(track, points)
    var shares = [i32(0); area_count]
    for k in 0..area_count { shares[k] = all_curves[patch.curves[k]].share(winds[k]) }
    for k in 0..area_count {
      millionths[k] = patch.values[k].mul_add(F64(shares[k]), millionths[k])
    }

    site_count += patch.site_count
  })

  // Each site's damage may round up by half a unit, and the floats here may have rounded down.
  total = millionths.sum() * 1.000_001e-6 + F64(site_count) / 2.0
  total.ceil().to_int_clamped(0, @value)
}
