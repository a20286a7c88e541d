// Adds up the sites by their curve and by the cube of a grid that they're in.
import parallel
import ./money { Amount }
import ./names { mix }
import ./tiles { Stake }
import ./wind { Position }

// The sites that have one curve in one cube, which lie from `low` to `high`.
pub data Cell { low: Position, high: Position, curve: u32, site_count: u32, value: Amount }

// The cubes have sides of `finest_side_km` times 2 to the power of `level`. That's the lowest level
// at which there are no more than `most_cells`. A slot of the hash table is 0, or a position in
// `cells` plus 1.
pub type Grid {
  most_cells: Size,
  level: Level = 0,
  pub readonly cells: List<Cell> = [],
  keys: List<u64> = [],
  slots: List<u32> = [],
}

const finest_side_km: F32 = 1.5625
const coarsest_level = 13
type Level = Int where 0 <= it <= coarsest_level

// `parts` are the portfolio's sites, divided in any way.
pub fn Grid.new(parts: [[Stake]], curve_count: Size) -> Grid {
  // More cells would give lower ceilings, but take longer over every storm.
  most_cells = max(48 * parts.sum(part => part.size).isqrt(), curve_count)
  parallel.fold(
    parts.size,
    4,
    Grid { most_cells },
    (edit grid, p) => {
      for stake in parts[p] {
        at = stake.position
        grid.add(Cell {
          low: at,
          high: at,
          curve: stake.curve,
          site_count: 1,
          value: stake.value(),
        })
      }
    },
    (edit grid, take other) => {
      if grid.cells.is_empty() { return swap(edit grid, edit other) }
      if other.level > grid.level { grid.coarsen(other.level) }
      for cell in other.cells { grid.add(cell) }
    },
  )
}

// At the coarsest level there's one cube, and so no more cells than curves.
inline fn Grid.add(edit self, cell: Cell) {
  if @slots.is_empty() { @make_room() }
  @merge(cell)
  while @cells.size > @most_cells { @coarsen(@level + 1) }
}

fn Grid.make_room(edit self) {
  @slots = List.filled(2 << @most_cells.bit_width(), u32(0))
  @cells.reserve_exact(@most_cells + 1)
  @keys.reserve_exact(@most_cells + 1)
}

fn Grid.coarsen(edit self, level: Level) {
  @level = level
  @slots.fill(0)
  @keys.clear()
  for i in 0..@cells.size { @merge(copy @cells[i]) }
  @cells.truncate(@keys.size)
}

// There's a key for each cell that's been merged. Any after those are waiting for their turn.
inline fn Grid.merge(edit self, cell: Cell) {
  key = u64(cell.curve) << 39 | @cube_of(cell)
  last = @slots.size - 1
  var slot = Int(mix(key) >> 24) & last
  while @slots[slot] != 0 {
    number = @slots[slot] - 1
    if @keys[number] == key { return @cells[number].absorb(cell) }
    slot = (slot + 1) & last
  }

  if @keys.size == @cells.size { @cells.push(cell) } else { @cells[@keys.size] = cell }
  @keys.push(key)
  @slots[slot] = u32(@keys.size)
}

inline fn Cell.absorb(edit self, other: Cell) {
  @low = @low.lower_corner(other.low)
  @high = @high.upper_corner(other.high)
  @site_count += other.site_count
  @value += other.value
}

pub inline fn Grid.cube_of(self, cell: Cell) -> u64 {
  @step(cell.low.x) << 26 | @step(cell.low.y) << 13 | @step(cell.low.z)
}

// The grid's 8,192 finest steps span the Earth.
inline fn Grid.step(self, km: F32) -> u64 {
  u64(km.mul_add(1.0 / finest_side_km, 4096.0).to_int_clamped(0, 8191)) >> @level
}
