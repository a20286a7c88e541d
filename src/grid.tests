import random
import ./helpers/places { Region }
import ./tiles { Site }

test "every site is counted once, inside a cell of its curve" {
  var rng = random.new(each(0..3)), parts = List.filled(each(1, 5), List<Stake>())
  globe = Region { south: -85.0, west: 0.0, height: 170.0, width: 360.0 }
  for i in 0..3000 {
    position = globe.draw_position(edit rng)
    parts[i % parts.size].append(Site { position, value: 7, account: 0, curve: u32(i % 3) }.parts())
  }

  grid = Grid.new(parts.map(part => part[..]), 3)
  expect grid.level > 0 and grid.cells.size <= grid.most_cells
  for curve in 0..3 {
    own = grid.cells.filter(cell => cell.curve == curve)
    expect own.sum(cell => cell.value) == 7000 and own.sum(cell => Int(cell.site_count)) == 1000
  }

  for stake in parts[0].first_items(50) {
    at = stake.position
    expect grid.cells.any(cell => {
      cell.curve == stake.curve
        and cell.low.lower_corner(at) == cell.low
        and cell.high.upper_corner(at) == cell.high
    })
  }
}
