import random
import ./helpers/places { Region }

test "grouping keeps every spot" (seed: u32, count: u8) {
  var rng = random.new(seed)
  spread = [0.0, 0.00001, 80.0][rng.below(3)]
  region = Region { south: 0.0, west: 0.0, height: spread, width: spread }
  before = List.filled_by(Int(count) * 4, i => {
    Spot { position: region.draw_position(edit rng), item: u32(i) }
  })

  var after = copy before
  group(edit after, 1 + rng.below(20))
  expect after.sorted_by(spot => spot.item) == before
}

test "spots that are clustered in towns are grouped by town" {
  var spots = List.filled_by(32 * 8, i => {
    Spot { position: Position.at(F64(i / 32) * 0.01, F64(i % 32)), item: u32(i % 32) }
  })

  group(edit spots, 8)
  for town in spots.chunks(8) { expect town.all(spot => spot.item == town[0].item) }
}
