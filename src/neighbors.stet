// Puts things on the map in an order that keeps neighbors together. Only speed depends on how well
// it does that.
import ./wind { Position, corners }

// `item` says which of the caller's things is at `position`.
pub data Spot { position: Position, item: u32 }

const most_bins = 1024

// Reorders `spots` so that each run of `group_size` lies close together, and so does each run of 2,
// 4, 8 or more such groups.
pub fn group(edit spots: [Spot], group_size: Size) {
  require group_size >= 1

  var spare = copy spots[..], bins = List.filled(spots.size, u16(0))
  divide(edit spots, edit spare, edit bins, group_size, has_swapped: false)
}

// Sorts `spots` into `spare`, and then each part of that back again, and so on. `has_swapped` says
// that `spare` is the caller's list, where the result has to end up.
fn divide(
  edit spots: [Spot],
  edit spare: [Spot],
  edit bins: [u16],
  group_size: Size,
  has_swapped: Bool,
) {
  require spare.size == spots.size, bins.size == spots.size, group_size >= 1

  if spots.size <= group_size {
    if has_swapped { spare.copy_from(spots) }
    return
  }

  // Halving gives the squarest groups, but that only matters near the end.
  most_parts = if spots.size > 8 * group_size { 4 } else { 2 }
  var part_size = group_size
  while part_size * most_parts < spots.size { part_size *= 2 }

  sort_roughly(spots, edit spare, edit bins)
  for start in 0..spots.size by part_size {
    end = min(start + part_size, spots.size)
    divide(
      edit spare[start..end],
      edit spots[start..end],
      edit bins[start..end],
      group_size,
      not has_swapped,
    )
  }
}

// A counting sort into equal slices of the longest side of the box around `spots`.
simd fn sort_roughly(spots: [Spot], edit sorted: [Spot], edit bins: [u16]) {
  require spots.size > 0, sorted.size == spots.size, bins.size == spots.size

  (low, high) = corners(spots, spot => spot.position)
  (x, y, z) = (high.x - low.x, high.y - low.y, high.z - low.z)
  bin_count = min(spots.size / 4 + 1, most_bins)
  if x >= y and x >= z {
    choose_bins(spots, edit bins, bin_count, x, at => at.x - low.x)
  } else if y >= z {
    choose_bins(spots, edit bins, bin_count, y, at => at.y - low.y)
  } else {
    choose_bins(spots, edit bins, bin_count, z, at => at.z - low.z)
  }

  var next = [u32(0); most_bins], start: u32 = 0
  for bin in bins { next[bin] += 1 }
  for edit count in next[..bin_count] { start += replace(edit count, start) }
  for i, bin in bins {
    sorted[next[bin]] = spots[i]
    next[bin] += 1
  }
}

inline fn choose_bins(
  spots: [Spot],
  edit bins: [u16],
  bin_count: Int,
  length: F32,
  along: fn(Position) -> F32,
) {
  require bins.size == spots.size, 1 <= bin_count <= most_bins

  scale = F32(bin_count) / length
  for i, spot in spots {
    bins[i] = u16(min((along(spot.position) * scale).to_int_clamped(0, most_bins), bin_count - 1))
  }
}
