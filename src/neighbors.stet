// Puts things on the map in an order that keeps neighbors together. Only speed depends on how well
// it does that.
import ./proofs/counting_sort { place_of, start_of, times_in }
import ./wind { Position, corners }

// `item` says which of the caller's things is at `position`.
pub data Spot { position: Position, item: u32 }

const most_bins = 1024

// Reorders `spots` so that each run of `group_size` lies close together, and so does each run of 2,
// 4, 8 or more such groups.
pub fn group(edit spots: [Spot], group_size: Size) {
  require group_size >= 1
  claim is_permutation(spots, old spots)

  var spare = copy spots[..], bins = List.filled(spots.size, u16(0))
  divide(edit spots, edit spare, edit bins, group_size, has_swapped: false)
}

// Sorts `spots` into `spare`, and then each part of that back again, and so on. `has_swapped` says
// that `spare` is the caller's list, where the result has to end up.
fn divide(
  edit spots: [Spot],
  edit spare: [Spot],
  edit bins: [u16],
  group_size: Size,
  has_swapped: Bool,
) {
  require spare.size == spots.size, bins.size == spots.size, group_size >= 1
  claim if has_swapped {
    is_permutation(spare, old spots)
  } else {
    is_permutation(spots, old spots)
  }

  if spots.size <= group_size {
    if has_swapped { spare.copy_from(spots) }
    return
  }

  // Halving gives the squarest groups, but that only matters near the end.
  most_parts = if spots.size > 8 * group_size { 4 } else { 2 }
  var part_size = group_size
  while part_size * most_parts < spots.size { part_size *= 2 }

  sort_roughly(spots, edit spare, edit bins)
  spec sorted = spare[..]
  var start = 0
  while start < spots.size {
    invariant 0 <= start <= spots.size and identical(spare[start..], sorted[start..])
    invariant if has_swapped {
      is_permutation(spare[..start], sorted[..start])
    } else {
      is_permutation(spots[..start], sorted[..start])
    }

    end = min(start + part_size, spots.size)
    divide(
      edit spare[start..end],
      edit spots[start..end],
      edit bins[start..end],
      group_size,
      not has_swapped,
    )

    prove identical(sorted[..end], sorted[..start] + sorted[start..end])
    prove identical(spare[..end], spare[..start] + spare[start..end])
    prove identical(spots[..end], spots[..start] + spots[start..end])
    start = end
  }
}

// A counting sort into equal slices of the longest side of the box around `spots`.
simd fn sort_roughly(spots: [Spot], edit sorted: [Spot], edit bins: [u16]) {
  require spots.size > 0, sorted.size == spots.size, bins.size == spots.size
  claim is_permutation(sorted, spots)

  (low, high) = corners(spots, spot => spot.position)
  (x, y, z) = (high.x - low.x, high.y - low.y, high.z - low.z)
  bin_count = min(spots.size / 4 + 1, most_bins)
  if x >= y and x >= z {
    choose_bins(spots, edit bins, bin_count, x, at => at.x - low.x)
  } else if y >= z {
    choose_bins(spots, edit bins, bin_count, y, at => at.y - low.y)
  } else {
    choose_bins(spots, edit bins, bin_count, z, at => at.z - low.z)
  }

  sort_into_bins(spots, edit sorted, bins, bin_count)
}

inline fn sort_into_bins(spots: [Spot], edit sorted: [Spot], bins: [u16], bin_count: Int) {
  require sorted.size == spots.size, bins.size == spots.size, 1 <= bin_count <= most_bins
  proved require every bin in bins { bin < bin_count }
  claim is_permutation(sorted, spots)

  spec keys = bins.map(bin => Int(bin))
  proof counting_sort.places_are_apart(keys)

  var next = [u32(0); most_bins], start: u32 = 0
  for bin in bins { next[bin] += 1 }
  for bin in 0..bin_count {
    invariant start == start_of(bin, keys)
    invariant every b in 0..most_bins {
      next[b] == if b < bin { start_of(b, keys) } else { times_in(keys, b) }
    }

    start += replace(edit next[bin], start)
  }

  for i, bin in bins {
    invariant every b in 0..bin_count { next[b] == start_of(b, keys) + times_in(keys[..i], b) }
    invariant every h in 0..i { identical(sorted[place_of(h, keys)], spots[h]) }

    prove next[bin] == place_of(i, keys)
    sorted[next[bin]] = spots[i]
    next[bin] += 1
  }

  proof counting_sort.scattering_keeps_items(
    spots,
    sorted,
    range_list(0, keys.size).map(i => place_of(i, keys)),
  )
}

inline fn choose_bins(
  spots: [Spot],
  edit bins: [u16],
  bin_count: Int,
  length: F32,
  along: fn(Position) -> F32,
) {
  require bins.size == spots.size, 1 <= bin_count <= most_bins
  claim every bin in bins { bin < bin_count }

  scale = F32(bin_count) / length
  for i, spot in spots {
    bins[i] = u16(min((along(spot.position) * scale).to_int_clamped(0, most_bins), bin_count - 1))
  }
}
