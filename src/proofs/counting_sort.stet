// Where a counting sort puts each item, and why none is lost. Only proofs use this.

// Where the items with `key` start.
pub spec fn start_of(key: Int, keys: [Int]) -> Int { keys.count(other => other < key) }

pub spec fn times_in(keys: [Int], key: Int) -> Int { keys.count(other => other == key) }

pub spec fn place_of(i: Int, keys: [Int]) -> Int {
  key = keys.get(i) else return 0
  start_of(key, keys) + times_in(keys[..i], key)
}

pub proof fn places_are_apart(keys: [Int]) {
  claim every i, key in keys {
    0 <= start_of(key, keys) <= place_of(i, keys) < start_of(key + 1, keys) <= keys.size
  }

  claim every j in 0..keys.size {
    every i in 0..j { place_of(i, keys) != place_of(j, keys) }
  }

  prove every i, key in keys {
    start_of(key, keys) <= place_of(i, keys) < start_of(key + 1, keys)
  }

  prove every j in 0..keys.size {
    every i in 0..j { place_of(i, keys) != place_of(j, keys) }
  } by {
    prove keys[..j] == keys[..i] + [keys[i]] + keys[i + 1..j]
  }
}

// Putting each item in a place of its own loses none.
pub proof fn scattering_keeps_items<T: Exact>(from: [T], to: [T], places: [Int]) {
  require to.size == from.size, places.size == from.size
  require every i, place in places { 0 <= place < to.size and identical(to[place], from[i]) }
  require every j in 0..places.size {
    every i in 0..j { places[i] != places[j] }
  }

  claim is_permutation(to, from)
  decreases from.size

  if places.last() is some(gap) {
    last = from.size - 1
    scattering_keeps_items(
      from[..last],
      to.without(gap),
      places[..last].map(place => if place > gap { place - 1 } else { place }),
    )
  }
}

pub proof fn sorted_items_stay(keys: [Int], i: Int) {
  require keys.is_sorted(), 0 <= i < keys.size
  claim place_of(i, keys) == i

  prove every key in keys[..i] { key <= keys[i] }
}
