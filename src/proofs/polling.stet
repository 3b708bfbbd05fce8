// Why counting the rows puts each entrance with its own place.
part of polling

spec fn group(entrances: [Entrance], starts: [u32], place: Int) -> [Entrance] {
  is_there = 0 <= place < starts.size - 1 and starts[place] <= starts[place + 1] <= entrances.size
  if is_there { entrances[starts[place]..starts[place + 1]] } else { [] }
}

spec fn is_in_order(entrances: [Entrance]) -> Bool {
  every k in 0..entrances.size {
    every j in 0..k { entrances[j].position <= entrances[k].position }
  }
}

// Whether `own` has exactly the rows that are for this place.
spec fn is_group(own: [Entrance], rows: [Entrance], places: [u32], place: Int) -> Bool {
  rows.size == places.size
    and (every entrance in own {
      any row in 0..rows.size { places[row] == place and rows[row] == entrance }
    })
    and every row in 0..rows.size {
      places[row] != place or any entrance in own { entrance == rows[row] }
    }
}

spec fn are_groups(entrances: [Entrance], starts: [u32], rows: [Entrance], places: [u32]) -> Bool {
  (every k in 0..starts.size {
    starts[k] <= entrances.size and every j in 0..k { starts[j] <= starts[k] }
  })
    and every place in 0..starts.size - 1 {
      is_group(group(entrances, starts, place), rows, places, place)
    }
}

// How many of the first `count` rows are for this place.
spec fn rows_of(places: [u32], place: Int, count: Int) -> Int {
  decreases count
  claim 0 <= result

  if count <= 0 {
    0
  } else {
    rows_of(places, place, count - 1) + Int(count <= places.size and places[count - 1] == place)
  }
}

spec fn rows_before(places: [u32], place: Int) -> Int { places.count(own => own < place) }

// Where a row's entrance is put.
spec fn slot(places: [u32], row: Int) -> Int {
  require 0 <= row < places.size

  rows_before(places, places[row] + 1) - rows_of(places, places[row], row) - 1
}

proof fn more_rows_count_more(places: [u32], place: Int, a: Int, b: Int) {
  require a <= b
  decreases b - a
  claim rows_of(places, place, a) <= rows_of(places, place, b)

  if a < b { more_rows_count_more(places, place, a, b - 1) }
}

proof fn later_groups_start_later(places: [u32], a: Int, b: Int) {
  require a <= b
  claim rows_before(places, a) <= rows_before(places, b) <= places.size
}

proof fn slot_is_in_group(places: [u32], row: Int) {
  require 0 <= row < places.size
  claim rows_before(places, places[row]) <= slot(places, row) < rows_before(places, places[row] + 1)

  more_rows_count_more(places, places[row], row + 1, places.size)
}

proof fn slot_is_free(places: [u32], row: Int) {
  require 0 <= row < places.size
  claim every done in 0..row { slot(places, done) != slot(places, row) }

  slot_is_in_group(places, row)
  prove every done in 0..row { slot(places, done) != slot(places, row) } by {
    more_rows_count_more(places, places[row], done + 1, row)

    if places[done] > places[row] {
      later_groups_start_later(places, places[row] + 1, places[done])
    }
  }
}

// The row that's the place's nth, counting from 0.
spec fn nth_row(places: [u32], place: Int, n: Int, count: Int) -> Int {
  require 0 <= n < rows_of(places, place, count), count <= places.size
  decreases count
  claim 0 <= result < count and places[result] == place and rows_of(places, place, result) == n

  if n < rows_of(places, place, count - 1) {
    nth_row(places, place, n, count - 1)
  } else {
    count - 1
  }
}

proof fn slots_make_group(entrances: [Entrance], rows: [Entrance], places: [u32], place: Int) {
  spec (start, end) = (rows_before(places, place), rows_before(places, place + 1))

  require entrances.size == rows.size == places.size
  require every row in 0..places.size { entrances.get(slot(places, row)) == rows[row] }

  claim start <= end <= entrances.size and is_group(entrances[start..end], rows, places, place)

  own = entrances[start..end]
  prove every k, entrance in own {
    any row in 0..rows.size { places[row] == place and rows[row] == entrance }
  } by {
    nth = nth_row(places, place, end - start - 1 - k, places.size)
    prove slot(places, nth) == start + k and rows[nth] == entrance
  }

  prove every row in 0..rows.size {
    places[row] != place or any entrance in own { entrance == rows[row] }
  } by {
    slot_is_in_group(places, row)
  }
}

proof fn slots_make_groups(entrances: [Entrance], starts: [u32], rows: [Entrance], places: [u32]) {
  require entrances.size == rows.size == places.size
  require every k in 0..starts.size {
    starts[k] == rows_before(places, k + 1) - rows_of(places, k, places.size)
  }

  require every row in 0..places.size { entrances.get(slot(places, row)) == rows[row] }
  claim are_groups(entrances, starts, rows, places)

  prove every k in 0..starts.size { starts[k] == rows_before(places, k) }

  prove every place in 0..starts.size - 1 {
    is_group(group(entrances, starts, place), rows, places, place)
  } by {
    slots_make_group(entrances, rows, places, place)
  }
}

proof fn sorting_keeps_groups(
  before: [Entrance],
  after: [Entrance],
  starts: [u32],
  rows: [Entrance],
  places: [u32],
  k: Int,
) {
  require 0 <= k < starts.size - 1,
    after.size == before.size,
    are_groups(before, starts, rows, places)
  require every at in 0..after.size { starts[k] <= at < starts[k + 1] or after[at] == before[at] }
  require is_permutation(group(after, starts, k), group(before, starts, k))
  claim are_groups(after, starts, rows, places)
  claim every place in 0..starts.size - 1 {
    place == k or group(after, starts, place) == group(before, starts, place)
  }
}

// Whether each group has one or two of the `size` entrances.
spec fn are_pairs(starts: [u32], size: Int) -> Bool {
  every place in 0..starts.size - 1 {
    starts[place] < starts[place + 1] <= min(starts[place] + 2, size)
  }
}

spec fn has_nearest(nearest: [Entrance], starts: [u32], places: Places, from: Int) -> Bool {
  opaque

  every place in 0..starts.size - 1 {
    are_nearest(group(nearest, starts, place), places.doors(place), from)
  }
}

proof fn one_more_place(
  nearest: [Entrance],
  starts: [u32],
  own: [Entrance],
  places: Places,
  from: Int,
) {
  require starts.size > 0,
    starts[starts.size - 1] == nearest.size,
    nearest.size + own.size <= u32.max_value()
  require are_pairs(starts, nearest.size), has_nearest(nearest, starts, places, from)
  require are_nearest(own, places.doors(starts.size - 1), from)

  spec longer = starts + [u32(nearest.size + own.size)]
  claim has_nearest(nearest + own, longer, places, from)
}

spec fn are_better(
  entrances: [Entrance],
  best: [Int],
  nearest: [Entrance],
  starts: [u32],
  ranks: [Int],
) -> Bool {
  entrances.size == best.size < starts.size
    and ranks.size == nearest.size
    and are_pairs(starts, ranks.size)
    and every place, rank in best {
      (first, last) = (starts[place], starts[place + 1] - 1)
      k = if ranks[last] > ranks[first] { last } else { first }
      rank == ranks[k] and entrances[place] == nearest[k]
    }
}

proof fn better_are_best(
  entrances: [Entrance],
  best: [Int],
  nearest: [Entrance],
  starts: [u32],
  targets: [u32],
  ranks: [Rank],
  keys: [Int],
  from: Int,
  places: Places,
) {
  require entrances.size == starts.size - 1 == places.names.ids.count
  require are_better(entrances, best, nearest, starts, ranks),
    has_nearest(nearest, starts, places, from)
  require targets == nearest.map(entrance => entrance.position),
    sweep.are_ranks(ranks, keys, from, targets)
  claim are_best(entrances, best, keys, from, places)
}
