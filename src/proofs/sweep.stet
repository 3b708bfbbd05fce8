// Why the parts' least keys add up to each route's.
part of sweep

spec fn is_in_order(words: [u64]) -> Bool {
  every k in 0..words.size {
    every j in 0..k { position_of(words[j]) <= position_of(words[k]) }
  }
}

// Whether there's a word for each of the positions, with its number.
spec fn is_numbered(words: [u64], positions: [u32]) -> Bool {
  words.size == positions.size
    and is_in_order(words)
    and (every word in words {
      number_of(word) < positions.size and positions[number_of(word)] == position_of(word)
    })
    and every k, position in positions {
      any word in words { number_of(word) == k and position_of(word) == position }
    }
}

proof fn sorting_keeps_numbers(unsorted: [u64], words: [u64], positions: [u32]) {
  require unsorted.size == positions.size <= 1 << 32
  require every k, word in unsorted { word == Int(positions[k]) * (1 << 32) + k }
  require is_permutation(words, unsorted), every k in 1..words.size { words[k - 1] <= words[k] }
  claim is_numbered(words, positions)

  permutation_size(words, unsorted)
  permutation_has_same_items(words, unsorted)
  prove every k, word in unsorted { number_of(word) == k and position_of(word) == positions[k] }
  prove every k in 0..words.size {
    every j in 0..k { words[j] <= words[k] }
  }

  prove every k, position in positions {
    any word in words { number_of(word) == k and position_of(word) == position }
  } by {
    prove any word in words { word == unsorted[k] }
  }
}

spec fn stop(stops: [u64], k: Int) -> Int {
  if 0 <= k < stops.size { position_of(stops[k]) } else { 0 }
}

// Whether some low is at most this key, and is for this stretch.
spec fn bounds(lows: [Low], stretch: Int, key: Int) -> Bool {
  any low in lows { low.stretch == stretch and low.key <= key }
}

// Whether each low is one of its stretch's keys, and no key in start..end is below all of them.
spec fn are_lows(lows: [Low], keys: [Int], stops: [u64], start: Int, end: Int) -> Bool {
  opaque

  (every low in lows {
    any gap in 0..keys.size {
      stop(stops, low.stretch) <= gap < stop(stops, low.stretch + 1) and keys[gap] == low.key
    }
  })
    and every k in 0..stops.size - 1 {
      every gap in 0..keys.size {
        if max(stop(stops, k), start) <= gap < min(stop(stops, k + 1), end) {
          bounds(lows, k, keys[gap])
        }
      }
    }
}

// The same for the lows from `first` on, one part's keys and the stretches before stop `done`.
spec fn are_part_lows(
  lows: [Low],
  first: Int,
  keys: [Int],
  from: Int,
  stops: [u64],
  done: Int,
) -> Bool {
  (every k, low in lows {
    k < first or any at in 0..keys.size {
      stop(stops, low.stretch) <= from + at < stop(stops, low.stretch + 1) and keys[at] == low.key
    }
  })
    and every k in 0..done - 1 {
      every at in 0..keys.size {
        if stop(stops, k) <= from + at < stop(stops, k + 1) { bounds(lows, k, keys[at]) }
      }
    }
}

proof fn one_more_part(
  before: [Low],
  after: [Low],
  keys: [Int],
  stops: [u64],
  start: Int,
  from: Int,
  to: Int,
) {
  require 0 <= start <= from <= to <= keys.size, before.is_prefix_of(after)
  require are_lows(before, keys, stops, start, from)
  require are_part_lows(after, before.size, keys[from..to], from, stops, stops.size)
  claim are_lows(after, keys, stops, start, to)

  part = keys[from..to]
  prove every at in 0..part.size { part[at] == keys[from + at] }
  prove every gap in from..to { keys[gap] == part[gap - from] }
  prove every k in 0..before.size { after[k] == before[k] }
}

// Whether each stretch has one of its lows, if any, and none in the first `done` jobs is less.
spec fn has_least_lows(stretches: [Int], found: [List<Low>], done: Int) -> Bool {
  (every job, lows in found {
    job >= done or every low in lows {
      low.stretch < stretches.size and stretches[low.stretch] <= low.key
    }
  })
    and every k, least in stretches {
      least == packed.max_value or any lows in found {
        any low in lows { low.stretch == k and low.key == least }
      }
    }
}

spec fn are_stretch_minima(stretches: [Int], keys: [Int], stops: [u64]) -> Bool {
  opaque

  (every key in keys { key <= packed.max_value }) and every k, least in stretches {
    (from, to) = (stop(stops, k), stop(stops, k + 1))
    if from >= to {
      least == packed.max_value
    } else {
      to > keys.size or is_least(least, keys, from, to)
    }
  }
}

spec fn cover(found: [List<Low>], jobs: [Job], keys: [Int], stops: [u64]) -> Bool {
  divides(jobs, keys.size)
    and found.size == jobs.size
    and every k, job in jobs { are_lows(found[k], keys, stops, job.start, job.end) }
}

proof fn jobs_cover_stretches(
  found: [List<Low>],
  jobs: [Job],
  stretches: [Int],
  keys: [Int],
  stops: [u64],
) {
  require cover(found, jobs, keys, stops), stretches.size == stops.size - 1
  require every key in keys { key <= packed.max_value },
    has_least_lows(stretches, found, found.size)
  claim are_stretch_minima(stretches, keys, stops)

  prove every k, least in stretches {
    every gap in 0..keys.size {
      if stop(stops, k) <= gap < stop(stops, k + 1) { least <= keys[gap] }
    }
  } by {
    if jobs.find_where(job => job.start <= gap < job.end) is some(number) {
      prove bounds(found[number], k, keys[gap])
    }
  }

  prove every k, least in stretches {
    least == packed.max_value or any gap in 0..keys.size {
      stop(stops, k) <= gap < stop(stops, k + 1) and keys[gap] == least
    }
  }
}

// Whether this is the rank from stop `home` to stop k, for any keys that have these minima.
spec fn is_ranked(rank: Int, stretches: [Int], stops: [u64], home: Int, k: Int) -> Bool {
  is_rank_for_any_keys(rank, stretches, stops, stop(stops, home), stop(stops, k))
}

spec fn is_rank_for_any_keys(rank: Int, stretches: [Int], stops: [u64], a: Int, b: Int) -> Bool {
  every keys: List<Int> {
    if are_stretch_minima(stretches, keys, stops) and max(a, b) <= keys.size {
      is_rank(rank, keys, a, b)
    }
  }
}

proof fn going_up(worst: Int, stretches: [Int], stops: [u64], home: Int, k: Int) {
  require 0 <= home < k < stops.size, stretches.size == stops.size - 1, is_in_order(stops)
  require stop(stops, home) < stop(stops, k), is_ranked(worst, stretches, stops, home, k - 1)
  claim is_ranked(min(worst, stretches[k - 1]), stretches, stops, home, k)

  prove stop(stops, home) <= stop(stops, k - 1) <= stop(stops, k)
}

proof fn going_down(worst: Int, stretches: [Int], stops: [u64], home: Int, k: Int) {
  require 0 <= k < home < stops.size, stretches.size == stops.size - 1, is_in_order(stops)
  require is_ranked(worst, stretches, stops, home, k + 1)

  spec next = if stop(stops, k) < stop(stops, home) { min(worst, stretches[k]) } else { worst }
  claim is_ranked(next, stretches, stops, home, k)

  prove stop(stops, k) <= stop(stops, k + 1) <= stop(stops, home)
}

proof fn dropping_the_origin(ranks: [Int], keys: [Int], origin: u32, targets: [u32]) {
  require are_ranks(ranks, keys, origin, targets + [origin])
  claim ranks.size > targets.size and are_ranks(ranks[..targets.size], keys, origin, targets)

  prove every k, target in targets { (targets + [origin])[k] == target }
}
