// Why the parts' least keys add up to each route's.
part of sweep

spec fn is_in_order(words: [u64]) -> Bool {
  every k in 0..words.size {
    every j in 0..k { position_of(words[j]) <= position_of(words[k]) }
  }
}

// Whether there's a word for each of the positions, with its number.
spec fn is_numbered(words: [u64], positions: [u32]) -> Bool {
  words.size == positions.size
    and is_in_order(words)
    and (every word in words {
      number_of(word) < positions.size and positions[number_of(word)] == position_of(word)
    })
    and every k, position in positions {
      any word in words { number_of(word) == k and position_of(word) == position }
    }
}

proof fn sorting_keeps_numbers(unsorted: [u64], words: [u64], positions: [u32]) {
  require unsorted.size == positions.size <= 1 << 32
  require every k, word in unsorted { word == Int(positions[k]) * (1 << 32) + k }
  require is_permutation(words, unsorted), every k in 1..words.size { words[k - 1] <= words[k] }
  claim is_numbered(words, positions)

  prove every k, word in unsorted { number_of(word) == k and position_of(word) == positions[k] }
}

spec fn stop(stops: [u64], k: Int) -> Int {
  if 0 <= k < stops.size { position_of(stops[k]) } else { 0 }
}

// Whether some low is at most this key, and is for this stretch.
spec fn bounds(lows: [Low], stretch: Int, key: Int) -> Bool {
  any low in lows { low.stretch == stretch and low.key <= key }
}

// Whether each low is one of its stretch's keys, and no key in start..end is below all of them.
spec fn are_lows(lows: [Low], keys: [Int], stops: [u64], start: Int, end: Int) -> Bool {
  opaque

  (every low in lows {
    any gap in 0..keys.size {
      stop(stops, low.stretch) <= gap < stop(stops, low.stretch + 1) and keys[gap] == low.key
    }
  })
    and every k in 0..stops.size - 1 {
      every gap in 0..keys.size {
        if max(stop(stops, k), start) <= gap < min(stop(stops, k + 1), end) {
          bounds(lows, k, keys[gap])
        }
      }
    }
}

// The same for the lows from `first` on, one part's keys and the stretches before stop `done`.
spec fn are_part_lows(
  lows: [Low],
  first: Int,
  keys: [Int],
  from: Int,
  stops: [u64],
  done: Int,
) -> Bool {
  (every k, low in lows {
    k < first or any at in 0..keys.size {
      stop(stops, low.stretch) <= from + at < stop(stops, low.stretch + 1) and keys[at] == low.key
    }
  })
    and every k in 0..done - 1 {
      every at in 0..keys.size {
        if stop(stops, k) <= from + at < stop(stops, k + 1) { bounds(lows, k, keys[at]) }
      }
    }
}

proof fn one_more_part(
  before: [Low],
  after: [Low],
  keys: [Int],
  stops: [u64],
  start: Int,
  from: Int,
  to: Int,
) {
  require 0 <= start <= from <= to <= keys.size, before.is_prefix_of(after)
  require are_lows(before, keys, stops, start, from)
  require are_part_lows(after, before.size, keys[from..to], from, stops, stops.size)
  claim are_lows(after, keys, stops, start, to)
}

// Whether each stretch has one of its lows, if any, and none in the first `done` chunks is less.
spec fn has_least_lows(stretches: [Int], found: [List<Low>], done: Int) -> Bool {
  (every chunk, lows in found {
    chunk >= done or every low in lows {
      low.stretch < stretches.size and stretches[low.stretch] <= low.key
    }
  })
    and every k, least in stretches {
      least == packed.max_value or any lows in found {
        any low in lows { low.stretch == k and low.key == least }
      }
    }
}

spec fn are_stretch_minima(stretches: [Int], keys: [Int], stops: [u64]) -> Bool {
  opaque

  (every key in keys { key <= packed.max_value }) and every k, least in stretches {
    (from, to) = (stop(stops, k), stop(stops, k + 1))
    if from >= to {
      least == packed.max_value
    } else {
      to > keys.size or is_least(least, keys, from, to)
    }
  }
}

spec fn cover(found: [List<Low>], chunks: [Chunk], keys: [Int], stops: [u64]) -> Bool {
  divides(chunks, keys.size)
    and found.size == chunks.size
    and every k, chunk in chunks { are_lows(found[k], keys, stops, chunk.start, chunk.end) }
}

proof fn chunks_cover_stretches(
  found: [List<Low>],
  chunks: [Chunk],
  stretches: [Int],
  keys: [Int],
  stops: [u64],
) {
  require cover(found, chunks, keys, stops), stretches.size == stops.size - 1
  require every key in keys { key <= packed.max_value },
    has_least_lows(stretches, found, found.size)
  claim are_stretch_minima(stretches, keys, stops)

  prove every k, least in stretches {
    every gap in 0..keys.size {
      if stop(stops, k) <= gap < stop(stops, k + 1) { least <= keys[gap] }
    }
  }
}

// Whether this is the rank from stop `home` to stop k, for any keys that have these minima.
spec fn is_ranked(rank: Int, stretches: [Int], stops: [u64], home: Int, k: Int) -> Bool {
  is_rank_for_any_keys(rank, stretches, stops, stop(stops, home), stop(stops, k))
}

spec fn is_rank_for_any_keys(rank: Int, stretches: [Int], stops: [u64], a: Int, b: Int) -> Bool {
  every keys: List<Int> {
    if are_stretch_minima(stretches, keys, stops) and max(a, b) <= keys.size {
      is_rank(rank, keys, a, b)
    }
  }
}

proof fn going_up(worst: Int, stretches: [Int], stops: [u64], home: Int, k: Int) {
  require 0 <= home < k < stops.size, stretches.size == stops.size - 1, is_in_order(stops)
  require stop(stops, home) < stop(stops, k), is_ranked(worst, stretches, stops, home, k - 1)
  claim is_ranked(min(worst, stretches[k - 1]), stretches, stops, home, k)
}

proof fn going_down(worst: Int, stretches: [Int], stops: [u64], home: Int, k: Int) {
  require 0 <= k < home < stops.size, stretches.size == stops.size - 1, is_in_order(stops)
  require is_ranked(worst, stretches, stops, home, k + 1)

  spec next = if stop(stops, k) < stop(stops, home) { min(worst, stretches[k]) } else { worst }
  claim is_ranked(next, stretches, stops, home, k)
}

spec fn are_within(found: [(Size, u32)], wanted_count: Int, corner_count: Int) -> Bool {
  every (k, position) in found { k < wanted_count and position < corner_count }
}

spec fn are_in_file(found: [(Size, u32)], wanted: [Id], contents: [u8]) -> Bool {
  every (k, position) in found {
    k < wanted.size and layout.is_position_of(contents, wanted[k].bytes(), position)
  }
}

spec fn are_among(positions: [u32?], found: [List<(Size, u32)>]) -> Bool {
  every k, known in positions {
    if known is some(position) {
      any matches in found {
        any (own, at) in matches { own == k and at == position }
      }
    }
  }
}

spec fn is_in_part(corner: [u8], position: Int, ids: Names, positions: [Int]) -> Bool {
  any number, own in positions { own == position and ids.has(number, corner) }
}

spec fn are_added_from(
  before: [(Size, u32)],
  after: [(Size, u32)],
  wanted: [Id],
  ids: Names,
  positions: [Int],
) -> Bool {
  before.size <= after.size and every j, (k, position) in after {
    if j < before.size {
      after[j] == before[j]
    } else {
      k < wanted.size and is_in_part(wanted[k].bytes(), position, ids, positions)
    }
  }
}

proof fn corners_are_in_file(
  before: [(Size, u32)],
  after: [(Size, u32)],
  wanted: [Id],
  ids: Names,
  positions: [Int],
  contents: [u8],
  from: Int,
) {
  spec all = layout.positions_in(contents)

  require are_in_file(before, wanted, contents),
    are_added_from(before, after, wanted, ids, positions)
  require 0 <= from,
    from + positions.size <= all.size,
    positions == all[from..from + positions.size]
  require ids.are_copy_of(contents, magic.size, from)
  require are_within(after, wanted.size, layout.keys_in(contents).size + 1)

  claim are_in_file(after, wanted, contents)
}

spec fn have_their_ids(found: [Named], contents: [u8]) -> Bool {
  every item in found {
    is_segment_id(contents, position_of(item.word), item.id.bytes())
  }
}

spec fn are_ids_among(ids: [Buffer?], found: [List<Named>], segments: [u32]) -> Bool {
  ids.size == segments.size and every k, known in ids {
    if known is some(name) {
      any named in found {
        any item in named { position_of(item.word) == segments[k] and item.id == name }
      }
    }
  }
}

spec fn are_named_from(
  before: [Named],
  after: [Named],
  wanted: [u64],
  part: Names,
  from: Int,
) -> Bool {
  before.size <= after.size and every k, item in after {
    if k < before.size {
      item == before[k]
    } else {
      wanted.has(item.word) and part.has(position_of(item.word) - from, item.id.bytes())
    }
  }
}

proof fn ids_are_in_file(
  before: [Named],
  after: [Named],
  wanted: [u64],
  part: Names,
  contents: [u8],
  from: Int,
) {
  require have_their_ids(before, contents), are_named_from(before, after, wanted, part, from)
  require part.are_copy_of(contents, segments_start(contents), from)
  claim have_their_ids(after, contents)
}

proof fn placed_corners_are_in_file(
  positions: [u32?],
  found: [List<(Size, u32)>],
  wanted: [Id],
  contents: [u8],
) {
  require positions.size == wanted.size, are_among(positions, found)
  require every matches in found { are_in_file(matches, wanted, contents) }
  claim are_positions_of(positions, wanted, contents)
}

spec fn are_ids_of(ids: [Buffer?], segments: [u32], contents: [u8]) -> Bool {
  opaque

  ids.size == segments.size and every k, known in ids {
    if known is some(name) { is_segment_id(contents, segments[k], name.bytes()) }
  }
}

proof fn numbered_ids_are_in_file(
  ids: [Buffer?],
  found: [List<Named>],
  segments: [u32],
  contents: [u8],
) {
  require are_ids_among(ids, found, segments),
    every named in found { have_their_ids(named, contents) }
  claim are_ids_of(ids, segments, contents)
}
