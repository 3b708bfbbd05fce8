// Answers a batch of questions in one pass over an index, without keeping it in memory.
//
// Every run checks the whole file's checksum, so every byte has to be read anyway. The cores take a
// part of a section at a time, and answer the questions that fall in it while it's in their cache.
// The steps are `positions`, `ranks` and `passages`, each taken once and in that order.
part proofs/sweep

import cores
import io
import sorted/numbers
import ./county
import ./damage { Damaged }
import ./id { Buffer, Id }
import ./key { Rank, is_rank }
import ./layout { Layout, are_positions_of, is_segment_id, magic, segments_start }
import ./names { Names }
import ./packed { Count, Packed, Value }
import ./passage { Passage }
import ./range_min { is_least }
import ./reader { Reader }
import ./records { Records }
import ./sorting
import ./source { Source }

const parts_per_chunk = 8

pub type Sweep { pub readonly source: read Source, pub readonly layout: Layout, share: u32 }

// Whether it's reading a file that has these contents.
pub spec fn Sweep.is_over(self, contents: [u8]) -> Bool {
  @source.holds(contents) and @layout.describes(contents)
}

// If `work` fails, the index is checked first, since damage may be why a corner wasn't found.
pub inline fn with_index<T: Owned, E>(source: Source, work: fn(edit Sweep) -> T fails E) -> T {
  layout = Layout.read(source)
  var sweep = Sweep { source, share: layout.share, layout }
  work(edit sweep) catch e {
    check_whole(source)
    fail e
  }
}

fn check_whole(source: Source) fails Damaged | io.Error {
  claim never panics

  var reader = Reader(source)
  for at in 0..reader.end() by source.piece_size {
    _ = reader.read(at, min(source.piece_size, reader.end() - at))
  }

  reader.check()
}

pub data Unmapped { corner: Text }

pub fn Unmapped.message(self) -> Text { "no segment ends at corner \"{@corner}\"" }

// The width command: returns the best route between two corners.
pub fn between(source: Source, from: Str, to: Str) -> Passage<Text> {
  claim never panics
  claim if succeeds { Reader.check returned _ }
  claim every contents: List<u8> {
    if succeeds and source.holds(contents) {
      county.is_true_of_its_county(result, from.bytes, to.bytes, contents)
    }
  }

  with_index(source, (edit sweep) => sweep.between(from, to))
}

// Takes all three steps.
fn Sweep.between(edit self, from: Str, to: Str) -> Passage<Text> {
  claim never panics
  claim if succeeds { Reader.check returned _ }
  claim every contents: List<u8> {
    if succeeds and @is_over(contents) {
      county.is_true_of_its_county(result, from.bytes, to.bytes, contents)
    }
  }

  (origin, target) = @find_both(from, to)
  rank = @ranks(origin, [target])[0]
  named = @passages([rank])[0]
  passage = named.renamed(segment => copy (segment.bytes().utf8() else fail Damaged {}))
  prove every contents: List<u8> {
    if @is_over(contents) {
      county.is_true_of_its_county(passage, from.bytes, to.bytes, contents)
    }
  } by {
    county.reading_gives_the_truth(
      passage, from.bytes, to.bytes, contents, @layout, origin, target, rank,
    )
  }

  passage
}

fn Sweep.find_both(edit self, from: Str, to: Str) -> (u32, u32) {
  claim never panics
  claim every contents: List<u8> {
    if succeeds and @is_over(contents) {
      layout.is_position_of(contents, from.bytes, result.0)
        and layout.is_position_of(contents, to.bytes, result.1)
    }
  }

  (a, b) = (Buffer.of(from), Buffer.of(to))
  is_swapped = b.whole().less(a.whole())
  found = @find_positions(if is_swapped { [b.whole(), a.whole()] } else { [a.whole(), b.whole()] })
  origin = found[Int(is_swapped)] else fail Unmapped { corner: from }
  (origin, found[Int(not is_swapped)] else fail Unmapped { corner: to })
}

// Returns each corner's position, or none if no segment ends there. A record's field has to be its
// place among the records.
pub fn Sweep.positions(edit self, corners: Records<1>) -> List<u32?> {
  // No index can panic it. The exceptions only put the question's own ids in order, and back again.
  claim never panics except [
    sorted_ids,
    in_own_order,
    sorting.order,
    sorting.sort_ties,
    Records.id,
    Records.id_extent,
    Records.field,
    Records.each,
    "deep recursion",
  ]

  (ids, fields) = sorted_ids(corners)
  in_own_order(@find_positions(ids), fields)
}

// Returns the records' ids in order, and their fields.
fn sorted_ids(corners: Records<1>) -> (List<Id>, List<u32>) {
  offsets = sorting.order(corners)
  (offsets.map(at => corners.id(Size(at))), offsets.map(at => corners.field(Size(at), 0)))
}

fn in_own_order(positions: [u32?], fields: [u32]) -> List<u32?> {
  var ordered: List<u32?> = List.filled(fields.size, none)
  for k, field in fields { ordered[field] = positions[k] }
  ordered
}

// `wanted` has to be in order.
fn Sweep.find_positions(edit self, wanted: [Id]) -> List<u32?> {
  claim never panics
  claim if succeeds { result.size == wanted.size }

  claim every contents: List<u8> {
    if succeeds and @is_over(contents) { are_positions_of(result, wanted, contents) }
  }

  chunks = chunks_for(@source, @layout.corners.size)
  results = cores.map(chunks, chunk => find_corners(@source, @layout, chunk, wanted))
  prove every chunk in 0..chunks.size {
    are_within(results[chunk].0, wanted.size, @layout.corners.size)
  }

  prove every contents: List<u8> {
    if @is_over(contents) {
      every chunk in 0..chunks.size { are_in_file(results[chunk].0, wanted, contents) }
    }
  }

  (found, share) = add_up_shares(results)
  @share ^= share
  positions = by_place(found, wanted.size)
  prove every contents: List<u8> {
    if @is_over(contents) { are_positions_of(positions, wanted, contents) }
  } by {
    prove every chunk in 0..found.size { are_in_file(found[chunk], wanted, contents) }
    placed_corners_are_in_file(positions, found, wanted, contents)
  }

  positions
}

fn by_place(found: [List<(Size, u32)>], count: Size) -> List<u32?> {
  require found.all(matches => matches.all(((k, _)) => k < count))

  claim never panics
  claim result.size == count and are_among(result, found)

  var positions: List<u32?> = List.filled(count, none)
  for matches in found {
    for (k, position) in matches { positions[k] = position }
  }

  positions
}

// Returns each of the wanted corners that a chunk has, as its place among them and its position.
fn find_corners(
  source: Source,
  layout: Layout,
  chunk: Chunk,
  wanted: [Id],
) -> (List<(Size, u32)>, u32) {
  claim never panics
  claim if succeeds { are_within(result.0, wanted.size, layout.corners.size) }
  claim every contents: List<u8> {
    if succeeds and source.holds(contents) and layout.describes(contents) {
      are_in_file(result.0, wanted, contents)
    }
  }

  (start, end) = chunk.within(layout.corners.size)
  var reader = Reader(source), found = List<(Size, u32)>(), from = start
  while from < end {
    invariant from == end or from % range_min.part_unit == 0
    invariant are_within(found, wanted.size, layout.corners.size)
    invariant every contents: List<u8> {
      if source.holds(contents) and layout.describes(contents) {
        are_in_file(found, wanted, contents)
      }
    }

    to = min(from + part_size(source), end)
    ids = layout.corners.read(edit reader, from, to)
    positions = layout.positions.read(edit reader, from, to)
    spec before = found
    add_corners(ids, positions, layout.corners.size, wanted, edit found)
    prove every contents: List<u8> {
      if source.holds(contents) and layout.describes(contents) {
        are_in_file(found, wanted, contents)
      }
    } by {
      names.part_is_a_copy(ids, layout.corners, contents, magic.size, from)
      corners_are_in_file(before, found, wanted, ids, positions.numbers(), contents, from)
    }

    positions.recycle(edit reader)
    ids.recycle(edit reader)
    from = to
  }

  (found, reader.share)
}

simd fn add_corners(
  ids: Names,
  positions: Packed,
  corner_count: Count,
  wanted: [Id],
  edit found: List<(Size, u32)>,
) {
  require 0 < ids.size == positions.size
  claim never panics
  claim if are_within(old found, wanted.size, corner_count) {
    are_within(found, wanted.size, corner_count)
  }

  claim are_added_from(old found, found, wanted, ids, positions.numbers())

  var last = Buffer(id.slack)
  first = ids.first_name(0)
  ids.add_name(ids.size - 1, edit last)

  start = wanted.partition_point(corner => corner.less(first))
  here = wanted[start..][..wanted[start..].partition_point(corner => not last.whole().less(corner))]
  for k, bucket in ids.buckets(here) {
    number = ids.find_in_bucket(bucket, here[k]) else continue
    position = positions.at(number)
    if position >= corner_count { fail Damaged {} }
    found.push((start + k, u32(position)))
  }
}

pub spec fn are_ranks(ranks: [Int], keys: [Int], origin: Int, targets: [u32]) -> Bool {
  opaque

  ranks.size == targets.size and every k, target in targets {
    if max(origin, target) <= keys.size { is_rank(ranks[k], keys, origin, target) }
  }
}

// Returns the rank of the best route from one position to each of the others.
pub fn Sweep.ranks(edit self, origin: u32, targets: [u32]) -> List<Rank> {
  require targets.size <= u32.max_value()
  claim never panics
  claim if succeeds { result.size == targets.size }
  claim every contents: List<u8> {
    if succeeds and @is_over(contents) and layout.has_true_directory(contents) {
      are_ranks(result, layout.keys_in(contents), origin, targets)
    }
  }

  // The origin and the targets cut the gaps into stretches, so each key is only looked at once.
  positions = targets + [origin]
  stops = numbered_in_order(positions)
  chunks = chunks_for(@source, @layout.gaps.values.size)
  results = cores.map(chunks, chunk => least_keys(@source, @layout.gaps, chunk, stops))
  prove every contents: List<u8> {
    if @source.holds(contents) and @layout.gaps.has_true_directory(contents) {
      every k, chunk in chunks {
        are_lows(results[k].0, @layout.gaps.values.numbers(contents), stops, chunk.start, chunk.end)
      }
    }
  }

  (found, share) = add_up_shares(results)
  @share ^= share

  stretches = least_of_each(found, stops.size - 1)
  prove every contents: List<u8> {
    if @is_over(contents) and layout.has_true_directory(contents) {
      are_stretch_minima(stretches, layout.keys_in(contents), stops)
    }
  } by {
    chunks_cover_stretches(found, chunks, stretches, layout.keys_in(contents), stops)
  }

  var ranks = ranks_from(origin, stops, stretches, positions)
  ranks.truncate(targets.size)

  ranks
}

// The least key that a stretch has in one part. Stretch k is between stops k and k + 1.
data Low { stretch: Size, key: Value }

// Returns the lows of each of a chunk's parts, and the checksum's share of what it read.
fn least_keys(
  source: Source,
  gaps: range_min.Stored,
  chunk: Chunk,
  stops: [u64],
) -> (List<Low>, u32) {
  claim never panics
  claim if succeeds {
    every low in result.0 { low.stretch < stops.size - 1 }
  }

  claim every contents: List<u8> {
    if succeeds
        and is_in_order(stops)
        and source.holds(contents)
        and gaps.has_true_directory(contents) {
      are_lows(result.0, gaps.values.numbers(contents), stops, chunk.start, chunk.end)
    }
  }

  (start, end) = chunk.within(gaps.values.size)
  var reader = Reader(source)
  step = part_size(reader.source)
  var found = List<Low>(), from = start
  while from < end {
    invariant start <= from <= max(start, end) and (from == end or from % range_min.part_unit == 0)
    invariant every low in found { low.stretch < stops.size - 1 }
    invariant every contents: List<u8> {
      if is_in_order(stops) and source.holds(contents) and gaps.has_true_directory(contents) {
        are_lows(found, gaps.values.numbers(contents), stops, start, from)
      }
    }

    to = min(from + step, end)
    part = gaps.read_part(edit reader, from, to, step)
    spec before = found
    add_lows(part, from, stops, edit found)
    prove every contents: List<u8> {
      if is_in_order(stops) and source.holds(contents) and gaps.has_true_directory(contents) {
        are_lows(found, gaps.values.numbers(contents), stops, start, to)
      }
    } by {
      one_more_part(before, found, gaps.values.numbers(contents), stops, start, from, to)
    }

    part.recycle(edit reader)
    from = to
  }

  (found, reader.share)
}

// For each stretch that has some of the part's gaps, adds the least of their keys.
simd fn add_lows(part: range_min.Part, from: Size, stops: [u64], edit found: List<Low>) {
  proved require from + part.values.size <= u32.max_value()
  claim never panics
  claim (old found).is_prefix_of(found)
  claim every k in old found.size..found.size { found[k].stretch < stops.size - 1 }
  claim if is_in_order(stops) and part.has_true_blocks() {
    are_part_lows(found, old found.size, part.values.numbers(), from, stops, stops.size)
  }

  to = from + part.values.size
  first = max(stops.partition_point(stop => position_of(stop) <= from), 1)
  for k in first..stops.size {
    (start, end) = (max(position_of(stops[k - 1]), from), min(position_of(stops[k]), to))
    if start >= to { break }
    if start < end {
      found.push(Low { stretch: k - 1, key: part.least(start - from, end - from) })
    }
  }
}

// Returns the least of each stretch's lows.
fn least_of_each(found: [List<Low>], count: Size) -> List<Value> {
  proved require every lows in found {
    every low in lows { low.stretch < count }
  }

  claim never panics
  claim result.size == count and has_least_lows(result, found, found.size)

  var stretches: List<Value> = List.filled(count, packed.max_value)
  for lows in found {
    for k, low in lows {
      invariant every j in 0..k { stretches[lows[j].stretch] <= lows[j].key }

      stretches[low.stretch] = min(stretches[low.stretch], low.key)
    }
  }

  stretches
}

// Goes out from the origin in each direction, and returns the rank of each of the positions.
fn ranks_from(origin: u32, stops: [u64], stretches: [Value], positions: [u32]) -> List<Rank> {
  proved require is_numbered(stops, positions),
    positions.has(origin),
    stretches.size == stops.size - 1
  claim never panics
  claim result.size == stops.size
  claim every keys: List<Int> {
    if are_stretch_minima(stretches, keys, stops) { are_ranks(result, keys, origin, positions) }
  }

  var ranks: List<Rank> = List.filled(positions.size, key.same_corner)
  home = stops.partition_point(stop => position_of(stop) <= origin) - 1
  prove home >= 0 and position_of(stops[home]) == origin

  var worst: Rank = key.same_corner
  for k in home + 1..stops.size {
    invariant every j in home..k {
      is_ranked(ranks[number_of(stops[j])], stretches, stops, home, j)
    }

    proof going_up(worst, stretches, stops, home, k)
    worst = min(worst, stretches[k - 1])
    ranks[number_of(stops[k])] = worst
  }

  worst = key.same_corner
  for k in reverse 0..home {
    invariant every j in k..stops.size {
      is_ranked(ranks[number_of(stops[j])], stretches, stops, home, j)
    }

    proof going_down(worst, stretches, stops, home, k)
    if position_of(stops[k]) < origin { worst = min(worst, stretches[k]) }
    ranks[number_of(stops[k])] = worst
  }

  ranks
}

// Whether this is the passage, with the id that the file gives its segment.
pub spec fn is_named(named: Passage<Buffer>, passage: Passage<Int>, contents: [u8]) -> Bool {
  named.is_like(passage)
    and if named is :limited(_, name) and passage is :limited(_, segment) {
      is_segment_id(contents, segment, name.bytes())
    }
}

// Returns the passage for each rank. It finishes the checksum, so these can be trusted.
pub fn Sweep.passages(self, ranks: [Rank]) -> List<Passage<Buffer>> {
  require ranks.size <= u32.max_value()
  claim never panics
  claim if succeeds { Reader.check returned _ }
  claim if succeeds {
    result.size == ranks.size and every k, rank in ranks {
      key.passage_of(rank, @layout.segments.size) is some(passage) and result[k].is_like(passage)
    }
  }

  claim every contents: List<u8> {
    if succeeds and @is_over(contents) {
      every k, rank in ranks {
        key.passage_of(rank, @layout.segments.size) is some(passage)
          and is_named(result[k], passage, contents)
      }
    }
  }

  unnamed = ranks.map(rank => key.passage_of(rank, @layout.segments.size) else fail Damaged {})
  segments = unnamed.map(passage => if passage is :limited(_, segment) {
    u32(segment)
  } else {
    u32.max_value()
  })

  (ids, share) = @segment_ids(segments)

  var reader = Reader(@source)
  reader.add(@share ^ share)
  reader.check()
  with_ids(unnamed, ids)
}

fn with_ids(unnamed: [Passage<Int>], take ids: List<Buffer?>) -> List<Passage<Buffer>> {
  proved require ids.size == unnamed.size
  claim never panics
  claim if succeeds {
    result.size == unnamed.size and every k, passage in result {
      passage.is_like(unnamed[k]) and if passage is :limited(_, name) { ids[k] == name }
    }
  }

  var passages = List<Passage<Buffer>>()
  for k, name in take ids {
    invariant passages.size == k

    passages.push(match unnamed[k] {
      :same_corner => :same_corner
      :limited(clearance, _) => :limited(clearance, take name else fail Damaged {})
      :unconnected => :unconnected
    })
  }

  passages
}

// Returns each segment's id, or none if it's past the last, and the checksum's share of them all.
fn Sweep.segment_ids(self, segments: [u32]) -> (List<Buffer?>, u32) {
  proved require segments.size <= u32.max_value()
  claim never panics
  claim if succeeds { result.0.size == segments.size }
  claim every contents: List<u8> {
    if succeeds and @is_over(contents) { are_ids_of(result.0, segments, contents) }
  }

  wanted = numbered_in_order(segments)
  chunks = chunks_for(@source, @layout.segments.size)
  results = cores.map(chunks, chunk => find_ids(@source, @layout, chunk, wanted))
  prove every chunk in 0..chunks.size {
    every item in results[chunk].0 { item.is_for(segments) }
  }

  prove every contents: List<u8> {
    if @is_over(contents) {
      every chunk in 0..chunks.size { have_their_ids(results[chunk].0, contents) }
    }
  }

  (found, share) = add_up_shares(results)
  spec all = found
  ids = by_number(found, segments)
  prove every contents: List<u8> {
    if @is_over(contents) { are_ids_of(ids, segments, contents) }
  } by {
    prove every chunk in 0..all.size { have_their_ids(all[chunk], contents) }
    numbered_ids_are_in_file(ids, all, segments, contents)
  }

  (ids, share)
}

// A segment's id, and the word that asked for it.
data Named { word: u64, id: Buffer }

fn Named.is_for(self, segments: [u32]) -> Bool {
  segments.get(number_of(@word)) is some(segment) and segment == position_of(@word)
}

fn by_number(take found: List<List<Named>>, segments: [u32]) -> List<Buffer?> {
  require found.all(named => named.all(item => item.is_for(segments)))
  claim never panics
  claim are_ids_among(result, found, segments)

  var ids: List<Buffer?> = List.filled(segments.size, none)
  for named in take found {
    invariant are_ids_among(ids, old found, segments)

    for item in take named { ids[number_of(item.word)] = take item.id }
  }

  ids
}

// Returns the ids of the wanted segments that a chunk has.
fn find_ids(source: Source, layout: Layout, chunk: Chunk, wanted: [u64]) -> (List<Named>, u32) {
  claim never panics
  claim if succeeds {
    every item in result.0 { wanted.has(item.word) }
  }

  claim every contents: List<u8> {
    if succeeds and source.holds(contents) and layout.describes(contents) {
      have_their_ids(result.0, contents)
    }
  }

  (start, end) = chunk.within(layout.segments.size)
  var reader = Reader(source), found = List<Named>(), from = start
  while from < end {
    invariant from == end or from % range_min.part_unit == 0
    invariant every item in found { wanted.has(item.word) }
    invariant every contents: List<u8> {
      if source.holds(contents) and layout.describes(contents) { have_their_ids(found, contents) }
    }

    to = min(from + part_size(source), end)
    part = layout.segments.read(edit reader, from, to)
    spec before = found
    add_ids(part, from, wanted, edit found)
    prove every contents: List<u8> {
      if source.holds(contents) and layout.describes(contents) { have_their_ids(found, contents) }
    } by {
      names.part_is_a_copy(part, layout.segments, contents, segments_start(contents), from)
      ids_are_in_file(before, found, wanted, part, contents, from)
    }

    part.recycle(edit reader)
    from = to
  }

  (found, reader.share)
}

simd fn add_ids(part: Names, from: Size, wanted: [u64], edit found: List<Named>) {
  claim never panics
  claim are_named_from(old found, found, wanted, part, from)

  for k in wanted.partition_point(word => position_of(word) < from)..wanted.size {
    word = wanted[k]
    if not from <= position_of(word) < from + part.size { break }
    var name = Buffer(id.slack)
    part.add_name(position_of(word) - from, edit name)
    found.push(Named { word, id: name })
  }
}

// Returns the positions in order, each in a word with its number.
fn numbered_in_order(positions: [u32]) -> List<u64> {
  require positions.size <= 1 << 32
  claim never panics
  claim is_numbered(result, positions)

  var words = List.filled_by(positions.size, k => (u64(positions[k]) << 32) + u64(k))
  spec unsorted = words
  numbers.sort_u64s(edit words)
  proof sorting_keeps_numbers(unsorted, words, positions)
  words
}

inline fn position_of(word: u64) -> Size { Int(word >> 32) }

inline fn number_of(word: u64) -> Size { u32.wrap(word) }

// A name or a key takes about four bytes, so a part of a section is about half of a piece.
fn part_size(source: Source) -> Size {
  claim 0 < result <= 1 << 40, result % range_min.part_unit == 0

  (min(source.piece_size / 8, 1 << 32) / range_min.part_unit + 1) * range_min.part_unit
}

// The parts of a section that one core takes at a time.
data Chunk { start: Size, end: Size }
  where start % range_min.part_unit == 0, end % range_min.part_unit == 0

// The last chunk goes past the end of its section.
fn Chunk.within(self, size: Size) -> (Size, Size) { (@start, min(@end, size)) }

spec fn divides(chunks: [Chunk], size: Int) -> Bool {
  every at in 0..size {
    any chunk in chunks { chunk.start <= at < chunk.end }
  }
}

fn chunks_for(source: Source, size: Count) -> List<Chunk> {
  claim never panics
  claim divides(result, size)

  step = parts_per_chunk * part_size(source)
  var chunks = List<Chunk>(), start: Size = 0
  while start < size {
    invariant divides(chunks, start) and start % range_min.part_unit == 0

    end = start + step
    chunks.push(Chunk { start, end })
    prove chunks[chunks.size - 1].start == start
    start = end
  }

  chunks
}

// Separates what the chunks found from their shares of the checksum.
fn add_up_shares<T: Owned>(take results: List<(T, u32)>) -> (List<T>, u32) {
  claim result.0.size == results.size
  claim every k, found in result.0 { identical(found, results[k].0) }

  var all = List<T>(), total = u32(0)
  for k, (found, share) in take results {
    invariant all.size == k and every j in 0..k { identical(all[j], (old results)[j].0) }

    all.push(found)
    total ^= share
  }

  (all, total)
}
