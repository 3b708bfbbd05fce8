// Answers a batch of questions in one pass over an index, without keeping it in memory.
//
// Every run checks the whole file's checksum, so every byte has to be read anyway. The cores take a
// part of a section at a time, and answer the questions that fall in it while it's in their cache.
// The steps are `positions`, `ranks` and `passages`, each taken once and in that order.
import cores
import io
import sorted/numbers
import ./damage { Damaged }
import ./id { Buffer, Id }
import ./key { Rank }
import ./layout { Layout }
import ./names
import ./packed { Value }
import ./passage { Passage }
import ./range_min
import ./reader { Reader }
import ./records { Records }
import ./sorting
import ./source { Source }

const parts_per_job = 8

pub type Sweep { source: read Source, layout: Layout, share: u32 }

// If `work` fails, the index is checked first, since damage may be why a corner wasn't found.
pub inline fn with_index<T: Owned, E>(source: Source, work: fn(edit Sweep) -> T fails E) -> T {
  layout = Layout.read(source)
  var sweep = Sweep { source, share: layout.share, layout }
  work(edit sweep) catch e {
    check_whole(source)
    fail e
  }
}

fn check_whole(source: Source) fails Damaged | io.Error {
  var reader = Reader(source)
  for at in 0..reader.end() by source.piece_size {
    _ = reader.read(at, min(source.piece_size, reader.end() - at))
  }

  reader.check()
}

pub data Unmapped { corner: Text }

pub fn Unmapped.message(self) -> Text { "no segment ends at corner \"{@corner}\"" }

// Takes all three steps, to find the best route between two corners.
pub fn Sweep.between(edit self, from: Str, to: Str) -> Passage<Text> {
  var corners = Records<1>.new()
  for number, corner in [from, to] { corners.push(Buffer.of(corner).whole(), [u32(number)]) }
  positions = @positions(corners)
  origin = positions[0] else fail Unmapped { corner: from }
  ranks = @ranks(origin, [positions[1] else fail Unmapped { corner: to }])
  @passages(ranks)[0].renamed(segment => copy (segment.bytes().utf8() else fail Damaged {}))
}

// Returns each corner's position, or none if no segment ends there. A record's field has to be its
// place among the records.
pub fn Sweep.positions(edit self, corners: Records<1>) -> List<u32?> {
  offsets = sorting.order(corners)
  (found, share) = in_parts<(u32, u32)>(
    @source,
    @layout.corners.size,
    (edit reader, from, to, edit output) => {
      find_corners(@layout, edit reader, from, to, corners, offsets, edit output)
    },
  )
  @share ^= share

  var positions: List<u32?> = List.filled(corners.count, none)
  for (number, position) in found { positions[number] = position }
  positions
}

simd fn find_corners(
  layout: Layout,
  edit reader: Reader,
  from: Size,
  to: Size,
  wanted: Records<1>,
  offsets: [u64],
  edit found: List<(u32, u32)>,
) {
  require from < to <= layout.corners.size, from % names.part_unit == 0

  ids = layout.corners.read(edit reader, from, to)
  positions = layout.positions.read(edit reader, from, to)
  var last = Buffer(id.slack)
  first = ids.first_name(0)
  ids.add_name(ids.size - 1, edit last)

  start = offsets.partition_point(at => wanted.id(Size(at)).less(first))
  var here = List<Id>()
  for at in offsets[start..] {
    corner = wanted.id(Size(at))
    if last.whole().less(corner) { break }
    here.push(corner)
  }

  for k, bucket in ids.buckets(here) {
    position = positions.at(ids.find_in_bucket(bucket, here[k]) else continue)
    if position >= layout.corners.size { fail Damaged {} }
    found.push((wanted.field(Size(offsets[start + k]), 0), u32(position)))
  }

  positions.recycle(edit reader)
  ids.recycle(edit reader)
}

// Returns the rank of the best route from one position to each of the others.
pub fn Sweep.ranks(edit self, origin: u32, targets: [u32]) -> List<Rank> {
  // The origin and the targets cut the gaps into stretches, so each key is only looked at once.
  stops = numbered_in_order(targets.size + 1, k => targets.get(k) else origin)
  (found, share) = in_parts<(Size, Value)>(
    @source,
    @layout.gaps.values.size,
    (edit reader, from, to, edit output) => {
      part = @layout.gaps.read_part(edit reader, from, to, part_size(@source))
      least_keys(part, from, stops, edit output)
      part.recycle(edit reader)
    },
  )
  @share ^= share

  var stretches: List<Value> = List.filled(targets.size, packed.max_value)
  for (number, least) in found { stretches[number] = min(stretches[number], least) }

  var ranks: List<Rank> = List.filled(targets.size, key.same_corner)
  home = stops.partition_point(stop => position_of(stop) <= origin) - 1
  var worst: Rank = key.same_corner
  for k in home + 1..stops.size {
    worst = min(worst, stretches[k - 1])
    ranks[number_of(stops[k])] = worst
  }

  worst = key.same_corner
  for k in reverse 0..home {
    if position_of(stops[k]) < origin { worst = min(worst, stretches[k]) }
    ranks[number_of(stops[k])] = worst
  }

  ranks
}

// For each stretch that has some of the part's gaps, adds the least of their keys.
simd fn least_keys(
  part: range_min.Part,
  from: Size,
  stops: [u64],
  edit found: List<(Size, Value)>,
) {
  to = from + part.values.size
  for k in max(stops.partition_point(stop => position_of(stop) <= from), 1)..stops.size {
    (start, end) = (max(position_of(stops[k - 1]), from), min(position_of(stops[k]), to))
    if start >= to { break }
    if start < end { found.push((k - 1, part.least(start - from, end - from))) }
  }
}

// Returns the passage for each rank. It finishes the checksum, so these can be trusted.
pub fn Sweep.passages(self, ranks: [Rank]) -> List<Passage<Buffer>> {
  segments = @layout.segments
  unnamed = ranks.map(rank => key.passage_of(rank, segments.size) else fail Damaged {})
  wanted = numbered_in_order(ranks.size, k => {
    if unnamed[k] is :limited(_, segment) { u32(segment) } else { u32.max_value() }
  })

  (found, share) = in_parts<Buffer>(
    @source,
    segments.size,
    (edit reader, from, to, edit output) => {
      part = segments.read(edit reader, from, to)
      segment_ids(part, from, wanted, edit output)
      part.recycle(edit reader)
    },
  )

  var reader = Reader(@source)
  reader.add(@share ^ share)
  reader.check()

  var passages = unnamed.map(passage => {
    if passage is :same_corner { Passage<Buffer>.same_corner } else { :unconnected }
  })

  for k, segment in take found {
    number = number_of(wanted[k])
    if unnamed[number] is :limited(clearance, _) { passages[number] = :limited(clearance, segment) }
  }

  passages
}

simd fn segment_ids(part: names.Names, from: Size, wanted: [u64], edit found: List<Buffer>) {
  for item in wanted[wanted.partition_point(item => position_of(item) < from)..] {
    if position_of(item) >= from + part.size { break }
    var name = Buffer(id.slack)
    part.add_name(position_of(item) - from, edit name)
    found.push(name)
  }
}

// Returns the positions in order, each in a word with its number.
inline fn numbered_in_order(count: Size, position: fn(Size) -> u32) -> List<u64> {
  var words = List.filled_by(count, k => (u64(position(k)) << 32) | u64(u32(k)))
  numbers.sort_u64s(edit words)
  words
}

inline fn position_of(word: u64) -> Size { Int(word >> 32) }

inline fn number_of(word: u64) -> Size { u32.wrap(word) }

// A name or a key takes about four bytes, so a part of a section is about half of a piece.
fn part_size(source: Source) -> Size { (source.piece_size / 8 + 1).round_up(range_min.part_unit) }

// Calls `work` on each part of 0..size. Returns all that it found, in order, and the checksum's
// share of what it read.
inline fn in_parts<T: Owned + Copy>(
  source: Source,
  size: Size,
  work: concurrent fn(edit Reader, Size, Size, edit List<T>) fails Damaged | io.Error,
) -> (List<T>, u32) {
  step = part_size(source)
  job_size = parts_per_job * step
  results = cores.map(List.filled_by(size.ceil_div(job_size), k => k * job_size), start => {
    var reader = Reader(source), found = List<T>()
    for from in start..min(start + job_size, size) by step {
      work(edit reader, from, min(from + step, size), edit found)
    }

    (found, reader.share)
  })

  var all = List<T>(), total = u32(0)
  all.reserve_exact(results.sum(((found, _)) => found.size))
  for (found, share) in take results {
    all.append(found)
    total ^= share
  }

  (all, total)
}
