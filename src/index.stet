// The reach index: how it's written, and how it answers from its bytes without unpacking them.
//
//   8 bytes       "STEPFRE1"
//   names         the corners' ids
//   packed array  each corner's position in the leaf order
//   names         the ids of the segments that the tree uses
//   range-min     the key in each gap between two adjacent positions
//   4 bytes       a CRC-32C of all the above
//
// Numbers are little-endian throughout.

import crc
import cursor
import parallel
import ./damage { Damaged }
import ./key
import ./kruskal { Rows }
import ./names { Names }
import ./packed { Packed, Value }
import ./passage { Passage }
import ./range_min { RangeMin }
import ./subset { Subset }
import ./survey { Survey }

const magic = "STEPFRE1"
const checksum_size = 4

pub data NotAnIndex {}

NotAnIndex is Shown {
  fn text(self) -> LogLine { "this isn't an index that `stepfree build` wrote" }
}

pub type Index { corners: Names, positions: Packed, segments: Names, gaps: RangeMin }
  where positions.size == corners.size, gaps.values.size == gap_count(corners.size)

fn gap_count(corner_count: Size) -> Size { max(corner_count - 1, 0) }

// Returns the index's bytes, in sections.
pub fn build(take survey: Survey, job_size: Size = 4096) -> List<List<u8>> {
  Survey { corner_ids, corners_by_id, corners_as_seen, corner_limit, segment_ids, edges, counts } =
    take survey
  var rows = Rows.join(corner_limit, edges, job_size)

  // Only the segments that made a join are kept. They're numbered again in the same order, so that
  // their keys still break ties as the joining did.
  kept = Subset(counts.segments, add => rows.each_segment(add))

  ((positions, gaps), (corner_names, segment_names)) = parallel.both_complete(
    () => write_order(edit rows, kept, corners_as_seen, corners_by_id),
    () => (
      names.write(corner_ids, _ => true, number => number),
      names.write(segment_ids, number => kept.has(number), number => kept.count_below(number)),
    ),
  )

  var sections: List<List<u8>> = [copy magic.bytes, corner_names, positions, segment_names, gaps]
  var checksum = u32(0)
  for section in sections { checksum = crc.crc32c(checksum, section) }
  sections.push(checksum.le_bytes().list())
  sections
}

// Returns the sections that have the corners' positions and the gaps' keys.
simd fn write_order(
  edit rows: Rows,
  kept: Subset,
  corners_as_seen: [List<u32>],
  corners_by_id: [List<u32>],
) -> (List<u8>, List<u8>) {
  (corner_count, join_count) = (corners_by_id.sum(part => part.size), rows.join_count())
  var keys: List<Value> = List.filled(gap_count(corner_count), key.unconnected)
  positions = rows.lay_out(corners_as_seen, join => {
    keys[join.gap] = key.encode(join.grade, kept.count_below(join.segment), join_count)
  })

  var position_bytes = List<u8>(), gap_bytes = List<u8>()
  _ = parallel.both_complete(
    () => {
      var in_order = List<Value>()
      in_order.reserve_exact(corner_count)
      for part in corners_by_id {
        for corner in part { in_order.push(positions[corner]) }
      }

      packed.write(in_order, edit position_bytes)
    },
    () => range_min.write(keys, edit gap_bytes),
  )
  (position_bytes, gap_bytes)
}

pub fn Index.open(bytes: [u8]) -> Index fails NotAnIndex | Damaged {
  claim never panics

  if not bytes.starts_with(magic) { fail NotAnIndex {} }
  end = bytes.size - checksum_size
  if end < magic.size or bytes.load_le32(end) != crc.crc32c(0, bytes[..end]) { fail Damaged {} }
  read_sections(bytes[magic.size..end]) catch _ { fail Damaged {} }
}

fn read_sections(bytes: [u8]) -> Index {
  var input = cursor.new(bytes)
  corners = Names.read(edit input)
  positions = Packed.read(edit input)
  segments = Names.read(edit input)
  gaps = RangeMin.read(edit input)

  sizes_agree = positions.size == corners.size and gaps.values.size == gap_count(corners.size)
  if not sizes_agree or not input.is_at_end() { fail Damaged {} }
  Index { corners, positions, segments, gaps }
}

pub fn Index.corner_count(self) -> Size { @corners.size }

// Returns none if no segment ends at such a corner.
pub fn Index.position(self, corner: Str) -> Int? fails Damaged {
  claim never panics
  claim if succeeds and result is some(found) { 0 <= found < @corner_count() }

  position = @positions.at(try @corners.find(corner))
  if position >= @corner_count() { fail Damaged {} }
  position
}

// Returns the best route between the corners at two positions.
pub fn Index.passage(self, from: Int, to: Int) -> Passage fails Damaged {
  require 0 <= from < @corner_count(), 0 <= to < @corner_count()
  claim never panics

  if from == to { return :same_corner }
  worst = @gaps.least(min(from, to), max(from, to))
  if worst == key.unconnected { return :unconnected }
  (clearance, segment) = key.decode(worst, @segments.size) else fail Damaged {}
  :limited(clearance, @segments.at(segment))
}

// Returns a number that's greater for a better passage, without looking up its segment.
pub fn Index.route_rank(self, from: Int, to: Int) -> Int {
  require 0 <= from < @corner_count(), 0 <= to < @corner_count()
  claim never panics

  if from == to { Int.max_value() } else { @gaps.least(min(from, to), max(from, to)) }
}
