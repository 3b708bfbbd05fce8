// The reach index: how it's written, and how it answers from its bytes without unpacking them.
//
//   8 bytes       "STEPFRE1"
//   names         the corners' ids
//   packed array  each corner's position in the leaf order
//   names         the ids of the segments that the tree uses
//   range-min     the key in each gap between two adjacent positions
//   4 bytes       a CRC-32C of all the above
//
// Numbers are little-endian throughout.

import crc
import cursor
import ./damage { Damaged }
import ./key
import ./kruskal { Edge, Join }
import ./names { Names }
import ./packed { Packed, Value }
import ./passage { Passage }
import ./range_min { RangeMin }
import ./survey { Segment, Survey }

const magic = "STEPFRE1"
const checksum_size = 4

pub data NotAnIndex {}

NotAnIndex is Shown {
  fn text(self) -> LogLine { "this isn't an index that `stepfree build` wrote" }
}

pub type Index { corners: Names, positions: Packed, segments: Names, gaps: RangeMin }
  where positions.size == corners.size, gaps.values.size == gap_count(corners.size)

fn gap_count(corner_count: Size) -> Size { max(corner_count - 1, 0) }

pub fn build(survey: Survey) -> List<u8> {
  edges = List.filled_by(survey.segments.size, number => {
    Segment { from, to, clearance, .. } = survey.segments[number]
    Edge { segment: u32(number), from, to, grade: key.grade_of(clearance) }
  })

  order = kruskal.leaf_order(survey.corners.size, edges)

  var output = copy magic.bytes
  write_corners(survey.corners, order.positions, edit output)
  write_gaps(survey.segments, order.joins, gap_count(survey.corners.size), edit output)
  output.put_le32(crc.crc32c(0, output))
  output
}

fn write_corners(ids: [Text], positions: [u32], edit output: List<u8>) {
  var corners = List.filled_by(ids.size, corner => (ids[corner][..], positions[corner]))
  corners.sort_by(((id, _)) => id)
  names.write(corners.map(((id, _)) => id), edit output)
  packed.write(corners.map(((_, position)) => Value(position)), edit output)
}

// Only the segments that made a join are kept. They're numbered again in the same order, so that
// their keys still break ties as the joining did.
fn write_gaps(segments: [Segment], joins: [Join], count: Size, edit output: List<u8>) {
  var by_segment = copy joins
  by_segment.sort_by_int(join => join.segment)
  var keys: List<Value> = List.filled(count, key.unconnected)
  for number, join in by_segment { keys[join.gap] = key.encode(join.grade, number, joins.size) }

  names.write(by_segment.map(join => segments[join.segment].id[..]), edit output)
  range_min.write(keys, edit output)
}

pub fn Index.open(bytes: [u8]) -> Index fails NotAnIndex | Damaged {
  claim never panics

  if not bytes.starts_with(magic) { fail NotAnIndex {} }
  end = bytes.size - checksum_size
  if end < magic.size or bytes.load_le32(end) != crc.crc32c(0, bytes[..end]) { fail Damaged {} }
  read_sections(bytes[magic.size..end]) catch _ { fail Damaged {} }
}

fn read_sections(bytes: [u8]) -> Index {
  var input = cursor.new(bytes)
  corners = Names.read(edit input)
  positions = Packed.read(edit input)
  segments = Names.read(edit input)
  gaps = RangeMin.read(edit input)

  sizes_agree = positions.size == corners.size and gaps.values.size == gap_count(corners.size)
  if not sizes_agree or not input.is_at_end() { fail Damaged {} }
  Index { corners, positions, segments, gaps }
}

pub fn Index.corner_count(self) -> Size { @corners.size }

// Returns none if no segment ends at such a corner.
pub fn Index.position(self, corner: Str) -> Int? fails Damaged {
  claim never panics
  claim if succeeds and result is some(found) { 0 <= found < @corner_count() }

  position = @positions.at(try @corners.find(corner))
  if position >= @corner_count() { fail Damaged {} }
  position
}

// Returns the best route between the corners at two positions.
pub fn Index.passage(self, from: Int, to: Int) -> Passage fails Damaged {
  require 0 <= from < @corner_count(), 0 <= to < @corner_count()
  claim never panics

  if from == to { return :same_corner }
  worst = @gaps.least(min(from, to), max(from, to))
  if worst == key.unconnected { return :unconnected }
  (clearance, segment) = key.decode(worst, @segments.size) else fail Damaged {}
  :limited(clearance, @segments.at(segment))
}

// Returns a number that's greater for a better passage, without looking up its segment.
pub fn Index.route_rank(self, from: Int, to: Int) -> Int {
  require 0 <= from < @corner_count(), 0 <= to < @corner_count()
  claim never panics

  if from == to { Int.max_value() } else { @gaps.least(min(from, to), max(from, to)) }
}
