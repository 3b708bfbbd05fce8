// Where an index's sections are in its file.
//
//   8 bytes       "STEPFRE1"
//   names         the corners' ids
//   packed array  each corner's position in the leaf order
//   names         the ids of the segments that the tree uses
//   range-min     the key in each gap between two adjacent positions
//   4 bytes       a CRC-32C of all the above
//
// Numbers are little-endian throughout.
import io
import ./damage { Damaged }
import ./id { Id }
import ./names
import ./packed
import ./range_min
import ./reader { Reader }
import ./source { Source }

pub const magic = "STEPFRE1"

pub data NotAnIndex {}

NotAnIndex is Shown {
  fn text(self) -> LogLine { "this isn't an index that `stepfree build` wrote" }
}

pub data Layout {
  corners: names.Stored,
  positions: packed.Stored,
  segments: names.Stored,
  gaps: range_min.Stored,
  share: u32,  // The checksum's share of the bytes around the sections' contents.
} where positions.size == corners.size, gaps.values.size == gap_count(corners.size)

pub fn gap_count(corner_count: Size) -> Size { max(corner_count - 1, 0) }

// What an index file says, by the table above.
pub spec fn positions_start(contents: [u8]) -> Int { names.end_at(contents, magic.size) }

pub spec fn segments_start(contents: [u8]) -> Int {
  packed.end_at(contents, positions_start(contents))
}

pub spec fn keys_start(contents: [u8]) -> Int { names.end_at(contents, segments_start(contents)) }

pub spec fn positions_in(contents: [u8]) -> [Int] {
  packed.numbers_at(contents, positions_start(contents))
}

pub spec fn keys_in(contents: [u8]) -> [Int] { packed.numbers_at(contents, keys_start(contents)) }

pub spec fn has_true_directory(contents: [u8]) -> Bool {
  range_min.is_directory_at(
    contents,
    packed.end_at(contents, keys_start(contents)),
    keys_in(contents),
  )
}

// Whether the file gives the corner with this id this position.
pub spec fn is_position_of(contents: [u8], corner: [u8], position: Int) -> Bool {
  opaque

  claim if result { position <= keys_in(contents).size }

  position <= keys_in(contents).size and any number, own in positions_in(contents) {
    own == position and names.is_name_at(contents, magic.size, number, corner)
  }
}

// Whether each of the positions that's known is its corner's.
pub spec fn are_positions_of(positions: [u32?], corners: [Id], contents: [u8]) -> Bool {
  opaque

  positions.size == corners.size and every k, known in positions {
    if known is some(position) { is_position_of(contents, corners[k].bytes(), position) }
  }
}

pub spec fn is_segment_id(contents: [u8], segment: Int, name: [u8]) -> Bool {
  names.is_name_at(contents, segments_start(contents), segment, name)
}

pub spec fn Layout.describes(self, contents: [u8]) -> Bool {
  @corners.is_at(contents, magic.size)
    and @segments.is_at(contents, segments_start(contents))
    and @positions.numbers(contents) == positions_in(contents)
    and @gaps.values.numbers(contents) == keys_in(contents)
    and if has_true_directory(contents) { @gaps.has_true_directory(contents) }
}

pub fn Layout.read(source: Source) -> Layout fails NotAnIndex | Damaged | io.Error {
  claim never panics
  claim every contents: List<u8> {
    if succeeds and source.holds(contents) { result.describes(contents) }
  }

  if source.read(0, min(magic.size, source.size)) != magic.bytes { fail NotAnIndex {} }
  var reader = Reader(source), at: Size = magic.size
  _ = reader.read(0, at)
  corners = names.Stored.locate(edit reader, edit at)
  positions = packed.Stored.locate(edit reader, edit at)
  segments = names.Stored.locate(edit reader, edit at)
  gaps = range_min.Stored.locate(edit reader, edit at)

  sizes_agree = positions.size == corners.size and gaps.values.size == gap_count(corners.size)
  if not sizes_agree or at != reader.end() { fail Damaged {} }
  Layout { corners, positions, segments, gaps, share: reader.share }
}
