// The reach index: how it's held in memory, still packed, to answer millions of questions.
// sweep.stet answers a few without holding it, builder.stet writes it, and layout.stet describes
// the file.

import cores
import io
import ./barriers { Barriers }
import ./damage { Damaged }
import ./finder { Finder, batch_size }
import ./id { Buffer, Id }
import ./key { Rank }
import ./layout { Layout, NotAnIndex, are_positions_of, gap_count, magic, segments_start }
import ./names { Names }
import ./packed { Packed }
import ./passage { ChairWidth, Passage }
import ./range_min { RangeMin }
import ./reader { Reader }
import ./source { Source }

pub type Index {
  corners: Names,
  positions: Packed,
  pub readonly segments: Names,
  pub readonly gaps: RangeMin,
  finder: Finder,
} where positions.size == corners.size, gaps.values.size == gap_count(corners.size)

type SectionName = gaps | segments | corners | positions
type Section = corners(Names) | segments(Names) | positions(Packed) | gaps(RangeMin)

// Whether this has what the file says.
pub spec fn Index.is_copy_of(self, contents: [u8]) -> Bool {
  @corners.are_all_at(contents, magic.size)
    and @segments.are_all_at(contents, segments_start(contents))
    and @positions.numbers() == layout.positions_in(contents)
    and @gaps.values.numbers() == layout.keys_in(contents)
    and if layout.has_true_directory(contents) { @gaps.has_true_directory() }
}

// Reads the whole index into memory, with a section for each core.
pub fn Index.open(source: Source) -> Index fails NotAnIndex | Damaged | io.Error {
  claim never panics
  claim if succeeds { Reader.check returned _ }
  claim every contents: List<u8> {
    if succeeds and source.holds(contents) { result.is_copy_of(contents) }
  }

  layout = Layout.read(source)
  var sections = if source.is_small() {
    SectionName.all.map(name => read_section(source, layout, name))
  } else {
    cores.map(SectionName.all, name => read_section(source, layout, name))
  }

  prove every contents: List<u8> {
    if source.holds(contents) {
      every section in sections { section.0.is_copy_of(layout, contents) }
    }
  }

  var reader = Reader(source)
  reader.add(layout.share)
  for (_, share) in sections { reader.add(share) }
  reader.check()
  index = assemble(edit sections) else fail Damaged {}
  prove every contents: List<u8> {
    if source.holds(contents) { index.is_copy_of(contents) }
  } by {
    names.whole_is_a_copy(index.corners, layout.corners, contents, magic.size)
    names.whole_is_a_copy(index.segments, layout.segments, contents, segments_start(contents))
  }

  index
}

spec fn Section.is_copy_of(self, layout: Layout, contents: [u8]) -> Bool {
  match self {
    :corners(ids) => ids.are_from(layout.corners, contents, 0) and ids.size == layout.corners.size
    :segments(ids) =>
      ids.are_from(layout.segments, contents, 0) and ids.size == layout.segments.size
    :positions(positions) => positions.numbers() == layout.positions.numbers(contents)
    :gaps(gaps) => gaps.values.numbers() == layout.gaps.values.numbers(contents)
      and if layout.gaps.has_true_directory(contents) { gaps.has_true_directory() }
  }
}

fn read_section(source: Source, layout: Layout, name: SectionName) -> (Section, u32) {
  claim never panics
  claim every contents: List<u8> {
    if succeeds and source.holds(contents) { result.0.is_copy_of(layout, contents) }
  }

  var reader = Reader(source)
  section: Section = match name {
    :corners => :corners(layout.corners.read(edit reader, 0, layout.corners.size))
    :positions => :positions(layout.positions.read(edit reader, 0, layout.positions.size))
    :segments => :segments(layout.segments.read(edit reader, 0, layout.segments.size))
    :gaps => :gaps(layout.gaps.read(edit reader))
  }

  (section, reader.share)
}

fn assemble(edit sections: List<(Section, u32)>) -> Index? {
  claim never panics

  some((:positions(positions), _)) = sections.pop() else return none
  some((:corners(corners), _)) = sections.pop() else return none
  some((:segments(segments), _)) = sections.pop() else return none
  some((:gaps(gaps), _)) = sections.pop() else return none
  if positions.size != corners.size or gaps.values.size != gap_count(corners.size) { return none }
  Index { finder: Finder(corners), corners, positions, segments, gaps }
}

pub fn Index.corner_count(self) -> Size { @corners.size }

// Returns each corner's position, or none if no segment ends there.
pub simd fn Index.positions_of(self, corners: [Id]) -> List<u32?> fails Damaged {
  claim never panics
  claim if succeeds {
    every position in result {
      if position is some(found) { found < @corner_count() }
    }
  }

  claim if succeeds { result.size == corners.size }
  claim every contents: List<u8> {
    if succeeds and @is_copy_of(contents) { are_positions_of(result, corners, contents) }
  }

  if @corner_count() == 0 { return List.filled(corners.size, none) }
  var positions = List<u32?>()
  positions.reserve_exact(corners.size)
  while positions.size < corners.size {
    invariant positions.size <= corners.size and @has_positions(positions, corners)

    first = positions.size
    batch = corners[first..].first_items(batch_size)
    buckets = @finder.buckets(@corners, batch)
    for bucket in buckets[..batch.size] {
      @corners.prefetch(bucket)
      @positions.prefetch(bucket * names.bucket_size)
      @positions.prefetch(bucket * names.bucket_size + names.bucket_size - 1)
    }

    for k, corner in batch {
      invariant positions.size == first + k and @has_positions(positions, corners)

      positions.push(@position_in(buckets[k], corner))
    }
  }

  prove every contents: List<u8> {
    if @is_copy_of(contents) { are_positions_of(positions, corners, contents) }
  } by {
    positions_are_in_file(self, positions, corners, contents)
  }

  positions
}

spec fn Index.has_position(self, corner: [u8], position: Int) -> Bool {
  opaque

  position < @corners.size
    and any number, own in @positions.numbers() { own == position and @corners.has(number, corner) }
}

spec fn Index.has_positions(self, positions: [u32?], corners: [Id]) -> Bool {
  positions.size <= corners.size and every k, known in positions {
    if known is some(position) {
      position < @corners.size and @has_position(corners[k].bytes(), position)
    }
  }
}

proof fn positions_are_in_file(index: Index, positions: [u32?], corners: [Id], contents: [u8]) {
  require index.is_copy_of(contents),
    index.has_positions(positions, corners),
    positions.size == corners.size
  claim are_positions_of(positions, corners, contents)
}

pub fn Index.barriers(self, chair: ChairWidth) -> Barriers {
  claim never panics
  claim result.gaps == @gaps and result.least_fitting == key.least_fitting(chair, @segments.size)

  Barriers(@gaps, key.least_fitting(chair, @segments.size))
}

inline fn Index.position_in(self, bucket: Int, corner: Id) -> u32? fails Damaged {
  require 0 <= bucket < @corners.bucket_count()
  claim if succeeds and result is some(position) {
    position < @corner_count() and @has_position(corner.bytes(), position)
  }

  position = @positions.at(try @corners.find_in_bucket(bucket, corner))
  if position >= @corner_count() { fail Damaged {} }
  u32(position)
}

pub inline fn Index.passage(self, rank: Rank) -> Passage<Int> fails Damaged {
  claim never panics
  claim if key.passage_of(rank, @segments.size) is some(passage) {
    succeeds and result == passage
  } else {
    fails Damaged
  }

  key.passage_of(rank, @segments.size) else fail Damaged {}
}

pub inline fn Index.prefetch_segment_id(self, segment: Int) {
  require 0 <= segment < @segments.size
  claim never panics

  @segments.prefetch(segment / names.bucket_size)
}

pub inline fn Index.add_segment_id(self, segment: Int, edit output: Buffer) fails Damaged {
  require 0 <= segment < @segments.size
  claim never panics
  claim every contents: List<u8> {
    if succeeds and @is_copy_of(contents) {
      layout.is_segment_id(contents, segment, output.bytes()[old output.size..])
    }
  }

  @segments.add_name(segment, edit output)
}
