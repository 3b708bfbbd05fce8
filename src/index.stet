// The reach index: how it's written, and how it's held in memory, still packed, to answer millions
// of questions. sweep.stet answers a few without holding it, and layout.stet describes the file.

import cores
import crc
import io
import parallel
import ./barriers { Barriers }
import ./damage { Damaged }
import ./finder { Finder, batch_size }
import ./gaps
import ./id { Buffer, Id }
import ./key { Rank }
import ./kruskal { Join, LeafOrder, Rows }
import ./layout { Layout, NotAnIndex, gap_count, magic }
import ./names { Names }
import ./packed { Packed, Value }
import ./passage { ChairWidth, Passage }
import ./range_min { RangeMin }
import ./reader { Reader }
import ./source { Source }
import ./subset { Subset }
import ./survey { Survey }

pub type Index {
  corners: Names,
  positions: Packed,
  pub readonly segments: Names,
  pub readonly gaps: RangeMin,
  finder: Finder,
} where positions.size == corners.size, gaps.values.size == gap_count(corners.size)

// `job_size` is how many edges a core takes at a time.
pub fn build(take survey: Survey, job_size: Size = 8192) -> List<u8> {
  Survey { corner_ids, corners_by_id, corners_as_seen, corner_limit, segment_ids, edges, counts } =
    take survey
  var rows = Rows.join(corner_limit, edges, job_size)

  // Only the segments that made a join are kept. They're numbered again in the same order, so that
  // their keys still break ties as the joining did.
  kept = Subset(counts.segments, add => rows.each_segment(add))

  ((positions, gaps), (corner_names, segment_names)) = parallel.both_complete(
    () => write_order(rows.lay_out(corners_as_seen), kept, corners_by_id),
    () => (names.write(corner_ids, Subset.all(counts.corners)), names.write(segment_ids, kept)),
  )

  var sections: List<List<u8>> = [copy magic.bytes, corner_names]
  sections.append(positions)
  sections.push(segment_names)
  sections.append(gaps)

  var bytes = List<u8>()
  bytes.reserve_exact(sections.sum(section => section.size) + reader.checksum_size)
  for section in sections { bytes.extend(section) }
  bytes.put_le32(crc.crc32c(0, bytes))
  bytes
}

// Returns the sections that have the corners' positions and the gaps' keys.
fn write_order(
  order: LeafOrder,
  kept: Subset,
  corners_by_id: [List<u32>],
) -> (List<List<u8>>, List<List<u8>>) {
  corner_count = corners_by_id.sum(part => part.size)
  parallel.both_complete(
    () => write_positions(order.positions, corners_by_id, corner_count),
    () => write_gaps(order, kept, gap_count(corner_count)),
  )
}

simd fn write_positions(
  positions: [u32],
  corners_by_id: [List<u32>],
  count: Size,
) -> List<List<u8>> {
  var array = Packed(count, gap_count(count)), number = 0
  for part in corners_by_id {
    for k, corner in part {
      if part.get(k + 32) is some(later) { positions.prefetch(later) }
      array.fill_in(number, positions[corner])
      number += 1
    }
  }

  array.into_pieces()
}

fn write_gaps(order: LeafOrder, kept: Subset, count: Size) -> List<List<u8>> {
  keys = gaps.keys_of(order, kept, order.joins.sum(batch => batch.size), count)
  directory = range_min.write_directory(keys)
  var pieces = keys.into_pieces()
  pieces.push(directory)
  pieces
}

type SectionName = gaps | segments | corners | positions
type Section = names(Names) | positions(Packed) | gaps(RangeMin)

// Whether this has what the file says.
pub spec fn Index.is_copy_of(self, contents: [u8]) -> Bool {
  @positions.numbers() == layout.positions_in(contents)
    and @gaps.values.numbers() == layout.keys_in(contents)
    and if layout.has_true_directory(contents) { @gaps.has_true_directory() }
}

// Reads the whole index into memory, with a section for each core.
pub fn Index.open(source: Source) -> Index fails NotAnIndex | Damaged | io.Error {
  claim never panics
  claim every contents: List<u8> {
    if succeeds and source.holds(contents) { result.is_copy_of(contents) }
  }

  layout = Layout.read(source)
  var sections = if source.is_small() {
    SectionName.all.map(name => read_section(source, layout, name))
  } else {
    cores.map(SectionName.all, name => read_section(source, layout, name))
  }

  prove every contents: List<u8> {
    if source.holds(contents) {
      every section in sections { section.0.is_copy_of(layout, contents) }
    }
  }

  var reader = Reader(source)
  reader.add(layout.share)
  for (_, share) in sections { reader.add(share) }
  reader.check()
  assemble(edit sections) else fail Damaged {}
}

spec fn Section.is_copy_of(self, layout: Layout, contents: [u8]) -> Bool {
  match self {
    :names(_) => true
    :positions(positions) => positions.numbers() == layout.positions.numbers(contents)
    :gaps(gaps) => gaps.values.numbers() == layout.gaps.values.numbers(contents)
      and if layout.gaps.has_true_directory(contents) { gaps.has_true_directory() }
  }
}

fn read_section(source: Source, layout: Layout, name: SectionName) -> (Section, u32) {
  claim never panics
  claim every contents: List<u8> {
    if succeeds and source.holds(contents) { result.0.is_copy_of(layout, contents) }
  }

  var reader = Reader(source)
  section: Section = match name {
    :corners => :names(layout.corners.read(edit reader, 0, layout.corners.size))
    :positions => :positions(layout.positions.read(edit reader, 0, layout.positions.size))
    :segments => :names(layout.segments.read(edit reader, 0, layout.segments.size))
    :gaps => :gaps(layout.gaps.read(edit reader))
  }

  (section, reader.share)
}

fn assemble(edit sections: List<(Section, u32)>) -> Index? {
  claim never panics

  some((:positions(positions), _)) = sections.pop() else return none
  some((:names(corners), _)) = sections.pop() else return none
  some((:names(segments), _)) = sections.pop() else return none
  some((:gaps(gaps), _)) = sections.pop() else return none
  if positions.size != corners.size or gaps.values.size != gap_count(corners.size) { return none }
  Index { finder: Finder(corners), corners, positions, segments, gaps }
}

pub fn Index.corner_count(self) -> Size { @corners.size }

// Returns each corner's position, or none if no segment ends there.
pub simd fn Index.positions_of(self, corners: [Id]) -> List<u32?> fails Damaged {
  claim never panics
  claim if succeeds {
    every position in result {
      if position is some(found) { found < @corner_count() }
    }
  }

  claim if succeeds { result.size == corners.size }

  if @corner_count() == 0 { return List.filled(corners.size, none) }
  var positions = List<u32?>()
  positions.reserve_exact(corners.size)
  while positions.size < corners.size {
    invariant positions.size <= corners.size

    first = positions.size
    batch = corners[first..].first_items(batch_size)
    buckets = @finder.buckets(@corners, batch)
    for bucket in buckets[..batch.size] {
      @corners.prefetch(bucket)
      @positions.prefetch(bucket * names.bucket_size)
      @positions.prefetch(bucket * names.bucket_size + names.bucket_size - 1)
    }

    for k, corner in batch {
      invariant positions.size == first + k

      positions.push(@corners.find_in_bucket(buckets[k], corner).map(number => @position(number)))
    }
  }

  positions
}

pub fn Index.barriers(self, chair: ChairWidth) -> Barriers {
  claim never panics
  claim result.gaps == @gaps and result.least_fitting == key.least_fitting(chair, @segments.size)

  Barriers(@gaps, key.least_fitting(chair, @segments.size))
}

inline fn Index.position(self, corner: Int) -> u32 fails Damaged {
  require 0 <= corner < @corner_count()

  position = @positions.at(corner)
  if position >= @corner_count() { fail Damaged {} }
  u32(position)
}

pub inline fn Index.passage(self, rank: Rank) -> Passage<Int> fails Damaged {
  claim never panics
  claim if key.passage_of(rank, @segments.size) is some(passage) {
    succeeds and result == passage
  } else {
    fails Damaged
  }

  key.passage_of(rank, @segments.size) else fail Damaged {}
}

pub inline fn Index.prefetch_segment_id(self, segment: Int) {
  require 0 <= segment < @segments.size
  claim never panics

  @segments.prefetch(segment / names.bucket_size)
}

pub inline fn Index.add_segment_id(self, segment: Int, edit output: Buffer) fails Damaged {
  require 0 <= segment < @segments.size
  claim never panics

  @segments.add_name(segment, edit output)
}
