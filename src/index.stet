// The reach index: how it's written, and how it answers from its bytes without unpacking them.
// layout.stet describes the file.

import cores
import crc
import io
import parallel
import ./barriers { Barriers }
import ./damage { Damaged }
import ./finder { Finder, batch_size }
import ./id { Buffer, Id }
import ./key { Rank }
import ./kruskal { Rows }
import ./layout { Layout, NotAnIndex, gap_count, magic }
import ./names { Names }
import ./packed { Packed, Value }
import ./passage { ChairWidth, Passage }
import ./range_min { RangeMin }
import ./reader { Reader }
import ./source { Source }
import ./subset { Subset }
import ./survey { Survey }

pub type Index {
  corners: Names,
  positions: Packed,
  segments: Names,
  gaps: RangeMin,
  finder: Finder,
} where positions.size == corners.size, gaps.values.size == gap_count(corners.size)

// Returns the index's bytes, in sections.
pub fn build(take survey: Survey, job_size: Size = 4096) -> List<List<u8>> {
  Survey { corner_ids, corners_by_id, corners_as_seen, corner_limit, segment_ids, edges, counts } =
    take survey
  var rows = Rows.join(corner_limit, edges, job_size)

  // Only the segments that made a join are kept. They're numbered again in the same order, so that
  // their keys still break ties as the joining did.
  kept = Subset(counts.segments, add => rows.each_segment(add))

  ((positions, gaps), (corner_names, segment_names)) = parallel.both_complete(
    () => write_order(edit rows, kept, corners_as_seen, corners_by_id),
    () => (
      names.write(corner_ids, _ => true, number => number),
      names.write(segment_ids, number => kept.has(number), number => kept.count_below(number)),
    ),
  )

  var sections: List<List<u8>> = [copy magic.bytes, corner_names, positions, segment_names, gaps]
  var checksum = u32(0)
  for section in sections { checksum = crc.crc32c(checksum, section) }
  sections.push(checksum.le_bytes().list())
  sections
}

// Returns the sections that have the corners' positions and the gaps' keys.
simd fn write_order(
  edit rows: Rows,
  kept: Subset,
  corners_as_seen: [List<u32>],
  corners_by_id: [List<u32>],
) -> (List<u8>, List<u8>) {
  (corner_count, join_count) = (corners_by_id.sum(part => part.size), rows.join_count())
  var keys: List<Value> = List.filled(gap_count(corner_count), key.unconnected)
  positions = rows.lay_out(corners_as_seen, join => {
    keys[join.gap] = key.encode(join.grade, kept.count_below(join.segment), join_count)
  })

  var position_bytes = List<u8>(), gap_bytes = List<u8>()
  _ = parallel.both_complete(
    () => {
      var in_order = List<Value>()
      in_order.reserve_exact(corner_count)
      for part in corners_by_id {
        for corner in part { in_order.push(positions[corner]) }
      }

      packed.write(in_order, edit position_bytes)
    },
    () => range_min.write(keys, edit gap_bytes),
  )
  (position_bytes, gap_bytes)
}

type SectionName = gaps | segments | corners | positions
type Section = names(Names) | positions(Packed) | gaps(RangeMin)

// Reads the whole index into memory, with a section for each core.
pub fn Index.open(source: Source) -> Index fails NotAnIndex | Damaged | io.Error {
  layout = Layout.read(source)
  var sections = cores.map(SectionName.all, name => read_section(source, layout, name))

  var reader = Reader(source)
  reader.add(layout.share)
  for (_, share) in sections { reader.add(share) }
  reader.check()
  assemble(edit sections) else fail Damaged {}
}

fn read_section(source: Source, layout: Layout, name: SectionName) -> (Section, u32) {
  claim never panics

  var reader = Reader(source)
  section: Section = match name {
    :corners => :names(layout.corners.read(edit reader, 0, layout.corners.size))
    :positions => :positions(layout.positions.read(edit reader, 0, layout.positions.size))
    :segments => :names(layout.segments.read(edit reader, 0, layout.segments.size))
    :gaps => :gaps(layout.gaps.read(edit reader))
  }

  (section, reader.share)
}

fn assemble(edit sections: List<(Section, u32)>) -> Index? {
  claim never panics

  some((:positions(positions), _)) = sections.pop() else return none
  some((:names(corners), _)) = sections.pop() else return none
  some((:names(segments), _)) = sections.pop() else return none
  some((:gaps(gaps), _)) = sections.pop() else return none
  if positions.size != corners.size or gaps.values.size != gap_count(corners.size) { return none }
  Index { finder: Finder(corners), corners, positions, segments, gaps }
}

pub fn Index.corner_count(self) -> Size { @corners.size }

// Returns each corner's position, or none if no segment ends there.
pub simd fn Index.positions_of(self, corners: [Id]) -> List<u32?> fails Damaged {
  claim never panics
  claim if succeeds {
    every position in result {
      if position is some(found) { found < @corner_count() }
    }
  }

  if @corner_count() == 0 { return List.filled(corners.size, none) }
  var positions = List<u32?>()
  positions.reserve_exact(corners.size)
  for batch in corners.chunks(batch_size) {
    buckets = @finder.buckets(@corners, batch)
    for bucket in buckets[..batch.size] {
      @corners.prefetch(bucket)
      @positions.prefetch(bucket * names.bucket_size)
      @positions.prefetch(bucket * names.bucket_size + names.bucket_size - 1)
    }

    for k, corner in batch {
      positions.push(@corners.find_in_bucket(buckets[k], corner).map(number => @position(number)))
    }
  }

  positions
}

pub fn Index.barriers(self, chair: ChairWidth) -> Barriers {
  Barriers(@gaps, key.least_fitting(chair, @segments.size))
}

inline fn Index.position(self, corner: Int) -> u32 fails Damaged {
  require 0 <= corner < @corner_count()

  position = @positions.at(corner)
  if position >= @corner_count() { fail Damaged {} }
  u32(position)
}

pub inline fn Index.passage(self, rank: Rank) -> Passage<Int> fails Damaged {
  claim never panics

  key.passage_of(rank, @segments.size) else fail Damaged {}
}

pub inline fn Index.prefetch_segment_id(self, segment: Int) {
  require 0 <= segment < @segments.size

  @segments.prefetch(segment / names.bucket_size)
}

pub inline fn Index.add_segment_id(self, segment: Int, edit output: Buffer) fails Damaged {
  require 0 <= segment < @segments.size
  claim never panics

  @segments.add_name(segment, edit output)
}
