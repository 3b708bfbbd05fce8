// Writes a survey's index. layout.stet describes the file.
part proofs/builder

import crc
import parallel
import ./county { County, Kept }
import ./gaps
import ./key { Rank, SegmentCount, is_rank }
import ./kruskal { LeafOrder, Position, Rows }
import ./layout { gap_count, keys_in, magic, positions_in }
import ./names
import ./packed { Packed }
import ./range_min
import ./reader
import ./routes { is_leaf_order, position_of }
import ./schedule
import ./subset { Subset }
import ./survey { Survey }

pub spec fn county_of(survey: Survey) -> County {
  County {
    corners: survey.corners_by_id.flat_map(part => part),
    corner_ids: names.all_names(survey.corner_ids),
    edges: schedule.all_edges(survey.edges),
    segment_ids: names.all_names(survey.segment_ids),
  }
}

// `chunk_size` is how many edges a core takes at a time.
pub fn build(take survey: Survey, chunk_size: Size = 8192) -> List<u8> {
  claim any kept: Kept { county_of(survey).is_indexed_by(result, kept) }

  spec county = county_of(survey)
  (corner_count, segment_count) = sizes_of(survey)
  Survey { corner_ids, corners_by_id, corners_as_seen, corner_limit, segment_ids, edges, .. } =
    take survey
  var rows = Rows.join(corner_limit, edges, chunk_size)

  // Only the segments that made a join are kept. They're numbered again in the same order, so that
  // their keys still break ties as the joining did.
  kept = Subset(segment_count, add => rows.each_segment(add))
  kept_count = kept.count_below(segment_count)
  all_corners = Subset.all(corner_count)
  surveyed: ProofOnly<County> = proof_only(county)

  (tree, (corner_names, segment_names)) = parallel.both_complete(
    () => pack(
      rows.lay_out(corners_as_seen),
      corners_by_id,
      corner_count,
      kept,
      kept_count,
      surveyed,
    ),
    () => (names.write(corner_ids, all_corners), names.write(segment_ids, kept)),
  )

  spec named = Kept { segments: kept.below(segment_count) }
  proof picking_all(county.corner_ids, all_corners)
  proof picking_members(county.segment_ids, kept)
  bytes = write_file(
    corner_names,
    segment_names,
    tree,
    proof_only(county.corner_ids),
    proof_only(county.ids_of(named)),
  )
  bytes
}

// Returns the numbers of corners and of segments, which each have one id.
fn sizes_of(survey: Survey) -> (Size, Size) {
  spec county = county_of(survey)
  claim result.0 == county.corners.size == county.corner_ids.size
  claim result.1 == county.edges.size == county.segment_ids.size, result.1 <= 1 << 32

  corners = survey.corners_by_id.sum(part => part.size)
  segments = schedule.edge_count(survey.edges)
  if names.name_count(survey.corner_ids) != corners
      or names.name_count(survey.segment_ids) != segments {
    panic("a survey has an id for each corner and each segment")
  }

  (corners, segments)
}

// The corners' positions in order of id, the gaps' keys, and the bytes of their directory.
type Tree { positions: Packed, keys: Packed, directory: List<u8> }
  claim range_min.is_directory_of(@directory, @keys.numbers())

fn pack(
  order: LeafOrder,
  corners_by_id: [List<u32>],
  corner_count: Size,
  kept: Subset,
  kept_count: SegmentCount,
  county: ProofOnly<County>,
) -> Tree {
  spec named = Kept { segments: kept.below(county.edges.size) }
  proved require county.corners == corners_by_id.flat_map(part => part),
    corner_count == county.corners.size
  proved require kept_count == named.segments.size,
    is_leaf_order(county.edges, order.positions, order.all_joins())
  claim result.positions.size == corner_count
    and county.has_true_ranks(result.positions.numbers(), result.keys.numbers(), named)

  (positions, (keys, directory)) = parallel.both_complete(
    () => pack_positions(order.positions, corners_by_id, corner_count),
    () => {
      keys = gaps.keys_of(order, kept, kept_count, gap_count(corner_count))
      directory = range_min.write_directory(keys)
      (keys, directory)
    },
  )

  proof packing_keeps_ranks(county, order, positions.numbers(), keys.numbers(), kept)
  Tree { positions, keys, directory }
}

simd fn pack_positions(positions: [u32], corners_by_id: [List<u32>], count: Size) -> Packed {
  spec corners = corners_by_id.flat_map(part => part)
  proved require count == corners.size
  claim result.size == count and has_positions(result.numbers(), positions, corners)

  var array = Packed(count, gap_count(count)), number = 0
  spec var done: List<u32> = []
  for part_number, part in corners_by_id {
    invariant array.size == count and done == corners_by_id[..part_number].flat_map(each => each)
    invariant number == done.size and has_positions(array.numbers(), positions, done)

    for k, corner in part {
      if part.get(k + 32) is some(later) { positions.prefetch(later) }
      position: Position = positions[corner]
      array.fill_in(number, position)
      number += 1
      spec done += [corner]
    }
  }

  array
}

fn write_file(
  corner_names: [u8],
  segment_names: [u8],
  take tree: Tree,
  corner_ids: ProofOnly<List<List<u8>>>,
  segment_ids: ProofOnly<List<List<u8>>>,
) -> List<u8> {
  proved require names.reads_back_as(corner_names, corner_ids),
    names.reads_back_as(segment_names, segment_ids)
  claim names.are_at(result, magic.size, corner_ids)
    and names.are_at(result, layout.segments_start(result), segment_ids)
  claim positions_in(result) == tree.positions.numbers() and keys_in(result) == tree.keys.numbers()
  claim layout.has_true_directory(result)

  Tree { positions: packed_positions, keys: packed_keys, directory } = take tree
  (positions, keys) = (packed_positions.into_pieces(), packed_keys.into_pieces())
  sections: [[u8]; 8] = [
    magic.bytes,
    corner_names,
    positions[0],
    positions[1],
    segment_names,
    keys[0],
    keys[1],
    directory,
  ]

  var bytes = List<u8>()
  bytes.reserve_exact(sections.sum(section => section.size) + reader.checksum_size)
  for section in sections { bytes.extend(section) }
  bytes.put_le32(crc.crc32c(0, bytes))
  proof sections_are_in_place(
    bytes,
    magic.bytes,
    corner_names,
    positions[0] + positions[1],
    segment_names,
    keys[0] + keys[1],
    directory,
  )
  bytes
}
