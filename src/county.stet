// What it means for an index file to be true of a county. None of it runs.
part proofs/county

import ./barriers
import ./gaps { is_true_rank }
import ./index { Index }
import ./key { Rank, is_rank }
import ./layout { Layout, is_position_of, is_segment_id, keys_in, positions_in }
import ./names
import ./packed
import ./passage { ChairWidth, Passage }
import ./routes
import ./schedule { Edge }

// What the survey found. Corner `corners[k]` has the id `corner_ids[k]`, and segment k is
// `edges[k]`, with the id `segment_ids[k]`.
pub spec data County {
  corners: List<u32>,
  corner_ids: List<List<u8>>,
  edges: List<Edge>,
  segment_ids: List<List<u8>>,
}

// The segments that an index names, in the order of their numbers there.
pub spec data Kept { segments: List<Int> }

// Whether the file has the county's corners, and the least key between any two is their passage.
pub spec fn County.is_indexed_by(self, contents: [u8], kept: Kept) -> Bool {
  positions = positions_in(contents)
  @edges.size <= 1 << 32
    and positions.size == @corners.size
    and positions.size == @corner_ids.size
    and names.are_at(contents, layout.magic.size, @corner_ids)
    and (every segment in kept.segments { 0 <= segment < @segment_ids.size })
    and names.are_at(contents, layout.segments_start(contents), @ids_of(kept))
    and layout.has_true_directory(contents)
    and @has_true_ranks(positions, keys_in(contents), kept)
}

pub spec fn County.ids_of(self, kept: Kept) -> [List<u8>] {
  kept.segments.map(segment => @segment_ids.get(segment) else [])
}

pub spec fn County.has_true_ranks(self, positions: [Int], keys: [Int], kept: Kept) -> Bool {
  opaque

  positions.size == @corners.size and every a, from in @corners {
    every b, to in @corners {
      every rank: Rank {
        if is_rank(rank, keys, positions[a], positions[b]) {
          is_true_rank(rank, kept.segments, @edges, from, to)
        }
      }
    }
  }
}

// Whether this is the true passage between corners a and b, with its segment's id.
pub spec fn County.has_passage(self, found: Passage<Text>, a: Int, b: Int) -> Bool {
  require 0 <= a < @corners.size, 0 <= b < @corners.size

  (from, to) = (@corners[a], @corners[b])
  match found {
    :same_corner => routes.is_true(:same_corner, @edges, from, to)
    :unconnected => routes.is_true(:unconnected, @edges, from, to)
    :limited(clearance, name) => any segment in 0..1 << 32 {
      @segment_ids.get(segment) is some(own)
        and own == name.bytes
        and routes.is_true(:limited(clearance, segment), @edges, from, to)
    }
  }
}

// The same, between corners that have these ids.
pub spec fn County.answers(self, found: Passage<Text>, from: [u8], to: [u8]) -> Bool {
  @corner_ids.size == @corners.size and any a, first in @corner_ids {
    any b, second in @corner_ids { first == from and second == to and @has_passage(found, a, b) }
  }
}

// Whether an answer is true of the county that the index was built from.
pub spec fn is_true_of_its_county(
  found: Passage<Text>,
  from: [u8],
  to: [u8],
  contents: [u8],
) -> Bool {
  opaque

  every county: County {
    every kept: Kept {
      if county.is_indexed_by(contents, kept) { county.answers(found, from, to) }
    }
  }
}

// Rule 5: corners a and b are in one region exactly when the chair can get between them.
pub proof fn regions_are_where_the_chair_can_go(
  county: County,
  kept: Kept,
  contents: List<u8>,
  reach: Index,
  chair: ChairWidth,
  a: Size,
  b: Size,
) {
  require contents.size <= Size.max_items(),
    county.is_indexed_by(contents, kept),
    reach.is_copy_of(contents),
    max(a, b) < county.corners.size

  spec from = positions_in(contents)[a]
  spec to = positions_in(contents)[b]

  require max(from, to) <= reach.gaps.values.size

  spec regions = reach.barriers(chair)
  claim (regions.region_of(from) == regions.region_of(to))
    == routes.can_travel(county.edges, county.corners[a], county.corners[b], chair)

  keys = keys_in(contents)
  rank = rank_between(keys, from, to)
  prove is_true_rank(rank, kept.segments, county.edges, county.corners[a], county.corners[b])
  rank_decides(rank, kept.segments, county.edges, county.corners[a], county.corners[b], chair)
  barriers.regions_end_at_barriers(regions, from, to)
}
