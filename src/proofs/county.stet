// Why what's read from a true index is true of its county.
part of county

// Whether this is what the file says of the route between two positions.
spec fn is_read_from(
  found: Passage<Text>,
  contents: [u8],
  segment_count: Size,
  a: Int,
  b: Int,
  rank: Rank,
) -> Bool {
  (if layout.has_true_directory(contents) { is_rank(rank, keys_in(contents), a, b) })
    and key.passage_of(rank, segment_count) is some(unnamed)
    and found.is_like(unnamed)
    and if found is :limited(_, name) and unnamed is :limited(_, segment) {
      is_segment_id(contents, segment, name.bytes)
    }
}

// Returns the number of the corner that has this id and this position.
spec fn corner_at(county: County, kept: Kept, contents: [u8], corner: [u8], position: Int) -> Int {
  require contents.size <= 1 << 48,
    county.is_indexed_by(contents, kept),
    is_position_of(contents, corner, position)
  claim 0 <= result < county.corners.size
    and county.corner_ids[result] == corner
    and positions_in(contents)[result] == position

  proof unfold is_position_of(contents, corner, position)

  positions = positions_in(contents)
  numbers = range_list(0, positions.size)
  prove every number in 0..positions.size { numbers[number] == number }
  found = numbers.first_where(
    number => positions[number] == position
      and names.is_name_at(contents, layout.magic.size, number, corner)
  ) else never
  proof names.name_is_listed(contents, layout.magic.size, county.corner_ids, found, corner)
  found
}

proof fn reading_answers(
  county: County,
  kept: Kept,
  found: Passage<Text>,
  from: [u8],
  to: [u8],
  contents: [u8],
  sections: Layout,
  origin: Int,
  target: Int,
  rank: Rank,
) {
  require contents.size <= 1 << 48,
    county.is_indexed_by(contents, kept),
    sections.describes(contents)
  require is_position_of(contents, from, origin), is_position_of(contents, to, target)
  require is_read_from(found, contents, sections.segments.size, origin, target, rank)
  claim county.answers(found, from, to)

  (a, b) =
    (corner_at(county, kept, contents, from, origin), corner_at(county, kept, contents, to, target))
  names.sizes_agree(
    sections.segments,
    contents,
    layout.segments_start(contents),
    county.ids_of(kept),
  )
  prove is_true_rank(rank, kept.segments, county.edges, county.corners[a], county.corners[b])
}

pub proof fn reading_gives_the_truth(
  found: Passage<Text>,
  from: [u8],
  to: [u8],
  contents: [u8],
  sections: Layout,
  origin: Int,
  target: Int,
  rank: Rank,
) {
  require contents.size <= 1 << 48,
    sections.describes(contents),
    is_position_of(contents, from, origin),
    is_position_of(contents, to, target)
  require is_read_from(found, contents, sections.segments.size, origin, target, rank)
  claim is_true_of_its_county(found, from, to, contents)

  prove every county: County {
    every kept: Kept {
      if county.is_indexed_by(contents, kept) { county.answers(found, from, to) }
    }
  } by {
    reading_answers(county, kept, found, from, to, contents, sections, origin, target, rank)
  }
}

spec fn rank_between(keys: [Int], a: Int, b: Int) -> Rank {
  require 0 <= min(a, b),
    max(a, b) <= keys.size,
    every value in keys { 0 <= value <= packed.max_value }
  decreases max(a, b) - min(a, b)
  claim is_rank(result, keys, a, b)

  if a == b { return key.same_corner }
  min(keys[min(a, b)], rank_between(keys, min(a, b) + 1, max(a, b)))
}

proof fn rank_decides(
  rank: Rank,
  kept: [Int],
  edges: [Edge],
  from: Int,
  to: Int,
  chair: ChairWidth,
) {
  require edges.size <= 1 << 32,
    kept.size <= key.max_segments,
    is_true_rank(rank, kept, edges, from, to)
  claim routes.can_travel(edges, from, to, chair)
    == (rank == key.same_corner or rank >= key.least_fitting(chair, kept.size))

  if key.passage_of(rank, kept.size) is some(found) {
    if found is :limited(clearance, number) {
      routes.fits_exactly_if_there_is_a_route(
        :limited(clearance, kept[number]),
        edges,
        from,
        to,
        chair,
      )
    }
  }
}
