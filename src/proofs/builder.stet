// Why the sections add up to a true index.
part of builder

proof fn picking_all(ids: [List<u8>], all: Subset) {
  require every number in 0..ids.size { all.contains(number) }
  decreases ids.size
  claim names.picked(ids, all, 0) == ids

  if ids.size > 0 { picking_all(ids[..ids.size - 1], all) }
}

proof fn picking_members(ids: [List<u8>], kept: Subset) {
  spec members = kept.below(ids.size)

  decreases ids.size

  claim names.picked(ids, kept, 0).size == members.size
  claim every k, member in members {
    0 <= member < ids.size and names.picked(ids, kept, 0)[k] == ids[member]
  }

  if ids.size > 0 { picking_members(ids[..ids.size - 1], kept) }
}

// Whether the numbers are the positions of these corners, and then zeros.
spec fn has_positions(numbers: [Int], positions: [u32], corners: [u32]) -> Bool {
  corners.size <= numbers.size and every k, number in numbers {
    number < routes.unplaced
      and number == if k < corners.size { position_of(positions, corners[k]) } else { 0 }
  }
}

proof fn packing_keeps_ranks(
  county: County,
  order: LeafOrder,
  numbers: [Int],
  keys: [Int],
  kept: Subset,
) {
  spec named = Kept { segments: kept.below(county.edges.size) }
  spec joins = order.all_joins()

  require is_leaf_order(county.edges, order.positions, joins),
    named.segments.size <= key.max_segments
  require numbers.size == county.corners.size,
    has_positions(numbers, order.positions, county.corners)
  require if joins.all_distinct(join => join.gap) {
    gaps.are_keys(keys, joins, kept, named.segments.size)
  }

  claim county.has_true_ranks(numbers, keys, named)

  prove every a, from in county.corners {
    every b, to in county.corners {
      every rank: Rank {
        if is_rank(rank, keys, numbers[a], numbers[b]) {
          gaps.is_true_rank(rank, named.segments, county.edges, from, to)
        }
      }
    }
  } by {
    gaps.least_key_is_true(county.edges, order.positions, joins, keys, kept, from, to, rank)
  }
}

proof fn sections_are_in_place(bytes: [u8], a: [u8], b: [u8], c: [u8], d: [u8], e: [u8], f: [u8]) {
  require appears_at(bytes, a + b + c + d + e + f, 0)
  claim appears_at(bytes, b, a.size)
  claim appears_at(bytes, c, a.size + b.size)
  claim appears_at(bytes, d, a.size + b.size + c.size)
  claim appears_at(bytes, e, a.size + b.size + c.size + d.size)
  claim appears_at(bytes, f, a.size + b.size + c.size + d.size + e.size)
}
