// Turns a leaf order's joins into the key in each gap.
import ./key { SegmentCount, is_rank }
import ./kruskal { Join, LeafOrder }
import ./packed { Count, Packed, Value }
import ./routes { is_leaf_order, position_of, priority }
import ./schedule { Edge }
import ./subset { Subset }

// A key names a segment by its number among the `segment_count` that are kept.
pub simd fn keys_of(
  order: LeafOrder,
  kept: Subset,
  segment_count: SegmentCount,
  gap_count: Count,
) -> Packed {
  claim result.size == gap_count
  claim if order.all_joins().all_distinct(join => join.gap) {
    are_keys(result.numbers(), order.all_joins(), kept, segment_count)
  }

  var largest: Value = key.unconnected
  if order.joins.last() is some(batch) and batch.last() is some(widest) {
    largest = key_of(widest, kept, segment_count)
  }

  var keys = Packed(gap_count, largest)
  spec var done: List<Join> = []
  for number, batch in order.joins {
    invariant keys.size == gap_count and done == order.joins[..number].flat_map(joins => joins)
    invariant if done.all_distinct(join => join.gap) {
      are_keys(keys.numbers(), done, kept, segment_count)
    }

    for k, join in batch {
      invariant if done.all_distinct(join => join.gap) {
        are_keys(keys.numbers(), done, kept, segment_count)
      }

      if batch.get(k + 24) is some(later) { keys.prefetch(later.gap) }
      value = key_of(join, kept, segment_count)
      keys.fill_in(join.gap, value)
      spec done += [join]
    }
  }

  keys
}

inline fn key_of(join: Join, kept: Subset, segment_count: SegmentCount) -> Value {
  require kept.has(join.segment)
  claim is_key_of(result, join, kept, segment_count)

  key.encode(join.grade, kept.count_below(join.segment), segment_count)
}

spec fn is_key_of(value: Int, join: Join, kept: Subset, segment_count: Int) -> Bool {
  number = kept.below(join.segment).size
  kept.contains(join.segment)
    and number < segment_count
    and value == 1 + Int(join.grade) * segment_count + number
}

pub spec fn are_keys(keys: [Int], joins: [Join], kept: Subset, segment_count: Int) -> Bool {
  (every join in joins {
    keys.get(join.gap) is some(value) and is_key_of(value, join, kept, segment_count)
  })
    and every gap, value in keys {
      value == key.unconnected or any join in joins { join.gap == gap }
    }
}

// Whether a rank stands for the true passage between two corners. It names a segment by its place
// in `kept`.
pub spec fn is_true_rank(rank: key.Rank, kept: [Int], edges: [Edge], from: Int, to: Int) -> Bool {
  opaque

  kept.size <= key.max_segments and key.passage_of(rank, kept.size) is some(found) and match found {
    :same_corner => routes.is_true(:same_corner, edges, from, to)
    :unconnected => routes.is_true(:unconnected, edges, from, to)
    :limited(clearance, number) => kept.get(number) is some(segment)
      and 0 <= segment < 1 << 32
      and routes.is_true(:limited(clearance, segment), edges, from, to)
  }
}

// The least key between two corners is their true passage.
pub proof fn least_key_is_true(
  edges: [Edge],
  positions: [u32],
  joins: [Join],
  keys: [Int],
  kept: Subset,
  a: Int,
  b: Int,
  rank: key.Rank,
) {
  spec segments = kept.below(edges.size)

  require segments.size <= key.max_segments,
    is_leaf_order(edges, positions, joins),
    are_keys(keys, joins, kept, segments.size)
  require max(position_of(positions, a), position_of(positions, b)) < routes.unplaced
  require is_rank(rank, keys, position_of(positions, a), position_of(positions, b))

  claim is_true_rank(rank, segments, edges, a, b)

  (from, to) = (
    min(position_of(positions, a), position_of(positions, b)),
    max(position_of(positions, a), position_of(positions, b)),
  )
  if from < to {
    gap = from + (keys[from..to].find(rank) else never)
    if joins.first_where(join => join.gap == gap) is some(worst) {
      prove is_key_of(rank, worst, kept, segments.size) and rank <= packed.max_value
      subset.counts_keep_order(kept, worst.segment, edges.size)

      // Keys are in the same order as their segments' priorities.
      prove every other in from..to {
        routes.is_open(edges, joins, other, priority(edges, worst.segment))
      }

      if key.passage_of(rank, segments.size) is some(:limited(clearance, _)) {
        routes.worst_gap_is_the_passage(
          edges,
          positions,
          joins,
          a,
          b,
          gap,
          :limited(clearance, Int(worst.segment)),
        )
      }
    } else {
      routes.worst_gap_is_the_passage(edges, positions, joins, a, b, gap, :unconnected)
    }
  }
}
