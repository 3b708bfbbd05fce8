// Why the finished rows, put end to end, are a leaf order.
part of kruskal

// Whether some of the roots have been given the positions of their rows, which don't overlap.
spec fn are_starts(starts: [u32], parents: [u32], end: Int) -> Bool {
  starts.size == parents.size and every a, start in starts {
    if parents[a] < root_mark or start >= root_mark {
      start == parents[a]
    } else {
      start + size_of(parents, a) <= end and every b, other in starts {
        b == a
          or parents[b] < root_mark
          or other >= root_mark
          or start + size_of(parents, a) <= other
          or other + size_of(parents, b) <= start
      }
    }
  }
}

// The position that a corner ends up with.
spec fn final(spots: [Spot], starts: [u32], corner: Int) -> Int {
  Int(starts.get(root_of(spots, corner)) else 0) + offset_of(spots, corner)
}

// Whether a merge's child can be placed once the later merges' have been.
spec fn can_place(model: Model, starts: [u32], k: Int) -> Bool {
  model.made.get(k) is some(merge)
    and model.spots.get(merge.child) is some(child)
    and starts.get(merge.child) is some(parent)
    and model.spots.get(parent) is some(above)
    and child.merge == k
    and child.root == above.root
    and child.offset == above.offset + merge.offset
    and (above.merge == -1 or above.merge > k)
}

// Whether the roots have their positions, and so do the children of the merges from `first` on.
spec fn is_placed_from(positions: [u32], model: Model, starts: [u32], first: Int) -> Bool {
  opaque

  positions.size == starts.size == model.spots.size
    and (every k in 0..model.made.size { can_place(model, starts, k) })
    and every corner, spot in model.spots {
      (spot.merge == -1 or (model.made.get(spot.merge) is some(merge) and merge.child == corner))
        and positions[corner]
          == if 0 <= spot.merge < first {
            Int(starts[corner])
          } else {
            final(model.spots, starts, corner)
          }
    }
}

spec fn is_join(join: Join, model: Model, starts: [u32], k: Int) -> Bool {
  model.made.get(k) is some(merge)
    and join.segment == merge.segment
    and join.grade == merge.grade
    and join.gap + 1 == final(model.spots, starts, merge.child)
    and join.gap + 1 < root_mark
}

spec fn are_joins_from(joins: [Join], model: Model, starts: [u32], first: Int) -> Bool {
  joins.size == model.made.size - first
    and every k, join in joins { is_join(join, model, starts, model.made.size - 1 - k) }
}

proof fn last_batch_is_next(batches: [List<Merge>], made: [Merge], count: Int) {
  require batches.size > 0,
    0 <= count <= made.size,
    batches.flat_map(batch => batch) == made[..count]

  spec last = batches[batches.size - 1]
  claim last.size <= count
    and batches[..batches.size - 1].flat_map(batch => batch) == made[..count - last.size]
  claim every k, merge in last { merge == made[count - last.size + k] }
}

// Returns the number of the merge whose gap comes just before this place in a row.
spec fn merge_before(model: Model, parents: [u32], corner: Int, offset: Int) -> Int {
  require is_sound(model, parents),
    0 <= corner < parents.size,
    0 < offset <= model.spots[corner].offset
  claim model.made.get(result) is some(merge)
    and root_of(model.spots, merge.child) == model.spots[corner].root
    and offset_of(model.spots, merge.child) == offset

  proof unfold fills_rows(model.spots, parents)
  proof unfold follows_parents(model.spots, model.made, parents)

  first = model.spots[corner].root
  prove is_taken(model.spots, first, offset)
  child = model.spots.find_where(spot => spot.root == first and spot.offset == offset) else never
  prove follows_parent(model.spots, model.made, parents, child)
  model.spots[child].merge
}

// What's known once every corner is placed.
spec fn is_laid_out(
  positions: [u32],
  joins: [Join],
  model: Model,
  parents: [u32],
  starts: [u32],
) -> Bool {
  is_sound(model, parents)
    and are_starts(starts, parents, root_mark - 1)
    and are_joins_from(joins, model, starts, 0)
    and positions.size == parents.size
    and (every corner, position in positions { position == final(model.spots, starts, corner) })
    and (every k, merge in model.made {
      model.spots.get(merge.child) is some(spot) and spot.merge == k
    })
}

proof fn spanned_gap_is_open(
  positions: [u32],
  joins: [Join],
  model: Model,
  parents: [u32],
  starts: [u32],
  segment: Int,
  gap: Int,
) {
  require is_laid_out(positions, joins, model, parents, starts), 0 <= segment < model.edges.size

  spec edge = model.edges[segment]

  require is_inside(model.spots, edge), routes.is_between(positions, edge.from, edge.to, gap)

  claim routes.is_open(model.edges, joins, gap, priority(model.edges, segment))

  unfold is_greedy(model.spots, model.made, model.edges)
  prove every spot in model.spots { spot.offset >= 0 } by {
    unfold fills_rows(model.spots, parents)
  }

  far = if positions[edge.from] > gap { Int(edge.from) } else { Int(edge.to) }
  k = merge_before(model, parents, far, model.spots[far].offset - (positions[far] - gap - 1))
  prove spans(model.spots, edge, model.made[k].child)
  prove joins[joins.size - 1 - k].gap == gap
    and joins[joins.size - 1 - k].segment == model.made[k].segment
}

proof fn placing_gives_leaf_order(
  positions: [u32],
  joins: [Join],
  model: Model,
  parents: [u32],
  starts: [u32],
) {
  require is_sound(model, parents),
    are_starts(starts, parents, root_mark - 1),
    is_done_down_to(model.spots, model.edges, 0)
  require is_placed_from(positions, model, starts, 0), are_joins_from(joins, model, starts, 0)
  claim is_leaf_order(model.edges, positions, joins)

  edges = model.edges

  prove every segment, edge in edges {
    every gap in 0..1 << 32 {
      if routes.is_between(positions, edge.from, edge.to, gap) {
        routes.is_open(edges, joins, gap, priority(edges, segment))
      }
    }
  } by {
    spanned_gap_is_open(positions, joins, model, parents, starts, segment, gap)
  }
}
