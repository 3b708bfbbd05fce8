// What the rows stand for, and why each join keeps that true.
part of kruskal

// Where a corner is: `offset` places after `root`, the first corner of its row. It stopped being a
// root in the merge with this number, which is -1 until then.
spec data Spot { root: Int, offset: Int, merge: Int }

spec data Model { edges: List<Edge>, spots: List<Spot>, made: List<Merge> }

spec fn root_of(spots: [Spot], corner: Int) -> Int {
  if 0 <= corner < spots.size { spots[corner].root } else { corner }
}

spec fn offset_of(spots: [Spot], corner: Int) -> Int {
  if 0 <= corner < spots.size { spots[corner].offset } else { 0 }
}

spec fn is_inside(spots: [Spot], edge: Edge) -> Bool {
  root_of(spots, edge.from) == root_of(spots, edge.to)
}

// Whether the gap before a corner is between the corners of an edge.
spec fn spans(spots: [Spot], edge: Edge, corner: Int) -> Bool {
  (from, to) = (offset_of(spots, edge.from), offset_of(spots, edge.to))
  is_inside(spots, edge)
    and root_of(spots, corner) == root_of(spots, edge.from)
    and min(from, to) < offset_of(spots, corner) <= max(from, to)
}

spec fn is_sound(model: Model, parents: [u32]) -> Bool {
  model.spots.size == parents.size <= root_mark
    and model.edges.size <= 1 << 32
    and are_below(model.edges, parents.size)
    and follows_parents(model.spots, model.made, parents)
    and fills_rows(model.spots, parents)
    and is_greedy(model.spots, model.made, model.edges)
}

spec fn follows_parent(spots: [Spot], made: [Merge], parents: [u32], corner: Int) -> Bool {
  require 0 <= corner < spots.size == parents.size

  spot = spots[corner]
  if parents[corner] >= root_mark {
    return spot.root == corner and spot.offset == 0 and spot.merge == -1
  }

  spots.get(parents[corner]) is some(parent)
    and made.get(spot.merge) is some(merge)
    and merge.child == corner
    and spot.root == parent.root
    and spot.offset == parent.offset + merge.offset
    and (parent.merge == -1 or parent.merge > spot.merge)
}

// The spots agree with the parents and the merges.
spec fn follows_parents(spots: [Spot], made: [Merge], parents: [u32]) -> Bool {
  opaque

  spots.size == parents.size
    and (every corner in 0..spots.size { follows_parent(spots, made, parents, corner) })
    and every k, merge in made { spots.get(merge.child) is some(spot) and spot.merge == k }
}

spec fn size_of(parents: [u32], root: Int) -> Int { Int(parents.get(root) else 0) - root_mark }

// Each place in a row has exactly one corner.
spec fn fills_rows(spots: [Spot], parents: [u32]) -> Bool {
  opaque

  (every spot in spots { 0 <= spot.offset < size_of(parents, spot.root) })
    and (every a, spot in spots {
      every b in 0..a { spots[b].root != spot.root or spots[b].offset != spot.offset }
    })
    and every root in 0..parents.size {
      every offset in 0..size_of(parents, root) { is_taken(spots, root, offset) }
    }
}

spec fn is_taken(spots: [Spot], root: Int, offset: Int) -> Bool {
  any spot in spots { spot.root == root and spot.offset == offset }
}

// Each merge is between its own segment's corners. It's no worse than any segment that spans it,
// and is better than the later merges, and than any segment that's still between two rows.
spec fn is_greedy(spots: [Spot], made: [Merge], edges: [Edge]) -> Bool {
  opaque

  (every merge in made {
    edges.get(merge.segment) is some(edge)
      and edge.grade == merge.grade
      and spans(spots, edge, merge.child)
  })
    and (every k, merge in made {
      every j in 0..k { made[j].segment != merge.segment }
    })
    and every merge in made {
      every segment, edge in edges {
        if not is_inside(spots, edge) or spans(spots, edge, merge.child) {
          priority(edges, segment) <= priority(edges, merge.segment)
        }
      }
    }
}

// Each corner is a row by itself.
spec fn first_model(edges: [Edge], parents: [u32]) -> Model {
  require parents.size <= root_mark, edges.size <= 1 << 32, are_below(edges, parents.size)
  require every parent in parents { parent == root_mark + 1 }
  claim is_sound(result, parents) and result.edges == edges and result.made == []

  spots = range_list(0, parents.size).map(corner => Spot { root: corner, offset: 0, merge: -1 })
  prove every root in 0..parents.size { spots[root].root == root and is_taken(spots, root, 0) }
  Model { edges, spots, made: [] }
}

proof fn parents_are_in_rows(model: Model, parents: [u32]) {
  require is_sound(model, parents)
  claim every corner, parent in parents {
    root_of(model.spots, corner)
      == if parent < root_mark { root_of(model.spots, parent) } else { corner }
  }
}

// Whether corners that were in one row still are.
spec fn has_grown(before: [Spot], after: [Spot]) -> Bool {
  opaque

  claim if before == after { result }

  every a in 0..1 << 32 {
    every b in 0..1 << 32 {
      root_of(before, a) != root_of(before, b) or root_of(after, a) == root_of(after, b)
    }
  }
}

proof fn growing_again(first: [Spot], second: [Spot], third: [Spot]) {
  require has_grown(first, second), has_grown(second, third)
  claim has_grown(first, third)
}

// Whether every segment with a priority in low..high is inside a row.
spec fn are_inside(spots: [Spot], edges: [Edge], low: Int, high: Int) -> Bool {
  every segment, edge in edges {
    if low <= priority(edges, segment) < high { is_inside(spots, edge) }
  }
}

spec fn is_done_down_to(spots: [Spot], edges: [Edge], low: Int) -> Bool {
  opaque

  claim if edges.size <= 1 << 32 and (low == no_bar or edges.size == 0) { result }

  every segment, edge in edges {
    if low <= priority(edges, segment) { is_inside(spots, edge) }
  }
}

spec fn stands_for_segment(candidate: Candidate, spots: [Spot], edges: [Edge]) -> Bool {
  edges.get(candidate.segment) is some(edge)
    and edge.grade == candidate.grade
    and root_of(spots, edge.from) == root_of(spots, candidate.from)
    and root_of(spots, edge.to) == root_of(spots, candidate.to)
}

// Whether, going down from `top` to `bottom`, it passes over only segments that are inside a row.
spec fn is_batch(batch: [Candidate], spots: [Spot], edges: [Edge], top: Int, bottom: Int) -> Bool {
  opaque

  (every k, candidate in batch {
    stands_for_segment(candidate, spots, edges)
      and are_inside(
        spots,
        edges,
        priority(edges, candidate.segment) + 1,
        last_priority(batch, edges, top, k),
      )
  }) and are_inside(spots, edges, bottom, last_priority(batch, edges, top, batch.size))
}

spec fn have_climbed(before: [Candidate], after: [Candidate], spots: [Spot]) -> Bool {
  before.size == after.size and every k, candidate in after {
    candidate.segment == before[k].segment
      and candidate.grade == before[k].grade
      and root_of(spots, candidate.from) == root_of(spots, before[k].from)
      and root_of(spots, candidate.to) == root_of(spots, before[k].to)
  }
}

proof fn keeping_or_dropping(
  all: [Candidate],
  left: [Candidate],
  spots: [Spot],
  edges: [Edge],
  top: Int,
  bottom: Int,
  k: Int,
) {
  require 0 <= k < all.size, edges.size <= 1 << 32, is_batch(all, spots, edges, top, bottom)
  require is_batch(left, spots, edges, top, last_priority(all, edges, top, k))

  spec next = if all[k].from != all[k].to { left + [all[k]] } else { left }
  claim is_batch(next, spots, edges, top, priority(edges, all[k].segment))

  own = priority(edges, all[k].segment)
  prove are_inside(spots, edges, own + 1, last_priority(left, edges, top, left.size))
  prove every j in 0..left.size + 1 {
    last_priority(next, edges, top, j) == last_priority(left, edges, top, j)
  }
}

// Whether every better segment is inside a row.
spec fn is_due(candidate: Candidate, spots: [Spot], edges: [Edge]) -> Bool {
  stands_for_segment(candidate, spots, edges)
    and is_done_down_to(spots, edges, priority(edges, candidate.segment) + 1)
}

proof fn next_is_due(
  batch: [Candidate],
  seen: [Spot],
  spots: [Spot],
  edges: [Edge],
  top: Int,
  bottom: Int,
  k: Int,
) {
  require 0 <= k < batch.size, is_batch(batch, seen, edges, top, bottom), has_grown(seen, spots)
  require is_done_down_to(spots, edges, last_priority(batch, edges, top, k))
  claim is_due(batch[k], spots, edges)
}

proof fn one_more_done(before: [Spot], after: [Spot], edges: [Edge], candidate: Candidate) {
  require edges.size <= 1 << 32, is_due(candidate, before, edges), has_grown(before, after)
  require root_of(after, candidate.from) == root_of(after, candidate.to)
  claim is_done_down_to(after, edges, priority(edges, candidate.segment))
}

proof fn batch_is_done(
  batch: [Candidate],
  seen: [Spot],
  spots: [Spot],
  edges: [Edge],
  top: Int,
  bottom: Int,
) {
  require is_batch(batch, seen, edges, top, bottom), has_grown(seen, spots)
  require is_done_down_to(spots, edges, last_priority(batch, edges, top, batch.size))
  claim is_done_down_to(spots, edges, bottom)
}

// Whether the child's row is now after the parent's.
spec fn is_appended(before: [u32], after: [u32], parent: Int, merge: Merge) -> Bool {
  0 <= parent < before.size
    and merge.child < before.size
    and parent != merge.child
    and after.size == before.size
    and before[merge.child] >= root_mark
    and merge.offset == size_of(before, parent)
    and after[merge.child] == parent
    and after[parent] == before[parent] + size_of(before, merge.child)
    and every corner in 0..after.size {
      corner == parent or corner == merge.child or after[corner] == before[corner]
    }
}

spec fn are_united(
  before: [u32],
  after: [u32],
  a: Int,
  b: Int,
  candidate: Candidate,
  merge: Merge,
) -> Bool {
  (merge.child == a or merge.child == b)
    and merge.segment == candidate.segment
    and merge.grade == candidate.grade
    and is_appended(before, after, a + b - merge.child, merge)
}

spec fn moved(spots: [Spot], merge: Merge, parent: Int, number: Int) -> [Spot] {
  opaque

  claim result.size == spots.size
  claim every corner, spot in result {
    was = spots[corner]
    spot.root == (if was.root == merge.child { parent } else { was.root })
      and spot.offset
        == (if was.root == merge.child { was.offset + merge.offset } else { was.offset })
      and spot.merge == (if corner == merge.child { number } else { was.merge })
  }

  range_list(0, spots.size).map(corner => Spot {
    root: if spots[corner].root == merge.child { parent } else { spots[corner].root },
    offset: spots[corner].offset
      + if spots[corner].root == merge.child { Int(merge.offset) } else { 0 },
    merge: if corner == merge.child { number } else { spots[corner].merge },
  })
}

spec fn Model.after(self, merge: Merge, parent: Int) -> Model {
  Model { edges: @edges, spots: moved(@spots, merge, parent, @made.size), made: @made + [merge] }
}

proof fn merging_follows_parents(
  spots: [Spot],
  made: [Merge],
  before: [u32],
  after: [u32],
  parent: Int,
  merge: Merge,
) {
  require before.size <= root_mark,
    follows_parents(spots, made, before),
    is_appended(before, after, parent, merge)

  spec next = moved(spots, merge, parent, made.size)
  claim follows_parents(next, made + [merge], after)
}

proof fn merging_fills_rows(
  spots: [Spot],
  before: [u32],
  after: [u32],
  parent: Int,
  merge: Merge,
  number: Int,
) {
  require before.size <= root_mark,
    fills_rows(spots, before),
    is_appended(before, after, parent, merge)

  spec next = moved(spots, merge, parent, number)
  claim fills_rows(next, after)

  prove every root in 0..after.size {
    every offset in 0..size_of(after, root) { is_taken(next, root, offset) }
  } by {
    if root == parent and offset >= merge.offset {
      prove is_taken(spots, merge.child, offset - merge.offset)
    }
  }
}

proof fn merging_is_greedy(spots: [Spot], made: [Merge], edges: [Edge], parent: Int, merge: Merge) {
  require is_greedy(spots, made, edges), are_below(edges, spots.size), merge.segment < edges.size
  require is_done_down_to(spots, edges, priority(edges, merge.segment) + 1)

  spec own = edges[merge.segment]

  require own.grade == merge.grade, parent != merge.child
  require (root_of(spots, own.from) == parent and root_of(spots, own.to) == merge.child)
    or (root_of(spots, own.to) == parent and root_of(spots, own.from) == merge.child)
  require merge.child < spots.size,
    spots[merge.child].root == merge.child,
    spots[merge.child].offset == 0
  require every spot in spots {
    0 <= spot.offset and (spot.root != parent or spot.offset < merge.offset)
  }

  require every earlier in made { earlier.child < spots.size }

  spec next = moved(spots, merge, parent, made.size)
  claim is_greedy(next, made + [merge], edges)
}

proof fn uniting_is_sound(
  model: Model,
  before: [u32],
  after: [u32],
  a: Int,
  b: Int,
  candidate: Candidate,
  merge: Merge,
) {
  require is_sound(model, before),
    are_united(before, after, a, b, candidate, merge),
    is_due(candidate, model.spots, model.edges)
  require a == root_of(model.spots, candidate.from), b == root_of(model.spots, candidate.to)

  spec parent = a + b - merge.child
  spec next = model.after(merge, parent)
  claim is_sound(next, after) and has_grown(model.spots, next.spots)
  claim root_of(next.spots, candidate.from) == root_of(next.spots, candidate.to)

  spots = model.spots
  merging_follows_parents(spots, model.made, before, after, parent, merge)
  merging_fills_rows(spots, before, after, parent, merge, model.made.size)

  merging_is_greedy(spots, model.made, model.edges, parent, merge)
}
