// Joins corners from the widest segment to the narrowest, as a Kruskal reconstruction tree does.
//
// The tree's nodes are never made. Each group of joined corners is a row, and a join puts one row
// after the other, with the joining segment in the gap between them. That leaves the corners in the
// order of the tree's leaves. Of the gaps between two corners, the one that was filled last is
// their lowest common ancestor: the worst segment on the best route between them.

import ./key { Grade }

pub data Edge { segment: u32, from: u32, to: u32, grade: Grade }

pub data LeafOrder {
  positions: List<u32>,  // For each corner.
  joins: List<Join>,     // A gap that has no join is between two networks that don't touch.
}

// Gap i is between positions i and i + 1.
pub data Join { gap: u32, segment: u32, grade: Grade }

// The row that starts with `child` was put `offset` places after `parent`.
data Merge { parent: u32, child: u32, offset: u32, segment: u32, grade: Grade }

// A union-find in which each group's root is the first corner of its row.
type Rows { parents: List<u32>, sizes: List<u32> }

fn Rows.new(corner_count: Size) -> Rows {
  Rows {
    parents: List.filled_by(corner_count, corner => u32(corner)),
    sizes: List.filled(corner_count, u32(1)),
  }
}

fn Rows.root(edit self, corner: u32) -> u32 {
  var at = corner
  while @parents[at] != at {
    @parents[at] = @parents[@parents[at]]
    at = @parents[at]
  }

  at
}

// Returns none if the edge's corners are in one row already.
fn Rows.merge(edit self, edge: Edge) -> Merge? {
  (a, b) = (@root(edge.from), @root(edge.to))
  if a == b { return none }
  (parent, child) = if @sizes[a] >= @sizes[b] { (a, b) } else { (b, a) }
  offset = @sizes[parent]
  @parents[child] = parent
  @sizes[parent] += @sizes[child]
  Merge { parent, child, offset, segment: edge.segment, grade: edge.grade }
}

// `edges` has to be in order of segment number.
pub fn leaf_order(corner_count: Size, take edges: List<Edge>) -> LeafOrder {
  // The sort is stable, so edges are joined in exactly the falling order of their keys. If ties
  // went any other way, a range's least key could name a segment of the right width that's off the
  // route.
  edges.sort_by_int(edge => edge.grade)
  var rows = Rows(corner_count), merges = List<Merge>()
  for edge in reverse edges {
    if rows.merge(edge) is some(merge) { merges.push(merge) }
  }

  lay_out(rows, merges)
}

// Puts the finished rows end to end, and then goes back through the merges, so that each parent has
// its position before its children need it.
fn lay_out(rows: Rows, merges: [Merge]) -> LeafOrder {
  var positions = List.filled(rows.parents.size, u32(0)), next = u32(0)
  for corner, parent in rows.parents {
    if parent != corner { continue }
    positions[corner] = next
    next += rows.sizes[corner]
  }

  var joins = List<Join>()
  for merge in reverse merges {
    position = positions[merge.parent] + merge.offset
    positions[merge.child] = position
    joins.push(Join { gap: position - 1, segment: merge.segment, grade: merge.grade })
  }

  LeafOrder { positions, joins }
}
