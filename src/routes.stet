// What a route is, and what it means for an answer to be true of the sidewalks. The claims about
// building an index are in these words. None of it runs.
part proofs/routes

import ./key
import ./kruskal { Join }
import ./passage { ChairWidth, Clearance, Passage }
import ./schedule { Edge }

// Segment k of a route is between its corners k and k + 1.
pub spec data Route { corners: List<Int>, segments: List<Int> }

// A segment can be traveled both ways.
spec fn links(edges: [Edge], segment: Int, a: Int, b: Int) -> Bool {
  edges.get(segment) is some(edge)
    and ((edge.from == a and edge.to == b) or (edge.from == b and edge.to == a))
}

pub spec fn Route.leads(self, edges: [Edge], from: Int, to: Int) -> Bool {
  @corners.size == @segments.size + 1
    and @corners[0] == from
    and @corners[@segments.size] == to
    and every k, segment in @segments { links(edges, segment, @corners[k], @corners[k + 1]) }
}

// Whether the survey found every one of its segments to have no steps, and at least this width.
pub spec fn Route.admits(self, edges: [Edge], width: Int) -> Bool {
  every segment in @segments {
    edges.get(segment) is some(edge)
      and key.clearance_of(edge.grade) is some(:step_free(found))
      and found >= width
  }
}

pub spec fn can_travel(edges: [Edge], from: Int, to: Int, width: Int) -> Bool {
  any route: Route { route.leads(edges, from, to) and route.admits(edges, width) }
}

// Segments are ordered by their grades, and then by their numbers.
pub spec fn priority(edges: [Edge], segment: Int) -> Int {
  if edges.get(segment) is some(edge) { Int(edge.grade) * (1 << 32) + segment } else { -1 }
}

spec fn Route.is_at_least(self, edges: [Edge], least: Int) -> Bool {
  every segment in @segments { priority(edges, segment) >= least }
}

spec fn has_route(edges: [Edge], from: Int, to: Int, least: Int) -> Bool {
  opaque

  any route: Route {
    route.leads(edges, from, to) and route.is_at_least(edges, least)
  }
}

// Whether some route has nothing worse than this segment, and no route is all better than it.
spec fn is_bottleneck(edges: [Edge], from: Int, to: Int, segment: Int) -> Bool {
  has_route(edges, from, to, priority(edges, segment))
    and not has_route(edges, from, to, priority(edges, segment) + 1)
}

// Whether this is the passage between two corners. The lemmas below say what follows from that.
pub spec fn is_true(passage: Passage<Int>, edges: [Edge], from: Int, to: Int) -> Bool {
  match passage {
    :same_corner => from == to
    :unconnected => not has_route(edges, from, to, 0)
    :limited(clearance, segment) => edges.get(segment) is some(edge)
      and edge.grade == key.grade_of(clearance)
      and is_bottleneck(edges, from, to, segment)
  }
}

// Rule 1: the width is the best that any step-free route offers.
pub proof fn width_is_the_best(
  edges: [Edge],
  from: Int,
  to: Int,
  width: passage.Width,
  segment: Size,
) {
  require edges.size <= 1 << 32, is_true(:limited(:step_free(width), segment), edges, from, to)
  claim can_travel(edges, from, to, width) and not can_travel(edges, from, to, width + 1)
}

// Rule 2: the segment that's named has exactly that width. It's on a route that's that wide, and
// that doesn't go out of its way to take it in, since it visits no corner twice.
pub proof fn bottleneck_is_on_a_best_route(
  edges: [Edge],
  from: Int,
  to: Int,
  width: passage.Width,
  segment: Size,
) {
  require edges.size <= 1 << 32, is_true(:limited(:step_free(width), segment), edges, from, to)
  claim key.clearance_of(edges[segment].grade) == Clearance.step_free(width)
  claim any route: Route {
    route.leads(edges, from, to)
      and route.admits(edges, width)
      and route.segments.has(segment)
      and route.corners.all_distinct(corner => corner)
  }

  prove every route: Route {
    if route.leads(edges, from, to) and route.is_at_least(edges, priority(edges, segment)) {
      any direct: Route {
        direct.leads(edges, from, to)
          and direct.admits(edges, width)
          and direct.segments.has(segment)
          and direct.corners.all_distinct(corner => corner)
      }
    }
  } by {
    shortened = without_loops(route, edges, from, to, priority(edges, segment))
    route_shows(shortened, edges, from, to, priority(edges, segment) + 1)
    prove shortened.segments.has(segment)
    admits_by_priority(shortened, edges, width)
  }
}

// Rules 3 and 4: a chair fits exactly when some route is measured, step-free and wide enough all
// the way. So nobody is sent over steps or along an unmeasured segment, and an exact fit counts.
pub proof fn fits_exactly_if_there_is_a_route(
  found: Passage<Int>,
  edges: [Edge],
  from: Int,
  to: Int,
  chair: ChairWidth,
) {
  require edges.size <= 1 << 32, is_true(found, edges, from, to)
  claim found.fits(chair) == can_travel(edges, from, to, chair)

  standing_still(edges, from, least_priority(chair))
}

// A position from here on means that the corner has none.
pub const unplaced = 1 << 31

pub spec fn position_of(positions: [u32], corner: Int) -> Int {
  positions.get(corner) else unplaced
}

// Gap i is between positions i and i + 1.
pub spec fn is_between(positions: [u32], a: Int, b: Int, gap: Int) -> Bool {
  (first, second) = (position_of(positions, a), position_of(positions, b))
  min(first, second) <= gap < max(first, second)
}

// Whether the gap has a join whose priority is at least this.
pub spec fn is_open(edges: [Edge], joins: [Join], gap: Int, least: Int) -> Bool {
  any join in joins { join.gap == gap and priority(edges, join.segment) >= least }
}

// Whether the corners are in the leaf order of the edges' Kruskal reconstruction tree.
pub spec fn is_leaf_order(edges: [Edge], positions: [u32], joins: [Join]) -> Bool {
  opaque

  edges.size <= 1 << 32
    // No two corners have one position, and no two joins have one gap or one segment.
    and (every a, position in positions {
      position >= unplaced or every b in 0..a { positions[b] != position }
    })
    and (every k, join in joins {
      every j in 0..k {
        joins[j].gap != join.gap and joins[j].segment != join.segment
      }
    })
    // Each join is between its own segment's corners.
    and (every join in joins {
      edges.get(join.segment) is some(edge)
        and edge.grade == join.grade
        and max(position_of(positions, edge.from), position_of(positions, edge.to)) < unplaced
        and is_between(positions, edge.from, edge.to, join.gap)
    })
    // No segment is better than any of the gaps between its corners.
    and every segment, edge in edges {
      every gap in 0..1 << 32 {
        if is_between(positions, edge.from, edge.to, gap) {
          is_open(edges, joins, gap, priority(edges, segment))
        }
      }
    }
}

// In a leaf order, the worst gap between two corners is their passage.
pub proof fn worst_gap_is_the_passage(
  edges: [Edge],
  positions: [u32],
  joins: [Join],
  a: Int,
  b: Int,
  gap: Int,
  found: Passage<Int>,
) {
  require is_leaf_order(edges, positions, joins), is_between(positions, a, b, gap)
  require max(position_of(positions, a), position_of(positions, b)) < unplaced
  require match found {
    :same_corner => false
    :unconnected => every join in joins { join.gap != gap }
    :limited(clearance, segment) => (any join in joins {
      join.gap == gap and join.segment == segment and join.grade == key.grade_of(clearance)
    }) and are_open(edges, positions, joins, a, b, priority(edges, segment))
  }

  claim is_true(found, edges, a, b)

  if found is :limited(_, segment) {
    open_gaps_have_a_route(edges, positions, joins, a, b, priority(edges, segment))
    closed_gap_has_no_route(edges, positions, joins, a, b, gap, priority(edges, segment) + 1)
  } else {
    closed_gap_has_no_route(edges, positions, joins, a, b, gap, 0)
  }
}

pub spec fn are_open(
  edges: [Edge],
  positions: [u32],
  joins: [Join],
  a: Int,
  b: Int,
  least: Int,
) -> Bool {
  every gap in 0..1 << 32 {
    if is_between(positions, a, b, gap) { is_open(edges, joins, gap, least) }
  }
}
