// Why a leaf order answers every question about routes.
part of routes

proof fn route_shows(route: Route, edges: [Edge], from: Int, to: Int, least: Int) {
  claim if route.leads(edges, from, to) and route.is_at_least(edges, least) {
    has_route(edges, from, to, least)
  }
}

proof fn standing_still(edges: [Edge], corner: Int, least: Int) {
  claim has_route(edges, corner, corner, least)

  route_shows(Route { corners: [corner], segments: [] }, edges, corner, corner, least)
}

spec fn least_priority(width: Int) -> Int { (width + 2) * (1 << 32) }

proof fn admits_by_priority(route: Route, edges: [Edge], width: Int) {
  require edges.size <= 1 << 32, width >= 0
  claim route.admits(edges, width) == route.is_at_least(edges, least_priority(width))
}

// Leaves out the part of a route between two visits to one corner.
spec fn shortcut(
  route: Route,
  edges: [Edge],
  from: Int,
  to: Int,
  least: Int,
  first: Int,
  second: Int,
) -> Route {
  require route.leads(edges, from, to), route.is_at_least(edges, least)
  require 0 <= first < second < route.corners.size, route.corners[first] == route.corners[second]
  claim result.leads(edges, from, to) and result.is_at_least(edges, least)
  claim result.segments.size < route.segments.size

  Route {
    corners: route.corners[..first] + route.corners[second..],
    segments: route.segments[..first] + route.segments[second..],
  }
}

spec fn without_loops(route: Route, edges: [Edge], from: Int, to: Int, least: Int) -> Route {
  require route.leads(edges, from, to), route.is_at_least(edges, least)
  decreases route.segments.size
  claim result.leads(edges, from, to) and result.is_at_least(edges, least)
  claim result.corners.all_distinct(corner => corner)

  for second in 0..route.corners.size {
    invariant every k in 0..second {
      every j in 0..k { route.corners[j] != route.corners[k] }
    }

    if route.corners[..second].find(route.corners[second]) is some(first) {
      return without_loops(
        shortcut(route, edges, from, to, least, first, second),
        edges,
        from,
        to,
        least,
      )
    }
  }

  route
}

// One route, then a segment, and then another route.
proof fn joining_routes(
  edges: [Edge],
  from: Int,
  near: Int,
  segment: Int,
  far: Int,
  to: Int,
  least: Int,
) {
  require has_route(edges, from, near, least), has_route(edges, far, to, least)
  require links(edges, segment, near, far), priority(edges, segment) >= least
  claim has_route(edges, from, to, least)

  unfold has_route(edges, from, near, least)
  unfold has_route(edges, far, to, least)
  prove every first: Route {
    every second: Route {
      if first.leads(edges, from, near)
          and first.is_at_least(edges, least)
          and second.leads(edges, far, to)
          and second.is_at_least(edges, least) {
        has_route(edges, from, to, least)
      }
    }
  } by {
    whole = Route {
      corners: first.corners + second.corners,
      segments: first.segments + [segment] + second.segments,
    }

    prove whole.leads(edges, from, to)
    route_shows(whole, edges, from, to, least)
  }
}

// A route has to cross each gap between its ends, by a segment that's no better than the gap.
proof fn closed_gap_has_no_route(
  edges: [Edge],
  positions: [u32],
  joins: [Join],
  a: Int,
  b: Int,
  gap: Int,
  least: Int,
) {
  require is_leaf_order(edges, positions, joins), is_between(positions, a, b, gap)
  require not is_open(edges, joins, gap, least)
  claim not has_route(edges, a, b, least)

  prove every route: Route {
    if route.leads(edges, a, b) { not route.is_at_least(edges, least) }
  } by {
    if route.is_at_least(edges, least) {
      stays_on_one_side(route, edges, positions, a, b, gap, least, route.segments.size)
    }
  }
}

proof fn stays_on_one_side(
  route: Route,
  edges: [Edge],
  positions: [u32],
  a: Int,
  b: Int,
  gap: Int,
  least: Int,
  k: Int,
) {
  require route.leads(edges, a, b), route.is_at_least(edges, least), 0 <= k <= route.segments.size
  require every segment, edge in edges {
    priority(edges, segment) < least or not is_between(positions, edge.from, edge.to, gap)
  }

  decreases k
  claim not is_between(positions, a, route.corners[k], gap)

  if k > 0 {
    stays_on_one_side(route, edges, positions, a, b, gap, least, k - 1)
  }
}

// Each side of the worst gap has only better ones, so each corner can get to that join's segment.
proof fn open_gaps_have_a_route(
  edges: [Edge],
  positions: [u32],
  joins: [Join],
  a: Int,
  b: Int,
  least: Int,
) {
  require is_leaf_order(edges, positions, joins), are_open(edges, positions, joins, a, b, least)
  require max(position_of(positions, a), position_of(positions, b)) < unplaced
  decreases max((1 << 62) - least, 0)
  claim has_route(edges, a, b, least)

  if a == b {
    standing_still(edges, a, least)
  } else {
    some_gap_is_open(edges, positions, joins, a, b, least)
    worst = joins.find_where(
      join => is_between(positions, a, b, join.gap) and priority(edges, join.segment) == least
    )
    if worst is some(k) {
      (near, far) = ends_of_join(edges, positions, joins, a, b, k)
      open_gaps_have_a_route(edges, positions, joins, a, near, least + 1)
      open_gaps_have_a_route(edges, positions, joins, far, b, least + 1)
      joining_routes(edges, a, near, joins[k].segment, far, b, least)
    } else {
      open_gaps_have_a_route(edges, positions, joins, a, b, least + 1)
    }
  }
}

proof fn some_gap_is_open(
  edges: [Edge],
  positions: [u32],
  joins: [Join],
  a: Int,
  b: Int,
  least: Int,
) {
  require is_leaf_order(edges, positions, joins), are_open(edges, positions, joins, a, b, least)
  require a != b, max(position_of(positions, a), position_of(positions, b)) < unplaced
  claim least < 1 << 62

  prove is_open(edges, joins, min(position_of(positions, a), position_of(positions, b)), least)
}

// The corners of join k's segment, on a's side of its gap and on b's.
spec fn ends_of_join(
  edges: [Edge],
  positions: [u32],
  joins: [Join],
  a: Int,
  b: Int,
  k: Int,
) -> (Int, Int) {
  require is_leaf_order(edges, positions, joins),
    0 <= k < joins.size,
    is_between(positions, a, b, joins[k].gap)
  require are_open(edges, positions, joins, a, b, priority(edges, joins[k].segment))

  spec better = priority(edges, joins[k].segment) + 1
  claim links(edges, joins[k].segment, result.0, result.1)
  claim max(position_of(positions, result.0), position_of(positions, result.1)) < unplaced
  claim are_open(edges, positions, joins, a, result.0, better)
    and are_open(edges, positions, joins, result.1, b, better)

  proof unfold is_leaf_order(edges, positions, joins)
  edge = edges[joins[k].segment]
  prove are_open(edges, positions, joins, edge.from, edge.to, better - 1)
  prove every join in joins {
    join.gap == joins[k].gap or priority(edges, join.segment) != better - 1
  }

  if is_between(positions, a, edge.from, joins[k].gap) {
    (Int(edge.to), Int(edge.from))
  } else {
    (Int(edge.from), Int(edge.to))
  }
}
