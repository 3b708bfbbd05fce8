const corner_count = 7
type Corner = u32 where it < corner_count
type FewGrades = u32 where it < 4

fn numbered(links: [(Corner, Corner, FewGrades)]) -> List<Edge> {
  List.filled_by(links.size, i => {
    (from, to, grade) = links[i]
    Edge { segment: u32(i), from, to, grade }
  })
}

test "a triangle leaves out its narrowest side, and a lone corner has no join" {
  order = leaf_order(4, numbered([(0, 1, 1), (1, 2, 3), (2, 0, 2)]))
  expect order.positions == [2, 0, 1, 3]
  expect order.joins
    == [Join { gap: 1, segment: 2, grade: 2 }, Join { gap: 0, segment: 1, grade: 3 }]
}

test "no corners" {
  expect leaf_order(0, []) == LeafOrder { positions: [], joins: [] }
}

test "each corner has its own position, and each join its own gap between its corners" (
  links: List<(Corner, Corner, FewGrades)>,
) {
  edges = numbered(links)
  order = leaf_order(corner_count, edges)
  expect order.positions.sorted() == List.filled_by(corner_count, i => u32(i))
  expect Set.of(order.joins.map(join => join.gap)).size == order.joins.size
  for join in order.joins {
    edge = edges[join.segment]
    (a, b) = (order.positions[edge.from], order.positions[edge.to])
    expect min(a, b) <= join.gap < max(a, b) and join.grade == edge.grade
  }
}
