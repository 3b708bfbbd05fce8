import ./schedule { Edge }

const corner_count = 7
type Corner = u32 where it < corner_count
type FewGrades = u32 where it < 4

data FlatOrder { positions: List<u32>, joins: List<Join> }

fn numbered(links: [(Corner, Corner, FewGrades)]) -> List<Edge> {
  links.map(((from, to, grade)) => Edge { from, to, grade })
}

fn leaf_order(count: Size, edges: [Edge], part_size: Int = 3, chunk_size: Size = 1) -> FlatOrder {
  var rows = Rows.join(count, edges.chunks(part_size).map(part => Edges(part)), chunk_size)
  order = rows.lay_out([List.filled_by(count, corner => u32(corner))])
  FlatOrder { positions: order.positions, joins: order.joins.flatten() }
}

test "how the work is divided changes nothing" (links: List<(Corner, Corner, FewGrades)>) {
  edges = numbered(links)
  expect leaf_order(corner_count, edges, 1, 1) == leaf_order(corner_count, edges, 1000, 1000)
}

test "a triangle leaves out its narrowest side, and a lone corner has no join" {
  order = leaf_order(4, numbered([(0, 1, 1), (1, 2, 3), (2, 0, 2)]))
  expect order.positions == [2, 0, 1, 3]
  expect order.joins
    == [Join { gap: 1, segment: 2, grade: 2 }, Join { gap: 0, segment: 1, grade: 3 }]
}

test "no corners" {
  expect leaf_order(0, []) == FlatOrder { positions: [], joins: [] }
}

test "each corner has its own position, and each join its own gap between its corners" (
  links: List<(Corner, Corner, FewGrades)>,
) {
  edges = numbered(links)
  order = leaf_order(corner_count, edges)
  expect order.positions.sorted() == List.filled_by(corner_count, i => u32(i))
  expect Set.of(order.joins.map(join => join.gap)).size == order.joins.size
  for join in order.joins {
    edge = edges[join.segment]
    (a, b) = (order.positions[edge.from], order.positions[edge.to])
    expect min(a, b) <= join.gap < max(a, b) and join.grade == edge.grade
  }
}
