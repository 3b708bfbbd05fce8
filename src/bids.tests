test "rows per unit of cost are compared exactly" {
  (rows, cost) = (1 << 40, 1 << 60)
  expect is_better(Bid { group: 1, rows, cost }, Bid { group: 0, rows, cost: cost + 1 })
  expect is_better(Bid { group: 0, rows: 3, cost: 9 }, Bid { group: 1, rows: 1, cost: 3 })
  expect not is_better(Bid { group: 1, rows: 3, cost: 9 }, Bid { group: 0, rows: 1, cost: 3 })
}

type GroupCount = Int where 1 <= it <= 12
type Few = Int where 0 <= it <= 3

test "the best bid is the best of each group's latest" (
  group_count: GroupCount,
  changes: List<(u8, Few, Few)>,
) {
  var bids = Bids(group_count), latest = Map<u32, Bid>()
  expect bids.best() is none
  for (number, rows, cost) in changes {
    bid = Bid { group: u32(number % group_count), rows, cost: cost + 1 }
    bids.set(bid)
    latest[bid.group] = bid
    made = latest.values().filter(each => each.rows > 0)
    expect bids.best() == made.min_by(each => (-12 * each.rows / each.cost, each.group))
  }
}

expect Bids(0).best() is none
