// Keeps each group's bid, and knows which is best.

// A bid of no rows isn't made at all.
pub data Bid { group: u32, rows: Size, cost: Int }

fn is_better(a: Bid, b: Bid) -> Bool {
  // It has more rows for each unit of cost, or as many and an earlier first row.
  claim result
    == (a.rows * b.cost > b.rows * a.cost
      or (a.rows * b.cost == b.rows * a.cost and a.group < b.group))

  (ours, theirs) = (i128(a.rows) * b.cost, i128(b.rows) * a.cost)
  if ours == theirs { a.group < b.group } else { ours > theirs }
}

// A tournament. The tree's second half has the bids by group, and each item k from 1 up to there is
// the better of items 2k and 2k + 1.
pub type Bids { tree: List<Bid> }

pub fn Bids.new(group_count: Size) -> Bids {
  Bids { tree: List.filled(2 * group_count, Bid { group: 0, rows: 0, cost: 1 }) }
}

pub fn Bids.best(self) -> Bid? {
  bid = try @tree.get(1)
  if bid.rows == 0 { none } else { bid }
}

// Replaces the group's bid.
pub fn Bids.set(edit self, bid: Bid) {
  var at = @tree.size / 2 + bid.group, winner = bid
  while @tree[at] != winner {
    @tree[at] = winner
    if at == 1 { break }
    if is_better(@tree[at ^ 1], winner) { winner = @tree[at ^ 1] }
    at /= 2
  }
}
