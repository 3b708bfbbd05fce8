// Chooses each step of a plan.
import ./repair { Repair }
import ./search { Search }
import ./town { Town }

// The repairs are in order from the entrance outward.
pub data Job { place: u32, repairs: List<Repair> }

// What a group offers: its rows, for this cost.
data Bid { group: u32, rows: Size, cost: Int }

fn is_better(a: Bid, b: Bid) -> Bool {
  // It has more rows for each unit of cost, or as many and an earlier first row.
  claim result
    == (a.rows * b.cost > b.rows * a.cost
      or (a.rows * b.cost == b.rows * a.cost and a.group < b.group))

  (ours, theirs) = (i128(a.rows) * b.cost, i128(b.rows) * a.cost)
  if ours == theirs { a.group < b.group } else { ours > theirs }
}

pub type Agenda { search: Search }

pub fn Agenda.new(take search: Search) -> Agenda { Agenda { search } }

// Returns the best job that costs no more than `left`.
pub fn Agenda.next_job(edit self, edit town: Town, repairs: [Repair], left: Int) -> Job? {
  var best: Bid? = none
  for number in 0..town.groups.size {
    group = town.groups[number]
    if group.rows == 0 { continue }
    bid = Bid { group: u32(number), rows: group.rows, cost: @search.run(edit town, group) }
    if bid.cost > left or (best is some(rival) and is_better(rival, bid)) { continue }
    best = bid
  }

  group = town.groups[(try best).group]
  _ = @search.run(edit town, group)
  Job { place: group.place, repairs: @search.job(repairs) }
}

test "rows per unit of cost are compared exactly" {
  (rows, cost) = (1 << 40, 1 << 60)
  expect is_better(Bid { group: 1, rows, cost }, Bid { group: 0, rows, cost: cost + 1 })
  expect is_better(Bid { group: 0, rows: 3, cost: 9 }, Bid { group: 1, rows: 1, cost: 3 })
  expect not is_better(Bid { group: 1, rows: 3, cost: 9 }, Bid { group: 0, rows: 1, cost: 3 })
}
