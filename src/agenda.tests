import random
import ./asking
import ./trial { Row, Trial }

fn by_group(take bids: Bids) -> Map<u32, Bid> {
  var waiting = Map<u32, Bid>()
  while bids.best() is some(bid) {
    waiting[bid.group] = bid
    bids.set(Bid { ..bid, rows: 0 })
  }

  waiting
}

// A bid that's too high only changes a plan if its group should have come next, which is rare.
fn expect_low_bids(take trial: Trial, scale: Size) {
  var (sidewalks, town) = asking.read_for_plan(trial)
  var agenda = Agenda(town, sidewalks.region_count, search.scaled(scale))
  while agenda.next_job(edit town, sidewalks.repairs, Int.max_value()) is some(job) {
    for repair in job.repairs {
      agenda.carry_out(edit town, repair)
      _ = trial.mend(repair.id)
    }

    costs = trial.groups().filter_map(group => group.cost)
    numbers = List.filled_by(town.groups.size, k => u32(k)).filter(k => town.groups[k].rows > 0)
    expect numbers.size == costs.size
    waiting = by_group(agenda.bids)
    for k, group in numbers {
      expect agenda.estimates[group].cost <= costs[k]
      expect waiting.get(group)
        == Bid { group, rows: town.groups[group].rows, cost: agenda.estimates[group].cost }
    }
  }
}

test "no bid is ever above its job's cost, and every group has one waiting" {
  seed = each(0..60)
  expect_low_bids(Trial.random(seed, 50), [0, 4, 16][seed % 3])
}

// Only some regions are then large, so a search may go some way before it enters a chart.
test "the same, with charts of a few regions and many entrances" {
  seed = each(0..150)
  var trial = Trial.random(seed, 40), rng = random.new(seed)
  for door in copy trial.doors { trial.doors.push(Row { ..door, corner: rng.below(40) }) }
  expect_low_bids(trial, 2 + seed % 4)
}
