import ./asking
import ./sidewalks { Sidewalks }
import ./source { Source }
import ./trial { Trial, chair }

test "rows per unit of cost are compared exactly" {
  (rows, cost) = (1 << 40, 1 << 60)
  expect is_better(Bid { group: 1, rows, cost }, Bid { group: 0, rows, cost: cost + 1 })
  expect is_better(Bid { group: 0, rows: 3, cost: 9 }, Bid { group: 1, rows: 1, cost: 3 })
  expect not is_better(Bid { group: 1, rows: 3, cost: 9 }, Bid { group: 0, rows: 1, cost: 3 })
}

// A bid that's too high only changes a plan if its group should have come next, which is rare.
test "no bid is ever above its job's cost, and every group has one waiting" {
  seed = each(0..60)
  var trial = Trial.random(seed, 50)
  sidewalks = Sidewalks.read(Source.of(trial.segments().bytes), chair)
  var town = asking.town_of(sidewalks, trial.places(), trial.blocks())
  var agenda = Agenda(town, sidewalks.region_count, [0, 4, 16][seed % 3])
  while agenda.next_job(edit town, sidewalks.repairs, Int.max_value()) is some(job) {
    for repair in job.repairs {
      agenda.carry_out(edit town, repair)
      _ = trial.mend(repair.id)
    }

    costs = trial.groups().filter_map(group => group.cost)
    numbers = List.filled_by(town.groups.size, k => u32(k)).filter(k => town.groups[k].rows > 0)
    expect numbers.size == costs.size
    for k, group in numbers {
      expect agenda.estimates[group].cost <= costs[k]
      truth = Bid { group, rows: town.groups[group].rows, cost: costs[k] }
      expect agenda.waiting[group] is some(bid)
        and agenda.bids.unordered().has(bid)
        and not is_better(truth, bid)
    }
  }
}
