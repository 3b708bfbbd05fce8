import ./asking
import ./trial { Small, Trial }

pub const usual_scale = 64

// With a smaller scale, a small county has large regions, charts and searches that give up.
pub fn scaled(scale: Size) -> Tuning {
  Tuning { head_start: scale, large_region: scale, slack: scale / 4, quick_search: 4 * scale }
}

expect scaled(usual_scale) == Tuning {}

fn expect_cheapest_jobs(trial: Trial, scale: Size) {
  var (sidewalks, town) = asking.read_for_plan(trial)
  var search = Search(sidewalks.region_count, scaled(scale))
  for number, expected in trial.groups().filter(group => group.cost is not none) {
    (group, cost) = (copy town.groups[number], expected.cost else panic("it can be helped"))
    var least_cost = 1, outcome = search.run(edit town, sidewalks.repairs, group, least_cost)
    while outcome is :costs_at_least(bound) {
      expect least_cost < bound <= cost
      least_cost = bound
      outcome = search.run(edit town, sidewalks.repairs, group, least_cost)
    }

    :job(job) = outcome else panic("it was found")
    expect job.sum(repair => repair.cost) == cost
    expect trial.is_way_out_to(expected.first, job.map(repair => repair.id))

    var truths = Map<u32, Int?>()
    for corner, truth in trial.costs_to(trial.entrances(expected.first.place)) {
      if asking.region_at(sidewalks, corner) is some(region) { truths[region] = truth }
    }

    search.each_explored(cost, (region, least) => {
      expect truths.get(region) is some(some(truth)) and least <= truth
    })
  }
}

test "ever higher bounds lead to a cheapest job for each group, from an entrance outward" (
  small: Small,
) {
  expect_cheapest_jobs(small.trial(), 0)
}

test "the same, in larger counties" {
  expect_cheapest_jobs(Trial.random(each(0..40), 60), each(0, 2, 3, 5, usual_scale))
}
