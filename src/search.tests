import ./asking
import ./sidewalks { Sidewalks }
import ./source { Source }
import ./trial { Small, Trial, chair }

fn expect_cheapest_jobs(trial: Trial, head_start: Size) {
  sidewalks = Sidewalks.read(Source.of(trial.segments().bytes), chair)
  var town = asking.town_of(sidewalks, trial.places(), trial.blocks())
  var search = Search(sidewalks.region_count, head_start)
  for number, expected in trial.groups().filter(group => group.cost is not none) {
    (group, cost) = (copy town.groups[number], expected.cost else panic("it can be helped"))
    var least_cost = 1
    while search.run(edit town, sidewalks.repairs, group, least_cost) is :costs_at_least(bound) {
      expect least_cost < bound <= cost
      least_cost = bound
    }

    :job(job) =
      search.run(edit town, sidewalks.repairs, group, least_cost) else panic("it was found")
    expect job.sum(repair => repair.cost) == cost
    expect trial.is_way_out_to(expected.first, job.map(repair => repair.id))
  }
}

test "ever higher bounds lead to a cheapest job for each group, from an entrance outward" (
  small: Small,
) {
  expect_cheapest_jobs(small.trial(), 0)
}

test "the same, in larger counties" {
  expect_cheapest_jobs(Trial.random(each(0..40), 60), each(0, usual_head_start))
}
