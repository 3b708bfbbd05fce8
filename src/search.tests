import ./asking
import ./sidewalks { Sidewalks }
import ./source { Source }
import ./trial { Small, Trial, chair }

fn expect_cheapest_jobs(trial: Trial, head_start: Size) {
  sidewalks = Sidewalks.read(Source.of(trial.segments().bytes), chair)
  var town = asking.town_of(sidewalks, trial.places(), trial.blocks())
  var search = Search(sidewalks.region_count, head_start)
  for number, expected in trial.groups().filter(group => group.cost is not none) {
    cost = search.run(edit town, copy town.groups[number])
    job = search.job(sidewalks.repairs)
    expect cost == expected.cost and job.sum(repair => repair.cost) == cost
    expect trial.is_way_out_to(expected.first, job.map(repair => repair.id))
  }
}

test "each group's job is a cheapest one, from an entrance outward" (small: Small) {
  expect_cheapest_jobs(small.trial(), 0)
}

test "the same, in larger counties" {
  expect_cheapest_jobs(Trial.random(each(0..40), 60), each(0, usual_head_start))
}
