import random
import ./asking
import ./trial { Small, Trial }

// Does every repair that joins two regions, in any order.
fn expect_kept_up(take trial: Trial, seed: Int) {
  var (sidewalks, town) = asking.read_for_plan(trial)
  expect_true_of(town, trial)

  var repairs = copy sidewalks.repairs, rng = random.new(seed)
  rng.shuffle(edit repairs)
  for repair in repairs {
    if town.current(repair.from) == town.current(repair.to) { continue }
    town.join(repair)
    _ = trial.mend(repair.id)
    expect_true_of(town, trial)
  }
}

fn expect_true_of(town: Town, trial: Trial) {
  expect town.cut_off_count == asking.cut_off_count(trial)
  expect town.groups.map(group => group.rows).filter(rows => rows > 0)
    == trial.groups().filter(group => group.cost is not none).map(group => group.rows)
}

test "after each repair, the count is cut-off's and the groups are the model's" (
  small: Small,
  seed: u8,
) {
  expect_kept_up(small.trial(), seed)
}

test "the same, in larger counties" {
  seed = each(0..30)
  expect_kept_up(Trial.random(seed, 25), seed)
}
