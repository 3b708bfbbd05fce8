import random
import ./asking
import ./model { Walk }
import ./repair { Work, all_work }
import ./trial { Small, Stranded, Trial, chair }

fn planned(trial: Trial, budget: Budget?, scale: Size, allowed: Work = all_work) -> Plan {
  (sidewalks, town) = asking.read_for_plan(trial, allowed)
  Plan.make(sidewalks, town, budget, search.scaled(scale))
}

fn best_group(trial: Trial, left: Int) -> Stranded? {
  var best: Stranded? = none
  for group in trial.groups() {
    cost = group.cost else continue
    if cost > left { continue }
    if best is some(rival) and rival.rows * cost >= group.rows * (rival.cost else 0) { continue }
    best = group
  }

  best
}

fn work_on(walk: Walk) -> Text {
  var kinds = List<Text>()
  if walk.has_steps() { kinds.push("ramp") }
  if walk.width is some(width) and width < chair { kinds.push("widen") }
  if walk.width is none or walk.steps is none { kinds.push("survey") }
  kinds.join("+")
}

// The rules are 7 and 8 in NOTES.md, and those for choosing each step under "Planning the work" in
// README.md. Any of the cheapest jobs will do, so the model follows the plan and checks each
// choice.
fn expect_by_the_rules(take trial: Trial, budget: Budget?, plan: Plan) {
  places = Set.of(trial.doors.map(door => door.place)).keys()
  limit = budget else Int.max_value()
  var spent = 0, cut_off = asking.cut_off_count(trial), step = 0
  expect plan.cut_off_today == cut_off

  for job in plan.lines.chunks_by(line => line.step) {
    step += 1
    best = best_group(trial, limit - spent) else panic("step {step} is one too many")
    expect job.sum(line => line.repair.cost) == best.cost
    expect trial.is_way_out_to(best.first, job.map(line => line.repair.id))

    for line in job {
      walks = copy trial.county.walks
      number = trial.mend(line.repair.id)
      expect not walks[number].admits(chair) and line.repair.cost == trial.costs[number]
      expect line.repair.work.text() == work_on(walks[number])

      spent += line.repair.cost
      expect line.step == step and places[line.place] == best.first.place
      expect line.spent == spent and spent <= limit
      expect line.still_cut_off == asking.cut_off_count(trial)
      expect line.reconnected == cut_off - line.still_cut_off
      cut_off = line.still_cut_off
    }
  }

  expect best_group(trial, limit - spent) is none
}

type SmallBudget = Int where 0 <= it <= 8

test "a small county's plan follows the rules" (small: Small, budget: SmallBudget?) {
  expect_by_the_rules(small.trial(), budget, planned(small.trial(), budget, 0))
}

test "so does a larger county's, whole or with any share of its cost" {
  seed = each(0..40)
  (trial, scale) = (Trial.random(seed, 40), [0, 4, search.usual_scale][seed % 3])
  whole = planned(trial, none, scale)
  expect_by_the_rules(trial, none, whole)

  budget = (whole.lines.last()?.spent else 0) * (1 + seed % 7) / 8
  expect_by_the_rules(trial, budget, planned(trial, budget, scale))
}

fn expect_plan_for(allowed: Work, trial: Trial, budget: Budget?, scale: Size) {
  kinds: List<Text> = allowed.text().split('+').map(kind => Text(kind))
  plan = planned(trial, budget, scale, allowed)
  expect plan.lines.all(line => line.repair.work.text().split('+').all(kind => kinds.has(kind)))
  expect_by_the_rules(trial.paying_for(kinds), budget, plan)
  expect plan == planned(trial.paying_for(kinds), budget, scale)
}

test "a plan for some kinds of work is as if the other segments' costs were blank" (
  allowed: Work,
  small: Small,
  budget: SmallBudget?,
) {
  expect_plan_for(allowed, small.trial(), budget, 0)
}

test "the same, in larger counties" {
  allowed = Work { ramp: each(false, true), widen: each(false, true), survey: each(false, true) }
  seed = each(0..12)
  expect_plan_for(allowed, Trial.random(seed, 40), none, [0, 4, search.usual_scale][seed % 3])
}

test "the order of the survey's rows doesn't change the plan" {
  seed = each(0..40)
  trial = Trial.random(seed, 60)
  var order = List.filled_by(trial.costs.size, k => k)
  var rng = random.new(seed)
  var shuffled = copy trial
  rng.shuffle(edit order)
  shuffled.county.walks = order.map(k => trial.county.walks[k])
  shuffled.costs = order.map(k => trial.costs[k])
  expect planned(shuffled, none, 4) == planned(trial, none, 4)
}
