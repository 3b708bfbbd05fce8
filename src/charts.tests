import random
import ./asking
import ./sidewalks { Sidewalks }
import ./trial { Trial }

// A chart, and a corner of the region that it starts from.
data Started { chart: u32, corner: Int }

fn current_region(edit town: Town, sidewalks: Sidewalks, corner: Int) -> u32 {
  town.current(asking.region_at(sidewalks, corner) else panic("it's on the map"))
}

fn expect_true_of(
  charts: Charts,
  started: Started,
  edit town: Town,
  sidewalks: Sidewalks,
  trial: Trial,
) {
  for corner, truth in trial.costs_to([started.corner]) {
    region = current_region(edit town, sidewalks, corner)
    mark = charts.mark_at(region, started.chart)
    if truth is some(cost) and cost <= charts.charts[started.chart].radius {
      expect mark?.cost == cost
      way = charts.way_back(edit town, sidewalks.repairs, started.chart, region)
      expect way.sum(number => sidewalks.repairs[number].cost) == cost
    } else if mark is some(found) {
      expect truth is some(cost) and cost <= found.cost
    }
  }
}

test "as work is done in any order, a chart is right up to its edge, and says what changed" {
  seed = each(0..60)
  var trial = Trial.random(seed, 30), rng = random.new(seed)
  var (sidewalks, town) = asking.read_for_plan(trial)
  var charts = Charts(sidewalks.region_count), kept = List<Started>()
  var repairs = copy sidewalks.repairs
  rng.shuffle(edit repairs)
  for repair in repairs {
    (from, to) = (town.current(repair.from), town.current(repair.to))
    if from == to { continue }
    if kept.size < 6 {
      corner = rng.below(30)
      kept.push(Started {
        chart: charts.start(current_region(edit town, sidewalks, corner)),
        corner,
      })
    }

    chart = kept[rng.below(kept.size)].chart
    for _ in 0..rng.below(2 + seed) {
      if charts.edge(edit town, chart) is not none {
        charts.extend(edit town, chart, _ => {})
      }
    }

    charts.advance_to_edge(edit town, chart)
    charts.make_room()
    expect charts.marks.sum(marks => marks.size) <= max_marks_per_region * sidewalks.region_count

    before = copy charts
    changes = charts.join(edit town, from, to)
    for region, marks in charts.marks {
      for mark in marks {
        expect not changes.dropped.has(mark.chart)
        if before.mark_at(u32(region), mark.chart)?.cost == mark.cost { continue }
        expect changes.cheaper.has(Stop { cost: mark.cost, region: u32(region) })
      }
    }

    town.join(repair)
    _ = trial.mend(repair.id)
    kept.retain(started => not changes.dropped.has(started.chart))
    for started in kept { expect_true_of(charts, started, edit town, sidewalks, trial) }
  }
}
