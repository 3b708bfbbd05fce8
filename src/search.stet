// Finds a group's cheapest way to its place, by Dijkstra's search from both ends.
//
// Most of a county is usually one region, with a great many exits. Each turn goes to the end that
// has less to do, so both ends stop at the edge of that region, and neither goes through its exits.
// If they stop at two large regions, the place's end goes on by a chart, which later searches
// share.
import ./charts { Changes }
import ./ends { End, Lead, PlaceEnd }
import ./repair { Repair }
import ./town { Group, Town }

// How many more exits the group's end may look at than the place's. A region with more is large.
pub const usual_head_start = 64

pub type Search {
  from_group: End,
  from_place: PlaceEnd,
  head_start: Size,
  meeting: Lead? = none,  // The cheapest whole way so far, and where its halves meet.
  detours: List<Int>,     // By region, the exits that searches have followed to avoid charting it.
}

pub fn Search.new(region_count: Size, head_start: Size) -> Search {
  Search {
    from_group: End(region_count),
    from_place: PlaceEnd(region_count),
    head_start,
    detours: List.filled(region_count, 0),
  }
}

// A job's repairs are in order from the entrance outward.
pub type Outcome = job(List<Repair>) | costs_at_least(Int)

// The group's job is known to cost at least `least_cost`. Once the search has shown that it costs
// more, it goes on for as long again, and may then give up. So all the searches that it takes to
// find one job are only a few times as long as the last.
pub fn Search.run(
  edit self,
  edit town: Town,
  repairs: [Repair],
  group: Group,
  least_cost: Int,
) -> Outcome {
  claim if result is :job(job) {
    every repair in job { repairs.has(repair) }
  }

  @from_group.restart([town.current(group.region)])
  @from_place.restart(town.entrances_of(group.place))
  @meeting = none

  var max_effort: Int? = none
  while @from_group.next() is some(near) and @from_place.next() is some(far) {
    bound = near.cost + far.cost
    if @meeting is some(best) and best.cost <= bound { break }
    if bound > least_cost and max_effort is none { max_effort = 2 * @effort() + @head_start / 4 }

    // Between two large regions, it's free to enter a chart that's been made. Exploring one by a
    // chart is paid for by the effort that this and earlier searches have put into the other end.
    (near_exits, all_far_exits) = (town.exit_count(near.region), town.exit_count(far.region))
    are_large = min(near_exits, all_far_exits) > @head_start
    ready = if are_large and far.chart is none {
      @from_place.charts.chart_from(far.region)
    } else {
      none
    }

    far_exits = if ready is none { all_far_exits } else { 0 }
    unpaid = if are_large { max(far_exits - @detours[far.region], 0) } else { far_exits }

    is_groups_turn =
      @from_group.effort + near_exits <= @from_place.direct.effort + unpaid + @head_start
    next_effort = @effort() + if is_groups_turn { near_exits } else { far_exits }
    if max_effort is some(most) and next_effort > most { return :costs_at_least(bound) }

    if is_groups_turn {
      if are_large { @detours[far.region] += near_exits }
      @from_group.explore(edit town, @from_place.direct, edit @meeting)
      @from_place.meet_by_chart(near.region, @from_group, edit @meeting)
    } else if far.chart is some(chart) {
      @detours[far.region] = 0
      @from_place.extend(edit town, chart, @from_group, edit @meeting)
    } else if are_large {
      chart = ready else @from_place.charts.start(far.region)
      @from_place.enter(edit town, chart, @from_group, edit @meeting)
    } else {
      @from_place.explore(edit town, @from_group, edit @meeting)
    }
  }

  middle = @meeting else panic("a group has a way to its place")
  to_place = @from_place.way_back(edit town, repairs, middle)
  numbers = to_place.reversed() + @from_group.way_back(middle.region)
  :job(numbers.map(number => repairs[number]))
}

fn Search.effort(self) -> Int { @from_group.effort + @from_place.direct.effort }

// Call this just before the town joins two regions.
pub fn Search.mend_charts(edit self, edit town: Town, from: u32, to: u32) -> Changes {
  @from_place.charts.join(edit town, from, to)
}

pub fn Search.charts_used(self) -> List<u32> { @from_place.charts_entered() }

// Whether the last search would be cheap to do again.
pub fn Search.was_quick(self) -> Bool { @effort() <= 4 * @head_start }

// Given that the last search's job costs at least `cost`, visits each region that it explored, with
// the least that a way from there to the same place can cost. All of these costs stay true until
// there's work beside one of those regions, since a way by any other work has to leave both ends'.
// If it used charts, they also last only until one of those is dropped, or marks a visited region
// below its cost here, or marks the group's own below `cost`.
pub fn Search.each_explored(self, cost: Int, visit: fn(u32, Int)) {
  for stop in @from_group.explored { visit(stop.region, cost - stop.cost) }
  for stop in @from_place.direct.explored { visit(stop.region, stop.cost) }
}
