// Finds a group's cheapest way to its place, by Dijkstra's search from both ends.
//
// Most of a county is usually one region, with a great many exits. Each turn goes to the end that
// has less to do, so both ends stop at the edge of that region, and neither goes through its exits.
// If they stop at two large regions, the place's end goes on by a chart, which later searches
// share.
import ./charts { Changes, Stop }
import ./ends { End, Lead, PlaceEnd }
import ./repair { Repair }
import ./town { Group, Town }

// Each of these is a number of exits. They decide how long a plan takes, and may decide which of
// several equally cheap jobs is found, but the job is always a cheapest one.
pub data Tuning {
  // How far the group's end may get ahead of the place's. Most groups are a step or two from their
  // place's region, and then its end needn't move at all.
  head_start: Size = 64,
  // A region with more than this is large, and may be worth a chart.
  large_region: Size = 64,
  // What a search may still do, beyond as much again, once it could give up. It has often done next
  // to nothing by then, so this lets it try about four corners. Much more is wasted on groups that
  // won't come next: with 64, an unsurveyed district takes a quarter longer to plan.
  slack: Size = 16,
  // A search that took no more than this is cheaper to do again than a floor is to keep, since that
  // is lowered and raised several times first. With 0, the district takes up to a fifth longer, and
  // with more than this it gains next to nothing.
  quick_search: Size = 256,
}

pub type Search {
  from_group: End,
  from_place: PlaceEnd,
  tuning: Tuning,
  meeting: Lead? = none,  // The cheapest whole way so far, and where its halves meet.
  detours: List<Int>,     // By region, the exits that searches have followed to avoid charting it.
}

pub fn Search.new(region_count: Size, tuning: Tuning) -> Search {
  Search {
    from_group: End(region_count),
    from_place: PlaceEnd(region_count),
    tuning,
    detours: List.filled(region_count, 0),
  }
}

// What one end would do with its next region, and how many exits that would take.
data Turn { move: Move, exits: Size }

type Move =
  | explore_from_group
  | detour  // The same, to avoid charting the place's next region.
  | explore_from_place
  | start_chart
  | enter_chart(u32)
  | extend_chart(u32)

// A job's repairs are in order from the entrance outward.
pub type Outcome = job(List<Repair>) | costs_at_least(Int)

// The group's job is known to cost at least `least_cost`. Once the search has shown that it costs
// more, it goes on for as long again, and may then give up. So all the searches that it takes to
// find one job are only a few times as long as the last.
pub fn Search.run(
  edit self,
  edit town: Town,
  repairs: [Repair],
  group: Group,
  least_cost: Int,
) -> Outcome {
  claim if result is :job(job) {
    every repair in job { repairs.has(repair) }
  }

  @from_group.restart([town.current(group.region)])
  @from_place.restart(town.entrances_of(group.place))
  @meeting = none

  var max_effort: Int? = none
  while @from_group.next() is some(near) and @from_place.next() is some(far) {
    bound = near.cost + far.cost  // No way that's still to be found costs less.
    if @meeting is some(best) and best.cost <= bound { break }
    if bound > least_cost and max_effort is none { max_effort = 2 * @effort() + @tuning.slack }

    turn = @choose_turn(town, near, far)
    if max_effort is some(most) and @effort() + turn.exits > most { return :costs_at_least(bound) }
    @take_turn(edit town, turn, near, far)
  }

  :job(@way_found(edit town, repairs).map(number => repairs[number]))
}

fn Search.effort(self) -> Int { @from_group.effort + @from_place.direct.effort }

// `near` is the group's next region, and `far` is the place's.
fn Search.choose_turn(self, town: Town, near: Stop, far: Lead) -> Turn {
  (near_exits, far_exits) = (town.exit_count(near.region), town.exit_count(far.region))
  if min(near_exits, far_exits) > @tuning.large_region {
    return @turn_between_large_regions(near_exits, far, far_exits)
  }

  if @is_groups_turn(near_exits, far_exits) {
    Turn { move: :explore_from_group, exits: near_exits }
  } else if far.chart is some(chart) {
    Turn { move: :extend_chart(chart), exits: far_exits }
  } else {
    Turn { move: :explore_from_place, exits: far_exits }
  }
}

// Either end has a lot to do, but what the place's does by a chart is kept for later searches. So
// the detours that searches have made to avoid that work count toward its price, and it's done once
// they've come to about as much.
fn Search.turn_between_large_regions(self, near_exits: Size, far: Lead, far_exits: Size) -> Turn {
  by_chart = if far.chart is some(chart) {
    Turn { move: :extend_chart(chart), exits: far_exits }
  } else if @from_place.charts.chart_from(far.region) is some(chart) {
    Turn { move: :enter_chart(chart), exits: 0 }
  } else {
    Turn { move: :start_chart, exits: far_exits }
  }

  price = max(by_chart.exits - @detours[far.region], 0)
  if @is_groups_turn(near_exits, price) {
    Turn { move: :detour, exits: near_exits }
  } else {
    by_chart
  }
}

// Whether the group's end would still be within its head start, if each did this much more.
fn Search.is_groups_turn(self, for_group: Int, for_place: Int) -> Bool {
  @from_group.effort + for_group <= @from_place.direct.effort + for_place + @tuning.head_start
}

fn Search.take_turn(edit self, edit town: Town, turn: Turn, near: Stop, far: Lead) {
  match turn.move {
    :explore_from_group | :detour => {
      if turn.move is :detour { @detours[far.region] += turn.exits }
      @from_group.explore(edit town, @from_place.direct, edit @meeting)
      @from_place.meet_by_chart(near.region, @from_group, edit @meeting)
    }
    :explore_from_place => @from_place.explore(edit town, @from_group, edit @meeting)
    :start_chart => {
      chart = @from_place.charts.start(far.region)
      @from_place.enter(edit town, chart, @from_group, edit @meeting)
    }
    :enter_chart(chart) => @from_place.enter(edit town, chart, @from_group, edit @meeting)
    :extend_chart(chart) => {
      @detours[far.region] = 0
      @from_place.extend(edit town, chart, @from_group, edit @meeting)
    }
  }
}

// Returns the numbers of the repairs on the cheapest way, from the entrance outward.
fn Search.way_found(self, edit town: Town, repairs: [Repair]) -> List<u32> {
  meeting = @meeting else panic("a group has a way to its place")
  @from_place.way_back(edit town, repairs, meeting).reversed()
    + @from_group.way_back(meeting.region)
}

// Call this just before the town joins two regions.
pub fn Search.mend_charts(edit self, edit town: Town, from: u32, to: u32) -> Changes {
  @from_place.charts.join(edit town, from, to)
}

pub fn Search.charts_used(self) -> List<u32> { @from_place.charts_entered() }

// Whether the last search would be cheap to do again.
pub fn Search.was_quick(self) -> Bool { @effort() <= @tuning.quick_search }

// Given that the last search's job costs at least `cost`, visits each region that it explored, with
// the least that a way from there to the same place can cost. All of these costs stay true until
// there's work beside one of those regions, since a way by any other work has to leave both ends'.
// If it used charts, they also last only until one of those is dropped, or marks a visited region
// below its cost here, or marks the group's own below `cost`.
pub fn Search.each_explored(self, cost: Int, visit: fn(u32, Int)) {
  for stop in @from_group.explored { visit(stop.region, cost - stop.cost) }
  for stop in @from_place.direct.explored { visit(stop.region, stop.cost) }
}
