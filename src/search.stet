// Finds a group's cheapest way to its place, by Dijkstra's search from both ends.
//
// Most of a county is usually one region, with a great many exits. Each turn goes to the end that
// has less to do, so both ends stop at the edge of that region, and neither goes through its exits.
// If they stop at two large regions, the place's end goes on by a chart, which later searches
// share.
import ./charts { Changes, Charts, Stop, is_nearer }
import ./repair { Repair }
import ./town { Group, Town }

// How many more exits the group's end may look at than the place's. A region with more is large.
pub const usual_head_start = 64

// The cheapest way to a region that's been found so far. It has no last step if it starts there.
data Way { cost: Int, last: Step? }
data Step { from: u32, repair: u32 }

// A way to a region. If the place's end got there along a chart, this says which.
data Lead { cost: Int, region: u32, chart: u32? = none }

fn is_nearer_lead(a: Lead, b: Lead) -> Bool { (a.cost, a.region) < (b.cost, b.region) }

// One end of a search. Its lists are kept from one search to the next.
type End {
  ways: List<Way?>,  // By region.
  reached: List<u32> = [],
  explored: List<Stop> = [],  // Those whose exits it has followed.
  frontier: Heap<Stop> = Heap(),
  effort: Int = 0,
}

pub type Search {
  from_group: End,
  from_place: End,
  head_start: Size,
  meeting: Lead? = none,  // The cheapest whole way so far, and where its halves meet.
  charts: Charts,
  entries: Map<u32, Stop> = Map(),  // By chart, where the place's end went on by it.
  edges: Heap<Lead> = Heap(),  // Those charts' edges, with their costs from the place.
  detours: List<Int>,  // By region, the exits that searches have followed to avoid charting it.
}

pub fn Search.new(region_count: Size, head_start: Size) -> Search {
  end = End { ways: List.filled(region_count, none) }
  Search {
    from_group: end,
    from_place: end,
    head_start,
    charts: Charts(region_count),
    detours: List.filled(region_count, 0),
  }
}

// A job's repairs are in order from the entrance outward.
pub type Outcome = job(List<Repair>) | costs_at_least(Int)

// The group's job is known to cost at least `least_cost`. Once the search has shown that it costs
// more, it goes on for as long again, and may then give up. So all the searches that it takes to
// find one job are only a few times as long as the last.
pub fn Search.run(
  edit self,
  edit town: Town,
  repairs: [Repair],
  group: Group,
  least_cost: Int,
) -> Outcome {
  claim if result is :job(job) {
    every repair in job { repairs.has(repair) }
  }

  @charts.make_room()
  @from_group.restart([town.current(group.region)])
  @from_place.restart(town.entrances_of(group.place))
  @entries.clear()
  @edges.clear()
  @meeting = none

  var max_effort: Int? = none
  while @from_group.next() is some(near) and @next_from_place() is some(far) {
    bound = near.cost + far.cost
    if @meeting is some(best) and best.cost <= bound { break }
    if bound > least_cost and max_effort is none { max_effort = 2 * @effort() + @head_start / 4 }

    // Between two large regions, it's free to enter a chart that's been made. Exploring one by a
    // chart is paid for by the effort that this and earlier searches have put into the other end.
    (near_exits, all_far_exits) = (town.exit_count(near.region), town.exit_count(far.region))
    are_large = min(near_exits, all_far_exits) > @head_start
    ready = if are_large and far.chart is none { @charts.chart_from(far.region) } else { none }
    far_exits = if ready is none { all_far_exits } else { 0 }
    unpaid = if are_large { max(far_exits - @detours[far.region], 0) } else { far_exits }

    is_groups_turn = @from_group.effort + near_exits <= @from_place.effort + unpaid + @head_start
    next_effort = @effort() + if is_groups_turn { near_exits } else { far_exits }
    if max_effort is some(most) and next_effort > most { return :costs_at_least(bound) }

    if is_groups_turn {
      if are_large { @detours[far.region] += near_exits }
      @from_group.explore(edit town, @from_place, edit @meeting)
      @meet_charts(near.region)
    } else if far.chart is some(chart) {
      @extend(edit town, chart, far.region)
    } else if are_large {
      @enter(edit town, ready else @charts.start(far.region))
    } else {
      @from_place.explore(edit town, @from_group, edit @meeting)
    }
  }

  middle = @meeting else panic("a group has a way to its place")
  to_place = if middle.chart is some(chart) {
    @charts.way_back(edit town, repairs, chart, middle.region)
      + @from_place.way_back(@entry(chart).region)
  } else {
    @from_place.way_back(middle.region)
  }

  numbers = to_place.reversed() + @from_group.way_back(middle.region)
  :job(numbers.map(number => repairs[number]))
}

fn Search.effort(self) -> Int { @from_group.effort + @from_place.effort }

// Returns the nearest region to the place that hasn't been explored, by its end or by a chart.
fn Search.next_from_place(edit self) -> Lead? {
  edge: Lead? = @edges.peek()
  while @from_place.next() is some(stop) {
    if edge is some(lead) and lead.cost < stop.cost { break }
    is_charted = @by_chart(stop.region) is some(lead) and lead.cost <= stop.cost
    if not is_charted { return Lead { cost: stop.cost, region: stop.region } }
    @from_place.frontier.pop(is_nearer)
  }

  edge
}

// Goes on from the next region of the place's end by a chart that starts there.
fn Search.enter(edit self, edit town: Town, chart: u32) {
  @entries[chart] = @from_place.frontier.pop(is_nearer) else panic("there's a next region")
  @add_edge(edit town, chart)
  for k in 0..@from_group.reached.size { @meet_charts(@from_group.reached[k]) }
}

fn Search.entry(self, chart: u32) -> Stop { @entries.get(chart) else panic("it was entered") }

fn Search.add_edge(edit self, edit town: Town, chart: u32) {
  edge = @charts.edge(edit town, chart) else return
  lead = Lead { cost: @entry(chart).cost + edge.cost, region: edge.region, chart }
  @edges.push(lead, is_nearer_lead)
}

// Explores the nearest of the edges.
fn Search.extend(edit self, edit town: Town, chart: u32, edge: u32) {
  @edges.pop(is_nearer_lead)
  @detours[edge] = 0
  @from_place.effort += town.exit_count(edge)
  start = @entry(chart).cost
  @charts.extend(edit town, chart, stop => {
    @from_group.meet(Lead { cost: start + stop.cost, region: stop.region, chart }, edit @meeting)
  })

  @add_edge(edit town, chart)
}

// Returns the cheapest way from the place to a region by the charts that it has entered.
fn Search.by_chart(self, region: u32) -> Lead? {
  if @entries.is_empty() { return none }
  var best: Lead? = none
  for mark in @charts.marks_at(region) {
    entry = @entries.get(mark.chart) else continue
    lead = Lead { cost: entry.cost + mark.cost, region, chart: mark.chart }
    if best is some(known) and known.cost <= lead.cost { continue }
    best = lead
  }

  best
}

fn Search.meet_charts(edit self, region: u32) {
  if @by_chart(region) is some(lead) { @from_group.meet(lead, edit @meeting) }
}

// Call this just before the town joins two regions.
pub fn Search.mend_charts(edit self, edit town: Town, from: u32, to: u32) -> Changes {
  @charts.join(edit town, from, to)
}

pub fn Search.charts_used(self) -> List<u32> { @entries.keys() }

// Whether the last search would be cheap to do again.
pub fn Search.was_quick(self) -> Bool { @effort() <= 4 * @head_start }

// Given that the last search's job costs at least `cost`, visits each region that it explored, with
// the least that a way from there to the same place can cost. All of these costs stay true until
// there's work beside one of those regions, since a way by any other work has to leave both ends'.
// If it used charts, they also last only until one of those is dropped, or marks a visited region
// below its cost here, or marks the group's own below `cost`.
pub fn Search.each_explored(self, cost: Int, visit: fn(u32, Int)) {
  for stop in @from_group.explored { visit(stop.region, cost - stop.cost) }
  for stop in @from_place.explored { visit(stop.region, stop.cost) }
}

fn End.restart(edit self, regions: [u32]) {
  for region in @reached { @ways[region] = none }
  @reached.clear()
  @explored.clear()
  @frontier.clear()
  @effort = 0
  for region in regions { @reach(region, Way { cost: 0, last: none }) }
}

fn End.reach(edit self, region: u32, way: Way) {
  if @ways[region] is none { @reached.push(region) }
  @ways[region] = way
  @frontier.push(Stop { cost: way.cost, region }, is_nearer)
}

// Returns the nearest region that hasn't been explored.
fn End.next(edit self) -> Stop? {
  loop {
    stop = try @frontier.peek()
    if @ways[stop.region]?.cost == stop.cost { return stop }
    @frontier.pop(is_nearer)
  }
}

// Follows the exits of the region that `next` gave.
fn End.explore(edit self, edit town: Town, other: End, edit meeting: Lead?) {
  stop = @frontier.pop(is_nearer) else panic("there's a next region")
  @explored.push(stop)
  @effort += town.exit_count(stop.region)
  for exit in town.exits_of(stop.region) {
    cost = stop.cost + exit.cost
    if @ways[exit.to] is some(known) and known.cost <= cost { continue }
    @reach(exit.to, Way { cost, last: Step { from: stop.region, repair: exit.repair } })
    other.meet(Lead { cost, region: exit.to }, edit meeting)
  }
}

// Notes the whole way, if this end has reached the other's lead and no way so far is as cheap.
fn End.meet(self, lead: Lead, edit meeting: Lead?) {
  rest = @ways[lead.region] else return
  if meeting is some(best) and best.cost <= lead.cost + rest.cost { return }
  meeting = Lead { ..lead, cost: lead.cost + rest.cost }
}

// Returns the repairs on the way from a region back to where this end started.
fn End.way_back(self, region: u32) -> List<u32> {
  var repairs = List<u32>(), at = region
  while @ways[at] is some(way) and way.last is some(step) {
    repairs.push(step.repair)
    at = step.from
  }

  repairs
}
