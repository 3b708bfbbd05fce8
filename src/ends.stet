// The two ends of a search for a job. Each is Dijkstra's search, taken a region at a time, and the
// place's can also go on by charts. `meeting` is always the cheapest whole way that they've found,
// with the region where its halves meet.
import ./charts { Charts, Stop, is_nearer }
import ./repair { Repair }
import ./town { Town }

// The cheapest way to a region that's been found so far. It has no last step if it starts there.
data Way { cost: Int, last: Step? }
data Step { from: u32, repair: u32 }

// A way to a region. If the place's end got there along a chart, this says which.
pub data Lead { cost: Int, region: u32, chart: u32? = none }

fn is_nearer_lead(a: Lead, b: Lead) -> Bool { (a.cost, a.region) < (b.cost, b.region) }

// An end that follows each region's exits itself. Its lists are kept from one search to the next.
pub type End {
  ways: List<Way?>,  // By region.
  reached: List<u32> = [],
  pub readonly explored: List<Stop> = [],  // Those whose exits it has followed.
  frontier: Heap<Stop> = Heap(),
  pub readonly effort: Int = 0,  // How many exits it has looked at.
}

pub fn End.new(region_count: Size) -> End { End { ways: List.filled(region_count, none) } }

pub inline fn End.restart(edit self, regions: [u32]) {
  for region in @reached { @ways[region] = none }
  @reached.clear()
  @explored.clear()
  @frontier.clear()
  @effort = 0
  for region in regions { @reach(region, Way { cost: 0, last: none }) }
}

fn End.reach(edit self, region: u32, way: Way) {
  if @ways[region] is none { @reached.push(region) }
  @ways[region] = way
  @frontier.push(Stop { cost: way.cost, region }, is_nearer)
}

// Returns the nearest region that hasn't been explored.
pub fn End.next(edit self) -> Stop? {
  loop {
    stop = try @frontier.peek()
    if @ways[stop.region]?.cost == stop.cost { return stop }
    @frontier.pop(is_nearer)
  }
}

// Follows the exits of the region that `next` gave.
pub inline fn End.explore(edit self, edit town: Town, other: End, edit meeting: Lead?) {
  stop = @frontier.pop(is_nearer) else panic("there's a next region")
  @explored.push(stop)
  @effort += town.exit_count(stop.region)
  for exit in town.exits_of(stop.region) {
    cost = stop.cost + exit.cost
    if @ways[exit.to] is some(known) and known.cost <= cost { continue }
    @reach(exit.to, Way { cost, last: Step { from: stop.region, repair: exit.repair } })
    other.meet(Lead { cost, region: exit.to }, edit meeting)
  }
}

// Notes the whole way, if this end has reached the other's lead and no way so far is as cheap.
fn End.meet(self, lead: Lead, edit meeting: Lead?) {
  rest = @ways[lead.region] else return
  if meeting is some(best) and best.cost <= lead.cost + rest.cost { return }
  meeting = Lead { ..lead, cost: lead.cost + rest.cost }
}

// Returns the repairs on the way from a region back to where this end started.
pub fn End.way_back(self, region: u32) -> List<u32> {
  var repairs = List<u32>(), at = region
  while @ways[at] is some(way) and way.last is some(step) {
    repairs.push(step.repair)
    at = step.from
  }

  repairs
}

// The place's end sets out from the entrances as any end does. At a large region, it may enter a
// chart that starts there, and then has a way to all that the chart has marked.
pub type PlaceEnd {
  pub readonly direct: End,
  pub charts: Charts,               // These are kept from one search to the next.
  entries: Map<u32, Stop> = Map(),  // By chart, where this search entered it.
  edges: Heap<Lead> = Heap(),       // Those charts' edges, with their costs from the place.
}

pub fn PlaceEnd.new(region_count: Size) -> PlaceEnd {
  PlaceEnd { direct: End(region_count), charts: Charts(region_count) }
}

pub inline fn PlaceEnd.restart(edit self, entrances: [u32]) {
  @charts.make_room()
  @direct.restart(entrances)
  @entries.clear()
  @edges.clear()
}

pub fn PlaceEnd.charts_entered(self) -> List<u32> { @entries.keys() }

// Returns the nearest region that hasn't been explored, either directly or by a chart.
pub fn PlaceEnd.next(edit self) -> Lead? {
  edge: Lead? = @edges.peek()
  while @direct.next() is some(stop) {
    if edge is some(lead) and lead.cost < stop.cost { break }
    is_charted = @by_chart(stop.region) is some(lead) and lead.cost <= stop.cost
    if not is_charted { return Lead { cost: stop.cost, region: stop.region } }
    @direct.frontier.pop(is_nearer)
  }

  edge
}

// Follows the exits of the region that `next` gave, which isn't a chart's edge.
pub inline fn PlaceEnd.explore(edit self, edit town: Town, other: End, edit meeting: Lead?) {
  @direct.explore(edit town, other, edit meeting)
}

// Goes on from that region by a chart that starts there, and not by its exits.
pub fn PlaceEnd.enter(edit self, edit town: Town, chart: u32, other: End, edit meeting: Lead?) {
  @entries[chart] = @direct.frontier.pop(is_nearer) else panic("there's a next region")
  @add_edge(edit town, chart)
  for region in other.reached { @meet_by_chart(region, other, edit meeting) }
}

// Explores the chart's edge that `next` gave.
pub fn PlaceEnd.extend(edit self, edit town: Town, chart: u32, other: End, edit meeting: Lead?) {
  edge = @edges.pop(is_nearer_lead) else panic("there's a next edge")
  @direct.effort += town.exit_count(edge.region)
  start = @entry(chart).cost
  @charts.extend(edit town, chart, stop => {
    other.meet(Lead { cost: start + stop.cost, region: stop.region, chart }, edit meeting)
  })

  @add_edge(edit town, chart)
}

// Notes the whole way, if a chart leads to this region of the other end's and none is as cheap.
pub fn PlaceEnd.meet_by_chart(self, region: u32, other: End, edit meeting: Lead?) {
  if @by_chart(region) is some(lead) { other.meet(lead, edit meeting) }
}

// Returns the repairs on the way from where the ends met back to an entrance.
pub fn PlaceEnd.way_back(self, edit town: Town, repairs: [Repair], meeting: Lead) -> List<u32> {
  chart = meeting.chart else return @direct.way_back(meeting.region)
  @charts.way_back(edit town, repairs, chart, meeting.region)
    + @direct.way_back(@entry(chart).region)
}

fn PlaceEnd.entry(self, chart: u32) -> Stop { @entries.get(chart) else panic("it was entered") }

fn PlaceEnd.add_edge(edit self, edit town: Town, chart: u32) {
  edge = @charts.advance_to_edge(edit town, chart) else return
  lead = Lead { cost: @entry(chart).cost + edge.cost, region: edge.region, chart }
  @edges.push(lead, is_nearer_lead)
}

// Returns the cheapest way from the place to a region by the charts that it has entered.
fn PlaceEnd.by_chart(self, region: u32) -> Lead? {
  if @entries.is_empty() { return none }
  var best: Lead? = none
  for mark in @charts.marks_at(region) {
    entry = @entries.get(mark.chart) else continue
    lead = Lead { cost: entry.cost + mark.cost, region, chart: mark.chart }
    if best is some(known) and known.cost <= lead.cost { continue }
    best = lead
  }

  best
}
