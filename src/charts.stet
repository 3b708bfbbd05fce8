// Keeps the costs of getting from a large region to those around it, as work is done.
//
// There's work beside a large region at nearly every step, and following its exits again after each
// would take far too long. So Dijkstra's search from one is kept as a chart, which can be extended
// later, and is mended around each piece of work. That usually changes only a few of its costs.
import ./repair { Repair }
import ./town { Town }

// A chart is dropped before mending it has taken more than this many times as long as making it.
const upkeep_factor = 2

// All the charts are dropped if they come to more than this many marks for each region.
const max_marks_per_region = 4

pub data Stop { cost: Int, region: u32 }

pub fn is_nearer(a: Stop, b: Stop) -> Bool { (a.cost, a.region) < (b.cost, b.region) }

// The cheapest way to a region that a chart has found. It ends with `repair`, unless it costs 0.
pub data Mark { chart: u32, cost: Int, repair: u32, is_explored: Bool = false }

type Chart {
  radius: Int = 0,  // Each region that costs less has been explored.
  frontier: Heap<Stop> = Heap(),
  marked: List<u32> = [],
  allowance: Int = 0,  // How many more exits may be looked at to mend it.
}

pub type Charts {
  charts: List<Chart> = [],
  marks: List<List<Mark>>,  // By region.
  mark_count: Int = 0,
  dropped: List<u32> = [],  // Since the last join.
}

pub fn Charts.new(region_count: Size) -> Charts {
  Charts { marks: List.filled(region_count, List<Mark>()) }
}

pub fn Charts.marks_at(self, region: u32) -> [Mark] { @marks[region] }

fn Charts.mark_at(self, region: u32, chart: u32) -> Mark? {
  @marks[region].first_where(mark => mark.chart == chart)
}

// Returns a chart that starts from the region.
pub fn Charts.chart_from(self, region: u32) -> u32? {
  @marks[region].first_where(mark => mark.cost == 0)?.chart
}

pub fn Charts.start(edit self, region: u32) -> u32 {
  chart = u32(@charts.size)
  @charts.push(Chart {})
  _ = @improve(region, Mark { chart, cost: 0, repair: 0 })
  chart
}

// Returns false if the chart already has a way there that's as cheap.
fn Charts.improve(edit self, region: u32, mark: Mark) -> Bool {
  if @marks[region].find_where(known => known.chart == mark.chart) is some(k) {
    if @marks[region][k].cost <= mark.cost { return false }
    @marks[region][k] = mark
  } else {
    @marks[region].push(mark)
    @charts[mark.chart].marked.push(region)
    @mark_count += 1
  }

  @charts[mark.chart].frontier.push(Stop { cost: mark.cost, region }, is_nearer)
  true
}

// Moves the chart's radius out to its edge, and returns that. Any region that's nearer, now or
// after more work, will be kept explored until the chart is dropped.
pub fn Charts.advance_to_edge(edit self, edit town: Town, chart: u32) -> ignorable Stop? {
  stop = @edge(edit town, chart)
  @charts[chart].radius = stop?.cost else Int.max_value()
  stop
}

// Returns the nearest region that hasn't been explored. It only forgets stops that are out of date.
fn Charts.edge(edit self, edit town: Town, chart: u32) -> Stop? {
  loop {
    stop = try @charts[chart].frontier.peek()
    (cost, region) = (stop.cost, town.current(stop.region))
    if @mark_at(region, chart) is some(mark) and mark.cost == cost and not mark.is_explored {
      return Stop { cost, region }
    }

    @charts[chart].frontier.pop(is_nearer)
  }
}

// Explores the chart's edge, and visits each region that it finds a cheaper way to. The radius
// stays where it was until `advance_to_edge`.
pub fn Charts.extend(edit self, edit town: Town, chart: u32, visit: fn(Stop)) {
  stop = @edge(edit town, chart) else panic("the chart has an edge")
  @charts[chart].allowance += upkeep_factor * town.exit_count(stop.region)
  @explore(edit town, chart, stop, visit)
}

// This forgets no exits. A region that's had much work would then look cheap to a search, though
// what the search learned there would soon be lost to more work.
fn Charts.explore(edit self, edit town: Town, chart: u32, stop: Stop, visit: fn(Stop)) {
  @set_explored(stop.region, chart, true)
  for exit in town.all_exits_of(stop.region) {
    mark = Mark { chart, cost: stop.cost + exit.cost, repair: exit.repair }
    if @improve(exit.to, mark) { visit(Stop { cost: mark.cost, region: exit.to }) }
  }
}

fn Charts.set_explored(edit self, region: u32, chart: u32, is_explored: Bool) {
  for edit mark in @marks[region] {
    if mark.chart == chart { mark.is_explored = is_explored }
  }
}

// The regions whose marks got cheaper, and the charts that have been dropped since the last join.
pub data Changes { cheaper: List<Stop>, dropped: List<u32> }

// Mends the charts for two regions that the town is about to join. Both are left with marks of the
// same costs, so it doesn't matter whose number is kept.
pub fn Charts.join(edit self, edit town: Town, from: u32, to: u32) -> Changes {
  var cheaper = List<Stop>()
  for (near, far) in [(from, to), (to, from)] {
    for mark in copy @marks[near] {
      if @improve(far, Mark { ..mark, is_explored: false }) {
        cheaper.push(Stop { cost: mark.cost, region: far })
        @mend(edit town, mark.chart, stop => cheaper.push(stop))
      }

      other = @mark_at(far, mark.chart) else continue
      if other.cost == mark.cost and not other.is_explored {
        @set_explored(near, mark.chart, false)
      }
    }
  }

  Changes { cheaper, dropped: replace(edit @dropped, []) }
}

fn Charts.mend(edit self, edit town: Town, chart: u32, visit: fn(Stop)) {
  @charts[chart].allowance -= 1
  while @edge(edit town, chart) is some(stop) and stop.cost < @charts[chart].radius {
    @charts[chart].allowance -= town.exit_count(stop.region)
    if @charts[chart].allowance < 0 { break }
    @explore(edit town, chart, stop, visit)
  }

  if @charts[chart].allowance < 0 { @drop(chart) }
}

pub fn Charts.make_room(edit self) {
  if @mark_count <= max_marks_per_region * @marks.size { return }
  for chart in 0..@charts.size {
    if not @charts[chart].marked.is_empty() { @drop(u32(chart)) }
  }
}

fn Charts.drop(edit self, chart: u32) {
  marked = replace(edit @charts[chart], Chart {}).marked
  for region in marked {
    @marks[region].retain(mark => mark.chart != chart)
    @marks[region].shrink_to_fit()
  }

  @mark_count -= marked.size
  @dropped.push(chart)
}

// Returns the repairs on the way from a marked region back to where the chart starts.
pub fn Charts.way_back(
  self,
  edit town: Town,
  repairs: [Repair],
  chart: u32,
  region: u32,
) -> List<u32> {
  var numbers = List<u32>(), at = region
  while @mark_at(at, chart) is some(mark) and mark.cost > 0 {
    numbers.push(mark.repair)
    from = town.current(repairs[mark.repair].from)
    at = if from == at { town.current(repairs[mark.repair].to) } else { from }
  }

  numbers
}
