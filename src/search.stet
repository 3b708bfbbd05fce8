// Finds a group's cheapest way to its place, by Dijkstra's search from both ends.
//
// Most of a county is usually one region, with a great many exits. Each turn goes to the end that
// has less to do, so both ends stop at the edge of that region, and neither goes through its exits.
import ./repair { Repair }
import ./town { Group, Town }

// How many more exits the group's end may look at than the place's.
pub const usual_head_start = 64

// The cheapest way to a region that's been found so far. It has no last step if it starts there.
data Way { cost: Int, last: Step? }
data Step { from: u32, repair: u32 }

data Stop { cost: Int, region: u32 }

fn is_nearer(a: Stop, b: Stop) -> Bool { (a.cost, a.region) < (b.cost, b.region) }

// One end of a search. Its lists are kept from one search to the next.
type End {
  ways: List<Way?>,  // By region.
  reached: List<u32> = [],
  explored: List<Stop> = [],  // Those whose exits it has followed.
  frontier: Heap<Stop> = Heap(),
  effort: Int = 0,
}

pub type Search { from_group: End, from_place: End, head_start: Size }

pub fn Search.new(region_count: Size, head_start: Size) -> Search {
  end = End { ways: List.filled(region_count, none) }
  Search { from_group: end, from_place: end, head_start }
}

// A job's repairs are in order from the entrance outward.
pub type Outcome = job(List<Repair>) | costs_at_least(Int)

// The group's job is known to cost at least `least_cost`. Once the search has shown that it costs
// more, it goes on for as long again, and may then give up. So all the searches that it takes to
// find one job are only a few times as long as the last.
pub fn Search.run(
  edit self,
  edit town: Town,
  repairs: [Repair],
  group: Group,
  least_cost: Int,
) -> Outcome {
  claim if result is :job(job) {
    every repair in job { repairs.has(repair) }
  }

  @from_group.restart([town.current(group.region)])
  @from_place.restart(town.entrances_of(group.place))

  // The cheapest whole way so far, and where its halves meet.
  var meeting: Stop? = none, max_effort: Int? = none
  while @from_group.next() is some(near) and @from_place.next() is some(far) {
    bound = near.cost + far.cost
    if meeting is some(best) and best.cost <= bound { break }

    effort = @from_group.effort + @from_place.effort
    if bound > least_cost and max_effort is none { max_effort = 2 * effort + @head_start / 2 }

    (near_exits, far_exits) = (town.exit_count(near.region), town.exit_count(far.region))
    is_groups_turn = @from_group.effort + near_exits <= @from_place.effort + far_exits + @head_start
    next_effort = effort + if is_groups_turn { near_exits } else { far_exits }
    if max_effort is some(most) and next_effort > most { return :costs_at_least(bound) }

    if is_groups_turn {
      @from_group.explore(edit town, @from_place, edit meeting)
    } else {
      @from_place.explore(edit town, @from_group, edit meeting)
    }
  }

  middle = meeting?.region else panic("a group has a way to its place")
  numbers = @from_place.way_back(middle).reversed() + @from_group.way_back(middle)
  :job(numbers.map(number => repairs[number]))
}

// Given that the last search's job costs at least `cost`, visits each region that it explored, with
// the least that a way from there to the same place can cost. All of these costs stay true until
// there's work beside one of those regions, since a way by any other work has to leave both ends'.
pub fn Search.each_explored(self, cost: Int, visit: fn(u32, Int)) {
  for stop in @from_group.explored { visit(stop.region, cost - stop.cost) }
  for stop in @from_place.explored { visit(stop.region, stop.cost) }
}

fn End.restart(edit self, regions: [u32]) {
  for region in @reached { @ways[region] = none }
  @reached.clear()
  @explored.clear()
  @frontier.clear()
  @effort = 0
  for region in regions { @reach(region, Way { cost: 0, last: none }) }
}

fn End.reach(edit self, region: u32, way: Way) {
  if @ways[region] is none { @reached.push(region) }
  @ways[region] = way
  @frontier.push(Stop { cost: way.cost, region }, is_nearer)
}

// Returns the nearest region that hasn't been explored.
fn End.next(edit self) -> Stop? {
  loop {
    stop = try @frontier.peek()
    if @ways[stop.region]?.cost == stop.cost { return stop }
    @frontier.pop(is_nearer)
  }
}

// Follows the exits of the region that `next` gave.
fn End.explore(edit self, edit town: Town, other: End, edit meeting: Stop?) {
  stop = @frontier.pop(is_nearer) else panic("there's a next region")
  @explored.push(stop)
  @effort += town.exit_count(stop.region)
  for exit in town.exits_of(stop.region) {
    cost = stop.cost + exit.cost
    if @ways[exit.to] is some(known) and known.cost <= cost { continue }
    @reach(exit.to, Way { cost, last: Step { from: stop.region, repair: exit.repair } })

    rest = other.ways[exit.to] else continue
    if meeting is some(best) and best.cost <= cost + rest.cost { continue }
    meeting = Stop { cost: cost + rest.cost, region: exit.to }
  }
}

// Returns the repairs on the way from a region back to where this end started.
fn End.way_back(self, region: u32) -> List<u32> {
  var repairs = List<u32>(), at = region
  while @ways[at] is some(way) and way.last is some(step) {
    repairs.push(step.repair)
    at = step.from
  }

  repairs
}
