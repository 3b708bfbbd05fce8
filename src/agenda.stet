// Chooses each step of a plan, as if every group's job were worked out afresh.
//
// Each group bids with a cost that's never above its job's. Only the best bid is searched for. If
// the job costs just what was bid, no other can be better. If not, the group bids again with what
// the search showed. That stays true until there's work beside a region that the search explored,
// or a chart that it used changes. From then on, the job can't get cheaper by more than is spent.
import ./bids { Bid, Bids }
import ./charts { Stop }
import ./repair { Repair }
import ./search { Search, Tuning }
import ./town { Town }

// The repairs are in order from the entrance outward.
pub data Job { place: u32, repairs: List<Repair> }

// The cost that a group bids, and why its job can't cost less.
data Estimate { cost: Int = 1, basis: Basis = :floor(0) }

type Basis =
  | search(Size)  // This search showed it, and nothing that it relied on has changed.
  | floor(Int)    // The job, and all that's been spent by then, will come to at least this.

// The groups whose estimates came from a search.
data Finding { groups: List<u32>, was_quick: Bool }

// A search explored a region, and showed that a way from there to its place costs at least this.
data Watch { search: Size, least_cost: Int }

// When more than `due` has been spent, the group's bid has to be lowered.
data Reminder { due: Int, group: u32 }

fn is_due_sooner(a: Reminder, b: Reminder) -> Bool { a.due < b.due }

// What's out of date is left in these lists and heaps, and ignored when it comes up.
pub type Agenda {
  search: Search,
  estimates: List<Estimate>,  // By group.
  bids: Bids,
  watches: List<List<Watch>>,                       // By region.
  searches_by_chart: Map<u32, List<Size>> = Map(),  // Those that used it.
  findings: List<Finding> = [],                     // By search.
  reminders: Heap<Reminder> = Heap(),
  spent: Int = 0,
}

pub fn Agenda.new(town: Town, region_count: Size, tuning: Tuning) -> Agenda {
  var agenda = Agenda {
    search: Search(region_count, tuning),
    estimates: List.filled(town.groups.size, Estimate {}),
    bids: Bids(town.groups.size),
    watches: List.filled(region_count, List<Watch>()),
  }

  for group in 0..town.groups.size { agenda.bid(town, u32(group)) }
  agenda
}

// Returns the best job that costs no more than `left`. Carry it out before asking for another.
pub fn Agenda.next_job(edit self, edit town: Town, repairs: [Repair], left: Int) -> Job? {
  claim if result is some(job) { job.repairs.sum(repair => repair.cost) <= left }
  claim if result is some(job) {
    every repair in job.repairs { repairs.has(repair) }
  }

  while @bids.best() is some(bid) {
    group = town.groups[bid.group]
    if group.rows == 0 or bid.cost > left {
      @bids.set(Bid { ..bid, rows: 0 })
      continue
    }

    // A bid that was lowered further than it had to be can be raised with no search.
    if @estimates[bid.group].basis is :floor(floor) and floor - @spent > bid.cost {
      @bid_from_floor(town, bid.group, floor, (bid.cost + floor - @spent).ceil_div(2))
      continue
    }

    match @search.run(edit town, repairs, group, bid.cost) {
      :costs_at_least(cost) => @learn(town, bid.group, cost)
      :job(found) => {
        cost = found.sum(repair => repair.cost)
        if cost == bid.cost { return Job { place: group.place, repairs: found } }
        @learn(town, bid.group, cost)
      }
    }
  }

  none
}

// Notes that the last search showed the group's job to cost at least this. The place's other groups
// learn from it too, or each one behind a costly bridge would search all of their district.
fn Agenda.learn(edit self, town: Town, group: u32, cost: Int) {
  (search, place) = (@findings.size, town.groups[group].place)
  var informed: List<u32> = [group]
  @estimates[group] = Estimate { cost, basis: :search(search) }
  @search.each_explored(cost, (region, least_cost) => {
    @watches[region].push(Watch { search, least_cost })
    if town.group_in(region, place) is some(other) and least_cost > @estimates[other].cost {
      @estimates[other] = Estimate { cost: least_cost, basis: :search(search) }
      informed.push(other)
    }
  })

  for chart in @search.charts_used() { @searches_by_chart.get_or_insert(chart, []).push(search) }
  for member in informed { @bid(town, member) }
  @findings.push(Finding { groups: informed, was_quick: @search.was_quick() })
}

// Does the work on one segment, and lowers each bid that might now be too high.
pub fn Agenda.carry_out(edit self, edit town: Town, repair: Repair) {
  (from, to) = (town.current(repair.from), town.current(repair.to))
  for region in [from, to] {
    for watch in replace(edit @watches[region], []) { @doubt_search(town, watch.search) }
  }

  changes = @search.mend_charts(edit town, from, to)
  for stop in changes.cheaper { @doubt_above(town, stop) }
  for chart in changes.dropped {
    for search in @searches_by_chart.swap_remove(chart) else [] { @doubt_search(town, search) }
  }

  @spent += repair.cost
  for group in town.join(repair) { @bid(town, group) }
  while @reminders.peek() is some(reminder) and reminder.due < @spent {
    @reminders.pop(is_due_sooner)
    estimate = @estimates[reminder.group]
    if estimate.basis is :floor(floor) and floor - @spent < estimate.cost {
      // Halving it leaves room for many more steps before it has to be lowered again.
      @bid_from_floor(town, reminder.group, floor, max((floor - @spent) / 2, 1))
    }
  }
}

// Doubts what was shown about a region, if a chart now gets there for less.
fn Agenda.doubt_above(edit self, town: Town, stop: Stop) {
  var watches = replace(edit @watches[stop.region], [])
  for watch in watches {
    if watch.least_cost > stop.cost { @doubt_search(town, watch.search) }
  }

  watches.retain(watch => watch.least_cost <= stop.cost)
  @watches[stop.region] = watches
  for _, group in town.groups_in(stop.region) {
    if @estimates[group].cost > stop.cost { @doubt(town, group) }
  }
}

fn Agenda.doubt_search(edit self, town: Town, search: Size) {
  for group in replace(edit @findings[search].groups, []) {
    if @estimates[group].basis == :search(search) { @doubt(town, group) }
  }
}

// Stops relying on the group's search. A quick one is less trouble to do again than a floor is.
fn Agenda.doubt(edit self, town: Town, group: u32) {
  :search(search) = @estimates[group].basis else return
  if @findings[search].was_quick {
    @estimates[group] = Estimate {}
    @bid(town, group)
  } else {
    @estimates[group].basis = :floor(@spent + @estimates[group].cost)
    @reminders.push(Reminder { due: @spent, group }, is_due_sooner)
  }
}

fn Agenda.bid_from_floor(edit self, town: Town, group: u32, floor: Int, cost: Int) {
  if town.groups[group].rows == 0 { return }
  @estimates[group].cost = cost
  @bid(town, group)
  if cost > 1 {
    @reminders.push(Reminder { due: floor - cost, group }, is_due_sooner)
  }
}

fn Agenda.bid(edit self, town: Town, group: u32) {
  @bids.set(Bid { group, rows: town.groups[group].rows, cost: @estimates[group].cost })
}
