// A county with its costs, places and blocks, and a slow model of planning for it that's written
// from NOTES.md's rules 7 to 9 and README.md's "Planning the work". It calls nothing of the
// program's.
import random
import ./model { County, Finding, SmallCorner, Walk }

pub const chair = 2

pub data Row { corner: Int, place: Int }

// Each walk has a cost, or none if it's never to be planned.
pub data Trial { county: County, costs: List<Int?>, doors: List<Row>, rows: List<Row> }

pub type SmallCost = Int where 1 <= it <= 3
pub type SmallPlace = Int where 0 <= it < 3

pub data Small {
  links: List<(SmallCorner, SmallCorner, Finding, SmallCost?)>,
  doors: List<(SmallCorner, SmallPlace)>,
  rows: List<(SmallCorner, SmallPlace)>,
}

pub fn Small.trial(self) -> Trial {
  links = @links.first_items(12)
  Trial.without_mistakes(
    County.small(links.map(link => (link.0, link.1, link.2))),
    links.map(link => link.3.map(cost => Int(cost))),
    @doors.first_items(4).map(((corner, place)) => Row { corner, place }),
    @rows.first_items(12).map(((corner, place)) => Row { corner, place }),
  )
}

// Seeds differ in how far the walks reach, how many the chair fits, and how much their costs vary.
pub fn Trial.random(seed: Int, corner_count: Size) -> Trial {
  var rng = random.new(seed), county = County { corner_count, walks: [] }, costs = List<Int?>()
  (reach, one_in, place_count) = (1 + rng.below(corner_count), 2 + rng.below(8), 1 + rng.below(4))
  dearest = [1, 3, 20, 1_000_000_000][rng.below(4)]
  for k in 0..corner_count + rng.below(corner_count) {
    width: Int? = if rng.below(one_in) == 0 { chair } else if rng.below(4) == 0 { none } else { 1 }
    steps: Int? = if rng.below(20) == 0 { none } else { Int(rng.below(10) == 0) }
    county.add(k % corner_count, (k + 1 + rng.below(reach)) % corner_count, width, steps)
    cost = 1 + rng.below(if rng.below(10) == 0 { 100 } else { dearest })
    costs.push(if rng.below(15) == 0 { none } else { cost })
  }

  doors = List.filled_by(place_count + rng.below(4), k => Row {
    corner: rng.below(corner_count),
    place: k % place_count,
  })

  var rows = List<Row>()
  for _ in 0..=rng.below(corner_count) {
    row = Row { corner: rng.below(corner_count), place: rng.below(place_count) }
    rows.grow_by(if rng.below(5) == 0 { 1 + rng.below(6) } else { 1 }, row)
  }

  rng.shuffle(edit rows)
  Trial.without_mistakes(county, costs, doors, rows)
}

// An entrance has to be on the map, and a row's place has to have one.
fn Trial.without_mistakes(county: County, costs: [Int?], doors: [Row], rows: [Row]) -> Trial {
  mapped = doors.filter(door => county.has_corner(door.corner))
  known = rows.filter(row => mapped.any(door => door.place == row.place))
  Trial { county, costs, doors: mapped, rows: known }
}

pub fn Trial.segments(self) -> Text {
  var text = ""
  for k, line in @county.csv().lines() {
    cost: Text = if k == 0 { "cost" } else { @costs[k - 1].map(price => "{price}") else "" }
    text.add("{line},{cost}\n")
  }

  text
}

pub fn Trial.places(self) -> Text {
  "place,corner\n" + @doors.map(door => "p{door.place},c{door.corner}\n").join("")
}

pub fn Trial.blocks(self) -> Text {
  "block,corner,place\n" + @rows.map(row => "b,c{row.corner},p{row.place}\n").join("")
}

// Does a walk's work, and returns its number.
pub fn Trial.mend(edit self, id: Str) -> Int {
  number = @county.walks.find_where(walk => walk.id == id) else panic("there's no segment {id}")
  edit walk = @county.walks[number]
  (walk.width, walk.steps) = (chair, 0)
  number
}

// Blanks the cost of each walk that the chair wouldn't fit after just these kinds of work.
pub fn Trial.paying_for(self, kinds: [Text]) -> Trial {
  var trial = copy self
  for k, walk in @county.walks {
    var done = copy walk
    if kinds.has("ramp") and walk.has_steps() { done.steps = 0 }
    if kinds.has("widen") and walk.width is some(width) { done.width = max(width, chair) }
    if kinds.has("survey") {
      (done.width, done.steps) = (done.width else chair, done.steps else 0)
    }

    if not done.admits(chair) { trial.costs[k] = none }
  }

  trial
}

// Returns the cost of the cheapest work that gets the chair from each corner to one of the goals.
pub fn Trial.costs_to(self, goals: [Int]) -> List<Int?> {
  var least: List<Int?> = List.filled(@county.corner_count, none), has_fallen = true
  for goal in goals { least[goal] = 0 }
  while has_fallen {
    has_fallen = false
    for k, walk in @county.walks {
      cost = if walk.admits(chair) { 0 } else { @costs[k] else continue }
      for (near, far) in [(walk.from, walk.to), (walk.to, walk.from)] {
        total = cost + (least[near] else continue)
        if least[far] is some(known) and known <= total { continue }
        (least[far], has_fallen) = (total, true)
      }
    }
  }

  least
}

// Its `cost` is none if no work can help.
pub data Stranded { first: Row, rows: Int, cost: Int? }

// Returns the groups of cut-off rows that are on the map, in order of their first rows.
pub fn Trial.groups(self) -> List<Stranded> {
  var groups = List<Stranded>(), by_place = Map<Int, List<Int?>>()
  for k, row in @rows {
    cost = by_place.get_or_insert_by(row.place, () => @costs_to(@entrances(row.place)))[row.corner]
    if cost == 0 or not @county.has_corner(row.corner) { continue }
    from_here = @costs_to([row.corner])
    is_alike = @rows.map(other => other.place == row.place and from_here[other.corner] == 0)
    if is_alike.find(true) != k { continue }
    groups.push(Stranded { first: row, rows: is_alike.count(alike => alike), cost })
  }

  groups
}

pub fn Trial.entrances(self, place: Int) -> List<Int> {
  @doors.filter(door => door.place == place).map(door => door.corner)
}

// Whether these segments lead, in this order, from an entrance of the row's place to its corner.
pub fn Trial.is_way_out_to(self, row: Row, ids: [Text]) -> Bool {
  var reached = @costs_to(@entrances(row.place))
  for id in ids {
    walk = @county.walks.first_where(walk => walk.id == id) else return false
    if (reached[walk.from] == 0) == (reached[walk.to] == 0) { return false }
    reached = @costs_to([if reached[walk.from] == 0 { walk.to } else { walk.from }])
  }

  reached[row.corner] == 0
}
