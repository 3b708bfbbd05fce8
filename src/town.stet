// Keeps track of who is cut off, as repairs join one region to another.
import graph { UnionFind }
import ./block_rows { Columns }
import ./id_table { IdTable }
import ./polling { Listing }
import ./repair { Repair }
import ./sheets { Sheets }
import ./sidewalks { Sidewalks }
import ./source { Source }

// The cut-off rows that have one region and one place. It has no rows once it's been reconnected,
// or has become part of an earlier group.
pub data Group { region: u32, place: u32, rows: Size }

// A way out of a region, by the repair that has this number.
pub data Exit { to: u32, cost: u32, repair: u32 }

type Region {
  exits: List<Exit> = [],
  places: Set<u32> = Set(),       // Those that have an entrance here.
  groups: Map<u32, u32> = Map(),  // By place.
}

// Regions that have been joined go by one of their numbers, which `current` gives.
pub type Town {
  joined: UnionFind,
  regions: List<Region>,
  entrances: List<List<u32>>,        // Their regions, by place.
  pub readonly groups: List<Group>,  // In order of their first rows.
  pub readonly cut_off_count: Size,  // Rows that no work can help count too, but are in no group.
}

// The polling places, with the regions of each one's entrances.
pub data PlaceRegions { names: IdTable, by_place: List<List<u32>> }

pub fn PlaceRegions.locate(sidewalks: Sidewalks, listing: Listing) -> PlaceRegions {
  var regions = List<u32?>()
  listing.corners.each((_, corner) => regions.push(sidewalks.region_of(corner)))
  listing.check(regions.find(none))

  var by_place = List.filled(listing.names.ids.count, List<u32>())
  for row, place in listing.places { by_place[place].push(regions[row] else panic("it's mapped")) }
  PlaceRegions { names: listing.names, by_place }
}

pub fn Town.read(blocks: Source, sidewalks: Sidewalks, places: PlaceRegions) -> Town {
  sheets = Sheets.divide(blocks)
  columns = Columns.of(sheets.heading)
  var town = Town(sidewalks, places.by_place)
  islands = Islands(sidewalks, town.entrances)
  for piece in sheets.pieces {
    rows = sheets.read(blocks, piece)
    (corners, own_places) = block_rows.read(rows, columns, places.names)
    for row, corner in corners {
      town.add_row(sidewalks.region_of(corner), own_places[row], islands)
    }
  }

  town
}

fn Town.new(sidewalks: Sidewalks, take entrances: List<List<u32>>) -> Town {
  var regions = List.filled_by(sidewalks.region_count, _ => Region {})
  for number, repair in sidewalks.repairs {
    for (from, to) in [(repair.from, repair.to), (repair.to, repair.from)] {
      regions[from].exits.push(Exit { to, cost: u32(repair.cost), repair: u32(number) })
    }
  }

  for place, own in entrances {
    for region in own { regions[region].places.add(u32(place)) }
  }

  Town { joined: UnionFind(), regions, entrances, groups: [], cut_off_count: 0 }
}

// What the regions would become if all the work were done, and the places that each would have.
type Islands { by_region: List<Size>, places: Set<(Size, u32)> }

fn Islands.new(sidewalks: Sidewalks, entrances: [List<u32>]) -> Islands {
  var joined = UnionFind(), places = Set<(Size, u32)>()
  for repair in sidewalks.repairs { _ = joined.union(repair.from, repair.to) }
  by_region = List.filled_by(sidewalks.region_count, region => joined.find(region))
  for place, own in entrances {
    for region in own { places.add((by_region[region], u32(place))) }
  }

  Islands { by_region, places }
}

fn Town.add_row(edit self, mapped: u32?, place: u32, islands: Islands) {
  if mapped is some(region) and @regions[region].places.has(place) { return }
  @cut_off_count += 1
  region = mapped else return
  if not islands.places.has((islands.by_region[region], place)) { return }

  group = @regions[region].groups.get_or_insert(place, u32(@groups.size))
  if group == @groups.size { @groups.push(Group { region, place, rows: 0 }) }
  @groups[group].rows += 1
}

pub fn Town.current(edit self, region: u32) -> u32 { u32(@joined.find(region)) }

pub fn Town.group_in(self, region: u32, place: u32) -> u32? { @regions[region].groups.get(place) }

// Returns them by place.
pub fn Town.groups_in(self, region: u32) -> read Map<u32, u32> { @regions[region].groups }

// Returns the regions where the place has an entrance, once each.
pub fn Town.entrances_of(edit self, place: u32) -> edit [u32] {
  for edit region in @entrances[place] { region = u32(@joined.find(region)) }
  @entrances[place].sort()
  @entrances[place].dedup()
  @entrances[place]
}

// Returns the region's exits, some of which may now lead back to it.
pub fn Town.all_exits_of(edit self, region: u32) -> edit [Exit] {
  for edit exit in @regions[region].exits { exit.to = u32(@joined.find(exit.to)) }
  @regions[region].exits
}

// Returns the exits that still lead to another region, and forgets the rest.
pub fn Town.exits_of(edit self, region: u32) -> edit [Exit] {
  _ = @all_exits_of(region)
  @regions[region].exits.retain(exit => exit.to != region)
  @regions[region].exits
}

// How many exits `exits_of` will have to look at.
pub fn Town.exit_count(self, region: u32) -> Size { @regions[region].exits.size }

// Does the work on one segment. Returns the groups that have taken in others.
pub fn Town.join(edit self, repair: Repair) -> ignorable List<u32> {
  (from, to) = (@current(repair.from), @current(repair.to))
  if not @joined.union(from, to) { panic("a repair is only planned between two regions") }

  // Only the smaller region's contents are moved, or a long plan would take quadratic time.
  var larger = replace(edit @regions[from], Region {})
  var smaller = replace(edit @regions[to], Region {})
  if larger.size() < smaller.size() { swap(edit larger, edit smaller) }

  larger.exits.extend(smaller.exits)
  for place in smaller.places {
    larger.places.add(place)
    if larger.groups.swap_remove(place) is some(group) { @reconnect(group) }
  }

  var grown = List<u32>()
  for place, group in smaller.groups {
    if larger.places.has(place) {
      @reconnect(group)
    } else if larger.groups.get(place) is some(other) {
      (earlier, later) = (min(group, other), max(group, other))
      @groups[earlier].rows += replace(edit @groups[later].rows, 0)
      larger.groups[place] = earlier
      grown.push(earlier)
    } else {
      larger.groups[place] = group
    }
  }

  region = @current(from)
  @regions[region] = larger
  grown
}

fn Town.reconnect(edit self, group: u32) { @cut_off_count -= replace(edit @groups[group].rows, 0) }

fn Region.size(self) -> Int { @exits.size + @places.size + @groups.size }
