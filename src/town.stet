// Keeps track of who is cut off, as repairs join one region to another.
import graph { UnionFind }
import ./cut_off { Columns }
import ./polling { Listing, Places }
import ./repair { Repair }
import ./sheets { Sheets }
import ./sidewalks { Sidewalks }
import ./source { Source }

// The cut-off rows that have one region and one place. It has no rows once it's been reconnected,
// or has become part of an earlier group.
pub data Group { region: u32, place: u32, rows: Size }

type Region {
  places: Set<u32> = Set(),       // Those that have an entrance here.
  groups: Map<u32, u32> = Map(),  // By place.
}

// Regions that have been joined go by one of their numbers, which `current` gives.
pub type Town {
  joined: UnionFind,
  regions: List<Region>,
  pub readonly groups: List<Group>,  // In order of their first rows.
  pub readonly cut_off_count: Size,  // Unmapped rows count too, though they're in no group.
}

// Each entrance's `position` will be its region.
pub fn locate_places(sidewalks: Sidewalks, take listing: Listing) -> Places {
  var regions = List<u32?>()
  listing.corners.each((_, corner) => regions.push(sidewalks.region_of(corner)))
  Places(listing, regions)
}

pub fn Town.read(blocks: Source, sidewalks: Sidewalks, places: Places) -> Town {
  sheets = Sheets.divide(blocks)
  columns = Columns.of(sheets.heading)
  var town = Town(sidewalks, places)
  for piece in sheets.pieces {
    rows = sheets.read(blocks, piece)
    (corners, own_places) = cut_off.read_rows(rows, columns, places)
    for row, corner in corners { town.add_row(sidewalks.region_of(corner), own_places[row]) }
  }

  town
}

fn Town.new(sidewalks: Sidewalks, places: Places) -> Town {
  var regions = List.filled_by(sidewalks.region_count, _ => Region {})
  for place in 0..u32(places.names.ids.count) {
    for entrance in places.entrances_of(place) { regions[entrance.position].places.add(place) }
  }

  Town { joined: UnionFind(), regions, groups: [], cut_off_count: 0 }
}

fn Town.add_row(edit self, mapped: u32?, place: u32) {
  if mapped is some(region) {
    if @has_entrance(region, place) { return }
    group = @regions[region].groups.get_or_insert(place, u32(@groups.size))
    if group == @groups.size { @groups.push(Group { region, place, rows: 0 }) }
    @groups[group].rows += 1
  }

  @cut_off_count += 1
}

pub fn Town.current(edit self, region: u32) -> u32 { u32(@joined.find(region)) }

pub fn Town.has_entrance(self, region: u32, place: u32) -> Bool {
  @regions[region].places.has(place)
}

// Does the work on one segment.
pub fn Town.join(edit self, repair: Repair) {
  (from, to) = (@current(repair.from), @current(repair.to))
  if not @joined.union(from, to) { panic("a repair is only planned between two regions") }

  // Only the smaller region's contents are moved, or a long plan would take quadratic time.
  var larger = replace(edit @regions[from], Region {})
  var smaller = replace(edit @regions[to], Region {})
  if larger.size() < smaller.size() { swap(edit larger, edit smaller) }

  for place in smaller.places {
    larger.places.add(place)
    if larger.groups.swap_remove(place) is some(group) { @reconnect(group) }
  }

  for place, group in smaller.groups {
    if larger.places.has(place) {
      @reconnect(group)
    } else if larger.groups.get(place) is some(other) {
      (earlier, later) = (min(group, other), max(group, other))
      @groups[earlier].rows += replace(edit @groups[later].rows, 0)
      larger.groups[place] = earlier
    } else {
      larger.groups[place] = group
    }
  }

  region = @current(from)
  @regions[region] = larger
}

fn Town.reconnect(edit self, group: u32) { @cut_off_count -= replace(edit @groups[group].rows, 0) }

fn Region.size(self) -> Int { @places.size + @groups.size }
