// Polling places, and the best way into each.
import ./id { Buffer, Id }
import ./id_table { IdTable }
import ./key { Rank }
import ./passage { Passage }
import ./records { Records }
import ./sheet { Column, Lines, Mistake, Sheet }
import ./sheets { Sheets }
import ./source { Source }
import ./sweep { Sweep, Unmapped }

// A row for each entrance, as far as the file's first mistake. Their corners are looked up later,
// all at once, and an unknown one would come before that mistake.
pub type Listing {
  names: IdTable,                    // The places are numbered in the order of the file.
  pub readonly corners: Records<1>,  // Each has its row.
  places: List<u32>,
  lines: List<(Size, Lines)>,  // Each sheet's, with its first row.
  mistake: Mistake?,
}

pub fn Listing.read(source: Source) -> Listing {
  sheets = Sheets.divide(source)
  (place_column, corner_column) = (sheets.heading.column("place"), sheets.heading.column("corner"))

  var listing = Listing {
    names: IdTable(),
    corners: Records<1>.new(),
    places: [],
    lines: [],
    mistake: none,
  }

  for piece in sheets.pieces {
    rows = sheets.read(source, piece)
    listing.mistake = rows.broken_row
    listing.add(rows, place_column, corner_column) catch e { listing.mistake = e }
    if listing.mistake is not none { break }
  }

  listing
}

simd fn Listing.add(edit self, rows: Sheet, place_column: Column, corner_column: Column)
    fails Mistake {
  @lines.push((@places.size, rows.lines))
  @places.reserve(rows.row_count)
  @corners.reserve(rows.column_size(corner_column) + 4 * rows.row_count + id.slack)
  @names.make_room(rows.row_count, rows.column_size(place_column))
  for row in 0..rows.row_count {
    @corners.push(rows.id(row, corner_column), [u32(@corners.count)])
    name = rows.id(row, place_column)
    @places.push(@names.find_or_add(name, name.hash(), u32(@names.ids.count)))
  }
}

// `corner` is where its id is among the listing's corners.
pub data Entrance { corner: Size, position: u32 }

// Place k's entrances are in starts[k]..starts[k + 1], sorted by position. It has at least one.
pub type Places {
  pub readonly names: IdTable,
  corners: Records<1>,
  entrances: List<Entrance>,
  starts: List<u32>,
}

// `positions` has one for each of the listing's corners.
pub fn Places.new(take listing: Listing, positions: [u32?]) -> Places fails Mistake {
  Listing { names, corners, places, lines, mistake } = take listing
  if positions.find(none) is some(row) { fail unmapped_entrance(corners, lines, row) }
  if mistake is some(found) { fail found }

  // Each place's entrances are filled in from the end, which leaves its start.
  var starts = List.filled(names.ids.count + 1, u32(0))
  for place in places { starts[place] += 1 }
  for k in 1..starts.size { starts[k] += starts[k - 1] }
  var entrances = List.filled(places.size, Entrance { corner: 0, position: 0 }), corner: Size = 0
  for row, place in places {
    starts[place] -= 1
    entrances[starts[place]] = Entrance {
      corner,
      position: positions[row] else panic("it's mapped"),
    }

    corner = corners.after(corner)
  }

  for k in 1..starts.size {
    entrances[starts[k - 1]..starts[k]].sort_with((a, b) => a.position < b.position)
  }

  Places { names, corners, entrances, starts }
}

fn unmapped_entrance(corners: Records<1>, lines: [(Size, Lines)], row: Int) -> Mistake {
  var at: Size = 0
  for _ in 0..row { at = corners.after(at) }
  (first_row, own_lines) =
    lines.last_where(((first, _)) => first <= row) else panic("it's in a sheet")
  Mistake {
    line: own_lines.of_row(row - first_row),
    message: Unmapped { corner: corners.id(at).text() }.message(),
  }
}

pub inline fn Places.corner(self, entrance: Entrance) -> Id { @corners.id(entrance.corner) }

pub inline fn Places.entrances_of(self, place: u32) -> [Entrance] {
  @entrances[@starts[place]..@starts[place + 1]]
}

// A longer range can't have a greater minimum, so only the nearest entrance on each side of a
// position can be the best from there.
pub inline fn Places.nearest(self, place: u32, from: u32) -> [Entrance] {
  own = @entrances_of(place)
  after = own.partition_point(entrance => entrance.position < from)
  own[max(after - 1, 0)..min(after + 1, own.size)]
}

// Each place's best entrance from one corner, and the route to it.
pub data Approaches { places: Places, entrances: List<Entrance>, passages: List<Passage<Buffer>> }

pub fn approaches(edit sweep: Sweep, take listing: Listing, corner: Str) -> Approaches {
  row_count = listing.corners.count
  listing.corners.push(Buffer.of(corner).whole(), [u32(row_count)])
  positions = sweep.positions(listing.corners)
  places = Places(listing, positions[..row_count])
  from = positions[row_count] else fail Unmapped { corner }

  place_count = u32(places.names.ids.count)
  var targets = List<u32>()
  for place in 0..place_count {
    for entrance in places.nearest(place, from) { targets.push(entrance.position) }
  }

  ranks = sweep.ranks(from, targets)
  var entrances = List<Entrance>(), best_ranks = List<Rank>(), first = 0
  entrances.reserve_exact(place_count)
  best_ranks.reserve_exact(place_count)
  for place in 0..place_count {
    nearest = places.nearest(place, from)
    best = Int(ranks[first + nearest.size - 1] > ranks[first])
    entrances.push(nearest[best])
    best_ranks.push(ranks[first + best])
    first += nearest.size
  }

  Approaches { places, entrances, passages: sweep.passages(best_ranks) }
}
