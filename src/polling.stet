// Polling places, and the best way into each.
part proofs/polling

import ./id { Buffer, Id }
import ./id_table { IdTable }
import ./key { Rank, is_rank }
import ./layout
import ./passage { Passage }
import ./reader { Reader }
import ./records { Records }
import ./sheet { Column, Lines, Mistake, Sheet }
import ./sheets { Sheets }
import ./source { Source }
import ./sweep { Sweep, Unmapped }

// A row for each entrance, as far as the file's first mistake. Their corners are looked up later,
// all at once, and an unknown one would come before that mistake.
pub type Listing {
  pub readonly names: IdTable,       // The places are numbered in the order of the file.
  pub readonly corners: Records<1>,  // Each has its row.
  pub readonly places: List<u32>,
  lines: List<(Size, Lines)>,  // Each sheet's, with its first row.
  mistake: Mistake?,
}
  claim every place in 0..@names.ids.count {
    any own in @places { own == place }
  }

pub fn Listing.read(source: Source) -> Listing {
  sheets = Sheets.divide(source)
  (place_column, corner_column) = (sheets.heading.column("place"), sheets.heading.column("corner"))

  var listing = Listing {
    names: IdTable(),
    corners: Records<1>.new(),
    places: [],
    lines: [],
    mistake: none,
  }

  for piece in sheets.pieces {
    rows = sheets.read(source, piece)
    listing.mistake = rows.broken_row
    listing.add(rows, place_column, corner_column) catch e { listing.mistake = e }
    if listing.mistake is not none { break }
  }

  listing
}

simd fn Listing.add(edit self, rows: Sheet, place_column: Column, corner_column: Column)
    fails Mistake {
  @lines.push((@places.size, rows.lines))
  @places.reserve(rows.row_count)
  @corners.reserve(rows.column_size(corner_column) + 4 * rows.row_count + id.slack)
  @names.make_room(rows.row_count, rows.column_size(place_column))
  for row in 0..rows.row_count {
    @corners.push(rows.id(row, corner_column), [u32(@corners.count)])
    name = rows.id(row, place_column)
    @places.push(@names.find_or_add(name, name.hash(), u32(@names.ids.count)))
  }
}

// Fails with the file's first mistake, given the first row whose corner isn't on the map.
pub fn Listing.check(self, first_unmapped: Size?) fails Mistake {
  if first_unmapped is some(row) { fail @unmapped_entrance(row) }
  if @mistake is some(found) { fail found }
}

fn Listing.unmapped_entrance(self, row: Int) -> Mistake {
  var at: Size = 0
  for _ in 0..row { at = @corners.after(at) }
  (first_row, own_lines) =
    @lines.last_where(((first, _)) => first <= row) else panic("it's in a sheet")
  Mistake {
    line: own_lines.of_row(row - first_row),
    message: Unmapped { corner: @corners.id(at).text() }.message(),
  }
}

// `position` is its corner's in the leaf order, and `corner` is where its id is among the listing's
// corners.
pub data Entrance { corner: Size, position: u32 }

// Place k's entrances are in starts[k]..starts[k + 1].
pub type Places {
  pub readonly names: IdTable,
  corners: Records<1>,
  entrances: List<Entrance>,
  starts: List<u32>,
}
  claim @starts.size == @names.ids.count + 1
  // Every place has an entrance.
  claim every place in 0..@names.ids.count {
    @starts[place] < @starts[place + 1] <= @entrances.size
  }
  claim every place in 0..@names.ids.count { is_in_order(group(@entrances, @starts, place)) }

// The ways into a place.
pub spec fn Places.doors(self, place: Int) -> [Entrance] { group(@entrances, @starts, place) }

// Whether every entrance is at one of the positions up to `last`.
pub spec fn Places.are_within(self, last: Int) -> Bool {
  every place in 0..@names.ids.count {
    every door in @doors(place) { door.position <= last }
  }
}

// Whether each place's entrances are at exactly the positions of its rows.
pub spec fn Places.are_listed_in(self, places: [u32], positions: [u32?]) -> Bool {
  every place in 0..@names.ids.count {
    (every door in @doors(place) {
      any row, own in places {
        own == place and positions.get(row) is some(some(position)) and position == door.position
      }
    })
      and every row, own in places {
        own != place or any door in @doors(place) {
          positions.get(row) is some(some(position)) and position == door.position
        }
      }
  }
}

// `positions` has one for each of the listing's corners.
pub fn Places.new(take listing: Listing, positions: [u32?]) -> Places fails Mistake {
  claim if succeeds {
    result.names == listing.names and result.are_listed_in(listing.places, positions)
  }

  listing.check(positions.find(none))
  Listing { names, corners, places, .. } = take listing
  rows = in_file_order(corners, positions[..places.size])
  var starts = group_ends(places, names.ids.count)
  var entrances = grouped(rows, places, edit starts)
  sort_groups(edit entrances, starts, proof_only(rows), proof_only(places))
  prove every place in 0..names.ids.count {
    starts[place] < starts[place + 1] <= entrances.size
  } by {
    prove group(entrances, starts, place).size > 0
  }

  Places { names, corners, entrances, starts }
}

fn in_file_order(corners: Records<1>, positions: [u32?]) -> List<Entrance> {
  claim result.size == positions.size
  claim every row, entrance in result { positions[row] == entrance.position }

  var rows = List<Entrance>(), corner: Size = 0
  rows.reserve_exact(positions.size)
  for position in positions {
    rows.push(Entrance { corner, position: position else panic("it's mapped") })
    corner = corners.after(corner)
  }

  rows
}

// Returns where each place's entrances will end.
fn group_ends(places: [u32], count: Size) -> List<u32> {
  claim every place in places { place < count }
  claim result.size == count + 1 and every k, end in result { end == rows_before(places, k + 1) }

  var ends = List.filled(count + 1, u32(0))
  for row, place in places {
    invariant ends.size == count + 1 and every j in 0..row { places[j] < count }
    invariant every k in 0..ends.size { ends[k] == rows_of(places, k, row) }

    ends[..count][place] += 1
  }

  for k in 1..ends.size {
    invariant every j in 0..ends.size {
      ends[j] == if j < k { rows_before(places, j + 1) } else { rows_of(places, j, places.size) }
    }

    ends[k] += ends[k - 1]
  }

  ends
}

// Fills in each place's entrances from the end, which turns the ends into starts.
fn grouped(rows: [Entrance], places: [u32], edit starts: [u32]) -> List<Entrance> {
  proved require rows.size == places.size, every place in places { place < starts.size - 1 }
  proved require every k, end in starts { end == rows_before(places, k + 1) }
  claim are_groups(result, starts, rows, places)

  var entrances = List.filled(places.size, Entrance { corner: 0, position: 0 })
  for row, place in places {
    proof slot_is_free(places, row)
    starts[place] -= 1
    entrances[starts[place]] = rows[row]
  }

  proof slots_make_groups(entrances, starts, rows, places)
  entrances
}

fn sort_groups(
  edit entrances: [Entrance],
  starts: [u32],
  rows: ProofOnly<List<Entrance>>,
  places: ProofOnly<List<u32>>,
) {
  proved require are_groups(entrances, starts, rows, places)
  claim are_groups(entrances, starts, rows, places)
  claim every place in 0..starts.size - 1 { is_in_order(group(entrances, starts, place)) }

  for k in 0..starts.size - 1 {
    invariant are_groups(entrances, starts, rows, places)
    invariant every place in 0..k { is_in_order(group(entrances, starts, place)) }

    spec before = entrances
    entrances[starts[k]..starts[k + 1]].sort_with((a, b) => a.position < b.position)
    proof sorting_keeps_groups(before, entrances, starts, rows, places, k)
  }
}

pub inline fn Places.corner(self, entrance: Entrance) -> Id { @corners.id(entrance.corner) }

pub inline fn Places.entrances_of(self, place: u32) -> [Entrance] {
  require place < @names.ids.count
  claim never panics
  claim result == @doors(place) and result.size > 0

  @entrances[@starts[place]..@starts[Int(place) + 1]]
}

// A longer range can't have a greater minimum, so only the nearest entrance on each side of a
// position can be the best from there.
pub inline fn Places.nearest(self, place: u32, from: u32) -> [Entrance] {
  require place < @names.ids.count
  claim never panics
  claim 1 <= result.size <= 2 and are_nearest(result, @doors(place), from)

  own = @entrances_of(place)
  after = own.partition_point(entrance => entrance.position < from)
  own[max(after - 1, 0)..min(after + 1, own.size)]
}

// Whether they're some of the doors, and one of them is on the way from the position to each door.
pub spec fn are_nearest(nearest: [Entrance], doors: [Entrance], from: Int) -> Bool {
  (every entrance in nearest { doors.has(entrance) }) and every door in doors {
    any entrance in nearest {
      min(from, door.position) <= entrance.position <= max(from, door.position)
    }
  }
}

// Whether no door has a better rank from the position than this.
pub spec fn is_unbeaten(rank: Int, keys: [Int], from: Int, doors: [Entrance]) -> Bool {
  every door in doors {
    every other: Rank {
      if is_rank(other, keys, from, door.position) { other <= rank }
    }
  }
}

// Each place's best entrance from one corner, and the route to it.
pub data Approaches { places: Places, entrances: List<Entrance>, passages: List<Passage<Buffer>> }

pub fn approaches(edit sweep: Sweep, take listing: Listing, corner: Str) -> Approaches {
  claim if succeeds { Reader.check returned _ }

  row_count = listing.corners.count
  listing.corners.push(Buffer.of(corner).whole(), [u32(row_count)])
  positions = sweep.positions(listing.corners)
  places = Places(listing, positions[..row_count])
  from = positions[row_count] else fail Unmapped { corner }

  (entrances, ranks) = best_entrances(edit sweep, places, from)
  Approaches { places, entrances, passages: sweep.passages(ranks) }
}

// Whether `rank` is that of the route to `entrance`, and no other door has a better one.
pub spec fn is_best(
  rank: Int,
  entrance: Entrance,
  keys: [Int],
  from: Int,
  doors: [Entrance],
) -> Bool {
  opaque

  doors.has(entrance)
    and is_rank(rank, keys, from, entrance.position)
    and is_unbeaten(rank, keys, from, doors)
}

// Returns each place's best entrance, and the rank of the route to it.
fn best_entrances(edit sweep: Sweep, places: Places, from: u32) -> (List<Entrance>, List<Rank>) {
  require places.names.ids.count < 1 << 31
  claim never panics
  claim if succeeds { result.0.size == result.1.size == places.names.ids.count }
  claim every contents: List<u8> {
    if succeeds and sweep.is_over(contents) and layout.has_true_directory(contents) {
      are_best(result.0, result.1, layout.keys_in(contents), from, places)
    }
  }

  (nearest, starts) = all_nearest(places, from)
  targets = nearest.map(entrance => entrance.position)
  ranks = sweep.ranks(from, targets)
  best = better_of_each(nearest, starts, ranks)
  prove every contents: List<u8> {
    if sweep.is_over(contents) and layout.has_true_directory(contents) {
      are_best(best.0, best.1, layout.keys_in(contents), from, places)
    }
  } by {
    better_are_best(
      best.0,
      best.1,
      nearest,
      starts,
      targets,
      ranks,
      layout.keys_in(contents),
      from,
      places,
    )
  }

  best
}

pub spec fn are_best(
  entrances: [Entrance],
  ranks: [Int],
  keys: [Int],
  from: Int,
  places: Places,
) -> Bool {
  opaque

  entrances.size == ranks.size == places.names.ids.count
    and if from <= keys.size and places.are_within(keys.size) {
      every place, rank in ranks {
        is_best(rank, entrances[place], keys, from, places.doors(place))
      }
    }
}

// Returns each place's nearest entrances, end to end, and where each place's start.
fn all_nearest(places: Places, from: u32) -> (List<Entrance>, List<u32>) {
  proved require places.names.ids.count < 1 << 31
  claim never panics
  claim result.1.size == places.names.ids.count + 1 and result.0.size <= 2 * places.names.ids.count
  claim are_pairs(result.1, result.0.size) and has_nearest(result.0, result.1, places, from)

  var nearest = List<Entrance>(), starts: List<u32> = [0]
  nearest.reserve_exact(2 * places.names.ids.count)
  starts.reserve_exact(places.names.ids.count)
  for place in 0..places.names.ids.count {
    invariant starts.size == place + 1 and starts[place] == nearest.size <= 2 * place

    own = places.nearest(u32(place), from)
    proof one_more_place(nearest, starts, own, places, from)
    nearest.extend(own)
    starts.push(u32(nearest.size))
  }

  (nearest, starts)
}

fn better_of_each(
  nearest: [Entrance],
  starts: [u32],
  ranks: [Rank],
) -> (List<Entrance>, List<Rank>) {
  proved require starts.size > 0, are_pairs(starts, nearest.size), ranks.size == nearest.size
  claim never panics
  claim result.0.size == starts.size - 1 and are_better(result.0, result.1, nearest, starts, ranks)

  var entrances = List<Entrance>(), best_ranks = List<Rank>()
  entrances.reserve_exact(starts.size - 1)
  best_ranks.reserve_exact(starts.size - 1)
  for place in 0..starts.size - 1 {
    (first, last) = (starts[place], starts[place + 1] - 1)
    best = if ranks[last] > ranks[first] { last } else { first }
    entrances.push(nearest[best])
    best_ranks.push(ranks[best])
  }

  (entrances, best_ranks)
}
