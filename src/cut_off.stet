// Finds the blocks that are cut off from their polling places.
import cores
import ./barriers { Barriers, regions_end_at_barriers }
import ./block_rows { Columns }
import ./id { Buffer, Id }
import ./index { Index }
import ./key { Rank, is_rank }
import ./passage { ChairWidth, Passage }
import ./polling { Entrance, Listing, Places, are_nearest }
import ./report
import ./sheet { Mistake, Sheet }
import ./sheets { Sheets }
import ./source { Source }

// Each pass over the rows prefetches what the next will need, so they take only a few at a time.
const rows_per_pass = 128

const usual_row_size = 64

// A mistake is a result, and not a failure, since one core's failure would cancel the others' reads
// and could hide an earlier mistake.
type Outcome = listed(Buffer) | refused(Mistake)

pub fn locate_places(reach: Index, take listing: Listing) -> Places {
  claim if succeeds { result.are_within(reach.gaps.values.size) }

  var corners = List<Id>(), at: Size = 0
  for _ in 0..listing.corners.count {
    corners.push(listing.corners.id(at))
    at = listing.corners.after(at)
  }

  positions = reach.positions_of(corners)
  Places(listing, positions)
}

// Reads a row for each corner of each block. Returns a table, in pieces, of those from which the
// chair can't get into that block's own polling place.
pub fn list(source: Source, reach: Index, places: Places, chair: ChairWidth) -> List<Buffer> {
  proved require places.are_within(reach.gaps.values.size)

  sheets = Sheets.divide(source)
  columns = Columns.of(sheets.heading)
  barriers = reach.barriers(chair)
  outcomes = cores.map(sheets.pieces, piece => {
    Outcome.listed(
      cut_off_rows(sheets.read(source, piece), columns, reach, places, barriers)
    ) catch Mistake(e) {
      :refused(e)
    }
  })

  var table: List<Buffer> = [Buffer.of(report.cut_off_heading)]
  for outcome in take outcomes {
    match take outcome {
      :listed(rows) => table.push(rows)
      :refused(mistake) => fail mistake
    }
  }

  table
}

simd fn cut_off_rows(
  rows: Sheet,
  columns: Columns,
  reach: Index,
  places: Places,
  barriers: Barriers,
) -> Buffer {
  proved require barriers.gaps == reach.gaps, places.are_within(reach.gaps.values.size)

  (corners, own_places) = block_rows.read(rows, columns, places.names)
  var output = Buffer()
  for first in 0..rows.row_count by rows_per_pass {
    end = min(first + rows_per_pass, rows.row_count)
    stranded = find_stranded(
      reach.positions_of(corners[first..end]),
      own_places[first..end],
      places,
      barriers,
    )
    if stranded.is_empty() { continue }

    // The rest of the piece is likely to be listed at the same rate.
    output.reserve(usual_row_size * stranded.size * (rows.row_count - first) / (end - first))

    // A block's corners are often stopped by the same segment, whose id is only decoded once.
    var segment = Buffer(id.slack), decoded: Int? = none
    for k, passage in best_passages(stranded, reach, barriers) {
      if passage is some(:limited(_, number)) and decoded != number {
        segment.truncate(0)
        reach.add_segment_id(number, edit segment)
        decoded = number
      }

      row = first + stranded[k].row
      ids = [rows.id(row, columns.block), corners[row], rows.id(row, columns.place)]
      report.add_row(edit output, ids, passage?.renamed(_ => segment.whole()))
    }
  }

  // The rows are held until the whole file has been read, so this drops the spare room.
  Buffer.of(output.bytes())
}

// A row whose corner is at `from`, unless it's unmapped, with the entrances that could be its best.
data Stranded { row: Size, from: u32?, entrances: [Entrance] }

// Whether a corner is unmapped, or has a barrier on the way to each of the doors.
pub spec fn is_cut_off(position: u32?, doors: [Entrance], barriers: Barriers) -> Bool {
  opaque

  if position is some(from) {
    every door in doors { not barriers.is_clear(from, door.position) }
  }
}

spec fn Stranded.is_sound(self, doors: [Entrance], barriers: Barriers) -> Bool {
  is_cut_off(@from, doors, barriers)
    and if @from is some(from) { @entrances.size > 0 and are_nearest(@entrances, doors, from) }
}

spec fn Stranded.is_within(self, last: Int) -> Bool {
  (@from else 0) <= last and every entrance in @entrances { entrance.position <= last }
}

// Whether these are exactly the cut-off rows among the first `count`, each once and in order.
spec fn are_stranded(
  stranded: [Stranded],
  count: Int,
  positions: [u32?],
  own_places: [u32],
  places: Places,
  barriers: Barriers,
) -> Bool {
  count <= positions.size == own_places.size
    and (every found in stranded {
      found.row < count
        and found.from == positions[found.row]
        and found.is_sound(places.doors(own_places[found.row]), barriers)
    })
    and (every k in 1..stranded.size { stranded[k - 1].row < stranded[k].row })
    and every row in 0..count {
      if is_cut_off(positions[row], places.doors(own_places[row]), barriers) {
        any found in stranded { found.row == row }
      }
    }
}

inline fn find_stranded(
  positions: [u32?],
  own_places: [u32],
  places: Places,
  barriers: Barriers,
) -> List<Stranded> {
  from places
  require own_places.size == positions.size, own_places.all(place => place < places.names.ids.count)
  proved require places.are_within(barriers.gaps.values.size)
  proved require every position in positions { (position else 0) <= barriers.gaps.values.size }
  claim never panics
  claim are_stranded(result, positions.size, positions, own_places, places, barriers)
  claim every found in result { found.is_within(barriers.gaps.values.size) }

  for position in positions { barriers.prefetch_region(position else continue) }
  for place in own_places {
    barriers.prefetch_region(places.entrances_of(place)[0].position)
  }

  var stranded = List<Stranded>()
  for row, position in positions {
    from = position else {
      stranded.push(Stranded { row, from: none, entrances: [] })
      continue
    }

    entrances = places.nearest(own_places[row], from)
    if not can_reach(from, entrances, barriers, proof_only(places.doors(own_places[row]))) {
      for entrance in entrances { barriers.prefetch_worst(from, entrance.position) }
      stranded.push(Stranded { row, from, entrances })
    }
  }

  stranded
}

inline fn can_reach(
  from: u32,
  nearest: [Entrance],
  barriers: Barriers,
  doors: ProofOnly<List<Entrance>>,
) -> Bool {
  proved require are_nearest(nearest, doors, from), from <= barriers.gaps.values.size
  proved require every entrance in nearest { entrance.position <= barriers.gaps.values.size }
  claim never panics
  claim result != is_cut_off(from, doors, barriers)

  prove every entrance in nearest {
    (barriers.region_of(entrance.position) == barriers.region_of(from))
      == barriers.is_clear(from, entrance.position)
  } by {
    regions_end_at_barriers(barriers, from, entrance.position)
  }

  region = barriers.region(from)
  nearest.any(entrance => barriers.region(entrance.position) == region)
}

inline fn best_passages(
  stranded: [Stranded],
  reach: Index,
  barriers: Barriers,
) -> List<Passage<Int>?> {
  proved require every found in stranded { found.is_within(barriers.gaps.values.size) }
  claim never panics
  claim if succeeds {
    result.size == stranded.size and every k, found in stranded {
      if found.from is some(from) {
        result[k] is not none
          and result[k]
            == key.passage_of(best_rank(from, found.entrances, barriers), reach.segments.size)
      } else {
        result[k] is none
      }
    }
  }

  passages = stranded.map(
    row => row.from.map(from => reach.passage(best_rank(from, row.entrances, barriers)))
  )
  for passage in passages {
    if passage is some(:limited(_, segment)) { reach.prefetch_segment_id(segment) }
  }

  passages
}

// Returns the rank of the best route to a place that's cut off.
inline fn best_rank(from: u32, nearest: [Entrance], barriers: Barriers) -> Rank {
  require from <= barriers.gaps.values.size,
    nearest.all(entrance => entrance.position <= barriers.gaps.values.size)
  claim never panics
  claim every doors: List<Entrance> {
    if barriers.gaps.has_true_directory()
        and nearest.size > 0
        and are_nearest(nearest, doors, from)
        and is_cut_off(from, doors, barriers) {
      any entrance in nearest {
        polling.is_best(result, entrance, barriers.gaps.values.numbers(), from, doors)
      }
    }
  }

  spec keys = barriers.gaps.values.numbers()
  spec is_stopped = barriers.gaps.has_true_directory()
    and every entrance in nearest { not barriers.is_clear(from, entrance.position) }
  var best: Rank = key.unconnected
  for k, entrance in nearest {
    invariant k > 0 or best == key.unconnected
    invariant if is_stopped and k > 0 {
      any j in 0..k { is_rank(best, keys, from, nearest[j].position) }
    }

    invariant if is_stopped {
      every j in 0..k {
        any own: Rank {
          is_rank(own, keys, from, nearest[j].position) and own <= best
        }
      }
    }

    worst: Rank = barriers.worst(from, entrance.position)
    best = max(best, worst)
  }

  prove every doors: List<Entrance> {
    if is_stopped and are_nearest(nearest, doors, from) {
      polling.is_unbeaten(best, keys, from, doors)
    }
  }

  best
}
