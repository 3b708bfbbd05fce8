// Finds the blocks that are cut off from their polling places.
import cores
import ./barriers { Barriers }
import ./id { Buffer, Id }
import ./index { Index }
import ./key { Rank }
import ./passage { ChairWidth, Passage }
import ./polling { Entrance, Listing, Places }
import ./report
import ./sheet { Column, Mistake, Sheet }
import ./sheets { Sheets }
import ./source { Source }

// Each pass over the rows prefetches what the next will need, so they take only a few at a time.
const rows_per_pass = 128

const usual_row_size = 64

data Columns { block: Column, corner: Column, place: Column }

// A mistake is a result, and not a failure, since one core's failure would cancel the others' reads
// and could hide an earlier mistake.
type Outcome = listed(Buffer) | refused(Mistake)

pub fn locate_places(reach: Index, take listing: Listing) -> Places {
  var corners = List<Id>(), at: Size = 0
  for _ in 0..listing.corners.count {
    corners.push(listing.corners.id(at))
    at = listing.corners.after(at)
  }

  positions = reach.positions_of(corners)
  Places(listing, positions)
}

// Reads a row for each corner of each block. Returns a table, in pieces, of those from which the
// chair can't get into that block's own polling place.
pub fn list(source: Source, reach: Index, places: Places, chair: ChairWidth) -> List<Buffer> {
  sheets = Sheets.divide(source)
  heading = sheets.heading
  columns = Columns {
    block: heading.column("block"),
    corner: heading.column("corner"),
    place: heading.column("place"),
  }

  barriers = reach.barriers(chair)
  outcomes = cores.map(sheets.pieces, piece => {
    Outcome.listed(
      cut_off_rows(sheets.read(source, piece), columns, reach, places, barriers)
    ) catch Mistake(e) {
      :refused(e)
    }
  })

  var table: List<Buffer> = [Buffer.of(report.cut_off_heading)]
  for outcome in take outcomes {
    match take outcome {
      :listed(rows) => table.push(rows)
      :refused(mistake) => fail mistake
    }
  }

  table
}

simd fn cut_off_rows(
  rows: Sheet,
  columns: Columns,
  reach: Index,
  places: Places,
  barriers: Barriers,
) -> Buffer {
  var corners = List<Id>(), own_places = List<u32>()
  corners.reserve_exact(rows.row_count)
  own_places.reserve_exact(rows.row_count)
  for row in 0..rows.row_count {
    _ = rows.id(row, columns.block)
    corners.push(rows.id(row, columns.corner))
    name = rows.id(row, columns.place)
    own_places.push(
      places.names.find(name)
        else fail rows.mistake(row, "there's no polling place named \"{name.text()}\"")
    )
  }

  if rows.broken_row is some(mistake) { fail mistake }

  var output = Buffer()
  for first in 0..rows.row_count by rows_per_pass {
    end = min(first + rows_per_pass, rows.row_count)
    stranded = find_stranded(
      reach.positions_of(corners[first..end]),
      own_places[first..end],
      places,
      barriers,
    )
    if stranded.is_empty() { continue }

    // The rest of the piece is likely to be listed at the same rate.
    output.reserve(usual_row_size * stranded.size * (rows.row_count - first) / (end - first))

    // A block's corners are often stopped by the same segment, whose id is only decoded once.
    var segment = Buffer(id.slack), decoded: Int? = none
    for k, passage in best_passages(stranded, reach, barriers) {
      if passage is some(:limited(_, number)) and decoded != number {
        segment.truncate(0)
        reach.add_segment_id(number, edit segment)
        decoded = number
      }

      row = first + stranded[k].row
      ids = [rows.id(row, columns.block), corners[row], rows.id(row, columns.place)]
      report.add_row(edit output, ids, passage?.renamed(_ => segment.whole()))
    }
  }

  // The rows are held until the whole file has been read, so this drops the spare room.
  Buffer.of(output.bytes())
}

// A row whose corner is at `from`, unless it's unmapped, with the entrances that could be its best.
data Stranded { row: Size, from: u32?, entrances: [Entrance] }

inline fn find_stranded(
  positions: [u32?],
  own_places: [u32],
  places: Places,
  barriers: Barriers,
) -> List<Stranded> {
  from places

  for position in positions { barriers.prefetch_region(position else continue) }
  for place in own_places {
    barriers.prefetch_region(places.entrances_of(place)[0].position)
  }

  var stranded = List<Stranded>()
  for row, position in positions {
    from = position else {
      stranded.push(Stranded { row, from: none, entrances: [] })
      continue
    }

    (entrances, region) = (places.nearest(own_places[row], from), barriers.region(from))
    if not entrances.any(entrance => barriers.region(entrance.position) == region) {
      for entrance in entrances { barriers.prefetch_worst(from, entrance.position) }
      stranded.push(Stranded { row, from, entrances })
    }
  }

  stranded
}

inline fn best_passages(
  stranded: [Stranded],
  reach: Index,
  barriers: Barriers,
) -> List<Passage<Int>?> {
  passages = stranded.map(row => row.from.map(from => {
    var best: Rank = key.unconnected
    for entrance in row.entrances { best = max(best, barriers.worst(from, entrance.position)) }
    reach.passage(best)
  }))

  for passage in passages {
    if passage is some(:limited(_, segment)) { reach.prefetch_segment_id(segment) }
  }

  passages
}
