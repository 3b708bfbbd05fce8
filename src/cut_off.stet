// Finds the blocks that are cut off from their polling places.
import cores
import ./barriers { Barriers }
import ./id { Buffer, Id }
import ./index { Index }
import ./key { Rank }
import ./passage { ChairWidth, Passage }
import ./polling { Entrance, Listing, Places }
import ./report
import ./sheet { Column, Mistake, Sheet }
import ./sheets { Sheets }
import ./source { Source }

const rows_per_pass = 64

data Columns { block: Column, corner: Column, place: Column }

// A mistake is a result, and not a failure, since one core's failure would cancel the others' reads
// and could hide an earlier mistake.
type Outcome = listed(Buffer) | refused(Mistake)

pub fn locate_places(reach: Index, take listing: Listing) -> Places {
  var corners = List<Id>(), at: Size = 0
  for _ in 0..listing.corners.count {
    corners.push(listing.corners.id(at))
    at = listing.corners.after(at)
  }

  positions = reach.positions_of(corners)
  Places(listing, positions)
}

// Reads a row for each corner of each block. Returns a table, in pieces, of those from which the
// chair can't get into that block's own polling place.
pub fn list(source: Source, reach: Index, places: Places, chair: ChairWidth) -> List<Buffer> {
  sheets = Sheets.divide(source)
  heading = sheets.heading
  columns = Columns {
    block: heading.column("block"),
    corner: heading.column("corner"),
    place: heading.column("place"),
  }

  barriers = reach.barriers(chair)
  outcomes = cores.map(sheets.pieces, piece => {
    Outcome.listed(
      cut_off_rows(sheets.read(source, piece), columns, reach, places, barriers)
    ) catch Mistake(e) {
      :refused(e)
    }
  })

  var table: List<Buffer> = [Buffer.of(report.cut_off_heading)]
  for outcome in take outcomes {
    match take outcome {
      :listed(rows) => table.push(rows)
      :refused(mistake) => fail mistake
    }
  }

  table
}

simd fn cut_off_rows(
  rows: Sheet,
  columns: Columns,
  reach: Index,
  places: Places,
  barriers: Barriers,
) -> Buffer {
  var corners = List<Id>(), own_places = List<u32>()
  corners.reserve_exact(rows.row_count)
  own_places.reserve_exact(rows.row_count)
  for row in 0..rows.row_count {
    _ = rows.id(row, columns.block)
    corners.push(rows.id(row, columns.corner))
    name = rows.id(row, columns.place)
    own_places.push(
      places.names.find(name)
        else fail rows.mistake(row, "there's no polling place named \"{name.text()}\"")
    )
  }

  if rows.broken_row is some(mistake) { fail mistake }

  // Each pass prefetches what the next will need, so they take only a few rows at a time.
  var output = Buffer(), segment = Buffer(), named = -1
  var stranded = List<(Int, u32?)>(), passages = List<Passage<Int>?>()
  for first in 0..rows.row_count by rows_per_pass {
    stranded.clear()
    for k, position in reach.positions_of(corners[first..].first_items(rows_per_pass)) {
      if position is some(from) {
        if can_enter(barriers, from, places.entrances_of(own_places[first + k])) { continue }
        barriers.prefetch(from)
      }

      stranded.push((first + k, position))
    }

    passages.clear()
    for (row, position) in stranded {
      passage = position.map(
        from => reach.passage(best_rank(barriers, from, places.nearest(own_places[row], from)))
      )
      if passage is some(:limited(_, number)) { reach.prefetch_segment_id(number) }
      passages.push(passage)
    }

    for k, (row, _) in stranded {
      // A block's corners are often stopped by the same segment.
      if passages[k] is some(:limited(_, number)) and number != named {
        segment.truncate(0)
        reach.add_segment_id(number, edit segment)
        named = number
      }

      ids = [rows.id(row, columns.block), corners[row], rows.id(row, columns.place)]
      report.add_row(edit output, ids, passages[k]?.renamed(_ => segment.whole()))
    }
  }

  Buffer.of(output.bytes())
}

inline fn can_enter(barriers: Barriers, from: u32, entrances: [Entrance]) -> Bool {
  region = barriers.region(from)
  entrances.any(entrance => barriers.region(entrance.position) == region)
}

inline fn best_rank(barriers: Barriers, from: u32, entrances: [Entrance]) -> Rank {
  var best: Rank = key.unconnected
  for entrance in entrances { best = max(best, barriers.worst(from, entrance.position)) }
  best
}
