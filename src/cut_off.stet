// Finds the blocks that are cut off from their polling places.
import cores
import ./id { Buffer, Id }
import ./index { Index }
import ./passage { ChairWidth }
import ./polling { Listing, Places }
import ./report
import ./sheet { Column, Mistake, Sheet }
import ./sheets { Sheets }
import ./source { Source }

data Columns { block: Column, corner: Column, place: Column }

// A mistake is a result, and not a failure, since one core's failure would cancel the others' reads
// and could hide an earlier mistake.
type Outcome = listed(Buffer) | refused(Mistake)

pub fn locate_places(reach: Index, take listing: Listing) -> Places {
  var corners = List<Id>(), at: Size = 0
  for _ in 0..listing.corners.count {
    corners.push(listing.corners.id(at))
    at = listing.corners.after(at)
  }

  positions = reach.positions_of(corners)
  Places(listing, positions)
}

// Reads a row for each corner of each block. Returns a table, in pieces, of those from which the
// chair can't get into that block's own polling place.
pub fn list(source: Source, reach: Index, places: Places, chair: ChairWidth) -> List<Buffer> {
  sheets = Sheets.divide(source)
  heading = sheets.heading
  columns = Columns {
    block: heading.column("block"),
    corner: heading.column("corner"),
    place: heading.column("place"),
  }

  outcomes = cores.map(sheets.pieces, piece => {
    Outcome.listed(
      cut_off_rows(sheets.read(source, piece), columns, reach, places, chair)
    ) catch Mistake(e) {
      :refused(e)
    }
  })

  var table: List<Buffer> = [Buffer.of(report.cut_off_heading)]
  for outcome in take outcomes {
    match take outcome {
      :listed(rows) => table.push(rows)
      :refused(mistake) => fail mistake
    }
  }

  table
}

simd fn cut_off_rows(
  rows: Sheet,
  columns: Columns,
  reach: Index,
  places: Places,
  chair: ChairWidth,
) -> Buffer {
  var corners = List<Id>(), own_places = List<u32>()
  corners.reserve_exact(rows.row_count)
  own_places.reserve_exact(rows.row_count)
  for row in 0..rows.row_count {
    _ = rows.id(row, columns.block)
    corners.push(rows.id(row, columns.corner))
    name = rows.id(row, columns.place)
    own_places.push(
      places.names.find(name)
        else fail rows.mistake(row, "there's no polling place named \"{name.text()}\"")
    )
  }

  if rows.broken_row is some(mistake) { fail mistake }

  var output = Buffer(), segment = Buffer()
  for row, position in reach.positions_of(corners) {
    (block, place) = (rows.id(row, columns.block), rows.id(row, columns.place))
    from = position else {
      report.add_row(edit output, [block, corners[row], place], none)
      continue
    }

    var best = 0
    for entrance in places.nearest(own_places[row], from) {
      best = max(best, reach.rank(from, entrance.position))
    }

    passage = reach.passage(best)
    if passage.fits(chair) { continue }
    segment.truncate(0)
    if passage is :limited(_, number) { reach.add_segment_id(number, edit segment) }
    report.add_row(edit output, [block, corners[row], place], passage.renamed(_ => segment.whole()))
  }

  output
}
