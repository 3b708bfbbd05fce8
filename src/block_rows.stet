// Reads the blocks' rows, for `cut-off` and `plan`.
import ./id { Id }
import ./id_table { IdTable }
import ./sheet { Column, Heading, Sheet }

pub data Columns { block: Column, corner: Column, place: Column }

pub fn Columns.of(heading: Heading) -> Columns {
  Columns {
    block: heading.column("block"),
    corner: heading.column("corner"),
    place: heading.column("place"),
  }
}

// Returns each row's corner, and the number of its place.
pub inline fn read(rows: Sheet, columns: Columns, place_names: IdTable) -> (List<Id>, List<u32>) {
  from rows, columns

  var corners = List<Id>(), own_places = List<u32>()
  corners.reserve_exact(rows.row_count)
  own_places.reserve_exact(rows.row_count)
  for row in 0..rows.row_count {
    _ = rows.id(row, columns.block)
    corners.push(rows.id(row, columns.corner))
    name = rows.id(row, columns.place)
    own_places.push(
      place_names.find(name)
        else fail rows.mistake(row, "there's no polling place named \"{name.text()}\"")
    )
  }

  if rows.broken_row is some(mistake) { fail mistake }
  (corners, own_places)
}
