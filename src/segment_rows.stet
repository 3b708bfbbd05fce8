// What `build` and `plan` share in reading a survey: a segment's cells, and the order of the ids.
import ./id { Id }
import ./passage { Width }
import ./records { Records }
import ./sheet { Column, Heading, Mistake, Sheet }
import ./sheets { Sheets }
import ./sorting
import ./source { Source }

pub data Columns { id: Column, from: Column, to: Column, width: Column, steps: Column }

pub fn Columns.of(heading: Heading) -> Columns {
  Columns {
    id: heading.column("segment"),
    from: heading.column("from"),
    to: heading.column("to"),
    width: heading.column("width_mm"),
    steps: heading.column("steps"),
  }
}

// Each optional is none if its cell is blank.
pub data Cells { id: Id, from: Id, to: Id, width: Width?, step_count: Size? }

// Of several mistakes in a row, this finds the one whose field comes first.
pub inline fn Cells.read(rows: Sheet, row: Size, columns: Columns) -> Cells fails Mistake {
  Cells {
    id: rows.id(row, columns.id),
    from: rows.id(row, columns.from),
    to: rows.id(row, columns.to),
    width: read_width(rows, row, columns.width),
    step_count: rows.number(row, columns.steps),
  }
}

inline fn read_width(rows: Sheet, row: Size, column: Column) -> Width? fails Mistake {
  number = try rows.number(row, column)
  Width.of(number) else fail rows.too_large(row, column)
}

// Sorts the segments as `sorting.in_parts` does, and refuses the least id that's repeated. Two rows
// for one segment would act as two sidewalks, and the wider would hide the narrower.
pub inline fn in_order_of_id<n, T: Owned>(
  take segments: List<Records<n>>,
  sheets: Sheets,
  source: Source,
  columns: Columns,
  finish: pure fn(Records<n>, [u64]) -> T,
) -> List<T> {
  sorted = sorting.in_parts(
    segments,
    2 * source.piece_size,
    (part, offsets) => (first_repeat(part, offsets), finish(part, offsets)),
  )

  var parts = List<T>()
  for (repeated, part) in take sorted {
    if repeated is some(id) { fail repetition(sheets, source, columns.id, id) }
    parts.push(part)
  }

  parts
}

simd fn first_repeat<n>(part: Records<n>, offsets: [u64]) -> Text? {
  var before = part.id(Size(try offsets.first()))
  for offset in offsets[1..] {
    id = part.id(Size(offset))
    if id.equals(before) { return id.text() }
    before = id
  }

  none
}

// Lines aren't kept with the segments, so this reads the file again to find them.
fn repetition(sheets: Sheets, source: Source, column: Column, id: Str) -> Mistake {
  var first_line: Int? = none
  for piece in sheets.pieces {
    rows = sheets.read(source, piece)
    for row in 0..rows.row_count {
      if rows.id(row, column).bytes() != id.bytes { continue }
      if first_line is some(line) {
        return rows.mistake(row, "segment \"{id}\" is already on line {line}")
      }

      first_line = rows.lines.of_row(row)
    }
  }

  Mistake { line: 1, message: "the file changed while it was being read" }
}
