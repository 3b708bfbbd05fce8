// Reads the county's sidewalk segments.
import ./key
import ./passage { Clearance, Width }
import ./sheet { Column, Mistake, Sheet }
import ./sheets { Sheets }
import ./source { Source }

// `from` and `to` are places in the survey's list of corners.
pub data Segment { id: Text, from: u32, to: u32, clearance: Clearance, line: Int }

// The corners are in the order that they were first seen, and the segments are sorted by id.
pub type Survey { pub readonly corners: List<Text>, pub readonly segments: List<Segment> }

pub fn Survey.read(source: Source) -> Survey {
  sheets = Sheets.divide(source)
  heading = sheets.heading
  (id, from, to) = (heading.column("segment"), heading.column("from"), heading.column("to"))
  (width, steps) = (heading.column("width_mm"), heading.column("steps"))

  var corners = Map<Text, u32>(), segments = List<Segment>()
  for piece in sheets.pieces {
    rows = sheets.read(source, piece)
    for row in 0..rows.row_count {
      if segments.size == key.max_segments { fail rows.mistake(row, "there are too many segments") }
      segments.push(Segment {
        id: rows.id(row, id).text(),
        from: corner_number(edit corners, rows.id(row, from).text()),
        to: corner_number(edit corners, rows.id(row, to).text()),
        clearance: Clearance.of(read_width(rows, row, width), rows.number(row, steps)),
        line: rows.lines.of_row(row),
      })
    }

    if rows.broken_row is some(mistake) { fail mistake }
  }

  segments.sort_by(segment => segment.id[..])
  refuse_repeated_ids(segments)
  Survey { corners: corners.keys(), segments }
}

fn corner_number(edit corners: Map<Text, u32>, id: Str) -> u32 {
  corners.get_or_insert(id, u32(corners.size))
}

fn read_width(rows: Sheet, row: Size, column: Column) -> Width? fails Mistake {
  number = try rows.number(row, column)
  Width.of(number) else fail rows.too_large(row, column)
}

// Two rows for one segment would act as two sidewalks, and the wider would hide the narrower.
fn refuse_repeated_ids(sorted: [Segment]) fails Mistake {
  for i in 1..sorted.size {
    if sorted[i].id == sorted[i - 1].id {
      message = "segment \"{sorted[i].id}\" is already on line {sorted[i - 1].line}"
      fail Mistake { line: sorted[i].line, message }
    }
  }
}
