// Reads the county's sidewalk segments.
import ./key
import ./passage { Clearance, Width }
import ./sheet { Column, Mistake, Sheet }

// `from` and `to` are places in the survey's list of corners.
pub data Segment { id: Text, from: u32, to: u32, clearance: Clearance, line: Int }

// The corners are in the order that they were first seen, and the segments are sorted by id.
pub type Survey { pub readonly corners: List<Text>, pub readonly segments: List<Segment> }

pub fn Survey.read(text: Str) -> Survey fails Mistake {
  var rows = Sheet.open(text)
  (id, from, to) = (rows.column("segment"), rows.column("from"), rows.column("to"))
  (width, steps) = (rows.column("width_mm"), rows.column("steps"))

  var corners = Map<Text, u32>(), segments = List<Segment>()
  while rows.next() {
    if segments.size == key.max_segments { fail rows.mistake("there are too many segments") }
    segments.push(Segment {
      id: rows.id(id),
      from: corner_number(edit corners, rows.id(from)),
      to: corner_number(edit corners, rows.id(to)),
      clearance: Clearance.of(read_width(rows, width), rows.number(steps)),
      line: rows.line(),
    })
  }

  segments.sort_by(segment => segment.id[..])
  refuse_repeated_ids(segments)
  Survey { corners: corners.keys(), segments }
}

fn corner_number(edit corners: Map<Text, u32>, id: Str) -> u32 {
  corners.get_or_insert(id, u32(corners.size))
}

fn read_width(rows: Sheet, column: Column) -> Width? fails Mistake {
  number = try rows.number(column)
  Width.of(number) else fail rows.too_large(column)
}

// Two rows for one segment would act as two sidewalks, and the wider would hide the narrower.
fn refuse_repeated_ids(sorted: [Segment]) fails Mistake {
  for i in 1..sorted.size {
    if sorted[i].id == sorted[i - 1].id {
      message = "segment \"{sorted[i].id}\" is already on line {sorted[i - 1].line}"
      fail Mistake { line: sorted[i].line, message }
    }
  }
}
