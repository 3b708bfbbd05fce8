// Reads the county's sidewalk segments.
import cores
import parallel
import ./id_table
import ./key { Grade }
import ./names { Run }
import ./numbering { Mentions, Numbering, Numbers }
import ./passage { Clearance }
import ./records { Records }
import ./schedule { Edge, Edges }
import ./segment_rows { Cells, Columns }
import ./sheet { Mistake, Sheet }
import ./sheets { Sheets }
import ./sorting
import ./source { Source }

// A corner's id is only held more than once until the end of the round that read it.
const pieces_per_round = 32

// The fields of a segment's record.
const from_field = 0
const to_field = 1
const grade_field = 2

// Each of its lists is in parts, as the cores made them.
pub data Survey {
  corner_ids: List<Run>,  // In order.
  corners_by_id: List<List<u32>>,
  corners_as_seen: List<List<u32>>,
  corner_limit: Size,      // Every corner's number is below this.
  segment_ids: List<Run>,  // In order of id, which is also the order of their numbers.
  edges: List<Edges>,
  counts: Counts,
}

pub data Counts { corners: Int, segments: Int, with_steps: Int, unmeasured: Int }

// The rows of one piece, as far as its first mistake. Their corners are tickets for `mentions`.
data Batch { segments: Records<3>, mentions: Mentions, mistake: Mistake? }

data Corners { ids: Run, numbers: List<u32> }
data Segments { ids: Run, edges: Edges, with_steps: Int, unmeasured: Int }

pub fn Survey.read(source: Source, max_segments: Size = key.max_segments) -> Survey {
  sheets = Sheets.divide(source)
  columns = Columns.of(sheets.heading)

  // Most corners have four segments, and a segment has two corners.
  var numbering = Numbering(min(sheets.line_count / 2, source.size / id_table.max_guessed_size))
  var blocks = List<Records<3>>(), corners_as_seen = List<List<u32>>()
  var count = 0
  for round in sheets.pieces.chunks(pieces_per_round) {
    batches = cores.map(round, piece => read_batch(sheets.read(source, piece), columns))
    var segments = List<Records<3>>(), mentions = List<Mentions>()
    for k, batch in take batches {
      if count + batch.segments.count > max_segments {
        fail sheets.read(source, round[k])
          .mistake(max_segments - count, "there are too many segments")
      }

      if batch.mistake is some(mistake) { fail mistake }
      count += batch.segments.count
      segments.push(take batch.segments)
      mentions.push(take batch.mentions)
    }

    numbers = numbering.add(mentions)
    var seen = List.filled(segments.size, List<u32>())
    parallel.each_index(segments.size, k => {
      seen[k] = redeem_tickets(edit segments[k], numbers[k])
    })

    blocks.append(segments)
    corners_as_seen.append(seen)
  }

  corner_limit = numbering.limit()
  corners = sorting.in_parts(numbering.into_records(), 2 * source.piece_size, sorted_corners)
  parts = segment_rows.in_order_of_id(blocks, sheets, source, columns, sorted_segments)

  counts = Counts {
    corners: corners.sum(part => part.numbers.size),
    segments: count,
    with_steps: parts.sum(part => part.with_steps),
    unmeasured: parts.sum(part => part.unmeasured),
  }

  var segment_ids = List<Run>(), edges = List<Edges>()
  for part in take parts {
    segment_ids.push(take part.ids)
    edges.push(take part.edges)
  }

  var corner_ids = List<Run>(), corners_by_id = List<List<u32>>()
  for part in take corners {
    corner_ids.push(take part.ids)
    corners_by_id.push(take part.numbers)
  }

  Survey { corner_ids, corners_by_id, corners_as_seen, corner_limit, segment_ids, edges, counts }
}

simd fn read_batch(rows: Sheet, columns: Columns) -> Batch {
  var segments = Records<3>.new(rows.column_size(columns.id) + 12 * rows.row_count)
  var mentions = Mentions(rows.column_size(columns.from) + rows.column_size(columns.to))
  var mistake = rows.broken_row
  {
    for row in 0..rows.row_count {
      cells = Cells.read(rows, row, columns)
      (from, to) = (mentions.add(cells.from), mentions.add(cells.to))
      grade = key.grade_of(Clearance.of(cells.width, cells.step_count))
      segments.push(cells.id, [from, to, grade])
    }
  } catch e {
    mistake = e
  }

  Batch { segments, mentions, mistake }
}

// Puts each corner's number in place of its ticket, and returns the corners that are new.
fn redeem_tickets(edit segments: Records<3>, numbers: Numbers) -> List<u32> {
  numbers.prefetch()
  var new_corners = List.filled(2 * segments.count, u32(0)), new_count = 0, at: Size = 0
  for _ in 0..segments.count {
    for field in from_field..=to_field {
      corner = numbers.of_ticket(segments.field(at, field))
      segments.set_field(at, field, corner.number)
      new_corners[new_count] = corner.number
      new_count += Int(corner.is_first_mention)
    }

    at = segments.after(at)
  }

  copy new_corners[..new_count]
}

fn sorted_corners(part: Records<1>, offsets: [u64]) -> Corners {
  Corners {
    ids: Run.of(offsets.size, k => part.id(Size(offsets[k]))),
    numbers: offsets.map(at => part.field(Size(at), 0)),
  }
}

fn sorted_segments(part: Records<3>, offsets: [u64]) -> Segments {
  edges = offsets.map(offset => {
    at = Size(offset)
    Edge {
      from: part.field(at, from_field),
      to: part.field(at, to_field),
      grade: Grade(part.field(at, grade_field)),
    }
  })

  Segments {
    ids: Run.of(offsets.size, k => part.id(Size(offsets[k]))),
    edges: Edges(edges),
    with_steps: edges.count(edge => edge.grade == key.grade_of(:steps)),
    unmeasured: edges.count(edge => edge.grade == key.grade_of(:unmeasured)),
  }
}
