// Reads the survey as one chair finds it: regions that the chair can get around in, and the repairs
// that would join them.
import graph { UnionFind }
import ./id { Id }
import ./id_table { IdTable }
import ./passage { ChairWidth }
import ./records { Records }
import ./repair { Cost, Need, Repair, Work, all_work, keep_to }
import ./segment_rows { Cells, Columns }
import ./sheet { Column, Mistake, Sheet }
import ./sheets { Sheets }
import ./source { Source }

// Regions and repairs are numbered by going through the segments in order of id. So nothing that's
// worked out from them can depend on the order of the survey's rows.
pub type Sidewalks {
  corners: IdTable,
  region_by_corner: List<u32>,
  pub readonly region_count: Size,
  pub readonly repairs: List<Repair>,
  pub readonly has_cost_column: Bool,
}

// In these, `from` and `to` are corners.
data Segment { from: u32, to: u32, need: Need }
data Link { from: u32, to: u32, is_passable: Bool }
data Repairable { id: Text, from: u32, to: u32, work: Work, cost: Cost }

// Some of the segments in order of id. Each is a link, and those that can be repaired are listed
// again.
data Part { links: List<Link>, repairables: List<Repairable> }

pub fn Sidewalks.read(source: Source, chair: ChairWidth, allowed: Work = all_work) -> Sidewalks {
  claim if succeeds { keep_to(result.repairs, allowed) }

  sheets = Sheets.divide(source)
  columns = Columns.of(sheets.heading)
  cost_column = sheets.heading.optional_column("cost")

  var corners = IdTable(), segments = List<Segment>(), ids = List<Records<1>>()
  for piece in sheets.pieces {
    rows = sheets.read(source, piece)
    corners.make_room(
      2 * rows.row_count,
      rows.column_size(columns.from) + rows.column_size(columns.to),
    )

    var own_ids = Records<1>.new(rows.column_size(columns.id) + 4 * rows.row_count)
    for row in 0..rows.row_count {
      cells = Cells.read(rows, row, columns)
      cost: Cost? = if cost_column is some(column) { read_cost(rows, row, column) } else { 1 }
      own_ids.push(cells.id, [u32(segments.size)])
      segments.push(Segment {
        from: number_corner(edit corners, cells.from),
        to: number_corner(edit corners, cells.to),
        need: Need.of(cells.width, cells.step_count, cost, chair),
      })
    }

    if rows.broken_row is some(mistake) { fail mistake }
    ids.push(own_ids)
  }

  parts = segment_rows.in_order_of_id(ids, sheets, source, columns, (part, offsets) => {
    sorted_part(part, offsets, segments)
  })

  (region_by_corner, region_count) = number_regions(parts, corners.ids.count)
  Sidewalks {
    repairs: repairs_of(parts, region_by_corner, allowed),
    corners,
    region_by_corner,
    region_count,
    has_cost_column: cost_column is not none,
  }
}

// Returns none if no segment ends at the corner.
pub fn Sidewalks.region_of(self, corner: Id) -> u32? {
  @region_by_corner[try @corners.find(corner)]
}

fn number_corner(edit corners: IdTable, corner: Id) -> u32 {
  corners.find_or_add(corner, corner.hash(), u32(corners.ids.count))
}

fn read_cost(rows: Sheet, row: Size, column: Column) -> Cost? fails Mistake {
  number = try rows.number(row, column)
  if number == 0 { fail rows.mistake(row, "cost has to be at least 1") }
  Cost.of(number) else fail rows.too_large(row, column)
}

// Each record has its segment's place in `in_file_order`.
fn sorted_part(records: Records<1>, offsets: [u64], in_file_order: [Segment]) -> Part {
  var part = Part { links: [], repairables: [] }
  part.links.reserve_exact(offsets.size)
  for offset in offsets {
    Segment { from, to, need } = in_file_order[records.field(Size(offset), 0)]
    part.links.push(Link { from, to, is_passable: need is :nothing })
    if need is :repair(work, cost) {
      part.repairables.push(Repairable {
        id: records.id(Size(offset)).text(),
        from,
        to,
        work,
        cost,
      })
    }
  }

  part
}

// Returns each corner's region, and how many regions there are.
fn number_regions(parts: [Part], corner_count: Size) -> (List<u32>, Size) {
  var joined = UnionFind()
  for part in parts {
    for link in part.links {
      if link.is_passable { _ = joined.union(link.from, link.to) }
    }
  }

  roots = List.filled_by(corner_count, corner => u32(joined.find(corner)))
  var numbers: List<u32?> = List.filled(corner_count, none), count: Size = 0
  for part in parts {
    for link in part.links {
      for corner in [link.from, link.to] {
        if numbers[roots[corner]] is not none { continue }
        numbers[roots[corner]] = u32(count)
        count += 1
      }
    }
  }

  (roots.map(root => numbers[root] else panic("a segment ends at each corner")), count)
}

// Work within one region could never help, so it's left out. So is a segment whose work isn't all
// allowed, since the chair still wouldn't fit it after the part that is.
fn repairs_of(take parts: List<Part>, region_by_corner: [u32], allowed: Work) -> List<Repair> {
  claim keep_to(result, allowed)

  var repairs = List<Repair>()
  for part in take parts {
    for segment in take part.repairables {
      (from, to) = (region_by_corner[segment.from], region_by_corner[segment.to])
      if from == to or not allowed.covers(segment.work) { continue }
      repairs.push(Repair { id: take segment.id, from, to, work: segment.work, cost: segment.cost })
    }
  }

  repairs
}
