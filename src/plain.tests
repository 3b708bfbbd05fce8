// The program written plainly, on one core and with lists and maps. The real one has to write the
// same index, print the same reports and find the same mistakes, down to how ties are broken.
import crc
import csv
import cursor
import leb128
import ./key
import ./packed { Value }
import ./passage { ChairWidth, Clearance, Passage, Width }
import ./plain_sheet { Sheet }
import ./sheet { Mistake }

data Segment { id: Text, from: Int, to: Int, clearance: Clearance, line: Int }
data Entrance { corner: Text, position: Int }

pub type Tree { positions: Map<Text, Int>, segment_ids: List<Text>, keys: List<Value> }

pub fn Tree.read(text: Str) -> Tree {
  (corners, segments) = read_survey(text)

  // Each row is kept under its first corner. Each of its other corners has a segment before it.
  var rows = List.filled_by(corners.size, corner => List.filled(1, corner))
  var first_of = List.filled_by(corners.size, corner => corner), joins = List<(Int, Int)>()
  by_grade =
    segments.sorted_indexes((a, b) => key.grade_of(a.clearance) < key.grade_of(b.clearance))
  for number in reverse by_grade {
    segment = segments[number]
    (a, b) = (first_of[segment.from], first_of[segment.to])
    if a == b { continue }
    (left, right) = if rows[a].size >= rows[b].size { (a, b) } else { (b, a) }
    moved = rows[right].take()
    for corner in moved { first_of[corner] = left }
    rows[left].append(moved)
    joins.push((number, right))
  }

  var positions = Map<Text, Int>(), segment_ids = List<Text>()
  for position, corner in rows.flatten() { positions[corners[corner]] = position }
  var keys: List<Value> = List.filled(max(corners.size - 1, 0), key.unconnected)
  for (number, corner) in joins.sorted() {
    grade = key.grade_of(segments[number].clearance)
    position = positions.get(corners[corner]) else panic("each corner is in a row")
    keys[position - 1] = key.encode(grade, segment_ids.size, joins.size)
    segment_ids.push(segments[number].id)
  }

  Tree { positions, segment_ids, keys }
}

// Returns the corners in the order that they're first seen, and the segments sorted by id.
fn read_survey(text: Str) -> (List<Text>, List<Segment>) {
  var rows = Sheet.open(text)
  (id, from, to) = (rows.column("segment"), rows.column("from"), rows.column("to"))
  (width, steps) = (rows.column("width_mm"), rows.column("steps"))

  var corners = Map<Text, Int>(), segments = List<Segment>()
  while rows.next() {
    segments.push(Segment {
      id: rows.id(id),
      from: corner_number(edit corners, rows.id(from)),
      to: corner_number(edit corners, rows.id(to)),
      clearance: Clearance.of(
        rows.number(width).map(number => Width.of(number) else fail rows.too_large(width)),
        rows.number(steps),
      ),
      line: rows.line(),
    })
  }

  segments.sort_by(segment => segment.id[..])
  for i in 1..segments.size {
    if segments[i].id == segments[i - 1].id {
      message = "segment \"{segments[i].id}\" is already on line {segments[i - 1].line}"
      fail Mistake { line: segments[i].line, message }
    }
  }

  (corners.keys(), segments)
}

fn corner_number(edit corners: Map<Text, Int>, id: Str) -> Int {
  corners.get_or_insert(id, corners.size)
}

pub fn Tree.index(self) -> List<u8> {
  corners = @positions.entry_list().sorted_by(entry => entry.key[..])
  var output = copy "STEPFRE1".bytes
  write_names(corners.map(entry => entry.key), edit output)
  packed.write(corners.map(entry => Value(entry.value)), edit output)
  write_names(@segment_ids, edit output)
  write_range_min(@keys, edit output)
  output.put_le32(crc.crc32c(0, output))
  output
}

pub fn write_names(names: [Text], edit output: List<u8>) {
  var bucket_starts = List<Value>(), entries = List<u8>()
  for number, name in names {
    var shared_size = 0
    if number % 16 == 0 {
      bucket_starts.push(entries.size)
    } else {
      shared_size = name.bytes.common_prefix(names[number - 1]).size
    }

    leb128.put(edit entries, u64(shared_size))
    cursor.put_length_prefixed(edit entries, name.bytes[shared_size..])
  }

  output.put_le32(u32(names.size))
  packed.write(bucket_starts, edit output)
  cursor.put_length_prefixed(edit output, entries)
}

pub fn write_range_min(values: [Value], edit output: List<u8>) {
  packed.write(values, edit output)

  var level: List<Value> = List.filled_by(values.size / 64, block => {
    values[block * 64..(block + 1) * 64].min() else panic("a block isn't empty")
  })

  var span = 1
  while not level.is_empty() {
    packed.write(level, edit output)
    next_size = max(level.size - span, 0)
    for block in 0..next_size { level[block] = min(level[block], level[block + span]) }
    level.truncate(next_size)
    span *= 2
  }
}

pub fn Tree.has_corner(self, corner: Str) -> Bool { @positions.has(corner) }

pub fn Tree.width(self, from: Str, to: Str) -> Passage<Text>? {
  @passage(try @positions.get(from), try @positions.get(to))
}

fn Tree.worst_key(self, from: Int, to: Int) -> Value? { @keys[min(from, to)..max(from, to)].min() }

fn Tree.passage(self, from: Int, to: Int) -> Passage<Text> {
  worst = @worst_key(from, to) else return :same_corner
  (clearance, segment) = key.decode(worst, @segment_ids.size) else return :unconnected
  :limited(clearance, @segment_ids[segment])
}

fn Tree.read_places(self, text: Str) -> Map<Text, List<Entrance>> {
  var rows = Sheet.open(text), places = Map<Text, List<Entrance>>()
  (place_column, corner_column) = (rows.column("place"), rows.column("corner"))
  while rows.next() {
    corner = rows.id(corner_column)
    position =
      @positions.get(corner) else fail rows.mistake("no segment ends at corner \"{corner}\"")
    places.get_or_insert(rows.id(place_column), []).push(Entrance { corner, position })
  }

  places
}

fn Tree.best_entrance(self, entrances: [Entrance], from: Int) -> Entrance {
  sorted = entrances.sorted_by(entrance => entrance.position)
  after = sorted.count(entrance => entrance.position < from)
  nearest = sorted[max(after - 1, 0)..min(after + 1, sorted.size)]
  nearest.max_by(entrance => @worst_key(from, entrance.position) else packed.max_value)
    else panic("a place has an entrance")
}

pub fn Tree.places(self, text: Str, corner: Str, chair: ChairWidth?) -> Text {
  places = @read_places(text)
  from = @positions.get(corner) else panic("the caller checks the corner")
  var output = csv.Writer.for_people(',', line_ending: :lf)
  for cell in ["place", "entrance", "limit", "width_mm", "segment"] { output.write_cell(cell) }
  if chair is not none { output.write_cell("fits") }
  output.end_row()

  for name, entrances in places {
    best = @best_entrance(entrances, from)
    passage = @passage(from, best.position)
    for cell in [name, best.corner] { output.write_cell(cell) }
    for cell in limit_cells(passage) { output.write_cell(cell) }
    if chair is some(width) {
      output.write_cell(if passage.fits(width) { "yes" } else { "no" })
    }

    output.end_row()
  }

  output.take_text()
}

pub fn Tree.cut_off(self, places_text: Str, blocks: Str, chair: ChairWidth) -> Text {
  places = @read_places(places_text)
  var output = csv.Writer.for_people(',', line_ending: :lf), rows = Sheet.open(blocks)
  output.write_row(["block", "corner", "place", "limit", "width_mm", "segment"])
  block_column = rows.column("block")
  (corner_column, place_column) = (rows.column("corner"), rows.column("place"))

  while rows.next() {
    (block, corner, name) = (rows.id(block_column), rows.id(corner_column), rows.id(place_column))
    entrances = places.get(name) else fail rows.mistake("there's no polling place named \"{name}\"")
    passage =
      @positions.get(corner).map(from => @passage(from, @best_entrance(entrances, from).position))
    if passage is some(best) and best.fits(chair) { continue }
    for cell in [block, corner, name] { output.write_cell(cell) }
    for cell in limit_cells(passage) { output.write_cell(cell) }
    output.end_row()
  }

  output.take_text()
}

fn limit_cells(passage: Passage<Text>?) -> List<Text> {
  match passage else return ["unmapped", "", ""] {
    :same_corner => ["none", "", ""]
    :limited(:step_free(width), segment) => ["width", "{width}", segment]
    :limited(:unmeasured, segment) => ["unmeasured", "", segment]
    :limited(:steps, segment) => ["steps", "", segment]
    :unconnected => ["unconnected", "", ""]
  }
}
