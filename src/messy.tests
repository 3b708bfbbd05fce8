// Makes a county's three files as untidily as people do: with ids of every length and alphabet,
// quotes, spaces, blank rows and extra columns, and now and then a mistake.
import random { Rng }

pub data Files { segments: Text, places: Text, blocks: Text, corners: List<Text> }

const prefixes: List<Text> = [
  "",
  "c",
  "SW-00",
  "ave1-st",
  "fourteen-bytes",
  "a prefix of thirty bytes or so",
  "é",
  "Elm, N",
  "=",
  "ID",
  "-",
  "a;+",
  "say \"",
  "\u{feff}",
  "x".repeat(126),
  "y".repeat(253),
  "z".repeat(300),
]

const widths: List<Text> = ["", "0", "900", "900", "915", "0915", "1220", "1220", "250000000"]
const step_counts: List<Text> = ["0", "0", "0", "0", "0", "0", "000000000000", "", "3"]
const notes: List<Text> = ["", "fine", "a\tb", "two\nlines", "\n\n,\r\n", "naïve"]

const bad_cells: List<Text> = [
  "",
  " ",
  "\u{a0}",
  "a\"b",
  "\"open",
  "\"a\"b",
  "a\rb",
  "a,b",
  "a\nb",
  "a\tb",
  "\u{7f}",
  "\u{202e}",
  "9x",
  "250000001",
  "99999999999999999999",
  "0",
  "c1",
]

type Maker { rng: Rng, is_tidy: Bool }

pub fn files(seed: Int, corner_count: Int) -> Files {
  var maker = Maker { rng: random.new(seed), is_tidy: seed % 2 == 0 }
  corners = maker.ids(corner_count)
  place_names = maker.ids(1 + corner_count / 4)

  var segments = List<List<Text>>(), mapped = List<Text>()
  for id in maker.ids(1 + maker.rng.below(2 * corner_count)) {
    (from, to) = (maker.pick(corners), maker.pick(corners))
    width = if maker.one_in(3) { "{maker.rng.below(3000)}" } else { maker.pick(widths) }
    segments.push([id, from, to, width, maker.pick(step_counts)])
    mapped.extend([from, to])
  }

  var places = List<List<Text>>(), blocks = List<List<Text>>()
  for name in place_names {
    for _ in 0..=maker.rng.below(5) { places.push([name, maker.pick(mapped)]) }
  }

  for id in maker.ids(corner_count) {
    blocks.push([id, maker.pick(corners), maker.pick(place_names)])
  }

  Files {
    segments: maker.sheet(["segment", "from", "to", "width_mm", "steps"], segments),
    places: maker.sheet(["place", "corner"], places),
    blocks: maker.sheet(["block", "corner", "place"], blocks),
    corners,
  }
}

fn Maker.one_in(edit self, n: Int) -> Bool { @rng.below(n) == 0 }

fn Maker.is_untidy(edit self) -> Bool { not @is_tidy and @one_in(4) }

fn Maker.pick(edit self, choices: [Text]) -> Text { choices[@rng.below(choices.size)] }

fn Maker.ids(edit self, count: Int) -> List<Text> {
  choices = if @is_tidy { prefixes[..6] } else { prefixes[..] }
  used = [@pick(choices), @pick(choices)]
  suffix = if @one_in(4) { @pick(choices) } else { "" }
  List.filled_by(count, number => "{@pick(used)}{number}{suffix}")
}

fn Maker.sheet(edit self, take heading: List<Text>, take rows: List<List<Text>>) -> Text {
  @rng.shuffle(edit rows)
  rows.insert(0, heading)
  (has_notes, turn, has_mistakes) = (@is_untidy(), @rng.below(2), @one_in(5))
  ending = if @one_in(3) { "\r\n" } else { "\n" }

  var text: Text = if @is_untidy() { "\u{feff}" } else { "" }
  for number, row in rows {
    var cells = row.map(cell => @written(cell))
    if has_notes { cells.push(@written(@pick(notes))) }
    cells.rotate_right(turn)
    if has_mistakes and @rng.below(rows.size) < 2 {
      column = @rng.below(cells.size)
      cells[column] = @pick(bad_cells)
    }

    if @is_untidy() and @one_in(4) { text.add(ending) }
    line = cells.join(",") + ending
    text.add(line)
    if has_mistakes and number > 0 and @one_in(rows.size) { text.add(line) }
    if @one_in(20) {
      text.add(@pick(["", " ", "\u{a0}"]) + ",".repeat(cells.size - 1) + ending)
    }
  }

  if @one_in(3) { text.trim_suffix(ending) } else { text }
}

fn Maker.written(edit self, cell: Str) -> Text {
  padded: Text = if @one_in(12) { @pick([" ", "  ", "\t"]) + cell + @pick(["", " "]) } else { cell }
  needs_quotes = cell.bytes.any(byte => byte is ',' | '"' | '\n')
  if needs_quotes or @is_untidy() { "\"" + padded.replace("\"", "\"\"") + "\"" } else { padded }
}
