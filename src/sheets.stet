// Divides a CSV file into pieces of whole rows, so that each core can read its own as a sheet.
import cores
import io
import masks
import ./sheet { Heading, Mistake, Sheet }
import ./source { Source }

pub data NotUtf8 {}

pub type Piece { start: Size, end: Size, first_line: Int }
pub data Sheets { heading: Heading, pieces: List<Piece>, line_count: Size }

// Whether an LF ends a row depends on how many quotes come before it in the whole file. So the
// cores first survey a stretch each, and note its first row's end for both cases.
data Stretch {
  has_odd_quotes: Bool,
  line_count: Int,
  end_if_unquoted: RowEnd?,
  end_if_quoted: RowEnd?,
}

// Both are counted from the start of the stretch, up to and including the LF.
data RowEnd { size: Size, line_count: Int }

pub fn Sheets.divide(source: Source) -> Sheets fails NotUtf8 | Mistake | io.Error {
  starts = List.filled_by(source.size.ceil_div(source.piece_size), n => n * source.piece_size)
  stretches = cores.map(starts, start => read_stretch(source, start))

  var pieces = List<Piece>(), last = Piece { start: 0, end: source.size, first_line: 1 }
  var is_quoted = false, line = 1
  for number, stretch in stretches {
    row_end = if is_quoted { stretch.end_if_quoted } else { stretch.end_if_unquoted }
    if number > 0 and row_end is some(found) {
      boundary = starts[number] + found.size
      pieces.push(Piece { ..last, end: boundary })
      last = Piece { start: boundary, end: source.size, first_line: line + found.line_count }
    }

    is_quoted = is_quoted != stretch.has_odd_quotes
    line += stretch.line_count
  }

  pieces.push(last)
  heading = take_heading(source, edit pieces)
  Sheets { heading, pieces, line_count: line - 1 }
}

fn take_heading(source: Source, edit pieces: List<Piece>) -> Heading {
  var start = source.read(0, min(256, source.size))
  while start.size < source.size and sheet.heading_size(start) is none {
    start = source.read(0, min(2 * start.size, source.size))
  }

  heading = Heading.read(start[..sheet.heading_size(start) else start.size].utf8_lossy())
  pieces.retain(piece => piece.end > heading.text.size)
  if edit pieces.first() is some(first) {
    (first.start, first.first_line) = (heading.text.size, heading.next_line())
  }

  heading
}

pub fn Sheets.read(self, source: Source, piece: Piece) -> Sheet fails io.Error {
  size = piece.end - piece.start
  var bytes = List.filled(size + sheet.spare_room, u8(0))
  bytes.truncate(size)
  source.read_into(piece.start, edit bytes)
  Sheet.read(@heading, bytes, piece.first_line)
}

// The most bytes that can follow a character's first.
const max_continuation = 3

fn read_stretch(source: Source, start: Size) -> Stretch {
  size = min(source.piece_size, source.size - start)
  bytes = source.read(start, min(start + size + max_continuation, source.size))

  // A character belongs to the stretch that it starts in.
  first = if start == 0 { 0 } else { next_character(bytes, 0) }
  if bytes[first..next_character(bytes, size)].utf8() is none { fail NotUtf8 {} }

  (quote_count, line_count) = count_quotes_and_lines(bytes[..size])
  Stretch {
    has_odd_quotes: quote_count % 2 == 1,
    line_count,
    end_if_unquoted: first_row_end(bytes[..size], false),
    end_if_quoted: if quote_count > 0 { first_row_end(bytes[..size], true) } else { none },
  }
}

fn next_character(bytes: [u8], from: Size) -> Size {
  var at = from
  while at < min(from + max_continuation, bytes.size) and bytes[at] & 0xc0 == 0x80 { at += 1 }
  at
}

simd fn count_quotes_and_lines(bytes: [u8]) -> (Int, Int) {
  tail = bytes.last_items(bytes.size % 64)
  var quotes = tail.count(byte => byte == '"'), lines = tail.count(byte => byte == '\n')
  for at in 0..=bytes.size - 64 by 64 {
    block = bytes[at..at + 64]
    quotes += masks.bitmask_x64(k => block[k] == '"').count_ones()
    lines += masks.bitmask_x64(k => block[k] == '\n').count_ones()
  }

  (quotes, lines)
}

fn first_row_end(bytes: [u8], starts_quoted: Bool) -> RowEnd? {
  var is_quoted = starts_quoted, line_count = 0
  for at, byte in bytes {
    if byte == '"' { is_quoted = not is_quoted }
    if byte != '\n' { continue }
    line_count += 1
    if not is_quoted { return RowEnd { size: at + 1, line_count } }
  }

  none
}
