// Reads rows of CSV under a heading that names their columns, and says on which line a mistake is.
//
// Rows without quotes are cut into cells 64 bytes at a time, and left where they are. Anything else
// goes through the csv library, which also words the mistakes.
import csv
import masks
import ./id { Id }

const stride = 64

// What follows the last row. Any byte that means nothing in CSV would do.
const filler: u8 = '.'

pub data Mistake { line: Int, message: Text }

// `text` is the start of the file, up to the end of its first row that isn't blank.
pub type Heading { pub readonly text: Text, names: List<Text>, line: Int }
pub type Column { name: Text, index: Size }

pub fn Heading.read(text: Str) -> Heading fails Mistake {
  var reader = csv.reader(text, ',')
  has_row = next_row(edit reader) catch e { fail from_csv(e, 0) }
  if not has_row { return Heading { text, names: [], line: 1 } }

  names = reader.row.map(name => trim_end(trim_start(name)).lower_ascii())
  Heading { text, names, line: reader.line }
}

// Returns where a file's heading ends, if that's within `start`. A row that isn't valid CSV counts
// as the heading, so that `Heading.read` reports it.
pub fn heading_size(start: [u8]) -> Size? {
  var is_quoted = false, row_start: Size = 0
  for at, byte in start {
    if byte == '"' { is_quoted = not is_quoted }
    if byte != '\n' or is_quoted { continue }
    row = start[row_start..at + 1].utf8_lossy()
    var reader = csv.reader(row, ',')
    is_heading = next_row(edit reader) catch _ { true }
    if is_heading { return at + 1 }
    row_start = at + 1
  }

  none
}

// Goes to the next row that isn't blank. Returns false at the end.
fn next_row(edit reader: csv.Reader) -> Bool fails csv.ParseError {
  while reader.next() {
    if reader.row.any(cell => not cell.is_blank()) { return true }
  }

  false
}

pub fn Heading.column(self, name: Str) -> Column fails Mistake {
  index = @names.find_where(heading => heading == name)
    else fail Mistake { line: @line, message: "there's no column named {name}" }
  if @names[index + 1..].has(name) {
    fail Mistake { line: @line, message: "two columns have the same name" }
  }

  Column { name, index }
}

pub fn Heading.optional_column(self, name: Str) -> Column? fails Mistake {
  if @names.has(name) { @column(name) } else { none }
}

pub fn Heading.next_line(self) -> Int { 1 + @text.count("\n") }

// The line on which each row starts.
pub type Lines = counted_from(Int) | listed(List<Int>)

pub fn Lines.of_row(self, row: Int) -> Int {
  match self {
    :counted_from(first) => first + row
    :listed(lines) => lines[row]
  }
}

// Some rows, without those that a spreadsheet left blank.
pub type Sheet {
  bytes: List<u8>,
  // Where each cell starts, row by row, and then the end. One byte divides a cell from the next.
  starts: List<Size>,
  column_count: Size,
  // If this is true, no cell needs checking for control characters.
  is_printable: Bool,
  // If this is true, no cell starts or ends with a space, or holds any other whitespace.
  is_trimmed: Bool,
  pub readonly row_count: Size,
  pub readonly lines: Lines,
  // What's wrong with the row after the last, if that isn't valid CSV. A mistake in a cell comes
  // earlier in the file, so report this only once the rows have been read.
  pub readonly broken_row: Mistake?,
}

// Room to leave after the rows' bytes, so that `Sheet.read` needn't move them.
pub const spare_room = 1 + stride

// `bytes` has whole rows of UTF-8, which start on `first_line`.
pub fn Sheet.read(heading: Heading, take bytes: List<u8>, first_line: Int) -> Sheet {
  (size, column_count) = (bytes.size, heading.names.size)
  if bytes.last() is some(last) and last is not '\n' | '\r' { bytes.push('\n') }
  end = bytes.size
  bytes.grow_by(stride, filler)

  Cuts { starts, row_count, is_simple, is_printable, is_trimmed } = cut(bytes)
  if is_simple and starts.last() == end and has_full_rows(bytes, starts, row_count, column_count) {
    lines = Lines.counted_from(first_line)
    Sheet {
      bytes,
      starts,
      column_count,
      is_printable,
      is_trimmed,
      row_count,
      lines,
      broken_row: none,
    }
  } else {
    read_by_library(heading, bytes[..size], first_line)
  }
}

// `is_simple` says that there are no quotes, and that each CR comes just before an LF.
data Cuts {
  starts: List<Size>,
  row_count: Size,
  is_simple: Bool,
  is_printable: Bool,
  is_trimmed: Bool,
}

// Cuts at each comma and LF, apart from any in the last `bytes.size % stride` bytes.
simd fn cut(bytes: [u8]) -> Cuts {
  var starts: List<Size> = List.filled(bytes.size / 8 + stride + 1, 0), count: Size = 1
  var row_count: Size = 0, awkward = u64(0), unprintable = u64(0), untrimmed = u64(0)
  var ended_in_return = u64(0), ended_in_space = u64(0), ended_in_cut = u64(1)
  for at in 0..=bytes.size - stride by stride {
    block = bytes[at..at + stride]
    feeds = masks.bitmask_x64(k => block[k] == '\n')
    returns = masks.bitmask_x64(k => block[k] == '\r')
    awkward |= masks.bitmask_x64(k => block[k] == '"')
    awkward |= ((returns <<% 1) | ended_in_return) & ~feeds
    ended_in_return = returns >> 63
    unprintable |= masks.bitmask_x64(k => block[k] -% ' ' > '~' - ' ') & ~(feeds | returns)
    row_count += feeds.count_ones()

    var cuts = masks.bitmask_x64(k => block[k] == ',') | feeds
    spaces = masks.bitmask_x64(k => block[k] == ' ')
    untrimmed |= returns
      | (((cuts <<% 1) | ended_in_cut) & spaces)
      | (((spaces <<% 1) | ended_in_space) & cuts)
    (ended_in_cut, ended_in_space) = (cuts >> 63, spaces >> 63)

    // Starts are stored eight at a time, since a loop over just the real ones is hard to predict.
    if count + stride > starts.size { starts.grow_by(starts.size, 0) }
    var next = count
    count += cuts.count_ones()
    while cuts != 0 {
      edit eight = starts[next..next + 8]
      for k in 0..8 {
        eight[k] = at + 1 + masks.first_set_bit(cuts)
        cuts = masks.clear_first_set_bit(cuts)
      }

      next += 8
    }
  }

  starts.truncate(count)
  Cuts {
    starts,
    row_count,
    is_simple: awkward == 0,
    is_printable: unprintable == 0,
    is_trimmed: unprintable | untrimmed == 0,
  }
}

// Whether each line has a cell for each column, and isn't blank.
fn has_full_rows(bytes: [u8], starts: [Size], row_count: Size, column_count: Size) -> Bool {
  if column_count == 0 or (starts.size - 1) / column_count != row_count { return false }
  for first in 0..row_count * column_count by column_count {
    (start, end) = (starts[first], starts[first + column_count])
    if bytes[end - 1] != '\n' { return false }
    if bytes[start] is not '-'..='~' and is_blank_row(bytes[start..end]) { return false }
  }

  starts.size == row_count * column_count + 1
}

fn is_blank_row(line: [u8]) -> Bool {
  line.split(',').all(cell => cell.utf8()?.is_blank() else false)
}

fn read_by_library(heading: Heading, rows: [u8], first_line: Int) -> Sheet {
  (text, lines_skipped) = (rows.utf8_lossy(), first_line - 1)
  var bytes = List<u8>(), starts: List<Size> = [0], lines = List<Int>(), broken_row: Mistake? = none
  {
    // `csv.reader` would drop a byte-order mark from the start of each piece.
    var reader = csv.reader_with_blank_lines(text, ',')
    while next_row(edit reader) {
      if reader.row.size != heading.names.size {
        fail csv.ParseError { line: reader.line, kind: :wrong_cell_count }
      }

      lines.push(reader.line + lines_skipped)
      for cell in reader.row {
        bytes.extend(cell)
        bytes.push(',')
        starts.push(bytes.size)
      }
    }
  } catch e {
    broken_row = from_csv(e, lines_skipped)
  }

  bytes.grow_by(id.slack, filler)
  Sheet {
    is_printable: bytes.count(byte => byte is not ' '..='~') == 0,
    is_trimmed: false,
    bytes,
    starts,
    column_count: heading.names.size,
    row_count: lines.size,
    lines: :listed(lines),
    broken_row,
  }
}

pub inline fn Sheet.id(self, row: Size, column: Column) -> Id fails Mistake {
  found = @cell(row, column)
  if found.size == 0 or not @is_printable { @check_id(row, column, found.bytes()) }
  found
}

fn Sheet.check_id(self, row: Size, column: Column, bytes: [u8]) fails Mistake {
  if bytes.is_empty() { fail @mistake(row, "{column.name} is blank") }

  // A line break here most likely means that stray quotes have swallowed some rows.
  text = bytes.utf8() else fail @mistake(row, "{column.name} isn't UTF-8")
  if text.chars.any(char => char < ' ' or char.is_unsafe_to_print()) {
    fail @mistake(row, "{column.name} has a control character in it")
  }
}

// Returns none if the cell is blank.
pub inline fn Sheet.number(self, row: Size, column: Column) -> Size? fails Mistake {
  digits = @cell(row, column)
  if digits.size == 0 { return none }
  if digits.size <= 4 and short_number(digits.padded.load_le32(0), digits.size) is some(number) {
    return number
  }

  @long_number(row, column, digits.bytes())
}

// Reads the first `size` bytes of a little-endian word, if they're all digits.
inline fn short_number(word: u32, size: Size) -> Size? {
  require 1 <= size <= 4

  digits = (word ^ 0x3030_3030) <<% (32 - 8 * size)
  if ((digits +% 0x0606_0606) | digits) & 0xf0f0_f0f0 != 0 { return none }
  pairs = (digits *% 10 +% (digits >> 8)) & 0x00ff_00ff
  Int(pairs & 0xff) * 100 + Int(pairs >> 16)
}

fn Sheet.long_number(self, row: Size, column: Column, digits: [u8]) -> Size fails Mistake {
  if not digits.all(byte => byte.is_digit()) {
    shown = digits.utf8_lossy()
    fail @mistake(row, "{column.name} has to be a whole number or blank, not \"{shown}\"")
  }

  if digits.parse_digits(10) is some(number) and Size.of(number) is some(size) { return size }
  fail @too_large(row, column)
}

// Returns the bytes in a column, with one more for each cell.
pub fn Sheet.column_size(self, column: Column) -> Size {
  var size = 0
  for number in column.index..@starts.size - 1 by @column_count {
    size += @starts[number + 1] - @starts[number]
  }

  size
}

pub fn Sheet.too_large(self, row: Size, column: Column) -> Mistake {
  @mistake(row, "{column.name} is too large")
}

pub fn Sheet.mistake(self, row: Size, take message: Text) -> Mistake {
  Mistake { line: @lines.of_row(row), message }
}

// Returns the cell without the spaces around it, or the CR that may end its line.
inline fn Sheet.cell(self, row: Size, column: Column) -> Id {
  number = row * @column_count + column.index
  (start, end) = (@starts[number], @starts[number + 1] - 1)
  whole = Id { padded: @bytes[start..], size: end - start }
  if @is_trimmed { whole } else { trimmed(whole) }
}

inline fn trimmed(cell: Id) -> Id {
  var start: Size = 0, end = cell.size
  while start < end and cell.padded[start] == ' ' { start += 1 }
  while start < end and cell.padded[end - 1] is ' ' | '\r' { end -= 1 }
  rest = Id { padded: cell.padded[start..], size: end - start }
  has_plain_ends =
    start == end or (cell.padded[start] is '!'..='~' and cell.padded[end - 1] is '!'..='~')
  if has_plain_ends { rest } else { fully_trimmed(rest) }
}

fn fully_trimmed(cell: Id) -> Id {
  // The file was UTF-8 when it was divided. If it has changed since, it will be read again.
  text = cell.bytes().utf8() else return cell
  rest = trim_start(text)
  Id { padded: cell.padded[text.size - rest.size..], size: trim_end(rest).size }
}

// These drop all that `is_blank` counts, such as no-break and zero-width spaces. `Str.trim` would
// leave those, and two ids that look the same would differ.
fn trim_start(text: Str) -> Str {
  var rest = text
  while not rest.is_empty() and rest.first_chars(1).is_blank() { _ = rest.next_char() }
  rest
}

fn trim_end(text: Str) -> Str {
  var rest = text
  loop {
    var shorter = rest
    if shorter.next_back() is none or not rest[shorter.size..].is_blank() { return rest }
    rest = shorter
  }
}

fn from_csv(e: csv.ParseError, lines_skipped: Int) -> Mistake {
  Mistake { line: e.line + lines_skipped, message: "{e.kind.message()}" }
}
