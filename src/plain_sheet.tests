// The plain way to read a CSV file, a row at a time, which sheet.stet has to agree with.
import csv
import ./sheet { Mistake }

pub type Sheet { reader: csv.Reader, names: List<Text> = [] }
pub type Column { name: Text, index: Int }

pub fn Sheet.open(text: Str) -> Sheet fails Mistake {
  var rows = Sheet { reader: csv.reader(text, ',') }
  if not rows.next() { return Sheet { reader: csv.reader("", ',') } }
  rows.names = rows.reader.row.map(cell => trim(cell).lower_ascii())
  rows
}

pub fn Sheet.column(self, name: Str) -> Column fails Mistake {
  index = @names.find_where(heading => heading == name)
    else fail @mistake("there's no column named {name}")
  if @names.count(heading => heading == name) > 1 {
    fail @mistake("two columns have the same name")
  }

  Column { name, index }
}

// Goes to the next row, past any that a spreadsheet left blank. Returns false at the end.
pub fn Sheet.next(edit self) -> Bool fails Mistake {
  loop {
    has_row = @reader.next() catch e { fail from_csv(e) }
    if not has_row { return false }
    if @reader.row.all(cell => cell.is_blank()) { continue }
    if @names.is_empty() or @reader.row.size == @names.size { return true }
    fail @mistake("a row has a different number of cells than the header")
  }
}

pub fn Sheet.line(self) -> Int { @reader.line }

pub fn Sheet.id(self, column: Column) -> Text fails Mistake {
  id = @cell(column)
  if id.is_empty() { fail @mistake("{column.name} is blank") }

  // A line break here most likely means that stray quotes have swallowed some rows.
  if id.chars.any(char => char < ' ' or char.is_unsafe_to_print()) {
    fail @mistake("{column.name} has a control character in it")
  }

  id
}

// Returns none if the cell is blank.
pub fn Sheet.number(self, column: Column) -> Size? fails Mistake {
  digits = @cell(column)
  if digits.is_empty() { return none }
  if not digits.bytes.all(byte => byte.is_digit()) {
    fail @mistake("{column.name} has to be a whole number or blank, not \"{digits}\"")
  }

  if digits.parse_digits(10) is some(number) and Size.of(number) is some(size) { return size }
  fail @too_large(column)
}

pub fn Sheet.too_large(self, column: Column) -> Mistake { @mistake("{column.name} is too large") }

pub fn Sheet.mistake(self, take message: Text) -> Mistake { Mistake { line: @line(), message } }

fn Sheet.cell(self, column: Column) -> Text { trim(@reader.row[column.index]) }

fn trim(text: Str) -> Text {
  chars = text.char_list().map(char => "{char}")
  first = chars.find_where(char => not char.is_blank()) else return ""
  last = chars.find_last_where(char => not char.is_blank()) else first
  chars[first..last + 1].join("")
}

fn from_csv(e: csv.ParseError) -> Mistake {
  Mistake { line: e.line, message: "{e.kind.message()}" }
}
