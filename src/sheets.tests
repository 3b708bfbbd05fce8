import ./plain_sheet
import ./source { PieceSize }

// Lists each row's line, id and number, and then the first mistake.
fn rows_in(bytes: [u8], piece_size: PieceSize) -> List<Text> {
  var found = List<Text>()
  source = Source.of(bytes, piece_size)
  {
    sheets = Sheets.divide(source)
    (id, number) = (sheets.heading.column("id"), sheets.heading.column("n"))
    for piece in sheets.pieces {
      rows = sheets.read(source, piece)
      for row in 0..rows.row_count {
        found.push(
          "{rows.lines.of_row(row)} {rows.id(row, id).text()} {rows.number(row, number) else -1}"
        )
      }

      if rows.broken_row is some(mistake) { fail mistake }
    }
  } catch Mistake(e) {
    found.push("{e.line}: {e.message}")
  }

  found
}

fn plain_rows_in(text: Str) -> List<Text> {
  var found = List<Text>()
  {
    var rows = plain_sheet.Sheet.open(text)
    (id, number) = (rows.column("id"), rows.column("n"))
    while rows.next() {
      found.push("{rows.line()} {rows.id(id)} {rows.number(number) else -1}")
    }
  } catch e {
    found.push("{e.line}: {e.message}")
  }

  found
}

table Fragment    | text: Str {
  heading         | "id,n\n"
  row             | "corner,1220\n"
  windows_row     | "b,7\r\n"
  quoted_row      | "\"a,\"\"b\",\"\n5\"\n"
  letter          | "x"
  digit           | "9"
  comma           | ","
  quote           | "\""
  feed            | "\n"
  carriage_return | "\r"
  space           | " "
  no_break_space  | "\u{a0}"
  form_feed       | "\u{c}"
  vertical_tab    | "\u{b}"
  null            | "\u{0}"
  delete          | "\u{7f}"
  wide            | "😀"
  mark            | "\u{feff}"
}

test "any mix of rows and scraps is read as the plain reader does, however it's divided" (
  before: List<Fragment>,
  after: List<Fragment>,
  size: u8,
) {
  fragments = before.first_items(size % 3).list() + [Fragment.heading] + after
  text = fragments.map(fragment => fragment.text).join("")
  expect rows_in(text, each(1 + size % 16, 1000)) == plain_rows_in(text)
}

test "so is each pair of scraps, around the heading and in either cell" {
  for a in Fragment.all {
    for b in Fragment.all {
      pair = a.text + b.text
      for text in [
        pair,
        "{pair}id,n\na,1\n",
        "id,n{pair}",
        "id,n\na,1\n{pair}",
        "id,n\n{pair},\n",
        "id,n\na,{pair}\nb,2",
      ] {
        expect rows_in(text, 1000) == plain_rows_in(text)
          and rows_in(text, 2) == plain_rows_in(text)
      }
    }
  }
}

test "a CR or a space is seen wherever it falls in a block of 64 bytes" {
  text = "id,n\n{"x".repeat(each(58..66))}{each(",1\r", ",1\r\n", ",1\r2\n", " ,1", ", 1")}"
  expect rows_in(text, 1000) == plain_rows_in(text)
}

test "a heading that's long, or comes after many blank lines" {
  text = "{"\r\n".repeat(each(0, 128, 300))}id,n,\"{"\n".repeat(each(1, 600))}\"\na,1,\n,,x"
  expect rows_in(text, 100) == plain_rows_in(text)
}

test "tiny cells, of which there are more than there's room for at first" {
  text = "id,n\n" + "a,\n".repeat(300)
  expect rows_in(text, 1000) == plain_rows_in(text)
}

test "every short number, and the bytes on each side of the digits" {
  text = "id,n\n" + List.filled_by(10_001, n => "a,{n}\n").join("")
  expect rows_in(text, 20_000) == plain_rows_in(text)
  for cell in ["/", ":", "1:", "12/4", "123:", "1 2"] {
    expect rows_in("id,n\na,{cell}", 1000) == plain_rows_in("id,n\na,{cell}")
  }
}

test "bytes that aren't UTF-8 are refused, wherever the file is divided" {
  for bad in [[0xf0, 0x9f, 0x98, 'x', 'x'], [0xf0, 0x9f, 0x98, 0x80, 0x80], [u8(0x80); 5]] {
    for piece_size in 1..12 {
      expect rows_in(concat(["id,n\n", bad, ",1\n"]), piece_size) fails NotUtf8 {}
    }
  }
}

// These say what's right without the plain reader, which could share a mistake.
const blank_chars: List<Text> = List
  .filled_by(0x1_0000, n => Char.of(u32(n)))
  .filter_map(char => char.map(found => "{found}"))
  .filter(char => char.is_blank() and char != "\r" and char != "\n")

test "no kind of space around a heading or a cell changes how it's read" {
  (quote, piece_size) = (each("", "\""), each(3, 1000))
  for space in blank_chars {
    for (before, after) in [(space, ""), ("", space), (" {space}{space}", "{space} {space}")] {
      for padded in 0..4 {
        var cells: List<Text> = ["id", "n", "é\u{a0}é", "915"]
        cells[padded] = quote + before + cells[padded] + after + quote
        text = "{cells[0]},{cells[1]}\n{cells[2]},{cells[3]}\n"
        expect rows_in(text, piece_size) == ["2 é\u{a0}é 915"]
      }
    }
  }
}

test "a cell that has only spaces, of any kind, is blank" {
  for space in blank_chars {
    expect rows_in("id,n\na,{space}\n{space} {space},1\n", 1000) == ["2 a -1", "3: id is blank"]
  }
}

table BlankCell | text: Str {
  empty         | ""
  spaces        | " \t"
  wide_space    | "\u{3000}"
  mark          | "\u{feff}"
  empty_quotes  | "\"\""
  quoted_lines  | "\" \n\r\n\""
}

test "blank rows of any length, anywhere, change nothing but the lines' numbers" (
  blank_rows: [List<List<BlankCell>>; 4],
  size: u8,
) {
  ending = each("\n", "\r\n")
  gaps = blank_rows.map(rows => {
    rows.map(row => row.map(cell => cell.text).join(",") + ending).join("")
  })

  first = "{gaps[0]}id,n{ending}{gaps[1]}"
  second = "{first}a,1{ending}{gaps[2]}"
  text = "{second}b,2{ending}{gaps[3].trim_suffix(each("", ending))}"
  expect rows_in(text, each(1 + size % 16, 1000))
    == ["{1 + first.count("\n")} a 1", "{1 + second.count("\n")} b 2"]
}

table OtherHeading | text: Str {
  unnamed          | ""
  space            | " "
  note             | "note"
  capital_note     | "Note "
  quoted           | "\"id,n\""
  longer           | "id2"
}

test "other columns change nothing, whatever they're named and wherever they are" (
  others: [List<OtherHeading>; 3],
) {
  names = others.map(group => group.map(other => Text(other.text)))
  cells = others.map(group => group.map(_ => Text("7")))
  heading = (names[0] + ["id"] + names[1] + ["n"] + names[2]).join(",")
  row = (cells[0] + ["a"] + cells[1] + ["1"] + cells[2]).join(",")
  expect rows_in("{heading}\n{row}\n", each(3, 1000)) == ["2 a 1"]
}

test "a column that's read can't be given twice, since either could be meant" {
  expect rows_in("\nid,n,{each("id", "n", " N", "\"Id\"")}\na,1,2\n", 1000)
    == ["2: two columns have the same name"]
}
