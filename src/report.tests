// Compares everything that the program writes with what the plain version does.
import ./asking
import ./index { Index }
import ./messy { Files }
import ./plain { Tree }
import ./sheet { Mistake }
import ./source { PieceSize, Source }
import ./sweep { Unmapped }

const demo_segments: Str = embed "../demo/segments.csv"
const demo_places: Str = embed "../demo/places.csv"
const demo_blocks: Str = embed "../demo/blocks.csv"

fn outcome<E>(write: fn() -> List<u8> fails Mistake | E) -> List<u8> {
  write() catch Mistake(e) { "{e.line}: {e.message}".into_bytes() }
}

fn width(bytes: [u8], from: Str, to: Str, piece_size: PieceSize) -> Passage<Text>? {
  sweep.between(Source.of(bytes, piece_size), from, to) catch Unmapped(_) { none }
}

fn expect_same_as_plain(files: Files, chair: ChairWidth, piece_size: PieceSize) {
  bytes = outcome(() => asking.built(files.segments, piece_size))
  expect bytes == outcome(() => Tree.read(files.segments).index())
  tree = Tree.read(files.segments) catch _ { return }

  expect outcome(
    () => asking.cut_off_table(bytes, files.places, files.blocks, chair, piece_size).into_bytes()
  ) == outcome(() => tree.cut_off(files.places, files.blocks, chair).into_bytes())

  for number, corner in files.corners.filter(corner => tree.has_corner(corner)).first_items(4) {
    asked: ChairWidth? = if number == 0 { none } else { chair }
    expect outcome(
      () => copy places(asking.approaches(bytes, files.places, corner, piece_size), asked).bytes()
    ) == outcome(() => tree.places(files.places, corner, asked).into_bytes())
  }

  reach = Index.open(Source.of(bytes))
  for to in files.corners.first_items(20) {
    expect asking.ask(reach, files.corners[0], to) == tree.width(files.corners[0], to)
  }

  for to in files.corners.first_items(4) {
    expect width(bytes, to, files.corners[0], piece_size) == tree.width(to, files.corners[0])
  }
}

fn expect_same_as_library(cell: [u8], width: passage.Width) {
  buffer = Buffer.of(cell)
  (id, limited) = (buffer.whole(), Passage.limited(:step_free(width), buffer.whole()))
  var table = Buffer()
  add_row(edit table, [id, id], limited, "no")
  expect table.whole().text() == escaped_row([id, id], limited, "no")
}

test "a row is written as the csv library would, whatever its ids hold" {
  for byte in u8(' ')..='~' {
    for before in ["", "a", "a ", "a".repeat(31), "a".repeat(32)] {
      expect_same_as_library(concat([before, [byte], "1"]), 0)
    }
  }

  alphabet = "e1 _-./"
  for n in 0..7 * 7 * 7 * 7 {
    cell = [alphabet[n % 7], alphabet[n / 7 % 7], alphabet[n / 49 % 7], alphabet[n / 343]]
    expect_same_as_library(cell, 5 * n)
  }

  for word in ["ID", "ID5", "id", "true", "sep"] {
    expect_same_as_library(word, each(9, 99, 999, 9999))
  }
}

test "the demo town gets the plain version's answers" {
  corners: List<Text> = ["elm-1st", "hill-top", "nowhere", "farm-south"]
  demo = Files { segments: demo_segments, places: demo_places, blocks: demo_blocks, corners }
  expect_same_as_plain(demo, each(1, 815, 915, 916, Int.max_value()), each(7, 1000))
}

test "messy counties get the plain version's answers and mistakes" (seed: u32) {
  expect_same_as_plain(
    messy.files(seed, 1 + seed / 2 % 40),
    900 + seed / 80 % 3 * 15,
    each(1 + seed % 199, 100_000),
  )
}

test "larger messy counties do too" {
  expect_same_as_plain(messy.files(each(0..8), 600), 915, each(300, 5000))
}

test "widths on both sides of each power of ten" {
  expect_same_as_library("a", each(0, 9, 10, 99, 100, 999, 1000, 9999, 10_000, passage.max_width))
}
