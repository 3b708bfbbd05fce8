// Compares everything that the program writes with what the plain version does.
import ./messy { Files }
import ./plain { Tree }
import ./sheet { Mistake }
import ./source { PieceSize }
import ./survey { Survey }

const demo_segments: Str = embed "../demo/segments.csv"
const demo_places: Str = embed "../demo/places.csv"
const demo_blocks: Str = embed "../demo/blocks.csv"

fn outcome<E>(write: fn() -> List<u8> fails Mistake | E) -> List<u8> {
  write() catch Mistake(e) { "{e.line}: {e.message}".into_bytes() }
}

fn expect_same_as_plain(files: Files, chair: ChairWidth, piece_size: PieceSize) {
  bytes = outcome(
    () => index.build(Survey.read(Source.of(files.segments.bytes, piece_size)), piece_size / 50)
      .flatten()
  )
  expect bytes == outcome(() => Tree.read(files.segments).index())
  tree = Tree.read(files.segments) catch _ { return }
  reach = Index.open(Source.of(bytes))

  expect outcome(() => {
    cut_off(
      reach,
      polling.read_places(Source.of(files.places.bytes), reach),
      Source.of(files.blocks.bytes),
      chair,
    ).into_bytes()
  }) == outcome(() => tree.cut_off(files.places, files.blocks, chair).into_bytes())

  for number, corner in files.corners.first_items(4) {
    expect (reach.position(corner) is not none) == tree.has_corner(corner)
    from = reach.position(corner) else continue
    asked: ChairWidth? = if number == 0 { none } else { chair }
    expect outcome(() => {
      places(reach, polling.read_places(Source.of(files.places.bytes), reach), from, asked)
        .into_bytes()
    }) == outcome(() => tree.places(files.places, corner, asked).into_bytes())
  }
}

test "the demo town gets the plain version's answers" {
  corners: List<Text> = ["elm-1st", "hill-top", "nowhere", "farm-south"]
  demo = Files { segments: demo_segments, places: demo_places, blocks: demo_blocks, corners }
  expect_same_as_plain(demo, each(1, 815, 915, 916, Int.max_value()), each(7, 1000))
}

test "messy counties get the plain version's answers and mistakes" (seed: u32) {
  expect_same_as_plain(
    messy.files(seed, 1 + seed / 2 % 40),
    900 + seed / 80 % 3 * 15,
    each(1 + seed % 199, 100_000),
  )
}

test "larger messy counties do too" {
  expect_same_as_plain(messy.files(each(0..8), 600), 915, each(300, 5000))
}
