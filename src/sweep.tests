import ./asking
import ./model { County }
import ./plain { Tree }

// Asks for the passage from the first corner to each of them that's mapped.
fn swept(bytes: [u8], corners: [Text], piece_size: source.PieceSize) -> List<Passage<Text>> {
  var wanted = Records<1>.new()
  for k, corner in corners { wanted.push(Buffer.of(corner).whole(), [u32(k)]) }
  with_index(Source.of(bytes, piece_size), (edit sweep) => {
    positions = sweep.positions(wanted).filter_map(position => position)
    ranks = sweep.ranks(positions.first() else fail Unmapped { corner: corners[0] }, positions)
    sweep.passages(ranks).map(passage => passage.renamed(id => id.whole().text()))
  })
}

test "a sweep in many parts gives the plain version's passages" {
  // The path's gaps end at, and just after, the end of a part.
  var path = County { corner_count: each(1025, 1026, 2600), walks: [] }
  for k in 1..path.corner_count { path.add(k - 1, k, k * 7919 % 1000, 0) }
  tree = Tree.read(
    (if path.corner_count < 2600 { path } else { County.random(1, 2600, 3000, 500) }).csv()
  )
  bytes = tree.index()
  for count in [2, 40, 2700] {
    corners = List.filled_by(count, k => "c{(k * 331 + count) % 1000 + k % 3 * 800}")
    mapped = corners.filter(corner => tree.has_corner(corner))
    expect swept(bytes, corners, 1) == mapped.filter_map(corner => tree.width(mapped[0], corner))
  }
}

test "damage anywhere is noticed, even where no question looks or a corner goes missing" {
  bytes = Tree.read(County.random(1, 600, 900, 500).csv()).index()
  corners: List<Text> = [each("c1", "nowhere")]
  for at in layout.magic.size..bytes.size by 7 {
    var flipped = copy bytes
    flipped[at] ^= u8(1) << (at % 8)
    expect swept(flipped, corners, 4000) fails Damaged {}
  }
}

test "an index that takes several chunks is accepted, and damage in any of them is noticed" {
  // The sections end at, and just after, the end of a chunk.
  var path = County { corner_count: each(4096, 4097, 4098, 8200), walks: [] }
  for k in 1..path.corner_count { path.add(k - 1, k, 1 + k * 7919 % 1000, 0) }
  path.walks[3000].width = 0
  var bytes = asking.built(path.csv())
  last = "c{path.corner_count - 1}"
  expect between(Source.of(bytes, 1), last, "c0") == Passage.limited(:step_free(0), "s3000")

  for at in layout.magic.size..bytes.size by bytes.size / 25 {
    bytes[at] ^= 1
    expect between(Source.of(bytes, 1), last, "c0") fails Damaged {}
    bytes[at] ^= 1
  }
}

test "of two unmapped corners, the first is reported" {
  source = Source.of(asking.built("segment,from,to,width_mm,steps\nab,A,B,900,0\n"))
  expect between(source, "Z", "Y") fails Unmapped { corner: "Z" }
  expect between(source, "Y", "Z") fails Unmapped { corner: "Y" }
  expect between(source, "B", "0") fails Unmapped { corner: "0" }
}
