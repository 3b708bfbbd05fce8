import random

fn expect_sorted(ids: [Text], part_size: Size) {
  var blocks = List.filled(3, Records<1>.new())
  for number, id in ids {
    blocks[number % 3].push(Buffer.of(id).whole(), [u32(number)])
  }

  parts = in_parts(blocks, part_size, (part, offsets) => {
    offsets.map(at => (part.id(Size(at)).text(), part.field(Size(at), 0)))
  })

  found = parts.flatten()
  expect found.map(((id, _)) => id) == ids.sorted()
  expect found.sorted() == List.filled_by(ids.size, number => (ids[number], u32(number))).sorted()
  expect parts.sum(part => Set.of(part.map(((id, _)) => id)).size) == Set.of(ids).size
}

test "agrees with a plain sort" (ids: List<Text>) {
  expect_sorted(ids.map(id => id.replace("\u{0}", "0")), each(1, 40, 10_000))
}

test "numbered ids, with a few strays that a sample misses" {
  var rng = random.new(1)
  prefix = "m".repeat(each(0, 3, 20, 250))
  var ids = List.filled_by(2000, _ => "{prefix}{rng.below(40)}-street-{rng.below(300)}")
  ids.extend(["a", "m", "mm", "z", "mz"])
  expect_sorted(ids, each(100, 12_000, 200_000))
}

test "ids that stay tied for more rounds than are allowed" {
  expect_sorted(List.filled_by(2 * max_rounds, n => "{"a".repeat(8 * n)}b"), 100_000)
}

test "ids are still tied if their offsets differ in every bit" {
  var part = Records<1>.new()
  for id in ["a".repeat(10), "bbbbbbbbz", "c".repeat(206), "bbbbbbbba"] {
    part.push(Buffer.of(id).whole(), [0])
  }

  expect order(part) == [0, 0xf0, 0x0f, 29]
}
