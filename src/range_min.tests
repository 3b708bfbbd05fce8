import random
import ./barriers { Barriers }
import ./sections

fn opened(bytes: [u8]) -> RangeMin {
  source = sections.source_of(bytes)
  var reader = Reader(source), at: Size = 0
  Stored.locate(edit reader, edit at).read(edit reader)
}

fn expect_plain_minima(values: [Value], stride: Int) {
  var bytes = List<u8>()
  packed.write(values, edit bytes)
  bytes.extend(write_directory(Packed.of(values)))
  array = opened(bytes)
  middle = copy (values.sorted().get(values.size / 8) else return)
  (all, few) = (Barriers(array, Int.max_value()), Barriers(array, middle))
  source = sections.source_of(bytes)
  var reader = Reader(source), at: Size = 0
  part = Stored.locate(edit reader, edit at).read_part(edit reader, 0, values.size, values.size)

  for from in 0..values.size by stride {
    var least = values[from]
    for last in from..values.size {
      least = min(least, values[last])
      (a, b) = (u32(from), u32(last + 1))
      expect part.least(a, b) == least and all.worst(a, b) == least
      expect (few.region(a) != few.region(b)) == (least < middle)
      expect least >= middle or few.worst(b, a) == least
    }
  }
}

test "every range of a short array" (values: List<Value>) { expect_plain_minima(values, 1) }

// In a rising or falling array the answer is at one end of the range, so an error of one shows.
test "ranges that start and end around the edges of blocks and levels" {
  size = each(63, 64, 65, 128, 191, 256, 600)
  var rng = random.new(size)
  expect_plain_minima(List.filled_by(size, i => i), 9)
  expect_plain_minima(List.filled_by(size, i => size - i), 16)
  expect_plain_minima(List.filled_by(size, _ => rng.below(1_000_000)), 13)
}

test "the directory adds under a fifth to 100,000 values" {
  values: List<Value> = List.filled_by(100_000, i => i)
  var plain = List<u8>()
  packed.write(values, edit plain)
  with_directory = plain + write_directory(Packed.of(values))
  expect with_directory.size < plain.size * 6 / 5
}

test "a level of the wrong size is refused" {
  var bytes = List<u8>()
  packed.write(List.filled(64, 1), edit bytes)
  packed.write([1, 1], edit bytes)
  expect opened(bytes) fails Damaged {}
}
