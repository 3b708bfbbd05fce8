import ./sections

fn written(values: [Value]) -> List<u8> {
  var bytes = List<u8>()
  write(values, edit bytes)
  bytes
}

fn read_back(bytes: [u8], from: Size = 0) -> List<Value> {
  source = sections.source_of(bytes)
  var reader = Reader(source), at: Size = 0
  stored = Stored.locate(edit reader, edit at)
  array = stored.read(edit reader, from, stored.size)
  List.filled_by(array.size, index => array.at(index))
}

test "the format, worked by hand" {
  expect written([6, 1, 4]) == [3, 0, 0, 0, 3, 0b00_001_110, 0b1, 0, 0, 0, 0, 0, 0, 0]
}

test "reading undoes writing" (values: List<Value>) { expect read_back(written(values)) == values }

test "every number of bits, at every offset in a byte" {
  for bits in 0..=max_bits {
    values: List<Value> = List.filled_by(27, i => if i % 3 == 1 { 0 } else { (1 << bits) - 1 })
    expect written(values)[4] == bits
    expect read_back(written(values)) == values
    expect read_back(written(values), from: 16) == values[16..]
  }
}

test "an array that's cut short, or has too many bits, is refused" {
  bytes = written([1, 2, 3])
  for size in 0..bytes.size { expect read_back(bytes[..size]) fails Damaged {} }
  expect read_back([0, 0, 0, 0, 57, 0, 0, 0, 0, 0, 0, 0, 0]) fails Damaged {}
}
