import ./plain
import ./sections

fn runs_of(names: [Text], run_size: Int) -> List<Run> {
  buffers = names.map(name => Buffer.of(name))
  buffers.chunks(run_size).map(run => Run.of(run.size, k => run[k].whole()))
}

fn written(names: [Text]) -> List<u8> { write(runs_of(names, 20), Subset.all(names.size)) }

test "the names that are kept are written as the plain writer does, however the runs fall" {
  prefix = "x".repeat(each(0, 30, 125, 300))
  sorted = List.filled_by(120, i => "{prefix}{i}").sorted()
  step = each(1, 3, 200)
  var expected = List<u8>()
  plain.write_names(
    List.filled_by(sorted.size.ceil_div(step), k => sorted[k * step]),
    edit expected,
  )
  runs = runs_of(sorted, each(1, 16, 50))
  expect write(runs, Subset(120, add => for number in 0..120 by step { add(number) })) == expected
}

fn opened(bytes: [u8]) -> Names {
  source = sections.source_of(bytes)
  var reader = Reader(source), at: Size = 0
  stored = Stored.locate(edit reader, edit at)
  stored.read(edit reader, 0, stored.size)
}

fn Names.number_of(self, name: Str) -> Int? {
  if @size == 0 { return none }
  buffer = Buffer.of(name)
  @find_in_bucket(@buckets([buffer.whole()])[0], buffer.whole())
}

fn Names.at(self, number: Int) -> Text {
  var name = Buffer()
  @add_name(number, edit name)
  name.whole().text()
}

fn expect_same_as_list(sorted: [Text], others: [Text]) {
  bytes = written(sorted)
  names = opened(bytes)
  expect names.size == sorted.size
  for number, name in sorted {
    expect names.at(number) == name and names.number_of(name) == number
  }

  for name in others { expect names.number_of(name) == sorted.find(name) }
}

test "agrees with a plain list" (names: Set<Text>, others: List<Text>) {
  expect_same_as_list(names.keys().sorted(), others)
}

test "names that are prefixes of each other, at the edges of buckets" {
  sorted = List.filled_by(each(0, 1, 15, 16, 17, 32, 33, 500), i => "c{i}").sorted()
  expect_same_as_list(sorted, ["", "b", "c", "c00", "c155x", "d"])
}

test "a shared prefix may end inside a character" { expect_same_as_list(["è", "é", "ê"], ["ë"]) }

test "an entry that shares more than there is, or runs off the end, is damage" {
  var bytes = written(["ab", "ac"])
  expect bytes.ends_with([0, 2, 'a', 'b', 1, 1, 'c'])
  bytes[bytes.size - each(2, 3)] = 9
  expect opened(bytes).at(1) fails Damaged {}
  expect opened(bytes).number_of("ac") fails Damaged {}
}

test "more names than the entries have room for is damage" {
  var bytes = written(["a"])
  bytes[0] = 2
  expect opened(bytes) fails Damaged {}
}
