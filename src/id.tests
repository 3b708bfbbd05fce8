type Letter = u8 where 'a' <= it <= 'b'

test "ids compare and hash as their bytes do, whatever follows them" (
  shared: u8,
  a_rest: List<Letter>,
  b_rest: List<Letter>,
) {
  start = "x".repeat(shared % 40)
  (a, b) = (concat([start, a_rest.map(c => u8(c))]), concat([start, b_rest.map(c => u8(c))]))
  (clean, dirty) = (Buffer.of(a), concat([each(a, b), "a".repeat(slack)]))
  (first, second) = (clean.whole(), Id { padded: dirty, size: dirty.size - slack })

  expect first.equals(second) == (a == second.bytes())
  expect (first.hash() == second.hash()) == (a == second.bytes())
  expect first.shared_size(second) == a.common_prefix(second.bytes()).size
  expect first.less(second) == a.less(second.bytes())
  expect (first.sorting_words(0) < second.sorting_words(0))
    == a.first_items(16).less(second.bytes().first_items(16))
}

test "a buffer holds what was added" (parts: List<List<u8>>) {
  var buffer = Buffer()
  for part in parts { buffer.add_id(Buffer.of(part).whole()) }
  expect buffer.bytes() == parts.flatten()
}
