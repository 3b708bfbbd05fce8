import random
import ./id { Buffer }

// Numbers the ids in two rounds of two batches, and compares them with a plain map.
fn expect_like_a_map(ids: [Text]) {
  var numbering = Numbering(), known = Map<Text, u32>()
  for round in ids.chunks(ids.size / 2 + 1) {
    batch_size = round.size / 2 + 1
    var batches = List.filled(2, Mentions(0)), tickets = List<u32>()
    for k, id in round {
      tickets.push(batches[k / batch_size].add(Buffer.of(id).whole()))
    }

    numbers = numbering.add(batches)
    for k, id in round {
      found = numbers[k / batch_size].of_ticket(tickets[k])
      expect found.is_first_mention == not known.has(id)
      expect found.number == known.get_or_insert(id, found.number)
    }
  }

  limit = numbering.limit()
  expect Set.of(known.values()).size == known.size and known.all((_, number) => number < limit)
  var kept = List<(Text, u32)>()
  for block in numbering.into_records() {
    block.each((at, id) => kept.push((id.text(), block.field(at, 0))))
  }

  expect kept.size == known.size and Map.of_pairs(kept) == known
}

test "equal ids get one number, and others get their own" (ids: List<Text>) {
  without_zeros = ids.map(id => id.replace("\u{0}", "0"))
  expect_like_a_map(without_zeros + without_zeros.reversed())
}

test "enough ids for the tables to grow, with long ones among them" {
  var rng = random.new(1)
  expect_like_a_map(List.filled_by(12_000, k => {
    "{"x".repeat(if k % 50 == 0 { 245 + k / 1000 } else { 14 })}{rng.below(5000)}"
  }))
}
