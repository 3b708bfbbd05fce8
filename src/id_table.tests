import ./id { Buffer }

test "ids that have the same hash keep their own numbers" {
  ids = List.filled_by(3 * window, k => Buffer.of("c{k}"))
  var table = IdTable()
  table.make_room(ids.size, ids.sum(id => id.size))
  hash = each(u64(0), u64.max_value())
  for k, id in ids { expect table.find_or_add(id.whole(), hash, u32(k)) == k }
  for k, id in ids { expect table.find_or_add(id.whole(), hash, 999) == k }
}
