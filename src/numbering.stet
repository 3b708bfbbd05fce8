// Gives each distinct id a number, on every core at once. An id's hash picks one of several tables,
// so each core can take a whole table, with the pile of mentions that's been dealt to it.
import parallel
import ./id { Id }
import ./id_table { IdTable }
import ./records { Records }

const table_count = 64

// Some ids in the order that they were mentioned, repeats and all.
pub type Mentions { piles: List<Records<0>> }

// `size` is about how many bytes their ids will take in all.
pub fn Mentions.new(size: Size) -> Mentions {
  Mentions { piles: List.filled_by(table_count, _ => Records<0>.new(size * 5 / 4 / table_count)) }
}

// Returns a ticket, which `Numbers.of_ticket` turns into the id's number.
pub inline fn Mentions.add(edit self, id: Id) -> u32 {
  table = Int(id.hash() >> 58)
  edit pile = @piles[table]
  ticket = u32(pile.count * table_count + table)
  pile.push(id, [])
  ticket
}

// For each pile of one batch, every mention's number, doubled, plus 1 for an id's first mention.
pub type Numbers { piles: List<List<u32>> }

pub data Numbered { number: u32, is_first_mention: Bool }

pub inline fn Numbers.of_ticket(self, ticket: u32) -> Numbered {
  found = @piles[ticket % table_count][ticket / table_count]
  Numbered { number: found / 2, is_first_mention: found % 2 == 1 }
}

pub fn Numbers.prefetch(self) {
  for pile in @piles {
    for k in 0..pile.size by 16 { pile.prefetch(k) }
  }
}

pub type Numbering { tables: List<IdTable> }

// `expected` is a guess at how many ids there will be, which saves growing the tables.
pub fn Numbering.new(expected: Size = 0) -> Numbering {
  Numbering { tables: List.filled_by(table_count, _ => IdTable(expected / table_count)) }
}

pub fn Numbering.add(edit self, batches: [Mentions]) -> List<Numbers> {
  var by_table = List.filled(table_count, List<List<u32>>())
  edit tables = @tables[..]
  parallel.each_index(table_count, k => { by_table[k] = number_piles(edit tables[k], k, batches) })

  var by_batch = List.filled(batches.size, Numbers { piles: [] })
  for piles in take by_table {
    for k, pile in take piles { by_batch[k].piles.push(pile) }
  }

  by_batch
}

// Every number is below this. The tables take turns with the numbers, so a few go unused.
pub fn Numbering.limit(self) -> Size {
  (@tables.map(table => table.ids.count).max() else 0) * table_count
}

// Returns each id with its number.
pub fn Numbering.into_records(take self) -> List<Records<1>> {
  var blocks = List<Records<1>>()
  for table in take @tables { blocks.push(table.into_records()) }
  blocks
}

fn number_piles(edit table: IdTable, which: Size, batches: [Mentions]) -> List<List<u32>> {
  var numbers = List<List<u32>>(), hashes = List<u64>()
  for k, batch in batches {
    if batches.get(k + 1) is some(next) { next.piles[which].prefetch_all() }
    numbers.push(number_pile(edit table, which, batch.piles[which], edit hashes))
  }

  numbers
}

// The table isn't in the cache, so one pass fetches the slots and another the records.
simd fn number_pile(
  edit table: IdTable,
  which: Size,
  pile: Records<0>,
  edit hashes: List<u64>,
) -> List<u32> {
  table.make_room(pile.count, pile.end())
  hashes.clear()
  pile.each((_, id) => {
    hash = id.hash()
    table.prefetch_slots(hash)
    hashes.push(hash)
  })

  for hash in hashes { table.prefetch_record(hash) }

  var numbers = List.filled(pile.count, u32(0)), at: Size = 0
  for k, hash in hashes {
    new_number = u32(table.ids.count * table_count + which)
    number = table.find_or_add(pile.id(at), hash, new_number)
    numbers[k] = number * 2 + u32(number == new_number)
    at = pile.after(at)
  }

  numbers
}
