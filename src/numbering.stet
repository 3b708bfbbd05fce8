// Gives each distinct id a number, on every core at once. An id's hash picks one of several tables,
// so each core can take a whole table, with the pile of mentions that's been dealt to it.
import parallel
import ./id { Id }
import ./records { Records }

const table_count = 64

// Some ids in the order that they were mentioned, repeats and all.
pub type Mentions { piles: List<Records<0>> }

// `size` is about how many bytes their ids will take in all.
pub fn Mentions.new(size: Size) -> Mentions {
  Mentions { piles: List.filled_by(table_count, _ => Records<0>.new(size * 5 / 4 / table_count)) }
}

// Returns a ticket, which `Numbers.of_ticket` turns into the id's number.
pub inline fn Mentions.add(edit self, id: Id) -> u32 {
  table = Int(id.hash() >> 58)
  edit pile = @piles[table]
  ticket = u32(pile.count * table_count + table)
  pile.push(id, [])
  ticket
}

// For each table and each batch, every mention's number, doubled, plus 1 for an id's first mention.
pub type Numbers { tables: List<List<List<u32>>> }

pub data Numbered { number: u32, is_first_mention: Bool }

pub inline fn Numbers.of_ticket(self, batch: Size, ticket: u32) -> Numbered {
  found = @tables[ticket % table_count][batch][ticket / table_count]
  Numbered { number: found / 2, is_first_mention: found % 2 == 1 }
}

pub type Numbering { tables: List<Table> }

pub fn Numbering.new() -> Numbering {
  Numbering { tables: List.filled_by(table_count, _ => Table { ids: Records<1>.new() }) }
}

pub fn Numbering.add(edit self, batches: [Mentions]) -> Numbers {
  var numbers = List.filled(table_count, List<List<u32>>())
  edit tables = @tables[..]
  parallel.each_index(table_count, k => { numbers[k] = tables[k].add_all(batches, k) })
  Numbers { tables: numbers }
}

// Every number is below this. The tables take turns with the numbers, so a few go unused.
pub fn Numbering.limit(self) -> Size {
  (@tables.map(table => table.ids.count).max() else 0) * table_count
}

// Returns each id with its number.
pub fn Numbering.into_records(take self) -> List<Records<1>> {
  var blocks = List<Records<1>>()
  for table in take @tables { blocks.push(table.ids) }
  blocks
}

// A hash table with linear probing. An empty slot is 0. Any other has one more than a record's
// offset in the bits of `offset_mask`, and some of its id's hash in the rest.
type Table { ids: Records<1>, slots: List<u32> = [], offset_mask: u32 = 0 }

fn Table.add_all(edit self, batches: [Mentions], table: Size) -> List<List<u32>> {
  var numbers = List<List<u32>>(), hashes = List<u64>()
  for batch in batches { numbers.push(@add(batch.piles[table], table, edit hashes)) }
  numbers
}

// The table isn't in the cache, so one pass fetches the slots and another the records.
simd fn Table.add(edit self, pile: Records<0>, table: Size, edit hashes: List<u64>) -> List<u32> {
  @make_room(pile)
  hashes.clear()
  pile.each((_, id) => {
    hash = id.hash()
    @slots.prefetch(@home(hash))
    hashes.push(hash)
  })

  for hash in hashes { @ids.prefetch(@slots[@home(hash)] & @offset_mask) }

  var numbers = List.filled(pile.count, u32(0)), at: Size = 0
  for k, hash in hashes {
    numbers[k] = @number(pile.id(at), hash, table)
    at = pile.after(at)
  }

  numbers
}

inline fn Table.number(edit self, id: Id, hash: u64, table: Size) -> u32 {
  tag = @tag(hash)
  var index = @home(hash)
  while @slots[index] != 0 {
    after = @slots[index] ^ tag
    if after <= @offset_mask and @ids.id(after - 1).equals(id) {
      return @ids.field(after - 1, 0) * 2
    }

    index = (index + 1) & (@slots.size - 1)
  }

  number = u32(@ids.count * table_count + table)
  @slots[index] = tag | u32(@ids.end() + 1)
  @ids.push(id, [number])
  number * 2 + 1
}

inline fn Table.home(self, hash: u64) -> Int { Int(hash >> 26) & (@slots.size - 1) }

inline fn Table.tag(self, hash: u64) -> u32 { u32.wrap(hash <<% 6) & ~@offset_mask }

// Grows the table, if it would be too full once every id in the pile had been added.
simd fn Table.make_room(edit self, pile: Records<0>) {
  (count, end) = (@ids.count + pile.count, @ids.end() + pile.end() + 4 * pile.count)
  if count * 8 <= @slots.size * 5 and end <= @offset_mask { return }

  @slots = List.filled(1 << u64(count * 8 / 5).bit_width(), u32(0))
  @offset_mask = u32((1 << u64(2 * end).bit_width()) - 1)
  var at: Size = 0
  while at < @ids.end() {
    hash = @ids.id(at).hash()
    var index = @home(hash)
    while @slots[index] != 0 { index = (index + 1) & (@slots.size - 1) }
    @slots[index] = @tag(hash) | u32(at + 1)
    at = @ids.after(at)
  }
}
