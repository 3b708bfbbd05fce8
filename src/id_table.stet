// A hash table from ids to numbers, with linear probing.
import ./id { Id }
import ./records { Records }

// A probe looks at this many slots at once, and starts at a multiple of it.
const window = 8

const usual_record_size = 19

// The first ids may be unusually long, so no more than this is reserved for each expected record.
pub const max_guessed_size = 32

// An empty slot is 0. Any other has one more than a record's offset in the bits of `offset_mask`,
// and some of its id's hash in the rest.
pub type IdTable {
  pub readonly ids: Records<1>,
  slots: List<u32>,
  offset_mask: u32,
  expected: Size,
}

// Once it has seen how long its ids are, it will make room for `expected` of them.
pub fn IdTable.new(expected: Size = 0) -> IdTable {
  IdTable { ids: Records<1>.new(), slots: List.filled(window, u32(0)), offset_mask: 0, expected }
}

pub fn IdTable.into_records(take self) -> Records<1> { take @ids }

pub inline fn IdTable.find(self, id: Id) -> u32? {
  slot = @slots[@probe(id, id.hash())]
  if slot == 0 { none } else { @number_in(slot) }
}

// Returns the id's number, after adding it as `new_number` if it's new. Call `make_room` first.
pub inline fn IdTable.find_or_add(edit self, id: Id, hash: u64, new_number: u32) -> u32 {
  claim @ids.count == old @ids.count or (@ids.count == old @ids.count + 1 and result == new_number)

  index = @probe(id, hash)
  if @slots[index] != 0 { return @number_in(@slots[index]) }
  @slots[index] = @tag(hash) | u32(@ids.end() + 1)
  @ids.push(id, [new_number])
  new_number
}

pub inline fn IdTable.prefetch_slots(self, hash: u64) { @slots.prefetch(@home(hash)) }

// This fetches the first record whose slot has the right tag, which is nearly always the id's.
pub inline fn IdTable.prefetch_record(self, hash: u64) {
  home = @home(hash)
  at = Int(@slots[home + @tag_matches(home, hash).trailing_zeros() % window] & @offset_mask)
  @ids.prefetch(at)
  @ids.prefetch(at + usual_record_size)  // It may run on into the next cache line.
}

// Returns a bit for each slot in a window that's empty or has the hash's tag.
inline fn IdTable.tag_matches(self, start: Int, hash: u64) -> u32 {
  (slots, tag, tag_mask) = (@slots[start..start + window], @tag(hash), ~@offset_mask)
  var matches: u32 = 0
  for k in 0..window {
    matches |= if (slots[k] & tag_mask == tag) | (slots[k] == 0) { u32(1) << k } else { 0 }
  }

  matches
}

// Returns the index of the id's slot, or of the empty one where it would go.
inline fn IdTable.probe(self, id: Id, hash: u64) -> Int {
  var start = @home(hash)
  loop {
    var matches = @tag_matches(start, hash)
    while matches != 0 {
      index = start + matches.trailing_zeros()
      slot = @slots[index]
      if slot == 0 or @ids.id((slot & @offset_mask) - 1).equals(id) { return index }
      matches &= matches - 1
    }

    start = (start + window) & (@slots.size - 1)
  }
}

inline fn IdTable.number_in(self, slot: u32) -> u32 { @ids.field((slot & @offset_mask) - 1, 0) }

inline fn IdTable.home(self, hash: u64) -> Int { Int(hash >> 26) & (@slots.size - window) }

inline fn IdTable.tag(self, hash: u64) -> u32 { u32.wrap(hash <<% 6) & ~@offset_mask }

// Grows the table, if it would be too full with `more` ids, which take `more_bytes` in all.
pub simd fn IdTable.make_room(edit self, more: Size, more_bytes: Size) {
  claim @ids.count == old @ids.count

  count = max(@ids.count + more, @expected)
  var end = @ids.end() + more_bytes + more * (4 + records.max_size_bytes)
  if @ids.count == 0 and more > 0 {
    end = max(end, @expected * min(5 + more_bytes / more, max_guessed_size))
    @ids.reserve(end)
  }

  if count * 8 <= @slots.size * 5 and end <= @offset_mask { return }

  @slots = List.filled(max(1 << u64(count * 8 / 5).bit_width(), window), u32(0))
  @offset_mask = u32((1 << u64(2 * end).bit_width()) - 1)
  var at: Size = 0
  while at < @ids.end() {
    hash = @ids.id(at).hash()
    var index = @home(hash)
    while @slots[index] != 0 { index = (index + 1) & (@slots.size - 1) }
    @slots[index] = @tag(hash) | u32(at + 1)
    at = @ids.after(at)
  }
}
