// Records that each hold an id and `n` numbers, end to end in one buffer. A record is known by the
// offset at which it starts.
//
//   4n bytes  the numbers
//   1 byte    the id's size, or 255 and then the size in 8 more
//   the rest  the id
import ./id { Buffer, Id }

const long_mark = 255
pub const max_size_bytes = 9

pub type Records<n> { buffer: Buffer, pub readonly count: Size = 0 }

// Has room for `capacity` bytes before it has to grow.
pub fn Records.new<n>(capacity: Size = 0) -> Records<n> { Records { buffer: Buffer(capacity) } }

pub inline fn Records.end(self) -> Size { @buffer.size }

pub fn Records.reserve(edit self, more_bytes: Size) { @buffer.reserve(more_bytes) }

pub inline fn Records.push(edit self, id: Id, fields: [u32; n]) {
  id_start = 4 * n + if id.size < long_mark { 1 } else { max_size_bytes }
  @buffer.add(id_start + id.size, (edit room) => {
    for k in 0..n { room.store_le32(4 * k, fields[k]) }
    room[4 * n] = u8(min(id.size, long_mark))
    if id.size >= long_mark { room.store_le64(4 * n + 1, u64(id.size)) }
    id.copy_to(edit room, id_start)
  })

  @count += 1
}

pub inline fn Records.field(self, at: Size, k: Size) -> u32 {
  @buffer.bytes().load_le32(at + 4 * k)
}

pub inline fn Records.set_field(edit self, at: Size, k: Size, value: u32) {
  @buffer.bytes().store_le32(at + 4 * k, value)
}

pub inline fn Records.id(self, at: Size) -> Id {
  (start, size) = @id_extent(at)
  @buffer.id(start, size)
}

// Returns where the next record starts.
pub inline fn Records.after(self, at: Size) -> Size {
  (start, size) = @id_extent(at)
  start + size
}

inline fn Records.id_extent(self, at: Size) -> (Size, Size) {
  size = @buffer.bytes()[at + 4 * n]
  if size < long_mark { return (at + 4 * n + 1, size) }
  (at + 4 * n + max_size_bytes, Size(@buffer.bytes().load_le64(at + 4 * n + 1)))
}

pub inline fn Records.prefetch(self, at: Size) { @buffer.bytes().prefetch(at) }

pub fn Records.prefetch_all(self) {
  for at in 0..@end() by 64 { @prefetch(at) }
}

pub inline fn Records.each(self, visit: fn(Size, Id)) {
  var at: Size = 0
  while at < @end() {
    (start, size) = @id_extent(at)
    visit(at, @buffer.id(start, size))
    at = start + size
  }
}

// Where a run of records ends, and how many records come before that.
pub data Bound { at: Size = 0, count: Size = 0 }

// Brings together the records of each group, keeping their order. Returns the groups' bounds.
pub inline fn Records.group(edit self, group_count: Size, group_of: fn(Id) -> u8) -> List<Bound> {
  var groups = List.filled(@count, u8(0)), bounds = List.filled(group_count + 1, Bound {})
  var at: Size = 0
  for edit group in groups {
    group = group_of(@id(at))
    next = @after(at)
    edit bound = bounds[Int(group) + 1]
    bound = Bound { at: bound.at + next - at, count: bound.count + 1 }
    at = next
  }

  for k in 1..bounds.size {
    bounds[k].at += bounds[k - 1].at
    bounds[k].count += bounds[k - 1].count
  }

  original = copy self
  var ends = bounds.map(bound => bound.at)
  at = 0
  for group in groups {
    (next, to) = (original.after(at), ends[group])
    copy_record(original.buffer.bytes()[at..next], edit @buffer.bytes()[to..to + next - at])
    ends[group] = to + next - at
    at = next
  }

  bounds
}

// Four words that overlap cover a record of the usual size, and touch nothing beyond it.
inline fn copy_record(from: [u8], edit to: [u8]) {
  require from.size == to.size

  if from.size < 8 or from.size > 32 { return to.copy_from(from) }
  for k in 0..4 {
    at = min(8 * k, from.size - 8)
    to.store_le64(at, from.load_le64(at))
  }
}

pub fn Records.extend(edit self, other: Records<n>, from: Bound, to: Bound) {
  @buffer.extend(other.buffer.bytes()[from.at..to.at])
  @count += to.count - from.count
}
