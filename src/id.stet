// An id that's borrowed from a larger buffer. Spare bytes always follow it, so that it can be
// compared, hashed and copied in whole words, with no branch on its exact size.
import hint
import masks

// How many bytes a buffer of ids needs after its last one.
pub const slack = 32

pub data Id { padded: [u8], size: Size } where size + slack <= padded.size

pub inline fn Id.bytes(self) -> [u8] { @padded[..@size] }

pub fn Id.text(self) -> Text { @bytes().utf8_lossy() }

const low_bytes: [u64; 9] = [
  0, 0xff, 0xffff, 0xff_ffff, 0xffff_ffff, 0xff_ffff_ffff, 0xffff_ffff_ffff, 0xff_ffff_ffff_ffff,
  0xffff_ffff_ffff_ffff,
]

// Returns the eight bytes from `at` on, little-endian, with zeros past the id's end. No id holds a
// zero byte, so those can't be mistaken for part of it.
pub inline fn Id.word(self, at: Size) -> u64 {
  require at + 8 <= @size + slack

  @padded.load_le64(at) & low_bytes[(@size - at).clamp(0, 8)]
}

// The same bytes, as a number that sorts as they do.
pub inline fn Id.sorting_word(self, at: Size) -> u64 {
  require at + 8 <= @size + slack

  @word(at).swap_bytes()
}

pub inline fn Id.equals(self, other: Id) -> Bool {
  if @size != other.size { return false }
  var at: Size = 0
  loop {
    if (@word(at) ^ other.word(at)) | (@word(at + 8) ^ other.word(at + 8)) != 0 { return false }
    if at + 16 >= @size { return true }
    at += 16
  }
}

// Returns how many bytes both ids start with.
pub inline fn Id.shared_size(self, other: Id) -> Size {
  limit = min(@size, other.size)
  for at in 0..limit by 16 {
    (ours, theirs) = (@padded[at..at + 16], other.padded[at..at + 16])
    differences = masks.bitmask_x16(k => ours[k] != theirs[k])
    if differences != 0 { return min(at + differences.trailing_zeros(), limit) }
  }

  limit
}

pub inline fn Id.less(self, other: Id) -> Bool {
  at = @shared_size(other)
  at < other.size and (at == @size or @padded[at] < other.padded[at])
}

pub inline fn Id.hash(self) -> u64 {
  var hash = u64(0), at: Size = 0
  loop {
    // UTF-8 has no byte 0xf8 or 0xf9, so neither factor can be zero.
    (a, b) = (@word(at) ^ 0xf837_79b9_7f4a_7c15, @word(at + 8) ^ 0xf958_476d_1ce4_e5b9)
    hash = (hash.rotate_left(29) ^ (a *% b) ^ a.mul_high(b)) *% 0x9e37_79b9_7f4a_7c15
    if at + 16 >= @size { return hash }
    at += 16
  }
}

// Copies the id to `output[at..]`, and may overwrite up to `slack` bytes after it.
pub inline fn Id.copy_to(self, edit output: [u8], at: Size) {
  require at + @size + slack <= output.size

  if @size <= slack {
    output[at..at + slack].copy_from(@padded[..slack])
  } else {
    output[at..at + @size].copy_from(@bytes())
  }
}

// Bytes that are added at the end, and that always have slack after them.
pub type Buffer { padded: List<u8>, pub readonly size: Size } where size + slack <= padded.size

pub fn Buffer.new(capacity: Size = 0) -> Buffer {
  Buffer { padded: List.filled(capacity + slack, u8(0)), size: 0 }
}

pub fn Buffer.of(bytes: [u8]) -> Buffer {
  var buffer = Buffer(bytes.size)
  buffer.extend(bytes)
  buffer
}

// The last `slack` of the bytes are the slack.
pub fn Buffer.of_padded(take padded: List<u8>) -> Buffer {
  require padded.size >= slack

  Buffer { size: padded.size - slack, padded }
}

pub inline fn Buffer.bytes(self) -> edit [u8] { @padded[..@size] }

pub inline fn Buffer.whole(self) -> Id { Id { padded: @padded, size: @size } }

pub inline fn Buffer.id(self, at: Size, size: Size) -> Id {
  require at + size <= @size

  Id { padded: @padded[at..], size }
}

pub inline fn Buffer.truncate(edit self, size: Size) {
  require size <= @size

  @size = size
}

// Adds `size` bytes, which `fill` writes at the start of a slice that has slack after them.
pub inline fn Buffer.add(edit self, size: Size, fill: fn(edit [u8])) {
  (start, end) = (@size, @size + size)
  @reserve(size)
  fill(edit @padded[start..end + slack])
  @size = end
}

pub inline fn Buffer.add_id(edit self, id: Id) {
  @add(id.size, (edit room) => id.copy_to(edit room, 0))
}

pub inline fn Buffer.extend(edit self, bytes: [u8]) {
  @add(bytes.size, (edit room) => room[..bytes.size].copy_from(bytes))
}

pub inline fn Buffer.reserve(edit self, more: Size) {
  if @size + more + slack > @padded.size { @grow(@size + more) }
}

fn Buffer.grow(edit self, size: Size) {
  hint.no_inline()
  more = max(size, @size + @size / 2) + slack - @padded.size
  @padded.reserve_exact(more)
  @padded.grow_by(more, 0)
}
