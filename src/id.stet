// An id that's borrowed from a larger buffer. Spare bytes always follow it, so that it can be
// compared, hashed and copied in whole words, with no branch on its exact size.
import masks

// How many bytes a buffer of ids needs after its last one.
pub const slack = 32

pub data Id { padded: [u8], size: Size } where size + slack <= padded.size

pub inline fn Id.bytes(self) -> [u8] { @padded[..@size] }

pub fn Id.text(self) -> Text { @bytes().utf8_lossy() }

// 16 bytes of ones and then 16 of zeros, from which a mask of any size can be loaded.
const ones_then_zeros = concat([[u8(0xff); 16], [u8(0); 16]])

// Returns the 16 bytes from `at` on as little-endian words, with zeros past the id's end. No id
// holds a zero byte, so those can't be mistaken for part of it.
inline fn Id.words(self, at: Size) -> (u64, u64) {
  require at <= @size

  mask_at = 16 - min(@size - at, 16)
  (
    @padded.load_le64(at) & ones_then_zeros.load_le64(mask_at),
    @padded.load_le64(at + 8) & ones_then_zeros.load_le64(mask_at + 8),
  )
}

// The same bytes, as numbers that sort as they do.
pub inline fn Id.sorting_words(self, at: Size) -> (u64, u64) {
  require at <= @size

  (first, second) = @words(at)
  (first.swap_bytes(), second.swap_bytes())
}

pub inline fn Id.after(self, size: Size) -> Id {
  require size <= @size

  Id { padded: @padded[size..], size: @size - size }
}

pub inline fn Id.equals(self, other: Id) -> Bool {
  @size == other.size and @shared_size(other) == @size
}

// Returns how many bytes both ids start with.
pub inline fn Id.shared_size(self, other: Id) -> Size {
  claim result <= @size, result <= other.size
  claim every k in 0..result { @padded[k] == other.padded[k] }

  limit = min(@size, other.size)
  (ours, theirs) = (@padded[..16], other.padded[..16])
  size = (u32(masks.bitmask_x16(k => ours[k] != theirs[k])) | 0x1_0000).trailing_zeros()
  if limit > 16 and size == 16 { return long_shared_size(@bytes(), other.bytes()) }
  min(size, limit)
}

fn long_shared_size(a: [u8], b: [u8]) -> Size {
  claim result <= a.size, result <= b.size, a[..result] == b[..result]

  a.common_prefix(b).size
}

pub inline fn Id.less(self, other: Id) -> Bool {
  at = @shared_size(other)
  (at < other.size) & ((at == @size) | (@padded[at] < other.padded[at]))
}

pub inline fn Id.hash(self) -> u64 {
  var hash = mix(0, @words(0))
  for at in 16..@size by 16 { hash = mix(hash, @words(at)) }
  hash
}

inline fn mix(hash: u64, words: (u64, u64)) -> u64 {
  // UTF-8 has no byte 0xf8 or 0xf9, so neither factor can be zero.
  (a, b) = (words.0 ^ 0xf837_79b9_7f4a_7c15, words.1 ^ 0xf958_476d_1ce4_e5b9)
  (hash.rotate_left(29) ^ (a *% b) ^ a.mul_high(b)) *% 0x9e37_79b9_7f4a_7c15
}

// Copies the id to `output[at..]`, and may overwrite up to `slack` bytes after it.
pub inline fn Id.copy_to(self, edit output: [u8], at: Size) {
  require at + @size + slack <= output.size
  claim every k in 0..at { output[k] == (old output)[k] }
  claim every k in 0..@size { output[at + k] == @padded[k] }

  if @size <= slack {
    output[at..at + slack].copy_from(@padded[..slack])
  } else {
    output[at..at + @size].copy_from(@bytes())
  }
}

// Bytes that are added at the end, and that always have slack after them.
pub type Buffer { padded: List<u8>, pub readonly size: Size } where size + slack <= padded.size

pub fn Buffer.new(capacity: Size = 0) -> Buffer {
  Buffer { padded: List.filled(capacity + slack, u8(0)), size: 0 }
}

pub fn Buffer.of(bytes: [u8]) -> Buffer {
  claim result.bytes() == bytes

  var buffer = Buffer(bytes.size)
  buffer.extend(bytes)
  buffer
}

// The last `slack` of the bytes are the slack.
pub fn Buffer.of_padded(take padded: List<u8>) -> Buffer {
  require padded.size >= slack

  Buffer { size: padded.size - slack, padded }
}

pub fn Buffer.into_padded(take self) -> List<u8> { take @padded }

pub inline fn Buffer.bytes(self) -> edit [u8] { @padded[..@size] }

pub inline fn Buffer.whole(self) -> Id { Id { padded: @padded, size: @size } }

pub inline fn Buffer.id(self, at: Size, size: Size) -> Id {
  require size <= @size - at

  Id { padded: @padded[at..], size }
}

pub inline fn Buffer.truncate(edit self, size: Size) {
  require size <= @size

  @size = size
}

// Adds `size` bytes, which `fill` writes at the start of a slice that has slack after them.
pub inline fn Buffer.add(edit self, size: Size, fill: fn(edit [u8])) {
  (start, end) = (@size, @size + size)
  @reserve(size)
  fill(edit @padded[start..end + slack])
  @size = end
}

pub inline fn Buffer.add_id(edit self, id: Id) {
  claim @bytes() == (old self).bytes() + id.bytes()

  @add(id.size, (edit room) => id.copy_to(edit room, 0))
}

pub inline fn Buffer.extend(edit self, bytes: [u8]) {
  claim @bytes() == (old self).bytes() + bytes

  @add(bytes.size, (edit room) => room[..bytes.size].copy_from(bytes))
}

pub inline fn Buffer.reserve(edit self, more: Size) {
  if @size + more + slack > @padded.size { @grow(@size + more) }
}

fn Buffer.grow(edit self, size: Size) {
  more = max(size, @size + @size / 2) + slack - @padded.size
  @padded.reserve_exact(more)
  @padded.grow_by(more, 0)
}
