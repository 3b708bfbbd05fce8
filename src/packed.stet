// An array of numbers that each take only as many bits as the largest needs. It's read in place.
//
//   4 bytes   how many numbers there are
//   1 byte    the bits in each, from 0 to 56
//   the rest  the numbers, lowest bit first: their whole bytes and then 8 more, so that any number
//             can be read with one 64-bit load

import io
import ./damage { Damaged }
import ./reader { Reader }

// A 64-bit load holds this many bits wherever in its first byte they start.
const max_bits = 56

pub const max_value = (1 << max_bits) - 1
pub type Value = Int where 0 <= it <= max_value
pub type Count = Int where 0 <= it < 1 << 32
type Bits = Int where 0 <= it <= max_bits

pub type Packed { pub readonly size: Count, bits: Bits, bytes: List<u8> }
  where bytes.size == byte_size(size, bits)

fn byte_size(count: Count, bits: Bits) -> Size { count * bits / 8 + 8 }

pub fn write(values: [Value], edit output: List<u8>) {
  var largest = 0
  for value in values { largest = max(largest, value) }
  bits = u64(largest).bit_width()
  output.put_le32(u32(values.size))
  output.push(u8(bits))

  start = output.size
  output.grow_by(byte_size(values.size, bits), 0)
  var at = start, pending = u64(0), pending_bits = 0
  for value in values {
    pending |= u64(value) << pending_bits
    pending_bits += bits
    output.store_le64(at, pending)
    at += pending_bits / 8
    pending >>= pending_bits / 8 * 8
    pending_bits %= 8
  }
}

// An array that's still in the file. Its numbers start at byte `start`.
pub type Stored { pub readonly size: Count, bits: Bits, start: Size }

// Moves `at` past an array, and reads all of it but the numbers' whole bytes.
pub fn Stored.locate(edit reader: Reader, edit at: Size) -> Stored fails Damaged | io.Error {
  claim never panics

  header = reader.read(at, 5)
  (size, bits) = (header.load_le32(0), Bits.of(header[4]) else fail Damaged {})
  start = Size.of(at + 5) else fail Damaged {}
  at = Size.of(start + byte_size(size, bits)) else fail Damaged {}
  _ = reader.read(at - 8, 8)
  Stored { size, bits, start }
}

// Reads the numbers in from..to as an array of their own. Eight numbers always fill whole bytes.
pub fn Stored.read(self, edit reader: Reader, from: Size, to: Size) -> Packed
    fails Damaged | io.Error {
  require from <= to <= @size, from % 8 == 0
  claim never panics
  claim if succeeds { result.size == to - from }

  start = Size.of(@start + from * @bits / 8) else fail Damaged {}
  bytes = reader.read(start, (to - from) * @bits / 8, peeked: 8)
  Packed { size: to - from, bits: @bits, bytes }
}

pub fn Packed.recycle(take self, edit reader: Reader) { reader.recycle(take @bytes) }

// For a part that was read up to a multiple of 8, returns the stored array's next number.
pub fn Packed.following(self) -> Value {
  Int(@bytes.load_le64(@bytes.size - 8) & ((u64(1) << @bits) - 1))
}

pub inline fn Packed.prefetch(self, index: Count) { @bytes.prefetch(index * @bits / 8) }

pub inline fn Packed.at(self, index: Int) -> Value {
  require 0 <= index < @size
  claim never panics

  first_bit = index * @bits
  word = @bytes.load_le64(first_bit / 8) >> (first_bit % 8)
  Int(word & ((u64(1) << @bits) - 1))
}
