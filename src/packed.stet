// An array of numbers that each take only as many bits as the largest needs. It's read in place.
//
//   4 bytes   how many numbers there are
//   1 byte    the bits in each, from 0 to 56
//   the rest  the numbers, lowest bit first: their whole bytes and then 8 more, so that any number
//             can be read with one 64-bit load

import cursor { Cursor }
import ./damage { Damaged }

// A 64-bit load holds this many bits wherever in its first byte they start.
const max_bits = 56

pub const max_value = (1 << max_bits) - 1
pub type Value = Int where 0 <= it <= max_value
pub type Count = Int where 0 <= it < 1 << 32
type Bits = Int where 0 <= it <= max_bits

pub type Packed { pub readonly size: Count, bits: Bits, bytes: [u8] }
  where bytes.size == byte_size(size, bits)

fn byte_size(count: Count, bits: Bits) -> Size { count * bits / 8 + 8 }

pub fn write(values: [Value], edit output: List<u8>) {
  var largest = 0
  for value in values { largest = max(largest, value) }
  bits = u64(largest).bit_width()
  output.put_le32(u32(values.size))
  output.push(u8(bits))

  start = output.size
  output.grow_by(byte_size(values.size, bits), 0)
  var at = start, pending = u64(0), pending_bits = 0
  for value in values {
    pending |= u64(value) << pending_bits
    pending_bits += bits
    output.store_le64(at, pending)
    at += pending_bits / 8
    pending >>= pending_bits / 8 * 8
    pending_bits %= 8
  }
}

pub fn Packed.read(edit input: Cursor) -> Packed {
  claim never panics

  size = input.le32()
  bits = Bits.of(input.u8()) else fail Damaged {}
  Packed { size, bits, bytes: input.bytes(byte_size(size, bits)) }
}

pub fn Packed.at(self, index: Int) -> Value {
  require 0 <= index < @size
  claim never panics

  first_bit = index * @bits
  word = @bytes.load_le64(first_bit / 8) >> (first_bit % 8)
  Int(word & ((u64(1) << @bits) - 1))
}
