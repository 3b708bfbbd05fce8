// An array of numbers that each take only as many bits as the largest needs. It's read in place.
//
//   4 bytes   how many numbers there are
//   1 byte    the bits in each, from 0 to 56
//   the rest  the numbers, lowest bit first: their whole bytes and then 8 more, so that any number
//             can be read with one 64-bit load
part proofs/packed

import io
import cursor/low_bits { bit_at, number_at }
import ./damage { Damaged }
import ./reader { Reader }

// A 64-bit load holds this many bits wherever in its first byte they start.
const max_bits = 56

pub const max_value = (1 << max_bits) - 1
pub type Value = Int where 0 <= it <= max_value
pub type Count = Int where 0 <= it < 1 << 32
type Bits = Int where 0 <= it <= max_bits

pub type Packed { pub readonly size: Count, pub readonly bits: Bits, bytes: List<u8> }
  where bytes.size == byte_size(size, bits)

fn byte_size(count: Count, bits: Bits) -> Size { count * bits / 8 + 8 }

// The `size` numbers of `bits` bits each that start at byte `start`.
spec fn numbers_in(bytes: [u8], start: Int, size: Int, bits: Int) -> [Int] {
  opaque

  claim result.size == max(size, 0)

  range_list(0, size).map(index => number_at(bytes, 8 * start + index * bits, bits))
}

// What the array holds.
pub spec fn Packed.numbers(self) -> [Int] {
  opaque

  claim result.size == @size
  claim every number in result { 0 <= number <= max_value } by {
    numbers_fit(@bytes, 0, @size, @bits)
  }

  numbers_in(@bytes, 0, @size, @bits)
}

// Returns an array of zeros, with room for numbers up to `largest`.
pub fn Packed.new(size: Count, largest: Value) -> Packed {
  claim result.size == size
  claim every number in result.numbers() { number == 0 }

  bits = u64(largest).bit_width()
  bytes = List.filled(byte_size(size, bits), u8(0))
  proof zeros_hold_zeros(bytes, size, bits)
  Packed { size, bits, bytes }
}

// Sets a number that's still zero.
pub inline fn Packed.fill_in(edit self, index: Int, value: Value) {
  require 0 <= index < @size, value >> @bits == 0
  claim @size == old @size
  claim if (old self).numbers()[index] == 0 {
    @numbers() == (old self).numbers().with_item_at(index, value)
  }

  spec before = @bytes
  first_bit = index * @bits
  word = @bytes.load_le64(first_bit / 8) | (u64(value) << (first_bit % 8))
  @bytes.store_le64(first_bit / 8, word)
  proof store_adds_bits(before, @bytes, first_bit, u64(value), @bits)
  proof added_bits_set_number(before, @bytes, @size, @bits, index, u64(value))
}

// The numbers of the array that's stored at `at` in a file.
pub spec fn numbers_at(contents: [u8], at: Int) -> [Int] {
  opaque

  numbers_in(contents, at + 5, contents.le32(at) else 0, byte_or_zero(contents, at + 4))
}

// Where that array ends.
pub spec fn end_at(contents: [u8], at: Int) -> Int {
  opaque

  at + 5 + Int(contents.le32(at) else 0) * Int(byte_or_zero(contents, at + 4)) / 8 + 8
}

// Whether these bytes read back as these numbers, wherever they are in a file.
pub spec fn reads_back_as(bytes: [u8], numbers: [Int]) -> Bool {
  every contents: List<u8> {
    every at in 0..contents.size + 1 {
      if appears_at(contents, bytes, at) {
        numbers_at(contents, at) == numbers and end_at(contents, at) == at + bytes.size
      }
    }
  }
}

// Returns the array as it's stored, in two pieces, so that its numbers needn't be copied.
pub fn Packed.into_pieces(take self) -> List<List<u8>> {
  claim result.size == 2 and reads_back_as(result[0] + result[1], @numbers())

  var header = List<u8>()
  header.put_le32(u32(@size))
  header.push(u8(@bits))
  proof pieces_read_back(self, header)
  [header, take @bytes]
}

pub fn Packed.of(values: [Value]) -> Packed {
  claim result.numbers() == values

  var array = Packed(values.size, values.max() else 0)
  for index, value in values {
    invariant every k in 0..values.size {
      array.numbers()[k] == if k < index { values[k] } else { 0 }
    }

    array.fill_in(index, value)
  }

  array
}

pub fn write(values: [Value], edit output: List<u8>) {
  claim (old output).is_prefix_of(output) and reads_back_as(output[old output.size..], values)

  pieces = Packed.of(values).into_pieces()
  output.extend(pieces[0])
  output.extend(pieces[1])
}

// An array that's still in the file. Its numbers start at byte `start`.
pub type Stored { pub readonly size: Count, bits: Bits, start: Size }

pub spec fn Stored.numbers(self, contents: [u8]) -> [Int] {
  opaque

  claim result.size == @size
  claim every number in result { 0 <= number <= max_value } by {
    numbers_fit(contents, @start, @size, @bits)
  }

  numbers_in(contents, @start, @size, @bits)
}

// Moves `at` past an array, and reads all of it but the numbers' whole bytes.
pub fn Stored.locate(edit reader: Reader, edit at: Size) -> Stored fails Damaged | io.Error {
  claim never panics
  claim every contents: List<u8> {
    if succeeds and reader.source.holds(contents) {
      result.numbers(contents) == numbers_at(contents, old at) and at == end_at(contents, old at)
    }
  }

  header = reader.read(at, 5)
  (size, bits) = (header.load_le32(0), Bits.of(header[4]) else fail Damaged {})
  start = Size.of(at + 5) else fail Damaged {}
  at = Size.of(start + byte_size(size, bits)) else fail Damaged {}
  _ = reader.read(at - 8, 8)
  Stored { size, bits, start }
}

// Reads the numbers in from..to as an array of their own. Eight numbers always fill whole bytes.
pub fn Stored.read(self, edit reader: Reader, from: Size, to: Size) -> Packed
    fails Damaged | io.Error {
  require from <= to <= @size, from % 8 == 0
  claim never panics
  claim if succeeds { result.size == to - from }
  claim every contents: List<u8> {
    if succeeds and reader.source.holds(contents) {
      result.numbers() == @numbers(contents)[from..to]
    }
  }

  claim every contents: List<u8> {
    if succeeds and reader.source.holds(contents) and to % 8 == 0 and to < @size {
      result.following() == @numbers(contents)[to]
    }
  }

  start = Size.of(@start + from * @bits / 8) else fail Damaged {}
  bytes = reader.read(start, (to - from) * @bits / 8, peeked: 8)
  part = Packed { size: to - from, bits: @bits, bytes }
  prove every contents: List<u8> {
    if reader.source.holds(contents) { part.numbers() == @numbers(contents)[from..to] }
  } by {
    part_has_same_numbers(self, contents, part, from)
  }

  prove every contents: List<u8> {
    if reader.source.holds(contents) and to % 8 == 0 and to < @size {
      part.following() == @numbers(contents)[to]
    }
  } by {
    next_number_follows(self, contents, part, from)
  }

  part
}

pub fn Packed.recycle(take self, edit reader: Reader) { reader.recycle(take @bytes) }

// For a part that was read up to a multiple of 8, returns the stored array's next number.
pub fn Packed.following(self) -> Value {
  Int(@bytes.load_le64(@bytes.size - 8) & ((u64(1) << @bits) - 1))
}

pub inline fn Packed.prefetch(self, index: Size) { @bytes.prefetch(index * @bits / 8) }

pub inline fn Packed.at(self, index: Int) -> Value {
  require 0 <= index < @size
  claim never panics
  claim result == @numbers()[index]

  first_bit = index * @bits
  proof load_gives_number(@bytes, @size, @bits, index)
  word = @bytes.load_le64(first_bit / 8) >> (first_bit % 8)
  Int(word & ((u64(1) << @bits) - 1))
}
