// Why packed numbers read back as they were written.
part of packed

proof fn numbers_fit(bytes: [u8], start: Int, size: Int, bits: Int) {
  require 0 <= bits <= max_bits
  claim every number in numbers_in(bytes, start, size, bits) { 0 <= number <= max_value }

  unfold numbers_in(bytes, start, size, bits)
}

proof fn is_zero_if_its_bits_are(bytes: [u8], first: Int, bits: Int) {
  decreases bits
  claim (number_at(bytes, first, bits) == 0)
    == every at in first..first + bits { bit_at(bytes, at) == 0 }

  if bits > 0 { is_zero_if_its_bits_are(bytes, first + 1, bits - 1) }
}

proof fn zeros_hold_zeros(bytes: [u8], size: Int, bits: Int) {
  require every byte in bytes { byte == 0 }
  claim every number in numbers_in(bytes, 0, size, bits) { number == 0 }

  prove every index in 0..size { number_at(bytes, index * bits, bits) == 0 } by {
    is_zero_if_its_bits_are(bytes, index * bits, bits)
  }
}

proof fn load_gives_number(bytes: [u8], size: Int, bits: Int, index: Int) {
  require 0 <= index < size, 0 <= bits <= max_bits, index * bits / 8 + 8 <= bytes.size

  spec word = bytes.load_le64(index * bits / 8) >> (index * bits % 8)
  claim numbers_in(bytes, 0, size, bits)[index] == word & ((u64(1) << bits) - 1)

  low_bits.shifted_load_matches(bytes, index * bits)
  low_bits.field_is_number(word, bytes, index * bits, 0, bits)
}

// `after` has the bits of `before`, and also those of `value` from bit `first` on.
spec fn has_added_bits(before: [u8], after: [u8], first: Int, value: u64, bits: Int) -> Bool {
  every at in 0..8 * after.size {
    bit_at(after, at)
      == if at < first + bits and has_bit(value, at - first) { 1 } else { bit_at(before, at) }
  }
}

proof fn store_adds_bits(before: [u8], after: [u8], first: Int, value: u64, bits: Int) {
  spec at = first / 8

  require 0 <= first, at + 8 <= before.size, after.size == before.size
  require 0 <= bits <= max_bits, value >> bits == 0
  require has_le64(after, at, before.load_le64(at) | (value <<% (first % 8)))
  require every k in 0..after.size { at <= k < at + 8 or after[k] == before[k] }

  claim has_added_bits(before, after, first, value, bits)

  word = before.load_le64(at)
  stored = word | (value <<% (first % 8))
  low_bits.load_matches(before, at)
  low_bits.stored_word_matches(stored, after, at)
}

proof fn added_bits_set_number(
  before: [u8],
  after: [u8],
  size: Int,
  bits: Int,
  index: Int,
  value: u64,
) {
  require 0 <= index < size, 0 <= bits <= max_bits, value >> bits == 0
  require size * bits <= 8 * after.size, has_added_bits(before, after, index * bits, value, bits)

  spec was = numbers_in(before, 0, size, bits)
  claim if was[index] == 0 {
    numbers_in(after, 0, size, bits) == was.with_item_at(index, value)
  }

  unfold numbers_in(before, 0, size, bits)
  unfold numbers_in(after, 0, size, bits)
  first = index * bits

  if was[index] == 0 {
    is_zero_if_its_bits_are(before, first, bits)
    low_bits.field_is_number(value, after, first, 0, bits)
    prove value & low_bits.low_mask(bits) == value by bits
  }
}

proof fn same_bytes_give_number(a: [u8], b: [u8], start: Int, first: Int, bits: Int) {
  require 0 <= start, 0 <= first, first + bits <= 8 * min(b.size, a.size - start)
  require every k in 0..min(b.size, a.size - start) { b[k] == a[start + k] }
  claim number_at(a, 8 * start + first, bits) == number_at(b, first, bits)
}

proof fn same_bytes_give_numbers(a: [u8], b: [u8], start: Int, size: Int, bits: Int) {
  require 0 <= start, 0 <= bits, size * bits <= 8 * min(b.size, a.size - start)
  require every k in 0..min(b.size, a.size - start) { b[k] == a[start + k] }
  claim numbers_in(a, start, size, bits) == numbers_in(b, 0, size, bits)

  prove every index in 0..size {
    number_at(a, 8 * start + index * bits, bits) == number_at(b, index * bits, bits)
  } by {
    same_bytes_give_number(a, b, start, index * bits, bits)
  }
}

proof fn pieces_read_back(array: Packed, header: [u8]) {
  require header.size == 5, header.le32(0) == array.size, header[4] == array.bits
  claim reads_back_as(header + array.bytes, array.numbers())

  prove every contents: List<u8> {
    every at in 0..contents.size + 1 {
      if appears_at(contents, header + array.bytes, at) {
        numbers_at(contents, at) == array.numbers()
          and end_at(contents, at) == at + 5 + array.bytes.size
      }
    }
  } by {
    same_bytes_give_numbers(contents, array.bytes, at + 5, array.size, array.bits)
  }
}

proof fn later_numbers(bytes: [u8], start: Int, size: Int, bits: Int, from: Int, to: Int) {
  require 0 <= from <= to <= size, from % 8 == 0, 0 <= bits
  claim numbers_in(bytes, start + from * bits / 8, to - from, bits)
    == numbers_in(bytes, start, size, bits)[from..to]
}

proof fn part_has_same_numbers(stored: Stored, contents: [u8], part: Packed, from: Int) {
  spec start = stored.start + from * stored.bits / 8

  require 0 <= from, from + part.size <= stored.size, from % 8 == 0, part.bits == stored.bits
  require start + part.size * part.bits / 8 < contents.size
  require every k in 0..min(part.bytes.size, contents.size - start) {
    part.bytes[k] == contents[start + k]
  }

  claim part.numbers() == stored.numbers(contents)[from..from + part.size]

  same_bytes_give_numbers(contents, part.bytes, start, part.size, part.bits)
  later_numbers(contents, stored.start, stored.size, stored.bits, from, from + part.size)
}

proof fn next_number_follows(stored: Stored, contents: [u8], part: Packed, from: Int) {
  spec start = stored.start + from * stored.bits / 8

  require 0 <= from,
    from + part.size < stored.size,
    from % 8 == 0,
    part.size % 8 == 0,
    part.bits == stored.bits
  require every k in 0..part.bytes.size { part.bytes[k] == byte_or_zero(contents, start + k) }

  claim part.following() == stored.numbers(contents)[from + part.size]

  (size, bits) = (part.size, part.bits)
  load_gives_number(part.bytes, size + 1, bits, size)
  prove every k in 0..bits {
    bit_at(contents, 8 * start + size * bits + k) == bit_at(part.bytes, size * bits + k)
  }

  low_bits.same_bits_give_same_number(
    contents,
    8 * start + size * bits,
    part.bytes,
    size * bits,
    bits,
  )
  later_numbers(contents, stored.start, stored.size, bits, from, from + size + 1)
}
