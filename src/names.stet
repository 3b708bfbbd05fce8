// A sorted list of ids, stored without the prefixes that neighbors share, and searched in place.
//
//   4 bytes       how many names there are
//   packed array  where each bucket of 16 names starts among the entries
//   varint        the size of the entries
//   entries       for each name, varints for the bytes that it shares with the name before and for
//                 the bytes that follow, and then those. The first in a bucket shares none.

import cursor { Cursor }
import leb128
import ./damage { Damaged }
import ./packed { Count, Packed, Value }

const bucket_size = 16

pub type Names { pub readonly size: Count, bucket_starts: Packed, entries: [u8] }
  where bucket_starts.size == size.ceil_div(bucket_size)

// The names have to be in increasing order.
pub fn write(names: [Str], edit output: List<u8>) {
  var bucket_starts = List<Value>(), entries = List<u8>()
  for number, name in names {
    var shared_size = 0
    if number % bucket_size == 0 {
      bucket_starts.push(entries.size)
    } else {
      shared_size = name.bytes.common_prefix(names[number - 1]).size
    }

    leb128.put(edit entries, u64(shared_size))
    cursor.put_length_prefixed(edit entries, name.bytes[shared_size..])
  }

  output.put_le32(u32(names.size))
  packed.write(bucket_starts, edit output)
  cursor.put_length_prefixed(edit output, entries)
}

pub fn Names.read(edit input: Cursor) -> Names {
  claim never panics

  size: Count = input.le32()
  bucket_starts = Packed.read(edit input)
  if bucket_starts.size != size.ceil_div(bucket_size) { fail Damaged {} }
  Names { size, bucket_starts, entries: input.length_prefixed() }
}

pub fn Names.at(self, number: Int) -> Text fails Damaged {
  require 0 <= number < @size
  claim never panics

  var entries = @entries_from(number / bucket_size), name = List<u8>()
  for _ in 0..=number % bucket_size { read_next(edit entries, edit name) }
  name.into_text() else fail Damaged {}
}

// Returns the name's number, which is its place in the sorted list.
pub fn Names.find(self, wanted: Str) -> Int? fails Damaged {
  claim never panics
  claim if succeeds and result is some(number) { 0 <= number < @size }

  if @size == 0 { return none }
  bucket = @bucket_for(wanted)
  var entries = @entries_from(bucket), name = List<u8>()
  for number in bucket * bucket_size..min((bucket + 1) * bucket_size, @size) {
    read_next(edit entries, edit name)
    if name == wanted.bytes { return number }
  }

  none
}

// Returns the only bucket that could hold the name.
fn Names.bucket_for(self, wanted: [u8]) -> Int {
  require @size > 0
  claim if succeeds { 0 <= result < @bucket_starts.size }

  var low = 0, high: Int = @bucket_starts.size
  while high - low > 1 {
    middle = (low + high) / 2
    var entries = @entries_from(middle)
    (_, first_name) = read_entry(edit entries)
    if wanted.less(first_name) { high = middle } else { low = middle }
  }

  low
}

fn Names.entries_from(self, bucket: Int) -> Cursor {
  require 0 <= bucket < @bucket_starts.size

  cursor.new(@entries.slice(@bucket_starts.at(bucket), @entries.size) else fail Damaged {})
}

// Turns `name` into the name that follows it.
fn read_next(edit entries: Cursor, edit name: List<u8>) {
  (shared_size, rest) = read_entry(edit entries)
  if shared_size > name.size { fail Damaged {} }
  name.truncate(shared_size)
  name.extend(rest)
}

fn read_entry(edit entries: Cursor) -> (Size, [u8]) {
  (entries.varint_size(), entries.length_prefixed()) catch _ { fail Damaged {} }
}
