// Why reading the entries gives the names that they stand for.
part of names

spec fn Names.are_coded(self, coded: [Coded]) -> Bool {
  coded.size == @size
    and follow([], coded)
    and @entries.bytes() == spelling(coded)
    and every bucket, start in @bucket_starts.numbers() {
      start - @skipped == offset_of(coded, bucket * bucket_size)
        and coded[bucket * bucket_size].shared == 0
    }
}

proof fn located_names_agree(stored: Stored, contents: [u8], at: Int) {
  require contents.le32(at) == stored.size,
    stored.bucket_starts.numbers(contents) == packed.numbers_at(contents, at + 4)
  require stored.entries_start == entries_start_at(contents, at),
    stored.entries_start + stored.entries_size == end_at(contents, at)
  claim stored.is_at(contents, at)
}

proof fn spelling_of_part(coded: [Coded], from: Int, to: Int) {
  require 0 <= from <= to <= coded.size

  spec part = coded[from..to]
  claim 0 <= offset_of(coded, from) <= offset_of(coded, to) <= spelling(coded).size
  claim spelling(part) == spelling(coded)[offset_of(coded, from)..offset_of(coded, to)]
  claim every k in 0..part.size {
    offset_of(part, k) == offset_of(coded, from + k) - offset_of(coded, from)
  }
}

// Whether a part has the stored entries from those of name `from` up to byte `end`.
spec fn Names.are_read_from(
  self,
  starts: [Int],
  contents: [u8],
  first_byte: Int,
  size: Int,
  from: Int,
  end: Int,
) -> Bool {
  to = from + @size
  0 <= from
    and from % bucket_size == 0
    and (from < to or size == 0)
    and to <= size
    and starts.size == size.ceil_div(bucket_size)
    and @bucket_starts.numbers() == starts[from / bucket_size..to.ceil_div(bucket_size)]
    and @skipped == (if from == 0 { 0 } else { starts[from / bucket_size] })
    and (to == size or (to % bucket_size == 0 and end == starts[to / bucket_size]))
    and @entries.size == end - @skipped
    and appears_at(contents, @entries.bytes(), first_byte + @skipped)
}

proof fn part_is_coded(
  part: Names,
  coded: [Coded],
  starts: [Int],
  contents: [u8],
  first_byte: Int,
  last_byte: Int,
  from: Int,
  end: Int,
) {
  require is_stored(coded, contents, starts, first_byte, last_byte)
  require part.are_read_from(starts, contents, first_byte, coded.size, from, end)
  require from + part.size < coded.size or end == last_byte - first_byte
  claim part.are_coded(coded[from..from + part.size])

  (to, own) = (from + part.size, coded[from..from + part.size])
  spelling_of_part(coded, from, to)
  prove from == to or coded[from].shared == 0

  prove every bucket, start in part.bucket_starts.numbers() {
    start - part.skipped == offset_of(own, bucket * bucket_size)
      and own[bucket * bucket_size].shared == 0
  }
}

proof fn coded_names(names: Names, coded: [Coded]) {
  require names.are_coded(coded)
  claim names.are(names_of(coded))
}

proof fn part_has_same_names(stored: Stored, contents: [u8], part: Names, from: Int, end: Int) {
  spec starts = stored.bucket_starts.numbers(contents)

  require part.are_read_from(starts, contents, stored.entries_start, stored.size, from, end)
  require from + part.size < stored.size or end == stored.entries_size

  claim part.are_from(stored, contents, from)

  (to, last_byte) = (from + part.size, stored.entries_start + stored.entries_size)
  prove every names: List<List<u8>> {
    if stored.are(contents, names) { part.are(names[from..to]) }
  } by {
    prove every coding: Coding {
      if names_of(coding.coded) == names
          and is_stored(coding.coded, contents, starts, stored.entries_start, last_byte) {
        part.are(names[from..to])
      }
    } by {
      part_is_coded(
        part, coding.coded, starts, contents, stored.entries_start, last_byte, from, end,
      )
      coded_names(part, coding.coded[from..to])
    }
  }
}

spec fn is_decoding_of(coded: [Coded], number: Int, at: Int, name: [u8], is_first: Bool) -> Bool {
  0 <= number <= coded.size
    and at == offset_of(coded, number)
    and if is_first {
      number < coded.size and coded[number].shared == 0 and name.size == 0
    } else {
      number > 0 and name == coded[number - 1].name
    }
}

// Whether name `number` has its entry at `at`, and either starts a bucket or comes after `name`.
spec fn Names.is_decoding(self, number: Int, at: Int, name: [u8], is_first: Bool) -> Bool {
  opaque

  every coding: Coding {
    if @are_coded(coding.coded) { is_decoding_of(coding.coded, number, at, name, is_first) }
  }
}

proof fn decoding_one_more(
  names: Names,
  number: Int,
  at: Int,
  name: [u8],
  is_first: Bool,
  entry: Entry,
) {
  require 0 <= number < names.size,
    names.is_decoding(number, at, name, is_first),
    entry.shared_size <= name.size
  require every coded: Coded {
    if coded.is_valid() and appears_at(names.entries.bytes(), entry_for(coded), at) {
      entry.is_for(coded, at)
    }
  }

  spec next = name[..entry.shared_size] + entry.rest.bytes()
  claim names.is_decoding(number + 1, entry.end, next, false)

  unfold names.is_decoding(number, at, name, is_first)
}

proof fn decoding_short_entry(names: Names, number: Int, at: Int, name: [u8], is_first: Bool) {
  spec bytes = names.entries.bytes()

  require 0 <= number < names.size,
    names.is_decoding(number, at, name, is_first),
    0 <= at,
    at + 2 <= bytes.size
  require bytes[at] <= min(name.size, max_short_varint),
    bytes[at + 1] <= min(bytes.size - at - 2, max_short_varint)

  spec end = at + 2 + bytes[at + 1]
  spec next = name[..bytes[at]] + bytes[at + 2..end]
  claim names.is_decoding(number + 1, end, next, false)

  prove every coding: Coding {
    if names.are_coded(coding.coded) { is_decoding_of(coding.coded, number + 1, end, next, false) }
  } by {
    entry_is_in_place([], coding.coded, number)
  }
}

spec fn Names.lacks(self, from: Int, to: Int, wanted: [u8]) -> Bool {
  opaque

  claim from < to or result

  every names: List<List<u8>> {
    if @are(names) {
      every number, name in names { not from <= number < to or name != wanted }
    }
  }
}

proof fn comparing_name(names: Names, bucket: Int, number: Int, at: Int, name: [u8], wanted: [u8]) {
  require 0 <= number < names.size, names.is_decoding(number + 1, at, name, false)
  require names.lacks(bucket * bucket_size, number, wanted)
  claim if name == wanted {
    names.is_answer(number, bucket, wanted)
  } else {
    names.lacks(bucket * bucket_size, number + 1, wanted)
  }
}

spec fn are_differences(differences: u64, name: [u8], target: [u8]) -> Bool {
  every k in 0..min(name.size, target.size) { has_bit(differences, k) == (name[k] != target[k]) }
}

proof fn keeping_differences(
  differences: u64,
  own: u64,
  name: [u8],
  next: [u8],
  shared: Int,
  lined_up: [u8],
  target: [u8],
) {
  require 0 <= shared < 64, shared <= min(name.size, next.size), lined_up.size == target.size == 32
  require are_differences(differences, name, target),
    every k in 0..32 { has_bit(own, k) == (lined_up[k] != target[k]) }
  require every k in 0..min(next.size, 32) {
    next[k] == if k < shared { name[k] } else { lined_up[k] }
  }

  spec mixed = own ^ ((differences ^ own) & bits.below(shared))
  claim are_differences(mixed, next, target)
}

spec fn fit_in_lists(names: [List<u8>]) -> Bool {
  names.size < 1 << 32 and every name in names { name.size <= Size.max_items() }
}

pub proof fn name_is_listed(contents: [u8], at: Int, names: [List<u8>], number: Int, name: [u8]) {
  require are_at(contents, at, names), is_name_at(contents, at, number, name)
  claim 0 <= number < names.size and names[number] == name
}

pub proof fn sizes_agree(stored: Stored, contents: [u8], at: Int, names: [List<u8>]) {
  require are_at(contents, at, names), stored.is_at(contents, at)
  claim stored.size == names.size
}
