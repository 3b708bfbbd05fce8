// What the entries stand for, and why names read back as they were written.
part of names

// A name, and how many of its bytes its entry shares with the name before.
spec data Coded { name: List<u8>, shared: Int }
spec data Coding { coded: List<Coded> }

spec fn Coded.is_valid(self) -> Bool { 0 <= @shared <= @name.size <= Size.max_items() }

spec fn Coded.rest(self) -> [u8] {
  if @is_valid() { @name[@shared..] } else { [] }
}

spec fn Coded.header_size(self) -> Int {
  leb128.encoding(max(@shared, 0)).size + leb128.encoding(@rest().size).size
}

spec fn entry_for(coded: Coded) -> [u8] {
  claim result.size == coded.header_size() + coded.rest().size

  leb128.encoding(max(coded.shared, 0)) + leb128.encoding(coded.rest().size) + coded.rest()
}

spec fn spelling(coded: [Coded]) -> [u8] { coded.flat_map(each => entry_for(each)) }

spec fn names_of(coded: [Coded]) -> [List<u8>] { coded.map(each => each.name) }

spec fn offset_of(coded: [Coded], count: Int) -> Int {
  opaque

  claim count != 0 or result == 0
  claim count != coded.size or result == spelling(coded).size

  spelling(coded[..count.clamp(0, coded.size)]).size
}

// Whether two names start with the same `size` bytes.
spec fn share(a: [u8], b: [u8], size: Int) -> Bool {
  0 <= size <= min(a.size, b.size)
    and a.size <= Size.max_items()
    and every k in 0..size { a[k] == b[k] }
}

spec fn name_before(first: [u8], coded: [Coded], k: Int) -> [u8] {
  if 0 < k <= coded.size { coded[k - 1].name } else { first }
}

// Whether each shares what it says with the name before it.
spec fn follow(first: [u8], coded: [Coded]) -> Bool {
  opaque

  claim coded.size > 0 or result

  every k, each in coded { share(each.name, name_before(first, coded, k), each.shared) }
}

// Whether these are where the buckets start among some entries, of which the first has this number.
spec fn are_bucket_starts(starts: [Int], coded: [Coded], number: Int) -> Bool {
  opaque

  claim coded.size > 0 or result == (number >= 0 and starts.size == 0)

  skipped = number.ceil_div(bucket_size)
  number >= 0
    and starts.size == (number + coded.size).ceil_div(bucket_size) - skipped
    and every bucket, start in starts {
      k = (skipped + bucket) * bucket_size - number
      start == offset_of(coded, k) and coded[k].shared == 0
    }
}

proof fn spelling_joins(a: [Coded], b: [Coded]) {
  claim spelling(a + b) == spelling(a) + spelling(b)
    and names_of(a + b) == names_of(a) + names_of(b)
  claim every k in 0..a.size + 1 { offset_of(a + b, k) == offset_of(a, k) }
  claim every k in 0..b.size + 1 {
    offset_of(a + b, a.size + k) == spelling(a).size + offset_of(b, k)
  }

  prove every k in 0..a.size + 1 { offset_of(a + b, k) == offset_of(a, k) } by {
    prove (a + b)[..k] == a[..k]
  }

  prove every k in 0..b.size + 1 {
    offset_of(a + b, a.size + k) == spelling(a).size + offset_of(b, k)
  } by {
    prove (a + b)[..a.size + k] == a + b[..k]
  }
}

proof fn one_more_entry(first: [u8], coded: [Coded], next: Coded) {
  require follow(first, coded), share(next.name, name_before(first, coded, coded.size), next.shared)
  claim follow(first, coded + [next])
    and spelling(coded + [next]) == spelling(coded) + entry_for(next)
  claim names_of(coded + [next]) == names_of(coded) + [next.name]
}

proof fn one_more_start(starts: [Int], coded: [Coded], number: Int, next: Coded) {
  spec starts_bucket = (number + coded.size) % bucket_size == 0

  require are_bucket_starts(starts, coded, number), not starts_bucket or next.shared == 0

  spec more = if starts_bucket { starts + [spelling(coded).size] } else { starts }
  claim are_bucket_starts(more, coded + [next], number)
}

proof fn joining_entries(a: [Coded], b: [Coded], a_starts: [Int], b_starts: [Int], starts: [Int]) {
  require follow([], a), follow(name_before([], a, a.size), b)
  require are_bucket_starts(a_starts, a, 0), are_bucket_starts(b_starts, b, a.size)
  require starts == a_starts + b_starts.map(start => start + spelling(a).size)
  claim follow([], a + b) and are_bucket_starts(starts, a + b, 0)
  claim spelling(a + b) == spelling(a) + spelling(b)
    and names_of(a + b) == names_of(a) + names_of(b)

  spelling_joins(a, b)
}

proof fn entry_is_in_place(first: [u8], coded: [Coded], k: Int) {
  require 0 <= k < coded.size, follow(first, coded)
  claim coded[k].is_valid()
    and appears_at(spelling(coded), entry_for(coded[k]), offset_of(coded, k))
  claim offset_of(coded, k + 1) == offset_of(coded, k) + entry_for(coded[k]).size
  claim share(coded[k].name, name_before(first, coded, k), coded[k].shared)
  claim coded[k].name == name_before(first, coded, k)[..coded[k].shared] + coded[k].rest()

  unfold offset_of(coded, k + 1)
}

spec fn Entry.is_for(self, coded: Coded, at: Int) -> Bool {
  @shared_size == coded.shared
    and @rest.bytes() == coded.rest()
    and @end == at + entry_for(coded).size
}

// Whether the two varints at `at` are an entry's sizes.
spec fn has_sizes_at(bytes: [u8], at: Int, coded: Coded) -> Bool {
  if not 0 <= at <= bytes.size { return false }
  first = bytes[at..]
  second = first[leb128.end(first, 0)..]
  leb128.end(first, 0) > 0
    and leb128.end(second, 0) > 0
    and leb128.first(first) == coded.shared
    and leb128.first(second) == coded.rest().size
    and leb128.end(first, 0) + leb128.end(second, 0) == coded.header_size()
    and coded.is_valid()
}

spec fn are_starts_of(starts: [Int], runs: [Run]) -> Bool {
  starts.size == runs.size + 1
    and starts[0] == 0
    and every k, run in runs { starts[k + 1] == starts[k] + run.size }
}

spec fn Kept.names(self) -> [List<u8>] { [@first.bytes()] + names_of(@coded) }

// Whether a part has these names so far, and the next one is to have this number.
spec fn is_keeping(part: Kept, names: [List<u8>], number: Int) -> Bool {
  number == part.first_number + names.size
    and part.entries.bytes() == spelling(part.coded)
    and follow(part.first.bytes(), part.coded)
    and are_bucket_starts(part.bucket_starts, part.coded, part.first_number + 1)
    and if names.size == 0 { part.coded.size == 0 } else { part.names() == names }
}

spec fn Kept.is_finished(self) -> Bool {
  is_keeping(self, @names(), @first_number + @coded.size + 1)
    and @last.bytes() == name_before(@first.bytes(), @coded, @coded.size)
}

spec fn is_kept_from(found: Kept?, run: Run, kept: Subset, start: Int) -> Bool {
  names_in(found) == picked(run.names(), kept, start)
    and if found is some(part) {
      part.first_number == kept.below(start).size and part.is_finished()
    }
}

spec fn names_in(found: Kept?) -> [List<u8>] {
  if found is some(part) { part.names() } else { [] }
}

spec fn entries_of(found: Kept?) -> [u8] {
  if found is some(part) { part.entries.bytes() } else { [] }
}

spec fn kept_names(parts: [Kept?]) -> [List<u8>] { parts.flat_map(found => names_in(found)) }

spec fn are_consecutive(parts: [Kept?]) -> Bool {
  opaque

  every k, found in parts {
    if found is some(part) {
      part.is_finished() and part.first_number == kept_names(parts[..k]).size
    }
  }
}

proof fn next_part(parts: [Kept?], k: Int) {
  require 0 <= k < parts.size, are_consecutive(parts)
  claim kept_names(parts[..k + 1]) == kept_names(parts[..k]) + names_in(parts[k])
  claim if parts[k] is some(part) {
    part.is_finished() and part.first_number == kept_names(parts[..k]).size
  }
}

spec fn are_pieces(pieces: [List<u8>], first_entries: [Buffer], parts: [Kept?]) -> Bool {
  pieces.size == first_entries.size <= parts.size
    and every k, piece in pieces { piece == first_entries[k].bytes() + entries_of(parts[k]) }
}

proof fn picking_counts(names: [List<u8>], kept: Subset, start: Int) {
  require start >= 0
  decreases names.size
  claim kept.below(start).size + picked(names, kept, start).size
    == kept.below(start + names.size).size

  if names.size > 0 { picking_counts(names[..names.size - 1], kept, start) }
}

proof fn picking_joins(a: [List<u8>], b: [List<u8>], kept: Subset, start: Int) {
  decreases b.size
  claim picked(a + b, kept, start) == picked(a, kept, start) + picked(b, kept, start + a.size)

  if b.size > 0 { picking_joins(a, b[..b.size - 1], kept, start) }
}

proof fn picking_stops(names: [List<u8>], kept: Subset, start: Int, k: Int) {
  require start >= 0, 0 <= k <= names.size
  require kept.below(start).size + picked(names[..k], kept, start).size
    == kept.below(start + names.size).size
  claim picked(names[..k], kept, start) == picked(names, kept, start)

  picking_joins(names[..k], names[k..], kept, start)
  picking_counts(names, kept, start)
}

proof fn first_parts_have_picked_names(
  parts: [Kept?],
  runs: [Run],
  starts: [Int],
  kept: Subset,
  count: Int,
) {
  require parts.size == runs.size, 0 <= count <= runs.size, are_starts_of(starts, runs)
  require every k, part in parts { names_in(part) == picked(runs[k].names(), kept, starts[k]) }
  decreases count
  claim all_names(runs[..count]).size == starts[count]
  claim kept_names(parts[..count]) == picked(all_names(runs[..count]), kept, 0)
  claim kept_names(parts[..count]).size == kept.below(starts[count]).size

  if count > 0 {
    first_parts_have_picked_names(parts, runs, starts, kept, count - 1)
    picking_joins(all_names(runs[..count - 1]), runs[count - 1].names(), kept, 0)
  }

  picking_counts(all_names(runs[..count]), kept, 0)
}

proof fn parts_have_picked_names(
  parts: [Kept?],
  runs: [Run],
  starts: [Int],
  kept: Subset,
  count: Int,
) {
  require parts.size == runs.size == count, are_starts_of(starts, runs)
  require every k, part in parts { is_kept_from(part, runs[k], kept, starts[k]) }
  claim are_consecutive(parts) and kept_names(parts) == picked(all_names(runs), kept, 0)
  claim kept_names(parts).size == kept.below(starts[count]).size

  first_parts_have_picked_names(parts, runs, starts, kept, count)
  prove every k in 0..count { kept_names(parts[..k]).size == kept.below(starts[k]).size }
}

// Whether a file has these entries in start..end, with these buckets.
spec fn is_stored(
  coded: [Coded],
  contents: [u8],
  bucket_starts: [Int],
  start: Int,
  end: Int,
) -> Bool {
  follow([], coded)
    and are_bucket_starts(bucket_starts, coded, 0)
    and appears_at(contents, spelling(coded), start)
    and end == start + spelling(coded).size
}

spec fn has_header_at(
  contents: [u8],
  at: Int,
  header_size: Int,
  size: Int,
  bucket_starts: [Int],
  entries_size: Int,
) -> Bool {
  contents.le32(at) == size
    and packed.numbers_at(contents, at + 4) == bucket_starts
    and entries_start_at(contents, at) == at + header_size
    and end_at(contents, at) == at + header_size + entries_size
}

spec fn is_header(header: [u8], size: Int, bucket_starts: [Int], entries_size: Int) -> Bool {
  opaque

  every contents: List<u8> {
    every at in 0..contents.size + 1 {
      if appears_at(contents, header, at) {
        has_header_at(contents, at, header.size, size, bucket_starts, entries_size)
      }
    }
  }
}

proof fn varint_is_short(number: u64) { claim leb128.encoding(Int(number)).size <= leb128.max_size }

proof fn header_reads_back(
  count: [u8],
  array: [u8],
  size: Int,
  bucket_starts: [Int],
  entries_size: Size,
) {
  require count.size == 4, count.le32(0) == size, packed.reads_back_as(array, bucket_starts)

  spec varint = leb128.encoding(entries_size)
  spec header = count + array + varint
  claim is_header(header, size, bucket_starts, entries_size)

  varint_is_short(u64(entries_size))
}

proof fn section_reads_back(header: [u8], coded: [Coded], bucket_starts: [Int]) {
  require is_header(header, coded.size, bucket_starts, spelling(coded).size)
  require follow([], coded), are_bucket_starts(bucket_starts, coded, 0)

  spec bytes = header + spelling(coded)
  claim reads_back_as(bytes, names_of(coded))
}
