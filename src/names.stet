// A sorted list of ids, stored without the prefixes that neighbors share, and searched in place.
//
//   4 bytes       how many names there are
//   packed array  where each bucket of 16 names starts among the entries
//   varint        the size of the entries
//   entries       for each name, varints for the bytes that it shares with the name before and for
//                 the bytes that follow, and then those. The first in a bucket shares none.
part proofs/names, proofs/reading_names

import cursor
import io
import leb128
import masks
import parallel
import ./bits
import ./damage { Damaged }
import ./id { Buffer, Id }
import ./packed { Count, Packed, Value }
import ./reader { Reader }
import ./subset { Subset }

pub const bucket_size = 16
const max_short_varint = 127

// `skipped` is how many bytes of the stored entries come before these.
pub type Names { pub readonly size: Count, bucket_starts: Packed, skipped: Value, entries: Buffer }
  where bucket_starts.size == size.ceil_div(bucket_size)

// Whether it has exactly these names.
pub spec fn Names.are(self, names: [List<u8>]) -> Bool {
  opaque

  claim if result { names.size == @size }

  any coding: Coding { names_of(coding.coded) == names and @are_coded(coding.coded) }
}

// Whether, if it has names at all, this is the one with that number.
pub spec fn Names.has(self, number: Int, name: [u8]) -> Bool {
  opaque

  every names: List<List<u8>> {
    if @are(names) { 0 <= number < @size and names[number] == name }
  }
}

// Sorted names that are waiting to be written, as entries with no buckets.
pub type Run { entries: Buffer, size: Size, coded: ProofOnly<List<Coded>> }
  claim @size == @coded.size and @entries.bytes() == spelling(@coded) and follow([], @coded)

pub spec fn Run.names(self) -> [List<u8>] { names_of(@coded) }

pub inline fn Run.of(size: Size, name_at: fn(Size) -> Id) -> Run {
  claim result.names().size == size
    and every k, name in result.names() { name == name_at(k).bytes() }

  var entries = Buffer(4 * size)
  spec var coded: List<Coded> = []
  if size > 0 {
    var before = name_at(0)
    add_entry(edit entries, before, 0)
    spec coded = [Coded { name: before.bytes(), shared: 0 }]
    for number in 1..size {
      invariant coded.size == number and entries.bytes() == spelling(coded) and follow([], coded)
      invariant before.bytes() == coded[number - 1].name
      invariant every k in 0..number { coded[k].name == name_at(k).bytes() }

      name = name_at(number)
      shared_size = name.shared_size(before)
      add_entry(edit entries, name, shared_size)
      spec next = Coded { name: name.bytes(), shared: shared_size }
      spec coded += [next]
      before = name
    }
  }

  Run { entries, size, coded: proof_only(coded) }
}

inline fn add_entry(edit entries: Buffer, name: Id, shared_size: Size) {
  claim entries.bytes()
    == (old entries).bytes() + entry_for(Coded { name: name.bytes(), shared: shared_size })

  rest = name.after(shared_size)
  prove rest.bytes() == name.bytes()[shared_size..]
  if name.size > max_short_varint {
    return add_long_entry(edit entries, rest.bytes(), shared_size)
  }

  spec before = entries.bytes()
  entries.add(2 + rest.size, (edit room) => {
    (room[0], room[1]) = (u8(shared_size), u8(rest.size))
    rest.copy_to(edit room, 2)
  })

  prove entries.bytes() == before + [u8(shared_size)] + [u8(rest.size)] + rest.bytes()
}

fn add_long_entry(edit entries: Buffer, rest: [u8], shared_size: Size) {
  claim entries.bytes()
    == (old entries).bytes() + leb128.encoding(shared_size) + leb128.encoding(rest.size) + rest

  var entry = List<u8>()
  leb128.put(edit entry, u64(shared_size))
  cursor.put_length_prefixed(edit entry, rest)
  entries.extend(entry)
}

// The names of a run that are kept. The first has no entry yet, since that depends on the last name
// of the run before.
data Kept {
  first_number: Size,
  first: Buffer,
  last: Buffer,
  entries: Buffer,
  bucket_starts: List<Size>,
  coded: ProofOnly<List<Coded>>,  // Those after the first.
}

pub spec fn all_names(runs: [Run]) -> [List<u8>] { runs.flat_map(run => run.names()) }

pub fn name_count(runs: [Run]) -> Size {
  claim result == all_names(runs).size

  var count: Size = 0
  for run in runs { count += run.size }

  count
}

// The names whose numbers are in the subset, if the first one's number is `start`.
pub spec fn picked(names: [List<u8>], kept: Subset, start: Int) -> [List<u8>] {
  decreases names.size

  last = names.last() else return []
  picked(names[..names.size - 1], kept, start)
    + if kept.contains(start + names.size - 1) { [last] } else { [] }
}

// Whether these bytes read back as these names, wherever they are in a file.
pub spec fn reads_back_as(bytes: [u8], names: [List<u8>]) -> Bool {
  opaque

  every contents: List<u8> {
    every at in 0..contents.size + 1 {
      if appears_at(contents, bytes, at) {
        are_at(contents, at, names) and end_at(contents, at) == at + bytes.size
      }
    }
  }
}

// Writes those of the runs' names whose numbers are kept.
pub fn write(runs: [Run], kept: Subset) -> List<u8> {
  claim reads_back_as(result, picked(all_names(runs), kept, 0))

  starts = starts_of(runs)
  parts = parallel.filled_by(runs.size, k => runs[k].keep(kept, starts[k]))
  proof parts_have_picked_names(parts, runs, starts, kept, runs.size)
  write_parts(parts, kept.count_below(starts[runs.size]))
}

fn starts_of(runs: [Run]) -> List<Size> {
  claim are_starts_of(result, runs)

  var starts: List<Size> = [0]
  for k, run in runs { starts.push(starts[k] + run.size) }

  starts
}

// The run's first name has the number `start`.
simd fn Run.keep(self, kept: Subset, start: Size) -> Kept? {
  claim is_kept_from(result, self, kept, start)

  (first_number, end_number) = (kept.count_below(start), kept.count_below(start + @size))
  if first_number == end_number {
    proof picking_counts(@names(), kept, start)
    return none
  }

  var part = Kept {
    first_number,
    first: Buffer(),
    last: Buffer(),
    entries: Buffer(5 * (end_number - first_number)),
    bucket_starts: [],
    coded: proof_only([]),
  }

  var name = Buffer(), at: Size = 0, number = first_number, shared_size: Size = 0
  spec var last: List<u8> = []
  for index in 0..@size {
    invariant at == offset_of(@coded, index) and name.bytes() == name_before([], @coded, index)
    invariant number == first_number or share(name.bytes(), last, shared_size)
    invariant number == first_number
      or last == name_before(part.first.bytes(), part.coded, part.coded.size)

    proof entry_is_in_place([], @coded, index)
    entry = entry_at(@entries, at) catch _ { panic("`Run.of` wrote these entries") }
    spec was = name.bytes()
    name.truncate(entry.shared_size)
    name.add_id(entry.rest)
    prove name.bytes() == @coded[index].name

    (at, shared_size) = (entry.end, min(shared_size, entry.shared_size))
    if not kept.has(start + index) { continue }

    part.add(name, shared_size, number, proof_only(picked(@names()[..index], kept, start)))
    (number, shared_size) = (number + 1, name.size)
    spec last = name.bytes()
    if number == end_number {
      proof picking_stops(@names(), kept, start, index + 1)
      part.last = name
      return part
    }
  }

  never
}

inline fn Kept.add(
  edit self,
  name: Buffer,
  shared_size: Size,
  number: Size,
  earlier: ProofOnly<List<List<u8>>>,
) {
  proved require is_keeping(self, earlier, number)
  proved require number == @first_number
    or share(name.bytes(), name_before(@first.bytes(), @coded, @coded.size), shared_size)
  claim @first_number == old @first_number
    and is_keeping(self, earlier + [name.bytes()], number + 1)
  claim name_before(@first.bytes(), @coded, @coded.size) == name.bytes()

  if number == @first_number {
    @first = name
    return
  }

  starts_bucket = number % bucket_size == 0
  spec next = Coded { name: name.bytes(), shared: if starts_bucket { 0 } else { shared_size } }
  proof one_more_entry(@first.bytes(), @coded, next)
  proof one_more_start(@bucket_starts, @coded, @first_number + 1, next)
  if starts_bucket { @bucket_starts.push(@entries.size) }
  add_entry(edit @entries, name.whole(), if starts_bucket { 0 } else { shared_size })
  @coded = proof_only(@coded + [next])
}

fn write_parts(parts: [Kept?], size: Size) -> List<u8> {
  proved require are_consecutive(parts), size == kept_names(parts).size
  claim reads_back_as(result, kept_names(parts))

  var bucket_starts = List<Value>(), first_entries = List<Buffer>(), entries_size: Size = 0
  var before = Buffer()
  spec var coded: List<Coded> = []
  spec var pieces: List<List<u8>> = []
  for k, found in parts {
    invariant names_of(coded) == kept_names(parts[..k])
      and before.bytes() == name_before([], coded, coded.size)
    invariant follow([], coded)
      and are_bucket_starts(bucket_starts, coded, 0)
      and entries_size == spelling(coded).size
    invariant first_entries.size == k
      and are_pieces(pieces, first_entries, parts)
      and pieces.flat_map(piece => piece) == spelling(coded)

    var entry = Buffer()
    proof next_part(parts, k)
    if found is some(part) {
      starts_bucket = part.first_number % bucket_size == 0
      first = part.first.whole()
      shared_size = if starts_bucket { 0 } else { first.shared_size(before.whole()) }
      add_entry(edit entry, first, shared_size)

      spec next = Coded { name: first.bytes(), shared: shared_size }
      proof one_more_entry([], coded, next)
      proof one_more_start(bucket_starts, coded, 0, next)
      if starts_bucket { bucket_starts.push(entries_size) }
      entries_size += entry.size
      spec earlier = bucket_starts
      add_shifted(edit bucket_starts, part.bucket_starts, entries_size)
      proof joining_entries(coded + [next], part.coded, earlier, part.bucket_starts, bucket_starts)
      spec coded = coded + [next] + part.coded
      entries_size += part.entries.size
      before = part.last
    }

    spec piece = entry.bytes() + entries_of(found)
    prove (pieces + [piece]).flat_map(each => each) == pieces.flat_map(each => each) + piece
    spec pieces += [piece]
    first_entries.push(entry)
  }

  var output = write_header(size, bucket_starts, entries_size)
  spec header = output
  output.reserve_exact(entries_size)
  for k, found in parts {
    invariant output == header + pieces[..k].flat_map(piece => piece)

    prove pieces[..k + 1].flat_map(piece => piece)
      == pieces[..k].flat_map(piece => piece) + pieces[k]
    output.extend(first_entries[k].bytes())
    if found is some(part) { output.extend(part.entries.bytes()) }
  }

  proof section_reads_back(header, coded, bucket_starts)
  output
}

fn add_shifted(edit starts: List<Value>, more: [Size], shift: Size) {
  claim starts == old starts + more.map(start => start + shift)

  for start in more { starts.push(start + shift) }
}

fn write_header(size: Size, bucket_starts: [Value], entries_size: Size) -> List<u8> {
  claim is_header(result, size, bucket_starts, entries_size)

  var output = List<u8>()
  output.put_le32(u32(size))
  spec count = output
  packed.write(bucket_starts, edit output)
  spec array = output[4..]
  leb128.put(edit output, u64(entries_size))
  proof header_reads_back(count, array, size, bucket_starts, entries_size)
  output
}

data Entry { shared_size: Size, rest: Id, end: Size }

inline fn entry_at(entries: Buffer, at: Size) -> Entry fails Damaged {
  claim never panics
  claim every coded: Coded {
    if coded.is_valid() and appears_at(entries.bytes(), entry_for(coded), at) {
      succeeds and result.is_for(coded, at)
    }
  }

  if at + 2 > entries.size { fail Damaged {} }
  var shared_size: Size = entries.bytes()[at], size: Size = entries.bytes()[at + 1], start = at + 2
  if shared_size | size > max_short_varint {
    (shared_size, size, start) = long_sizes_at(entries, at)
  }

  if start + size > entries.size { fail Damaged {} }
  Entry { shared_size, rest: entries.id(start, size), end: start + size }
}

// Returns an entry's two sizes, and where its bytes start.
fn long_sizes_at(entries: Buffer, at: Size) -> (Size, Size, Size) fails Damaged {
  require at <= entries.size
  claim never panics
  claim every coded: Coded {
    if has_sizes_at(entries.bytes(), at, coded) {
      succeeds
        and result.0 == coded.shared
        and result.1 == coded.rest().size
        and result.2 == at + coded.header_size()
    }
  }

  var input = cursor.new(entries.bytes()[at..])
  (shared_size, size) = (input.varint_size(), input.varint_size()) catch _ { fail Damaged {} }
  (shared_size, size, Size.of(entries.size - input.rest.size) else fail Damaged {})
}

// Names that are still in the file.
pub type Stored {
  pub readonly size: Count,
  bucket_starts: packed.Stored,
  entries_start: Size,
  entries_size: Size,
} where bucket_starts.size == size.ceil_div(bucket_size)

// The bytes that a varint at `at` could take.
spec fn varint_bytes(contents: [u8], at: Int) -> [u8] {
  claim result.size == leb128.max_size

  range_list(0, leb128.max_size).map(k => byte_or_zero(contents, at + k))
}

// Where the entries start, of the names that are stored at `at` in a file.
spec fn entries_start_at(contents: [u8], at: Int) -> Int {
  varint = packed.end_at(contents, at + 4)
  varint + leb128.end(varint_bytes(contents, varint), 0)
}

// Where those names end.
pub spec fn end_at(contents: [u8], at: Int) -> Int {
  opaque

  entries_start_at(contents, at)
    + leb128.first(varint_bytes(contents, packed.end_at(contents, at + 4)))
}

// Whether the names that are stored at `at` in a file are these.
pub spec fn are_at(contents: [u8], at: Int, names: [List<u8>]) -> Bool {
  opaque

  claim if result { fit_in_lists(names) }

  contents.le32(at) == names.size and fit_in_lists(names) and any coding: Coding {
    names_of(coding.coded) == names
      and is_stored(
        coding.coded,
        contents,
        packed.numbers_at(contents, at + 4),
        entries_start_at(contents, at),
        end_at(contents, at),
      )
  }
}

pub spec fn Stored.are(self, contents: [u8], names: [List<u8>]) -> Bool {
  opaque

  claim if result { names.size == @size }

  names.size == @size and any coding: Coding {
    names_of(coding.coded) == names
      and is_stored(
        coding.coded,
        contents,
        @bucket_starts.numbers(contents),
        @entries_start,
        @entries_start + @entries_size,
      )
  }
}

// Whether these are the names that are stored at `at`.
pub spec fn Stored.is_at(self, contents: [u8], at: Int) -> Bool {
  opaque

  every names: List<List<u8>> {
    if are_at(contents, at, names) { @are(contents, names) }
  }
}

// Moves `at` past some names, and reads only their sizes.
pub fn Stored.locate(edit reader: Reader, edit at: Size) -> Stored fails Damaged | io.Error {
  claim never panics
  claim every contents: List<u8> {
    if succeeds and reader.source.holds(contents) {
      result.is_at(contents, old at) and at == end_at(contents, old at)
    }
  }

  spec first = at
  size: Count = reader.read(at, 4).load_le32(0)
  at = Size.of(at + 4) else fail Damaged {}
  bucket_starts = packed.Stored.locate(edit reader, edit at)
  if bucket_starts.size != size.ceil_div(bucket_size) { fail Damaged {} }

  ahead = reader.read(at, 0, peeked: 10)

  var input = cursor.new(ahead)
  entries_size = input.varint_size() catch _ { fail Damaged {} }

  // Each entry takes two bytes or more, so a forged count can't make us allocate without limit.
  if entries_size < 2 * size { fail Damaged {} }
  varint = reader.read(at, Size.of(ahead.size - input.rest.size) else fail Damaged {})
  entries_start = Size.of(at + varint.size) else fail Damaged {}
  at = Size.of(entries_start + entries_size) else fail Damaged {}
  stored = Stored { size, bucket_starts, entries_start, entries_size }
  prove every contents: List<u8> {
    if reader.source.holds(contents) {
      stored.is_at(contents, first) and at == end_at(contents, first)
    }
  } by {
    located_names_agree(stored, contents, first)
  }

  stored
}

// A part has to start at a multiple of this, and end at one or at the last name.
pub const part_unit = 8 * bucket_size

pub spec fn Stored.is_part(self, from: Int, to: Int) -> Bool {
  (from < to or to == 0 == @size) and (to == @size or to % part_unit == 0)
}

// Whether these are the stored names from number `first` on.
pub spec fn Names.are_from(self, stored: Stored, contents: [u8], first: Int) -> Bool {
  opaque

  every names: List<List<u8>> {
    if stored.are(contents, names) {
      0 <= first <= names.size - @size and @are(names[first..first + @size])
    }
  }
}

// Whether, if names are stored at `at` in a file, this is the one with that number.
pub spec fn is_name_at(contents: [u8], at: Int, number: Int, name: [u8]) -> Bool {
  opaque

  every names: List<List<u8>> {
    if are_at(contents, at, names) { 0 <= number < names.size and names[number] == name }
  }
}

// Whether these are the names that are stored at `at` in a file, from number `first` on.
pub spec fn Names.are_copy_of(self, contents: [u8], at: Int, first: Int) -> Bool {
  opaque

  every names: List<List<u8>> {
    if are_at(contents, at, names) {
      0 <= first <= names.size - @size and @are(names[first..first + @size])
    }
  }
}

pub proof fn part_is_a_copy(part: Names, stored: Stored, contents: [u8], at: Int, first: Int) {
  require stored.is_at(contents, at), part.are_from(stored, contents, first)
  claim part.are_copy_of(contents, at, first)
}

// Whether these are all of the names that are stored at `at` in a file.
pub spec fn Names.are_all_at(self, contents: [u8], at: Int) -> Bool {
  @are_copy_of(contents, at, 0) and every names: List<List<u8>> {
    if are_at(contents, at, names) { names.size == @size }
  }
}

pub proof fn whole_is_a_copy(whole: Names, stored: Stored, contents: [u8], at: Int) {
  require stored.is_at(contents, at), whole.are_from(stored, contents, 0), whole.size == stored.size
  claim whole.are_all_at(contents, at)
}

// Reads the names in from..to as a list of their own.
pub fn Stored.read(self, edit reader: Reader, from: Size, to: Size) -> Names
    fails Damaged | io.Error {
  require from <= to <= @size, from % part_unit == 0
  claim never panics
  claim if succeeds { result.size == to - from }
  claim every contents: List<u8> {
    if succeeds and reader.source.holds(contents) and @is_part(from, to) {
      result.are_from(self, contents, from)
    }
  }

  bucket_starts = @bucket_starts.read(edit reader, from / bucket_size, to.ceil_div(bucket_size))
  skipped = if from == 0 or from == to { 0 } else { bucket_starts.at(0) }
  end = if to == @size { @entries_size } else { bucket_starts.following() }
  start = Size.of(@entries_start + skipped) else fail Damaged {}
  entries = reader.read(start, Size.of(end - skipped) else fail Damaged {}, peeked: id.slack)
  part = Names { size: to - from, bucket_starts, skipped, entries: Buffer.of_padded(entries) }
  prove every contents: List<u8> {
    if reader.source.holds(contents) and @is_part(from, to) { part.are_from(self, contents, from) }
  } by {
    part_has_same_names(self, contents, part, from, end)
  }

  part
}

pub fn Names.recycle(take self, edit reader: Reader) {
  Names { bucket_starts, entries, .. } = take self
  reader.recycle(entries.into_padded())
  bucket_starts.recycle(edit reader)
}

// Adds the name to the end of `output`.
pub inline fn Names.add_name(self, number: Int, edit output: Buffer) fails Damaged {
  require 0 <= number < @size
  claim never panics
  claim (old output).bytes().is_prefix_of(output.bytes())
  claim if succeeds { @has(number, output.bytes()[old output.size..]) }

  start = output.size
  first = number / bucket_size * bucket_size
  var at = @bucket_start(number / bucket_size)
  for k in first..number + 1 {
    at = @read_next(at, edit output, start, proof_only(k), proof_only(k == first))
  }
}

// For each name, returns the only bucket that could hold it. The searches go in step, so that none
// has to branch.
pub inline fn Names.buckets(self, wanted: [Id]) -> List<Int> fails Damaged {
  require @size > 0
  claim never panics
  claim if succeeds {
    result.size == wanted.size and every bucket in result { 0 <= bucket < @bucket_count() }
  }

  var buckets = List.filled(wanted.size, 0), span: Int = @bucket_count()
  while span > 1 {
    invariant span >= 1 and buckets.size == wanted.size
    invariant every bucket in buckets { 0 <= bucket <= @bucket_count() - span }

    half = span / 2
    for k, edit bucket in buckets {
      invariant every j in 0..buckets.size {
        0 <= buckets[j] <= @bucket_count() - span + if j < k { half } else { 0 }
      }

      bucket += half * Int(not wanted[k].less(@first_name(bucket + half)))
    }

    span -= half
  }

  buckets
}

// Whether that's the number of the wanted name, or else the bucket doesn't have it.
pub spec fn Names.is_answer(self, found: Int?, bucket: Int, wanted: [u8]) -> Bool {
  if found is some(number) {
    @has(number, wanted)
  } else {
    @lacks(bucket * bucket_size, min((bucket + 1) * bucket_size, @size), wanted)
  }
}

// Returns the name's number, which is its place in the sorted list.
pub inline fn Names.find_in_bucket(self, bucket: Int, wanted: Id) -> Int? fails Damaged {
  require 0 <= bucket < @bucket_count()
  claim never panics
  claim if succeeds and result is some(number) { 0 <= number < @size }
  claim if succeeds { @is_answer(result, bucket, wanted.bytes()) }

  if wanted.size > 32 { return @decode_to_find(bucket, wanted) }

  // Short names needn't be decoded. Each entry is compared where its own bytes line up with the
  // wanted name's, and keeps the differences of the name before for the bytes that it shares.
  (entries, target, target_bits) =
    (@entries.whole(), wanted.padded[..32], (u64(1) << wanted.size) - 1)
  var at = @bucket_start(bucket), size = 0, differences = u64(0)
  spec var name: List<u8> = []
  for number in bucket * bucket_size..min((bucket + 1) * bucket_size, @size) {
    invariant 0 <= size <= at and name.size == size and are_differences(differences, name, target)
    invariant @lacks(bucket * bucket_size, number, wanted.bytes())

    if at + 2 > entries.size { fail Damaged {} }
    (shared_size, rest_size) = (Int(entries.padded[at]), Int(entries.padded[at + 1]))
    if shared_size | rest_size > 63 { return @decode_to_find(bucket, wanted) }
    if shared_size > size or at + 2 + rest_size > entries.size { fail Damaged {} }

    start = at + 2 - shared_size
    lined_up = entries.padded[start..start + 32]
    own = u64(masks.bitmask_x32(k => lined_up[k] != target[k]))
    spec next = name[..shared_size] + @entries.bytes()[at + 2..at + 2 + rest_size]
    proof decoding_short_entry(self, number, at, name, number == bucket * bucket_size)
    proof keeping_differences(differences, own, name, next, shared_size, lined_up, target)
    spec name = next
    differences = own ^ ((differences ^ own) & ((u64(1) << shared_size) - 1))
    (at, size) = (at + 2 + rest_size, shared_size + rest_size)
    proof comparing_name(self, bucket, number, at, name, wanted.bytes())
    if differences & target_bits == 0 and size == wanted.size { return number }
  }

  none
}

fn Names.decode_to_find(self, bucket: Int, wanted: Id) -> Int? fails Damaged {
  require 0 <= bucket < @bucket_count()
  claim never panics
  claim if succeeds and result is some(number) { 0 <= number < @size }
  claim if succeeds { @is_answer(result, bucket, wanted.bytes()) }

  var at = @bucket_start(bucket), name = Buffer(wanted.size)
  for number in bucket * bucket_size..min((bucket + 1) * bucket_size, @size) {
    at = @read_next(
      at,
      edit name,
      0,
      proof_only(number),
      proof_only(number == bucket * bucket_size),
    )
    proof comparing_name(self, bucket, number, at, name.bytes(), wanted.bytes())
    if name.bytes() == wanted.bytes() { return number }
  }

  none
}

pub inline fn Names.bucket_count(self) -> Size { @bucket_starts.size }

pub inline fn Names.prefetch(self, bucket: Int) {
  require 0 <= bucket < @bucket_count()

  start = @bucket_starts.at(bucket) - @skipped
  @entries.bytes().prefetch(start)
  @entries.bytes().prefetch(start + 64)
}

// Returns the only bucket up to `last` that could hold the name, quickly if it's near there.
pub fn Names.bucket_up_to(self, last: Int, wanted: Id) -> Int fails Damaged {
  require 0 <= last < @bucket_count()
  claim never panics
  claim if succeeds { 0 <= result <= last }

  var first = last, end = last + 1
  while first > 0 and wanted.less(@first_name(first)) {
    (first, end) = (max(first - 2 * (end - first), 0), first)
  }

  @bucket_for(wanted, first, end)
}

// Returns the only bucket in first..end that could hold the name.
fn Names.bucket_for(self, wanted: Id, first: Int, end: Int) -> Int fails Damaged {
  require 0 <= first < end <= @bucket_starts.size
  claim if succeeds { first <= result < end }

  var low = first, high = end
  while high - low > 1 {
    middle = (low + high) / 2
    if wanted.less(@first_name(middle)) { high = middle } else { low = middle }
  }

  low
}

pub inline fn Names.first_name(self, bucket: Int) -> Id fails Damaged {
  require 0 <= bucket < @bucket_count()

  entry_at(@entries, @bucket_start(bucket)).rest
}

inline fn Names.bucket_start(self, bucket: Int) -> Size fails Damaged {
  require 0 <= bucket < @bucket_count()
  claim if succeeds { @is_decoding(bucket * bucket_size, result, [], true) }

  Size.of(@bucket_starts.at(bucket) - @skipped) else fail Damaged {}
}

// Turns the name in `output[start..]` into the one whose entry is at `at`. Returns the entry's end.
inline fn Names.read_next(
  self,
  at: Size,
  edit output: Buffer,
  start: Size,
  number: ProofOnly<Int>,
  is_first: ProofOnly<Bool>,
) -> Size fails Damaged {
  proved require start <= output.size,
    0 <= number < @size,
    @is_decoding(number, at, output.bytes()[start..], is_first)
  claim start <= output.size and output.bytes()[..start] == (old output).bytes()[..start]
  claim if succeeds {
    @is_decoding(number + 1, result, output.bytes()[start..], false)
  }

  spec before = output.bytes()[start..]
  entry = entry_at(@entries, at)
  if start + entry.shared_size > output.size { fail Damaged {} }
  output.truncate(start + entry.shared_size)
  output.add_id(entry.rest)
  proof decoding_one_more(self, number, at, before, is_first, entry)
  entry.end
}
