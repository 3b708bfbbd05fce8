// An array with a small directory that finds the least value of any range in constant time.
//
// The values are cut into blocks, and the directory is a sparse table over the whole ones: entry b
// of level k is the least value in the 2^k blocks that start at block b. Two entries cover the
// whole blocks of any range, which leaves only its ragged ends.
//
// It's written as packed arrays: the values, and then each level.
part proofs/range_min

import io
import parallel
import ./damage { Damaged }
import ./packed { Packed, Value }
import ./reader { Reader }

pub const block_size = 64

pub type RangeMin { pub readonly values: Packed, levels: List<Packed> }
  claim 1 << @levels.size > @values.size / block_size
  claim every k, level in @levels { level.size == @values.size / block_size - (1 << k) + 1 }

// Whether these bytes read back as the true directory of these values, wherever they are in a file.
pub spec fn is_directory_of(bytes: [u8], values: [Int]) -> Bool {
  every contents: List<u8> {
    every at in 0..contents.size + 1 {
      if appears_at(contents, bytes, at) { is_directory_at(contents, at, values) }
    }
  }
}

// Returns the bytes that follow the values'.
pub fn write_directory(values: Packed) -> List<u8> {
  claim is_directory_of(result, values.numbers())

  var output = List<u8>()
  var level: List<Value> = parallel.filled_by(values.size / block_size, block => {
    scan(values, block * block_size, (block + 1) * block_size)
  })

  var span = 1
  spec var count = 0
  while not level.is_empty() {
    invariant 0 <= count <= 32 and span == 1 << count
    invariant level.size == max(values.size / block_size - span + 1, 0)
    invariant reads_back_as_levels(output, count, values.numbers())

    packed.write(level, edit output)
    double_span(edit level, span, proof_only(values.numbers()))
    span *= 2
    spec count += 1
  }

  output
}

// Turns a level into the next.
fn double_span(edit level: List<Value>, span: Size, values: ProofOnly<List<Int>>) {
  proved require span > 0, is_true_level(level, values, span)
  claim level.size == max(old level.size - span, 0) and is_true_level(level, values, 2 * span)

  next_size = max(level.size - span, 0)
  for block in 0..next_size { level[block] = min(level[block], level[block + span]) }

  level.truncate(next_size)
}

// Whether the levels that start at `at` in a file are the true directory of these values.
pub spec fn is_directory_at(contents: [u8], at: Int, values: [Int]) -> Bool {
  every k in 0..32 {
    if 1 << k <= values.size / block_size {
      is_true_level(packed.numbers_at(contents, level_start(contents, at, k)), values, 1 << k)
    }
  }
}

spec fn level_start(contents: [u8], at: Int, k: Int) -> Int {
  decreases k

  if k <= 0 { at } else { packed.end_at(contents, level_start(contents, at, k - 1)) }
}

// An array and its directory, still in the file.
pub type Stored { pub readonly values: packed.Stored, pub readonly levels: List<packed.Stored> }
  claim 1 << @levels.size > @values.size / block_size
  claim every k, level in @levels { level.size == @values.size / block_size - (1 << k) + 1 }

pub spec fn Stored.has_true_directory(self, contents: [u8]) -> Bool {
  every k, level in @levels {
    is_true_level(level.numbers(contents), @values.numbers(contents), 1 << k)
  }
}

pub fn Stored.locate(edit reader: Reader, edit at: Size) -> Stored fails Damaged | io.Error {
  claim never panics
  claim every contents: List<u8> {
    if succeeds and reader.source.holds(contents) {
      values = packed.numbers_at(contents, old at)
      result.values.numbers(contents) == values
        and if is_directory_at(contents, packed.end_at(contents, old at), values) {
          result.has_true_directory(contents)
        }
    }
  }

  spec start = at
  values = packed.Stored.locate(edit reader, edit at)
  spec first = at
  block_count = values.size / block_size
  var levels = List<packed.Stored>()
  for k in 0..u64(block_count).bit_width() {
    invariant levels.size == k
    invariant every contents: List<u8> {
      if reader.source.holds(contents) {
        at == level_start(contents, first, k) and every j, level in levels {
          level.numbers(contents) == packed.numbers_at(contents, level_start(contents, first, j))
        }
      }
    }

    level = packed.Stored.locate(edit reader, edit at)
    if level.size != block_count - (1 << k) + 1 { fail Damaged {} }
    levels.push(level)
  }

  Stored { values, levels }
}

pub fn Stored.read(self, edit reader: Reader) -> RangeMin fails Damaged | io.Error {
  claim never panics
  claim if succeeds { result.values.size == @values.size }
  claim every contents: List<u8> {
    if succeeds and reader.source.holds(contents) {
      result.values.numbers() == @values.numbers(contents)
        and if @has_true_directory(contents) { result.has_true_directory() }
    }
  }

  var levels = List<Packed>()
  for k, level in @levels {
    invariant levels.size == k and every j in 0..k { levels[j].size == @levels[j].size }
    invariant every contents: List<u8> {
      if reader.source.holds(contents) {
        every j in 0..k { levels[j].numbers() == @levels[j].numbers(contents) }
      }
    }

    levels.push(level.read(edit reader, 0, level.size))
  }

  RangeMin { values: @values.read(edit reader, 0, @values.size), levels }
}

// A part has to start at a multiple of this, so that its blocks start on a whole byte.
pub const part_unit = 8 * block_size

// Some of the values, with the least of each whole block among them.
pub type Part { pub readonly values: Packed, blocks: Packed? }
  claim if @blocks is some(level) { level.size == @values.size / block_size }

// Reads the values in from..to, which is one of the array's parts of `part_size`. A part is short
// enough to need only the directory's first level, but the checksum needs them all, so the parts
// share out the rest.
pub fn Stored.read_part(self, edit reader: Reader, from: Size, to: Size, part_size: Size) -> Part
    fails Damaged | io.Error {
  require from < to <= @values.size, from % part_unit == 0, part_size > 0
  claim never panics
  claim if succeeds { result.values.size == to - from }
  claim every contents: List<u8> {
    if succeeds and reader.source.holds(contents) {
      result.values.numbers() == @values.numbers(contents)[from..to]
        and if @has_true_directory(contents) { result.has_true_blocks() }
    }
  }

  var blocks: Packed? = none
  if @levels.first() is some(level) {
    blocks = level.read(edit reader, from / block_size, to / block_size)
  }

  for k in 1 + from / part_size..@levels.size by @values.size.ceil_div(part_size) {
    @levels[k].read(edit reader, 0, @levels[k].size).recycle(edit reader)
  }

  values = @values.read(edit reader, from, to)

  Part { values, blocks }
}

pub fn Part.recycle(take self, edit reader: Reader) {
  Part { values, blocks } = take self
  values.recycle(edit reader)
  if take blocks is some(level) { level.recycle(edit reader) }
}

pub inline fn Part.least(self, from: Int, to: Int) -> Value {
  require 0 <= from < to <= @values.size
  claim never panics
  claim if @has_true_blocks() { is_least(result, @values.numbers(), from, to) }

  (first_block, end_block) = (from.ceil_div(block_size), to / block_size)
  if first_block < end_block and @blocks is some(blocks) {
    left = scan(@values, from, first_block * block_size)
    right = scan(@values, end_block * block_size, to)
    middle = scan(blocks, first_block, end_block)
    prove if @has_true_blocks() {
      every index in first_block * block_size..end_block * block_size {
        middle <= blocks.numbers()[index / block_size] <= @values.numbers()[index]
      }
    }

    min(middle, min(left, right))
  } else {
    scan(@values, from, to)
  }
}

// Returns the least of the values in the blocks first..end.
pub inline fn RangeMin.least_of_blocks(self, first: Int, end: Int) -> Value {
  require 0 <= first < end <= @values.size / block_size
  claim never panics
  claim if @has_true_directory() {
    is_least(result, @values.numbers(), first * block_size, end * block_size)
  }

  k = u64(end - first).bit_width() - 1
  min(@levels[k].at(first), @levels[k].at(end - (1 << k)))
}

pub inline fn RangeMin.prefetch_blocks(self, first: Int, end: Int) {
  require 0 <= first < end <= @values.size / block_size
  claim never panics

  k = u64(end - first).bit_width() - 1
  @levels[k].prefetch(first)
  @levels[k].prefetch(end - (1 << k))
}

fn scan(values: Packed, from: Int, to: Int) -> Value {
  require 0 <= from <= to <= values.size
  claim if from < to {
    is_least(result, values.numbers(), from, to)
  } else {
    result == packed.max_value
  }

  var least: Value = packed.max_value
  for index in from..to { least = min(least, values.at(index)) }

  least
}

// Whether `least` is the least of the values in from..to.
pub spec fn is_least(least: Int, values: [Int], from: Int, to: Int) -> Bool {
  0 <= from
    and to <= values.size
    and (every index in from..to { least <= values[index] })
    and (any index in from..to { least == values[index] })
}

// Whether each entry of a level is the least value in the `span` blocks that start at its own.
spec fn is_true_level(level: [Int], values: [Int], span: Int) -> Bool {
  every block in 0..level.size {
    is_least(level[block], values, block * block_size, (block + span) * block_size)
  }
}

pub spec fn Part.has_true_blocks(self) -> Bool {
  if @blocks is some(level) { is_true_level(level.numbers(), @values.numbers(), 1) }
}

pub spec fn RangeMin.has_true_directory(self) -> Bool {
  every k, level in @levels { is_true_level(level.numbers(), @values.numbers(), 1 << k) }
}
