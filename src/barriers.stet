// The gaps that a chair can't cross. They cut the leaf order into the regions that it can move
// around in, and only they can be the bottleneck between two regions.
part proofs/barriers

import ./bits {
  below, flipping_a_bit, highest_bit, low_part, lowest_bit, masking_a_range, one_more_bit,
  setting_a_bit,
}
import ./packed { Packed, Value }
import ./range_min { RangeMin, block_size, is_least }

// Each mask has a bit for each gap in one of the directory's blocks. A barrier is in `least_so_far`
// if its key is the least from the block's start up to it, and in `least_from_here` if its key is
// the least from it to the block's end. So neither ragged end of a range needs scanning.
data Block { barriers: u64, least_so_far: u64, least_from_here: u64, barriers_before: Size }

// A gap is a barrier if its key is below `least_fitting`.
pub type Barriers {
  pub readonly gaps: read RangeMin,
  pub readonly least_fitting: Int,
  blocks: List<Block>,
}
  claim @blocks.size == @gaps.values.size / block_size + 1
  claim every number, block in @blocks {
    is_marked(block, @gaps.values.numbers(), @least_fitting, number * block_size)
      and block.barriers_before
        == count_before(@gaps.values.numbers(), @least_fitting, number * block_size)
  }

// Whether no gap between two positions is a barrier.
pub spec fn Barriers.is_clear(self, a: Int, b: Int) -> Bool {
  every gap in min(a, b)..max(a, b) { not is_barrier(@gaps.values.numbers(), @least_fitting, gap) }
}

pub spec fn is_barrier(keys: [Int], least_fitting: Int, gap: Int) -> Bool {
  0 <= gap < keys.size and keys[gap] < least_fitting
}

pub fn Barriers.new(gaps: read RangeMin, least_fitting: Int) -> Barriers {
  claim never panics
  claim result.gaps == gaps and result.least_fitting == least_fitting

  spec keys = gaps.values.numbers()
  var blocks = List.filled(gaps.values.size / block_size + 1, Block {
    barriers: 0,
    least_so_far: 0,
    least_from_here: 0,
    barriers_before: 0,
  })

  blocks.parallel_chunks(1024, (first, edit chunk) => {
    invariant every k in 0..min(first, blocks.size) {
      is_marked(blocks[k], keys, least_fitting, k * block_size)
    }

    mark_blocks(gaps.values, least_fitting, first, edit chunk)
  })

  var count: Size = 0
  for number, edit block in blocks {
    invariant count == count_before(keys, least_fitting, number * block_size)
      and count <= number * block_size

    invariant every k in 0..number {
      blocks[k].barriers_before == count_before(keys, least_fitting, k * block_size)
    }

    proof ones_count_barriers(block.barriers, keys, least_fitting, number * block_size, block_size)
    block.barriers_before = count
    count += block.barriers.count_ones()
  }

  Barriers { gaps, least_fitting, blocks }
}

simd fn mark_blocks(keys: Packed, least_fitting: Int, first: Int, edit blocks: [Block]) {
  proved require 0 <= first, first + blocks.size <= keys.size / block_size + 1
  claim never panics
  claim every k, block in blocks {
    is_marked(block, keys.numbers(), least_fitting, (first + k) * block_size)
  }

  var unpacked = [0; block_size]
  for number, edit block in blocks {
    start = (first + number) * block_size
    barriers = unpack(keys, least_fitting, start, edit unpacked)
    block.barriers = barriers
    block.least_so_far = record_lows(unpacked, barriers, :start)
    block.least_from_here = record_lows(unpacked, barriers, :end)
    proof lows_mark_block(block, unpacked, keys.numbers(), least_fitting, start)
  }
}

// Unpacks the keys of the block that begins at `start`, and returns its barriers.
inline fn unpack(
  keys: Packed,
  least_fitting: Int,
  start: Int,
  edit unpacked: [Int; block_size],
) -> u64 {
  proved require 0 <= start <= keys.size
  claim has_barriers(result, keys.numbers(), least_fitting, start)
  claim every k in 0..min(block_size, keys.size - start) {
    unpacked[k] == keys.numbers()[start + k]
  }

  var barriers = u64(0)
  for k in 0..min(block_size, keys.size - start) {
    unpacked[k] = keys.at(start + k)
    barriers |= u64(unpacked[k] < least_fitting) << k
  }

  barriers
}

type Side = start | end

// Visits the barriers from one side of the block, and marks each that's the least so far.
inline fn record_lows(keys: [Int; block_size], barriers: u64, side: Side) -> u64 {
  proved require every k in 0..block_size {
    if has_bit(barriers, k) { keys[k] <= packed.max_value }
  }

  claim are_lows(result, barriers, keys, 0, side)

  var left = barriers, lows = u64(0), least = Int.max_value()
  spec var lowest = -1
  while left != 0 {
    k = if side is :start { left.trailing_zeros() } else { left.bit_width() - 1 }
    proof visit_next(barriers, left, lows, least, lowest, keys, side, k)
    spec lowest = if keys[k] < least { k } else { lowest }
    lows |= u64(keys[k] < least) << k
    least = min(least, keys[k])
    left ^= u64(1) << k
  }

  lows
}

// Returns how many barriers come before a position.
pub inline fn Barriers.region(self, position: u32) -> Int {
  require position <= @gaps.values.size
  claim never panics
  claim result == @region_of(position)

  block = @blocks[position / block_size]
  proof ones_count_barriers(
    block.barriers,
    @gaps.values.numbers(),
    @least_fitting,
    position / block_size * block_size,
    position % block_size,
  )
  block.barriers_before + (block.barriers & bits_below(position)).count_ones()
}

pub spec fn Barriers.region_of(self, position: Int) -> Int {
  count_before(@gaps.values.numbers(), @least_fitting, position)
}

// Two positions are in the same region exactly when no barrier is between them.
pub proof fn regions_end_at_barriers(barriers: Barriers, a: Size, b: Size) {
  claim (barriers.region_of(a) == barriers.region_of(b)) == barriers.is_clear(a, b)
}

pub inline fn Barriers.prefetch_region(self, position: u32) {
  @blocks.prefetch(position / block_size)
}

// Fetches what `worst` will need.
pub inline fn Barriers.prefetch_worst(self, a: u32, b: u32) {
  require max(a, b) <= @gaps.values.size
  claim never panics

  (from, to) = (min(a, b), max(a, b))
  (first, last) = (Int(from) / block_size, Int(to) / block_size)
  left = @blocks[first].least_from_here & ~bits_below(from)
  right = @blocks[last].least_so_far & bits_below(to)
  @gaps.values.prefetch(first * block_size + left.trailing_zeros())
  @gaps.values.prefetch(last * block_size + right.bit_width())
  if first + 1 < last { @gaps.prefetch_blocks(first + 1, last) }
}

// Returns the least key between two positions that are in different regions.
pub inline fn Barriers.worst(self, a: u32, b: u32) -> Value {
  require max(a, b) <= @gaps.values.size
  claim never panics
  claim if @gaps.has_true_directory() and not @is_clear(a, b) {
    is_least(result, @gaps.values.numbers(), min(a, b), max(a, b))
  }

  (from, to) = (min(a, b), max(a, b))
  (first, last) = (Int(from) / block_size, Int(to) / block_size)
  if first == last { return @worst_inside(first, from, to) }
  var least = min(@worst_after(first, from), @worst_before(last, to))
  if first + 1 < last { least = min(least, @gaps.least_of_blocks(first + 1, last)) }
  least
}

// These three look at the barriers of one block.
inline fn Barriers.worst_inside(self, block: Int, from: u32, to: u32) -> Value {
  proved require from <= to <= @gaps.values.size,
    block == from / block_size,
    block == to / block_size
  claim is_worst_barrier(result, @gaps.values.numbers(), @least_fitting, from, to)

  spec keys = @gaps.values.numbers()
  var least: Value = packed.max_value
  var between = @blocks[block].barriers & bits_below(to) & ~bits_below(from)
  spec var done = Int(from)
  proof masking_a_range(@blocks[block].barriers, from % block_size, to % block_size)
  while between != 0 {
    invariant from <= done <= to and is_worst_barrier(least, keys, @least_fitting, from, done)
    invariant every k in 0..block_size {
      has_bit(between, k)
        == (done <= block * block_size + k < to and has_bit(@blocks[block].barriers, k))
    }

    proof lowest_bit(between)
    proof no_barrier_is_skipped(
      @blocks[block].barriers,
      between,
      keys,
      @least_fitting,
      block * block_size,
      done,
      to,
    )
    least = min(least, @key(block, between.trailing_zeros()))
    spec done = block * block_size + between.trailing_zeros() + 1
    between &= between - 1
  }

  least
}

inline fn Barriers.worst_after(self, block: Int, from: u32) -> Value {
  proved require from <= @gaps.values.size, block == from / block_size
  claim is_worst_barrier(
    result,
    @gaps.values.numbers(),
    @least_fitting,
    from,
    (block + 1) * block_size,
  )

  lows = @blocks[block].least_from_here & ~bits_below(from)
  proof first_low_is_worst(
    @blocks[block],
    @gaps.values.numbers(),
    @least_fitting,
    block * block_size,
    from % block_size,
  )
  if lows == 0 { packed.max_value } else { @key(block, lows.trailing_zeros()) }
}

inline fn Barriers.worst_before(self, block: Int, to: u32) -> Value {
  proved require to <= @gaps.values.size, block == to / block_size
  claim is_worst_barrier(result, @gaps.values.numbers(), @least_fitting, block * block_size, to)

  lows = @blocks[block].least_so_far & bits_below(to)
  proof last_low_is_worst(
    @blocks[block],
    @gaps.values.numbers(),
    @least_fitting,
    block * block_size,
    to % block_size,
  )
  if lows == 0 { packed.max_value } else { @key(block, lows.bit_width() - 1) }
}

inline fn Barriers.key(self, block: Int, k: Int) -> Value {
  @gaps.values.at(block * block_size + k)
}

// The gaps of a position's block that come before it.
inline fn bits_below(position: u32) -> u64 { (u64(1) << (position % block_size)) - 1 }
