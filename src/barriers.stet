// The gaps that a chair can't cross. They cut the leaf order into the regions that it can move
// around in, and only they can be the bottleneck between two regions.
import ./packed { Packed, Value }
import ./range_min { RangeMin, block_size }

// Each mask has a bit for each gap in one of the directory's blocks. A barrier is in `least_so_far`
// if its key is the least from the block's start up to it, and in `least_from_here` if its key is
// the least from it to the block's end. So neither ragged end of a range needs scanning.
data Block { barriers: u64, least_so_far: u64, least_from_here: u64, barriers_before: Size }

pub type Barriers { gaps: read RangeMin, blocks: List<Block> }

// A gap is a barrier if its key is below `least_fitting`.
pub fn Barriers.new(gaps: read RangeMin, least_fitting: Int) -> Barriers {
  var blocks = List.filled(gaps.values.size / block_size + 1, Block {
    barriers: 0,
    least_so_far: 0,
    least_from_here: 0,
    barriers_before: 0,
  })

  blocks.parallel_chunks(
    1024,
    (first, edit chunk) => mark_blocks(gaps.values, least_fitting, first, edit chunk),
  )

  var count: Size = 0
  for edit block in blocks {
    block.barriers_before = count
    count += block.barriers.count_ones()
  }

  Barriers { gaps, blocks }
}

simd fn mark_blocks(keys: Packed, least_fitting: Int, first: Int, edit blocks: [Block]) {
  var unpacked = [0; block_size]
  for number, edit block in blocks {
    start = (first + number) * block_size
    var barriers = u64(0)
    for k in 0..min(block_size, keys.size - start) {
      unpacked[k] = keys.at(start + k)
      barriers |= u64(unpacked[k] < least_fitting) << k
    }

    block.barriers = barriers
    block.least_so_far = record_lows(unpacked, barriers, mask => mask.trailing_zeros())
    block.least_from_here = record_lows(unpacked, barriers, mask => mask.bit_width() - 1)
  }
}

// Visits the barriers in the order that `next` picks them, and marks each that's the least so far.
inline fn record_lows(keys: [Int; block_size], barriers: u64, next: fn(u64) -> Int) -> u64 {
  var left = barriers, lows = u64(0), least = Int.max_value()
  while left != 0 {
    k = next(left)
    lows |= u64(keys[k] < least) << k
    least = min(least, keys[k])
    left ^= u64(1) << k
  }

  lows
}

// The chair can get between two positions exactly when they're in the same region.
pub inline fn Barriers.region(self, position: u32) -> Int {
  block = @blocks[position / block_size]
  block.barriers_before + (block.barriers & bits_below(position)).count_ones()
}

pub inline fn Barriers.prefetch_region(self, position: u32) {
  @blocks.prefetch(position / block_size)
}

// Fetches what `worst` will need.
pub inline fn Barriers.prefetch_worst(self, a: u32, b: u32) {
  (from, to) = (min(a, b), max(a, b))
  (first, last) = (Int(from) / block_size, Int(to) / block_size)
  left = @blocks[first].least_from_here & ~bits_below(from)
  right = @blocks[last].least_so_far & bits_below(to)
  @gaps.values.prefetch(first * block_size + left.trailing_zeros())
  @gaps.values.prefetch(last * block_size + right.bit_width())
  if first + 1 < last { @gaps.prefetch_blocks(first + 1, last) }
}

// Returns the least key between two positions that are in different regions.
pub inline fn Barriers.worst(self, a: u32, b: u32) -> Value {
  (from, to) = (min(a, b), max(a, b))
  (first, last) = (Int(from) / block_size, Int(to) / block_size)
  var least: Value = packed.max_value
  if first == last {
    var between = @blocks[first].barriers & bits_below(to) & ~bits_below(from)
    while between != 0 {
      least = min(least, @key(first, between.trailing_zeros()))
      between &= between - 1
    }

    return least
  }

  left = @blocks[first].least_from_here & ~bits_below(from)
  right = @blocks[last].least_so_far & bits_below(to)
  if left != 0 { least = @key(first, left.trailing_zeros()) }
  if right != 0 { least = min(least, @key(last, right.bit_width() - 1)) }
  if first + 1 < last { least = min(least, @gaps.least_of_blocks(first + 1, last)) }
  least
}

inline fn Barriers.key(self, block: Int, k: Int) -> Value {
  @gaps.values.at(block * block_size + k)
}

// The gaps of a position's block that come before it.
inline fn bits_below(position: u32) -> u64 { (u64(1) << (position % block_size)) - 1 }
