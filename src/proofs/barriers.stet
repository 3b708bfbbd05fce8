// What a block's masks mean, and why they give a range's least key.
part of barriers

spec fn count_before(keys: [Int], least_fitting: Int, position: Int) -> Int {
  decreases position
  claim 0 <= result <= max(position, 0)

  if position <= 0 { return 0 }
  count_before(keys, least_fitting, position - 1)
    + Int(is_barrier(keys, least_fitting, position - 1))
}

spec fn has_barriers(mask: u64, keys: [Int], least_fitting: Int, start: Int) -> Bool {
  every k in 0..block_size {
    has_bit(mask, k) == is_barrier(keys, least_fitting, start + k)
  }
}

spec fn comes_first(j: Int, k: Int, side: Side) -> Bool {
  if side is :start { j < k } else { j > k }
}

spec fn key_at(keys: [Int], gap: Int) -> Int {
  if 0 <= gap < keys.size { keys[gap] } else { 0 }
}

// Whether each low is a barrier that's below all of those before it, and each other barrier comes
// after a low that's no higher.
spec fn are_lows(lows: u64, barriers: u64, keys: [Int], start: Int, side: Side) -> Bool {
  (every k in 0..block_size {
    if has_bit(lows, k) {
      has_bit(barriers, k) and every j in 0..block_size {
        if has_bit(barriers, j) and comes_first(j, k, side) {
          key_at(keys, start + k) < key_at(keys, start + j)
        }
      }
    }
  })
    and every k in 0..block_size {
      if has_bit(barriers, k) {
        any j in 0..block_size {
          has_bit(lows, j)
            and not comes_first(k, j, side)
            and key_at(keys, start + j) <= key_at(keys, start + k)
        }
      }
    }
}

spec fn is_marked(block: Block, keys: [Int], least_fitting: Int, start: Int) -> Bool {
  has_marks(block.barriers, block.least_so_far, block.least_from_here, keys, least_fitting, start)
}

spec fn has_marks(
  barriers: u64,
  so_far: u64,
  from_here: u64,
  keys: [Int],
  least_fitting: Int,
  start: Int,
) -> Bool {
  opaque

  claim if result { has_barriers(barriers, keys, least_fitting, start) }

  has_barriers(barriers, keys, least_fitting, start)
    and are_lows(so_far, barriers, keys, start, :start)
    and are_lows(from_here, barriers, keys, start, :end)
}

// Whether `least` is the least key of the barriers in from..to, or the greatest value if there are
// none.
spec fn is_worst_barrier(least: Int, keys: [Int], least_fitting: Int, from: Int, to: Int) -> Bool {
  (every gap in from..to {
    if is_barrier(keys, least_fitting, gap) { least <= keys[gap] }
  })
    and (least == packed.max_value
      or any gap in from..to { 0 <= gap < keys.size and least == keys[gap] })
}

proof fn ones_count_barriers(mask: u64, keys: [Int], least_fitting: Int, start: Int, size: Int) {
  require 0 <= start, 0 <= size <= block_size, has_barriers(mask, keys, least_fitting, start)
  decreases size
  claim count_before(keys, least_fitting, start + size)
    == count_before(keys, least_fitting, start) + low_part(mask, size).count_ones()

  if size > 0 {
    ones_count_barriers(mask, keys, least_fitting, start, size - 1)
    one_more_bit(mask, size - 1)
  }
}

// The state of `record_lows`. Of the barriers that it has visited, `lowest` has the least key.
spec fn is_visiting(
  barriers: u64,
  left: u64,
  lows: u64,
  least: Int,
  lowest: Int,
  keys: [Int],
  side: Side,
) -> Bool {
  (every k in 0..block_size {
    if has_bit(left, k) { has_bit(barriers, k) and not has_bit(lows, k) }
  })
    and (if has_bit(lows, lowest) {
      least == key_at(keys, lowest)
    } else {
      least > packed.max_value and left == barriers
    })
    and (every j in 0..block_size {
      if has_bit(barriers, j) and not has_bit(left, j) {
        least <= key_at(keys, j) and every k in 0..block_size {
          if has_bit(left, k) { comes_first(j, k, side) }
        }
      }
    })
    and (every k in 0..block_size {
      if has_bit(lows, k) {
        has_bit(barriers, k) and every j in 0..block_size {
          if has_bit(barriers, j) and comes_first(j, k, side) { key_at(keys, k) < key_at(keys, j) }
        }
      }
    })
    and every k in 0..block_size {
      if has_bit(barriers, k) and not has_bit(left, k) {
        any j in 0..block_size {
          has_bit(lows, j) and not comes_first(k, j, side) and key_at(keys, j) <= key_at(keys, k)
        }
      }
    }
}

proof fn visit_next(
  barriers: u64,
  left: u64,
  lows: u64,
  least: Int,
  lowest: Int,
  keys: [Int],
  side: Side,
  k: Int,
) {
  require keys.size == block_size,
    left != 0,
    is_visiting(barriers, left, lows, least, lowest, keys, side)
  require k == if side is :start { left.trailing_zeros() } else { left.bit_width() - 1 }
  require every j in 0..block_size {
    if has_bit(barriers, j) { keys[j] <= packed.max_value }
  }

  claim 0 <= k < block_size
    and is_visiting(
      barriers,
      left ^ (u64(1) << k),
      lows | (u64(keys[k] < least) << k),
      min(least, keys[k]),
      if keys[k] < least { k } else { lowest },
      keys,
      side,
    )

  lowest_bit(left)
  highest_bit(left)
  setting_a_bit(lows, k, keys[k] < least)
  flipping_a_bit(left, k)
}

proof fn lows_mark_block(
  block: Block,
  unpacked: [Int],
  keys: [Int],
  least_fitting: Int,
  start: Int,
) {
  require 0 <= start,
    unpacked.size == block_size,
    has_barriers(block.barriers, keys, least_fitting, start)
  require every k in 0..min(block_size, keys.size - start) { unpacked[k] == keys[start + k] }
  require are_lows(block.least_so_far, block.barriers, unpacked, 0, :start)
  require are_lows(block.least_from_here, block.barriers, unpacked, 0, :end)
  claim is_marked(block, keys, least_fitting, start)

  unfold has_marks(
    block.barriers, block.least_so_far, block.least_from_here, keys, least_fitting, start,
  )
}

// `left` has the barriers in done..to, so there's none before its lowest bit.
proof fn no_barrier_is_skipped(
  barriers: u64,
  left: u64,
  keys: [Int],
  least_fitting: Int,
  start: Int,
  done: Int,
  to: Int,
) {
  require start <= done <= to <= start + block_size,
    has_barriers(barriers, keys, least_fitting, start)
  require every k in 0..block_size {
    has_bit(left, k) == (done <= start + k < to and has_bit(barriers, k))
  }

  spec next = if left == 0 { to } else { start + left.trailing_zeros() }
  claim left == 0 or (done <= next < to and is_barrier(keys, least_fitting, next))
  claim every gap in done..next { not is_barrier(keys, least_fitting, gap) }
}

proof fn last_low_is_worst(block: Block, keys: [Int], least_fitting: Int, start: Int, to: Int) {
  require 0 <= to < block_size, is_marked(block, keys, least_fitting, start)

  spec lows = block.least_so_far & below(to)
  spec last = start + lows.bit_width() - 1
  claim lows == 0 or 0 <= last < keys.size
  claim is_worst_barrier(
    if lows == 0 { packed.max_value } else { key_at(keys, last) },
    keys,
    least_fitting,
    start,
    start + to,
  )

  unfold has_marks(
    block.barriers, block.least_so_far, block.least_from_here, keys, least_fitting, start,
  )
  masking_a_range(block.least_so_far, 0, to)
  if lows != 0 { highest_bit(lows) }
  prove every gap in start..start + to {
    if is_barrier(keys, least_fitting, gap) { lows != 0 and key_at(keys, last) <= keys[gap] }
  }
}

proof fn first_low_is_worst(block: Block, keys: [Int], least_fitting: Int, start: Int, from: Int) {
  require 0 <= from < block_size, is_marked(block, keys, least_fitting, start)

  spec lows = block.least_from_here & ~below(from)
  spec first = start + lows.trailing_zeros()
  claim lows == 0 or 0 <= first < keys.size
  claim is_worst_barrier(
    if lows == 0 { packed.max_value } else { key_at(keys, first) },
    keys,
    least_fitting,
    start + from,
    start + block_size,
  )

  if lows != 0 { lowest_bit(lows) }
  prove every gap in start + from..start + block_size {
    if is_barrier(keys, least_fitting, gap) { lows != 0 and key_at(keys, first) <= keys[gap] }
  } by {
    prove any j in 0..block_size { has_bit(lows, j) and key_at(keys, start + j) <= keys[gap] }
  }
}
