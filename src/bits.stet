// Facts about the bits of a word, for proofs.

pub proof fn setting_a_bit(mask: u64, k: Int, is_set: Bool) {
  require 0 <= k < 64
  claim every j in 0..64 {
    has_bit(mask | (u64(is_set) << k), j) == (has_bit(mask, j) or (is_set and j == k))
  }
}

pub proof fn flipping_a_bit(mask: u64, k: Int) {
  require 0 <= k < 64
  claim every j in 0..64 {
    has_bit(mask ^ (u64(1) << k), j) == (has_bit(mask, j) != (j == k))
  }
}

pub proof fn lowest_bit(mask: u64) {
  require mask != 0

  spec k = mask.trailing_zeros()
  claim k < 64 and has_bit(mask, k)
  claim every j in 0..64 {
    if j < k { not has_bit(mask, j) }
  }

  claim every j in 0..64 {
    has_bit(mask & (mask - 1), j) == (has_bit(mask, j) and j != k)
  }
}

pub proof fn highest_bit(mask: u64) {
  require mask != 0

  spec k = mask.bit_width() - 1
  claim has_bit(mask, k)
  claim every j in 0..64 {
    if j > k { not has_bit(mask, j) }
  }
}

pub spec fn below(k: Int) -> u64 {
  require 0 <= k < 64

  (u64(1) << k) - 1
}

pub proof fn masking_a_range(mask: u64, from: Int, to: Int) {
  require 0 <= from < 64, 0 <= to < 64
  claim every k in 0..64 {
    has_bit(mask & below(to), k) == (has_bit(mask, k) and k < to)
  }

  claim every k in 0..64 {
    has_bit(mask & ~below(from), k) == (has_bit(mask, k) and k >= from)
  }

  claim every k in 0..64 {
    has_bit(mask & below(to) & ~below(from), k) == (has_bit(mask, k) and from <= k < to)
  }
}

pub spec fn low_part(mask: u64, size: Int) -> u64 {
  require 0 <= size <= 64

  if size == 64 { mask } else { mask & below(size) }
}

pub proof fn one_more_bit(mask: u64, k: Int) {
  require 0 <= k < 64
  claim low_part(mask, k + 1).count_ones() == low_part(mask, k).count_ones() + Int(has_bit(mask, k))
}
