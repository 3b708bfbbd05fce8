// Some of the numbers below a limit, as bits, with a count of the members before each word.
import ./bits

pub type Subset { words: List<u64>, counts_before: List<u32> }
  claim @counts_before.size == @words.size
  claim every k, count in @counts_before { count == members_below(@words, 64 * k).size }

spec fn is_member(words: [u64], number: Int) -> Bool {
  number >= 0 and words.get(number / 64) is some(word) and has_bit(word, number % 64)
}

spec fn members_below(words: [u64], limit: Int) -> [Int] {
  decreases limit
  claim result.size <= max(limit, 0)

  if limit <= 0 { return [] }
  members_below(words, limit - 1) + if is_member(words, limit - 1) { [limit - 1] } else { [] }
}

pub spec fn Subset.contains(self, number: Int) -> Bool { is_member(@words, number) }

// The members that are below the limit, in order.
pub spec fn Subset.below(self, limit: Int) -> [Int] { members_below(@words, limit) }

// `fill` is given a function that adds a member.
pub inline fn Subset.new(limit: Size, fill: fn(fn(Size))) -> Subset {
  var words = List.filled(limit / 64 + 1, u64(0))
  fill(member => { words[member / 64] |= u64(1) << (member % 64) })
  Subset.of_words(words)
}

pub fn Subset.all(limit: Size) -> Subset {
  claim every number in 0..limit { result.contains(number) }

  Subset.of_words(List.filled(limit / 64 + 1, u64.max_value()))
}

fn Subset.of_words(take words: List<u64>) -> Subset {
  claim result.words == words

  var counts_before = List<u32>(), count = u32(0)
  for k, word in words {
    invariant counts_before.size == k and count == members_below(words, 64 * k).size

    proof ones_count_members(words, k, 64)
    counts_before.push(count)
    count += u32(word.count_ones())
  }

  Subset { words, counts_before }
}

pub inline fn Subset.has(self, number: Size) -> Bool {
  claim result == @contains(number)

  (@words[number / 64] >> (number % 64)) & 1 == 1
}

pub inline fn Subset.count_below(self, number: Size) -> Size {
  claim result == @below(number).size

  lower_bits = @words[number / 64] & ((u64(1) << (number % 64)) - 1)
  proof ones_count_members(@words, number / 64, number % 64)
  Int(@counts_before[number / 64]) + lower_bits.count_ones()
}

proof fn ones_count_members(words: [u64], k: Int, size: Int) {
  require 0 <= k < words.size, 0 <= size <= 64
  decreases size
  claim members_below(words, 64 * k + size).size
    == members_below(words, 64 * k).size + bits.low_part(words[k], size).count_ones()

  if size > 0 {
    ones_count_members(words, k, size - 1)
    bits.one_more_bit(words[k], size - 1)
  }
}

// Counting the members below each one numbers them again, in the same order.
pub proof fn counts_keep_order(subset: Subset, member: Int, limit: Int) {
  require subset.contains(member), member < limit
  decreases limit - member
  claim subset.below(limit).get(subset.below(member).size) == member

  if member + 1 < limit { counts_keep_order(subset, member, limit - 1) }
}

test "agrees with a list" (members: Set<u8>) {
  subset = Subset(256, add => for member in members { add(member) })
  for number in 0..=256 {
    expect subset.has(number) == members.any(member => Int(member) == number)
    expect subset.count_below(number) == members.count(member => Int(member) < number)
  }
}
