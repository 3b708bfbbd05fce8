// Some of the numbers below a limit, as bits, with a count of the members before each word.

pub type Subset { words: List<u64>, counts_before: List<u32> }

// `fill` is given a function that adds a member.
pub inline fn Subset.new(limit: Size, fill: fn(fn(Size))) -> Subset {
  var words = List.filled(limit / 64 + 1, u64(0))
  fill(member => { words[member / 64] |= u64(1) << (member % 64) })

  var counts_before = List<u32>(), count = u32(0)
  for word in words {
    counts_before.push(count)
    count += u32(word.count_ones())
  }

  Subset { words, counts_before }
}

pub inline fn Subset.has(self, number: Size) -> Bool {
  (@words[number / 64] >> (number % 64)) & 1 == 1
}

pub inline fn Subset.count_below(self, number: Size) -> Size {
  lower_bits = @words[number / 64] & ((u64(1) << (number % 64)) - 1)
  Int(@counts_before[number / 64]) + lower_bits.count_ones()
}

test "agrees with a list" (members: Set<u8>) {
  subset = Subset(256, add => for member in members { add(member) })
  for number in 0..=256 {
    expect subset.has(number) == members.any(member => Int(member) == number)
    expect subset.count_below(number) == members.count(member => Int(member) < number)
  }
}
