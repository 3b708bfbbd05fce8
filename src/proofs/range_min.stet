// Why the directory that's written is true, and stays so when it's read in parts.
part of range_min

pub proof fn least_of_both(a: Int, b: Int, values: [Int], from: Int, middle: Int, to: Int) {
  require is_least(a, values, from, middle), is_least(b, values, middle, to)
  claim is_least(min(a, b), values, from, to)
}

pub proof fn least_of_part(least: Int, values: [Int], start: Int, end: Int, from: Int, to: Int) {
  require 0 <= start <= end <= values.size, 0 <= from, to <= end - start
  claim is_least(least, values[start..end], from, to)
    == is_least(least, values, start + from, start + to)

  part = values[start..end]
  prove every k in from..to { part[k] == values[start + k] }
  prove every k in start + from..start + to { values[k] == part[k - start] }
}

proof fn part_of_level(level: [Int], values: [Int], from: Int, to: Int) {
  require 0 <= from <= to <= values.size, from % block_size == 0
  require level.size == values.size / block_size, is_true_level(level, values, 1)

  spec part = level[from / block_size..to / block_size]
  claim is_true_level(part, values[from..to], 1)

  prove every k in 0..part.size {
    is_least(part[k], values[from..to], k * block_size, (k + 1) * block_size)
  } by {
    least_of_part(
      level[from / block_size + k],
      values,
      from,
      to,
      k * block_size,
      (k + 1) * block_size,
    )
  }
}

spec fn has_levels_at(contents: [u8], at: Int, size: Int, count: Int, values: [Int]) -> Bool {
  level_start(contents, at, count) == at + size and every k in 0..count {
    is_true_level(packed.numbers_at(contents, level_start(contents, at, k)), values, 1 << k)
  }
}

spec fn reads_back_as_levels(bytes: [u8], count: Int, values: [Int]) -> Bool {
  every contents: List<u8> {
    every at in 0..contents.size + 1 {
      if appears_at(contents, bytes, at) { has_levels_at(contents, at, bytes.size, count, values) }
    }
  }
}

proof fn one_more_level(before: [u8], after: [u8], count: Int, level: [Int], values: [Int]) {
  require 0 <= count,
    reads_back_as_levels(before, count, values),
    is_true_level(level, values, 1 << count)
  require before.is_prefix_of(after), packed.reads_back_as(after[before.size..], level)
  claim reads_back_as_levels(after, count + 1, values)

  prove every contents: List<u8> {
    every at in 0..contents.size + 1 {
      if appears_at(contents, after, at) {
        has_levels_at(contents, at, after.size, count + 1, values)
      }
    }
  } by {
    prove appears_at(contents, before, at)
    prove appears_at(contents, after[before.size..], at + before.size)
    prove has_levels_at(contents, at, before.size, count, values)
    prove packed.numbers_at(contents, at + before.size) == level
  }
}
