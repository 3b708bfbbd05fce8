// Why the directory that's written is true, and stays so when it's read in parts.
part of range_min

spec fn has_levels_at(contents: [u8], at: Int, size: Int, count: Int, values: [Int]) -> Bool {
  level_start(contents, at, count) == at + size and every k in 0..count {
    is_true_level(packed.numbers_at(contents, level_start(contents, at, k)), values, 1 << k)
  }
}

spec fn reads_back_as_levels(bytes: [u8], count: Int, values: [Int]) -> Bool {
  every contents: List<u8> {
    every at in 0..contents.size + 1 {
      if appears_at(contents, bytes, at) { has_levels_at(contents, at, bytes.size, count, values) }
    }
  }
}
