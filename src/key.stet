// A key is one number that stands for a segment and its clearance. A worse clearance has a smaller
// key, so the least key in a range gives both the width and the bottleneck.

import ./packed { Value }
import ./passage { ChairWidth, Clearance, Passage, Width, max_width }
import ./range_min { is_least }

// With this many, every key still fits in a packed value.
pub const max_segments = 250_000_000
pub type SegmentCount = Int where 0 <= it <= max_segments

// The key between two corners that no sidewalk of any kind connects.
pub const unconnected = 0

// Clearances in order, from worst to best. An unmeasured segment is worse than any measured one,
// so it's the bottleneck of every route that uses it, unless that route has steps too.
pub type Grade = u32 where it <= max_width + 2

pub fn grade_of(clearance: Clearance) -> Grade {
  match clearance {
    :steps => 0
    :unmeasured => 1
    :step_free(width) => u32(width + 2)
  }
}

pub fn clearance_of(grade: Size) -> Clearance? {
  match grade {
    0 => :steps
    1 => :unmeasured
    else => :step_free(try Width.of(grade - 2))
  }
}

pub fn encode(grade: Grade, segment: Int, segment_count: SegmentCount) -> Value {
  require 0 <= segment < segment_count
  claim result > unconnected

  1 + Int(grade) * segment_count + segment
}

// Returns none for a number that `encode` never gives.
pub inline fn decode(key: Value, segment_count: Size) -> (Clearance, Int)? {
  claim if result is some((_, segment)) { 0 <= segment < segment_count }

  if key == unconnected or segment_count == 0 { return none }
  (try clearance_of((key - 1) / segment_count), (key - 1) % segment_count)
}

// A number that's greater for a better passage: its bottleneck's key, or `same_corner`.
pub type Rank = Int where 0 <= it <= same_corner
pub const same_corner = packed.max_value + 1

// Whether this is the rank of the passage between two positions, given the key in each gap.
pub spec fn is_rank(rank: Int, keys: [Int], a: Int, b: Int) -> Bool {
  if a == b { rank == same_corner } else { is_least(rank, keys, min(a, b), max(a, b)) }
}

// Returns none for a number that isn't a rank.
pub inline fn passage_of(rank: Rank, segment_count: Size) -> Passage<Int>? {
  claim if result is some(:limited(_, segment)) { 0 <= segment < segment_count }

  if rank == same_corner { return :same_corner }
  if rank == unconnected { return :unconnected }
  (clearance, segment) = try decode(rank, segment_count)
  :limited(clearance, segment)
}

// The chair gets past exactly the segments whose keys are at least this.
pub fn least_fitting(chair: ChairWidth, segment_count: packed.Count) -> Int {
  1 + (min(chair, max_width + 1) + 2) * segment_count
}

// Nothing relies on this, but it closes a gap. The claims about an index start from each segment's
// grade, and this says that the clearance which the survey found is the one that its key gives
// back.
pub proof fn key_reads_back(clearance: Clearance, segment: Int, count: SegmentCount) {
  require 0 <= segment < count
  claim decode(encode(grade_of(clearance), segment, count), count) == (clearance, segment)
}

test "numbers that aren't keys are refused" {
  expect decode(unconnected, 5) is none and decode(1, 0) is none
  expect decode(encode(max_width + 2, 4, 5), 5) == (:step_free(max_width), 4)
  expect decode(encode(max_width + 2, 4, 5) + 1, 5) is none
}
