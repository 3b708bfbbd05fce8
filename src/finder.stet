// Finds many names at once. The first 16 bytes of each bucket's first name are kept in a tree whose
// nodes are compared as vectors, and a batch of searches goes down it in step.
import ./damage { Damaged }
import ./id { Id }
import ./names { Names }

pub const batch_size = 64
const prefix_size = 16
const fanout = 8

// The two halves of eight prefixes, in order. They're signed, which is how vectors compare.
data Node { highs: [Int; fanout], lows: [Int; fanout] }

// No UTF-8 sorts as high as this.
const unused_node = Node { highs: [Int.max_value(); fanout], lows: [Int.max_value(); fanout] }

inline fn prefix_of(name: Id) -> (Int, Int) {
  (high, low) = name.sorting_words(0)
  (Int.wrap(high ^ (1 << 63)), Int.wrap(low ^ (1 << 63)))
}

// The first level has a prefix for each bucket, and each later one has the first prefix of each
// node in the level before.
pub type Finder { levels: List<List<Node>> }

pub fn Finder.new(names: Names) -> Finder fails Damaged {
  claim never panics

  var level = level_of(names.bucket_count(), bucket => prefix_of(names.first_name(bucket)))
  var levels = List<List<Node>>()
  while level.size > 1 {
    above = level_of(level.size, k => (level[k].highs[0], level[k].lows[0]))
    levels.push(replace(edit level, above))
  }

  levels.push(level)
  Finder { levels }
}

inline fn level_of<E>(count: Size, prefix_at: fn(Size) -> (Int, Int) fails E) -> List<Node>
    fails E {
  var nodes = List.filled(count.ceil_div(fanout), unused_node)
  for k in 0..count {
    edit node = nodes[k / fanout]
    (node.highs[k % fanout], node.lows[k % fanout]) = prefix_at(k)
  }

  nodes
}

// For each name, returns the only bucket that could hold it.
pub simd fn Finder.buckets(self, names: Names, wanted: [Id]) -> [Int; batch_size] fails Damaged {
  require wanted.size <= batch_size, names.size > 0
  claim if succeeds {
    every k in 0..wanted.size { 0 <= result[k] < names.bucket_count() }
  }

  var prefixes = [(0, 0); batch_size], places = [0; batch_size]
  for k, name in wanted { prefixes[k] = prefix_of(name) }
  for level in reverse @levels {
    for k in 0..wanted.size {
      node = level.get(places[k]) else fail Damaged {}
      places[k] = places[k] * fanout + max(node.count_up_to(prefixes[k]) - 1, 0)
    }
  }

  // Buckets whose first names have the same prefix as a long name may still come after it.
  for k, name in wanted {
    if not 0 <= places[k] < names.bucket_count() { fail Damaged {} }
    if name.size >= prefix_size { places[k] = names.bucket_up_to(places[k], name) }
  }

  places
}

inline fn Node.count_up_to(self, prefix: (Int, Int)) -> Int {
  (high, low) = prefix
  var above: u32 = 0
  for k in 0..fanout {
    is_above = (@highs[k] > high) | ((@highs[k] == high) & (@lows[k] > low))
    above |= if is_above { u32(1) << k } else { 0 }
  }

  fanout - above.count_ones()
}
