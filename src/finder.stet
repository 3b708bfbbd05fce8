// Finds many names at once. The first 16 bytes of each bucket's first name are kept as a binary
// tree, which a batch of searches goes down in step, with no branches.
import ./damage { Damaged }
import ./id { Id }
import ./names { Names }

const prefix_size = 16
pub const batch_size = 64

data Prefix { high: u64, low: u64 }

// No UTF-8 sorts as high as this.
const beyond_all = Prefix { high: u64.max_value(), low: u64.max_value() }

inline fn Prefix.of(name: Id) -> Prefix {
  (high, low) = name.sorting_words(0)
  Prefix { high, low }
}

// Node k's children are 2k and 2k + 1. In order, the nodes are buckets 1, 2, 3 and so on.
pub type Finder { depth: Int, tree: List<Prefix> }

pub fn Finder.new(names: Names) -> Finder fails Damaged {
  depth = u64(max(names.bucket_count() - 1, 0)).bit_width()
  var tree = List.filled(1 << depth, Prefix { high: 0, low: 0 })
  tree[1..].parallel_chunks(4096, (start, edit nodes) => {
    for k, edit node in nodes {
      number = 1 + start + k
      bucket = ((2 * number + 1) << (depth - u64(number).bit_width())) - (1 << depth)
      node = if bucket < names.bucket_count() {
        Prefix.of(names.first_name(bucket))
      } else {
        beyond_all
      }
    }
  })

  Finder { depth, tree }
}

// For each name, returns the only bucket that could hold it.
pub simd fn Finder.buckets(self, names: Names, wanted: [Id]) -> [u32; batch_size] fails Damaged {
  require wanted.size <= batch_size

  var prefixes = [Prefix { high: 0, low: 0 }; batch_size], nodes = [u32(1); batch_size]
  for k, name in wanted { prefixes[k] = Prefix.of(name) }
  tree = @tree[..]
  for _ in 0..@depth {
    for k in 0..wanted.size {
      (node, prefix) = (tree[nodes[k]], prefixes[k])
      goes_right =
        (node.high < prefix.high) | ((node.high == prefix.high) & (node.low <= prefix.low))
      nodes[k] = u32(2 * Int(nodes[k]) + Int(goes_right))
    }
  }

  for k, name in wanted {
    nodes[k] -= u32(tree.size)

    // Buckets whose first names have the same prefix as a long name may still come after it.
    if name.size >= prefix_size and nodes[k] > 0 {
      nodes[k] = u32(names.bucket_up_to(nodes[k], name))
    }
  }

  nodes
}
