// Sorts records by id. A sample of the ids divides them into parts that each fit in a core's cache,
// and each part is then sorted as numbers, a few bytes of its ids at a time.
import parallel
import sorted/numbers
import ./id { Buffer, Id }
import ./records { Records }

const max_parts = 256
const samples_per_part = 32

// Ids that are still tied after this many rounds are compared whole, to keep the stack shallow.
const max_rounds = 32

// Sorts the records of all the blocks, in parts of about `part_size` bytes. Calls `finish` with
// each part and its records' offsets in order of id, and returns the results in order. Records that
// have the same id are in the same part.
pub inline fn in_parts<n, T: Owned>(
  take blocks: List<Records<n>>,
  part_size: Size,
  finish: pure fn(Records<n>, [u64]) -> T,
) -> List<T> {
  require part_size > 0

  part_count = blocks.sum(block => block.end()).ceil_div(part_size).clamp(1, max_parts)
  dividers = Dividers.choose(blocks, part_count)
  var bounds = List.filled(blocks.size, List<records.Bound>())
  parallel.each_index(blocks.size, k => { bounds[k] = dividers.group(edit blocks[k], part_count) })

  parallel.filled_by(part_count, number => {
    var part = Records<n>.new(bounds.sum(own => own[number + 1].at - own[number].at))
    for k, block in blocks { part.extend(block, bounds[k][number], bounds[k][number + 1]) }
    finish(part, order(part))
  })
}

// Every sampled id starts with `prefix`. Part k > 0 has the ids whose next eight bytes are above
// `words[k]`, and not above the next word.
type Dividers { prefix: Buffer, words: [u64; max_parts] }

fn Dividers.choose<n>(blocks: [Records<n>], part_count: Size) -> Dividers {
  // A sample means walking its block, so most blocks are left out.
  chosen = List.filled_by(blocks.size.ceil_div(4), k => 4 * k)
  step = max(chosen.sum(k => blocks[k].count) / (part_count * samples_per_part), 1)
  samples = parallel.map(chosen, k => sample(blocks[k], step)).flatten()
  var words = [u64.max_value(); max_parts]
  first = samples.first() else return Dividers { prefix: Buffer(), words }

  var shared = first.size
  for id in samples { shared = min(shared, first.shared_size(id)) }
  sorted = samples.map(id => id.sorting_words(shared).0).sorted()
  for k in 1..part_count { words[k] = sorted[k * sorted.size / part_count] }
  Dividers { prefix: Buffer.of(first.bytes()[..shared]), words }
}

fn sample<n>(block: Records<n>, step: Size) -> List<Id> {
  var ids = List<Id>(), at: Size = 0
  for number in 0..block.count by step {
    if number > 0 {
      for _ in 0..step { at = block.after(at) }
    }

    ids.push(block.id(at))
  }

  ids
}

simd fn Dividers.group<n>(self, edit block: Records<n>, part_count: Size) -> List<records.Bound> {
  prefix = @prefix.whole()
  block.group(part_count, id => {
    if prefix.shared_size(id) < prefix.size {
      return if id.bytes().less(prefix.bytes()) { 0 } else { u8(part_count - 1) }
    }

    word = id.sorting_words(prefix.size).0
    var part = 0
    for bit in reverse 0..8 { part += Int(@words[part + (1 << bit)] < word) << bit }
    u8(part)
  })
}

// Returns the records' offsets, in order of id and then of offset.
pub fn order<n>(part: Records<n>) -> List<u64> {
  var words = List<u64>()
  words.reserve_exact(part.count)
  part.each((at, _) => words.push(u64(at)))
  offset_mask = (u64(1) << u64(part.end()).bit_width().round_up(8)) - 1
  sort_ties(part, edit words, offset_mask, max_rounds)
  for edit word in words { word &= offset_mask }
  words
}

// Each word holds a record's offset. The rest of it is filled with the first bytes in which these
// records' ids differ, so that sorting the words leaves only ties to go through again.
simd fn sort_ties<n>(part: Records<n>, edit words: [u64], offset_mask: u64, rounds_left: Size) {
  if words.size < 2 { return }
  if rounds_left == 0 {
    return words.sort_by(word => part.id(Size(word & offset_mask)).bytes())
  }

  first = part.id(Size(words[0] & offset_mask))
  var shared = first.size, longest = first.size
  for word in words {
    id = part.id(Size(word & offset_mask))
    (shared, longest) = (min(shared, first.shared_size(id)), max(longest, id.size))
  }

  for edit word in words {
    offset = word & offset_mask
    word = (part.id(Size(offset)).sorting_words(shared).0 & ~offset_mask) | offset
  }

  numbers.sort_u64s(edit words)
  if longest <= shared + offset_mask.leading_zeros() / 8 { return }

  var start = 0
  for end in 1..=words.size {
    if end < words.size and words[end] ^ words[start] <= offset_mask { continue }
    if end - start > 1 {
      sort_ties(part, edit words[start..end], offset_mask, rounds_left - 1)
    }

    start = end
  }
}
