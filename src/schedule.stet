// Puts the segments in the order in which they're joined, from the best to the worst.
//
// That has to be exactly the falling order of their priorities. If ties went any other way, a
// range's least key could name a segment of the right width that's off the route.
part proofs/schedule

import parallel
import sorted/numbers
import ./key { Grade }
import ./routes { priority }

pub data Edge { from: u32, to: u32, grade: Grade }

// Consecutive segments, in the order in which they'll be joined. A link's `segment` counts from the
// first of them, and each tier is the links of one grade.
pub type Edges {
  links: List<Link>,
  tiers: List<Tier>,
  pub readonly corner_limit: Size,
  pub readonly edges: ProofOnly<List<Edge>>,
}
  claim @links.size == @edges.size and are_below(@edges, @corner_limit)
  claim every tier in @tiers { is_tier(tier, @links, @edges) }
  claim every edge in @edges {
    any tier in @tiers { tier.grade == edge.grade }
  }

data Link { from: u32, to: u32, segment: u32 }
data Tier { grade: Grade, start: u32, end: u32 }

pub spec fn are_below(edges: [Edge], corner_limit: Int) -> Bool {
  every edge in edges { max(edge.from, edge.to) < corner_limit }
}

// `edges` has to be in order of segment number.
pub fn Edges.new(edges: [Edge]) -> Edges {
  require edges.size <= u32.max_value()
  claim result.edges == edges

  keys = falling_priorities(edges)
  links = keys.map(key => {
    segment = u32.wrap(key)
    Link { from: edges[segment].from, to: edges[segment].to, segment }
  })

  var last_corner = u32(0)
  for edge in edges { last_corner = max(last_corner, max(edge.from, edge.to)) }

  tiers = tiers_of(keys)
  corner_limit = if edges.is_empty() { 0 } else { Int(last_corner) + 1 }
  Edges { links, tiers, corner_limit, edges: proof_only(edges) }
}

fn falling_priorities(edges: [Edge]) -> List<u64> {
  proved require edges.size <= u32.max_value()
  claim are_falling_priorities(result, edges)

  var keys = List.filled_by(edges.size, k => (u64(edges[k].grade) << 32) + u64(k))
  spec unsorted = keys
  numbers.sort_u64s(edit keys)
  spec rising = keys
  keys.reverse()
  proof sorting_keeps_priorities(unsorted, rising, keys, edges)
  keys
}

fn tiers_of(keys: [u64]) -> List<Tier> {
  proved require is_falling(keys)
  claim every tier in result { is_run(tier, keys) }
  claim every key in keys {
    any tier in result { tier.grade == key >> 32 }
  }

  var tiers = List<Tier>(), start = 0
  for k, key in keys {
    invariant 0 <= start <= k and (k < keys.size or start == k)
    invariant every j in start..min(k + 1, keys.size) { keys[j] >> 32 == keys[start] >> 32 }
    invariant start == 0 or start == keys.size or keys[start - 1] >> 32 != keys[start] >> 32
    invariant every j in 0..start {
      any tier in tiers { tier.grade == keys[j] >> 32 }
    }

    if k + 1 == keys.size or keys[k + 1] >> 32 != key >> 32 {
      tiers.push(Tier { grade: Grade(key >> 32), start: u32(start), end: u32(k + 1) })
      start = k + 1
    }
  }

  tiers
}

// A tier, and which of the parts it's in.
data Turn { part: u32, tier: Tier }

// All of a county's segments, as turns that are to be taken in order.
pub type Schedule {
  parts: List<Edges>,
  first_segments: List<u32>,
  turns: List<Turn>,
  pub readonly edges: ProofOnly<List<Edge>>,
}
  claim @edges.size <= u32.max_value()
  claim are_parts_of(@parts, @first_segments, @edges)
  claim are_in_order(@turns, @parts, @first_segments, @edges)

pub spec fn all_edges(parts: [Edges]) -> [Edge] { parts.flat_map(part => part.edges) }

pub fn edge_count(parts: [Edges]) -> Size {
  claim result == all_edges(parts).size <= u32.max_value()

  first_segments_of(parts)[parts.size]
}

pub proof fn all_are_below(parts: [Edges], corner_limit: Int) {
  require every part in parts { part.corner_limit <= corner_limit }
  claim are_below(all_edges(parts), corner_limit)
}

// `parts` has to be in order of segment number.
pub fn Schedule.new(take parts: List<Edges>) -> Schedule {
  require parts.size <= u32.max_value()
  claim result.edges == all_edges(parts)

  first_segments = first_segments_of(parts)
  var turns = turns_of(parts)
  spec unsorted = turns
  parallel.sort_by_int(edit turns, turn => -turn.seniority())
  proof sorting_orders_turns(unsorted, turns, parts, first_segments, all_edges(parts))
  Schedule { edges: proof_only(all_edges(parts)), parts, first_segments, turns }
}

fn Turn.seniority(self) -> Int { Int(@tier.grade) * (1 << 32) + @part }

fn first_segments_of(parts: [Edges]) -> List<u32> {
  claim are_parts_of(parts, result, all_edges(parts))

  var firsts: List<u32> = [0]
  for k, part in parts {
    invariant firsts.size == k + 1 and are_parts_of(parts[..k], firsts, all_edges(parts[..k]))

    next = firsts[k] + u32(part.links.size)
    firsts.push(next)
  }

  firsts
}

fn turns_of(parts: [Edges]) -> List<Turn> {
  claim are_turns_of(result, parts, parts.size)

  var turns = List<Turn>()
  for k, part in parts {
    added = part.tiers.map(tier => Turn { part: u32(k), tier })
    turns.extend(added)
  }

  turns
}

pub fn Schedule.turn_count(self) -> Size { @turns.size }

// Divides the turns into chunks of about `chunk_size` edges. Chunk k is from cut k to cut k + 1.
pub fn Schedule.cuts(self, chunk_size: Size) -> List<Size> {
  claim result.size > 0 and result[0] == 0 and result[result.size - 1] == @turn_count()

  var cuts: List<Size> = [0], size = 0
  for k, turn in @turns {
    size += turn.tier.end - turn.tier.start
    if size >= chunk_size or k + 1 == @turns.size {
      cuts.push(k + 1)
      size = 0
    }
  }

  cuts
}

// A segment that's waiting to be joined. `from` and `to` are in the same rows as its corners.
pub data Candidate { from: u32, to: u32, segment: u32, grade: Grade }

// Above every priority.
pub const no_bar = 1 << 62

// The turns before this one have exactly the segments whose priorities are at least this.
pub spec fn Schedule.bar(self, turn: Int) -> Int {
  opaque

  claim 0 <= result <= no_bar
  claim if turn == @turns.size { result == 0 }
  claim turn != 0 or @edges.size == 0 or result == no_bar

  bar_before(@turns, @first_segments, turn)
}

// Whether no segment's priority is in low..high.
pub spec fn has_none(edges: [Edge], low: Int, high: Int) -> Bool {
  every segment in 0..edges.size { not low <= priority(edges, segment) < high }
}

// The priority of the last of the first `count` candidates, or else `top`.
pub spec fn last_priority(candidates: [Candidate], edges: [Edge], top: Int, count: Int) -> Int {
  if 0 < count <= candidates.size { priority(edges, candidates[count - 1].segment) } else { top }
}

// Whether, going down from `top` to `bottom`, they pass over no segment.
pub spec fn skip_none(candidates: [Candidate], edges: [Edge], top: Int, bottom: Int) -> Bool {
  opaque

  (every k, candidate in candidates {
    edges.get(candidate.segment)
        == Edge { from: candidate.from, to: candidate.to, grade: candidate.grade }
      and has_none(
        edges,
        priority(edges, candidate.segment) + 1,
        last_priority(candidates, edges, top, k),
      )
  }) and has_none(edges, bottom, last_priority(candidates, edges, top, candidates.size))
}

// Returns the segments of the turns in start..end.
pub inline fn Schedule.candidates(self, start: Size, end: Size) -> List<Candidate> {
  require start <= end <= @turn_count()
  claim skip_none(result, @edges, @bar(start), @bar(end))

  var found = List<Candidate>()
  found.reserve_exact(@turns[start..end].sum(turn => Int(turn.tier.end - turn.tier.start)))
  for k in start..end {
    if @turns.get(k + 8) is some(later) { @parts[later.part].links.prefetch(later.tier.start) }
    Turn { part, tier } = @turns[k]
    spec before = found
    add_tier(@parts[part].links, tier, @first_segments[part], edit found)
    proof one_more_turn(self, before, found, @bar(start), k)
  }

  found
}

inline fn add_tier(links: [Link], tier: Tier, first_segment: u32, edit found: List<Candidate>) {
  claim has_added(old found, found, links, tier, first_segment)

  for link in links[tier.start..tier.end] {
    segment = first_segment + link.segment
    found.push(Candidate { from: link.from, to: link.to, segment, grade: tier.grade })
  }
}
