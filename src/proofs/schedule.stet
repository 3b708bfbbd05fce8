// Why the turns pass over no segment.
part of schedule

spec fn is_falling(keys: [u64]) -> Bool {
  every k in 0..keys.size {
    every j in 0..k { keys[j] >= keys[k] }
  }
}

spec fn are_falling_priorities(keys: [u64], edges: [Edge]) -> Bool {
  keys.size == edges.size
    and is_falling(keys)
    and (every key in keys {
      edges.get(u32.wrap(key)) is some(edge) and edge.grade == key >> 32
    })
    and every segment, edge in edges {
      any key in keys { u32.wrap(key) == segment and key >> 32 == edge.grade }
    }
}

proof fn sorting_keeps_priorities(unsorted: [u64], rising: [u64], keys: [u64], edges: [Edge]) {
  require unsorted.size == edges.size <= u32.max_value(),
    every k, key in unsorted { key == priority(edges, k) }
  require is_permutation(rising, unsorted), every k in 1..rising.size { rising[k - 1] <= rising[k] }
  require keys == rising.reversed()
  claim are_falling_priorities(keys, edges)

  prove every k, key in unsorted { u32.wrap(key) == k and key >> 32 == edges[k].grade }
  prove every k in 0..rising.size {
    every j in 0..k { rising[j] <= rising[k] }
  }
}

// Whether a tier has exactly the keys of its grade.
spec fn is_run(tier: Tier, keys: [u64]) -> Bool {
  tier.start < tier.end <= keys.size
    and every k, key in keys { (key >> 32 == tier.grade) == (tier.start <= k < tier.end) }
}

// The segment of a tier's link, with one that's too high before them and one too low after them.
spec fn segment_at(tier: Tier, links: [Link], k: Int) -> Int {
  if k < tier.start {
    links.size
  } else if k >= min(tier.end, links.size) {
    -1
  } else {
    links[k].segment
  }
}

// Whether a tier's links are segments of its grade, and pass over none of those.
spec fn is_tier(tier: Tier, links: [Link], edges: [Edge]) -> Bool {
  opaque

  claim if result { tier.start < tier.end <= links.size }

  tier.start < tier.end <= links.size
    and (every k in Int(tier.start)..Int(tier.end) {
      edges.get(links[k].segment)
        == Edge { from: links[k].from, to: links[k].to, grade: tier.grade }
    })
    and every k in Int(tier.start)..Int(tier.end) + 1 {
      every segment, edge in edges {
        edge.grade != tier.grade
          or not segment_at(tier, links, k) < segment < segment_at(tier, links, k - 1)
      }
    }
}

// Whether the parts' edges are these, end to end, and `firsts` has where each part's start.
spec fn are_parts_of(parts: [Edges], firsts: [u32], edges: [Edge]) -> Bool {
  opaque

  claim if result {
    firsts.size == parts.size + 1 and firsts[parts.size] == edges.size
  }

  firsts.size == parts.size + 1
    and firsts[0] == 0
    and firsts[parts.size] == edges.size
    and (every k in 0..firsts.size {
      every j in 0..k { firsts[j] <= firsts[k] }
    })
    and every k, part in parts {
      firsts[k + 1] == firsts[k] + part.edges.size
        and every at, edge in part.edges { edges.get(firsts[k] + at) == edge }
    }
}

spec fn is_turn_of(turn: Turn, parts: [Edges]) -> Bool {
  turn.part < parts.size and is_tier(turn.tier, parts[turn.part].links, parts[turn.part].edges)
}

// Whether there's a turn for each grade of each of the first `count` parts.
spec fn are_turns_of(turns: [Turn], parts: [Edges], count: Int) -> Bool {
  (every turn in turns { is_turn_of(turn, parts) }) and every k, part in parts {
    k >= count or every edge in part.edges {
      any turn in turns { turn.part == k and turn.tier.grade == edge.grade }
    }
  }
}

spec fn first_of(firsts: [u32], part: Int) -> Int { firsts.get(part) else 0 }

// A turn has the priorities from its floor up to its ceiling.
spec fn floor(turn: Turn, firsts: [u32]) -> Int {
  Int(turn.tier.grade) * (1 << 32) + first_of(firsts, turn.part)
}

spec fn ceiling(turn: Turn, firsts: [u32]) -> Int {
  Int(turn.tier.grade) * (1 << 32) + first_of(firsts, turn.part + 1)
}

spec fn bar_before(turns: [Turn], firsts: [u32], k: Int) -> Int {
  if k >= turns.size { 0 } else if k <= 0 { no_bar } else { floor(turns[k - 1], firsts) }
}

spec fn are_in_order(turns: [Turn], parts: [Edges], firsts: [u32], edges: [Edge]) -> Bool {
  (turns.size > 0 or edges.size == 0) and every k, turn in turns {
    is_turn_of(turn, parts)
      and has_none(edges, ceiling(turn, firsts), bar_before(turns, firsts, k))
      and has_none(edges, bar_before(turns, firsts, k + 1), floor(turn, firsts))
  }
}

// The part that has a segment, among the first `count`.
spec fn part_with(firsts: [u32], segment: Int, count: Int) -> Int {
  require 0 <= count < firsts.size, firsts[0] <= segment < firsts[count]
  decreases count
  claim 0 <= result < count and firsts[result] <= segment < firsts[result + 1]

  if segment >= firsts[count - 1] { count - 1 } else { part_with(firsts, segment, count - 1) }
}

proof fn each_segment_has_a_turn(
  turns: [Turn],
  parts: [Edges],
  firsts: [u32],
  edges: [Edge],
  segment: Int,
) {
  require are_parts_of(parts, firsts, edges),
    are_turns_of(turns, parts, parts.size),
    0 <= segment < edges.size
  claim any turn in turns {
    floor(turn, firsts) <= priority(edges, segment) < ceiling(turn, firsts)
  }

  unfold are_parts_of(parts, firsts, edges)
  part = part_with(firsts, segment, parts.size)
  prove parts[part].edges[segment - firsts[part]] == edges[segment]
  prove any turn in turns {
    turn.part == part and turn.tier.grade == edges[segment].grade
  }
}

proof fn sorting_orders_turns(
  unsorted: [Turn],
  turns: [Turn],
  parts: [Edges],
  firsts: [u32],
  edges: [Edge],
) {
  require are_parts_of(parts, firsts, edges),
    are_turns_of(unsorted, parts, parts.size),
    is_permutation(turns, unsorted)
  require every k in 0..turns.size {
    every j in 0..k { turns[j].seniority() >= turns[k].seniority() }
  }

  claim are_in_order(turns, parts, firsts, edges)

  permutation_has_same_items(turns, unsorted)
  prove every segment in 0..edges.size {
    any turn in turns {
      floor(turn, firsts) <= priority(edges, segment) < ceiling(turn, firsts)
    }
  } by {
    each_segment_has_a_turn(unsorted, parts, firsts, edges, segment)
  }
}

spec fn has_added(
  before: [Candidate],
  after: [Candidate],
  links: [Link],
  tier: Tier,
  first: Int,
) -> Bool {
  tier.start <= tier.end <= links.size
    and after.size == before.size + tier.end - tier.start
    and every k, candidate in after {
      if k < before.size {
        candidate == before[k]
      } else {
        link = links[tier.start + k - before.size]
        candidate.from == link.from
          and candidate.to == link.to
          and candidate.segment == first + link.segment
          and candidate.grade == tier.grade
      }
    }
}

// Between two of a turn's links there's no segment, in any part.
proof fn nothing_between_links(turn: Turn, parts: [Edges], firsts: [u32], edges: [Edge], k: Int) {
  require are_parts_of(parts, firsts, edges),
    is_turn_of(turn, parts),
    turn.tier.start <= k <= turn.tier.end

  spec links = parts[turn.part].links
  spec base = floor(turn, firsts)

  require links.size == parts[turn.part].edges.size

  claim has_none(
    edges,
    base + segment_at(turn.tier, links, k) + 1,
    base + segment_at(turn.tier, links, k - 1),
  )
  claim ceiling(turn, firsts) == base + links.size
  claim if k < turn.tier.end {
    edges.get(firsts[turn.part] + links[k].segment)
      == Edge { from: links[k].from, to: links[k].to, grade: turn.tier.grade }
  }
}

proof fn one_more_turn(
  schedule: Schedule,
  before: [Candidate],
  after: [Candidate],
  top: Int,
  k: Int,
) {
  require 0 <= k < schedule.turns.size, skip_none(before, schedule.edges, top, schedule.bar(k))

  spec turn = schedule.turns[k]
  spec links = schedule.parts[turn.part].links

  require has_added(before, after, links, turn.tier, schedule.first_segments[turn.part])

  claim skip_none(after, schedule.edges, top, schedule.bar(k + 1))

  (edges, firsts, tier) = (schedule.edges, schedule.first_segments, turn.tier)
  prove every j in before.size..after.size {
    edges.get(after[j].segment)
        == Edge { from: after[j].from, to: after[j].to, grade: after[j].grade }
      and priority(edges, after[j].segment)
        == floor(turn, firsts) + segment_at(tier, links, tier.start + j - before.size)
  }

  prove every j in before.size..after.size {
    has_none(edges, priority(edges, after[j].segment) + 1, last_priority(after, edges, top, j))
  } by {
    nothing_between_links(turn, schedule.parts, firsts, edges, tier.start + j - before.size)
  }

  nothing_between_links(turn, schedule.parts, firsts, edges, tier.end)
}
