// Joins corners from the widest segment to the narrowest, as a Kruskal reconstruction tree does.
//
// The tree's nodes are never made. Each group of joined corners is a row, and a join puts one row
// after the other, with the joining segment in the gap between them. That leaves the corners in the
// order of the tree's leaves. Of the gaps between two corners, the one that was filled last is
// their lowest common ancestor: the worst segment on the best route between them.
//
// The joins have to be made in order, but most of the time goes on finding each corner's row. So
// the edges are taken in waves: every core looks up rows as they were when the wave began, and
// drops the edges that are inside one. A single core then makes the joins from what's left.

import parallel
import ./key { Grade }
import ./schedule { Candidate, Edges, Schedule }

const jobs_per_wave = 16

pub data LeafOrder {
  positions: List<u32>,  // For each corner.
  // In batches, from the last that was made to the first. A gap that has no join is between two
  // networks that don't touch.
  joins: List<List<Join>>,
}

// Gap i is between positions i and i + 1.
pub data Join { gap: u32, segment: u32, grade: Grade }

// The row that starts with `child` was put `offset` places after its parent.
data Merge { child: u32, offset: u32, segment: u32, grade: Grade }

// A union-find in which each group's root is the first corner of its row. In place of a parent, a
// root has `root_mark` plus its row's size. Paths aren't shortened, since `lay_out` needs them.
pub type Rows { parents: List<u32>, merges: List<List<Merge>> }

const root_mark: u32 = 0x8000_0000

// Joins the corners that are numbered below `corner_limit`. `parts` has to be in order of segment
// number. A core takes about `job_size` edges at a time.
pub fn Rows.join(corner_limit: Size, take parts: List<Edges>, job_size: Size) -> Rows {
  schedule = Schedule(parts)
  cuts = schedule.cuts(job_size)
  var rows = Rows { parents: List.filled(corner_limit, root_mark + 1), merges: [] }
  for first in 0..cuts.size - 1 by jobs_per_wave {
    found = parallel.filled_by(min(jobs_per_wave, cuts.size - 1 - first), k => {
      candidates(schedule, cuts[first + k], cuts[first + k + 1], rows.parents)
    })

    for batch in found { rows.merge(batch) }
  }

  rows
}

simd fn candidates(schedule: Schedule, start: Size, end: Size, parents: [u32]) -> List<Candidate> {
  var found = schedule.candidates(start, end)
  climb_to_roots(edit found, parents)
  var kept = 0
  for k in 0..found.size {
    candidate = found[k]
    found[kept] = candidate
    kept += Int(candidate.from != candidate.to)
  }

  found.truncate(kept)
  found
}

// All the edges climb a step at a time, with no branches, so that their reads of memory overlap.
inline fn climb_to_roots(edit edges: [Candidate], parents: [u32]) {
  var climbing = List.filled_by(edges.size, k => u32(k))
  while not climbing.is_empty() {
    var kept = 0
    for k in 0..climbing.size {
      if climbing.get(k + 24) is some(later) {
        parents.prefetch(edges[later].from)
        parents.prefetch(edges[later].to)
      }

      number = climbing[k]
      edit edge = edges[number]
      (a, b) = (parents[edge.from], parents[edge.to])
      edge.from = step_up(edge.from, a)
      edge.to = step_up(edge.to, b)
      climbing[kept] = number
      kept += Int((a & b < root_mark) & (edge.from != edge.to))
    }

    climbing.truncate(kept)
  }
}

inline fn step_up(corner: u32, parent: u32) -> u32 {
  is_root = parent / root_mark
  corner * is_root + parent * (1 - is_root)
}

simd fn Rows.merge(edit self, batch: [Candidate]) {
  var merges = List<Merge>()
  merges.reserve_exact(batch.size)
  for k, candidate in batch {
    if batch.get(k + 16) is some(later) {
      @parents.prefetch(later.from)
      @parents.prefetch(later.to)
    }

    (a, b) = (@root(candidate.from), @root(candidate.to))
    if a == b { continue }
    (a_size, b_size) = (@parents[a] - root_mark, @parents[b] - root_mark)

    // The longer row goes first. Which that is can't be predicted, so this doesn't branch.
    swap_bits = (a ^ b) * u32(a_size < b_size)
    (parent, child) = (a ^ swap_bits, b ^ swap_bits)
    @parents[child] = parent
    @parents[parent] = root_mark + a_size + b_size
    offset = max(a_size, b_size)
    merges.push(Merge { child, offset, segment: candidate.segment, grade: candidate.grade })
  }

  if not merges.is_empty() { @merges.push(merges) }
}

inline fn Rows.root(self, corner: u32) -> u32 {
  var at = corner
  while @parents[at] < root_mark { at = @parents[at] }
  at
}

// Passes on the number of each segment that made a join.
pub inline fn Rows.each_segment(self, visit: fn(Size)) {
  for batch in @merges {
    for merge in batch { visit(merge.segment) }
  }
}

// Puts the finished rows end to end, in the order that `corners` lists their first corners. Then it
// goes back through the merges, so that each parent has its position before its children need it.
// This leaves no rows.
pub fn Rows.lay_out(edit self, corners: [List<u32>]) -> LeafOrder {
  roots = parallel.map(
    corners,
    some_corners => some_corners.filter(corner => @parents[corner] >= root_mark),
  )

  // Each corner's position takes the place of its parent.
  var positions = @parents.take(), next = u32(0)
  for root in roots.flatten() {
    size = positions[root] - root_mark
    positions[root] = next
    next += size
  }

  var joins = List<List<Join>>()
  while @merges.pop() is some(batch) { joins.push(place_children(edit positions, batch)) }
  LeafOrder { positions, joins }
}

fn place_children(edit positions: [u32], merges: [Merge]) -> List<Join> {
  var joins = List<Join>()
  joins.reserve_exact(merges.size)
  for k, merge in reverse merges {
    if k >= 48 {
      positions.prefetch(merges[k - 48].child)
      positions.prefetch(positions[merges[k - 24].child])
    }

    position = positions[positions[merge.child]] + merge.offset
    positions[merge.child] = position
    joins.push(Join { gap: position - 1, segment: merge.segment, grade: merge.grade })
  }

  joins
}
