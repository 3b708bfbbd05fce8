// Joins corners from the widest segment to the narrowest, as a Kruskal reconstruction tree does.
//
// The tree's nodes are never made. Each group of joined corners is a row, and a join puts one row
// after the other, with the joining segment in the gap between them. That leaves the corners in the
// order of the tree's leaves. Of the gaps between two corners, the one that was filled last is
// their lowest common ancestor: the worst segment on the best route between them.
//
// The joins have to be made in order, but most of the time goes on finding each corner's row. So
// the edges are taken in waves: every core looks up rows as they were when the wave began, and
// drops the edges that are inside one. A single core then makes the joins from what's left.
part proofs/rows, proofs/leaf_order

import parallel
import ./key { Grade }
import ./routes { is_leaf_order, priority }
import ./schedule {
  Candidate, Edge, Edges, Schedule, all_are_below, all_edges, are_below, last_priority, no_bar,
}

const chunks_per_wave = 16

pub data LeafOrder {
  positions: List<u32>,  // For each corner.
  // In batches, from the last that was made to the first. A gap that has no join is between two
  // networks that don't touch.
  joins: List<List<Join>>,
}

// Gap i is between positions i and i + 1.
pub data Join { gap: u32, segment: u32, grade: Grade }

// The row that starts with `child` was put `offset` places after its parent.
data Merge { child: u32, offset: u32, segment: u32, grade: Grade }

// A union-find in which each group's root is the first corner of its row. In place of a parent, a
// root has `root_mark` plus its row's size. Paths aren't shortened, since `lay_out` needs them.
pub type Rows { parents: List<u32>, merges: List<List<Merge>>, model: ProofOnly<Model> }
  claim is_sound(@model, @parents) and @model.made == @merges.flat_map(batch => batch)

const root_mark: u32 = 0x8000_0000

// Whether these are the rows that are left once all of the edges have been joined.
pub spec fn Rows.have_joined(self, edges: [Edge]) -> Bool {
  @model.edges == edges and is_done_down_to(@model.spots, edges, 0)
}

// Joins the corners that are numbered below `corner_limit`. `parts` has to be in order of segment
// number. A core takes about `chunk_size` edges at a time.
pub fn Rows.join(corner_limit: Size, take parts: List<Edges>, chunk_size: Size) -> Rows {
  require corner_limit <= root_mark, parts.all(part => part.corner_limit <= corner_limit)
  claim result.have_joined(all_edges(parts))

  proof all_are_below(parts, corner_limit)
  schedule = Schedule(parts)
  cuts = schedule.cuts(chunk_size)
  parents = List.filled(corner_limit, root_mark + 1)
  var rows = Rows { model: proof_only(first_model(schedule.edges, parents)), parents, merges: [] }
  var first = 0
  while first < cuts.size - 1 {
    // Every segment of the chunks so far is inside a row.
    invariant 0 <= first < cuts.size and rows.model.edges == schedule.edges
    invariant is_done_down_to(rows.model.spots, schedule.edges, schedule.bar(cuts[first]))

    last = min(first + chunks_per_wave, cuts.size - 1)
    rows.take_wave(schedule, cuts[first..last + 1])
    first = last
  }

  rows
}

// Does the chunks between these cuts.
fn Rows.take_wave(edit self, schedule: Schedule, cuts: [Size]) {
  proved require cuts.size > 0,
    @model.edges == schedule.edges,
    is_done_down_to(@model.spots, schedule.edges, schedule.bar(cuts[0]))
  claim @model.edges == schedule.edges
    and is_done_down_to(@model.spots, schedule.edges, schedule.bar(cuts[cuts.size - 1]))

  spec seen = @model.spots
  found = parallel.filled_by(cuts.size - 1, k => @candidates(schedule, cuts[k], cuts[k + 1]))

  for k, batch in found {
    invariant @model.edges == schedule.edges and has_grown(seen, @model.spots)

    @merge(
      batch,
      proof_only(seen),
      proof_only(schedule.bar(cuts[k])),
      proof_only(schedule.bar(cuts[k + 1])),
    )
  }
}

// Returns the segments of some turns that are between two rows, with those rows' first corners.
simd fn Rows.candidates(self, schedule: Schedule, start: Size, end: Size) -> List<Candidate> {
  claim is_batch(result, @model.spots, schedule.edges, schedule.bar(start), schedule.bar(end))

  var found = schedule.candidates(start, end)
  climb_to_roots(edit found, @parents, proof_only(@model))
  drop_inside(
    edit found,
    proof_only(@model.spots),
    proof_only(schedule.edges),
    proof_only(schedule.bar(start)),
    proof_only(schedule.bar(end)),
  )
  found
}

// All the edges climb a step at a time, with no branches, so that their reads of memory overlap.
inline fn climb_to_roots(edit edges: [Candidate], parents: [u32], model: ProofOnly<Model>) {
  proved require is_sound(model, parents)
  claim have_climbed(old edges, edges, model.spots)

  spec listed = edges
  proof parents_are_in_rows(model, parents)
  var climbing = List.filled_by(edges.size, k => u32(k))
  while not climbing.is_empty() {
    invariant have_climbed(listed, edges, model.spots)

    var kept = 0
    for k in 0..climbing.size {
      if climbing.get(k + 24) is some(later) {
        parents.prefetch(edges[later].from)
        parents.prefetch(edges[later].to)
      }

      number = climbing[k]
      edit edge = edges[number]
      (a, b) = (parents[edge.from], parents[edge.to])
      edge.from = step_up(edge.from, a)
      edge.to = step_up(edge.to, b)
      climbing[kept] = number
      kept += Int((a & b < root_mark) & (edge.from != edge.to))
    }

    climbing.truncate(kept)
  }
}

inline fn step_up(corner: u32, parent: u32) -> u32 {
  claim result == if parent < root_mark { parent } else { corner }

  is_root = parent / root_mark
  corner * is_root + parent * (1 - is_root)
}

// Drops the edges whose corners are in one row.
inline fn drop_inside(
  edit found: List<Candidate>,
  spots: ProofOnly<List<Spot>>,
  edges: ProofOnly<List<Edge>>,
  top: ProofOnly<Int>,
  bottom: ProofOnly<Int>,
) {
  proved require edges.size <= 1 << 32, is_batch(found, spots, edges, top, bottom)
  claim is_batch(found, spots, edges, top, bottom)

  spec all = found
  spec var left: List<Candidate> = []
  var kept = 0
  for k in 0..found.size {
    invariant found.size == all.size and kept == left.size <= k
    invariant every j in 0..found.size {
      (j >= kept or found[j] == left[j]) and (j < k or found[j] == all[j])
    }

    candidate = found[k]
    proof keeping_or_dropping(all, left, spots, edges, top, bottom, k)
    spec left = if candidate.from != candidate.to { left + [candidate] } else { left }
    found[kept] = candidate
    kept += Int(candidate.from != candidate.to)
  }

  found.truncate(kept)
}

// `seen` is the rows as they were when the batch was made. It has the priorities in bottom..top.
simd fn Rows.merge(
  edit self,
  batch: [Candidate],
  seen: ProofOnly<List<Spot>>,
  top: ProofOnly<Int>,
  bottom: ProofOnly<Int>,
) {
  spec edges = old @model.edges
  proved require is_batch(batch, seen, edges, top, bottom),
    has_grown(seen, @model.spots),
    is_done_down_to(@model.spots, edges, top)
  claim @model.edges == edges
    and has_grown(seen, @model.spots)
    and is_done_down_to(@model.spots, edges, bottom)

  spec earlier = @model.made
  spec var model = @model
  var merges = List<Merge>()
  merges.reserve_exact(batch.size)
  for k, candidate in batch {
    invariant is_sound(model, @parents) and model.edges == edges and model.made == earlier + merges

    // Every better segment is inside a row, so a join by this one is Kruskal's next.
    invariant has_grown(seen, model.spots)
      and is_done_down_to(model.spots, edges, last_priority(batch, edges, top, k))

    if batch.get(k + 16) is some(later) {
      @parents.prefetch(later.from)
      @parents.prefetch(later.to)
    }

    proof next_is_due(batch, seen, model.spots, edges, top, bottom, k)
    a = root(@parents, candidate.from, proof_only(model))
    b = root(@parents, candidate.to, proof_only(model))
    if a == b {
      proof one_more_done(model.spots, model.spots, edges, candidate)
      continue
    }

    spec before = @parents
    merge = unite(edit @parents, a, b, candidate)
    spec next = model.after(merge, a + b - merge.child)
    proof uniting_is_sound(model, before, @parents, a, b, candidate, merge)
    proof growing_again(seen, model.spots, next.spots)
    proof one_more_done(model.spots, next.spots, edges, candidate)
    spec model = next
    merges.push(merge)
  }

  proof batch_is_done(batch, seen, model.spots, edges, top, bottom)
  if not merges.is_empty() { @merges.push(merges) }
  @model = proof_only(model)
}

inline fn root(parents: [u32], corner: u32, model: ProofOnly<Model>) -> u32 {
  proved require is_sound(model, parents)
  claim result < parents.size
    and parents[result] >= root_mark
    and result == root_of(model.spots, corner)

  var at = corner
  while parents[at] < root_mark { at = parents[at] }

  at
}

// Puts one of two rows after the other.
inline fn unite(edit parents: [u32], a: u32, b: u32, candidate: Candidate) -> Merge {
  proved require a != b
  claim are_united(old parents, parents, a, b, candidate, result)

  (a_size, b_size) = (parents[a] - root_mark, parents[b] - root_mark)

  // The longer row goes first. Which that is can't be predicted, so this doesn't branch.
  swap_bits = (a ^ b) * u32(a_size < b_size)
  (parent, child) = (a ^ swap_bits, b ^ swap_bits)
  prove if a_size < b_size { parent == b and child == a } else { parent == a and child == b }
  parents[child] = parent
  parents[parent] = root_mark + a_size + b_size
  Merge { child, offset: max(a_size, b_size), segment: candidate.segment, grade: candidate.grade }
}

// Passes on the number of each segment that made a join.
pub inline fn Rows.each_segment(self, visit: fn(Size)) {
  for batch in @merges {
    for merge in batch { visit(merge.segment) }
  }
}

// Puts the finished rows end to end, in the order that `corners` lists their first corners. Then it
// goes back through the merges, so that each parent has its position before its children need it.
// This leaves no rows.
pub fn Rows.lay_out(edit self, corners: [List<u32>]) -> LeafOrder {
  claim every edges: List<Edge> {
    if (old self).have_joined(edges) { is_leaf_order(edges, result.positions, result.all_joins()) }
  }

  roots = parallel.map(
    corners,
    some_corners => some_corners.filter(corner => @parents[corner] >= root_mark),
  )

  spec model = @model
  (parents, merges) = (@parents.take(), @merges.take())
  @model = proof_only(first_model([], []))
  lay_out(parents, merges, roots.flatten(), proof_only(model))
}

pub spec fn LeafOrder.all_joins(self) -> [Join] { @joins.flat_map(batch => batch) }

// A position is below the mark, so a row that isn't laid out, or is laid out twice, panics.
pub type Position = u32 where it < root_mark

fn lay_out(
  take parents: List<u32>,
  take merges: List<List<Merge>>,
  roots: [u32],
  model: ProofOnly<Model>,
) -> LeafOrder {
  proved require is_sound(model, parents), model.made == merges.flat_map(batch => batch)
  claim if is_done_down_to(model.spots, model.edges, 0) {
    is_leaf_order(model.edges, result.positions, result.all_joins())
  }

  // Each corner's position takes the place of its parent.
  spec tree = parents
  var positions = parents
  place_roots(edit positions, roots)
  spec starts = positions

  var joins = List<List<Join>>(), left = merges
  spec var count = model.made.size
  while not left.is_empty() {
    invariant are_joins_from(joins.flat_map(batch => batch), model, starts, count)

    spec batches = left
    batch = left.pop() else never
    proof last_batch_is_next(batches, model.made, count)
    placed = place_children(
      edit positions,
      batch,
      proof_only(model),
      proof_only(starts),
      proof_only(model.made[..count - batch.size]),
    )
    spec count -= batch.size
    joins.push(placed)
  }

  proof if is_done_down_to(model.spots, model.edges, 0) {
    placing_gives_leaf_order(positions, joins.flat_map(batch => batch), model, tree, starts)
  }

  LeafOrder { positions, joins }
}

fn place_roots(edit positions: [u32], roots: [u32]) {
  claim are_starts(positions, old positions, root_mark - 1)

  spec parents = positions
  var next: Position = 0
  for first in roots {
    invariant are_starts(positions, parents, next)

    size = positions[first] - root_mark
    positions[first] = next
    next += size
  }
}

// `merges` come just after the `earlier` ones, and `starts` has each row's position.
fn place_children(
  edit positions: [u32],
  merges: [Merge],
  model: ProofOnly<Model>,
  starts: ProofOnly<List<u32>>,
  earlier: ProofOnly<List<Merge>>,
) -> List<Join> {
  spec first = earlier.size
  spec end = first + merges.size
  proved require end <= model.made.size, every k, merge in merges { merge == model.made[first + k] }
  proved require is_placed_from(positions, model, starts, end)
  claim is_placed_from(positions, model, starts, first)
  claim result.size == merges.size
    and every k, join in result { is_join(join, model, starts, end - 1 - k) }

  var joins = List<Join>()
  joins.reserve_exact(merges.size)
  for k, merge in reverse merges {
    invariant is_placed_from(positions, model, starts, first + k) and joins.size == merges.size - k

    if k >= 48 {
      positions.prefetch(merges[k - 48].child)
      positions.prefetch(positions[merges[k - 24].child])
    }

    position: Position = positions[positions[merge.child]] + merge.offset
    positions[merge.child] = position
    joins.push(Join { gap: position - 1, segment: merge.segment, grade: merge.grade })
  }

  joins
}
