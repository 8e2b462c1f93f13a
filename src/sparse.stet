// A distance table that holds only the states within some number of beats of home. It grows
// backward from home by one shell at a time. A shell is the states that are exactly so far away.
part proofs/sparse

import ./multiples { is_multiple }
import ./rank { Packed, Rank, is_free, moved, partly_shuffled, rank_of, shuffled, unrank, unranked }
import ./rank_map { RankMap }
import ./states { Graph, Link }

pub const max_beats = 65_534

// Some state's quickest way home has more beats than the table can hold.
pub data TooFar {}

// A shell's part of one block's list of ranks.
data Span { start: u16 = 0, end: u16 = 0 }

// spans[n * block_count + block] is for the shell that's n beats inside the radius, as far back as
// a figure can reach. `farthest` is the distance of the last shell that wasn't empty.
//
// `size` counts the states, `repeats` the steps backward that led to one that was known, and `work`
// all that growing has cost, in steps.
pub type Sparse {
  blocks: List<RankMap>,
  spans: List<Span>,
  pub readonly radius: Size = 0,
  farthest: Size = 0,
  pub readonly size: Size = 3,
  pub readonly repeats: Size = 0,
  pub readonly work: Size = 0,
}

pub spec fn Sparse.entry(self, block: Int, rank: Rank) -> u16? { entry_in(@blocks, block, rank) }

// No state is missing from the table or too far in it, if it has a way within the radius. If the
// table is complete, that goes for every way.
pub proof fn has_every_way(near: Sparse, graph: Graph, block: Int, rank: Rank, beats: Int) {
  require near.is_sound(graph), graph.gets_home(block, rank, beats)
  claim if near.entry(block, rank) is some(known) {
    known <= beats
  } else {
    beats >= near.radius + graph.unit and not near.is_complete(graph)
  }

  follow_way(near, graph, block, rank, beats)
}

pub fn Sparse.new(graph: Graph) -> Sparse {
  claim result.is_sound(graph), result.radius == 0

  var blocks = List.filled_by(graph.block_count(), _ => RankMap.new())
  var spans = List.filled((graph.longest + graph.unit) * blocks.size, Span {})
  for done, block in graph.home_blocks() {
    invariant every other in 0..blocks.size {
      every rank: Rank {
        entry_in(blocks, other, rank)
          == if graph.is_home(other, rank) and other % 3 < done { 0 } else { none }
      }
    }

    spec (old_blocks, old_spans) = (blocks, spans)
    blocks[block].add_all([rank_of(graph.home.arrangement)], 0)
    spans[block] = Span { start: 0, end: u16(blocks[block].ranks.size) }
    proof still_lists(old_blocks, blocks, old_spans, spans, block, 0, graph.longest)
  }

  Sparse { blocks, spans }
}

pub inline fn Sparse.get(self, block: Size, rank: Rank) -> u16? {
  claim result == @entry(block, rank)

  @blocks[block].get(rank)
}

pub inline fn Sparse.prefetch(self, block: Size, rank: Rank) { @blocks[block].prefetch(rank) }

pub fn Sparse.ranks_in(self, block: Size) -> [Rank] { @blocks[block].ranks }

// Returns whether the table has every state that has a way home.
pub fn Sparse.is_complete(self, graph: Graph) -> Bool { @radius >= @farthest + graph.longest }

// Adds the next shell.
pub simd fn Sparse.grow(edit self, graph: Graph) {
  proved require @is_sound(graph)
  claim if succeeds { @is_sound(graph) }

  @radius += graph.unit
  @spans.copy_items(0, graph.unit * @blocks.size, graph.longest * @blocks.size)
  @spans[..graph.unit * @blocks.size].fill(Span {})
  @work += graph.links.size / 4
  proof shells_move_in(@blocks, old @spans, @spans, old @radius, graph.unit, graph.longest)

  var steps = Steps {}
  for block in 0..@blocks.size {
    invariant @is_growing(graph, block), @radius == old @radius + graph.unit

    spec before = self
    @step_back(graph, block, edit steps)
    if steps.count == 0 {
      proof block_is_done(before, self, graph, block)
      continue
    }

    steps.find_ranks()
    found = steps.ranks[..steps.count]
    prove every due: Rank {
      if is_due(@blocks, graph.exits_of(block), due, @radius) { found.has(due) }
    } by {
      rank.unrank_round_trip(due)
    }

    edit known = @blocks[block]
    if @radius > max_beats {
      if found.any(rank => known.get(rank) is none) { fail TooFar {} }
      proof block_is_done(before, self, graph, block)
      continue
    }

    start = known.ranks.size
    known.add_all(found, u16(@radius))
    added = known.ranks.size - start
    @spans[block] = Span { start: u16(start), end: u16(start + added) }
    if added > 0 { @farthest = @radius }
    @size += added
    @repeats += found.size - added
    @work += found.size
    proof still_lists(before.blocks, @blocks, before.spans, @spans, block, @radius, graph.longest)
    proof block_is_done(before, self, graph, block)
  }
}

// Arrangements are shuffled this many at a time, so their list has this many spare at the end.
const batch = 8

// Scratch space for one block's steps backward, which lead to arrangements[..count].
type Steps { arrangements: List<Packed> = [], ranks: List<Rank> = [], count: Size = 0 }

// Finds the block's arrangements that have a way home in exactly as many beats as the radius, by a
// link and then a quickest way.
inline fn Sparse.step_back(self, graph: Graph, block: Size, edit steps: Steps) {
  proved require lists_shells(@blocks, @spans, @radius, graph.longest)
  claim steps.count <= steps.arrangements.size
  claim every due: Rank {
    if is_due(@blocks, graph.exits_of(block), due, @radius) {
      steps.arrangements[..steps.count].has(unranked(due))
    }
  }

  steps.count = 0
  for done, link in graph.exits(block) {
    invariant steps.count <= steps.arrangements.size
    invariant every due: Rank {
      if is_due(@blocks, graph.exits_of(block)[..done], due, @radius) {
        steps.arrangements[..steps.count].has(unranked(due))
      }
    }

    after = link.next_block()
    span = @spans[link.beats * @blocks.size + after]
    prove every due: Rank {
      if is_due_by(@blocks, link, due, @radius) {
        span.lists(@blocks[after].ranks, moved(due, link.shuffle))
      }
    }

    if span.start == span.end { continue }

    ends = @blocks[after].ranks[span.start..span.end]
    spec earlier = steps.arrangements[..steps.count]
    steps.arrangements.grow_to(steps.count + ends.size + batch, 0)
    steps.count += undo(link, ends, edit steps.arrangements[steps.count..])
    spec added = steps.arrangements[earlier.size..steps.count]
    prove every due: Rank {
      if is_due_by(@blocks, link, due, @radius) { added.has(unranked(due)) }
    } by {
      rank.inverse_undoes(due, link.shuffle)
    }
  }
}

// Writes the arrangements that the link leads to `ends` from, and returns how many there are.
inline fn undo(link: Link, ends: [Rank], edit starts: [Packed]) -> Size {
  require ends.size + batch <= starts.size
  claim result <= ends.size
  claim every end in ends {
    if is_free(undone(link, end), link.barred) { starts[..result].has(undone(link, end)) }
  }

  for at, end in ends { starts[at] = unrank(end) }

  for number in 0..ends.size.ceil_div(batch) {
    invariant every n in 0..ends.size {
      starts[n] == if n < number * batch { undone(link, ends[n]) } else { unranked(ends[n]) }
    }

    at = number * batch
    var lanes = [u32(0); batch]
    for i in 0..8 {
      invariant every n in 0..batch { lanes[n] == partly_shuffled(starts[at + n], link.undo, i) }

      for k in 0..batch {
        invariant every n in 0..batch {
          lanes[n] == partly_shuffled(starts[at + n], link.undo, i + Int(n < k))
        }

        lanes[k] |= ((link.undo >> (3 * rank.item(starts[at + k], i))) & 7) << (3 * i)
      }
    }

    for k in 0..batch { starts[at + k] = lanes[k] }
  }

  if link.barred == 0 { return ends.size }
  var count: Size = 0
  for at in 0..ends.size {
    invariant count <= at, every n in at..ends.size { starts[n] == undone(link, ends[n]) }
    invariant every n in 0..at {
      if is_free(undone(link, ends[n]), link.barred) { starts[..count].has(undone(link, ends[n])) }
    }

    start = starts[at]
    proof rank.free_by_placings(start, link.barred)
    starts[count] = start
    count += Int(rank.placings_of(start) & link.barred == 0)
  }

  count
}

inline fn Steps.find_ranks(edit self) {
  claim @count == old @count, @count <= (old @arrangements).size, @count <= @ranks.size
  claim every at in 0..@count { @ranks[at] == rank.ranked((old @arrangements)[at]) }

  @ranks.grow_to(@count, 0)
  edit ranks = @ranks[..@count]
  for at, arrangement in @arrangements[..@count] { ranks[at] = rank_of(arrangement) }
}
