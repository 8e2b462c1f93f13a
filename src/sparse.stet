// A distance table that holds only the states within some number of beats of home. It grows
// backward from home by one shell at a time. A shell is the states that are exactly so far away.
import ./rank { Packed, Rank, rank_of, unrank }
import ./rank_map { RankMap }
import ./states { Graph, Link }

pub const max_beats = 65_534

// Some state's quickest way home has more beats than the table can hold.
pub data TooFar {}

// A shell's part of one block's list of ranks.
data Span { start: u16 = 0, end: u16 = 0 }

// spans[n * block_count + block] is for the shell that's n beats inside the radius, as far back as
// a figure can reach. `farthest` is the distance of the last shell that wasn't empty.
//
// `size` counts the states, `repeats` the steps backward that led to one that was known, and `work`
// all that growing has cost, in steps.
pub type Sparse {
  blocks: List<RankMap>,
  spans: List<Span>,
  pub readonly radius: Size = 0,
  farthest: Size = 0,
  pub readonly size: Size = 2,
  pub readonly repeats: Size = 0,
  pub readonly work: Size = 0,
}

pub fn Sparse.new(graph: Graph) -> Sparse {
  var blocks = List.filled_by(graph.block_count(), _ => RankMap.new())
  var spans = List.filled((graph.longest + graph.unit) * blocks.size, Span {})
  for block in graph.home_blocks() {
    blocks[block].add_all([rank_of(graph.home.arrangement)], 0)
    spans[block].end = 1
  }

  Sparse { blocks, spans }
}

pub inline fn Sparse.get(self, block: Size, rank: Rank) -> u16? { @blocks[block].get(rank) }

pub inline fn Sparse.prefetch(self, block: Size, rank: Rank) { @blocks[block].prefetch(rank) }

pub fn Sparse.ranks_in(self, block: Size) -> [Rank] { @blocks[block].ranks }

// Returns whether the table has every state that has a way home.
pub fn Sparse.is_complete(self, graph: Graph) -> Bool { @radius >= @farthest + graph.longest }

// Adds the next shell.
pub simd fn Sparse.grow(edit self, graph: Graph) {
  @radius += graph.unit
  @spans.copy_items(0, graph.unit * @blocks.size, graph.longest * @blocks.size)
  @spans[..graph.unit * @blocks.size].fill(Span {})
  @work += graph.links.size / 4

  var steps = Steps {}
  for block in 0..@blocks.size {
    @step_back(graph, block, edit steps)
    if steps.count == 0 { continue }

    found = steps.ranked()
    edit known = @blocks[block]
    if @radius > max_beats {
      if found.any(rank => known.get(rank) is none) { fail TooFar {} }
      continue
    }

    start = known.ranks.size
    known.add_all(found, u16(@radius))
    added = known.ranks.size - start
    @spans[block] = Span { start: u16(start), end: u16(start + added) }
    if added > 0 { @farthest = @radius }
    @size += added
    @repeats += found.size - added
    @work += found.size
  }
}

// Arrangements are shuffled this many at a time, so their list has this many spare at the end.
const batch = 8

// Scratch space for one block's steps backward, which lead to arrangements[..count].
type Steps { arrangements: List<Packed> = [], ranks: List<Rank> = [], count: Size = 0 }

// Finds the block's arrangements that have a way home in exactly as many beats as the radius, by a
// link and then a quickest way.
inline fn Sparse.step_back(self, graph: Graph, block: Size, edit steps: Steps) {
  steps.count = 0
  for link in graph.exits(block) {
    after = link.block_after(block)
    span = @spans[link.beats * @blocks.size + after]
    if span.start == span.end { continue }

    ends = @blocks[after].ranks[span.start..span.end]
    steps.arrangements.grow_to(steps.count + ends.size + batch, 0)
    steps.count += undo(link, ends, edit steps.arrangements[steps.count..])
  }
}

// Writes the arrangements that the link leads to `ends` from, and returns how many there are.
inline fn undo(link: Link, ends: [Rank], edit starts: [Packed]) -> Size {
  require ends.size + batch <= starts.size

  for at, end in ends { starts[at] = unrank(end) }
  for at in 0..ends.size by batch {
    var lanes = [u32(0); batch]
    for i in 0..8 {
      for k in 0..batch {
        lanes[k] |= ((link.undo >> (3 * rank.item(starts[at + k], i))) & 7) << (3 * i)
      }
    }

    for k in 0..batch { starts[at + k] = lanes[k] }
  }

  if link.barred == 0 { return ends.size }
  var count: Size = 0
  for at in 0..ends.size {
    start = starts[at]
    starts[count] = start
    count += Int(rank.placings_of(start) & link.barred == 0)
  }

  count
}

inline fn Steps.ranked(edit self) -> edit [Rank] {
  @ranks.grow_to(@count, 0)
  edit ranks = @ranks[..@count]
  for at, arrangement in @arrangements[..@count] { ranks[at] = rank_of(arrangement) }
  @ranks[..@count]
}
