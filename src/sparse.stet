// A distance table that holds only the states within some number of beats of home. It grows
// backward from home by one shell at a time. A shell is the states that are exactly so far away.
import ./rank { Packed, Rank, shuffled }
import ./rank_map { RankMap }
import ./states { Graph, Link }

pub const max_beats = 65_534

// Some state's quickest way home has more beats than the table can hold.
pub data TooFar {}

// Arrangements are shuffled this many at a time, so their lists have this many spare at the end.
const batch = 8

// A block's arrangements are arrangements[starts[block]..starts[block + 1]].
data Shell { arrangements: List<Packed>, starts: List<Size> }

// Only the shells that a figure can reach back to are kept, and recent[n] is n beats inside the
// radius. `farthest` is the distance of the last that wasn't empty.
//
// `size` counts the states, `repeats` the steps backward that led to one that was known, and `work`
// all that growing has cost, in steps.
pub type Sparse {
  blocks: List<RankMap>,
  recent: List<Shell>,
  pub readonly radius: Size,
  farthest: Size,
  pub readonly size: Size = 2,
  pub readonly repeats: Size = 0,
  pub readonly work: Size = 0,
}

pub fn Sparse.new(graph: Graph) -> Sparse {
  var blocks = List.filled_by(graph.block_count(), _ => RankMap.new())
  var shell = Shell { arrangements: [], starts: [0] }
  for block in 0..blocks.size {
    if graph.home_blocks().has(block) {
      _ = blocks[block].add(rank.rank_of(graph.home.arrangement), 0)
      shell.arrangements.push(graph.home.arrangement)
    }

    shell.starts.push(shell.arrangements.size)
  }

  shell.arrangements.grow_by(batch, 0)
  Sparse { blocks, recent: [shell], radius: 0, farthest: 0 }
}

pub inline fn Sparse.get(self, block: Size, rank: Rank) -> u16? { @blocks[block].get(rank) }

// Returns one of the block's arrangements that's as far away as the radius.
pub fn Sparse.outermost_in(self, block: Size) -> Packed? {
  shell = @recent[0]
  shell.arrangements[shell.starts[block]..shell.starts[block + 1]].first()
}

// Returns whether the table has every state that has a way home.
pub fn Sparse.is_complete(self, graph: Graph) -> Bool { @radius >= @farthest + graph.longest }

// Adds the next shell.
pub simd fn Sparse.grow(edit self, graph: Graph) {
  distance = @radius + graph.unit
  for _ in 0..graph.unit { @recent.insert(0, Shell { arrangements: [], starts: [] }) }
  @recent.truncate(graph.longest + 1)

  var shell = Shell { arrangements: [], starts: List.filled(@blocks.size + 1, 0) }
  var found = List<Packed>(), steps = 0
  for block, edit known in @blocks {
    var count: Size = 0
    for link in graph.exits(block) {
      inner = @recent.get(link.beats) else continue
      after = link.block_after(block)
      (start, end) = (inner.starts[after], inner.starts[after + 1])
      if start == end { continue }
      found.grow_to(count + end - start + batch, 0)
      count += step_back(link, inner.arrangements[start..end + batch], edit found[count..])
    }

    steps += count
    for arrangement in found[..count] {
      ranked = rank.rank_of(arrangement)
      if distance > max_beats {
        if known.get(ranked) is none { fail TooFar {} }
      } else if known.add(ranked, u16(distance)) {
        shell.arrangements.push(arrangement)
      }
    }

    shell.starts[block + 1] = shell.arrangements.size
  }

  @size += shell.arrangements.size
  @repeats += steps - shell.arrangements.size
  @work += steps + graph.links.size / 8
  if not shell.arrangements.is_empty() { @farthest = distance }
  shell.arrangements.grow_by(batch, 0)
  (@recent[0], @radius) = (shell, distance)
}

// Writes the arrangements that the link leads to `ends` from, and returns how many there are.
inline fn step_back(link: Link, ends: [Packed], edit starts: [Packed]) -> Size {
  require batch <= ends.size <= starts.size

  size = ends.size - batch
  for at in 0..size by batch {
    var lanes = [u32(0); batch]
    for i in 0..8 {
      for k in 0..batch {
        lanes[k] |= ((link.undo >> (3 * rank.item(ends[at + k], i))) & 7) << (3 * i)
      }
    }

    for k in 0..batch { starts[at + k] = lanes[k] }
  }

  if link.barred == 0 { return size }
  var count: Size = 0
  for at in 0..size {
    starts[count] = starts[at]
    count += Int(rank.placings_of(starts[at]) & link.barred == 0)
  }

  count
}
