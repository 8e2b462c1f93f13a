// Why the sparse table misses no way. Each shell keeps it closed: a state is in the table if a link
// leads from it to one that is, and the two together are within the radius.
part of sparse

spec fn entry_in(blocks: [RankMap], block: Int, rank: Rank) -> u16? {
  if 0 <= block < blocks.size { blocks[block].entries.get(rank) } else { none }
}

pub spec fn Sparse.is_sound(self, graph: Graph) -> Bool {
  opaque
  @is_tidy(graph) and every block in 0..@blocks.size { is_closed(@blocks, graph, block, @radius) }
}

// The radius has grown, and the blocks before this one have their new shell.
spec fn Sparse.is_growing(self, graph: Graph, next: Int) -> Bool {
  opaque
  @is_tidy(graph)
    and is_multiple(@radius - graph.unit, graph.unit)
    and every block in 0..@blocks.size {
      if block < next {
        is_closed(@blocks, graph, block, @radius)
      } else {
        is_closed(@blocks, graph, block, @radius - graph.unit)
          and are_within(@blocks[block], @radius - 1, graph.unit)
      }
    }
}

spec fn Sparse.is_tidy(self, graph: Graph) -> Bool {
  @blocks.size == graph.blocks()
    and @spans.size == (graph.longest + graph.unit) * @blocks.size
    and is_multiple(@radius, graph.unit)
    and @farthest <= @radius
    and (every block in 0..@blocks.size { are_within(@blocks[block], @farthest, graph.unit) })
    and (every block in 0..@blocks.size {
      block / 3 != graph.home.formation
        or entry_in(@blocks, block, rank.ranked(graph.home.arrangement)) == 0
    })
    and lists_shells(@blocks, @spans, @radius, graph.longest)
}

spec fn are_within(known: RankMap, most: Int, unit: Int) -> Bool {
  every rank: Rank {
    if known.entries.get(rank) is some(beats) { beats <= most and is_multiple(beats, unit) }
  }
}

spec fn is_closed(blocks: [RankMap], graph: Graph, block: Int, radius: Int) -> Bool {
  opaque
  every link in graph.exits_of(block) {
    every rank: Rank {
      if is_free(unranked(rank), link.barred)
          and entry_in(blocks, link.next_block(), moved(rank, link.shuffle)) is some(rest)
          and rest + link.beats <= radius {
        entry_in(blocks, block, rank) is some(beats) and beats <= rest + link.beats
      }
    }
  }
}

// The link and then a quickest way take exactly as many beats as the radius.
spec fn is_due_by(blocks: [RankMap], link: Link, rank: Rank, radius: Int) -> Bool {
  is_free(unranked(rank), link.barred)
    and entry_in(blocks, link.next_block(), moved(rank, link.shuffle)) is some(rest)
    and rest + link.beats == radius
}

spec fn is_due(blocks: [RankMap], links: [Link], rank: Rank, radius: Int) -> Bool {
  any link in links { is_due_by(blocks, link, rank, radius) }
}

spec fn undone(link: Link, end: Rank) -> Packed { shuffled(unranked(end), link.undo) }

spec fn Span.lists(self, ranks: [Rank], rank: Rank) -> Bool {
  any at in Int(@start)..min(Int(@end), ranks.size) { ranks[at] == rank }
}

spec fn span_of(spans: [Span], count: Int, depth: Int, block: Int) -> Span {
  spans.get(depth * count + block) else Span {}
}

// Each state that a figure can reach back to is in its shell's span.
spec fn lists_shells(blocks: [RankMap], spans: [Span], radius: Int, longest: Int) -> Bool {
  opaque
  every block in 0..blocks.size {
    every rank: Rank {
      if entry_in(blocks, block, rank) is some(beats) and radius - longest <= beats {
        beats <= radius
          and span_of(spans, blocks.size, radius - beats, block).lists(blocks[block].ranks, rank)
      }
    }
  }
}

proof fn shells_move_in(
  blocks: [RankMap],
  before: [Span],
  after: [Span],
  radius: Int,
  unit: Int,
  longest: Int,
) {
  require lists_shells(blocks, before, radius, longest), unit > 0, longest >= 0
  require before.size == (longest + unit) * blocks.size, after.size == before.size
  require every at in 0..longest * blocks.size { after[at + unit * blocks.size] == before[at] }
  claim lists_shells(blocks, after, radius + unit, longest)
}

// One block has gained some ranks at the radius, and no other has changed.
spec fn gains_shell(before: [RankMap], after: [RankMap], block: Int, radius: Int) -> Bool {
  0 <= block < before.size
    and after.size == before.size
    and (every other in 0..before.size { other == block or identical(after[other], before[other]) })
    and every rank: Rank {
      entry_in(after, block, rank) == entry_in(before, block, rank)
        or (entry_in(before, block, rank) is none
          and entry_in(after, block, rank) is some(beats)
          and beats == radius)
    }
}

proof fn still_lists(
  before: [RankMap],
  after: [RankMap],
  old_spans: [Span],
  spans: [Span],
  block: Int,
  radius: Int,
  longest: Int,
) {
  require lists_shells(before, old_spans, radius, longest),
    gains_shell(before, after, block, radius)
  require before[block].ranks.is_prefix_of(after[block].ranks)
  require block < old_spans.size,
    spans.size == old_spans.size,
    every at in 0..spans.size { at == block or spans[at] == old_spans[at] }
  require every rank: Rank {
    if entry_in(after, block, rank) is some(beats) and beats == radius {
      spans[block].lists(after[block].ranks, rank)
    }
  }

  claim lists_shells(after, spans, radius, longest)
}

proof fn stays_closed(
  before: [RankMap],
  after: [RankMap],
  graph: Graph,
  block: Int,
  radius: Int,
  other: Int,
  within: Int,
) {
  require gains_shell(before, after, block, radius),
    is_closed(before, graph, other, within),
    within <= radius
  claim is_closed(after, graph, other, within)
}

proof fn closes(before: [RankMap], after: [RankMap], graph: Graph, block: Int, radius: Int) {
  require gains_shell(before, after, block, radius),
    is_closed(after, graph, block, radius - graph.unit)
  require is_multiple(radius - graph.unit, graph.unit),
    every other in 0..after.size { are_within(after[other], radius, graph.unit) }
  require every due: Rank {
    if is_due(before, graph.exits_of(block), due, radius) {
      entry_in(after, block, due) is not none
    }
  }

  claim is_closed(after, graph, block, radius)

  prove every link in graph.exits_of(block) {
    every rank: Rank {
      if is_free(unranked(rank), link.barred)
          and entry_in(after, link.next_block(), moved(rank, link.shuffle)) is some(rest)
          and rest + link.beats <= radius {
        entry_in(after, block, rank) is some(beats) and beats <= rest + link.beats
      }
    }
  } by {
    if is_free(unranked(rank), link.barred)
        and entry_in(after, link.next_block(), moved(rank, link.shuffle)) is some(rest) {
      multiples.sum(rest, link.beats, graph.unit)
      multiples.gap(radius - graph.unit, rest + link.beats, graph.unit)
      prove rest + link.beats != radius or is_due_by(before, link, rank, radius)
    }
  }
}

proof fn block_is_done(before: Sparse, after: Sparse, graph: Graph, block: Int) {
  require before.is_growing(graph, block),
    after.radius == before.radius,
    after.spans.size == before.spans.size
  require gains_shell(before.blocks, after.blocks, block, after.radius)
  require lists_shells(after.blocks, after.spans, after.radius, graph.longest)
  require after.farthest == after.radius
    or (after.farthest == before.farthest and every rank: Rank {
      entry_in(after.blocks, block, rank) == entry_in(before.blocks, block, rank)
    })

  require every due: Rank {
    if is_due(before.blocks, graph.exits_of(block), due, after.radius) {
      entry_in(after.blocks, block, due) is not none
    }
  }

  claim after.is_growing(graph, block + 1)

  radius = after.radius
  prove every other in 0..after.blocks.size {
    is_closed(after.blocks, graph, other, if other < block { radius } else { radius - graph.unit })
  } by {
    stays_closed(
      before.blocks,
      after.blocks,
      graph,
      block,
      radius,
      other,
      if other < block { radius } else { radius - graph.unit },
    )
  }

  closes(before.blocks, after.blocks, graph, block, radius)
}

proof fn follow_way(near: Sparse, graph: Graph, block: Int, rank: Rank, beats: Int) {
  require near.is_sound(graph), graph.gets_home(block, rank, beats)
  decreases beats
  claim if near.entry(block, rank) is some(known) {
    known <= beats
  } else {
    beats >= near.radius + graph.unit and near.radius < near.farthest + graph.longest
  }

  if beats > 0 {
    link = graph.first_link(block, rank, beats)
    follow_way(near, graph, link.next_block(), moved(rank, link.shuffle), beats - link.beats)
    prove is_closed(near.blocks, graph, block, near.radius)
    states.way_is_multiple(graph, block, rank, beats)
    multiples.gap(near.radius, beats, graph.unit)
  }
}
