// Why the timetable misses no way. A goal's set has every rank that an exit takes into one of the
// goal's ends, and those are the earlier layers' sets, wherever the figure fits the music.
part of timetable

spec fn has_rank(ranks: Ranks, rank: Rank) -> Bool {
  opaque
  has_bit(ranks[rank / row_size], rank % row_size)
}

spec fn is_in(sets: Set<Ranks>, place: Size, rank: Rank) -> Bool {
  0 < place < sets.size and has_rank(sets.key_at(place), rank)
}

spec fn is_start_of(first: Set<Ranks>, sets: Set<Ranks>) -> Bool {
  first.size <= sets.size and every n in 0..first.size { sets.key_at(n) == first.key_at(n) }
}

spec fn Exit.stands_for(self, link: Link) -> Bool {
  @after == link.next_block() and @beats == link.beats and @map.follows(link.shuffle, link.barred)
}

spec fn are_exits_of(exits: [List<Exit>], graph: Graph) -> Bool {
  exits.size == graph.blocks() and every block, found in exits {
    found.size == graph.exits_of(block).size
      and every n, link in graph.exits_of(block) { found[n].stands_for(link) }
  }
}

spec fn misses_no_way(
  layer: [Size],
  sets: Set<Ranks>,
  graph: Graph,
  beats: Int,
  strain: Strain,
) -> Bool {
  every block, place in layer {
    every rank: Rank {
      if graph.gets_home_in_time(block, rank, beats, strain) { is_in(sets, place, rank) }
    }
  }
}

// The starts have each rank, in the first so many rows, that the map takes to one of the ends.
spec fn steps_back(map: RowMap, ends: Ranks, starts: Ranks, rows: Int) -> Bool {
  every start: Rank {
    every end: Rank {
      if start / row_size < rows and map.takes(start, end) and has_rank(ends, end) {
        has_rank(starts, start)
      }
    }
  }
}

spec fn is_reached(sets: Set<Ranks>, exit: Exit, ends: [Size], n: Int, starts: Ranks) -> Bool {
  0 <= n < ends.size
    and (ends[n] == 0
      or (ends[n] < sets.size and steps_back(exit.map, sets.key_at(ends[n]), starts, row_count)))
}

// The set at that place has every rank from which some exit reaches the goal.
spec fn reaches(sets: Set<Ranks>, exits: [List<Exit>], goal: Goal, place: Size) -> Bool {
  opaque
  goal.block < exits.size and place < sets.size and every n, exit in exits[goal.block] {
    is_reached(sets, exit, goal.ends, n, sets.key_at(place))
  }
}

spec fn are_starts(starts: Map<Goal, Size>, sets: Set<Ranks>, exits: [List<Exit>]) -> Bool {
  sets.size > 0
    and (every rank: Rank { not has_rank(sets.key_at(0), rank) })
    and every goal, place in starts { reaches(sets, exits, goal, place) }
}

spec fn Timetable.is_next_goal(self, goal: Goal) -> Bool {
  goal.block < @exits.size
    and goal.ends.size == @exits[goal.block].size
    and every n, exit in @exits[goal.block] {
      rest = @layers.size - exit.beats
      if rest >= 0 and fits_before(@strain, exit.beats, rest) {
        rest < @layers.size and @layers[rest].get(exit.after) == goal.ends[n]
      }
    }
}

proof fn block_is_done(
  before: Timetable,
  after: Timetable,
  graph: Graph,
  layer: [Size],
  goal: Goal,
  place: Size,
) {
  require before.is_sound(graph), before.layers.size > 0
  require before.is_next_goal(goal), goal.block == layer.size
  require misses_no_way(layer, before.sets, graph, before.layers.size, before.strain)
  require identical(after, Timetable { ..before, sets: after.sets, starts: after.starts })
  require is_start_of(before.sets, after.sets), are_starts(after.starts, after.sets, after.exits)
  require reaches(after.sets, after.exits, goal, place)
  claim after.is_sound(graph)
  claim misses_no_way(layer + [place], after.sets, graph, after.layers.size, after.strain)
}
