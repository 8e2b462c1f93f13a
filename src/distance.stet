// The distance table, which has the fewest beats from every state to home.
import ./rank { Rank, rank_count }
import ./sparse { Sparse }
import ./states { Graph, State }

pub const max_beats = sparse.max_beats

const no_way = 1 << 40

pub type Distances { near: Sparse }

pub fn Distances.new(graph: Graph) -> Distances {
  var near = Sparse.new(graph)
  while not near.is_complete(graph) { near.grow(graph) }
  Distances { near }
}

// Returns the fewest beats that bring the dancers home, or none if nothing does.
pub fn Distances.beats_home(self, state: State) -> Int? {
  beats = state.lowest((block, rank) => @near.get(block, rank).map(n => Int(n)) else no_way)
  if beats == no_way { none } else { beats }
}

// Returns the ranks in that block that have a way home, in order.
pub fn Distances.ranks_with_a_way(self, block: Size) -> List<Rank> {
  var ranks = List<Rank>()
  for rank in 0..rank_count {
    if @near.get(block, u16(rank)) is not none { ranks.push(u16(rank)) }
  }

  ranks
}
