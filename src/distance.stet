// The distance table, which has the fewest beats from every state to home.
import ./dense { Dense }
import ./rank { Rank, rank_count }
import ./sparse { Sparse }
import ./states { Graph, State }

pub const max_beats = sparse.max_beats

// This is more than any number of beats.
pub const no_way = 1 << 40

// Making the dense table takes about as long as this many of the sparse one's steps for each link.
const dense_cost = 1500

type Table = sparse(Sparse) | dense(Dense)

// `size` is the number of states that the table has.
pub type Distances { table: Table, pub readonly size: Size }

// The sparse table is the cheaper if few states have a way home, and it has room for longer ways.
pub fn Distances.new(graph: Graph) -> Distances {
  var near = Sparse.new(graph), has_tried_dense = false
  while not near.is_complete(graph) {
    if near.steps > dense_cost / 2 * graph.links.size and not replace(edit has_tried_dense, true) {
      if Dense.new(graph) is some(whole) {
        return Distances { table: :dense(whole), size: graph.block_count() * rank_count }
      }
    }

    near.grow(graph)
  }

  Distances { size: near.size(), table: :sparse(near) }
}

inline fn Distances.get(self, block: Size, rank: Rank) -> Int? {
  match @table {
    :sparse(near) => Int(try near.get(block, rank))
    :dense(whole) => whole.get(block, rank)
  }
}

pub inline fn Distances.at_least(self, state: State) -> Int {
  state.lowest((block, rank) => @get(block, rank) else no_way)
}

// Returns the fewest beats that bring the dancers home, or none if nothing does.
pub fn Distances.beats_home(self, state: State) -> Int? {
  beats = @at_least(state)
  if beats == no_way { none } else { beats }
}

// Returns the ranks in that block that have a way home, in order.
pub fn Distances.ranks_with_a_way(self, block: Size) -> List<Rank> {
  var ranks = List<Rank>()
  for rank in 0..rank_count {
    if @get(block, u16(rank)) is not none { ranks.push(u16(rank)) }
  }

  ranks
}
