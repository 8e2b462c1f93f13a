// The distance table, which has the fewest beats from every state to home, in two bytes each.
import ./figure { Hand, Position, max_figure_beats }
import ./rank { Rank, rank_count }
import ./states { Graph, State }

const no_way = u16.max_value()

pub const max_beats = Int(no_way) - 1

// Some state's quickest way home has more beats than the table can hold.
pub data TooFar {}

// The cell for a state is cells[block * rank_count + rank].
pub type Distances { cells: List<u16> }

// Works backward from home, by Dijkstra's algorithm. A figure's beats are few, so the queue is a
// ring of buckets, one for each distance that can be waiting.
pub fn Distances.new(graph: Graph) -> Distances {
  ring_size = max_figure_beats + 1
  var cells = List.filled(graph.arrivals.size * rank_count, no_way)
  var ring = List.filled_by(ring_size, _ => List<Size>())
  for state in graph.home {
    cells[cell_of(state)] = 0
    ring[0].push(cell_of(state))
  }

  var distance = 0, farthest = 0, too_far = List<Size>()
  while distance <= farthest {
    for cell in replace(edit ring[distance % ring_size], []) {
      if cells[cell] < distance { continue }  // A quicker way was found after this was queued.

      packed = rank.unrank(u16(cell % rank_count))
      for link in graph.arrivals[cell / rank_count] {
        start = link.undo.apply(packed) else continue
        earlier = link.from * rank_count + start
        total = distance + link.beats
        if total < cells[earlier] {
          cells[earlier] = u16(total)
          ring[total % ring_size].push(earlier)
          farthest = max(farthest, total)
        } else if total > max_beats {
          too_far.push(earlier)
        }
      }
    }

    distance += 1
  }

  if too_far.any(cell => cells[cell] == no_way) { fail TooFar {} }
  Distances { cells }
}

// Returns the fewest beats that bring the dancers home, or none if nothing does.
pub fn Distances.beats_home(self, position: Position, last_hand: Hand?) -> Int? {
  states.states_of(position, last_hand)
    .map(state => @cells[cell_of(state)])
    .filter(beats => beats != no_way)
    .map(beats => Int(beats))
    .min()
}

// Returns the ranks in that block that have a way home, in order.
pub fn Distances.ranks_with_a_way(self, block: Size) -> List<Rank> {
  var ranks = List<Rank>()
  for rank, beats in @cells.chunk(block, rank_count) {
    if beats != no_way { ranks.push(u16(rank)) }
  }

  ranks
}

fn cell_of(state: State) -> Size { state.block * rank_count + state.rank }
