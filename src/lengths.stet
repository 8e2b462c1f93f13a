// The numbers of beats in which each block could get home, if it didn't matter who stood where.
//
// That rules out a length that the figures can't add up to, or only by way of a formation that's
// out of reach. It's far smaller than a timetable, which rules out every dead end.
import ./rank { Rank }
import ./states { Graph, State }

// rows[beats][block] is false if no state in that block has a way home in exactly that many beats.
pub type Lengths { rows: List<List<Bool>> = [] }

pub spec fn Lengths.is_sound(self, graph: Graph) -> Bool {
  opaque
  every beats, row in @rows { misses_no_way(row, graph, beats) }
}

spec fn misses_no_way(row: [Bool], graph: Graph, beats: Int) -> Bool {
  every block, is_possible in row {
    every rank: Rank { is_possible or not graph.gets_home(block, rank, beats) }
  }
}

pub fn Lengths.new() -> Lengths {
  claim every graph: Graph { result.is_sound(graph) }

  Lengths {}
}

// Adds the next row, unless the table already has the one for this many beats.
pub fn Lengths.grow_toward(edit self, graph: Graph, beats: Size) {
  proved require @is_sound(graph)
  claim @is_sound(graph)

  if @rows.size <= beats { @rows.push(next_row(@rows, graph)) }
}

fn next_row(earlier: [List<Bool>], graph: Graph) -> List<Bool> {
  proved require every beats, row in earlier { misses_no_way(row, graph, beats) }
  claim misses_no_way(result, graph, earlier.size)

  List.filled_by(graph.block_count(), block => {
    if earlier.is_empty() { return graph.home_blocks().has(block) }
    graph.exits(block).any(link => {
      link.beats <= earlier.size and earlier[earlier.size - link.beats][link.next_block()]
    })
  })
}

// Returns false if the table shows that the state has no way home in exactly that many beats.
pub inline fn Lengths.may_fit(self, state: State, beats: Int) -> Bool {
  claim every graph: Graph {
    if @is_sound(graph) and graph.has_way(state, beats) { result }
  }

  row = @rows.get(beats) else return true
  row[state.block()]
}
