// A search forward from one start, in order of beats, to where its ways meet the distance table.
//
// It knows every way home that has fewer beats than its `limit`. That is, the distance that it
// gives is exact for each state on such a way. Other states' may be too high.
//
// The search is a tree, and doesn't notice a state that it has seen before. That's rare while it's
// small, and one that gets large makes the table grow.
import ./distance { Distances, no_way }
import ./options { Options }
import ./states { Graph, State }

// Past this size, finishing the table takes less memory than going on.
const max_nodes = 1 << 19

// `spent` is the beats from the start, which is node 0. Nodes with the same `spent` are chained by
// `next` while they wait, and 0 ends a chain.
data Node { state: State, spent: u32, parent: u32, next: u32 }

// A node that's in the table, and the beats of the quickest way home through it.
data Meeting { node: Size, beats: Int }

// Every node that has spent less than `depth` has been expanded, and waiting[spent] begins a chain
// of the others. A meeting waits until it's within the limit, and then adds to `learned`.
pub type Survey {
  pub readonly limit: Int,
  nodes: List<Node>,
  depth: Size = 0,
  waiting: List<u32> = [],
  meetings: List<Meeting> = [],
  learned: Map<State, Int> = Map(),
  learned_filter: u64 = 0,  // This has each learned state's `filter_bit`.
}

// Searches until the quickest way home is known, or returns none if there's no way.
pub fn Survey.of(graph: Graph, edit distances: Distances, start: State) -> Survey? {
  proved require distances.is_sound(graph)
  claim distances.is_sound(graph)

  root = Node { state: start, spent: 0, parent: 0, next: 0 }
  var survey = Survey { limit: distances.horizon, nodes: [root] }
  while survey.beats_home(distances, start) >= survey.limit {
    invariant distances.is_sound(graph)

    if survey.limit == no_way { return none }
    survey.widen(graph, edit distances, no_way)
  }

  survey
}

pub inline fn Survey.beats_home(self, distances: Distances, state: State) -> Int {
  beats = distances.at_least(state)
  if beats < distances.horizon { return beats }
  if @learned_filter & filter_bit(state) == 0 { no_way } else { @learned.get(state) else no_way }
}

inline fn filter_bit(state: State) -> u64 { u64(1) << states.slot_for(state.position_key(), 64) }

// Raises the limit to `wanted`, or stops sooner if some distance may have changed.
pub simd fn Survey.widen(edit self, graph: Graph, edit distances: Distances, wanted: Int) {
  proved require distances.is_sound(graph)
  claim distances.is_sound(graph)

  var has_news = false
  while @limit < wanted and not has_news {
    invariant distances.is_sound(graph)

    old_size = @nodes.size
    @waiting.grow_to(@depth + graph.longest + graph.unit + 1, 0)
    if @depth == 0 { @expand(graph, distances, 0) }
    var at = @waiting[@depth]
    while at != 0 {
      @expand(graph, distances, at)
      at = @nodes[at].next
    }

    @depth += graph.unit
    if @nodes.size > max_nodes { distances.finish(graph) }
    if distances.charge(graph, @nodes.size - old_size) {
      if not distances.is_finished() { @look_again(distances) }
      has_news = true
    }

    is_over = distances.is_finished() or @waiting[@depth..].all(first => first == 0)
    @limit = if is_over { no_way } else { @depth + distances.horizon }
    while @meetings.find_where(meeting => meeting.beats < @limit) is some(place) {
      @learn(@meetings.swap_remove(place))
      has_news = true
    }
  }
}

inline fn Survey.expand(edit self, graph: Graph, distances: Distances, parent: u32) {
  for option in Options(graph, distances, copy @nodes[parent].state) {
    spent = @depth + option.beats
    next = replace(edit @waiting[spent], u32(@nodes.size))
    @nodes.push(Node { state: option.next, spent: u32(spent), parent, next })
    @look_up(distances, @nodes.size - 1)
  }
}

inline fn Survey.look_up(edit self, distances: Distances, node: Size) {
  beats = distances.at_least(@nodes[node].state)
  if beats < distances.horizon {
    @meetings.push(Meeting { node, beats: @nodes[node].spent + beats })
  }
}

simd fn Survey.look_again(edit self, distances: Distances) {
  for node in 0..@nodes.size { @look_up(distances, node) }
}

fn Survey.learn(edit self, meeting: Meeting) {
  var at = meeting.node
  while at != 0 {
    at = @nodes[at].parent
    @learned_filter |= filter_bit(@nodes[at].state)
    edit beats = @learned.get_or_insert(@nodes[at].state, no_way)
    beats = min(beats, meeting.beats - @nodes[at].spent)
  }
}
