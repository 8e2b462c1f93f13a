// A search forward from one start, in order of beats, to where its ways meet the distance table.
//
// It knows every way home that has fewer beats than its `limit`. That is, the distance that it
// gives is exact for each state on such a way. Other states' may be too high.
//
// The search is a tree, and doesn't notice a state that it has seen before. That's rare while it's
// small, and one that gets large makes the table grow.
part proofs/survey

import ./distance { Distances, no_way }
import ./multiples { is_multiple }
import ./options { Options }
import ./states { Graph, State }

// Past this size, finishing the table takes less memory than going on.
const max_nodes = 1 << 19

// `spent` is the beats from the start, which is node 0. Nodes with the same `spent` are chained by
// `next` while they wait, and 0 ends a chain.
data Node { state: State, spent: u32, parent: u32, next: u32 }

// A node that's in the table, and the beats of the quickest way home through it.
data Meeting { node: Size, beats: Int }

// Every node that has spent less than `depth` has been expanded, and waiting[spent] begins a chain
// of the others. A meeting waits until it's within the limit, and then adds to `learned`.
pub type Survey {
  pub readonly limit: Int,
  nodes: List<Node>,
  depth: Size = 0,
  waiting: List<u32> = [],
  meetings: List<Meeting> = [],
  learned: Map<State, Int> = Map(),
  learned_filter: u64 = 0,  // This has each learned state's `filter_bit`.
}

// The survey accounts for each way home from the start that's within its limit.
pub spec fn Survey.is_sound(self, graph: Graph, distances: Distances, start: State) -> Bool {
  opaque
  @is_between_rounds(graph, distances, start) and every beats in 0..min(@limit, no_way) {
    if graph.has_way(start, beats) { @estimate(distances, start) <= beats }
  }
}

// No way home from the start is quicker than the survey says.
pub spec fn Survey.knows_quickest(self, graph: Graph, distances: Distances, start: State) -> Bool {
  @is_sound(graph, distances, start) and every beats in 0..no_way {
    if graph.has_way(start, beats) { @estimate(distances, start) <= beats }
  }
}

// How a search ended. One that gave up has shown nothing about whether there's a way.
pub type Outcome = found(Survey) | no_way | gave_up

// Searches until the quickest way home is known, or that there's none. It gives up if it gets full,
// and the table would be slow to finish.
pub fn search(graph: Graph, edit distances: Distances, start: State) -> Outcome {
  proved require distances.is_sound(graph)
  claim distances.is_sound(graph)
  claim if result is :found(survey) { survey.knows_quickest(graph, distances, start) }
  claim if result is :no_way {
    every beats in 0..no_way { not graph.has_way(start, beats) }
  }

  root = Node { state: start, spent: 0, parent: 0, next: 0 }
  var survey = Survey { limit: distances.horizon, nodes: [root] }
  proof starts_sound(survey, graph, distances, start)
  while survey.beats_home(distances, start) >= survey.limit {
    if survey.limit == no_way { return :no_way }
    if survey.is_full(graph) {
      if not distances.finish_if_quick(graph) { return :gave_up }
      survey.limit = no_way
    } else {
      _ = survey.go_one_round(graph, edit distances, proof_only(start))
    }
  }

  :found(survey)
}

// Searches for as long as it takes, so it returns none only if there's no way home.
pub fn Survey.of(graph: Graph, edit distances: Distances, start: State) -> Survey? {
  proved require distances.is_sound(graph)
  claim distances.is_sound(graph)
  claim if result is some(survey) { survey.knows_quickest(graph, distances, start) }
  claim if result is none {
    every beats in 0..no_way { not graph.has_way(start, beats) }
  }

  loop {
    match search(graph, edit distances, start) {
      :found(survey) => return survey
      :no_way => return none
      :gave_up => distances.finish(graph)  // The next search then ends at once.
    }
  }
}

// This is `beats_home` for claims.
pub spec fn Survey.estimate(self, distances: Distances, state: State) -> Int {
  opaque
  beats = distances.estimate(state)
  if beats < distances.horizon {
    beats
  } else {
    recalled(@learned, @learned_filter, state) else no_way
  }
}

pub inline fn Survey.beats_home(self, distances: Distances, state: State) -> Int {
  claim result == @estimate(distances, state)

  beats = distances.at_least(state)
  if beats < distances.horizon { return beats }
  if @learned_filter & filter_bit(state) == 0 { no_way } else { @learned.get(state) else no_way }
}

inline fn filter_bit(state: State) -> u64 {
  claim result == bit_of(state)

  u64(1) << states.slot_for(state.position_key(), 64)
}

// Raises the limit to `wanted`, or stops sooner if some distance may have changed.
pub fn Survey.widen(
  edit self,
  graph: Graph,
  edit distances: Distances,
  wanted: Int,
  start: ProofOnly<State>,
) {
  proved require distances.is_sound(graph), @is_sound(graph, distances, start)
  claim distances.is_sound(graph), @is_sound(graph, distances, start)

  while @limit < wanted {
    if @is_full(graph) {
      distances.finish(graph)
      @limit = no_way
      proof finished_is_sound(self, graph, distances, start)
      return
    }

    if @go_one_round(graph, edit distances, start) { return }
  }
}

// Searches a little deeper, and raises the limit. Returns whether some distance may have changed.
simd fn Survey.go_one_round(
  edit self,
  graph: Graph,
  edit distances: Distances,
  start: ProofOnly<State>,
) -> Bool {
  proved require distances.is_sound(graph), @is_sound(graph, distances, start)
  claim distances.is_sound(graph), @is_sound(graph, distances, start)

  old_size = @nodes.size
  @expand_round(graph, distances, start)
  var has_news = distances.charge(graph, @nodes.size - old_size)
  if has_news and not distances.is_finished() { @look_again(distances) }

  is_over = distances.is_finished() or @waiting[@depth..].all(first => first == 0)
  @limit = if is_over { no_way } else { @depth + distances.horizon }

  // Learning from a meeting moves the last one into its place, and that has been looked at.
  for place in reverse 0..@meetings.size {
    invariant @has_met(distances), place <= @meetings.size
    invariant every later in place..@meetings.size { @meetings[later].beats >= @limit }

    if @meetings[place].beats >= @limit { continue }
    @learn(place)
    has_news = true
  }

  proof round_is_sound(self, graph, distances, start)
  has_news
}

inline fn Survey.is_full(self, graph: Graph) -> Bool {
  @nodes.size + @links_in_round(graph) > max_nodes
}

// Returns the most nodes that the next round could add, if it isn't the first.
inline fn Survey.links_in_round(self, graph: Graph) -> Int {
  var at = if @depth == 0 { 0 } else { @waiting[@depth] }, count = 0
  while at != 0 {
    (start, end) = graph.links_from(@nodes[at].state)
    count += end - start
    at = @nodes[at].next
  }

  count
}

// Expands the nodes that have spent `depth`, and moves on to the next.
inline fn Survey.expand_round(
  edit self,
  graph: Graph,
  distances: Distances,
  start: ProofOnly<State>,
) {
  proved require @is_between_rounds(graph, distances, start)
  claim @is_between_rounds(graph, distances, start), @depth > 0

  @waiting.grow_to(@depth + graph.longest + graph.unit + 1, 0)
  if @depth == 0 { @expand(graph, distances, 0) }
  var at = @waiting[@depth]
  while at != 0 {
    // Each way home ends at a node, or passes through one that's still to be expanded.
    invariant has_frontier(@nodes, graph, start, @depth, at)

    spec before = @nodes
    @expand(graph, distances, at)
    proof frontier_moves(before, @nodes, @waiting, graph, start, @depth, at)
    at = @nodes[at].next
  }

  proof round_ends(@nodes, graph, start, @depth)
  @depth += graph.unit
}

inline fn Survey.expand(edit self, graph: Graph, distances: Distances, parent: u32) {
  proved require parent < @nodes.size, is_multiple(@depth, graph.unit)
  proved require are_chained(@nodes, @waiting), @has_met(distances)
  claim are_chained(@nodes, @waiting),
    @has_met(distances),
    @depth == old @depth,
    @waiting.size == (old @waiting).size
  claim adds_children(old @nodes, @nodes, graph, @depth, parent)

  state = copy @nodes[parent].state
  for option in Options(graph, distances, state) {
    invariant are_chained(@nodes, @waiting),
      @has_met(distances),
      adds_deeper(old @nodes, @nodes, graph.unit, @depth)
    invariant every beats: Int {
      if beats > 0 and graph.has_way(state, beats) {
        _rest.has_way(beats) or has_child(@nodes, graph, @depth, beats)
      }
    }

    spent = @depth + option.beats
    next = replace(edit @waiting[spent], u32(@nodes.size))
    @nodes.push(Node { state: option.next, spent: u32(spent), parent, next })
    proof multiples.sum(@depth, option.beats, graph.unit)

    @look_up(distances, @nodes.size - 1)
  }
}

inline fn Survey.look_up(edit self, distances: Distances, node: Size) {
  proved require @has_met_before(distances, node)
  claim @has_met_before(distances, node + 1),
    identical(self, Survey { ..old self, meetings: @meetings })

  beats = distances.at_least(@nodes[node].state)
  if beats < distances.horizon {
    @meetings.push(Meeting { node, beats: @nodes[node].spent + beats })
  }
}

simd fn Survey.look_again(edit self, distances: Distances) {
  claim @has_met(distances), identical(self, Survey { ..old self, meetings: @meetings })

  for node in 0..@nodes.size { @look_up(distances, node) }
}

// Passes that meeting's beats back to each node on the way to it.
fn Survey.learn(edit self, place: Size) {
  proved require @nodes.size > 0, @nodes[0].spent == 0
  claim @meetings.size == (old @meetings).size - 1
  claim every n, kept in @meetings {
    kept == (old @meetings)[if n == place { @meetings.size } else { n }]
  }

  claim every beats: Int {
    if (old self).has_found(beats) { @has_found(beats) }
  }

  claim identical(self, Survey {
    ..old self,
    meetings: @meetings,
    learned: @learned,
    learned_filter: @learned_filter,
  })

  meeting = @meetings.swap_remove(place)
  var at = meeting.node
  while at != 0 {
    invariant every beats: Int {
      if (old self).knows(beats) { @knows(beats) }
    }

    invariant at != 0 or meeting.node == 0 or @knows(meeting.beats)

    at = @nodes[at].parent
    node = @nodes[at]
    proof filter_keeps(@learned_filter, node.state, @nodes[0].state)
    @learned_filter |= filter_bit(node.state)
    edit beats = @learned.get_or_insert(node.state, no_way)
    beats = min(beats, meeting.beats - node.spent)
  }
}
