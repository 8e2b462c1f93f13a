// Why the survey misses no way that's within its limit. Each way home passes through a node that's
// still waiting, or ends at a node. If the way is within the limit, that node is in the table, and
// its meeting has been passed back to the start.
part of survey

spec fn bit_of(state: State) -> u64 {
  opaque

  claim result != 0

  u64(1) << (states.slot_for(state.position_key(), 64) % 64)
}

proof fn filter_keeps(filter: u64, added: State, other: State) {
  claim (filter | bit_of(added)) & bit_of(added) != 0
  claim filter & bit_of(other) == 0 or (filter | bit_of(added)) & bit_of(other) != 0
}

spec fn recalled(learned: Map<State, Int>, filter: u64, state: State) -> Int? {
  if filter & bit_of(state) == 0 { none } else { learned.get(state) }
}

// It has learned that the start is at most this far.
spec fn Survey.knows(self, beats: Int) -> Bool {
  @nodes.size > 0
    and recalled(@learned, @learned_filter, @nodes[0].state) is some(known)
    and known <= beats
}

// It knows that, or has a meeting that will show it.
spec fn Survey.has_found(self, beats: Int) -> Bool {
  @knows(beats) or any meeting in @meetings { meeting.node != 0 and meeting.beats <= beats }
}

// Each of the first so many nodes has had its meeting, if it's in the table. A finished table needs
// none.
spec fn Survey.has_met_before(self, distances: Distances, count: Int) -> Bool {
  distances.horizon == no_way or every n in 1..min(count, @nodes.size) {
    rest = distances.estimate(@nodes[n].state)
    rest >= distances.horizon
      or (Int.min_value() <= @nodes[n].spent + rest <= Int.max_value()
        and @has_found(@nodes[n].spent + rest))
  }
}

spec fn Survey.has_met(self, distances: Distances) -> Bool {
  @has_met_before(distances, @nodes.size)
}

spec fn is_tree(nodes: [Node], start: State, unit: Int) -> Bool {
  nodes.size > 0
    and nodes[0].state == start
    and nodes[0].spent == 0
    and every n in 1..nodes.size { nodes[n].spent > 0 and is_multiple(nodes[n].spent, unit) }
}

// The link is to the last node before `end` that has spent that much, or is 0 if there's none.
spec fn is_latest(nodes: [Node], link: Int, spent: Int, end: Int) -> Bool {
  0 <= link
    and (link == 0 or (link < min(end, nodes.size) and nodes[link].spent == spent))
    and every n in link + 1..min(end, nodes.size) { nodes[n].spent != spent }
}

spec fn are_chained(nodes: [Node], waiting: [u32]) -> Bool {
  opaque
  (every spent, first in waiting { is_latest(nodes, first, spent, nodes.size) })
    and every n in 1..nodes.size {
      nodes[n].spent < waiting.size and is_latest(nodes, nodes[n].next, nodes[n].spent, n)
    }
}

// The node is on a way home from the start that takes that many beats.
spec fn Node.is_on_way(self, graph: Graph, beats: Int) -> Bool {
  graph.has_way(@state, beats - @spent)
}

// Each way home ends at a node, or passes through one that hasn't been expanded. Those are the
// nodes that have spent more than `depth`, and any from 1 to `at` that have spent just that.
spec fn has_frontier(nodes: [Node], graph: Graph, start: State, depth: Int, at: Int) -> Bool {
  opaque
  every beats: Int {
    if graph.has_way(start, beats) { meets_way(nodes, graph, depth, at, beats) }
  }
}

spec fn meets_way(nodes: [Node], graph: Graph, depth: Int, at: Int, beats: Int) -> Bool {
  any n, node in nodes {
    node.is_on_way(graph, beats)
      and (node.spent == beats or node.spent > depth or (node.spent == depth and 1 <= n <= at))
  }
}

spec fn Survey.is_between_rounds(self, graph: Graph, distances: Distances, start: State) -> Bool {
  is_tree(@nodes, start, graph.unit)
    and is_multiple(@depth, graph.unit)
    and are_chained(@nodes, @waiting)
    and has_frontier(@nodes, graph, start, @depth - 1, 0)
    and @has_met(distances)
}

spec fn adds_deeper(before: [Node], after: [Node], unit: Int, depth: Int) -> Bool {
  before.is_prefix_of(after) and every n in before.size..after.size {
    after[n].spent > depth and is_multiple(after[n].spent, unit)
  }
}

spec fn has_child(nodes: [Node], graph: Graph, depth: Int, beats: Int) -> Bool {
  any node in nodes { node.spent > depth and node.is_on_way(graph, depth + beats) }
}

// Each way on from the parent now passes through a deeper node.
spec fn adds_children(
  before: [Node],
  after: [Node],
  graph: Graph,
  depth: Int,
  parent: Int,
) -> Bool {
  0 <= parent < before.size and adds_deeper(before, after, graph.unit, depth) and every beats: Int {
    if beats > 0 and graph.has_way(before[parent].state, beats) {
      has_child(after, graph, depth, beats)
    }
  }
}

proof fn starts_sound(survey: Survey, graph: Graph, distances: Distances, start: State) {
  require distances.is_sound(graph),
    survey.limit == distances.horizon,
    survey.depth == 0,
    survey.waiting.is_empty()
  require survey.nodes.size == 1, survey.nodes[0].state == start, survey.nodes[0].spent == 0
  claim survey.is_sound(graph, distances, start)

  prove every beats in 0..no_way {
    if graph.has_way(start, beats) { distances.estimate(start) <= beats }
  } by {
    distance.never_overestimates(distances, graph, start, beats)
  }
}

proof fn frontier_moves(
  before: [Node],
  after: [Node],
  waiting: [u32],
  graph: Graph,
  start: State,
  depth: Size,
  at: Int,
) {
  require has_frontier(before, graph, start, depth, at),
    adds_children(before, after, graph, depth, at)
  require at > 0, before[at].spent == depth, are_chained(after, waiting)

  spec next = after[at].next
  claim has_frontier(after, graph, start, depth, next),
    next < after.size,
    next == 0 or after[next].spent == depth
}

proof fn round_ends(nodes: [Node], graph: Graph, start: State, depth: Int) {
  require is_tree(nodes, start, graph.unit),
    is_multiple(depth, graph.unit),
    has_frontier(nodes, graph, start, depth, 0)
  claim has_frontier(nodes, graph, start, depth + graph.unit - 1, 0),
    is_multiple(depth + graph.unit, graph.unit)
}

proof fn way_is_known(
  survey: Survey,
  graph: Graph,
  distances: Distances,
  start: State,
  beats: Int,
) {
  require distances.is_sound(graph),
    survey.is_between_rounds(graph, distances, start),
    survey.depth > 0
  require survey.has_right_limit(distances),
    graph.has_way(start, beats),
    beats < min(survey.limit, no_way)
  claim survey.estimate(distances, start) <= beats

  distance.never_overestimates(distances, graph, start, beats)
  prove meets_way(survey.nodes, graph, survey.depth - 1, 0, beats)
  if distances.horizon != no_way
      and survey.nodes.find_where(
        node => node.is_on_way(graph, beats) and (node.spent == beats or node.spent >= survey.depth)
      ) is some(n) {
    node = survey.nodes[n]
    if n > 0 {
      prove node.spent < survey.waiting.size, survey.waiting[node.spent] != 0

      // The rest of the way is within the horizon, so the node has met the table.
      distance.never_overestimates(distances, graph, node.state, beats - node.spent)
      prove survey.has_found(node.spent + distances.estimate(node.state))
    }
  }
}

spec fn Survey.has_right_limit(self, distances: Distances) -> Bool {
  (every meeting in @meetings { meeting.beats >= @limit })
    and (distances.horizon == no_way
      or @limit == @depth + distances.horizon
      or every spent in @depth..@waiting.size { @waiting[spent] == 0 })
}

proof fn round_is_sound(survey: Survey, graph: Graph, distances: Distances, start: State) {
  require distances.is_sound(graph),
    survey.is_between_rounds(graph, distances, start),
    survey.depth > 0,
    survey.has_right_limit(distances)
  claim survey.is_sound(graph, distances, start)

  prove every beats in 0..min(survey.limit, no_way) {
    if graph.has_way(start, beats) { survey.estimate(distances, start) <= beats }
  } by {
    way_is_known(survey, graph, distances, start, beats)
  }
}

proof fn finished_is_sound(survey: Survey, graph: Graph, distances: Distances, start: State) {
  require distances.is_sound(graph), distances.horizon == no_way
  require survey.is_between_rounds(graph, distances, start)
  claim survey.is_sound(graph, distances, start)

  prove every beats in 0..no_way {
    if graph.has_way(start, beats) { survey.estimate(distances, start) <= beats }
  } by {
    distance.never_overestimates(distances, graph, start, beats)
  }
}
