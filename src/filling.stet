// Finds ways of an exact length, by a walk that always takes the figure that gives most variety,
// and backs up from a dead end. A guide says which figures are worth trying, and with a strain,
// which fit the music.
import ./distance { Distances }
import ./guide { DeadEnd, Guide }
import ./music { max_phrase_beats }
import ./options { Opening, Option }
import ./rank
import ./states { Graph, State }
import ./tree { Branch, Tree, advancing_keeps_ways, cutting_keeps_ways, sprouting_keeps_ways }

// Returns `count` different ways to follow the opening in exactly that many beats, or all of them
// if there are fewer. With a strain, the guide's timetable has to cover that many.
pub fn ways(
  graph: Graph,
  edit distances: Distances,
  edit guide: Guide,
  opening: Opening,
  beats: u16,
  count: Int,
) -> List<List<Option>> {
  require count > 0
  proved require beats <= max_phrase_beats
  proved require distances.is_sound(graph), guide.is_sound(graph)
  claim distances.is_sound(graph),
    guide.is_sound(graph),
    guide.timetable.strain == old guide.timetable.strain
  claim if guide.is_plain() and graph.has_way(opening.end(), beats) { result.size > 0 }

  start = opening.end()
  proof if graph.has_way(start, beats) { is_not_ruled_out(graph, distances, start, beats) }
  if beats % graph.unit != 0 or not distances.may_be_within(start, beats) { return [] }
  if beats == 0 { return [[]] }

  var tree = Tree.new(graph, opening, beats), found = List<List<Option>>()
  while found.size < count and walk_home(graph, edit distances, edit guide, edit tree) {
    invariant found.size > 0 or tree.is_new(start, beats)

    found.push(tree.take_way())
  }

  if not found.is_empty() { guide.forgive_waste() }
  found
}

// Walks from the root to the end of a way, or returns false if there's none left.
simd fn walk_home(
  graph: Graph,
  edit distances: Distances,
  edit guide: Guide,
  edit tree: Tree,
) -> Bool {
  proved require distances.is_sound(graph), guide.is_sound(graph)
  claim distances.is_sound(graph),
    guide.is_sound(graph),
    guide.timetable.strain == old guide.timetable.strain
  spec has_way = (old guide).is_plain() and (old tree).is_new_with_way(graph)
  claim if has_way { result }

  // The last so many branches on the path were sprouted by this walk.
  var fresh: Size = 0
  while tree.left > 0 {
    // If a plain phrase has a way, the tree never loses the last of them.
    invariant if guide.is_plain() { tree.keeps_ways(graph, fresh, has_way) }

    at = tree.path[tree.path.size - 1]
    if tree.branches[at].first == 0 {
      spec before = tree
      tree.sprout(graph, distances, guide, at)
      proof if guide.is_plain() { sprouting_keeps_ways(before, tree, graph, fresh, has_way) }
      fresh += 1
    }

    spec before = tree
    Branch { option, first, end } = tree.branches[at]
    if first < end {
      tree.advance(tree.freshest(first, end))
      proof if guide.is_plain() { advancing_keeps_ways(before, tree, graph, fresh, has_way) }
      continue
    }

    if tree.path.size == 1 { return false }

    // A branch that had children before this walk isn't a dead end. Its ways have been offered.
    if fresh > 0 {
      tree.forget_from(first)
      guide.note(graph, edit distances, DeadEnd { state: option.next, beats: u16(tree.left) })
      fresh -= 1
    }

    spec pruned = tree
    tree.cut(tree.retreat())
    proof if guide.is_plain() { cutting_keeps_ways(pruned, tree, graph, fresh, has_way) }
  }

  true
}

proof fn is_not_ruled_out(graph: Graph, distances: Distances, start: State, beats: u16) {
  require distances.is_sound(graph), graph.has_way(start, beats)
  claim beats % graph.unit == 0, distances.estimate(start) <= beats

  distance.never_overestimates(distances, graph, start, beats)
  states.way_is_multiple(graph, start.block(), rank.ranked(start.arrangement), beats)
}
