// Finds ways of an exact length, by a walk that always takes the figure that gives most variety,
// and backs up from a dead end. A guide says which figures are worth trying, and with a strain,
// which fit the music.
part proofs/filling

import ./distance { Distances }
import ./guide { DeadEnd, Guide }
import ./music { max_phrase_beats }
import ./options { Opening, Option, Options }
import ./states { Graph, State }
import ./variety { Variety }

// The ways that haven't been offered yet are a tree, which grows as it's walked. A branch is cut
// off once it has no way left to offer. Its children are branches[first..end], and `first` is 0
// until it has been taken.
data Branch { option: Option, first: u32 = 0, end: u32 = 0 }

// The root is where the opening ends. `path` has the branches that the walk has taken, from the
// root at 0, and `left` is how many of the beats after the opening it has yet to fill.
type Tree { branches: List<Branch>, path: List<Size>, left: Int, variety: Variety }

// Returns `count` different ways to follow the opening in exactly that many beats, or all of them
// if there are fewer. With a strain, the guide's timetable has to cover that many.
pub fn ways(
  graph: Graph,
  edit distances: Distances,
  edit guide: Guide,
  opening: Opening,
  beats: u16,
  count: Int,
) -> List<List<Option>> {
  require count > 0
  proved require beats <= max_phrase_beats
  proved require distances.is_sound(graph), guide.is_sound(graph)
  claim distances.is_sound(graph),
    guide.is_sound(graph),
    guide.timetable.strain == old guide.timetable.strain
  claim if guide.is_plain() and graph.has_way(opening.end(), beats) { result.size > 0 }

  start = opening.end()
  proof if graph.has_way(start, beats) { is_not_ruled_out(graph, distances, start, beats) }
  if beats % graph.unit != 0 or not distances.may_be_within(start, beats) { return [] }
  if beats == 0 { return [[]] }

  var tree = Tree.new(graph, opening, beats), found = List<List<Option>>()
  while found.size < count and walk_home(graph, edit distances, edit guide, edit tree) {
    invariant found.size > 0 or tree.is_new(start, beats)

    found.push(tree.take_way())
  }

  if not found.is_empty() { guide.forgive_waste() }
  found
}

// Walks from the root to the end of a way, or returns false if there's none left.
simd fn walk_home(
  graph: Graph,
  edit distances: Distances,
  edit guide: Guide,
  edit tree: Tree,
) -> Bool {
  proved require distances.is_sound(graph), guide.is_sound(graph)
  claim distances.is_sound(graph),
    guide.is_sound(graph),
    guide.timetable.strain == old guide.timetable.strain
  spec has_way = (old guide).is_plain() and (old tree).is_new_with_way(graph)
  claim if has_way { result }

  // The last so many branches on the path were sprouted by this walk.
  var fresh: Size = 0
  while tree.left > 0 {
    invariant distances.is_sound(graph),
      guide.is_sound(graph),
      guide.timetable.strain == old guide.timetable.strain

    // If a plain phrase has a way, the tree never loses the last of them.
    invariant if guide.is_plain() { tree.keeps_ways(graph, fresh, has_way) }

    at = tree.path[tree.path.size - 1]
    if tree.branches[at].first == 0 {
      spec before = tree
      sprout(graph, distances, guide, edit tree, at)
      proof if guide.is_plain() { sprouting_keeps_ways(before, tree, graph, fresh, has_way) }
      fresh += 1
    }

    spec before = tree
    Branch { option, first, end } = tree.branches[at]
    if first < end {
      tree.advance(tree.freshest(first, end))
      proof if guide.is_plain() { advancing_keeps_ways(before, tree, graph, fresh, has_way) }
      continue
    }

    if tree.path.size == 1 { return false }

    // A branch that had children before this walk isn't a dead end. Its ways have been offered.
    if fresh > 0 {
      tree.branches.truncate(first)
      guide.note(graph, edit distances, DeadEnd { state: option.next, beats: u16(tree.left) })
      fresh -= 1
    }

    spec pruned = tree
    tree.cut(tree.retreat())
    proof if guide.is_plain() { cutting_keeps_ways(pruned, tree, graph, fresh, has_way) }
  }

  true
}

// Gives the branch a child for each figure that might lead home in the beats that are left.
inline fn sprout(graph: Graph, distances: Distances, guide: Guide, edit tree: Tree, at: Size) {
  proved require distances.is_sound(graph), guide.is_sound(graph), tree.left > 0
  claim tree.path == old tree.path, tree.left == old tree.left
  claim sprouts(old tree.branches, tree.branches, at)
  claim if guide.is_plain() { has_heir(tree.branches, graph, at, tree.left) }

  here = DeadEnd { state: tree.branches[at].option.next, beats: u16(tree.left) }
  tree.branches[at].first = u32(tree.branches.size)
  if not guide.remembers(here) {
    for option in Options(graph, distances, here.state) {
      invariant if guide.is_plain() and graph.has_way(here.state, here.beats) {
        _rest.has_way(here.beats)
          or any_leads_home(
            tree.branches,
            graph,
            (old tree.branches).size,
            tree.branches.size,
            here.beats,
          )
      }

      if guide.allows(distances, option, here.beats, proof_only(graph)) {
        tree.branches.push(Branch { option })
      }
    }
  }

  tree.branches[at].end = u32(tree.branches.size)
}

fn Tree.new(graph: Graph, opening: Opening, beats: u16) -> Tree {
  claim result.is_new(opening.end(), beats)

  root = Branch { option: Option { next: opening.end(), lesson: 0, beats: 0 } }
  Tree { branches: [root], path: [0], left: beats, variety: Variety.new(graph, opening, beats) }
}

inline fn Tree.freshest(self, first: Size, end: Size) -> Size {
  claim first <= result < end

  if end - first == 1 { return first }
  place = @branches[first..end].find_min_by(branch => @variety.staleness(branch.option))
  first + (place else panic("there's a branch to choose"))
}

inline fn Tree.advance(edit self, to: Size) {
  option = @branches[to].option
  @path.push(to)
  @variety.advance(option)
  @left -= option.beats
}

// Goes back one figure, and returns the branch that it has left.
inline fn Tree.retreat(edit self) -> Size {
  from = @path.pop() else panic("the path begins at the root")
  option = @branches[from].option
  @variety.retreat(option)
  @left += option.beats
  from
}

// Removes a child of the branch that the walk is at.
inline fn Tree.cut(edit self, child: Size) {
  parent = @path[@path.size - 1]
  @branches[parent].end -= 1
  @branches[child] = @branches[@branches[parent].end]
}

// Returns the way that has been walked, and goes back to the root. Cutting off its last figure is
// enough, since a later walk backs out of any branch that's left empty.
fn Tree.take_way(edit self) -> List<Option> {
  way = @path[1..].map(at => @branches[at].option)
  @variety.remember(way)
  @cut(@retreat())
  while @path.size > 1 { _ = @retreat() }
  way
}
