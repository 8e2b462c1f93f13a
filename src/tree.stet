// The ways that haven't been offered yet are a tree, which grows as it's walked. A branch is cut
// off once it has no way left to offer.
part proofs/tree

import ./distance { Distances }
import ./guide { DeadEnd, Guide }
import ./options { Opening, Option, Options }
import ./states { Graph, State }
import ./variety { Variety }

// Its children are branches[first..end], and `first` is 0 until it has been taken.
pub data Branch { option: Option, first: u32 = 0, end: u32 = 0 }

// The root is where the opening ends. `path` has the branches that the walk has taken, from the
// root at 0, and `left` is how many of the beats after the opening it has yet to fill.
pub type Tree {
  pub readonly branches: List<Branch>,
  pub readonly path: List<Size>,
  pub readonly left: Int,
  variety: Variety,
}

pub fn Tree.new(graph: Graph, opening: Opening, beats: u16) -> Tree {
  claim result.is_new(opening.end(), beats)

  root = Branch { option: Option { next: opening.end(), lesson: 0, beats: 0 } }
  Tree { branches: [root], path: [0], left: beats, variety: Variety.new(graph, opening, beats) }
}

// Gives the branch a child for each figure that might lead home in the beats that are left.
pub inline fn Tree.sprout(edit self, graph: Graph, distances: Distances, guide: Guide, at: Size) {
  proved require distances.is_sound(graph), guide.is_sound(graph), @left > 0
  claim @path == old @path, @left == old @left
  claim sprouts(old @branches, @branches, at)
  claim if guide.is_plain() { has_heir(@branches, graph, at, @left) }

  here = DeadEnd { state: @branches[at].option.next, beats: u16(@left) }
  @branches[at].first = u32(@branches.size)
  if not guide.remembers(here) {
    for option in Options(graph, distances, here.state) {
      invariant if guide.is_plain() and graph.has_way(here.state, here.beats) {
        _rest.has_way(here.beats)
          or any_leads_home(@branches, graph, (old @branches).size, @branches.size, here.beats)
      }

      if guide.allows(distances, option, here.beats, proof_only(graph)) {
        @branches.push(Branch { option })
      }
    }
  }

  @branches[at].end = u32(@branches.size)
}

// Returns the one of branches[first..end] that gives most variety.
pub inline fn Tree.freshest(self, first: Size, end: Size) -> Size {
  claim first <= result < end

  if end - first == 1 { return first }
  place = @branches[first..end].find_min_by(branch => @variety.staleness(branch.option))
  first + (place else panic("there's a branch to choose"))
}

pub inline fn Tree.advance(edit self, to: Size) {
  option = @branches[to].option
  @path.push(to)
  @variety.advance(option)
  @left -= option.beats
}

// Goes back one figure, and returns the branch that it has left.
pub inline fn Tree.retreat(edit self) -> Size {
  from = @path.pop() else panic("the path begins at the root")
  option = @branches[from].option
  @variety.retreat(option)
  @left += option.beats
  from
}

// Removes a child of the branch that the walk is at.
pub inline fn Tree.cut(edit self, child: Size) {
  parent = @path[@path.size - 1]
  @branches[parent].end -= 1
  @branches[child] = @branches[@branches[parent].end]
}

// Frees the branches from `first` on, which nothing may lead to any more.
pub inline fn Tree.forget_from(edit self, first: Size) { @branches.truncate(first) }

// Returns the way that has been walked, and goes back to the root. Cutting off its last figure is
// enough, since a later walk backs out of any branch that's left empty.
pub fn Tree.take_way(edit self) -> List<Option> {
  way = @path[1..].map(at => @branches[at].option)
  @variety.remember(way)
  @cut(@retreat())
  while @path.size > 1 { _ = @retreat() }
  way
}
