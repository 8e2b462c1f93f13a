// Finds ways of an exact length, by a walk that always takes the figure that gives most variety,
// and backs up from a dead end. The distance table rules out the figures that leave too few beats,
// and a state with beats to spare can nearly always use them up, so the walk seldom backs up far.
// When it does, the table of lengths follows it, and rules out beats that can't add up. If that
// isn't enough either, so does a timetable for strains of one beat, which every way fits. That
// rules out every dead end, as far as it has been made.
//
// With a strain, the timetable steers the same walk, and leaves no dead ends to learn from.
part proofs/filling

import ./distance { Distances }
import ./lengths { Lengths }
import ./music { can_come_before, max_phrase_beats }
import ./options { Opening, Option, Options }
import ./states { Graph, State }
import ./timetable { Timetable }
import ./variety { Variety }

// A state that has no way home in exactly this many beats.
data DeadEnd { state: State, beats: u16 }

// What has been learned from the phrases so far. Each dead end takes the place of an older one, and
// `wasted` counts the links that have been followed from them.
pub type Filler {
  dead_ends: List<DeadEnd> = [],
  wasted: Size = 0,
  lengths: Lengths,
  timetable: Timetable,
}

const remembered_dead_ends = 2048

// The timetable is begun once the dead ends have wasted this many steps, which is too few to
// notice.
const waste_before_timetable = 2_000_000

// It then covers another unit of beats whenever they've wasted this many more for each link in the
// graph. That's a small part of what the unit costs, so the walk never adds much to the wait.
const waste_per_unit = 4

// Until then, each phrase that's filled is let off this many. Otherwise a long session of easy ones
// would add up to a timetable that none of them needs.
const waste_forgiven = 10_000

// The ways that haven't been offered yet are a tree, which grows as it's walked. A branch is cut
// off once it has no way left to offer. Its children are branches[first..end], and `first` is 0
// until it has been taken.
data Branch { option: Option, first: u32 = 0, end: u32 = 0 }

// The root is where the opening ends. `path` has the branches that the walk has taken, from the
// root at 0, and `left` is how many of the beats after the opening it has yet to fill.
type Tree { branches: List<Branch>, path: List<Size>, left: Int, variety: Variety }

// Nothing that it has learned rules out a way that exists.
pub spec fn Filler.is_sound(self, graph: Graph) -> Bool {
  (every dead_end in @dead_ends {
    dead_end.beats == 0 or not graph.has_way(dead_end.state, dead_end.beats)
  })
    and @lengths.is_sound(graph)
    and @timetable.is_sound(graph)
    and @timetable.strain == 1
}

pub fn Filler.new() -> Filler {
  Filler { lengths: Lengths.new(), timetable: Timetable.new(1) }
}

// Returns `count` different ways to follow the opening in exactly that many beats, or all of them
// if there are fewer.
pub fn Filler.ways(
  edit self,
  graph: Graph,
  edit distances: Distances,
  opening: Opening,
  beats: u16,
  count: Int,
) -> List<List<Option>> {
  require count > 0
  proved require beats <= max_phrase_beats
  proved require distances.is_sound(graph), @is_sound(graph)
  claim distances.is_sound(graph), @is_sound(graph)
  claim if graph.has_way(opening.end(), beats) { result.size > 0 }

  start = opening.end()
  proof if graph.has_way(start, beats) { is_not_ruled_out(graph, distances, start, beats) }
  if beats % graph.unit != 0 or not distances.may_be_within(start, beats) { return [] }
  if beats == 0 { return [[]] }

  @dead_ends.grow_to(remembered_dead_ends, DeadEnd { state: start, beats: 0 })

  var tree = Tree.new(graph, opening, beats), found = List<List<Option>>()
  while found.size < count and @walk_home(graph, edit distances, edit tree) {
    invariant found.size > 0 or tree.is_new(start, beats)

    found.push(tree.take_way())
  }

  if @timetable.is_empty() and not found.is_empty() { @wasted -= min(@wasted, waste_forgiven) }
  found
}

// Walks from the root to the end of a way, or returns false if there's none left.
simd fn Filler.walk_home(
  edit self,
  graph: Graph,
  edit distances: Distances,
  edit tree: Tree,
) -> Bool {
  proved require distances.is_sound(graph), @is_sound(graph)
  claim distances.is_sound(graph), @is_sound(graph)
  spec has_way = (old tree).is_new_with_way(graph)
  claim if has_way { result }

  // The last so many branches on the path were sprouted by this walk.
  var fresh: Size = 0
  while tree.left > 0 {
    // If the phrase has a way, the tree never loses the last of them.
    invariant distances.is_sound(graph), @is_sound(graph), tree.keeps_ways(graph, fresh, has_way)

    at = tree.path[tree.path.size - 1]
    if tree.branches[at].first == 0 {
      spec before = tree
      @sprout(graph, distances, edit tree, at)
      proof sprouting_keeps_ways(before, tree, graph, fresh, has_way)
      fresh += 1
    }

    spec before = tree
    Branch { option, first, end } = tree.branches[at]
    if first < end {
      tree.advance(tree.freshest(first, end))
      proof advancing_keeps_ways(before, tree, graph, fresh, has_way)
      continue
    }

    if tree.path.size == 1 { return false }

    // A branch that had children before this walk isn't a dead end. Its ways have been offered.
    if fresh > 0 {
      tree.branches.truncate(first)
      @note(graph, edit distances, DeadEnd { state: option.next, beats: u16(tree.left) })
      fresh -= 1
    }

    spec pruned = tree
    tree.cut(tree.retreat())
    proof cutting_keeps_ways(pruned, tree, graph, fresh, has_way)
  }

  true
}

// Each dead end pays for a row of lengths. Enough of them pay for a larger distance table, and
// after that for the timetable.
inline fn Filler.note(edit self, graph: Graph, edit distances: Distances, dead_end: DeadEnd) {
  proved require distances.is_sound(graph), @is_sound(graph)
  proved require not graph.has_way(dead_end.state, dead_end.beats)
  claim distances.is_sound(graph), @is_sound(graph)

  @dead_ends[dead_end.slot()] = dead_end
  @lengths.grow_toward(graph, dead_end.beats)
  (start, end) = graph.links_from(dead_end.state)
  if not distances.is_finished() { _ = distances.charge(graph, end - start + 1) }

  @wasted += end - start + 1
  excess = @wasted - waste_before_timetable
  if excess <= 0 { return }

  paid_for = excess / (waste_per_unit * graph.links.size) * graph.unit
  @timetable.cover(graph, min(paid_for, dead_end.beats))
}

// Gives the branch a child for each figure that might lead home in the beats that are left.
inline fn Filler.sprout(self, graph: Graph, distances: Distances, edit tree: Tree, at: Size) {
  proved require distances.is_sound(graph), @is_sound(graph), tree.left > 0
  claim tree.path == old tree.path, tree.left == old tree.left
  claim sprouts(old tree.branches, tree.branches, at), has_heir(tree.branches, graph, at, tree.left)

  here = DeadEnd { state: tree.branches[at].option.next, beats: u16(tree.left) }
  tree.branches[at].first = u32(tree.branches.size)
  if @dead_ends[here.slot()] != here {
    for option in Options(graph, distances, here.state) {
      invariant if graph.has_way(here.state, here.beats) {
        _rest.has_way(here.beats)
          or any_leads_home(
            tree.branches,
            graph,
            (old tree.branches).size,
            tree.branches.size,
            here.beats,
          )
      }

      rest = Int(here.beats) - option.beats
      proof if graph.has_way(option.next, rest) {
        distance.never_overestimates(distances, graph, option.next, rest)
        states.fits_one_beat(graph, option.next, rest)
      }

      if not distances.may_be_within(option.next, rest) { continue }
      if not @lengths.may_fit(option.next, rest) { continue }
      if not @timetable.may_fit(option.next, rest) { continue }
      tree.branches.push(Branch { option })
    }
  }

  tree.branches[at].end = u32(tree.branches.size)
}

// Returns `count` different ways to follow the opening that fit the music in exactly that many
// beats, or all of them if there are fewer. The timetable has to say that there's one.
pub fn ways_in_time(
  graph: Graph,
  distances: Distances,
  table: Timetable,
  opening: Opening,
  beats: u16,
  count: Int,
) -> List<List<Option>> {
  require count > 0
  proved require beats <= max_phrase_beats
  claim result.size > 0

  if beats == 0 { return [[]] }

  var tree = Tree.new(graph, opening, beats), found = List<List<Option>>()
  while found.size < count and tree.walk_in_time(graph, distances, table) {
    found.push(tree.take_way())
  }

  if found.is_empty() { panic("some way accounts for each bit of the timetable") }
  found
}

// Walks from the root to the end of a way, or returns false if there's none left.
simd fn Tree.walk_in_time(edit self, graph: Graph, distances: Distances, table: Timetable) -> Bool {
  while @left > 0 {
    at = @path[@path.size - 1]
    if @branches[at].first == 0 { @sprout_in_time(graph, distances, table, at) }

    Branch { first, end, .. } = @branches[at]
    if first < end {
      @advance(@freshest(first, end))
      continue
    }

    if @path.size == 1 { return false }
    @cut(@retreat())
  }

  true
}

// Gives the branch a child for each figure that fits the music, and leaves a way home that does.
inline fn Tree.sprout_in_time(
  edit self,
  graph: Graph,
  distances: Distances,
  table: Timetable,
  at: Size,
) {
  @branches[at].first = u32(@branches.size)
  for option in Options(graph, distances, @branches[at].option.next) {
    rest = Size.of(@left - option.beats) else continue
    if can_come_before(table.strain, option.beats, rest) and table.fits(option.next, rest) {
      @branches.push(Branch { option })
    }
  }

  @branches[at].end = u32(@branches.size)
}

inline fn DeadEnd.slot(self) -> Size {
  states.slot_for(@state.position_key() ^ (u64(@beats) << 48), remembered_dead_ends)
}

fn Tree.new(graph: Graph, opening: Opening, beats: u16) -> Tree {
  claim result.is_new(opening.end(), beats)

  root = Branch { option: Option { next: opening.end(), lesson: 0, beats: 0 } }
  Tree { branches: [root], path: [0], left: beats, variety: Variety.new(graph, opening, beats) }
}

inline fn Tree.freshest(self, first: Size, end: Size) -> Size {
  claim first <= result < end

  if end - first == 1 { return first }
  place = @branches[first..end].find_min_by(branch => @variety.staleness(branch.option))
  first + (place else panic("there's a branch to choose"))
}

inline fn Tree.advance(edit self, to: Size) {
  option = @branches[to].option
  @path.push(to)
  @variety.advance(option)
  @left -= option.beats
}

// Goes back one figure, and returns the branch that it has left.
inline fn Tree.retreat(edit self) -> Size {
  from = @path.pop() else panic("the path begins at the root")
  option = @branches[from].option
  @variety.retreat(option)
  @left += option.beats
  from
}

// Removes a child of the branch that the walk is at.
inline fn Tree.cut(edit self, child: Size) {
  parent = @path[@path.size - 1]
  @branches[parent].end -= 1
  @branches[child] = @branches[@branches[parent].end]
}

// Returns the way that has been walked, and goes back to the root. Cutting off its last figure is
// enough, since a later walk backs out of any branch that's left empty.
fn Tree.take_way(edit self) -> List<Option> {
  way = @path[1..].map(at => @branches[at].option)
  @variety.remember(way)
  @cut(@retreat())
  while @path.size > 1 { _ = @retreat() }
  way
}
