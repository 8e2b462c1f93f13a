// Finds ways of an exact length, by a walk that always takes the figure that gives most variety,
// and backs up from a dead end. The distance table rules out the figures that leave too few beats,
// and a state with beats to spare can nearly always use them up, so the walk seldom backs up far.
// For a book where it does, the phrase table is made, which rules out every dead end.
import ./distance { Distances }
import ./options { Option, Options }
import ./phrase { Phrases }
import ./states { Graph, State }
import ./trail { Trail }

// A state that has no way home in exactly this many beats.
data DeadEnd { state: State, beats: u16 }

// What has been learned from the phrases so far. Each dead end takes the place of an older one.
pub type Filler {
  dead_ends: List<DeadEnd> = [],
  dead_end_count: Size = 0,
  phrases: Phrases? = none,
}

const remembered_dead_ends = 2048

// The ways that haven't been offered yet are a tree, which grows as it's walked. A branch is cut
// off once it has no way left to offer. Its children are branches[first..end], and `first` is 0
// until it has been taken.
data Branch { option: Option, first: u32 = 0, end: u32 = 0 }

// How often a figure has been called in the way that's being walked, and in the earlier ones.
data Uses { here: u16 = 0, earlier: u32 = 0 }

// `path` has the branches that the walk has taken, from the root at 0, and `left` is how many of
// the phrase's `beats` it has yet to fill.
type Tree {
  branches: List<Branch>,
  uses: List<Uses>,
  path: List<Size>,
  trail: Trail,
  beats: Size,
  left: Int,
}

pub fn Filler.new() -> Filler { Filler {} }

// Returns `count` different ways of exactly that many beats, or all of them if there are fewer.
pub fn Filler.ways(
  edit self,
  graph: Graph,
  edit distances: Distances,
  start: State,
  beats: u16,
  count: Size,
) -> List<List<Option>> {
  require count > 0
  proved require distances.is_sound(graph)
  claim distances.is_sound(graph)

  if beats % graph.unit != 0 or not distances.may_be_within(start, beats) { return [] }
  if beats == 0 { return [[]] }

  @dead_ends.grow_to(remembered_dead_ends, DeadEnd { state: start, beats: 0 })
  if edit @phrases is some(phrases) { phrases.cover(beats) }

  var tree = Tree.new(graph, start, beats), found = List<List<Option>>()
  while found.size < count and @walk_home(graph, edit distances, edit tree) {
    invariant distances.is_sound(graph)

    found.push(tree.take_way())
  }

  found
}

// Walks from the root to the end of a way, or returns false if there's none left.
simd fn Filler.walk_home(
  edit self,
  graph: Graph,
  edit distances: Distances,
  edit tree: Tree,
) -> Bool {
  proved require distances.is_sound(graph)
  claim distances.is_sound(graph)

  old_size = tree.branches.size
  while tree.left > 0 {
    invariant distances.is_sound(graph)

    at = tree.path[tree.path.size - 1]
    if tree.branches[at].first == 0 { @sprout(graph, distances, edit tree, at) }

    Branch { option, first, end } = tree.branches[at]
    if first < end {
      tree.advance(tree.freshest(first, end))
      continue
    }

    if at == 0 { return false }

    // A branch that had children before this walk isn't a dead end. Its ways have been offered.
    if first >= old_size {
      tree.branches.truncate(first)
      @note(
        graph,
        edit distances,
        DeadEnd { state: option.next, beats: u16(tree.left) },
        tree.beats,
      )
    }

    tree.cut(tree.retreat())
  }

  true
}

// Enough dead ends pay for a larger distance table, and after that for the phrase table.
inline fn Filler.note(
  edit self,
  graph: Graph,
  edit distances: Distances,
  dead_end: DeadEnd,
  phrase_beats: Size,
) {
  proved require distances.is_sound(graph)
  claim distances.is_sound(graph)

  @dead_ends[dead_end.slot()] = dead_end
  if not distances.is_finished() {
    (start, end) = graph.links_from(dead_end.state)
    _ = distances.charge(graph, end - start + 1)
    return
  }

  @dead_end_count += 1
  if @phrases is none and @dead_end_count > distances.size(graph) {
    var phrases = Phrases.new(graph, distances)
    phrases.cover(phrase_beats)
    @phrases = phrases
  }
}

// Gives the branch a child for each figure that might lead home in the beats that are left.
inline fn Filler.sprout(self, graph: Graph, distances: Distances, edit tree: Tree, at: Size) {
  here = DeadEnd { state: tree.branches[at].option.next, beats: u16(tree.left) }
  tree.branches[at].first = u32(tree.branches.size)
  if @dead_ends[here.slot()] != here {
    for option in Options(graph, distances, here.state) {
      rest = Int(here.beats) - option.beats
      if not distances.may_be_within(option.next, rest) { continue }
      if @phrases is some(phrases) and not phrases.fits(option.next, rest) { continue }
      tree.branches.push(Branch { option })
    }
  }

  tree.branches[at].end = u32(tree.branches.size)
}

inline fn DeadEnd.slot(self) -> Size {
  states.slot_for(@state.position_key() ^ (u64(@beats) << 48), remembered_dead_ends)
}

fn Tree.new(graph: Graph, start: State, beats: u16) -> Tree {
  var trail = Trail.new(beats / 4)
  trail.push(start)
  root = Branch { option: Option { next: start, lesson: 0, beats: 0 } }
  Tree {
    branches: [root],
    uses: List.filled(graph.lesson_count, Uses {}),
    path: [0],
    trail,
    beats,
    left: beats,
  }
}

// What matters most is not to repeat a figure in this way, then to go somewhere new, and then to
// differ from the earlier ways.
inline fn Tree.freshest(self, first: Size, end: Size) -> Size {
  if end - first == 1 { return first }
  place = @branches[first..end].find_min_by(branch => {
    Option { next, lesson, .. } = branch.option
    staleness = 2 * Int(@uses[lesson].here) + Int(@trail.last_visit(next) is not none)
    (staleness, (u64(@uses[lesson].earlier) << 32) | u64(lesson))
  })

  first + (place else panic("there's a branch to choose"))
}

inline fn Tree.advance(edit self, to: Size) {
  option = @branches[to].option
  @path.push(to)
  @trail.push(option.next)
  @uses[option.lesson].here += 1
  @left -= option.beats
}

// Goes back one figure, and returns the branch that it has left.
inline fn Tree.retreat(edit self) -> Size {
  from = @path.pop() else panic("the path begins at the root")
  option = @branches[from].option
  _ = @trail.pop()
  @uses[option.lesson].here -= 1
  @left += option.beats
  from
}

// Removes a child of the branch that the walk is at.
inline fn Tree.cut(edit self, child: Size) {
  parent = @path[@path.size - 1]
  @branches[parent].end -= 1
  @branches[child] = @branches[@branches[parent].end]
}

// Returns the way that has been walked, and goes back to the root. Cutting off its last figure is
// enough, since a later walk backs out of any branch that's left empty.
fn Tree.take_way(edit self) -> List<Option> {
  way = @path[1..].map(at => @branches[at].option)
  for option in way { @uses[option.lesson].earlier += 1 }
  @cut(@retreat())
  while @path.size > 1 { _ = @retreat() }
  way
}
