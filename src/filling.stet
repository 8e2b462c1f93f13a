// Reads ways of an exact length out of the phrase table. The table rules out every dead end, so
// each way is one walk with no backtracking, and is free to choose the figures that give most
// variety.
import ./book { Book }
import ./figure { Position }
import ./options { Option, options_from }
import ./phrase { Phrases }
import ./referee { Floor, Way }
import ./states { State }

// The ways that haven't been offered yet are a tree, which grows as it's walked. A branch is cut
// off once every way through it has been offered. `node` is none until the branch is first taken.
data Branch { option: Option, node: Size? }

// nodes[0] is the root. uses[figure] counts that figure's calls in all the ways so far.
type Tree { nodes: List<List<Branch>>, uses: List<Int> }

// Returns `count` different ways of exactly that many beats, or all of them if there are fewer. The
// table has to cover that length.
pub fn ways(
  book: Book,
  taught: [Size],
  phrases: Phrases,
  start: Floor,
  beats: Size,
  count: Size,
) -> List<Way> {
  require count > 0

  if beats == 0 {
    return if start.position == book.home { [[]] } else { [] }
  }

  root = branches_from(book, taught, phrases, start, beats)
  var tree = Tree { nodes: [root], uses: List.filled(book.figures.size, 0) }
  var found = List<Way>()
  while found.size < count and not tree.nodes[0].is_empty() {
    found.push(tree.take_way(book, taught, phrases, start, beats))
  }

  found
}

fn branches_from(
  book: Book,
  taught: [Size],
  phrases: Phrases,
  floor: Floor,
  beats: Size,
) -> List<Branch> {
  options_from(book, taught, floor).filter_map(option => {
    rest = try Size.of(beats - option.beats)
    if not phrases.fits(State.of(option.next), rest) { return none }
    Branch { option, node: none }
  })
}

// Walks from the root to home, and removes that way from the tree.
fn Tree.take_way(
  edit self,
  book: Book,
  taught: [Size],
  phrases: Phrases,
  start: Floor,
  beats: Size,
) -> Way {
  var way: Way = [], trail = List<(Size, Size)>(), node: Size = 0, left: Size = beats
  var uses_here = List.filled(book.figures.size, 0), seen = Set.of([start.position])
  while left > 0 {
    choice = @nodes[node].find_min_by(branch => staleness(branch.option, uses_here, @uses, seen))
      else panic("a floor that fits the phrase has a figure that does")
    option = @nodes[node][choice].option
    way.push(option.step())
    trail.push((node, choice))
    uses_here[option.figure] += 1
    @uses[option.figure] += 1
    seen.add(option.next.position)
    left -= option.beats

    if @nodes[node][choice].node is some(child) {
      node = child
    } else {
      @nodes[node][choice].node = @nodes.size
      node = @nodes.size
      @nodes.push(branches_from(book, taught, phrases, option.next, left))
    }
  }

  for (parent, choice) in reverse trail {
    @nodes[parent].remove(choice)
    if not @nodes[parent].is_empty() { break }
  }

  way
}

// The lowest is chosen. What matters most is not to repeat a figure in this way, then to go
// somewhere new, and then to differ from the earlier ways.
fn staleness(
  option: Option,
  uses_here: [Int],
  uses: [Int],
  seen: Set<Position>,
) -> (Int, Bool, Int) {
  (uses_here[option.figure], seen.has(option.next.position), uses[option.figure])
}
