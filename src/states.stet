// The graph that the tables are built on. A state is a formation, which includes the facings, the
// last hand used, and an arrangement. The states with one formation and one hand are a block, and a
// figure links whole blocks, so the graph is never stored state by state.
//
// No block is needed for "no hand yet". A way from there begins with the left hand, with the right
// or has neither, so it's also a way from one of the other two.
import ./book { Book }
import ./figure { Figure, Hand, Position }
import ./rank { Packed, Placings, Rank }
import ./referee { Floor }

pub type LastHand = left | right | neither

pub data State { formation: u32, last_hand: LastHand, arrangement: Packed }

pub fn State.of(floor: Floor) -> State {
  State {
    formation: u32(floor.position.formation),
    last_hand: last_hand_of(floor.last_hand),
    arrangement: rank.pack(floor.position.dancers),
  }
}

pub fn State.position(self) -> Position {
  Position { formation: @formation, dancers: rank.unpack(@arrangement) }
}

// Two states have the same key if they differ only in the last hand.
pub inline fn State.position_key(self) -> u64 { (u64(@formation) << 24) | u64(@arrangement) }

// Scatters keys evenly over a table of that size.
pub inline fn slot_for(key: u64, size: Size) -> Size {
  Int((key *% 0x9e37_79b9_7f4a_7c15).mul_high(u64(size)))
}

// Returns what `look` finds at this state's block and rank. If no hand has been used, it looks in
// both of the formation's blocks, and returns the lower.
pub inline fn State.lowest(self, look: fn(Size, Rank) -> Int) -> Int {
  (first, ranked) = (2 * Int(@formation), rank.rank_of(@arrangement))
  if @last_hand == :neither { return min(look(first, ranked), look(first + 1, ranked)) }
  look(first + Int(@last_hand), ranked)
}

// One move of a taught figure. `lesson` is the figure's place in the class's list, `to` is the
// formation that it ends in, and `last_hand` is the last that the figure itself uses.
pub data Link {
  barred: Placings,
  shuffle: Packed,
  undo: Packed,
  lesson: u32,
  to: u32,
  beats: u8,
  last_hand: LastHand,
}

// Returns the block that the link leads to from this one.
pub inline fn Link.block_after(self, block: Size) -> Size {
  2 * Int(@to) + Int(hands_after[Int(@last_hand)][block % 2])
}

// Returns the state after the link, given the arrangement that its shuffle makes.
pub inline fn Link.state_after(self, state: State, arrangement: Packed) -> State {
  State {
    formation: @to,
    last_hand: hands_after[Int(@last_hand)][Int(state.last_hand)],
    arrangement,
  }
}

// hands_after[the figure's][the one before it] is a table so that the hot loops don't branch.
const hands_after: [[LastHand; 3]; 3] = [
  [:left, :left, :left],
  [:right, :right, :right],
  [:left, :right, :neither],
]

pub const fan_size = 16

// Each formation has three runs of links: those that begin with the right hand, those with no
// hands, and those that begin with the left. So the ones that can follow either hand are together.
// Run n is links[starts[n]..starts[n + 1]].
//
// `shuffles` has the links' shuffles again, and `fan_size` spare, so that a vector can hold that
// many. Every link's beats are a multiple of `unit`, and at most `longest`.
pub type Graph {
  pub readonly links: List<Link>,
  pub readonly shuffles: List<Packed>,
  starts: List<Size>,
  pub readonly home: State,
  pub readonly lesson_count: Size,
  pub readonly unit: Size,
  pub readonly longest: Size,
}

pub fn Graph.new(book: Book, taught: [Size]) -> Graph {
  var starts = List<Size>.filled(3 * book.formations.size + 1, 0), unit = 0, longest = 0
  leads_home = formations_leading_home(book, taught)
  for number in taught {
    figure = book.figures[number]
    for move in figure.moves {
      starts[3 * move.from + run_of(figure) + 1] += Int(leads_home[move.to])
    }

    (unit, longest) = (unit.gcd(figure.beats), max(longest, figure.beats))
  }

  for run in 1..starts.size { starts[run] += starts[run - 1] }
  home = State.of(Floor { position: book.home, last_hand: none })
  links = links_in_runs(book, taught, leads_home, starts)
  Graph {
    shuffles: List.filled_by(links.size + fan_size, n => links.get(n)?.shuffle else rank.identity),
    links,
    starts,
    home,
    lesson_count: taught.size,
    unit: max(unit, 1),
    longest,
  }
}

pub inline fn Graph.block_count(self) -> Size { @starts.size / 3 * 2 }

pub fn Graph.home_blocks(self) -> [Size; 2] {
  [2 * Int(@home.formation), 2 * Int(@home.formation) + 1]
}

// Returns the links that lead out of the block.
pub inline fn Graph.exits(self, block: Size) -> [Link] {
  run = block + block / 2
  @links[@starts[run]..@starts[run + 2]]
}

// Returns the start and the end of the links that the state's formation and last hand allow.
pub inline fn Graph.links_from(self, state: State) -> (Size, Size) {
  first = 3 * Int(state.formation) + Int(state.last_hand == :right)
  end = 3 * Int(state.formation) + 3 - Int(state.last_hand == :left)
  (@starts[first], @starts[end])
}

// A move into any other formation is on no way home, and gets no link.
fn formations_leading_home(book: Book, taught: [Size]) -> List<Bool> {
  var leads_home = List.filled(book.formations.size, false), old_count = 0
  leads_home[book.home.formation] = true
  loop {
    count = leads_home.count(leads => leads)
    if count == old_count or count == leads_home.size { return leads_home }
    old_count = count
    for number in taught {
      for move in book.figures[number].moves { leads_home[move.from] |= leads_home[move.to] }
    }
  }
}

fn links_in_runs(book: Book, taught: [Size], leads_home: [Bool], starts: [Size]) -> List<Link> {
  blank = Link { barred: 0, shuffle: 0, undo: 0, lesson: 0, to: 0, beats: 0, last_hand: :neither }
  var links = List.filled(starts[starts.size - 1], blank), ends = starts.list()
  for lesson, number in taught {
    figure = book.figures[number]
    (run, last_hand) = (run_of(figure), last_hand_of(figure.hand_after(none)))
    for move in figure.moves {
      if not leads_home[move.to] { continue }
      shuffle = rank.shuffle_of(move.destinations)
      edit end = ends[3 * move.from + run]
      links[end] = Link {
        barred: rank.barred_by(move.allowed),
        shuffle,
        undo: rank.inverse(shuffle),
        lesson: u32(lesson),
        to: u32(move.to),
        beats: u8(figure.beats),
        last_hand,
      }

      end += 1
    }
  }

  links
}

fn run_of(figure: Figure) -> Size {
  first = figure.hands.first() else return 1
  if first == :right { 0 } else { 2 }
}

fn last_hand_of(hand: Hand?) -> LastHand {
  match hand {
    some(:left) => :left
    some(:right) => :right
    none => :neither
  }
}
