// The graph that the tables are built on. A state is a formation, which includes the facings, the
// last hand used, and an arrangement. The states with one formation and one hand are a block, and a
// figure links whole blocks, so the graph is never stored state by state.
//
// A formation has three blocks, since there's no last hand at first, or after a figure without
// hands.
part proofs/states

import ./book { Book }
import ./dancer { Arrangement }
import ./figure { Figure, Hand, Move, Position, leads, max_figure_beats }
import ./multiples { is_multiple }
import ./music { Strain, fits_before }
import ./question { Floor }
import ./rank { Packed, Placings, Rank, is_free, is_one_to_one, moved, nth, ranked, unranked }
import ./referee { Step, Way, is_way }

pub type LastHand = left | right | neither

pub data State { formation: u32, last_hand: LastHand, arrangement: Packed }

pub fn State.of(floor: Floor) -> State {
  claim floor.position.formation <= u32.max_value(), result == state_of(floor)

  State {
    formation: u32(floor.position.formation),
    last_hand: last_hand_of(floor.last_hand),
    arrangement: rank.pack(floor.position.dancers),
  }
}

pub fn State.position(self) -> Position {
  Position { formation: @formation, dancers: rank.unpack(@arrangement) }
}

// Two states have the same key if they differ only in the last hand.
pub inline fn State.position_key(self) -> u64 { (u64(@formation) << 24) | u64(@arrangement) }

// Scatters keys evenly over a table of that size.
pub inline fn slot_for(key: u64, size: Size) -> Size {
  Int((key *% 0x9e37_79b9_7f4a_7c15).mul_high(u64(size)))
}

pub inline fn State.block(self) -> Size { 3 * Int(@formation) + Int(@last_hand) }

// One move of a taught figure. `lesson` is the figure's place in the class's list, `to` is the
// formation that it ends in, and `last_hand` is the last that the figure itself uses.
pub type Link {
  pub readonly barred: Placings,
  pub readonly shuffle: Packed,
  pub readonly undo: Packed,
  pub readonly lesson: u32,
  pub readonly to: u32,
  pub readonly beats: u8,
  pub readonly last_hand: LastHand,
}
  claim @beats > 0, is_one_to_one(@shuffle), @undo == rank.inverse(@shuffle)

// Returns the block that the link leads to, whichever hand came before it.
pub inline fn Link.next_block(self) -> Size { 3 * Int(@to) + Int(@last_hand) }

// Returns the state after the link, given the arrangement that its shuffle makes.
pub inline fn Link.state_after(self, arrangement: Packed) -> State {
  State { formation: @to, last_hand: @last_hand, arrangement }
}

pub const fan_size = 16

// Each formation has three runs of links: those that begin with the right hand, those with no
// hands, and those that begin with the left. So the ones that can follow either hand are together.
// Run n is links[starts[n]..starts[n + 1]].
//
// `shuffles` has the links' shuffles again, and `fan_size` spare, so that a vector can hold that
// many. Every link's beats are a multiple of `unit`, and at most `longest`.
pub type Graph {
  pub readonly links: List<Link>,
  pub readonly shuffles: List<Packed>,
  starts: List<Size>,
  pub readonly home: State,
  pub readonly lesson_count: Size,
  pub readonly unit: Size,
  pub readonly longest: Size,
}
  claim @starts.size % 3 == 1, @home.formation < @starts.size / 3, is_one_to_one(@home.arrangement)
  claim @unit > 0, @longest <= max_figure_beats
  claim are_runs(@starts, @links.size), links_fit(@links, @starts, @unit, @longest)
  claim lessons_agree(@links, @starts), are_shuffles_of(@shuffles, @links)

// The state with that block and rank has a way home in exactly that many beats. Every table is
// proved to account for all such ways.
pub spec fn Graph.gets_home(self, block: Int, rank: Rank, beats: Int) -> Bool {
  opaque

  decreases beats
  claim if result { 0 <= block < @blocks() and beats >= 0 }

  if beats <= 0 { return beats == 0 and @is_home(block, rank) }
  any link in @exits_of(block) {
    is_free(unranked(rank), link.barred)
      and @gets_home(link.next_block(), moved(rank, link.shuffle), beats - link.beats)
  }
}

// So it does, by a way that fits the music if it ends with a strain.
pub spec fn Graph.gets_home_in_time(
  self,
  block: Int,
  rank: Rank,
  beats: Int,
  strain: Strain,
) -> Bool {
  opaque

  decreases beats
  claim if result { 0 <= block < @blocks() and beats >= 0 }

  if beats <= 0 { return beats == 0 and @is_home(block, rank) }
  any link in @exits_of(block) {
    rest = beats - link.beats
    is_free(unranked(rank), link.barred)
      and fits_before(strain, link.beats, rest)
      and @gets_home_in_time(link.next_block(), moved(rank, link.shuffle), rest, strain)
  }
}

pub spec fn Graph.is_home(self, block: Int, rank: Rank) -> Bool {
  0 <= block - 3 * Int(@home.formation) <= 2 and rank == ranked(@home.arrangement)
}

pub spec fn Graph.has_way(self, state: State, beats: Int) -> Bool {
  opaque

  claim not result or beats >= 0

  is_one_to_one(state.arrangement) and @gets_home(state.block(), ranked(state.arrangement), beats)
}

pub spec fn Graph.has_way_in_time(self, state: State, beats: Int, strain: Strain) -> Bool {
  opaque
  @gets_home_in_time(state.block(), ranked(state.arrangement), beats, strain)
}

// Every way that obeys the rules is in the graph, and each link has its figure's beats.
pub spec fn Graph.covers(self, book: Book, taught: [Size]) -> Bool {
  opaque
  @has_beats_of(book, taught) and every start: Floor {
    every way: Way {
      if is_way(book, taught, start, way) { @follows(book, start, way) }
    }
  }
}

// The graph has a way of the same length, and one in time with any strain that this way fits.
pub spec fn Graph.follows(self, book: Book, start: Floor, way: [Step]) -> Bool {
  if start.position.formation > u32.max_value() { return true }
  beats = referee.length(book, way)
  @has_way(state_of(start), beats) and every strain: Strain {
    if referee.fits_from_end(book, strain, way) { @has_way_in_time(state_of(start), beats, strain) }
  }
}

pub fn Graph.new(book: Book, taught: [Size]) -> Graph {
  claim result.covers(book, taught)

  var starts = List<Size>.filled(3 * book.formations.size + 1, 0), unit = 0, longest = 0
  leads_home = formations_leading_home(book, taught)
  for done, number in taught {
    figure = book.figures[number]
    proof beats_still_fit(book, taught[..done], unit, longest, figure.beats)
    for move in figure.moves {
      starts[3 * move.from + run_of(figure) + 1] += Int(leads_home[move.to])
    }

    (unit, longest) = (unit.gcd(figure.beats), max(longest, figure.beats))
  }

  for run in 1..starts.size {
    invariant every i in 0..run {
      every j in 0..i { starts[j] <= starts[i] }
    }

    starts[run] += starts[run - 1]
  }

  home = State.of(Floor { position: book.home, last_hand: none })
  links = links_in_runs(book, taught, leads_home, starts)
  proof links_are_sound(links, starts, book, taught, max(unit, 1), longest)
  graph = Graph {
    shuffles: List.filled_by(links.size + fan_size, n => links.get(n)?.shuffle else rank.identity),
    links,
    starts,
    home,
    lesson_count: taught.size,
    unit: max(unit, 1),
    longest,
  }

  proof beats_are_the_books(graph, book, taught)
  proof covers_every_way(graph, book, taught, leads_home)
  graph
}

pub spec fn Graph.blocks(self) -> Int { @starts.size - 1 }

pub inline fn Graph.block_count(self) -> Size { @starts.size - 1 }

pub fn Graph.home_blocks(self) -> [Size; 3] {
  first = 3 * Int(@home.formation)
  [first, first + 1, first + 2]
}

// Returns the links that lead out of the block.
pub inline fn Graph.exits(self, block: Size) -> [Link] {
  claim result == @exits_of(block)

  @links[@starts[first_run(block)]..@starts[end_run(block)]]
}

pub spec fn Graph.exits_of(self, block: Int) -> [Link] {
  opaque

  claim result.is_empty() or 0 <= block < @blocks()
  claim every link in result {
    link.to < @blocks() / 3 and link.beats <= @longest and is_multiple(link.beats, @unit)
  }

  if not 0 <= block < @blocks() { return [] }
  @links[@starts[first_run(block)]..@starts[end_run(block)]]
}

// After the right hand, a formation's first run is left out, and after the left, its last.
inline fn first_run(block: Size) -> Size { block / 3 * 3 + Int(block % 3 == Int(LastHand.right)) }

inline fn end_run(block: Size) -> Int { block / 3 * 3 + 3 - Int(block % 3 == Int(LastHand.left)) }

// Returns the start and the end of the links that the state's formation and last hand allow.
pub inline fn Graph.links_from(self, state: State) -> (Size, Size) {
  claim result.0 == @first_from(state), result.1 == @end_from(state)

  first = 3 * Int(state.formation) + Int(state.last_hand == :right)
  end = 3 * Int(state.formation) + 3 - Int(state.last_hand == :left)
  (@starts[first], @starts[end])
}

// A move into any other formation is on no way home, and gets no link.
fn formations_leading_home(book: Book, taught: [Size]) -> List<Bool> {
  claim result.size == book.formations.size, is_set(result, book.home.formation)
  claim every number in taught { passes_back(result, moves_of(book, number)) }

  var leads_home = List.filled(book.formations.size, false), old_count = 0
  leads_home[book.home.formation] = true
  loop {
    invariant if leads_home.count(flag => flag) == old_count {
      every number in taught { passes_back(leads_home, moves_of(book, number)) }
    }

    count = leads_home.count(flag => flag)
    if count == old_count or count == leads_home.size { return leads_home }
    old_count = count
    spec before = leads_home
    for done, number in taught {
      invariant leads_home.count(flag => flag) >= old_count
      invariant if leads_home.count(flag => flag) == old_count {
        leads_home == before
          and every earlier in taught[..done] { passes_back(before, moves_of(book, earlier)) }
      }

      for at, move in book.figures[number].moves {
        invariant if leads_home.count(flag => flag) == old_count {
          leads_home == before
            and passes_back(before, moves_of(book, number)[..at])
            and every earlier in taught[..done] { passes_back(before, moves_of(book, earlier)) }
        }

        leads_home[move.from] |= leads_home[move.to]
      }
    }
  }
}

fn links_in_runs(book: Book, taught: [Size], leads_home: [Bool], starts: [Size]) -> List<Link> {
  proved require leads_home.size == book.formations.size
  proved require starts.size > 0, are_runs(starts, starts[starts.size - 1])
  claim result.size == starts[starts.size - 1]
  claim come_from_moves(result, starts, starts[1..], book, taught)
  claim every number in taught {
    has_links(result, starts, starts[1..], book, number, moves_of(book, number), leads_home)
  }

  var links = List.filled(starts[starts.size - 1], Link.blank())
  var ends = starts[..starts.size - 1].list()
  for lesson, number in taught {
    invariant links.size == starts[starts.size - 1], are_ends(starts, ends)
    invariant come_from_moves(links, starts, ends, book, taught)
    invariant every earlier in taught[..lesson] {
      has_links(links, starts, ends, book, earlier, moves_of(book, earlier), leads_home)
    }

    figure = book.figures[number]
    for done, move in figure.moves {
      invariant links.size == starts[starts.size - 1], are_ends(starts, ends)
      invariant come_from_moves(links, starts, ends, book, taught)
      invariant every earlier in taught[..lesson] {
        has_links(links, starts, ends, book, earlier, moves_of(book, earlier), leads_home)
      }

      invariant has_links(links, starts, ends, book, number, figure.moves[..done], leads_home)

      if not leads_home[move.to] { continue }
      run = 3 * move.from + run_of(figure)
      if ends[run] == starts[run + 1] { panic("each link has been counted") }
      link = Link.of(figure, u32(lesson), move)
      spec (old_links, old_ends) = (links, ends)
      links[ends[run]] = link
      ends[run] += 1
      proof link_is_added(
        old_links, links, starts, old_ends, ends, run, link, book, taught, leads_home,
      )
    }
  }

  if ends != starts[1..] { panic("each link that was counted has been made") }
  links
}

inline fn Link.of(figure: Figure, lesson: u32, move: Move) -> Link {
  claim result.lesson == lesson, result.stands_for(figure, move)

  shuffle = rank.shuffle_of(move.destinations)
  Link {
    barred: rank.barred_by(move.allowed),
    shuffle,
    undo: rank.inverse(shuffle),
    lesson,
    to: u32(move.to),
    beats: u8(figure.beats),
    last_hand: last_hand_of(figure.last_hand()),
  }
}

fn Link.blank() -> Link {
  shuffle = rank.identity
  Link {
    barred: 0,
    shuffle,
    undo: rank.inverse(shuffle),
    lesson: 0,
    to: 0,
    beats: 1,
    last_hand: :neither,
  }
}

fn run_of(figure: Figure) -> Size {
  first = figure.hands.first() else return 1
  if first == :right { 0 } else { 2 }
}

fn last_hand_of(hand: Hand?) -> LastHand {
  match hand {
    some(:left) => :left
    some(:right) => :right
    none => :neither
  }
}
