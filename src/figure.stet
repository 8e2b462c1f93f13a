// What a figure does to the dancers, written plainly. The tables do the same with packed
// arrangements.
import ./dancer { Arrangement, Dancer, Group, is_in }
import ./picture { SpotNumber, dancer_count }

pub type Hand = left | right

pub const max_figure_beats = 255

pub type FigureBeats = Int where 1 <= it <= max_figure_beats

// `formation` is a place in the book's list, and settles where the spots are and which way they
// face.
pub data Position { formation: Size, dancers: Arrangement }

// Says where the dancer on each spot goes. No two go to the same spot, so none is left empty.
pub type Destinations = [SpotNumber; dancer_count]
  where every i in 0..dancer_count {
    every j in 0..i { it[i] != it[j] }
  }

// One way to dance a figure, from one formation that's turned one way. The dancer on spot i has to
// be in allowed[i], and goes to spot destinations[i] of the new formation.
pub data Move { from: Size, to: Size, allowed: [Group; dancer_count], destinations: Destinations }

// `hands` lists the hands that the figure uses, in order.
pub type Figure {
  pub name: Text,
  pub beats: FigureBeats,
  pub hands: List<Hand>,
  pub readonly moves: List<Move>,
}
  // Its name never leaves the dancers with two different things to do.
  claim every a in @moves {
    every b in @moves { agree(a, b) }
  }

// Wherever both moves are allowed, they do the same thing.
pub spec fn agree(a: Move, b: Move) -> Bool {
  every position: Position {
    if a.allows(position) and b.allows(position) {
      a.to == b.to and a.destinations == b.destinations
    }
  }
}

// It has no moves yet, and room for that many.
pub fn Figure.new(
  take name: Text,
  beats: FigureBeats,
  take hands: List<Hand>,
  room: Size,
) -> Figure {
  var moves = List<Move>()
  moves.reserve_exact(room)
  Figure { name, beats, hands, moves }
}

pub spec fn leads(move: Move, from: Position, to: Position) -> Bool {
  from.formation == move.from and to.formation == move.to and every spot in 0..dancer_count {
    is_in(move.allowed[spot], from.dancers[spot])
      and to.dancers[move.destinations[spot]] == from.dancers[spot]
  }
}

// A move leaves the dancers in just one position.
proof fn leads_to_one(move: Move, from: Position, a: Position, b: Position) {
  require leads(move, from, a), leads(move, from, b)
  claim a == b

  dancer.everyone_has_a_spot(move.destinations)
}

pub fn Move.allows(self, position: Position) -> Bool {
  claim result
    == (position.formation == @from
      and every spot in 0..dancer_count { is_in(@allowed[spot], position.dancers[spot]) })

  if position.formation != @from { return false }
  for spot in 0..dancer_count {
    if not is_in(@allowed[spot], position.dancers[spot]) { return false }
  }

  true
}

// Returns where the figure leaves the dancers, or none if it can't start from this position.
pub fn Figure.dance(self, position: Position) -> Position? {
  claim (result is none) == every move in @moves { not move.allows(position) }
  claim if result is some(after) {
    every move in @moves {
      if move.allows(position) { leads(move, position, after) }
    }
  }

  claim every move in @moves {
    every after: Position {
      if leads(move, position, after) { result == after }
    }
  } by {
    if result is some(found) { leads_to_one(move, position, found, after) }
  }

  move = try @moves.first_where(move => move.allows(position))
  var dancers: [Dancer; dancer_count] = position.dancers
  for spot in 0..dancer_count { dancers[move.destinations[spot]] = position.dancers[spot] }
  Position { formation: move.to, dancers }
}

// A figure without hands leaves no last hand, so either may come next.
pub fn Figure.last_hand(self) -> Hand? { @hands.last() }

// The figure already has a move that does something else from some position that this one allows.
pub data Ambiguous {}

pub fn Figure.add_move(edit self, move: Move) {
  claim if succeeds {
    @moves == if (old @moves).has(move) { old @moves } else { old @moves + [move] }
  }

  claim if fails {
    self == old self and any other in @moves { differ(other, move) }
  }

  if @moves.any(other => other.conflicts_with(move)) { fail Ambiguous {} }
  @moves.push_unique(move)
}

// The moves start from one formation, and do different things.
spec fn differ(a: Move, b: Move) -> Bool {
  a.from == b.from and (a.to != b.to or a.destinations != b.destinations)
}

fn Move.conflicts_with(self, other: Move) -> Bool {
  claim if result { differ(self, other) } else { agree(self, other) }

  if @from != other.from { return false }
  if @to == other.to and @destinations == other.destinations { return false }

  var allowed_by_both = @allowed
  for spot in 0..dancer_count { allowed_by_both[spot] &= other.allowed[spot] }
  dancer.can_fill(allowed_by_both)
}
