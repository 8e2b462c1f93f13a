// What a figure does to the dancers, written plainly. The tables do the same with packed
// arrangements.
import ./dancer { Arrangement, Dancer, Group, is_in }
import ./picture { SpotNumber, dancer_count }

pub type Hand = left | right

pub const max_figure_beats = 255

pub type FigureBeats = Int where 1 <= it <= max_figure_beats

// `formation` is a place in the book's list, and settles where the spots are and which way they
// face.
pub data Position { formation: Size, dancers: Arrangement }

// Says where the dancer on each spot goes. No two go to the same spot, so none is left empty.
pub type Destinations = [SpotNumber; dancer_count]
  where every i in 0..dancer_count {
    every j in 0..i { it[i] != it[j] }
  }

// One way to dance a figure, from one formation that's turned one way. The dancer on spot i has to
// be in allowed[i], and goes to spot destinations[i] of the new formation.
pub data Move { from: Size, to: Size, allowed: [Group; dancer_count], destinations: Destinations }

// `hands` lists the hands that the figure uses, in order.
pub data Figure { name: Text, beats: FigureBeats, hands: List<Hand>, moves: List<Move> }

pub fn Move.allows(self, position: Position) -> Bool {
  claim result
    == (position.formation == @from
      and every spot in 0..dancer_count { is_in(@allowed[spot], position.dancers[spot]) })

  if position.formation != @from { return false }
  for spot in 0..dancer_count {
    if not is_in(@allowed[spot], position.dancers[spot]) { return false }
  }

  true
}

// Returns where the figure leaves the dancers, or none if it can't start from this position.
pub fn Figure.dance(self, position: Position) -> Position? {
  move = try @moves.first_where(move => move.allows(position))
  var dancers: [Dancer; dancer_count] = position.dancers
  for spot in 0..dancer_count { dancers[move.destinations[spot]] = position.dancers[spot] }
  Position { formation: move.to, dancers }
}

pub fn Figure.can_follow(self, last_hand: Hand?) -> Bool {
  last_hand is none or @hands.first() != last_hand
}

// A figure without hands leaves the last hand as it was.
pub fn Figure.hand_after(self, last_hand: Hand?) -> Hand? {
  if @hands.last() is some(hand) { hand } else { last_hand }
}

// The figure already has a move that does something else from some position that this one allows.
pub data Ambiguous {}

pub fn Figure.add_move(edit self, move: Move) {
  if @moves.any(other => other.conflicts_with(move)) { fail Ambiguous {} }
  @moves.push_unique(move)
}

fn Move.conflicts_with(self, other: Move) -> Bool {
  if @from != other.from { return false }
  if @to == other.to and @destinations == other.destinations { return false }

  var allowed_by_both = @allowed
  for spot in 0..dancer_count { allowed_by_both[spot] &= other.allowed[spot] }
  dancer.can_fill(allowed_by_both)
}
