// The graph that the tables are built on. A state is a formation, which includes the facings, the
// last hand used, and the rank of an arrangement. The states with one formation and one hand are a
// block, and a figure links whole blocks, so the graph is never stored state by state.
//
// No block is needed for "no hand yet". A way from there begins with the left hand, with the right
// or has neither, so it's also a way from one of the other two.
import ./book { Book }
import ./dancer
import ./figure { FigureBeats, Hand, Move, Position }
import ./picture { dancer_count }
import ./rank { Rank, Shuffle }

pub data State { block: Size, rank: Rank }

// A step backward. `undo` gives the rank in block `from` that the figure started at.
pub data Link { from: Size, beats: FigureBeats, undo: Shuffle }

// arrivals[block] has a link for each taught move that ends in that block.
pub data Graph { arrivals: List<List<Link>>, home: List<State> }

pub fn Graph.new(book: Book, taught: [Size]) -> Graph {
  var arrivals = List.filled_by(2 * book.formations.size, _ => List<Link>())
  for number in taught {
    figure = book.figures[number]
    for move in figure.moves {
      undo = reversed(move)
      for before in Hand.all {
        if not figure.can_follow(before) { continue }
        after = figure.hand_after(before) else panic("a figure never forgets the last hand")
        link = Link { from: block_of(move.from, before), beats: figure.beats, undo }
        arrivals[block_of(move.to, after)].push(link)
      }
    }
  }

  Graph { arrivals, home: states_of(book.home, none) }
}

// Returns the state for that last hand, or both states if there's none.
pub fn states_of(position: Position, last_hand: Hand?) -> List<State> {
  ranked = rank.rank_of(rank.pack(position.dancers))
  Hand.all
    .filter(hand => last_hand is none or last_hand == hand)
    .map(hand => State { block: block_of(position.formation, hand), rank: ranked })
}

fn block_of(formation: Size, last_hand: Hand) -> Size { 2 * formation + Int(last_hand) }

fn reversed(move: Move) -> Shuffle {
  var origins = copy move.destinations, allowed = [dancer.everyone; dancer_count]
  for spot in 0..dancer_count {
    origins[move.destinations[spot]] = spot
    allowed[move.destinations[spot]] = move.allowed[spot]
  }

  Shuffle.new(origins, allowed)
}
