// Checks a way home against the rules, straight from the book. It trusts nothing that the tables
// say, so a slip in them can't reach the teacher as a wrong sequence.
part proofs/referee

import ./book { Book }
import ./figure { Figure, Hand, Move, Position, leads }
import ./music { Strain, fits_before, max_fitting_beats }
import ./picture { dancer_count }
import ./question { Floor, Question }

// A figure, by its place in the book, and where it leaves the dancers.
pub data Step { figure: Size, after: Position }

pub type Way = List<Step>

pub spec fn obeys_rules(book: Book, taught: [Size], question: Question, way: [Step]) -> Bool {
  start = question.floor
  (every step in way { step.figure < book.figures.size and taught.has(step.figure) })
    and (every i in 0..way.size {
      any move in moves_of(book, way[i]) { leads(move, before(start, way, i), way[i].after) }
    })
    and before(start, way, way.size) == book.home
    and (every i in 0..way.size {
      alternates(held(hand_before(book, start, way, i)) + hands_of(book, way[i]))
    })
    and (if question.phrase is some(beats) { length(book, way) == beats })
    and (if start.strain is some(strain) { fits_music(book, strain, start.count, way) })
    and begins_as_chosen(question, way)
}

pub spec fn begins_as_chosen(question: Question, way: [Step]) -> Bool {
  if question.first is some(chosen) { way.size > 0 and way[0].figure == chosen }
}

spec fn fits_music(book: Book, strain: Strain, count: Int, way: [Step]) -> Bool {
  (every i, step in way {
    is_in_time(strain, count + length(book, way[..i]), beats_of(book, step))
  })
    and (count + length(book, way)) % strain == 0
    and length(book, way) <= 1024
}

// A figure that follows this count has its first and last beats in one strain, or fills whole ones.
spec fn is_in_time(strain: Strain, count: Int, beats: Int) -> Bool {
  count / strain == (count + beats - 1) / strain
    or (count % strain == 0 and (count + beats) % strain == 0)
}

// However the rule is worded, no strain ends partway through a figure that's short enough for one.
pub proof fn no_figure_runs_over(
  book: Book,
  taught: [Size],
  question: Question,
  way: [Step],
  i: Int,
) {
  require obeys_rules(book, taught, question, way), 0 <= i < way.size

  spec (count, beats) = (question.floor.count + length(book, way[..i]), beats_of(book, way[i]))
  claim if question.floor.strain is some(strain) and beats <= strain {
    every beat in count + 1..count + beats { beat % strain != 0 }
  }
}

pub spec fn length(book: Book, way: [Step]) -> Int { way.sum(step => beats_of(book, step)) }

spec fn before(start: Floor, way: [Step], i: Int) -> Position {
  if way.get(i - 1) is some(step) { step.after } else { start.position }
}

// Only the figure directly before counts, so there's none after one without hands.
spec fn hand_before(book: Book, start: Floor, way: [Step], i: Int) -> Hand? {
  if way.get(i - 1) is some(step) { hands_of(book, step).last() } else { start.last_hand }
}

spec fn held(last_hand: Hand?) -> [Hand] {
  if last_hand is some(hand) { [hand] } else { [] }
}

spec fn moves_of(book: Book, step: Step) -> [Move] {
  if book.figures.get(step.figure) is some(figure) { figure.moves } else { [] }
}

spec fn hands_of(book: Book, step: Step) -> [Hand] {
  if book.figures.get(step.figure) is some(figure) { figure.hands } else { [] }
}

spec fn beats_of(book: Book, step: Step) -> Int {
  if book.figures.get(step.figure) is some(figure) { figure.beats } else { 0 }
}

spec fn alternates(hands: [Hand]) -> Bool {
  every i in 1..hands.size { hands[i - 1] != hands[i] }
}

pub fn approves(book: Book, taught: [Size], question: Question, way: [Step]) -> Bool {
  claim result == obeys_rules(book, taught, question, way)

  Question { floor: start, phrase, first } = question
  way.all(step => step.figure < book.figures.size and taught.has(step.figure))
    and dances_home(book, start, way)
    and changes_hands(book, start, way)
    and (phrase is none or phrase == total_beats(book, way))
    and (first is none or first == way.first()?.figure)
    and if start.strain is some(strain) { keeps_time(book, strain, start.count, way) } else { true }
}

pub fn total_beats(book: Book, way: [Step]) -> Int {
  require way.all(step => step.figure < book.figures.size)
  claim result == length(book, way)

  way.sum(step => Int(book.figures[step.figure].beats))
}

fn dances_home(book: Book, start: Floor, way: [Step]) -> Bool {
  require way.all(step => step.figure < book.figures.size)
  claim result
    == ((every i in 0..way.size {
      any move in moves_of(book, way[i]) { leads(move, before(start, way, i), way[i].after) }
    }) and before(start, way, way.size) == book.home)

  var position = start.position
  for at, step in way {
    invariant position == before(start, way, at)

    moves = book.figures[step.figure].moves
    if not moves.any(move => is_danced(move, position, step.after)) { return false }
    position = step.after
  }

  position == book.home
}

fn is_danced(move: Move, from: Position, to: Position) -> Bool {
  claim result == leads(move, from, to)

  if not move.allows(from) or to.formation != move.to { return false }
  for spot in 0..dancer_count {
    if to.dancers[move.destinations[spot]] != from.dancers[spot] { return false }
  }

  true
}

fn changes_hands(book: Book, start: Floor, way: [Step]) -> Bool {
  require way.all(step => step.figure < book.figures.size)
  claim result == every i in 0..way.size {
    alternates(held(hand_before(book, start, way, i)) + hands_of(book, way[i]))
  }

  var last_hand = start.last_hand
  for at, step in way {
    invariant last_hand == hand_before(book, start, way, at)

    figure = book.figures[step.figure]
    if not can_follow(last_hand, figure.hands) { return false }
    last_hand = figure.last_hand()
  }

  true
}

fn can_follow(last_hand: Hand?, hands: [Hand]) -> Bool {
  claim result == alternates(held(last_hand) + hands)

  if last_hand is some(last) and hands.first() == last { return false }
  for i in 1..hands.size {
    if hands[i - 1] == hands[i] { return false }
  }

  true
}

fn keeps_time(book: Book, strain: Strain, start: Size, way: [Step]) -> Bool {
  require way.all(step => step.figure < book.figures.size)
  claim result == fits_music(book, strain, start, way)

  var count = start
  for at, step in way {
    invariant count == start + length(book, way[..at])

    end = count + book.figures[step.figure].beats
    is_inside = count / strain == (end - 1) / strain
    if not is_inside and (count % strain != 0 or end % strain != 0) { return false }
    count = end
  }

  count % strain == 0 and count - start <= max_fitting_beats
}
