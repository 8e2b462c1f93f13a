// A slow and plain model, and small generated books to compare it on. It searches forward, and has
// no ranks or tables. It calls none of the program's code, except to build a figure.
import random
import ./book { Book, Formation }
import ./dancer { Dancer, Group }
import ./figure { Figure, Hand, Move, Position }
import ./picture { Spot, SpotNumber }
import ./question { Floor }
import ./referee { Step }

pub fn step(figure: Figure, floor: Floor) -> Floor? {
  var last_hand = floor.last_hand
  for hand in figure.hands {
    if last_hand == hand { return none }
    last_hand = hand
  }

  if figure.hands.is_empty() { last_hand = none }
  for move in figure.moves {
    var fits = move.from == floor.position.formation, dancers = copy floor.position.dancers
    for spot, number in floor.position.dancers {
      fits = fits and Int(move.allowed[spot]) / 2.pow(number) % 2 == 1
      dancers[move.destinations[spot]] = number
    }

    if fits {
      return Floor { position: Position { formation: move.to, dancers }, last_hand }
    }
  }

  none
}

// A strain may end during a figure only if the figure both begins and ends with one.
pub fn is_in_time(strain: Int, count: Int, beats: Int) -> Bool {
  if count % strain == 0 and (count + beats) % strain == 0 { return true }
  for beat in count + 1..count + beats {
    if beat % strain == 0 { return false }
  }

  true
}

// Returns whether a figure of that many beats may come next, once a way has `spent` so many.
fn may_follow(start: Floor, spent: Int, beats: Int) -> Bool {
  strain = start.strain else return true
  is_in_time(strain, start.count + spent, beats)
}

pub fn may_end(start: Floor, spent: Int) -> Bool {
  strain = start.strain else return true
  (start.count + spent) % strain == 0 and spent <= 1024
}

// Returns the way's beats, or none if it breaks a rule or doesn't begin with the `first` figure.
pub fn beats_of(
  book: Book,
  taught: [Size],
  start: Floor,
  way: [Step],
  first: Size? = none,
) -> Int? {
  if first is some(chosen) and (way.is_empty() or way[0].figure != chosen) { return none }

  var floor = start, beats = 0
  for called in way {
    floor = try step(book.figures[called.figure], floor)
    if floor.position != called.after or not taught.has(called.figure) { return none }
    if not may_follow(start, beats, book.figures[called.figure].beats) { return none }
    beats += book.figures[called.figure].beats
  }

  if floor.position == book.home and may_end(start, beats) { beats } else { none }
}

pub fn fewest_beats(book: Book, taught: [Size], start: Floor) -> Int? {
  var best = Map.of_pairs([(start, 0)]), changed: List<Floor> = [start]
  while changed.pop() is some(floor) {
    for number in taught {
      next = step(book.figures[number], floor) else continue
      total = (best.get(floor) else panic("it was reached")) + book.figures[number].beats
      if best.get(next) is some(known) and known <= total { continue }
      best[next] = total
      changed.insert(0, next)
    }
  }

  best.filter_map((floor, beats) => if floor.position == book.home { beats } else { none }).min()
}

// Returns how many ways home take each number of beats up to `most`, counting no higher than `cap`.
// If there's a `first` figure, only the ways that begin with it count.
pub fn count_ways(
  book: Book,
  taught: [Size],
  start: Floor,
  most: Size,
  cap: Int,
  first: Size? = none,
) -> List<Int> {
  var reached = List.filled_by(most + 1, _ => Map<Floor, Int>()), counts = List<Int>()
  reached[0][start] = 1
  for beats in 0..=most {
    var count = 0
    for floor, ways in copy reached[beats] {
      chosen = if beats == 0 { first } else { none }
      if floor.position == book.home and may_end(start, beats) and chosen is none { count += ways }
      for number in taught.filter(number => number == (chosen else number)) {
        later = beats + book.figures[number].beats
        if later > most or not may_follow(start, beats, later - beats) { continue }
        next = step(book.figures[number], floor) else continue
        edit total = reached[later].get_or_insert(next, 0)
        total = min(total + ways, cap)
      }
    }

    counts.push(min(count, cap))
  }

  counts
}

// In a sketch, four of the dancers move among four spots of two formations, so ways home are
// common.
pub type Corner = Int where 0 <= it < 4
pub type Swaps = [(Corner, Corner); 2]
pub type Two = Int where 0 <= it < 2

pub table Length | beats: Int {
  one            | 1
  two            | 2
  three          | 3
  eight          | 8
  below_a_word   | 63
  a_word         | 64
  above_a_word   | 65
  longest        | 255
}

pub data FigureSketch {
  length: Length,
  first_hand: Hand?,
  changes_hands: Bool,
  // For each formation, where the figure leads and how it swaps the dancers.
  moves: [(Two, Swaps)?; 2],
  barred: (Corner, Corner)?,
  is_untaught: Bool,
}

pub data Sketch { figures: [FigureSketch; 6], formation: Two, mix_up: Swaps, last_hand: Hand? }

// These are in both halves of a packed arrangement.
const corners: [SpotNumber; 4] = [0, 3, 4, 7]

fn swapped<T: Copy>(take items: [T; 8], swaps: Swaps) -> [T; 8] {
  for (a, b) in swaps { items.swap(corners[a], corners[b]) }
  items
}

pub fn Sketch.book(self) -> Book {
  book_with(List.filled_by(6, i => @figures[i].figure("figure {i}")))
}

pub fn figure_of(name: Str, beats: Int, hands: [Hand], moves: [Move]) -> Figure {
  var figure = Figure(name, beats, hands, room: moves.size)
  for move in moves {
    figure.add_move(move) catch _ { panic("{name} is ambiguous") }
  }

  figure
}

pub fn with_beats(figure: Figure, beats: Int) -> Figure {
  figure_of(figure.name, beats, figure.hands, figure.moves)
}

fn book_with(take figures: List<Figure>) -> Book {
  formations = List.filled_by(2, gap => {
    var layout = [Spot { row: 0, column: 0, facing: :up }; 8]
    for i in 0..8 { layout[i].column = i * (gap + 1) }
    Formation { name: "line {gap}", layout }
  })

  figure_numbers = Map.of_pairs(List.filled_by(figures.size, n => (figures[n].name, Size(n))))
  Book {
    formations,
    figures,
    figure_numbers,
    home: Position { formation: 0, dancers: [5, 1, 7, 0, 2, 6, 4, 3] },
  }
}

fn FigureSketch.figure(self, name: Str) -> Figure {
  var hands = List<Hand>(), moves = List<Move>(), allowed: [Group; 8] = [255; 8]
  if @first_hand is some(hand) {
    hands.push(hand)
    if @changes_hands {
      hands.push(if hand == :left { :right } else { :left })
    }
  }

  if @barred is some((spot, who)) { allowed[corners[spot]] -= u8(1) << [5, 0, 2, 3][who] }
  for from, sketch in @moves {
    (to, swaps) = sketch else continue
    destinations = swapped<SpotNumber>([0, 1, 2, 3, 4, 5, 6, 7], swaps)
    moves.push(Move { from, to, allowed, destinations })
  }

  figure_of(name, @length.beats, hands, moves)
}

pub fn Sketch.taught(self) -> List<Size> {
  var taught = List<Size>()
  for number, figure in @figures {
    if number < 4 or not figure.is_untaught { taught.push(number) }
  }

  taught
}

pub fn Sketch.start(self) -> Floor {
  dancers = swapped<Dancer>(@book().home.dancers, @mix_up)
  Floor { position: Position { formation: @formation, dancers }, last_hand: @last_hand }
}

// Returns a book whose figures move all eight dancers at random, so that most of the 8!
// arrangements usually have a way home. Each figure takes one of these numbers of beats.
pub fn tangle(seed: u64, lengths: [Int]) -> Book {
  var rng = random.new(seed)
  hand_lists: List<List<Hand>> = [[], [], [:left], [:right], [:left, :right], [:right, :left]]
  groups: [Group; 4] = [0x55, 0xcc, 0x01, 0x88]
  book_with(List.filled_by(8, number => {
    moves = List.filled_by(2, from => {
      var destinations: [SpotNumber; 8] = [0, 1, 2, 3, 4, 5, 6, 7], allowed: [Group; 8] = [255; 8]
      rng.shuffle(edit destinations)
      if rng.below(4) == 0 { allowed[rng.below(8)] = groups[rng.below(4)] }
      Move { from, to: rng.below(2), allowed, destinations }
    })

    beats = lengths[rng.below(lengths.size)]
    figure_of("figure {number}", beats, hand_lists[rng.below(6)], moves)
  }))
}

// A figure that swaps the dancers on two spots, from either formation if `to` is given, and
// otherwise only within home's.
pub data Swap { spots: (Int, Int), beats: Int, hands: List<Hand> = [], to: Size? = none }

// Returns a book whose figures each swap two dancers, and so mix them slowly.
pub fn swap_book(swaps: [Swap]) -> Book {
  book_with(List.filled_by(swaps.size, number => {
    Swap { spots, beats, hands, to } = swaps[number]
    var destinations: [SpotNumber; 8] = [0, 1, 2, 3, 4, 5, 6, 7]
    destinations.swap(spots.0, spots.1)
    move = Move { from: 0, to: to else 0, allowed: [255; 8], destinations }
    moves: List<Move> = if to is none { [move] } else { [move, Move { ..move, from: 1 }] }
    figure_of("swap {number}", beats, hands, moves)
  }))
}

pub fn every_figure(book: Book) -> List<Size> {
  List.filled_by(book.figures.size, number => Size(number))
}
