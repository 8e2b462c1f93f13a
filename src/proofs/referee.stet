// Takes a way that obeys the rules apart, a figure at a time.
part of referee

// This is `obeys_rules`, for proofs that only need the lemmas below.
pub spec fn is_way(book: Book, taught: [Size], start: Floor, way: [Step]) -> Bool {
  opaque
  obeys_rules(book, taught, start, none, way)
}

pub proof fn no_steps(book: Book, taught: [Size], start: Floor, way: [Step]) {
  require is_way(book, taught, start, way), way.is_empty()
  claim start.position == book.home, length(book, way) == 0
}

// The first figure can be danced, and the rest is a way from where that leaves the dancers.
pub proof fn first_step(book: Book, taught: [Size], start: Floor, way: [Step]) {
  require is_way(book, taught, start, way), way.size > 0
  claim way[0].figure < book.figures.size, taught.has(way[0].figure)
  claim any move in book.figures[way[0].figure].moves { leads(move, start.position, way[0].after) }
  claim start.last_hand is none or book.figures[way[0].figure].hands.first() != start.last_hand
  claim is_way(book, taught, after_first(book, way[0]), way[1..])
  claim length(book, way) == book.figures[way[0].figure].beats + length(book, way[1..])

  prove obeys_rules(book, taught, start, none, way)
}

pub spec fn after_first(book: Book, step: Step) -> Floor {
  Floor { position: step.after, last_hand: hands_of(book, step).last() }
}
