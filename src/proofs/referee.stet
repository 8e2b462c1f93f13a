// Takes a way that obeys the rules apart, a figure at a time.
part of referee

// This is `obeys_rules`, for proofs that only need the lemmas below.
pub spec fn is_way(book: Book, taught: [Size], start: Floor, way: [Step]) -> Bool {
  opaque
  obeys_rules(book, taught, start, none, way)
}

pub proof fn no_steps(book: Book, taught: [Size], start: Floor, way: [Step]) {
  require is_way(book, taught, start, way), way.is_empty()
  claim start.position == book.home, length(book, way) == 0
}

// The first figure can be danced, and the rest is a way from where that leaves the dancers.
pub proof fn first_step(book: Book, taught: [Size], start: Floor, way: [Step]) {
  require is_way(book, taught, start, way), way.size > 0
  claim way[0].figure < book.figures.size, taught.has(way[0].figure)
  claim any move in book.figures[way[0].figure].moves { leads(move, start.position, way[0].after) }
  claim start.last_hand is none or book.figures[way[0].figure].hands.first() != start.last_hand
  claim is_way(book, taught, after_first(book, start, way[0]), way[1..])
  claim length(book, way) == book.figures[way[0].figure].beats + length(book, way[1..])

  next = after_first(book, start, way[0])
  rest = way[1..]
  later = rest.flat_map(step => hands_of(book, step))
  prove obeys_rules(book, taught, start, none, way)
  prove way.flat_map(step => hands_of(book, step)) == hands_of(book, way[0]) + later
  hands_go_on(start.last_hand, hands_of(book, way[0]), later)
  prove every i in 0..rest.size + 1 { before(next, rest, i) == before(start, way, i + 1) }
  prove obeys_rules(book, taught, next, none, rest)
}

pub spec fn after_first(book: Book, start: Floor, step: Step) -> Floor {
  Floor { position: step.after, last_hand: (held(start.last_hand) + hands_of(book, step)).last() }
}

proof fn hands_go_on(last_hand: Hand?, hands: [Hand], later: [Hand]) {
  require alternates(held(last_hand) + (hands + later))
  claim alternates(held((held(last_hand) + hands).last()) + later)
  claim last_hand is none or hands.first() != last_hand

  all = held(last_hand) + (hands + later)
  rest = held((held(last_hand) + hands).last()) + later
  prove every i in 0..rest.size { rest[i] == all[all.size - rest.size + i] }
  prove if last_hand is not none and hands.size > 0 { all[0] != all[1] }
}

// A way that may begin with either hand is also a way after one of them.
pub proof fn one_hand_will_do(book: Book, taught: [Size], start: Floor, way: [Step]) {
  require is_way(book, taught, start, way)
  claim start.last_hand is not none
    or is_way(book, taught, Floor { ..start, last_hand: :left }, way)
    or is_way(book, taught, Floor { ..start, last_hand: :right }, way)

  if start.last_hand is none {
    hands = way.flat_map(step => hands_of(book, step))
    other: Hand = if hands.first() == :left { :right } else { :left }
    floor = Floor { ..start, last_hand: other }
    prove obeys_rules(book, taught, start, none, way)
    prove alternates(hands)
    prove alternates(held(other) + hands)
    prove every i in 0..way.size + 1 { before(floor, way, i) == before(start, way, i) }
    prove obeys_rules(book, taught, floor, none, way)
  }
}
