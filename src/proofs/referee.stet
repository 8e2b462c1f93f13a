// Takes a way that obeys the rules apart, a figure at a time.
part of referee

// This is `obeys_rules` for a floor alone, for proofs that only need the lemmas below.
pub spec fn is_way(book: Book, taught: [Size], start: Floor, way: [Step]) -> Bool {
  opaque
  obeys_rules(book, taught, Question { floor: start }, way)
}

pub proof fn no_steps(book: Book, taught: [Size], start: Floor, way: [Step]) {
  require is_way(book, taught, start, way), way.is_empty()
  claim start.position == book.home, length(book, way) == 0
}

// The first figure can be danced, and the rest is a way from where that leaves the dancers.
pub proof fn first_step(book: Book, taught: [Size], start: Floor, way: [Step]) {
  require is_way(book, taught, start, way), way.size > 0
  claim way[0].figure < book.figures.size, taught.has(way[0].figure)
  claim any move in book.figures[way[0].figure].moves { leads(move, start.position, way[0].after) }
  claim start.last_hand is none or book.figures[way[0].figure].hands.first() != start.last_hand
  claim is_way(book, taught, after_first(book, way[0]), way[1..])
  claim length(book, way) == book.figures[way[0].figure].beats + length(book, way[1..])

  prove obeys_rules(book, taught, Question { floor: start }, way)
}

pub spec fn after_first(book: Book, step: Step) -> Floor {
  Floor { position: step.after, last_hand: hands_of(book, step).last() }
}

// Each figure fits the music, counting back from the end of the way as the timetable does.
pub spec fn fits_from_end(book: Book, strain: Strain, way: [Step]) -> Bool {
  decreases way.size

  first = way.first() else return true
  fits_before(strain, beats_of(book, first), length(book, way[1..]))
    and fits_from_end(book, strain, way[1..])
}

pub proof fn way_fits_from_end(book: Book, taught: [Size], start: Floor, way: [Step]) {
  require is_way(book, taught, start, way)
  claim if start.strain is some(strain) { fits_from_end(book, strain, way) }

  if start.strain is some(strain) { rest_fits_from_end(book, strain, start.count, way, 0) }
}

// The first figure fits too if it's counted forward from the start, as a chosen one is.
pub proof fn first_fits_from_start(book: Book, taught: [Size], start: Floor, way: [Step]) {
  require is_way(book, taught, start, way), way.size > 0
  claim if start.strain is some(strain) { fits_before(strain, beats_of(book, way[0]), start.count) }
}

proof fn rest_fits_from_end(book: Book, strain: Strain, count: Size, way: [Step], done: Int) {
  require fits_music(book, strain, count, way), 0 <= done <= way.size
  require every step in way { step.figure < book.figures.size }
  decreases way.size - done
  claim fits_from_end(book, strain, way[done..])

  if done < way.size {
    rest_fits_from_end(book, strain, count, way, done + 1)
    (spent, beats) = (length(book, way[..done]), beats_of(book, way[done]))
    rest = length(book, way[done + 1..])
    same_from_either_end(strain, count + spent, beats, rest)
  }
}

proof fn same_from_either_end(strain: Strain, count: Int, beats: Int, rest: Int) {
  require count >= 0, beats > 0, rest >= 0, (count + beats + rest) % strain == 0
  require is_in_time(strain, count, beats)
  claim fits_before(strain, beats, rest) by { cases strain }
}
