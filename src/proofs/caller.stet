// Why no way is lost, and no beat, when a way is taken as its opening and a route that follows it.
part of caller

// The chosen figure, if there's one, is taught and has the beats that the book gives it.
spec fn is_lesson(opening: Opening, book: Book, taught: [Size]) -> Bool {
  if opening.chosen is some(option) {
    option.lesson < taught.size
      and taught[option.lesson] < book.figures.size
      and book.figures[taught[option.lesson]].beats == option.beats
  }
}

// The opening fits the music, and the graph has a route that makes it a way of that many beats.
spec fn begins_way(opening: Opening, graph: Graph, start: Floor, beats: Int) -> Bool {
  rest = beats - opening.beats()
  graph.has_way(opening.end(), rest)
    and if start.strain is some(strain) {
      fits_before(strain, opening.beats(), start.count)
        and graph.has_way_in_time(opening.end(), rest, strain)
    }
}

// Each way that begins as the question asks is one that the opening begins.
spec fn begins_every_way(
  opening: Opening,
  graph: Graph,
  book: Book,
  taught: [Size],
  question: Question,
) -> Bool {
  every way: Way {
    if is_way(book, taught, question.floor, way) and begins_as_chosen(question, way) {
      begins_way(opening, graph, question.floor, length(book, way))
    }
  }
}

// A way begins with the chosen figure, so that can be danced, and the graph has the rest.
proof fn chosen_begins_way(
  graph: Graph,
  book: Book,
  taught: [Size],
  start: Floor,
  way: Way,
  number: Size,
) {
  require graph.covers(book, taught), is_way(book, taught, start, way)
  require way.size > 0, way[0].figure == number
  claim number < book.figures.size, taught.has(number)

  spec figure = book.figures[number]
  claim start.last_hand is none or figure.hands.first() != start.last_hand
  claim if start.strain is some(strain) { fits_before(strain, figure.beats, start.count) }
  claim any move in figure.moves { leads(move, start.position, way[0].after) }

  spec next = states.state_of(Floor { position: way[0].after, last_hand: figure.hands.last() })
  spec rest = length(book, way) - figure.beats
  claim way[0].after.formation > u32.max_value()
    or (graph.has_way(next, rest)
      and if start.strain is some(strain) { graph.has_way_in_time(next, rest, strain) })

  referee.first_step(book, taught, start, way)
  referee.first_fits_from_start(book, taught, start, way)
  referee.way_fits_from_end(book, taught, start, way)
}

proof fn same_length(graph: Graph, book: Book, taught: [Size], route: [Option], way: [Step]) {
  require graph.covers(book, taught), options.are_lessons(graph, route), way.size == route.size
  require every n, option in route { taught.get(option.lesson) == way[n].figure }
  claim length(book, way) == options.length(route)

  if route.size > 0 {
    same_length(graph, book, taught, route[..route.size - 1], way[..way.size - 1])
  }
}
