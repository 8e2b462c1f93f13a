import ./book { Book }
import ./figure { Move, Position }
import ./model { Sketch }
import ./question { Floor }
import ./referee { Way }
import ./samples { after, squares }

fn ways_for(book: Book, taught: [Size], start: Floor, count: Size) -> List<Way> {
  graph = Graph.new(book, taught)
  var distances = Distances.new(graph)
  ways(graph, edit distances, State.of(start), count)
    .map(route => route.map(call => call.step(taught)))
}

test "the ways are sound and different, and the first is the quickest" (sketch: Sketch) {
  (book, taught, start) = (sketch.book(), sketch.taught(), sketch.start())
  found = ways_for(book, taught, start, 4)
  beats = found.filter_map(way => model.beats_of(book, taught, start, way))
  expect beats.size == found.size and found.size <= 4
  expect beats.first() == model.fewest_beats(book, taught, start)
  expect beats.is_sorted()
  expect Set.of(found).size == found.size
}

fn names_of_ways(taught_names: Str, start: Floor) -> List<Text> {
  example = squares()
  taught = samples.figures(example, taught_names)
  found = ways_for(example, taught, start, 9)
  found.map(way => way.map(step => example.figures[step.figure].name).join(", "))
}

test "a detour that only marks time isn't offered" {
  start = Floor { position: after(squares(), "heads square thru"), last_hand: none }
  taught = "dosado, allemande left, swing, right and left grand, promenade halfway"
  expect names_of_ways(taught, start) == [
    "allemande left, swing",
    "allemande left, right and left grand, promenade halfway",
    "allemande left, promenade halfway, allemande left, promenade halfway",
  ]
}

test "a way may come back to a position to free a hand" {
  across = after(squares(), "allemande left, right and left grand")
  taught = "allemande left, right and left grand, swing, dosado"
  expect names_of_ways(taught, Floor { position: across, last_hand: :left }).join("; ")
    == "right and left grand, swing"
  expect names_of_ways(taught, Floor { position: across, last_hand: :right }).join("; ")
    == "dosado, right and left grand, swing; swing, allemande left, right and left grand, swing"
}

test "a detour isn't tried by each of its countless ways on, if they all loop" {
  // From the start, one figure goes home. Each of the others is as good as any for the next of 40
  // steps round a ring of formations, which ends at the start.
  var book = model.tangle(0, [1])
  book.formations = List.filled(41, book.formations[0])
  stay = Move { from: 1, to: 0, allowed: [255; 8], destinations: [0, 1, 2, 3, 4, 5, 6, 7] }
  ring = List.filled_by(40, n => Move { ..stay, from: n + 1, to: (n + 1) % 40 + 1 })
  book.figures =
    List.filled_by(4, n => model.figure_of("figure {n}", 1, [], if n == 0 { [stay] } else { ring }))
  start = Floor { position: Position { ..book.home, formation: 1 }, last_hand: none }
  expect ways_for(book, model.every_figure(book), start, 9).map(way => way.size) == [1]
}
