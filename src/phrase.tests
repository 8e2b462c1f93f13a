import ./book { Book }
import ./model { Sketch }
import ./referee { Floor }
import ./samples { after, squares }

// Returns the table, once it has been compared with the model for each length up to `most`.
fn compare(book: Book, taught: [Size], start: Floor, most: Size) -> Phrases {
  graph = Graph.new(book, taught)
  var distances = Distances.new(graph)
  distances.finish(graph)
  var phrases = Phrases.new(graph, distances)
  for beats, count in model.count_ways(book, taught, start, most, 1) {
    phrases.cover(beats)
    expect phrases.fits(State.of(start), beats) == (count > 0)
  }

  phrases
}

test "the table agrees with a plain search" (sketch: Sketch) {
  set_time_limit(120s)
  _ = compare(sketch.book(), sketch.taught(), sketch.start(), 600)
}

test "it agrees on real figures" {
  example = squares()
  start = Floor { position: after(example, "heads square thru, slide thru"), last_hand: :left }
  _ = compare(example, samples.beginners(example), start, 70)
}

test "it's still right after the pages begin to repeat" {
  example = squares()
  circle = example.figures[samples.figures(example, "circle left")[0]]
  lengths: List<Int> = each([7], [64], [128], [255], [65, 191])
  only = Book { ..example, figures: lengths.map(beats => model.with_beats(circle, beats)) }
  taught = List.filled_by(lengths.size, number => Size(number))
  phrases = compare(only, taught, Floor { position: only.home, last_hand: none }, 20_000)
  expect phrases.period is not none
}
