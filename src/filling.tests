import ./distance { Distances }
import ./model { Sketch }
import ./samples { squares }
import ./states { Graph }

fn table_for(book: Book, taught: [Size], beats: Size) -> Phrases {
  graph = Graph.new(book, taught)
  var phrases = Phrases.new(graph, Distances.new(graph))
  phrases.cover(beats)
  phrases
}

test "each way fills the phrase, and none is missed or repeated" (sketch: Sketch) {
  set_time_limit(120s)
  (book, taught, start) = (sketch.book(), sketch.taught(), sketch.start())
  phrases = table_for(book, taught, 70)
  for beats, count in model.count_ways(book, taught, start, 70, 6) {
    found = ways(book, taught, phrases, start, beats, 6)
    expect found.size == count and Set.of(found).size == count
    expect found.all(way => model.beats_of(book, taught, start, way) == beats)
  }
}

test "the ways begin with different figures when they can" {
  example = squares()
  taught = samples.beginners(example)
  start = Floor { position: example.home, last_hand: none }
  found = ways(example, taught, table_for(example, taught, 64), start, 64, 5)
  expect Set.of(found.map(way => way[0].figure)).size == 5
  expect found.all(way => model.beats_of(example, taught, start, way) == 64)
}
