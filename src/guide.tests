import ./book { Book }
import ./filling
import ./model { Sketch, Swap }
import ./options { Opening }
import ./question { Floor }
import ./referee { Way }
import ./samples

// One class's tables, which are kept from phrase to phrase.
type Class { taught: List<Size>, graph: Graph, distances: Distances, guide: Guide }

fn Class.new(book: Book, taught: [Size]) -> Class {
  graph = Graph.new(book, taught)
  Class { taught, graph, distances: Distances.new(graph), guide: Guide.new(1) }
}

fn Class.ways(edit self, start: Floor, beats: Size, count: Size) -> List<Way> {
  opening = Opening { start: State.of(start) }
  filling.ways(@graph, edit @distances, edit @guide, opening, u16(beats), count)
    .map(route => route.map(option => option.step(@taught)))
}

test "with or without a timetable, each way fills the phrase, and none is missed or repeated" (
  sketch: Sketch,
) {
  set_time_limit(120s)
  (book, taught, start) = (sketch.book(), sketch.taught(), sketch.start())
  var class = Class.new(book, taught)
  head_start = each(0, waste_before_timetable)
  for beats, count in model.count_ways(book, taught, start, 70, 6) {
    class.guide.wasted = max(class.guide.wasted, head_start)
    found = class.ways(start, beats, 6)
    expect found.size == count and Set.of(found).size == count
    expect found.all(way => model.beats_of(book, taught, start, way) == beats)
  }
}

test "a length that the beats can't add up to is refused without a timetable" {
  // Twenty figures of 31 or 32 beats are too few for 645, and twenty-one are too many.
  book = model.tangle(0, [31, 32])
  home = samples.home(book)
  var class = Class.new(book, model.every_figure(book))
  before = class.ways(home, 315, 5)
  expect class.ways(home, 645, 1).is_empty()
  expect before.size == 5 and class.ways(home, 315, 5) == before
  expect class.ways(home, 1000, 5).size == 5 and class.guide.timetable.is_empty()
}

test "easy phrases don't add up to a timetable" {
  book = model.tangle(0, [31, 32])
  home = samples.home(book)
  var class = Class.new(book, model.every_figure(book))
  class.guide.wasted = waste_before_timetable / 2
  for _ in 0..200 { expect class.ways(home, 315, 1).size == 1 }
  expect class.guide.timetable.is_empty() and class.guide.wasted < waste_forgiven
}

test "a timetable takes over if nearly every walk is a dead end" {
  set_time_limit(120s)

  // Each figure swaps two dancers in 31 or 33 beats. An odd phrase has an odd number of swaps,
  // which never come home, though the beats can add up to it.
  book = model.swap_book(List.filled_by(7, spot => {
    Swap { spots: (spot, spot + 1), beats: 31 + 2 * (spot % 2) }
  }))

  home = samples.home(book)
  var class = Class.new(book, model.every_figure(book))
  before = class.ways(home, 318, 5)
  expect before.size == 5 and class.guide.timetable.is_empty()
  expect class.ways(home, 671, 1).is_empty()
  expect not class.guide.timetable.is_empty()
  expect class.ways(home, 318, 5) == before
  expect class.ways(home, 1000, 5).size == 5
}
