import ./book { Book }
import ./model { Sketch }
import ./question { Floor }
import ./samples { after, squares }

// Returns the table, once it has been compared with the model for each length up to `most` that
// ends a strain.
fn compare(book: Book, taught: [Size], start: Floor, strain: Strain, most: Size) -> Timetable {
  graph = Graph.new(book, taught)
  var table = Timetable.new(strain)
  for beats, count in model.count_ways(book, taught, Floor { ..start, strain }, most, 1) {
    if (start.count + beats) % strain != 0 { continue }
    table.cover(graph, beats)
    expect table.fits(State.of(start), beats) == (count > 0)
  }

  table
}

test "the timetable agrees with a plain search" (sketch: Sketch, strain: Strain, count: u8) {
  set_time_limit(120s)
  start = Floor { ..sketch.start(), count }
  _ = compare(sketch.book(), sketch.taught(), start, strain, 400)
}

test "the timetable agrees with a plain search on real figures, from any count" {
  example = squares()
  position = after(example, "heads square thru, slide thru")
  start = Floor { position, last_hand: :left, count: each(0..12) }
  _ = compare(example, samples.beginners(example), start, 12, 70)
}

test "the timetable agrees with a plain search where most arrangements are reached" {
  set_time_limit(120s)
  book = model.tangle(each<u64>(0, 1), [2, 3, 5, 8, 16])
  start = Floor { ..samples.home(book), count: each(0, 3) }
  _ = compare(book, model.every_figure(book), start, 8, 40)
}

test "a timetable for strains of one beat has every length that a plain search finds" (
  sketch: Sketch,
) {
  set_time_limit(120s)
  _ = compare(sketch.book(), sketch.taught(), sketch.start(), 1, 600)
}

test "a timetable for strains of one beat has every length that real figures can fill" {
  example = squares()
  start = Floor { position: after(example, "heads square thru, slide thru"), last_hand: :left }
  _ = compare(example, samples.beginners(example), start, 1, 70)
}

test "a timetable for strains of one beat has every length that long figures can fill, up to 1024" {
  example = squares()
  circle = example.figures[samples.figures(example, "circle left")[0]]
  lengths: List<Int> = each([7], [64], [128], [255], [65, 191])
  only = Book { ..example, figures: lengths.map(beats => model.with_beats(circle, beats)) }
  _ = compare(only, model.every_figure(only), samples.home(only), 1, 1024)
}

test "the timetable stops growing once its sets come round again" {
  example = squares()
  graph = Graph.new(example, samples.beginners(example))
  var table = Timetable.new(16)
  table.cover(graph, 512)
  sizes = (table.sets.size, table.starts.size)
  table.cover(graph, 1024)
  expect (table.sets.size, table.starts.size) == sizes
}
