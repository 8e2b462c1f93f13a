import random
import ./model { Sketch }
import ./plain { Atlas }
import ./samples { squares }

test "one caller answers questions in any order" (sketch: Sketch, questions: [u8?; 4]) {
  set_time_limit(120s)
  (book, taught, start) = (sketch.book(), sketch.taught(), sketch.start())
  counts = model.count_ways(book, taught, start, 255, 1)
  fewest = model.fewest_beats(book, taught, start)
  var caller = Caller.new(book, taught)
  for question in questions {
    phrase = question.map(beats => Size(beats))
    expected = if phrase is some(beats) and counts[beats] == 0 { none } else { phrase else fewest }
    found = caller.ways(start, phrase, 1)
    expect found.size == Int(expected is not none)
    expect found.all(way => model.beats_of(book, taught, start, way) == expected)
  }
}

test "the nearest phrases that can be filled" {
  example = squares()
  var caller = Caller.new(example, samples.figures(example, "circle left"))
  home = Floor { position: example.home, last_hand: none }
  expect caller.nearest_phrases(home, 40) == [32, 48]
  expect caller.nearest_phrases(home, 3) == [16]
  expect caller.nearest_phrases(home, 1023) == [1008, 1024]
  expect caller.nearest_phrases(home, 1024) == [1008]
}

// Asks about floors all over the book, with phrases of up to `longest` beats. One caller answers
// every question, and a new one answers each too.
fn compare_with_plain(book: Book, taught: [Size], start: Floor, longest: Size, questions: Size) {
  var atlas = Atlas.new(book, taught, start), rng = random.new(1)
  var veteran = Caller.new(book, taught)
  unasked = copy veteran
  for question in 0..questions {
    place = rng.below(min(atlas.floors.size, 1 << min(question, 30)))
    floor = atlas.floors[place]
    phrase: Size? = if question % 2 == 0 { none } else { rng.below(longest) + 1 }
    count = [1, 3, 3, 12][rng.below(4)]
    expected = atlas.ways(place, phrase, count)
    veteran.prepare(question, questions - question)
    var newcomer = copy unasked
    expect newcomer.ways(floor, phrase, count) == expected
    expect veteran.ways(floor, phrase, count) == expected
    expect veteran.fewest_beats(floor) == atlas.fewest_beats(place)
  }
}

test "the ways are the plain version's, on small books" (sketch: Sketch) {
  set_time_limit(120s)
  compare_with_plain(sketch.book(), sketch.taught(), sketch.start(), 300, 8)
}

test "the ways are the plain version's, on books that reach most arrangements" {
  set_time_limit(120s)
  seed = each(0..6)
  lengths: List<List<Int>> = [[2, 3, 5, 8, 11, 16], [4, 6, 16], [7, 90, 255]]
  book = model.tangle(u64(seed), lengths[seed % 3])
  home = Floor { position: book.home, last_hand: none }
  compare_with_plain(book, model.every_figure(book), home, 3 * lengths[seed % 3].sum(), 40)
}

test "the ways are the plain version's, on real figures" {
  set_time_limit(120s)
  example = squares()
  symmetric = model.every_figure(example).filter(n => not example.figures[n].name.starts_with("L1"))
  taught = each(samples.beginners(example), symmetric.reversed())
  compare_with_plain(example, taught, Floor { position: example.home, last_hand: none }, 128, 40)
}
