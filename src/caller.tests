import ./model { Sketch }
import ./samples { squares }

test "one caller answers questions in any order" (sketch: Sketch, questions: [u8?; 4]) {
  set_time_limit(120s)
  (book, taught, start) = (sketch.book(), sketch.taught(), sketch.start())
  counts = model.count_ways(book, taught, start, 255, 1)
  fewest = model.fewest_beats(book, taught, start)
  var caller = Caller.new(book, taught)
  for question in questions {
    phrase = question.map(beats => Size(beats))
    expected = if phrase is some(beats) and counts[beats] == 0 { none } else { phrase else fewest }
    found = caller.ways(start, phrase, 1)
    expect found.size == Int(expected is not none)
    expect found.all(way => model.beats_of(book, taught, start, way) == expected)
  }
}

test "the nearest phrases that can be filled" {
  example = squares()
  var caller = Caller.new(example, samples.figures(example, "circle left"))
  home = Floor { position: example.home, last_hand: none }
  expect caller.nearest_phrases(home, 40) == [32, 48]
  expect caller.nearest_phrases(home, 3) == [16]
  expect caller.nearest_phrases(home, 65_534) == [65_520]
}
