import random { Rng }
import ./model { Sketch, Swap }
import ./plain { Atlas }
import ./samples { squares }

test "one caller answers questions in any order" (sketch: Sketch, questions: [u8?; 4]) {
  set_time_limit(120s)
  (book, taught, start) = (sketch.book(), sketch.taught(), sketch.start())
  counts = model.count_ways(book, taught, start, 255, 1)
  fewest = model.fewest_beats(book, taught, start)
  var caller = Caller.new(book, taught)
  for question in questions {
    phrase = question.map(beats => PhraseBeats(beats))
    expected = if phrase is some(beats) and counts[beats] == 0 { none } else { phrase else fewest }
    found = caller.ways(Question { floor: start, phrase }, 1)
    expect found.size == Int(expected is not none)
    expect found.all(way => model.beats_of(book, taught, start, way) == expected)
  }
}

test "the quickest way is still found if the search for it gives up" {
  set_time_limit(120s)

  // Each figure swaps two neighbors, so it takes 28 to reverse the set. The dense table can't hold
  // a way of that many beats, and there are too many figures for a search to get far.
  book = model.swap_book(List.filled_by(70, n => {
    Swap { spots: (n % 7, n % 7 + 1), beats: 15 + n % 2, to: n / 35 }
  }))

  var caller = Caller.new(book, model.every_figure(book))
  var floor = samples.home(book)
  floor.position.dancers = [3, 4, 6, 2, 0, 7, 1, 5]
  var distances = copy caller.distances
  expect survey.search(caller.graph, edit distances, State.of(floor)) is :gave_up
  expect not distances.is_finished()

  var patient = copy caller
  expect caller.fewest_beats(Question { floor }) == 28 * 15
  expect patient.ways(Question { floor }, 1).map(way => referee.total_beats(book, way)) == [28 * 15]
}

test "the nearest shorter and longer phrases that can be filled are found" {
  example = squares()
  var caller = Caller.new(example, samples.figures(example, "circle left"))
  floor = samples.home(example)
  expect caller.nearest_phrases(Question { floor, phrase: 40 }) == [32, 48]
  expect caller.nearest_phrases(Question { floor, phrase: 3 }) == [16]
  expect caller.nearest_phrases(Question { floor, phrase: 1023 }) == [1008, 1024]
  expect caller.nearest_phrases(Question { floor, phrase: 1024 }) == [1008]
}

// The kinds of question to ask. In each, every other question has a phrase.
type Mix =
  | without_music(longest_phrase: Size)
  | in_time(strains: List<Strain>)
  | with_first(strains: List<Strain>)

// A question's place among all that are asked.
data Turn { number: Size, total: Size }

// Asks about floors all over the book. One caller answers every question, and a new one answers
// each too.
fn compare_with_plain(book: Book, taught: [Size], start: Floor, mix: Mix, total: Size) {
  var atlas = Atlas.new(book, taught, start), rng = random.new(1)
  var veteran = Caller.new(book, taught)
  unasked = copy veteran
  for number in 0..total {
    place = rng.below(min(atlas.floors.size, 1 << min(number, 30)))
    (floor, turn) = (atlas.floors[place], Turn { number, total })
    question = match mix {
      :without_music(longest_phrase) => ask_without_music(floor, turn, longest_phrase, edit rng)
      :in_time(strains) => ask_in_time(floor, turn, strains, edit rng)
      :with_first(strains) => {
        first = choose_figure(book, taught, floor, edit rng)
        ask_with_first(book, floor, first, turn, strains, edit rng)
      }
    }

    count = [1, 3, 3, 12][rng.below(4)]
    expected = atlas.answer(place, question, count)
    veteran.prepare(number, total - number)
    var newcomer = copy unasked
    expect newcomer.ways(question, count) == expected
    expect veteran.ways(question, count) == expected
    expect veteran.fewest_beats(Question { floor }) == atlas.fewest_beats(place)
    newcomer = copy unasked
    expect newcomer.fewest_beats(Question { floor }) == atlas.fewest_beats(place)
  }
}

fn Turn.has_phrase(self) -> Bool { @number % 2 == 1 }

fn ask_without_music(floor: Floor, turn: Turn, longest_phrase: Size, edit rng: Rng) -> Question {
  if not turn.has_phrase() { return Question { floor } }
  Question { floor, phrase: min(rng.below(longest_phrase) + 1, max_phrase_beats) }
}

// The strains are taken in turn, with all sorts of counts. Most of the phrases end with a strain.
fn ask_in_time(start: Floor, turn: Turn, strains: [Strain], edit rng: Rng) -> Question {
  strain = strains[turn.number * strains.size / turn.total]
  count = rng.below(600) * [1, 2, 2][turn.number % 3]
  ending = (count + 1 + rng.below(96)).round_up(if turn.number % 8 == 1 { 1 } else { strain })
  floor = Floor { ..start, count, strain }
  Question { floor, phrase: if turn.has_phrase() { ending - count } else { none } }
}

// Three times out of four it's a figure that can be danced, and otherwise any in the book.
fn choose_figure(book: Book, taught: [Size], floor: Floor, edit rng: Rng) -> Size {
  possible = taught.filter(number => model.step(book.figures[number], floor) is not none)
  if possible.is_empty() or rng.below(4) == 0 { return rng.below(book.figures.size) }
  possible[rng.below(possible.size)]
}

// Questions without a strain come first, and then those with each of these.
fn ask_with_first(
  book: Book,
  start: Floor,
  first: Size,
  turn: Turn,
  strains: [Strain],
  edit rng: Rng,
) -> Question {
  strain = strains.get(turn.number * (strains.size + 1) / turn.total - 1)
  count = 2 * rng.below(300)
  ending = (count + book.figures[first].beats + 2 * rng.below(48)).round_up(strain else 1)
  floor = Floor { ..start, count, strain }
  Question { floor, phrase: if turn.has_phrase() { ending - count } else { none }, first }
}

fn compare_on_real_figures(mix: Mix, total: Size) {
  example = squares()
  taught = each(samples.beginners(example), samples.symmetric_class(example))
  compare_with_plain(example, taught, samples.home(example), mix, total)
}

test "the ways are the plain version's, on small books" (sketch: Sketch) {
  set_time_limit(120s)
  compare_with_plain(sketch.book(), sketch.taught(), sketch.start(), :without_music(300), 8)
}

test "the ways are the plain version's, on books that reach most arrangements" {
  set_time_limit(120s)
  seed = each(0..6)
  lengths: List<List<Int>> = [[2, 3, 5, 8, 11, 16], [4, 6, 16], [7, 90, 255]]
  book = model.tangle(u64(seed), lengths[seed % 3])
  mix: Mix = :without_music(3 * lengths[seed % 3].sum())
  compare_with_plain(book, model.every_figure(book), samples.home(book), mix, 40)
}

test "the ways are the plain version's, on real figures" {
  set_time_limit(120s)
  compare_on_real_figures(:without_music(128), 40)
}

fn compare_every_alternative(book: Book, taught: [Size], start: Floor) {
  var atlas = Atlas.new(book, taught, start), caller = Caller.new(book, taught)
  for place in 0..atlas.floors.size {
    question = Question { floor: atlas.floors[place] }
    expect caller.ways(question, 1000) == atlas.answer(place, question, 1000)
  }
}

test "every alternative is the plain version's, from every floor of a small book" (sketch: Sketch) {
  set_time_limit(120s)
  compare_every_alternative(sketch.book(), sketch.taught(), sketch.start())
}

test "every alternative is the plain version's, from every floor that the beginners reach" {
  set_time_limit(120s)
  example = squares()
  home = samples.home(example)
  compare_every_alternative(example, samples.beginners(example), home)
}

test "the ways in time are the plain version's, on small books" (
  sketch: Sketch,
  strains: [Strain; 2],
) {
  set_time_limit(120s)
  compare_with_plain(sketch.book(), sketch.taught(), sketch.start(), :in_time(strains.list()), 8)
}

test "the ways in time are the plain version's, on real figures" {
  set_time_limit(120s)
  compare_on_real_figures(:in_time([16, 8, 4, 10, 64, 31]), 36)
}

test "every way fits the music, none is missed, and none is quicker" (
  sketch: Sketch,
  strain: Strain,
  count: u16,
) {
  set_time_limit(120s)
  (book, taught) = (sketch.book(), sketch.taught())
  start = Floor { ..sketch.start(), count, strain }
  counts = model.count_ways(book, taught, start, 1024, 6)
  fewest = counts.find_where(ways => ways > 0)
  var caller = Caller.new(book, taught)
  found = caller.ways(Question { floor: start }, 6)
  expect found.size == (fewest.map(beats => counts[beats]) else 0)
  expect Set.of(found).size == found.size
  expect found.all(way => model.beats_of(book, taught, start, way) == fewest)
}

fn expect_shortest_wait(
  sketch: Sketch,
  strain: Strain,
  count: u8,
  first: Size?,
  phrase: PhraseBeats? = none,
) {
  (book, taught) = (sketch.book(), sketch.taught())
  start = Floor { ..sketch.start(), count, strain }
  var expected: Size? = none
  for wait in 1..strain {
    later = Floor { ..start, count: Int(count) + wait }
    counts = model.count_ways(book, taught, later, phrase else 1024, 1, first)
    if counts[(phrase else 0)..].has(1) {
      expected = wait
      break
    }
  }

  var caller = Caller.new(book, taught)
  expect caller.shortest_wait(Question { floor: start, phrase, first }) == expected
}

test "a suggested wait is the shortest that works" (sketch: Sketch, strain: Strain, count: u8) {
  set_time_limit(120s)
  expect_shortest_wait(sketch, strain, count, none)
}

test "a suggested wait is the shortest that works before a chosen figure" (
  sketch: Sketch,
  strain: Strain,
  count: u8,
  first: u8,
) {
  set_time_limit(120s)
  expect_shortest_wait(sketch, strain, count, first % 6)
}

test "a suggested wait is the shortest that lets the phrase fit" (
  sketch: Sketch,
  strain: Strain,
  count: u8,
  first: u8?,
  beats: u8,
) {
  set_time_limit(120s)
  expect_shortest_wait(sketch, strain, count, first.map(n => Size(n % 6)), PhraseBeats(beats))
}

test "strains of one beat change nothing about a phrase" (sketch: Sketch, beats: u8, count: u8) {
  var caller = Caller.new(sketch.book(), sketch.taught())
  free = Question { floor: Floor { ..sketch.start(), count }, phrase: PhraseBeats(beats) }
  in_time = Question { ..free, floor: Floor { ..free.floor, strain: 1 } }
  expect caller.ways(in_time, 5) == caller.ways(free, 5)
}

test "the ways with a chosen figure are the plain version's, on small books" (
  sketch: Sketch,
  strain: Strain,
) {
  set_time_limit(120s)
  compare_with_plain(sketch.book(), sketch.taught(), sketch.start(), :with_first([strain]), 12)
}

test "the ways with a chosen figure are the plain version's, on real figures" {
  set_time_limit(120s)
  compare_on_real_figures(:with_first([16, 8]), 90)
}

test "every way begins with the chosen figure, none is missed, and none is quicker" (
  sketch: Sketch,
  strain: Strain?,
  count: u8,
) {
  set_time_limit(120s)
  (book, taught) = (sketch.book(), sketch.taught())
  var caller = Caller.new(book, taught)
  for first in model.every_figure(book) {
    start = Floor { ..sketch.start(), count, strain }
    counts = model.count_ways(book, taught, start, 1024, 4, first)
    fewest = counts.find_where(ways => ways > 0)
    question = Question { floor: start, first }
    found_fewest = caller.fewest_beats(question)
    expect caller.ways(question, 1).first().map(way => referee.total_beats(book, way))
      == found_fewest
    expect found_fewest == fewest
      or (fewest is none and strain is none and (found_fewest else 0) > 1024)

    own = book.figures[first].beats
    for beats in [0, own - 1, own, own + 1, own + 8, fewest else 0, counts.find(4) else 0, 1024] {
      found = caller.ways(Question { ..question, phrase: beats }, 4)
      expect found.size == counts[beats] and Set.of(found).size == found.size
      expect found.all(way => model.beats_of(book, taught, start, way, first) == beats)
    }
  }
}

test "choosing the figure that the first way begins with leaves that way as it was" (
  sketch: Sketch,
  strain: Strain?,
  beats: u8?,
) {
  set_time_limit(120s)
  var caller = Caller.new(sketch.book(), sketch.taught())
  floor = Floor { ..sketch.start(), strain }
  question = Question { floor, phrase: beats.map(number => PhraseBeats(number)) }
  free = caller.ways(question, 1)
  step = free.first()?.first() else return
  expect caller.ways(Question { ..question, first: step.figure }, 1) == free
}
