// Keeps one class's tables, and offers only ways that the referee has approved.
part proofs/caller

import ./book { Book }
import ./distance { Distances }
import ./figure { leads }
import ./filling { Filler }
import ./music {
  PhraseBeats, Strain, can_come_after, fits_before, max_fitting_beats, max_phrase_beats,
}
import ./options { Opening, Option }
import ./quickest
import ./referee { Floor, Step, Way, is_way, length, obeys_rules }
import ./states { Graph, State }
import ./timetable { Timetable }

pub type Caller {
  pub readonly book: Book,
  pub readonly taught: List<Size>,
  graph: Graph,
  distances: Distances,
  filler: Filler,
  timetable: Timetable? = none,  // This is for the last strain that was asked about.
}
  claim @graph.covers(@book, @taught), @distances.is_sound(@graph), @filler.is_sound(@graph)
  claim if @timetable is some(table) { table.is_sound(@graph) }
  claim every method { identical(@book, old @book) and @taught == old @taught }

// The claims leave out ways of a trillion beats or more, which would take millennia to dance.
pub spec fn is_danceable(
  book: Book,
  taught: [Size],
  start: Floor,
  phrase: Size?,
  way: Way,
) -> Bool {
  obeys_rules(book, taught, start, phrase, way) and length(book, way) < 1_000_000_000_000
}

pub fn Caller.new(take book: Book, take taught: List<Size>) -> Caller {
  claim if succeeds { identical(result.book, book) and result.taught == taught }

  graph = Graph.new(book, taught)
  distances = Distances.new(graph)
  Caller { book, taught, graph, distances, filler: Filler.new() }
}

// Returns up to `count` ways home, which fill the phrase if there is one, fit the music if there's
// a strain, and begin with the chosen figure if there's one.
pub fn Caller.ways(edit self, start: Floor, phrase: Size?, count: Int) -> List<Way> {
  require count > 0
  proved require (phrase else 0) <= max_phrase_beats
  claim every way in result { obeys_rules(@book, @taught, start, phrase, way) }

  // If there's any way home, one is offered, and none is quicker than the first.
  claim every way: Way {
    if is_danceable(@book, @taught, start, phrase, way) {
      result.size > 0 and length(@book, result[0]) <= length(@book, way)
    }
  }

  opening = @opening(start) else return []
  if phrase is some(beats) and beats < opening.beats() { return [] }
  if start.strain is some(strain) { return @ways_in_time(start, opening, strain, phrase, count) }

  routes = if phrase is some(beats) {
    @filler.ways(@graph, edit @distances, opening, u16(beats - opening.beats()), count)
  } else {
    quickest.ways(@graph, edit @distances, opening.end(), count)
  }

  @approved(start, phrase, opening, routes)
}

// Returns none if the chosen figure is untaught, would repeat a hand or can't start from here.
fn Caller.opening(self, start: Floor) -> Opening? {
  claim if result is some(opening) { is_lesson(opening, @book, @taught) }
  claim every way: Way {
    if is_way(@book, @taught, start, way) {
      result is some(opening) and begins_way(opening, @graph, start, length(@book, way))
    }
  } by {
    if start.first is some(number) {
      chosen_begins_way(@graph, @book, @taught, start, way, number)
    }
  }

  number = start.first else return Opening { start: State.of(start) }
  lesson = try @taught.find(number)
  figure = @book.figures[number]
  if start.last_hand is some(hand) and figure.hands.first() == hand { return none }

  after = Floor { position: try figure.dance(start.position), last_hand: figure.last_hand() }
  chosen = Option { next: State.of(after), lesson: u32(lesson), beats: u8(figure.beats) }
  Opening { start: State.of(start), chosen }
}

// Without a phrase, these are the ways for a phrase of the quickest length that fits.
fn Caller.ways_in_time(
  edit self,
  start: Floor,
  opening: Opening,
  strain: Strain,
  phrase: Size?,
  count: Int,
) -> List<Way> {
  require count > 0
  proved require start.strain == strain, (phrase else 0) <= max_phrase_beats
  proved require is_lesson(opening, @book, @taught),
    begins_every_way(opening, @graph, @book, @taught, start)
  claim every way in result { obeys_rules(@book, @taught, start, phrase, way) }
  claim every way: Way {
    if is_danceable(@book, @taught, start, phrase, way) {
      result.size > 0 and length(@book, result[0]) <= length(@book, way)
    }
  }

  spent = opening.beats()
  if not can_come_after(strain, spent, start.count) { return [] }

  if @timetable?.strain != strain { @timetable = Timetable.new(@graph, strain) }
  edit table = @timetable else panic("it has been made")
  (least, most) = ((phrase else spent) - spent, (phrase else max_fitting_beats) - spent)
  rest = table.first_fit(opening.end(), start.count + spent, least, most, proof_only(@graph))
    else return []
  routes = filling.ways_in_time(@graph, @distances, table, opening, u16(rest), count)
  @approved(start, spent + rest, opening, routes)
}

// Returns the ways that follow the opening by these routes, once the referee has checked each.
fn Caller.approved(
  self,
  start: Floor,
  phrase: Size?,
  opening: Opening,
  routes: [List<Option>],
) -> List<Way> {
  proved require is_lesson(opening, @book, @taught)
  claim result.size == routes.size
  claim every way in result { obeys_rules(@book, @taught, start, phrase, way) }
  claim if routes.size > 0 and options.are_lessons(@graph, routes[0]) {
    length(@book, result[0]) == opening.beats() + options.length(routes[0])
  }

  found = routes.map(route => opening.way(route, @taught))
  proof if routes.size > 0 and options.are_lessons(@graph, routes[0]) {
    same_length(@graph, @book, @taught, routes[0], found[0][Int(opening.chosen is not none)..])
  }

  if not found.all(way => referee.approves(@book, @taught, start, phrase, way)) {
    panic("the tables gave a way that breaks a rule")
  }

  found
}

// Gets ready for more questions like those so far. It changes no answer.
pub fn Caller.prepare(edit self, asked: Size, to_come: Size) {
  @distances.prepare(@graph, asked, to_come)
}

// Some way home obeys the rules, and takes exactly that many beats.
pub spec fn can_take(book: Book, taught: [Size], start: Floor, beats: Size) -> Bool {
  opaque
  any way: Way { obeys_rules(book, taught, start, beats, way) }
}

pub fn Caller.fewest_beats(edit self, start: Floor) -> Size? {
  claim if result is some(fewest) { can_take(@book, @taught, start, fewest) }
  claim every way: Way {
    if is_danceable(@book, @taught, start, none, way) {
      result is some(fewest) and fewest <= length(@book, way)
    }
  }

  found = @ways(start, none, 1)
  Size(referee.total_beats(@book, try found.first()))
}

// This is `fewest_beats` for when a phrase has been refused. If the distance table would be slow,
// it tries each phrase in turn, which costs no more than a timetable.
pub fn Caller.shortest_phrase(edit self, start: Floor) -> Size? {
  claim if result is some(fewest) { can_take(@book, @taught, start, fewest) }
  claim every way: Way {
    if is_danceable(@book, @taught, start, none, way) {
      result is some(fewest) and fewest <= length(@book, way)
    }
  }

  if start.strain is not none { return @fewest_beats(start) }

  opening = try @opening(start)
  if quickest.way_if_quick(@graph, edit @distances, opening.end()) is some(route) {
    return Size(referee.total_beats(@book, @approved(start, none, opening, [route])[0]))
  }

  for beats in 0..=max_phrase_beats {
    if @can_fill(start, beats) { return beats }
  }

  @fewest_beats(start)
}

// Some way home obeys the rules, and fills the phrase if there is one, if the dancers first stand
// still for that many beats.
pub spec fn wait_works(book: Book, taught: [Size], start: Floor, phrase: Size?, wait: Int) -> Bool {
  opaque
  count = Size.of(start.count + wait) else return false
  any way: Way {
    is_danceable(book, taught, Floor { ..start, count }, phrase, way)
  }
}

// Returns the shortest wait, of less than a strain, after which some way fits the music, and fills
// the phrase if there is one.
pub fn Caller.shortest_wait(edit self, start: Floor, phrase: Size?) -> Size? {
  proved require (phrase else 0) <= max_phrase_beats
  claim if result is some(wait) {
    0 < wait < (start.strain else 0) and wait_works(@book, @taught, start, phrase, wait)
  }

  claim every other in 1..(start.strain else 0) {
    if wait_works(@book, @taught, start, phrase, other) { result is some(wait) and wait <= other }
  }

  for wait in 1..try start.strain {
    if @can_wait(start, phrase, wait) { return wait }
  }

  none
}

fn Caller.can_wait(edit self, start: Floor, phrase: Size?, wait: Size) -> Bool {
  proved require start.strain is not none, (phrase else 0) <= max_phrase_beats
  claim result == wait_works(@book, @taught, start, phrase, wait)

  not @ways(start.after_waiting(wait), phrase, 1).is_empty()
}

// Returns the nearest shorter and the nearest longer phrase that can be filled, where there's one
// within a tune's length of this one.
pub fn Caller.nearest_phrases(edit self, start: Floor, beats: PhraseBeats) -> List<Size> {
  claim every offered in result {
    offered != beats and can_take(@book, @taught, start, offered)
  }

  claim every other in max(beats - 64, 1)..beats {
    if can_take(@book, @taught, start, other) {
      any offered in result { other <= offered < beats }
    }
  }

  claim every other in beats + 1..=min(beats + 64, max_phrase_beats) {
    if can_take(@book, @taught, start, other) {
      any offered in result { beats < offered <= other }
    }
  }

  tune = 64
  var nearest = List<Size>()
  for shorter in reverse max(beats - tune, 1)..beats {
    if not @can_fill(start, shorter) { continue }
    nearest.push(shorter)
    break
  }

  for longer in beats + 1..=min(beats + tune, max_phrase_beats) {
    if not @can_fill(start, longer) { continue }
    nearest.push(longer)
    break
  }

  nearest
}

fn Caller.can_fill(edit self, start: Floor, beats: Size) -> Bool {
  proved require beats <= max_phrase_beats
  claim result == can_take(@book, @taught, start, beats)

  not @ways(start, beats, 1).is_empty()
}
