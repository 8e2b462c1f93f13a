// Keeps one class's tables, and offers only ways that the referee has approved.
part proofs/caller

import ./book { Book }
import ./distance { Distances }
import ./figure { leads }
import ./filling
import ./guide { Guide }
import ./music {
  PhraseBeats, Strain, can_come_after, fits_before, max_fitting_beats, max_phrase_beats,
}
import ./options { Opening, Option }
import ./question { Floor, Question }
import ./quickest
import ./referee { Step, Way, begins_as_chosen, is_way, length, obeys_rules }
import ./states { Graph, State }
import ./survey

pub type Caller {
  pub readonly book: Book,
  pub readonly taught: List<Size>,
  graph: Graph,
  distances: Distances,
  plain_guide: Guide,   // This is for phrases without a strain.
  strain_guide: Guide,  // This is for the last strain that was asked about.
}
  claim @graph.covers(@book, @taught), @distances.is_sound(@graph)
  claim @plain_guide.is_sound(@graph), @plain_guide.is_plain(), @strain_guide.is_sound(@graph)
  claim every method { identical(@book, old @book) and @taught == old @taught }

// The claims leave out ways of a trillion beats or more, which would take millennia to dance.
pub spec fn is_danceable(book: Book, taught: [Size], question: Question, way: Way) -> Bool {
  obeys_rules(book, taught, question, way) and length(book, way) < 1_000_000_000_000
}

pub fn Caller.new(take book: Book, take taught: List<Size>) -> Caller {
  claim if succeeds { identical(result.book, book) and result.taught == taught }

  graph = Graph.new(book, taught)
  distances = Distances.new(graph)
  Caller { book, taught, graph, distances, plain_guide: Guide.new(1), strain_guide: Guide.new(1) }
}

// Returns up to `count` ways home, which fill the phrase if there is one, fit the music if there's
// a strain, and begin with the chosen figure if there's one.
pub fn Caller.ways(edit self, question: Question, count: Int) -> List<Way> {
  require count > 0
  claim every way in result { obeys_rules(@book, @taught, question, way) }

  // If there's any way home, one is offered, and none is quicker than the first.
  claim every way: Way {
    if is_danceable(@book, @taught, question, way) {
      result.size > 0 and length(@book, result[0]) <= length(@book, way)
    }
  }

  opening = @opening(question) else return []
  if question.phrase is some(beats) and beats < opening.beats() { return [] }
  if question.floor.strain is some(strain) {
    return @ways_in_time(question, opening, strain, count)
  }

  routes = if question.phrase is some(beats) {
    rest = u16(beats - opening.beats())
    filling.ways(@graph, edit @distances, edit @plain_guide, opening, rest, count)
  } else {
    quickest.ways(@graph, edit @distances, opening.end(), count)
  }

  @approved(question, opening, routes)
}

// Returns none if the chosen figure is untaught, would repeat a hand or can't start from here.
fn Caller.opening(self, question: Question) -> Opening? {
  claim if result is some(opening) { is_lesson(opening, @book, @taught) }
  claim every way: Way {
    if is_way(@book, @taught, question.floor, way) and begins_as_chosen(question, way) {
      result is some(opening) and begins_way(opening, @graph, question.floor, length(@book, way))
    }
  } by {
    if question.first is some(number) {
      chosen_begins_way(@graph, @book, @taught, question.floor, way, number)
    }
  }

  start = question.floor
  number = question.first else return Opening { start: State.of(start) }
  lesson = try @taught.find(number)
  figure = @book.figures[number]
  if start.last_hand is some(hand) and figure.hands.first() == hand { return none }

  after = Floor { position: try figure.dance(start.position), last_hand: figure.last_hand() }
  chosen = Option { next: State.of(after), lesson: u32(lesson), beats: u8(figure.beats) }
  Opening { start: State.of(start), chosen }
}

// Without a phrase, these are the ways for a phrase of the quickest length that fits.
fn Caller.ways_in_time(
  edit self,
  question: Question,
  opening: Opening,
  strain: Strain,
  count: Int,
) -> List<Way> {
  require count > 0
  proved require question.floor.strain == strain
  proved require is_lesson(opening, @book, @taught),
    begins_every_way(opening, @graph, @book, @taught, question)
  claim every way in result { obeys_rules(@book, @taught, question, way) }
  claim every way: Way {
    if is_danceable(@book, @taught, question, way) {
      result.size > 0 and length(@book, result[0]) <= length(@book, way)
    }
  }

  Question { floor, phrase, .. } = question
  spent = opening.beats()
  if not can_come_after(strain, spent, floor.count) { return [] }

  if @strain_guide.timetable.strain != strain { @strain_guide = Guide.new(strain) }
  (least, most) = ((phrase else spent) - spent, (phrase else max_fitting_beats) - spent)
  rest = @strain_guide.timetable.first_fit(@graph, opening.end(), floor.count + spent, least, most)
    else return []
  routes = filling.ways(@graph, edit @distances, edit @strain_guide, opening, u16(rest), count)
  if routes.is_empty() { panic("some way accounts for each bit of the timetable") }
  @approved(Question { ..question, phrase: spent + rest }, opening, routes)
}

// Returns the ways that follow the opening by these routes, once the referee has checked each.
fn Caller.approved(
  self,
  question: Question,
  opening: Opening,
  routes: [List<Option>],
) -> List<Way> {
  proved require is_lesson(opening, @book, @taught)
  claim result.size == routes.size
  claim every way in result { obeys_rules(@book, @taught, question, way) }
  claim if routes.size > 0 and options.are_lessons(@graph, routes[0]) {
    length(@book, result[0]) == opening.beats() + options.length(routes[0])
  }

  found = routes.map(route => opening.way(route, @taught))
  proof if routes.size > 0 and options.are_lessons(@graph, routes[0]) {
    same_length(@graph, @book, @taught, routes[0], found[0][Int(opening.chosen is not none)..])
  }

  if not found.all(way => referee.approves(@book, @taught, question, way)) {
    panic("the tables gave a way that breaks a rule")
  }

  found
}

// Gets ready for more questions like those so far. It changes no answer.
pub fn Caller.prepare(edit self, asked: Size, to_come: Size) {
  @distances.prepare(@graph, asked, to_come)
}

pub fn Caller.has_way(edit self, question: Question) -> Bool {
  claim if result {
    any way: Way { obeys_rules(@book, @taught, question, way) }
  }

  claim every way: Way {
    if is_danceable(@book, @taught, question, way) { result }
  }

  not @ways(question, 1).is_empty()
}

// Some way would answer the question if it asked for that many beats, whatever its own phrase is.
pub spec fn can_take(book: Book, taught: [Size], question: Question, beats: Size) -> Bool {
  opaque
  any way: Way {
    obeys_rules(book, taught, Question { ..question, phrase: none }, way)
      and length(book, way) == beats
  }
}

// Returns the beats of the quickest way, whatever the question's phrase is, or none if there's no
// way of any length.
pub fn Caller.fewest_beats(edit self, question: Question) -> Size? {
  claim if result is some(fewest) { can_take(@book, @taught, question, fewest) }
  claim every way: Way {
    if is_danceable(@book, @taught, Question { ..question, phrase: none }, way) {
      result is some(fewest) and fewest <= length(@book, way)
    }
  }

  any_length = question.at_any_length()
  if question.floor.strain is none {
    opening = try @opening(question)
    match survey.search(@graph, edit @distances, opening.end()) {
      :found(known) => {
        route = quickest.descend(@graph, @distances, known, opening.end())
        return Size(referee.total_beats(@book, @approved(any_length, opening, [route])[0]))
      }
      :no_way => return none

      // Trying each phrase costs no more than a timetable. Only a longer way needs the whole table.
      :gave_up => for beats in 0..=max_phrase_beats {
        if @can_fill(question, beats) { return beats }
      }
    }
  }

  found = @ways(any_length, 1)
  Size(referee.total_beats(@book, try found.first()))
}

// Some way home obeys the rules, and fills the phrase if there is one, if the dancers first stand
// still for that many beats.
pub spec fn wait_works(book: Book, taught: [Size], question: Question, wait: Int) -> Bool {
  opaque
  count = Size.of(question.floor.count + wait) else return false
  later = Question { ..question, floor: Floor { ..question.floor, count } }
  any way: Way { is_danceable(book, taught, later, way) }
}

// Returns the shortest wait, of less than a strain, after which some way fits the music, and fills
// the phrase if there is one.
pub fn Caller.shortest_wait(edit self, question: Question) -> Size? {
  claim if result is some(wait) {
    0 < wait < (question.floor.strain else 0) and wait_works(@book, @taught, question, wait)
  }

  claim every other in 1..(question.floor.strain else 0) {
    if wait_works(@book, @taught, question, other) { result is some(wait) and wait <= other }
  }

  for wait in 1..try question.floor.strain {
    if @can_wait(question, wait) { return wait }
  }

  none
}

fn Caller.can_wait(edit self, question: Question, wait: Size) -> Bool {
  proved require question.floor.strain is not none
  claim result == wait_works(@book, @taught, question, wait)

  @has_way(question.after_waiting(wait))
}

// Returns the nearest shorter and the nearest longer phrase that can be filled, where there's one
// within a tune's length of the question's.
pub fn Caller.nearest_phrases(edit self, question: Question) -> List<Size> {
  proved require question.phrase is not none

  spec asked = question.phrase else 0
  claim every offered in result {
    offered != asked and can_take(@book, @taught, question, offered)
  }

  claim every other in max(asked - 64, 1)..asked {
    if can_take(@book, @taught, question, other) {
      any offered in result { other <= offered < asked }
    }
  }

  claim every other in asked + 1..=min(asked + 64, max_phrase_beats) {
    if can_take(@book, @taught, question, other) {
      any offered in result { asked < offered <= other }
    }
  }

  beats = question.phrase else never
  tune = 64
  var nearest = List<Size>()
  for shorter in reverse max(beats - tune, 1)..beats {
    if not @can_fill(question, shorter) { continue }
    nearest.push(shorter)
    break
  }

  for longer in beats + 1..=min(beats + tune, max_phrase_beats) {
    if not @can_fill(question, longer) { continue }
    nearest.push(longer)
    break
  }

  nearest
}

fn Caller.can_fill(edit self, question: Question, beats: PhraseBeats) -> Bool {
  claim result == can_take(@book, @taught, question, beats)

  @has_way(Question { ..question, phrase: beats })
}
