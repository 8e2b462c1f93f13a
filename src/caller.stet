// Keeps one class's tables, and offers only ways that the referee has approved.
import ./book { Book }
import ./distance { Distances }
import ./filling
import ./phrase { Phrases }
import ./quickest
import ./referee { Floor, Way }
import ./states { Graph, State }

pub type PhraseBeats = Int where 1 <= it <= distance.max_beats

// The phrase table isn't made until a phrase is asked for.
pub type Caller {
  pub readonly book: Book,
  pub readonly taught: List<Size>,
  graph: Graph,
  distances: Distances,
  phrases: Phrases?,
}

pub fn Caller.new(take book: Book, take taught: List<Size>) -> Caller {
  graph = Graph.new(book, taught)
  distances = Distances.new(graph)
  Caller { book, taught, graph, distances, phrases: none }
}

// Returns up to `count` ways home, which fill the phrase if there is one.
pub fn Caller.ways(edit self, start: Floor, phrase: Size?, count: Size) -> List<Way> {
  require count > 0
  claim every way in result {
    referee.obeys_rules(old @book, old @taught, start, phrase, way)
  }

  found = if phrase is some(beats) {
    phrases = covering(edit @phrases, @graph, @distances, beats)
    filling.ways(@book, @taught, phrases, start, beats, count)
  } else {
    quickest.ways(@book, @taught, @distances, start, count)
  }

  if not found.all(way => referee.approves(@book, @taught, start, phrase, way)) {
    panic("the tables gave a way that breaks a rule")
  }

  found
}

pub fn Caller.fewest_beats(self, start: Floor) -> Int? { @distances.beats_home(State.of(start)) }

// Returns the nearest shorter and the nearest longer phrase that can be filled, where there's one
// within a tune's length of this one.
pub fn Caller.nearest_phrases(edit self, start: Floor, beats: PhraseBeats) -> List<Size> {
  tune = 64
  longest = min(beats + tune, distance.max_beats)
  phrases = covering(edit @phrases, @graph, @distances, longest)
  var shorter: Size? = none, longer: Size? = none
  for length in max(beats - tune, 1)..=longest {
    if not phrases.fits(State.of(start), length) { continue }
    if length < beats { shorter = length }
    if length > beats and longer is none { longer = length }
  }

  [shorter, longer].filter_map(length => length)
}

fn covering(edit cache: Phrases?, graph: Graph, distances: Distances, beats: Size) -> edit Phrases {
  if cache is none { cache = Phrases.new(graph, distances) }
  edit phrases = cache else panic("it has just been made")
  phrases.cover(beats)
  phrases
}
