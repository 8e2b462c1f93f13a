// Keeps one class's tables, and offers only ways that the referee has approved.
import ./book { Book }
import ./distance { Distances }
import ./filling { Filler }
import ./quickest
import ./referee { Floor, Way }
import ./states { Graph, State }

pub type PhraseBeats = Int where 1 <= it <= distance.max_beats

pub type Caller {
  pub readonly book: Book,
  pub readonly taught: List<Size>,
  graph: Graph,
  distances: Distances,
  filler: Filler,
}
  claim @graph.covers(@book, @taught), @distances.is_sound(@graph)

pub fn Caller.new(take book: Book, take taught: List<Size>) -> Caller {
  graph = Graph.new(book, taught)
  distances = Distances.new(graph)
  Caller { book, taught, graph, distances, filler: Filler.new() }
}

// Returns up to `count` ways home, which fill the phrase if there is one.
pub fn Caller.ways(edit self, start: Floor, phrase: Size?, count: Size) -> List<Way> {
  require count > 0
  claim every way in result {
    referee.obeys_rules(old @book, old @taught, start, phrase, way)
  }

  routes = if phrase is some(beats) {
    @filler.ways(@graph, edit @distances, State.of(start), u16(beats), count)
  } else {
    quickest.ways(@graph, edit @distances, State.of(start), count)
  }

  found = routes.map(route => route.map(option => option.step(@taught)))
  if not found.all(way => referee.approves(@book, @taught, start, phrase, way)) {
    panic("the tables gave a way that breaks a rule")
  }

  found
}

// Gets ready for more questions like those so far. It changes no answer.
pub fn Caller.prepare(edit self, asked: Size, to_come: Size) {
  @distances.prepare(@graph, asked, to_come)
}

pub fn Caller.fewest_beats(edit self, start: Floor) -> Int? {
  quickest.fewest_beats(@graph, edit @distances, State.of(start))
}

// Returns the nearest shorter and the nearest longer phrase that can be filled, where there's one
// within a tune's length of this one.
pub fn Caller.nearest_phrases(edit self, start: Floor, beats: PhraseBeats) -> List<Size> {
  tune = 64
  var nearest = List<Size>()
  for length in reverse max(beats - tune, 1)..beats {
    if not @can_fill(start, length) { continue }
    nearest.push(length)
    break
  }

  for length in beats + 1..=min(beats + tune, distance.max_beats) {
    if not @can_fill(start, length) { continue }
    nearest.push(length)
    break
  }

  nearest
}

fn Caller.can_fill(edit self, start: Floor, beats: PhraseBeats) -> Bool {
  not @filler.ways(@graph, edit @distances, State.of(start), u16(beats), 1).is_empty()
}
