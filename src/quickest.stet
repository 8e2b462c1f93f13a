// Reads ways home out of the distance table: the quickest, and then the best detours from it.
import ./book { Book }
import ./distance { Distances }
import ./options { Option, options_from }
import ./referee { Floor, Way }
import ./states { State }

// A way that follows the quickest for some figures, takes another, and then hurries home.
data Detour { shared_figures: Size, option: Option, beats: Int }

// Returns up to `count` different ways, quickest first. There are none only if there's no way home.
pub fn ways(
  book: Book,
  taught: [Size],
  distances: Distances,
  start: Floor,
  count: Size,
) -> List<Way> {
  require count > 0

  if distances.beats_home(State.of(start)) is none { return [] }
  best = descend(book, taught, distances, start)

  var detours = List<Detour>(), floor = start, spent = 0
  for shared_figures, chosen in best {
    for option in options_from(book, taught, floor) {
      if option == chosen { continue }
      beats = spent + (beats_by(option, distances) else continue)
      detours.push(Detour { shared_figures, option, beats })
    }

    floor = chosen.next
    spent += chosen.beats
  }

  var found: List<Way> = [best.map(option => option.step())]
  for detour in detours.sorted_by(detour => detour.beats) {
    if found.size == count { break }
    var route = copy best[..detour.shared_figures]
    route.push(detour.option)
    route.append(descend(book, taught, distances, detour.option.next))
    if not has_idle_loop(distances, start, route) { found.push(route.map(option => option.step())) }
  }

  found
}

// Returns the beats of the quickest way home that begins with this option.
fn beats_by(option: Option, distances: Distances) -> Int? {
  option.beats + try distances.beats_home(State.of(option.next))
}

// Returns the quickest way from a start that has one. A tie goes to the longer figure, since that
// tends to leave fewer to call.
fn descend(book: Book, taught: [Size], distances: Distances, start: Floor) -> List<Option> {
  var route = List<Option>(), floor = start
  while floor.position != book.home {
    beats = beats_left(distances, floor)
    best = options_from(book, taught, floor).filter(option => beats_by(option, distances) == beats)
    option = best.min_by(option => -option.beats) else panic("some figure accounts for a distance")
    route.push(option)
    floor = option.next
  }

  route
}

// Returns whether the dancers come back to a position and are no nearer home than they were. They
// can be nearer, if the loop has freed a hand.
fn has_idle_loop(distances: Distances, start: Floor, route: [Option]) -> Bool {
  var seen = Map.of_pairs([(start.position, beats_left(distances, start))])
  for option in route {
    beats = beats_left(distances, option.next)
    if seen.get(option.next.position) is some(earlier) and earlier <= beats { return true }
    seen[option.next.position] = beats
  }

  false
}

fn beats_left(distances: Distances, floor: Floor) -> Int {
  distances.beats_home(State.of(floor)) else panic("the floor is on a way home")
}
