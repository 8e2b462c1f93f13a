// Reads ways home out of the distance table: the quickest, and then the best detours from it.
import ./distance { Distances, no_way }
import ./options { Option, each_option }
import ./states { Graph, State }
import ./trail { Trail }

// A way that follows the quickest for some figures, takes another, and then hurries home.
data Detour { shared_figures: Size, option: Option, beats: Int }

// Returns up to `count` different ways, quickest first. There are none only if there's no way home.
pub simd fn ways(
  graph: Graph,
  distances: Distances,
  start: State,
  count: Size,
) -> List<List<Option>> {
  require count > 0

  fewest = distances.at_least(start)
  if fewest == no_way { return [] }
  var best = List<Option>()
  descend(graph, distances, start, edit best)

  var detours = List<Detour>(), state = start, spent = 0
  for shared_figures, chosen in best {
    each_option(graph, state, option => {
      beats = spent + option.beats + distances.at_least(option.next)
      if option.lesson != chosen.lesson and beats < no_way {
        detours.push(Detour { shared_figures, option, beats })
      }
    })

    state = chosen.next
    spent += chosen.beats
  }

  var found: List<List<Option>> = [best]
  while found.size < count {
    place = detours.find_min_by(
      detour => (detour.beats, detour.shared_figures, detour.option.lesson)
    ) else break
    detour = detours.swap_remove(place)
    var route = copy best[..detour.shared_figures]
    route.push(detour.option)
    descend(graph, distances, detour.option.next, edit route)
    if not has_idle_loop(distances, start, route) { found.push(route) }
  }

  found
}

// Adds the quickest way from a start that has one. A tie goes to the longer figure, since that
// tends to leave fewer to call.
simd fn descend(graph: Graph, distances: Distances, start: State, edit route: List<Option>) {
  var state = start, left = distances.at_least(start)
  while left > 0 {
    var best = Option { next: state, lesson: 0, beats: 0 }
    each_option(graph, state, option => {
      if option.beats + distances.at_least(option.next) != left { return }
      if (option.beats, best.lesson) > (best.beats, option.lesson) { best = option }
    })

    if best.beats == 0 { panic("some figure accounts for a distance") }
    route.push(best)
    (state, left) = (best.next, left - best.beats)
  }
}

// Returns whether the dancers come back to a position and are no nearer home than they were. They
// can be nearer, if the loop has freed a hand.
simd fn has_idle_loop(distances: Distances, start: State, route: [Option]) -> Bool {
  var trail = Trail.new(route.size)
  trail.push(start)
  for option in route {
    if trail.last_visit(option.next) is some(earlier)
        and distances.at_least(earlier) <= distances.at_least(option.next) {
      return true
    }

    trail.push(option.next)
  }

  false
}
