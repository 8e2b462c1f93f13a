// Reads ways home out of the distance table: the quickest, and then the best detours from it.
import ./distance { Distances, no_way }
import ./options { Option, Options, are_lessons, length }
import ./states { Graph, State }
import ./survey { Survey }
import ./trail { Trail }

// A way that follows the quickest for some figures, takes another, and then hurries home. It has
// `spent` so many beats by the end of that other figure, and has `beats` in all, as far as is
// known.
data Detour { shared_figures: Size, option: Option, spent: Int, beats: Int = no_way }

// Returns up to `count` different ways, quickest first. There are none only if there's no way home.
pub simd fn ways(
  graph: Graph,
  edit distances: Distances,
  start: State,
  count: Int,
) -> List<List<Option>> {
  require count > 0
  proved require distances.is_sound(graph)
  claim distances.is_sound(graph)
  claim every beats in 0..no_way {
    if graph.has_way(start, beats) {
      result.size > 0 and length(result[0]) <= beats and are_lessons(graph, result[0])
    }
  }

  var survey = Survey.of(graph, edit distances, start) else return []
  var best = List<Option>()
  descend(graph, distances, survey, start, edit best)
  if count == 1 { return [best] }

  var detours = detours_from(graph, distances, start, best), found: List<List<Option>> = [best]
  measure(edit detours, distances, survey)
  while found.size < count {
    place = find_quickest(detours) else break
    if detours[place].beats >= survey.limit {
      if survey.limit == no_way { break }
      survey.widen(graph, edit distances, min(detours[place].beats + 1, no_way), proof_only(start))
      measure(edit detours, distances, survey)
      continue
    }

    detour = detours.swap_remove(place)
    var route = copy best[..detour.shared_figures]
    route.push(detour.option)
    descend(graph, distances, survey, detour.option.next, edit route)
    if not has_idle_loop(distances, survey, start, route) { found.push(route) }
  }

  found
}

// A tie goes to the detour that leaves first, and then to the figure that was taught first.
fn find_quickest(detours: [Detour]) -> Size? {
  var best: Size = 0, fewest = (try detours.first()).beats
  for place, detour in detours {
    if detour.beats > fewest { continue }
    if detour.order() < detours[best].order() { (best, fewest) = (place, detour.beats) }
  }

  best
}

inline fn Detour.order(self) -> (Int, Size, u32) { (@beats, @shared_figures, @option.lesson) }

simd fn detours_from(
  graph: Graph,
  distances: Distances,
  start: State,
  best: [Option],
) -> List<Detour> {
  var detours = List<Detour>(), state = start, spent = 0
  for shared_figures, chosen in best {
    for option in Options(graph, distances, state) {
      if option.lesson == chosen.lesson { continue }
      detours.push(Detour { shared_figures, option, spent: spent + option.beats })
    }

    state = chosen.next
    spent += chosen.beats
  }

  detours
}

simd fn measure(edit detours: [Detour], distances: Distances, survey: Survey) {
  for edit detour in detours {
    detour.beats = detour.spent + survey.beats_home(distances, detour.option.next)
  }
}

// Adds the quickest way from a start whose distance is known. A tie goes to the longer figure,
// since that tends to leave fewer to call, and then to the one that was taught first.
simd fn descend(
  graph: Graph,
  distances: Distances,
  survey: Survey,
  start: State,
  edit route: List<Option>,
) {
  claim length(route) == length(old route) + max(survey.estimate(distances, start), 0)
  claim if are_lessons(graph, old route) { are_lessons(graph, route) }

  var state = start, left = survey.beats_home(distances, start)
  while left > 0 {
    invariant length(route) + max(left, 0)
      == length(old route) + max(survey.estimate(distances, start), 0)

    var best = Option { next: state, lesson: 0, beats: 0 }
    for option in Options(graph, distances, state) {
      invariant identical(_rest.graph, graph),
        best.beats <= left,
        best.beats == 0 or graph.has_lesson(best.lesson, best.beats)

      if option.beats > left { continue }
      if option.beats + survey.beats_home(distances, option.next) != left { continue }
      if (option.beats, best.lesson) > (best.beats, option.lesson) { best = option }
    }

    if best.beats == 0 { panic("some figure accounts for a distance") }
    route.push(best)
    (state, left) = (best.next, left - best.beats)
  }
}

// Returns whether the dancers come back to a position and are no nearer home than they were. They
// can be nearer, if the loop has freed a hand.
simd fn has_idle_loop(distances: Distances, survey: Survey, start: State, route: [Option]) -> Bool {
  var trail = Trail.new(route.size)
  trail.push(start)
  for option in route {
    if trail.last_visit(option.next) is some(earlier)
        and survey.beats_home(distances, earlier) <= survey.beats_home(distances, option.next) {
      return true
    }

    trail.push(option.next)
  }

  false
}
