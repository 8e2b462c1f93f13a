// Reads ways home out of the distance table: the quickest, and then the best detours from it.
import ./distance { Distances, no_way }
import ./options { Option, Options, are_lessons, length }
import ./states { Graph, State }
import ./survey { Survey }
import ./trail { Trail }

// A way that follows the quickest for some figures, takes another, and then hurries home. It has
// `spent` so many beats by the end of that other figure, and has `beats` in all, as far as is
// known.
data Detour { shared_figures: Size, option: Option, spent: Int, beats: Int = no_way }

// Returns up to `count` different ways, quickest first. There are none only if there's no way home.
pub simd fn ways(
  graph: Graph,
  edit distances: Distances,
  start: State,
  count: Int,
) -> List<List<Option>> {
  require count > 0
  proved require distances.is_sound(graph)
  claim distances.is_sound(graph)
  claim every beats in 0..no_way {
    if graph.has_way(start, beats) {
      result.size > 0 and length(result[0]) <= beats and are_lessons(graph, result[0])
    }
  }

  var survey = Survey.of(graph, edit distances, start) else return []
  best = descend(graph, distances, survey, start)
  if count == 1 { return [best] }

  var detours = detours_from(graph, distances, start, best), found: List<List<Option>> = [best]
  var loops = Loops {}
  measure(edit detours, distances, survey)
  while found.size < count {
    place = find_quickest(detours) else break
    if detours[place].beats >= survey.limit {
      if survey.limit == no_way { break }
      survey.widen(graph, edit distances, min(detours[place].beats + 1, no_way), proof_only(start))
      measure(edit detours, distances, survey)
      continue
    }

    Detour { shared_figures, option, .. } = detours.swap_remove(place)
    shared = best[..shared_figures]
    route = complete(graph, distances, survey, start, shared, option, edit loops) else continue
    found.push(route)
  }

  found
}

// A tie goes to the detour that leaves first, and then to the figure that was taught first.
fn find_quickest(detours: [Detour]) -> Size? {
  var best: Size = 0, fewest = (try detours.first()).beats
  for place, detour in detours {
    if detour.beats > fewest { continue }
    if detour.order() < detours[best].order() { (best, fewest) = (place, detour.beats) }
  }

  best
}

inline fn Detour.order(self) -> (Int, Size, u32) { (@beats, @shared_figures, @option.lesson) }

simd fn detours_from(
  graph: Graph,
  distances: Distances,
  start: State,
  best: [Option],
) -> List<Detour> {
  var detours = List<Detour>(), state = start, spent = 0
  for shared_figures, chosen in best {
    for option in Options(graph, distances, state) {
      if option.lesson == chosen.lesson { continue }
      detours.push(Detour { shared_figures, option, spent: spent + option.beats })
    }

    state = chosen.next
    spent += chosen.beats
  }

  detours
}

simd fn measure(edit detours: [Detour], distances: Distances, survey: Survey) {
  for edit detour in detours {
    detour.beats = detour.spent + survey.beats_home(distances, detour.option.next)
  }
}

// Returns the quickest way from a start whose distance is known.
pub simd fn descend(
  graph: Graph,
  distances: Distances,
  survey: Survey,
  start: State,
) -> List<Option> {
  claim length(result) == max(survey.estimate(distances, start), 0), are_lessons(graph, result)

  var route = List<Option>(), state = start, left = survey.beats_home(distances, start)
  while left > 0 {
    invariant length(route) + max(left, 0) == max(survey.estimate(distances, start), 0)

    best = next_step(graph, distances, survey, state, left, _ => true)
      else panic("some figure accounts for a distance")
    route.push(best)
    (state, left) = (best.next, left - best.beats)
  }

  route
}

// Returns a figure that begins a quickest way, of `left` beats, and leads to a state that's open. A
// tie goes to the longer figure, since that tends to leave fewer to call, and then to the one that
// was taught first.
inline fn next_step(
  graph: Graph,
  distances: Distances,
  survey: Survey,
  state: State,
  left: Int,
  is_open: fn(State) -> Bool,
) -> Option? {
  claim if result is some(best) {
    best.beats <= left and graph.has_lesson(best.lesson, best.beats)
  }

  var best = Option { next: state, lesson: 0, beats: 0 }
  for option in Options(graph, distances, state) {
    if option.beats > left { continue }
    if option.beats + survey.beats_home(distances, option.next) != left { continue }
    if (option.beats, best.lesson) > (best.beats, option.lesson) and is_open(option.next) {
      best = option
    }
  }

  if best.beats == 0 { none } else { best }
}

// Returns the whole way for a detour, by the first of the quickest ways on from it that has no
// useless loop, or none if they all have one. Each figure after the detour brings the dancers
// nearer home, so such a loop can only go back into the part that's `shared` with the quickest way.
simd fn complete(
  graph: Graph,
  distances: Distances,
  survey: Survey,
  start: State,
  shared: [Option],
  detour: Option,
  edit loops: Loops,
) -> List<Option>? {
  var trail = Trail.new(shared.size), route = copy shared
  trail.push(start)
  for option in shared { trail.push(option.next) }

  route.push(detour)
  while route.size > shared.size {
    state = route[route.size - 1].next
    left = survey.beats_home(distances, state)
    if left == 0 { return route }

    // The dancers can be nearer home when they come back to a position, if a hand has been freed.
    is_idle =
      trail.last_visit(state) is some(earlier) and survey.beats_home(distances, earlier) <= left
    if not is_idle {
      step =
        next_step(graph, distances, survey, state, left, next => not loops.has(next, shared.size))
      if step is some(option) {
        route.push(option)
        continue
      }
    }

    loops.add(state, shared.size)
    _ = route.pop()
  }

  none
}

// The states from which every quickest way is known to make a useless loop, if so many figures of
// the quickest way came first. With more of them it still would, so only the fewest is kept.
type Loops { fewest_shared: Map<State, Size> = Map() }

fn Loops.has(self, state: State, shared_figures: Size) -> Bool {
  @fewest_shared.get(state) is some(fewest) and fewest <= shared_figures
}

fn Loops.add(edit self, state: State, shared_figures: Size) {
  if not @has(state, shared_figures) { @fewest_shared[state] = shared_figures }
}
