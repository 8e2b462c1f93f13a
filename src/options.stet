// The figures that can be called next.
import ./distance { Distances }
import ./rank
import ./referee { Step }
import ./states { Graph, State, fan_size }

// `lesson` is the figure's place in the class's list.
pub data Option { next: State, lesson: u32, beats: u8 }

pub fn Option.step(self, taught: [Size]) -> Step {
  Step { figure: taught[@lesson], after: @next.position() }
}

// Visits each taught figure that the formation and the last hand allow, in no useful order. The
// visitor is likely to look up their distances, so those are all fetched from memory at once.
pub inline fn each_option(graph: Graph, distances: Distances, state: State, visit: fn(Option)) {
  (start, end) = graph.links_from(state)
  placings = rank.placings_of(state.arrangement)
  var last_lesson = -1
  for first in start..end by fan_size {
    links = graph.links[first..min(first + fan_size, end)]
    arrangements = fan_out(state.arrangement, graph.shuffles[first..first + fan_size])
    for k, link in links { distances.prefetch(link.state_after(state, arrangements[k])) }
    for k, link in links {
      // Two of a figure's moves may both apply, if they do the same thing.
      if (placings & link.barred != 0) | (link.lesson == last_lesson) { continue }
      last_lesson = link.lesson
      next = link.state_after(state, arrangements[k])
      visit(Option { next, lesson: link.lesson, beats: link.beats })
    }
  }
}

// Returns the arrangement after each of the shuffles.
inline fn fan_out(arrangement: rank.Packed, shuffles: [rank.Packed]) -> [u32; fan_size] {
  require shuffles.size == fan_size

  var lanes = [u32(0); fan_size]
  for i in 0..8 {
    shift = 3 * rank.item(arrangement, i)
    for k in 0..fan_size { lanes[k] |= ((shuffles[k] >> shift) & 7) << (3 * i) }
  }

  lanes
}
