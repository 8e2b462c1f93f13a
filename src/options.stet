// The figures that can be called next.
import ./rank
import ./referee { Step }
import ./states { Graph, State }

// `lesson` is the figure's place in the class's list.
pub data Option { next: State, lesson: u32, beats: u8 }

pub fn Option.step(self, taught: [Size]) -> Step {
  Step { figure: taught[@lesson], after: @next.position() }
}

// Visits each taught figure that the formation and the last hand allow, in no useful order.
pub inline fn each_option(graph: Graph, state: State, visit: fn(Option)) {
  placings = rank.placings_of(state.arrangement)
  var last_lesson = -1
  for link in graph.links_from(state) {
    // Two of a figure's moves may both apply, if they do the same thing.
    if (placings & link.barred != 0) | (link.lesson == last_lesson) { continue }
    last_lesson = link.lesson
    visit(Option { next: link.state_after(state), lesson: link.lesson, beats: link.beats })
  }
}
