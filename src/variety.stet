// The rule for variety, which says which figure a way should take next if several would do.
import ./options { Opening, Option }
import ./states { Graph }
import ./trail { Trail }

// How often a figure has been called in the way that's being walked, and in the earlier ones.
data Uses { here: u16 = 0, earlier: u32 = 0 }

// `uses` is in the class's order, and the trail is that of the way that's being walked.
pub type Variety { chosen: Option?, uses: List<Uses>, trail: Trail }

// This is for ways that take so many beats after the opening. A chosen figure counts just as if the
// walk had taken it.
pub fn Variety.new(graph: Graph, opening: Opening, beats: u16) -> Variety {
  var variety = Variety {
    chosen: opening.chosen,
    uses: List.filled(graph.lesson_count, Uses {}),
    trail: Trail.new(beats / 4),
  }

  variety.trail.push(opening.start)
  if opening.chosen is some(option) { variety.advance(option) }
  variety
}

// The lowest is best. What matters most is not to repeat a figure in this way, then to go somewhere
// new, and then to differ from the earlier ways. A tie goes to the figure that was taught first.
pub inline fn Variety.staleness(self, option: Option) -> (Int, u64) {
  Option { next, lesson, .. } = option
  in_this_way = 2 * Int(@uses[lesson].here) + Int(@trail.last_visit(next) is not none)
  (in_this_way, (u64(@uses[lesson].earlier) << 32) | u64(lesson))
}

pub inline fn Variety.advance(edit self, option: Option) {
  @trail.push(option.next)
  @uses[option.lesson].here += 1
}

// Takes back the last figure, which has to be this one.
pub inline fn Variety.retreat(edit self, option: Option) {
  _ = @trail.pop()
  @uses[option.lesson].here -= 1
}

// Counts the opening and this route as an earlier way.
pub fn Variety.remember(edit self, route: [Option]) {
  for option in route { @uses[option.lesson].earlier += 1 }
  if @chosen is some(option) { @uses[option.lesson].earlier += 1 }
}
