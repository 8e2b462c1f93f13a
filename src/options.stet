// The figures that can be called next.
import ./distance { Distances }
import ./multiples { is_multiple }
import ./rank { Packed, Placings, partly_shuffled }
import ./referee { Step, Way }
import ./states { Graph, State, fan_size }

// `lesson` is the figure's place in the class's list.
pub data Option { next: State, lesson: u32, beats: u8 }

pub fn Option.step(self, taught: [Size]) -> Step {
  Step { figure: taught[@lesson], after: @next.position() }
}

// How every way has to begin, which is from `start`, and with the chosen figure if there's one.
pub data Opening { start: State, chosen: Option? = none }

// Returns the state from which the rest of a way is looked for.
pub inline fn Opening.end(self) -> State { @chosen?.next else @start }

pub inline fn Opening.beats(self) -> Size { @chosen?.beats else 0 }

// Returns the whole way, given the route that follows the opening.
pub fn Opening.way(self, route: [Option], taught: [Size]) -> Way {
  claim result.size == route.size + Int(@chosen is not none)
  claim if @chosen is some(option) { taught.get(option.lesson) == result[0].figure }
  claim every n, option in route {
    taught.get(option.lesson) == result[n + Int(@chosen is not none)].figure
  }

  var way = route.map(option => option.step(taught))
  if @chosen is some(option) { way.insert(0, option.step(taught)) }
  way
}

pub spec fn length(route: [Option]) -> Int { route.sum(option => Int(option.beats)) }

pub spec fn are_lessons(graph: Graph, route: [Option]) -> Bool {
  every option in route { graph.has_lesson(option.lesson, option.beats) }
}

// Yields each taught figure that the formation and the last hand allow, in no useful order. The
// caller is likely to look up their distances, so those are fetched from memory a fan at a time.
//
// graph.links[at..end] are still to be tried. The next is in that `lane` of the fan, whose
// `arrangements` are worked out at lane 0.
pub type Options {
  pub readonly graph: read Graph,
  distances: read Distances,
  pub readonly state: State,
  placings: Placings,
  at: Size,
  end: Size,
  lane: Lane = 0,
  arrangements: [u32; fan_size] = [0; fan_size],
  last_lesson: Int = -1,
}
  claim @placings == rank.placings_below(@state.arrangement, 8)
  claim @graph.first_from(@state) + @lane <= @at, @end == @graph.end_from(@state)
  claim @lane == 0 or is_fan(@arrangements, @state.arrangement, @graph.shuffles, @at - @lane)

type Lane = Int where 0 <= it < fan_size

// One of the options that are still to come begins a way home of that many beats.
pub spec fn Options.has_way(self, beats: Int) -> Bool {
  opaque
  any n in @at..@end {
    @graph.links[n].lesson != @last_lesson and @graph.begins_way(@state, n, beats)
  }
}

pub inline fn Options.new(graph: Graph, distances: Distances, state: State) -> Options {
  claim identical(result.graph, graph), result.state == state
  claim every beats: Int {
    if beats > 0 and graph.has_way(state, beats) { result.has_way(beats) }
  }

  (at, end) = graph.links_from(state)
  proof states.ways_begin_with_links(graph, state)
  Options { graph, distances, state, placings: rank.placings_of(state.arrangement), at, end }
}

pub Options is Iterator {
  inline fn next(edit self) -> Option? {
    claim identical(@graph, old @graph), @state == old @state
    claim if result is some(option) { option.beats > 0 and is_multiple(option.beats, @graph.unit) }
    claim if result is some(option) { @graph.has_lesson(option.lesson, option.beats) }
    claim every beats: Int {
      if (old self).has_way(beats) {
        result is some(option)
          and (@has_way(beats) or @graph.has_way(option.next, beats - option.beats))
      }
    }

    while @at < @end {
      invariant every beats: Int {
        if (old self).has_way(beats) { @has_way(beats) }
      }

      if @lane == 0 {
        @arrangements = fan_out(@state.arrangement, @graph.shuffles[@at..@at + fan_size])
        for k, link in @graph.links[@at..min(@at + fan_size, @end)] {
          @distances.prefetch(link.state_after(@arrangements[k]))
        }
      }

      (link, arrangement) = (@graph.links[@at], @arrangements[@lane])
      proof {
        rank.free_by_placings(@state.arrangement, link.barred)
        states.about_link(@graph, @state, @at)
      }

      (@at, @lane) = (@at + 1, (@lane + 1) % fan_size)

      // Two of a figure's moves may both apply, if they do the same thing.
      if (@placings & link.barred != 0) | (link.lesson == @last_lesson) { continue }
      @last_lesson = link.lesson
      return Option { next: link.state_after(arrangement), lesson: link.lesson, beats: link.beats }
    }

    none
  }
}

spec fn is_fan(
  arrangements: [u32; fan_size],
  start: Packed,
  shuffles: [Packed],
  first: Int,
) -> Bool {
  0 <= first <= shuffles.size - fan_size
    and every k in 0..fan_size { arrangements[k] == rank.shuffled(start, shuffles[first + k]) }
}

// Returns the arrangement after each of the shuffles.
inline fn fan_out(arrangement: Packed, shuffles: [Packed]) -> [u32; fan_size] {
  require shuffles.size == fan_size
  claim is_fan(result, arrangement, shuffles, 0)

  var lanes = [u32(0); fan_size]
  for i in 0..8 {
    invariant every n in 0..fan_size { lanes[n] == partly_shuffled(arrangement, shuffles[n], i) }

    shift = 3 * rank.item(arrangement, i)
    for k in 0..fan_size { lanes[k] |= ((shuffles[k] >> shift) & 7) << (3 * i) }
  }

  lanes
}
