// Says which figures might still lead home in the beats that are left, and learns from dead ends.
//
// For a plain phrase, the distance table rules out the figures that leave too few beats. A state
// with beats to spare can nearly always use them up, so a walk seldom meets many dead ends. When it
// does, the table of lengths follows it, and rules out beats that can't add up. If that isn't
// enough either, so does a timetable for strains of one beat, which every way fits. That rules out
// every dead end, as far as it has been made.
//
// With a strain, the timetable is made before the walk, and leaves no dead ends to learn from.
import ./distance { Distances }
import ./lengths { Lengths }
import ./music { Strain, can_come_before }
import ./options { Option }
import ./states { Graph, State }
import ./timetable { Timetable }

// A state that has no way home in exactly this many beats.
pub data DeadEnd { state: State, beats: u16 }

// What has been learned from the phrases so far. Each dead end takes the place of an older one, and
// `wasted` counts the links that have been followed from them.
pub type Guide {
  dead_ends: List<DeadEnd> = [],
  wasted: Size = 0,
  lengths: Lengths,
  pub timetable: Timetable,
}

const remembered_dead_ends = 2048

// The timetable is begun once the dead ends have wasted this many steps, which is too few to
// notice.
const waste_before_timetable = 2_000_000

// It then covers another unit of beats whenever they've wasted this many more for each link in the
// graph. That's a small part of what the unit costs, so the walk never adds much to the wait.
const waste_per_unit = 4

// Until then, each phrase that's filled is let off this many. Otherwise a long session of easy ones
// would add up to a timetable that none of them needs.
const waste_forgiven = 10_000

// Nothing that it has learned rules out a way that exists.
pub spec fn Guide.is_sound(self, graph: Graph) -> Bool {
  @lengths.is_sound(graph)
    and @timetable.is_sound(graph)
    and if @is_plain() {
      every dead_end in @dead_ends { not graph.has_way(dead_end.state, dead_end.beats) }
    }
}

// The music rules out no way.
pub spec fn Guide.is_plain(self) -> Bool { @timetable.strain == 1 }

// Plain phrases have a strain of 1.
pub fn Guide.new(strain: Strain) -> Guide {
  Guide { lengths: Lengths.new(), timetable: Timetable.new(strain) }
}

pub inline fn Guide.remembers(self, dead_end: DeadEnd) -> Bool {
  @dead_ends.get(dead_end.slot()) == dead_end
}

// Returns false if the tables show that no way of `left` beats begins with the option.
pub inline fn Guide.allows(
  self,
  distances: Distances,
  option: Option,
  left: u16,
  graph: ProofOnly<Graph>,
) -> Bool {
  proved require distances.is_sound(graph), @is_sound(graph)
  claim if @is_plain() and graph.has_way(option.next, Int(left) - option.beats) { result }

  rest = Size.of(Int(left) - option.beats) else return false
  proof if graph.has_way(option.next, rest) {
    distance.never_overestimates(distances, graph, option.next, rest)
    states.fits_one_beat(graph, option.next, rest)
  }

  // Where the timetable has an answer, it's exact.
  if @timetable.covers(rest) {
    return can_come_before(@timetable.strain, option.beats, rest)
      and @timetable.fits(option.next, rest)
  }

  distances.may_be_within(option.next, rest) and @lengths.may_fit(option.next, rest)
}

// Each dead end pays for a row of lengths. Enough of them pay for a larger distance table, and
// after that for the timetable.
pub inline fn Guide.note(edit self, graph: Graph, edit distances: Distances, dead_end: DeadEnd) {
  proved require distances.is_sound(graph), @is_sound(graph)
  proved require if @is_plain() { not graph.has_way(dead_end.state, dead_end.beats) }
  claim distances.is_sound(graph), @is_sound(graph), @timetable.strain == old @timetable.strain

  if @dead_ends.is_empty() { @dead_ends = List.filled(remembered_dead_ends, dead_end) }
  @dead_ends[dead_end.slot()] = dead_end
  @lengths.grow_toward(graph, dead_end.beats)
  (start, end) = graph.links_from(dead_end.state)
  if not distances.is_finished() { _ = distances.charge(graph, end - start + 1) }

  @wasted += end - start + 1
  excess = @wasted - waste_before_timetable
  if excess <= 0 { return }

  paid_for = excess / (waste_per_unit * graph.links.size) * graph.unit
  @timetable.cover(graph, min(paid_for, dead_end.beats))
}

// This is for when a phrase has been filled.
pub fn Guide.forgive_waste(edit self) {
  if @timetable.is_empty() { @wasted -= min(@wasted, waste_forgiven) }
}

inline fn DeadEnd.slot(self) -> Size {
  states.slot_for(@state.position_key() ^ (u64(@beats) << 48), remembered_dead_ends)
}
