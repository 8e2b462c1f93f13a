// The timetable, which says whether a state can get home in exactly so many beats, in time with the
// music. It's worked backward from home at the end of a strain, and has a layer for each beat.
//
// It serves plain phrases too. Every way fits strains of one beat, so a timetable for those says
// which lengths can be filled without any music.
//
// A layer has a set of ranks for each block. The same sets soon come round again, so each is kept
// once, and so is each step from some sets to the next. After that, a layer costs next to nothing.
part proofs/timetable

import ./bits { has_bit }
import ./music { Strain, can_come_before, fits_before }
import ./rank { Rank, row_count, row_size }
import ./rows { RowMap, lane_orders }
import ./states { Graph, Link, State }

// A word for each row, with a bit for each lane.
type Ranks = [u64; row_count]

const no_ranks: Ranks = [0; row_count]

// A link out of a block, into the block `after`.
data Exit { after: Size, beats: u8, map: RowMap }

// A block, and for each of its exits, the place of the set that the exit has to lead into.
data Goal { block: Size, ends: List<Size> }

// layers[beats][block] is a place in `sets`, where the empty set is first. So is starts[goal],
// which has the ranks that reach that goal by some exit. They're all empty until the table is first
// asked to cover some beats.
pub type Timetable {
  pub readonly strain: Strain,
  exits: List<List<Exit>> = [],
  sets: Set<Ranks> = Set(),
  starts: Map<Goal, Size> = Map(),
  layers: List<List<Size>> = [],
}

// The table misses no way that fits the music, as far as it has been made.
pub spec fn Timetable.is_sound(self, graph: Graph) -> Bool {
  opaque
  if @layers.is_empty() { return true }
  are_exits_of(@exits, graph)
    and are_starts(@starts, @sets, @exits)
    and every beats, layer in @layers {
      layer.size == @exits.size and misses_no_way(layer, @sets, graph, beats, @strain)
    }
}

// A new table is empty, and costs nothing.
pub fn Timetable.new(strain: Strain) -> Timetable {
  claim result.strain == strain, every graph: Graph { result.is_sound(graph) }

  Timetable { strain }
}

pub fn Timetable.is_empty(self) -> Bool { @layers.is_empty() }

// Returns a table with just the layer for no beats.
fn Timetable.at_home(graph: Graph, strain: Strain) -> Timetable {
  claim result.is_sound(graph), result.strain == strain, result.layers.size > 0

  exits = List.filled_by(graph.block_count(), block => {
    graph.exits(block).map(link => Exit {
      after: link.next_block(),
      beats: link.beats,
      map: RowMap.new(link.shuffle, link.barred),
    })
  })

  var at_home = no_ranks
  home = rank.rank_of(graph.home.arrangement)
  at_home[home / row_size] = u64(1) << (home % row_size)
  first = List.filled_by(exits.size, block => Size(Int(graph.home_blocks().has(block))))
  Timetable { strain, exits, sets: Set.of([no_ranks, at_home]), starts: Map(), layers: [first] }
}

// Returns the fewest beats, from `least` to `most`, of a way that fits if it follows this count.
// The table then covers that many.
pub fn Timetable.first_fit(
  edit self,
  graph: Graph,
  state: State,
  count: Size,
  least: Size,
  most: Size,
) -> Size? {
  proved require @is_sound(graph)
  claim @is_sound(graph), @strain == old @strain
  claim if result is some(fewest) { least <= fewest <= most }
  claim every beats in least..=most {
    if (count + beats) % @strain == 0 and graph.has_way_in_time(state, beats, @strain) {
      result is some(fewest) and fewest <= beats
    }
  }

  for beats in least..=most {
    if (count + beats) % @strain != 0 { continue }
    @cover(graph, beats)
    if @fits(state, beats) { return beats }
  }

  none
}

// Makes the table answer for ways of up to this many beats.
pub fn Timetable.cover(edit self, graph: Graph, beats: Size) {
  proved require @is_sound(graph)
  claim @is_sound(graph), @strain == old @strain

  if @is_empty() { self = Timetable.at_home(graph, @strain) }
  while @layers.size <= beats {
    invariant @is_sound(graph), @layers.size > 0

    var layer = List<Size>()
    for block in 0..@exits.size {
      invariant @is_sound(graph), @layers.size > 0, layer.size == block

      // The blocks that are done have every way of this many beats.
      invariant misses_no_way(layer, @sets, graph, @layers.size, @strain)

      goal = @next_goal(block)
      spec before = self
      place = @start_of(goal)
      proof block_is_done(before, self, graph, layer, goal, place)
      layer.push(place)
    }

    @layers.push(layer)
  }
}

// The table has to cover that many beats.
pub fn Timetable.fits(self, state: State, beats: Size) -> Bool {
  claim every graph: Graph {
    if @is_sound(graph) and graph.has_way_in_time(state, beats, @strain) { result }
  }

  number = rank.rank_of(state.arrangement)
  word = @sets.key_at(@layers[beats][state.block()])[number / row_size]
  (word >> (number % row_size)) & 1 == 1
}

pub inline fn Timetable.covers(self, beats: Size) -> Bool { beats < @layers.size }

// Returns the block's goal in the layer that's to be made next.
fn Timetable.next_goal(self, block: Size) -> Goal {
  claim result.block == block, @is_next_goal(result)

  ends = @exits[block].map(exit => {
    rest = Size.of(@layers.size - exit.beats) else return Size(0)
    if can_come_before(@strain, exit.beats, rest) { @layers[rest][exit.after] } else { 0 }
  })

  Goal { block, ends }
}

// Returns the place of the set of ranks from which some exit reaches the goal.
fn Timetable.start_of(edit self, goal: Goal) -> Size {
  proved require are_starts(@starts, @sets, @exits)
  claim identical(self, Timetable { ..old self, sets: @sets, starts: @starts })
  claim is_start_of(old @sets, @sets), are_starts(@starts, @sets, @exits)
  claim reaches(@sets, @exits, goal, result)

  if @starts.get(goal) is some(known) { return known }

  var ranks = no_ranks
  for n, exit in @exits[goal.block] {
    invariant every done in 0..n {
      is_reached(@sets, @exits[goal.block][done], goal.ends, done, ranks)
    }

    if goal.ends[n] != 0 { step_back(exit.map, @sets.key_at(goal.ends[n]), edit ranks) }
  }

  place = place_of(edit @sets, ranks)
  @starts[goal] = place
  place
}

// Returns the set's place, after adding it if it's new.
fn place_of(edit sets: Set<Ranks>, ranks: Ranks) -> Size {
  claim is_start_of(old sets, sets), result < sets.size, sets.key_at(result) == ranks

  sets.add(ranks)
  sets.position(ranks) else panic("it has just been added")
}

// Adds each rank that the map takes to one of the ends.
simd fn step_back(map: RowMap, ends: Ranks, edit starts: Ranks) {
  claim every start: Rank {
    if has_rank(old starts, start) { has_rank(starts, start) }
  }

  claim steps_back(map, ends, starts, row_count)

  for row, target in map.targets {
    invariant every start: Rank {
      if has_rank(old starts, start) { has_rank(starts, start) }
    }

    invariant steps_back(map, ends, starts, row)

    word = ends[target / row_size]
    barred = if map.barred_lanes.is_empty() { 0 } else { map.barred_lanes[row] }
    if word != 0 and starts[row] | barred != u64.max_value() {
      starts[row] |= reordered(word, lane_orders[target % row_size]) & ~barred
    }
  }
}

// Lane k of the result is the word's lane order[k].
inline fn reordered(word: u64, order: rows.Row) -> u64 {
  claim every k in 0..row_size {
    if has_bit(word, order[k] % row_size) { has_bit(result, k) }
  }

  if word == u64.max_value() { return word }

  // With a byte for each lane, this takes a few vector instructions.
  var bytes = [u8(0); row_size], lanes: u64 = 0
  for k in 0..row_size {
    bytes[k] = if (word >> k) & 1 == 1 { 255 } else { 0 }
  }

  for k in 0..row_size {
    lanes |= if bytes[order[k] % row_size] != 0 { u64(1) << k } else { 0 }
  }

  lanes
}
