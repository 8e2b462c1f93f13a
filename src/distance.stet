// The distance table, which has the fewest beats from a state to home.
//
// It's worked backward from home only as far as the questions need. Those from farther out are
// answered by searching forward until the table is met, and whenever such searches have cost as
// much as the table did, it grows. Where they meet in the middle, both are far smaller than a whole
// table.
import ./bound
import ./dense { Dense }
import ./rank { Rank, rank_count, ranked }
import ./sparse { Sparse }
import ./states { Graph, State }

pub const max_beats = sparse.max_beats

// This is more than any number of beats.
pub const no_way = 1 << 40

// The dense table is the better buy once the sparse one has taken this many steps for each link.
const steps_before_dense = 1000

// So it is once this many for each link have led to states that were known. The figures then mix
// the dancers slowly, so ways are long, and a forward search would mostly go round in circles.
const repeats_before_dense = 100

// Following a link forward takes as long as this many steps backward.
const search_cost = 2.0

type Table = sparse(Sparse) | dense(Dense)

// The table has every state that's nearer than `horizon`. `search_work` counts the links that have
// been followed forward for want of more. A table that's twice the size halves a search, so
// `difficulty` adds up each search's work times the table's.
pub type Distances {
  table: Table,
  pub readonly horizon: Int,
  search_work: Size = 0,
  difficulty: F64 = 0.0,
  has_tried_dense: Bool = false,
}

pub spec fn Distances.is_sound(self, graph: Graph) -> Bool {
  opaque

  claim if result { @horizon > 0 }

  match @table {
    :sparse(near) => near.is_sound(graph)
      and (@horizon == near.radius + graph.unit or (@horizon == no_way and near.is_complete(graph)))
    :dense(whole) => whole.is_sound(graph) and @horizon == no_way
  }
}

spec fn Distances.entry(self, block: Int, rank: Rank) -> Int? {
  match @table {
    :sparse(near) => Int(try near.entry(block, rank))
    :dense(whole) => whole.entry(block, rank)
  }
}

// This is `at_least` for claims.
pub spec fn Distances.estimate(self, state: State) -> Int {
  opaque
  @entry(state.block(), ranked(state.arrangement)) else @horizon
}

// Whichever table is in use, and however far it has grown, it never says that a state is farther
// from home than it is.
pub proof fn never_overestimates(distances: Distances, graph: Graph, state: State, beats: Int) {
  require distances.is_sound(graph), graph.has_way(state, beats), beats < no_way
  claim distances.estimate(state) <= beats

  if distances.table is :sparse(near) {
    sparse.has_every_way(near, graph, state.block(), ranked(state.arrangement), beats)
  }
}

pub fn Distances.new(graph: Graph) -> Distances {
  claim if succeeds { result.is_sound(graph) }

  var distances = Distances { table: :sparse(Sparse.new(graph)), horizon: graph.unit }
  if not distances.surely_fits(graph) { distances.grow_fully(graph) }
  distances
}

// Returns the state's distance if the table has it, and otherwise the horizon.
pub inline fn Distances.at_least(self, state: State) -> Int {
  claim result == @estimate(state)

  @get(state.block(), rank.rank_of(state.arrangement)) else @horizon
}

// Returns false if the table shows that the state is more than so many beats from home.
pub inline fn Distances.may_be_within(self, state: State, beats: Int) -> Bool {
  claim result or @estimate(state) > beats

  beats >= @horizon or @at_least(state) <= beats
}

pub inline fn Distances.prefetch(self, state: State) {
  (block, number) = (state.block(), rank.rank_of(state.arrangement))
  match @table {
    :sparse(near) => near.prefetch(block, number)
    :dense(whole) => whole.prefetch(block, number)
  }
}

pub fn Distances.is_finished(self) -> Bool { @horizon == no_way }

pub fn Distances.finish(edit self, graph: Graph) {
  proved require @is_sound(graph)
  claim @is_sound(graph)
  claim @is_finished()

  @grow_fully(graph) catch _ { panic("every distance fits") }
}

// Finishes the table, unless that would take seconds because the dense one can't hold it. Returns
// whether it's finished.
pub fn Distances.finish_if_quick(edit self, graph: Graph) -> Bool {
  proved require @is_sound(graph)
  claim @is_sound(graph)

  while not @is_finished() and not @has_tried_dense {
    @grow(graph, repeats_allowed: steps_before_dense) catch _ { panic("every distance fits") }
  }

  @is_finished()
}

// Notes that a search has followed this many links. Returns whether the table has grown as a
// result.
pub inline fn Distances.charge(edit self, graph: Graph, work: Size) -> Bool {
  proved require @is_sound(graph)
  claim @is_sound(graph)
  claim if old @horizon == no_way { not result }
  claim result
    or (@horizon == old @horizon
      and every state: State { @estimate(state) == (old self).estimate(state) })

  @search_work += work
  @difficulty += F64(work) * F64(@work())
  if @is_finished() or @search_work <= @work() { return false }

  // A search is unlikely to meet a table that has less than the square root of all the states.
  @enlarge(graph, max(5 * @search_work / 4, 4 * (graph.block_count() * rank_count).isqrt()))
  true
}

// Grows the table to the size that's quickest for the questions to come, if they're like those that
// have been asked. It takes a few to tell.
pub fn Distances.prepare(edit self, graph: Graph, asked: Size, to_come: Size) {
  proved require @is_sound(graph)
  claim @is_sound(graph)

  if asked < 4 { return }
  best_work = (search_cost * @difficulty * F64(to_come) / F64(asked)).sqrt()
  @enlarge(graph, best_work.to_int() else panic("it's far less than an Int holds"))
}

inline fn Distances.get(self, block: Size, rank: Rank) -> Int? {
  claim result == @entry(block, rank)

  match @table {
    :sparse(near) => Int(try near.get(block, rank))
    :dense(whole) => whole.get(block, rank)
  }
}

inline fn Distances.work(self) -> Size {
  if @table is :sparse(near) { near.work } else { 0 }
}

// Returns false if only finishing the table can tell whether every distance fits in it.
fn Distances.surely_fits(edit self, graph: Graph) -> Bool {
  proved require @is_sound(graph)
  claim if succeeds { @is_sound(graph) }

  hub = bound.choose_hub(graph)
  while not @is_finished() {
    if @table is :sparse(near) and near.ranks_in(hub).first() is some(nearest) {
      goal = rank.unrank(nearest)
      return bound.farthest(graph, hub, goal, near.radius) is some(beats) and beats <= max_beats
    }

    @grow(graph, repeats_allowed: steps_before_dense)
  }

  true
}

fn Distances.enlarge(edit self, graph: Graph, enough: Int) {
  proved require @is_sound(graph)
  claim @is_sound(graph)

  while not @is_finished() and @work() < enough {
    @grow(graph, repeats_allowed: repeats_before_dense) catch _ { panic("every distance fits") }
  }
}

fn Distances.grow_fully(edit self, graph: Graph) {
  proved require @is_sound(graph)
  claim if succeeds { @is_sound(graph) }
  claim if succeeds { @is_finished() }

  while not @is_finished() { @grow(graph, repeats_allowed: steps_before_dense) }
}

// Adds a shell to the sparse table, or replaces it with the dense one.
fn Distances.grow(edit self, graph: Graph, repeats_allowed: Size) {
  proved require @is_sound(graph)
  claim if succeeds { @is_sound(graph) }

  :sparse(near) = edit @table else panic("the dense table is always finished")
  is_slow = near.size + near.repeats > steps_before_dense * graph.links.size
    or near.repeats > repeats_allowed * graph.links.size
  if @has_tried_dense or not is_slow {
    near.grow(graph)
    @horizon = if near.is_complete(graph) { no_way } else { near.radius + graph.unit }
    return
  }

  @has_tried_dense = true
  if Dense.new(graph) is some(whole) { (@table, @horizon) = (:dense(whole), no_way) }
}
