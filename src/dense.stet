// A distance table with a byte for every state. It works backward from home by the Bellman-Ford
// method, and follows a link for a whole row of 64 states with a few vector instructions.
part proofs/dense

import ./bits { has_bit }
import ./multiples
import ./rank {
  Packed, Placings, Rank, is_free, moved, rank_count, ranked, row_count, row_size, unranked,
}
import ./rows { Row, RowMap, lane_orders }
import ./states { Graph, Link }

const no_way = u8.max_value()

// A state's byte is rows[block * row_count + row][lane], and counts beats in the graph's units.
pub type Dense { rows: List<Row>, unit: Size }

// A link out of a block, into the block `after`. `map` is a place in a list of row maps.
data Exit { after: Size, units: u8, map: Size }

pub spec fn Dense.entry(self, block: Int, rank: Rank) -> Int? {
  units = cell(@rows, block, rank)
  if units == no_way { none } else { units * @unit }
}

// No state that has a way home is missing from the table, or too far in it.
pub spec fn Dense.is_sound(self, graph: Graph) -> Bool {
  opaque
  every block in 0..graph.blocks() {
    every rank: Rank {
      every beats: Int {
        if graph.gets_home(block, rank, beats) {
          @entry(block, rank) is some(known) and known <= beats
        }
      }
    }
  }
}

// Returns none if some distance might not fit in a byte.
pub fn Dense.new(graph: Graph) -> Dense? {
  claim if result is some(whole) { whole.is_sound(graph) }

  (exits, maps) = exits_and_maps(graph)
  var rows = List.filled(exits.size * row_count, [no_way; row_size])

  // A link has to be followed again only if the block after it has changed since the last sweep.
  var changed_at = List.filled(exits.size, Int.min_value()), turn = 0, last_change = -1
  home = rank.rank_of(graph.home.arrangement)
  for done, block in graph.home_blocks() {
    invariant every other in 0..exits.size {
      every rank: Rank {
        cell(rows, other, rank)
          == if graph.is_home(other, rank) and other % 3 < done { 0 } else { no_way }
      }
    }

    rows[block * row_count + home / row_size][home % row_size] = 0
    changed_at[block] = -1
  }

  order = sweep_order(exits)
  proof all_wait_at_first(rows, exits, maps, changed_at, order)
  while turn <= last_change + order.size {
    invariant 0 <= turn,
      last_change < turn,
      changed_at.size == exits.size,
      every at in changed_at { at <= last_change }
    invariant has_home(rows, graph), are_waiting(rows, exits, maps, changed_at, order, turn)

    block = order[turn % order.size]
    for done, exit in exits[block] {
      invariant has_home(rows, graph), are_waiting(rows, exits, maps, changed_at, order, turn)
      invariant are_settled_since(rows, block, exits[block][..done], maps, changed_at, turn)

      if changed_at[exit.after] < turn - order.size { continue }
      spec (old_rows, old_changed_at) = (rows, changed_at)
      if improve(edit rows, block, exit, maps[exit.map]) {
        (changed_at[block], last_change) = (turn, turn)
      }

      proof {
        still_waiting(old_rows, rows, exits, maps, old_changed_at, changed_at, order, turn)
        still_settled(
          old_rows,
          rows,
          block,
          exits[block][..done],
          maps,
          old_changed_at,
          changed_at,
          turn,
          block,
          turn,
        )
        now_settled(old_rows, rows, block, exit, maps, old_changed_at, changed_at, turn)
      }
    }

    proof next_turn(rows, exits, maps, changed_at, order, turn)
    turn += 1
  }

  if farthest(rows) + graph.longest / graph.unit >= no_way { return none }
  proof none_is_waiting(rows, exits, maps, changed_at, order, turn)
  whole = Dense { rows, unit: graph.unit }
  proof has_every_way(whole, graph, exits, maps)
  whole
}

pub inline fn Dense.get(self, block: Size, rank: Rank) -> Int? {
  claim result == @entry(block, rank)

  units = @rows[block * row_count + rank / row_size][rank % row_size]
  if units == no_way { none } else { units * @unit }
}

pub inline fn Dense.prefetch(self, block: Size, rank: Rank) {
  @rows.prefetch(block * row_count + rank / row_size)
}

// Links that shuffle the dancers alike share a map. A block's links to itself come last, so that
// they pass on what the others have found.
fn exits_and_maps(graph: Graph) -> (List<List<Exit>>, List<RowMap>) {
  claim result.0.size == graph.blocks(), every map in result.1 { map.targets.size == row_count }
  claim every block, found in result.0 {
    have_exits(graph.exits_of(block), block, graph.unit, found, result.1)
  }

  var exits = List<List<Exit>>(), maps = List<RowMap>(), numbers = Map<(Packed, Placings), Size>()
  for block in 0..graph.block_count() {
    invariant exits.size == block, are_numbered(maps, numbers)

    var found = List<Exit>()
    spec old_maps = maps
    for done, link in graph.exits(block) {
      invariant are_numbered(maps, numbers), is_start_of(old_maps, maps)
      invariant have_exits(graph.exits_of(block)[..done], block, graph.unit, found, maps)

      after = link.next_block()
      if after == block and link.shuffle == rank.identity { continue }
      map = copy numbers.get_or_insert((link.shuffle, link.barred), maps.size)
      if map == maps.size { maps.push(RowMap.new(link.shuffle, link.barred)) }
      found.push(Exit { after, units: u8(link.beats / graph.unit), map })
    }

    exits.push(found.sorted_by(exit => exit.after == block))
  }

  (exits, maps)
}

// A block comes after those that its quickest exits lead to, where it can. On the example book,
// that saves a third of the sweeps.
fn sweep_order(exits: [List<Exit>]) -> List<Size> {
  claim every block in 0..exits.size { result.has(block) }

  var is_seen = List.filled(exits.size, false), order = List<Size>()
  for block in 0..exits.size { visit(block, exits, edit is_seen, edit order) }
  order
}

fn visit(block: Size, exits: [List<Exit>], edit is_seen: [Bool], edit order: List<Size>) {
  claim block < is_seen.size, is_seen[block], every known in old order { order.has(known) }
  claim every other in 0..is_seen.size {
    if (old is_seen)[other] { is_seen[other] } else { not is_seen[other] or order.has(other) }
  }

  if replace(edit is_seen[block], true) { return }
  for exit in exits[block].sorted_by(exit => exit.units) {
    visit(exit.after, exits, edit is_seen, edit order)
  }

  order.push(block)
}

// Lowers each of the block's distances that's shorter by this exit, and returns whether any was.
simd fn improve(edit rows: [Row], block: Size, exit: Exit, map: RowMap) -> Bool {
  proved require map.targets.size == row_count
  claim are_lowered(old rows, rows, block), result or rows == old rows
  claim are_reached(old rows, rows, block, exit, map, row_count)

  if map.barred_lanes.is_empty() { return improve_lanes(edit rows, block, exit, map, false) }
  improve_lanes(edit rows, block, exit, map, true)
}

inline fn improve_lanes(
  edit rows: [Row],
  block: Size,
  exit: Exit,
  map: RowMap,
  has_bars: Bool,
) -> Bool {
  proved require map.targets.size == row_count, has_bars == not map.barred_lanes.is_empty()
  claim are_lowered(old rows, rows, block), result or rows == old rows
  claim are_reached(old rows, rows, block, exit, map, row_count)

  (first, first_after, units) = (block * row_count, exit.after * row_count, exit.units)
  var changes = [u8(0); row_size]
  for number, target in map.targets {
    after = copy rows[first_after + target / row_size]
    order = copy lane_orders[target % row_size]
    barred = if has_bars { map.barred_lanes[number] } else { 0 }
    allowed = ~barred
    var row = copy rows[first + number]
    spec (old_row, old_changes, before) = (row, changes, rows)
    for k in 0..row_size {
      invariant every lane in 0..k {
        has_bit(barred, lane) or row[lane] <= Int(after[order[lane] % row_size]) + units
      }

      invariant every lane in 0..row_size {
        changes[lane] != 0 or (old_changes[lane] == 0 and row[lane] == old_row[lane])
      }

      shorter = min(row[k], after[order[k] % row_size].saturating_add(units))
      kept = if (allowed >> k) & 1 == 1 { shorter } else { row[k] }
      changes[k] |= kept ^ row[k]
      row[k] = kept
    }

    rows[first + number] = row
    proof row_is_done(old rows, before, rows, block, exit, map, number, barred, row)
  }

  changes != [u8(0); row_size]
}

simd fn farthest(rows: [Row]) -> Int {
  claim result >= 0,
    every row in rows {
      every units in row { units == no_way or units <= result }
    }

  var highest = [u8(0); row_size]
  for done, row in rows {
    invariant every n in 0..done {
      every lane in 0..row_size { rows[n][lane] == no_way or rows[n][lane] <= highest[lane] }
    }

    for k in 0..row_size {
      highest[k] = max(highest[k], if row[k] == no_way { 0 } else { row[k] })
    }
  }

  highest.max() else panic("a row has lanes")
}
