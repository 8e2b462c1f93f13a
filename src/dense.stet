// A distance table with a byte for every state. It works backward from home by the Bellman-Ford
// method, and follows a link for a whole row of 64 states with a few vector instructions.
import ./rank { Packed, Placings, Rank, rank_count, row_count, row_size }
import ./rows { Row, RowMap, lane_orders }
import ./states { Graph }

const no_way = u8.max_value()

// A state's byte is rows[block * row_count + row][lane], and counts beats in the graph's units.
pub type Dense { rows: List<Row>, unit: Size }

// A link out of a block, into the block `after`. `map` is a place in a list of row maps.
data Exit { after: Size, units: u8, map: Size }

// Returns none if some distance might not fit in a byte.
pub fn Dense.new(graph: Graph) -> Dense? {
  (exits, maps) = exits_and_maps(graph)
  var rows = List.filled(exits.size * row_count, [no_way; row_size])

  // A link has to be followed again only if the block after it has changed since the last sweep.
  var changed_at = List.filled(exits.size, Int.min_value()), turn = 0, last_change = -1
  home = rank.rank_of(graph.home.arrangement)
  for block in graph.home_blocks() {
    rows[block * row_count + home / row_size][home % row_size] = 0
    changed_at[block] = -1
  }

  order = sweep_order(exits)
  while turn <= last_change + order.size {
    block = order[turn % order.size]
    for exit in exits[block] {
      if changed_at[exit.after] < turn - order.size { continue }
      if improve(edit rows, block, exit, maps[exit.map]) {
        (changed_at[block], last_change) = (turn, turn)
      }
    }

    turn += 1
  }

  if farthest(rows) + graph.longest / graph.unit >= no_way { return none }
  Dense { rows, unit: graph.unit }
}

pub inline fn Dense.get(self, block: Size, rank: Rank) -> Int? {
  units = @rows[block * row_count + rank / row_size][rank % row_size]
  if units == no_way { none } else { units * @unit }
}

pub inline fn Dense.prefetch(self, block: Size, rank: Rank) {
  @rows.prefetch(block * row_count + rank / row_size)
}

// Links that shuffle the dancers alike share a map. A block's links to itself come last, so that
// they pass on what the others have found.
fn exits_and_maps(graph: Graph) -> (List<List<Exit>>, List<RowMap>) {
  var numbers = Map<(Packed, Placings), Size>()
  exits = List.filled_by(graph.block_count(), block => {
    graph.exits(block)
      .filter_map(link => {
        after = link.block_after(block)
        if after == block and link.shuffle == rank.identity { return none }
        map = copy numbers.get_or_insert((link.shuffle, link.barred), numbers.size)
        Exit { after, units: u8(link.beats / graph.unit), map }
      })
      .sorted_by(exit => exit.after == block)
  })

  (exits, numbers.keys().map(((shuffle, barred)) => RowMap.new(shuffle, barred)))
}

// A block comes after those that its quickest exits lead to, where it can. On the example book,
// that saves a third of the sweeps.
fn sweep_order(exits: [List<Exit>]) -> List<Size> {
  var is_seen = List.filled(exits.size, false), order = List<Size>()
  for block in 0..exits.size { visit(block, exits, edit is_seen, edit order) }
  order
}

fn visit(block: Size, exits: [List<Exit>], edit is_seen: [Bool], edit order: List<Size>) {
  if replace(edit is_seen[block], true) { return }
  for exit in exits[block].sorted_by(exit => exit.units) {
    visit(exit.after, exits, edit is_seen, edit order)
  }

  order.push(block)
}

// Lowers each of the block's distances that's shorter by this exit, and returns whether any was.
simd fn improve(edit rows: [Row], block: Size, exit: Exit, map: RowMap) -> Bool {
  if map.barred_lanes.is_empty() { return improve_lanes(edit rows, block, exit, map, _ => 0) }
  improve_lanes(edit rows, block, exit, map, row => map.barred_lanes[row])
}

inline fn improve_lanes(
  edit rows: [Row],
  block: Size,
  exit: Exit,
  map: RowMap,
  barred_lanes: fn(Size) -> u64,
) -> Bool {
  (first, first_after, units) = (block * row_count, exit.after * row_count, exit.units)
  var changes = [u8(0); row_size]
  for number, target in map.targets {
    after = copy rows[first_after + target / row_size]
    order = copy lane_orders[target % row_size]
    allowed = ~barred_lanes(number)
    var row = copy rows[first + number]
    for k in 0..row_size {
      shorter = min(row[k], after[order[k] % row_size].saturating_add(units))
      kept = if (allowed >> k) & 1 == 1 { shorter } else { row[k] }
      changes[k] |= kept ^ row[k]
      row[k] = kept
    }

    rows[first + number] = row
  }

  changes != [u8(0); row_size]
}

simd fn farthest(rows: [Row]) -> Int {
  var highest = [u8(0); row_size]
  for row in rows {
    for k in 0..row_size {
      highest[k] = max(highest[k], if row[k] == no_way { 0 } else { row[k] })
    }
  }

  highest.max() else panic("a row has lanes")
}
