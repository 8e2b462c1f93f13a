// Why the dense table misses no way. An exit is settled if following it would lower nothing. It can
// only become unsettled when the block after it changes, and the sweeps end a full round after the
// last change.
part of dense

spec fn cell(rows: [Row], block: Int, rank: Rank) -> u8 {
  opaque
  if rows.get(block * row_count + rank / row_size) is some(row) {
    row[rank % row_size]
  } else {
    no_way
  }
}

spec fn has_home(rows: [Row], graph: Graph) -> Bool {
  (block, rank) = (3 * Int(graph.home.formation), ranked(graph.home.arrangement))
  cell(rows, block, rank) == 0
    and cell(rows, block + 1, rank) == 0
    and cell(rows, block + 2, rank) == 0
}

spec fn are_numbered(maps: [RowMap], numbers: Map<(Packed, Placings), Size>) -> Bool {
  (every map in maps { map.targets.size == row_count })
    and every key, number in numbers { number < maps.size and maps[number].follows(key.0, key.1) }
}

spec fn is_start_of(first: [RowMap], maps: [RowMap]) -> Bool {
  first.size <= maps.size and every n, map in first { identical(maps[n], map) }
}

spec fn Exit.stands_for(self, link: Link, unit: Int, maps: [RowMap]) -> Bool {
  @after == link.next_block()
    and unit > 0
    and @units == link.beats / unit
    and @map < maps.size
    and maps[@map].follows(link.shuffle, link.barred)
}

// Each link has an exit, unless it changes nothing.
spec fn have_exits(links: [Link], block: Int, unit: Int, exits: [Exit], maps: [RowMap]) -> Bool {
  every link in links {
    (link.next_block() == block and link.shuffle == rank.identity)
      or any exit in exits { exit.stands_for(link, unit, maps) }
  }
}

// Only this block's cells have changed, and none has gone up.
spec fn are_lowered(before: [Row], after: [Row], block: Int) -> Bool {
  opaque
  every other: Int {
    every rank: Rank {
      if other == block {
        cell(after, other, rank) <= cell(before, other, rank)
      } else {
        cell(after, other, rank) == cell(before, other, rank)
      }
    }
  }
}

// The block's first so many rows are no farther than the exit, and then what was known before.
spec fn are_reached(
  before: [Row],
  after: [Row],
  block: Int,
  exit: Exit,
  map: RowMap,
  count: Int,
) -> Bool {
  opaque
  every start: Rank {
    every end: Rank {
      if map.takes(start, end) and start / row_size < count {
        cell(after, block, start) <= Int(cell(before, exit.after, end)) + exit.units
      }
    }
  }
}

proof fn row_is_done(
  first: [Row],
  before: [Row],
  after: [Row],
  block: Size,
  exit: Exit,
  map: RowMap,
  number: Int,
  barred: u64,
  row: Row,
) {
  require are_lowered(first, before, block), are_reached(first, before, block, exit, map, number)
  require 0 <= number < row_count,
    number < map.targets.size,
    block * row_count + number < before.size
  require exit.after * row_count + map.targets[number] / row_size < before.size
  require if map.barred_lanes.is_empty() {
    barred == 0
  } else {
    number < map.barred_lanes.size and barred == map.barred_lanes[number]
  }

  require after == before.with_item_at(block * row_count + number, row)
  require every lane in 0..row_size { row[lane] <= before[block * row_count + number][lane] }
  require every lane in 0..row_size {
    has_bit(barred, lane)
      or row[lane]
        <= Int(
          before[exit.after * row_count + map.targets[number] / row_size][
            lane_orders[map.targets[number] % row_size][lane] % row_size
          ]
        ) + exit.units
  }

  claim are_lowered(first, after, block), are_reached(first, after, block, exit, map, number + 1)
}

spec fn is_settled(rows: [Row], block: Int, exit: Exit, maps: [RowMap]) -> Bool {
  exit.map >= maps.size or are_reached(rows, rows, block, exit, maps[exit.map], row_count)
}

// Each exit is settled, unless the block after it has changed at this turn or later.
spec fn are_settled_since(
  rows: [Row],
  block: Int,
  exits: [Exit],
  maps: [RowMap],
  changed_at: [Int],
  turn: Int,
) -> Bool {
  every exit in exits {
    is_settled(rows, block, exit, maps)
      or (exit.after < changed_at.size and changed_at[exit.after] >= turn)
  }
}

// The last turn before this one that was for that place in the order.
spec fn last_turn(place: Int, turn: Int, size: Int) -> Int {
  opaque

  require 0 <= place < size, 0 <= turn
  claim turn - size <= result < turn
  claim (result == turn - size) == (place == turn % size)

  turn - turn % size + place - if place < turn % size { 0 } else { size }
}

// Any exit that isn't settled will be followed at its block's next turn.
spec fn are_waiting(
  rows: [Row],
  exits: [List<Exit>],
  maps: [RowMap],
  changed_at: [Int],
  order: [Size],
  turn: Int,
) -> Bool {
  opaque
  turn >= 0 and every place, block in order {
    block >= exits.size
      or are_settled_since(
        rows,
        block,
        exits[block],
        maps,
        changed_at,
        last_turn(place, turn, order.size),
      )
  }
}

proof fn all_wait_at_first(
  rows: [Row],
  exits: [List<Exit>],
  maps: [RowMap],
  changed_at: [Int],
  order: [Size],
) {
  require rows.size == changed_at.size * row_count
  require every block in 0..changed_at.size {
    changed_at[block] == -1 or every rank: Rank { cell(rows, block, rank) == no_way }
  }

  claim are_waiting(rows, exits, maps, changed_at, order, 0)
}

// Nothing has changed, or else only this block has, and that has been noted.
spec fn is_noted(
  before: [Row],
  after: [Row],
  old_changed_at: [Int],
  changed_at: [Int],
  block: Int,
  turn: Int,
) -> Bool {
  are_lowered(before, after, block)
    and changed_at.size == old_changed_at.size
    and (every other in 0..changed_at.size { changed_at[other] >= old_changed_at[other] })
    and (after == before or (0 <= block < changed_at.size and changed_at[block] == turn))
}

proof fn still_settled(
  before: [Row],
  after: [Row],
  block: Int,
  exits: [Exit],
  maps: [RowMap],
  old_changed_at: [Int],
  changed_at: [Int],
  since: Int,
  changed: Int,
  turn: Int,
) {
  require is_noted(before, after, old_changed_at, changed_at, changed, turn),
    since <= turn,
    0 <= block <= Int.max_value()
  require are_settled_since(before, block, exits, maps, old_changed_at, since)
  claim are_settled_since(after, block, exits, maps, changed_at, since)
}

proof fn now_settled(
  before: [Row],
  after: [Row],
  block: Size,
  exit: Exit,
  maps: [RowMap],
  old_changed_at: [Int],
  changed_at: [Int],
  turn: Int,
) {
  require is_noted(before, after, old_changed_at, changed_at, block, turn)
  require exit.map < maps.size, are_reached(before, after, block, exit, maps[exit.map], row_count)
  claim is_settled(after, block, exit, maps)
    or (exit.after < changed_at.size and changed_at[exit.after] >= turn)
}

proof fn still_waiting(
  before: [Row],
  after: [Row],
  exits: [List<Exit>],
  maps: [RowMap],
  old_changed_at: [Int],
  changed_at: [Int],
  order: [Size],
  turn: Int,
) {
  require turn >= 0,
    order.size > 0,
    is_noted(before, after, old_changed_at, changed_at, order[turn % order.size], turn)
  require are_waiting(before, exits, maps, old_changed_at, order, turn)
  claim are_waiting(after, exits, maps, changed_at, order, turn)
}

proof fn next_turn(
  rows: [Row],
  exits: [List<Exit>],
  maps: [RowMap],
  changed_at: [Int],
  order: [Size],
  turn: Int,
) {
  require are_waiting(rows, exits, maps, changed_at, order, turn), turn >= 0, order.size > 0

  spec current = order[turn % order.size]

  require current < exits.size,
    are_settled_since(rows, current, exits[current], maps, changed_at, turn)

  claim are_waiting(rows, exits, maps, changed_at, order, turn + 1)
}

spec fn are_all_settled(rows: [Row], exits: [List<Exit>], maps: [RowMap]) -> Bool {
  every block, found in exits {
    every exit in found { is_settled(rows, block, exit, maps) }
  }
}

proof fn none_is_waiting(
  rows: [Row],
  exits: [List<Exit>],
  maps: [RowMap],
  changed_at: [Int],
  order: [Size],
  turn: Int,
) {
  require are_waiting(rows, exits, maps, changed_at, order, turn),
    every at in changed_at { at < turn - order.size }
  require every block in 0..exits.size { order.has(block) }
  claim are_all_settled(rows, exits, maps)
}

spec fn Dense.is_finished(self, graph: Graph, exits: [List<Exit>], maps: [RowMap]) -> Bool {
  @unit == graph.unit
    and exits.size == graph.blocks()
    and has_home(@rows, graph)
    and are_all_settled(@rows, exits, maps)
    and (every block, found in exits {
      have_exits(graph.exits_of(block), block, graph.unit, found, maps)
    })
    and every row in @rows {
      every units in row {
        units == no_way or units + graph.longest / graph.unit < no_way
      }
    }
}

proof fn follow_link(
  whole: Dense,
  graph: Graph,
  exits: [List<Exit>],
  maps: [RowMap],
  block: Int,
  start: Rank,
  link: Link,
) {
  require whole.is_finished(graph, exits, maps),
    graph.exits_of(block).has(link),
    is_free(unranked(start), link.barred)

  spec rest = cell(whole.rows, link.next_block(), moved(start, link.shuffle))

  require rest != no_way

  claim cell(whole.rows, block, start) <= rest + link.beats / graph.unit < no_way

  rank.identity_moves_nobody(start)
  prove link.beats / graph.unit <= graph.longest / graph.unit
  prove rest + graph.longest / graph.unit < no_way
  if exits[block].first_where(exit => exit.stands_for(link, graph.unit, maps)) is some(exit) {
    prove is_settled(whole.rows, block, exit, maps),
      maps[exit.map].takes(start, moved(start, link.shuffle))
  }
}

proof fn follow_way(
  whole: Dense,
  graph: Graph,
  exits: [List<Exit>],
  maps: [RowMap],
  block: Int,
  start: Rank,
  beats: Int,
) {
  require whole.is_finished(graph, exits, maps), graph.gets_home(block, start, beats)
  decreases beats
  claim cell(whole.rows, block, start) != no_way,
    cell(whole.rows, block, start) <= beats / graph.unit

  if beats > 0 {
    link = graph.first_link(block, start, beats)
    (after, end, rest) = (link.next_block(), moved(start, link.shuffle), beats - link.beats)
    follow_way(whole, graph, exits, maps, after, end, rest)
    follow_link(whole, graph, exits, maps, block, start, link)
  }
}

proof fn has_every_way(whole: Dense, graph: Graph, exits: [List<Exit>], maps: [RowMap]) {
  require whole.is_finished(graph, exits, maps)
  claim whole.is_sound(graph)

  prove every block in 0..graph.blocks() {
    every rank: Rank {
      every beats: Int {
        if graph.gets_home(block, rank, beats) {
          whole.entry(block, rank) is some(known) and known <= beats
        }
      }
    }
  } by {
    if graph.gets_home(block, rank, beats) {
      follow_way(whole, graph, exits, maps, block, rank, beats)
    }
  }
}
