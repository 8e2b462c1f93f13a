// What a shuffle does to whole rows of ranks.
part proofs/rows

import ./bits { has_bit }
import ./picture { dancer_count }
import ./rank {
  Packed, Placings, Rank, is_free, is_one_to_one, item, moved, nth, rank_count, rank_of, ranked,
  row_count, row_size, shuffled, unrank, unranked,
}

// A byte for each rank in a row. A rank's place in its row is its lane.
pub type Row = [u8; row_size]

// If a shuffle takes lane 0 of some row to lane n of another, it takes lane k to lane_orders[n][k].
pub const lane_orders: List<Row> = List.filled_by(row_size, lane_order)

// lanes_in[dancer][group] has a bit for each lane that renames that dancer to one of the group.
const lanes_in: List<[u64; 256]> = List.filled_by(dancer_count, lanes_by_group)

// targets[row] is the rank that the row's lane 0 goes to. barred_lanes[row] has a bit for each lane
// that the shuffle doesn't apply to, and the list is empty if it applies to all.
pub data RowMap { targets: List<Rank>, barred_lanes: List<u64> }

// The map does what the shuffle does, to each arrangement that has none of the barred placings.
pub spec fn RowMap.follows(self, shuffle: Packed, barred: Placings) -> Bool {
  opaque
  every start: Rank {
    if is_free(unranked(start), barred) { @takes(start, moved(start, shuffle)) }
  }
}

pub spec fn RowMap.takes(self, start: Rank, end: Rank) -> Bool {
  opaque
  (row, lane) = (start / row_size, start % row_size)
  row < @targets.size
    and (@barred_lanes.is_empty()
      or (row < @barred_lanes.size and not has_bit(@barred_lanes[row], lane)))
    and end / row_size == @targets[row] / row_size
    and end % row_size == lane_orders[@targets[row] % row_size][lane]
}

pub simd fn RowMap.new(shuffle: Packed, barred: Placings) -> RowMap {
  claim result.targets.size == row_count,
    if is_one_to_one(shuffle) { result.follows(shuffle, barred) }

  var ends = copy row_starts
  for edit arrangement in ends { arrangement = shuffled(arrangement, shuffle) }

  var barred_lanes = List.filled(if barred == 0 { 0 } else { row_count }, u64(0))
  for spot, group in barred.le_bytes() {
    invariant every row, lanes in barred_lanes { are_barred(lanes, row, barred) }

    if group == 0 { continue }
    for row, edit lanes in barred_lanes {
      proof more_are_barred(lanes, row, barred, spot, group)
      lanes |= lanes_in[item(occupants[row], spot)][group]
    }
  }

  map = RowMap { targets: ends.map(arrangement => rank_of(arrangement)), barred_lanes }
  proof if is_one_to_one(shuffle) { rows_follow(map, shuffle, barred) }
  map
}

// The arrangement in lane 0 of each row, and who is on each of its spots.
const row_starts: List<Packed> = List.filled_by(row_count, row => unrank(u16(row * row_size)))
const occupants: List<Packed> = row_starts.map(arrangement => rank.inverse(arrangement))

fn lane_order(target: Int) -> Row {
  var order = [u8(0); row_size]
  for lane in 0..row_size {
    order[lane] = u8(rank_of(shuffled(unrank(u16(lane)), unrank(u16(target)))))
  }

  order
}

fn lanes_by_group(dancer: Int) -> [u64; 256] {
  var lanes = [u64(0); 256]
  for lane in 0..row_size {
    renamed = item(rank.inverse(unrank(u16(lane))), dancer)
    for group in 0..256 { lanes[group] |= u64((group >> renamed) & 1) << lane }
  }

  lanes
}
