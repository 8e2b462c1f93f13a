// What a shuffle does to whole rows of ranks.
import ./picture { dancer_count }
import ./rank { Packed, Placings, Rank, item, rank_of, row_count, row_size, shuffled, unrank }

// A byte for each rank in a row. A rank's place in its row is its lane.
pub type Row = [u8; row_size]

// If a shuffle takes lane 0 of some row to lane n of another, it takes lane k to lane_orders[n][k].
pub const lane_orders: List<Row> = List.filled_by(row_size, lane_order)

// lanes_in[dancer][group] has a bit for each lane that renames that dancer to one of the group.
const lanes_in: List<[u64; 256]> = List.filled_by(dancer_count, lanes_by_group)

// targets[row] is the rank that the row's lane 0 goes to. barred_lanes[row] has a bit for each lane
// that the shuffle doesn't apply to, and the list is empty if it applies to all.
pub data RowMap { targets: List<Rank>, barred_lanes: List<u64> }

pub simd fn RowMap.new(shuffle: Packed, barred: Placings) -> RowMap {
  var moved = copy row_starts
  for edit arrangement in moved { arrangement = shuffled(arrangement, shuffle) }

  var barred_lanes = List.filled(if barred == 0 { 0 } else { row_count }, u64(0))
  for spot, group in barred.le_bytes() {
    if group == 0 { continue }
    for row, edit lanes in barred_lanes { lanes |= lanes_in[item(occupants[row], spot)][group] }
  }

  RowMap { targets: moved.map(arrangement => rank_of(arrangement)), barred_lanes }
}

// Returns the rank of the new arrangement, or none if the shuffle doesn't apply to this one.
pub inline fn RowMap.apply(self, start: Rank) -> Rank? {
  (row, lane) = (start / row_size, start % row_size)
  if not @barred_lanes.is_empty() and (@barred_lanes[row] >> lane) & 1 == 1 { return none }
  target = @targets[row]
  target - target % row_size + lane_orders[target % row_size][lane]
}

// The arrangement in lane 0 of each row, and who is on each of its spots.
const row_starts: List<Packed> = List.filled_by(row_count, row => unrank(u16(row * row_size)))
const occupants: List<Packed> = row_starts.map(arrangement => rank.inverse(arrangement))

fn lane_order(target: Int) -> Row {
  var order = [u8(0); row_size]
  for lane in 0..row_size {
    order[lane] = u8(rank_of(shuffled(unrank(u16(lane)), unrank(u16(target)))))
  }

  order
}

fn lanes_by_group(dancer: Int) -> [u64; 256] {
  var lanes = [u64(0); 256]
  for lane in 0..row_size {
    renamed = item(rank.inverse(unrank(u16(lane))), dancer)
    for group in 0..256 { lanes[group] |= u64((group >> renamed) & 1) << lane }
  }

  lanes
}
