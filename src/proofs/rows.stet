// Why one rank in each row is enough to move the whole row.
part of rows

import ../dancer

// The build tests this of the tables, and then proofs can rely on it.
type CheckedStarts = List<Packed>
  where it == row_starts
    and starts_are_right()
    and lanes_rename()
    and orders_are_right()
    and groups_are_right()

const checked_starts: CheckedStarts = row_starts

fn starts_are_right() -> Bool {
  claim if result {
    every row in 0..row_count {
      row_starts[row] == unranked(u16(row * row_size))
        and occupants[row] == rank.inverse(row_starts[row])
    }
  }

  for row in 0..row_count {
    if row_starts[row] != unrank(u16(row * row_size))
        or occupants[row] != rank.inverse(row_starts[row]) {
      return false
    }
  }

  true
}

// The arrangement is the first in its row, with the dancers renamed as its lane says.
spec fn is_renamed(rank: Rank) -> Bool {
  opaque
  unranked(rank) == shuffled(unranked(rank % row_size), unranked(rank - rank % row_size))
}

fn lanes_rename() -> Bool {
  claim if result {
    every rank: Rank { is_renamed(rank) }
  }

  for number in 0..rank_count {
    invariant every rank: Rank { rank >= number or is_renamed(rank) }

    rank = u16(number)
    if unrank(rank) != shuffled(unrank(rank % row_size), unrank(rank - rank % row_size)) {
      return false
    }
  }

  true
}

spec fn is_order(target: Int, lane: Int) -> Bool {
  opaque
  0 <= target < row_size
    and 0 <= lane < row_size
    and lane_orders[target][lane] < row_size
    and unranked(lane_orders[target][lane]) == shuffled(unranked(u16(lane)), unranked(u16(target)))
}

fn orders_are_right() -> Bool {
  claim if result {
    every target in 0..row_size {
      every lane in 0..row_size { is_order(target, lane) }
    }
  }

  for target in 0..row_size {
    invariant every earlier in 0..target {
      every lane in 0..row_size { is_order(earlier, lane) }
    }

    for lane in 0..row_size {
      invariant every earlier in 0..lane { is_order(target, earlier) }

      end = lane_orders[target][lane]
      if end >= row_size or unrank(end) != shuffled(unrank(u16(lane)), unrank(u16(target))) {
        return false
      }
    }
  }

  true
}

// The lane is listed for a group only if it renames the dancer to one of that group.
spec fn is_listed_rightly(lane: Int, number: Int) -> Bool {
  opaque
  0 <= lane < row_size and 0 <= number < dancer_count and every group in 0..256 {
    if has_bit(lanes_in[number][group], lane) {
      dancer.is_in(u8(group), nth(rank.inverse(unranked(u16(lane))), number))
    }
  }
}

fn groups_are_right() -> Bool {
  claim if result {
    every lane in 0..row_size {
      every number in 0..dancer_count { is_listed_rightly(lane, number) }
    }
  }

  for lane in 0..row_size {
    for number in 0..dancer_count {
      invariant every earlier in 0..number { is_listed_rightly(lane, earlier) }

      renamed = item(rank.inverse(unrank(u16(lane))), number)
      for group in 0..256 {
        invariant every earlier in 0..group {
          if has_bit(lanes_in[number][earlier], lane) { dancer.is_in(u8(earlier), renamed) }
        }

        if (lanes_in[number][group] >> lane) & 1 == 1 and not dancer.is_in(u8(group), renamed) {
          return false
        }
      }
    }
  }

  true
}

// Each of these lanes of the row has one of the barred placings.
spec fn are_barred(lanes: u64, row: Int, barred: Placings) -> Bool {
  opaque
  every rank: Rank {
    if rank / row_size == row and has_bit(lanes, rank % row_size) {
      not is_free(unranked(rank), barred)
    }
  }
}

proof fn byte_is_barred(barred: Placings, spot: Int, number: Int) {
  require 0 <= spot < 8, 0 <= number < 8
  claim dancer.is_in(barred.le_bytes()[spot], number)
    == (barred & rank.placing(number, spot) != 0) by bits
}

proof fn lane_is_barred(start: Rank, barred: Placings, spot: Int) {
  require 0 <= spot < 8
  require has_bit(
    lanes_in[nth(occupants[start / row_size], spot)][barred.le_bytes()[spot]],
    start % row_size,
  )
  claim not is_free(unranked(start), barred)

  prove checked_starts == row_starts, starts_are_right(), lanes_rename(), groups_are_right()

  (lane, first) = (start % row_size, start - start % row_size)
  rank.unrank_round_trip(lane)
  rank.unrank_round_trip(first)
  prove occupants[start / row_size] == rank.inverse(unranked(first))
  occupant = nth(occupants[start / row_size], spot)
  number = nth(rank.inverse(unranked(lane)), occupant)
  prove is_renamed(start), is_listed_rightly(lane, occupant)
  prove nth(unranked(start), number) == spot
  byte_is_barred(barred, spot, number)
}

proof fn more_are_barred(lanes: u64, row: Int, barred: Placings, spot: Int, group: u8) {
  require 0 <= row < row_count,
    0 <= spot < 8,
    group == barred.le_bytes()[spot],
    are_barred(lanes, row, barred)

  spec more = lanes_in[nth(occupants[row], spot)][group]
  claim are_barred(lanes | more, row, barred)

  prove every start: Rank {
    if start / row_size == row and has_bit(more, start % row_size) {
      not is_free(unranked(start), barred)
    }
  } by {
    lane_is_barred(start, barred, spot)
  }
}

proof fn lane_follows(start: Rank, shuffle: Packed) {
  require is_one_to_one(shuffle)

  spec target = ranked(shuffled(row_starts[start / row_size], shuffle))
  claim moved(start, shuffle) / row_size == target / row_size
  claim moved(start, shuffle) % row_size == lane_orders[target % row_size][start % row_size]

  prove checked_starts == row_starts, starts_are_right(), lanes_rename(), orders_are_right()
  (lane, first) = (start % row_size, start - start % row_size)
  (target_lane, target_first) = (target % row_size, target - target % row_size)
  prove target == moved(first, shuffle), is_order(target_lane, lane)
  end = u16(target_first + lane_orders[target_lane][lane])
  prove is_renamed(start), is_renamed(target), is_renamed(end)
  rank.moved_is_shuffled(first, shuffle)
  rank.shuffles_associate(unranked(lane), unranked(first), shuffle)
  rank.shuffles_associate(unranked(lane), unranked(target_lane), unranked(target_first))
  prove unranked(end) == shuffled(unranked(start), shuffle)
  rank.unrank_round_trip(end)
  prove moved(start, shuffle) == end
}

proof fn rows_follow(map: RowMap, shuffle: Packed, barred: Placings) {
  require is_one_to_one(shuffle), map.targets.size == row_count
  require every row in 0..row_count {
    map.targets[row] == ranked(shuffled(row_starts[row], shuffle))
  }

  require map.barred_lanes.is_empty() or map.barred_lanes.size == row_count
  require every row, lanes in map.barred_lanes { are_barred(lanes, row, barred) }
  claim map.follows(shuffle, barred)

  prove every start: Rank {
    if is_free(unranked(start), barred) { map.takes(start, moved(start, shuffle)) }
  } by {
    lane_follows(start, shuffle)
  }
}
