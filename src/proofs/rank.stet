// Facts about the tables of ranks, which the build works out by trying every case, and about
// shuffles.
part of rank

fn sum_of_terms(arrangement: Packed) -> Size {
  Int(front_terms[arrangement & 0xfff]) + back_terms[arrangement >> 12]
}

// The build tests this of the table, and then proofs can rely on it.
type Ranking = List<Packed>
  where it == by_rank
    and it.size == rank_count
    and ranks_return(it)
    and arrangements_return(it, 0, 0)

const checked_ranks: Ranking = by_rank

fn ranks_return(table: [Packed]) -> Bool {
  require table.size == rank_count
  claim if result {
    every rank: Rank {
      is_one_to_one(table[rank]) and sum_of_terms(table[rank]) == rank
    }
  }

  for rank in 0..rank_count {
    if not has_each_once(table[rank]) or sum_of_terms(table[rank]) != rank { return false }
  }

  true
}

fn has_each_once(packed: Packed) -> Bool {
  claim result == is_one_to_one(packed) by bits

  var seen: u32 = 0
  for i in 0..8 { seen |= u32(1) << item(packed, i) }
  seen == 0xff
}

spec fn begins_with(packed: Packed, first: Packed, count: Int) -> Bool {
  every i in 0..8 { i >= count or nth(packed, i) == nth(first, i) }
}

// Tries each arrangement that has the same first `count` items as this one.
fn arrangements_return(table: [Packed], first: Packed, count: Size) -> Bool {
  require table.size == rank_count, count <= 8
  claim if result {
    every packed: Packed {
      if is_one_to_one(packed) and begins_with(packed, first, count) {
        table[sum_of_terms(packed) % rank_count] == packed
      }
    }
  }

  if count == 8 { return table[sum_of_terms(first) % rank_count] == first }

  for spot in 0..8 {
    invariant every packed: Packed {
      if is_one_to_one(packed) and begins_with(packed, first, count) and nth(packed, count) < spot {
        table[sum_of_terms(packed) % rank_count] == packed
      }
    }

    if is_taken(first, count, spot) { continue }
    if not arrangements_return(table, with_item(first, count, spot), count + 1) { return false }
  }

  true
}

fn is_taken(packed: Packed, count: Size, spot: Item) -> Bool {
  require count <= 8
  claim result == any i in 0..count { nth(packed, i) == spot }

  for i in 0..count {
    if item(packed, i) == spot { return true }
  }

  false
}

fn with_item(packed: Packed, at: Item, value: Item) -> Packed {
  claim every i in 0..8 {
    nth(result, i) == if i == at { value } else { nth(packed, i) }
  } by bits

  (packed & ~(u32(7) << (3 * at))) | (u32(value) << (3 * at))
}

pub proof fn same_items(a: Packed, b: Packed) {
  claim if every i in 0..8 { nth(a, i) == nth(b, i) } { a == b } by bits
}

pub proof fn shuffles_associate(a: Packed, b: Packed, c: Packed) {
  claim shuffled(shuffled(a, b), c) == shuffled(a, shuffled(b, c))

  same_items(shuffled(shuffled(a, b), c), shuffled(a, shuffled(b, c)))
}

pub proof fn stays_one_to_one(arrangement: Packed, shuffle: Packed) {
  require is_one_to_one(arrangement), is_one_to_one(shuffle)
  claim is_one_to_one(shuffled(arrangement, shuffle))
}

pub proof fn moved_is_shuffled(rank: Rank, shuffle: Packed) {
  require is_one_to_one(shuffle)
  claim unranked(moved(rank, shuffle)) == shuffled(unranked(rank), shuffle)

  unrank_round_trip(rank)
  rank_round_trip(shuffled(unranked(rank), shuffle))
}

pub proof fn inverse_undoes(rank: Rank, shuffle: Packed) {
  require is_one_to_one(shuffle)
  claim is_one_to_one(inverse(shuffle))
  claim shuffled(unranked(moved(rank, shuffle)), inverse(shuffle)) == unranked(rank)
  claim moved(moved(rank, shuffle), inverse(shuffle)) == rank

  moved_is_shuffled(rank, shuffle)
  same_items(shuffled(shuffled(unranked(rank), shuffle), inverse(shuffle)), unranked(rank))
  unrank_round_trip(rank)
}

pub proof fn identity_moves_nobody(rank: Rank) {
  claim is_one_to_one(identity), moved(rank, identity) == rank

  prove every i in 0..8 { nth(identity, i) == i } by bits

  same_items(shuffled(unranked(rank), identity), unranked(rank))

  unrank_round_trip(rank)
}

pub spec fn placings_below(arrangement: Packed, count: Int) -> Placings {
  opaque
  if count <= 0 or count > 8 { return 0 }
  placings_below(arrangement, count - 1) | placing(count - 1, nth(arrangement, count - 1))
}

proof fn free_below(arrangement: Packed, barred: Placings, count: Int) {
  require 0 <= count <= 8
  claim (placings_below(arrangement, count) & barred == 0)
    == every number in 0..count { barred & placing(number, nth(arrangement, number)) == 0 }

  if count > 0 { free_below(arrangement, barred, count - 1) }
}

pub proof fn free_by_placings(arrangement: Packed, barred: Placings) {
  claim is_free(arrangement, barred) == (placings_below(arrangement, 8) & barred == 0)

  free_below(arrangement, barred, 8)
}

proof fn byte_moves(placings: Placings, after: Placings, from: Item, to: Item) {
  spec more = after | (((placings >> (8 * from)) & 0xff) << (8 * to))
  claim every spot in 0..8 {
    every number in 0..8 {
      if after & placing(number, spot) == 0
          and (spot != to or placings & placing(number, from) == 0) {
        more & placing(number, spot) == 0
      }
    }
  } by bits
}

// The first so many items of `shuffled`, for loops that work it out in several lanes at once.
pub spec fn partly_shuffled(packed: Packed, shuffle: Packed, count: Int) -> u32 {
  if count <= 0 or count > 8 { return 0 }
  partly_shuffled(packed, shuffle, count - 1)
    | (((shuffle >> (3 * item(packed, count - 1))) & 7) << (3 * (count - 1)))
}
