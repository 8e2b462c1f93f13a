// Packs arrangements and the moves between them into words, and numbers the 8! arrangements from 0.
//
// The ranks come in rows of 64. The arrangements in a row differ only by renaming the dancers:
// partners may swap names, and so may couples 1 and 2, or couples 3 and 4. A move treats every name
// alike, so it takes a whole row to one other row. src/rows.stet relies on that.
part proofs/rank

import ./dancer { Arrangement, Dancer, Group }
import ./figure { Destinations }
import ./picture { dancer_count }

pub const rank_count = 40_320
pub const row_size = 64
pub const row_count = rank_count / row_size

pub type Rank = u16 where it < rank_count

// A dancer or a spot.
type Item = Int where 0 <= it < dancer_count

// A permutation in 24 bits, with item i in the three bits from bit 3 * i up. In an arrangement,
// that's dancer i's spot. In a shuffle, it's where the dancer on spot i goes.
pub type Packed = u32 where it < 1 << 24

pub const identity: Packed = 0o76543210

// A set of dancers on spots, in which bit 8 * spot + dancer stands for that dancer on that spot.
pub type Placings = u64

pub inline fn item(packed: Packed, i: Item) -> Item { Int((packed >> (3 * i)) & 7) }

// This is `item` for claims, which do better without its shifts.
pub spec fn nth(packed: Packed, i: Item) -> Item {
  opaque
  item(packed, i)
}

// No two of its items are the same.
pub spec fn is_one_to_one(packed: Packed) -> Bool {
  opaque
  every i in 0..8 {
    every j in 0..8 { i == j or nth(packed, i) != nth(packed, j) }
  }
}

// Returns the arrangement after the shuffle. Given two shuffles, it returns one that does both.
pub inline fn shuffled(packed: Packed, shuffle: Packed) -> Packed {
  claim every i in 0..8 { nth(result, i) == nth(shuffle, nth(packed, i)) } by bits
  claim result == partly_shuffled(packed, shuffle, 8)

  var result: u32 = 0
  for i in 0..dancer_count {
    invariant result == partly_shuffled(packed, shuffle, i)

    result |= ((shuffle >> (3 * item(packed, i))) & 7) << (3 * i)
  }

  result
}

pub fn inverse(packed: Packed) -> Packed {
  claim if is_one_to_one(packed) {
    every i in 0..8 { nth(result, nth(packed, i)) == i }
  } by bits

  claim if is_one_to_one(packed) {
    every i in 0..8 { nth(packed, nth(result, i)) == i }
  } by bits

  var result: u32 = 0
  for i in 0..dancer_count { result |= u32(i) << (3 * item(packed, i)) }
  result
}

pub fn shuffle_of(destinations: Destinations) -> Packed {
  claim every spot in 0..8 { nth(result, spot) == destinations[spot] }
  claim is_one_to_one(result)

  var packed: u32 = 0
  for spot in 0..dancer_count { packed |= u32(destinations[spot]) << (3 * spot) }
  packed
}

pub fn pack(arrangement: Arrangement) -> Packed {
  claim every spot in 0..8 { nth(result, arrangement[spot]) == spot }
  claim every number in 0..8 { arrangement[nth(result, number)] == number }
  claim is_one_to_one(result)

  proof dancer.everyone_has_a_spot(arrangement)
  var packed: u32 = 0
  for spot in 0..dancer_count { packed |= u32(spot) << (3 * arrangement[spot]) }
  packed
}

pub fn unpack(packed: Packed) -> Arrangement {
  var arrangement: [Dancer; dancer_count] = [0; dancer_count]
  for dancer in 0..dancer_count { arrangement[item(packed, dancer)] = dancer }
  arrangement
}

pub spec fn placing(number: Item, spot: Item) -> Placings {
  opaque
  u64(1) << (8 * spot + number)
}

// None of the arrangement's dancers is on a spot that's barred to them.
pub spec fn is_free(arrangement: Packed, barred: Placings) -> Bool {
  opaque
  every number in 0..8 { barred & placing(number, nth(arrangement, number)) == 0 }
}

pub inline fn placings_of(arrangement: Packed) -> Placings {
  claim result == placings_below(arrangement, 8)

  var placings: u64 = 0
  for dancer in 0..dancer_count {
    invariant placings == placings_below(arrangement, dancer)

    prove (u64(1) << dancer) << (8 * item(arrangement, dancer))
      == placing(dancer, nth(arrangement, dancer)) by bits
    placings |= (u64(1) << dancer) << (8 * item(arrangement, dancer))
  }

  placings
}

// Returns the same dancers, on the spots that the shuffle takes them to.
pub fn placings_after(placings: Placings, shuffle: Packed) -> Placings {
  claim if is_one_to_one(shuffle) {
    every spot in 0..8 {
      every number in 0..8 {
        if placings & placing(number, spot) == 0 {
          result & placing(number, nth(shuffle, spot)) == 0
        }
      }
    }
  }

  var after: u64 = 0
  for from in 0..dancer_count {
    proof byte_moves(placings, after, from, nth(shuffle, from))
    after |= ((placings >> (8 * from)) & 0xff) << (8 * item(shuffle, from))
  }

  after
}

// Returns the placings that are ruled out, if the dancer on spot i has to be in allowed[i].
pub fn barred_by(allowed: [Group; dancer_count]) -> Placings {
  claim every spot in 0..8 {
    every number in 0..8 {
      (result & placing(number, spot) == 0) == dancer.is_in(allowed[spot], number)
    }
  } by bits

  ~allowed.load_le64(0)
}

// A rank is the sum of a term for the spots of couples 1 and 2, and one for those of 3 and 4.
pub inline fn rank_of(arrangement: Packed) -> Rank {
  claim result == ranked(arrangement)

  front_terms[arrangement & 0xfff] + back_terms[arrangement >> 12]
}

pub inline fn unrank(rank: Rank) -> Packed {
  claim result == unranked(rank)

  by_rank[rank]
}

// These are `rank_of` and `unrank` for claims, which need an answer for any bits at all.
pub spec fn ranked(arrangement: Packed) -> Rank {
  opaque
  u16(sum_of_terms(arrangement) % rank_count)
}

pub spec fn unranked(rank: Rank) -> Packed {
  opaque
  by_rank[rank]
}

// The rank of the arrangement after the shuffle.
pub spec fn moved(rank: Rank, shuffle: Packed) -> Rank {
  opaque
  ranked(shuffled(unranked(rank), shuffle))
}

// Every arrangement has a rank of its own.
pub proof fn rank_round_trip(arrangement: Packed) {
  require is_one_to_one(arrangement)
  claim unranked(ranked(arrangement)) == arrangement

  prove arrangements_return(checked_ranks, 0, 0)
}

// And every rank is an arrangement's.
pub proof fn unrank_round_trip(rank: Rank) {
  claim is_one_to_one(unranked(rank)), ranked(unranked(rank)) == rank

  prove ranks_return(checked_ranks)
}

// Four spots can be split between two couples in three ways.
const pairing_count = 3

const front_terms: List<u16> = List.filled_by(1 << 12, bits => front_term(u32(bits)))
const back_terms: List<u16> = List.filled_by(1 << 12, bits => back_term(u32(bits)))

// Rank 0 is the identity, so the arrangements in row 0 are the renamings themselves.
const by_rank: List<Packed> = every_arrangement()

fn front_term(spots: Packed) -> u16 {
  var taken = 0, earlier_choices = 0
  for i in 0..4 { taken |= 1 << item(spots, i) }
  for choice in 0..taken { earlier_choices += Int(choice.count_ones() == 4) }
  row = (earlier_choices * pairing_count + pairing(spots)) * pairing_count
  u16(row * row_size + 8 * naming(spots))
}

fn back_term(spots: Packed) -> u16 { u16(pairing(spots) * row_size + naming(spots)) }

// Returns how many of two couples' spots are between the lowest and its partner's.
fn pairing(spots: Packed) -> Int {
  four = List.filled_by(4, i => item(spots, i))
  lowest = four.find_min_by(spot => spot) else panic("there are four")
  four.count(spot => four[lowest] < spot < four[lowest ^ 1])
}

// Returns three bits, which say whether each couple is out of order, and whether the two are.
fn naming(spots: Packed) -> Int {
  (a, b, c, d) = (item(spots, 0), item(spots, 1), item(spots, 2), item(spots, 3))
  Int(a > b) + 2 * Int(c > d) + 4 * Int(min(a, b) > min(c, d))
}

fn every_arrangement() -> List<Packed> {
  var arrangements = List.filled(rank_count, identity)
  for number in 0..rank_count {
    var dancers: [Dancer; dancer_count] = [0, 1, 2, 3, 4, 5, 6, 7], rest = number
    for spot in 1..dancer_count {
      dancers.swap(spot, rest % (spot + 1))
      rest /= spot + 1
    }

    packed = pack(dancers)
    arrangements[rank_of(packed)] = packed
  }

  arrangements
}
