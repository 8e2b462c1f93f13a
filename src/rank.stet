// Numbers the 8! arrangements from 0, in dictionary order, and moves dancers about by table
// lookups. Ranking takes two lookups and a move takes four, where loops would take dozens of steps.
import ./dancer { Arrangement, Dancer, Group, is_in }
import ./picture { dancer_count }

pub const rank_count = 40_320

pub type Rank = u16 where it < rank_count

// An arrangement in 24 bits. The dancer on spot i is in the three bits from bit 3 * i up.
pub type Packed = u32 where it < 1 << 24

pub type SpotNumber = Int where 0 <= it < dancer_count

const factorials = [1, 1, 2, 6, 24, 120, 720, 5040]

// A rank is the sum, over the spots, of how many later spots have a lower dancer, times the
// factorial of how many later spots there are. That splits in two. The terms for the back four
// spots depend only on who is there. So do those for the front four, because a lower dancer who
// isn't on an earlier spot has to be on a later one.
const front_terms: List<u16> = List.filled_by(1 << 12, front_term)
const back_terms: List<u16> = List.filled_by(1 << 12, back_term)

const packed_by_rank: List<Packed> = List.filled_by(rank_count, work_out_packed)

pub fn pack(arrangement: Arrangement) -> Packed {
  var packed: u32 = 0
  for spot in 0..dancer_count { packed |= u32(arrangement[spot]) << (3 * spot) }
  packed
}

// The arrangement has to have each dancer once.
pub inline fn rank_of(packed: Packed) -> Rank {
  front_terms[packed & 0xfff] + back_terms[packed >> 12]
}

pub inline fn unrank(rank: Rank) -> Packed { packed_by_rank[rank] }

// A rearrangement of the dancers, which may apply to only some arrangements.
//
// pairs[p][bits] has the dancers from spots 2p and 2p + 1, already shifted to their new spots. If
// either isn't allowed where it started, it has the refusal bit as well.
pub type Shuffle { pairs: [[u32; 64]; 4] }

const refusal: u32 = 1 << 24

// The dancer on spot i has to be in allowed[i], and goes to destinations[i].
pub fn Shuffle.new(
  destinations: [SpotNumber; dancer_count],
  allowed: [Group; dancer_count],
) -> Shuffle {
  var pairs = [[u32(0); 64]; 4]
  for spot in 0..dancer_count {
    for bits in 0..64 {
      dancer = dancer_at(bits, spot % 2)
      pairs[spot / 2][bits] |= u32(dancer) << (3 * destinations[spot])
      if not is_in(allowed[spot], dancer) { pairs[spot / 2][bits] |= refusal }
    }
  }

  Shuffle { pairs }
}

// Returns the rank of the new arrangement, or none if the shuffle doesn't apply to this one.
pub inline fn Shuffle.apply(self, packed: Packed) -> Rank? {
  moved = @pairs[0][packed & 63]
    | @pairs[1][(packed >> 6) & 63]
    | @pairs[2][(packed >> 12) & 63]
    | @pairs[3][packed >> 18]
  if moved >= refusal { none } else { rank_of(moved) }
}

fn dancer_at(bits: Int, spot: SpotNumber) -> Dancer { (bits >> (3 * spot)) & 7 }

fn front_term(bits: Int) -> u16 {
  var term = 0, unplaced: u8 = 0xff
  for spot in 0..4 {
    bit = u8(1) << dancer_at(bits, spot)
    term += (unplaced & (bit - 1)).count_ones() * factorials[7 - spot]
    unplaced &= ~bit
  }

  u16(term)
}

fn back_term(bits: Int) -> u16 {
  var term = 0
  for spot in 0..4 {
    for later in spot + 1..4 {
      if dancer_at(bits, later) < dancer_at(bits, spot) { term += factorials[3 - spot] }
    }
  }

  u16(term)
}

fn work_out_packed(rank: Int) -> Packed {
  // The dancers who are still to be placed are packed in rising order.
  var packed = 0, unplaced = 0o76543210, rest = rank
  for spot in 0..dancer_count {
    shift = 3 * (rest / factorials[7 - spot])
    rest %= factorials[7 - spot]
    packed |= ((unplaced >> shift) & 7) << (3 * spot)
    unplaced = (unplaced & ((1 << shift) - 1)) | ((unplaced >> (shift + 3)) << shift)
  }

  u32(packed)
}
