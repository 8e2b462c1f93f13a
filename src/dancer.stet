// The eight dancers, and the groups that a figure can ask for.
part proofs/dancer

import ./picture { dancer_count }

// A dancer's number is their position in this list. L is for leader and F for follower, and the
// digit is the couple.
pub const names: List<Text> = ["L1", "F1", "L2", "F2", "L3", "F3", "L4", "F4"]

pub type Dancer = Int where 0 <= it < dancer_count

// Says who is on each spot of a layout. With eight spots and nobody on two, everyone is on one.
pub type Arrangement = [Dancer; dancer_count]
  where every i in 0..dancer_count {
    every j in 0..i { it[i] != it[j] }
  }

pub proof fn everyone_has_a_spot(dancers: Arrangement) {
  claim every dancer in 0..dancer_count { dancers.has(dancer) }

  pigeonhole_in_range(dancers, dancer => dancer, 0, dancer_count)
}

// A set of dancers, in which bit n stands for dancer n.
pub type Group = u8

pub const everyone: Group = 0b1111_1111

pub fn is_in(group: Group, dancer: Dancer) -> Bool { (group >> dancer) & 1 == 1 }

pub spec fn fills(dancers: Arrangement, groups: [Group; dancer_count]) -> Bool {
  every spot in 0..dancer_count { is_in(groups[spot], dancers[spot]) }
}

// A dancer's name is a group of one.
pub fn group_named(name: Str) -> Group? {
  match name {
    "leaders" => 0b0101_0101
    "followers" => 0b1010_1010
    "heads" => 0b0011_0011
    "sides" => 0b1100_1100
    else => u8(1) << Dancer(try names.find(name))
  }
}

// Returns none unless the labels name each dancer once.
pub fn arrangement_of(labels: [Str]) -> Arrangement? {
  claim (result is not none)
    == (labels.size == dancer_count and every name in names { labels.has(name) })
  claim if result is some(dancers) {
    every spot in 0..dancer_count { names[dancers[spot]] == labels[spot] }
  }

  if labels.size != dancer_count { return none }
  var arrangement: [Dancer; dancer_count] = [0; dancer_count]
  for dancer, name in names { arrangement[try labels.find(name)] = dancer }
  arrangement
}

// Returns whether all the dancers can be placed, with a member of groups[i] on each spot i. By
// Hall's theorem they can, unless some spots have fewer dancers between them than there are spots.
pub fn can_fill(groups: [Group; dancer_count]) -> Bool {
  claim every dancers: Arrangement {
    if fills(dancers, groups) { result }
  }

  // candidates[set] has the dancers for a set of the spots that have conditions.
  var candidates = [u8(0); 256], set_count = 1
  for spot, group in groups {
    invariant is_single_bit(set_count), set_count <= 1 << spot

    proof one_more_spot(candidates, set_count, groups, spot)
    if group == everyone { continue }
    for set in set_count..2 * set_count {
      invariant are_enough(candidates, set, groups, spot + 1)

      proof top_bit(set, set_count)
      proof one_more_candidate(
        candidates[set - set_count],
        (set - set_count).count_ones(),
        groups,
        spot,
      )
      candidates[set] = candidates[set - set_count] | group
      if candidates[set].count_ones() < set.count_ones() { return false }
    }

    set_count *= 2
  }

  true
}
