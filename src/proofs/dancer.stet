// Why `can_fill` never overlooks an arrangement: in one, each spot has a candidate of its own.
part of dancer

spec fn is_single_bit(n: Int) -> Bool { n is 1 | 2 | 4 | 8 | 16 | 32 | 64 | 128 | 256 }

// The dancers on the first so many spots.
spec fn on_first(dancers: Arrangement, count: Int) -> Group {
  claim every spot in max(count, 0)..dancer_count { not is_in(result, dancers[spot]) }

  if count <= 0 or count > dancer_count { return 0 }
  on_first(dancers, count - 1) | (u8(1) << dancers[count - 1])
}

// However the groups are filled, at least `needed` of the candidates are on the first spots.
spec fn supply(candidates: Group, needed: Int, groups: [Group; dancer_count], spots: Int) -> Bool {
  every dancers: Arrangement {
    if fills(dancers, groups) { shared(candidates, on_first(dancers, spots)) >= needed }
  }
}

spec fn shared(a: Group, b: Group) -> Int {
  opaque

  claim 0 <= result <= a.count_ones()

  (a & b).count_ones()
}

spec fn are_enough(
  candidates: [Group; 256],
  end: Int,
  groups: [Group; dancer_count],
  spots: Int,
) -> Bool {
  every set in 0..min(end, 256) { supply(candidates[set], set.count_ones(), groups, spots) }
}

proof fn top_bit(set: Size, bit: Size) {
  require is_single_bit(bit), bit <= set < 2 * bit
  claim set.count_ones() == (set - bit).count_ones() + 1 by bits
}

proof fn one_more_candidate(
  candidates: Group,
  needed: Int,
  groups: [Group; dancer_count],
  spot: Int,
) {
  require 0 <= spot < dancer_count, supply(candidates, needed, groups, spot)
  claim supply(candidates | groups[spot], needed + 1, groups, spot + 1)
  claim supply(candidates, needed, groups, spot + 1)

  prove every dancers: Arrangement {
    if fills(dancers, groups) {
      shared(candidates | groups[spot], on_first(dancers, spot + 1)) > needed
        and shared(candidates, on_first(dancers, spot + 1)) >= needed
    }
  }
}

proof fn one_more_spot(
  candidates: [Group; 256],
  end: Int,
  groups: [Group; dancer_count],
  spot: Int,
) {
  require 0 <= spot < dancer_count, are_enough(candidates, end, groups, spot)
  claim are_enough(candidates, end, groups, spot + 1)

  prove every set in 0..min(end, 256) {
    supply(candidates[set], set.count_ones(), groups, spot + 1)
  } by {
    one_more_candidate(candidates[set], set.count_ones(), groups, spot)
  }
}
