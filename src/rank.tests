fn unpack(packed: Packed) -> Arrangement {
  var arrangement: Arrangement = [0; 8]
  for spot in 0..8 { arrangement[spot] = Int(packed >> (3 * spot)) % 8 }
  arrangement
}

// There are only 8! arrangements, so this many in rising order are all of them.
test "the ranks number every arrangement in dictionary order" {
  var previous = List<Dancer>()
  for rank in 0..rank_count {
    arrangement = unpack(unrank(u16(rank)))
    expect arrangement.sorted() == [0, 1, 2, 3, 4, 5, 6, 7]
    expect previous < arrangement.list()
    expect rank_of(pack(arrangement)) == u16(rank)
    previous = arrangement.list()
  }
}

test "a shuffle agrees with moving the dancers one at a time" (
  start: Rank,
  order: Rank,
  limits: List<(SpotNumber, Group)>,
) {
  before = unpack(unrank(start))
  var destinations: [SpotNumber; 8] = [0; 8]
  for spot, number in unpack(unrank(order)) { destinations[spot] = number }
  var allowed = [dancer.everyone; 8], after = copy before
  for (spot, group) in limits.first_items(3) { allowed[spot] = group }
  for spot in 0..8 { after[destinations[spot]] = before[spot] }

  result = Shuffle.new(destinations, allowed).apply(pack(before))
  if [0, 1, 2, 3, 4, 5, 6, 7].all(spot => is_in(allowed[spot], before[spot])) {
    expect result.map(rank => unpack(unrank(rank))) == after
  } else {
    expect result is none
  }
}
