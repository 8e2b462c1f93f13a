// There are only 8! arrangements, so this many different ones are all of them.
test "the ranks number every arrangement" {
  for rank in 0..rank_count {
    arrangement = unpack(unrank(u16(rank)))
    expect arrangement.sorted() == [0, 1, 2, 3, 4, 5, 6, 7]
    expect rank_of(pack(arrangement)) == u16(rank)
  }
}

test "a shuffle's inverse undoes it" (start: Rank, order: Rank) {
  (arrangement, shuffle) = (unrank(start), unrank(order))
  expect shuffled(shuffled(arrangement, shuffle), inverse(shuffle)) == arrangement
}
