import ./rank { rank_count }

test "it agrees with a Map" (stride: Rank, count: u16) {
  var fast = RankMap.new(), plain = Map<Rank, u16>()
  for i in 0..Int(count) {
    rank = Rank(u16(i * stride % rank_count))
    expect fast.add(rank, u16(i)) == not plain.has(rank)
    _ = plain.get_or_insert(rank, u16(i))
  }

  expect fast.size == plain.size
  for rank in 0..rank_count { expect fast.get(u16(rank)) == plain.get(u16(rank)) }
}
