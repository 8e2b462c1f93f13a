test "a RankMap agrees with a Map" (stride: Rank, batch_sizes: [u8; 6]) {
  var fast = RankMap.new(), plain = Map<Rank, u16>()
  for beats, size in batch_sizes {
    batch: List<Rank> = List.filled_by(Int(size) << beats, i => u16(i * stride % rank_count))
    fast.add_all(batch, u16(beats))
    for rank in batch { _ = plain.get_or_insert(rank, u16(beats)) }
  }

  expect fast.ranks == plain.keys()
  for rank in 0..rank_count { expect fast.get(u16(rank)) == plain.get(u16(rank)) }
}

test "a RankMap loses nothing as it grows through each of its forms" {
  var map = RankMap.new()
  ranks: List<Rank> = List.filled_by(8000, i => u16(i * 2053 % rank_count))
  for beats in 0..80 {
    map.add_all(ranks[..100 * (beats + 1)], u16(beats))
    for i, rank in ranks {
      if i / 100 <= beats {
        expect map.get(rank) == u16(i / 100)
      } else {
        expect map.get(rank) is none
      }
    }
  }
}
