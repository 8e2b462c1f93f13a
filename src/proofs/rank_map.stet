// How each of a RankMap's lists stands for its entries.
part of rank_map

spec fn lists(ranks: [Rank], entries: SpecMap<Rank, u16>) -> Bool {
  opaque
  every rank: Rank { entries.has(rank) == ranks.has(rank) }
}

spec fn start_of(runs: [Run], n: Int) -> Int {
  if 0 < n <= runs.size { runs[n - 1].end } else { 0 }
}

spec fn are_runs(runs: [Run], ranks: [Rank], entries: SpecMap<Rank, u16>) -> Bool {
  opaque
  start_of(runs, runs.size) == ranks.size and every n, run in runs {
    run.end <= ranks.size
      and every place in start_of(runs, n)..run.end { entries.get(ranks[place]) == run.beats }
  }
}

spec fn are_cells(cells: [u16], ranks: [Rank], entries: SpecMap<Rank, u16>) -> Bool {
  cells.size == rank_count and every rank in ranks { entries.get(rank) == cells[rank] }
}

spec fn word_of(word_mask: u16, rank: Rank) -> Size { (rank / 64) & word_mask }

spec fn marks(filter: [u64], word_mask: u16, rank: Rank) -> Bool {
  opaque
  word_of(word_mask, rank) < filter.size and has_bit(filter[word_of(word_mask, rank)], rank % 64)
}

// Each of the ranks is marked, and in a long filter no other is.
spec fn is_filter(filter: [u64], word_mask: u16, ranks: [Rank]) -> Bool {
  opaque
  (filter.size == short_filter_words
      or (filter.size == rank_count / 64 and word_mask == u16.max_value()))
    and (every rank in ranks { marks(filter, word_mask, rank) })
    and (filter.size == short_filter_words or every rank: Rank {
      if marks(filter, word_mask, rank) { ranks.has(rank) }
    })
}

proof fn filter_grows(before: [u64], after: [u64], word_mask: u16, ranks: [Rank], rank: Rank) {
  spec word = word_of(word_mask, rank)

  require is_filter(before, word_mask, ranks), word < before.size
  require after == before.with_item_at(word, with_bit(before[word], rank % 64))

  claim is_filter(after, word_mask, ranks + [rank])
}
