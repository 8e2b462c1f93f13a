// A map from ranks to beats, for ranks that are added in order of beats. They're kept in that
// order, in two bytes each. Most lookups are for a rank that isn't there, which one bit usually
// shows. The rest search the list, which a vector loop does quickly while it's short.
import ./rank { Rank, rank_count }

// Up to this many ranks share a short filter. After that, each rank has its own bit.
const few = 192
const short_filter_words = 32

// Past this many ranks, each one's beats are also kept in a cell of its own.
const many = 16_000

// ranks[..end] have at most this many beats.
data Run { end: u16, beats: u16 }

// `beats_by_rank` is empty until there are many.
pub type RankMap {
  pub readonly ranks: List<Rank> = [],
  runs: List<Run> = [],
  filter: List<u64>,
  word_mask: u16,
  beats_by_rank: List<u16> = [],
}

pub fn RankMap.new() -> RankMap {
  RankMap { filter: List.filled(short_filter_words, u64(0)), word_mask: short_filter_words - 1 }
}

pub inline fn RankMap.get(self, rank: Rank) -> u16? {
  if is_marked(@filter, @word_mask, rank) { @search(rank) } else { none }
}

pub inline fn RankMap.prefetch(self, rank: Rank) { @filter.prefetch((rank / 64) & @word_mask) }

// Adds those that aren't there already.
pub simd fn RankMap.add_all(edit self, more: [Rank], beats: u16) {
  old_size = @ranks.size
  if old_size + more.size > few and @filter.size == short_filter_words {
    (@filter, @word_mask) = (List.filled(rank_count / 64, u64(0)), u16.max_value())
    for rank in @ranks { mark(edit @filter, @word_mask, rank) }
  }

  is_exact = @filter.size > short_filter_words
  if more.size > few / 4 {
    for word in 0..@filter.size by 8 { @filter.prefetch(word) }
  }

  @ranks.reserve(more.size)
  for rank in more {
    if is_marked(@filter, @word_mask, rank) and (is_exact or @ranks.has(rank)) { continue }
    mark(edit @filter, @word_mask, rank)
    @ranks.push(rank)
  }

  if @ranks.size == old_size { return }
  @runs.push(Run { end: u16(@ranks.size), beats })
  if not @beats_by_rank.is_empty() {
    for rank in @ranks[old_size..] { @beats_by_rank[rank] = beats }
  } else if @ranks.size > many {
    @fill_cells()
  }
}

simd fn RankMap.search(self, rank: Rank) -> u16? {
  if not @beats_by_rank.is_empty() { return @beats_by_rank[rank] }
  place = try @ranks.find(rank)
  @runs[@runs.partition_point(run => run.end <= place)].beats
}

fn RankMap.fill_cells(edit self) {
  @beats_by_rank = List.filled(rank_count, u16(0))
  var start = 0
  for run in @runs {
    for rank in @ranks[start..run.end] { @beats_by_rank[rank] = run.beats }
    start = run.end
  }
}

inline fn is_marked(filter: [u64], word_mask: u16, rank: Rank) -> Bool {
  (filter[(rank / 64) & word_mask] >> (rank % 64)) & 1 == 1
}

inline fn mark(edit filter: [u64], word_mask: u16, rank: Rank) {
  filter[(rank / 64) & word_mask] |= u64(1) << (rank % 64)
}
