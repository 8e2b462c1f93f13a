// A map from ranks to beats, for ranks that are added in order of beats. They're kept in that
// order, in two bytes each. Most lookups are for a rank that isn't there, which one bit usually
// shows. The rest search the list, which a vector loop does quickly while it's short.
part proofs/rank_map

import ./bits { has_bit, with_bit }
import ./rank { Rank, rank_count }

// Up to this many ranks share a short filter. After that, each rank has its own bit.
const few = 192
const short_filter_words = 32

// Past this many ranks, each one's beats are also kept in a cell of its own.
const many = 16_000

// ranks[..end] have at most this many beats.
data Run { end: u16, beats: u16 }

// `beats_by_rank` is empty until there are many. `entries` is what it all stands for.
pub type RankMap {
  pub readonly ranks: List<Rank> = [],
  runs: List<Run> = [],
  filter: List<u64>,
  word_mask: u16,
  beats_by_rank: List<u16> = [],
  pub readonly entries: ProofOnly<SpecMap<Rank, u16>> = proof_only(SpecMap<Rank, u16>()),
}
  claim lists(@ranks, @entries), are_runs(@runs, @ranks, @entries)
  claim is_filter(@filter, @word_mask, @ranks),
    @filter.size > short_filter_words or @ranks.size <= few
  claim @beats_by_rank.is_empty()
    or (@ranks.size > many and are_cells(@beats_by_rank, @ranks, @entries))

pub fn RankMap.new() -> RankMap {
  claim result.ranks.is_empty(), every rank: Rank { result.entries.get(rank) is none }

  RankMap { filter: List.filled(short_filter_words, u64(0)), word_mask: short_filter_words - 1 }
}

pub inline fn RankMap.get(self, rank: Rank) -> u16? {
  claim result == @entries.get(rank)

  if is_marked(@filter, @word_mask, rank) { @search(rank) } else { none }
}

pub inline fn RankMap.prefetch(self, rank: Rank) { @filter.prefetch((rank / 64) & @word_mask) }

// Adds those that aren't there already.
pub simd fn RankMap.add_all(edit self, more: [Rank], beats: u16) {
  claim every rank: Rank {
    @entries.get(rank)
      == if (old @entries).has(rank) or not more.has(rank) {
        (old @entries).get(rank)
      } else {
        beats
      }
  }

  claim (old @ranks).is_prefix_of(@ranks)
  claim every rank: Rank {
    (old @entries).has(rank) or not @entries.has(rank) or @ranks[old @ranks.size..].has(rank)
  }

  old_size = @ranks.size
  if old_size + more.size > few and @filter.size == short_filter_words {
    (@filter, @word_mask) = (List.filled(rank_count / 64, u64(0)), u16.max_value())
    for done, rank in @ranks {
      invariant is_filter(@filter, @word_mask, @ranks[..done]), @filter.size > short_filter_words

      spec before = @filter
      mark(edit @filter, @word_mask, rank)
      proof filter_grows(before, @filter, @word_mask, @ranks[..done], rank)
    }
  }

  is_exact = @filter.size > short_filter_words
  if more.size > few / 4 {
    for word in 0..@filter.size by 8 { @filter.prefetch(word) }
  }

  @ranks.reserve(more.size)
  for done, rank in more {
    invariant lists(@ranks, @entries), is_filter(@filter, @word_mask, @ranks)
    invariant (old @ranks).is_prefix_of(@ranks), @ranks.size <= old_size + done
    invariant every other: Rank {
      @entries.get(other)
        == if (old @entries).has(other) or not more[..done].has(other) {
          (old @entries).get(other)
        } else {
          beats
        }
    }

    invariant every place in old_size..@ranks.size { @entries.get(@ranks[place]) == beats }

    if is_marked(@filter, @word_mask, rank) and (is_exact or @ranks.has(rank)) { continue }
    mark(edit @filter, @word_mask, rank)
    @ranks.push(rank)
    @entries = proof_only(@entries.with_entry(rank, beats))
  }

  if @ranks.size == old_size { return }
  @runs.push(Run { end: u16(@ranks.size), beats })
  if not @beats_by_rank.is_empty() {
    for place in old_size..@ranks.size {
      invariant @beats_by_rank.size == rank_count,
        are_cells(@beats_by_rank, @ranks[..place], @entries)

      @beats_by_rank[@ranks[place]] = beats
    }
  } else if @ranks.size > many {
    @fill_cells()
  }
}

simd fn RankMap.search(self, rank: Rank) -> u16? {
  proved require marks(@filter, @word_mask, rank)
  claim result == @entries.get(rank)

  if not @beats_by_rank.is_empty() { return @beats_by_rank[rank] }
  place = try @ranks.find(rank)
  @runs[@runs.partition_point(run => run.end <= place)].beats
}

fn RankMap.fill_cells(edit self) {
  proved require @ranks.size > many

  @beats_by_rank = List.filled(rank_count, u16(0))
  var start = 0
  for done, run in @runs {
    invariant start == start_of(@runs, done),
      0 <= start <= @ranks.size,
      are_cells(@beats_by_rank, @ranks[..start], @entries)

    for at, rank in @ranks[start..run.end] {
      invariant are_cells(@beats_by_rank, @ranks[..start + at], @entries)

      @beats_by_rank[rank] = run.beats
    }

    start = run.end
  }
}

inline fn is_marked(filter: [u64], word_mask: u16, rank: Rank) -> Bool {
  claim result == marks(filter, word_mask, rank)

  (filter[(rank / 64) & word_mask] >> (rank % 64)) & 1 == 1
}

inline fn mark(edit filter: [u64], word_mask: u16, rank: Rank) {
  claim word_of(word_mask, rank) < filter.size
  claim filter == (old filter).with_item_at(
    word_of(word_mask, rank),
    with_bit((old filter)[word_of(word_mask, rank)], rank % 64),
  )

  filter[(rank / 64) & word_mask] |= u64(1) << (rank % 64)
}
