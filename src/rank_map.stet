// A hash table from ranks to beats. One vector comparison searches a bucket, and a bucket that's
// full spills into the next.
import masks
import ./rank { Rank }

const bucket_size = 16

// The table grows when its buckets have this many entries on average.
const usual_load = 11

const vacant = u16.max_value()

// The entries come first, and then the vacant places.
data Bucket { ranks: [u16; bucket_size], beats: [u16; bucket_size] }

const empty = Bucket { ranks: [vacant; bucket_size], beats: [0; bucket_size] }

pub type RankMap { buckets: List<Bucket>, pub readonly size: Size }

pub fn RankMap.new() -> RankMap { RankMap { buckets: [empty], size: 0 } }

pub inline fn RankMap.get(self, rank: Rank) -> u16? {
  (at, place) = @find(rank)
  if @buckets[at].ranks[place] == vacant { none } else { @buckets[at].beats[place] }
}

// Returns false, and changes nothing, if the rank is there already.
pub inline fn RankMap.add(edit self, rank: Rank, beats: u16) -> Bool {
  (at, place) = @find(rank)
  edit bucket = @buckets[at]
  if bucket.ranks[place] != vacant { return false }

  (bucket.ranks[place], bucket.beats[place]) = (rank, beats)
  @size += 1
  if @size > usual_load * @buckets.size { @grow() }
  true
}

// Returns the bucket and the place in it where the rank is, or would go.
inline fn RankMap.find(self, rank: u16) -> (Size, Size) {
  var at = (Int(rank *% 40_503) * @buckets.size) >> 16
  loop {
    ranks = @buckets[at].ranks
    places = masks.bitmask_x16(k => (ranks[k] == rank) | (ranks[k] == vacant))
    if places != 0 { return (at, places.trailing_zeros()) }
    at = if at + 1 == @buckets.size { 0 } else { at + 1 }
  }
}

simd fn RankMap.grow(edit self) {
  larger = List.filled(2 * @buckets.size, empty)
  for bucket in replace(edit @buckets, larger) {
    for k, rank in bucket.ranks {
      if rank == vacant { break }
      (at, place) = @find(rank)
      (@buckets[at].ranks[place], @buckets[at].beats[place]) = (rank, bucket.beats[k])
    }
  }
}
