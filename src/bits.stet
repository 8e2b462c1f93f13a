// Words as sets of bits, for proofs.

pub type Bit = Int where 0 <= it < 64

pub spec fn has_bit(word: u64, bit: Bit) -> Bool {
  opaque
  (word >> bit) & 1 == 1
}

pub spec fn with_bit(word: u64, bit: Bit) -> u64 {
  opaque

  claim every other in 0..64 {
    has_bit(result, other) == (other == bit or has_bit(word, other))
  } by bits

  word | (u64(1) << bit)
}
