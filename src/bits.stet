// Words as sets of bits, for proofs.

pub type Bit = Int where 0 <= it < 64

pub spec fn has_bit(word: u64, bit: Bit) -> Bool {
  opaque
  (word >> bit) & 1 == 1
}

pub spec fn with_bit(word: u64, bit: Bit) -> u64 {
  opaque

  claim every other in 0..64 {
    has_bit(result, other) == (other == bit or has_bit(word, other))
  } by bits

  word | (u64(1) << bit)
}

pub proof fn zero_has_none() {
  claim every bit in 0..64 { not has_bit(0, bit) } by bits
}

pub proof fn of_either(a: u64, b: u64) {
  claim every bit in 0..64 { has_bit(a | b, bit) == (has_bit(a, bit) or has_bit(b, bit)) } by bits
}

// A negative shift is to the right.
pub proof fn of_shifted(word: u64, shift: Int) {
  require -64 < shift < 64

  spec shifted = if shift >= 0 { word <<% shift } else { word >> -shift }
  claim every bit in 0..64 {
    if 0 <= bit + shift < 64 { has_bit(shifted, bit + shift) == has_bit(word, bit) }
  } by bits
}
