// A set of numbers below a fixed size. Unlike a BitSet, it lets loops share out its words.

part proofs/bits

pub data Bits { words: List<u64> }

pub fn Bits.new(size: Size) -> Bits { Bits { words: List.filled(size.ceil_div(64), 0) } }

pub inline fn Bits.has(self, number: Size) -> Bool {
  (@words[number / 64] >> (number % 64)) & 1 == 1
}

pub inline fn Bits.add(edit self, number: Size) { @words[number / 64] |= 1 << (number % 64) }

pub inline fn Bits.remove(edit self, number: Size) { @words[number / 64] &= ~(1 << (number % 64)) }

// Calls `visit` with the position of each bit that's set, lowest first.
//
// It has no invariant, since its proof would then have to cover any closure's requirements.
pub inline fn each_bit(word: u64, visit: fn(Int)) {
  var left = BitsLeft.new(word)
  while left.rest != 0 {
    visit(left.rest.trailing_zeros())
    left.drop_lowest()
  }
}

// The bits that are still to be visited. Its second claim, and the last of `new`, are true of any
// word. They are here so that the proofs of the loops over bits have those facts at hand.
type BitsLeft { word: u64, rest: u64 }
  claim is_rest_of(@word, @rest)
  claim if @rest == 0 {
    @rest.trailing_zeros() == 64
  } else {
    has_bit(@rest, @rest.trailing_zeros())
  }

inline fn BitsLeft.new(word: u64) -> BitsLeft {
  claim result.word == word and result.rest == word
  claim every bit in 0..word.trailing_zeros() { not has_bit(word, bit) }

  BitsLeft { word, rest: word }
}

inline fn BitsLeft.drop_lowest(edit self) {
  spec lowest = (old @rest).trailing_zeros()
  claim if old @rest != 0 {
    lowest < @rest.trailing_zeros()
      and every bit in lowest + 1..@rest.trailing_zeros() { not has_bit(@word, bit) }
  }

  proof if @rest != 0 { drops_lowest_bit(@word, @rest) }
  @rest &= @rest -% 1
  proof has_lowest_bit(@rest)
}

pub inline fn ones_below(word: u64, bit: Int) -> Int { (word & ((1 << bit) - 1)).count_ones() }

// A word with this many of its lowest bits set, or all of them.
pub inline fn lowest_bits(count: Int) -> u64 {
  claim every bit in 0..64 { has_bit(result, bit) == (bit < count) }

  if count < 64 { (1 << count) - 1 } else { u64.max_value() }
}

// Keeps the first, third, fifth and so on of the bits that are set.
pub inline fn every_other_bit(word: u64) -> u64 {
  claim every bit in 0..64 {
    has_bit(result, bit) == (has_bit(word, bit) and ones_before(word, bit) % 2 == 0)
  }

  var parity = word
  for shift in [1, 2, 4, 8, 16, 32] { parity ^= parity <<% shift }
  word & parity
}
