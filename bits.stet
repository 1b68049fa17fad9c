// A set of numbers below a fixed size. Unlike a BitSet, it lets loops share out its words.

part proofs/bits

pub data Bits { words: List<u64> }

pub fn Bits.new(size: Size) -> Bits { Bits { words: List.filled(size.ceil_div(64), 0) } }

pub inline fn Bits.has(self, number: Size) -> Bool {
  (@words[number / 64] >> (number % 64)) & 1 == 1
}

pub inline fn Bits.add(edit self, number: Size) { @words[number / 64] |= 1 << (number % 64) }

pub inline fn Bits.remove(edit self, number: Size) { @words[number / 64] &= ~(1 << (number % 64)) }

// Calls `visit` with the position of each bit that's set, lowest first.
pub inline fn each_bit(word: u64, visit: fn(Int)) {
  var rest = word
  proof has_lowest_bit(rest)
  while rest != 0 {
    invariant is_rest_of(word, rest)
    decreases rest

    proof drops_lowest_bit(word, rest)
    visit(rest.trailing_zeros())
    rest &= rest - 1
  }
}

pub inline fn ones_below(word: u64, bit: Int) -> Int { (word & ((1 << bit) - 1)).count_ones() }

// A word with this many of its lowest bits set, or all of them.
pub inline fn lowest_bits(count: Int) -> u64 {
  claim every bit in 0..64 { has_bit(result, bit) == (bit < count) }

  if count < 64 { (1 << count) - 1 } else { u64.max_value() }
}

// Keeps the first, third, fifth and so on of the bits that are set.
pub inline fn every_other_bit(word: u64) -> u64 {
  claim every bit in 0..64 {
    has_bit(result, bit) == (has_bit(word, bit) and ones_before(word, bit) % 2 == 0)
  }

  var parity = word
  for shift in [1, 2, 4, 8, 16, 32] { parity ^= parity <<% shift }
  word & parity
}
