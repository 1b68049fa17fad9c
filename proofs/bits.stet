// Facts about the bits of a word.

part of bits

// How many of the bits below this position are set.
pub spec fn ones_before(word: u64, end: Int) -> Int {
  decreases end

  if end <= 0 { 0 } else { ones_before(word, end - 1) + Int(has_bit(word, end - 1)) }
}

pub proof fn counts_ones(word: u64, end: Int) {
  require 0 <= end <= 64
  decreases end
  claim if end < 64 {
    ones_below(word, end) == ones_before(word, end)
  } else {
    word.count_ones() == ones_before(word, end)
  }

  if end > 0 {
    counts_ones(word, end - 1)
    one_more_bit(word, end - 1)
  }
}

proof fn one_more_bit(word: u64, bit: Int) {
  require 0 <= bit < 64
  claim if bit < 63 {
    ones_below(word, bit + 1) == ones_below(word, bit) + Int(has_bit(word, bit))
  }

  claim word.count_ones() == ones_below(word, 63) + Int(has_bit(word, 63))
}

pub proof fn has_lowest_bit(word: u64) {
  claim if word == 0 { word.trailing_zeros() == 64 } else { has_bit(word, word.trailing_zeros()) }
  claim every bit in 0..64 {
    if has_bit(word, bit) { word.trailing_zeros() <= bit }
  }
}

// `rest` has the word's bits from its own lowest one up.
pub spec fn is_rest_of(word: u64, rest: u64) -> Bool {
  every bit in 0..64 {
    has_bit(rest, bit) == (has_bit(word, bit) and bit >= rest.trailing_zeros())
  }
}

pub proof fn drops_lowest_bit(word: u64, rest: u64) {
  require rest != 0, is_rest_of(word, rest)

  spec (lowest, next) = (rest.trailing_zeros(), (rest & (rest - 1)).trailing_zeros())
  claim has_bit(word, lowest) and lowest < next
  claim is_rest_of(word, rest & (rest - 1))
  claim every bit in lowest + 1..next { not has_bit(word, bit) }

  prove every bit in 0..64 {
    has_bit(rest & (rest - 1), bit) == (has_bit(rest, bit) and bit != lowest)
  }
}

pub proof fn has_one_bit(word: u64) {
  require word != 0

  spec lowest = word.trailing_zeros()
  claim word.is_power_of_two() == (word == 1 << lowest)
  claim word.is_power_of_two() == every bit in 0..64 { has_bit(word, bit) == (bit == lowest) }
}

pub proof fn keeps_lowest_bit(word: u64) {
  claim every bit in 0..64 {
    has_bit(word & ~(word -% 1), bit) == (bit == word.trailing_zeros())
  }

  claim every bit in 0..64 {
    (bit == word.trailing_zeros())
      == (has_bit(word, bit) and every lower in 0..bit { not has_bit(word, lower) })
  }
}

pub proof fn counts_no_ones(word: u64, start: Int, end: Int) {
  require 0 <= start <= end, every bit in start..end { not has_bit(word, bit) }
  decreases end
  claim ones_before(word, end) == ones_before(word, start)

  if start < end { counts_no_ones(word, start, end - 1) }
}
