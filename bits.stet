// A set of numbers below a fixed size. Unlike a BitSet, it lets loops share out its words.

pub data Bits { words: List<u64> }

pub fn Bits.new(size: Size) -> Bits { Bits { words: List.filled(size.ceil_div(64), 0) } }

pub inline fn Bits.has(self, number: Size) -> Bool {
  (@words[number / 64] >> (number % 64)) & 1 == 1
}

pub inline fn Bits.add(edit self, number: Size) { @words[number / 64] |= 1 << (number % 64) }

pub inline fn Bits.remove(edit self, number: Size) { @words[number / 64] &= ~(1 << (number % 64)) }
