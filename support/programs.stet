// What the programs in test/ and bench/ share.

import random { Rng }

// The number of nodes that the program's argument asks for, or else the usual one. If the argument
// is bad, this logs why and returns none.
pub fn size_argument(usual: Size, least: Size = 0) -> Size? {
  argument = Env.args().first() else return usual
  if argument.to_int() is some(number) and Size.of(number) is some(size) and size >= least {
    return size
  }

  Log.line("the argument is a number of nodes, {least} or more")
  none
}

// A table for `from_parents`, whose rows are in a random order. Before they're shuffled, the first
// few are the roots, and `parent_of` picks an earlier row for each of the others.
pub fn shuffled_parents(
  size: Size,
  roots: Size,
  edit rng: Rng,
  parent_of: fn(Int, edit Rng) -> Int,
) -> List<Size?> {
  var rows = List.filled_by(size, row => Size(row)), parents = List<Size?>.filled(size, none)
  rng.shuffle(edit rows)
  for at in roots..size { parents[rows[at]] = rows[parent_of(at, edit rng)] }
  parents
}

pub fn wrapping_sum(numbers: [u64]) -> u64 {
  var sum: u64 = 0
  for number in numbers { sum +%= number }
  sum
}
