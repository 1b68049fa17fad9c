// A list of node numbers, at half the size of a List<Size> for as long as they fit.

import parallel

// No number is greater than the column's size, so only a column of billions has to be wide.
pub type Column = narrow(List<u32>) | wide(List<Size>)

pub const most_narrow = 0xffff_ffff

pub inline fn Column.size(self) -> Size {
  match self {
    :narrow(numbers) => numbers.size
    :wide(numbers) => numbers.size
  }
}

pub inline fn Column.get(self, at: Size) -> Size {
  match self {
    :narrow(numbers) => numbers[at]
    :wide(numbers) => numbers[at]
  }
}

// The number at this index, and the one after it.
pub inline fn Column.pair(self, at: Size) -> (Size, Size) {
  match self {
    :narrow(numbers) => (numbers[at], numbers[at + 1])
    :wide(numbers) => (numbers[at], numbers[at + 1])
  }
}

pub inline fn Column.set(edit self, at: Size, number: Size) {
  match edit self {
    :narrow(numbers) => numbers[at] = u32(number)
    :wide(numbers) => numbers[at] = number
  }
}

pub inline fn Column.push(edit self, number: Size) {
  if self is :narrow(numbers) and numbers.size == most_narrow { @widen() }
  match edit self {
    :narrow(numbers) => numbers.push(u32(number))
    :wide(numbers) => numbers.push(number)
  }
}

pub fn Column.widen(edit self) { self = :wide(List.filled_by(@size(), at => @get(at))) }

pub fn Column.duplicate(self) -> Column {
  match self {
    :narrow(numbers) => :narrow(duplicate(numbers))
    :wide(numbers) => :wide(duplicate(numbers))
  }
}

// Copies a long list on all cores.
pub fn duplicate<T: Plain>(numbers: [T]) -> List<T> {
  if numbers.size < 1 << 16 { copy numbers } else { parallel.map(numbers, number => number) }
}
