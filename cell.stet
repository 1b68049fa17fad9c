// How a run stores values and operations, and lends them to a job without copying them.
//
// Callers have no use for this module. It is only public because Algebra names its types.

pub module

import big { Integer }
import ./small { integer }

// A place for one node's value. It's blank until the node is finished.
internal trait Cell<Value: Owned + Copy>: Owned + Copy {
  // The value that it was last filled with. A blank cell may hold none, or any value at all.
  spec held(self) -> Value?

  blanks(count: Size) -> List<Self> uses nothing
    claim result.size == count

  fill(edit self, take value: Value) uses nothing
    claim identical(@held(), some(old value))

  // These two are only for cells that aren't blank.
  value(self) -> read Value uses nothing
    claim identical(@held(), some(result))

  into_values(take cells: List<Self>) -> List<Value> uses nothing
    claim result.size == cells.size
    claim every at, cell in cells { identical(cell.held(), some(result[at])) }

  // Whether values and operations own nothing, so that it's quicker to copy one than to take it.
  const is_plain: Bool = false

  // Any words that the value keeps elsewhere, and that are worth prefetching.
  const has_heap_words: Bool = false
  heap_words(self) -> [u64] uses nothing { [] }
}

// The cell for any type of value.
pub type Optional<Value: Owned + Copy> { filling: Value? }

pub Optional<Value: Owned + Copy> is Cell<Value> {
  spec fn held(self) -> Value? { @filling }

  fn blanks(count: Size) -> List<Optional<Value>> { List.filled(count, Optional { filling: none }) }

  fn fill(edit self, take value: Value) { @filling = value }

  fn value(self) -> read Value {
    @filling else panic("a job's inputs are finished in earlier rounds")
  }

  fn into_values(take cells: List<Optional<Value>>) -> List<Value> {
    var values = List<Value>()
    values.reserve_exact(cells.size)
    for cell in take cells {
      values.push(take cell.filling else panic("a plan finishes every node"))
    }

    values
  }
}

// The smallest allocation has room for this many digits.
const spare_digits = 4

// An integer is its own cell, so a run's list of them is already its result.
pub Integer is Cell<Integer> {
  spec fn held(self) -> Integer? { self }

  // A long list gets room for its digits now, in the order of the nodes. Left to the rounds, they'd
  // be so mixed up among the threads' heaps that freeing the list would take four times as long.
  fn blanks(count: Size) -> List<Integer> {
    var cells = List.filled(count, integer(false, []))
    if count < 1 << 16 { return cells }

    cells.parallel_chunks(1 << 14, (_, edit chunk) => {
      for edit cell in chunk { cell = integer(false, List.filled(spare_digits, 1)) }
    })

    cells
  }

  inline fn fill(edit self, take value: Integer) {
    digits = value.magnitude.limbs
    if not (@magnitude.limbs.size == spare_digits and 0 < digits.size <= spare_digits) {
      self = value
      return
    }

    var limbs = replace(edit self, integer(false, [])).magnitude.limbs
    for at in 0..spare_digits { limbs[at] = digits[min(at, digits.size - 1)] }
    limbs.truncate(digits.size)
    self = integer(value.negative, limbs)
  }

  fn value(self) -> read Integer { self }

  fn into_values(take cells: List<Integer>) -> List<Integer> { cells }

  has_heap_words = true

  fn heap_words(self) -> [u64] { @magnitude.limbs }
}

// A waiting operation, in the form that a run keeps.
internal trait Packs<Waiting: Owned + Copy>: Owned + Copy {
  spec unpacked(self) -> Waiting

  pack(take waiting: Waiting) -> Self uses nothing
    claim identical(result.unpacked(), old waiting)

  unpack<R: Owned>(self, use: pure fn(Waiting) -> R uses nothing) -> R uses nothing
    claim identical(result, use(@unpacked()))
}

// The form for any type of operation.
pub type AsIs<Waiting: Owned + Copy> { internal waiting: Waiting }

pub AsIs<Waiting: Owned + Copy> is Packs<Waiting> {
  spec fn unpacked(self) -> Waiting { @waiting }

  fn pack(take waiting: Waiting) -> AsIs<Waiting> { AsIs { waiting } }

  fn unpack<R: Owned>(self, use: pure fn(Waiting) -> R uses nothing) -> R { use(@waiting) }
}

// The cells of some of a node's children, in order. `cells` starts at node `first`.
pub type Inputs<C: Owned> { internal cells: [C], internal first: Size, internal nodes: [Size] }

internal inline fn Inputs.get(self, at: Int) -> read C { @cells[@nodes[at] - @first] }

internal inline fn Inputs.part(self, start: Int, end: Int) -> Inputs<C> {
  Inputs { cells: @cells, first: @first, nodes: @nodes[start..end] }
}

// The children before the awaited one, and those after it.
internal inline fn Inputs.around(self, awaited: Size) -> (Inputs<C>, Inputs<C>) {
  gap = @nodes.find(awaited) else panic("a node that has had no join awaits a child")
  (@part(0, gap), @part(gap + 1, @nodes.size))
}

internal inline fn values_of<Value: Owned + Copy, C: Cell<Value>>(
  inputs: Inputs<C>,
) -> List<Value> {
  claim holds(inputs, result)

  List.filled_by(inputs.nodes.size, at => copy inputs.get(at).value())
}

// Whether the cells have these values.
pub spec fn holds<Value: Owned + Copy, C: Cell<Value>>(inputs: Inputs<C>, values: [Value]) -> Bool {
  inputs.nodes.size == values.size and every at, node in inputs.nodes {
    inputs.first <= node < inputs.first + inputs.cells.size
      and identical(inputs.cells[node - inputs.first].held(), some(values[at]))
  }
}

// Whether the cells have all of these values but the one at `gap`.
pub spec fn surround<Value: Owned + Copy, C: Cell<Value>>(
  before: Inputs<C>,
  after: Inputs<C>,
  values: [Value],
  gap: Int,
) -> Bool {
  0 <= gap < values.size and holds(before, values[..gap]) and holds(after, values[gap + 1..])
}

pub spec fn Inputs.size(self) -> Int { @nodes.size }
