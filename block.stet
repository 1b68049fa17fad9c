// What a run knows about some nodes in a row, apart from their values. A thread changes one block
// at a time.

import ./algebra { Algebra }
import ./outcome { Slot }

// A block has two to the power of this many nodes, so that an index into it fits a u16.
internal type BlockBits = Int where 0 <= it <= 15

// A node's value is this operation of the source's value.
internal data Pending<A: Algebra> { operation: A.Packed, source: Size }

internal type Block<A: Algebra> {
  internal readonly first: Size,
  // For each node, one of the constants below, or else its index in `pendings` plus one.
  stages: List<u16>,
  pendings: List<Pending<A>> = [],
  // How many of those belong to nodes that aren't finished.
  waiting: Int = 0,
}

const untouched = 0
const finished = 0xffff

internal fn Block.new(first: Size, size: Size) -> Block<A> {
  require size < finished

  Block { first, stages: List<u16>.filled(size, untouched) }
}

internal inline fn Block.has(self, node: Size) -> Bool { @first <= node < @first + @stages.size }

internal inline fn Block.is_finished(self, node: Size) -> Bool {
  @stages[node - @first] == finished
}

// Returns none unless the node is waiting.
internal inline fn Block.pending(self, node: Size) -> read Pending<A>? {
  @pendings.get(Int(@stages[node - @first]) - 1)
}

internal inline fn Block.prefetch(self, node: Size) { @stages.prefetch(node - @first) }

// Records what a job has made. `cells` are those of this block's nodes.
internal inline fn Block.put(edit self, edit cells: [A.Cell], node: Size, take slot: Slot<A>) {
  edit stage = @stages[node - @first]
  match take slot {
    :finished(value) => {
      cells[node - @first].fill(value)
      @waiting -= Int((stage != untouched) & (stage != finished))
      stage = finished
    }
    :waiting(operation, source) if stage == untouched => {
      @pendings.push(Pending { operation, source })
      @waiting += 1
      stage = u16(@pendings.size)
    }
    :waiting(operation, source) => @pendings[stage - 1] = Pending { operation, source }
    :untouched => {}
  }
}

// Frees the operations, if no node needs its own any more.
internal fn Block.tidy(edit self) {
  if @waiting == 0 { @pendings = [] }
}

// What's known about a node, if this is its cell.
internal spec fn Block.slot(self, node: Size, cell: A.Cell) -> Slot<A> {
  if @is_finished(node) { return :finished(cell.value()) }
  pending = @pending(node) else return :untouched
  :waiting(pending.operation, pending.source)
}
