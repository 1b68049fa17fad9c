// What a run knows about some nodes in a row, apart from their values. A thread changes one block
// at a time.

import ./algebra { Algebra }
import ./job { Stage }
import ./outcome { Slot }

// A block has two to the power of this many nodes, so that an index into it fits a u16.
internal type BlockBits = Int where 0 <= it <= 15

// A user's run has blocks of 16,384 nodes. Only tests choose another size.
internal const usual_block_bits: BlockBits = 14

// A node's value is this operation of the source's value.
internal data Pending<A: Algebra> { operation: A.Packed, source: Size }

internal type Block<A: Algebra> {
  internal readonly first: Size,
  // For each node, one of the constants below, or else its index in `pendings` plus one.
  stages: List<u16>,
  pendings: List<Pending<A>> = [],
  // How many of those belong to nodes that aren't finished.
  waiting: Int = 0,
}
  // No node has two operations, so their indexes stay below `finished`.
  claim @pendings.size + @stages.count(stage => stage == untouched) <= @stages.size < finished
  claim @waiting == @stages.count(stage => is_index(stage))
  claim every at, stage in @stages {
    if is_index(stage) {
      stage <= @pendings.size and every earlier in 0..at { @stages[earlier] != stage }
    }
  }

const untouched = 0
const finished = 0xffff

spec fn is_index(stage: u16) -> Bool { stage != untouched and stage != finished }

internal fn Block.new(first: Size, size: Size) -> Block<A> {
  require size < finished
  claim result.first == first and result.size() == size
  claim every node in first..first + size { result.stage(node) is :untouched }

  Block { first, stages: List<u16>.filled(size, untouched) }
}

internal inline fn Block.has(self, node: Size) -> Bool { @first <= node < @first + @stages.size }

internal inline fn Block.is_finished(self, node: Size) -> Bool {
  claim result == (@stage(node) is :finished)

  @stages[node - @first] == finished
}

// Returns none unless the node is waiting.
internal inline fn Block.pending(self, node: Size) -> read Pending<A>? {
  claim @covers(node) and identical(result, @waits_with(node))

  @pendings.get(Int(@stages[node - @first]) - 1)
}

internal inline fn Block.prefetch(self, node: Size) { @stages.prefetch(node - @first) }

// Records what a job has made. `cells` are those of this block's nodes.
internal inline fn Block.put(edit self, edit cells: [A.Cell], node: Size, take slot: Slot<A>) {
  claim @first == old @first and @size() == (old self).size() and @covers(node)
  claim if node - @first < cells.size and slot is not :untouched {
    identical(@slot(node, cells, @first), slot)
  }

  claim every other in @first..@end() {
    other == node
      or identical(@slot(other, cells, @first), (old self).slot(other, old cells, @first))
  }

  claim every place, cell in cells {
    place == node - @first or identical(cell, (old cells)[place])
  }

  edit stage = @stages[node - @first]
  match take slot {
    :finished(value) => {
      cells[node - @first].fill(value)
      @waiting -= Int((stage != untouched) & (stage != finished))
      stage = finished
    }
    :waiting(operation, source) if stage == untouched => {
      @pendings.push(Pending { operation, source })
      @waiting += 1
      stage = u16(@pendings.size)
    }
    :waiting(operation, source) => @pendings[stage - 1] = Pending { operation, source }
    :untouched => {}
  }
}

// Frees the operations, if no node needs its own any more.
internal fn Block.tidy(edit self) {
  claim @first == old @first and @size() == (old self).size()
  claim every node in @first..@end() {
    @stage(node) == (old self).stage(node)
      and identical(@waits_with(node), (old self).waits_with(node))
  }

  if @waiting == 0 { @pendings = [] }
}

internal spec fn Block.size(self) -> Int { @stages.size }

internal spec fn Block.end(self) -> Int { @first + @stages.size }

internal spec fn Block.covers(self, node: Int) -> Bool { @first <= node < @end() }

internal spec fn Block.waits_with(self, node: Int) -> Pending<A>? {
  if @covers(node) { @pendings.get(@stages[node - @first] - 1) } else { none }
}

internal spec fn Block.stage(self, node: Int) -> Stage {
  if @covers(node) and @stages[node - @first] == finished { return :finished }
  if @waits_with(node) is some(pending) { :waiting(pending.source) } else { :untouched }
}

// What's known about a node, if `cells` starts at node `base`.
internal spec fn Block.slot(self, node: Int, cells: [A.Cell], base: Int) -> Slot<A> {
  @slot_with(node, if 0 <= node - base < cells.size { cells[node - base].held() } else { none })
}

internal spec fn Block.slot_with(self, node: Int, held: A.Value?) -> Slot<A> {
  if @stage(node) is :finished and held is some(value) { return :finished(value) }
  if @waits_with(node) is some(pending) {
    :waiting(pending.operation, pending.source)
  } else {
    :untouched
  }
}
