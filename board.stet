// What a run has worked out so far.
//
// The nodes are kept in blocks. A thread can change only its own block, and can't read the others
// while they're changing. board/paths.stet says how a round is shared among the cores, given that.

part board/paths, board/shares, board/in_place, board/waves, board/recording, board/prefetch
part proofs/board

import parallel
import ./algebra { Algebra }
import ./block { Block, BlockBits }
import ./job { Job }
import ./known { Known, is_left_alone, job_is_ready, makes }
import ./outcome { Outcome, Slot, are_news, are_recorded, has_node, has_slot, is_recorded }
import ./shape { Shape }
import ./worker { Worker }

internal type Board<A: Algebra> {
  internal readonly algebra: A,
  internal readonly shape: read Shape,
  internal readonly labels: [A.Label],
  internal readonly run_id: Int,
  cells: List<A.Cell>,
  block_bits: BlockBits,
  blocks: List<Block<A>>,
  // This round's jobs, and whether many of them have inputs far from their own nodes.
  internal readonly jobs: [Job] = [],
  is_scattered: Bool = false,
  // What was known when the round started.
  internal readonly before: ProofOnly<List<Slot<A>>> = proof_only([]),
}
  claim @cells.size == @labels.size and tiles(@blocks, 0, @cells.size, 1 << @block_bits)

internal fn Board.new(
  take algebra: A,
  shape: Shape,
  labels: [A.Label],
  run_id: Int,
  block_bits: BlockBits,
) -> Board<A> {
  claim identical(result.algebra, algebra)
    and result.shape == shape
    and identical(result.labels, labels)
    and result.run_id == run_id
  claim result.slots().size == labels.size and every slot in result.slots() { slot is :untouched }

  (size, block_size) = (labels.size, 1 << block_bits)
  blocks = List.filled_by(size.ceil_div(block_size), at => {
    Block<A>.new(at * block_size, min(size - at * block_size, block_size))
  })

  Board { algebra, shape, labels, run_id, cells: A.Cell.blanks(size), block_bits, blocks }
}

internal inline fn Board.value(self, node: Size) -> read A.Value? {
  proved require node < @labels.size
  claim if result is some(value) {
    identical(@slots()[node], :finished(value))
  } else {
    @slots()[node] is not :finished(_)
  }

  proof locates(@blocks, @cells, @block_bits, node)
  if @block_of(node).is_finished(node) { @cells[node].value() } else { none }
}

internal fn Board.into_values(take self) -> List<A.Value> {
  proved require every slot in @slots() { slot is :finished(_) }
  claim result.size == @labels.size
  claim every node, slot in @slots() { identical(slot, :finished(result[node])) }

  prove every node, cell in @cells {
    @slots()[node] is :finished(value) and identical(cell.held(), some(value))
  } by {
    locates(@blocks, @cells, @block_bits, node)
  }

  Board { cells, blocks, .. } = take self
  _ = take blocks
  A.Cell.into_values(cells)
}

inline fn Board.block_size(self) -> Size { 1 << @block_bits }

inline fn Board.block_of(self, node: Size) -> read Block<A> { @blocks[node >> @block_bits] }

internal spec fn Board.slots(self) -> List<Slot<A>> { slots_of(@blocks, @cells, @block_bits) }

// It's `inline` for importers: otherwise the prover can't tell that this copy of an algebra that
// holds a function acts as the original does. See proofs/algebra.stet.
internal inline spec fn Board.known(self) -> Known<A> {
  Known { algebra: @algebra, shape: @shape, labels: @labels, slots: @before }
}

spec fn Board.is_midway(self) -> Bool { @known().is_midway(@jobs, @slots()) }

internal spec fn Board.is_at_start(self) -> Bool {
  identical(@slots(), @before) and @known().allows(@jobs)
}

spec fn Board.has_left(self, index: Int) -> Bool { @known().has_left(@jobs, index, @slots()) }

spec fn Board.has_done(self, index: Int) -> Bool { @known().has_done(@jobs, index, @slots()) }

internal spec fn Board.is_over(self) -> Bool { @known().is_over(@jobs, @slots()) }

internal fn Board.start_round(edit self, take jobs: [Job]) {
  claim @jobs == jobs and identical(@before, @slots()) and identical(@slots(), (old self).slots())

  @before = proof_only(@slots())
  @jobs = jobs
  @is_scattered = @looks_scattered()
}

internal inline fn Board.work(self, index: Size) -> Outcome<A> {
  proved require @is_midway() and @has_left(index)
  claim result.index == index
    and result.is_good(@run_id, @jobs)
    and @known().is_outcome(@jobs, index, result)

  if @is_scattered { @prefetch_after(index) }
  worker = Worker {
    algebra: @algebra,
    shape: @shape,
    labels: @labels,
    cells: @cells,
    first: 0,
    before: @before,
  }

  proof can_do_job(worker, @blocks, @block_bits, @jobs, index)

  outcome: Outcome<A> = match @jobs[index] {
    :finish(node) => Outcome {
      run_id: @run_id,
      index,
      node,
      slot: :finished(worker.final_value(node, @block_of(node))),
    }
    :join(join) => {
      operation = worker.joined_operation(join, @block_of(join.outer), @block_of(join.inner))
      Outcome { run_id: @run_id, index, node: join.outer, slot: :waiting(operation, join.source) }
    }
  }

  proof makes(@known(), @jobs, index, outcome.slot)
  outcome
}
