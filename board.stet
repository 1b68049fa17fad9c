// What a run has worked out so far, and how a round is shared among the cores.
//
// A thread can change only its own block, and can't read the others while they're changing. A
// round's jobs come in the order of their nodes, or in the sweep nearly so, and so each block has a
// *share* of them. A *stray* is an outcome that turns out to be for another block.

import parallel
import ./algebra { Algebra }
import ./block { Block, BlockBits }
import ./job { Job }
import ./outcome { Outcome, Slot }
import ./shape { Shape }
import ./worker { Worker }

// How many jobs are looked at to tell whether a round is scattered.
const sample_count = 32

// How many jobs ahead a scattered round prefetches, and for how many of a node's children.
const lookahead = 6
const most_to_prefetch = 32

internal type Board<A: Algebra> {
  internal readonly algebra: A,
  shape: read Shape,
  internal readonly labels: [A.Label],
  cells: List<A.Cell>,
  block_bits: BlockBits,
  blocks: List<Block<A>>,
  // This round's jobs, and whether many of them have inputs far from their own nodes.
  internal readonly jobs: [Job] = [],
  is_scattered: Bool = false,
}

internal fn Board.new(
  take algebra: A,
  shape: Shape,
  labels: [A.Label],
  block_bits: BlockBits,
) -> Board<A> {
  (size, block_size) = (labels.size, 1 << block_bits)
  blocks = List.filled_by(size.ceil_div(block_size), at => {
    Block<A>.new(at * block_size, min(size - at * block_size, block_size))
  })

  Board { algebra, shape, labels, cells: A.Cell.blanks(size), block_bits, blocks }
}

internal inline fn Board.value(self, node: Size) -> read A.Value? {
  if @block_of(node).is_finished(node) { @cells[node].value() } else { none }
}

internal fn Board.into_values(take self) -> List<A.Value> {
  @blocks = []
  A.Cell.into_values(@cells)
}

inline fn Board.block_size(self) -> Size { 1 << @block_bits }

inline fn Board.block_of(self, node: Size) -> read Block<A> { @blocks[node >> @block_bits] }

internal spec fn Board.slots(self) -> List<Slot<A>> {
  range_list(0, @cells.size).map(node => @block_of(node).slot(node, @cells[node]))
}

// A round is scattered if over a sixth of its jobs read a node that's more than a block away.
internal fn Board.start_round(edit self, take jobs: [Job]) {
  @jobs = jobs
  @is_scattered = @jobs.size >= @block_size() / 16 + 1 and 6 * @count_far_samples() > sample_count
}

fn Board.count_far_samples(self) -> Int {
  var count = 0
  for sample in 0..sample_count {
    node = @jobs[@jobs.size * (2 * sample + 1) / (2 * sample_count)].node()
    children = @shape.children(node).first_items(most_to_prefetch)
    count += Int(children.any(child => node - child > @block_size()))
  }

  count
}

internal inline fn Board.work(self, index: Size) -> Outcome<A> {
  if @is_scattered { @prefetch_after(index) }
  worker = Worker { algebra: @algebra, shape: @shape, labels: @labels, cells: @cells, first: 0 }

  match @jobs[index] {
    :finish(node) => Outcome {
      index,
      node,
      slot: :finished(worker.final_value(node, @block_of(node))),
    }
    :join(join) => {
      operation = worker.joined_operation(join, @block_of(join.outer), @block_of(join.inner))
      Outcome { index, node: join.outer, slot: :waiting(operation, join.source) }
    }
  }
}

// Jobs are usually done in order, so this asks for what the next few will read. Each step needs the
// memory that the one before it asked for, some jobs earlier.
inline fn Board.prefetch_after(self, index: Size) {
  if index + 4 * lookahead >= @jobs.size { return }

  node = @jobs[index + 4 * lookahead].node()
  @labels.prefetch(node)
  @shape.prefetch(node)
  @block_of(node).prefetch(node)
  @children_of_job(index + 3 * lookahead).prefetch(0)
  each_of_first(@children_of_job(index + 2 * lookahead), child => @cells.prefetch(child))
  if A.Cell.has_heap_words {
    each_of_first(
      @children_of_job(index + lookahead),
      child => @cells[child].heap_words().prefetch(0),
    )
  }
}

inline fn Board.children_of_job(self, index: Size) -> [Size] {
  @shape.children(@jobs[index].node())
}

// It goes four at a time, even if that repeats the last, so that the loop is easy to predict.
inline fn each_of_first(children: [Size], visit: fn(Size)) {
  for first in 0..min(children.size, most_to_prefetch) by 4 {
    for lane in 0..4 { visit(children[min(first + lane, children.size - 1)]) }
  }
}

internal fn Board.run_round(edit self) {
  // Blocks only keep the cores busy if there are enough shares, and none has too much.
  if @jobs.size >= 4 * @block_size() {
    shares = @shares()
    if @are_fair(shares) { return @run_by_blocks(shares) }
  }

  @record_in_order(parallel.filled_by(@jobs.size, index => @work(index)))
}

// A share can only outgrow its block in a sweep whose nodes are far out of order.
fn Board.are_fair(self, shares: [Int]) -> Bool {
  for at in 1..shares.size {
    if shares[at] - shares[at - 1] > @block_size() { return false }
  }

  true
}

// Where each block's share of the jobs starts, and lastly where they end.
fn Board.shares(self) -> List<Int> {
  parallel.filled_by(@blocks.size + 1, at => {
    @jobs.partition_point(job => job.node() < at * @block_size())
  })
}

// Jobs that need nothing from another block are done in place. The rest make outcomes first.
fn Board.run_by_blocks(edit self, shares: [Int]) {
  if not @is_scattered {
    left = @work_in_place(shares)
    return @record_wave(0, parallel.map(left, indexes => indexes.map(index => @work(index))))
  }

  // A few blocks at a time, so that their outcomes stay in the cache and reuse the same memory.
  var first = 0
  while first < @blocks.size {
    width = shares[first..@blocks.size].partition_point(
      start => start < shares[first] + 4 * @block_size()
    )
    outcomes = parallel.filled_by(width, at => {
      start = shares[first + at]
      List.filled_by(shares[first + at + 1] - start, index => @work(start + index))
    })

    @record_wave(first, outcomes)
    first += width
  }
}

// `outcomes` has a list for each of some blocks, from `first` on.
fn Board.record_wave(edit self, first: Int, take outcomes: List<List<Outcome<A>>>) {
  block_size = @block_size()
  edit cells = @cells[first * block_size..]
  edit blocks = @blocks[first..]
  parallel.each_index(outcomes.size, at => {
    edit own = outcomes[at]
    own = record_block(edit own, edit blocks[at], edit cells.chunk_up_to(at, block_size))
  })

  for strays in take outcomes { @record(strays) }
}

// Returns the indexes of the jobs that each block has left.
fn Board.work_in_place(edit self, shares: [Int]) -> List<List<Size>> {
  var left = List.filled(@blocks.size, List<Size>())
  block_size = @block_size()
  edit cells = @cells[..]
  edit blocks = @blocks[..]
  parallel.each_index(blocks.size, at => {
    jobs = @jobs[shares[at]..shares[at + 1]]
    edit own_cells = cells.chunk_up_to(at, block_size)
    left[at] = work_in_block(@algebra, @shape, @labels, jobs, edit blocks[at], edit own_cells)
      .map(index => Size(shares[at] + index))
  })

  left
}

fn work_in_block<A: Algebra>(
  algebra: A,
  shape: Shape,
  labels: [A.Label],
  jobs: [Job],
  edit block: Block<A>,
  edit cells: [A.Cell],
) -> List<Size> {
  var left = List<Size>()
  for index, job in jobs {
    worker = Worker { algebra, shape, labels, cells, first: block.first }
    match job {
      :finish(node) if is_local(shape, block, node) => {
        value = worker.final_value(node, block)
        block.put(edit cells, node, :finished(value))
      }
      :join(join) if is_local(shape, block, join.outer) and is_local(shape, block, join.inner) => {
        operation = worker.joined_operation(join, block, block)
        block.put(edit cells, join.outer, :waiting(operation, join.source))
      }
      else => left.push(index)
    }
  }

  left
}

// Whether the block has the node, and all that it depends on directly.
inline fn is_local<A: Algebra>(shape: Shape, block: Block<A>, node: Size) -> Bool {
  if not block.has(node) { return false }
  if block.pending(node) is some(pending) { return pending.source >= block.first }
  shape.children(node).all(child => child >= block.first)
}

// `outcomes` has one for each job, in the same order.
internal fn Board.record_in_order(edit self, take outcomes: List<Outcome<A>>) {
  if 2 * outcomes.size < @block_size() { return @record(outcomes) }

  shares = @shares()
  @record(record_blocks(edit outcomes, shares, edit @blocks, edit @cells, @block_size()))
}

// Moves the outcomes into their blocks on all cores, and returns the strays.
fn record_blocks<A: Algebra>(
  edit outcomes: [Outcome<A>],
  shares: [Int],
  edit blocks: [Block<A>],
  edit cells: [A.Cell],
  block_size: Size,
) -> List<Outcome<A>> {
  require not blocks.is_empty()
  decreases blocks.size

  if outcomes.is_empty() { return [] }
  if blocks.size == 1 {
    return record_block(edit outcomes, edit blocks[0], edit cells)
  }

  half = blocks.size / 2
  outcomes.edit_split(shares[half] - shares[0], (low_outcomes, high_outcomes) => {
    blocks.edit_split(half, (low_blocks, high_blocks) => {
      cells.edit_split(half * block_size, (low_cells, high_cells) => {
        (low, high) = parallel.both_complete(
          () => record_blocks(
            edit low_outcomes,
            shares[..=half],
            edit low_blocks,
            edit low_cells,
            block_size,
          ),
          () => record_blocks(
            edit high_outcomes,
            shares[half..],
            edit high_blocks,
            edit high_cells,
            block_size,
          ),
        )

        low + high
      })
    })
  })
}

fn record_block<A: Algebra>(
  edit outcomes: [Outcome<A>],
  edit block: Block<A>,
  edit cells: [A.Cell],
) -> List<Outcome<A>> {
  var strays = List<Outcome<A>>()
  for edit outcome in outcomes {
    slot = if A.Cell.is_plain { copy outcome.slot } else { replace(edit outcome.slot, :untouched) }
    if block.has(outcome.node) {
      block.put(edit cells, outcome.node, slot)
    } else {
      strays.push(Outcome { index: outcome.index, node: outcome.node, slot })
    }
  }

  block.tidy()
  strays
}

// Records any outcomes, one after another.
internal fn Board.record(edit self, take outcomes: List<Outcome<A>>) {
  block_size = @block_size()
  for index in 0..outcomes.size {
    if outcomes.get(index + 4 * lookahead) is some(later) {
      @cells.prefetch(later.node)
      @block_of(later.node).prefetch(later.node)
    }

    if outcomes.get(index + 2 * lookahead) is some(later) {
      @cells[later.node].heap_words().prefetch(0)
    }

    node = outcomes[index].node
    at = node >> @block_bits
    slot = replace(edit outcomes[index].slot, :untouched)
    @blocks[at].put(edit @cells.chunk_up_to(at, block_size), node, slot)
  }
}
