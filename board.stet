// What a run has worked out so far, and how a round is shared among the cores.
//
// A thread can change only its own block, and can't read the others while they're changing. A
// round's jobs come in the order of their nodes, or in the sweep nearly so, and so each block has a
// *share* of them. A *stray* is an outcome that turns out to be for another block.
//
// One core does all of a share, so whatever does jobs by shares requires that they're cheap.

part proofs/board

import parallel
import ./algebra { Algebra }
import ./block { Block, BlockBits }
import ./job { Job }
import ./known { Known, is_left_alone, job_is_ready, makes }
import ./outcome { Outcome, Slot, are_news, are_recorded, comes_from, has_node, is_recorded }
import ./shape { Shape }
import ./worker { Worker }

// How many jobs are looked at to tell whether a round is scattered.
const sample_count = 32

// How many jobs ahead a scattered round prefetches, and for how many of a node's children.
const lookahead = 6
const most_to_prefetch = 32

internal type Board<A: Algebra> {
  internal readonly algebra: A,
  internal readonly shape: read Shape,
  internal readonly labels: [A.Label],
  internal readonly run_id: Int,
  cells: List<A.Cell>,
  block_bits: BlockBits,
  blocks: List<Block<A>>,
  // This round's jobs, and whether many of them have inputs far from their own nodes.
  internal readonly jobs: [Job] = [],
  is_scattered: Bool = false,
  // What was known when the round started.
  internal readonly before: ProofOnly<List<Slot<A>>> = proof_only([]),
}
  claim @cells.size == @labels.size and tiles(@blocks, 0, @cells.size, 1 << @block_bits)

internal fn Board.new(
  take algebra: A,
  shape: Shape,
  labels: [A.Label],
  run_id: Int,
  block_bits: BlockBits,
) -> Board<A> {
  claim identical(result.algebra, algebra)
    and result.shape == shape
    and identical(result.labels, labels)
    and result.run_id == run_id
  claim result.slots().size == labels.size and every slot in result.slots() { slot is :untouched }

  (size, block_size) = (labels.size, 1 << block_bits)
  blocks = List.filled_by(size.ceil_div(block_size), at => {
    Block<A>.new(at * block_size, min(size - at * block_size, block_size))
  })

  Board { algebra, shape, labels, run_id, cells: A.Cell.blanks(size), block_bits, blocks }
}

internal inline fn Board.value(self, node: Size) -> read A.Value? {
  proved require node < @labels.size
  claim if result is some(value) {
    identical(@slots()[node], :finished(value))
  } else {
    @slots()[node] is not :finished(_)
  }

  proof locates(@blocks, @cells, @block_bits, node)
  if @block_of(node).is_finished(node) { @cells[node].value() } else { none }
}

internal fn Board.into_values(take self) -> List<A.Value> {
  proved require every slot in @slots() { slot is :finished(_) }
  claim result.size == @labels.size
  claim every node, slot in @slots() { identical(slot, :finished(result[node])) }

  prove every node, cell in @cells {
    @slots()[node] is :finished(value) and identical(cell.held(), some(value))
  } by {
    locates(@blocks, @cells, @block_bits, node)
  }

  Board { cells, blocks, .. } = take self
  _ = take blocks
  A.Cell.into_values(cells)
}

inline fn Board.block_size(self) -> Size { 1 << @block_bits }

inline fn Board.block_of(self, node: Size) -> read Block<A> { @blocks[node >> @block_bits] }

internal spec fn Board.slots(self) -> List<Slot<A>> { slots_of(@blocks, @cells, @block_bits) }

internal inline spec fn Board.known(self) -> Known<A> {
  Known { algebra: @algebra, shape: @shape, labels: @labels, slots: @before }
}

spec fn Board.is_midway(self) -> Bool { @known().is_midway(@jobs, @slots()) }

internal spec fn Board.is_at_start(self) -> Bool {
  identical(@slots(), @before) and @known().allows(@jobs)
}

spec fn Board.has_left(self, index: Int) -> Bool { @known().has_left(@jobs, index, @slots()) }

spec fn Board.has_done(self, index: Int) -> Bool { @known().has_done(@jobs, index, @slots()) }

internal spec fn Board.is_over(self) -> Bool { @known().is_over(@jobs, @slots()) }

// A round is scattered if over a sixth of its jobs read a node that's more than a block away.
internal fn Board.start_round(edit self, take jobs: [Job]) {
  claim @jobs == jobs and identical(@before, @slots()) and identical(@slots(), (old self).slots())

  @before = proof_only(@slots())
  @jobs = jobs
  @is_scattered = @jobs.size >= @block_size() / 16 + 1 and 6 * @count_far_samples() > sample_count
}

fn Board.count_far_samples(self) -> Int {
  var count = 0
  for sample in 0..sample_count {
    node = @jobs[@jobs.size * (2 * sample + 1) / (2 * sample_count)].node()
    children = @shape.children(node).first_items(most_to_prefetch)
    count += Int(children.any(child => node - child > @block_size()))
  }

  count
}

internal inline fn Board.work(self, index: Size) -> Outcome<A> {
  proved require @is_midway() and @has_left(index)
  claim result.index == index
    and result.is_good(@run_id, @jobs)
    and @known().is_outcome(@jobs, index, result)

  if @is_scattered { @prefetch_after(index) }
  worker = Worker {
    algebra: @algebra,
    shape: @shape,
    labels: @labels,
    cells: @cells,
    first: 0,
    before: @before,
  }

  proof can_do_job(worker, @blocks, @block_bits, @jobs, index)

  outcome: Outcome<A> = match @jobs[index] {
    :finish(node) => Outcome {
      run_id: @run_id,
      index,
      node,
      slot: :finished(worker.final_value(node, @block_of(node))),
    }
    :join(join) => {
      operation = worker.joined_operation(join, @block_of(join.outer), @block_of(join.inner))
      Outcome { run_id: @run_id, index, node: join.outer, slot: :waiting(operation, join.source) }
    }
  }

  proof makes(@known(), @jobs, index, outcome.slot)
  outcome
}

// Jobs are usually done in order, so this asks for what the next few will read. Each step needs the
// memory that the one before it asked for, some jobs earlier.
inline fn Board.prefetch_after(self, index: Size) {
  if index + 4 * lookahead >= @jobs.size { return }

  node = @jobs[index + 4 * lookahead].node()
  @labels.prefetch(node)
  @shape.prefetch(node)
  @block_of(node).prefetch(node)
  @children_of_job(index + 3 * lookahead).prefetch(0)
  each_of_first(@children_of_job(index + 2 * lookahead), child => @cells.prefetch(child))
  if A.Cell.has_heap_words {
    each_of_first(
      @children_of_job(index + lookahead),
      child => @cells[child].heap_words().prefetch(0),
    )
  }
}

inline fn Board.children_of_job(self, index: Size) -> [Size] {
  @shape.children(@jobs[index].node())
}

// It goes four at a time, even if that repeats the last, so that the loop is easy to predict.
inline fn each_of_first(children: [Size], visit: fn(Size)) {
  for first in 0..min(children.size, most_to_prefetch) by 4 {
    for lane in 0..4 { visit(children[min(first + lane, children.size - 1)]) }
  }
}

internal fn Board.run_round(edit self) {
  proved require @is_at_start()
  claim @is_over()

  // Blocks only keep the cores busy if there are enough shares, and none has too much work.
  if A.is_cheap and @jobs.size >= 4 * @block_size() {
    shares = @shares()
    if @are_fair(shares) {
      if @is_scattered { @run_by_waves(shares) } else { @run_in_place(shares) }
      return
    }
  }

  @run_job_by_job()
}

fn Board.run_job_by_job(edit self) {
  proved require @is_at_start()
  claim @is_over()

  outcomes = @work_all()
  @record_in_order(outcomes)
}

fn Board.work_all(self) -> List<Outcome<A>> {
  proved require @is_at_start()
  claim result.size == @jobs.size
    and every index, outcome in result { @known().is_outcome(@jobs, index, outcome) }

  parallel.filled_by(@jobs.size, index => @work(index))
}

// A share can only outgrow its block in a sweep whose nodes are far out of order.
fn Board.are_fair(self, shares: [Int]) -> Bool {
  claim if result { is_rising(shares) }

  for at in 1..shares.size {
    if not (0 <= shares[at] - shares[at - 1] <= @block_size()) { return false }
  }

  true
}

// Where each block's share of the jobs starts, and lastly where they end.
//
// A sweep's jobs aren't sorted, but a binary search for a later block still can't end at an earlier
// job. `record_blocks` relies on that, and would panic on shares that went backward.
fn Board.shares(self) -> List<Int> {
  claim result.size == @blocks.size + 1 and result[0] == 0
  claim if every job in @jobs { job.node() < @labels.size } { result[@blocks.size] == @jobs.size }

  parallel.filled_by(@blocks.size + 1, at => {
    @jobs.partition_point(job => job.node() < at * @block_size())
  })
}

// Jobs that need nothing from another block are done in place. The rest make outcomes first.
fn Board.run_in_place(edit self, shares: [Int]) {
  proved require A.is_cheap
  proved require @is_at_start() and are_shares(shares, @blocks.size, @jobs.size)
  claim @is_over()

  left = @work_in_place(shares)
  outcomes = parallel.filled_by(left.size, at => @work_each(left[at]))
  spec made = outcomes
  @record_wave(0, outcomes)
  prove every at, indexes in left {
    every place, index in indexes { @has_done(index) }
  } by {
    prove @known().is_outcome(@jobs, index, made[at][place])
  }
}

inline fn Board.work_each(self, indexes: [Size]) -> List<Outcome<A>> {
  proved require @is_midway() and every index in indexes { @has_left(index) }
  claim are_outcomes(@known(), @jobs, indexes, result)

  indexes.map(index => @work(index))
}

inline fn Board.work_range(self, start: Int, end: Int) -> List<Outcome<A>> {
  proved require @is_midway() and every index in start..end { @has_left(index) }
  claim result.size == end - start
  claim every place, outcome in result { @known().is_outcome(@jobs, start + place, outcome) }

  List.filled_by(end - start, place => @work(start + place))
}

// A few blocks at a time, so that their outcomes stay in the cache and reuse the same memory.
fn Board.run_by_waves(edit self, shares: [Int]) {
  proved require A.is_cheap
  proved require @is_at_start() and are_shares(shares, @blocks.size, @jobs.size)
  claim @is_over()

  var first = 0
  while first < @blocks.size {
    // The earlier blocks' shares are done, and the rest are as they were.
    invariant 0 <= first <= @blocks.size == shares.size - 1 and @has_done_before(shares[first])

    width = shares[first..@blocks.size].partition_point(
      start => start < shares[first] + 4 * @block_size()
    )
    @run_wave(first, shares[first..=first + width])
    first += width
  }
}

// `shares` has those of some blocks, from `first` on.
fn Board.run_wave(edit self, first: Int, shares: [Int]) {
  proved require not shares.is_empty()
    and is_rising(shares)
    and 0 <= shares[0]
    and shares[shares.size - 1] <= @jobs.size
  proved require @has_done_before(shares[0])
  claim @has_done_before(shares[shares.size - 1]) and @blocks.size == old @blocks.size

  outcomes = parallel.filled_by(shares.size - 1, at => @work_range(shares[at], shares[at + 1]))
  spec made = outcomes
  @record_wave(first, outcomes)
  proof ends_wave(@known(), @jobs, shares, made, (old self).slots(), @slots())
}

// `outcomes` has a list for each of some blocks, from `first` on.
fn Board.record_wave(edit self, first: Int, take outcomes: List<List<Outcome<A>>>) {
  proved require every own in outcomes { are_made(@known(), @jobs, own) }
  claim has_taken(@known(), @jobs, (old self).slots(), old outcomes, @slots())
    and @blocks.size == old @blocks.size

  spec made = outcomes
  block_size = @block_size()
  record_each(edit outcomes, first, edit @blocks, edit @cells, block_size)
  proof sorts_out_wave(
    @known(),
    @jobs,
    made,
    outcomes,
    first,
    old @blocks,
    old @cells,
    @blocks,
    @cells,
    @block_bits,
  )

  spec strays = outcomes
  for at, own in take outcomes {
    invariant is_taking(@known(), @jobs, (old self).slots(), made, strays, at, @slots())

    spec slots = @slots()
    @record(own)
    proof takes_strays(@known(), @jobs, (old self).slots(), made, strays, at, slots, @slots())
  }
}

// Moves each list into its block on all cores, and leaves it with the strays.
fn record_each<A: Algebra>(
  edit outcomes: [List<Outcome<A>>],
  first: Int,
  edit blocks: [Block<A>],
  edit cells: [A.Cell],
  block_size: Size,
) {
  proved require tiles(blocks, 0, cells.size, block_size)
  claim stays(old blocks, blocks)
    and 0 <= first
    and (outcomes.is_empty() or first + outcomes.size <= blocks.size)
  claim each_is_recorded(
    old outcomes,
    outcomes,
    first,
    outcomes.size,
    old blocks,
    old cells,
    blocks,
    cells,
  )

  edit later_cells = cells[first * block_size..]
  edit later_blocks = blocks[first..]
  parallel.each_index(outcomes.size, at => {
    invariant at <= later_blocks.size and stays((old blocks)[first..], later_blocks)
    invariant every other, own in outcomes { other < at or identical(own, (old outcomes)[other]) }
    invariant every other, block in later_blocks {
      other < at or identical(block, (old blocks)[first + other])
    }

    invariant every place, cell in later_cells {
      place < at * block_size or identical(cell, (old cells)[first * block_size + place])
    }

    invariant every other in 0..at {
      are_strays(
        (old outcomes)[other],
        later_blocks[other].first,
        later_blocks[other].end(),
        outcomes[other],
      )
    }

    invariant every other in 0..at {
      every node in later_blocks[other].first..later_blocks[other].end() {
        if are_news((old outcomes)[other]) {
          is_recorded(
            (old outcomes)[other],
            node,
            (old blocks)[first + other].slot(node, old cells, 0),
            later_blocks[other].slot(node, later_cells, first * block_size),
          )
        }
      }
    }

    edit own = outcomes[at]
    own = record_block(
      edit own,
      edit later_blocks[at],
      edit later_cells.chunk_up_to(at, block_size),
    )
  })
}

// Returns the indexes of the jobs that each block has left.
fn Board.work_in_place(edit self, shares: [Int]) -> List<List<Size>> {
  proved require @is_at_start() and are_shares(shares, @blocks.size, @jobs.size)
  claim @is_midway()
  claim every indexes in result {
    every index in indexes { @has_left(index) }
  }

  claim every index in 0..@jobs.size {
    @has_done(index) or any indexes in result { is_left(indexes, index) }
  }

  spec known = @known()
  var left = List.filled(@blocks.size, List<Size>())
  block_size = @block_size()
  edit cells = @cells[..]
  edit blocks = @blocks[..]
  parallel.each_index(blocks.size, at => {
    invariant stays(old @blocks, blocks)
    invariant every other, block in blocks { other < at or identical(block, (old @blocks)[other]) }
    invariant every place, cell in cells {
      place < at * block_size or identical(cell, (old @cells)[place])
    }

    invariant every other in 0..at {
      has_tried(
        @jobs,
        shares[other],
        shares[other + 1],
        left[other],
        blocks[other].first,
        blocks[other].end(),
      )
    }

    invariant every other in 0..at {
      every node in blocks[other].first..blocks[other].end() {
        is_worked(
          known,
          @jobs,
          shares[other],
          shares[other + 1],
          left[other],
          node,
          blocks[other].slot(node, cells, 0),
        )
      }
    }

    proof starts_work(
      known,
      @jobs,
      shares[at],
      old @blocks,
      old @cells,
      @block_bits,
      at,
      cells.chunk_up_to(at, block_size),
    )
    left[at] = work_in_block(
      @algebra,
      @shape,
      @labels,
      @before,
      @jobs,
      shares[at],
      shares[at + 1],
      edit blocks[at],
      edit cells.chunk_up_to(at, block_size),
    )
  })

  proof worked_in_place(@known(), @jobs, shares, left, @blocks, @cells, @block_bits)
  left
}

// Does the jobs from `start` up to `end` that it can, and returns the indexes of the others.
fn work_in_block<A: Algebra>(
  algebra: A,
  shape: Shape,
  labels: [A.Label],
  before: ProofOnly<List<Slot<A>>>,
  jobs: [Job],
  start: Int,
  end: Int,
  edit block: Block<A>,
  edit cells: [A.Cell],
) -> List<Size> {
  spec known = Known { algebra, shape, labels, slots: before }
  spec starts_well = (old cells).size == (old block).size()
    and has_worked(known, jobs, start, start, [], old block, old cells, (old block).first)
  proved require known.allows(jobs) and 0 <= start <= end <= jobs.size
  claim block.first == old block.first and block.size() == (old block).size()
  claim if starts_well {
    has_worked(known, jobs, start, end, result, block, cells, block.first)
  }

  var left = List<Size>()
  for index in start..end {
    // Each job so far is either done in the block, or in `left`.
    invariant if starts_well {
      has_worked(known, jobs, start, index, left, block, cells, block.first)
    }

    spec (was, were, was_left) = (block, cells, left)
    proof if starts_well { is_next_job(known, jobs, start, index, left, block, cells) }
    is_done = work_if_local(algebra, shape, labels, before, jobs[index], edit block, edit cells)
    if not is_done { left.push(index) }
    proof if starts_well {
      works_one_more(known, jobs, start, index, is_done, was_left, was, were, block, cells)
    }
  }

  left
}

// Returns false, and does nothing, if the job needs another block.
inline fn work_if_local<A: Algebra>(
  algebra: A,
  shape: Shape,
  labels: [A.Label],
  before: ProofOnly<List<Slot<A>>>,
  job: Job,
  edit block: Block<A>,
  edit cells: [A.Cell],
) -> Bool {
  spec known = Known { algebra, shape, labels, slots: before }
  claim block.first == old block.first and block.size() == (old block).size()
  claim every node in block.first..block.end() {
    (result and node == job.node())
      or identical(
        block.slot(node, cells, block.first),
        (old block).slot(node, old cells, block.first),
      )
  }

  claim if result and can_start(known, job, old block, old cells) {
    slot = block.slot(job.node(), cells, block.first)
    block.covers(job.node()) and slot.stage() == job.stage() and known.vouches_for(job.node(), slot)
  }

  worker = Worker { algebra, shape, labels, cells, first: block.first, before }
  match job {
    :finish(node) if is_local(shape, block, node) => {
      value = worker.final_value(node, block)
      block.put(edit cells, node, :finished(value))
    }
    :join(join) if is_local(shape, block, join.outer) and is_local(shape, block, join.inner) => {
      operation = worker.joined_operation(join, block, block)
      block.put(edit cells, join.outer, :waiting(operation, join.source))
    }
    else => return false
  }

  true
}

// Whether the block has the node, and all that it depends on directly.
inline fn is_local<A: Algebra>(shape: Shape, block: Block<A>, node: Size) -> Bool {
  if not block.has(node) { return false }
  if block.pending(node) is some(pending) { return pending.source >= block.first }
  shape.children(node).all(child => child >= block.first)
}

// `outcomes` has one for each job, in the same order.
internal fn Board.record_in_order(edit self, take outcomes: List<Outcome<A>>) {
  proved require are_news(outcomes)
  claim are_recorded((old self).slots(), old outcomes, @slots())

  if 2 * outcomes.size < @block_size() { return @record(outcomes) }

  spec made = outcomes
  shares = @shares()
  block_size = @block_size()
  strays =
    record_blocks(edit outcomes, shares, edit @blocks, edit @cells, block_size, proof_only(0))
  proof blocks_are_recorded(made, strays, old @blocks, old @cells, @blocks, @cells, @block_bits)
  @record(strays)
}

// Moves the outcomes into their blocks on all cores, and returns the strays.
//
// `is_sound` isn't a `proved require`, since stet can't follow one through this parallel recursion.
fn record_blocks<A: Algebra>(
  edit outcomes: [Outcome<A>],
  shares: [Int],
  edit blocks: [Block<A>],
  edit cells: [A.Cell],
  block_size: Size,
  base: ProofOnly<Int>,
) -> List<Outcome<A>> {
  require not blocks.is_empty()
  decreases blocks.size
  spec is_sound = tiles(old blocks, base, (old cells).size, block_size) and are_news(old outcomes)
  claim stays(old blocks, blocks)
  claim if is_sound {
    has_recorded(old outcomes, result, old blocks, old cells, blocks, cells, base)
  }

  if outcomes.is_empty() { return [] }
  if blocks.size == 1 {
    return record_block(edit outcomes, edit blocks[0], edit cells)
  }

  (half, cut) = (blocks.size / 2, shares[blocks.size / 2] - shares[0])
  middle: ProofOnly<Int> = proof_only(blocks[half].first)
  (low, high) = outcomes.edit_split(cut, (low_outcomes, high_outcomes) => {
    blocks.edit_split(half, (low_blocks, high_blocks) => {
      cells.edit_split(half * block_size, (low_cells, high_cells) => {
        parallel.both_complete(
          () => record_blocks(
            edit low_outcomes,
            shares[..=half],
            edit low_blocks,
            edit low_cells,
            block_size,
            base,
          ),
          () => record_blocks(
            edit high_outcomes,
            shares[half..],
            edit high_blocks,
            edit high_cells,
            block_size,
            middle,
          ),
        )
      })
    })
  })

  proof if is_sound {
    joins_halves(
      old outcomes,
      low,
      high,
      old blocks,
      old cells,
      blocks,
      cells,
      base,
      block_size,
      half,
      cut,
    )
  }

  low + high
}

fn record_block<A: Algebra>(
  edit outcomes: [Outcome<A>],
  edit block: Block<A>,
  edit cells: [A.Cell],
) -> List<Outcome<A>> {
  claim block.first == old block.first and block.size() == (old block).size()
  claim are_strays(old outcomes, block.first, block.end(), result)
  claim if are_news(old outcomes) and cells.size == block.size() {
    every node in block.first..block.end() {
      is_recorded(
        old outcomes,
        node,
        (old block).slot(node, old cells, block.first),
        block.slot(node, cells, block.first),
      )
    }
  }

  var strays = List<Outcome<A>>()
  for at, edit outcome in outcomes {
    invariant are_strays((old outcomes)[..at], block.first, block.end(), strays)
    invariant if are_news(old outcomes) and cells.size == block.size() {
      every node in block.first..block.end() {
        is_recorded(
          (old outcomes)[..at],
          node,
          (old block).slot(node, old cells, block.first),
          block.slot(node, cells, block.first),
        )
      }
    }

    slot = if A.Cell.is_plain { copy outcome.slot } else { replace(edit outcome.slot, :untouched) }
    if block.has(outcome.node) {
      block.put(edit cells, outcome.node, slot)
    } else {
      strays.push(Outcome {
        run_id: outcome.run_id,
        index: outcome.index,
        node: outcome.node,
        slot,
      })
    }
  }

  block.tidy()
  strays
}

// Records any outcomes, one after another.
internal fn Board.record(edit self, take outcomes: List<Outcome<A>>) {
  proved require are_news(outcomes)
  claim are_recorded((old self).slots(), old outcomes, @slots())
    and @blocks.size == old @blocks.size

  for index in 0..outcomes.size {
    if outcomes.get(index + 4 * lookahead) is some(later) {
      @cells.prefetch(later.node)
      @block_of(later.node).prefetch(later.node)
    }

    if outcomes.get(index + 2 * lookahead) is some(later) {
      @cells[later.node].heap_words().prefetch(0)
    }

    node = outcomes[index].node
    @put(node, replace(edit outcomes[index].slot, :untouched))
  }
}

inline fn Board.put(edit self, node: Size, take slot: Slot<A>) {
  proved require slot is not :untouched
  claim @blocks.size == old @blocks.size
  claim every other, found in @slots() {
    identical(found, if other == node { slot } else { (old self).slots()[other] })
  }

  (at, block_size) = (node >> @block_bits, @block_size())
  spec new = slot
  @blocks[at].put(edit @cells.chunk_up_to(at, block_size), node, slot)
  proof puts_one(old @blocks, old @cells, @blocks, @cells, @block_bits, at, node, new)
}
