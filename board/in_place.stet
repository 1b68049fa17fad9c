// Runs a round by having each block do its own jobs, and store what they make at once.

part of board

// Jobs that need nothing from another block are done in place. The rest make outcomes first.
fn Board.run_in_place(edit self, shares: [Int]) {
  proved require A.is_cheap
  proved require @is_at_start() and are_shares(shares, @blocks.size, @jobs.size)
  claim @is_over()

  left = @work_in_place(shares)
  outcomes = parallel.filled_by(left.size, at => @work_each(left[at]))
  spec made = outcomes
  @record_wave(0, outcomes)
  prove every at, indexes in left {
    every place, index in indexes { @has_done(index) }
  } by {
    prove @known().is_outcome(@jobs, index, made[at][place])
  }
}

inline fn Board.work_each(self, indexes: [Size]) -> List<Outcome<A>> {
  proved require @is_midway() and every index in indexes { @has_left(index) }
  claim are_outcomes(@known(), @jobs, indexes, result)

  indexes.map(index => @work(index))
}

// Returns the indexes of the jobs that each block has left.
fn Board.work_in_place(edit self, shares: [Int]) -> List<List<Size>> {
  proved require @is_at_start() and are_shares(shares, @blocks.size, @jobs.size)
  claim @is_midway()
  claim every indexes in result {
    every index in indexes { @has_left(index) }
  }

  claim every index in 0..@jobs.size {
    @has_done(index) or any indexes in result { is_left(indexes, index) }
  }

  spec known = @known()
  var left = List.filled(@blocks.size, List<Size>())
  block_size = @block_size()
  edit cells = @cells[..]
  edit blocks = @blocks[..]
  parallel.each_index(blocks.size, at => {
    invariant stays(old @blocks, blocks)
    invariant every other, block in blocks { other < at or identical(block, (old @blocks)[other]) }
    invariant every place, cell in cells {
      place < at * block_size or identical(cell, (old @cells)[place])
    }

    invariant every other in 0..at {
      has_tried(
        @jobs,
        shares[other],
        shares[other + 1],
        left[other],
        blocks[other].first,
        blocks[other].end(),
      )
    }

    invariant every other in 0..at {
      every node in blocks[other].first..blocks[other].end() {
        is_worked(
          known,
          @jobs,
          shares[other],
          shares[other + 1],
          left[other],
          node,
          blocks[other].slot(node, cells, 0),
        )
      }
    }

    proof starts_work(
      known,
      @jobs,
      shares[at],
      old @blocks,
      old @cells,
      @block_bits,
      at,
      cells.chunk_up_to(at, block_size),
    )
    left[at] = work_in_block(
      @algebra,
      @shape,
      @labels,
      @before,
      @jobs,
      shares[at],
      shares[at + 1],
      edit blocks[at],
      edit cells.chunk_up_to(at, block_size),
    )
  })

  proof worked_in_place(@known(), @jobs, shares, left, @blocks, @cells, @block_bits)
  left
}

// Does the jobs from `start` up to `end` that it can, and returns the indexes of the others.
fn work_in_block<A: Algebra>(
  algebra: A,
  shape: Shape,
  labels: [A.Label],
  before: ProofOnly<List<Slot<A>>>,
  jobs: [Job],
  start: Int,
  end: Int,
  edit block: Block<A>,
  edit cells: [A.Cell],
) -> List<Size> {
  spec known = Known { algebra, shape, labels, slots: before }
  spec starts_well = (old cells).size == (old block).size()
    and has_worked(known, jobs, start, start, [], old block, old cells, (old block).first)
  proved require known.allows(jobs) and 0 <= start <= end <= jobs.size
  claim block.first == old block.first and block.size() == (old block).size()
  claim if starts_well {
    has_worked(known, jobs, start, end, result, block, cells, block.first)
  }

  var left = List<Size>()
  for index in start..end {
    // Each job so far is either done in the block, or in `left`.
    invariant if starts_well {
      has_worked(known, jobs, start, index, left, block, cells, block.first)
    }

    spec (was, were, was_left) = (block, cells, left)
    proof if starts_well { is_next_job(known, jobs, start, index, left, block, cells) }
    is_done = work_if_local(algebra, shape, labels, before, jobs[index], edit block, edit cells)
    if not is_done { left.push(index) }
    proof if starts_well {
      works_one_more(known, jobs, start, index, is_done, was_left, was, were, block, cells)
    }
  }

  left
}

// Returns false, and does nothing, if the job needs another block.
inline fn work_if_local<A: Algebra>(
  algebra: A,
  shape: Shape,
  labels: [A.Label],
  before: ProofOnly<List<Slot<A>>>,
  job: Job,
  edit block: Block<A>,
  edit cells: [A.Cell],
) -> Bool {
  spec known = Known { algebra, shape, labels, slots: before }
  claim block.first == old block.first and block.size() == (old block).size()
  claim every node in block.first..block.end() {
    (result and node == job.node())
      or identical(
        block.slot(node, cells, block.first),
        (old block).slot(node, old cells, block.first),
      )
  }

  claim if result and can_start(known, job, old block, old cells) {
    slot = block.slot(job.node(), cells, block.first)
    block.covers(job.node()) and slot.stage() == job.stage() and known.vouches_for(job.node(), slot)
  }

  worker = Worker { algebra, shape, labels, cells, first: block.first, before }
  match job {
    :finish(node) if is_local(shape, block, node) => {
      value = worker.final_value(node, block)
      block.put(edit cells, node, :finished(value))
    }
    :join(join) if is_local(shape, block, join.outer) and is_local(shape, block, join.inner) => {
      operation = worker.joined_operation(join, block, block)
      block.put(edit cells, join.outer, :waiting(operation, join.source))
    }
    else => return false
  }

  true
}

// Whether the block has the node, and all that it depends on directly.
inline fn is_local<A: Algebra>(shape: Shape, block: Block<A>, node: Size) -> Bool {
  if not block.has(node) { return false }
  if block.pending(node) is some(pending) { return pending.source >= block.first }
  shape.children(node).all(child => child >= block.first)
}
