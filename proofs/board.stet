// Why a board's blocks, each changed by itself, add up to a round.

part of board

// How the blocks lie

// The blocks have `size` nodes from `base` on, and all but the last are full.
spec fn are_in_a_row<A: Algebra>(
  blocks: [Block<A>],
  base: Int,
  size: Int,
  block_size: Int,
) -> Bool {
  block_size > 0 and 0 <= size <= blocks.size * block_size and every at, block in blocks {
    block.first == base + at * block_size
      and 0 < block.size() == min(block_size, size - at * block_size)
  }
}

// The same, with what follows from that without any products.
spec fn tiles<A: Algebra>(blocks: [Block<A>], base: Int, size: Int, block_size: Int) -> Bool {
  are_in_a_row(blocks, base, size, block_size) and every at, block in blocks {
    base <= block.first
      and block.end() <= base + size
      and every earlier in 0..at { blocks[earlier].end() <= block.first }
  }
}

// Each block has the nodes that it had.
spec fn stays<A: Algebra>(before: [Block<A>], after: [Block<A>]) -> Bool {
  after.size == before.size and every at, block in after {
    block.first == before[at].first and block.size() == before[at].size()
  }
}

spec fn slots_of<A: Algebra>(
  blocks: [Block<A>],
  cells: [A.Cell],
  bits: BlockBits,
) -> List<Slot<A>> {
  opaque

  claim result.size == cells.size

  range_list(0, cells.size).map(node => if blocks.get(node >> bits) is some(block) {
    block.slot(node, cells, 0)
  } else {
    Slot<A>.untouched
  })
}

proof fn locates<A: Algebra>(blocks: [Block<A>], cells: [A.Cell], bits: BlockBits, node: Int) {
  require tiles(blocks, 0, cells.size, 1 << bits), 0 <= node < cells.size

  spec at = node >> bits
  claim 0 <= at < blocks.size and blocks[at].covers(node)
  claim identical(slots_of(blocks, cells, bits)[node], blocks[at].slot(node, cells, 0))
}

proof fn block_has_slots<A: Algebra>(
  blocks: [Block<A>],
  cells: [A.Cell],
  bits: BlockBits,
  at: Int,
  node: Int,
) {
  require tiles(blocks, 0, cells.size, 1 << bits), 0 <= at < blocks.size, blocks[at].covers(node)
  claim 0 <= node < cells.size
    and identical(slots_of(blocks, cells, bits)[node], blocks[at].slot(node, cells, 0))
}

// Recording

proof fn puts_one<A: Algebra>(
  was: [Block<A>],
  were: [A.Cell],
  blocks: [Block<A>],
  cells: [A.Cell],
  bits: BlockBits,
  at: Int,
  node: Int,
  slot: Slot<A>,
) {
  require tiles(was, 0, were.size, 1 << bits),
    stays(was, blocks),
    cells.size == were.size,
    0 <= at < blocks.size
  require every other, block in blocks { other == at or identical(block, was[other]) }
  require every other, cell in cells { other == node or identical(cell, were[other]) }
  require blocks[at].covers(node), identical(blocks[at].slot(node, cells, 0), slot)
  require every other in blocks[at].first..blocks[at].end() {
    other == node or identical(blocks[at].slot(other, cells, 0), was[at].slot(other, were, 0))
  }

  claim tiles(blocks, 0, cells.size, 1 << bits)
  claim every other, found in slots_of(blocks, cells, bits) {
    identical(found, if other == node { slot } else { slots_of(was, were, bits)[other] })
  } by {
    locates(was, were, bits, other)
    locates(blocks, cells, bits, other)
  }
}

// The strays are some of the outcomes, and have each node that's outside this range.
spec fn are_strays<A: Algebra>(
  outcomes: [Outcome<A>],
  start: Int,
  end: Int,
  strays: [Outcome<A>],
) -> Bool {
  (every stray in strays { has_slot(outcomes, stray.node, stray.slot) })
    and every outcome in outcomes {
      start <= outcome.node < end or has_node(strays, outcome.node)
    }
}

// The node's slot has changed only to an outcome's, and hasn't missed any but the strays.
spec fn is_moved<A: Algebra>(
  outcomes: [Outcome<A>],
  strays: [Outcome<A>],
  node: Int,
  before: Slot<A>,
  after: Slot<A>,
) -> Bool {
  has_slot(outcomes, node, after)
    or (identical(after, before) and (has_node(strays, node) or not has_node(outcomes, node)))
}

spec fn has_recorded<A: Algebra>(
  outcomes: [Outcome<A>],
  strays: [Outcome<A>],
  was: [Block<A>],
  were: [A.Cell],
  blocks: [Block<A>],
  cells: [A.Cell],
  base: Int,
) -> Bool {
  stays(was, blocks)
    and are_strays(outcomes, base, base + cells.size, strays)
    and every at, block in blocks {
      every node in block.first..block.end() {
        is_moved(
          outcomes,
          strays,
          node,
          was[at].slot(node, were, base),
          block.slot(node, cells, base),
        )
      }
    }
}

proof fn joins_halves<A: Algebra>(
  outcomes: [Outcome<A>],
  low: [Outcome<A>],
  high: [Outcome<A>],
  was: [Block<A>],
  were: [A.Cell],
  blocks: [Block<A>],
  cells: [A.Cell],
  base: Int,
  block_size: Int,
  half: Int,
  cut: Int,
) {
  spec size = half * block_size

  require tiles(was, base, were.size, block_size),
    0 <= half < was.size == blocks.size,
    0 <= size <= were.size == cells.size,
    0 <= cut <= outcomes.size
  require has_recorded(
    outcomes[..cut],
    low,
    was[..half],
    were[..size],
    blocks[..half],
    cells[..size],
    base,
  )
  require has_recorded(
    outcomes[cut..],
    high,
    was[half..],
    were[size..],
    blocks[half..],
    cells[size..],
    base + size,
  )

  claim has_recorded(outcomes, low + high, was, were, blocks, cells, base)
}

proof fn blocks_are_recorded<A: Algebra>(
  outcomes: [Outcome<A>],
  strays: [Outcome<A>],
  was: [Block<A>],
  were: [A.Cell],
  blocks: [Block<A>],
  cells: [A.Cell],
  bits: BlockBits,
) {
  require tiles(was, 0, were.size, 1 << bits),
    cells.size == were.size,
    has_recorded(outcomes, strays, was, were, blocks, cells, 0)
  claim every node, slot in slots_of(blocks, cells, bits) {
    is_moved(outcomes, strays, node, slots_of(was, were, bits)[node], slot)
  } by {
    locates(was, were, bits, node)
  }
}

// Waves

spec fn is_rising(numbers: [Int]) -> Bool {
  every later in 0..numbers.size {
    every earlier in 0..later { numbers[earlier] <= numbers[later] }
  }
}

spec fn are_shares(shares: [Int], blocks: Int, jobs: Int) -> Bool {
  0 <= blocks == shares.size - 1 and shares[0] == 0 and shares[blocks] == jobs and is_rising(shares)
}

// The share that has this job.
spec fn share_of(shares: [Int], index: Int) -> Int {
  opaque

  require not shares.is_empty(), shares[0] <= index < shares[shares.size - 1]
  claim 0 <= result < shares.size - 1 and shares[result] <= index < shares[result + 1]

  (shares.find_where(start => start > index) else 0) - 1
}

spec fn Board.has_done_before(self, end: Int) -> Bool {
  @is_midway() and every index in 0..@jobs.size {
    if index < end { @has_done(index) } else { @has_left(index) }
  }
}

spec fn are_made<A: Algebra>(known: Known<A>, jobs: [Job], outcomes: [Outcome<A>]) -> Bool {
  every outcome in outcomes { known.is_made(jobs, outcome.node, outcome.slot) }
}

spec fn are_outcomes<A: Algebra>(
  known: Known<A>,
  jobs: [Job],
  indexes: [Size],
  outcomes: [Outcome<A>],
) -> Bool {
  outcomes.size == indexes.size
    and every place, outcome in outcomes { known.is_outcome(jobs, indexes[place], outcome) }
}

spec fn is_wave<A: Algebra>(
  known: Known<A>,
  jobs: [Job],
  shares: [Int],
  wave: [List<Outcome<A>>],
) -> Bool {
  wave.size == shares.size - 1 and every at, outcomes in wave {
    outcomes.size == shares[at + 1] - shares[at]
      and every place, outcome in outcomes { known.is_outcome(jobs, shares[at] + place, outcome) }
  }
}

// One of the lists from `start` on has the node.
spec fn wave_has<A: Algebra>(wave: [List<Outcome<A>>], start: Int, node: Int) -> Bool {
  any at in max(start, 0)..wave.size { has_node(wave[at], node) }
}

// The wave's nodes have been made, and the others left alone.
spec fn has_taken<A: Algebra>(
  known: Known<A>,
  jobs: [Job],
  before: [Slot<A>],
  wave: [List<Outcome<A>>],
  after: [Slot<A>],
) -> Bool {
  after.size == before.size and every node, slot in after {
    if wave_has(wave, 0, node) {
      known.is_made(jobs, node, slot)
    } else {
      identical(slot, before[node])
    }
  }
}

// The same, but for the strays from `next` on.
spec fn is_taking<A: Algebra>(
  known: Known<A>,
  jobs: [Job],
  before: [Slot<A>],
  wave: [List<Outcome<A>>],
  strays: [List<Outcome<A>>],
  next: Int,
  after: [Slot<A>],
) -> Bool {
  (every own in strays {
    are_made(known, jobs, own) and every stray in own { wave_has(wave, 0, stray.node) }
  })
    and after.size == before.size
    and every node, slot in after {
      if wave_has(wave, 0, node) {
        known.is_made(jobs, node, slot) or wave_has(strays, next, node)
      } else {
        identical(slot, before[node])
      }
    }
}

spec fn each_is_recorded<A: Algebra>(
  wave: [List<Outcome<A>>],
  strays: [List<Outcome<A>>],
  first: Int,
  count: Int,
  was: [Block<A>],
  were: [A.Cell],
  blocks: [Block<A>],
  cells: [A.Cell],
) -> Bool {
  wave.size == strays.size == count and was.size == blocks.size and every at, block in blocks {
    if first <= at < first + count {
      are_strays(wave[at - first], block.first, block.end(), strays[at - first])
        and if are_news(wave[at - first]) {
          every node in block.first..block.end() {
            is_recorded(
              wave[at - first],
              node,
              was[at].slot(node, were, 0),
              block.slot(node, cells, 0),
            )
          }
        }
    } else {
      every node in block.first..block.end() {
        identical(block.slot(node, cells, 0), was[at].slot(node, were, 0))
      }
    }
  }
}

proof fn sorts_out_wave<A: Algebra>(
  known: Known<A>,
  jobs: [Job],
  wave: [List<Outcome<A>>],
  strays: [List<Outcome<A>>],
  first: Int,
  was: [Block<A>],
  were: [A.Cell],
  blocks: [Block<A>],
  cells: [A.Cell],
  bits: BlockBits,
) {
  require tiles(was, 0, were.size, 1 << bits), stays(was, blocks), cells.size == were.size
  require 0 <= first, wave.is_empty() or first + wave.size <= blocks.size
  require every own in wave { are_made(known, jobs, own) }
  require each_is_recorded(wave, strays, first, wave.size, was, were, blocks, cells)
  claim is_taking(
    known,
    jobs,
    slots_of(was, were, bits),
    wave,
    strays,
    0,
    slots_of(blocks, cells, bits),
  )

  prove tiles(blocks, 0, cells.size, 1 << bits)
  prove every at, own in strays {
    are_news(wave[at])
      and are_strays(wave[at], blocks[first + at].first, blocks[first + at].end(), own)
  }

  prove every node, slot in slots_of(blocks, cells, bits) {
    if wave_has(wave, 0, node) {
      known.is_made(jobs, node, slot) or wave_has(strays, 0, node)
    } else {
      identical(slot, slots_of(was, were, bits)[node])
    }
  } by {
    locates(blocks, cells, bits, node)
  }
}

proof fn takes_strays<A: Algebra>(
  known: Known<A>,
  jobs: [Job],
  before: [Slot<A>],
  wave: [List<Outcome<A>>],
  strays: [List<Outcome<A>>],
  at: Int,
  midway: [Slot<A>],
  after: [Slot<A>],
) {
  require 0 <= at < strays.size,
    is_taking(known, jobs, before, wave, strays, at, midway),
    are_recorded(midway, strays[at], after)
  claim is_taking(known, jobs, before, wave, strays, at + 1, after)
}

proof fn ends_wave<A: Algebra>(
  known: Known<A>,
  jobs: [Job],
  shares: [Int],
  wave: [List<Outcome<A>>],
  before: [Slot<A>],
  after: [Slot<A>],
) {
  require not shares.is_empty(), is_rising(shares), is_wave(known, jobs, shares, wave)
  require known.is_midway(jobs, before), has_taken(known, jobs, before, wave, after)
  require every index in 0..jobs.size {
    if index < shares[0] {
      known.has_done(jobs, index, before)
    } else {
      known.has_left(jobs, index, before)
    }
  }

  claim known.is_midway(jobs, after)
  claim every index in 0..jobs.size {
    if index < shares[shares.size - 1] {
      known.has_done(jobs, index, after)
    } else {
      known.has_left(jobs, index, after)
    }
  }
}

// Doing jobs

// Midway through a round, a job that's left still finds what it reads as it was.
proof fn can_do_job<A: Algebra>(
  worker: Worker<A>,
  blocks: [Block<A>],
  bits: BlockBits,
  jobs: [Job],
  index: Int,
) {
  spec known = worker.known()
  spec slots = slots_of(blocks, worker.cells, bits)

  require worker.first == 0, tiles(blocks, 0, worker.cells.size, 1 << bits)
  require known.is_midway(jobs, slots), known.has_left(jobs, index, slots)

  claim known.progress().is_ready(jobs[index])
  claim jobs[index].node() >> bits < blocks.size
    and worker.can_read(jobs[index].node(), blocks[jobs[index].node() >> bits])
  claim if jobs[index] is :join(join) {
    join.inner >> bits < blocks.size and worker.can_read(join.inner, blocks[join.inner >> bits])
  }

  job_is_ready(known, jobs, index)
  prove every node, cell in worker.cells {
    if known.slots[node] is :finished(value) { identical(cell.held(), some(value)) }
  } by {
    if known.is_made(jobs, node, slots[node]) { is_left_alone(known, jobs, node, slots[node]) }
  }

  locates(blocks, worker.cells, bits, jobs[index].node())
  if jobs[index] is :join(join) {
    locates(blocks, worker.cells, bits, join.inner)
    if known.is_made(jobs, join.inner, slots[join.inner]) {
      is_left_alone(known, jobs, join.inner, slots[join.inner])
    }
  }
}

// Of the jobs from `start` up to `end`, the block has done all but those that are left, and no
// others.
spec fn has_worked<A: Algebra>(
  known: Known<A>,
  jobs: [Job],
  start: Int,
  end: Int,
  left: [Size],
  block: Block<A>,
  cells: [A.Cell],
  base: Int,
) -> Bool {
  block.end() <= known.slots.size
    and has_tried(jobs, start, end, left, block.first, block.end())
    and every node in block.first..block.end() {
      is_worked(known, jobs, start, end, left, node, block.slot(node, cells, base))
    }
}

// Each of these jobs is left, or else its node is in this range.
spec fn has_tried(jobs: [Job], start: Int, end: Int, left: [Size], low: Int, high: Int) -> Bool {
  opaque

  0 <= start
    and end <= jobs.size
    and (every index in left { start <= index < end })
    and every index in start..end { is_left(left, index) or low <= jobs[index].node() < high }
}

spec fn is_worked<A: Algebra>(
  known: Known<A>,
  jobs: [Job],
  start: Int,
  end: Int,
  left: [Size],
  node: Int,
  slot: Slot<A>,
) -> Bool {
  opaque

  0 <= node < known.slots.size
    and if has_job(jobs, start, end, left, node) {
      known.is_made(jobs, node, slot)
    } else {
      identical(slot, known.slots[node])
    }
}

proof fn starts_work<A: Algebra>(
  known: Known<A>,
  jobs: [Job],
  start: Int,
  blocks: [Block<A>],
  cells: [A.Cell],
  bits: BlockBits,
  at: Int,
  own: [A.Cell],
) {
  require tiles(blocks, 0, cells.size, 1 << bits),
    identical(slots_of(blocks, cells, bits), known.slots)
  require 0 <= start <= jobs.size, 0 <= at < blocks.size, own.size == blocks[at].size()
  require every place, cell in own { identical(cell, cells[blocks[at].first + place]) }

  spec block = blocks[at]
  claim has_worked(known, jobs, start, start, [], block, own, block.first)
}

spec fn is_left(left: [Size], index: Int) -> Bool {
  any other in left { other == index }
}

spec fn has_job(jobs: [Job], start: Int, end: Int, left: [Size], node: Int) -> Bool {
  any index in max(start, 0)..min(end, jobs.size) {
    jobs[index].node() == node and not is_left(left, index)
  }
}

// The job is ready, and what it would read of this block is as it was when the round started.
spec fn can_start<A: Algebra>(known: Known<A>, job: Job, block: Block<A>, cells: [A.Cell]) -> Bool {
  known.progress().is_ready(job)
    and cells.size == block.size()
    and block.end() <= known.slots.size == known.shape.size()
    and (every place, cell in cells {
      if known.slots[block.first + place] is :finished(value) {
        identical(cell.held(), some(value))
      }
    })
    and is_as_it_was(known, block, cells, job.node())
    and if job is :join(join) { is_as_it_was(known, block, cells, join.inner) }
}

spec fn is_as_it_was<A: Algebra>(
  known: Known<A>,
  block: Block<A>,
  cells: [A.Cell],
  node: Int,
) -> Bool {
  if block.covers(node) {
    node < known.slots.size and identical(block.slot(node, cells, block.first), known.slots[node])
  }
}

proof fn is_next_job<A: Algebra>(
  known: Known<A>,
  jobs: [Job],
  start: Int,
  index: Int,
  left: [Size],
  block: Block<A>,
  cells: [A.Cell],
) {
  require known.allows(jobs), start <= index < jobs.size, cells.size == block.size()
  require has_worked(known, jobs, start, index, left, block, cells, block.first)
  claim can_start(known, jobs[index], block, cells)

  job_is_ready(known, jobs, index)
  prove every node in block.first..block.end() {
    is_read =
      known.slots[node] is :finished(_) or (jobs[index] is :join(join) and join.inner == node)
    if is_read {
      identical(block.slot(node, cells, block.first), known.slots[node])
    }
  }
}

proof fn works_one_more<A: Algebra>(
  known: Known<A>,
  jobs: [Job],
  start: Int,
  index: Size,
  is_done: Bool,
  left: [Size],
  was: Block<A>,
  were: [A.Cell],
  block: Block<A>,
  cells: [A.Cell],
) {
  spec node = jobs[index].node()
  spec first = block.first

  require start <= index < jobs.size, has_worked(known, jobs, start, index, left, was, were, first)
  require was.first == first, was.size() == block.size()
  require every other in first..block.end() {
    (is_done and other == node)
      or identical(block.slot(other, cells, first), was.slot(other, were, first))
  }

  require if is_done {
    block.covers(node)
      and block.slot(node, cells, first).stage() == jobs[index].stage()
      and known.vouches_for(node, block.slot(node, cells, first))
  }

  spec more = if is_done { left } else { left + [index] }
  claim has_worked(known, jobs, start, index + 1, more, block, cells, first)

  prove every other in start..index { is_left(more, other) == is_left(left, other) }
}

proof fn worked_in_place<A: Algebra>(
  known: Known<A>,
  jobs: [Job],
  shares: [Int],
  left: [List<Size>],
  blocks: [Block<A>],
  cells: [A.Cell],
  bits: BlockBits,
) {
  spec slots = slots_of(blocks, cells, bits)

  require known.allows(jobs),
    cells.size == known.slots.size,
    tiles(blocks, 0, cells.size, 1 << bits)
  require are_shares(shares, blocks.size, jobs.size), left.size == blocks.size
  require every at, block in blocks {
    has_worked(known, jobs, shares[at], shares[at + 1], left[at], block, cells, 0)
  }

  claim known.is_midway(jobs, slots) by {
    prove every node, slot in slots {
      identical(slot, known.slots[node]) or known.is_made(jobs, node, slot)
    } by {
      locates(blocks, cells, bits, node)
    }
  }

  claim every at, indexes in left {
    every index in indexes { known.has_left(jobs, index, slots) }
  } by {
    prove has_worked(known, jobs, shares[at], shares[at + 1], indexes, blocks[at], cells, 0)
    node = jobs[index].node()
    own = node >> bits
    locates(blocks, cells, bits, node)
    prove not has_job(jobs, shares[own], shares[own + 1], left[own], node)
  }

  claim every index in 0..jobs.size {
    known.has_done(jobs, index, slots) or any indexes in left { is_left(indexes, index) }
  } by {
    at = share_of(shares, index)
    prove has_worked(known, jobs, shares[at], shares[at + 1], left[at], blocks[at], cells, 0)
    if not is_left(left[at], index) { block_has_slots(blocks, cells, bits, at, jobs[index].node()) }
  }
}
