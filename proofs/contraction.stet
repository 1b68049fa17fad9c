// How the planners' words and lists stand for the model in remains.stet, which is called `plain`.

part of contraction

// These rounds have left `plain`, and are the model's so far. `sweep` is in the same order.
spec fn has_come_to(plain: Remains, shape: Shape, rounds: [List<Job>], sweep: [List<Job>]) -> Bool {
  opaque

  claim if plain == Remains.start(shape) and rounds.is_empty() and sweep.is_empty() { result }

  rounds + plain.climb() == Remains.start(shape).climb()
    and plain.sweep() + sweep.reversed() == Remains.start(shape).sweep()
}

proof fn takes_a_round(
  plain: Remains,
  shape: Shape,
  rounds: [List<Job>],
  sweep: [List<Job>],
  node: Int,
) {
  require has_come_to(plain, shape, rounds, sweep), plain.has(node)

  spec more = if plain.recovery().is_empty() { sweep } else { sweep + [plain.recovery()] }
  claim has_come_to(plain.next(), shape, rounds + [plain.jobs()], more)
  claim plain.next().left() < plain.left()

  remains.has_its_place(plain, :remaining, node, plain.size())
  round_shrinks(plain)
  unfold has_come_to(plain, shape, rounds, sweep)
  unfold has_come_to(plain.next(), shape, rounds + [plain.jobs()], more)
}

proof fn has_no_more_rounds(plain: Remains, shape: Shape, rounds: [List<Job>], sweep: [List<Job>]) {
  require has_come_to(plain, shape, rounds, sweep), is_gone(plain, 0, plain.size())
  claim rounds + sweep.reversed() == Remains.start(shape).rounds()

  has_no_nodes(plain, :remaining, 0, plain.size())
}

// No node in this range remains.
spec fn is_gone(plain: Remains, start: Int, end: Int) -> Bool {
  every node in start..end { not plain.has(node) }
}

// For one group: each remaining node has a word with the nodes that it awaits, and some that are
// gone.
spec fn has_words(plain: Remains, remaining: u64, awaits: [u64; 64]) -> Bool {
  plain.size() <= 64 and every node in 0..64 {
    has_bit(remaining, node) == plain.has(node)
      and if plain.has(node) {
        every other in 0..64 {
          (has_bit(awaits[node], other) and plain.has(other)) == (plain.waiter(other) == node)
        }
      }
  }
}

spec fn is_only_bit(word: u64, bit: Int) -> Bool {
  every other in 0..64 { has_bit(word, other) == (other == bit) }
}

// The job of some node before `end` takes this one out of the tree.
spec fn is_removed_before(plain: Remains, node: Int, end: Int) -> Bool {
  (plain.is_leaf(node) and node < end) or (plain.is_inner(node) and plain.waiter(node) < end)
}

proof fn word_tells_role(plain: Remains, node: Int, word: u64) {
  require plain.size() <= 64, plain.has(node)
  require every other in 0..64 { has_bit(word, other) == (plain.waiter(other) == node) }
  claim plain.is_leaf(node) == (word == 0)
  claim plain.is_single(node) == word.is_power_of_two()
  claim if plain.is_single(node) {
    word.trailing_zeros() == plain.awaited(node)
      and word == 1 << plain.awaited(node)
      and is_only_bit(word, plain.awaited(node))
  }

  lowest = word.trailing_zeros()
  waiter_awaits(plain, lowest)
  if word != 0 {
    bits.has_one_bit(word)
    prove plain.is_single(node) == is_only_bit(word, lowest)
  }
}

spec fn has_jobs_before(plain: Remains, end: Int, jobs: [Job], recovery: [Job]) -> Bool {
  opaque

  claim if end == 0 and jobs.is_empty() and recovery.is_empty() { result }

  jobs == plain.nodes(:busy, end).map(node => plain.job(node))
    and recovery == plain.nodes(:outer, end).map(outer => finish(plain.awaited(outer)))
}

proof fn lists_one_more_job(plain: Remains, done: Int, node: Int, jobs: [Job], recovery: [Job]) {
  require 0 <= done <= node,
    is_gone(plain, done, node),
    has_jobs_before(plain, done, jobs, recovery)

  spec more_jobs = if plain.plays(:busy, node) { jobs + [plain.job(node)] } else { jobs }
  spec more_recovery = if plain.is_outer(node) {
    recovery + [finish(plain.awaited(node))]
  } else {
    recovery
  }

  claim has_jobs_before(plain, node + 1, more_jobs, more_recovery)

  has_no_nodes(plain, :busy, done, node)
  has_no_nodes(plain, :outer, done, node)
  unfold has_jobs_before(plain, node + 1, more_jobs, more_recovery)
}

proof fn has_all_jobs(plain: Remains, done: Int, jobs: [Job], recovery: [Job]) {
  require 0 <= done <= plain.size(),
    is_gone(plain, done, plain.size()),
    has_jobs_before(plain, done, jobs, recovery)
  claim jobs == plain.jobs() and recovery == plain.recovery()

  has_no_nodes(plain, :busy, done, plain.size())
  has_no_nodes(plain, :outer, done, plain.size())
}

proof fn keeps_words(
  plain: Remains,
  remaining: u64,
  awaits: [u64; 64],
  left: u64,
  after: [u64; 64],
) {
  require has_words(plain, remaining, awaits)
  require every node in 0..64 {
    has_bit(left, node)
      == (plain.has(node) and not plain.is_leaf(node) and not plain.is_inner(node))
  }

  require every node, word in after {
    if plain.is_outer(node) {
      is_only_bit(word, plain.awaited(plain.awaited(node)))
    } else {
      word == awaits[node]
    }
  }

  claim has_words(plain.next(), left, after)

  next = plain.next()
  prove every node in 0..64 {
    every other in 0..64 {
      if next.has(node) {
        (has_bit(after[node], other) and next.has(other)) == (next.waiter(other) == node)
      }
    }
  } by {
    remains.awaits_in_next(plain, node, other)
  }
}
