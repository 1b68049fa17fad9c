// Plans a tree of up to 64 nodes.

part of contraction

// Keeps all that it knows in words, since for a tiny tree the lists would cost more than the work.
fn schedule_one_group(shape: Shape) -> List<List<Job>> {
  require shape.size() <= 64
  claim result == Remains.start(shape).rounds()

  var awaits = children_as_words(shape), rounds = List<List<Job>>(), sweep = List<List<Job>>()
  var remaining = lowest_bits(shape.size())
  spec var plain = Remains.start(shape)
  while remaining != 0 {
    invariant plain.size() == shape.size() and has_words(plain, remaining, awaits)
    invariant has_come_to(plain, shape, rounds, sweep)  // The rounds so far are the model's.
    decreases plain.left()

    proof takes_a_round(plain, shape, rounds, sweep, remaining.trailing_zeros())

    (jobs, recovery) = contract_group(edit awaits, edit remaining, proof_only(plain))
    rounds.push(jobs)
    if not recovery.is_empty() { sweep.push(recovery) }
    spec plain = plain.next()
  }

  proof has_no_more_rounds(plain, shape, rounds, sweep)

  with_sweep(rounds, sweep)
}

inline fn children_as_words(shape: Shape) -> [u64; 64] {
  require shape.size() <= 64
  claim every node in 0..shape.size() {
    every other in 0..64 {
      has_bit(result[node], other) == (Remains.start(shape).waiter(other) == node)
    }
  }

  var words = [u64(0); 64]
  for node in 0..shape.size() {
    var word: u64 = 0
    children = shape.children(node)
    for at, child in children {
      invariant every other in 0..64 { has_bit(word, other) == children[..at].has(other) }

      word |= 1 << child
    }

    proof starts_with_children(shape, node)
    words[node] = word
  }

  words
}

// Returns a round's jobs, and those that recover the nodes that it skips.
inline fn contract_group(
  edit awaits: [u64; 64],
  edit remaining: u64,
  plain: ProofOnly<Remains>,
) -> (List<Job>, List<Job>) {
  proved require has_words(plain, remaining, awaits)
  claim result.0 == plain.jobs() and result.1 == plain.recovery()
  claim has_words(plain.next(), remaining, awaits)

  var jobs = List<Job>(), recovery = List<Job>(), unpaired: u64 = 0, removed: u64 = 0
  spec var done = 0
  each_bit(remaining, node => {
    invariant 0 <= done <= node and done <= plain.size() and is_gone(plain, done, node)
    invariant has_jobs_before(plain, done, jobs, recovery)
    invariant every other in 0..64 {
      has_bit(unpaired, other) == (other < node and plain.plays(:unpaired, other))
    }

    invariant every other in 0..64 {
      has_bit(removed, other) == is_removed_before(plain, other, node)
    }

    invariant every other, word in awaits {
      if other < node and plain.is_outer(other) {
        is_only_bit(word, plain.awaited(plain.awaited(other)))
      } else {
        word == (old awaits)[other]
      }
    }

    awaited = awaits[node] & remaining
    proof {
      word_tells_role(plain, node, awaited)
      lists_one_more_job(plain, done, node, jobs, recovery)
    }

    if awaited == 0 {
      jobs.push(:finish(node))
      removed |= 1 << node
    } else if awaited.is_power_of_two() and (awaited & unpaired) != 0 {
      inner = awaited.trailing_zeros()
      prove inner == plain.awaited(node) and has_bit(unpaired, inner) and plain.is_outer(node)
      awaits[node] = awaits[inner] & remaining
      proof word_tells_role(plain, inner, awaits[node])
      jobs.push(:join(Join { outer: node, inner, source: awaits[node].trailing_zeros() }))
      recovery.push(:finish(inner))
      removed |= awaited
    } else if awaited.is_power_of_two() {
      prove not has_bit(unpaired, plain.awaited(node)) and not plain.is_outer(node)
      unpaired |= 1 << node
    }

    spec done = node + 1
  })

  proof has_all_jobs(plain, done, jobs, recovery)
  remaining &= ~removed
  proof keeps_words(plain, old remaining, old awaits, remaining, awaits)
  (jobs, recovery)
}
