// Shrinks a tree a round at a time, to find out which jobs each round can have.
//
// Each round finishes every leaf, and pairs up the nodes of every chain from its lower end. The
// pairing is the only step that goes through the nodes in order. The rest is done on all cores.

part proofs/contraction

import parallel
import ./bits { Bits, each_bit, every_other_bit, has_lowest_bit, lowest_bits, ones_below }
import ./job { Job, Join }
import ./remains { Remains, Role, finish, has_no_nodes, waiter_awaits, round_shrinks, starts_with_children }
import ./shape { Shape }

// A *group* is 64 nodes in a row, and a *block* is 64 groups. A thread takes a block at a time.
const block_size = 64 * 64

// A bit for each node of a group. A *single* is a node that awaits just one other.
data Group {
  remaining: u64,
  // The nodes that await nothing.
  leaves: u64 = 0,
  // Whether all are singles, and each after the first awaits the one before it.
  is_chain: Bool = false,
  // The singles that await a single. In a chain, that's only worked out for the first.
  stacked: u64 = 0,
  // What the first of those awaits, which saves the pairing a cache miss.
  first_awaited: Size = 0,
  // The two halves of this round's joins.
  outers: u64 = 0,
  inners: u64 = 0,
}

// How many of a wide node's first and last children are known to be finished.
data Margins { front: Size, back: Size }

// Looking through this many children in every round is cheaper than keeping margins.
const most_to_rescan = 64

// What's left of the tree.
type Contraction {
  shape: read Shape,
  // For each block, a bit for each group that has a remaining node. No pass looks at the others.
  live: List<u64>,
  groups: List<Group>,
  singles: Bits,
  finished: Bits,
  // The node that each single awaits.
  awaited: List<Size>,
  margins: List<Margins>,
}

// Where each block's share starts in the round's jobs and in its joins, and lastly where they end.
data Bounds { jobs: List<Int>, joins: List<Int> }

// Returns the rounds that fold the tree up to its roots, followed by those of the reverse sweep.
pub fn schedule(shape: Shape) -> List<List<Job>> {
  if shape.size() <= 64 { schedule_one_group(shape) } else { schedule_by_blocks(shape) }
}

// Keeps all that it knows in words, since for a tiny tree the lists would cost more than the work.
fn schedule_one_group(shape: Shape) -> List<List<Job>> {
  require shape.size() <= 64
  claim result == Remains.start(shape).rounds()

  var awaits = children_as_words(shape), rounds = List<List<Job>>(), sweep = List<List<Job>>()
  var remaining = lowest_bits(shape.size())
  spec var plain = Remains.start(shape)
  while remaining != 0 {
    invariant plain.size() == shape.size() and has_words(plain, remaining, awaits)
    invariant has_come_to(plain, shape, rounds, sweep)
    decreases plain.left()

    proof {
      has_lowest_bit(remaining)
      prove plain.has(remaining.trailing_zeros())
      takes_a_round(plain, shape, rounds, sweep, remaining.trailing_zeros())
    }
    (jobs, recovery) = contract_group(edit awaits, edit remaining, proof_only(plain))
    rounds.push(jobs)
    if not recovery.is_empty() { sweep.push(recovery) }
    spec plain = plain.next()
  }

  proof {
    prove every node in 0..plain.size() { plain.has(node) == has_bit(remaining, node) }
    has_no_more_rounds(plain, shape, rounds, sweep)
  }
  with_sweep(rounds, sweep)
}

inline fn children_as_words(shape: Shape) -> [u64; 64] {
  require shape.size() <= 64
  claim every node in 0..shape.size() {
    every other in 0..64 { has_bit(result[node], other) == (Remains.start(shape).waiter(other) == node) }
  }

  var words = [u64(0); 64]
  for node in 0..shape.size() {
    invariant every earlier in 0..node {
      every other in 0..64 { has_bit(words[earlier], other) == (Remains.start(shape).waiter(other) == earlier) }
    }

    var word: u64 = 0
    children = shape.children(node)
    for at, child in children {
      invariant every other in 0..64 { has_bit(word, other) == children[..at].has(other) }

      word |= 1 << child
    }

    proof starts_with_children(shape, node)
    words[node] = word
  }

  words
}

// Returns a round's jobs, and those that recover the nodes that it skips.
inline fn contract_group(edit awaits: [u64; 64], edit remaining: u64, plain: ProofOnly<Remains>) -> (List<Job>, List<Job>) {
  proved require has_words(plain, remaining, awaits)
  claim result.0 == plain.jobs() and result.1 == plain.recovery()
  claim has_words(plain.next(), remaining, awaits)

  var jobs = List<Job>(), recovery = List<Job>(), unpaired: u64 = 0, removed: u64 = 0
  spec var done = 0
  each_bit(remaining, node => {
    invariant 0 <= done <= node and done <= plain.size() and is_gone(plain, done, node)
    invariant has_jobs_before(plain, done, jobs, recovery)
    invariant every other in 0..64 { has_bit(unpaired, other) == (other < node and plain.plays(:unpaired, other)) }
    invariant every other in 0..64 { has_bit(removed, other) == is_removed_before(plain, other, node) }
    invariant every other, word in awaits {
      if other < node and plain.is_outer(other) { is_only_bit(word, plain.awaited(plain.awaited(other))) } else { word == (old awaits)[other] }
    }

    awaited = awaits[node] & remaining
    proof {
      word_tells_role(plain, node, awaited)
      lists_one_more_job(plain, done, node, jobs, recovery)
    }
    if awaited == 0 {
      jobs.push(:finish(node))
      removed |= 1 << node
    } else if awaited.is_power_of_two() and (awaited & unpaired) != 0 {
      inner = awaited.trailing_zeros()
      prove inner == plain.awaited(node) and has_bit(unpaired, inner) and plain.is_outer(node)
      awaits[node] = awaits[inner] & remaining
      proof word_tells_role(plain, inner, awaits[node])
      jobs.push(:join(Join { outer: node, inner, source: awaits[node].trailing_zeros() }))
      recovery.push(:finish(inner))
      removed |= awaited
    } else if awaited.is_power_of_two() {
      prove not has_bit(unpaired, plain.awaited(node)) and not plain.is_outer(node)
      unpaired |= 1 << node
    }

    spec done = node + 1
  })

  proof has_all_jobs(plain, done, jobs, recovery)
  remaining &= ~removed
  proof keeps_words(plain, old remaining, old awaits, remaining, awaits)
  (jobs, recovery)
}

// `sweep` has a round for each one that had joins, in the same order.
fn with_sweep(take rounds: List<List<Job>>, take sweep: List<List<Job>>) -> List<List<Job>> {
  claim result == rounds + sweep.reversed()

  sweep.reverse()
  rounds.append(sweep)
  rounds
}

pub fn schedule_by_blocks(shape: Shape) -> List<List<Job>> {
  var left = Contraction.new(shape), rounds = List<List<Job>>(), sweep = List<List<Job>>()
  while left.live.any(groups => groups != 0) {
    left.find_stacked()
    bounds = left.pair_up()
    jobs = left.jobs(bounds.jobs)
    recovery = left.recovery_jobs(bounds.joins)
    if not recovery.is_empty() { sweep.push(recovery) }
    left.remove(jobs, bounds.jobs)
    left.survey()
    rounds.push(jobs)
  }

  with_sweep(rounds, sweep)
}

// Does the first survey too, when a node just awaits all of its children.
fn Contraction.new(shape: Shape) -> Contraction {
  (size, group_count) = (shape.size(), shape.size().ceil_div(64))
  live = List.filled_by(size.ceil_div(block_size), block => lowest_bits(group_count - 64 * block))
  var groups = List.filled(group_count, Group { remaining: 0 })
  var singles = List<u64>.filled(group_count, 0), awaited = List<Size>.filled(size, 0)
  parallel.each_index(group_count, at => {
    var survey = Survey.new(lowest_bits(size - 64 * at))
    for bit, edit own in awaited.chunk_up_to(at, 64) {
      (count, child) = shape.count_and_first_child(64 * at + bit)
      survey.add(64 * at + bit, count, child)
      own = child
    }

    (groups[at], singles[at]) = (survey.group, survey.singles)
  })

  Contraction {
    shape,
    live,
    groups,
    singles: Bits { words: singles },
    finished: Bits.new(size),
    awaited,
    margins: List.filled(size, Margins { front: 0, back: 0 }),
  }
}

// Sorts a group's remaining nodes, in rising order, by how many others they await.
type Survey { group: Group, singles: u64 = 0, previous: Int = -1 }

inline fn Survey.new(remaining: u64) -> Survey {
  Survey { group: Group { remaining, is_chain: true } }
}

inline fn Survey.add(edit self, node: Size, count: Int, awaited: Size) {
  @group.leaves |= u64(Int(count == 0)) << (node % 64)
  @singles |= u64(Int(count == 1)) << (node % 64)
  @group.is_chain = @group.is_chain & (count == 1) & ((@previous < 0) | (awaited == @previous))
  @previous = node
}

// Finds the leaves and the singles among the remaining nodes.
fn Contraction.survey(edit self) {
  edit groups = @groups[..]
  edit singles = @singles.words[..]
  edit awaited = @awaited[..]
  edit margins = @margins[..]
  parallel.each_index(@live.size, block => {
    edit own_groups = groups.chunk_up_to(block, 64)
    edit own_singles = singles.chunk_up_to(block, 64)
    edit own_awaited = awaited.chunk_up_to(block, block_size)
    edit own_margins = margins.chunk_up_to(block, block_size)

    // Once few nodes are left, each one's children are a cache miss, so ask for them all first.
    each_bit(@live[block], at => {
      forks = own_groups[at].remaining & ~own_singles[at]
      if forks.count_ones() <= 16 {
        each_bit(forks, bit => {
          @shape.children(block * block_size + 64 * at + bit).prefetch(0)
          own_awaited.prefetch(64 * at + bit)
        })
      }
    })

    each_bit(@live[block], at => {
      var survey = Survey.new(own_groups[at].remaining)
      each_bit(own_groups[at].remaining, bit => {
        place = 64 * at + bit
        node = block * block_size + place
        (count, child) = if (own_singles[at] >> bit) & 1 == 1 {
          (Int(not @finished.has(own_awaited[place])), own_awaited[place])
        } else {
          unfinished(@shape.children(node), @finished, edit own_margins[place])
        }

        survey.add(node, count, child)
        own_awaited[place] = child
      })

      (own_groups[at], own_singles[at]) = (survey.group, survey.singles)
    })
  })
}

// Returns whether there are 0, 1 or more unfinished children, and if there's one, which it is.
inline fn unfinished(children: [Size], finished: Bits, edit margins: Margins) -> (Int, Size) {
  if children.size <= most_to_rescan {
    var count = 0, found = 0
    for child in children {
      is_open = Int(not finished.has(child))
      count += is_open
      found |= child & -is_open
    }

    return (count, found)
  }

  var front = margins.front, end = children.size - margins.back
  while front < end and finished.has(children[front]) { front += 1 }
  while front < end and finished.has(children[end - 1]) { end -= 1 }
  margins = Margins { front, back: children.size - end }
  (end - front, children.get(front) else 0)
}

fn Contraction.find_stacked(edit self) {
  edit groups = @groups[..]
  parallel.each_index(@live.size, block => {
    edit own_groups = groups.chunk_up_to(block, 64)
    each_bit(@live[block], at => {
      edit group = own_groups[at]
      (first, singles) = (block * block_size + 64 * at, @singles.words[64 * block + at])
      var stacked: u64 = 0
      each_bit(if group.is_chain { singles & ~(singles - 1) } else { singles }, bit => {
        stacked |= u64(Int(@singles.has(@awaited[first + bit]))) << bit
      })

      group.stacked = stacked
      if stacked != 0 {
        group.first_awaited = @awaited[first + stacked.trailing_zeros()]
      }
    })
  })
}

// A single joins the single that it awaits, unless that has joined another.
fn Contraction.pair_up(edit self) -> Bounds {
  var bounds = Bounds { jobs: [0], joins: [0] }, leaves = 0, joins = 0
  for block, live in @live {
    each_bit(live, at => {
      pair_up_group(edit @groups, 64 * block + at, @awaited)
      leaves += @groups[64 * block + at].leaves.count_ones()
      joins += @groups[64 * block + at].outers.count_ones()
    })

    bounds.jobs.push(leaves + joins)
    bounds.joins.push(joins)
  }

  bounds
}

inline fn pair_up_group(edit groups: [Group], at: Int, awaited: [Size]) {
  Group { remaining, is_chain, stacked, first_awaited, .. } = groups[at]
  each_bit(stacked, bit => {
    inner = if bit == stacked.trailing_zeros() { first_awaited } else { awaited[64 * at + bit] }
    joins = (~groups[inner / 64].outers >> (inner % 64)) & 1
    groups[inner / 64].inners |= joins << (inner % 64)
    groups[at].outers |= joins << bit
  })

  // Along a chain, the first node decides for the rest.
  if is_chain {
    edit group = groups[at]
    odd = every_other_bit(remaining)
    group.outers = if group.outers == 0 { remaining & ~odd } else { odd }
    group.inners = remaining & ~group.outers & ~(1 << (remaining.bit_width() - 1))
  }
}

// Calls `visit` with each live group of a block, and the number of its first node.
inline fn Contraction.each_group(self, block: Int, visit: fn(Group, Int)) {
  each_bit(@live[block], at => visit(@groups[64 * block + at], block * block_size + 64 * at))
}

fn Contraction.jobs(self, bounds: [Int]) -> List<Job> {
  var jobs = List.filled(bounds[bounds.size - 1], Job.finish(0))
  parallel.parts(edit jobs, bounds, (block, edit own) => {
    var count = 0
    @each_group(block, (group, first) => {
      busy = group.leaves | group.outers
      each_bit(group.leaves, bit => { own[count + ones_below(busy, bit)] = :finish(first + bit) })
      each_bit(group.outers, bit => {
        (outer, inner) = (first + bit, @awaited[first + bit])
        own[count + ones_below(busy, bit)] = :join(Join { outer, inner, source: @awaited[inner] })
      })

      count += busy.count_ones()
    })
  })

  jobs
}

// A join skips its inner node, which can be finished once all of the later rounds are over.
fn Contraction.recovery_jobs(self, bounds: [Int]) -> List<Job> {
  var jobs = List.filled(bounds[bounds.size - 1], Job.finish(0))
  parallel.parts(edit jobs, bounds, (block, edit own) => {
    var count = 0
    @each_group(block, (group, first) => {
      each_bit(group.outers, bit => {
        own[count] = :finish(@awaited[first + bit])
        count += 1
      })
    })
  })

  jobs
}

// Takes one node out of the tree for each job.
fn Contraction.remove(edit self, jobs: [Job], bounds: [Int]) {
  edit live = @live[..]
  edit groups = @groups[..]
  edit finished = @finished.words[..]
  edit awaited = @awaited[..]
  parallel.each_index(bounds.size - 1, block => {
    edit own_live = live[block]
    edit own_groups = groups.chunk_up_to(block, 64)
    edit own_finished = finished.chunk_up_to(block, 64)
    edit own_awaited = awaited.chunk_up_to(block, block_size)
    var count = bounds[block]
    each_bit(own_live, at => {
      edit group = own_groups[at]
      busy = group.leaves | group.outers
      each_bit(group.outers, bit => {
        if jobs[count + ones_below(busy, bit)] is :join(join) {
          own_awaited[64 * at + bit] = join.source
        }
      })

      count += busy.count_ones()
      own_finished[at] |= group.leaves
      group.remaining &= ~(group.leaves | group.inners)
      if group.remaining == 0 { own_live &= ~(1 << at) }
    })
  })
}
