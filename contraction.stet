// Shrinks a tree a round at a time, to find out which jobs each round can have.
//
// Each round finishes every leaf, and pairs up the nodes of every chain from its lower end. The
// pairing is the only step that goes through the nodes in order. The rest is done on all cores.

part proofs/contraction, proofs/blocks

import parallel
import ./bits {
  Bits, each_bit, every_other_bit, has_lowest_bit, lowest_bits, ones_before, ones_below,
}
import ./job { Job, Join }
import ./remains {
  Remains, Role, finish, has_no_nodes, waiter_awaits, round_shrinks, starts_with_children,
}
import ./shape { Shape }

// A *group* is 64 nodes in a row, and a *block* is 64 groups. A thread takes a block at a time.
const block_size = 64 * 64

// A bit for each node of a group. A *single* is a node that awaits just one other.
data Group {
  remaining: u64,
  // The nodes that await nothing.
  leaves: u64 = 0,
  // Whether all are singles, and each after the first awaits the one before it.
  is_chain: Bool = false,
  // The singles that await a single. In a chain, that's only worked out for the first.
  stacked: u64 = 0,
  // What the first of those awaits, which saves the pairing a cache miss.
  first_awaited: Size = 0,
  // The two halves of this round's joins.
  outers: u64 = 0,
  inners: u64 = 0,
}

// How many of a wide node's first and last children are known to be finished.
data Margins { front: Size, back: Size }

// Looking through this many children in every round is cheaper than keeping margins.
const most_to_rescan = 64

// What's left of the tree.
type Contraction {
  shape: read Shape,
  // For each block, a bit for each group that has a remaining node. No pass looks at the others.
  live: List<u64>,
  groups: List<Group>,
  singles: Bits,
  finished: Bits,
  // The node that each single awaits.
  awaited: List<Size>,
  margins: List<Margins>,
}

// Where each block's share starts in the round's jobs and in its joins, and lastly where they end.
data Bounds { jobs: List<Int>, joins: List<Int> }

// Returns the rounds that fold the tree up to its roots, followed by those of the reverse sweep.
pub fn schedule(shape: Shape) -> List<List<Job>> {
  claim result == Remains.start(shape).rounds()

  if shape.size() <= 64 { schedule_one_group(shape) } else { schedule_by_blocks(shape) }
}

// Keeps all that it knows in words, since for a tiny tree the lists would cost more than the work.
fn schedule_one_group(shape: Shape) -> List<List<Job>> {
  require shape.size() <= 64
  claim result == Remains.start(shape).rounds()

  var awaits = children_as_words(shape), rounds = List<List<Job>>(), sweep = List<List<Job>>()
  var remaining = lowest_bits(shape.size())
  spec var plain = Remains.start(shape)
  while remaining != 0 {
    invariant plain.size() == shape.size() and has_words(plain, remaining, awaits)
    invariant has_come_to(plain, shape, rounds, sweep)
    decreases plain.left()

    proof {
      has_lowest_bit(remaining)
      prove plain.has(remaining.trailing_zeros())
      takes_a_round(plain, shape, rounds, sweep, remaining.trailing_zeros())
    }

    (jobs, recovery) = contract_group(edit awaits, edit remaining, proof_only(plain))
    rounds.push(jobs)
    if not recovery.is_empty() { sweep.push(recovery) }
    spec plain = plain.next()
  }

  proof {
    prove every node in 0..plain.size() { plain.has(node) == has_bit(remaining, node) }
    has_no_more_rounds(plain, shape, rounds, sweep)
  }

  with_sweep(rounds, sweep)
}

inline fn children_as_words(shape: Shape) -> [u64; 64] {
  require shape.size() <= 64
  claim every node in 0..shape.size() {
    every other in 0..64 {
      has_bit(result[node], other) == (Remains.start(shape).waiter(other) == node)
    }
  }

  var words = [u64(0); 64]
  for node in 0..shape.size() {
    invariant every earlier in 0..node {
      every other in 0..64 {
        has_bit(words[earlier], other) == (Remains.start(shape).waiter(other) == earlier)
      }
    }

    var word: u64 = 0
    children = shape.children(node)
    for at, child in children {
      invariant every other in 0..64 { has_bit(word, other) == children[..at].has(other) }

      word |= 1 << child
    }

    proof starts_with_children(shape, node)
    words[node] = word
  }

  words
}

// Returns a round's jobs, and those that recover the nodes that it skips.
inline fn contract_group(
  edit awaits: [u64; 64],
  edit remaining: u64,
  plain: ProofOnly<Remains>,
) -> (List<Job>, List<Job>) {
  proved require has_words(plain, remaining, awaits)
  claim result.0 == plain.jobs() and result.1 == plain.recovery()
  claim has_words(plain.next(), remaining, awaits)

  var jobs = List<Job>(), recovery = List<Job>(), unpaired: u64 = 0, removed: u64 = 0
  spec var done = 0
  each_bit(remaining, node => {
    invariant 0 <= done <= node and done <= plain.size() and is_gone(plain, done, node)
    invariant has_jobs_before(plain, done, jobs, recovery)
    invariant every other in 0..64 {
      has_bit(unpaired, other) == (other < node and plain.plays(:unpaired, other))
    }

    invariant every other in 0..64 {
      has_bit(removed, other) == is_removed_before(plain, other, node)
    }

    invariant every other, word in awaits {
      if other < node and plain.is_outer(other) {
        is_only_bit(word, plain.awaited(plain.awaited(other)))
      } else {
        word == (old awaits)[other]
      }
    }

    awaited = awaits[node] & remaining
    proof {
      word_tells_role(plain, node, awaited)
      lists_one_more_job(plain, done, node, jobs, recovery)
    }

    if awaited == 0 {
      jobs.push(:finish(node))
      removed |= 1 << node
    } else if awaited.is_power_of_two() and (awaited & unpaired) != 0 {
      inner = awaited.trailing_zeros()
      prove inner == plain.awaited(node) and has_bit(unpaired, inner) and plain.is_outer(node)
      awaits[node] = awaits[inner] & remaining
      proof word_tells_role(plain, inner, awaits[node])
      jobs.push(:join(Join { outer: node, inner, source: awaits[node].trailing_zeros() }))
      recovery.push(:finish(inner))
      removed |= awaited
    } else if awaited.is_power_of_two() {
      prove not has_bit(unpaired, plain.awaited(node)) and not plain.is_outer(node)
      unpaired |= 1 << node
    }

    spec done = node + 1
  })

  proof has_all_jobs(plain, done, jobs, recovery)
  remaining &= ~removed
  proof keeps_words(plain, old remaining, old awaits, remaining, awaits)
  (jobs, recovery)
}

// `sweep` has a round for each one that had joins, in the same order.
fn with_sweep(take rounds: List<List<Job>>, take sweep: List<List<Job>>) -> List<List<Job>> {
  claim result == rounds + sweep.reversed()

  sweep.reverse()
  rounds.append(sweep)
  rounds
}

pub fn schedule_by_blocks(shape: Shape) -> List<List<Job>> {
  claim result == Remains.start(shape).rounds()

  var left = Contraction.new(shape), rounds = List<List<Job>>(), sweep = List<List<Job>>()
  spec var plain = Remains.start(shape)
  while left.live.any(groups => groups != 0) {
    invariant left.fits(plain) and left.is_surveyed(plain)
    invariant has_come_to(plain, shape, rounds, sweep)
    decreases plain.left()

    proof takes_a_round(plain, shape, rounds, sweep, live_node(plain, left.live))
    (jobs, recovery) = left.contract(proof_only(plain))
    rounds.push(jobs)
    if not recovery.is_empty() { sweep.push(recovery) }
    spec plain = plain.next()
  }

  proof {
    none_is_live(plain, left.live)
    has_no_more_rounds(plain, shape, rounds, sweep)
  }

  with_sweep(rounds, sweep)
}

// Returns a round's jobs, and those that recover the nodes that it skips.
fn Contraction.contract(edit self, plain: ProofOnly<Remains>) -> (List<Job>, List<Job>) {
  proved require @fits(plain) and @is_surveyed(plain)
  claim result.0 == plain.jobs() and result.1 == plain.recovery()
  claim @fits(plain.next()) and @is_surveyed(plain.next())

  @find_stacked(plain)
  bounds = @pair_up(plain)
  jobs = @jobs(bounds.jobs, plain)
  recovery = @recovery_jobs(bounds.joins, plain)
  next: ProofOnly<Remains> = proof_only(plain.next())
  @remove(jobs, bounds.jobs, plain, next)
  @survey(plain, next)
  (jobs, recovery)
}

// Does the first survey too, when a node just awaits all of its children.
fn Contraction.new(shape: Shape) -> Contraction {
  spec plain = Remains.start(shape)
  claim result.fits(plain) and result.is_surveyed(plain)

  (size, group_count) = (shape.size(), shape.size().ceil_div(64))
  live = List.filled_by(size.ceil_div(block_size), block => lowest_bits(group_count - 64 * block))
  var groups = List.filled(group_count, Group { remaining: 0 })
  var singles = List<u64>.filled(group_count, 0), awaited = List<Size>.filled(size, 0)
  parallel.each_index(group_count, at => {
    invariant every earlier in 0..at { is_fresh(plain, earlier, groups[earlier], singles[earlier]) }
    invariant every node in 0..min(64 * at, size) { knows(plain, node, awaited[node]) }

    survey = first_survey(shape, at, edit awaited.chunk_up_to(at, 64))
    (groups[at], singles[at]) = (survey.group, survey.singles)
  })

  finished = Bits.new(size)
  margins = List.filled(size, Margins { front: 0, back: 0 })
  proof starts_out(shape, live, finished.words, margins)
  Contraction { shape, live, groups, singles: Bits { words: singles }, finished, awaited, margins }
}

inline fn first_survey(shape: Shape, at: Int, edit awaited: [Size]) -> Survey {
  spec plain = Remains.start(shape)
  proved require 0 <= at and awaited.size == min(shape.size() - 64 * at, 64)
  claim is_fresh(plain, at, result.group, result.singles)
  claim every bit, own in awaited { knows(plain, 64 * at + bit, own) }

  var survey = Survey.new(lowest_bits(shape.size() - 64 * at))
  prove marks(plain, survey.group.remaining, :remaining, at)
  for bit in 0..awaited.size {
    invariant survey.has_seen(plain, at, bit)
    invariant every earlier in 0..bit { knows(plain, 64 * at + earlier, awaited[earlier]) }

    (count, child) = shape.count_and_first_child(64 * at + bit)
    proof open_children_tally(plain, 64 * at + bit, count, child)
    survey.add(at, bit, count, child, proof_only(plain))
    awaited[bit] = child
  }

  survey
}

// Sorts a group's remaining nodes, in rising order, by how many others they await.
type Survey { group: Group, singles: u64 = 0, previous: Int = -1 }

inline fn Survey.new(remaining: u64) -> Survey {
  Survey { group: Group { remaining, is_chain: true } }
}

// The node is at this bit of group `at`.
inline fn Survey.add(
  edit self,
  at: Int,
  bit: Int,
  count: Int,
  awaited: Size,
  plain: ProofOnly<Remains>,
) {
  proved require 0 <= at and 0 <= bit < 64 and @has_seen(plain, at, bit)
  proved require tallies(plain, 64 * at + bit, count, awaited)
  claim @has_seen(plain, at, bit + 1)

  @group.leaves |= u64(Int(count == 0)) << bit
  @singles |= u64(Int(count == 1)) << bit
  @group.is_chain = @group.is_chain & (count == 1) & ((@previous < 0) | (awaited == @previous))
  @previous = 64 * at + bit
}

// Finds the leaves and the singles among the nodes that `was` has left.
fn Contraction.survey(edit self, was: ProofOnly<Remains>, plain: ProofOnly<Remains>) {
  proved require follows(plain, was)
  proved require @fits(plain) and @awaits_survey(was, plain)
  claim @fits(plain) and @is_surveyed(plain)

  edit groups = @groups[..]
  edit singles = @singles.words[..]
  edit awaited = @awaited[..]
  edit margins = @margins[..]
  parallel.each_index(@live.size, block => {
    invariant every at, group in groups {
      if at < 64 * block and is_live(plain, at) { is_fresh(plain, at, group, singles[at]) }
    }

    invariant every at, group in groups {
      if at >= 64 * block and is_live(plain, at) { marks(plain, group.remaining, :remaining, at) }
    }

    invariant every at, word in singles {
      if at >= 64 * block and is_live(plain, at) { marks(was, word, :single, at) }
    }

    invariant every node, own in awaited {
      if node < block * block_size { knows(plain, node, own) }
    }

    invariant every node, own in awaited {
      if node >= block * block_size { knew(was, node, own) }
    }

    invariant every node, own in margins { has_margins(plain, node, own) }

    survey_block(
      @shape,
      @finished,
      block,
      @live[block],
      edit groups.chunk_up_to(block, 64),
      edit singles.chunk_up_to(block, 64),
      edit awaited.chunk_up_to(block, block_size),
      edit margins.chunk_up_to(block, block_size),
      was,
      plain,
    )
  })
}

// The lists are the block's own parts.
inline fn survey_block(
  shape: Shape,
  finished: Bits,
  block: Int,
  live: u64,
  edit groups: [Group],
  edit singles: [u64],
  edit awaited: [Size],
  edit margins: [Margins],
  was: ProofOnly<Remains>,
  plain: ProofOnly<Remains>,
) {
  spec first = block * block_size
  proved require follows(plain, was)
  proved require shape == plain.progress.shape and marks_finished(plain, finished.words)
  proved require is_block(plain, block, live, groups.size, awaited.size)
  proved require singles.size == groups.size and margins.size == awaited.size
  proved require every at, group in groups {
    if is_live(plain, 64 * block + at) {
      marks(plain, group.remaining, :remaining, 64 * block + at)
    }
  }

  proved require every at, word in singles {
    if is_live(plain, 64 * block + at) { marks(was, word, :single, 64 * block + at) }
  }

  proved require every place, own in awaited { knew(was, first + place, own) }
  proved require every place, own in margins { has_margins(plain, first + place, own) }
  claim every at, group in groups {
    if has_bit(live, at) { is_fresh(plain, 64 * block + at, group, singles[at]) }
  }

  claim every place, own in awaited { knows(plain, first + place, own) }
  claim every place, own in margins { has_margins(plain, first + place, own) }

  // Once few nodes are left, each one's children are a cache miss, so ask for them all first.
  each_bit(live, at => {
    forks = groups[at].remaining & ~singles[at]
    if forks.count_ones() <= 16 {
      each_bit(forks, bit => {
        shape.children(block * block_size + 64 * at + bit).prefetch(0)
        awaited.prefetch(64 * at + bit)
      })
    }
  })

  each_bit(live, at => {
    invariant every other, group in groups {
      if has_bit(live, other) {
        if other < at {
          is_fresh(plain, 64 * block + other, group, singles[other])
        } else {
          is_stale(was, plain, 64 * block + other, group, singles[other])
        }
      }
    }

    invariant every place, own in awaited {
      if place >= 64 * at {
        knew(was, first + place, own)
      } else if has_bit(live, place / 64) {
        knows(plain, first + place, own)
      }
    }

    invariant every place, own in margins { has_margins(plain, first + place, own) }

    survey = survey_group(
      shape,
      finished,
      64 * block + at,
      groups[at],
      singles[at],
      edit awaited.chunk_up_to(at, 64),
      edit margins.chunk_up_to(at, 64),
      was,
      plain,
    )
    (groups[at], singles[at]) = (survey.group, survey.singles)
  })

  proof dead_groups_are_empty(plain, block, live)
}

inline fn survey_group(
  shape: Shape,
  finished: Bits,
  at: Int,
  group: Group,
  singles: u64,
  edit awaited: [Size],
  edit margins: [Margins],
  was: ProofOnly<Remains>,
  plain: ProofOnly<Remains>,
) -> Survey {
  proved require follows(plain, was)
  proved require shape == plain.progress.shape and marks_finished(plain, finished.words)
  proved require 0 <= at and margins.size == awaited.size == min(plain.size() - 64 * at, 64)
  proved require is_stale(was, plain, at, group, singles)
  proved require every bit, own in awaited { knew(was, 64 * at + bit, own) }
  proved require every bit, own in margins { has_margins(plain, 64 * at + bit, own) }
  claim is_fresh(plain, at, result.group, result.singles)
  claim every bit, own in awaited { knows(plain, 64 * at + bit, own) }
  claim every bit, own in margins { has_margins(plain, 64 * at + bit, own) }

  var survey = Survey.new(group.remaining)
  each_bit(group.remaining, bit => {
    invariant survey.has_seen(plain, at, bit)
    invariant every other, own in awaited {
      if other < bit { knows(plain, 64 * at + other, own) } else { knew(was, 64 * at + other, own) }
    }

    invariant every other, own in margins { has_margins(plain, 64 * at + other, own) }

    (count, child) = if (singles >> bit) & 1 == 1 {
      tally_single(finished, 64 * at + bit, awaited[bit], was, plain)
    } else {
      tally_fork(shape, finished, 64 * at + bit, edit margins[bit], was, plain)
    }

    survey.add(at, bit, count, child, plain)
    awaited[bit] = child
  })

  survey
}

// Returns whether a node that was a single still awaits a node, and which that is.
inline fn tally_single(
  finished: Bits,
  node: Size,
  awaited: Size,
  was: ProofOnly<Remains>,
  plain: ProofOnly<Remains>,
) -> (Int, Size) {
  proved require follows(plain, was) and marks_finished(plain, finished.words)
  proved require plain.has(node) and was.is_single(node) and knew(was, node, awaited)
  claim tallies(plain, node, result.0, result.1)

  proof {
    unfold follows(plain, was)
    finished_bits(plain, finished)
    single_tally(was, node, awaited)
  }

  (Int(not finished.has(awaited)), awaited)
}

// Returns whether any other node awaits 0, 1 or more, and if it's one, which it is.
inline fn tally_fork(
  shape: Shape,
  finished: Bits,
  node: Size,
  edit margins: Margins,
  was: ProofOnly<Remains>,
  plain: ProofOnly<Remains>,
) -> (Int, Size) {
  proved require follows(plain, was)
  proved require shape == plain.progress.shape and marks_finished(plain, finished.words)
  proved require plain.has(node) and not was.is_single(node) and has_margins(plain, node, margins)
  claim tallies(plain, node, result.0, result.1) and has_margins(plain, node, margins)

  proof {
    unfold follows(plain, was)
    finished_bits(plain, finished)
    unfold has_margins(plain, node, margins)
  }

  (count, child) = unfinished(shape.children(node), finished, edit margins, plain)
  proof {
    remains.fork_is_untouched(was, node)
    open_children_tally(plain, node, count, child)
    unfold has_margins(plain, node, margins)
  }

  (count, child)
}

// Returns whether there are 0, 1 or more unfinished children, and if there's one, which it is.
inline fn unfinished(
  children: [Size],
  finished: Bits,
  edit margins: Margins,
  plain: ProofOnly<Remains>,
) -> (Int, Size) {
  proved require every child in children {
    child < 64 * finished.words.size and finished.has(child) == plain.is_finished(child)
  }

  proved require are_finished(plain, children, margins)
  claim counts_open(plain, children, result.0, result.1) and are_finished(plain, children, margins)

  if children.size <= most_to_rescan {
    var count = 0, found = 0
    for at, child in children {
      invariant counts_open(plain, children[..at], count, found)
        and 0 <= found
        and (count > 0 or found == 0)

      is_open = Int(not finished.has(child))
      count += is_open
      found |= child & -is_open
    }

    return (count, found)
  }

  var front = margins.front, end = children.size - margins.back
  while front < end and finished.has(children[front]) {
    invariant front <= end and every at in 0..front { plain.is_finished(children[at]) }

    front += 1
  }

  while front < end and finished.has(children[end - 1]) {
    invariant front <= end <= children.size
      and every at in end..children.size { plain.is_finished(children[at]) }

    end -= 1
  }

  margins = Margins { front, back: children.size - end }
  (end - front, children.get(front) else 0)
}

fn Contraction.find_stacked(edit self, plain: ProofOnly<Remains>) {
  proved require @fits(plain) and @is_surveyed(plain)
  claim @fits(plain) and @is_surveyed(plain) and are_stacked(plain, @groups)

  proof single_bits(plain, @singles)
  edit groups = @groups[..]
  parallel.each_index(@live.size, block => {
    invariant every at, group in groups {
      if is_live(plain, at) {
        is_fresh(plain, at, group, @singles.words[at])
          and (at >= 64 * block or is_stacked(plain, at, group))
      }
    }

    stack_block(block, @live[block], edit groups.chunk_up_to(block, 64), @singles, @awaited, plain)
  })
}

// `groups` are the block's own.
inline fn stack_block(
  block: Int,
  live: u64,
  edit groups: [Group],
  singles: Bits,
  awaited: [Size],
  plain: ProofOnly<Remains>,
) {
  proved require 0 <= block
    and marks_live(plain, live, block)
    and groups.size == min(singles.words.size - 64 * block, 64)
  proved require has_singles(plain, singles) and knows_all(plain, awaited)
  proved require every at, group in groups {
    if has_bit(live, at) {
      is_fresh(plain, 64 * block + at, group, singles.words[64 * block + at])
    }
  }

  claim every at, group in groups {
    if has_bit(live, at) {
      is_fresh(plain, 64 * block + at, group, singles.words[64 * block + at])
        and is_stacked(plain, 64 * block + at, group)
    }
  }

  each_bit(live, at => {
    invariant every other, group in groups {
      if has_bit(live, other) {
        is_fresh(plain, 64 * block + other, group, singles.words[64 * block + other])
          and (other >= at or is_stacked(plain, 64 * block + other, group))
      }
    }

    stack_group(64 * block + at, edit groups[at], singles, awaited, plain)
  })
}

inline fn stack_group(
  at: Int,
  edit group: Group,
  singles: Bits,
  awaited: [Size],
  plain: ProofOnly<Remains>,
) {
  proved require has_singles(plain, singles) and knows_all(plain, awaited)
  proved require 0 <= at < singles.words.size and is_fresh(plain, at, group, singles.words[at])
  claim is_fresh(plain, at, group, singles.words[at]) and is_stacked(plain, at, group)

  (first, own) = (64 * at, singles.words[at])
  looked_at = if group.is_chain { own & ~(own -% 1) } else { own }
  proof bits.keeps_lowest_bit(own)
  var stacked: u64 = 0
  each_bit(looked_at, bit => {
    invariant every other in 0..64 {
      has_bit(stacked, other)
        == (other < bit and has_bit(looked_at, other) and plain.is_stacked(first + other))
    }

    stacked |= u64(Int(singles.has(awaited[first + bit]))) << bit
  })

  group.stacked = stacked
  proof has_lowest_bit(stacked)
  if stacked != 0 {
    group.first_awaited = awaited[first + stacked.trailing_zeros()]
  }
}

// A single joins the single that it awaits, unless that has joined another.
fn Contraction.pair_up(edit self, plain: ProofOnly<Remains>) -> Bounds {
  proved require @fits(plain) and @is_surveyed(plain) and are_stacked(plain, @groups)
  claim @fits(plain) and @has_all_pairs(plain)
  claim are_bounds(plain, :busy, result.jobs, @live.size)
    and are_bounds(plain, :outer, result.joins, @live.size)

  var bounds = Bounds { jobs: [0], joins: [0] }, leaves = 0, joins = 0
  for block, live in @live {
    invariant is_pairing(plain, @groups, block * block_size)
    invariant leaves == plain.count(:leaf, block * block_size)
      and joins == plain.count(:outer, block * block_size)
    invariant are_bounds(plain, :busy, bounds.jobs, block)
      and are_bounds(plain, :outer, bounds.joins, block)

    (more_leaves, more_joins) = pair_up_block(edit @groups, block, live, @awaited, plain)
    leaves += more_leaves
    joins += more_joins
    proof remains.counts_add_up(plain, (block + 1) * block_size)
    bounds.jobs.push(leaves + joins)
    bounds.joins.push(joins)
  }

  bounds
}

// Returns how many leaves and joins the block has.
inline fn pair_up_block(
  edit groups: [Group],
  block: Int,
  live: u64,
  awaited: [Size],
  plain: ProofOnly<Remains>,
) -> (Int, Int) {
  spec first = block * block_size
  proved require 0 <= block and marks_live(plain, live, block) and knows_all(plain, awaited)
  proved require is_pairing(plain, groups, first)
  claim is_pairing(plain, groups, first + block_size)
  claim result.0 == in_block(plain, :leaf, block, 64)
    and result.1 == in_block(plain, :outer, block, 64)

  var leaves = 0, joins = 0
  spec var done = 0
  proof {
    skips_dead_groups(plain, :leaf, block, live)
    skips_dead_groups(plain, :outer, block, live)
  }

  each_bit(live, at => {
    invariant 0 <= done <= at and every other in done..at { not has_bit(live, other) }
    invariant is_pairing(plain, groups, first + 64 * done)
    invariant leaves == in_block(plain, :leaf, block, done)
      and joins == in_block(plain, :outer, block, done)

    proof pairs_dead_groups(plain, groups, block, live, done, at)
    pair_up_group(edit groups, 64 * block + at, awaited, plain)
    proof {
      places_in_group(plain, :leaf, groups[64 * block + at].leaves, 64 * block + at)
      places_in_group(plain, :outer, groups[64 * block + at].outers, 64 * block + at)
      prove in_block(plain, :leaf, block, at) == leaves
        and in_block(plain, :outer, block, at) == joins
    }

    leaves += groups[64 * block + at].leaves.count_ones()
    joins += groups[64 * block + at].outers.count_ones()
    spec done = at + 1
  })

  proof pairs_dead_groups(plain, groups, block, live, done, 64)
  (leaves, joins)
}

inline fn pair_up_group(edit groups: [Group], at: Int, awaited: [Size], plain: ProofOnly<Remains>) {
  proved require 0 <= at
    and is_live(plain, at)
    and knows_all(plain, awaited)
    and is_pairing(plain, groups, 64 * at)
  claim is_pairing(plain, groups, 64 * at + 64)
  claim at < groups.size
    and marks(plain, groups[at].leaves, :leaf, at)
    and marks(plain, groups[at].outers, :outer, at)

  proof opens_group(plain, groups, at, 64 * at)
  Group { remaining, is_chain, stacked, first_awaited, .. } = groups[at]
  spec end = if is_chain { remaining.trailing_zeros() + 1 } else { 64 }
  spec var done = 0
  each_bit(stacked, bit => {
    invariant 0 <= done <= min(bit, end)
      and every other in done..bit { not has_bit(stacked, other) }
    invariant is_pairing(plain, groups, 64 * at + done)

    inner = if bit == stacked.trailing_zeros() { first_awaited } else { awaited[64 * at + bit] }
    proof pairs_nothing(plain, groups, 64 * at + done, 64 * at + bit)
    pair_up_node(edit groups, at, bit, inner, plain)
    spec done = bit + 1
  })

  proof pairs_nothing(plain, groups, 64 * at + done, 64 * at + end)

  // Along a chain, the first node decides for the rest.
  if is_chain {
    spec before = groups
    proof opens_group(plain, groups, at, 64 * at + end)
    pair_up_chain(edit groups[at], at, plain)
    proof pairs_a_chain(plain, before, groups, at, end)
  }

  proof opens_group(plain, groups, at, 64 * at + 64)
}

inline fn pair_up_node(
  edit groups: [Group],
  at: Int,
  bit: Int,
  inner: Size,
  plain: ProofOnly<Remains>,
) {
  spec node = 64 * at + bit
  proved require 0 <= at and 0 <= bit < 64 and is_pairing(plain, groups, node)
  proved require plain.is_stacked(node) and inner == plain.awaited(node)
  claim is_pairing(plain, groups, node + 1)

  proof {
    node_is_live(plain, inner)
    opens_group(plain, groups, inner / 64, node)
  }

  joins = (~groups[inner / 64].outers >> (inner % 64)) & 1
  prove joins == u64(Int(not has_bit(groups[inner / 64].outers, inner % 64)))
  prove joins == u64(Int(plain.is_outer(node)))
  groups[inner / 64].inners |= joins << (inner % 64)
  groups[at].outers |= joins << bit
  proof pairs_a_node(plain, old groups, groups, at, bit)
}

inline fn pair_up_chain(edit group: Group, at: Int, plain: ProofOnly<Remains>) {
  spec end = 64 * at + (old group).remaining.trailing_zeros() + 1
  proved require 0 <= at
    and group.remaining != 0
    and marks(plain, group.remaining, :remaining, at)
    and is_a_chain(plain, at)
  proved require marks_outers(plain, group.outers, at, end)
  claim group == Group { ..old group, outers: group.outers, inners: group.inners }
  claim marks_outers(plain, group.outers, at, 64 * at + 64)
    and marks_inners(plain, group.inners, at, 64 * at + 64)

  remaining = group.remaining
  odd = every_other_bit(remaining)
  proof {
    has_lowest_bit(remaining)
    has_lowest_bit(group.outers)
    prove (group.outers == 0) == not plain.is_outer(64 * at + remaining.trailing_zeros())
    chain_alternates(plain, at, remaining)
  }

  group.outers = if group.outers == 0 { remaining & ~odd } else { odd }
  prove marks(plain, group.outers, :outer, at)
  group.inners = remaining & ~group.outers & ~(1 << (remaining.bit_width() - 1))
  proof chain_has_inners(plain, at, remaining)
}

fn Contraction.jobs(self, bounds: [Int], plain: ProofOnly<Remains>) -> List<Job> {
  proved require @fits(plain)
    and @has_all_pairs(plain)
    and are_bounds(plain, :busy, bounds, @live.size)
  claim result == plain.jobs()

  proof lists_by_place(plain, :busy, @live.size * block_size)
  var jobs = List.filled(bounds[bounds.size - 1], Job.finish(0))
  parallel.parts(edit jobs, bounds, (block, edit own) => {
    invariant every place in 0..min(bounds[block], jobs.size) {
      jobs[place] == job_at(plain, :busy, place)
    }

    @list_block(block, edit own, true, plain)
  })

  jobs
}

// A join skips its inner node, which can be finished once all of the later rounds are over.
fn Contraction.recovery_jobs(self, bounds: [Int], plain: ProofOnly<Remains>) -> List<Job> {
  proved require @fits(plain)
    and @has_all_pairs(plain)
    and are_bounds(plain, :outer, bounds, @live.size)
  claim result == plain.recovery()

  proof lists_by_place(plain, :outer, @live.size * block_size)
  var jobs = List.filled(bounds[bounds.size - 1], Job.finish(0))
  parallel.parts(edit jobs, bounds, (block, edit own) => {
    invariant every place in 0..min(bounds[block], jobs.size) {
      jobs[place] == job_at(plain, :outer, place)
    }

    @list_block(block, edit own, false, plain)
  })

  jobs
}

// Writes a block's share of this round's jobs, or else of those that recover its skipped nodes.
inline fn Contraction.list_block(
  self,
  block: Int,
  edit jobs: [Job],
  is_now: Bool,
  plain: ProofOnly<Remains>,
) {
  spec role = if is_now { Role.busy } else { Role.outer }
  spec base = plain.count(role, block * block_size)
  proved require @fits(plain) and @has_all_pairs(plain) and 0 <= block < @live.size
  proved require jobs.size == in_block(plain, role, block, 64)
  claim every place, job in jobs { job == job_at(plain, role, base + place) }

  var count = 0
  proof skips_dead_groups(plain, role, block, @live[block])
  each_bit(@live[block], at => {
    invariant 0 <= count == in_block(plain, role, block, at)
    invariant every place in 0..min(count, jobs.size) {
      jobs[place] == job_at(plain, role, base + place)
    }

    proof opens_group(plain, @groups, 64 * block + at, plain.size())
    group = @groups[64 * block + at]
    count += if is_now {
      list_jobs(64 * block + at, group, @awaited, edit jobs[count..], plain)
    } else {
      list_recovery(64 * block + at, group, @awaited, edit jobs[count..], plain)
    }

    prove count == in_block(plain, role, block, at + 1)
  })
}

// Writes a group's jobs at the start of the list, and returns how many there are.
inline fn list_jobs(
  at: Int,
  group: Group,
  awaited: [Size],
  edit jobs: [Job],
  plain: ProofOnly<Remains>,
) -> Int {
  spec base = plain.count(:busy, 64 * at)
  proved require 0 <= at and knows_all(plain, awaited)
  proved require marks(plain, group.leaves, :leaf, at) and marks(plain, group.outers, :outer, at)
  claim 0 <= result == plain.count(:busy, 64 * at + 64) - base
  claim every place in 0..min(result, jobs.size) {
    jobs[place] == job_at(plain, :busy, base + place)
  }

  (first, busy) = (64 * at, group.leaves | group.outers)
  spec end = min(busy.count_ones(), jobs.size)
  proof {
    unfold marks(plain, group.leaves, :leaf, at)
    unfold marks(plain, group.outers, :outer, at)
    places_in_group(plain, :busy, busy, at)
    prove every place in 0..end {
      node = nth(plain, :busy, base + place)
      has_bit(if plain.is_leaf(node) { group.leaves } else { group.outers }, node - first)
        and ones_below(busy, node - first) == place
    }
  }

  each_bit(group.leaves, bit => {
    invariant every place in 0..end {
      node = nth(plain, :busy, base + place)
      if node < first + bit and plain.is_leaf(node) {
        jobs[place] == job_at(plain, :busy, base + place)
      }
    }

    jobs[ones_below(busy, bit)] = :finish(first + bit)
  })

  each_bit(group.outers, bit => {
    invariant every place in 0..end {
      node = nth(plain, :busy, base + place)
      if node < first + bit or plain.is_leaf(node) {
        jobs[place] == job_at(plain, :busy, base + place)
      }
    }

    (outer, inner) = (first + bit, awaited[first + bit])
    prove plain.is_outer(outer) and inner == plain.awaited(outer)
    prove plain.job(outer) == :join(Join { outer, inner, source: awaited[inner] })
    jobs[ones_below(busy, bit)] = :join(Join { outer, inner, source: awaited[inner] })
  })

  busy.count_ones()
}

inline fn list_recovery(
  at: Int,
  group: Group,
  awaited: [Size],
  edit jobs: [Job],
  plain: ProofOnly<Remains>,
) -> Int {
  spec base = plain.count(:outer, 64 * at)
  proved require 0 <= at and knows_all(plain, awaited) and marks(plain, group.outers, :outer, at)
  claim 0 <= result == plain.count(:outer, 64 * at + 64) - base
  claim every place in 0..min(result, jobs.size) {
    jobs[place] == job_at(plain, :outer, base + place)
  }

  proof places_in_group(plain, :outer, group.outers, at)
  each_bit(group.outers, bit => {
    invariant every place in 0..min(group.outers.count_ones(), jobs.size) {
      if nth(plain, :outer, base + place) < 64 * at + bit {
        jobs[place] == job_at(plain, :outer, base + place)
      }
    }

    jobs[ones_below(group.outers, bit)] = :finish(awaited[64 * at + bit])
  })

  group.outers.count_ones()
}

// Takes one node out of the tree for each job.
fn Contraction.remove(
  edit self,
  jobs: [Job],
  bounds: [Int],
  plain: ProofOnly<Remains>,
  next: ProofOnly<Remains>,
) {
  proved require next == plain.next()
  proved require @fits(plain) and @has_all_pairs(plain)
  proved require jobs == plain.jobs() and are_bounds(plain, :busy, bounds, @live.size)
  claim @fits(next) and @awaits_survey(plain, next)

  proof {
    groups_are_paired(plain, @groups)
    round_keeps_margins(plain, @margins)
    lists_by_place(plain, :busy, @live.size * block_size)
    stays_dead(plain)
  }

  edit live = @live[..]
  edit groups = @groups[..]
  edit finished = @finished.words[..]
  edit awaited = @awaited[..]
  parallel.each_index(bounds.size - 1, block => {
    invariant every other, word in live {
      if other < block { marks_live(next, word, other) }
    }

    invariant every other, word in live {
      if other >= block { marks_live(plain, word, other) }
    }

    invariant every at, group in groups {
      if at < 64 * block and is_live(plain, at) { marks(next, group.remaining, :remaining, at) }
    }

    invariant every at, group in groups {
      if at >= 64 * block and is_live(plain, at) { is_paired(plain, at, group) }
    }

    invariant every at, word in finished {
      if at < 64 * block { marks(next, word, :finished, at) }
    }

    invariant every at, word in finished {
      if at >= 64 * block { marks(plain, word, :finished, at) }
    }

    invariant every node, own in awaited {
      if node < block * block_size { knew(plain, node, own) }
    }

    invariant every node, own in awaited {
      if node >= block * block_size { knows(plain, node, own) }
    }

    remove_block(
      block,
      jobs,
      bounds[block],
      edit live[block],
      edit groups.chunk_up_to(block, 64),
      edit finished.chunk_up_to(block, 64),
      edit awaited.chunk_up_to(block, block_size),
      plain,
      next,
    )
  })
}

// The block's jobs begin at `start`, and the other lists are its own parts.
inline fn remove_block(
  block: Int,
  jobs: [Job],
  start: Int,
  edit live: u64,
  edit groups: [Group],
  edit finished: [u64],
  edit awaited: [Size],
  plain: ProofOnly<Remains>,
  next: ProofOnly<Remains>,
) {
  spec first = block * block_size
  proved require next == plain.next()
  proved require is_block(plain, block, live, groups.size, awaited.size)
    and finished.size == groups.size
  proved require lists_jobs(plain, jobs) and start == plain.count(:busy, first)
  proved require every at, group in groups {
    if is_live(plain, 64 * block + at) { is_paired(plain, 64 * block + at, group) }
  }

  proved require every at, word in finished { marks(plain, word, :finished, 64 * block + at) }
  proved require every place, own in awaited { knows(plain, first + place, own) }
  claim marks_live(next, live, block)
  claim every at, group in groups {
    if has_bit(old live, at) { marks(next, group.remaining, :remaining, 64 * block + at) }
  }

  claim every at, word in finished { marks(next, word, :finished, 64 * block + at) }
  claim every place, own in awaited { knew(plain, first + place, own) }

  was_live = live
  var count = start
  proof skips_dead_groups(plain, :busy, block, was_live)
  each_bit(was_live, at => {
    invariant count == start + in_block(plain, :busy, block, at)
    invariant every other in 0..64 {
      has_bit(live, other)
        == (has_bit(was_live, other) and (other >= at or is_live(next, 64 * block + other)))
    }

    invariant every other, group in groups {
      if has_bit(was_live, other) {
        if other < at {
          marks(next, group.remaining, :remaining, 64 * block + other)
        } else {
          is_paired(plain, 64 * block + other, group)
        }
      }
    }

    invariant every other, word in finished {
      if other < at and has_bit(was_live, other) {
        marks(next, word, :finished, 64 * block + other)
      } else {
        marks(plain, word, :finished, 64 * block + other)
      }
    }

    invariant every place, own in awaited {
      if place >= 64 * at {
        knows(plain, first + place, own)
      } else if has_bit(was_live, place / 64) {
        knew(plain, first + place, own)
      }
    }

    count = remove_group(
      64 * block + at,
      jobs,
      count,
      edit groups[at],
      edit finished[at],
      edit awaited.chunk_up_to(at, 64),
      plain,
      next,
    )
    prove count == start + in_block(plain, :busy, block, at + 1)
    if groups[at].remaining == 0 { live &= ~(1 << at) }
  })

  proof {
    dead_groups_are_empty(plain, block, was_live)
    stays_dead(plain)
    prove every at, word in finished { marks(next, word, :finished, 64 * block + at) } by {
      dead_group_finishes_nothing(plain, word, 64 * block + at)
    }
  }
}

// The group's jobs begin at `start`. Returns where they end.
inline fn remove_group(
  at: Int,
  jobs: [Job],
  start: Int,
  edit group: Group,
  edit finished: u64,
  edit awaited: [Size],
  plain: ProofOnly<Remains>,
  next: ProofOnly<Remains>,
) -> Int {
  proved require next == plain.next()
  proved require 0 <= at and awaited.size == min(plain.size() - 64 * at, 64)
  proved require lists_jobs(plain, jobs) and start == plain.count(:busy, 64 * at)
  proved require is_paired(plain, at, group) and marks(plain, finished, :finished, at)
  proved require every bit, own in awaited { knows(plain, 64 * at + bit, own) }
  claim result == plain.count(:busy, 64 * at + 64)
  claim marks(next, group.remaining, :remaining, at) and marks(next, finished, :finished, at)
  claim (group.remaining != 0) == is_live(next, at)
  claim every bit, own in awaited { knew(plain, 64 * at + bit, own) }

  busy = group.leaves | group.outers
  proof places_in_group(plain, :busy, busy, at)
  each_bit(group.outers, bit => {
    invariant every other, own in awaited {
      if other < bit {
        knew(plain, 64 * at + other, own)
      } else {
        knows(plain, 64 * at + other, own)
      }
    }

    prove job_at(plain, :busy, start + ones_below(busy, bit)) == plain.job(64 * at + bit)
    if jobs[start + ones_below(busy, bit)] is :join(join) { awaited[bit] = join.source }
  })

  finished |= group.leaves
  group.remaining &= ~(group.leaves | group.inners)
  proof {
    remains.round_changes(plain)
    prove marks(next, group.remaining, :remaining, at)
    word_tells_life(next, group.remaining, at)
  }

  start + busy.count_ones()
}
