// Shrinks a tree a round at a time, to find out which jobs each round can have.
//
// Each round finishes every leaf, and pairs up the nodes of every chain from its lower end. The
// pairing is the only step that goes through the nodes in order. The rest is done on all cores.

part contraction/one_group
part contraction/survey, contraction/pairing, contraction/listing, contraction/removal
part proofs/contraction, proofs/sectors

import parallel
import ./bits {
  Bits, each_bit, every_other_bit, has_lowest_bit, lowest_bits, ones_before, ones_below,
}
import ./job { Job, Join }
import ./remains {
  Remains, Role, finish, has_no_nodes, waiter_awaits, round_shrinks, starts_with_children,
}
import ./shape { Shape }

// A *group* is 64 nodes in a row, and a *sector* is 64 groups. A thread takes a sector at a time.
const sector_size = 64 * 64

// A bit for each node of a group. A *single* is a node that awaits just one other.
data Group {
  remaining: u64,
  // The nodes that await nothing.
  leaves: u64 = 0,
  // Whether all are singles, and each after the first awaits the one before it.
  is_chain: Bool = false,
  // The singles that await a single. In a chain, that's only worked out for the first.
  stacked: u64 = 0,
  // What the first of those awaits, which saves the pairing a cache miss.
  first_awaited: Size = 0,
  // The two halves of this round's joins.
  outers: u64 = 0,
  inners: u64 = 0,
}

// How many of a wide node's first and last children are known to be finished.
data Margins { front: Size, back: Size }

// Looking through this many children in every round is cheaper than keeping margins.
const most_to_rescan = 64

// What's left of the tree.
type Contraction {
  shape: read Shape,
  // For each sector, a bit for each group that has a remaining node. No pass looks at the others.
  live: List<u64>,
  groups: List<Group>,
  singles: Bits,
  finished: Bits,
  // The node that each single awaits.
  awaited: List<Size>,
  margins: List<Margins>,
}

// Where each sector's share starts in the round's jobs and in its joins, and lastly where they end.
data Bounds { jobs: List<Int>, joins: List<Int> }

// Returns the rounds that fold the tree up to its roots, followed by those of the reverse sweep.
pub fn schedule(shape: Shape) -> List<List<Job>> {
  claim result == Remains.start(shape).rounds()

  if shape.size() <= 64 { schedule_one_group(shape) } else { schedule_by_sectors(shape) }
}

// `sweep` has a round for each one that had joins, in the same order.
fn with_sweep(take rounds: List<List<Job>>, take sweep: List<List<Job>>) -> List<List<Job>> {
  claim result == rounds + sweep.reversed()

  sweep.reverse()
  rounds.append(sweep)
  rounds
}

pub fn schedule_by_sectors(shape: Shape) -> List<List<Job>> {
  claim result == Remains.start(shape).rounds()

  var left = Contraction.new(shape), rounds = List<List<Job>>(), sweep = List<List<Job>>()
  spec var plain = Remains.start(shape)
  while left.live.any(groups => groups != 0) {
    // The lists stand for what the model has left, and the rounds so far are the model's.
    invariant left.fits(plain)
      and left.is_surveyed(plain)
      and has_come_to(plain, shape, rounds, sweep)
    decreases plain.left()

    proof takes_a_round(plain, shape, rounds, sweep, live_node(plain, left.live))
    (jobs, recovery) = left.contract(proof_only(plain))
    rounds.push(jobs)
    if not recovery.is_empty() { sweep.push(recovery) }
    spec plain = plain.next()
  }

  proof {
    none_is_live(plain, left.live)
    has_no_more_rounds(plain, shape, rounds, sweep)
  }

  with_sweep(rounds, sweep)
}

// Returns a round's jobs, and those that recover the nodes that it skips.
fn Contraction.contract(edit self, plain: ProofOnly<Remains>) -> (List<Job>, List<Job>) {
  proved require @fits(plain) and @is_surveyed(plain)
  claim result.0 == plain.jobs() and result.1 == plain.recovery()
  claim @fits(plain.next()) and @is_surveyed(plain.next())

  @find_stacked(plain)
  bounds = @pair_up(plain)
  jobs = @jobs(bounds.jobs, plain)
  recovery = @recovery_jobs(bounds.joins, plain)
  next: ProofOnly<Remains> = proof_only(plain.next())
  @remove(jobs, bounds.jobs, plain, next)
  @survey(plain, next)
  (jobs, recovery)
}
