// The rounds of jobs that evaluate a tree.

import ./contraction
import ./job { Job }
import ./progress { Progress, has_roots_first, job_count }
import ./remains
import ./shape { Shape }

// A plan depends only on the tree's shape, so it can be run many times with different labels.
pub type Plan { pub readonly shape: Shape, pub readonly rounds: List<List<Job>> }
  // Each job needs only what earlier rounds have done, and keeps clear of the others in its round.
  claim Progress.start(@shape).allows(@rounds)
  // Every node is finished in the end.
  claim Progress.start(@shape).after(@rounds).is_complete()
  // There are at most five rounds for each binary digit of the number of nodes.
  claim @rounds.size <= 5 * @shape.size().bit_width()
  // There are at most two jobs for each node, and no round is empty.
  claim job_count(@rounds) <= 2 * @shape.size() and every round in @rounds { not round.is_empty() }
  claim has_roots_first(@shape, @rounds)

// Takes time and memory in proportion to the number of nodes.
pub fn Plan.new(shape: Shape) -> Plan {
  claim result.shape == shape

  proof remains.rounds_are_good(shape)
  Plan { rounds: contraction.schedule(shape), shape: shape.duplicate() }
}
