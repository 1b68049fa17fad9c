// The rounds of jobs that evaluate a tree.

import ./contraction
import ./job { Job }
import ./progress { Progress }
import ./shape { Shape }

// A plan depends only on the tree's shape, so it can be run many times with different labels.
pub type Plan { pub readonly shape: Shape, pub readonly rounds: List<List<Job>> }
  // Each job needs only what earlier rounds have done, and keeps clear of the others in its round.
  tested claim Progress.start(@shape).allows(@rounds)
  // Every node is finished in the end.
  tested claim Progress.start(@shape).after(@rounds).is_complete()
  // There are at most five rounds for each binary digit of the number of nodes.
  tested claim @rounds.size <= 5 * @shape.size().bit_width()

// Takes time and memory in proportion to the number of nodes.
pub fn Plan.new(shape: Shape) -> Plan {
  tested claim result.shape == shape

  Plan { rounds: contraction.schedule(shape), shape: shape.duplicate() }
}
