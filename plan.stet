// The rounds of jobs that evaluate a tree.

import ./contraction
import ./job { Job }
import ./shape { Shape }

// A plan depends only on the tree's shape, so it can be run many times with different labels.
pub type Plan { pub readonly shape: Shape, pub readonly rounds: List<List<Job>> }

// Takes time and memory in proportion to the number of nodes.
pub fn Plan.new(take shape: Shape) -> Plan {
  rounds = contraction.schedule(shape)
  Plan { shape, rounds }
}
