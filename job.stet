// The unit of work in a plan.

// Each job changes one node. A node starts untouched, may come to wait for one value, and ends up
// finished.
pub type Job =
  // Works out the node's value. That's `apply` if it has been the outer node of a join, and
  // otherwise `evaluate`.
  | finish(Size)
  | join(Join)

// `outer` awaits only `inner`, which awaits only `source`. The job composes their operations, so
// that `outer` awaits `source` directly. A node's operation is what its last join made, or else its
// `partial`. The job doesn't read `source`, which may have a job of its own in the same round.
pub data Join { outer: Size, inner: Size, source: Size }

// A waiting node has been joined, and awaits this other node.
pub type Stage = untouched | waiting(Size) | finished

// The node that the job changes.
pub fn Job.node(self) -> Size {
  match self {
    :finish(node) => node
    :join(join) => join.outer
  }
}

// The stage that the job leaves its node in.
internal fn Job.stage(self) -> Stage {
  match self {
    :finish(_) => :finished
    :join(join) => :waiting(join.source)
  }
}

// No two of the jobs change the same node, and none changes a node that another one joins to.
pub spec fn are_separate(jobs: [Job]) -> Bool {
  jobs.all_distinct(job => job.node()) and every job in jobs {
    if job is :join(join) {
      every other in jobs { other.node() != join.inner }
    }
  }
}
