// What it means for rounds of jobs to be sound. Only claims use this module.

import ./job { Job, Stage, are_separate }
import ./shape { Shape, parent_has_child }

// How far each node of a tree has got.
pub spec data Progress { shape: Shape, stages: List<Stage> }

pub spec fn Progress.start(shape: Shape) -> Progress {
  Progress { shape, stages: range_list(0, shape.size()).map(_ => Stage.untouched) }
}

pub spec fn Progress.is_unfinished(self, node: Int) -> Bool {
  0 <= node < @stages.size and @stages[node] is not :finished
}

pub spec fn Progress.is_complete(self) -> Bool {
  every stage in @stages { stage is :finished }
}

// Whether the node needs the other's value, which isn't there yet.
pub spec fn Progress.awaits(self, node: Int, other: Int) -> Bool {
  @is_unfinished(node) and @is_unfinished(other) and match @stages[node] {
    :waiting(source) => other == source
    else => other < @shape.size() and @shape.parent(other) is some(parent) and parent == node
  }
}

pub spec fn Progress.awaits_only(self, node: Int, awaited: Int) -> Bool {
  @awaits(node, awaited)
    and every other in 0..@stages.size { other == awaited or not @awaits(node, other) }
}

// Whether all that the job reads is there already.
pub spec fn Progress.is_ready(self, job: Job) -> Bool {
  match job {
    :finish(node) => @is_unfinished(node)
      and every other in 0..@stages.size { not @awaits(node, other) }
    :join(join) => @awaits_only(join.outer, join.inner) and @awaits_only(join.inner, join.source)
  }
}

// A job reads its own node, the inner node of a join, and finished nodes. So none of these jobs
// reads or changes what another one changes.
pub spec fn Progress.allows_round(self, jobs: [Job]) -> Bool {
  are_separate(jobs) and every job in jobs { @is_ready(job) }
}

pub spec fn Progress.allows(self, rounds: [List<Job>]) -> Bool {
  rounds.is_empty() or (@allows_round(rounds[0]) and @after_round(rounds[0]).allows(rounds[1..]))
}

pub spec fn Progress.after_round(self, jobs: [Job]) -> Progress {
  opaque

  claim result.shape == @shape and result.stages.size == @stages.size
  claim every node, stage in result.stages {
    if jobs.any(job => job.node() == node) {
      any job in jobs { job.node() == node and stage == job.stage() }
    } else {
      stage == @stages[node]
    }
  }

  job = jobs.last() else return self
  var next = @after_round(jobs[..jobs.size - 1])
  if job.node() < next.stages.size { next.stages[job.node()] = job.stage() }
  next
}

pub spec fn Progress.after(self, rounds: [List<Job>]) -> Progress {
  claim result.shape == @shape and result.stages.size == @stages.size

  if rounds.is_empty() { self } else { @after_round(rounds[0]).after(rounds[1..]) }
}

// The nodes that these rounds' joins skip aren't finished yet.
pub spec fn Progress.has_skipped(self, rounds: [List<Job>]) -> Bool {
  every round in rounds {
    every job in round {
      if job is :join(join) { @is_unfinished(join.inner) }
    }
  }
}

// There's a point at which every root is finished, and the sweep hasn't yet recovered any node.
pub spec fn has_roots_first(shape: Shape, rounds: [List<Job>]) -> Bool {
  any sweep_start in 0..=rounds.size {
    top = Progress.start(shape).after(rounds[..sweep_start])
    top.has_skipped(rounds) and every node, stage in top.stages {
      if shape.parent(node) is none { stage is :finished }
    }
  }
}

pub spec fn job_count(rounds: [List<Job>]) -> Int { rounds.sum(round => round.size) }

// All that a Plan claims.
pub spec fn are_good_rounds(shape: Shape, rounds: [List<Job>]) -> Bool {
  Progress.start(shape).allows(rounds)
    and Progress.start(shape).after(rounds).is_complete()
    and rounds.size <= 5 * shape.size().bit_width()
    and job_count(rounds) <= 2 * shape.size()
    and (every round in rounds { not round.is_empty() })
    and has_roots_first(shape, rounds)
}

pub proof fn one_more_round(progress: Progress, rounds: [List<Job>], jobs: List<Job>) {
  decreases rounds.size
  claim progress.after(rounds + [jobs]) == progress.after(rounds).after_round(jobs)
  claim progress.allows(rounds + [jobs])
    == (progress.allows(rounds) and progress.after(rounds).allows_round(jobs))

  if not rounds.is_empty() {
    one_more_round(progress.after_round(rounds[0]), rounds[1..], jobs)
  }
}

pub proof fn splits_rounds(progress: Progress, rounds: [List<Job>], at: Int) {
  require 0 <= at <= rounds.size, progress.allows(rounds)
  decreases at

  spec midway = progress.after(rounds[..at])
  claim progress.allows(rounds[..at])
    and midway.allows(rounds[at..])
    and midway.after(rounds[at..]) == progress.after(rounds)

  if at > 0 {
    splits_rounds(progress.after_round(rounds[0]), rounds[1..], at - 1)
  }
}

pub spec fn Progress.has_sources(self) -> Bool {
  every stage in @stages {
    if stage is :waiting(source) { source < @stages.size }
  }
}

pub proof fn waits_for_nodes(progress: Progress, rounds: [List<Job>]) {
  require progress.has_sources(), progress.allows(rounds)
  decreases rounds.size
  claim progress.after(rounds).has_sources()

  if not rounds.is_empty() {
    waits_for_nodes(progress.after_round(rounds[0]), rounds[1..])
  }
}

// A number that each of a node's jobs lowers, since a join always reaches further down the tree.
pub spec fn rank(node: Int, stage: Stage) -> Int {
  match stage {
    :untouched => node
    :waiting(source) => source
    :finished => -1
  }
}

pub spec fn Progress.waits_downward(self) -> Bool {
  every node, stage in @stages {
    if stage is :waiting(source) { source < node }
  }
}

proof fn job_lowers_rank(progress: Progress, job: Job) {
  require progress.waits_downward(), progress.is_ready(job)
  claim job.node() < progress.stages.size
    and rank(job.node(), job.stage()) < rank(job.node(), progress.stages[job.node()]) <= job.node()
}

proof fn round_lowers_ranks(progress: Progress, jobs: [Job]) {
  require progress.waits_downward(), progress.allows_round(jobs)

  spec next = progress.after_round(jobs)
  claim next.waits_downward()
  claim every node, stage in next.stages { rank(node, stage) <= rank(node, progress.stages[node]) }

  prove every job in jobs {
    job.node() < progress.stages.size
      and rank(job.node(), job.stage())
        < rank(job.node(), progress.stages[job.node()])
        <= job.node()
  }
}

proof fn later_job_lowers_rank(progress: Progress, rounds: [List<Job>], round: Int, job: Job) {
  require progress.waits_downward(), progress.allows(rounds)
  require 0 <= round < rounds.size, rounds[round].has(job)
  decreases round
  claim job.node() < progress.stages.size
    and rank(job.node(), job.stage()) < rank(job.node(), progress.stages[job.node()])

  if round == 0 {
    job_lowers_rank(progress, job)
  } else {
    round_lowers_ranks(progress, rounds[0])
    later_job_lowers_rank(progress.after_round(rounds[0]), rounds[1..], round - 1, job)
  }
}

// No two rounds take a node to the same stage.
pub proof fn never_repeats(
  progress: Progress,
  rounds: [List<Job>],
  early: Int,
  late: Int,
  first: Job,
  second: Job,
) {
  require progress.waits_downward(), progress.allows(rounds)
  require 0 <= early < late < rounds.size, rounds[early].has(first), rounds[late].has(second)
  decreases early
  claim first.node() != second.node() or first.stage() != second.stage()

  round_lowers_ranks(progress, rounds[0])
  next = progress.after_round(rounds[0])
  if early == 0 {
    later_job_lowers_rank(next, rounds[1..], late - 1, second)
  } else {
    never_repeats(next, rounds[1..], early - 1, late - 1, first, second)
  }
}
