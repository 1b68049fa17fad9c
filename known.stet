// What a run knew when a round started, and what the round may add. Only claims use this module.

import ./algebra { Algebra, is_fold, is_lawful }
import ./job { Job }
import ./outcome { Outcome, Slot }
import ./progress { Progress }
import ./shape { Shape }

internal spec data Known<A: Algebra> {
  algebra: A,
  shape: Shape,
  labels: List<A.Label>,
  slots: List<Slot<A>>,
}

internal spec fn Known.progress(self) -> Progress {
  Progress { shape: @shape, stages: @slots.map(slot => slot.stage()) }
}

// The algebra is lawful, these are the ordinary fold's values, and all that's known agrees with
// them.
internal spec fn Known.leads_to(self, values: [A.Value]) -> Bool {
  is_lawful(@algebra)
    and is_fold(@algebra, @shape, @labels, values)
    and every node, slot in @slots { slot.agrees(@algebra, node, values) }
}

// Whether this slot is right, if what was known is.
internal spec fn Known.vouches_for(self, node: Int, slot: Slot<A>) -> Bool {
  opaque

  every values: List<A.Value> {
    if @leads_to(values) { slot.agrees(@algebra, node, values) }
  }
}

// Whether one of the jobs would give the node this slot.
internal spec fn Known.is_made(self, jobs: [Job], node: Int, slot: Slot<A>) -> Bool {
  opaque

  claim if result { slot is not :untouched }

  @vouches_for(node, slot)
    and any job in jobs { job.node() == node and slot.stage() == job.stage() }
}

internal spec fn Known.is_outcome(self, jobs: [Job], index: Int, outcome: Outcome<A>) -> Bool {
  0 <= index < jobs.size
    and outcome.node == jobs[index].node()
    and @is_made(jobs, outcome.node, outcome.slot)
}

// The round may start here, and `slots` has changed nothing but by some of its jobs.
internal spec fn Known.is_midway(self, jobs: [Job], slots: [Slot<A>]) -> Bool {
  @allows(jobs)
    and slots.size == @slots.size
    and every node, slot in slots { identical(slot, @slots[node]) or @is_made(jobs, node, slot) }
}

internal spec fn Known.allows(self, jobs: [Job]) -> Bool {
  opaque

  claim if result {
    @slots.size == @shape.size() and every job in jobs { job.node() < @slots.size }
  }

  claim if result { jobs.all_distinct(job => job.node()) }

  @slots.size == @shape.size() and @progress().allows_round(jobs)
}

internal spec fn Known.has_done(self, jobs: [Job], index: Int, slots: [Slot<A>]) -> Bool {
  0 <= index < jobs.size
    and jobs[index].node() < slots.size
    and @is_made(jobs, jobs[index].node(), slots[jobs[index].node()])
}

internal spec fn Known.has_left(self, jobs: [Job], index: Int, slots: [Slot<A>]) -> Bool {
  0 <= index < jobs.size
    and jobs[index].node() < slots.size == @slots.size
    and identical(slots[jobs[index].node()], @slots[jobs[index].node()])
}

internal spec fn Known.is_over(self, jobs: [Job], slots: [Slot<A>]) -> Bool {
  @is_midway(jobs, slots) and every index in 0..jobs.size { @has_done(jobs, index, slots) }
}

// No job changes a finished node, or one that another job joins to.
internal proof fn is_left_alone<A: Algebra>(
  known: Known<A>,
  jobs: [Job],
  node: Int,
  slot: Slot<A>,
) {
  require known.allows(jobs), known.is_made(jobs, node, slot)
  claim 0 <= node < known.slots.size and known.slots[node] is not :finished(_)
  claim every job in jobs {
    if job is :join(join) { join.inner != node }
  }
}

internal proof fn job_is_ready<A: Algebra>(known: Known<A>, jobs: [Job], index: Int) {
  require known.allows(jobs), 0 <= index < jobs.size
  claim known.progress().is_ready(jobs[index])
}

internal proof fn makes<A: Algebra>(known: Known<A>, jobs: [Job], index: Int, slot: Slot<A>) {
  require 0 <= index < jobs.size,
    slot.stage() == jobs[index].stage(),
    known.vouches_for(jobs[index].node(), slot)
  claim known.is_made(jobs, jobs[index].node(), slot)
}

// What a whole round leaves.
internal proof fn round_is_over<A: Algebra>(known: Known<A>, jobs: [Job], slots: [Slot<A>]) {
  require known.is_over(jobs, slots)

  spec after = Known { ..known, slots }
  claim after.progress() == known.progress().after_round(jobs)
  claim every values: List<A.Value> {
    if known.leads_to(values) { after.leads_to(values) }
  } by {
    prove every node, slot in slots { slot.agrees(known.algebra, node, values) } by {
      unfold known.is_made(jobs, node, slot)
      unfold known.vouches_for(node, slot)
    }
  }

  next = known.progress().after_round(jobs)
  prove every node, slot in slots { slot.stage() == next.stages[node] }
}
