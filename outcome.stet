// What a job makes, and how a round's outcomes are checked and recorded.

import ./algebra { Algebra }
import ./job { Job, Stage }
import ./parts { holds_below }

// What's known about a node so far.
internal type Slot<A: Algebra> =
  | untouched
  // The node's value is this operation of another node's value.
  | waiting(A.Packed, Size)
  | finished(A.Value)

// The result of one job, to be handed back to the run that it came from.
pub type Outcome<A: Algebra> { internal index: Size, internal node: Size, internal slot: Slot<A> }

// Why a round couldn't be ended.
pub type BadOutcomes =
  // The job with this index has no outcome.
  | missing(Size)
  | from_another_round

BadOutcomes is Shown {
  fn text(self) -> LogLine {
    match self {
      :missing(index) => "job {index} of this round has no outcome"
      :from_another_round => "an outcome isn't from this round"
    }
  }
}

internal fn Slot.stage(self) -> Stage {
  match self {
    :untouched => :untouched
    :waiting(_, source) => :waiting(source)
    :finished(_) => :finished
  }
}

// A plan takes a node to each stage only once, so this tells one round's outcomes from another's.
internal fn Outcome.is_for(self, jobs: [Job]) -> Bool {
  jobs.get(@index) is some(job) and job.node() == @node and job.stage() == @slot.stage()
}

// Whether there's just one outcome for each job, in the same order. It's checked on all cores.
internal fn are_in_order<A: Algebra>(outcomes: [Outcome<A>], jobs: [Job]) -> Bool {
  claim result
    == (outcomes.size == jobs.size
      and every at, outcome in outcomes { outcome.index == at and outcome.is_for(jobs) })

  outcomes.size == jobs.size
    and holds_below(jobs.size, at => outcomes[at].index == at and outcomes[at].is_for(jobs))
}

internal fn check_outcomes<A: Algebra>(outcomes: [Outcome<A>], jobs: [Job]) fails BadOutcomes {
  claim succeeds == are_complete(outcomes, jobs)
  claim if fails BadOutcomes(why) { is_fault(why, outcomes, jobs) }

  var is_present = List.filled(jobs.size, false)
  for done, outcome in outcomes {
    invariant every index, present in is_present {
      present == outcomes[..done].any(earlier => earlier.index == index)
    }

    if not outcome.is_for(jobs) { fail :from_another_round }
    is_present[outcome.index] = true
  }

  if is_present.find(false) is some(index) { fail :missing(index) }
}

// Each job has an outcome, and each outcome is for one of the jobs.
internal spec fn are_complete<A: Algebra>(outcomes: [Outcome<A>], jobs: [Job]) -> Bool {
  outcomes.all(outcome => outcome.is_for(jobs))
    and every index in 0..jobs.size { outcomes.any(outcome => outcome.index == index) }
}

// Whether this is really wrong with the outcomes.
internal spec fn is_fault<A: Algebra>(
  why: BadOutcomes,
  outcomes: [Outcome<A>],
  jobs: [Job],
) -> Bool {
  match why {
    :missing(index) => index < jobs.size and outcomes.all(outcome => outcome.index != index)
    :from_another_round => outcomes.any(outcome => not outcome.is_for(jobs))
  }
}

// A node that has an outcome takes its slot from one, and the others are left alone.
internal spec fn are_recorded<A: Algebra>(
  before: [Slot<A>],
  outcomes: [Outcome<A>],
  after: [Slot<A>],
) -> Bool {
  after.size == before.size
    and every node, slot in after { is_recorded(outcomes, node, before[node], slot) }
}

internal spec fn is_recorded<A: Algebra>(
  outcomes: [Outcome<A>],
  node: Int,
  before: Slot<A>,
  after: Slot<A>,
) -> Bool {
  if has_node(outcomes, node) {
    comes_from(outcomes, node, after)
  } else {
    identical(after, before)
  }
}

internal spec fn has_node<A: Algebra>(outcomes: [Outcome<A>], node: Int) -> Bool {
  any outcome in outcomes { outcome.node == node }
}

internal spec fn comes_from<A: Algebra>(outcomes: [Outcome<A>], node: Int, slot: Slot<A>) -> Bool {
  any outcome in outcomes { outcome.node == node and identical(slot, outcome.slot) }
}

// A job never leaves its node untouched.
internal spec fn are_news<A: Algebra>(outcomes: [Outcome<A>]) -> Bool {
  every outcome in outcomes { outcome.slot is not :untouched }
}

// Whether the slot says only what's true of a node, if the nodes have these values.
internal spec fn Slot.agrees(self, algebra: A, node: Int, values: [A.Value]) -> Bool {
  0 <= node < values.size and match self {
    :untouched => true
    :waiting(operation, source) =>
      source < values.size and algebra.gives(operation.unpacked(), values[source], values[node])
    :finished(value) => identical(value, values[node])
  }
}
