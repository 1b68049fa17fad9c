// What a job makes, and how a round's outcomes are checked and recorded.

import ./algebra { Algebra }
import ./job { Job, Stage }
import ./parts { holds_below }

// What's known about a node so far.
internal type Slot<A: Algebra> =
  | untouched
  // The node's value is this operation of another node's value.
  | waiting(A.Packed, Size)
  | finished(A.Value)

// The result of one job, to be handed back to the run that it came from.
pub type Outcome<A: Algebra> {
  internal run_id: Int,
  internal index: Size,
  internal node: Size,
  internal slot: Slot<A>,
}

// Why a round couldn't be ended.
pub type BadOutcomes =
  // The job with this index has no outcome.
  | missing(Size)
  // An outcome has this run's id, but isn't for one of this round's jobs.
  | from_another_round
  // An outcome was made by a run with another id.
  | from_another_run

BadOutcomes is Shown {
  fn text(self) -> LogLine {
    match self {
      :missing(index) => "job {index} of this round has no outcome"
      :from_another_round => "an outcome isn't from this round"
      :from_another_run => "an outcome is from another run"
    }
  }
}

internal fn Slot.stage(self) -> Stage {
  match self {
    :untouched => :untouched
    :waiting(_, source) => :waiting(source)
    :finished(_) => :finished
  }
}

// A plan takes a node to each stage only once, so this tells one round's outcomes from another's.
internal fn Outcome.is_for(self, jobs: [Job]) -> Bool {
  jobs.get(@index) is some(job) and job.node() == @node and job.stage() == @slot.stage()
}

// Whether the run with this id can take the outcome, in the round that has these jobs.
internal fn Outcome.is_good(self, run_id: Int, jobs: [Job]) -> Bool {
  @run_id == run_id and @is_for(jobs)
}

// Whether there's just one good outcome for each job, in the same order. It's checked on all cores.
internal fn are_in_order<A: Algebra>(outcomes: [Outcome<A>], run_id: Int, jobs: [Job]) -> Bool {
  claim result
    == (outcomes.size == jobs.size
      and every at, outcome in outcomes { outcome.index == at and outcome.is_good(run_id, jobs) })

  outcomes.size == jobs.size
    and holds_below(
      jobs.size,
      at => outcomes[at].index == at and outcomes[at].is_good(run_id, jobs),
    )
}

internal fn check_outcomes<A: Algebra>(outcomes: [Outcome<A>], run_id: Int, jobs: [Job])
    fails BadOutcomes {
  claim succeeds == are_complete(outcomes, run_id, jobs)
  claim if fails BadOutcomes(why) { is_fault(why, outcomes, run_id, jobs) }

  var is_present = List.filled(jobs.size, false)
  for done, outcome in outcomes {
    invariant every index, present in is_present {
      present == outcomes[..done].any(earlier => earlier.index == index)
    }

    if outcome.run_id != run_id { fail :from_another_run }
    if not outcome.is_for(jobs) { fail :from_another_round }
    is_present[outcome.index] = true
  }

  if is_present.find(false) is some(index) { fail :missing(index) }
}

// Each job has an outcome, and each outcome is from this run and for one of the jobs.
internal spec fn are_complete<A: Algebra>(
  outcomes: [Outcome<A>],
  run_id: Int,
  jobs: [Job],
) -> Bool {
  outcomes.all(outcome => outcome.is_good(run_id, jobs))
    and every index in 0..jobs.size { outcomes.any(outcome => outcome.index == index) }
}

// Whether this is what's wrong with the first bad outcome, or if none is bad, a job that has none.
internal spec fn is_fault<A: Algebra>(
  why: BadOutcomes,
  outcomes: [Outcome<A>],
  run_id: Int,
  jobs: [Job],
) -> Bool {
  first_bad = outcomes.find_where(outcome => not outcome.is_good(run_id, jobs))
  match why {
    :missing(index) =>
      first_bad is none and index < jobs.size and outcomes.all(outcome => outcome.index != index)
    :from_another_round => first_bad is some(at) and outcomes[at].run_id == run_id
    :from_another_run => first_bad is some(at) and outcomes[at].run_id != run_id
  }
}

// A node that has an outcome takes its slot from one, and the others are left alone.
internal spec fn are_recorded<A: Algebra>(
  before: [Slot<A>],
  outcomes: [Outcome<A>],
  after: [Slot<A>],
) -> Bool {
  after.size == before.size
    and every node, slot in after { is_recorded(outcomes, node, before[node], slot) }
}

internal spec fn is_recorded<A: Algebra>(
  outcomes: [Outcome<A>],
  node: Int,
  before: Slot<A>,
  after: Slot<A>,
) -> Bool {
  if has_node(outcomes, node) { has_slot(outcomes, node, after) } else { identical(after, before) }
}

internal spec fn has_node<A: Algebra>(outcomes: [Outcome<A>], node: Int) -> Bool {
  any outcome in outcomes { outcome.node == node }
}

internal spec fn has_slot<A: Algebra>(outcomes: [Outcome<A>], node: Int, slot: Slot<A>) -> Bool {
  any outcome in outcomes { outcome.node == node and identical(slot, outcome.slot) }
}

// A job never leaves its node untouched.
internal spec fn are_news<A: Algebra>(outcomes: [Outcome<A>]) -> Bool {
  every outcome in outcomes { outcome.slot is not :untouched }
}

// Whether the slot says only what's true of a node, if the nodes have these values.
internal spec fn Slot.agrees(self, algebra: A, node: Int, values: [A.Value]) -> Bool {
  0 <= node < values.size and match self {
    :untouched => true
    :waiting(operation, source) =>
      source < values.size and algebra.gives(operation.unpacked(), values[source], values[node])
    :finished(value) => identical(value, values[node])
  }
}
