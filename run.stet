// One evaluation of a plan, whose jobs the caller runs.

import ./algebra { Algebra, is_fold, is_lawful }
import ./block { BlockBits, usual_block_bits }
import ./board { Board }
import ./job { Job }
import ./known { Known, round_is_over }
import ./outcome {
  BadOutcomes, Outcome, Slot, are_complete, are_in_order, are_recorded, check_outcomes, is_fault,
}
import ./plan { Plan }
import ./progress { Progress, one_more_round }

// A run borrows its plan and its labels.
pub type Run<A: Algebra> {
  plan: read Plan,
  board: Board<A>,
  // How many rounds are over.
  pub readonly round: Size = 0,
}
  claim @board.slots().size == @board.labels.size == @plan.shape.size()
    and @round <= @plan.rounds.size
  claim every slot in @board.slots() {
    if slot is :waiting(_, source) { source < @board.labels.size }
  }
  // The rounds that are left are sound from here, and finish every node.
  claim @progress().allows(@plan.rounds[@round..])
  claim @progress().after(@plan.rounds[@round..]).is_complete()
  // Each node has got just as far as the rounds that are over have taken it.
  claim @progress() == Progress.start(@plan.shape).after(@plan.rounds[..@round])
  claim @board.shape == @plan.shape
    and @board.jobs == jobs_of(@plan, @round)
    and @board.is_at_start()

// `labels` has one label for each of the plan's nodes. `id` is any number that names this run. Give
// a different one to each run whose outcomes could be mixed up with this one's.
pub fn Run.new(take algebra: A, plan: Plan, labels: [A.Label], id: Int) -> Run<A> {
  require labels.size == plan.shape.size()
  claim result.id() == id
  claim every values: List<A.Value> {
    if is_lawful(old algebra) and is_fold(old algebra, plan.shape, labels, values) {
      result.leads_to(values)
    }
  }

  Run.with_blocks(algebra, plan, labels, id, usual_block_bits)
}

// With small blocks, tests can take every path on a small tree.
internal fn Run.with_blocks(
  take algebra: A,
  plan: Plan,
  labels: [A.Label],
  id: Int,
  block_bits: BlockBits,
) -> Run<A> {
  require labels.size == plan.shape.size()
  claim result.id() == id
  claim every values: List<A.Value> {
    if is_lawful(old algebra) and is_fold(old algebra, plan.shape, labels, values) {
      result.leads_to(values)
    }
  }

  var board = Board.new(algebra, plan.shape, labels, id, block_bits)
  board.start_round(jobs_of(plan, 0))
  prove board.known().progress().stages == Progress.start(plan.shape).stages

  Run { plan, board }
}

pub fn Run.is_done(self) -> Bool { @round == @plan.rounds.size }

// The jobs of the current round.
pub fn Run.jobs(self) -> [Job] {
  require not @is_done()

  @board.jobs
}

// Does the job at this index in `jobs()`. It only reads the run, so call it in any order, and from
// any number of threads.
pub inline fn Run.work(self, index: Size) -> Outcome<A> {
  require not @is_done(), index < @jobs().size
  claim result.index == index and result.is_good(@id(), @jobs())
  claim every values: List<A.Value> {
    if @leads_to(values) { @is_right(result, values) }
  }

  outcome = @board.work(index)
  proof unfold @board.known().vouches_for(outcome.node, outcome.slot)

  outcome
}

// Records the outcomes of all of this round's jobs, and moves on to the next round. They may come
// in any order, and a job may have been done twice. If any is from a run with another id or from
// another round, the first of those gives the reason for refusing. Runs with the same id aren't
// told apart, so one would bring its values into the other.
pub fn Run.end_round(edit self, take outcomes: List<Outcome<A>>) fails BadOutcomes {
  require not @is_done()
  claim @id() == (old self).id()
  claim succeeds == are_complete(old outcomes, @id(), (old self).jobs())
  claim if fails BadOutcomes(why) { is_fault(why, old outcomes, @id(), (old self).jobs()) }
  claim if fails {
    identical(self, old self)
  } else {
    @round == old @round + 1 and are_recorded((old @board).slots(), old outcomes, @board.slots())
  }

  claim every values: List<A.Value> {
    if (old self).leads_to(values)
        and (old outcomes).all(outcome => (old self).is_right(outcome, values)) {
      @leads_to(values)
    }
  }

  spec given = outcomes
  if are_in_order(outcomes, @board.run_id, @board.jobs) {
    @board.record_in_order(outcomes)
  } else {
    check_outcomes(outcomes, @board.run_id, @board.jobs)
    @board.record(outcomes)
  }

  proof records_round((old @board).known(), @id(), (old @board).jobs, given, @board.slots())
  proof is_past_round(@plan, @round, Known { ..@board.known(), slots: @board.slots() })
  @round += 1
  @board.start_round(jobs_of(@plan, @round))
}

// Does the current round's jobs on all cores, and ends the round.
pub fn Run.run_round(edit self) {
  require not @is_done()
  claim @round == old @round + 1 and @id() == (old self).id()
  claim every values: List<A.Value> {
    if (old self).leads_to(values) { @leads_to(values) }
  }

  @board.run_round()
  proof round_is_over((old @board).known(), (old @board).jobs, @board.slots())
  proof is_past_round(@plan, @round, Known { ..@board.known(), slots: @board.slots() })
  @round += 1
  @board.start_round(jobs_of(@plan, @round))
}

// Returns none until the node is finished. A root is finished before the reverse sweep starts.
pub fn Run.value(self, node: Size) -> read A.Value? {
  require node < @plan.shape.size()
  claim if @is_done() { result is not none }
  claim (result is not none)
    == (Progress.start(@plan.shape).after(@plan.rounds[..@round]).stages[node] is :finished)
  claim every values: List<A.Value> {
    if @leads_to(values) and result is some(value) { identical(value, values[node]) }
  }

  @board.value(node)
}

// Returns the values of all nodes, indexed by node.
pub fn Run.into_values(take self) -> List<A.Value> {
  require @is_done()
  claim never panics
  claim every values: List<A.Value> {
    if (old self).leads_to(values) { identical(result, values) }
  }

  @board.into_values()
}

// After the last round, there are none.
fn jobs_of(plan: Plan, round: Size) -> [Job] {
  if round < plan.rounds.size { plan.rounds[round][..] } else { [] }
}

pub spec fn Run.id(self) -> Int { @board.run_id }

spec fn Run.progress(self) -> Progress {
  Progress { shape: @plan.shape, stages: @board.slots().map(slot => slot.stage()) }
}

// The algebra is lawful, these are the ordinary fold's values, and all that's known agrees with
// them.
pub spec fn Run.leads_to(self, values: [A.Value]) -> Bool {
  is_lawful(@board.algebra)
    and is_fold(@board.algebra, @plan.shape, @board.labels, values)
    and every node, slot in @board.slots() { slot.agrees(@board.algebra, node, values) }
}

pub spec fn Run.is_right(self, outcome: Outcome<A>, values: [A.Value]) -> Bool {
  outcome.slot.agrees(@board.algebra, outcome.node, values)
}

// All that a Run claims of what it knows at the start of this round.
spec fn is_in_step<A: Algebra>(plan: Plan, round: Size, known: Known<A>) -> Bool {
  round <= plan.rounds.size
    and known.progress() == Progress.start(plan.shape).after(plan.rounds[..round])
    and known.progress().allows(plan.rounds[round..])
    and known.progress().after(plan.rounds[round..]).is_complete()
    and known.allows(jobs_of(plan, round))
    and every slot in known.slots {
      if slot is :waiting(_, source) { source < known.slots.size }
    }
}

proof fn is_at_round<A: Algebra>(plan: Plan, round: Size, known: Known<A>) {
  require round <= plan.rounds.size,
    known.progress() == Progress.start(plan.shape).after(plan.rounds[..round])
  claim is_in_step(plan, round, known)

  progress.splits_rounds(Progress.start(plan.shape), plan.rounds, round)
  progress.waits_for_nodes(Progress.start(plan.shape), plan.rounds[..round])
  prove every node, slot in known.slots { known.progress().stages[node] == slot.stage() }
}

proof fn is_past_round<A: Algebra>(plan: Plan, round: Size, known: Known<A>) {
  require round < plan.rounds.size
  require known.progress()
    == Progress.start(plan.shape).after(plan.rounds[..round]).after_round(plan.rounds[round])
  claim is_in_step(plan, round + 1, known)

  one_more_round(Progress.start(plan.shape), plan.rounds[..round], plan.rounds[round])
  is_at_round(plan, round + 1, known)
}

proof fn records_round<A: Algebra>(
  known: Known<A>,
  run_id: Int,
  jobs: [Job],
  outcomes: [Outcome<A>],
  slots: [Slot<A>],
) {
  require known.allows(jobs),
    are_complete(outcomes, run_id, jobs),
    are_recorded(known.slots, outcomes, slots)

  spec after = Known { ..known, slots }
  claim after.progress() == known.progress().after_round(jobs)
  claim every values: List<A.Value> {
    if known.leads_to(values)
        and every outcome in outcomes { outcome.slot.agrees(known.algebra, outcome.node, values) } {
      after.leads_to(values)
    }
  }

  prove every index, job in jobs {
    any outcome in outcomes { outcome.index == index and outcome.node == job.node() }
  }
}

// An outcome that's for a job of one round is for no other round's.
internal proof fn has_one_round<A: Algebra>(early: Run<A>, late: Run<A>, outcome: Outcome<A>) {
  require early.plan == late.plan, early.round < late.round, not late.is_done()
  claim not (outcome.is_for(early.jobs()) and outcome.is_for(late.jobs()))

  if outcome.is_for(early.jobs()) and outcome.is_for(late.jobs()) {
    progress.never_repeats(
      Progress.start(late.plan.shape),
      late.plan.rounds,
      early.round,
      late.round,
      early.jobs()[outcome.index],
      late.jobs()[outcome.index],
    )
  }
}
