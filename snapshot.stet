// What it means for a live tree's steps to be up to date. Only claims use this module.
//
// It isn't enough that what a step made fits today's values, since an update doesn't redo a join
// when just its source changes. It has to follow from the step's own inputs, whatever the rest are.

import ./algebra { Algebra, evaluates_to, is_fold, is_lawful }
import ./job { Job }
import ./outcome { Outcome, Slot }
import ./wiring { Wiring, step_of }

// `slots` has what each step last made.
internal spec data Snapshot<A: Algebra> {
  algebra: A,
  wiring: Wiring,
  labels: List<A.Label>,
  slots: List<Slot<A>>,
}

internal spec fn Snapshot.size(self) -> Int { @wiring.steps.size }

internal spec fn Snapshot.is_whole(self) -> Bool { @labels.size == @slots.size == @size() }

// Whether the step should make this slot, if the nodes have these values.
internal spec fn Snapshot.is_right(self, step: Int, slot: Slot<A>, values: [A.Value]) -> Bool {
  0 <= step < @size()
    and slot.stage() == @wiring.steps[step].job.stage()
    and slot.agrees(@algebra, @wiring.steps[step].job.node(), values)
}

// Whether the node's value is what its label makes of its children's.
internal spec fn Snapshot.is_folded_at(self, node: Int, values: [A.Value]) -> Bool {
  0 <= node < @size()
    and values.size == @labels.size == @size()
    and evaluates_to(
      @algebra,
      @labels[node],
      @wiring.shape.children(node).map(child => values[child]),
      values[node],
    )
}

// The algebra is lawful, and these values fit the labels and the slots that the step reads.
internal spec fn Snapshot.fits_inputs(self, step: Int, values: [A.Value]) -> Bool {
  is_lawful(@algebra)
    and @is_whole()
    and values.size == @size()
    and (every node in 0..@size() {
      if @wiring.steps[node].label_reader == step { @is_folded_at(node, values) }
    })
    and every input in 0..@size() {
      if @wiring.steps[input].reader is some(reader) and reader == step {
        @is_right(input, @slots[input], values)
      }
    }
}

// Whether the slot is right for the step, if its inputs are.
internal spec fn Snapshot.is_up_to_date(self, step: Int, slot: Slot<A>) -> Bool {
  opaque

  every values: List<A.Value> {
    if @fits_inputs(step, values) { @is_right(step, slot, values) }
  }
}

// Each step is up to date with its inputs, unless one of these rounds will redo it.
internal spec fn Snapshot.is_settled(self, rounds: [List<Job>]) -> Bool {
  opaque

  @is_whole() and every step in 0..@size() {
    @wiring.is_due(rounds, step) or @is_up_to_date(step, @slots[step])
  }
}

// `after` has new slots for these jobs, and is otherwise the same.
internal spec fn Snapshot.changes_only(self, jobs: [Job], after: Snapshot<A>) -> Bool {
  identical(after, Snapshot { ..self, slots: after.slots })
    and after.slots.size == @slots.size
    and every step, slot in after.slots {
      @wiring.is_in(jobs, step) or identical(slot, @slots[step])
    }
}

internal spec fn Snapshot.has_done(self, jobs: [Job], slots: [Slot<A>]) -> Bool {
  every job in jobs {
    step_of(job) < slots.size and @is_up_to_date(step_of(job), slots[step_of(job)])
  }
}

// Whether each outcome is what its job would make now.
internal spec fn Snapshot.has_made(self, jobs: [Job], outcomes: [Outcome<A>]) -> Bool {
  every outcome in outcomes {
    outcome.index < jobs.size and @is_up_to_date(step_of(jobs[outcome.index]), outcome.slot)
  }
}

internal spec fn Snapshot.has_recorded(
  self,
  jobs: [Job],
  outcomes: [Outcome<A>],
  slots: [Slot<A>],
) -> Bool {
  every outcome in outcomes {
    outcome.index < jobs.size and {
      step = step_of(jobs[outcome.index])
      step < slots.size and @is_up_to_date(step, slots[step])
    }
  }
}

// The algebra is lawful, and these are the ordinary fold's values.
internal spec fn Snapshot.folds_to(self, values: [A.Value]) -> Bool {
  is_lawful(@algebra) and is_fold(@algebra, @wiring.shape, @labels, values)
}

// This is only needed for a small algebra that holds a function, as proofs/algebra.stet explains.
proof fn settles_alike<A: Algebra>(a: Snapshot<A>, b: Snapshot<A>, rounds: [List<Job>]) {
  about a.is_settled(rounds), b.is_settled(rounds)
  claim if identical(a, b) and a.is_settled(rounds) { b.is_settled(rounds) }
}

// A step stays up to date for as long as its inputs stay the same.
proof fn stays_up_to_date<A: Algebra>(
  before: Snapshot<A>,
  after: Snapshot<A>,
  step: Int,
  slot: Slot<A>,
) {
  require before.is_whole(), after.is_whole(), before.is_up_to_date(step, slot)
  require identical(after.algebra, before.algebra), after.wiring == before.wiring
  require every node, own in before.wiring.steps {
    (own.label_reader != step or identical(after.labels[node], before.labels[node]))
      and if own.reader is some(reader) and reader == step {
        identical(after.slots[node], before.slots[node])
      }
  }

  claim after.is_up_to_date(step, slot)

  unfold before.is_up_to_date(step, slot)
  unfold after.is_up_to_date(step, slot)

  // Any values that fit the step's inputs now did so before.
  prove every values: List<A.Value> {
    if after.fits_inputs(step, values) { before.fits_inputs(step, values) }
  }
}

// New labels unsettle only the steps that read them.
internal proof fn starts_rounds<A: Algebra>(
  before: Snapshot<A>,
  after: Snapshot<A>,
  rounds: [List<Job>],
) {
  require before.is_whole(),
    after.is_whole(),
    identical(after, Snapshot { ..before, labels: after.labels })
  require every node, own in before.wiring.steps {
    before.wiring.is_due(rounds, own.label_reader)
      or identical(after.labels[node], before.labels[node])
  }

  claim if before.is_settled([]) { after.is_settled(rounds) }

  prove every step in 0..after.size() {
    if before.is_settled([]) and not after.wiring.is_due(rounds, step) {
      after.is_up_to_date(step, after.slots[step])
    }
  } by {
    stays_up_to_date(before, after, step, before.slots[step])
  }
}

// A round unsettles only the steps that read what it makes, and later rounds have those.
internal proof fn ends_round<A: Algebra>(
  before: Snapshot<A>,
  after: Snapshot<A>,
  rounds: [List<Job>],
) {
  require before.wiring.are_rounds(rounds),
    not rounds.is_empty(),
    before.changes_only(rounds[0], after)
  claim before.wiring.are_rounds(rounds[1..])
  claim if before.is_settled(rounds) and before.has_done(rounds[0], after.slots) {
    after.is_settled(rounds[1..])
  }

  unfold before.is_settled(rounds)
  prove every step in 0..after.size() {
    if before.is_settled(rounds)
        and before.has_done(rounds[0], after.slots)
        and not after.wiring.is_due(rounds[1..], step) {
      after.is_up_to_date(step, after.slots[step])
    }
  } by {
    stays_up_to_date(before, after, step, after.slots[step])
  }
}

// With no round left, each step has what the ordinary fold would have it make.
internal proof fn is_all_right<A: Algebra>(snapshot: Snapshot<A>, values: [A.Value], rounds: Int) {
  require snapshot.is_settled([]), snapshot.folds_to(values), 0 <= rounds
  decreases rounds
  claim every step, own in snapshot.wiring.steps {
    if own.round < rounds { snapshot.is_right(step, snapshot.slots[step], values) }
  }

  if rounds == 0 { return }

  is_all_right(snapshot, values, rounds - 1)
  prove every step, own in snapshot.wiring.steps {
    if own.round < rounds { snapshot.is_right(step, snapshot.slots[step], values) }
  } by {
    unfold snapshot.is_up_to_date(step, snapshot.slots[step])
  }
}
