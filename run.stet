// One evaluation of a plan, whose jobs the caller runs.

import parallel
import ./algebra {
  Algebra, evaluates_to, gives, is_fold, is_lawful, keeps_compose_law, keeps_partial_law,
}
import ./job { Job, Join }
import ./outcome { BadOutcomes, Outcome, Slot, are_complete, are_recorded, check_outcomes, record }
import ./plan { Plan }
import ./progress { Progress }
import ./shape { Shape }

// A run borrows its plan and its labels.
pub type Run<A: Algebra> {
  algebra: A,
  plan: read Plan,
  labels: [A.Label],
  slots: List<Slot<A>>,
  // How many rounds are over.
  pub readonly round: Size = 0,
}
  claim @slots.size == @labels.size == @plan.shape.size() and @round <= @plan.rounds.size
  claim every slot in @slots {
    if slot is :waiting(_, source) { source < @slots.size }
  }
  // The rounds that are left are sound from here, and finish every node.
  claim progress_of(@plan.shape, @slots).allows(@plan.rounds[@round..])
  claim progress_of(@plan.shape, @slots).after(@plan.rounds[@round..]).is_complete()

// `labels` has one label for each of the plan's nodes.
pub fn Run.new(take algebra: A, plan: Plan, labels: [A.Label]) -> Run<A> {
  require labels.size == plan.shape.size()
  claim every values: List<A.Value> {
    if is_lawful(old algebra) and is_fold(old algebra, plan.shape, labels, values) {
      result.leads_to(values)
    }
  }

  slots = List.filled_by(labels.size, _ => Slot<A>.untouched)
  prove progress_of(plan.shape, slots).stages == Progress.start(plan.shape).stages
  Run { algebra, plan, labels, slots }
}

pub fn Run.is_done(self) -> Bool { @round == @plan.rounds.size }

// The jobs of the current round.
pub fn Run.jobs(self) -> [Job] {
  require not @is_done()

  @plan.rounds[@round]
}

// Does the job at this index in `jobs()`. It only reads the run, so call it in any order, and from
// any number of threads.
pub fn Run.work(self, index: Size) -> Outcome<A> {
  require not @is_done(), index < @jobs().size
  claim result.index == index and result.is_for(@jobs())
  claim every values: List<A.Value> {
    if @leads_to(values) { @is_right(result, values) }
  }

  job = @jobs()[index]
  slot: Slot<A> = match job {
    :finish(node) => :finished(@final_value(node))
    :join(join) => :waiting(@joined_operation(join), join.source)
  }

  Outcome { index, node: job.node(), slot }
}

// Records the outcomes of all of this round's jobs, and moves on to the next round. They may come
// in any order, and a job may have been done twice. They have to come from this run: one from
// another run of the same plan looks just the same, and would bring that run's values with it.
pub fn Run.end_round(edit self, take outcomes: List<Outcome<A>>) fails BadOutcomes {
  require not @is_done()
  claim succeeds == are_complete(old outcomes, (old self).jobs())
  claim if fails {
    identical(self, old self)
  } else {
    @round == old @round + 1 and are_recorded(old @slots, old outcomes, @slots)
  }

  claim every values: List<A.Value> {
    if (old self).leads_to(values)
        and (old outcomes).all(outcome => (old self).is_right(outcome, values)) {
      @leads_to(values)
    }
  }

  check_outcomes(outcomes, @jobs())
  @advance(outcomes)
}

// Does the current round's jobs on all cores, and ends the round.
pub fn Run.run_round(edit self) {
  require not @is_done()
  claim @round == old @round + 1
  claim every values: List<A.Value> {
    if (old self).leads_to(values) { @leads_to(values) }
  }

  outcomes = parallel.filled_by(@jobs().size, index => @work(index))
  @advance(outcomes)
}

// Returns none until the node is finished. A root is finished before the reverse sweep starts.
pub fn Run.value(self, node: Size) -> read A.Value? {
  require node < @plan.shape.size()
  claim if @is_done() { result is not none }
  claim every values: List<A.Value> {
    if @leads_to(values) and result is some(value) { identical(value, values[node]) }
  }

  if @slots[node] is :finished(value) { value } else { none }
}

// Returns the values of all nodes, indexed by node.
pub fn Run.into_values(take self) -> List<A.Value> {
  require @is_done()
  claim never panics
  claim every values: List<A.Value> {
    if (old self).leads_to(values) { identical(result, values) }
  }

  var found = List<A.Value>()
  for node, slot in take @slots {
    invariant found.size == node and every at in 0..node {
      (old @slots)[at] is :finished(value) and identical(found[at], value)
    }

    :finished(value) = take slot else panic("a plan finishes every node")
    found.push(value)
  }

  found
}

fn Run.advance(edit self, take outcomes: List<Outcome<A>>) {
  proved require not @is_done() and are_complete(outcomes, @jobs())

  record(edit @slots, outcomes)
  prove progress_of(@plan.shape, @slots).stages
    == (old self).progress().after_round((old self).jobs()).stages
  prove @plan.rounds[@round..][1..] == @plan.rounds[@round + 1..]
  @round += 1
}

fn Run.final_value(self, node: Size) -> A.Value {
  proved require @progress().is_ready(:finish(node))
  claim every values: List<A.Value> {
    if @leads_to(values) { identical(result, values[node]) }
  }

  if @slots[node] is :waiting(operation, source) {
    @algebra.apply(operation, @input(source))
  } else {
    @algebra.evaluate(@labels[node], @inputs(@plan.shape.children(node)))
  }
}

fn Run.joined_operation(self, join: Join) -> A.Waiting {
  proved require @progress().is_ready(:join(join))
  claim every values: List<A.Value> {
    if @leads_to(values) {
      gives(@algebra, result, values[join.source], values[join.outer])
    }
  }

  outer = @operation(join.outer, join.inner)
  inner = @operation(join.inner, join.source)
  composed = @algebra.compose(outer, inner)
  prove every values: List<A.Value> {
    if @leads_to(values) {
      gives(@algebra, composed, values[join.source], values[join.outer])
    }
  } by {
    prove keeps_compose_law(@algebra, outer, inner, values[join.source])
  }

  composed
}

// What a node will do with the value of the one node that it awaits.
fn Run.operation(self, node: Size, awaited: Size) -> A.Waiting {
  proved require @progress().awaits_only(node, awaited)
  claim every values: List<A.Value> {
    if @leads_to(values) { gives(@algebra, result, values[awaited], values[node]) }
  }

  if @slots[node] is :waiting(operation, _) { return operation }

  children = @plan.shape.children(node)
  prove children.has(awaited)  // So the next line can't panic.
  gap = children.find(awaited) else panic("an untouched node awaits one of its children")
  (before, after) = (@inputs(children[..gap]), @inputs(children[gap + 1..]))
  partial = @algebra.partial(@labels[node], before, after)
  prove every values: List<A.Value> {
    if @leads_to(values) { gives(@algebra, partial, values[awaited], values[node]) }
  } by {
    all = children.map(child => values[child])
    prove identical(before, all[..gap]) and identical(after, all[gap + 1..])
    prove identical(all[gap], values[awaited])
    prove evaluates_to(@algebra, @labels[node], all, values[node])
    prove keeps_partial_law(@algebra, @labels[node], all, gap)
  }

  partial
}

fn Run.inputs(self, nodes: [Size]) -> List<A.Value> {
  proved require every node in nodes { node < @slots.size and @slots[node] is :finished(_) }
  claim every values: List<A.Value> {
    if @leads_to(values) { identical(result, nodes.map(node => values[node])) }
  }

  nodes.map(node => @input(node))
}

fn Run.input(self, node: Size) -> read A.Value {
  proved require node < @slots.size and @slots[node] is :finished(_)

  @value(node) else panic("a job's inputs are finished in earlier rounds")
}

spec fn Run.progress(self) -> Progress { progress_of(@plan.shape, @slots) }

// The algebra is lawful, these are the ordinary fold's values, and all that's known agrees with
// them.
pub spec fn Run.leads_to(self, values: [A.Value]) -> Bool {
  is_lawful(@algebra)
    and is_fold(@algebra, @plan.shape, @labels, values)
    and every node, slot in @slots { slot.agrees(@algebra, node, values) }
}

pub spec fn Run.is_right(self, outcome: Outcome<A>, values: [A.Value]) -> Bool {
  outcome.slot.agrees(@algebra, outcome.node, values)
}

spec fn progress_of<A: Algebra>(shape: Shape, slots: [Slot<A>]) -> Progress {
  Progress { shape, stages: slots.map(slot => slot.stage()) }
}
