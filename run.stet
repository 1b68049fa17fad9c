// One evaluation of a plan, whose jobs the caller runs.

import parallel
import ./algebra { Algebra }
import ./job { Job, Join }
import ./plan { Plan }

// What's known about a node so far.
type Slot<A: Algebra> =
  | untouched
  // The node's value is this operation of another node's value.
  | waiting(A.Waiting, Size)
  | finished(A.Value)

// The result of one job, to be handed back to the run that it came from.
pub type Outcome<A: Algebra> { round: Size, index: Size, slot: Slot<A> }

// Why a round couldn't be ended.
pub type BadOutcomes =
  // The job with this index has no outcome.
  | missing(Size)
  | from_another_round

BadOutcomes is Shown {
  fn text(self) -> LogLine {
    match self {
      :missing(index) => "job {index} of this round has no outcome"
      :from_another_round => "an outcome isn't from this round"
    }
  }
}

// A run borrows its plan and its labels.
pub type Run<A: Algebra> {
  algebra: A,
  plan: read Plan,
  labels: [A.Label],
  slots: List<Slot<A>>,
  // How many rounds are over.
  pub readonly round: Size = 0,
}

// `labels` has one label for each of the plan's nodes.
pub fn Run.new(take algebra: A, plan: Plan, labels: [A.Label]) -> Run<A> {
  require labels.size == plan.shape.size()

  Run { algebra, plan, labels, slots: List.filled_by(labels.size, _ => Slot<A>.untouched) }
}

pub fn Run.is_done(self) -> Bool { @round == @plan.rounds.size }

// The jobs of the current round.
pub fn Run.jobs(self) -> [Job] {
  require not @is_done()

  @plan.rounds[@round]
}

// Does the job at this index in `jobs()`. It only reads the run, so call it in any order, and from
// any number of threads.
pub fn Run.work(self, index: Size) -> Outcome<A> {
  require not @is_done(), index < @jobs().size

  slot: Slot<A> = match @jobs()[index] {
    :finish(node) => :finished(@final_value(node))
    :join(Join { outer, inner, source }) =>
      :waiting(@algebra.compose(@operation(outer, inner), @operation(inner, source)), source)
  }

  Outcome { round: @round, index, slot }
}

// Records the outcomes of all of this round's jobs, and moves on to the next round. They may come
// in any order, and a job may have been done twice.
pub fn Run.end_round(edit self, take outcomes: List<Outcome<A>>) fails BadOutcomes {
  require not @is_done()

  jobs = @plan.rounds[@round]
  var is_present = List.filled(jobs.size, false)
  for outcome in outcomes {
    if outcome.round != @round or outcome.index >= jobs.size { fail :from_another_round }
    is_present[outcome.index] = true
  }

  if is_present.find(false) is some(index) { fail :missing(index) }

  for outcome in take outcomes { @slots[jobs[outcome.index].node()] = outcome.slot }
  @round += 1
}

// Does the current round's jobs on all cores, and ends the round.
pub fn Run.run_round(edit self) {
  require not @is_done()

  outcomes = parallel.filled_by(@jobs().size, index => @work(index))
  @end_round(outcomes) catch _ { panic("every job of this round was just done") }
}

// Returns none until the node is finished. A root is finished before the reverse sweep starts.
pub fn Run.value(self, node: Size) -> read A.Value? {
  require node < @plan.shape.size()

  if @slots[node] is :finished(value) { value } else { none }
}

// Returns the values of all nodes, indexed by node.
pub fn Run.into_values(take self) -> List<A.Value> {
  require @is_done()

  var values = List<A.Value>()
  for slot in take @slots {
    :finished(value) = take slot else panic("a plan finishes every node")
    values.push(value)
  }

  values
}

fn Run.final_value(self, node: Size) -> A.Value {
  if @slots[node] is :waiting(operation, source) {
    @algebra.apply(operation, @input(source))
  } else {
    @algebra.evaluate(@labels[node], @inputs(@plan.shape.children(node)))
  }
}

// What a node will do with the value of the one node that it awaits.
fn Run.operation(self, node: Size, awaited: Size) -> A.Waiting {
  if @slots[node] is :waiting(operation, _) { return operation }

  children = @plan.shape.children(node)
  gap = children.find(awaited) else panic("an untouched node awaits one of its children")
  @algebra.partial(@labels[node], @inputs(children[..gap]), @inputs(children[gap + 1..]))
}

fn Run.inputs(self, nodes: [Size]) -> List<A.Value> { nodes.map(node => @input(node)) }

fn Run.input(self, node: Size) -> read A.Value {
  @value(node) else panic("a job's inputs are finished in earlier rounds")
}
