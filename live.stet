// A tree that keeps its values up to date as its labels change.
//
// An update changes the memo in place, so that its jobs read their inputs just as a run's do. It
// first sets aside all that it will replace, and until it's over, the caller's reads look there.

import ./algebra { Algebra }
import ./job { Job }
import ./live_outcome { LiveOutcome, for_round }
import ./memo { Memo }
import ./outcome { BadOutcomes, Outcome, Slot, check_outcomes }
import ./plan { Plan }
import ./wiring { Wiring, step_of }

// A live tree borrows its plan, and owns its labels.
pub type LiveTree<A: Algebra> {
  id: Int,
  memo: Memo<A>,
  // How many rounds are over, in all updates so far.
  round: Int = 0,
  // The rounds that are left of the update that's under way, starting with the current one.
  rounds: List<List<Job>> = [],
  // What that update replaces, by node and by step.
  old_labels: Map<Size, A.Label> = Map(),
  old_slots: Map<Size, Slot<A>> = Map(),
}

// Why an update couldn't start.
pub type BadUpdate =
  // The one before it still has rounds left.
  | under_way
  // This is the first node in the list that doesn't exist.
  | unknown(Size)

BadUpdate is Shown {
  fn text(self) -> LogLine {
    match self {
      :under_way => "another update is under way"
      :unknown(node) => "there is no node {node}"
    }
  }
}

// Evaluates the tree on all cores. `labels` has one label for each of the plan's nodes. `id` is any
// number that names this live tree. Give a different one to each whose outcomes could be mixed up
// with this one's.
pub fn LiveTree.new(
  take algebra: A,
  plan: Plan,
  take labels: List<A.Label>,
  id: Int,
) -> LiveTree<A> {
  require labels.size == plan.shape.size()

  LiveTree { id, memo: Memo.new(algebra, Wiring.new(plan), labels) }
}

// The number of nodes.
pub fn LiveTree.size(self) -> Size { @memo.labels.size }

pub fn LiveTree.label(self, node: Size) -> read A.Label {
  require node < @size()

  @old_labels.get(node) else @memo.labels[node]
}

// A root's value is just copied. Any other takes at most five of the algebra's calls for each
// binary digit of the number of nodes.
pub fn LiveTree.value(self, node: Size) -> A.Value {
  require node < @size()

  match @memo.wiring.steps[node].job {
    :finish(_) => @kept_value(node)
    // allow(may-not-terminate): a source stays for a later round, so this is under 140 calls deep.
    :join(join) => @recover(node, join.source, @value(join.source))
  }
}

// Returns the values of all nodes, indexed by node. Each takes one of the algebra's calls at most.
pub fn LiveTree.values(self) -> List<A.Value> {
  var values = List<A.Value>()
  values.reserve_exact(@size())
  for node, step in @memo.wiring.steps {
    values.push(match step.job {
      :finish(_) => @kept_value(node)
      :join(join) => @recover(node, join.source, values[join.source])
    })
  }

  values
}

// Gives these nodes these labels, and does each round's jobs on all cores.
pub fn LiveTree.update(edit self, take changes: List<(Size, A.Label)>) fails BadUpdate {
  @start_update(changes)
  while @is_updating() { @run_round() }
}

// Starts to give these nodes these labels. If a node is listed twice, the later label wins. Reads
// give the old labels and values until the last round ends.
pub fn LiveTree.start_update(edit self, take changes: List<(Size, A.Label)>) fails BadUpdate {
  if @is_updating() { fail :under_way }
  if changes.first_where(change => change.0 >= @size()) is some(bad) { fail :unknown(bad.0) }

  for (node, label) in take changes {
    old_label = @memo.relabel(node, label)
    if not @old_labels.has(node) { _ = @old_labels.put(node, old_label) }
  }

  @rounds = @memo.wiring.rounds_for(@old_labels.keys())
  for jobs in @rounds {
    for job in jobs { @old_slots.put(step_of(job), @memo.slot(step_of(job))) }
  }
}

pub fn LiveTree.is_updating(self) -> Bool { not @rounds.is_empty() }

// The jobs of the current round. There are none unless an update is under way.
pub fn LiveTree.jobs(self) -> [Job] {
  if @is_updating() { @rounds[0][..] } else { [] }
}

// Does the job at this index in `jobs()`, with three of the algebra's calls at most. It only reads
// the live tree, so call it in any order, and from any number of threads.
pub fn LiveTree.work(self, index: Size) -> LiveOutcome<A> {
  require index < @jobs().size

  job = @jobs()[index]
  outcome = Outcome { run_id: @id, index, node: job.node(), slot: @memo.work(job) }
  LiveOutcome { round: @round, outcome }
}

// Records the outcomes of all of this round's jobs, and moves on, by the rules of `Run.end_round`.
// An outcome of an earlier update is from another round, even if no update is under way now.
pub fn LiveTree.end_round(edit self, take outcomes: List<LiveOutcome<A>>) fails BadOutcomes {
  require @is_updating() or not outcomes.is_empty()

  plain = for_round(outcomes, @round)
  check_outcomes(plain, @id, @jobs())
  @memo.record(@rounds[0], plain)
  @next_round()
}

// Does the current round's jobs on all cores, and ends the round.
pub fn LiveTree.run_round(edit self) {
  require @is_updating()

  @memo.run_round(@rounds[0])
  @next_round()
}

fn LiveTree.next_round(edit self) {
  @round += 1
  _ = @rounds.remove(0)
  if @rounds.is_empty() {
    // New maps give back a large update's memory, which cleared ones would keep.
    @old_labels = Map()
    @old_slots = Map()
  }
}

// The value of a node that a join skipped. It isn't kept, since one label can change all of those.
fn LiveTree.recover(self, node: Size, source: Size, source_value: A.Value) -> A.Value {
  if @memo.wiring.steps[node].last_join is some(last) {
    return @memo.algebra.apply_packed(@kept_operation(last), source_value)
  }

  children = @memo.wiring.shape.children(node)
    .map(child => if child == source { copy source_value } else { copy @kept_value(child) })
  @memo.algebra.evaluate(@label(node), children)
}

// These two are what a step had made before any update that's under way.
inline fn LiveTree.kept_value(self, step: Size) -> read A.Value {
  if @old_slots.get(step) is some(:finished(value)) { value } else { @memo.value(step) }
}

inline fn LiveTree.kept_operation(self, step: Size) -> read A.Packed {
  if @old_slots.get(step) is some(:waiting(operation, _)) {
    operation
  } else {
    @memo.operation(step)
  }
}
