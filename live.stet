// A tree that keeps its values up to date as its labels change.
//
// An update changes the memo in place, so that its jobs read their inputs just as a run's do. It
// first sets aside all that it will replace, and until it's over, the caller's reads look there.
// Calling it off puts all of that back.

part proofs/live

import ./algebra { Algebra, is_fold, is_lawful }
import ./job { Job }
import ./live_outcome { LiveOutcome, as_of, for_round }
import ./memo { Memo }
import ./outcome { BadOutcomes, Outcome, Slot, are_complete, check_outcomes, is_fault }
import ./plan { Plan }
import ./progress { job_count }
import ./shape { Shape }
import ./snapshot { Snapshot, ends_round, is_all_right, starts_rounds }
import ./wiring { Wiring, is_wired, step_of }

// A live tree borrows its plan, and owns its labels.
pub type LiveTree<A: Algebra> {
  id: Int,
  memo: Memo<A>,
  // How many rounds have ended or been called off, in all updates so far.
  round: Int = 0,
  // The rounds that are left of the update that's under way, starting with the current one.
  rounds: List<List<Job>> = [],
  // What that update replaces, by node and by step.
  old_labels: Map<Size, A.Label> = Map(),
  old_slots: Map<Size, Slot<A>> = Map(),
}
  claim @memo.wiring.are_rounds(@rounds)
  claim if @rounds.is_empty() { @old_labels.is_empty() and @old_slots.is_empty() }
  claim every jobs in @rounds {
    every job in jobs { @old_slots.has(step_of(job)) }
  }
  claim every step, slot in @old_slots { @memo.can_hold(step, slot) }
  claim every pub method { @comes_from(old self) }

// Why an update couldn't start.
pub type BadUpdate =
  // The one before it still has rounds left.
  | under_way
  // This is the first node in the list that doesn't exist.
  | unknown(Size)

BadUpdate is Shown {
  fn text(self) -> LogLine {
    match self {
      :under_way => "another update is under way"
      :unknown(node) => "there is no node {node}"
    }
  }
}

// Why there was no update to call off.
pub data NotUpdating {}

NotUpdating is Shown {
  fn text(self) -> LogLine { "no update is under way" }
}

// Evaluates the tree on all cores. `labels` has one label for each of the plan's nodes. `id` is any
// number that names this live tree. Give a different one to each whose outcomes could be mixed up
// with this one's.
pub fn LiveTree.new(
  take algebra: A,
  plan: Plan,
  take labels: List<A.Label>,
  id: Int,
) -> LiveTree<A> {
  require labels.size == plan.shape.size()
  claim result.id() == id and identical(result.algebra(), algebra) and result.shape() == plan.shape
  claim identical(result.labels(), labels) and not result.is_updating() and result.is_sound()

  live = LiveTree { id, memo: Memo.new(algebra, Wiring.new(plan), labels) }
  proof shows_the_memo(live)
  live
}

// Returns a copy that has this id, and the same labels, values and update under way. If the id is
// new, neither takes the other's outcomes. The original stays as it is, and can still be used:
// `take` only keeps the copy from borrowing it.
pub fn LiveTree.copy_with_id(take self, id: Int) -> LiveTree<A> {
  claim identical(result, LiveTree { ..self, id })
  claim result.id() == id and identical(result.algebra(), @algebra()) and result.shape() == @shape()
  claim identical(result.labels(), @labels()) and identical(result.next_labels(), @next_labels())
  claim result.rounds_left() == @rounds_left() and result.is_sound() == @is_sound()

  LiveTree { ..take self, id }
}

// The number of nodes.
pub fn LiveTree.size(self) -> Size {
  claim result == @shape().size()

  @memo.labels.size
}

pub fn LiveTree.label(self, node: Size) -> read A.Label {
  require node < @size()
  claim identical(result, @labels()[node])

  @old_labels.get(node) else @memo.labels[node]
}

// A root's value is just copied. Any other takes at most five of the algebra's calls for each
// binary digit of the number of nodes.
pub fn LiveTree.value(self, node: Size) -> A.Value {
  require node < @size()
  claim every values: List<A.Value> {
    if @is_sound() and @folds_to(values) { identical(result, values[node]) }
  }

  proof has_the_values(self)
  prove is_wired(@memo.wiring.shape, @memo.wiring.steps, node)
  match @memo.wiring.steps[node].job {
    :finish(_) => @kept_value(node)
    // allow(may-not-terminate): a source stays for a later round, so this is under 140 calls deep.
    :join(join) => @recover(node, join.source, @value(join.source))
  }
}

// Returns the values of all nodes, indexed by node. Each takes one of the algebra's calls at most.
pub fn LiveTree.values(self) -> List<A.Value> {
  claim every expected: List<A.Value> {
    if @is_sound() and @folds_to(expected) { identical(result, expected) }
  }

  proof has_the_values(self)
  var values = List<A.Value>()
  values.reserve_exact(@size())
  for node, step in @memo.wiring.steps {
    invariant values.size == node and every expected: List<A.Value> {
      if @is_sound() and @folds_to(expected) { identical(values, expected[..node]) }
    }

    values.push(match step.job {
      :finish(_) => @kept_value(node)
      :join(join) => @recover(node, join.source, values[join.source])
    })
  }

  values
}

// Gives these nodes these labels, and does each round's jobs on all cores.
pub fn LiveTree.update(edit self, take changes: List<(Size, A.Label)>) fails BadUpdate {
  claim succeeds == (old self).can_start(old changes)
  claim if fails BadUpdate(why) { (old self).is_fault(why, old changes) }
  claim if fails {
    identical(self, old self)
  } else {
    not @is_updating() and identical(@labels(), relabeled((old self).labels(), old changes))
  }

  claim if (old self).is_sound() { @is_sound() }

  @start_update(changes)
  while @is_updating() {
    decreases @rounds.size

    @run_round()
  }

  proof shows_the_memo(self)
}

// Starts to give these nodes these labels. If a node is listed twice, the later label wins. Reads
// give the old labels and values until the last round ends.
pub fn LiveTree.start_update(edit self, take changes: List<(Size, A.Label)>) fails BadUpdate {
  spec limit = 5 * (old self).size().bit_width()
  claim succeeds == (old self).can_start(old changes)
  claim if fails BadUpdate(why) { (old self).is_fault(why, old changes) }
  claim if fails { identical(self, old self) }
  claim identical(@labels(), (old self).labels()) and @round == old @round
  claim if (old self).is_sound() { @is_sound() }
  claim if succeeds {
    identical(@next_labels(), relabeled(@labels(), old changes))
      and @is_updating() == not (old changes).is_empty()
  }

  // The limit is for each node that's changed, however often it's listed.
  claim every nodes: List<Size> {
    if succeeds and (old changes).all(change => nodes.has(change.0)) {
      job_count(@rounds_left()) <= min(limit * nodes.size, @size())
    }
  }

  if @is_updating() { fail :under_way }
  if changes.first_where(change => change.0 >= @size()) is some(bad) { fail :unknown(bad.0) }

  spec given = changes
  @old_labels = relabel(edit @memo, changes)
  changed = @old_labels.keys()
  @rounds = @memo.wiring.rounds_for(changed)
  @old_slots = slots_of(@memo, @rounds)

  proof {
    keeps_what_it_showed(old self, self, given)
    counts_nodes_once(@old_labels, given, job_count(@rounds), limit)
  }
}

// Returns the labels that these nodes had.
fn relabel<A: Algebra>(
  edit memo: Memo<A>,
  take changes: List<(Size, A.Label)>,
) -> Map<Size, A.Label> {
  spec before = (old memo).snapshot()
  claim identical(memo.snapshot(), Snapshot {
    ..before,
    labels: relabeled(before.labels, old changes),
  })

  claim has_old_labels(result, before.labels, memo.labels, old changes)

  var old_labels = Map<Size, A.Label>()
  for done, (node, label) in take changes {
    invariant has_old_labels(old_labels, before.labels, memo.labels, (old changes)[..done])

    old_label = memo.relabel(node, label)
    if not old_labels.has(node) { _ = old_labels.put(node, old_label) }
  }

  old_labels
}

// Copies what these rounds' steps last made.
fn slots_of<A: Algebra>(memo: Memo<A>, rounds: [List<Job>]) -> Map<Size, Slot<A>> {
  claim has_old_slots(result, memo, rounds) and if rounds.is_empty() { result.is_empty() }

  var slots = Map<Size, Slot<A>>()
  for round, jobs in rounds {
    for done, job in jobs {
      invariant has_old_slots(slots, memo, rounds[..round])
        and every earlier in jobs[..done] { slots.has(step_of(earlier)) }

      slots.put(step_of(job), memo.slot(step_of(job)))
    }
  }

  slots
}

pub fn LiveTree.is_updating(self) -> Bool {
  claim result == not @rounds_left().is_empty()

  not @rounds.is_empty()
}

// The jobs of the current round. There are none unless an update is under way.
pub fn LiveTree.jobs(self) -> [Job] {
  claim if @is_updating() { result == @rounds_left()[0] } else { result.is_empty() }

  if @is_updating() { @rounds[0][..] } else { [] }
}

// Does the job at this index in `jobs()`, with three of the algebra's calls at most. It only reads
// the live tree, so call it in any order, and from any number of threads.
pub fn LiveTree.work(self, index: Size) -> LiveOutcome<A> {
  require index < @jobs().size
  claim @has_made(result) and result.outcome.index == index

  job = @jobs()[index]
  outcome = Outcome { run_id: @id, index, node: job.node(), slot: @memo.work(job) }
  LiveOutcome { round: @round, outcome }
}

// Records the outcomes of all of this round's jobs, and moves on, by the rules of `Run.end_round`.
// An outcome of an earlier update is from another round. With no update under way there are no
// jobs, so any outcome is refused, and an empty list changes nothing.
pub fn LiveTree.end_round(edit self, take outcomes: List<LiveOutcome<A>>) fails BadOutcomes {
  spec judged = as_of(old outcomes, old @round)
  claim succeeds == are_complete(judged, @id, (old self).jobs())
  claim if fails BadOutcomes(why) { is_fault(why, judged, @id, (old self).jobs()) }
  claim if succeeds and (old self).is_updating() {
    @is_a_round_past(old self)
  } else {
    identical(self, old self)
  }

  claim if (old self).is_sound() and (old outcomes).all(outcome => (old self).has_made(outcome)) {
    @is_sound()
  }

  plain = for_round(outcomes, @round)
  check_outcomes(plain, @id, @jobs())
  if not @is_updating() { return }

  @memo.record(@rounds[0], plain)
  prove if (old outcomes).all(outcome => (old self).has_made(outcome)) {
    (old @memo).snapshot().has_done(@rounds[0], @memo.snapshot().slots)
  } by {
    prove (old @memo).snapshot().has_made(@rounds[0], judged)
    prove every index in 0..@rounds[0].size { judged.any(outcome => outcome.index == index) }
  }

  @next_round(proof_only(old self))
}

// Does the current round's jobs on all cores, and ends the round. With no update under way, it does
// nothing.
pub fn LiveTree.run_round(edit self) {
  claim if (old self).is_updating() {
    @is_a_round_past(old self)
  } else {
    identical(self, old self)
  }

  claim if (old self).is_sound() { @is_sound() }

  if not @is_updating() { return }

  @memo.run_round(@rounds[0])
  @next_round(proof_only(old self))
}

// `before` is the live tree before the round's outcomes were recorded.
fn LiveTree.next_round(edit self, before: ProofOnly<LiveTree<A>>) {
  spec was = before.memo.snapshot()
  proved require @is_updating() and identical(self, LiveTree { ..before, memo: @memo })
  proved require was.changes_only(@rounds[0], @memo.snapshot())
  claim @is_a_round_past(before) and @id == old @id and identical(@memo, old @memo)
  claim if before.is_sound() and was.has_done(before.rounds[0], @memo.snapshot().slots) {
    @is_sound()
  }

  proof ends_round(was, @memo.snapshot(), @rounds)
  prove identical(@shown(), before.shown())
  @round += 1
  _ = @rounds.remove(0)
  if @rounds.is_empty() {
    // New maps give back a large update's memory, which cleared ones would keep.
    @old_labels = Map()
    @old_slots = Map()
  }

  proof shows_the_memo(self)
}

// Drops the update that's under way, however many of its rounds have ended, and calls none of the
// algebra's functions. The outcomes of its jobs are then from another round.
pub fn LiveTree.call_off(edit self) fails NotUpdating {
  claim succeeds == (old self).is_updating()
  claim if fails { identical(self, old self) } else { @round > old @round }
  claim not @is_updating() and identical(@labels(), (old self).labels())
  claim identical(@next_labels(), @labels())
  claim if (old self).is_sound() { @is_sound() }

  if not @is_updating() { fail NotUpdating {} }

  // The next update may have the same jobs, and mustn't take the outcomes of this one's.
  @round += 1
  @rounds = []
  restore(edit @memo, replace(edit @old_labels, Map()), replace(edit @old_slots, Map()))

  proof shows_the_memo(self)
  prove identical(@shown(), (old self).shown())
}

fn restore<A: Algebra>(
  edit memo: Memo<A>,
  take labels: Map<Size, A.Label>,
  take slots: Map<Size, Slot<A>>,
) {
  spec before = (old memo).snapshot()
  proved require every step, slot in slots { memo.can_hold(step, slot) }
  claim identical(memo.snapshot(), Snapshot {
    ..before,
    labels: overlaid(before.labels, old labels),
    slots: overlaid(before.slots, old slots),
  })

  for done, (node, label) in take labels.into_list() {
    invariant is_partly_overlaid(before.labels, old labels, done, memo.labels)

    _ = memo.relabel(node, label)
  }

  for done, (step, slot) in take slots.into_list() {
    invariant is_partly_overlaid(before.slots, old slots, done, memo.snapshot().slots)

    memo.put_back(step, slot)
  }
}

// The value of a node that a join skipped. It isn't kept, since one label can change all of those.
fn LiveTree.recover(self, node: Size, source: Size, source_value: A.Value) -> A.Value {
  proved require node < @size()
    and @memo.wiring.steps[node].job is :join(join)
    and join.source == source
  claim every values: List<A.Value> {
    if @has_kept(values) and identical(source_value, values[source]) {
      identical(result, values[node])
    }
  }

  prove is_wired(@memo.wiring.shape, @memo.wiring.steps, node)
  if @memo.wiring.steps[node].last_join is some(last) {
    return @memo.algebra.apply_packed(@kept_operation(last), source_value)
  }

  children = @memo.wiring.shape.children(node)
    .map(child => if child == source { copy source_value } else { copy @kept_value(child) })
  prove every values: List<A.Value> {
    if @has_kept(values) and identical(source_value, values[source]) {
      identical(children, @shape().children(node).map(child => values[child]))
    }
  }

  @memo.algebra.evaluate(@label(node), children)
}

// These two are what a step had made before any update that's under way.
inline fn LiveTree.kept_value(self, step: Size) -> read A.Value {
  claim every values: List<A.Value> {
    if @has_kept(values) and step < @size() and @memo.wiring.steps[step].job is :finish(_) {
      identical(result, values[step])
    }
  }

  if @old_slots.get(step) is some(:finished(value)) { value } else { @memo.value(step) }
}

inline fn LiveTree.kept_operation(self, step: Size) -> read A.Packed {
  if @old_slots.get(step) is some(:waiting(operation, _)) {
    operation
  } else {
    @memo.operation(step)
  }
}

pub spec fn LiveTree.id(self) -> Int { @id }

// It's `inline` for importers: otherwise the prover can't tell that this copy of an algebra that
// holds a function acts as the original does. See proofs/algebra.stet.
pub inline spec fn LiveTree.algebra(self) -> A { @memo.algebra }

pub spec fn LiveTree.shape(self) -> Shape { @memo.wiring.shape }

// The labels that `label` gives now.
pub spec fn LiveTree.labels(self) -> List<A.Label> {
  range_list(0, @size()).map(node => @old_labels.get(node) else @memo.labels[node])
}

// The labels that it will give once any update is over.
pub spec fn LiveTree.next_labels(self) -> List<A.Label> { @memo.labels }

pub spec fn LiveTree.rounds_left(self) -> List<List<Job>> {
  claim result.size <= 5 * @size().bit_width() and every jobs in result { not jobs.is_empty() }

  @rounds
}

// The algebra is lawful, and these are the ordinary fold's values for the labels that `label`
// gives.
pub spec fn LiveTree.folds_to(self, values: [A.Value]) -> Bool {
  is_lawful(@algebra()) and is_fold(@algebra(), @shape(), @labels(), values)
}

// All that reads look at is up to date, and so is all that an update won't redo. A live tree only
// stops being sound if it takes an outcome that another one with the same id has made.
pub spec fn LiveTree.is_sound(self) -> Bool {
  @shown().is_settled([]) and @memo.snapshot().is_settled(@rounds)
}

// Whether `work` could have returned this outcome in the current round.
pub spec fn LiveTree.has_made(self, given: LiveOutcome<A>) -> Bool {
  given.round == @round
    and given.outcome.is_good(@id, @jobs())
    and @memo.snapshot().is_up_to_date(step_of(@jobs()[given.outcome.index]), given.outcome.slot)
}

// It has the same id, algebra and shape, and hasn't gone back to an earlier round.
pub spec fn LiveTree.comes_from(self, before: LiveTree<A>) -> Bool {
  @id == before.id
    and identical(@algebra(), before.algebra())
    and @shape() == before.shape()
    and @round >= before.round
}

// The labels all change when the last round ends, and not before.
pub spec fn LiveTree.is_a_round_past(self, before: LiveTree<A>) -> Bool {
  before.is_updating()
    and @round == before.round + 1
    and @rounds_left() == before.rounds_left()[1..]
    and identical(@next_labels(), before.next_labels())
    and identical(@labels(), if @is_updating() { before.labels() } else { before.next_labels() })
}

pub spec fn LiveTree.can_start(self, changes: [(Size, A.Label)]) -> Bool {
  not @is_updating() and every change in changes { change.0 < @size() }
}

pub spec fn LiveTree.is_fault(self, why: BadUpdate, changes: [(Size, A.Label)]) -> Bool {
  match why {
    :under_way => @is_updating()
    :unknown(node) => not @is_updating()
      and changes.find_where(change => change.0 >= @size()) is some(at)
      and changes[at].0 == node
  }
}

// The labels after each of these changes in turn.
pub spec fn relabeled<Label: Owned>(labels: [Label], changes: [(Size, Label)]) -> List<Label> {
  claim result.size == labels.size
  claim every node, label in result {
    identical(label, labels[node])
      or any change in changes { change.0 == node and identical(change.1, label) }
  }

  (node, label) = changes.last() else return labels
  earlier = relabeled(labels, changes[..changes.size - 1])
  if node < labels.size { earlier.with_item_at(node, label) } else { earlier }
}
