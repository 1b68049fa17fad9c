// The package's promises about whole runs and updates, stated of the calls that a user makes.

import big { Integer }
import parallel
import ./algebra { is_fold, is_lawful }
import ./arithmetic { Arithmetic }
import ./max_plus { MaxPlus, Score }
import ./progress { job_count }
import ./run { has_one_round }
import ./treefold { Algebra, LiveOutcome, LiveTree, Outcome, Plan, Run, Tree, fold }

// The supplied operations need no condition about laws.
pub fn fold_arithmetic(tree: Tree<arithmetic.Operation>) -> List<Integer> {
  claim every values: List<Integer> {
    if is_fold(Arithmetic {}, tree.shape, tree.labels, values) { result == values }
  }

  proof arithmetic.obeys_the_laws()
  fold(Arithmetic {}, tree)
}

pub fn fold_max_plus(tree: Tree<max_plus.Operation>) -> List<Score> {
  claim every values: List<Score> {
    if is_fold(MaxPlus {}, tree.shape, tree.labels, values) { result == values }
  }

  proof max_plus.obeys_the_laws()
  fold(MaxPlus {}, tree)
}

// Any algebra's four functions, with the trait's defaults for the rest, as a user would write it.
pub data FourFunctions<A: Algebra> { algebra: A }

pub FourFunctions<A: Algebra> is Algebra {
  Label = A.Label
  Value = A.Value
  Waiting = A.Waiting

  fn evaluate(self, label: A.Label, children: [A.Value]) -> A.Value {
    @algebra.evaluate(label, children)
  }

  fn partial(self, label: A.Label, before: [A.Value], after: [A.Value]) -> A.Waiting {
    @algebra.partial(label, before, after)
  }

  fn compose(self, outer: A.Waiting, inner: A.Waiting) -> A.Waiting {
    @algebra.compose(outer, inner)
  }

  fn apply(self, waiting: A.Waiting, value: A.Value) -> A.Value { @algebra.apply(waiting, value) }
}

pub fn fold_four_functions<A: Algebra>(
  take algebra: FourFunctions<A>,
  tree: Tree<A.Label>,
) -> List<A.Value> {
  claim every values: List<A.Value> {
    if is_lawful(old algebra) and is_fold(old algebra, tree.shape, tree.labels, values) {
      identical(result, values)
    }
  }

  fold(algebra, tree)
}

// A caller runs each round's jobs in an order of their own, which may repeat some. If that leaves
// no job out, the round is accepted, and the run keeps to the ordinary fold's values.
pub fn run_in_any_order<A: Algebra>(edit run: Run<A>, order: [Size]) fails treefold.BadOutcomes {
  require not run.is_done(), order.all(index => index < run.jobs().size)
  claim succeeds == every index in 0..(old run).jobs().size { order.has(index) }
  claim every values: List<A.Value> {
    if (old run).leads_to(values) { run.leads_to(values) }
  }

  outcomes = parallel.map(order, index => run.work(index))
  prove every at, outcome in outcomes {
    outcome.index == order[at] and outcome.is_good(run.id(), run.jobs())
  }

  run.end_round(outcomes)
}

// A worker is late. It does a job now, but its outcome only comes back some rounds later, at any
// place among others. That round is always refused.
pub fn hand_back_late<A: Algebra>(
  edit run: Run<A>,
  index: Size,
  delay: Size,
  take others: List<Outcome<A>>,
  place: Size,
) fails treefold.BadOutcomes {
  require not run.is_done(), index < run.jobs().size, delay > 0, place <= others.size
  claim fails

  late = run.work(index)
  spec early = run
  for _ in 0..delay { run.run_round() }

  proof if not run.is_done() { has_one_round(early, run, late) }
  others.insert(place, late)
  run.end_round(others)
}

// An outcome goes astray, and reaches a run with another id at any place among others. The two runs
// may have any plans and labels, and be in any rounds. Nothing gets into the run that it reaches.
pub fn hand_to_another_run<A: Algebra>(
  maker: Run<A>,
  index: Size,
  edit run: Run<A>,
  take others: List<Outcome<A>>,
  place: Size,
) fails treefold.BadOutcomes {
  require not maker.is_done(), index < maker.jobs().size, not run.is_done(), place <= others.size
  claim if maker.id() != (old run).id() { fails and identical(run, old run) }

  others.insert(place, maker.work(index))
  run.end_round(others)
}

// What a caller may ask of a live tree next. Any of these may be refused.
pub type Request<Label: Owned> =
  | update(List<(Size, Label)>)
  | start(List<(Size, Label)>)
  | run_round
  // Does the jobs at these indexes, and hands back their outcomes.
  | by_hand(List<Size>)
  | call_off

// Whether one of the requests lists this label for this node.
pub spec fn is_given<Label: Owned>(requests: [Request<Label>], node: Int, label: Label) -> Bool {
  any request in requests {
    match request {
      :update(changes) | :start(changes) => any change in changes {
        change.0 == node and identical(change.1, label)
      }
      else => false
    }
  }
}

// Each node has the label that it had, or else one that a request gave it.
pub spec fn are_kept_or_given<Label: Owned>(
  labels: [Label],
  before: [Label],
  requests: [Request<Label>],
) -> Bool {
  labels.size == before.size and every node, label in labels {
    identical(label, before[node]) or is_given(requests, node, label)
  }
}

fn make_requests<A: Algebra>(edit live: LiveTree<A>, take requests: List<Request<A.Label>>) {
  claim live.comes_from(old live) and if (old live).is_sound() { live.is_sound() }
  claim if not (old live).is_updating() {
    are_kept_or_given(live.labels(), (old live).labels(), old requests)
  }

  for done, request in take requests {
    invariant if not (old live).is_updating() {
      are_kept_or_given(live.labels(), (old live).labels(), (old requests)[..done])
        and are_kept_or_given(live.next_labels(), (old live).labels(), (old requests)[..done])
    }

    match take request {
      :update(changes) => live.update(changes) catch _ {}
      :start(changes) => live.start_update(changes) catch _ {}
      :run_round => live.run_round()
      // allow(slow-guard): this function is only here to be proved.
      :by_hand(order) => update_in_any_order(edit live, order) catch _ {}
      :call_off => live.call_off() catch _ {}
    }
  }
}

// Makes a live tree with a caller's four functions, and reads it after any requests at all. The
// result has the live tree, each of its values, and then all of the values at once.
pub fn read_after_requests<A: Algebra>(
  take algebra: FourFunctions<A>,
  plan: Plan,
  take labels: List<A.Label>,
  take requests: List<Request<A.Label>>,
) -> (LiveTree<FourFunctions<A>>, List<A.Value>, List<A.Value>) {
  claim every values: List<A.Value> {
    if is_lawful(old algebra) and is_fold(old algebra, plan.shape, result.0.labels(), values) {
      identical(result.1, values) and identical(result.2, values)
    }
  }

  var live = LiveTree.new(algebra, plan, labels, id: 1)
  make_requests(edit live, requests)
  (one_by_one, all) = (parallel.filled_by(live.size(), node => live.value(node)), live.values())
  (live, one_by_one, all)
}

// A caller does the jobs of an update's round in an order of their own, which may repeat some. If
// that leaves no job out, the round is accepted.
pub fn update_in_any_order<A: Algebra>(edit live: LiveTree<A>, order: [Size])
    fails treefold.BadOutcomes {
  require order.all(index => index < live.jobs().size)
  claim succeeds == every index in 0..(old live).jobs().size { order.has(index) }
  claim live.comes_from(old live) and if (old live).is_sound() { live.is_sound() }
  claim if succeeds and (old live).is_updating() {
    live.is_a_round_past(old live)
  } else {
    identical(live, old live)
  }

  outcomes = parallel.map(order, index => live.work(index))
  prove every at, given in outcomes { given.outcome.index == order[at] and live.has_made(given) }
  live.end_round(outcomes)
}

// With no update under way, a caller has a round run. That returns, and changes nothing.
pub proof fn run_an_idle_round<A: Copy + Algebra of Copy>(live: LiveTree<A>) {
  require not live.is_updating()
  claim after_a_round(live) returns _ and identical(after_a_round(live), live)
}

// This lets the claim above make a call that edits, on a copy. A `claim never panics` on a plain
// call, as below, can't be proved for `run_round`: the prover counts the panics of its parallel
// loop even where that isn't reached.
pub fn after_a_round<A: Copy + Algebra of Copy>(live: LiveTree<A>) -> LiveTree<A> {
  var after = copy live
  after.run_round()
  after
}

// Or they hand back the outcomes of its jobs, of which there are none.
pub fn end_an_idle_round<A: Algebra>(edit live: LiveTree<A>) fails treefold.BadOutcomes {
  require not live.is_updating()
  claim never panics
  claim succeeds and identical(live, old live) and live.jobs().is_empty()

  live.end_round([])
}

// Any outcome at all is still refused then.
pub fn hand_back_when_idle<A: Algebra>(edit live: LiveTree<A>, take outcomes: List<LiveOutcome<A>>)
    fails treefold.BadOutcomes {
  require not live.is_updating()
  claim fails == not (old outcomes).is_empty() and identical(live, old live)

  live.end_round(outcomes)
}

// However deep the tree is, one new label is never refused, and takes few jobs.
pub fn start_one_change<A: Algebra>(edit live: LiveTree<A>, node: Size, take label: A.Label)
    fails treefold.BadUpdate {
  require not live.is_updating(), node < live.size()
  claim succeeds and live.is_updating()
  claim job_count(live.rounds_left()) <= 5 * live.size().bit_width()

  nodes: List<Size> = [node]
  changes: List<(Size, A.Label)> = [(node, label)]
  prove changes.all(change => nodes.has(change.0))
  live.start_update(changes)
}

// A worker is late. Its job's round ends without it, and after any further requests, its outcome
// comes back at any place among others. Nothing gets into the live tree.
pub fn hand_back_after_requests<A: Algebra>(
  edit live: LiveTree<A>,
  index: Size,
  take requests: List<Request<A.Label>>,
  take others: List<LiveOutcome<A>>,
  place: Size,
) fails treefold.BadOutcomes {
  require index < live.jobs().size, place <= others.size
  claim fails

  late = live.work(index)
  live.run_round()
  make_requests(edit live, requests)
  others.insert(place, late)
  live.end_round(others)
}

// A caller starts an update, and does some of its rounds, by hand in these orders or else with
// `run_round`. Unless that finishes it, they call it off, and get back every label and value.
pub fn start_and_call_off<A: Algebra>(
  edit live: LiveTree<A>,
  take changes: List<(Size, A.Label)>,
  orders: [List<Size>?],
) fails treefold.BadUpdate | treefold.NotUpdating {
  claim if succeeds {
    not live.is_updating() and identical(live.labels(), (old live).labels())
  }

  claim live.comes_from(old live) and if (old live).is_sound() { live.is_sound() }
  claim every values: List<A.Value> {
    if succeeds and (old live).folds_to(values) { live.folds_to(values) }
  }

  live.start_update(changes)
  for order in orders {
    invariant if live.is_updating() { identical(live.labels(), (old live).labels()) }

    if order is some(indexes) {
      // allow(slow-guard): this function is only here to be proved.
      update_in_any_order(edit live, indexes) catch _ {}
    } else {
      live.run_round()
    }
  }

  live.call_off()
}

// Whatever is asked after an update is called off, each node has the label that it had before that
// update, or one that's been given since.
pub fn call_off_and_go_on<A: Algebra>(
  edit live: LiveTree<A>,
  take changes: List<(Size, A.Label)>,
  orders: [List<Size>?],
  take requests: List<Request<A.Label>>,
) fails treefold.BadUpdate | treefold.NotUpdating {
  claim if succeeds {
    are_kept_or_given(live.labels(), (old live).labels(), old requests)
  }

  claim if (old live).is_sound() { live.is_sound() }

  start_and_call_off(edit live, changes, orders)
  make_requests(edit live, requests)
}

// The same as `hand_back_after_requests`, when the late worker's update was called off.
pub fn hand_back_after_calling_off<A: Algebra>(
  edit live: LiveTree<A>,
  index: Size,
  take requests: List<Request<A.Label>>,
  take others: List<LiveOutcome<A>>,
  place: Size,
) fails treefold.BadOutcomes | treefold.NotUpdating {
  require index < live.jobs().size, place <= others.size
  claim fails treefold.BadOutcomes(_)

  late = live.work(index)
  live.call_off()
  make_requests(edit live, requests)
  others.insert(place, late)
  live.end_round(others)
}

// The same as `hand_to_another_run`, for two live trees.
pub fn hand_to_another_live_tree<A: Algebra>(
  maker: LiveTree<A>,
  index: Size,
  edit live: LiveTree<A>,
  take others: List<LiveOutcome<A>>,
  place: Size,
) fails treefold.BadOutcomes {
  require index < maker.jobs().size, place <= others.size
  claim if maker.id() != (old live).id() { fails and identical(live, old live) }

  others.insert(place, maker.work(index))
  live.end_round(others)
}

// A caller copies a live tree under another id, and asks anything of each. Then an outcome of one
// reaches the other, at any place among others. Nothing gets in, whichever way it goes.
pub fn hand_between_copies<A: Copy + Algebra of Copy>(
  edit live: LiveTree<A>,
  id: Int,
  take requests: [List<Request<A.Label>>; 2],
  is_to_the_copy: Bool,
  index: Size,
  take others: List<LiveOutcome<A>>,
  place: Size,
) fails treefold.BadOutcomes {
  claim if id != (old live).id() { fails }

  var saved = live.copy_with_id(id)
  make_requests(edit live, requests[0])
  make_requests(edit saved, requests[1])
  if is_to_the_copy {
    hand_to_another_live_tree(live, index, edit saved, others, place)
  } else {
    hand_to_another_live_tree(saved, index, edit live, others, place)
  }
}
