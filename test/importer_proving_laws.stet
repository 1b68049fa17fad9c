// An importer that proves its own operations lawful, and so can claim the plain fold's values with
// no condition about laws. slow/importer.sh releases it as a project.

import treefold { Algebra, LiveTree, Plan, Run, Tree }
import treefold/algebra { is_fold, is_lawful }

// A part has to be rebuilt if it has changed, or if any part below it has to be.
data Rebuild {}

Rebuild is Algebra {
  Label = Bool
  Value = Bool
  Waiting = Bool

  fn evaluate(self, changed: Bool, children: [Bool]) -> Bool { changed or children.has(true) }

  fn partial(self, changed: Bool, before: [Bool], after: [Bool]) -> Bool {
    changed or before.has(true) or after.has(true)
  }

  fn compose(self, outer: Bool, inner: Bool) -> Bool { outer or inner }

  fn apply(self, waiting: Bool, value: Bool) -> Bool { waiting or value }
}

proof fn obeys_the_laws() { claim is_lawful(Rebuild {}) }

fn in_one_call(tree: Tree<Bool>) -> List<Bool> {
  claim every values: List<Bool> {
    if is_fold(Rebuild {}, tree.shape, tree.labels, values) { result == values }
  }

  proof obeys_the_laws()  // The claim of `fold` holds only for lawful operations.
  treefold.fold(Rebuild {}, tree)
}

fn job_by_job(tree: Tree<Bool>) -> List<Bool> {
  claim every values: List<Bool> {
    if succeeds and is_fold(Rebuild {}, tree.shape, tree.labels, values) { result == values }
  }

  proof obeys_the_laws()
  plan = Plan.new(tree.shape)
  var run = Run.new(Rebuild {}, plan, tree.labels, id: 1)
  while not run.is_done() {
    invariant every values: List<Bool> {
      if is_fold(Rebuild {}, tree.shape, tree.labels, values) { run.leads_to(values) }
    }

    outcomes = List.filled_by(run.jobs().size, index => run.work(index))
    run.end_round(outcomes)
  }

  run.into_values()
}

// Starts with no change anywhere, and then gives each node its label.
fn kept_live(tree: Tree<Bool>) -> (List<Bool>, List<Bool>) {
  claim every values: List<Bool> {
    if succeeds and is_fold(Rebuild {}, tree.shape, result.0, values) { result.1 == values }
  }

  proof obeys_the_laws()
  plan = Plan.new(tree.shape)
  var live = LiveTree.new(Rebuild {}, plan, List.filled(tree.labels.size, false), id: 1)
  live.start_update(List.filled_by(live.size(), node => (Size(node), tree.labels[node])))
  while live.is_updating() {
    invariant live.is_sound() and live.shape() == tree.shape

    outcomes = List.filled_by(live.jobs().size, index => live.work(index))
    live.end_round(outcomes)
  }

  labels = List.filled_by(live.size(), node => copy live.label(node))
  prove labels == live.labels()
  (labels, live.values())
}

fn from_table(changes: [Bool], parents: [Size?]) -> (Tree<Bool>, List<Size>) {
  claim if succeeds {
    every row, node in result.1 { result.0.labels[node] == changes[row] }
  }

  Tree<Bool>.from_parents(changes, parents)
}

fn main() -> u8 {
  (tree, nodes) = from_table([false, false, false, true], [none, 0, 0, 2])
  for values in [in_one_call(tree), job_by_job(tree), kept_live(tree).1] {
    if nodes.map(node => values[node]) != [true, false, true, true] { return 1 }
  }

  0
}
