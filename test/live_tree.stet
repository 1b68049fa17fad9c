// Keeps large trees up to date on real threads, which the other tests don't get. It compares the
// values with `fold`'s, and fails if small updates, or calling them off, take time in proportion to
// the tree. An argument sets the number of nodes in the trees that are timed.

import parallel
import random
import treefold { LiveTree, Plan, Tree }
import treefold/arithmetic { Arithmetic }
import treefold/max_plus { MaxPlus, Operation }
import /support/programs { size_argument }

// Does the jobs by hand, and returns how many there were.
fn relabel(edit live: LiveTree<Arithmetic>, node: Size, label: arithmetic.Operation) -> Int {
  var jobs = 0
  live.start_update([(node, label)])
  while live.is_updating() {
    jobs += live.jobs().size
    live.end_round(parallel.filled_by(live.jobs().size, index => live.work(index)))
  }

  jobs
}

// Returns the tree and its root.
fn spine() -> (Tree<arithmetic.Operation>, Size) {
  var tree = Tree<arithmetic.Operation>.new(), root = tree.add(:add(1))
  for _ in 1..1_000_000 { root = tree.add(:add(1), [root]) }
  (tree, root)
}

fn follows_a_spine() -> Bool {
  (tree, root) = spine()
  plan = Plan.new(tree.shape)
  var live = LiveTree.new(Arithmetic {}, plan, tree.labels, id: 1)
  var answers: List<Text> = ["{live.value(499_999)} {live.value(root)}"]
  changes: List<(Size, arithmetic.Operation)> = [
    (500_000, :multiply(0)),
    (0, :add(101)),
    (500_000, :add(1)),
  ]
  for (node, label) in changes {
    if relabel(edit live, node, label) > 100 { return false }
    answers.push("{live.value(499_999)} {live.value(root)}")
  }

  answers == ["500000 1000000", "500000 499999", "500100 499999", "500100 1000100"]
}

fn calls_off_on_a_spine() -> Bool {
  (tree, root) = spine()
  plan = Plan.new(tree.shape)
  var live = LiveTree.new(Arithmetic {}, plan, tree.labels, id: 1)
  started = Clock.monotonic()
  for _ in 0..1000 {
    live.start_update([(500_000, :multiply(0))])
    live.run_round()
    live.call_off()
  }

  took = Clock.monotonic() - started
  Console.print("a spine: 1,000 updates started and called off {took}")
  live.update([(0, :add(101))])
  "{live.value(499_999)} {live.value(root)}" == "500100 1000100" and took < 500ms
}

// Each stage starts once the one before it has ended and its own part has come.
fn assembly_line(size: Size) -> Tree<Operation> {
  var tree = Tree<Operation>.new(), end = tree.add(:plus(0))
  for stage in 0..size / 3 {
    end = tree.add(:plus(3), [tree.add(:max, [end, tree.add(:plus(2 * stage))])])
  }

  tree
}

// Each node hangs below a random earlier one.
fn bush(size: Size, edit rng: random.Rng) -> Tree<Operation> {
  parents = List<Size?>.filled_by(size, row => if row == 0 { none } else { Size(rng.below(row)) })
  Tree<Operation>.from_parents(List.filled_by(size, _ => any_label(edit rng)), parents).0
}

fn any_label(edit rng: random.Rng) -> Operation {
  if rng.below(3) == 0 { :max } else { :plus(rng.below(2001) - 1000) }
}

fn agrees_with_fold(live: LiveTree<MaxPlus>, plan: Plan, labels: [Operation]) -> Bool {
  var tree = Tree<Operation>.new()
  for node, label in labels { _ = tree.add(label, plan.shape.children(node)) }
  expected = treefold.fold(MaxPlus {}, tree)
  parallel.filled_by(live.size(), node => copy live.label(node)) == labels
    and parallel.filled_by(live.size(), node => live.value(node)) == expected
    and live.values() == expected
}

// Asks for the root after each of a thousand small updates, and then changes most of the labels.
// Before that, it calls off another update that's as large.
fn keeps_up(name: Str, tree: Tree<Operation>, edit rng: random.Rng) -> Bool {
  (plan, size) = (Plan.new(tree.shape), tree.shape.size())
  started = Clock.monotonic()
  var live = LiveTree.new(MaxPlus {}, plan, tree.labels, id: 1)
  made = Clock.monotonic()

  small = List.filled_by(1000, _ => (Size(rng.below(size)), any_label(edit rng)))
  var roots = List<max_plus.Score>()
  for change in small {
    live.update([change])
    roots.push(live.value(size - 1))
  }

  asked = Clock.monotonic()
  values = live.values()
  read = Clock.monotonic()

  var labels = copy tree.labels
  for (node, label) in small { labels[node] = label }
  live.start_update(List.filled_by(2 * size, _ => (Size(rng.below(size)), any_label(edit rng))))
  for _ in 0..3 { live.run_round() }
  unwanted = Clock.monotonic()
  live.call_off()
  called_off = Clock.monotonic()

  large = List.filled_by(2 * size, _ => (Size(rng.below(size)), any_label(edit rng)))
  live.start_update(large)
  for _ in 0..3 { live.run_round() }
  was_right = roots.last() == values.last() and agrees_with_fold(live, plan, labels)
  while live.is_updating() { live.run_round() }
  for (node, label) in large { labels[node] = label }

  Console.print("{name} of {size} nodes: new {made - started}, 1,000 questions {asked - made}")
  Console.print("  all values {read - asked}, calling off a large update {called_off - unwanted}")
  was_right and agrees_with_fold(live, plan, labels) and asked - made < 1s
}

fn main() -> u8 {
  size = size_argument(1_000_000, least: 1000) else return 2
  var rng = random.new(1)
  if not follows_a_spine()
      or not calls_off_on_a_spine()
      or not keeps_up("an assembly line", assembly_line(size), edit rng)
      or not keeps_up("a bush", bush(size, edit rng), edit rng) {
    Log.line("a value differs, or updates took too long")
    return 1
  }

  0
}
