// Times `fold` against running the jobs by hand, with operations of the caller's own that are
// costly at just a few nodes in a row. It does the same for making a live tree, and for an update.
// It exits with 1 if one is much slower, or its values differ. It takes a few minutes, and needs an
// idle machine.
//
//     stet build bench/costly.stet -o tmp/costly && tmp/costly

import parallel
import random
import treefold { Algebra, LiveTree, Plan, Run, Tree }
import /support/programs { wrapping_sum }

const costly_nodes = 1000

// This many steps take about 1.5 ms.
const costly_steps = 1_000_000

// A node's value is its weight plus its children's values. Its label is how many steps it takes to
// work out the weight.
data Weights {}

// A node's own weight is put off, so that `compose` and `apply` can be costly too.
data Unweighed { steps: Size, rest: u64 }

Weights is Algebra {
  Label = Size
  Value = u64
  Waiting = Unweighed

  fn evaluate(self, steps: Size, children: [u64]) -> u64 { weight(steps) +% wrapping_sum(children) }

  fn partial(self, steps: Size, before: [u64], after: [u64]) -> Unweighed {
    Unweighed { steps, rest: wrapping_sum(before) +% wrapping_sum(after) }
  }

  fn compose(self, outer: Unweighed, inner: Unweighed) -> Unweighed {
    Unweighed { ..outer, rest: outer.rest +% weight(inner.steps) +% inner.rest }
  }

  fn apply(self, waiting: Unweighed, value: u64) -> u64 {
    weight(waiting.steps) +% waiting.rest +% value
  }
}

fn weight(steps: Size) -> u64 {
  var bits: u64 = 7
  for _ in 0..steps { bits = (bits ^ (bits >> 29)) *% 0x9e37_79b9_7f4a_7c15 }
  bits
}

fn steps_at(node: Int, first_costly: Int) -> Size {
  if first_costly <= node < first_costly + costly_nodes { costly_steps } else { 1 }
}

fn star(size: Size, first_costly: Int) -> Tree<Size> {
  var tree = Tree<Size>.new()
  leaves = List.filled_by(size, leaf => tree.add(steps_at(leaf, first_costly)))
  _ = tree.add(1, leaves)
  tree
}

// Each node adopts up to two roots. They're the latest ones, except that some percent are any root
// at all. So chains, bushes and far-flung children all come up, in rounds of many sizes.
fn drawn_forest(
  size: Size,
  first_costly: Int,
  far_percent: Int,
  edit rng: random.Rng,
) -> Tree<Size> {
  var tree = Tree<Size>.new(), roots = List<Size>()
  for node in 0..size {
    var children = List<Size>()
    for _ in 0..min([0, 0, 1, 1, 1, 2][rng.below(6)], roots.size) {
      is_far = rng.below(100) < far_percent
      children.push(roots.swap_remove(if is_far { rng.below(roots.size) } else { roots.size - 1 }))
    }

    roots.push(tree.add(steps_at(node, first_costly), children))
  }

  tree
}

fn by_hand(tree: Tree<Size>) -> List<u64> {
  plan = Plan.new(tree.shape)
  var run = Run.new(Weights {}, plan, tree.labels, id: 1)
  while not run.is_done() {
    outcomes = parallel.filled_by(run.jobs().size, index => run.work(index))
    run.end_round(outcomes)
  }

  run.into_values()
}

// Takes the best of five times for each way, and allows `fold` a third more for noise.
fn keeps_up(name: Str, tree: Tree<Size>) -> Bool {
  var fold_ms = Int.max_value(), hand_ms = Int.max_value(), are_same = true
  for _ in 0..5 {
    started = Clock.monotonic()
    values = treefold.fold(Weights {}, tree)
    folded = Clock.monotonic()
    expected = by_hand(tree)
    fold_ms = min(fold_ms, (folded - started).ms())
    hand_ms = min(hand_ms, (Clock.monotonic() - folded).ms())
    are_same = are_same and values == expected
  }

  is_quick = 3 * fold_ms <= 4 * hand_ms
  verdict = if not are_same {
    ", and the values differ"
  } else if is_quick {
    ""
  } else {
    ", too slow"
  }

  Console.print("{name}: fold {fold_ms} ms, by hand {hand_ms} ms{verdict}")
  are_same and is_quick
}

// Makes a live tree with the costly labels, and then gives the same nodes those labels again.
fn live_keeps_up(name: Str, tree: Tree<Size>, first_costly: Int) -> Bool {
  plan = Plan.new(tree.shape)
  changes = List.filled_by(costly_nodes, at => (Size(first_costly + at), Size(costly_steps)))
  var new_ms = Int.max_value(), update_ms = Int.max_value(), hand_ms = Int.max_value()
  var are_same = true
  for id in 0..5 {
    started = Clock.monotonic()
    var live = LiveTree.new(Weights {}, plan, copy tree.labels, id)
    made = Clock.monotonic()
    live.update(copy changes)
    updated = Clock.monotonic()
    expected = by_hand(tree)
    new_ms = min(new_ms, (made - started).ms())
    update_ms = min(update_ms, (updated - made).ms())
    hand_ms = min(hand_ms, (Clock.monotonic() - updated).ms())
    are_same = are_same and live.values() == expected
  }

  is_good = are_same and 3 * max(new_ms, update_ms) <= 4 * hand_ms
  verdict = if is_good { "" } else { ", too slow or wrong" }
  Console.print("{name}: new {new_ms} ms, update {update_ms} ms, run by hand {hand_ms} ms{verdict}")
  is_good
}

fn main() -> u8 {
  var faults = 0
  for size in [65_000, 66_000, 1_000_000] {
    for first in [0, (size - costly_nodes) / 2, size - costly_nodes] {
      name = "a star of {size} leaves, costly from {first}"
      faults += Int(not keeps_up(name, star(size, first)))
    }
  }

  var rng = random.new(1)
  for far_percent in [0, 10, 100] {
    for limit in [100_000, 400_000, 1_600_000] {
      size = limit / 4 + rng.below(3 * limit / 4)
      first = rng.below(size - costly_nodes)
      name = "a forest of {size} nodes, {far_percent}% far, costly from {first}"
      faults += Int(not keeps_up(name, drawn_forest(size, first, far_percent, edit rng)))
    }
  }

  for size in [65_000, 66_000, 1_000_000] {
    first = (size - costly_nodes) / 2
    faults += Int(not live_keeps_up("a live star of {size} leaves", star(size, first), first))
  }

  if faults == 0 { 0 } else { 1 }
}
