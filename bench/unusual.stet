// Times what main.stet leaves out: tiny trees, odd shapes, outcomes that come back in another
// order, and operations of the caller's own.
//
//     stet build bench/unusual.stet -o tmp/unusual && tmp/unusual

import parallel
import random
import treefold { Algebra, Plan, Run, Tree }
import treefold/arithmetic { Arithmetic }
import treefold/max_plus { MaxPlus, Operation }
import /support/programs { shuffled_parents, wrapping_sum }

// Adds up the labels, and scrambles them this many times to make each step costly.
data Scramble { times: Size }

fn Scramble.weight(self, label: u64) -> u64 {
  var bits = label
  for _ in 0..@times { bits = (bits ^ (bits >> 29)) *% 0x9e37_79b9_7f4a_7c15 }
  bits
}

Scramble is Algebra {
  Label = u64
  Value = u64
  Waiting = u64

  fn evaluate(self, label: u64, children: [u64]) -> u64 { @weight(label) +% wrapping_sum(children) }

  fn partial(self, label: u64, before: [u64], after: [u64]) -> u64 {
    @weight(label) +% wrapping_sum(before) +% wrapping_sum(after)
  }

  fn compose(self, outer: u64, inner: u64) -> u64 { outer +% inner }

  fn apply(self, waiting: u64, value: u64) -> u64 { waiting +% value }
}

// Row r is below row `parent(r)`, which is a later one. The last row is the root.
fn tree_of<Label: Owned + Copy>(size: Size, label: Label, parent: fn(Int) -> Int) -> Tree<Label> {
  var children = List.filled(size, List<Size>()), tree = Tree<Label>.new()
  for row in 0..size {
    _ = tree.add(label, children[row]) catch _ { panic("a row has just one parent") }
    if row < size - 1 { children[min(parent(row), size - 1)].push(row) }
  }

  tree
}

fn report<E>(name: Str, answer: fn() -> Text fails E) fails E {
  started = Clock.monotonic()
  Console.print("{name}: {answer()}")
  Log.line("{name}: {(Clock.monotonic() - started).ms()} ms")
}

fn last_score(tree: Tree<Operation>) -> Text {
  "{treefold.fold(MaxPlus {}, tree)[tree.labels.size - 1]}"
}

fn tiny_trees() -> Text {
  var sum = 0
  for at in 0..200_000 {
    labels: List<arithmetic.Operation> = [:subtract, :add(at), :multiply(2), :add(3), :add(4)]
    (tree, nodes) = Tree<arithmetic.Operation>.from_parents(labels, [none, 0, 0, 2, 3])
    sum += treefold.fold(Arithmetic {}, tree)[nodes[0]].sign()
  }

  "{sum}"
}

fn backwards(tree: Tree<Operation>) -> Text {
  plan = Plan.new(tree.shape)
  var run = Run.new(MaxPlus {}, plan, tree.labels, id: 1)
  while not run.is_done() {
    count = run.jobs().size
    run.end_round(parallel.filled_by(count, index => run.work(count - 1 - index)))
  }

  "{run.into_values()[tree.labels.size - 1]}"
}

fn main() {
  size = 2_000_000
  report("200,000 trees of five nodes", tiny_trees)

  star = tree_of(size, Operation.plus(1), _ => size)
  report("a star", () => last_score(star))

  braid = tree_of(size, Operation.plus(1), row => row + 1999 - row % 1000 * 2)
  report("a thousand spines, braided", () => last_score(braid))
  report("the same, with outcomes in reverse", () => backwards(braid))

  var rng = random.new(1)
  parents = shuffled_parents(size, 1, edit rng, (at, edit _) => at - 1)
  labels = List.filled(size, Operation.plus(1))
  report("a spine from shuffled rows", () => {
    last_score(Tree<Operation>.from_parents(labels, parents).0)
  })

  factors = tree_of(10_000, arithmetic.Operation.multiply(1_000_003), row => row + 1)
  report("huge products", () => {
    "{treefold.fold(Arithmetic {}, factors)[9999].magnitude.bit_length()}"
  })

  (long, short) = (tree_of(size, u64(7), row => row + 1), tree_of(200, u64(7), row => row + 1))
  report(
    "cheap operations of my own",
    () => "{wrapping_sum(treefold.fold(Scramble { times: 1 }, long))}",
  )
  report("costly operations of my own", () => {
    "{wrapping_sum(treefold.fold(Scramble { times: 1_000_000 }, short))}"
  })
}
