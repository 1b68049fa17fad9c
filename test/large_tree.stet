// Folds a long, thin tree on real threads, which the other tests don't get, and compares the values
// and the time with the ordinary fold's. An argument sets the number of nodes.

import treefold { Plan, Run, Tree }
import treefold/max_plus { MaxPlus, Operation }
import /support/plain { plain_fold }
import /support/programs { size_argument }

fn comb(size: Int) -> Tree<Operation> {
  var tree = Tree<Operation>.new(), top = tree.add(:plus(0))
  while tree.shape.size() < size {
    leaf = tree.add(:plus(tree.shape.size() * 7 % 1000 - 500))
    top = tree.add(if leaf % 4 == 1 { :max } else { :plus(1) }, [top, leaf])
  }

  tree
}

fn main() -> u8 {
  size = size_argument(2_000_000) else return 2
  tree = comb(size)
  started = Clock.monotonic()
  plan = Plan.new(tree.shape)
  planned = Clock.monotonic()
  var run = Run.new(MaxPlus {}, plan, tree.labels, id: 1)
  while not run.is_done() { run.run_round() }
  values = run.into_values()
  ran = Clock.monotonic()
  expected = plain_fold(MaxPlus {}, tree.shape, tree.labels)
  folded = Clock.monotonic()

  Console.print("{values.size} nodes, {plan.rounds.size} rounds")
  Console.print("plan {planned - started}, run {ran - planned}, plain fold {folded - ran}")
  if values != expected {
    Log.line("the values differ")
    return 1
  }

  0
}
