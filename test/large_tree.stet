// Folds a long, thin tree on real threads, which the other tests don't get, and compares the values
// and the time with the ordinary fold's. An argument sets the number of nodes.

import treefold { Algebra, Plan, Run, Tree }
import treefold/max_plus { MaxPlus, Operation, Score }

fn comb(size: Int) -> Tree<Operation> {
  var tree = Tree<Operation>.new(), top = tree.add(:plus(0))
  while tree.shape.size() < size {
    leaf = tree.add(:plus(tree.shape.size() * 7 % 1000 - 500))
    top = tree.add(if leaf % 4 == 1 { :max } else { :plus(1) }, [top, leaf])
  }

  tree
}

fn plain_fold(tree: Tree<Operation>) -> List<Score> {
  var values = List<Score>()
  for node, label in tree.labels {
    values.push(MaxPlus {}.evaluate(label, tree.shape.children(node).map(child => values[child])))
  }

  values
}

fn main() -> u8 {
  asked = if Env.args().first() is some(argument) { argument.to_int() } else { 2_000_000 }
  size = asked else {
    Log.line("the argument is a number of nodes")
    return 2
  }

  tree = comb(size)
  started = Clock.monotonic()
  plan = Plan.new(tree.shape)
  planned = Clock.monotonic()
  var run = Run.new(MaxPlus {}, plan, tree.labels, id: 1)
  while not run.is_done() { run.run_round() }
  values = run.into_values()
  ran = Clock.monotonic()
  expected = plain_fold(tree)
  folded = Clock.monotonic()

  Console.print("{values.size} nodes, {plan.rounds.size} rounds")
  Console.print("plan {planned - started}, run {ran - planned}, plain fold {folded - ran}")
  if values != expected {
    Log.line("the values differ")
    return 1
  }

  0
}
