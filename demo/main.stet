// Three ways to use the package: in one call, a round at a time, and with operations of your own.

import parallel
import treefold { Algebra, Plan, Run, Tree }
import treefold/arithmetic { Arithmetic }
import treefold/max_plus { MaxPlus }

// Works out 10 - 2 * (3 + 4).
fn show_arithmetic() {
  var tree = Tree<arithmetic.Operation>.new()
  ten = tree.add(:add(10))
  sum = tree.add(:add(0), [tree.add(:add(3)), tree.add(:add(4))])
  product = tree.add(:multiply(2), [sum])
  root = tree.add(:subtract, [ten, product])

  values = treefold.fold(Arithmetic {}, tree)
  Console.print("10 - 2 * {values[sum]} = {values[root]}")
}

// Each stage of an assembly line takes 3 minutes. It starts once the stage before it has ended and
// its own part has come. Parts come every 2 minutes, but the one for stage 60,000 is very late.
fn show_assembly_line() {
  var tree = Tree<max_plus.Operation>.new(), end = tree.add(:plus(0))
  for stage in 0..100_000 {
    part = tree.add(:plus(if stage == 60_000 { 200_000 } else { 2 * stage }))
    end = tree.add(:plus(3), [tree.add(:max, [end, part])])
  }

  plan = Plan.new(tree.shape)

  // Each run needs an id of its own, so another run of this plan would get 2.
  var run = Run.new(MaxPlus {}, plan, tree.labels, id: 1)
  while not run.is_done() {
    // Any way of running the jobs will do, so long as all of their outcomes come back.
    outcomes = parallel.filled_by(run.jobs().size, index => run.work(index))
    run.end_round(outcomes)
  }

  Console.print("{tree.shape.size()} nodes took {run.round} rounds")
  Console.print("the line ends at minute {run.into_values()[end]}")
}

// Writes a tree as nested tags. A node that awaits one child is the text on either side of a gap.
data Markup {}
data Gap { before: Text, after: Text }

Markup is Algebra {
  Label = Text
  Value = Text
  Waiting = Gap

  fn evaluate(self, tag: Text, children: [Text]) -> Text { "<{tag}>{children.join("")}</{tag}>" }

  fn partial(self, tag: Text, before: [Text], after: [Text]) -> Gap {
    Gap { before: "<{tag}>{before.join("")}", after: "{after.join("")}</{tag}>" }
  }

  fn compose(self, outer: Gap, inner: Gap) -> Gap {
    Gap { before: outer.before + inner.before, after: inner.after + outer.after }
  }

  fn apply(self, gap: Gap, value: Text) -> Text { "{gap.before}{value}{gap.after}" }
}

fn show_markup() {
  tags: List<Text> = ["body", "h1", "ul", "li", "a", "p"]
  (tree, nodes) = Tree<Text>.from_parents(tags, [none, 0, 0, 2, 3, 0])
  Console.print(treefold.fold(Markup {}, tree)[nodes[0]])
}

fn main() {
  show_arithmetic()
  show_assembly_line()
  show_markup()
}
