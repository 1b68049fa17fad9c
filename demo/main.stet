// Four ways to use the package: in one call, a round at a time, as a live tree whose labels change,
// and with operations of your own.

import parallel
import treefold { Algebra, LiveTree, Plan, Run, Tree }
import treefold/arithmetic { Arithmetic }
import treefold/max_plus { MaxPlus }

// Works out 10 - 2 * (3 + 4).
fn show_arithmetic() {
  var tree = Tree<arithmetic.Operation>.new()
  ten = tree.add(:add(10))
  sum = tree.add(:add(0), [tree.add(:add(3)), tree.add(:add(4))])
  product = tree.add(:multiply(2), [sum])
  root = tree.add(:subtract, [ten, product])

  values = treefold.fold(Arithmetic {}, tree)
  Console.print("10 - 2 * {values[sum]} = {values[root]}")
}

// A stage's nodes say when its part comes, and when it ends.
data Stage { part: Size, end: Size }

// Each stage of an assembly line takes 3 minutes. It starts once the stage before it has ended and
// its own part has come. Parts come every 2 minutes, but the one for stage 60,000 is very late.
fn assembly_line() -> (Tree<max_plus.Operation>, List<Stage>) {
  var tree = Tree<max_plus.Operation>.new(), end = tree.add(:plus(0)), stages = List<Stage>()
  for stage in 0..100_000 {
    part = tree.add(:plus(if stage == 60_000 { 200_000 } else { 2 * stage }))
    end = tree.add(:plus(3), [tree.add(:max, [end, part])])
    stages.push(Stage { part, end })
  }

  (tree, stages)
}

fn show_assembly_line() {
  (tree, stages) = assembly_line()
  end = stages[99_999].end
  plan = Plan.new(tree.shape)

  // Each run needs an id of its own, so another run of this plan would get 2.
  var run = Run.new(MaxPlus {}, plan, tree.labels, id: 1)
  while not run.is_done() {
    // Any way of running the jobs will do, so long as all of their outcomes come back.
    outcomes = parallel.filled_by(run.jobs().size, index => run.work(index))
    run.end_round(outcomes)
  }

  Console.print("{tree.shape.size()} nodes took {run.round} rounds")
  Console.print("the line ends at minute {run.into_values()[end]}")
}

// Asks what would happen if the line were different, without evaluating all of it again.
fn show_live_line() {
  (tree, stages) = assembly_line()
  plan = Plan.new(tree.shape)
  var line = LiveTree.new(MaxPlus {}, plan, tree.labels, id: 1)
  print_ends("as it is", line, stages)

  line.update([(stages[60_000].part, :plus(120_000))])
  print_ends("with the late part on time", line, stages)

  // An update can also be done a round at a time, as a run can.
  line.start_update([(stages[0].end, :plus(10))])
  while line.is_updating() {
    line.end_round(parallel.filled_by(line.jobs().size, index => line.work(index)))
  }

  print_ends("and with a slow first stage", line, stages)

  // Until its last round has ended, it can be called off.
  line.start_update([(stages[60_000].part, :plus(250_000))])
  line.run_round()
  line.call_off()
  print_ends("after calling off a delay", line, stages)

  // To undo updates that have finished, go back to a saved copy. Give it a new id each time.
  saved = line.copy_with_id(2)
  line.update([(stages[60_000].part, :plus(250_000))])
  line = saved.copy_with_id(3)
  print_ends("and after undoing one", line, stages)
}

fn print_ends(title: Str, line: LiveTree<MaxPlus>, stages: [Stage]) {
  ends = [59_999, 60_000, 99_999].map(stage => "{stage} at {line.value(stages[stage].end)}")
  Console.print("{title}, stages end: {ends.join(", ")}")
}

// Writes a tree as nested tags. A node that awaits one child is the text on either side of a gap.
data Markup {}
data Gap { before: Text, after: Text }

Markup is Algebra {
  Label = Text
  Value = Text
  Waiting = Gap

  fn evaluate(self, tag: Text, children: [Text]) -> Text { "<{tag}>{children.join("")}</{tag}>" }

  fn partial(self, tag: Text, before: [Text], after: [Text]) -> Gap {
    Gap { before: "<{tag}>{before.join("")}", after: "{after.join("")}</{tag}>" }
  }

  fn compose(self, outer: Gap, inner: Gap) -> Gap {
    Gap { before: outer.before + inner.before, after: inner.after + outer.after }
  }

  fn apply(self, gap: Gap, value: Text) -> Text { "{gap.before}{value}{gap.after}" }
}

fn show_markup() {
  tags: List<Text> = ["body", "h1", "ul", "li", "a", "p"]
  (tree, nodes) = Tree<Text>.from_parents(tags, [none, 0, 0, 2, 3, 0])
  Console.print(treefold.fold(Markup {}, tree)[nodes[0]])

  // The `ul` node is listed twice, and gets the later label.
  plan = Plan.new(tree.shape)
  var page = LiveTree.new(Markup {}, plan, tree.labels, id: 1)
  page.update([(nodes[2], "dl"), (nodes[5], "hr"), (nodes[2], "ol")])
  Console.print(page.value(nodes[0]))
}

fn main() {
  show_arithmetic()
  show_assembly_line()
  show_live_line()
  show_markup()
}
