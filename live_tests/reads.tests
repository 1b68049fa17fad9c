// What a live tree reads when it's new, and as its labels change.

import parallel
import random
import treefold { Algebra, LiveTree, Plan, Shape, Tree }
import treefold/arithmetic { Arithmetic, Operation }
import treefold/max_plus { MaxPlus }
import /live { has_nothing_set_aside }
import /reference { Spelling, numbers }
import /samples { Family, Growth }
import /support/plain { plain_fold }
import ./helpers { Formula, check_reads, finish, integers, one_plus_two }

fn check_new(shape: Shape) {
  plan = Plan.new(shape)
  check_reads(LiveTree.new(Spelling {}, plan, numbers(shape), id: 1), shape, numbers(shape))
}

// Reads the tree before each round, and holds the update to its limits.
fn check_update(
  edit live: LiveTree<Spelling>,
  shape: Shape,
  edit labels: [Int],
  changes: [(Size, Int)],
) {
  var rounds = 0, jobs = 0
  live.start_update(changes)
  while live.is_updating() {
    check_reads(live, shape, labels)
    expect not live.jobs().is_empty()
    rounds += 1
    jobs += live.jobs().size
    live.run_round()
  }

  for (node, label) in changes { labels[node] = label }
  check_reads(live, shape, labels)

  (limit, nodes) = (5 * shape.size().bit_width(), Set.of(changes.map(change => change.0)))
  expect rounds <= limit and jobs <= limit * nodes.size and jobs <= shape.size()
}

// Labels needn't be values that can be copied or compared.
unique type Token { number: Int }
data Tokens {}

Tokens is Algebra {
  Label = Token
  Value = Int
  Waiting = Int

  fn evaluate(self, label: Token, children: [Int]) -> Int { label.number + children.sum() }

  fn partial(self, label: Token, before: [Int], after: [Int]) -> Int {
    label.number + before.sum() + after.sum()
  }

  fn compose(self, outer: Int, inner: Int) -> Int { outer + inner }

  fn apply(self, waiting: Int, value: Int) -> Int { waiting + value }
}

test "every forest of up to eight nodes starts with the plain fold's values" {
  samples.each_forest(8, check_new)
}

test "a generated forest starts with the plain fold's values" (steps: List<Growth>) {
  check_new(samples.grown(steps))
}

test "a large tree starts with the plain fold's values" {
  check_new(samples.large(each(Family.all), 600))
}

test "a live tree of an empty tree has no values, and takes only an empty update" {
  plan = Plan.new(Shape.new())
  var live = LiveTree.new(Arithmetic {}, plan, [], id: 1)
  expect live.values().is_empty()
  live.update([])
  live.run_round()
  expect live.update([(0, :add(1))]) fails :unknown(0)
  expect live.copy_with_id(2).values().is_empty()
}

test "each label of every forest of up to seven nodes can be changed" {
  samples.each_forest(7, shape => {
    plan = Plan.new(shape)
    var labels = numbers(shape), live = LiveTree.new(Spelling {}, plan, labels, id: 1)
    for node in 0..shape.size() {
      check_update(edit live, shape, edit labels, [(node, 100 + node)])
    }
  })
}

test "a large tree keeps up with updates of many sizes" {
  shape = samples.large(each(Family.all), 300)
  plan = Plan.new(shape)
  var labels = numbers(shape), live = LiveTree.new(Spelling {}, plan, labels, id: 1)
  var rng = random.new(1)
  for count in [1, 1, 1, 2, 5, 30, 1000] {
    changes = List.filled_by(count, _ => (Size(rng.below(shape.size())), rng.below(1000)))
    check_update(edit live, shape, edit labels, changes)
  }
}

test "10 - 2 * (3 + 4) follows its labels, and another live tree of its plan doesn't" {
  formula = Formula.new()
  var live = formula.live()
  other = formula.live(id: 2)
  expect formula.sum_product_root(live) == "7 14 -4"

  live.update([(formula.three, :add(5))])
  expect formula.sum_product_root(live) == "9 18 -8"
  live.update([(formula.product, :add(1)), (formula.root, :multiply(3))])
  expect formula.sum_product_root(live) == "9 10 300"
  expect integers(other, [formula.root]) == "-4" and formula.tree.labels[formula.three] == :add(3)
}

test "a node that's listed twice keeps its old label until the end, and then has the later one" {
  var live = one_plus_two()
  live.start_update([(0, :add(10)), (1, :add(20)), (0, :add(30))])
  while live.is_updating() {
    expect live.label(0) == :add(1) and integers(live) == "1 2 3"
    expect live.update([(1, :add(5))]) fails :under_way
    live.run_round()
  }

  expect live.label(0) == :add(30) and integers(live) == "30 20 50"
  expect has_nothing_set_aside(live)
}

test "a node that's given the label that it already has counts as changed" {
  var live = one_plus_two()
  live.start_update([(0, :add(1))])
  expect live.is_updating() and live.jobs().size == 1
  expect live.start_update([(0, :add(1))]) fails :under_way
  finish(edit live)
  expect integers(live) == "1 2 3"
}

test "a value can outgrow an Int, and come back" {
  var tree = Tree<Operation>.new()
  leaf = tree.add(:add(1))
  roots = [tree.add(:multiply(4), [leaf]), tree.add(:add(9))]
  plan = Plan.new(tree.shape)
  var live = LiveTree.new(Arithmetic {}, plan, tree.labels, id: 1)
  live.update([(leaf, :add(9_223_372_036_854_775_807))])
  expect integers(live, roots) == "36893488147419103228 9"
  live.update([(leaf, :add(1))])
  expect integers(live, roots) == "4 9"
}

test "a wide product follows one of its factors to zero, and below" {
  plan = Plan.new(samples.large(:star, 101))
  labels = List.filled(100, Operation.add(2)) + [Operation.multiply(1)]
  var live = LiveTree.new(Arithmetic {}, plan, labels, id: 1)
  expect integers(live, [100]) == "1267650600228229401496703205376"
  live.update([(49, :add(0))])
  expect integers(live, [100]) == "0"
  live.update([(49, :add(-2))])
  expect integers(live, [100]) == "-1267650600228229401496703205376"
}

test "a max-plus value can leave minus infinity, and come back" {
  var tree = Tree<max_plus.Operation>.new()
  leaf = tree.add(:max)
  task = tree.add(:plus(100), [leaf])
  root = tree.add(:max, [task, tree.add(:plus(-4))])
  plan = Plan.new(tree.shape)
  var live = LiveTree.new(MaxPlus {}, plan, tree.labels, id: 1)
  expect live.value(task) == :minus_infinity and live.value(root) == :finite(-4)
  live.update([(leaf, :plus(1))])
  expect live.value(task) == :finite(101) and live.value(root) == :finite(101)
  live.update([(leaf, :max)])
  expect live.value(task) == :minus_infinity and live.value(root) == :finite(-4)
}

test "an arithmetic live tree keeps to the plain fold as its labels change" (
  steps: List<Growth>,
  changes: List<(u8, Operation)>,
) {
  shape = samples.grown(steps + [Growth { count: 2, is_reversed: false }])
  plan = Plan.new(shape)
  var labels = List.filled(shape.size(), Operation.add(3))
  var live = LiveTree.new(Arithmetic {}, plan, labels, id: 1)
  for (pick, label) in changes {
    node = Size(pick % shape.size())
    labels[node] = label
    live.update([(node, label)])
    expected = plain_fold(Arithmetic {}, shape, labels)
    expect live.values() == expected and live.value(node) == expected[node]
  }
}

test "a max-plus live tree keeps to the plain fold as its labels change" (
  steps: List<Growth>,
  changes: List<(u8, max_plus.Operation)>,
) {
  shape = samples.grown(steps + [Growth { count: 2, is_reversed: false }])
  plan = Plan.new(shape)
  var labels = List.filled(shape.size(), max_plus.Operation.plus(3))
  var live = LiveTree.new(MaxPlus {}, plan, labels, id: 1)
  for (pick, label) in changes {
    node = Size(pick % shape.size())
    labels[node] = label
    live.update([(node, label)])
    expected = plain_fold(MaxPlus {}, shape, labels)
    expect live.values() == expected and live.value(node) == expected[node]
  }
}

test "a live tree can own labels that can't be copied" {
  plan = Plan.new(samples.large(:spine, 5))
  var live = LiveTree.new(Tokens {}, plan, List.filled_by(5, _ => Token { number: 1 }), id: 1)
  live.update([(1, Token { number: 10 })])
  expect live.label(1).number == 10 and live.values() == [1, 11, 12, 13, 14]

  live.start_update([(1, Token { number: 20 })])
  live.call_off()
  live.run_round()
  expect live.label(1).number == 10 and live.values() == [1, 11, 12, 13, 14]
}

test "each pass of a parallel loop can update a live tree of its own" {
  values = parallel.filled_by(3, id => {
    var live = one_plus_two(id)
    live.update([(0, :add(id))])
    integers(live)
  })

  expect values == ["0 2 2", "1 2 3", "2 2 4"]
}
