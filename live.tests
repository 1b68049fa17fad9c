import parallel
import random
import ./arithmetic { Arithmetic, Operation }
import ./max_plus { MaxPlus }
import ./reference { Spelling, numbers, plain_fold }
import ./samples { Family, Growth }
import ./shape { Shape }
import ./tree { Tree }

// Reads the tree in every way, and expects these labels and their plain fold.
fn check_reads(live: LiveTree<Spelling>, shape: Shape, labels: [Int]) {
  expected = plain_fold(Spelling {}, shape, labels)
  expect List.filled_by(live.size(), node => live.label(node)) == labels
  expect parallel.filled_by(live.size(), node => live.value(node)) == expected
  expect live.values() == expected
}

fn check_new(shape: Shape) {
  plan = Plan.new(shape)
  check_reads(LiveTree.new(Spelling {}, plan, numbers(shape), id: 1), shape, numbers(shape))
}

test "every forest of up to eight nodes starts with the plain fold's values" {
  samples.each_forest(8, check_new)
}

test "so does a generated forest" (steps: List<Growth>) { check_new(samples.grown(steps)) }

test "so does a large tree" { check_new(samples.large(each(Family.all), 600)) }

test "each label of every forest of up to seven nodes can be changed" {
  samples.each_forest(7, shape => {
    plan = Plan.new(shape)
    var labels = numbers(shape), live = LiveTree.new(Spelling {}, plan, labels, id: 1)
    for node in 0..shape.size() {
      labels[node] += 100
      live.update([(node, labels[node])])
      check_reads(live, shape, labels)
    }
  })
}

test "a large tree keeps up with updates of many sizes" {
  shape = samples.large(each(Family.all), 300)
  plan = Plan.new(shape)
  var labels = numbers(shape), live = LiveTree.new(Spelling {}, plan, labels, id: 1)
  var rng = random.new(1)
  for count in [1, 1, 1, 2, 5, 30, 1000] {
    changes = List.filled_by(count, _ => (Size(rng.below(shape.size())), rng.below(1000)))
    for (node, label) in changes { labels[node] = label }
    live.update(changes)
    check_reads(live, shape, labels)
  }
}

// The values of these nodes, with spaces between them.
fn integers(live: LiveTree<Arithmetic>, nodes: [Size] = [0, 1, 2]) -> Text {
  nodes.map(node => "{live.value(node)}").join(" ")
}

test "10 - 2 * (3 + 4) follows its labels, and another live tree of its plan doesn't" {
  var tree = Tree<Operation>.new()
  three = tree.add(:add(3))
  sum = tree.add(:add(0), [three, tree.add(:add(4))])
  product = tree.add(:multiply(2), [sum])
  root = tree.add(:subtract, [tree.add(:add(10)), product])
  plan = Plan.new(tree.shape)
  var live = LiveTree.new(Arithmetic {}, plan, tree.labels, id: 1)
  other = LiveTree.new(Arithmetic {}, plan, tree.labels, id: 2)
  expect integers(live, [sum, product, root]) == "7 14 -4"

  live.update([(three, :add(5))])
  expect integers(live, [sum, product, root]) == "9 18 -8"
  live.update([(product, :add(1)), (root, :multiply(3))])
  expect integers(live, [sum, product, root]) == "9 10 300"
  expect integers(other, [root]) == "-4" and tree.labels[three] == :add(3)
}

test "a value can outgrow an Int, and come back" {
  var tree = Tree<Operation>.new()
  leaf = tree.add(:add(1))
  roots = [tree.add(:multiply(4), [leaf]), tree.add(:add(9))]
  plan = Plan.new(tree.shape)
  var live = LiveTree.new(Arithmetic {}, plan, tree.labels, id: 1)
  live.update([(leaf, :add(9_223_372_036_854_775_807))])
  expect integers(live, roots) == "36893488147419103228 9"
  live.update([(leaf, :add(1))])
  expect integers(live, roots) == "4 9"
}

test "arithmetic keeps to its plain fold" (steps: List<Growth>, changes: List<(u8, Operation)>) {
  shape = samples.grown(steps + [Growth { count: 2, is_reversed: false }])
  plan = Plan.new(shape)
  var labels = List.filled(shape.size(), Operation.add(3))
  var live = LiveTree.new(Arithmetic {}, plan, labels, id: 1)
  for (pick, label) in changes {
    node = Size(pick % shape.size())
    labels[node] = label
    live.update([(node, label)])
    expected = plain_fold(Arithmetic {}, shape, labels)
    expect live.values() == expected and live.value(node) == expected[node]
  }
}

test "so does max-plus" (steps: List<Growth>, changes: List<(u8, max_plus.Operation)>) {
  shape = samples.grown(steps + [Growth { count: 2, is_reversed: false }])
  plan = Plan.new(shape)
  var labels = List.filled(shape.size(), max_plus.Operation.plus(3))
  var live = LiveTree.new(MaxPlus {}, plan, labels, id: 1)
  for (pick, label) in changes {
    node = Size(pick % shape.size())
    labels[node] = label
    live.update([(node, label)])
    expected = plain_fold(MaxPlus {}, shape, labels)
    expect live.values() == expected and live.value(node) == expected[node]
  }
}

// This is for a star of three nodes, which is two leaves under a sum.
const one_plus_two: List<Operation> = [:add(1), :add(2), :add(0)]

test "an update with an unknown node is refused whole, and an empty one changes nothing" {
  plan = Plan.new(samples.large(:star, 3))
  var live = LiveTree.new(Arithmetic {}, plan, one_plus_two, id: 1)
  expect live.update([(0, :add(50)), (7, :add(0)), (3, :add(0))]) fails :unknown(7)
  expect live.update([(3, :add(0))]) fails :unknown(3)
  expect integers(live) == "1 2 3" and live.label(0) == :add(1)

  live.update([])
  expect integers(live) == "1 2 3"
}
