import ./samples { Family, Growth }
import ./treefold { Tree, fold }
import ./support/plain { plain_fold }

fn scores(tree: Tree<Operation>) -> Text {
  fold(MaxPlus {}, tree).map(score => "{score}").join(" ")
}

test "a task ends its own length after the slowest one that it needs" {
  var tree = Tree<Operation>.new()
  walls = tree.add(:plus(5), [tree.add(:plus(3))])
  windows = tree.add(:plus(6))
  _ = tree.add(:plus(2), [tree.add(:max, [walls, windows])])
  expect scores(tree) == "3 8 6 8 10"
}

test "minus infinity takes over a sum, and loses a maximum even to a negative number" {
  var tree = Tree<Operation>.new()
  impossible = tree.add(:plus(100), [tree.add(:max)])
  _ = tree.add(:max, [impossible, tree.add(:plus(-4))])
  expect scores(tree) == "-infinity -infinity -4 -4"
}

test "max-plus sums go past the range of an Int" {
  weight = each(Int.min_value(), Int.max_value())
  tree = samples.labeled(samples.large(:spine, 1000), [Operation.plus(weight)])
  expect fold(MaxPlus {}, tree)[999] == :finite(i128(weight) * 1000)
}

test "a generated max-plus tree gets the plain fold's values" (
  steps: List<Growth>,
  first: Operation,
  others: List<Operation>,
) {
  tree = samples.labeled(samples.grown(steps), [first] + others)
  expect fold(MaxPlus {}, tree) == plain_fold(MaxPlus {}, tree.shape, tree.labels)
}

test "a large max-plus tree gets the plain fold's values" {
  labels = [Operation.plus(7), :max, :plus(-30), :plus(11), :max, :plus(2)]
  tree = samples.labeled(samples.large(each(Family.all), 1000), labels)
  expect fold(MaxPlus {}, tree) == plain_fold(MaxPlus {}, tree.shape, tree.labels)
}
