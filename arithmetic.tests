import ./reference { plain_fold }
import ./samples { Family, Growth }
import ./treefold { Tree, fold }

fn decimals(tree: Tree<Operation>) -> List<Text> {
  fold(Arithmetic {}, tree).map(value => value.decimal())
}

test "it works out 10 - 2 * (3 + 4) - 1" {
  var tree = Tree<Operation>.new()
  ten = tree.add(:add(10))
  seven = tree.add(:add(0), [tree.add(:add(3)), tree.add(:add(4))])
  _ = tree.add(:subtract, [ten, tree.add(:multiply(2), [seven]), tree.add(:add(1))])
  expect decimals(tree) == ["10", "3", "4", "7", "14", "1", "-5"]
}

test "each operation has a value with no children, and with one" {
  var tree = Tree<Operation>.new()
  for operation in [Operation.add(5), :multiply(5), :subtract] {
    _ = tree.add(operation)
    _ = tree.add(operation, [tree.add(:add(3))])
  }

  expect decimals(tree) == ["5", "3", "8", "5", "3", "15", "0", "3", "3"]
}

test "a spine of products gives 30 factorial" {
  factors = List.filled_by(30, n => Operation.multiply(n + 1))
  tree = samples.labeled(samples.large(:spine, 30), factors)
  expect decimals(tree).last() == "265252859812191058636308480000000"
}

test "huge factors above a zero don't overflow" {
  var tree = Tree<Operation>.new(), top = tree.add(:add(0))
  for _ in 0..20 { top = tree.add(:multiply(Int.min_value()), [top]) }
  expect decimals(tree).all(value => value == "0")
}

test "a generated tree gets the plain fold's values" (
  steps: List<Growth>,
  first: Operation,
  others: List<Operation>,
) {
  tree = samples.labeled(samples.grown(steps), [first] + others)
  expect fold(Arithmetic {}, tree) == plain_fold(Arithmetic {}, tree.shape, tree.labels)
}

test "a large tree gets the plain fold's values" {
  labels = [Operation.add(7), :subtract, :multiply(-3), :add(-1), :subtract]
  tree = samples.labeled(samples.large(each(Family.all), 1000), labels)
  expect fold(Arithmetic {}, tree) == plain_fold(Arithmetic {}, tree.shape, tree.labels)
}
