import random
import ./cell { Cell }
import ./samples { Family, Growth }
import ./treefold { Tree, fold }
import ./support/plain { plain_fold }

fn decimals(tree: Tree<Operation>) -> List<Text> {
  fold(Arithmetic {}, tree).map(value => value.decimal())
}

test "arithmetic works out 10 - 2 * (3 + 4) - 1" {
  var tree = Tree<Operation>.new()
  ten = tree.add(:add(10))
  seven = tree.add(:add(0), [tree.add(:add(3)), tree.add(:add(4))])
  _ = tree.add(:subtract, [ten, tree.add(:multiply(2), [seven]), tree.add(:add(1))])
  expect decimals(tree) == ["10", "3", "4", "7", "14", "1", "-5"]
}

test "each operation has a value with no children, and with one" {
  var tree = Tree<Operation>.new()
  for operation in [Operation.add(5), :multiply(5), :subtract] {
    _ = tree.add(operation)
    _ = tree.add(operation, [tree.add(:add(3))])
  }

  expect decimals(tree) == ["5", "3", "8", "5", "3", "15", "0", "3", "3"]
}

test "a spine of products gives 30 factorial" {
  factors = List.filled_by(30, n => Operation.multiply(n + 1))
  tree = samples.labeled(samples.large(:spine, 30), factors)
  expect decimals(tree).last() == "265252859812191058636308480000000"
}

test "huge factors above a zero don't overflow" {
  var tree = Tree<Operation>.new(), top = tree.add(:add(0))
  for _ in 0..20 { top = tree.add(:multiply(Int.min_value()), [top]) }
  expect decimals(tree).all(value => value == "0")
}

test "a generated tree of arithmetic gets the plain fold's values" (
  steps: List<Growth>,
  first: Operation,
  others: List<Operation>,
) {
  tree = samples.labeled(samples.grown(steps), [first] + others)
  expect fold(Arithmetic {}, tree) == plain_fold(Arithmetic {}, tree.shape, tree.labels)
}

test "a large tree of arithmetic gets the plain fold's values" {
  labels = [Operation.add(7), :subtract, :multiply(-3), :add(-1), :subtract]
  tree = samples.labeled(samples.large(each(Family.all), 1000), labels)
  expect fold(Arithmetic {}, tree) == plain_fold(Arithmetic {}, tree.shape, tree.labels)
}

test "numbers at the edges of a word get the plain fold's values" {
  edges = [
    0,
    1,
    -1,
    2,
    1 << 31,
    (1 << 62) - 1,
    1 << 62,
    -(1 << 62),
    Int.max_value(),
    Int.min_value(),
  ]
  shape = samples.large(each(Family.all), 150)
  var rng = random.new(3)
  for _ in 0..20 {
    labels = List.filled_by(shape.size(), _ => {
      number = edges[rng.below(edges.size)]
      [Operation.add(number), :add(number), :multiply(number), :subtract][rng.below(4)]
    })

    tree = samples.labeled(shape, labels)
    expect fold(Arithmetic {}, tree) == plain_fold(Arithmetic {}, shape, labels)
  }
}

// Numbers on either side of each limit in the fast code.
fn edge_integers() -> List<Integer> {
  [0, 62, 63, 64, 125, 126, 127, 128, 192, 256].flat_map(bits => {
    power = Integer.from_int(1).shl(Size(bits))
    [power, power.sub_int(1), power.neg(), power.neg().add_int(1)].list()
  })
}

test "a run's functions agree with the plain ones on children at the edges" {
  label = each(Operation.add(Int.min_value()), :multiply(-1), :multiply(3), :subtract)
  algebra = Arithmetic {}
  edges = edge_integers()
  for a in edges {
    for b in edges {
      cells = [a, b, b]
      children = Inputs { cells, first: 0, nodes: [0, 1, 2] }
      for count in 1..=3 {
        expected = algebra.evaluate(label, cells[..count])
        expect algebra.evaluate_inputs(label, children.part(0, count)) == expected
        for gap in 0..count {
          once = algebra.partial_inputs(label, children.part(0, gap), children.part(gap + 1, count))
          expect algebra.apply_packed(once, cells[gap]) == expected
          expect algebra.apply_packed(algebra.compose_packed(once, once), cells[gap])
            == algebra.apply_packed(once, expected)
        }
      }
    }
  }
}

test "a sum or a product by halves is what it is one number at a time" {
  edges = edge_integers().filter(number => not number.is_zero())
  var numbers = List.filled_by(each(3, 8, 9, 17, 40, 2000), at => copy edges[7 * at % edges.size])
  if each(false, true) { numbers[numbers.size - 2] = Integer.from_int(0) }

  var total = Integer.from_int(0), factors = Integer.from_int(1)
  for number in numbers {
    total = total.add(number)
    factors = factors.mul(number)
  }

  expect sum(numbers) == total and product(numbers) == factors
}

test "a cell with room set aside takes any integer, and then another" {
  var cells = Integer.blanks(1 << 16)
  edges = edge_integers()
  for at, first in edges {
    for other, second in edges {
      edit cell = cells[at * edges.size + other]
      cell.fill(first)
      expect cell == first
      cell.fill(second)
      expect cell == second
    }
  }
}
