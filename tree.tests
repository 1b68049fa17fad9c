import random
import ./samples { Family }
import ./shape { Numbered }

test "nodes are numbered as they're added, and keep their children in order" {
  var tree = Tree<Text>.new()
  left = tree.add("left")
  right = tree.add("right")
  root = tree.add("root", [right, left])
  expect (left, right, root) == (0, 1, 2)
  expect tree.labels == ["left", "right", "root"]
  expect tree.shape.children(root) == [right, left] and tree.shape.children(left).is_empty()
  expect tree.shape.parent(left) == root and tree.shape.parent(root) is none
}

test "a child that's unknown, taken or listed twice is refused, and nothing changes" {
  var tree = Tree<Text>.new()
  taken = tree.add("taken")
  root = tree.add("root", [taken])
  free = tree.add("free")
  before = copy tree

  expect tree.add("its own child", [free, 3]) fails :unknown(3)
  expect tree.add("second parent", [free, taken]) fails :already_a_child(0)
  expect tree.add("twins", [root, free, free]) fails :already_a_child(2)
  expect tree.add("twins, and worse", [free, free, taken]) fails :already_a_child(0)
  expect tree.add("twins, and worse", [free, free, 9]) fails :unknown(9)
  expect tree == before
  expect tree.add("fine", [free, root]) == 3
}

test "a refusal to add a node names the child" {
  expect "{BadChild.unknown(7)}" == "there is no node 7"
  expect "{BadChild.already_a_child(7)}" == "node 7 can only be a child once"
}

test "rows may list a parent before its children" {
  (tree, nodes) = Tree<Text>.from_parents(["root", "left", "right", "deep"], [none, 0, 0, 1])
  expect nodes.map(node => tree.labels[node]) == ["root", "left", "right", "deep"]
  expect tree.shape.children(nodes[0]) == [nodes[1], nodes[2]]
  expect tree.shape.children(nodes[1]) == [nodes[3]]
}

test "rows that aren't a tree are refused" {
  expect Tree<Int>.from_parents([0, 0], [none, 2]) fails :unknown(1)
  expect Tree<Int>.from_parents([0, 0], [none, 1]) fails :cycle(1)
  expect Tree<Int>.from_parents([0, 0, 0], [1, 2, 1]) fails :cycle(1)
  expect "{BadParent.unknown(1)}" == "the parent of row 1 isn't a row"
  expect "{BadParent.cycle(1)}" == "row 1 is its own ancestor"
}

fn is_own_ancestor(parents: [Size?], row: Size) -> Bool {
  var at = row
  for _ in parents {
    at = parents[at] else return false
    if at == row { return true }
  }

  false
}

test "every table of five rows becomes its tree, unless it has a cycle" {
  rows = List.filled_by(5, row => Size(row))
  for code in 0..6.pow(5) {
    parents = rows.map(row => Size.of(code / 6.pow(row) % 6 - 1))
    if rows.find_where(row => is_own_ancestor(parents, row)) is some(first) {
      expect Tree<Size>.from_parents(rows, parents) fails :cycle(row) and row == first
      continue
    }

    (tree, nodes) = Tree<Size>.from_parents(rows, parents)
    expect tree.labels.size == 5
    for row, node in nodes {
      expect tree.labels[node] == row
      expect tree.shape.children(node).map(child => tree.labels[child])
        == rows.filter(child => parents[child] == row)
    }
  }
}

// The fast numbering has to give up on just the tables that the plain one refuses.
fn check_numbering(parents: [Size?], least_share: Size) {
  labels = List.filled_by(parents.size, row => row)
  fast = number_rows(labels, parents, least_share)
  (tree, nodes) = plain_from_parents(labels, parents) catch _ {
    expect fast is none
    return
  }

  expect fast == Numbered { shape: tree.shape, labels: tree.labels, nodes }
}

test "every table of up to five rows is numbered as the plain version does it" {
  size = each(0..=5)
  for code in 0..(size + 1).pow(size) {
    parents = List.filled_by(size, row => Size.of(code / (size + 1).pow(row) % (size + 1) - 1))
    check_numbering(parents, 1 + code % 5)
  }
}

test "a generated table, good or bad, is numbered as the plain version does it" (
  picks: List<u8?>,
  is_sorted: Bool,
) {
  // A parent before its row can't make a cycle. Any other may even be out of range.
  parents = List.filled_by(picks.size, row => {
    choices = if is_sorted { row } else { picks.size + 1 }
    if picks[row] is some(pick) and choices > 0 { some(Size(pick % choices)) } else { none }
  })

  check_numbering(parents, 1)
}

// Returns each node's row, and each row's parent.
fn table_of(shape: Shape, is_shuffled: Bool) -> (List<Size>, List<Size?>) {
  var rows = List.filled_by(shape.size(), row => Size(row)), rng = random.new(7)
  if is_shuffled { rng.shuffle(edit rows) }
  var parents = List<Size?>.filled(rows.size, none)
  for node, row in rows {
    parents[row] = shape.parent(node).map(parent => rows[parent])
  }

  (rows, parents)
}

test "a large table, shuffled or not, is numbered or refused as the plain version does it" {
  var (rows, parents) = table_of(samples.large(each(Family.all), 1500), each(false, true))
  for least_share in [1, 1 << 14] { check_numbering(parents, Size(least_share)) }
  expect Tree<Size>.from_parents(rows, parents) == plain_from_parents(rows, parents)

  root = rows[rows.size - 1]
  parents[root] = root
  check_numbering(parents, 1)
  expect Tree<Size>.from_parents(rows, parents) fails :cycle(row) and row == root
}

// If the fast numbering wrongly gave up, from_parents would fall back, and only be slow.
test "a table with several shares of the usual size is numbered as the plain version does it" {
  (_, parents) = table_of(samples.large(each(Family.all), 40_000), true)
  check_numbering(parents, 1 << 14)
}

// A table this large is checked in several parts, and any one of them may have the fault.
test "a table of many thousands of rows is refused for one bad row, wherever that is" {
  size = 20_000
  row = Size(each(1, 9000, 16_383, size - 3))
  labels = List.filled(size, 0)
  var parents = List.filled_by(size, at => if at == 0 { none } else { some(Size(0)) })

  parents[row] = Size(size)
  expect Tree<Int>.from_parents(labels, parents) fails :unknown(unknown) and unknown == row

  // No climb gets to a cycle that has no leaf below it.
  (parents[row], parents[row + 1]) = (row + 1, row)
  expect Tree<Int>.from_parents(labels, parents) fails :cycle(bare) and bare == row

  parents[row + 2] = row + 1
  expect Tree<Int>.from_parents(labels, parents) fails :cycle(leafy) and leafy == row
}
