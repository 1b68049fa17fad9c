test "nodes are numbered as they're added, and keep their children in order" {
  var tree = Tree<Text>.new()
  left = tree.add("left")
  right = tree.add("right")
  root = tree.add("root", [right, left])
  expect (left, right, root) == (0, 1, 2)
  expect tree.labels == ["left", "right", "root"]
  expect tree.shape.children(root) == [right, left] and tree.shape.children(left).is_empty()
  expect tree.shape.parent(left) == root and tree.shape.parent(root) is none
}

test "a child that's unknown, taken or listed twice is refused, and nothing changes" {
  var tree = Tree<Text>.new()
  taken = tree.add("taken")
  root = tree.add("root", [taken])
  free = tree.add("free")
  before = copy tree

  expect tree.add("its own child", [free, 3]) fails :unknown(3)
  expect tree.add("second parent", [free, taken]) fails :already_a_child(0)
  expect tree.add("twins", [root, free, free]) fails :already_a_child(2)
  expect tree.add("twins, and worse", [free, free, taken]) fails :already_a_child(0)
  expect tree.add("twins, and worse", [free, free, 9]) fails :unknown(9)
  expect tree == before
  expect tree.add("fine", [free, root]) == 3
}

test "a refusal names the child" {
  expect "{BadChild.unknown(7)}" == "there is no node 7"
  expect "{BadChild.already_a_child(7)}" == "node 7 can only be a child once"
}

test "rows may list a parent before its children" {
  (tree, nodes) = Tree<Text>.from_parents(["root", "left", "right", "deep"], [none, 0, 0, 1])
  expect nodes.map(node => tree.labels[node]) == ["root", "left", "right", "deep"]
  expect tree.shape.children(nodes[0]) == [nodes[1], nodes[2]]
  expect tree.shape.children(nodes[1]) == [nodes[3]]
}

test "rows that aren't a tree are refused" {
  expect Tree<Int>.from_parents([0, 0], [none, 2]) fails :unknown(1)
  expect Tree<Int>.from_parents([0, 0], [none, 1]) fails :cycle(1)
  expect Tree<Int>.from_parents([0, 0, 0], [1, 2, 1]) fails :cycle(1)
  expect "{BadParent.unknown(1)}" == "the parent of row 1 isn't a row"
  expect "{BadParent.cycle(1)}" == "row 1 is its own ancestor"
}

fn is_own_ancestor(parents: [Size?], row: Size) -> Bool {
  var at = row
  for _ in parents {
    at = parents[at] else return false
    if at == row { return true }
  }

  false
}

test "every table of five rows becomes its tree, unless it has a cycle" {
  rows = List.filled_by(5, row => Size(row))
  for code in 0..6.pow(5) {
    parents = rows.map(row => Size.of(code / 6.pow(row) % 6 - 1))
    if rows.find_where(row => is_own_ancestor(parents, row)) is some(first) {
      expect Tree<Size>.from_parents(rows, parents) fails :cycle(row) and row == first
      continue
    }

    (tree, nodes) = Tree<Size>.from_parents(rows, parents)
    expect tree.labels.size == 5
    for row, node in nodes {
      expect tree.labels[node] == row
      expect tree.shape.children(node).map(child => tree.labels[child])
        == rows.filter(child => parents[child] == row)
    }
  }
}
