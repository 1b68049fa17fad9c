test "nodes are numbered as they're added, and keep their children in order" {
  var tree = Tree<Text>.new()
  left = tree.add("left")
  right = tree.add("right")
  root = tree.add("root", [right, left])
  expect (left, right, root) == (0, 1, 2)
  expect tree.labels == ["left", "right", "root"]
  expect tree.shape.children(root) == [right, left] and tree.shape.children(left).is_empty()
  expect tree.shape.parent(left) == root and tree.shape.parent(root) is none
}

test "a child that's unknown, taken or listed twice is refused, and nothing changes" {
  var tree = Tree<Text>.new()
  taken = tree.add("taken")
  root = tree.add("root", [taken])
  free = tree.add("free")
  before = copy tree

  expect tree.add("its own child", [free, 3]) fails :unknown(3)
  expect tree.add("second parent", [free, taken]) fails :already_a_child(0)
  expect tree.add("twins", [root, free, free]) fails :already_a_child(2)
  expect tree == before
  expect tree.add("fine", [free, root]) == 3
}

test "a refusal names the child" {
  expect "{BadChild.unknown(7)}" == "there is no node 7"
  expect "{BadChild.already_a_child(7)}" == "node 7 can only be a child once"
}
