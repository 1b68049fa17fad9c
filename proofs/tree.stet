// Why the plain numbering lists every row of a tree, and only gets stuck on a cycle.

part of tree

// These are different rows, and each comes after all of its children.
spec fn is_children_first(parents: [Size?], order: [Size]) -> Bool {
  order.all_distinct(row => row) and every at, row in order {
    row < parents.size and every child in child_rows(parents, row) {
      any earlier in 0..at { order[earlier] == child }
    }
  }
}

// The shape has the first rows in this order, each with its own children.
spec fn has_first_rows(shape: Shape, parents: [Size?], order: [Size], nodes: [Size]) -> Bool {
  shape.size() <= order.size and nodes.size == parents.size and every node in 0..shape.size() {
    order[node] < nodes.size
      and nodes[order[node]] == node
      and shape.children(node) == child_rows(parents, order[node]).map(child => nodes[child])
  }
}

// The next row's children are all there, and no other node has taken them.
proof fn children_are_roots(
  shape: Shape,
  parents: [Size?],
  order: [Size],
  nodes: [Size],
  children: [Size],
) {
  require is_children_first(parents, order), has_first_rows(shape, parents, order, nodes)
  require shape.size() < order.size
  require children == child_rows(parents, order[shape.size()]).map(child => nodes[child])
  claim shape.can_adopt(children)

  rows = child_rows(parents, order[shape.size()])
  prove every at, child in children { child < shape.size() and order[child] == rows[at] }
  prove every child in children { shape.parent(child) is none } by {
    parent_has_child(shape, child)
    if shape.parent(child) is some(parent) and shape.children(parent).find(child) is some(rank) {
      prove order[child] == child_rows(parents, order[parent])[rank]
    }
  }
}

spec fn is_listed(order: [Int], row: Int) -> Bool {
  any listed in order { listed == row }
}

spec fn unlisted_below(parents: [Size?], order: [Size], row: Int) -> Int {
  opaque

  claim result >= 0
  claim (result == 0) == every child in child_rows(parents, row) { is_listed(order, child) }
  claim if order.is_empty() { result == child_rows(parents, row).size }

  child_rows(parents, row).count(child => not is_listed(order, child))
}

spec fn counts_unlisted(counts: [Int], parents: [Size?], order: [Size]) -> Bool {
  counts.size == parents.size
    and every row, count in counts { count == unlisted_below(parents, order, row) }
}

proof fn one_more_row(parents: [Size?], order: [Size], row: Size) {
  require row < parents.size, not is_listed(order, row)
  claim every other in 0..parents.size {
    unlisted_below(parents, order + [row], other)
      == unlisted_below(parents, order, other) - Int(is_below(parents, row, other))
  } by {
    unfold unlisted_below(parents, order + [row], other)
    unfold unlisted_below(parents, order, other)
  }
}

// Each row that isn't listed has a child that isn't either.
spec fn is_stuck(parents: [Size?], order: [Size]) -> Bool {
  every row in 0..parents.size {
    is_listed(order, row) or unlisted_below(parents, order, row) > 0
  }
}

proof fn no_tree_is_stuck(parents: [Size?], order: [Size], row: Int) {
  require is_stuck(parents, order), 0 <= row < parents.size, not is_listed(order, row)
  claim not is_tree(parents)

  prove every shape: Shape {
    every nodes: List<Size> { not is_table(shape, parents, nodes) }
  } by {
    has_a_bottom(shape, parents, nodes, order, row)
  }
}

// A child's node is below its parent's, so they can't go down for ever.
proof fn has_a_bottom(shape: Shape, parents: [Size?], nodes: [Size], order: [Size], row: Int) {
  require is_stuck(parents, order), is_table(shape, parents, nodes), 0 <= row < parents.size
  decreases nodes[row]
  claim is_listed(order, row)

  children = child_rows(parents, row)
  if children.find_where(child => not is_listed(order, child)) is some(at) {
    has_a_bottom(shape, parents, nodes, order, children[at])
  }
}
