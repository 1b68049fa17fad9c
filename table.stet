// What it means for a shape to be a table of parents. Only claims use this module.

import ./shape { Shape }

// Of the rows before `end`, the ones that have this parent, in order.
pub spec fn rows_below(parents: [Size?], parent: Int, end: Int) -> List<Int> {
  require 0 <= end <= parents.size
  decreases end
  claim every row in result { 0 <= row < end and is_below(parents, row, parent) }
  claim every row in 0..end {
    if is_below(parents, row, parent) { result.has(row) }
  }

  claim result.all_distinct(row => row)

  if end == 0 { return [] }
  earlier = rows_below(parents, parent, end - 1)
  if is_below(parents, end - 1, parent) { earlier + [end - 1] } else { earlier }
}

pub spec fn child_rows(parents: [Size?], parent: Int) -> List<Int> {
  rows_below(parents, parent, parents.size)
}

pub spec fn is_below(parents: [Size?], row: Int, parent: Int) -> Bool {
  0 <= row < parents.size and parents[row] is some(above) and above == parent
}

// Each row has a node of its own, whose children are those of the rows below it, in their order.
pub spec fn is_table(shape: Shape, parents: [Size?], nodes: [Size]) -> Bool {
  nodes.size == parents.size == shape.size()
    and nodes.all_distinct(node => node)
    and every row, node in nodes {
      node < shape.size()
        and (parents[row] else 0) < parents.size
        and shape.children(node) == child_rows(parents, row).map(child => nodes[child])
    }
}

// Whether any shape at all has these rows.
pub spec fn is_tree(parents: [Size?]) -> Bool {
  any shape: Shape {
    any nodes: List<Size> { is_table(shape, parents, nodes) }
  }
}

// Each row's label has gone to its node.
pub spec fn has_labels<Label: Exact>(by_node: [Label], by_row: [Label], nodes: [Size]) -> Bool {
  by_node.size == by_row.size == nodes.size and every row, node in nodes {
    node < by_node.size and identical(by_node[node], by_row[row])
  }
}
