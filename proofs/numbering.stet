// Why the lists that numbering.stet builds are a shape, and the table's own.

part of shape

// `above` has each row's parent, or the extra row for a root.
spec fn has_parents(above: [u32], parents: [Size?]) -> Bool {
  above.size == parents.size and every row, parent in parents {
    if parent is some(other) {
      above[row] == other < parents.size
    } else {
      above[row] == parents.size
    }
  }
}

// Each row before `end` has its place among its siblings.
spec fn has_ranks(ranks: [u32], parents: [Size?], end: Int) -> Bool {
  0 <= end <= parents.size == ranks.size and every row in 0..end {
    if parents[row] is some(parent) {
      siblings = rows_below(parents, parent, end)
      ranks[row] < siblings.size and siblings[ranks[row]] == row
    }
  }
}

spec fn are_inverse(rows: [u32], nodes: [u32]) -> Bool {
  rows.size == nodes.size
    and (every row, node in nodes { node < rows.size and rows[node] == row })
    and every node, row in rows { row < nodes.size and nodes[row] == node }
}

proof fn inverts_both_ways(rows: [u32], nodes: [u32]) {
  require rows.size == nodes.size
  require every row, node in nodes { node < rows.size and rows[node] == row }
  claim are_inverse(rows, nodes)

  pigeonhole_in_range(nodes, node => node, 0, rows.size)
}

// Whether this is what a shape keeps as the parent of the row's node.
spec fn is_parent_node(found: Int, row: Int, parents: [Size?], nodes: [u32]) -> Bool {
  0 <= row < parents.size == nodes.size
    and if parents[row] is some(parent) {
      parent < nodes.size and nodes[row] < found == nodes[parent]
    } else {
      found == no_parent
    }
}

spec fn has_parent_nodes(parent_nodes: [u32], parents: [Size?], nodes: [u32]) -> Bool {
  parent_nodes.size == parents.size == nodes.size
    and every row, found in parent_nodes { is_parent_node(found, row, parents, nodes) }
}

spec fn is_rising(numbers: [u32]) -> Bool {
  every later in 0..numbers.size {
    every earlier in 0..later { numbers[earlier] <= numbers[later] }
  }
}

// Each node has room for just its children.
spec fn has_starts(starts: [u32], parents: [Size?], rows: [u32]) -> Bool {
  rows.size == parents.size
    and starts.size == rows.size + 1
    and starts[0] == 0
    and is_rising(starts)
    and every node, row in rows {
      starts[node + 1] == starts[node] + child_rows(parents, row).size
    }
}

spec fn has_children(
  child_list: [u32],
  starts: [u32],
  parents: [Size?],
  rows: [u32],
  nodes: [u32],
) -> Bool {
  require are_inverse(rows, nodes), has_starts(starts, parents, rows)

  child_list.size == starts[rows.size] and every node, row in rows {
    every rank, child in child_rows(parents, row) {
      child_list[starts[node] + rank] == nodes[child]
    }
  }
}
