// A tree with a label on each node.

part proofs/tree

import ./shape { BadChild, Shape, number_rows, parent_has_child }
import ./table { child_rows, has_labels, is_below, is_table, is_tree, rows_below }

// A label says what a node does with its children's values. `labels` is indexed by node.
pub type Tree<Label: Owned> { pub readonly shape: Shape, pub readonly labels: List<Label> }
  claim @labels.size == @shape.size()

pub fn Tree.new() -> Tree<Label> { Tree { shape: Shape.new(), labels: [] } }

// Adds a node above these roots, which become its children in this order, and returns its number.
pub inline fn Tree.add(edit self, take label: Label, children: [Size] = []) -> Size fails BadChild {
  claim succeeds == (old @shape).can_adopt(children)
  claim if fails { identical(self, old self) }
  claim if fails BadChild(why) { (old @shape).is_fault(why, children) }
  claim if succeeds {
    result == (old @shape).size()
      and @shape.children(result) == children
      and identical(@labels, old @labels + [old label])
  }

  claim every other in 0..(old @shape).size() {
    @shape.children(other) == (old @shape).children(other)
  }

  node = @shape.add(children)
  @labels.push(label)
  node
}

// Why some rows aren't a tree. Each case holds the row that's at fault.
pub type BadParent = unknown(Size) | cycle(Size)

BadParent is Shown {
  fn text(self) -> LogLine {
    match self {
      :unknown(row) => "the parent of row {row} isn't a row"
      :cycle(row) => "row {row} is its own ancestor"
    }
  }
}

// A smaller table isn't worth the threads.
const least_to_share = 1000

// Builds a tree from rows in any order, each with a label and the row of its parent, or none for a
// root. Children keep the order of their rows. Returns the tree, and the node that each row became.
pub fn Tree.from_parents<Label: Owned + Copy>(
  labels: [Label],
  parents: [Size?],
) -> (Tree<Label>, List<Size>) fails BadParent {
  require labels.size == parents.size
  claim succeeds == is_tree(parents)
  claim if succeeds {
    is_table(result.0.shape, parents, result.1) and has_labels(result.0.labels, labels, result.1)
  }

  tested claim same as plain_from_parents

  if parents.size >= least_to_share and number_rows(labels, parents) is some(table) {
    return (Tree { shape: table.shape, labels: table.labels }, table.nodes)
  }

  plain_from_parents(labels, parents)
}

// Does the same on one thread, for any number of rows, and finds the row that's at fault.
fn plain_from_parents<Label: Owned + Copy>(
  labels: [Label],
  parents: [Size?],
) -> (Tree<Label>, List<Size>) fails BadParent {
  require labels.size == parents.size
  claim succeeds == is_tree(parents)
  claim if succeeds {
    is_table(result.0.shape, parents, result.1) and has_labels(result.0.labels, labels, result.1)
  }

  var below = List.filled(parents.size, List<Size>())
  for row, parent in parents {
    invariant every earlier in 0..row { (parents[earlier] else 0) < parents.size }

    parent_row = parent else continue
    if parent_row >= parents.size { fail :unknown(row) }
    below[parent_row].push(row)
  }

  order = children_first(parents, below)
  var tree = Tree<Label>.new(), nodes = List<Size>.filled(parents.size, 0)
  for node, row in order {
    invariant tree.shape.size() == node
    invariant every added in 0..node { identical(tree.labels[added], labels[order[added]]) }
    invariant has_first_rows(tree.shape, parents, order, nodes)

    children = below[row].map(child => nodes[child])
    proof children_are_roots(tree.shape, parents, order, nodes, children)  // So this can't panic.
    nodes[row] = tree.add(labels[row], children) catch _ { panic("a row has just one parent") }
  }

  prove is_table(tree.shape, parents, nodes)
  (tree, nodes)
}

// Lists the rows so that each comes after its children, which are in `below`.
fn children_first(parents: [Size?], below: [List<Size>]) -> List<Size> fails BadParent {
  proved require below.size == parents.size
    and every row, rows in below { rows == child_rows(parents, row) }
  claim if fails { not is_tree(parents) }
  claim if succeeds {
    is_children_first(parents, result)
      and result.size == parents.size
      and every row in 0..parents.size { result.has(row) }
  }

  var unlisted = below.map(rows => rows.size), order = List<Size>()
  for leaf, rows in below {
    invariant is_children_first(parents, order) and counts_unlisted(unlisted, parents, order)
    invariant every row in 0..parents.size {
      is_listed(order, row) == if below[row].is_empty() { row < leaf } else { unlisted[row] == 0 }
    }

    if not rows.is_empty() { continue }

    // Go up for as long as each row is the last of its parent's children to be listed.
    var row = leaf
    loop {
      invariant is_children_first(parents, order) and counts_unlisted(unlisted, parents, order)
      invariant 0 <= row < parents.size
        and unlisted[row] == 0
        and (row == leaf or not below[row].is_empty())
      invariant every other in 0..parents.size {
        is_listed(order, other)
          == (other != row
            and if below[other].is_empty() { other <= leaf } else { unlisted[other] == 0 })
      }

      proof one_more_row(parents, order, row)
      order.push(row)
      row = parents[row] else break
      unlisted[row] -= 1
      if unlisted[row] != 0 { break }
    }
  }

  // With one parent for each row, only the rows of a cycle can be left waiting for a child.
  if unlisted.find_where(count => count > 0) is some(row) {
    proof no_tree_is_stuck(parents, order, row)
    fail :cycle(row)
  }

  proof {
    pigeonhole_in_range(order, row => row, 0, parents.size)
    pigeonhole(range_list(0, parents.size), row => row, order)
  }

  order
}
