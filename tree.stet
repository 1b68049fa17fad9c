// A tree with a label on each node.

import ./shape { BadChild, Shape, number_rows }

// A label says what a node does with its children's values. `labels` is indexed by node.
pub type Tree<Label: Owned> { pub readonly shape: Shape, pub readonly labels: List<Label> }
  claim @labels.size == @shape.size()

pub fn Tree.new() -> Tree<Label> { Tree { shape: Shape.new(), labels: [] } }

// Adds a node above these roots, which become its children in this order, and returns its number.
pub inline fn Tree.add(edit self, take label: Label, children: [Size] = []) -> Size fails BadChild {
  claim succeeds == (old @shape).can_adopt(children)
  claim if fails { identical(self, old self) }
  claim if succeeds {
    @shape.children(result) == children and identical(@labels, old @labels + [old label])
  }

  node = @shape.add(children)
  @labels.push(label)
  node
}

// Why some rows aren't a tree. Each case holds the row that's at fault.
pub type BadParent = unknown(Size) | cycle(Size)

BadParent is Shown {
  fn text(self) -> LogLine {
    match self {
      :unknown(row) => "the parent of row {row} isn't a row"
      :cycle(row) => "row {row} is its own ancestor"
    }
  }
}

// A smaller table isn't worth the threads.
const least_to_share = 1000

// Builds a tree from rows in any order, each with a label and the row of its parent, or none for a
// root. Children keep the order of their rows. Returns the tree, and the node that each row became.
pub fn Tree.from_parents<Label: Owned + Copy>(
  labels: [Label],
  parents: [Size?],
) -> (Tree<Label>, List<Size>) fails BadParent {
  require labels.size == parents.size
  tested claim same as plain_from_parents

  if parents.size >= least_to_share and number_rows(labels, parents) is some(table) {
    return (Tree { shape: table.shape, labels: table.labels }, table.nodes)
  }

  plain_from_parents(labels, parents)
}

// Does the same on one thread, for any number of rows, and finds the row that's at fault.
fn plain_from_parents<Label: Owned + Copy>(
  labels: [Label],
  parents: [Size?],
) -> (Tree<Label>, List<Size>) fails BadParent {
  require labels.size == parents.size

  var child_rows = List.filled(parents.size, List<Size>())
  for row, parent in parents {
    parent_row = parent else continue
    if parent_row >= parents.size { fail :unknown(row) }
    child_rows[parent_row].push(row)
  }

  var tree = Tree<Label>.new(), nodes = List<Size>.filled(parents.size, 0)
  for row in children_first(parents, child_rows) {
    children = child_rows[row].map(child => nodes[child])
    nodes[row] = tree.add(labels[row], children) catch _ { panic("a row has just one parent") }
  }

  (tree, nodes)
}

// Lists the rows so that each comes after its children.
fn children_first(parents: [Size?], child_rows: [List<Size>]) -> List<Size> fails BadParent {
  var unlisted = child_rows.map(rows => rows.size), order = List<Size>()
  for leaf, rows in child_rows {
    if not rows.is_empty() { continue }

    // Go up for as long as each row is the last of its parent's children to be listed.
    var row = leaf
    loop {
      order.push(row)
      row = parents[row] else break
      unlisted[row] -= 1
      if unlisted[row] != 0 { break }
    }
  }

  // With one parent for each row, only the rows of a cycle can be left waiting for a child.
  if unlisted.find_where(count => count > 0) is some(row) { fail :cycle(row) }
  order
}
