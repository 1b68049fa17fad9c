// Which node is whose child, apart from what the nodes hold.

// Nodes are numbered from 0 in the order that they're added, so a child's number is always below
// its parent's. There may be several roots.
pub type Shape {
  // The children of all nodes, one node's after another's.
  child_list: List<Size> = [],
  // Where each node's children are in child_list.
  spans: List<Span> = [],
  parents: List<Size?> = [],
}

data Span { start: Size, end: Size }

// Why a node couldn't be added. Each case holds the child that's at fault.
pub type BadChild = unknown(Int) | already_a_child(Int)

BadChild is Shown {
  fn text(self) -> LogLine {
    match self {
      :unknown(node) => "there is no node {node}"
      :already_a_child(node) => "node {node} can only be a child once"
    }
  }
}

pub fn Shape.new() -> Shape { Shape {} }

pub fn Shape.size(self) -> Size { @parents.size }

pub fn Shape.children(self, node: Size) -> [Size] {
  require node < @size()

  span = @spans[node]
  @child_list[span.start..span.end]
}

// Returns none for a root.
pub fn Shape.parent(self, node: Size) -> Size? {
  require node < @size()

  @parents[node]
}

// Adds a node above these roots, which become its children in this order, and returns its number.
pub fn Shape.add(edit self, children: [Size]) -> Size fails BadChild {
  node = @size()
  adopt(edit @parents, children, node)

  start = @child_list.size
  @child_list.extend(children)
  @spans.push(Span { start, end: @child_list.size })
  @parents.push(none)
  node
}

// Gives all of the children this parent, or else none of them.
fn adopt(edit parents: [Size?], children: [Size], parent: Size) fails BadChild {
  for child in children {
    if child >= parents.size { fail :unknown(child) }
    if parents[child] is not none { fail :already_a_child(child) }
  }

  for at, child in children {
    // Only a child that's listed twice can have a parent by now.
    if parents[child] is not none {
      for earlier in children[..at] { parents[earlier] = none }
      fail :already_a_child(child)
    }

    parents[child] = parent
  }
}
