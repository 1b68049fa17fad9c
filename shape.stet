// Which node is whose child, apart from what the nodes hold.

// Nodes are numbered from 0 in the order that they're added, so a child's number is always below
// its parent's. There may be several roots.
pub type Shape {
  // The children of all nodes, one node's after another's.
  child_list: List<Size> = [],
  // Where each node's children are in child_list.
  spans: List<Span> = [],
  parents: List<Size?> = [],
}
  claim @spans.size == @parents.size
  claim every span in @spans { span.end <= @child_list.size }
  // A node's children come before it, have no other parent, and are all different.
  claim every node, span in @spans {
    every at in span.start..span.end {
      @child_list[at] < node
        and @parents[@child_list[at]] == node
        and every earlier in span.start..at { @child_list[earlier] != @child_list[at] }
    }
  }
  // A node is among its parent's children.
  claim every node, parent in @parents {
    if parent is some(above) {
      above < @spans.size
        and any at in @spans[above].start..@spans[above].end { @child_list[at] == node }
    }
  }

data Span { start: Size, end: Size } where start <= end

// Why a node couldn't be added. Each case holds the child that's at fault.
pub type BadChild = unknown(Int) | already_a_child(Int)

BadChild is Shown {
  fn text(self) -> LogLine {
    match self {
      :unknown(node) => "there is no node {node}"
      :already_a_child(node) => "node {node} can only be a child once"
    }
  }
}

pub fn Shape.new() -> Shape { Shape {} }

pub fn Shape.size(self) -> Size { @parents.size }

pub fn Shape.children(self, node: Size) -> [Size] {
  require node < @size()
  claim every child in result { child < node and @parent(child) == node }
  claim result.all_distinct(child => child)

  span = @spans[node]
  @child_list[span.start..span.end]
}

// Returns none for a root.
pub fn Shape.parent(self, node: Size) -> Size? {
  require node < @size()

  @parents[node]
}

// Adds a node above these roots, which become its children in this order, and returns its number.
pub fn Shape.add(edit self, children: [Size]) -> Size fails BadChild {
  claim succeeds == (old self).can_adopt(children)
  claim if fails { identical(self, old self) }
  claim if succeeds {
    result == (old self).size() and @size() == result + 1 and @children(result) == children
  }

  claim every other in 0..(old self).size() { @children(other) == (old self).children(other) }

  node = @size()
  adopt(edit @parents, children, node)

  start = @child_list.size
  @child_list.extend(children)
  @spans.push(Span { start, end: @child_list.size })
  @parents.push(none)
  node
}

// Gives all of the children this parent, or else none of them.
fn adopt(edit parents: [Size?], children: [Size], parent: Size) fails BadChild {
  claim succeeds == are_free(old parents, children)
  claim every node in 0..parents.size {
    parents[node]
      == if succeeds and children.has(node) { some(parent) } else { (old parents)[node] }
  }

  for child in children {
    if child >= parents.size { fail :unknown(child) }
    if parents[child] is not none { fail :already_a_child(child) }
  }

  for at, child in children {
    invariant are_free(old parents, children[..at])

    // Only a child that's listed twice can have a parent by now.
    if parents[child] is not none {
      for undone in 0..at {
        invariant every node in 0..parents.size {
          parents[node]
            == if children[undone..at].has(node) { some(parent) } else { (old parents)[node] }
        }

        parents[children[undone]] = none
      }

      fail :already_a_child(child)
    }

    parents[child] = parent
  }
}

pub spec fn Shape.can_adopt(self, children: [Size]) -> Bool { are_free(@parents, children) }

// Whether these are different nodes, and all of them are roots.
spec fn are_free(parents: [Size?], nodes: [Size]) -> Bool {
  nodes.all_distinct(node => node)
    and every node in nodes { node < parents.size and parents[node] is none }
}

// `parent` agrees with `children`.
pub proof fn parent_has_child(shape: Shape, node: Size) {
  require node < shape.size()
  claim if shape.parent(node) is some(parent) {
    node < parent < shape.size() and shape.children(parent).has(node)
  }
}
