// Which node is whose child, apart from what the nodes hold.

part numbering, proofs/numbering

import parallel
import ./bits { Bits }
import ./column { Column, duplicate, most_narrow }
import ./parts { holds_below }
import ./table { child_rows, has_labels, is_table, rows_below }

// Nodes are numbered from 0 in the order that they're added, so a child's number is always below
// its parent's. There may be several roots.
pub type Shape {
  // The children of all nodes, one node's after another's.
  child_list: List<Size> = [],
  // Where each node's children start in child_list, and lastly where they end.
  starts: Column = :narrow([0]),
  parents: Column = :narrow([]),
}
  claim @starts.size() == @parents.size() + 1
  claim @starts.get(0) == 0 and @starts.get(@parents.size()) == @child_list.size
  claim every node in 0..@parents.size() { @starts.get(node) <= @starts.get(node + 1) }
  // A node's children come before it, have no other parent, and are all different.
  claim every node in 0..@parents.size() {
    every at in @starts.get(node)..@starts.get(node + 1) {
      @child_list[at] < node
        and @parents.get(@child_list[at]) == node
        and every earlier in @starts.get(node)..at { @child_list[earlier] != @child_list[at] }
    }
  }
  // A node is among its parent's children.
  claim every node in 0..@parents.size() {
    above = @parents.get(node)
    if above != no_parent {
      above < @parents.size()
        and any at in @starts.get(above)..@starts.get(above + 1) { @child_list[at] == node }
    }
  }

// Node 0 can't have children, so its number is free to mark a root.
const no_parent = 0

// Why a node couldn't be added. Each case holds the child that's at fault.
pub type BadChild = unknown(Int) | already_a_child(Int)

BadChild is Shown {
  fn text(self) -> LogLine {
    match self {
      :unknown(node) => "there is no node {node}"
      :already_a_child(node) => "node {node} can only be a child once"
    }
  }
}

pub fn Shape.new() -> Shape { Shape {} }

// Makes the copy on all cores.
internal fn Shape.duplicate(self) -> Shape {
  claim result == self

  Shape {
    child_list: duplicate(@child_list),
    starts: @starts.duplicate(),
    parents: @parents.duplicate(),
  }
}

pub fn Shape.size(self) -> Size { @parents.size() }

pub fn Shape.children(self, node: Size) -> [Size] {
  require node < @size()
  claim every child in result { child < node and @parent(child) == node }
  claim result.all_distinct(child => child)

  (start, end) = @starts.pair(node)
  @child_list[start..end]
}

// How many children a node has, and the first of them. For a leaf, that's just some node.
internal inline fn Shape.count_and_first_child(self, node: Size) -> (Int, Size) {
  (start, end) = @starts.pair(node)
  (end - start, @child_list.get(start) else 0)
}

// Asks for the memory that says where a node's children are.
internal inline fn Shape.prefetch(self, node: Size) {
  if @starts is :narrow(starts) { starts.prefetch(node) }
}

// Returns none for a root.
pub fn Shape.parent(self, node: Size) -> Size? {
  require node < @size()

  parent = @parents.get(node)
  if parent == no_parent { none } else { parent }
}

// Adds a node above these roots, which become its children in this order, and returns its number.
pub inline fn Shape.add(edit self, children: [Size]) -> Size fails BadChild {
  claim succeeds == (old self).can_adopt(children)
  claim if fails { identical(self, old self) }
  claim if fails BadChild(why) { (old self).is_fault(why, children) }
  claim if succeeds {
    result == (old self).size() and @size() == result + 1 and @children(result) == children
  }

  claim every other in 0..(old self).size() { @children(other) == (old self).children(other) }

  node = @size()
  adopt(edit @parents, children, node)

  @child_list.extend(children)
  @starts.push(@child_list.size)
  @parents.push(no_parent)
  node
}

// Gives all of the children this parent, or else none of them.
inline fn adopt(edit parents: Column, children: [Size], parent: Size) fails BadChild {
  proved require parent == parents.size()
  claim succeeds == are_free(old parents, children)
  claim if fails { parents == old parents } else { has_set(old parents, children, parent, parents) }

  for at, child in children {
    invariant are_free(old parents, children[..at])
    invariant has_set(old parents, children[..at], parent, parents)

    if child >= parents.size() or parents.get(child) != no_parent {
      fail refuse(edit parents, children, at)
    }

    parents.set(child, parent)
  }
}

// Lets go of the children before the one that couldn't be adopted, and says what's wrong. A child
// that's listed twice is only reported if none is unknown or taken.
fn refuse(edit parents: Column, children: [Size], stuck_at: Size) -> BadChild {
  claim has_set(old parents, children[..stuck_at], no_parent, parents)

  for child in children[..stuck_at] { parents.set(child, no_parent) }

  for child in children[stuck_at..] {
    if child >= parents.size() { return :unknown(child) }
    if parents.get(child) != no_parent { return :already_a_child(child) }
  }

  :already_a_child(children[stuck_at])
}

// Whether these are different nodes, and all of them are roots.
pub spec fn Shape.can_adopt(self, children: [Size]) -> Bool {
  children.all_distinct(node => node)
    and every node in children { node < @size() and @parent(node) is none }
}

// Whether this is really wrong with one of the children.
pub spec fn Shape.is_fault(self, why: BadChild, children: [Size]) -> Bool {
  match why {
    :unknown(node) => node >= @size() and any child in children { child == node }
    :already_a_child(node) => node < @size() and any at, child in children {
      child == node and (@parent(child) is not none or children[..at].has(child))
    }
  }
}

spec fn are_free(parents: Column, nodes: [Size]) -> Bool {
  nodes.all_distinct(node => node)
    and every node in nodes { node < parents.size() and parents.get(node) == no_parent }
}

// `after` has this parent for these children, and is otherwise the same as `before`.
spec fn has_set(before: Column, children: [Size], parent: Size, after: Column) -> Bool {
  after.size() == before.size()
    and (after is :narrow(_)) == (before is :narrow(_))
    and every node in 0..after.size() {
      after.get(node) == if children.has(node) { parent } else { before.get(node) }
    }
}

// `parent` agrees with `children`.
pub proof fn parent_has_child(shape: Shape, node: Size) {
  require node < shape.size()
  claim if shape.parent(node) is some(parent) {
    node < parent < shape.size() and shape.children(parent).has(node)
  }
}
