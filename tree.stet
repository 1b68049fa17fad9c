// A tree with a label on each node.

import ./shape { BadChild, Shape }

// A label says what a node does with its children's values. `labels` is indexed by node.
pub type Tree<Label: Owned> { pub readonly shape: Shape, pub readonly labels: List<Label> }
  where labels.size == shape.size()

pub fn Tree.new() -> Tree<Label> { Tree { shape: Shape.new(), labels: [] } }

// Adds a node above these roots, which become its children in this order, and returns its number.
pub fn Tree.add(edit self, take label: Label, children: [Size] = []) -> Size fails BadChild {
  node = @shape.add(children)
  @labels.push(label)
  node
}
