// Shapes for the tests to share.

import random
import ./shape { Shape }
import ./tree { Tree }

// Each step adds a node, and has it adopt up to `count` of the latest roots.
pub data Growth { count: u8 where it <= 4, is_reversed: Bool }

// Every ordered forest whose nodes have at most four children can be grown this way.
pub fn grown(steps: [Growth]) -> Shape {
  var shape = Shape.new(), roots = List<Size>()
  for step in steps {
    var children = roots.split_off(max(roots.size - step.count, 0))
    if step.is_reversed { children.reverse() }
    roots.push(shape.add(children))
  }

  shape
}

// Calls `check` with every ordered forest of up to `room` more nodes.
pub fn each_forest<E>(
  room: Size,
  check: fn(Shape) fails E,
  shape: Shape = Shape.new(),
  roots: [Size] = [],
) {
  check(shape)
  if room == 0 { return }

  for kept in 0..=roots.size {
    var larger = copy shape
    node = larger.add(roots[kept..])
    each_forest(room - 1, check, larger, roots[..kept] + [node])
  }
}

pub type Family = spine | comb | zigzag | star | balanced | stretched | scattered | braided

// Returns a shape of about this many nodes.
pub fn large(family: Family, size: Size) -> Shape {
  var shape = Shape.new()
  match family {
    :spine => {
      var top = shape.add([])
      while shape.size() < size { top = shape.add([top]) }
    }
    :comb | :zigzag => {
      var top = shape.add([])
      while shape.size() < size {
        leaf = shape.add([])
        is_flipped = family == :zigzag and leaf % 4 == 1
        top = shape.add(if is_flipped { [leaf, top] } else { [top, leaf] })
      }
    }
    :star => {
      var leaves = List<Size>()
      while shape.size() < size - 1 { leaves.push(shape.add([])) }
      _ = shape.add(leaves)
    }
    :balanced => _ = add_balanced(edit shape, size, 0)
    :stretched => _ = add_balanced(edit shape, size, 1)
    :scattered => {
      var rng = random.new(1), roots = List<Size>()
      while shape.size() < size {
        var children = List<Size>()
        for _ in 0..min(rng.below(3), roots.size) {
          children.push(roots.swap_remove(rng.below(roots.size)))
        }

        roots.push(shape.add(children))
      }
    }
    // Spines of many lengths, which grow in a random order, below one wide node.
    :braided => {
      var rng = random.new(2), tops = List.filled_by(100, _ => shape.add([]))
      while shape.size() < size - 1 {
        spine = rng.below(rng.below(tops.size) + 1)
        tops[spine] = shape.add([tops[spine]])
      }

      rng.shuffle(edit tops)
      _ = shape.add(tops)
    }
  }

  shape
}

// Adds a binary tree with a chain of `stretch` nodes above each fork, and returns its top. A
// stretch of one leaves nothing to pair up at first.
fn add_balanced(edit shape: Shape, size: Int, stretch: Size) -> Size {
  half = (size - 1 - stretch) / 2
  var children = List<Size>()
  if half > stretch {
    for _ in 0..2 { children.push(add_balanced(edit shape, half, stretch)) }
  }

  var top = shape.add(children)
  for _ in 0..stretch { top = shape.add([top]) }
  top
}

// Gives a shape these labels in turn, starting again when they run out.
pub fn labeled<Label: Owned + Copy>(shape: Shape, labels: [Label]) -> Tree<Label> {
  var tree = Tree<Label>.new()
  for node in 0..shape.size() {
    _ = tree.add(labels[node % labels.size], shape.children(node))
  }

  tree
}
