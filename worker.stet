// Does one job.

import ./algebra { Algebra }
import ./block { Block }
import ./cell { Cell, Inputs }
import ./job { Job, Join }
import ./outcome { Slot }
import ./shape { Shape }

// What the jobs read. `cells` starts at node `first`, and has all of their inputs.
internal data Worker<A: Algebra> {
  algebra: read A,
  shape: read Shape,
  labels: [A.Label],
  cells: [A.Cell],
  first: Size,
}

// `block` is the one that has the node.
internal inline fn Worker.final_value(self, node: Size, block: Block<A>) -> A.Value {
  if block.pending(node) is some(pending) {
    @algebra.apply_packed(pending.operation, @cells[pending.source - @first].value())
  } else {
    @algebra.evaluate_inputs(@labels[node], @inputs(@shape.children(node)))
  }
}

internal inline fn Worker.joined_operation(
  self,
  join: Join,
  outer_block: Block<A>,
  inner_block: Block<A>,
) -> A.Packed {
  @algebra.compose_packed(
    if outer_block.pending(join.outer) is some(outer) {
      outer.operation
    } else {
      @partial(join.outer, join.inner)
    },
    if inner_block.pending(join.inner) is some(inner) {
      inner.operation
    } else {
      @partial(join.inner, join.source)
    },
  )
}

// What an untouched node will do with the value of the one child that it awaits.
inline fn Worker.partial(self, node: Size, awaited: Size) -> A.Packed {
  children = @shape.children(node)
  var gap = 0
  while children[gap] != awaited { gap += 1 }
  @algebra.partial_inputs(@labels[node], @inputs(children[..gap]), @inputs(children[gap + 1..]))
}

inline fn Worker.inputs(self, nodes: [Size]) -> Inputs<A.Cell> {
  Inputs { cells: @cells, first: @first, nodes }
}
