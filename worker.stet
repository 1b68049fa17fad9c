// Does one job.

import ./algebra { Algebra, composes, evaluates_to, is_lawful }
import ./block { Block }
import ./cell { Cell, Inputs, holds, surround }
import ./job { Job, Join }
import ./known { Known }
import ./outcome { Slot }
import ./shape { Shape, parent_has_child }

// What the jobs read. `cells` starts at node `first`, and has all of their inputs.
internal data Worker<A: Algebra> {
  algebra: read A,
  shape: read Shape,
  labels: [A.Label],
  cells: [A.Cell],
  first: Size,
  // What was known when the round started.
  before: ProofOnly<List<Slot<A>>>,
}

// `block` is the one that has the node.
internal inline fn Worker.final_value(self, node: Size, block: Block<A>) -> A.Value {
  claim if @can_read(node, block) and @known().progress().is_ready(:finish(node)) {
    @known().vouches_for(node, :finished(result))
  }

  value = if block.pending(node) is some(pending) {
    @algebra.apply_packed(pending.operation, @cells[pending.source - @first].value())
  } else {
    @evaluate(node)
  }

  prove every values: List<A.Value> {
    if @can_read(node, block)
        and @known().progress().is_ready(:finish(node))
        and @known().leads_to(values) {
      identical(value, values[node])
    }
  } by {
    prove @before[node].agrees(@algebra, node, values)
    if block.waits_with(node) is some(pending) {
      prove not @known().progress().awaits(node, pending.source)
      prove @before[pending.source].agrees(@algebra, pending.source, values)
    } else {
      has_inputs(self, node, -1, @shape.children(node), values)
    }
  }

  proof unfold @known().vouches_for(node, :finished(value))
  value
}

inline fn Worker.evaluate(self, node: Size) -> A.Value {
  claim every values: List<A.Value> {
    if @known().leads_to(values) and @has(@shape.children(node), values) {
      identical(result, values[node])
    }
  }

  @algebra.evaluate_inputs(@labels[node], @inputs(@shape.children(node)))
}

internal inline fn Worker.joined_operation(
  self,
  join: Join,
  outer_block: Block<A>,
  inner_block: Block<A>,
) -> A.Packed {
  spec is_ready = @can_read(join.outer, outer_block)
    and @can_read(join.inner, inner_block)
    and @known().progress().is_ready(:join(join))
  claim if is_ready {
    @known().vouches_for(join.outer, :waiting(result, join.source))
  }

  outer = if outer_block.pending(join.outer) is some(pending) {
    pending.operation
  } else {
    @partial(join.outer, join.inner)
  }

  inner = if inner_block.pending(join.inner) is some(pending) {
    pending.operation
  } else {
    @partial(join.inner, join.source)
  }

  joined = @algebra.compose_packed(outer, inner)
  prove every values: List<A.Value> {
    if is_ready and @known().leads_to(values) {
      @algebra.gives(joined.unpacked(), values[join.source], values[join.outer])
    }
  } by {
    prove @before[join.outer].agrees(@algebra, join.outer, values)
    prove @before[join.inner].agrees(@algebra, join.inner, values)
    prove @algebra.gives(outer.unpacked(), values[join.inner], values[join.outer])
    prove @algebra.gives(inner.unpacked(), values[join.source], values[join.inner])
  }

  proof unfold @known().vouches_for(join.outer, :waiting(joined, join.source))
  joined
}

// What an untouched node will do with the value of the one child that it awaits.
inline fn Worker.partial(self, node: Size, awaited: Size) -> A.Packed {
  claim every values: List<A.Value> {
    if @is_fresh(node)
        and @known().progress().awaits_only(node, awaited)
        and @known().leads_to(values) {
      @algebra.gives(result.unpacked(), values[awaited], values[node])
    }
  }

  children = @shape.children(node)
  (earlier, later) = @inputs(children).around(awaited)
  operation = @algebra.partial_inputs(@labels[node], earlier, later)
  prove every values: List<A.Value> {
    if @is_fresh(node)
        and @known().progress().awaits_only(node, awaited)
        and @known().leads_to(values) {
      @algebra.gives(operation.unpacked(), values[awaited], values[node])
    }
  } by {
    (all, gap) = (children.map(child => values[child]), earlier.size())
    has_inputs(self, node, awaited, earlier.nodes, values)
    has_inputs(self, node, awaited, later.nodes, values)
    prove surround(earlier, later, all, gap) and identical(all[gap], values[awaited])
  }

  operation
}

inline fn Worker.inputs(self, nodes: [Size]) -> Inputs<A.Cell> {
  Inputs { cells: @cells, first: @first, nodes }
}

// It's `inline` for importers: otherwise the prover can't tell that this copy of an algebra that
// holds a function acts as the original does. See proofs/algebra.stet.
internal inline spec fn Worker.known(self) -> Known<A> {
  Known { algebra: @algebra, shape: @shape, labels: @labels, slots: @before }
}

// The cells still have the values that they had when the round started.
internal spec fn Worker.has_old_values(self) -> Bool {
  @before.size == @shape.size() and every place, cell in @cells {
    @first + place < @before.size
      and if @before[@first + place] is :finished(value) { identical(cell.held(), some(value)) }
  }
}

// The node was untouched, and its children's cells are among the worker's.
spec fn Worker.is_fresh(self, node: Size) -> Bool {
  @has_old_values()
    and node < @first + @cells.size
    and node < @before.size
    and @before[node] is :untouched
    and every child in @shape.children(node) { child >= @first }
}

// The block has the node as it was when the round started, and the worker has its inputs.
internal spec fn Worker.can_read(self, node: Size, block: Block<A>) -> Bool {
  @has_old_values()
    and node < @first + @cells.size
    and node < @before.size
    and identical(block.slot(node, @cells, @first), @before[node])
    and (block.waits_with(node) is not none
      or every child in @shape.children(node) { child >= @first })
}

spec fn Worker.has(self, nodes: [Size], values: [A.Value]) -> Bool {
  every node in nodes {
    @first <= node < @first + @cells.size
      and node < values.size
      and identical(@cells[node - @first].held(), some(values[node]))
  }
}

// The children that a node doesn't await are finished.
proof fn has_inputs<A: Algebra>(
  worker: Worker<A>,
  node: Size,
  awaited: Int,
  nodes: [Size],
  values: [A.Value],
) {
  require worker.is_fresh(node), worker.known().leads_to(values)
  require every child in nodes { child != awaited and worker.shape.children(node).has(child) }
  require every other in 0..worker.before.size {
    other == awaited or not worker.known().progress().awaits(node, other)
  }

  claim worker.has(nodes, values)

  prove every child in nodes {
    child < node and worker.before[child] is :finished(value) and identical(value, values[child])
  } by {
    prove child < node and not worker.known().progress().awaits(node, child)
  }
}
