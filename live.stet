// A tree that keeps its values up to date as its labels change.

import ./algebra { Algebra }
import ./memo { Memo }
import ./plan { Plan }
import ./wiring { Wiring }

// A live tree borrows its plan, and owns its labels.
pub type LiveTree<A: Algebra> { id: Int, memo: Memo<A> }

// Why an update couldn't start.
pub type BadUpdate =
  // This is the first node in the list that doesn't exist.
  | unknown(Size)

BadUpdate is Shown {
  fn text(self) -> LogLine {
    match self {
      :unknown(node) => "there is no node {node}"
    }
  }
}

// Evaluates the tree on all cores. `labels` has one label for each of the plan's nodes. `id` is any
// number that names this live tree. Give a different one to each whose outcomes could be mixed up
// with this one's.
pub fn LiveTree.new(
  take algebra: A,
  plan: Plan,
  take labels: List<A.Label>,
  id: Int,
) -> LiveTree<A> {
  require labels.size == plan.shape.size()

  LiveTree { id, memo: Memo.new(algebra, Wiring.new(plan), labels) }
}

// The number of nodes.
pub fn LiveTree.size(self) -> Size { @memo.labels.size }

pub fn LiveTree.label(self, node: Size) -> read A.Label {
  require node < @size()

  @memo.labels[node]
}

// A root's value is just copied. Any other takes at most five of the algebra's calls for each
// binary digit of the number of nodes.
pub fn LiveTree.value(self, node: Size) -> A.Value {
  require node < @size()

  match @memo.wiring.steps[node].job {
    :finish(_) => @memo.value(node)
    :join(join) => @recover(node, join.source, @value(join.source))
  }
}

// Returns the values of all nodes, indexed by node. Each takes one of the algebra's calls at most.
pub fn LiveTree.values(self) -> List<A.Value> {
  var values = List<A.Value>()
  values.reserve_exact(@size())
  for node, step in @memo.wiring.steps {
    values.push(match step.job {
      :finish(_) => @memo.value(node)
      :join(join) => @recover(node, join.source, values[join.source])
    })
  }

  values
}

// Gives these nodes these labels, and does each round's jobs on all cores. If a node is listed
// twice, the later label wins.
pub fn LiveTree.update(edit self, take changes: List<(Size, A.Label)>) fails BadUpdate {
  nodes = changes.map(change => change.0)
  if nodes.first_where(node => node >= @size()) is some(node) { fail :unknown(node) }

  for (node, label) in take changes { _ = @memo.relabel(node, label) }
  for jobs in @memo.wiring.rounds_for(nodes) { @memo.run_round(jobs) }
}

// The value of a node that a join skipped. It isn't kept, since one label can change all of those.
fn LiveTree.recover(self, node: Size, source: Size, source_value: A.Value) -> A.Value {
  if @memo.wiring.steps[node].last_join is some(last) {
    return @memo.algebra.apply_packed(@memo.operation(last), source_value)
  }

  children = @memo.wiring.shape.children(node)
    .map(child => if child == source { copy source_value } else { copy @memo.value(child) })
  @memo.algebra.evaluate(@label(node), children)
}
