// An importer that claims the plain fold's values if its operations are lawful, for operations that
// the prover can't follow. The package's proofs mustn't depend on what a caller's types are, or on
// what their operations call. slow/importer.sh releases it as a project.

import big { Integer }
import treefold { Algebra, LiveTree, Plan, Run, Tree }
import treefold/algebra { is_fold, is_lawful }

// It has each kind of value that's hard to compare in a proof. It also keeps its labels' order.
data Summary {
  total: Total,
  names: Set<Text>,
  counts: Map<Int, Int>,
  least: List<Text>,
  vector: List<Int>,
  greatest: F64,
  leaves: List<Nest>,
}

type Total = ok(Integer) | negative(Text)
data Nest { tag: Int, inner: List<Nest> }

fn Summary.of(label: Int) -> Summary {
  Summary {
    total: if label < 0 { :negative("{label}") } else { :ok(Integer.from_int(label)) },
    names: Set.of(["{label}"]),
    counts: Map.of_pairs([(label, 1)]),
    least: ["{label}"],
    vector: [label, 1],
    greatest: F64(label),
    leaves: [Nest { tag: label, inner: [Nest { tag: 0, inner: [] }] }],
  }
}

fn merged(a: Summary, b: Summary) -> Summary {
  var counts = copy a.counts
  for label, count in b.counts { counts.get_or_insert(label, 0) += count }

  size = max(a.vector.size, b.vector.size)
  Summary {
    total: match (a.total, b.total) {
      (:ok(x), :ok(y)) => :ok(x.add(y))
      (:negative(first), _) | (_, :negative(first)) => :negative(copy first)
    },
    names: (copy a.names).union(b.names),
    counts,
    least: (a.least + b.least).sorted().first_items(3),
    vector: List.filled_by(size, at => (a.vector.get(at) else 0) + (b.vector.get(at) else 0)),
    greatest: if a.greatest < b.greatest { b.greatest } else { a.greatest },
    leaves: copy a.leaves + b.leaves,
  }
}

// What goes before and after the value that a node awaits.
data Sides { before: Summary, after: List<Summary> }

// The prover can read all of this one's code, and get lost in it.
data Open {}

Open is Algebra {
  Label = Int
  Value = Summary
  Waiting = Sides

  fn evaluate(self, label: Int, children: [Summary]) -> Summary {
    var all = Summary.of(label)
    for child in children { all = merged(all, child) }
    all
  }

  fn partial(self, label: Int, before: [Summary], after: [Summary]) -> Sides {
    Sides { before: @evaluate(label, before), after }
  }

  fn compose(self, outer: Sides, inner: Sides) -> Sides {
    Sides { before: merged(outer.before, inner.before), after: inner.after + outer.after }
  }

  fn apply(self, sides: Sides, value: Summary) -> Summary {
    var all = merged(sides.before, value)
    for later in sides.after { all = merged(all, later) }
    all
  }
}

// This one is nothing but a function, and proofs find it hard to tell that two such are the same.
data Closed { add: fn(u64, u64) -> u64 }

Closed is Algebra {
  Label = Int
  Value = u64
  Waiting = u64

  fn evaluate(self, label: Int, children: [u64]) -> u64 {
    var total = u64.wrap(label)
    for child in children { total = @add(total, child) }
    total
  }

  fn partial(self, label: Int, before: [u64], after: [u64]) -> u64 {
    @evaluate(label, before + after)
  }

  fn compose(self, outer: u64, inner: u64) -> u64 { @add(outer, inner) }

  fn apply(self, waiting: u64, value: u64) -> u64 { @add(waiting, value) }
}

fn wrapping_sum(a: u64, b: u64) -> u64 { a +% b }

// Returns the values from `fold`, from a run's jobs, and from a live tree's two kinds of reads.
fn in_every_way<A: Copy + Algebra of Copy>(algebra: A, tree: Tree<A.Label>) -> [List<A.Value>; 4] {
  claim every values: List<A.Value> {
    if succeeds and is_lawful(algebra) and is_fold(algebra, tree.shape, tree.labels, values) {
      every found in result { identical(found, values) }
    }
  }

  plan = Plan.new(tree.shape)
  var run = Run.new(algebra, plan, tree.labels, id: 1)
  while not run.is_done() {
    invariant every values: List<A.Value> {
      if is_lawful(algebra) and is_fold(algebra, tree.shape, tree.labels, values) {
        run.leads_to(values)
      }
    }

    run.end_round(List.filled_by(run.jobs().size, index => run.work(index)))
  }

  var live = LiveTree.new(algebra, plan, tree.labels, id: 1)
  live.update([])  // Any update will do, to have the claims about updates proved too.
  one_by_one = List.filled_by(live.size(), node => live.value(node))
  [treefold.fold(algebra, tree), run.into_values(), one_by_one, live.values()]
}

fn main() -> u8 {
  var tree = Tree<Int>.new(), top = tree.add(0)
  for label in 1..=5 { top = tree.add(label, [tree.add(10), top, tree.add(100)]) }

  for values in in_every_way(Open {}, tree) {
    if values[top].vector != [565, 16] or values[top].least != ["0", "1", "10"] { return 1 }
  }

  for values in in_every_way(Closed { add: wrapping_sum }, tree) {
    if values[top] != 565 { return 1 }
  }

  0
}
