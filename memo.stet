// A tree's labels, and what each of its steps last made of them.

import parallel
import ./algebra { Algebra }
import ./cell { Cell, Inputs }
import ./job { Job }
import ./outcome { Outcome, Slot }
import ./wiring { Wiring, step_of }

internal type Memo<A: Algebra> {
  internal algebra: A,
  internal readonly wiring: Wiring,
  internal readonly labels: List<A.Label>,
  // A step that finishes its node has a value in the first of these. A join has an operation in the
  // second.
  cells: List<A.Cell>,
  operations: List<A.Packed?>,
}

internal fn Memo.new(take algebra: A, take wiring: Wiring, take labels: List<A.Label>) -> Memo<A> {
  (size, rounds) = (labels.size, wiring.all_rounds())
  operations = List<A.Packed?>.filled(size, none)
  var memo = Memo { algebra, wiring, labels, cells: A.Cell.blanks(size), operations }
  for jobs in rounds { memo.run_round(jobs) }
  memo
}

internal inline fn Memo.value(self, step: Size) -> read A.Value { @cells[step].value() }

internal inline fn Memo.operation(self, step: Size) -> read A.Packed {
  @operations[step] else panic("a join is done before the step that reads it")
}

// A copy of what the step last made.
internal fn Memo.slot(self, step: Size) -> Slot<A> {
  match @wiring.steps[step].job {
    :finish(_) => :finished(@value(step))
    :join(join) => :waiting(@operation(step), join.source)
  }
}

// Returns the label that the node had. The steps that depend on it have to be done again.
internal fn Memo.relabel(edit self, node: Size, take label: A.Label) -> A.Label {
  replace(edit @labels[node], label)
}

// Works out what a step makes, with three of the algebra's calls at most.
internal fn Memo.work(self, job: Job) -> Slot<A> {
  match job {
    :finish(node) => :finished(@final_value(node))
    :join(join) => {
      step = @wiring.steps[join.inner]
      outer = @awaiting(join.outer, join.inner, step.outer_join)
      inner = @awaiting(join.inner, join.source, step.last_join)
      :waiting(@algebra.compose_packed(outer, inner), join.source)
    }
  }
}

fn Memo.final_value(self, node: Size) -> A.Value {
  if @wiring.steps[node].last_join is some(last) and @wiring.steps[last].job is :join(join) {
    @algebra.apply_packed(@operation(last), @value(join.source))
  } else {
    @algebra.evaluate_inputs(@labels[node], @inputs(@wiring.shape.children(node)))
  }
}

// What a node does with the value that it awaits. That's what its last join made, if it has had
// one.
fn Memo.awaiting(self, node: Size, awaited: Size, last_join: Size?) -> A.Packed {
  if last_join is some(last) { return @operation(last) }

  children = @wiring.shape.children(node)
  gap = children.find(awaited) else panic("a node that has had no join awaits a child")
  @algebra.partial_inputs(@labels[node], @inputs(children[..gap]), @inputs(children[gap + 1..]))
}

inline fn Memo.inputs(self, nodes: [Size]) -> Inputs<A.Cell> {
  Inputs { cells: @cells, first: 0, nodes }
}

// Does the jobs on all cores, and records what they make.
internal fn Memo.run_round(edit self, jobs: [Job]) {
  slots = parallel.filled_by(jobs.size, index => @work(jobs[index]))
  for index, slot in take slots { @put(step_of(jobs[index]), slot) }
}

// Each outcome is for one of these jobs.
internal fn Memo.record(edit self, jobs: [Job], take outcomes: List<Outcome<A>>) {
  for outcome in take outcomes { @put(step_of(jobs[outcome.index]), take outcome.slot) }
}

fn Memo.put(edit self, step: Size, take slot: Slot<A>) {
  match take slot {
    :finished(value) => @cells[step].fill(value)
    :waiting(operation, _) => @operations[step] = operation
    :untouched => {}
  }
}
