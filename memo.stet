// A tree's labels, and what each of its steps last made of them.

import parallel
import ./algebra { Algebra }
import ./cell { Cell, Inputs, holds, surround }
import ./job { Job }
import ./outcome { Outcome, Slot }
import ./snapshot { Snapshot, ends_round }
import ./wiring { Wiring, has_value_for, is_fed, is_wired, step_of }

internal type Memo<A: Algebra> {
  // Only tests change this, to count its calls.
  internal algebra: A,
  internal readonly wiring: Wiring,
  internal readonly labels: List<A.Label>,
  // A step that finishes its node has a value in the first of these. A join has an operation in the
  // second.
  cells: List<A.Cell>,
  operations: List<A.Packed?>,
}
  claim @labels.size == @cells.size == @operations.size == @wiring.steps.size

internal fn Memo.new(take algebra: A, take wiring: Wiring, take labels: List<A.Label>) -> Memo<A> {
  proved require labels.size == wiring.steps.size
  claim identical(result.algebra, algebra)
    and result.wiring == wiring
    and identical(result.labels, labels)
  claim result.snapshot().is_settled([])

  (size, rounds) = (labels.size, wiring.all_rounds())
  operations = List<A.Packed?>.filled(size, none)
  var memo = Memo { algebra, wiring, labels, cells: A.Cell.blanks(size), operations }
  for done, jobs in rounds {
    invariant memo.wiring.are_rounds(rounds[done..]) and memo.snapshot().is_settled(rounds[done..])

    spec before = memo.snapshot()
    memo.run_round(jobs)
    proof ends_round(before, memo.snapshot(), rounds[done..])
  }

  memo
}

internal inline fn Memo.value(self, step: Size) -> read A.Value { @cells[step].value() }

internal inline fn Memo.operation(self, step: Size) -> read A.Packed {
  @operations[step] else panic("a join is done before the step that reads it")
}

// A copy of what the step last made.
internal fn Memo.slot(self, step: Size) -> Slot<A> {
  claim @can_hold(step, result) and identical(result, @made_by(step))

  match @wiring.steps[step].job {
    :finish(_) => :finished(@value(step))
    :join(join) => :waiting(@operation(step), join.source)
  }
}

// Returns the label that the node had. The steps that depend on it have to be done again.
internal fn Memo.relabel(edit self, node: Size, take label: A.Label) -> A.Label {
  claim node < @labels.size and identical(result, (old @labels)[node])
  claim identical(self, Memo { ..old self, labels: (old @labels).with_item_at(node, label) })

  replace(edit @labels[node], label)
}

// Works out what a step makes, with three of the algebra's calls at most.
internal fn Memo.work(self, job: Job) -> Slot<A> {
  proved require @wiring.has(job)

  // These are apart, so that an importer only proves the second if a claim of theirs needs it.
  claim result.stage() == job.stage()
  claim @snapshot().is_up_to_date(step_of(job), result)

  // The job reads only what has this step as its reader.
  prove is_wired(@wiring.shape, @wiring.steps, step_of(job))
  slot: Slot<A> = match job {
    :finish(node) => :finished(@final_value(node))
    :join(join) => {
      step = @wiring.steps[join.inner]
      outer = @awaiting(join.outer, join.inner, step.outer_join, proof_only(join.inner))
      inner = @awaiting(join.inner, join.source, step.last_join, proof_only(join.inner))
      :waiting(@algebra.compose_packed(outer, inner), join.source)
    }
  }

  // Importers prove this again, and without the hint that takes a long search.
  proof unfold @snapshot().is_up_to_date(step_of(job), slot)
  slot
}

fn Memo.final_value(self, node: Size) -> A.Value {
  proved require @wiring.has(:finish(node))
  claim every values: List<A.Value> {
    if @snapshot().fits_inputs(node, values) { identical(result, values[node]) }
  }

  prove is_wired(@wiring.shape, @wiring.steps, node)
  if @wiring.steps[node].last_join is some(last) and @wiring.steps[last].job is :join(join) {
    @algebra.apply_packed(@operation(last), @value(join.source))
  } else {
    children = @wiring.shape.children(node)
    prove every values: List<A.Value> {
      if @snapshot().fits_inputs(node, values) {
        holds(@inputs(children), children.map(child => values[child]))
      }
    } by {
      has_inputs(self, node, children, values)
    }

    @algebra.evaluate_inputs(@labels[node], @inputs(children))
  }
}

// What a node does with the value that it awaits. That's what its last join made, if it has had
// one.
fn Memo.awaiting(
  self,
  node: Size,
  awaited: Size,
  last_join: Size?,
  step: ProofOnly<Size>,
) -> A.Packed {
  proved require node < @labels.size and awaited < @labels.size
  proved require is_fed(@wiring.shape, @wiring.steps, node, awaited, last_join, step)
  claim every values: List<A.Value> {
    if @snapshot().fits_inputs(step, values) {
      @algebra.gives(result.unpacked(), values[awaited], values[node])
    }
  }

  if last_join is some(last) { return @operation(last) }

  children = @wiring.shape.children(node)
  (earlier, later) = @inputs(children).around(awaited)
  operation = @algebra.partial_inputs(@labels[node], earlier, later)
  prove every values: List<A.Value> {
    if @snapshot().fits_inputs(step, values) {
      @algebra.gives(operation.unpacked(), values[awaited], values[node])
    }
  } by {
    (all, gap) = (children.map(child => values[child]), earlier.size())
    has_inputs(self, step, earlier.nodes, values)
    has_inputs(self, step, later.nodes, values)
    prove @snapshot().is_folded_at(node, values)
    prove surround(earlier, later, all, gap) and identical(all[gap], values[awaited])
  }

  operation
}

inline fn Memo.inputs(self, nodes: [Size]) -> Inputs<A.Cell> {
  Inputs { cells: @cells, first: 0, nodes }
}

// Does the jobs on all cores, and records what they make.
internal fn Memo.run_round(edit self, jobs: [Job]) {
  proved require every job in jobs { @wiring.has(job) }
  claim (old self).snapshot().changes_only(jobs, @snapshot())
  claim (old self).snapshot().has_done(jobs, @snapshot().slots)

  slots = parallel.filled_by(jobs.size, index => @work(jobs[index]))
  for index, slot in take slots {
    invariant (old self).snapshot().has_done(jobs[..index], @snapshot().slots)

    @put(step_of(jobs[index]), slot)
  }
}

// Each outcome is for one of these jobs.
internal fn Memo.record(edit self, jobs: [Job], take outcomes: List<Outcome<A>>) {
  spec before = (old self).snapshot()
  spec given = old outcomes
  proved require (every job in jobs { @wiring.has(job) })
    and every outcome in outcomes { outcome.is_for(jobs) }
  claim before.changes_only(jobs, @snapshot())
  claim if before.has_made(jobs, given) { before.has_recorded(jobs, given, @snapshot().slots) }

  for done, outcome in take outcomes {
    invariant before.changes_only(jobs, @snapshot())
    invariant if before.has_made(jobs, given) {
      before.has_recorded(jobs, given[..done], @snapshot().slots)
    }

    @put(step_of(jobs[outcome.index]), take outcome.slot)
  }
}

// The same as `put`, but it frees all of the memory of the step's value, which a cell might reuse.
internal fn Memo.put_back(edit self, step: Size, take slot: Slot<A>) {
  spec before = (old self).snapshot()
  proved require @can_hold(step, slot)
  claim identical(@snapshot(), Snapshot { ..before, slots: before.slots.with_item_at(step, slot) })

  if slot is :finished(_) { @cells[step] = A.Cell.blanks(1)[0] }
  @put(step, slot)
}

fn Memo.put(edit self, step: Size, take slot: Slot<A>) {
  spec before = (old self).snapshot()
  proved require @can_hold(step, slot)
  claim identical(@snapshot(), Snapshot { ..before, slots: before.slots.with_item_at(step, slot) })

  match take slot {
    :finished(value) => @cells[step].fill(value)
    :waiting(operation, _) => @operations[step] = operation
    :untouched => {}
  }
}

// Whether the step exists, and makes this kind of slot.
internal spec fn Memo.can_hold(self, step: Size, slot: Slot<A>) -> Bool {
  step < @labels.size and slot.stage() == @wiring.steps[step].job.stage()
}

internal spec fn Memo.made_by(self, step: Int) -> Slot<A> {
  require 0 <= step < @labels.size

  match @wiring.steps[step].job {
    :finish(_) => if @cells[step].held() is some(value) { :finished(value) } else { :untouched }
    :join(join) => if @operations[step] is some(operation) {
      :waiting(operation, join.source)
    } else {
      :untouched
    }
  }
}

// It's `inline` for importers: otherwise the prover can't tell that this copy of an algebra that
// holds a function acts as the original does. See proofs/algebra.stet.
internal inline spec fn Memo.snapshot(self) -> Snapshot<A> {
  slots = range_list(0, @labels.size).map(step => @made_by(step))
  Snapshot { algebra: @algebra, wiring: @wiring, labels: @labels, slots }
}

// The cells have the values of the nodes that a step reads.
proof fn has_inputs<A: Algebra>(memo: Memo<A>, step: Int, nodes: [Size], values: [A.Value]) {
  require memo.snapshot().fits_inputs(step, values)
  require every node in nodes { has_value_for(memo.wiring.steps, node, step) }
  claim every node in nodes { identical(memo.cells[node].held(), some(values[node])) } by {
    prove is_wired(memo.wiring.shape, memo.wiring.steps, node)
  }
}
