// Why any sound plan gives each label, and what each step makes, just one reader.
//
// A node is *in* the tree until it gets its step, and until then its round is `end`.

part of wiring

// Whether the node's value is worked out from the other's, as things stand.
spec fn depends(shape: Shape, steps: [Step], node: Int, other: Int) -> Bool {
  0 <= node < steps.size == shape.size()
    and 0 <= other < steps.size
    and if steps[node].last_join is none {
      shape.parent(other) is some(parent) and parent == node
    } else {
      source_of(steps, steps[node].last_join) == other
    }
}

// Whether the other step is among those that `add_reader` gives to the reader.
spec fn needs(shape: Shape, steps: [Step], node: Size, awaited: Int, other: Int) -> Bool {
  node < steps.size
    and if steps[node].last_join is some(last) {
      other == last
    } else {
      node < shape.size()
        and other != awaited
        and any child in shape.children(node) { child == other }
    }
}

spec fn is_read_by(shape: Shape, steps: [Step], job: Job, other: Int) -> Bool {
  match job {
    :finish(node) => needs(shape, steps, node, -1, other)
      or (node < steps.size and source_of(steps, steps[node].last_join) == other)
    :join(join) => needs(shape, steps, join.outer, join.inner, other)
      or needs(shape, steps, join.inner, join.source, other)
  }
}

spec fn can_add(shape: Shape, steps: [Step], job: Job) -> Bool {
  steps.size == shape.size()
    and step_of(job) < steps.size
    and job.node() < steps.size
    and steps[step_of(job)].last_join != step_of(job)
    and if job is :join(join) { join.outer != join.inner }
}

// All that `add_step` does.
spec fn is_added(shape: Shape, before: [Step], job: Job, round: Size, after: [Step]) -> Bool {
  step = step_of(job)
  after.size == before.size and job.node() < before.size and every node, now in after {
    was = before[node]
    is_outer = job is :join(join) and join.outer == node
    now.job == (if node == step { job } else { was.job })
      and now.round == (if node == step { round } else { was.round })
      and now.last_join == (if is_outer { some(step) } else { was.last_join })
      and now.outer_join
        == (if node == step and job is :join(_) {
          before[job.node()].last_join
        } else {
          was.outer_join
        })
      and now.reader == (if is_read_by(shape, before, job, node) { some(step) } else { was.reader })
      and now.label_reader
        == (if (node == step or is_outer) and was.last_join is none {
          step
        } else {
          was.label_reader
        })
  }
}

// Nothing that a node in the tree still needs has a reader.
spec fn is_unread(shape: Shape, steps: [Step], node: Int, end: Int) -> Bool {
  require 0 <= node < steps.size == shape.size()

  steps[node].job is :finish(own)
    and own == node
    and if steps[node].last_join is some(last) {
      last < steps.size
        and steps[last].round != end
        and steps[last].reader is none
        and steps[last].job is :join(join)
        and join.outer == node
        and join.source < node
    } else {
      steps[node].label_reader == node
    }
}

// The steps so far are wired, and the nodes that are left are a forest that none of them reads.
spec fn is_partway(shape: Shape, steps: [Step], end: Int) -> Bool {
  opaque

  claim if result { steps.size == shape.size() }

  steps.size == shape.size()
    and (every node in 0..steps.size { is_read_later(steps, node, end) })
    and (every node in 0..steps.size {
      if steps[node].round == end {
        is_unread(shape, steps, node, end)
      } else {
        is_wired(shape, steps, node)
      }
    })
    and every node in 0..steps.size {
      every input in 0..steps.size {
        if steps[node].round == end and depends(shape, steps, node, input) {
          is_free(shape, steps, end, node, input)
        }
      }
    }
}

// Only this node in the tree depends on the input, which hasn't been skipped or read.
spec fn is_free(shape: Shape, steps: [Step], end: Int, node: Int, input: Int) -> Bool {
  require 0 <= input < steps.size == shape.size()

  input < node
    and steps[input].job is :finish(_)
    and steps[input].reader is none
    and shape.parent(input) is not none
    and every other in 0..steps.size {
      if steps[other].round == end and depends(shape, steps, other, input) { other == node }
    }
}

// Whether the node has this stage in a run. That's only known until it's skipped.
spec fn has_stage(steps: [Step], end: Int, node: Int, stage: Stage) -> Bool {
  require 0 <= node < steps.size

  steps[node].job is :join(_) or match stage {
    :untouched => steps[node].round == end and steps[node].last_join is none
    :waiting(source) =>
      steps[node].round == end and source_of(steps, steps[node].last_join) == source
    :finished => steps[node].round != end
  }
}

// The steps have got as far as a run has, once it has done these jobs of this round.
spec fn keeps_pace(steps: [Step], end: Int, round: Int, progress: Progress, done: [Job]) -> Bool {
  opaque

  progress.stages.size == steps.size
    and (every node in 0..steps.size {
      done.any(job => job.node() == node) or has_stage(steps, end, node, progress.stages[node])
    })
    and (every job in done {
      job.node() < steps.size and has_stage(steps, end, job.node(), job.stage())
    })
    and every step in steps {
      step.round == end or step.round < round or (step.round == round and done.has(step.job))
    }
}

// The node is in the tree, and all that it needs but the awaited value is from earlier rounds.
spec fn has_inputs(
  shape: Shape,
  steps: [Step],
  end: Int,
  round: Int,
  node: Size,
  awaited: Int,
) -> Bool {
  node < steps.size
    and steps[node].round == end
    and (awaited == -1 or depends(shape, steps, node, awaited))
    and (if steps[node].last_join is some(last) { last < steps.size and steps[last].round < round })
    and every input in 0..steps.size {
      if input != awaited and depends(shape, steps, node, input) { steps[input].round < round }
    }
}

spec fn is_ready(shape: Shape, steps: [Step], end: Int, round: Int, job: Job) -> Bool {
  match job {
    :finish(node) => has_inputs(shape, steps, end, round, node, -1)
    :join(join) => has_inputs(shape, steps, end, round, join.outer, join.inner)
      and has_inputs(shape, steps, end, round, join.inner, join.source)
  }
}

proof fn starts_whole(shape: Shape, steps: [Step], end: Size) {
  require steps.size == shape.size()
  require every node, step in steps {
    step == Step { job: :finish(node), round: end, label_reader: node }
  }

  claim is_partway(shape, steps, end) and keeps_pace(steps, end, 0, Progress.start(shape), [])
}

proof fn job_is_ready(
  steps: [Step],
  end: Int,
  round: Int,
  progress: Progress,
  jobs: [Job],
  index: Int,
) {
  require 0 <= index < jobs.size, round < end, progress.allows_round(jobs)
  require is_partway(progress.shape, steps, end),
    keeps_pace(steps, end, round, progress, jobs[..index])
  require jobs[index].node() < steps.size, steps[jobs[index].node()].round == end
  claim is_ready(progress.shape, steps, end, round, jobs[index])
  claim can_add(progress.shape, steps, jobs[index])

  unfold is_partway(progress.shape, steps, end)
  unfold keeps_pace(steps, end, round, progress, jobs[..index])
}

proof fn adds_a_step(shape: Shape, before: [Step], after: [Step], end: Int, round: Size, job: Job) {
  require round < end, is_partway(shape, before, end), is_ready(shape, before, end, round, job)
  require is_added(shape, before, job, round, after)
  claim is_partway(shape, after, end)

  unfold is_partway(shape, before, end)

  // Taking the parts one at a time keeps the search short, for importers too.
  step = step_of(job)
  prove every node in 0..before.size {
    if is_read_by(shape, before, job, node) {
      before[node].reader is none and before[node].round < round
    }
  }

  prove before[step].round == end and before[job.node()].round == end
  prove every node in 0..after.size { is_read_later(after, node, end) }
  prove every node in 0..after.size { before[node].round == end or is_wired(shape, after, node) }
  prove is_wired(shape, after, step)
  prove every node in 0..after.size {
    after[node].round != end or is_unread(shape, after, node, end)
  }

  prove every node in 0..after.size {
    every input in 0..after.size {
      if after[node].round == end and depends(shape, after, node, input) {
        depends(shape, before, if node == job.node() { step } else { node }, input)
      }
    }
  }

  unfold is_partway(shape, after, end)
}

proof fn takes_a_job(
  before: [Step],
  after: [Step],
  end: Int,
  round: Size,
  progress: Progress,
  jobs: [Job],
  index: Int,
) {
  require 0 <= index < jobs.size, round < end, progress.allows_round(jobs)
  require is_partway(progress.shape, before, end),
    keeps_pace(before, end, round, progress, jobs[..index])
  require jobs[index].node() < before.size
  require if before[jobs[index].node()].round != end {
    after == before
  } else if can_add(progress.shape, before, jobs[index]) {
    is_added(progress.shape, before, jobs[index], round, after)
  }

  claim is_partway(progress.shape, after, end)
  claim keeps_pace(after, end, round, progress, jobs[..index + 1])

  if before[jobs[index].node()].round == end {
    job_is_ready(before, end, round, progress, jobs, index)
    adds_a_step(progress.shape, before, after, end, round, jobs[index])
  }
}

proof fn ends_a_round(steps: [Step], end: Int, round: Int, progress: Progress, jobs: [Job]) {
  require keeps_pace(steps, end, round, progress, jobs)
  claim keeps_pace(steps, end, round + 1, progress.after_round(jobs), [])
}

proof fn leaves_no_node(shape: Shape, steps: [Step], end: Int, progress: Progress) {
  require is_partway(shape, steps, end),
    keeps_pace(steps, end, end, progress, []),
    progress.is_complete()
  claim every step in 0..steps.size {
    steps[step].round < end and is_read_later(steps, step, end) and is_wired(shape, steps, step)
  }
}

// Each of these steps has its reader among them, unless that's the next one to be added.
spec fn Wiring.has_readers(self, stale: Set<Size>, next: Size?) -> Bool {
  (if next is some(step) { step < @steps.size }) and every step in stale {
    step < @steps.size
      and if @steps[step].reader is some(reader) { stale.has(reader) or next == reader }
  }
}

// Each of the plan's rounds has the jobs of just those of these steps that belong in it.
spec fn Wiring.are_sorted_out(self, steps: [Size], rounds: [List<Job>]) -> Bool {
  rounds.size == @round_count
    and (every step in steps {
      step < @steps.size and @is_in(rounds[@steps[step].round], step)
    })
    and every round, jobs in rounds {
      every job in jobs {
        @has(job) and @steps[step_of(job)].round == round and steps.has(step_of(job))
      }
    }
}

// It holds from any round on, since no step has its reader in an earlier one.
proof fn drops_empty_rounds(wiring: Wiring, steps: [Size], rounds: [List<Job>], first: Int) {
  require wiring.are_sorted_out(steps, rounds), 0 <= first <= rounds.size
  require every step in steps {
    if wiring.steps[step].reader is some(reader) { steps.has(reader) }
  }

  decreases rounds.size - first

  spec kept = rounds[first..].filter(jobs => not jobs.is_empty())
  claim wiring.are_rounds(kept) and job_count(kept) == job_count(rounds[first..])
  claim every step in steps {
    wiring.steps[step].round < first or wiring.is_due(kept, step)
  }

  if first == rounds.size { return }

  drops_empty_rounds(wiring, steps, rounds, first + 1)
  later = rounds[first + 1..].filter(jobs => not jobs.is_empty())
  if rounds[first].is_empty() {
    prove kept == later
  } else {
    prove kept == [rounds[first]] + later
    puts_round_first(wiring, rounds[first], later)
  }
}

proof fn puts_round_first(wiring: Wiring, jobs: List<Job>, later: [List<Job>]) {
  require wiring.are_rounds(later), later.size < wiring.round_count, not jobs.is_empty()
  require every job in jobs {
    wiring.has(job)
      and if wiring.steps[step_of(job)].reader is some(reader) { wiring.is_due(later, reader) }
  }

  spec all = [jobs] + later
  claim wiring.are_rounds(all)
  claim every step in 0..wiring.steps.size {
    if wiring.is_in(jobs, step) or wiring.is_due(later, step) { wiring.is_due(all, step) }
  }

  // This says where each of the later rounds has gone.
  prove all[0] == jobs and every at, own in later { all[at + 1] == own }
}
