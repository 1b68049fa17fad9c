// How the jobs that fold a tree up to its roots feed one another.
//
// Each of those jobs takes one node out of the tree, by finishing it or by skipping it in a join.
// That job is the node's *step*, and goes by the node's number. Each label, and whatever a step
// makes, is read by one later step at most. So a new label affects only one step in each round.

part proofs/wiring

import ./job { Job, Stage }
import ./plan { Plan }
import ./progress { Progress, job_count, one_more_round, splits_rounds }
import ./shape { Shape }

internal data Step {
  job: Job,
  // The plan's round that has the job.
  round: Size,
  // The last join that had this node as its outer one, and so made its operation.
  last_join: Size? = none,
  // For a join, the one before it that had the same outer node.
  outer_join: Size? = none,
  // The step that reads what this one makes. A root's has none.
  reader: Size? = none,
  // The step that reads this node's label.
  label_reader: Size,
}

internal type Wiring {
  internal readonly shape: read Shape,
  internal readonly steps: List<Step>,
  // How many rounds the plan has.
  round_count: Size,
}
  claim @steps.size == @shape.size() and @round_count <= 5 * @shape.size().bit_width()
  claim every step in 0..@steps.size {
    @steps[step].round < @round_count
      and is_read_later(@steps, step, @round_count)
      and is_wired(@shape, @steps, step)
  }

// The node that a job takes out of the tree.
internal fn step_of(job: Job) -> Size {
  match job {
    :finish(node) => node
    :join(join) => join.inner
  }
}

internal fn Wiring.new(plan: Plan) -> Wiring {
  claim result.shape == plan.shape

  // Until its step is found, a node is in the round after the last.
  round_count = plan.rounds.size
  var steps = List.filled_by(plan.shape.size(), node => Step {
    job: :finish(node),
    round: round_count,
    label_reader: node,
  })

  spec start = Progress.start(plan.shape)
  proof starts_whole(plan.shape, steps, round_count)
  for round, jobs in plan.rounds {
    invariant is_partway(plan.shape, steps, round_count)
    invariant keeps_pace(steps, round_count, round, start.after(plan.rounds[..round]), [])

    spec progress = start.after(plan.rounds[..round])
    proof splits_rounds(start, plan.rounds, round)
    for index, job in jobs {
      invariant is_partway(plan.shape, steps, round_count)
      invariant keeps_pace(steps, round_count, round, progress, jobs[..index])

      spec before = steps

      // The sweep's jobs are for nodes that are out of the tree already.
      if steps[job.node()].round == round_count { add_step(plan.shape, edit steps, job, round) }
      proof takes_a_job(before, steps, round_count, round, progress, jobs, index)
    }

    proof {
      ends_a_round(steps, round_count, round, progress, jobs)
      one_more_round(start, plan.rounds[..round], jobs)
    }
  }

  proof leaves_no_node(plan.shape, steps, round_count, start.after(plan.rounds))

  Wiring { shape: plan.shape, steps, round_count }
}

fn add_step(shape: Shape, edit steps: [Step], job: Job, round: Size) {
  claim if can_add(shape, old steps, job) { is_added(shape, old steps, job, round, steps) }

  step = step_of(job)
  steps[step].job = job
  steps[step].round = round
  match job {
    :finish(node) => {
      add_reader(shape, edit steps, node, none, step)
      if steps[node].last_join is some(last) and steps[last].job is :join(join) {
        steps[join.source].reader = step
      }
    }
    :join(join) => {
      add_reader(shape, edit steps, join.outer, join.inner, step)
      add_reader(shape, edit steps, join.inner, join.source, step)
      steps[step].outer_join = replace(edit steps[join.outer].last_join, step)
    }
  }
}

// The reader needs what the node's last join made. If there's none, it needs the node's label, and
// the values of the children that aren't awaited.
fn add_reader(shape: Shape, edit steps: [Step], node: Size, awaited: Size?, reader: Size) {
  claim every other, step in steps {
    was = (old steps)[other]
    step == Step {
      ..was,
      reader: if needs(shape, old steps, node, awaited else -1, other) {
        reader
      } else {
        was.reader
      },
      label_reader: if other == node and was.last_join is none { reader } else { was.label_reader },
    }
  }

  if steps[node].last_join is some(last) {
    steps[last].reader = reader
    return
  }

  steps[node].label_reader = reader
  for child in shape.children(node) {
    if child != awaited { steps[child].reader = reader }
  }
}

// The rounds that redo each step that depends on the label of one of these nodes.
internal fn Wiring.rounds_for(self, nodes: [Size]) -> List<List<Job>> {
  claim @are_rounds(result) and result.is_empty() == nodes.is_empty()
  claim every node in nodes {
    node < @steps.size and @is_due(result, @steps[node].label_reader)
  }

  claim job_count(result) <= @steps.size
    and job_count(result) <= 5 * @shape.size().bit_width() * nodes.size

  var stale = Set<Size>()
  for done, node in nodes {
    invariant @has_readers(stale, none) and stale.size <= @round_count * done
    invariant every earlier in nodes[..done] {
      earlier < @steps.size and stale.has(@steps[earlier].label_reader)
    }

    spec before = stale
    var next: Size? = @steps[node].label_reader
    while next is some(step) and stale.add(step) {
      invariant @has_readers(stale, next) and every step in before { stale.has(step) }
      invariant next == @steps[node].label_reader or stale.has(@steps[node].label_reader)
      invariant stale.size
        <= before.size + if next is some(step) { @steps[step].round } else { @round_count }

      next = @steps[step].reader
    }
  }

  steps = stale.into_list()
  proof pigeonhole_in_range(steps, step => step, 0, @steps.size)
  @in_rounds(steps)
}

// The rounds that do every step.
internal fn Wiring.all_rounds(self) -> List<List<Job>> {
  claim @are_rounds(result) and every step in 0..@steps.size { @is_due(result, step) }

  steps = List.filled_by(@steps.size, step => Size(step))
  prove every step in 0..@steps.size { steps[step] == step and steps.has(step) }
  @in_rounds(steps)
}

fn Wiring.in_rounds(self, steps: [Size]) -> List<List<Job>> {
  proved require every step in steps {
    step < @steps.size and if @steps[step].reader is some(reader) { steps.has(reader) }
  }

  claim @are_rounds(result) and job_count(result) == steps.size
  claim every step in steps { @is_due(result, step) }

  var rounds = List.filled(@round_count, List<Job>())
  for done, step in steps {
    invariant @are_sorted_out(steps[..done], rounds) and job_count(rounds) == done

    rounds[@steps[step].round].push(@steps[step].job)
  }

  proof drops_empty_rounds(self, steps, rounds, 0)
  rounds.retain(jobs => not jobs.is_empty())
  rounds
}

internal spec fn Wiring.has(self, job: Job) -> Bool {
  step_of(job) < @steps.size and @steps[step_of(job)].job == job
}

internal spec fn Wiring.is_in(self, jobs: [Job], step: Int) -> Bool {
  0 <= step < @steps.size and jobs.has(@steps[step].job)
}

internal spec fn Wiring.is_due(self, rounds: [List<Job>], step: Int) -> Bool {
  any jobs in rounds { @is_in(jobs, step) }
}

// No round is empty, and whichever step reads what a job makes is done in a later one.
internal spec fn Wiring.are_rounds(self, rounds: [List<Job>]) -> Bool {
  rounds.size <= 5 * @shape.size().bit_width() and every at, jobs in rounds {
    not jobs.is_empty() and every job in jobs {
      @has(job)
        and if @steps[step_of(job)].reader is some(reader) {
          any later in at + 1..rounds.size { @is_in(rounds[later], reader) }
        }
    }
  }
}

// The step that reads this one is in a later round, and there's a step to read this node's label.
internal spec fn is_read_later(steps: [Step], step: Int, round_count: Int) -> Bool {
  require 0 <= step < steps.size

  steps[step].label_reader < steps.size
    and if steps[step].reader is some(reader) {
      reader < steps.size and steps[step].round < steps[reader].round < round_count
    }
}

// All that the step's job needs is made by other steps, and has this one as its reader.
internal spec fn is_wired(shape: Shape, steps: [Step], step: Int) -> Bool {
  require 0 <= step < steps.size == shape.size()

  last_join = steps[step].last_join
  step_of(steps[step].job) == step and match steps[step].job {
    :finish(node) => {
      source = source_of(steps, last_join)
      is_fed(shape, steps, node, source, last_join, step)
        and (last_join is none or has_value_for(steps, source, step))
    }
    :join(join) => join.source < join.inner < join.outer < steps.size
      and shape.parent(join.inner) is not none
      and is_fed(shape, steps, join.outer, join.inner, steps[step].outer_join, step)
      and is_fed(shape, steps, join.inner, join.source, last_join, step)
  }
}

// The reader has all that it takes to tell what this node does with the value that it awaits.
internal spec fn is_fed(
  shape: Shape,
  steps: [Step],
  node: Size,
  awaited: Int,
  last_join: Size?,
  reader: Int,
) -> Bool {
  require node < steps.size == shape.size()

  if last_join is some(last) {
    last < steps.size
      and is_reader(steps[last], reader)
      and steps[last].job is :join(join)
      and join.outer == node
      and join.source == awaited
  } else {
    steps[node].label_reader == reader and every child in shape.children(node) {
      child == awaited or has_value_for(steps, child, reader)
    }
  }
}

internal spec fn has_value_for(steps: [Step], node: Int, reader: Int) -> Bool {
  0 <= node < steps.size and steps[node].job is :finish(_) and is_reader(steps[node], reader)
}

internal spec fn is_reader(step: Step, reader: Int) -> Bool {
  step.reader is some(found) and found == reader
}

// The node that this join left its outer node awaiting, or -1 if there's no such join.
internal spec fn source_of(steps: [Step], last_join: Size?) -> Int {
  if last_join is some(last) and last < steps.size and steps[last].job is :join(join) {
    join.source
  } else {
    -1
  }
}
