// How the jobs that fold a tree up to its roots feed one another.
//
// Each of those jobs takes one node out of the tree, by finishing it or by skipping it in a join.
// That job is the node's *step*, and goes by the node's number. Each label, and whatever a step
// makes, is read by one later step at most. So a new label affects only one step in each round.

import ./job { Job }
import ./plan { Plan }
import ./shape { Shape }

internal data Step {
  job: Job,
  // The plan's round that has the job.
  round: Size,
  // The last join that had this node as its outer one, and so made its operation.
  last_join: Size? = none,
  // For a join, the one before it that had the same outer node.
  outer_join: Size? = none,
  // The step that reads what this one makes. A root's has none.
  reader: Size? = none,
  // The step that reads this node's label.
  label_reader: Size,
}

internal type Wiring {
  internal readonly shape: read Shape,
  internal readonly steps: List<Step>,
  // How many rounds the plan has.
  round_count: Size,
}

// The node that a job takes out of the tree.
internal fn step_of(job: Job) -> Size {
  match job {
    :finish(node) => node
    :join(join) => join.inner
  }
}

internal fn Wiring.new(plan: Plan) -> Wiring {
  // Until its step is found, a node is in the round after the last.
  round_count = plan.rounds.size
  var steps = List.filled_by(plan.shape.size(), node => Step {
    job: :finish(node),
    round: round_count,
    label_reader: node,
  })

  for round, jobs in plan.rounds {
    for job in jobs {
      // The sweep's jobs are for nodes that are out of the tree already.
      if steps[job.node()].round == round_count { add_step(plan.shape, edit steps, job, round) }
    }
  }

  Wiring { shape: plan.shape, steps, round_count }
}

fn add_step(shape: Shape, edit steps: [Step], job: Job, round: Size) {
  step = step_of(job)
  steps[step].job = job
  steps[step].round = round
  match job {
    :finish(node) => {
      add_reader(shape, edit steps, node, none, step)
      if steps[node].last_join is some(last) and steps[last].job is :join(join) {
        steps[join.source].reader = step
      }
    }
    :join(join) => {
      add_reader(shape, edit steps, join.outer, join.inner, step)
      add_reader(shape, edit steps, join.inner, join.source, step)
      steps[step].outer_join = replace(edit steps[join.outer].last_join, step)
    }
  }
}

// The reader needs what the node's last join made. If there's none, it needs the node's label, and
// the values of the children that aren't awaited.
fn add_reader(shape: Shape, edit steps: [Step], node: Size, awaited: Size?, reader: Size) {
  if steps[node].last_join is some(last) {
    steps[last].reader = reader
    return
  }

  steps[node].label_reader = reader
  for child in shape.children(node) {
    if child != awaited { steps[child].reader = reader }
  }
}

// The rounds that redo each step that depends on the label of one of these nodes.
internal fn Wiring.rounds_for(self, nodes: [Size]) -> List<List<Job>> {
  var stale = Set<Size>()
  for node in nodes {
    var next: Size? = @steps[node].label_reader
    while next is some(step) and stale.add(step) { next = @steps[step].reader }
  }

  @in_rounds(stale.into_list())
}

// The rounds that do every step.
internal fn Wiring.all_rounds(self) -> List<List<Job>> {
  @in_rounds(List.filled_by(@steps.size, step => Size(step)))
}

fn Wiring.in_rounds(self, steps: [Size]) -> List<List<Job>> {
  var rounds = List.filled(@round_count, List<Job>())
  for step in steps { rounds[@steps[step].round].push(@steps[step].job) }
  rounds.retain(jobs => not jobs.is_empty())
  rounds
}
