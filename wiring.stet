// How the jobs that fold a tree up to its roots feed one another.
//
// Each of those jobs takes one node out of the tree, by finishing it or by skipping it in a join.
// That job is the node's *step*, and goes by the node's number.

import ./job { Job }
import ./plan { Plan }
import ./shape { Shape }

internal data Step {
  job: Job,
  // The plan's round that has the job.
  round: Size,
  // The last join that had this node as its outer one, and so made its operation.
  last_join: Size? = none,
  // For a join, the one before it that had the same outer node.
  outer_join: Size? = none,
}

internal type Wiring {
  internal readonly shape: read Shape,
  internal readonly steps: List<Step>,
  // How many rounds the plan has.
  round_count: Size,
}

// The node that a job takes out of the tree.
internal fn step_of(job: Job) -> Size {
  match job {
    :finish(node) => node
    :join(join) => join.inner
  }
}

internal fn Wiring.new(plan: Plan) -> Wiring {
  // Until its step is found, a node is in the round after the last.
  round_count = plan.rounds.size
  var steps =
    List.filled_by(plan.shape.size(), node => Step { job: :finish(node), round: round_count })
  for round, jobs in plan.rounds {
    for job in jobs {
      // The sweep's jobs are for nodes that are out of the tree already.
      if steps[job.node()].round == round_count { add_step(edit steps, job, round) }
    }
  }

  Wiring { shape: plan.shape, steps, round_count }
}

fn add_step(edit steps: [Step], job: Job, round: Size) {
  step = step_of(job)
  steps[step].job = job
  steps[step].round = round
  if job is :join(join) {
    steps[step].outer_join = replace(edit steps[join.outer].last_join, step)
  }
}

// The rounds that do every step.
internal fn Wiring.all_rounds(self) -> List<List<Job>> {
  @in_rounds(List.filled_by(@steps.size, step => Size(step)))
}

fn Wiring.in_rounds(self, steps: [Size]) -> List<List<Job>> {
  var rounds = List.filled(@round_count, List<Job>())
  for step in steps { rounds[@steps[step].round].push(@steps[step].job) }
  rounds.retain(jobs => not jobs.is_empty())
  rounds
}
