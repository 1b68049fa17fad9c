// Evaluates even a long, thin tree in logarithmically many rounds of independent jobs.

pub module

import ./algebra as algebras
import ./job as jobs
import ./live as lives
import ./live_outcome as live_outcomes
import ./outcome as outcomes
import ./plan as plans
import ./run as runs
import ./shape as shapes
import ./tree as trees

pub type Tree<Label: Owned> = trees.Tree<Label>
pub type Shape = shapes.Shape
pub type BadChild = shapes.BadChild
pub type BadParent = trees.BadParent
pub type Plan = plans.Plan
pub type Job = jobs.Job
pub type Join = jobs.Join
pub trait Algebra = algebras.Algebra
pub type Run<A: Algebra> = runs.Run<A>
pub type Outcome<A: Algebra> = outcomes.Outcome<A>
pub type BadOutcomes = outcomes.BadOutcomes
pub type LiveTree<A: Algebra> = lives.LiveTree<A>
pub type LiveOutcome<A: Algebra> = live_outcomes.LiveOutcome<A>
pub type BadUpdate = lives.BadUpdate
pub type NotUpdating = lives.NotUpdating

// Returns the value of every node, indexed by node. Each round's jobs run on all cores. To run them
// yourself, or to use one plan many times, make a Plan and a Run.
pub fn fold<A: Algebra>(take algebra: A, tree: Tree<A.Label>) -> List<A.Value> {
  // Whatever values the ordinary fold gives, these are the same.
  claim every values: List<A.Value> {
    if algebras.is_lawful(old algebra)
        and algebras.is_fold(old algebra, tree.shape, tree.labels, values) {
      identical(result, values)
    }
  }

  plan = Plan.new(tree.shape)
  var run = Run.new(algebra, plan, tree.labels, id: 0)  // No outcome ever leaves this run.
  while not run.is_done() {
    decreases plan.rounds.size - run.round

    run.run_round()
  }

  run.into_values()
}
