// Evaluates even a long, thin tree in logarithmically many rounds of independent jobs.

pub module

import ./algebra
import ./job
import ./plan
import ./run
import ./shape
import ./tree

pub type Tree<Label: Owned> = tree.Tree<Label>
pub type Shape = shape.Shape
pub type BadChild = shape.BadChild
pub type Plan = plan.Plan
pub type Job = job.Job
pub type Join = job.Join
pub trait Algebra = algebra.Algebra
pub type Run<A: Algebra> = run.Run<A>
pub type Outcome<A: Algebra> = run.Outcome<A>
pub type BadOutcomes = run.BadOutcomes
