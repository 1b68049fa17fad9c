// Evaluates even a long, thin tree in logarithmically many rounds of independent jobs.

pub module

import ./job
import ./plan
import ./shape
import ./tree

pub type Tree<Label: Owned> = tree.Tree<Label>
pub type Shape = shape.Shape
pub type BadChild = shape.BadChild
pub type Plan = plan.Plan
pub type Job = job.Job
pub type Join = job.Join
