// The plain version of contraction.stet, which has to choose the very same rounds.

import ./job { Job, Join }
import ./shape { Shape }

// Where a node stands in what's left of the tree.
type Link = root | below(Size) | removed

// What a node has heard from its remaining children in this round.
type Inbox =
  | empty
  | one(Size)
  // One child, which awaits one node of its own and has no job yet.
  | chain(Size, Size)
  | several

// Returns the rounds that fold the tree up to its roots, followed by those of the reverse sweep.
pub fn plain_schedule(shape: Shape) -> List<List<Job>> {
  nodes = List.filled_by(shape.size(), node => Size(node))
  var links = List.filled_by(shape.size(), node => first_link(shape, node))
  var inboxes = List.filled(shape.size(), Inbox.empty)

  contract(nodes, edit links, edit inboxes)
}

fn first_link(shape: Shape, node: Size) -> Link {
  if shape.parent(node) is some(parent) { :below(parent) } else { :root }
}

// Returns the rounds that finish all of the remaining nodes. It recurses once for each round.
fn contract(remaining: [Size], edit links: [Link], edit inboxes: [Inbox]) -> List<List<Job>> {
  if remaining.is_empty() { return [] }

  jobs = choose_jobs(remaining, links, edit inboxes)
  relink(edit links, jobs)
  survivors = remaining.filter(node => links[node] is not :removed)

  // allow(deep-input): a quarter of the nodes go in each round, so this is under 140 calls deep.
  var rounds = contract(survivors, edit links, edit inboxes)
  recovery = recovery_jobs(jobs)

  if not recovery.is_empty() { rounds.push(recovery) }
  rounds.insert(0, jobs)
  rounds
}

// Finishes every leaf, and pairs up the nodes of every chain from its lower end. `remaining` is in
// rising order, so a node has heard from all of its children by its turn. The inboxes start and end
// empty.
fn choose_jobs(remaining: [Size], links: [Link], edit inboxes: [Inbox]) -> List<Job> {
  var jobs = List<Job>()
  for node in remaining {
    var report = Inbox.one(node)
    match replace(edit inboxes[node], :empty) {
      :empty => jobs.push(:finish(node))
      :one(child) => report = :chain(node, child)
      :chain(inner, source) => jobs.push(:join(Join { outer: node, inner, source }))
      :several => {}
    }

    if links[node] is :below(parent) {
      inboxes[parent] = if inboxes[parent] is :empty { report } else { :several }
    }
  }

  jobs
}

// Takes one node out of the tree for each job.
fn relink(edit links: [Link], jobs: [Job]) {
  for job in jobs {
    match job {
      :finish(node) => links[node] = :removed
      :join(Join { outer, inner, source }) => {
        links[inner] = :removed
        if links[source] is not :removed { links[source] = :below(outer) }
      }
    }
  }
}

// A join skips its inner node, which can be finished once all of the later rounds are over.
fn recovery_jobs(jobs: [Job]) -> List<Job> {
  var recovery = List<Job>()
  for job in jobs {
    if job is :join(join) { recovery.push(:finish(join.inner)) }
  }

  recovery
}
