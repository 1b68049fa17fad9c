// Shrinks a tree a round at a time, to find out which jobs each round can have.

part proofs/contraction

import ./job { Job, Join, are_separate }
import ./progress { Progress, one_more_round }
import ./shape { Shape }

// Where a node stands in what's left of the tree.
type Link = root | below(Size) | removed

// What a node has heard from its remaining children in this round.
type Inbox =
  | empty
  | one(Size)
  // One child, which awaits one node of its own and has no job yet.
  | chain(Size, Size)
  | several

// Returns the rounds that fold the tree up to its roots, followed by those of the reverse sweep.
pub fn schedule(shape: Shape) -> List<List<Job>> {
  claim Progress.start(shape).allows(result)
  claim Progress.start(shape).after(result).is_complete()
  claim result.size <= 5 * shape.size().bit_width()

  nodes = List.filled_by(shape.size(), node => Size(node))
  var links = List.filled_by(shape.size(), node => first_link(shape, node))
  var inboxes = List.filled(shape.size(), Inbox.empty)

  proof rounds_are_logarithmic(shape.size(), shape.size().bit_width())
  contract(nodes, edit links, edit inboxes, proof_only(Progress.start(shape)))
}

fn first_link(shape: Shape, node: Size) -> Link {
  if shape.parent(node) is some(parent) { :below(parent) } else { :root }
}

// Returns the rounds that finish all of the remaining nodes. It recurses once for each round.
fn contract(
  remaining: [Size],
  edit links: [Link],
  edit inboxes: [Inbox],
  progress: ProofOnly<Progress>,
) -> List<List<Job>> {
  proved require is_forest(links), lists(remaining, links), mirrors(links, progress)
  proved require inboxes.size == links.size, inboxes.all(inbox => inbox is :empty)
  decreases remaining.size
  claim terminates
  claim progress.allows(result)
  claim finishes_remaining(old links, progress, progress.after(result))
  claim result.size <= most_rounds(remaining.size)

  if remaining.is_empty() { return [] }

  jobs = choose_jobs(remaining, links, edit inboxes)
  relink(edit links, jobs)
  survivors = remaining.filter(node => links[node] is not :removed)
  spec relinked = links
  spec next = progress.after_round(jobs)
  proof {
    prove lists(survivors, links)
    round_keeps_mirror(old links, jobs, links, progress)
    round_shrinks(old links, jobs, links, remaining, survivors)
    fewer_nodes_fewer_rounds(survivors.size, 3 * remaining.size / 4)
  }

  // allow(deep-input): a quarter of the nodes go in each round, so this is under 140 calls deep.
  var rounds = contract(survivors, edit links, edit inboxes, proof_only(next))
  recovery = recovery_jobs(jobs)
  proof {
    recovery_completes(old links, jobs, relinked, progress, next.after(rounds), recovery)
    one_more_round(next, rounds, recovery)
  }

  if not recovery.is_empty() { rounds.push(recovery) }
  spec later = rounds
  prove next.allows(later) and finishes_remaining(old links, progress, next.after(later))
  rounds.insert(0, jobs)
  prove rounds[1..] == later
  rounds
}

// Finishes every leaf, and pairs up the nodes of every chain from its lower end. `remaining` is in
// rising order, so a node has heard from all of its children by its turn. The inboxes start and end
// empty.
fn choose_jobs(remaining: [Size], links: [Link], edit inboxes: [Inbox]) -> List<Job> {
  proved require is_forest(links), lists(remaining, links)
  proved require inboxes.size == links.size, inboxes.all(inbox => inbox is :empty)
  claim inboxes.all(inbox => inbox is :empty)
  claim are_separate(result) and every job in result { fits(links, job) }
  claim 4 * result.size >= remaining.size

  var jobs = List<Job>()
  for turn, node in remaining {
    spec next = remaining.get(turn) else links.size

    invariant every other, inbox in inboxes { is_up_to_date(inbox, other, next, links, jobs) }
    invariant every job in jobs { fits(links, job) and job.node() < next }

    // This is why a quarter of the nodes get a job.
    invariant 4 * jobs.size >= turn + inboxes.sum(credit)

    var report = Inbox.one(node)
    match replace(edit inboxes[node], :empty) {
      :empty => jobs.push(:finish(node))
      :one(child) => report = :chain(node, child)
      :chain(inner, source) => jobs.push(:join(Join { outer: node, inner, source }))
      :several => {}
    }

    if links[node] is :below(parent) {
      inboxes[parent] = if inboxes[parent] is :empty { report } else { :several }
    }
  }

  jobs
}

// Takes one node out of the tree for each job.
fn relink(edit links: [Link], jobs: [Job]) {
  claim is_relinked(old links, jobs, links)

  for job in jobs {
    match job {
      :finish(node) => links[node] = :removed
      :join(Join { outer, inner, source }) => {
        links[inner] = :removed
        if links[source] is not :removed { links[source] = :below(outer) }
      }
    }
  }
}

// A join skips its inner node, which can be finished once all of the later rounds are over.
fn recovery_jobs(jobs: [Job]) -> List<Job> {
  proved require jobs.all_distinct(removed_by)
  claim recovers(jobs, result)

  var recovery = List<Job>()
  for job in jobs {
    if job is :join(join) { recovery.push(:finish(join.inner)) }
  }

  recovery
}
