// Why the rounds that contraction.stet chooses are sound, and why there are few of them.

part of contraction

// Each link leads up to a node that's still there.
spec fn is_forest(links: [Link]) -> Bool {
  every node, link in links {
    if link is :below(parent) { node < parent < links.size and links[parent] is not :removed }
  }
}

// `remaining` has just the nodes that aren't removed, in rising order.
spec fn lists(remaining: [Size], links: [Link]) -> Bool {
  (every node in remaining { node < links.size and links[node] is not :removed })
    and (every node, link in links { link is :removed or remaining.has(node) })
    and every j in 0..remaining.size {
      every i in 0..j { remaining[i] < remaining[j] }
    }
}

spec fn is_below(links: [Link], child: Int, parent: Int) -> Bool {
  0 <= child < links.size and links[child] is :below(above) and above == parent
}

// Of the nodes before `limit`, this is the only one below the parent.
spec fn is_only_child(links: [Link], child: Int, parent: Int, limit: Int) -> Bool {
  child < limit
    and is_below(links, child, parent)
    and every other in 0..limit { other == child or not is_below(links, other, parent) }
}

// The job suits what's left of the tree.
spec fn fits(links: [Link], job: Job) -> Bool {
  match job {
    :finish(node) => node < links.size
      and links[node] is not :removed
      and every other in 0..links.size { not is_below(links, other, node) }
    :join(join) => is_only_child(links, join.inner, join.outer, links.size)
      and is_only_child(links, join.source, join.inner, links.size)
  }
}

// What a node's inbox says, once the nodes before `next` have had their turns.
spec fn is_up_to_date(inbox: Inbox, node: Int, next: Int, links: [Link], jobs: [Job]) -> Bool {
  match inbox {
    :empty => node < next or every other in 0..next { not is_below(links, other, node) }
    :one(child) => node >= next and is_only_child(links, child, node, next)
    :chain(child, source) => node >= next
      and is_only_child(links, child, node, next)
      and is_only_child(links, source, child, links.size)
      and every job in jobs { job.node() != child }
    :several => node >= next and any child in 0..next { is_below(links, child, node) }
  }
}

// Why at least a quarter of the nodes get a job: each job earns 4, each node's turn costs 1, and
// this much is always left over to send up with a report.
spec fn credit(inbox: Inbox) -> Int {
  claim result >= 0

  match inbox {
    :empty => 0
    :chain(_, _) => 2
    :one(_) => 3
    :several => 4
  }
}

// The node that a job takes out of the tree.
spec fn removed_by(job: Job) -> Size {
  match job {
    :finish(node) => node
    :join(join) => join.inner
  }
}

// `after` is what these jobs leave of `before`.
spec fn is_relinked(before: [Link], jobs: [Job], after: [Link]) -> Bool {
  after.size == before.size and every node, link in after {
    if before[node] is :removed or jobs.any(job => removed_by(job) == node) {
      link is :removed
    } else if jobs.any(job => job is :join(join) and join.source == node) {
      any job in jobs {
        job is :join(join) and join.source == node and link == :below(join.outer)
      }
    } else {
      link == before[node]
    }
  }
}

// A remaining node is unfinished, and it awaits just the nodes below it.
spec fn mirrors(links: [Link], progress: Progress) -> Bool {
  links.size == progress.stages.size and every node, link in links {
    if link is not :removed {
      progress.is_unfinished(node) and every other in 0..links.size {
        progress.awaits(node, other) == is_below(links, other, node)
      }
    }
  }
}

spec fn is_round(links: [Link], jobs: [Job]) -> Bool {
  is_forest(links) and are_separate(jobs) and every job in jobs { fits(links, job) }
}

proof fn round_keeps_mirror(before: [Link], jobs: [Job], after: [Link], progress: Progress) {
  require is_round(before, jobs), is_relinked(before, jobs, after), mirrors(before, progress)
  claim progress.allows_round(jobs)
  claim is_forest(after)
  claim mirrors(after, progress.after_round(jobs))
}

// Each job removes a node of its own.
proof fn round_shrinks(before: [Link], jobs: [Job], after: [Link], was: [Size], now: [Size]) {
  require is_round(before, jobs), is_relinked(before, jobs, after)
  require lists(was, before), lists(now, after)
  claim jobs.all_distinct(removed_by)
  claim now.size + jobs.size <= was.size

  gone = jobs.map(removed_by)

  // No two jobs remove the same node, since a node has only one parent.
  prove gone.all_distinct(node => node)
  pigeonhole(now + gone, node => node, was)
}

// `recovery` finishes each inner node of these jobs, once.
spec fn recovers(jobs: [Job], recovery: [Job]) -> Bool {
  recovery.all_distinct(job => job.node())
    and (every job in jobs {
      if job is :join(join) { recovery.has(:finish(join.inner)) }
    })
    and every finish in recovery {
      any job in jobs { job is :join(join) and finish == :finish(join.inner) }
    }
}

// `end` has finished the remaining nodes, and left the others as they were.
spec fn finishes_remaining(links: [Link], start: Progress, end: Progress) -> Bool {
  end.shape == start.shape
    and links.size == start.stages.size == end.stages.size
    and every node, link in links {
      end.stages[node] == if link is :removed { start.stages[node] } else { :finished }
    }
}

// A join's source is finished in the same round or stays in the tree, so it has a value by the time
// that the sweep comes back to the join.
proof fn recovery_completes(
  before: [Link],
  jobs: [Job],
  after: [Link],
  start: Progress,
  later: Progress,
  recovery: [Job],
) {
  require is_round(before, jobs), is_relinked(before, jobs, after), mirrors(before, start)
  require finishes_remaining(after, start.after_round(jobs), later), recovers(jobs, recovery)
  claim later.allows_round(recovery)
  claim finishes_remaining(before, start, later.after_round(recovery))
}

// Each round leaves at most three quarters of the nodes, and adds at most one round to the sweep.
spec fn most_rounds(size: Int) -> Int {
  decreases size
  claim result >= 0

  if size <= 0 { 0 } else { 2 + most_rounds(3 * size / 4) }
}

proof fn fewer_nodes_fewer_rounds(small: Int, large: Int) {
  require small <= large
  decreases small
  claim most_rounds(small) <= most_rounds(large)

  if small > 0 { fewer_nodes_fewer_rounds(3 * small / 4, 3 * large / 4) }
}

// Five rounds leave less than a quarter of the nodes, which takes two bits off their number.
proof fn rounds_are_logarithmic(size: Int, bits: Int) {
  require 0 <= bits, size < 1 << bits
  decreases bits
  claim most_rounds(size) <= 5 * bits

  if bits >= 2 and size > 0 {
    left = 3 * (3 * (3 * (3 * (3 * size / 4) / 4) / 4) / 4) / 4
    rounds_are_logarithmic(left, bits - 2)
  }
}
