// The rounds that a tree should get, as a definition. Only claims use this module.
//
// Each round finishes every leaf, and pairs up the nodes of every chain from its lower end.
// contraction.stet is proved to choose just these rounds.

part proofs/remains

import ./job { Job, Join, Stage }
import ./progress { Progress, are_good_rounds, job_count, one_more_round }
import ./shape { Shape, parent_has_child }

// Where a node stands in what's left of the tree.
pub spec type Link = root | below(Int) | removed

// What's left of a tree after some rounds.
pub spec type Remains { pub readonly progress: Progress, pub readonly links: List<Link> }
  claim @links.size == @progress.stages.size == @progress.shape.size()
  claim is_forest(@links) and mirrors(@links, @progress)

// Each link leads up to a node that's still there.
pub spec fn is_forest(links: [Link]) -> Bool {
  opaque

  every node, link in links {
    if link is :below(parent) { node < parent < links.size and links[parent] is not :removed }
  }
}

// A remaining node is unfinished, and it awaits just the nodes below it.
pub spec fn mirrors(links: [Link], progress: Progress) -> Bool {
  opaque

  every node, link in links {
    if link is not :removed {
      progress.is_unfinished(node) and every other, other_link in links {
        progress.awaits(node, other) == (other_link == :below(node))
      }
    }
  }
}

pub spec fn Remains.start(shape: Shape) -> Remains {
  opaque

  claim result.progress == Progress.start(shape)
  claim every node, link in result.links { link == first_link(shape, node) }

  links = range_list(0, shape.size()).map(node => first_link(shape, node))
  prove every node in 0..links.size { (shape.parent(node) else links.size) > node } by {
    parent_has_child(shape, node)
  }

  prove is_forest(links) by { unfold is_forest(links) }
  prove mirrors(links, Progress.start(shape)) by { unfold mirrors(links, Progress.start(shape)) }
  Remains { progress: Progress.start(shape), links }
}

pub spec fn first_link(shape: Shape, node: Int) -> Link {
  require 0 <= node < shape.size()

  if shape.parent(node) is some(parent) { :below(parent) } else { :root }
}

pub spec fn Remains.size(self) -> Int { @links.size }

pub spec fn Remains.has(self, node: Int) -> Bool {
  0 <= node < @links.size and @links[node] is not :removed
}

pub spec fn Remains.is_finished(self, node: Int) -> Bool {
  0 <= node < @links.size and @progress.stages[node] is :finished
}

// The node that awaits this one, or -1.
pub spec fn Remains.waiter(self, node: Int) -> Int {
  opaque

  claim result == -1 or (node < result and @has(node) and @has(result))

  unfold is_forest(@links)
  if 0 <= node < @links.size and @links[node] is :below(parent) { parent } else { -1 }
}

// The first of the nodes that this one awaits, or -1.
pub spec fn Remains.awaited(self, node: Int) -> Int {
  opaque

  claim result == -1 or (0 <= result < node and @waiter(result) == node)

  if node < 0 {
    -1
  } else {
    range_list(0, @size()).find_where(other => @waiter(other) == node) else -1
  }
}

pub spec fn Remains.is_leaf(self, node: Int) -> Bool { @has(node) and @awaited(node) == -1 }

// A *single* awaits just one other node.
pub spec fn Remains.is_single(self, node: Int) -> Bool {
  opaque

  claim if result { @has(node) and @awaited(node) >= 0 }

  @awaited(node) >= 0
    and every other in 0..@size() { @waiter(other) != node or other == @awaited(node) }
}

pub spec fn Remains.is_stacked(self, node: Int) -> Bool {
  @is_single(node) and @is_single(@awaited(node))
}

// A single joins the single that it awaits, unless that has joined another.
pub spec fn Remains.is_outer(self, node: Int) -> Bool {
  decreases node

  @is_stacked(node) and not @is_outer(@awaited(node))
}

pub spec fn Remains.is_inner(self, node: Int) -> Bool { @is_outer(@waiter(node)) }

pub spec type Role = remaining | leaf | single | fork | outer | unpaired | busy | finished

pub spec fn Remains.plays(self, role: Role, node: Int) -> Bool {
  match role {
    :remaining => @has(node)
    :leaf => @is_leaf(node)
    :single => @is_single(node)
    :fork => @awaited(node) >= 0 and not @is_single(node)
    :outer => @is_outer(node)
    :unpaired => @is_single(node) and not @is_outer(node)
    :busy => @is_leaf(node) or @is_outer(node)
    :finished => @is_finished(node)
  }
}

// How many of the nodes before `end` play this role.
pub spec fn Remains.count(self, role: Role, end: Int) -> Int {
  decreases end
  claim result >= 0

  if end <= 0 { 0 } else { @count(role, end - 1) + Int(@plays(role, end - 1)) }
}

// Those nodes, in rising order.
pub spec fn Remains.nodes(self, role: Role, end: Int) -> List<Int> {
  decreases end
  claim result.size == @count(role, end)
  claim every at, node in result {
    0 <= node < end and @plays(role, node) and @count(role, node) == at
  }

  if end <= 0 { return [] }
  @nodes(role, end - 1) + if @plays(role, end - 1) { [end - 1] } else { [] }
}

// The job of a leaf or an outer node.
pub spec fn Remains.job(self, node: Int) -> Job {
  if not @is_outer(node) { return finish(node) }
  inner = @awaited(node)
  :join(Join { outer: as_size(node), inner: as_size(inner), source: as_size(@awaited(inner)) })
}

pub spec fn finish(node: Int) -> Job { :finish(as_size(node)) }

pub spec fn as_size(node: Int) -> Size {
  if 0 <= node <= 1 << 56 { node } else { 0 }
}

pub spec fn Remains.jobs(self) -> List<Job> { @nodes(:busy, @size()).map(node => @job(node)) }

// A join skips its inner node, which can be finished once all of the later rounds are over.
pub spec fn Remains.recovery(self) -> List<Job> {
  @nodes(:outer, @size()).map(outer => finish(@awaited(outer)))
}

pub spec fn Remains.next_link(self, node: Int) -> Link {
  require 0 <= node < @size()

  if @is_leaf(node) or @is_inner(node) {
    :removed
  } else if @is_inner(@waiter(node)) {
    :below(@waiter(@waiter(node)))
  } else {
    @links[node]
  }
}

// What's left after this round.
pub spec fn Remains.next(self) -> Remains {
  opaque

  claim result.progress == @progress.after_round(@jobs())
  claim every node, link in result.links { link == @next_link(node) }

  links = range_list(0, @size()).map(node => @next_link(node))
  round_keeps_mirror(self, links)
  Remains { progress: @progress.after_round(@jobs()), links }
}

pub spec fn Remains.left(self) -> Int { @count(:remaining, @size()) }

// The rounds that fold what's left up to its roots.
pub spec fn Remains.climb(self) -> List<List<Job>> {
  decreases @left()

  round_shrinks(self)
  if @left() == 0 { [] } else { [@jobs()] + @next().climb() }
}

// The rounds that then finish the skipped nodes.
pub spec fn Remains.sweep(self) -> List<List<Job>> {
  decreases @left()

  round_shrinks(self)
  if @left() == 0 {
    []
  } else {
    @next().sweep() + if @recovery().is_empty() { [] } else { [@recovery()] }
  }
}

pub spec fn Remains.rounds(self) -> List<List<Job>> { @climb() + @sweep() }
