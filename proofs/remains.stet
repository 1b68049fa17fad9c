// Why the rounds in remains.stet are sound, and why there are few of them.

part of remains

pub proof fn has_its_place(remains: Remains, role: Role, node: Int, end: Int) {
  require 0 <= node < end, remains.plays(role, node)
  decreases end
  claim remains.count(role, node) < remains.count(role, end)
  claim remains.nodes(role, end)[remains.count(role, node)] == node

  if node < end - 1 { has_its_place(remains, role, node, end - 1) }
}

proof fn lists_all(remains: Remains, role: Role) {
  spec nodes = remains.nodes(role, remains.size())
  claim nodes.all_distinct(node => node)
  claim every node in 0..remains.size() {
    if remains.plays(role, node) { nodes.has(node) }
  } by {
    has_its_place(remains, role, node, remains.size())
  }
}

// A node that's awaited makes its waiter no leaf, and a single awaits nothing else.
pub proof fn waiter_awaits(remains: Remains, node: Int) {
  spec waiter = remains.waiter(node)
  claim if waiter >= 0 { remains.awaited(waiter) >= 0 }
  claim if remains.is_single(waiter) { remains.awaited(waiter) == node }

  if waiter >= 0 { prove range_list(0, remains.size())[node] == node }
}

// The links say what the progress does.
pub proof fn awaits_below(remains: Remains, node: Int) {
  require remains.has(node)
  claim remains.progress.is_unfinished(node)
  claim every other in 0..remains.size() {
    remains.progress.awaits(node, other) == (remains.waiter(other) == node)
  }
}

proof fn single_awaits_only(remains: Remains, node: Int) {
  require remains.is_single(node)
  claim remains.progress.awaits_only(node, remains.awaited(node))
}

proof fn job_is_ready(remains: Remains, node: Int) {
  require remains.plays(:busy, node)
  claim remains.job(node).node() == node and remains.progress.is_ready(remains.job(node))

  if remains.is_outer(node) { single_awaits_only(remains, node) }
}

spec fn Remains.next_stage(self, node: Int) -> Stage {
  require 0 <= node < @size()

  if @plays(:busy, node) { @job(node).stage() } else { @progress.stages[node] }
}

proof fn round_is_allowed(remains: Remains) {
  claim remains.progress.allows_round(remains.jobs())
  claim every node, stage in remains.progress.after_round(remains.jobs()).stages {
    stage == remains.next_stage(node)
  }

  (nodes, jobs) = (remains.nodes(:busy, remains.size()), remains.jobs())
  prove every at, job in jobs { job.node() == nodes[at] and remains.progress.is_ready(job) } by {
    job_is_ready(remains, nodes[at])
  }

  lists_all(remains, :busy)
}

proof fn round_keeps_mirror(remains: Remains, links: [Link]) {
  require links.size == remains.size(),
    every node, link in links { link == remains.next_link(node) }

  spec next = remains.progress.after_round(remains.jobs())
  claim is_forest(links) and mirrors(links, next)

  round_is_allowed(remains)
  prove every node, link in links {
    if link is :below(parent) { node < parent < links.size and links[parent] is not :removed }
  } by {
    next_link_leads_up(remains, node)
  }

  prove every node, link in links {
    every other, other_link in links {
      link is :removed or next.awaits(node, other) == (other_link == :below(node))
    }
  } by {
    awaits_next(remains, next, node, other)
  }
}

proof fn next_link_leads_up(remains: Remains, node: Int) {
  require 0 <= node < remains.size()
  claim if remains.next_link(node) is :below(parent) {
    node < parent < remains.size() and remains.next_link(parent) is not :removed
  }

  waiter_awaits(remains, node)
}

proof fn awaits_next(remains: Remains, next: Progress, node: Int, other: Int) {
  require 0 <= node < remains.size(),
    0 <= other < remains.size(),
    remains.next_link(node) is not :removed
  require next.shape == remains.progress.shape, next.stages.size == remains.size()
  require next.stages[node] == remains.next_stage(node),
    next.stages[other] == remains.next_stage(other)
  claim next.awaits(node, other) == (remains.next_link(other) == :below(node))

  waiter_awaits(remains, other)
  waiter_awaits(remains, remains.waiter(other))
  prove remains.progress.awaits(node, other) == (remains.waiter(other) == node)
}

// Where no node remains, none has a job.
pub proof fn has_no_nodes(remains: Remains, role: Role, start: Int, end: Int) {
  require 0 <= start <= end, role is not :finished
  require every node in start..end { not remains.has(node) }
  decreases end
  claim remains.count(role, end) == remains.count(role, start)
  claim remains.nodes(role, end) == remains.nodes(role, start)

  if start < end { has_no_nodes(remains, role, start, end - 1) }
}

// At first, a node awaits just its children.
pub proof fn starts_with_children(shape: Shape, node: Int) {
  require 0 <= node < shape.size()
  claim every other in 0..1 << 56 {
    (Remains.start(shape).waiter(other) == node) == shape.children(node).has(other)
  } by {
    if other < shape.size() { parent_has_child(shape, other) }
  }
}

pub proof fn counts_add_up(remains: Remains, end: Int) {
  decreases end

  spec (leaves, outers) = (remains.count(:leaf, end), remains.count(:outer, end))
  claim remains.count(:busy, end) == leaves + outers
  claim remains.count(:single, end) == outers + remains.count(:unpaired, end)
  claim remains.count(:remaining, end)
    == leaves + remains.count(:single, end) + remains.count(:fork, end)

  if end > 0 { counts_add_up(remains, end - 1) }
}

// These lists have different nodes, which are all still there.
proof fn are_no_more_than_left(remains: Remains, a: [Int], b: [Int], c: [Int]) {
  require a.all_distinct(node => node), b.all_distinct(node => node), c.all_distinct(node => node)
  require every node in a { remains.has(node) and not b.has(node) and not c.has(node) }
  require every node in b { remains.has(node) and not c.has(node) }
  require every node in c { remains.has(node) }
  claim a.size + b.size + c.size <= remains.left()

  lists_all(remains, :remaining)
  pigeonhole(a + b + c, node => node, remains.nodes(:remaining, remains.size()))
}

spec fn Remains.awaited_by(self, role: Role) -> List<Int> {
  @nodes(role, @size()).map(node => @awaited(node))
}

// Another of the nodes that a fork awaits.
spec fn Remains.also_awaited(self, node: Int) -> Int {
  opaque

  claim if @plays(:fork, node) { @waiter(result) == node and result != @awaited(node) }

  unfold @is_single(node)
  others = range_list(0, @size())
  prove every other in 0..@size() { others[other] == other }
  others.find_where(other => @waiter(other) == node and other != @awaited(node)) else -1
}

// Each job takes a node out of the tree, and at least a quarter of the nodes have a job.
pub proof fn round_shrinks(remains: Remains) {
  claim remains.next().left() + remains.jobs().size <= remains.left() <= 4 * remains.jobs().size
  claim remains.recovery().size <= remains.jobs().size

  size = remains.size()
  counts_add_up(remains, size)

  prove remains.next().left() + remains.jobs().size <= remains.left() by {
    are_no_more_than_left(
      remains,
      remains.next().nodes(:remaining, size),
      remains.nodes(:leaf, size),
      remains.awaited_by(:outer),
    )
  }

  // No unpaired single awaits another, so they're at most half of the nodes.
  prove 2 * remains.count(:unpaired, size) <= remains.left() by {
    are_no_more_than_left(
      remains,
      remains.nodes(:unpaired, size),
      remains.awaited_by(:unpaired),
      [],
    )
  }

  // A fork awaits two nodes or more, so there are no more forks than leaves.
  prove remains.count(:fork, size) <= remains.count(:leaf, size) by {
    seconds = remains.nodes(:fork, size).map(node => remains.also_awaited(node))
    are_no_more_than_left(remains, remains.awaited_by(:single), remains.awaited_by(:fork), seconds)
  }
}

// `end` has finished the remaining nodes, and left the others as they were.
spec fn Remains.ends_at(self, end: Progress) -> Bool {
  end.shape == @progress.shape and end.stages.size == @size() and every node, stage in end.stages {
    stage == if @has(node) { :finished } else { @progress.stages[node] }
  }
}

// A join's source is finished in the same round or stays in the tree, so it has a value by the time
// that the sweep comes back to the join.
proof fn recovery_completes(remains: Remains, later: Progress) {
  require remains.next().ends_at(later)
  claim later.allows_round(remains.recovery())
  claim remains.ends_at(later.after_round(remains.recovery()))

  round_is_allowed(remains)
  (outers, jobs) = (remains.nodes(:outer, remains.size()), remains.recovery())
  prove every at, job in jobs {
    job.node() == remains.awaited(outers[at]) and job is :finish(_)
  }

  prove every at, job in jobs { later.is_ready(job) } by {
    inner_is_ready(remains, later, remains.awaited(outers[at]))
  }

  prove every node in 0..remains.size() {
    remains.is_inner(node) == jobs.any(job => job.node() == node)
  } by {
    if remains.is_inner(node) {
      waiter_awaits(remains, node)
      has_its_place(remains, :outer, remains.waiter(node), remains.size())
    }
  }
}

proof fn inner_is_ready(remains: Remains, later: Progress, node: Int) {
  require remains.next().ends_at(later), remains.is_inner(node)
  claim later.is_ready(finish(node))

  round_is_allowed(remains)
  waiter_awaits(remains, node)
  awaits_below(remains, node)
  prove later.stages[node] == remains.progress.stages[node]
  prove every other in 0..remains.size() { not later.awaits(node, other) } by {
    prove remains.progress.awaits(node, other) == (remains.waiter(other) == node)
  }
}

proof fn rounds_are_sound(remains: Remains) {
  decreases remains.left()
  claim remains.progress.allows(remains.rounds())
  claim remains.ends_at(remains.progress.after(remains.rounds()))

  if remains.left() == 0 {
    lists_all(remains, :remaining)
    return
  }

  (next, recovery) = (remains.next(), remains.recovery())
  round_shrinks(remains)
  rounds_are_sound(next)
  prove remains.progress.allows_round(remains.jobs()) by { round_is_allowed(remains) }
  recovery_completes(remains, next.progress.after(next.rounds()))
  one_more_round(next.progress, next.rounds(), recovery)
  prove remains.rounds()[0] == remains.jobs()
  prove remains.rounds()[1..]
    == if recovery.is_empty() { next.rounds() } else { next.rounds() + [recovery] }
}

proof fn rounds_are_few(remains: Remains) {
  decreases remains.left()
  claim remains.rounds().size <= most_rounds(remains.left())
  claim job_count(remains.climb()) + job_count(remains.sweep()) <= 2 * remains.left()
  claim every round in remains.rounds() { not round.is_empty() }

  if remains.left() > 0 {
    round_shrinks(remains)
    rounds_are_few(remains.next())
    fewer_nodes_fewer_rounds(remains.next().left(), 3 * remains.left() / 4)
  }
}

// The climb finishes every root, and none of the nodes that it skips.
proof fn climb_finishes_roots(remains: Remains) {
  decreases remains.left()

  spec top = remains.progress.after(remains.climb())
  claim every node, link in remains.links {
    if link is :root { top.stages[node] is :finished }
  }

  claim every node, link in remains.links {
    if link is :removed { top.stages[node] == remains.progress.stages[node] }
  }

  claim top.has_skipped(remains.climb()) and every round in remains.sweep() {
    every job in round { job is :finish(_) }
  }

  if remains.left() == 0 { return }

  round_shrinks(remains)
  round_is_allowed(remains)
  climb_finishes_roots(remains.next())
  prove remains.climb()[1..] == remains.next().climb()
  prove top == remains.next().progress.after(remains.next().climb())
  prove every node, link in remains.links {
    if link is not :below(_) { remains.waiter(node) == -1 }
  }

  prove every at, job in remains.jobs() {
    if job is :join(join) { top.is_unfinished(join.inner) }
  } by {
    awaits_below(remains, remains.awaited(remains.nodes(:busy, remains.size())[at]))
  }
}

pub proof fn rounds_are_good(shape: Shape) {
  claim are_good_rounds(shape, Remains.start(shape).rounds())

  start = Remains.start(shape)
  rounds_are_sound(start)
  rounds_are_few(start)
  climb_finishes_roots(start)
  prove start.rounds()[..start.climb().size] == start.climb()
  prove start.progress.after(start.climb()).has_skipped(start.rounds())
  prove every end in 0..=shape.size() { start.count(:remaining, end) == end }
  rounds_are_logarithmic(shape.size(), shape.size().bit_width())
}

// Each round leaves at most three quarters of the nodes, and adds at most one round to the sweep.
spec fn most_rounds(size: Int) -> Int {
  decreases size
  claim result >= 0

  if size <= 0 { 0 } else { 2 + most_rounds(3 * size / 4) }
}

proof fn fewer_nodes_fewer_rounds(small: Int, large: Int) {
  require small <= large
  decreases small
  claim most_rounds(small) <= most_rounds(large)

  if small > 0 { fewer_nodes_fewer_rounds(3 * small / 4, 3 * large / 4) }
}

// Five rounds leave less than a quarter of the nodes, which takes two bits off their number.
proof fn rounds_are_logarithmic(size: Int, bits: Int) {
  require 0 <= bits, size < 1 << bits
  decreases bits
  claim most_rounds(size) <= 5 * bits

  if bits >= 2 and size > 0 {
    left = 3 * (3 * (3 * (3 * (3 * size / 4) / 4) / 4) / 4) / 4
    rounds_are_logarithmic(left, bits - 2)
  }
}

// After a round, an outer node awaits its join's source, and any other what it did, if that's left.
pub proof fn awaits_in_next(remains: Remains, node: Int, other: Int) {
  require remains.next().has(node)

  spec was_awaited = if remains.is_outer(node) {
    other == remains.awaited(remains.awaited(node))
  } else {
    remains.waiter(other) == node
  }

  claim (remains.next().waiter(other) == node) == (was_awaited and remains.next().has(other))
  claim if was_awaited {
    remains.has(other) and remains.next().has(other) != remains.is_leaf(other)
  }
}

pub proof fn round_changes(remains: Remains) {
  spec next = remains.next()
  claim next.size() == remains.size() and next.progress.shape == remains.progress.shape
  claim every node in 0..remains.size() {
    next.has(node)
      == (remains.has(node) and not remains.is_leaf(node) and not remains.is_inner(node))
  }

  claim every node in 0..remains.size() {
    next.is_finished(node) == (remains.is_finished(node) or remains.is_leaf(node))
  } by {
    round_is_allowed(remains)
    if remains.has(node) { awaits_below(remains, node) }
  }
}

// Only a join touches a node that stays, and it then awaits one node or none.
pub proof fn fork_is_untouched(remains: Remains, node: Int) {
  require remains.next().has(node), not remains.is_single(node)
  claim remains.next().progress.stages[node] is :untouched

  round_is_allowed(remains)
  awaits_below(remains, node)
  prove remains.progress.awaits(node, remains.awaited(node))
  prove remains.progress.awaits(node, remains.also_awaited(node))
}

pub proof fn untouched_awaits_children(remains: Remains, node: Int, other: Int) {
  require remains.has(node), remains.progress.stages[node] is :untouched
  claim (remains.waiter(other) == node)
    == (0 <= other < node
      and remains.progress.shape.children(node).has(other)
      and not remains.is_finished(other))
}

pub proof fn count_rises(remains: Remains, role: Role, start: Int, end: Int) {
  require start <= end
  decreases end - start
  claim remains.count(role, start) <= remains.count(role, end)

  if start < end { count_rises(remains, role, start, end - 1) }
}
