// How a Contraction's sectors stand for the model in remains.stet, which is called `plain`.

part of contraction

// The word has a bit for each node of group `at` that plays this role.
spec fn marks(plain: Remains, word: u64, role: Role, at: Int) -> Bool {
  opaque

  every bit in 0..64 { has_bit(word, bit) == plain.plays(role, 64 * at + bit) }
}

spec fn is_live(plain: Remains, at: Int) -> Bool {
  opaque

  claim if result { 0 <= 64 * at < plain.size() }

  any node in 64 * at..64 * at + 64 { plain.has(node) }
}

spec fn marks_live(plain: Remains, word: u64, sector: Int) -> Bool {
  opaque

  every at in 0..64 { has_bit(word, at) == is_live(plain, 64 * sector + at) }
}

spec fn marks_finished(plain: Remains, words: [u64]) -> Bool {
  words.size == (plain.size() + 63) / 64
    and every at, word in words { marks(plain, word, :finished, at) }
}

spec fn is_sector(plain: Remains, sector: Int, live: u64, groups: Int, nodes: Int) -> Bool {
  0 <= sector
    and marks_live(plain, live, sector)
    and groups == min((plain.size() + 63) / 64 - 64 * sector, 64)
    and nodes == min(plain.size() - sector * sector_size, sector_size)
}

spec fn are_finished(plain: Remains, children: [Size], margins: Margins) -> Bool {
  margins.front + margins.back <= children.size and every at, child in children {
    if at < margins.front or at >= children.size - margins.back { plain.is_finished(child) }
  }
}

spec fn has_margins(plain: Remains, node: Int, margins: Margins) -> Bool {
  opaque

  0 <= node < plain.size() and are_finished(plain, plain.progress.shape.children(node), margins)
}

// What holds between any two passes.
spec fn Contraction.fits(self, plain: Remains) -> Bool {
  @shape == plain.progress.shape
    and @awaited.size == @margins.size == plain.size()
    and @groups.size == @singles.words.size == (plain.size() + 63) / 64
    and @live.size == (plain.size() + sector_size - 1) / sector_size
    and marks_finished(plain, @finished.words)
    and (every sector, word in @live { marks_live(plain, word, sector) })
    and every node, own in @margins { has_margins(plain, node, own) }
}

spec fn knows(plain: Remains, node: Int, awaited: Int) -> Bool {
  if plain.is_single(node) { awaited == plain.awaited(node) }
}

spec fn knows_all(plain: Remains, awaited: [Size]) -> Bool {
  awaited.size == plain.size() and every node, own in awaited { knows(plain, node, own) }
}

// The same, once the round's joins have been made.
spec fn knew(was: Remains, node: Int, awaited: Int) -> Bool {
  if was.is_outer(node) {
    awaited == was.awaited(was.awaited(node))
  } else {
    knows(was, node, awaited)
  }
}

// The group's remaining nodes before `end` are singles, and none skips over another of them.
spec fn is_chain_before(plain: Remains, at: Int, end: Int) -> Bool {
  every node in 64 * at..end {
    if plain.has(node) {
      plain.is_single(node) and every lower in 64 * at..node {
        if plain.has(lower) { lower <= plain.awaited(node) }
      }
    }
  }
}

spec fn is_a_chain(plain: Remains, at: Int) -> Bool { is_chain_before(plain, at, 64 * at + 64) }

spec fn is_sorted_out(plain: Remains, at: Int, group: Group) -> Bool {
  marks(plain, group.remaining, :remaining, at)
    and marks(plain, group.leaves, :leaf, at)
    and if group.is_chain { is_a_chain(plain, at) }
}

// The group has been surveyed, and not yet paired up.
spec fn is_fresh(plain: Remains, at: Int, group: Group, singles: u64) -> Bool {
  opaque

  is_sorted_out(plain, at, group)
    and marks(plain, singles, :single, at)
    and group.outers == 0
    and group.inners == 0
}

// The round has been taken out of the group, but its singles are still the old ones.
spec fn is_stale(was: Remains, plain: Remains, at: Int, group: Group, singles: u64) -> Bool {
  opaque

  marks(plain, group.remaining, :remaining, at) and marks(was, singles, :single, at)
}

spec fn Contraction.is_surveyed(self, plain: Remains) -> Bool {
  knows_all(plain, @awaited)
    and @singles.words.size == @groups.size
    and every at, group in @groups {
      if is_live(plain, at) { is_fresh(plain, at, group, @singles.words[at]) }
    }
}

spec fn Contraction.awaits_survey(self, was: Remains, plain: Remains) -> Bool {
  (every node, own in @awaited { knew(was, node, own) })
    and (every at, group in @groups {
      if is_live(plain, at) { marks(plain, group.remaining, :remaining, at) }
    })
    and every at, word in @singles.words {
      if is_live(plain, at) { marks(was, word, :single, at) }
    }
}

spec fn Contraction.has_all_pairs(self, plain: Remains) -> Bool {
  knows_all(plain, @awaited)
    and is_pairing(plain, @groups, plain.size())
    and every at, word in @singles.words {
      if is_live(plain, at) { marks(plain, word, :single, at) }
    }
}

proof fn node_is_live(plain: Remains, node: Int) {
  require plain.has(node)
  claim is_live(plain, node / 64)
}

proof fn word_tells_life(plain: Remains, word: u64, at: Int) {
  require marks(plain, word, :remaining, at)
  claim (word != 0) == is_live(plain, at)
}

proof fn dead_groups_are_empty(plain: Remains, sector: Int, live: u64) {
  require 0 <= sector, marks_live(plain, live, sector)
  claim every place in 0..sector_size {
    has_bit(live, place / 64) or not plain.has(sector * sector_size + place)
  }
}

// Some node that remains, if any sector is live.
spec fn live_node(plain: Remains, live: [u64]) -> Int {
  require live.any(groups => groups != 0),
    every sector, word in live { marks_live(plain, word, sector) }
  claim plain.has(result)

  sector = live.find_where(groups => groups != 0) else 0
  has_lowest_bit(live[sector])
  at = 64 * sector + live[sector].trailing_zeros()
  prove is_live(plain, at)
  unfold is_live(plain, at)
  nodes = range_list(0, plain.size())
  prove every node in 0..plain.size() {
    if plain.has(node) { nodes[node] == node }
  }

  nodes.find_where(node => plain.has(node)) else 0
}

proof fn none_is_live(plain: Remains, live: [u64]) {
  require plain.size() <= live.size * sector_size
  require every sector, word in live { word == 0 and marks_live(plain, word, sector) }
  claim every node in 0..plain.size() { not plain.has(node) } by {
    prove not has_bit(live[node / sector_size], node / 64 % 64)
  }
}

proof fn starts_out(shape: Shape, live: [u64], finished: [u64], margins: [Margins]) {
  spec plain = Remains.start(shape)

  require every sector, word in live {
    every at in 0..64 {
      has_bit(word, at) == (64 * (64 * sector + at) < shape.size())
    }
  }

  require finished.size == (shape.size() + 63) / 64, every word in finished { word == 0 }
  require margins.size == shape.size(), every own in margins { own.front == 0 and own.back == 0 }

  claim marks_finished(plain, finished)
  claim every node, own in margins { has_margins(plain, node, own) }

  claim every sector, word in live {
    every at in 0..64 { has_bit(word, at) == is_live(plain, 64 * sector + at) }
  } by {
    if 64 * (64 * sector + at) < shape.size() { node_is_live(plain, 64 * (64 * sector + at)) }
  }
}

// The survey

// This is opaque because the survey's parallel loop isn't proved if the equation can be seen.
spec fn follows(plain: Remains, was: Remains) -> Bool {
  opaque

  plain == was.next()
}

// Whether a remaining node awaits 0, 1 or more others, and if it's one, which it is.
spec fn tallies(plain: Remains, node: Int, count: Int, awaited: Int) -> Bool {
  plain.has(node)
    and (count == 0) == plain.is_leaf(node)
    and (count == 1) == plain.is_single(node)
    and knows(plain, node, awaited)
}

// The same, of the children that aren't finished.
spec fn counts_open(plain: Remains, children: [Size], count: Int, open: Int) -> Bool {
  if count == 0 {
    every child in children { plain.is_finished(child) }
  } else if count == 1 {
    not plain.is_finished(open)
      and (any child in children { child == open })
      and every child in children { child == open or plain.is_finished(child) }
  } else {
    count > 1 and any later in 0..children.size {
      not plain.is_finished(children[later])
        and any earlier in 0..later { not plain.is_finished(children[earlier]) }
    }
  }
}

proof fn open_children_tally(plain: Remains, node: Int, count: Int, open: Int) {
  require plain.has(node), plain.progress.stages[node] is :untouched
  require counts_open(plain, plain.progress.shape.children(node), count, open)
  claim tallies(plain, node, count, open)

  children = plain.progress.shape.children(node)
  prove every child in children {
    plain.is_finished(child)
      or (plain.waiter(child) == node and not plain.is_leaf(node) and knows(plain, node, child))
  } by {
    waiter_awaits(plain, child)
  }

  remains.untouched_awaits_children(plain, node, plain.awaited(node))
  if count == 1 {
    prove every other in 0..plain.size() { plain.waiter(other) != node or other == open }
  }
}

proof fn single_tally(was: Remains, node: Int, awaited: Int) {
  spec plain = was.next()

  require plain.has(node), was.is_single(node), knew(was, node, awaited)

  claim 0 <= awaited < plain.size()
    and tallies(plain, node, Int(not plain.is_finished(awaited)), awaited)

  remains.round_changes(was)
  remains.awaits_in_next(was, node, awaited)
  remains.awaits_below(was, awaited)
  prove every other in 0..plain.size() {
    (plain.waiter(other) == node) == (other == awaited and not was.is_leaf(awaited))
  } by {
    remains.awaits_in_next(was, node, other)
  }
}

// The survey has had the group's nodes before this bit.
spec fn Survey.has_seen(self, plain: Remains, at: Int, end: Int) -> Bool {
  marks(plain, @group.remaining, :remaining, at)
    and @group.outers == 0
    and @group.inners == 0
    and (every bit in 0..64 {
      has_bit(@group.leaves, bit) == (bit < end and plain.is_leaf(64 * at + bit))
        and has_bit(@singles, bit) == (bit < end and plain.is_single(64 * at + bit))
    })
    and (every node in 64 * at..64 * at + end {
      if plain.has(node) { node <= @previous }
    })
    and if @group.is_chain { is_chain_before(plain, at, 64 * at + end) }
}

// The pairing

spec fn has_singles(plain: Remains, singles: Bits) -> Bool {
  plain.size() <= 64 * singles.words.size and every node in 0..plain.size() {
    if plain.has(node) { singles.has(node) == plain.is_single(node) }
  }
}

proof fn single_bits(plain: Remains, singles: Bits) {
  require plain.size() <= 64 * singles.words.size
  require every at, word in singles.words {
    if is_live(plain, at) { marks(plain, word, :single, at) }
  }

  claim every node in 0..plain.size() {
    if plain.has(node) { singles.has(node) == plain.is_single(node) }
  }
}

// In a chain, only the first node is looked at.
spec fn is_stacked(plain: Remains, at: Int, group: Group) -> Bool {
  (every bit in 0..64 {
    has_bit(group.stacked, bit)
      == (plain.is_stacked(64 * at + bit)
        and (not group.is_chain or every lower in 0..bit { not has_bit(group.remaining, lower) }))
  })
    and (group.stacked == 0
      or group.first_awaited == plain.awaited(64 * at + group.stacked.trailing_zeros()))
}

spec fn are_stacked(plain: Remains, groups: [Group]) -> Bool {
  every at, group in groups {
    if is_live(plain, at) { is_stacked(plain, at, group) }
  }
}

spec fn marks_outers(plain: Remains, word: u64, at: Int, end: Int) -> Bool {
  every bit in 0..64 {
    has_bit(word, bit) == (64 * at + bit < end and plain.is_outer(64 * at + bit))
  }
}

spec fn marks_inners(plain: Remains, word: u64, at: Int, end: Int) -> Bool {
  every bit in 0..64 {
    has_bit(word, bit) == (plain.waiter(64 * at + bit) < end and plain.is_inner(64 * at + bit))
  }
}

// The group has the joins whose outer nodes are before `end`.
spec fn has_pairs(plain: Remains, at: Int, group: Group, end: Int) -> Bool {
  is_sorted_out(plain, at, group)
    and is_stacked(plain, at, group)
    and marks_outers(plain, group.outers, at, end)
    and marks_inners(plain, group.inners, at, end)
}

spec fn is_pairing(plain: Remains, groups: [Group], end: Int) -> Bool {
  groups.size == (plain.size() + 63) / 64 and every at, group in groups {
    if is_live(plain, at) { has_pairs(plain, at, group, end) }
  }
}

spec fn is_paired(plain: Remains, at: Int, group: Group) -> Bool {
  opaque

  marks(plain, group.remaining, :remaining, at)
    and marks(plain, group.leaves, :leaf, at)
    and marks(plain, group.outers, :outer, at)
    and every bit in 0..64 { has_bit(group.inners, bit) == plain.is_inner(64 * at + bit) }
}

proof fn opens_group(plain: Remains, groups: [Group], at: Int, end: Int) {
  require is_pairing(plain, groups, end), is_live(plain, at)
  claim 0 <= at < groups.size
    and has_pairs(plain, at, groups[at], end)
    and groups[at].remaining != 0
  claim if end >= plain.size() { is_paired(plain, at, groups[at]) }
  claim has_bit(groups[at].remaining, groups[at].remaining.trailing_zeros())
  claim every bit in 0..64 {
    if has_bit(groups[at].remaining, bit) { groups[at].remaining.trailing_zeros() <= bit }
  }

  word_tells_life(plain, groups[at].remaining, at)
}

proof fn groups_are_paired(plain: Remains, groups: [Group]) {
  require is_pairing(plain, groups, plain.size())
  claim every at, group in groups {
    if is_live(plain, at) { is_paired(plain, at, group) }
  } by {
    opens_group(plain, groups, at, plain.size())
  }
}

proof fn pairs_nothing(plain: Remains, groups: [Group], start: Int, end: Int) {
  require is_pairing(plain, groups, start), start <= end
  require every node in start..end { not plain.is_outer(node) }
  claim is_pairing(plain, groups, end)
}

proof fn dead_range(plain: Remains, sector: Int, live: u64, start: Int, end: Int) {
  require 0 <= sector, marks_live(plain, live, sector), 0 <= start <= end <= 64
  require every at in start..end { not has_bit(live, at) }
  claim every node in sector * sector_size + 64 * start..sector * sector_size + 64 * end {
    not plain.has(node)
  } by {
    node_is_live(plain, node)
  }
}

proof fn pairs_dead_groups(
  plain: Remains,
  groups: [Group],
  sector: Int,
  live: u64,
  start: Int,
  end: Int,
) {
  require 0 <= sector, marks_live(plain, live, sector), 0 <= start <= end <= 64
  require every at in start..end { not has_bit(live, at) }
  require is_pairing(plain, groups, sector * sector_size + 64 * start)
  claim is_pairing(plain, groups, sector * sector_size + 64 * end)

  dead_range(plain, sector, live, start, end)
}

proof fn pairs_a_node(plain: Remains, before: [Group], after: [Group], at: Int, bit: Int) {
  spec node = 64 * at + bit
  spec inner = plain.awaited(node)

  require 0 <= bit < 64,
    plain.is_stacked(node),
    is_pairing(plain, before, node),
    after.size == before.size
  require every other, group in after {
    group == Group { ..before[other], outers: group.outers, inners: group.inners }
      and every place in 0..64 {
        has_bit(group.outers, place)
            == (has_bit(before[other].outers, place)
              or (plain.is_outer(node) and 64 * other + place == node))
          and has_bit(group.inners, place)
            == (has_bit(before[other].inners, place)
              or (plain.is_outer(node) and 64 * other + place == inner))
      }
  }

  claim is_pairing(plain, after, node + 1)
}

// The outer nodes of a chain are every other one.
proof fn chain_alternates(plain: Remains, at: Int, word: u64) {
  require 0 <= at, marks(plain, word, :remaining, at), is_a_chain(plain, at)
  claim every bit in 0..64 {
    if has_bit(word, bit) {
      plain.is_outer(64 * at + bit)
        == ((ones_before(word, bit) % 2 == 0) == plain.is_outer(64 * at + word.trailing_zeros()))
    }
  } by {
    alternates_at(plain, at, word, bit)
  }
}

proof fn alternates_at(plain: Remains, at: Int, word: u64, bit: Int) {
  require 0 <= at, marks(plain, word, :remaining, at), is_a_chain(plain, at), has_bit(word, bit)
  decreases bit
  claim plain.is_outer(64 * at + bit)
    == ((ones_before(word, bit) % 2 == 0) == plain.is_outer(64 * at + word.trailing_zeros()))

  has_lowest_bit(word)
  if bit == word.trailing_zeros() { return }

  lower = plain.awaited(64 * at + bit) - 64 * at

  bits.counts_no_ones(word, lower + 1, bit)
  alternates_at(plain, at, word, lower)
}

// In a chain, each node but the last is awaited by the next.
proof fn chain_has_inners(plain: Remains, at: Int, word: u64) {
  require 0 <= at, word != 0, marks(plain, word, :remaining, at), is_a_chain(plain, at)
  claim 1 <= word.bit_width() <= 64
  claim every bit in 0..64 {
    (plain.waiter(64 * at + bit) < 64 * at + 64 and plain.is_inner(64 * at + bit))
      == (has_bit(word, bit) and not plain.is_outer(64 * at + bit) and bit != word.bit_width() - 1)
  } by {
    (node, last) = (64 * at + bit, 64 * at + word.bit_width() - 1)
    if has_bit(word, bit) and node < last { is_awaited_in_chain(plain, at, node, last) }
  }
}

proof fn is_awaited_in_chain(plain: Remains, at: Int, node: Int, higher: Int) {
  require is_a_chain(plain, at),
    64 * at <= node < higher < 64 * at + 64,
    plain.has(node),
    plain.has(higher)
  decreases higher
  claim node < plain.waiter(node) <= higher

  if plain.awaited(higher) != node { is_awaited_in_chain(plain, at, node, plain.awaited(higher)) }
}

proof fn pairs_a_chain(plain: Remains, before: [Group], after: [Group], at: Int, start: Int) {
  require 0 <= at < before.size == after.size, is_a_chain(plain, at), is_live(plain, at)
  require 0 < start <= 64,
    plain.has(64 * at + start - 1),
    is_pairing(plain, before, 64 * at + start)
  require every other, group in after { other == at or group == before[other] }
  require after[at] == Group { ..before[at], outers: after[at].outers, inners: after[at].inners }
  require marks_outers(plain, after[at].outers, at, 64 * at + 64),
    marks_inners(plain, after[at].inners, at, 64 * at + 64)
  claim is_pairing(plain, after, 64 * at + 64)

  // The rest of the chain awaits nothing outside its group.
  prove every node in 0..plain.size() {
    if 64 * at + start <= plain.waiter(node) < 64 * at + 64 { 64 * at <= node }
  }
}

// Where the jobs go

// Each sector's nodes in this role start at its bound.
spec fn are_bounds(plain: Remains, role: Role, bounds: [Int], sectors: Int) -> Bool {
  bounds.size == sectors + 1
    and every sector, bound in bounds { bound == plain.count(role, sector * sector_size) }
}

// How many nodes play this role in the sector's groups before `at`.
spec fn in_sector(plain: Remains, role: Role, sector: Int, at: Int) -> Int {
  plain.count(role, sector * sector_size + 64 * at) - plain.count(role, sector * sector_size)
}

proof fn skips_dead_groups(plain: Remains, role: Role, sector: Int, live: u64) {
  require 0 <= sector, marks_live(plain, live, sector), role is not :finished
  claim in_sector(plain, role, sector, 0) == 0
  claim every end in 0..=64 {
    every start in 0..=end {
      if every at in start..end { not has_bit(live, at) } {
        in_sector(plain, role, sector, end) == in_sector(plain, role, sector, start)
      }
    }
  } by {
    dead_range(plain, sector, live, start, end)
    has_no_nodes(plain, role, sector * sector_size + 64 * start, sector * sector_size + 64 * end)
  }
}

// The node at this place among those that play the role.
spec fn nth(plain: Remains, role: Role, place: Int) -> Int {
  opaque

  claim if 0 <= place < plain.count(role, plain.size()) {
    plain.plays(role, result) and plain.count(role, result) == place
  }

  plain.nodes(role, plain.size()).get(place) else -1
}

// The job at this place in the round if the role is `:busy`, and otherwise in its recovery.
spec fn job_at(plain: Remains, role: Role, place: Int) -> Job {
  node = nth(plain, role, place)
  if role is :busy { plain.job(node) } else { finish(plain.awaited(node)) }
}

spec fn lists_jobs(plain: Remains, jobs: [Job]) -> Bool {
  every place, job in jobs { job == job_at(plain, :busy, place) }
}

proof fn lists_by_place(plain: Remains, role: Role, end: Int) {
  require role is :busy | :outer, end >= plain.size()

  spec jobs = if role is :busy { plain.jobs() } else { plain.recovery() }
  claim jobs.size == plain.count(role, end)
  claim every place, job in jobs { job == job_at(plain, role, place) }
}

proof fn counts_bits(plain: Remains, role: Role, word: u64, at: Int, end: Int) {
  require 0 <= at, marks(plain, word, role, at), 0 <= end <= 64
  decreases end
  claim plain.count(role, 64 * at + end) == plain.count(role, 64 * at) + ones_before(word, end)

  if end > 0 { counts_bits(plain, role, word, at, end - 1) }
}

// A node's place is its group's, plus the number of bits below its own.
proof fn places_in_group(plain: Remains, role: Role, word: u64, at: Int) {
  require 0 <= at, marks(plain, word, role, at), role is not :finished

  spec base = plain.count(role, 64 * at)
  claim plain.count(role, 64 * at + 64) == base + word.count_ones()
  claim every bit in 0..64 {
    if has_bit(word, bit) {
      nth(plain, role, base + ones_below(word, bit)) == 64 * at + bit
    }
  } by {
    counts_bits(plain, role, word, at, bit)
    bits.counts_ones(word, bit)
    remains.has_its_place(plain, role, 64 * at + bit, plain.size())
  }

  claim every place in base..base + word.count_ones() {
    is_placed(plain, role, word, at, place)
  } by {
    has_a_bit(plain, role, word, at, place)
  }

  counts_bits(plain, role, word, at, 64)
}

spec fn is_placed(plain: Remains, role: Role, word: u64, at: Int, place: Int) -> Bool {
  bit = nth(plain, role, place) - 64 * at
  has_bit(word, bit) and place == plain.count(role, 64 * at) + ones_below(word, bit)
}

proof fn has_a_bit(plain: Remains, role: Role, word: u64, at: Int, place: Int) {
  require 0 <= at, marks(plain, word, role, at), role is not :finished
  require plain.count(role, 64 * at) <= place < plain.count(role, 64 * at + 64)
  claim is_placed(plain, role, word, at, place)

  if 64 * at + 64 <= plain.size() {
    remains.count_rises(plain, role, 64 * at + 64, plain.size())
  } else {
    has_no_nodes(plain, role, plain.size(), 64 * at + 64)
  }

  node = nth(plain, role, place)
  counts_bits(plain, role, word, at, node - 64 * at)
  bits.counts_ones(word, node - 64 * at)
}

// Taking a round out

proof fn round_keeps_margins(plain: Remains, margins: [Margins]) {
  require every node, own in margins { has_margins(plain, node, own) }
  claim plain.next().size() == plain.size() and plain.next().progress.shape == plain.progress.shape
  claim every node, own in margins { has_margins(plain.next(), node, own) } by {
    remains.round_changes(plain)
  }
}

proof fn stays_dead(plain: Remains) {
  claim every at in 0..plain.size() { is_live(plain, at) or not is_live(plain.next(), at) } by {
    unfold is_live(plain, at)
    unfold is_live(plain.next(), at)
  }
}

proof fn dead_group_finishes_nothing(plain: Remains, word: u64, at: Int) {
  claim if not is_live(plain, at) and marks(plain, word, :finished, at) {
    marks(plain.next(), word, :finished, at)
  }

  remains.round_changes(plain)
}
